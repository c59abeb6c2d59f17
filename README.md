# cutsets

Reads a reliability block diagram, and lists the smallest combinations of failures that stop the
service. SPEC.md is the brief, and NOTES.md has the rules.
