#!/bin/sh
# Runs the built program, $PROGRAM, on README.md's example, as a reader would paste it.
set -eu
project=$(dirname "$0")/..

# Prints the fenced block of README.md whose first line begins with $1.
block() {
  awk -v start="$1" '
    previous == "```" && index($0, start) == 1 { is_inside = 1 }
    is_inside && $0 == "```" { exit }
    is_inside { print }
    { previous = $0 }
  ' "$project/README.md"
}

block '# A standby data center' > pasted
diff "$project/examples/standby.txt" pasted
block '11 components' > shown
"$PROGRAM" pasted > out
diff shown out
