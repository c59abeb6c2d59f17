# Notes

## Open questions about the spec

- May two branches of a group each hold a nested group that has a branch of bare wire? The group's
  own feed then gets to both ends without passing a block. That's refused, whatever the nested
  rules, as two branches of bare wire are. One such branch is accepted.

## Rules that must always hold

1. A component drawn twice always fails in both places together.
2. Every listed combination stops the service.
3. Restoring any one member of a listed combination brings the service back.
4. No fatal combination is missed. Above all, every single and double failure is checked, whatever
   the drawing's shape.
5. The availability is right for the supplied chances, and rounding never flatters it.
6. A drawing or a list of chances that can't be read with certainty is refused, with the place of
   the mistake unless it's in the drawing as a whole. Nothing is guessed or skipped.
7. Two names that are too close, as README.md defines that, never appear as two components in a
   report, wherever they're drawn or needed. No other names are refused for being alike.
8. A component never works while one of its needs isn't met, however long the chain and whatever the
   order of the lines. Nothing else is out, unless it has failed itself or is switched off.
9. Rules 2 to 5 take the needs into account. A combination lists only what failed itself, and a
   chance is that of a component's own failure.
10. A switched-off component is out whatever else happens, and rules 2 to 5 are about that time.
    It's in no listed combination, and never among those that make no difference. Its own chance
    changes no figure.
11. Without `--without`, nothing is switched off, and the option costs no time.
12. One path never counts as two of a group's branches, however the groups nest.

## Other rules

- The notation is README.md's. A file can have 24 components, drawn or only needed, and each can be
  drawn any number of times.
- A block in a horizontal wire leads only from left to right. So a backup that's folded back to run
  from right to left counts for nothing, and isn't always refused.
- "Smallest" means that no member can be spared. Every such combination is listed, whatever its
  size, with the shortest first.
- Separate wires into a `{` are refused, unless bare wire already joins them. So is a side feed that
  joins a branch ahead of its first block, as it would run back through the `{` to the others. That
  holds even if it's bare wire or comes from the group's own feed, whichever line that enters on.
- A path that would count as two of a group's branches is refused, as when a tie leads from the end
  of one to the end of another. To mean that, end each branch with a block of its own, or repeat the
  names on both.
- A `+` above another always joins it. So two parallel pairs on neighboring lines are one bus if
  their corners line up.
- A group's branch counts when any path reaches the closing bracket along it. So a feed or a tie
  can keep two branches counting, if each has a block of its own after it. A branch that's bare wire
  from bracket to bracket counts whenever the group is fed. Two branches that are joined by bare
  wire at the closing bracket are refused. So are two that the group's feed gets through without
  passing a block, even if that's by way of nested groups.
- A loose end, a block that the left rail doesn't lead to or that doesn't lead on to the right one,
  and a drawing that no failure could stop are refused. Only the first mistake is reported.
- Any other block that never matters is accepted, such as one that's bypassed or that only leads
  back to an earlier wire. Its component is named in the report if it's in no combination.
- A `+` that touches a rail, the inside of a `{` or another `+` from the side is joined to it if one
  of them would otherwise be a loose end. If not, it may only be passing by, so it's refused.
  A `+` doesn't join a block above or below, so that alone doesn't finish a tie.
- A loose end or a doubtful `+` is reported ahead of an unfinished tie, wherever they are.
- A name can't begin with `#`, or hold `[`, `]`, `=` or a control character. It's printed as it's
  first spelled. Invisible characters, English typographic dashes and quotes, and the two ways to
  type an accent don't make a new name.
- The look-alikes that make names too close are other dashes, quotes and blanks, the wire `─`, wide,
  raised and styled forms, a Turkish i, and letters that Latin, Greek and Cyrillic share. As case
  doesn't matter, that includes `A` beside `α`. Any other look-alike makes a new name.
- A look-alike counts as what it looks like, so a wide or raised digit is part of a number. A loose
  accent looks like a space and an accent, so `Cafe´` is too close to `Café`.
- A line is taken for a need if it has a `[`, and the word `need` or `needs` outside its brackets,
  before any comment or chance. So `Pump needs oil = 0.1` is a chance. Like a chance, a need can't
  stand between two lines of a rail.
- Spaces between the parts of a need are optional, and tabs and other blanks will do. A tab counts
  as one column there.
- A need in the wrong form is refused at the first thing that doesn't fit, or just past its end if
  it stops short. A loop is refused at the first name on its line's left that would need itself.
- Needs are checked for their form, then their names and then loops, each from the top. An undrawn
  component with no chance is refused where the needs first name it, on either side.
- A chance has at most 100 decimal places, and its name may be in square brackets.
- Printed chances are rounded up to four significant digits. The availability is 100% less the
  printed chance of being down, so it's 100% only if the service can't be down.
- Combinations of one size are listed by their printed chance, the likeliest first. Ties, and the
  members of a combination, are in the order that the drawing first names them, and then the needs.
- Singles and doubles always have a heading, even if there are none, so `--up-to` is at least 2.
- The argument after `--without` is always one name, even if it begins with a dash or has a comma.
  Only the first name that isn't a component's is reported, as it was typed.
- A line ends with LF or CR LF. Any other line break in the middle of one, such as a CR, a form
  feed or U+2028, is refused, even in a comment.
- Places are a line and a column, from 1. A wide character takes two columns, as on screen.
- A closed pipe exits with 141.
