# Notes

## Rules that must always hold

1. A component drawn twice always fails in both places together.
2. A component is out just when it has failed, is switched off or has a need that isn't met, however
   long the chain of needs and whatever the order of the lines. The service works just when a path
   gets past all that's out.
3. Every listed combination stops the service, and restoring any one of its members brings it back.
   It lists only what failed itself, never what that took down or what's switched off.
4. No fatal combination is missed. Above all, every single and double failure is checked, whatever
   the drawing's shape. A component is said to make no difference just when it's in no combination
   and isn't switched off.
5. The availability is right for the supplied chances, and rounding never flatters it. A chance is
   that of a component's own failure, so a switched-off component's changes no figure.
6. A file that can't be read with certainty is refused, with the place of the mistake unless it's in
   the drawing as a whole. Nothing is guessed or skipped.
7. Two names that are too close, as README.md defines that, never appear as two components in a
   report, wherever they're drawn or needed. No other names are refused for being alike.
8. One path never counts as two of a group's branches, however the groups nest. So a group is
   refused if bare wire joins two branches at its `}`, if a tie leads from the end of one to the end
   of another, or if its feed gets through two of them without passing a block, even by way of
   nested groups. One branch with no block is accepted.

## Other rules

### Wires and groups

- A loose end, a block that the left rail doesn't lead to or that doesn't lead on to the right one,
  and a drawing that no failure could stop are refused.
- Any other block that never matters is accepted, such as one that's bypassed or that only leads
  back to an earlier wire. So a backup that's folded back to run from right to left counts for
  nothing, and isn't always refused.
- A `+` that touches a rail, the inside of a `{` or another `+` from the side is joined to it if one
  of them would otherwise be a loose end. If not, it may only be passing by, so it's refused.
- A `+` doesn't join a block above or below, so that alone doesn't finish a tie.
- Separate wires into a `{` are refused, unless bare wire already joins them. So is a side feed that
  joins a branch ahead of its first block, as it would run back through the `{` to the others. That
  holds even if it's bare wire or comes from the group's own feed, whichever line that enters on.
- A group's branch counts when any path reaches the `}` along it. So one that's bare wire from
  bracket to bracket counts whenever the group is fed.

### Names

- A name can't begin with `#`, or hold `[`, `]`, `=` or a control character. It's printed as it's
  first spelled. Invisible characters, English typographic dashes and quotes, and the two ways to
  type an accent don't make a new name.
- The look-alikes that make names too close are other dashes, quotes and blanks, the wire `─`, wide,
  raised and styled forms, a Turkish i, and letters that Latin, Greek and Cyrillic share. As case
  doesn't matter, that includes `A` beside `α`.
- A look-alike counts as what it looks like, so a wide or raised digit is part of a number. A loose
  accent looks like a space and an accent, so `Cafe´` is too close to `Café`.

### Lines, needs and chances

- A line ends with LF or CR LF. Any other line break in the middle of one, such as a CR, a form
  feed or U+2028, is refused, even in a comment.
- A line is taken for a need if it has a `[`, and the word `need` or `needs` outside its brackets,
  before any comment or chance. So `Pump needs oil = 0.1` is a chance. Neither a need nor a chance
  can stand between two lines of a rail.
- Spaces between the parts of a need are optional, and tabs and other blanks will do.
- A chance has at most 100 decimal places.

### Mistakes

- Only the first mistake is reported. A loose end or a doubtful `+` comes ahead of an unfinished
  tie, wherever they are. Needs are checked for their form, then their names and then loops, each
  from the top.
- Places are a line and a column, from 1. A wide character takes two columns, as on screen, and a
  tab in a need takes one.
- A need in the wrong form is refused at the first thing that doesn't fit, or just past its end if
  it stops short. A loop is refused at the first name on its line's left that would need itself.
- An undrawn component with no chance is refused where the needs first name it, on either side.

### The report and its options

- The shortest combinations come first, and those of one size are listed by their printed chance,
  the likeliest first. Ties, and the members of a combination, are in the order that the drawing
  first names them, and then the needs.
- Singles and doubles always have a heading, even if there are none, so `--up-to` is at least 2.
- The argument after `--without` is always one name, even if it begins with a dash or has a comma.
  Only the first name that isn't a component's is reported, as it was typed.
