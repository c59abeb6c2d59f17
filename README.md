# cutsets

cutsets is a command that finds the weak points of a service that's meant to be redundant, such as a
standby data center. You draw the equipment in a text file, as blocks between two rails, and the
service works while any path leads from the left rail to the right one. A name that's drawn twice is
one piece of equipment, which fails in both places together.

The command prints the smallest combinations of failures that stop the service. A combination is
smallest if restoring any one of its members brings the service back. If the file says how likely
each component is to be down, the command also prints the availability, taking the failures to be
independent.

## Running it

Build the program in the project's folder, and give it a file:

```
stet build
tmp/main examples/standby.txt
```

This is the whole of that file. The `+` corners make parallel paths, and the brackets mark a group
in which two branches out of three are enough.

```
# A standby data center. Power comes by either of two paths, any two chillers
# carry the heat load, and either carrier will do.

|  +--[Feed A]--+                 {--[Feed A]--[Chiller 1]--}                                |
|--+            +--[UPS 1]--+     {                         }                +--[Carrier 1]--|
|  +--[Diesel]--+           +-----{--[Feed A]--[Chiller 2]--}2/3--[Router]---+               |
|                           |     {                         }                +--[Carrier 2]--|
|-----[Feed B]-----[UPS 2]--+     {--[Feed B]--[Chiller 3]--}                                |

Feed A    = 0.001
Feed B    = 0.001
Diesel    = 2%
UPS 1     = 0.0005
UPS 2     = 0.0005
Chiller 1 = 0.004
Chiller 2 = 0.004
Chiller 3 = 0.006  # the older unit
Router    = 1e-4
Carrier 1 = 0.002
Carrier 2 = 0.003
```

The drawing looks redundant, but the report shows that Feed A can stop the service alone, since it's
behind two of the three chillers. Each combination stands beside the chance that all its members are
down, and a place such as `4:7` is a line and a column of the file.

```
11 components, drawn as 14 blocks
  [Feed A] is drawn 3 times, at 4:7, 4:38, 6:38
  [Feed B] is drawn 2 times, at 8:7, 8:38

Single failures that stop the service: 2
  1e-3  [Feed A]
  1e-4  [Router]

Double failures that stop the service: 8
  2.4e-5  [Chiller 1] + [Chiller 3]
  2.4e-5  [Chiller 2] + [Chiller 3]
  1.6e-5  [Chiller 1] + [Chiller 2]
  6e-6    [Carrier 1] + [Carrier 2]
  4e-6    [Chiller 1] + [Feed B]
  4e-6    [Chiller 2] + [Feed B]
  5e-7    [UPS 1] + [Feed B]
  2.5e-7  [UPS 1] + [UPS 2]

Components that make no difference to the service: [Diesel]

Availability: 99.8821%
Chance of being down: 1.179e-3
```

There are two options, and with no file the program reads its standard input:

```
tmp/main examples/standby.txt --up-to 2           # only count combinations of more than two
tmp/main examples/standby.txt --without "UPS 1"   # while it's off for maintenance
echo '|--[Feed]--[Pump]--|' | tmp/main
```

The exit code is 0 after a report, 1 for a mistake in the input, 2 for a bad option or a file that
can't be read, and 3 if the output couldn't be written. A closed pipe, as with `| head`, ends the
program quietly with 141.

## How long it takes

Twenty components take about a second, or several if they're drawn as hundreds of blocks, and each
one more doubles that. A row of groups takes about as long as the same blocks drawn with `+`. The
longest list is for a 12-out-of-24 group, whose 2.5 million combinations take about 7 seconds and
500 MB. Each different need adds to the time, and at 24 components a thousand can take 20 seconds.

## Drawing

- **Rails** are the leftmost and rightmost columns, each an unbroken line of `|`.
- **Wires** are `-` and `|`. They turn and join at a `+`, and cross without joining at `-|-`. A `+`
  always joins a `+` just above or below it, so leave a line between corners that are separate. The
  box-drawing characters `─│┌┐└┘├┤┬┴┼` work too, where `┼` is a joint. Use spaces, not tabs.
- **A `+` needs a wire above or below it,** unless it's in a rail. One that's joined only on its
  left and right is refused, as when a tie's two `+` miss each other by a column or have a line
  between them. Finish the tie, or draw `-` instead.
- **Blocks** are names in square brackets. Case and extra spaces don't matter. A file can have 24
  different names, counting those that are only needed, and draw each any number of times.
- **Names that are too close** are refused, since they may mean one component or two. Those are
  different names that differ only in any mix of:
  - spaces and the marks `-` `_` `.` `/` `#`, as in `UPS 1` and `UPS1`;
  - zeros at the start of a number, as in `PDU 01` and `PDU 1`;
  - some characters that look alike, such as a Latin and a Cyrillic A, or the wire `─` and `-`.

  A number is a run of the digits 0 to 9, and a space or a mark between two digits makes two
  numbers. So `UPS 1-1` is too close to `UPS 1.1`, but not to `UPS 11`. Zero is a number and other
  marks count, so `UPS 0` isn't `UPS`, and `Feed A'` isn't `Feed A`. Only some look-alikes are
  caught: `2×UPS` and `2xUPS`, for example, are two components. **Any other slip, such as `UPS I`
  for `UPS 1`, still makes a new component,** so check the report's first paragraph, which lists
  what's drawn more than once.
- **A block leads from left to right,** unless it's in a vertical wire. Then it leads both ways:

  ```
  |--[A]--+--[B]--|
  |       |       |
  |     [Tie]     |
  |       |       |
  |--[C]--+--[D]--|
  ```

- **A group** is a column of `{`, which feeds its branches, and a column of `}` on the same lines,
  with one wire in and one wire out. Two branches out of three are enough, unless the `}` is
  followed by another rule, such as `}3/4`. Groups can nest. A feed that serves only one branch goes
  inside that branch, as a block, or as a wire that joins it after its first block. If branches
  share a feed or a tie, each needs a block of its own after it. That can be inside a nested group
  or after it, but the nested group's `}` isn't such a block, whatever its rule.
- **Chances** are lines such as `Feed A = 0.001`, `Feed A = 1e-3` or `Feed A = 0.1%`, each the
  chance that a component is down. Give one for every component, spelled as it's drawn or needed,
  or none at all.
- **Comments** are lines that begin with `#`. One can also follow a chance or a need.

## Needs

Say once what equipment needs, on a line wherever a chance could go:

```
|--[Gen A]--|
|--[Gen B]--|
[Gen A], [Gen B] need [Fuel Pump] and [Tank]
[Fuel Pump] needs [Board A] or [Board B]   # dual feed
```

Each component on the left needs all of an `and` list, or at least one of an `or` list. A line can't
mix the two, but several lines for one component all apply. `need` and `needs` mean the same, and
case doesn't matter. Names have their brackets, and follow the rules for drawn names.

A component is **out** if it has failed, or one of its needs isn't met because of what's out. Then
all its blocks are out. Needs chain to any depth. A chance is that of a component's own failure, and
a combination lists only what failed itself, never what that took down.

A needed name that isn't drawn is a new component, which comes after the drawn ones. **So is a slip
on the right,** so check the report's first paragraph. It lists each needed component, with the
others that are out when it alone fails:

```
2 components, drawn as 2 blocks, and 4 not drawn
  [Fuel Pump] takes down [Gen A], [Gen B]
  [Tank] takes down [Gen A], [Gen B]
  [Board A] takes down nothing by itself
  [Board B] takes down nothing by itself
```

A name on the left is refused unless it's drawn, or on the right of some need. So is a component
that needs itself, directly or through others, even as one choice of an `or`.

**A need looks at the component, and not at the wires that lead to it.** A board isn't out just
because the feed drawn before it has failed. So here Pump B would outlive the feed, if it weren't
for the last line:

```
|--[Feed]--[Board]--[Pump A]--|
|--[Pump B]-------------------|
[Pump B] needs [Board]
[Board] needs [Feed]
```

## Maintenance

To see what could stop the service while equipment is switched off, name each piece with
`--without`. For examples/standby.txt, `--without "UPS 1"` turns a double failure with UPS 1 into a
single:

```
Switched off for maintenance: [UPS 1]

Single failures that stop the service: 4
  1e-3  [Feed A]
  1e-3  [Feed B]
  5e-4  [UPS 2]
  1e-4  [Router]
```

The name is that of any component, drawn or only needed. As in a chance, case and extra spaces don't
matter and brackets are optional. A repeat is harmless. Any other name, even a close one, exits with
2, though a mistake in the file is reported first.

The report's first paragraph stays as it is, and the rest is about the time of the work. A
switched-off component is out, and takes down what needs it as a failure would. Combinations, their
sizes and `--up-to` count only the others, and only the others can be said to make no difference.
Its own chance plays no part, but the file still has to give one if the others have one.

**If the work stops the service by itself,** there's nothing left to list. The exit code is still 0,
and the report ends like this, with or without chances:

```
Switched off for maintenance: [Router]

The service is down for as long as the work lasts, even if nothing fails.

Availability: 0%
Chance of being down: 1
```

## What's proved, and what's only tested

In short, the analysis is proved, and reading the file is only tested. The program first reads the
file and traces its wires into a network of blocks, groups and needs. For that network, it's proved
that each listed combination is fatal and smallest, that none is missed, and that the chance of
being down is exact until it's rounded up. Only tests show that the network is the one that you
drew, and that a mistake in the file is refused.

To run the proofs and the tests, use `stet prove --thorough` and `stet test --thorough --scripts`.

### Proved

These hold for whatever network the reading and tracing give.

- **Names.** Every block that's found in the drawing is in the network, and no other is. Two blocks
  are one component, and so fail together, just when their names match. No two names in a report's
  drawing and needs are too close, wherever they are.
- **Needs.** Every need that's read is in the network, between the components with its names, and no
  other is. A component is out just when it has failed, is switched off or has a need that isn't
  met, however long the chain and whatever the order of the lines. All that follows takes that into
  account.
- **Maintenance.** Just the components that `--without` names are switched off, and the report names
  just those. None of them is in a listed combination, and their own chances don't change the exact
  chance of being down.
- **Work that stops the service.** The report says that the service is down for as long as the work
  lasts just when no path is left with nothing failed. Such a report has no lists, and an
  availability of 0%. Every other report follows the next three points.
- **Combinations.** Each one that's listed stops the service, and restoring any one member brings it
  back. Every such combination is listed once, under the heading for its size and with its members'
  names. Only `--up-to` can leave one out of a list, and never a single or a double. Each heading's
  count is right either way.
- **Nothing is missed.** Whatever stops the service includes a combination that's listed, or that
  `--up-to` only counts. A component is said to make no difference just when it's in no combination
  of either kind, and isn't switched off.
- **Chances.** Each component gets the chance that was read for its name, and none is skipped. A
  combination's chance is the product of its members'. The chance of being down is the sum over all
  the fatal outcomes, and the availability is 100% less the printed chance of being down.
- **Rounding.** A chance is exact until it's rounded up to the nearest four significant digits. So
  a risk is never understated, and never overstated by more than a thousandth of itself.
- **The report.** After its first paragraph, its text is just what src/wording.stet says for those
  results. Exit code 0 means that all of it was printed.

### Only tested

The proofs cover runs that end in a report. They don't show that a sound drawing is accepted, or
that the program never crashes. Those are only tested, and so are these:

- Reading the file: finding its blocks, needs and chances, and reading each need's names and words,
  and each chance's digits.
- Tracing the wires and brackets: what each block and group is joined to, which way a block leads,
  and how many of its branches a group needs, whether that's two out of three or a rule like `}3/4`.
- Which spellings match, with or without brackets, and which are too close. The proofs take both
  from the code.
- Refusing mistakes, with their messages and places. Those include a loop of needs, an unfinished
  tie, a side feed and a path that would count as two of a group's branches.
- Reading the options, the exit codes other than 0, and how long a report takes.
- The report's first paragraph, with the counts and places of the blocks, and what takes down what.
- The order and spelling of the components, and the order of the lines under a heading.
- That figures such as `2.5e-4` and `99.975%` spell the right values. The proof only matches them to
  a second description of their digits.

### Checked on every run

The proofs rely on three things that are checked on every run. The service works when nothing has
failed or is switched off, the network refers only to wires and components that it has, and no
chance that's worked out is above 1. If one of these checks failed, there would be no report.

### How it's tested

The tests draw generated series, folded, parallel, grouped and bridged systems, groups with ties
from outside, and nested groups that share a spare or a tie. They draw them in ASCII and box-drawing
characters, upside down and with their gaps closed up, and compare each report with a model that
never traces the drawing. For lopsided systems of up to twenty components, with repeated names and
with or without needs and maintenance, that's the whole report to the byte. test/run.sh runs the
built program on the largest groups and the longest chain of needs, and with output that can't be
written. test/rows.sh times rows of groups against the same blocks drawn with `+`.
test/readme.sh runs the first example on this page, and compares its report with the one above.
