# cutsets

Reads a reliability block diagram drawn in text, treats repeated names as one piece of equipment,
and prints the smallest combinations of failures that stop the service. If the file gives failure
chances, it also prints the availability.

    stet build
    tmp/main examples/standby.txt
    tmp/main examples/standby.txt --up-to 2     # only count combinations of more than two
    echo '|--[Feed]--[Pump]--|' | tmp/main

The example looks redundant, but Feed A is behind two of the three chillers:

    |  +--[Feed A]--+                 {--[Feed A]--[Chiller 1]--}                                |
    |--+            +--[UPS 1]--+     {                         }                +--[Carrier 1]--|
    |  +--[Diesel]--+           +-----{--[Feed A]--[Chiller 2]--}2/3--[Router]---+               |
    |                           |     {                         }                +--[Carrier 2]--|
    |-----[Feed B]-----[UPS 2]--+     {--[Feed B]--[Chiller 3]--}                                |

Its report has each combination beside the chance that all its members are down:

    11 components, drawn as 14 blocks
      [Feed A] is drawn 3 times, at 4:7, 4:38, 6:38
      [Feed B] is drawn 2 times, at 8:7, 8:38

    Single failures that stop the service: 2
      1e-3  [Feed A]
      1e-4  [Router]

    Double failures that stop the service: 8
      2.4e-5  [Chiller 1] + [Chiller 3]
      2.4e-5  [Chiller 2] + [Chiller 3]
      1.6e-5  [Chiller 1] + [Chiller 2]
      6e-6    [Carrier 1] + [Carrier 2]
      4e-6    [Chiller 1] + [Feed B]
      4e-6    [Chiller 2] + [Feed B]
      5e-7    [UPS 1] + [Feed B]
      2.5e-7  [UPS 1] + [UPS 2]

    Components that make no difference to the service: [Diesel]

    Availability: 99.8821%
    Chance of being down: 1.179e-3

The exit code is 0 after a report, 1 for a mistake in the input, 2 for a bad option or a file that
can't be read, and 3 if the output couldn't be written. A closed pipe, as with `| head`, ends it
quietly with 141.

## Drawing

- **Rails** are the leftmost and rightmost columns, each an unbroken line of `|`.
- **Wires** are `-` and `|`. They turn and join at a `+`, and cross without joining at `-|-`. The
  box-drawing characters `─│┌┐└┘├┤┬┴┼` work too, where `┼` is a joint. Use spaces, not tabs.
- **Blocks** are names in square brackets. Case and extra spaces don't matter. A drawing can have 24
  different names, each any number of times.
- **A block leads from left to right,** unless it's in a vertical wire. Then it leads both ways:

      |--[A]--+--[B]--|
      |       |       |
      |     [Tie]     |
      |       |       |
      |--[C]--+--[D]--|

- **A group** is a column of `{`, which feeds its branches, and a column of `}` on the same lines,
  with one wire in and one wire out. Two branches out of three are enough, unless the `}` is
  followed by another rule, such as `}3/4`. Groups can nest. A feed that serves only one branch goes
  inside that branch. If branches share a feed or a tie, each needs a block of its own after it.
- **Chances** are lines such as `Feed A = 0.001`, `Feed A = 1e-3` or `Feed A = 0.1%`, each the
  chance that a component is down. Give one for every component, or none at all.
- **Comments** are lines that begin with `#`. One can also follow a chance.

Twenty components take about a second. The worst case at 24 is a 12-out-of-24 group, whose 2.5
million combinations take about 10 seconds and 1 GB to list.

## What's proved, and what's only tested

The drawing is traced into a network of blocks and groups. For every such network, it's proved that:

- Each combination that's found stops the service, and restoring any one member brings it back.
- Every such combination is found, once. So whatever stops the service includes one of them, and no
  fatal single or double failure is missed.
- The chance of being down is exactly the sum over all the fatal outcomes, and rounding it never
  makes it smaller.

All the blocks of a component fail together, since only components have a state. It's also proved
that tracing never gives two components names that match.

The rest is only tested: which spellings match, tracing the wires and brackets, refusing mistakes,
reading the chances, each combination's own chance, how close the rounding is, and turning the
results into the printed report. The tests draw generated series, parallel, grouped and bridged
systems, and compare each report with a model that never sees the drawing.
