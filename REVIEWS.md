# Reviews

## 2027-01-09, of 24e64a2

I found no wrong answer and no panic, and one kind of drawing that's too slow.

### Bug: a row of many groups takes minutes

The input has 24 hosts and 24 groups in series, each of which needs one of its six hosts. That's 144
blocks on six lines, and this prints it:

    n = 24
    for row in range(6):
        blocks = ["{-[H%02d]-}" % ((at + row) % n) + ("    " if row else "1/6-") for at in range(n)]
        print(("| " if row else "|-") + "".join(blocks) + "|")

- **Right:** the report, which has just 24 combinations, in seconds. The same system drawn without
  brackets (`sed 's/[{}]/+/g; s,1/6,---,g'`) gets the same report, to the byte, in about 20 seconds.
- **Seen:** the right report after 162 seconds, with nothing printed until then. `--up-to 2` doesn't
  help. With `2/6`, which does need brackets, it takes 78 seconds.
- At twenty components, README.md promises "several" seconds for hundreds of blocks. Twenty such
  groups (`n = 20`) took 8 seconds, and forty (240 blocks) took 26, against 3 without brackets.

It's minor, as it takes a wide drawing of many groups that share their components.

### For the owner to decide

README.md or NOTES.md names each of these gaps, so none counts as a bug. I tried each, and it exits
with 0. The first four make the service look safer than it is.

1. **Corners that line up are joined.** This may be meant as two feeds with two pumps each. It's
   read as one bus, so `[Feed A] + [P3] + [P4]` isn't listed, and nothing in the report hints at
   it. Should it be refused, as a `+` that may only be passing by a rail is?

       |--[Feed A]--+--[P1]--+--|
       |            +--[P2]--+  |
       |--[Feed B]--+--[P3]--+--|
       |            +--[P4]--+  |

2. **A need ignores the wires, during maintenance too.** In README.md's example without
   `[Board] needs [Feed]`, `--without Feed` says that the service runs on through Pump B, though the
   board that it needs has no feed.
3. **A slip in a name hides a single failure.** `[UPS 1]` and `[UPS I]` on two paths give "Single
   failures that stop the service: none". So do `[Gen A] needs [Tank]` and `[Gen B] needs [Tnak]`.
   The first paragraph does show both tanks, but it names no component that's only drawn once.
4. **A block in a vertical wire always leads both ways,** even if it's a UPS that can't be fed
   backward. Such a path is counted, with no warning.
5. **A backup that's folded back from right to left counts for nothing.** The main unit is then
   listed as a single failure, and the backup as making no difference.
6. **Work that stops the service by itself exits with 0,** as with `--without Router` on the
   example. The report is plain, but a script that checks only the exit code would go ahead. This is
   the open question in NOTES.md.

### What I tried

- About 41,000 random drawings with ties, repeated names, up to three groups, needs, chances and
  `--without`, some in box-drawing characters. The 31,000 that were accepted all agreed with a
  separate model on the combinations, their order and chances, the components that make no
  difference and the availability. The refusals that I sampled followed NOTES.md.
- About 14,000 more with characters changed at random, none of which caused a panic.
- Some fifty ways to write a chance, with huge exponents, and forty pairs of like names. Names and
  comments that look like needs, chances, wires or options.
- `--without` with dashes, commas, half a pair of brackets, an empty name and bytes that aren't
  UTF-8, before and after the file.
- A link, a pipe, a folder, CR LF with a byte order mark, UTF-16, the example twice over, and the
  report fed back in. The example cut short at every byte, which is refused unless what's left is a
  sound file.
- 12 out of 24 with long names and 17-digit chances (19 seconds, 1 GB), chances of 100 places, and
  drawings 20,000 blocks wide or tall.

## 2027-01-09, second review, of 4335a97

I found two kinds of drawing that NOTES.md says are refused, and that get a report. The first can
make the service look safer than it is. I saw no panic. The code hasn't changed since the review
above, so its bug and its questions still stand.

### Bug 1: one path counts as two branches, if they end in nested groups

Two of three branches are needed. Two of them are pairs, with a tie between them:

    |  {--{--[A1]-------}1/2--}     |
    |  {  {--[A2]--+----}     }     |
    |  {           |          }     |
    |  {         [Tie]        }     |
    |  {           |          }     |
    |--{--{--[B1]--+----}1/2--}2/3--|
    |  {  {--[B2]-------}     }     |
    |  {                      }     |
    |  {--[C]-----------------}     |

- **Right:** a refusal, with exit code 1. NOTES.md says "A path that would count as two of a group's
  branches is refused", and README.md that branches which share a feed or a tie each need a block of
  their own after it. Neither has one here. With the pairs drawn with `+` in place of `{` and
  `}1/2`, the same system is refused, as "one path would count twice".
- **Seen:** a report, with exit code 0, in which A2 through the tie counts as two branches. With
  `--without A1 --without B1 --without B2 --without C`, it says that the service runs on, though A2
  is the only one of the five units that's left.

A shared spare does it too. Here one spare stands in for A and B at once, so `[A] + [B]` isn't
listed, and `--without A` says that B makes no difference. Drawn with `+`, it's refused.

    |  {--{--[A]---------}1/2--}     |
    |  {  {           +--}     }     |
    |  {              |        }     |
    |--{-----[Spare]--+        }2/2--|
    |  {              |        }     |
    |  {  {           +--}     }     |
    |  {--{--[B]---------}1/2--}     |

### Bug 2 (minor): a side feed is refused or not by the line that the group's wire enters on

    |--[F]--+--{-----[A]--}--|
    |       |  {-----[B]--}  |
    |       |  {--+--[C]--}  |
    |       |     |          |
    |       +-[G]-+          |

- **Right:** a refusal, as NOTES.md says of "a side feed that joins a branch ahead of its first
  block". Move `--[F]--+--` down to B's line, and it is refused, at line 3, column 12.
- **Seen:** a report, with exit code 0. It's right for these wires, and says that G makes no
  difference, so the harm is only that the rule is uneven.

### For the owner to decide

Each of these exits with 0. The numbers go on from the list above.

7. **Some everyday look-alikes make a new component,** as NOTES.md's list of them is narrower than
   README.md's "characters that look alike". The likeliest is the program's own `─`, which gets into
   names when a drawing's `-` are all replaced. Here the UPS is a single failure, but the report
   has none, and only its first paragraph hints at a second UPS:

       ├──[UPS─1]──[Pump A]──┤
       ├──[Pump B]───────────┤
       [Pump B] needs [UPS-1]

   `UPSー1` (the hyphen key in Japanese input) and `UPS-1` are two components as well. So are `N°1`
   and `Nº1`, `A´` and `A'`, `2×UPS` and `2xUPS`, and Greek `Αντλία` and its capitals `ΑΝΤΛΙΑ`.
   Should these be refused as too close?
8. **A tie that hops one line is dropped.** The two `+` here join nothing, and aren't refused as
   loose ends, so the report is that of three separate paths. It looks less safe than was meant.

       |--[A]--+--[B]--|
       |--[C]-----[D]--|
       |--[E]--+--[F]--|

### What I tried

- By hand, what the brackets should refuse: ties, shared spares and side feeds in and across nested
  groups. That found both bugs.
- 6,000 sound drawings nested up to five deep, with any rule, wires in and out on any line, and
  repeated names in Chinese, Hindi, Thai, Persian and emoji, or that look like wires. A third had
  `--without`. All were accepted, and agreed with a separate model on the combinations and the
  chance of being down.
- About 2,900 characters in names, one at a time: case pairs, dashes, blanks, quotes, invisible
  characters and styled forms. Only rare quotes and format marks made a new component.
- `--without` followed by `--help`, `--` or `--up-to`, options with `=`, and a closed input or output.
- At 24 components, a ladder of ties, a chain of `or` needs in the slowest order and 23 switched off
  (each under 3 seconds), and every pair as a path (552 blocks, 16 seconds). Groups nested 3,000
  deep or with 3,000 branches, a million comments and 100,000 copies of a need took under a second.
