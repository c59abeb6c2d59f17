// One path never counts as two of a group's branches.
import server/scenarios
import ./helpers { cuts, placed, refusal }
import ./main { expect_mistake, expect_report, no_availability, run_tool }
import ./meshes { Tie }
import ./mistake { Mistake }
import ./small_model { Name, expect_model }
import ./systems { Style, between_rails, side_by_side, upright }

test "the ends of two branches can't be joined" {
  expect refusal(`
    |-{-[A]-+-}2/2-|
    | {-[B]-+-}    |
    `)
    == placed(:joined_branches, 1, 11)
}

test "one path can't count as two branches by way of a tie" {
  expect refusal(`
    |  {--[A]--+--}     |
    |  {       |  }     |
    |  {      [T] }     |
    |  {       |  }     |
    |--{--[B]--+--}2/3--|
    |  {--[C]-----}     |
    `)
    == placed(:tied_branches, 1, 15)

  // This tie leads only from the second branch, through two blocks and on through the first.
  expect refusal(`
    |-{-[A]-----------+-[X]-}2/3-|
    | {     +-[T]-[U]-+     }    |
    | {-[B]-+---------------}    |
    | {-[C]-----------------}    |
    `)
    == placed(:tied_branches, 3, 25)
}

test "a tie is refused in a group that's neither the first nor the last" {
  expect refusal(`
    |-{-[P]-}--{-[A]---+---}--{-[X]-}-|
    | {-[Q]-}  {       |   }  {-[Y]-} |
    | {-[R]-}  {     [Tie] }  {-[Z]-} |
    |          {       |   }          |
    |          {-[B]---+---}          |
    |          {-[C]-------}          |
    `)
    == placed(:tied_branches, 1, 24)
}

test "a tie is refused at the branch that it leaves, even if the other one is nested" {
  expect refusal(`
    |-{-{-[A]-------}1/2-}2/2-|
    | { {-[B]-+-----}    }    |
    | {       |          }    |
    | {      [T]         }    |
    | {       |          }    |
    | {---[C]-+----------}    |
    `)
    == placed(:tied_branches, 6, 22)
}

test "the } of a group outside a branch isn't a block of its own either" {
  expect refusal(`
    |-{-[X]---}1/2-----+          |
    | {-[Y]-+-}        |          |
    |-------|----{-[A]-+-----}2/2-|
    |       |    {           }    |
    |       |    {-[B]-+-[C]-}    |
    |       +----------+          |
    `)
    == placed(:tied_branches, 3, 26)
}

test "a spare or a tie can't stand in for two units through nested groups" with scenarios {
  spare = `
    |  {--{--[A]---------}1/2--}     |
    |  {  {           +--}     }     |
    |  {              |        }     |
    |--{-----[Spare]--+        }2/2--|
    |  {              |        }     |
    |  {  {           +--}     }     |
    |  {--{--[B]---------}1/2--}     |
    `
  tie = `
    |  {--{--[A1]-------}1/2--}     |
    |  {  {--[A2]--+----}     }     |
    |  {           |          }     |
    |  {         [Tie]        }     |
    |  {           |          }     |
    |--{--{--[B1]--+----}1/2--}2/3--|
    |  {  {--[B2]-------}     }     |
    |  {                      }     |
    |  {--[C]-----------------}     |
    `

  (input, place) = each((spare, "line 1, column 28"), (tie, "line 1, column 27"))
  expect_mistake(input, "{place}: ")
  expect run_tool("", input).stderr.contains("one path would count twice")
}

test "a spare can be shared, with a block inside each nested group or after it" with scenarios {
  input = `
    |  {--{--[A]--------------}1/2-------}     |
    |  {  {           +--[P]--}          }     |
    |  {              |                  }     |
    |--{-----[Spare]--+                  }2/2--|
    |  {              |                  }     |
    |  {  {           +-------}          }     |
    |  {--{--[B]--------------}1/2--[Q]--}     |
    `

  report = `
    5 components, drawn as 5 blocks

    Single failures that stop the service: 1
      [Q]

    Double failures that stop the service: 3
      [A] + [P]
      [A] + [Spare]
      [Spare] + [B]
    `

  expect_report(input, "{report}\n{no_availability}")
}

test "a nested group isn't tied to another branch by a wire that a path has already passed" {
  expect cuts(`
    |-{-{-[A]-----}1/2-}2/2-|
    | { {     +---}    }    |
    | {       |        }    |
    | {      [P]       }    |
    | {       |        }    |
    | {---[S]-+-[Q]----}    |
    `)
    == "A+P Q S"
}

test "branches that end in blocks of their own can be tied" {
  expect cuts(`
    |-{-[A]-+-[1]-}2/3-|
    | {     |     }    |
    | {    [T]    }    |
    | {     |     }    |
    | {-[B]-+-[2]-}    |
    | {-[C]-------}    |
    `)
    == "1+2 1+B+T 1+C 2+A+T 2+C A+B A+C+T B+C+T"
}

test "repeated names can say that a tie lets one block serve two branches" {
  expect cuts(`
    |-{-[A]-----+-}2/3-|
    | {-[B]-[T]-+ }    |
    | {           }    |
    | {-[B]-----+-}    |
    | {-[A]-[T]-+ }    |
    | {-[C]-------}    |
    `)
    == "A+B A+C+T B+C+T"
}

test "a vertical block at the end of a branch isn't a tie" {
  expect cuts(`
    |-{-[F]-+-[A]-}2/3-|
    | {     |     }    |
    | {    [B]    }    |
    | {     |     }    |
    | {     +-----}    |
    | {-[C]-------}    |
    `)
    == "A+B A+C B+C F"
}

test "a branch that's also wired past its group isn't tied to the others" {
  expect cuts(`
    |-{-[A]---}2/3-+-|
    | {-[B]---}    | |
    | {-[C]-+-}    | |
    |       +------+ |
    `)
    == "A+C B+C"
}

test "the group's feed can't get through two branches without passing a block" with scenarios {
  input = `
    |--[F]--{--{--[A]--}2/2--}2/2--|
    |       {  {-------}     }     |
    |       {                }     |
    |       {--{--[B]--}2/2--}     |
    |       {  {-------}     }     |
    `

  expect_mistake(
    input,
    "line 1, column 26: two of this group's branches are joined, so one path would count twice",
  )

  // One of the two may be plain wire.
  expect refusal(`
    |-[F]-{-{-[A]-}1/2-}2/2-|
    |     { {-----}    }    |
    |     {------------}    |
    `)
    == placed(:joined_branches, 1, 20)
}

test "the group's feed can get through one branch by way of a nested group" with scenarios {
  input = `
    |--[F]--{--{--[A]--}2/2--}2/2--|
    |       {  {-------}     }     |
    |       {                }     |
    |       {--{--[B]--}1/2--}     |
    |       {  {--[C]--}     }     |
    `

  stdout = `
    4 components, drawn as 4 blocks

    Single failures that stop the service: 2
      [F]
      [A]

    Double failures that stop the service: 1
      [B] + [C]

    Availability: unknown, as no failure chances were supplied

    `

  expect_report(input, stdout)
}

test "a branch of bare wire always counts" {
  expect cuts(`
    |-[S]-{-----}2/3-|
    |     {-[A]-}    |
    |     {-[B]-}    |
    `)
    == "A+B S"
}

test "a branch of bare wire isn't part of the group before it" {
  expect cuts(`
    |-{-[A]-}1/2-{-----}2/3-|
    | {-[B]-}    {-[C]-}    |
    |            {-[D]-}    |
    `)
    == "A+B C+D"
}

// Two branches of a group share something, which then passes through any number of nested groups in
// each. A block of the branch's own may come before those, or after any of them.
type Sharing { link: Link, upper: Branch, lower: Branch, needs_both: Bool }
type Link = feed | spare(Name) | tie(upper: Name, Tie, lower: Name)
type Branch { first: Name?, nests: Nests }
type Nests = List<Nest> where it.size <= 3  // from the inside out
type Nest { unit: Name, needs_both: Bool, after: Name? }

fn Branch.has_own_block(self) -> Bool {
  @first is not none or @nests.any(nest => nest.after is not none)
}

fn Branch.remove_own_blocks(edit self) {
  @first = none
  @nests = @nests.map(nest => Nest { ..nest, after: none })
}

fn passes(block: Name?, failed: [Name]) -> Bool { not (block is some(name) and failed.has(name)) }

fn is_enough(one: Bool, other: Bool, needs_both: Bool) -> Bool {
  if needs_both { one and other } else { one or other }
}

fn Branch.works(self, is_fed: Bool, failed: [Name]) -> Bool {
  var is_live = is_fed and passes(@first, failed)
  for nest in @nests {
    is_live =
      is_enough(is_live, not failed.has(nest.unit), nest.needs_both) and passes(nest.after, failed)
  }

  is_live
}

fn Sharing.works(self, failed: [Name]) -> Bool {
  (feeds_upper, feeds_lower) = match @link {
    :feed => (true, true)
    :spare(name) => (not failed.has(name), not failed.has(name))
    :tie(upper, tie, lower) => (
      not failed.has(upper) or not failed.has(lower) and tie.conducts(failed),
      not failed.has(lower) or not failed.has(upper) and tie.conducts(failed),
    )
  }

  is_enough(@upper.works(feeds_upper, failed), @lower.works(feeds_lower, failed), @needs_both)
}

// All branches share the group's feed, and one of them may be bare wire.
fn Sharing.counts_twice(self) -> Bool {
  match @link {
    :feed => not @upper.has_own_block() and not @lower.has_own_block()
    :tie(_, :absent, _) => false
    else => not @upper.has_own_block() or not @lower.has_own_block()
  }
}

fn block_or_wire(block: Name?) -> Text {
  if block is some(name) { "-[{name.name}]-" } else { "-----" }
}

// Puts brackets around the lines of two branches.
fn pair(inside: List<Text>, needs_both: Bool) -> List<Text> {
  (opening, closing) = (upright("\{".repeat(inside.size)), upright("}".repeat(inside.size)))
  side_by_side([opening, inside, closing, [if needs_both { "2/2" } else { "1/2" }]])
}

// The wire enters and leaves on the first line. The last line has `start`, which ends in the same
// column and leaves the picture equally wide at any depth.
fn Branch.picture(self, start: Str) -> List<Text> {
  missing = 3 - @nests.size
  var lines: List<Text> = ["{start[..1].repeat(2 * missing)}{start}{block_or_wire(@first)}"]
  for nest in @nests {
    unit = "-[{nest.unit.name}]".pad_end(lines[0].size, '-')
    lines =
      side_by_side([["-"], pair([unit] + lines, nest.needs_both), [block_or_wire(nest.after)]])
  }

  side_by_side([lines, ["-".repeat(9 * missing + 1)]])
}

fn Sharing.drawing(self) -> Text {
  (upper, between, lower): (Text, Text, Text) = match @link {
    :feed => ("     +", "-----------+", "     +")
    :spare(name) => ("     +", "-------[{name.name}]-+", "     +")
    :tie(above, tie, below) => {
      joint = if tie == :absent { "-" } else { "+" }
      ("-[{above.name}]-{joint}", tie.picture()[1].pad_start(13), "-[{below.name}]-{joint}")
    }
  }

  wire = if @link is :tie(_, :absent, _) { "" } else { "|".pad_start(12) }
  inside = @upper.picture(upper) + [wire, between, wire] + @lower.picture(lower).reversed()
  between_rails([["-[a]-"], pair(inside, @needs_both), ["-"]])
}

test "branches that share a feed or a tie are accepted just when each has a block of its own" (
  drawn: Sharing,
  style: Style,
) {
  // Few of the generated branches have no block.
  var sharing = copy drawn
  if each(false, true) { sharing.upper.remove_own_blocks() }
  if each(false, true) { sharing.lower.remove_own_blocks() }

  drawing = style.apply(sharing.drawing())
  expect_model(drawing, failed => not failed.has(:a) and sharing.works(failed)) catch Mistake(e) {
    expect sharing.counts_twice() and e.message().contains("one path would count twice")
    return
  }

  expect not sharing.counts_twice()
}
