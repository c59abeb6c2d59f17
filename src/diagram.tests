import ./grid { Row }
import ./mistake { Problem }
import ./survey { Survey }

fn diagram_of(drawing: Str) -> Diagram {
  lines = drawing.lines()
  Diagram.trace(Grid.read(List.filled_by(lines.size, at => Row { line: at + 1, text: lines[at] })))
}

// Writes the fatal combinations in order, as in "A B+C".
fn cuts(drawing: Str) -> Text {
  traced = diagram_of(drawing)
  Survey(traced.network).cuts
    .map(cut => failures.members(cut).map(at => traced.equipment[at].name).sorted().join("+"))
    .sorted()
    .join(" ")
}

fn refusal(drawing: Str) -> (Problem, Int, Int)? {
  _ = diagram_of(drawing) catch e {
    return (e.problem, e.place?.line else 0, e.place?.column else 0)
  }

  none
}

test "series and parallel blocks are traced, in either alphabet" {
  expect cuts(`
    |-[A]-+-[B]-[C]-+-|
    |     +---[D]---+ |
    `)
    == "A B+D C+D"
  expect cuts(`
    ├─[A]─┬─[B][C]─┬─┤
    │     └──[D]───┘ │
    `)
    == "A B+D C+D"
}

test "a repeated name is one component, however it's spelled" {
  drawing = `
    |--[Feed 1]---[A]--|
    |--[ feed  1]-[B]--|
    `
  expect cuts(drawing) == "A+B Feed 1"
  expect diagram_of(drawing).equipment[0].places
    == [Place { line: 1, column: 4 }, Place { line: 2, column: 4 }]
}

test "a tie in a vertical wire leads both ways" {
  expect cuts(`
    |-[A]-+-[B]-|
    |     |     |
    |    [T]    |
    |     |     |
    |-[C]-+-[D]-|
    `)
    == "A+C A+D+T B+C+T B+D"
}

test "a tie in a horizontal wire leads only to the right" {
  expect cuts(`
    |-[A]-+-------[B]-|
    |     +-[T]-+     |
    |-[C]-------+-[D]-|
    `)
    == "A+C A+D B+C+T B+D"
}

test "wires that cross aren't joined" {
  expect cuts(`
    |-[A]-+       |
    |-[B]-|-[C]---|
    |     +-[D]---|
    `)
    == "A+B A+C B+D C+D"
  expect cuts(`
    |-[A]-+       |
    |     |       |
    |-[B]---[C]---|
    |     |       |
    |     +-[D]---|
    `)
    == "A+B A+C B+D C+D"
}

test "a long chain can continue on a lower line" {
  expect cuts(`
    |---[A]-+ |
    |       | |
    | +-----+ |
    | |       |
    | +-[B]---|
    `)
    == "A B"
}

test "a block with too few or too many wires is refused" {
  expect refusal("|-[A] |") == (:badly_wired_block, 1, 3)
  expect refusal(`
    |-[A]-|
    | [B] |
    `)
    == (:badly_wired_block, 2, 3)
  expect refusal(`
    |-[A]-|
    |  |  |
    |-[B]-|
    `)
    == (:badly_wired_block, 1, 3)
}

test "a block that no path can use is refused" {
  // The crossings were meant to be joints.
  expect refusal(`
    | +-[A]-+ |
    |-|-[B]-|-|
    | +-[C]-+ |
    `)
    == (:not_on_a_path, 1, 5)

  // The only path would run backward through A.
  expect refusal(`
    |-------+ |
    | +-[A]-+ |
    | +-[B]---|
    `)
    == (:not_on_a_path, 2, 5)
}

test "a drawing that couldn't fail is refused" {
  expect refusal(`
    |-[A]-|
    |-----|
    `)
    == (:cannot_fail, 0, 0)
  expect refusal("|   |") == (:no_drawing, 0, 0)
}

test "the limit counts components, and not blocks" {
  blocks = List.filled_by(24, at => "[{at + 10}]").join("")
  expect diagram_of("|{blocks}{blocks}|").equipment.size == 24
  expect refusal("|{blocks}[X]|") == (:too_many_components, 1, 98)
}
