import ./mistake { Problem }

fn grid_of(drawing: Str) -> Grid {
  lines = drawing.lines()
  Grid.read(List.filled_by(lines.size, at => Row { line: at + 1, text: lines[at] }))
}

fn refusal(drawing: Str) -> (Problem, Int, Int)? {
  _ = grid_of(drawing) catch e {
    return (e.problem, e.place?.line else 0, e.place?.column else 0)
  }

  none
}

test "blocks are found with their places on screen" {
  expect grid_of(" |-[ 电源  1 ]-[B]-|").blocks == [
    DrawnBlock { name: "电源 1", start: Place { line: 1, column: 4 }, width: 11 },
    DrawnBlock { name: "B", start: Place { line: 1, column: 16 }, width: 3 },
  ]
}

test "wires cross without a +, and a + ignores the block below it" {
  grid = grid_of(`
    |--+---+--|
    |--|--[A]-|
    |--+------|
    `)
  expect grid.cells[Place { line: 2, column: 4 }] == :crossing
  expect not grid.connects(Place { line: 1, column: 8 }, :below)
}

test "what isn't part of a drawing is refused" {
  expect refusal("") == (:no_drawing, 0, 0)
  expect refusal("|-\t-|") == (:tab, 1, 3)
  expect refusal("|-[A\tB]-|") == (:tab, 1, 3)
  expect refusal("|--A--|") == (:stray_character('A'), 1, 4)
  expect refusal("|--[A--|") == (:unclosed_block, 1, 4)
  expect refusal("|--[A--[B]--|") == (:bad_name, 1, 4)
}

test "a rail has to be there, straight and unbroken" {
  expect refusal("--[A]--|") == (:bad_rail, 1, 1)
  expect refusal("|") == (:bad_rail, 1, 1)
  expect refusal(`
    |--[A]--|

    |--[B]--|
    `)
    == (:bad_rail, 3, 1)
  expect refusal(`
    |--[A]--|
    |--[B]-|
    `)
    == (:loose_end, 2, 7)
}

test "a loose end is refused" {
  expect refusal("|--[A]- -|") == (:loose_end, 1, 7)
  expect refusal(`
    |-+-[A]-+--|
    | +-[B]--+ |
    `)
    == (:loose_end, 2, 10)
  expect refusal(`
    |-|-[A]-|-|
    | |-[B]-| |
    `)
    == (:loose_end, 1, 3)
  expect refusal("├─┬─[A]─┤") == (:loose_end, 1, 3)
}
