// The characters of a drawing: its rails, loose ends, and what a + joins.
import server/scenarios
import ./helpers { cuts, placed, refusal }
import ./main { refused, run_tool }

fn grid_of(drawing: Str) -> Grid {
  lines = drawing.lines()
  Grid.read(List.filled_by(lines.size, at => Row { line: at + 1, text: lines[at] }))
}

test "blocks are found with their places on screen" {
  expect grid_of(" |-[ 电源  1 ]-[B]-|").blocks == [
    DrawnBlock { name: "电源 1", start: Place { line: 1, column: 4 }, width: 11 },
    DrawnBlock { name: "B", start: Place { line: 1, column: 16 }, width: 3 },
  ]
}

test "wires cross without a +, and a + ignores the block below it" {
  grid = grid_of(`
    |------+--|
    |--+---+--|
    |--|--[A]-|
    |--+------|
    `)
  expect grid.cells[Place { line: 3, column: 4 }] == :crossing
  expect not grid.connects(Place { line: 2, column: 8 }, :below)
  expect refusal("|--+--|\n|-[A]-|") == placed(:unfinished_tie, 1, 4)
}

test "what isn't part of a drawing is refused" {
  expect refusal("") == mistake.overall(:no_drawing)
  expect refusal("|-\t-|") == placed(:tab, 1, 3)
  expect refusal("|-[A\tB]-|") == placed(:tab, 1, 3)
  expect refusal("|--A--|") == placed(:stray_character('A'), 1, 4)
  expect refusal("|--[A--|") == placed(:unclosed_block, 1, 4)
  expect refusal("|--[A--[B]--|") == placed(:bad_name, 1, 4)
}

test "a rail has to be there, straight and unbroken" {
  expect refusal("--[A]--|") == placed(:bad_rail, 1, 1)
  expect refusal("|") == placed(:bad_rail, 1, 1)
  expect refusal(`
    |--[A]--|

    |--[B]--|
    `)
    == placed(:bad_rail, 3, 1)
  expect refusal(`
    |--[A]--|
    |--[B]-|
    `)
    == placed(:loose_end, 2, 7)
}

test "a loose end is refused" {
  expect refusal("|--[A]- -|") == placed(:loose_end, 1, 7)
  expect refusal(`
    |-+-[A]-+--|
    | +-[B]--+ |
    `)
    == placed(:loose_end, 2, 10)
  expect refusal(`
    |-|-[A]-|-|
    | |-[B]-| |
    `)
    == placed(:loose_end, 1, 3)
  expect refusal("├─┬─[A]─┤") == placed(:loose_end, 1, 3)
}

test "a box-drawing character needs a wire on each side that it points to, and on no other" {
  (glyphs, arms) = each(
    ("┌╭", "BR"),
    ("┐╮", "BL"),
    ("└╰", "AR"),
    ("┘╯", "AL"),
    ("├", "ABR"),
    ("┤", "ABL"),
    ("┬", "BLR"),
    ("┴", "ALR"),
    ("┼", "ABLR"),
  )

  for glyph in glyphs.chars {
    for choice in 0..16 {
      [above, below, left, right] =
        [0, 1, 2, 3].map(bit => (choice >> bit) % 2 == 1) else panic("four")
      drawing = [
        "├───{if above { "┬" } else { "─" }}───┤",
        "│   {if above { "│" } else { " " }}   │",
        "{if left { "├───" } else { "│   " }}{glyph}{if right { "───┤" } else { "   │" }}",
        "│   {if below { "│" } else { " " }}   │",
        "├───{if below { "┴" } else { "─" }}───┤",
      ].join("\n")
      fits =
        (above, below, left, right) == (arms.has('A'), arms.has('B'), arms.has('L'), arms.has('R'))
      if fits {
        expect grid_of(drawing) succeeds
      } else {
        expect refusal(drawing)?.problem == :loose_end
      }
    }
  }
}

// A path with a + in one of three neighboring columns, a path with none, or a gap between paths.
type Line = marked(Offset) | plain | gap
type Offset = Int where 0 <= it < 3

fn Line.drawn(self) -> Text {
  match self {
    :marked(offset) => "|-[A]-{"-".repeat(offset)}+{"-".repeat(3 - offset)}|"
    :plain => "|-[A]-----|"
    :gap => "|         |"
  }
}

test "a + in a level wire is refused just when no other meets it" (lines: [Line; 4]) {
  var drawn = lines.map(line => line.drawn())
  drawn.push("+---[B]---+")
  for at, line in lines {
    if line is :marked(offset) and lines.get(at - 1) != line and lines.get(at + 1) != line {
      expect refusal(drawn.join("\n"))?.place == Place { line: at + 1, column: offset + 7 }
      return
    }
  }

  expect grid_of(drawn.join("\n")) succeeds
}

test "a + has to join two wires, and one of them from above or below" {
  (above, below) = (each(false, true), each(false, true))
  (left, right) = (each(false, true), each(false, true))
  drawing = [
    "|---{if above { "+" } else { "-" }}---|",
    "|   {if above { "|" } else { " " }}   |",
    "|{if left { "---" } else { "   " }}+{if right { "---" } else { "   " }}|",
    "|   {if below { "|" } else { " " }}   |",
    "|---{if below { "+" } else { "-" }}---|",
  ].join("\n")
  is_sound = (above or below) and [above, below, left, right].count(is_there => is_there) >= 2
  if is_sound {
    expect grid_of(drawing) succeeds
  } else {
    expect refusal(drawing)?.place == Place { line: 3, column: 5 }
  }
}

test "a tie that hops a line isn't dropped without a word" with scenarios {
  input = `
    |--[A]--+--[B]--|
    |--[C]-----[D]--|
    |--[E]--+--[F]--|
    `

  expect run_tool("", input) == refused(
    1,
    "line 1, column 9: this + joins nothing above or below (finish the tie, or draw - instead)",
  )
}

test "a corner that only brushes against something isn't joined to it" {
  // A and B are in series, but the rail would short one of them out.
  expect refusal(`
    |--[A]--+ |
    |+------+ |
    |+--[B]---|
    `)
    == placed(:doubtful_touch, 2, 2)
  expect refusal(`
    |-[A]----+|
    | +------+|
    | +-[B]---|
    `)
    == placed(:doubtful_touch, 1, 10)
  expect refusal(`
    |-{--[A]--+ }1/1-|
    | {+------+ }    |
    | {+-[B]----}    |
    `)
    == placed(:doubtful_touch, 2, 4)

  // A leads only to C, and B only to D.
  expect refusal(`
    |-[A]--+     |
    |-[B]-++-[C]-|
    |     +--[D]-|
    `)
    == placed(:doubtful_touch, 2, 7)
}

test "a + that needs what it touches is joined to it" {
  expect cuts(`
    |+     +|
    |└-[A]-┘|
    `)
    == "A"
  expect cuts(`
    |-[A]-++     |
    |-[B]-+|     |
    |      +-[C]-|
    `)
    == "A+B C"

  // Those that then only continue a level wire are refused.
  expect refusal("|+-[A]-+|") == placed(:unfinished_tie, 1, 2)
  expect refusal(`
    |-[A]-++-[C]-|
    |-[B]-+      |
    `)
    == placed(:unfinished_tie, 1, 8)
}

test "corners turn, whether square or rounded, and a four-way is a joint" {
  expect cuts(`
    │     ┌─[B]─┐ ╭─[E]─╮ │
    ├─[A]─┼─[C]─┴─┤     ├─┤
    │     ╰─[D]─╮ └─[F]─╯ │
    │           └─[G]─────┤
    `)
    == "A B+C+D B+C+G D+E+F E+F+G"
}

test "a rail can have a + in it, and a gap can be a no-break space" {
  expect cuts("+-[A]-+\n|\u{a0}    |\n+-[B]-+") == "A+B"
}
