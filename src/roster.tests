// Which components a file has, and how many it can have.
import server/scenarios
import ./helpers { cuts, diagram_of, placed, refusal }
import ./main { expect_mistake }

fn names_in(text: Str) -> List<Text> { diagram_of(text).equipment.map(component => component.name) }

test "a repeated name is one component, however it's spelled" {
  drawing = `
    |--[Feed 1]---[A]--|
    |--[ feed  1]-[B]--|
    `
  expect cuts(drawing) == "A+B Feed 1"
  expect diagram_of(drawing).equipment[0].places
    == [Place { line: 1, column: 4 }, Place { line: 2, column: 4 }]
}

test "undrawn components follow the drawn ones, as the needs first spell them on either side" {
  expect names_in("[pump] needs [Tank]\n[b], [a] need [Air] or [PUMP]\n|-[A]-[B]-|")
    == ["A", "B", "pump", "Tank", "Air"]
}

test "a name on the left has to be drawn or needed" {
  expect refusal("|-[A]-|\n[A] needs [B]\n[B], [C] need [D]")
    == placed(:unknown_dependent("C"), 3, 6)
  expect refusal("|-[A]-|\n[B], [C] need [D]\n[A] needs [c] or [b]") is none
}

test "the limit counts components, and not blocks" {
  blocks = List.filled_by(24, at => "[{at + 10}]").join("")
  expect diagram_of("|{blocks}{blocks}|").equipment.size == 24
  expect refusal("|{blocks}[X]|") == placed(:too_many_components, 1, 98)
}

test "undrawn components count toward the 24" {
  text = "|-[A]-|\n[A] needs {List.filled_by(23, at => "[{at}]").join(" or ")}"
  expect names_in("{text}\n[0] needs [1]").size == 24
  expect refusal("{text}\n[0] needs [1] and [B]") == placed(:too_many_components, 3, 19)
}

test "the 25th name is refused in the middle of a need" with scenarios {
  input = `
    |[01][02][03][04][05][06][07][08][09][10][11][12][13][14][15][16][17][18][19][20][21][22][23]|
    [01] needs [Tank] and [Water]
    `

  expect_mistake(input, "line 2, column 23: a drawing can have at most 24 different components")
}
