// Which lines are needs, and which are chances.
import ./document { summary }
import ./helpers { placed, refusal }

test "the word doesn't make a need in a name, a comment or a longer word" {
  expect of(
    each(
      "|-[Pump needs oil]-|",
      "Pump needs oil = 0.1 # [sic]",
      "[Tank] = 0.1 # needs [cleaning]",
      "[Tank] # needs [cleaning]",
      "[A] kneeds [B]",
    )
  ) is not :need
}

test "a need isn't taken for a chance, nor a chance for a need" {
  expect summary("|-[A]-|\n[A] needs [B] # B = {each("0.5", "full")}") == (["A", "B"], none)
  expect refusal("|-[A]-|\n[A] needs [B] = 0.5") == placed(:bad_need, 2, 15)
  expect refusal("|-[A]-|\n[A] needs [B=1]") == placed(:bad_name, 2, 11)

  name = each("A needs B", "[A needs B]", "[A needs B", "A needs B]")
  expect summary("|-[A needs B]-|\n{name} = 0.1 # [C] needs [D]") == (["A needs B"], some(["1e-1"]))
}

test "an = in a name starts a chance only if it's the line's first, and a figure follows" {
  expect of("[B = 1 # [A] needs it") == :chance("[B ", " 1 # [A] needs it")
  expect of(each("[B=1] needs [C]", "[B = x # [A] needs it", "[B=C = 1 # [A] needs it")) is :need
  expect of("[B=1] = x needs [C]") == :chance("[B", "1] = x needs [C]")
}

test "a need with another verb or no brackets isn't skipped" {
  line = each("[A] requires [B]", "A needs B", "[A], [B]", "[A needs [B]", "A needs B # = 1")
  expect refusal("|-[A]-|\n{line}")?.place?.line == 2
}

test "a line of the drawing isn't lost by being taken for a chance" {
  expect refusal("|-[A]-|\n|=[B]=|") == placed(:bad_chance, 2, 1)
  expect refusal("|-[A]-|\n|-[B]-| A = 0.1") == placed(:unknown_name("|-[B]-| A"), 2, 1)
}
