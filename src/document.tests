// Chances, comments and line breaks.
import ./helpers { diagram_of, placed, refusal }

fn chances(text: Str) -> List<Text>? {
  Document.read(text).chances.map(all => all.map(chance => chance.scientific()))
}

test "chances go to their components, wherever and however they're written" {
  expect chances(`
    [ups #2] = 5%  # per the vendor = roughly
    |--[Feed A]--[UPS #2]--[feed a]--|
    # Feed A = 0.5
      FEED  A=1e-3
    `)
    == some(["1e-3", "5e-2"])
}

test "a byte order mark, spaces around a line and a # in a comment change nothing" {
  expect chances("\u{feff}|-[A]-|\t\n \t# A = 0.5\n\tA = 0.1 # as for UPS #2\t") == some(["1e-1"])
}

test "chances may be left out altogether" { expect chances("|-[A]-|") is none }

test "each component needs exactly one valid chance" {
  expect refusal("|-[A]-[B]-|\nA = 0.1") == placed(:no_chance("B"), 1, 7)
  expect refusal("|-[A]-|\nA = 0.1\nB = 0.1") == placed(:unknown_name("B"), 3, 1)
  expect refusal("|-[A]-|\nA = 0.1\na = 0.1") == placed(:second_chance("a"), 3, 1)
  expect refusal("|-[A]-|\nA = {each("", "1.5", "high", "0.1 = 0.2")}") == placed(:bad_chance, 2, 1)
}

test "a chance has to be spelled as its component is" {
  name = each("UPS1", "UPS-1", "UPS 01")
  expect refusal("|-[UPS 1]-|\n{name} = 0.1") == placed(:unknown_name(name), 2, 1)
}

test "a line of the drawing isn't lost in a comment that ends with a line separator" {
  expect refusal("# feeds\u{2028}|-[A]-|\n|-[B]-|") == placed(:odd_line_break, 1, 8)
}

pub fn summary(text: Str) -> (List<Text>, List<Text>?) {
  (diagram_of(text).equipment.map(component => component.name), chances(text))
}

// These are all the line breaks of Unicode's annex 14, apart from LF.
test "whatever an editor may show as a line break is read as one, or refused" {
  lines: List<Text> = each(
    ["# feeds", "|-[A]-|", "|-[B]-|", "# the end"],
    ["|-[A]-|", "# chances", "A = 0.1 # a guess", "# the end"],
  )

  at = each(1..4)
  line_break = each("\r", "\u{b}", "\u{c}", "\u{85}", "\u{2028}", "\u{2029}")
  text = lines[..at].join("\n") + line_break + lines[at..].join("\n")
  expect refusal(text) is not none or summary(text) == summary(lines.join("\n"))
}

test "an undrawn component needs a chance if the others have one" {
  text = "|-[A]-|\n [B] needs [C]\n[A] needs [b]\nA = 0.1\nC = 0.3"
  expect refusal(text) == placed(:no_chance("B"), 2, 2)
  expect chances("{text}\nb = 0.2") == some(["1e-1", "2e-1", "3e-1"])
}
