// Spells a few meanings in many ways, and checks each answer against a model that knows them.
import random
import unicode
import ./grid { Cell }
import ./helpers { diagram_of, refusal }
import ./mistake { Mistake, Place }

// Two spellings of one list of these are the same name, or too close. No others are.
type Part = symbol(Text) | number(Int)

// With so few parts, many meanings nearly match, as 1, 0 and 10 do.
const parts: List<Part> = [
  :symbol("a"),
  :symbol("'"),
  :number(0),
  :number(1),
  :number(10),
  :number(101),
]

// `name` is the label without what never makes a new name.
data Spelling { meaning: List<Part>, name: Text, label: Text }

fn pick(edit rng: random.Rng, choices: Str) -> Text {
  "{choices.char_list()[rng.below(choices.char_count())]}"
}

// A # can't begin a name, and a space doesn't count at either end.
const marks = "-─_./\u{ff0d}\u{ff3f}\u{2026}\u{ff0f}\u{2043}"

fn gap(edit rng: random.Rng) -> Text {
  first = pick(edit rng, "   #\u{ff03}\u{2800}{marks}")
  if rng.below(3) == 0 { first + pick(edit rng, "#{marks}") } else { first }
}

table look_alikes(c: Char) -> Str? {
  'a'  => "\u{430}\u{3b1}"
  '\'' => "\u{2032}"
  '0'  => "\u{ff10}\u{2070}"
  '1'  => "\u{ff11}\u{b9}"
  else => none
}

fn spell(edit rng: random.Rng, meaning: [Part]) -> Spelling {
  var plain = if rng.below(6) == 0 { pick(edit rng, marks) } else { "" }
  for at, part in meaning {
    needs_gap = part is :number(_) and meaning.get(at - 1) is some(:number(_))
    if needs_gap or at > 0 and rng.below(2) == 0 { plain.add(gap(edit rng)) }
    match part {
      :symbol(symbol) => plain.add(symbol)
      :number(number) => plain.add("{"0".repeat(rng.below(3))}{number}")
    }
  }

  if rng.below(6) == 0 { plain.add(pick(edit rng, "#{marks}")) }

  var name = "", label = ""
  for c in plain.chars {
    typed = if look_alikes(c) is some(others) and rng.below(4) == 0 {
      pick(edit rng, others)
    } else {
      "{c}"
    }

    name.add(typed)
    label.add(if rng.below(2) == 0 { typed.upper_ascii() } else { typed })
    if c != ' ' and rng.below(8) == 0 { label.add("\u{200b}") }
  }

  Spelling { meaning, name, label }
}

// Each is a copy of an earlier one, a new spelling of one, or a meaning that's drawn afresh.
fn spellings_from(edit rng: random.Rng) -> List<Spelling> {
  var all = List<Spelling>()
  for _ in 0..2 + rng.below(8) {
    kind = rng.below(8)
    if all.is_empty() or kind > 2 {
      size = 1 + rng.below(3)
      meaning = List.filled_by(size, _ => parts[rng.below(parts.size)])
      all.push(spell(edit rng, meaning))
    } else {
      earlier = all[rng.below(all.size)]
      all.push(if kind == 0 { spell(edit rng, earlier.meaning) } else { earlier })
    }
  }

  all
}

fn place_of(at: Size) -> Place { Place { line: at + 1, column: 2 } }

fn first_clash(all: [Spelling]) -> Mistake? {
  for at, later in all {
    first = all[..at].find_where(earlier => earlier.meaning == later.meaning) else continue
    if all[first].name != later.name {
      return mistake.at(place_of(at), :look_alike(all[first].label, place_of(first)))
    }
  }

  none
}

// The blocks are in parallel, one on each line.
fn drawing_of(all: [Spelling]) -> Text {
  all.map(one => "|[{one.label}]{"-".repeat(60 - unicode.display_width(one.label))}|").join("\n")
}

test "a drawing is refused just when it spells one meaning as two names" (seed: u64) {
  var rng = random.new(seed)
  for _ in 0..5 {
    all = spellings_from(edit rng)
    (drawing, clash) = (drawing_of(all), first_clash(all))
    expect refusal(drawing) == clash
    if clash is none {
      expect diagram_of(drawing).equipment.size == Set.of(all.map(one => one.meaning)).size
    }
  }
}

test "only a space and five marks count for nothing, wherever they are in a name" {
  (start, end) = each(("U", "PS 1"), ("UPS", " 1"), ("UPS 1", "-"))
  printable = List.filled_by(95, at => "{Char(u8(at + 32))}")
  ignored = printable.filter(c => {
    refusal("|[UPS1][{start}{c}{end}]|")?.problem is some(:look_alike(_, _))
  })

  expect ignored.join("") == " #-./_"
}

test "redrawing the dashes in a name as any level wire leaves it too close" (seed: u64) {
  var rng = random.new(seed)
  wire = each(Cell.horizontal.glyphs.char_list().filter(glyph => glyph != '-'))
  for one in spellings_from(edit rng).filter(one => one.label.has('-')) {
    redrawn = one.label.replace("-", "{wire}")
    expect refusal("|[{redrawn}]|\n[{redrawn}] needs [{one.label}]")?.problem
      == :look_alike(redrawn, place_of(0))
  }
}

test "no other box-drawing character or sign is taken for what it looks like" {
  drawn = List.filled_by(128, at => Char.of(u32(0x2500 + at)) else panic("it's no surrogate"))
  plain = each("", "-", "|", "+")
  expect drawn.filter(c => refusal("|[A{c}B][A{plain}B]|") is not none)
    == if plain is "" | "-" { ['─'] } else { [] }
  expect refusal("|[2×UPS][2xUPS][UPSー1][UPS-1]|") is none
}

test "a number can be of any length" {
  long = "9".repeat(40)
  expect refusal("|[{long}1][{long}2]|") is none
  expect refusal("|[{long}][00{long}]|")?.problem == :look_alike(long, place_of(0))
}

test "a space or a mark doesn't make a new component by parting a letter from its accent" {
  (whole, letter, accent) =
    each(("é", "e", "\u{301}"), ("İ", "I", "\u{307}"), ("ậ", "â", "\u{323}"))
  expect refusal("|[{whole}][{letter}{each(" ", "-")}{accent}]|")?.problem
    == :look_alike(whole, place_of(0))
}

// A Hangul filler is invisible in some fonts and a blank in others.
test "a name can't hide behind another spelling of its component" {
  filled = "UPS 1\u{3164}1"
  expect refusal("|[{filled}][UPS 11][UPS-11]|")?.problem == :look_alike(filled, place_of(0))
  expect refusal("|[UPS 1-1][UPS 11][{filled}]|")?.problem == :look_alike("UPS 1-1", place_of(0))
  expect diagram_of("|[{filled}][UPS 11]|").equipment.size == 1
}
