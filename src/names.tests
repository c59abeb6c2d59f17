// Which spellings are one name, and which are too close.
import random
import server/scenarios
import ./grid { Cell }
import ./helpers { diagram_of, placed, refusal }
import ./main { expect_mistake, expect_report, no_availability }
import ./mistake { Mistake, Place, Problem }

test "case, spacing and invisible characters don't make a new name" {
  expect key(each(" feed   a ", "FEED\u{a0}A", "Fe\u{200b}ed A")) == key("Feed A")
  expect key("Ge\u{301}ne\u{301}rateur") == key("G\u{e9}n\u{e9}rateur")
  expect key(each("Feed B", "FeedA", "Feed-A")) != key("Feed A")
}

test "typographic dashes and quotes don't make a new name" {
  expect key("Feed{each("\u{2010}", "\u{2011}", "\u{2013}", "\u{2014}", "\u{2212}")}A")
    == key("Feed-A")
  expect key("\u{2018}Bo\u{2019}s\u{2019} \u{201c}UPS\u{201d}") == key(`'Bo's' "UPS"`)
}

test "tidying a name doesn't change which component it is" (name: Str) {
  expect key(tidy(name)) == key(name)
}

test "a name that couldn't be given a chance is refused" {
  expect not is_valid(each("", "  ", "\u{200b}", " #1", "a=b", "a[b", "a\u{1b}b"))
  expect is_valid(each("UPS #1", "A/C 2-3", "电源"))
}

test "a stray space, mark or zero doesn't turn one component into two" with scenarios {
  (input, later, earlier) = each(
    ("|--[UPS 1]--[Pump A]--|\n|--[UPS1]---[Pump B]--|\n", "line 2, column 4", "[UPS 1] at 1:4"),
    (
      "|--[Pump A]--[PDU #01]--|\n|--[Pump B]--[pdu_1]----|\n"
        + "Pump A = 0.01\nPump B = 0.01\nPDU #01 = 0.001\npdu_1 = 0.001\n",
      "line 2, column 14",
      "[PDU #01] at 1:14",
    ),
    ("|--[Feed]--[A/C 1-1]--[Fan]--[AC 1.01]--|\n", "line 1, column 30", "[A/C 1-1] at 1:12"),
    (
      "|--[Feed A]--[Pump 1]--|\n|--[Feed-\u{410}]--[Pump 2]--|\n",
      "line 2, column 4",
      "[Feed A] at 1:4",
    ),
  )

  expect_mistake(input, "{later}: this name looks like {earlier}, but")
}

test "a wire character in a name doesn't turn one component into two" with scenarios {
  input = """
    ├──[UPS─1]──[Pump A]──┤
    ├──[Pump B]───────────┤
    [Pump B] needs [{each("UPS-1", "UPS1")}]
    """

  expect_mistake(input, "line 3, column 16: this name looks like [UPS─1] at 1:4")
}

test "other numbers and other marks make different components" with scenarios {
  input = "|--[UPS 1-1]--[UPS 11]--[UPS 10]--[UPS 1]--[UPS 0]--[UPS]"
    + "--[Feed A]--[Feed A']--[ups  1]--|\n"

  report = `
    8 components, drawn as 9 blocks
      [UPS 1] is drawn 2 times, at 1:35, 1:81

    Single failures that stop the service: 8
      [UPS 1-1]
      [UPS 11]
      [UPS 10]
      [UPS 1]
      [UPS 0]
      [UPS]
      [Feed A]
      [Feed A']

    Double failures that stop the service: none
    `

  expect_report(input, "{report}\n{no_availability}")
}

test "a look-alike that isn't caught makes a new component" with scenarios {
  input = `
    |--[2×UPS]--+        |
    |--[2xUPS]--|--[P1]--|
    |           +--[P2]--|
    `

  stdout = `
    4 components, drawn as 4 blocks

    Single failures that stop the service: none

    Double failures that stop the service: 4
      [2×UPS] + [2xUPS]
      [2×UPS] + [P1]
      [2xUPS] + [P2]
      [P1] + [P2]

    Availability: unknown, as no failure chances were supplied

    `

  expect_report(input, stdout)
}

test "one feed isn't taken for two because of a difference that a reader would miss" {
  (one, other) = each(
    ("Feed A", "Feed \u{410}"),              // a Cyrillic capital
    (`Feed "A"`, "Feed \u{201e}A\u{201c}"),  // as a German word processor quotes it
    ("UPS 1", "UPS \u{ff11}"),               // as a Japanese keyboard types it
    ("\u{130}lk hat", "ilk hat"),            // a Turkish capital
  )

  expect refusal("|-[{one}]-[{other}]-|")
    == placed(:look_alike(one, Place { line: 1, column: 3 }), 1, one.char_count() + 6)
}

test "a look-alike is refused when its twin is repeated, and is neither the first nor the latest" {
  expect refusal("""
    |--[Pump 1]--[Feed A]--|
    |--[Pump 2]--[Feed A]--|
    |--[Pump 3]--[Feed \u{410}]--|
    """)
    == placed(:look_alike("Feed A", Place { line: 1, column: 14 }), 3, 14)
}

test "a need's name is too close to a drawn one on either side, even from above" {
  drawn = Problem.look_alike("UPS 1", Place { line: 2, column: 3 })
  expect refusal("[A] needs [UPS1]\n|-[UPS 1]-[A]-|") == placed(drawn, 1, 11)
  expect refusal("[UPS1] needs [A]\n|-[UPS 1]-[A]-|") == placed(drawn, 1, 1)
}

fn are_two_components(one: Str, other: Str) -> Bool {
  traced = diagram_of("|[{one}][{other}]|") catch _ { return false }
  traced.equipment.size == 2
}

// The characters that have a Unicode property.
fn characters(property: Str) -> List<Char> {
  ranges = unicode.property_ranges(property) else panic("{property} isn't a property")
  var found = List<Char>()
  for at in 0..ranges.size by 2 {
    for code in ranges[at]..=ranges[at + 1] {
      found.push(Char.of(u32(code)) else panic("{property} has a surrogate"))
    }
  }

  found
}

test "no dash, quote or blank passes for the plain one and yet makes a new component" {
  (lookalikes, plain) = each(
    (characters("Dash"), "-"),
    (characters("Quotation_Mark") + "\u{2bc}\u{2032}\u{2033}".char_list(), `'"`),
    (characters("White_Space") + "\u{115f}\u{2800}\u{3164}\u{ffa0}".char_list(), " "),
  )

  expect lookalikes.filter(c => plain.chars.all(typed => are_two_components("x{c}y", "x{typed}y")))
    == []
}

test "nor does a wide, raised or styled form of a letter or digit" {
  forms = (characters("Letter") + characters("Number")).filter(c => {
    plain = unicode.nfkc("{c}")
    plain.bytes.is_ascii() and are_two_components("x{c}y", "x{plain}y")
  })

  expect forms == []
}

test "nor does a letter of another alphabet, in either case" {
  (one, other) = each(
    ("ABCEHIJKMOPSTXYË", "АВСЕНІЈКМОРЅТХУЁ"),  // Latin and Cyrillic
    ("ABEHIKMNOPTXYZ", "ΑΒΕΗΙΚΜΝΟΡΤΧΥΖ"),      // Latin and Greek
    ("ГПФ", "ΓΠΦ"),                            // Cyrillic and Greek
    ("Ii", "ıİ"),                              // Turkish
  )

  for at, c in one.char_list() {
    twin = "{other.char_list()[at]}"
    expect not are_two_components("{c}", twin)
      and not are_two_components("{c}", unicode.lower(twin))
  }
}

test "each alphabet's own letters make different components" {
  letters = each(
    "abcdefghijklmnopqrstuvwxyzéèöñ0123456789'-",
    "abcdefghijklmnopqrstuvwxyzéèöñ0123456789'/",
    "абвгдеёжзийклмнопрстуфхцчшщъыьэюя",
    "αβγδεζηθικλμνξοπρστυφχψω",
  ).char_list()
  for at, c in letters {
    expect letters[..at].all(earlier => are_two_components("UPS {c}", "UPS {earlier}"))
  }
}

// What follows spells a few meanings in many ways, to check each answer against a model.

// Two spellings of one list of these are the same name, or too close. No others are.
type Part = symbol(Text) | number(Int)

// With so few parts, many meanings nearly match, as 1, 0 and 10 do.
const parts: List<Part> = [
  :symbol("a"),
  :symbol("'"),
  :number(0),
  :number(1),
  :number(10),
  :number(101),
]

// `name` is the label without what never makes a new name.
data Spelling { meaning: List<Part>, name: Text, label: Text }

fn pick(edit rng: random.Rng, choices: Str) -> Text {
  "{choices.char_list()[rng.below(choices.char_count())]}"
}

// A # can't begin a name, and a space doesn't count at either end.
const marks = "-─_./\u{ff0d}\u{ff3f}\u{2026}\u{ff0f}\u{2043}"

fn gap(edit rng: random.Rng) -> Text {
  first = pick(edit rng, "   #\u{ff03}\u{2800}{marks}")
  if rng.below(3) == 0 { first + pick(edit rng, "#{marks}") } else { first }
}

table look_alikes(c: Char) -> Str? {
  'a'  => "\u{430}\u{3b1}"
  '\'' => "\u{2032}"
  '0'  => "\u{ff10}\u{2070}"
  '1'  => "\u{ff11}\u{b9}"
  else => none
}

fn spell(edit rng: random.Rng, meaning: [Part]) -> Spelling {
  var plain = if rng.below(6) == 0 { pick(edit rng, marks) } else { "" }
  for at, part in meaning {
    needs_gap = part is :number(_) and meaning.get(at - 1) is some(:number(_))
    if needs_gap or at > 0 and rng.below(2) == 0 { plain.add(gap(edit rng)) }
    match part {
      :symbol(symbol) => plain.add(symbol)
      :number(number) => plain.add("{"0".repeat(rng.below(3))}{number}")
    }
  }

  if rng.below(6) == 0 { plain.add(pick(edit rng, "#{marks}")) }

  var name = "", label = ""
  for c in plain.chars {
    typed = if look_alikes(c) is some(others) and rng.below(4) == 0 {
      pick(edit rng, others)
    } else {
      "{c}"
    }

    name.add(typed)
    label.add(if rng.below(2) == 0 { typed.upper_ascii() } else { typed })
    if c != ' ' and rng.below(8) == 0 { label.add("\u{200b}") }
  }

  Spelling { meaning, name, label }
}

// Each is a copy of an earlier one, a new spelling of one, or a meaning that's drawn afresh.
fn spellings_from(edit rng: random.Rng) -> List<Spelling> {
  var all = List<Spelling>()
  for _ in 0..2 + rng.below(8) {
    kind = rng.below(8)
    if all.is_empty() or kind > 2 {
      size = 1 + rng.below(3)
      meaning = List.filled_by(size, _ => parts[rng.below(parts.size)])
      all.push(spell(edit rng, meaning))
    } else {
      earlier = all[rng.below(all.size)]
      all.push(if kind == 0 { spell(edit rng, earlier.meaning) } else { earlier })
    }
  }

  all
}

fn place_of(at: Size) -> Place { Place { line: at + 1, column: 2 } }

fn first_clash(all: [Spelling]) -> Mistake? {
  for at, later in all {
    first = all[..at].find_where(earlier => earlier.meaning == later.meaning) else continue
    if all[first].name != later.name {
      return mistake.at(place_of(at), :look_alike(all[first].label, place_of(first)))
    }
  }

  none
}

// The blocks are in parallel, one on each line.
fn drawing_of(all: [Spelling]) -> Text {
  all.map(one => "|[{one.label}]{"-".repeat(60 - unicode.display_width(one.label))}|").join("\n")
}

test "a drawing is refused just when it spells one meaning as two names" (seed: u64) {
  var rng = random.new(seed)
  for _ in 0..5 {
    all = spellings_from(edit rng)
    (drawing, clash) = (drawing_of(all), first_clash(all))
    expect refusal(drawing) == clash
    if clash is none {
      expect diagram_of(drawing).equipment.size == Set.of(all.map(one => one.meaning)).size
    }
  }
}

test "only a space and five marks count for nothing, wherever they are in a name" {
  (start, end) = each(("U", "PS 1"), ("UPS", " 1"), ("UPS 1", "-"))
  printable = List.filled_by(95, at => "{Char(u8(at + 32))}")
  ignored = printable.filter(c => {
    refusal("|[UPS1][{start}{c}{end}]|")?.problem is some(:look_alike(_, _))
  })

  expect ignored.join("") == " #-./_"
}

test "redrawing the dashes in a name as any level wire leaves it too close" (seed: u64) {
  var rng = random.new(seed)
  wire = each(Cell.horizontal.glyphs.char_list().filter(glyph => glyph != '-'))
  for one in spellings_from(edit rng).filter(one => one.label.has('-')) {
    redrawn = one.label.replace("-", "{wire}")
    expect refusal("|[{redrawn}]|\n[{redrawn}] needs [{one.label}]")?.problem
      == :look_alike(redrawn, place_of(0))
  }
}

test "no other box-drawing character or sign is taken for what it looks like" {
  drawn = List.filled_by(128, at => Char.of(u32(0x2500 + at)) else panic("it's no surrogate"))
  plain = each("", "-", "|", "+")
  expect drawn.filter(c => refusal("|[A{c}B][A{plain}B]|") is not none)
    == if plain is "" | "-" { ['─'] } else { [] }
  expect refusal("|[2×UPS][2xUPS][UPSー1][UPS-1]|") is none
}

test "a number can be of any length" {
  long = "9".repeat(40)
  expect refusal("|[{long}1][{long}2]|") is none
  expect refusal("|[{long}][00{long}]|")?.problem == :look_alike(long, place_of(0))
}

test "a space or a mark doesn't make a new component by parting a letter from its accent" {
  (whole, letter, accent) =
    each(("é", "e", "\u{301}"), ("İ", "I", "\u{307}"), ("ậ", "â", "\u{323}"))
  expect refusal("|[{whole}][{letter}{each(" ", "-")}{accent}]|")?.problem
    == :look_alike(whole, place_of(0))
}

// A Hangul filler is invisible in some fonts and a blank in others.
test "a name can't hide behind another spelling of its component" {
  filled = "UPS 1\u{3164}1"
  expect refusal("|[{filled}][UPS 11][UPS-11]|")?.problem == :look_alike(filled, place_of(0))
  expect refusal("|[UPS 1-1][UPS 11][{filled}]|")?.problem == :look_alike("UPS 1-1", place_of(0))
  expect diagram_of("|[{filled}][UPS 11]|").equipment.size == 1
}
