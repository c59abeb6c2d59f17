// Compares whole reports on large, lopsided systems with a model. The model gets its combinations
// from the system's tree by algebra, and never traces a wire or tries every set of failures.
import random
import ./document { Document }
import ./findings { Findings }
import ./lopsided_systems { Line, lopsided, some_label, some_needs }
import ./maintenance
import ./report
import ./systems { Style, System }

// The combinations that put a component out. Each has a bit for each member.
fn cuts_of(component: Size, lines: [Line]) -> List<u32> {
  var cuts: List<u32> = [u32(1) << component]
  for line in lines.filter(line => line.left.has(component)) {
    suppliers = line.right.map(supplier => cuts_of(supplier, lines))
    cuts.append(stopping(if line.is_choice { suppliers.size } else { 1 }, suppliers))
  }

  smallest(cuts)
}

fn System.cuts(self, lines: [Line]) -> List<u32> {
  match self {
    :block(component, _) => cuts_of(component, lines)
    :series(one, other) | :folded(one, other) => smallest(one.cuts(lines) + other.cuts(lines))
    :parallel(branches) => stopping(branches.size, branches.map(branch => branch.cuts(lines)))
    :group(needed, branches) =>
      stopping(branches.size - needed + 1, branches.map(branch => branch.cuts(lines)))
  }
}

// The combinations that stop at least `count` of the branches, given those that stop each.
fn stopping(count: Int, branches: [List<u32>]) -> List<u32> {
  if count == 0 { return [0] }
  first = branches.first() else return []
  others = stopping(count - 1, branches[1..])
  smallest(first.flat_map(cut => others.map(other => cut | other)) + stopping(count, branches[1..]))
}

fn smallest(cuts: [u32]) -> List<u32> {
  var kept = List<u32>()
  for cut in cuts.sorted() {
    if not kept.any(smaller => smaller & cut == smaller) { kept.push(cut) }
  }

  kept
}

// The chance that some combination is all down, in units of 10^-tenths.size.
fn chance_of_any(cuts: [u32], tenths: [Int]) -> i128 {
  if cuts.is_empty() { return 0 }
  if cuts.has(0) { return power_of_ten(tenths.size) }

  last = tenths.size - 1
  bit = u32(1) << last
  if_working = chance_of_any(cuts.filter(cut => cut & bit == 0), tenths[..last])
  if cuts.all(cut => cut & bit == 0) { return 10 * if_working }
  if_down = chance_of_any(smallest(cuts.map(cut => cut & ~bit)), tenths[..last])
  tenths[last] * if_down + (10 - tenths[last]) * if_working
}

fn power_of_ten(exponent: Int) -> i128 {
  var power: i128 = 1
  for _ in 0..exponent { power *= 10 }
  power
}

fn rounded_up(units: i128) -> i128 {
  step = power_of_ten("{units}".size - 4)
  (units + step - 1) / step * step
}

fn scientific(units: i128, places: Int) -> Text {
  digits = "{units}"
  mantissa = "{digits[..1]}.{digits[1..]}0".without_trailing_zeros()
  if digits.size - 1 == places { mantissa } else { "{mantissa}e{digits.size - 1 - places}" }
}

// A component, with its name as it's first spelled and the places where it's drawn.
data Seen { component: Size, name: Text, places: List<Text> }

// The components in reading order, the drawing's first. A name ends with its component's number.
fn seen_in(drawing: Str, first_row: Int, needs: Str) -> List<Seen> {
  var seen = Map<Size, Seen>()
  for row, line in drawing.lines() + needs.lines() {
    for at, byte in line.bytes {
      if byte != '[' { continue }

      label = line[at + 1..].cut(']').0
      number = label[label.trim_end_chars(ascii_set("0123456789")).size..].to_int()
      component = Size(number else panic("{label} has no number"))
      name = label.words().list().join(" ")
      edit known = seen.get_or_insert(component, Seen { component, name, places: [] })
      if not line.contains(" need ") {
        known.places.push("{first_row + row}:{line[..at].char_count() + 1}")
      }
    }
  }

  seen.values()
}

fn expected_listing(cuts: [u32], seen: [Seen], tenths: [Int]) -> Text {
  rows = cuts.map(cut => {
    members = List.filled_by(seen.size, at => at).filter(at => (cut >> seen[at].component) & 1 == 1)
    var units: i128 = 1
    for at in members { units *= tenths[seen[at].component] }
    (-rounded_up(units), members)
  })

  figures = rows.sorted().map(((units, members)) => {
    (scientific(-units, members.size), members.map(at => "[{seen[at].name}]").join(" + "))
  })

  width = figures.map(((figure, _)) => figure.size).max() else 0
  figures.map(((figure, names)) => "  {figure.pad_end(width)}  {names}\n").join("")
}

fn expected_inventory(lines: [Line], seen: [Seen]) -> Text {
  drawn = seen.count(known => known.places.size > 0)
  var text = "{drawn} components, drawn as {seen.sum(known => known.places.size)} blocks"
  text.add(if drawn == seen.size { "\n" } else { ", and {seen.size - drawn} not drawn\n" })
  for known in seen.filter(known => known.places.size > 1) {
    text.add("  [{known.name}] is drawn {known.places.size} times, at {known.places.join(", ")}\n")
  }

  for known in seen.filter(known => lines.any(line => line.right.has(known.component))) {
    lost = seen
      .filter(
        other => other != known and cuts_of(other.component, lines).has(u32(1) << known.component)
      )
      .map(other => "[{other.name}]")
    text.add(
      "  [{known.name}] takes down {if lost.is_empty() { "nothing by itself" } else { lost.join(", ") }}\n"
    )
  }

  text
}

fn expected_report(
  system: System,
  lines: [Line],
  seen: [Seen],
  tenths: [Int],
  up_to: Int,
  away: [Size],
) -> Text {
  var text = expected_inventory(lines, seen), cuts = system.cuts(lines)
  if not away.is_empty() {
    names = seen.filter(known => away.has(known.component)).map(known => "[{known.name}]")
    text.add("\nSwitched off for maintenance: {names.join(", ")}\n")
  }

  // What's away no longer has to fail.
  for component in away {
    cuts = smallest(cuts.map(cut => cut & ~(u32(1) << component)))
  }

  if cuts.has(0) {
    return text
      + "\nThe service is down for as long as the work lasts, even if nothing fails.\n"
      + "\nAvailability: 0%\nChance of being down: 1\n"
  }

  for size in 1..=seen.size {
    of_size = cuts.filter(cut => cut.count_ones() == size)
    if of_size.is_empty() and size > 2 { continue }

    kind = ["Single", "Double", "Triple"].get(size - 1) else "Combinations of {size}"
    count = if of_size.is_empty() { "none" } else { of_size.size.with_commas() }
    text.add("\n{kind} failures that stop the service: {count}")
    text.add(
      if size > up_to { " (not listed)\n" } else { "\n{expected_listing(of_size, seen, tenths)}" }
    )
  }

  idle = seen
    .filter(known => not away.has(known.component))
    .filter(known => cuts.all(cut => (cut >> known.component) & 1 == 0))
  if not idle.is_empty() {
    names = idle.map(known => "[{known.name}]").join(", ")
    text.add("\nComponents that make no difference to the service: {names}\n")
  }

  down = rounded_up(chance_of_any(cuts, tenths))
  up = "{power_of_ten(tenths.size) - down}".pad_start(tenths.size, '0')
  percent = "{up[..2].trim_prefix("0")}.{up[2..]}".without_trailing_zeros()
  text + "\nAvailability: {percent}%\nChance of being down: {scientific(down, tenths.size)}\n"
}

fn expect_model(
  seed: u64,
  count: Size,
  style: Style,
  up_to: Int,
  undrawn: Size = 0,
  needs: Size = 0,
  without: Size = 0,
) {
  var rng = random.new(seed)
  system = lopsided(edit rng, count)
  drawing = style.apply(system.drawing())

  // Some of the needs go above the drawing, and the rest below it.
  lines = some_needs(edit rng, count, count + undrawn, needs)
  written = lines.map(line => line.written(edit rng))
  above = rng.below(lines.size + 1)
  text = "{written[..above].join("")}{drawing}\n{written[above..].join("")}"
  seen = seen_in(drawing, above + 1, written.join(""))

  tenths = List.filled_by(count + undrawn, _ => 1 + rng.below(9))
  var chances = seen.map(known => "\n{known.name.upper_ascii()} = {tenths[known.component]}0%")
  rng.shuffle(edit chances)

  away = List.filled_by(without, _ => seen[rng.below(seen.size)].component)
  typed = away.map(component => some_label(edit rng, component))

  input = Document.read(text + chances.join(""))
  switched_off = maintenance.named_components(input.diagram.equipment, typed)
  expect report.write(Findings(input, up_to, switched_off))
    == expected_report(system, lines, seen, tenths, up_to, away)
}

test "lopsided systems of 3 to 13 components match the model" (seed: u64, style: Style) {
  expect_model(seed, 3 + Int(seed % 11), style, up_to: 2 + Int(seed % 7))
}

test "lopsided systems of twenty components match the model" {
  set_time_limit(120s)
  seed = each(0..6)
  style = Style { alphabet: systems.Alphabet.all[seed % 3], is_upside_down: seed >= 3 }
  expect_model(u64(seed), 20, style, up_to: 24)
}

test "systems with needs match the model" (seed: u64, style: Style) {
  expect_model(
    seed,
    3 + Int(seed % 7),
    style,
    up_to: 24,
    undrawn: Int(seed % 5),
    needs: 1 + Int(seed % 9),
  )
}

test "systems of twenty components with needs match the model" {
  set_time_limit(120s)
  style = Style { alphabet: :ascii, is_upside_down: false }
  expect_model(u64(each(0..4)), 15, style, up_to: 24, undrawn: 5, needs: 16)
}

test "systems with components switched off match the model" (seed: u64, style: Style) {
  expect_model(
    seed,
    5 + Int(seed % 7),
    style,
    up_to: 2 + Int(seed % 11),
    undrawn: Int(seed % 4),
    needs: Int(seed % 5),
    without: 1 + Int(seed % 3),
  )
}

test "systems of twenty components with some switched off match the model" {
  set_time_limit(120s)
  style = Style { alphabet: :ascii, is_upside_down: false }
  expect_model(u64(each(0..6)), 17, style, up_to: 24, undrawn: 3, needs: 6, without: 3)
}
