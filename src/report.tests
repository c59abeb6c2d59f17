// Draws generated systems, and compares each report with a model that never sees the drawing.
import decimal
import random
import ./document { Document }
import ./mistake { Mistake }
import ./systems { Style, System, side_by_side, upright }

// With so few names, most drawings repeat some. Each fails with a chance of `tenths`.
table Name | tenths: Int {
  a        | 1
  b        | 2
  c        | 3
  d        | 5
  e        | 7
  f        | 9
}

fn report_on(drawing: Str) -> Text {
  drawn = Name.all.filter(name => drawing.contains("[{name.name}]"))
  chances = drawn.map(name => "\n{name.name} = 0.{name.tenths}").join("")
  write(Findings(Document.read(drawing + chances), 24))
}

fn millionths(figure: Str) -> Int {
  decimal.read(figure, 6) else panic("{figure} isn't a chance")
}

// Returns each listed combination's sorted names and its chance.
fn listed(report: Str) -> List<(List<Text>, Int)> {
  report.lines().filter_map(line => {
    words = line.words().list()
    if not line.starts_with("  ") or words[0].starts_with("[") { return none }
    names: List<Text> = words[1..].filter(word => word != "+").map(word => "{word[1..2]}")
    some((names.sorted(), millionths(words[0])))
  })
}

fn expect_report(drawing: Str, works: fn([Name]) -> Bool) {
  var cuts = List<(List<Text>, Int)>(), down = 0
  for outcome in 0..64 {
    failed = Name.all.filter(name => (outcome >> Int(name)) % 2 == 1)
    if works(failed) { continue }

    var exactly = 1, at_least = 1
    for name in Name.all {
      exactly *= if failed.has(name) { name.tenths } else { 10 - name.tenths }
      at_least *= if failed.has(name) { name.tenths } else { 10 }
    }

    down += exactly
    if failed.all(restored => works(failed.filter(name => name != restored))) {
      cuts.push((failed.map(name => "{name.name}"), at_least))
    }
  }

  report = report_on(drawing)
  expect listed(report).sorted() == cuts.sorted()
  expect listed(report).map(((names, chance)) => (names.size, -chance)).is_sorted()

  rounded = down.round_up(10.pow(max("{down}".size - 4, 0)))
  [availability, outage] = report.lines().last_items(2) else panic("the report is too short")
  expect millionths(outage.trim_prefix("Chance of being down: ")) == rounded
  expect decimal.read(availability.trim_prefix("Availability: ").trim_suffix("%"), 4)
    == 1_000_000 - rounded
}

// Stet's own generated trees are mostly shallow.
fn grow(edit rng: random.Rng, depth: Int) -> System {
  if depth == 0 {
    component = rng.below(Name.all.size)
    return :block(component, Name.all[component].name)
  }

  var parts: List<System> = [grow(edit rng, depth - 1)]
  shallower = rng.below(depth)
  kind = rng.below(3)
  count = match kind {
    0 => 2
    1 => 2 + rng.below(2)
    else => 1 + rng.below(5)
  }

  while parts.size < count { parts.push(grow(edit rng, shallower)) }
  rng.shuffle(edit parts)
  match kind {
    0 if rng.below(2) == 0 => :folded(parts[0], parts[1])
    0 => :series(parts[0], parts[1])
    1 => :parallel(parts)
    else => :group(1 + rng.below(count), parts)
  }
}

fn system_from(seed: u64) -> System {
  var rng = random.new(seed)
  depth = rng.below(6)
  grow(edit rng, depth)
}

test "nested series, parallels and groups match the model" (seed: u64, style: Style) {
  system = system_from(seed)
  expect_report(style.apply(system.drawing()), failed => {
    system.works(Name.all.map(name => failed.has(name)))
  })
}

// Leaves out one of the columns that only have gaps and straight wire in them.
fn squeezed(drawing: Str, choice: Int) -> Text {
  lines = drawing.lines()
  spare =
    List.filled_by(lines[0].size, at => at).filter(at => lines.all(line => line[at] is ' ' | '-'))
  if spare.is_empty() { return drawing }

  at = spare[choice % spare.size]
  lines.map(line => "{line[..at]}{line[at + 1..]}").join("\n")
}

test "a cramped drawing means the same, or else it's refused" (seed: u64, choices: [u16]) {
  system = system_from(seed)
  var drawing = system.drawing()
  for choice in choices.first_items(8) {
    drawing = squeezed(drawing, choice)
    expect_report(drawing, failed => system.works(Name.all.map(name => failed.has(name)))) catch _ {
      return
    }
  }
}

test "a gap anywhere is refused, unless it only shortens a rail" (seed: u64, position: u16) {
  drawing = system_from(seed).drawing()
  marks = List.filled_by(drawing.size, at => at).filter(at => not drawing[at].is_space())
  gap = each(marks[Int(position) % marks.size], drawing.size - 1)
  damaged = "{drawing[..gap]} {drawing[gap + 1..]}"
  is_foot_of_rail =
    drawing.find_last('\n') is some(at) and (gap == at + 1 or gap == drawing.size - 1)
  if is_foot_of_rail {
    expect report_on(damaged) == report_on(drawing)
  } else {
    expect report_on(damaged) fails Mistake { .. }
  }
}

test "a damaged file is read or refused, without a panic" (seed: u64, edits: [(u16, u8)]) {
  alphabet = "-|+[]\{}0123/=# \na┼┌电\u{301}".char_list()
  var characters = system_from(seed).drawing().char_list()
  for (position, choice) in edits.first_items(3) {
    characters[Int(position) % characters.size] = alphabet[Int(choice) % alphabet.size]
  }

  _ = report_on(characters.map(c => "{c}").join("")) catch _ { return }
}

// Three chains of three blocks, with ties at the two joints. These aren't series-parallel, and a
// tie that skips the middle chain crosses it.
type Mesh { chains: [[Name; 3]; 3], joints: [Joint; 2] }
type Joint = neighbors(Tie, Tie) | skipping(Name)
type Tie = absent | wire | block(Name)

fn Tie.conducts(self, failed: [Name]) -> Bool {
  self == :wire or self is :block(name) and not failed.has(name)
}

// Whether a path reaches the end of each chain.
fn Mesh.live_ends(self, failed: [Name]) -> [Bool; 3] {
  var is_live = [true; 3]
  for stage in 0..3 {
    for chain in 0..3 {
      is_live[chain] = is_live[chain] and not failed.has(@chains[chain][stage])
    }

    [top, middle, bottom] = copy is_live
    match @joints.get(stage) {
      some(:neighbors(upper, lower)) => {
        center = middle or top and upper.conducts(failed) or bottom and lower.conducts(failed)
        is_live = [
          top or center and upper.conducts(failed),
          center,
          bottom or center and lower.conducts(failed),
        ]
      }
      some(:skipping(name)) if not failed.has(name) =>
        is_live = [top or bottom, middle, top or bottom]
      else => {}
    }
  }

  is_live
}

fn Tie.picture(self) -> List<Text> {
  match self {
    :absent => ["   ", "   ", "   "]
    :wire => [" | ", " | ", " | "]
    :block(name) => [" | ", "[{name.name}]", " | "]
  }
}

// A chain has a + only where a tie meets it.
fn meeting(ties: [Tie]) -> List<Text> {
  [if ties.all(tie => tie == :absent) { "---" } else { "-+-" }]
}

fn Joint.picture(self) -> List<Text> {
  pieces: List<List<Text>> = match self {
    :neighbors(upper, lower) => [
      meeting([upper]),
      upper.picture(),
      meeting([upper, lower]),
      lower.picture(),
      meeting([lower]),
    ]
    :skipping(name) => [["-+-"], Tie.block(name).picture(), ["-|-"], Tie.wire.picture(), ["-+-"]]
  }

  pieces.flat_map(piece => piece)
}

// The stages and the joints between them, from the left.
fn Mesh.pictures(self) -> List<List<Text>> {
  var pictures = List<List<Text>>()
  for stage in 0..3 {
    pictures.push(List.filled_by(9, at => {
      if at % 4 == 0 { "-[{@chains[at / 4][stage].name}]-" } else { " ".repeat(5) }
    }))

    if @joints.get(stage) is some(joint) { pictures.push(joint.picture()) }
  }

  pictures
}

fn between_rails(pictures: [List<Text>]) -> Text {
  side_by_side(pictures).map(line => "|{line}|").join("\n")
}

test "bridged and crossing chains match the model" (mesh: Mesh, style: Style) {
  drawing = between_rails(mesh.pictures())
  expect_report(style.apply(drawing), failed => mesh.live_ends(failed).has(true))
}

// The lower two chains become a group's branches, with their first block as its feed. The top one
// stays outside, so its ties lead into the group and out of it.
test "ties into a group feed only what's to their right" (
  drawn: Mesh,
  needs_both: Bool,
  style: Style,
) {
  var mesh = copy drawn
  mesh.chains[2][0] = mesh.chains[1][0]
  needed = if needs_both { 2 } else { 1 }

  var pictures = mesh.pictures()
  pictures[0][8] = ""
  pictures.insert(1, ["--", "", "", "", "\{-", "\{", "\{", "\{", "\{-"])
  pictures.push(["-----", "", "", "", "}{needed}/2-", "}", "}", "}", "}"])

  expect_report(style.apply(between_rails(pictures)), failed => {
    ends = mesh.live_ends(failed)
    ends[0] or ends[1..].count(is_live => is_live) >= needed
  }) catch Mistake { problem: :fed_from_inside, .. } {
    // Only a tie ahead of the branches' blocks leaves any doubt about what it feeds.
    expect mesh.joints[0] is not :neighbors(:absent, _)
  }
}

// Two branches of a group share something, which then passes through any number of nested groups in
// each. A block of the branch's own may come before those, or after any of them.
type Sharing { link: Link, upper: Branch, lower: Branch, needs_both: Bool }
type Link = feed | spare(Name) | tie(upper: Name, Tie, lower: Name)
type Branch { first: Name?, nests: Nests }
type Nests = List<Nest> where it.size <= 3  // from the inside out
type Nest { unit: Name, needs_both: Bool, after: Name? }

fn Branch.has_own_block(self) -> Bool {
  @first is not none or @nests.any(nest => nest.after is not none)
}

fn Branch.remove_own_blocks(edit self) {
  @first = none
  @nests = @nests.map(nest => Nest { ..nest, after: none })
}

fn passes(block: Name?, failed: [Name]) -> Bool { not (block is some(name) and failed.has(name)) }

fn is_enough(one: Bool, other: Bool, needs_both: Bool) -> Bool {
  if needs_both { one and other } else { one or other }
}

fn Branch.works(self, is_fed: Bool, failed: [Name]) -> Bool {
  var is_live = is_fed and passes(@first, failed)
  for nest in @nests {
    is_live =
      is_enough(is_live, not failed.has(nest.unit), nest.needs_both) and passes(nest.after, failed)
  }

  is_live
}

fn Sharing.works(self, failed: [Name]) -> Bool {
  (feeds_upper, feeds_lower) = match @link {
    :feed => (true, true)
    :spare(name) => (not failed.has(name), not failed.has(name))
    :tie(upper, tie, lower) => (
      not failed.has(upper) or not failed.has(lower) and tie.conducts(failed),
      not failed.has(lower) or not failed.has(upper) and tie.conducts(failed),
    )
  }

  is_enough(@upper.works(feeds_upper, failed), @lower.works(feeds_lower, failed), @needs_both)
}

// All branches share the group's feed, and one of them may be bare wire.
fn Sharing.counts_twice(self) -> Bool {
  match @link {
    :feed => not @upper.has_own_block() and not @lower.has_own_block()
    :tie(_, :absent, _) => false
    else => not @upper.has_own_block() or not @lower.has_own_block()
  }
}

fn block_or_wire(block: Name?) -> Text {
  if block is some(name) { "-[{name.name}]-" } else { "-----" }
}

// Puts brackets around the lines of two branches.
fn pair(inside: List<Text>, needs_both: Bool) -> List<Text> {
  (opening, closing) = (upright("\{".repeat(inside.size)), upright("}".repeat(inside.size)))
  side_by_side([opening, inside, closing, [if needs_both { "2/2" } else { "1/2" }]])
}

// The wire enters and leaves on the first line. The last line has `start`, which ends in the same
// column and leaves the picture equally wide at any depth.
fn Branch.picture(self, start: Str) -> List<Text> {
  missing = 3 - @nests.size
  var lines: List<Text> = ["{start[..1].repeat(2 * missing)}{start}{block_or_wire(@first)}"]
  for nest in @nests {
    unit = "-[{nest.unit.name}]".pad_end(lines[0].size, '-')
    lines =
      side_by_side([["-"], pair([unit] + lines, nest.needs_both), [block_or_wire(nest.after)]])
  }

  side_by_side([lines, ["-".repeat(9 * missing + 1)]])
}

fn Sharing.drawing(self) -> Text {
  (upper, between, lower): (Text, Text, Text) = match @link {
    :feed => ("     +", "-----------+", "     +")
    :spare(name) => ("     +", "-------[{name.name}]-+", "     +")
    :tie(above, tie, below) => {
      joint = if tie == :absent { "-" } else { "+" }
      ("-[{above.name}]-{joint}", tie.picture()[1].pad_start(13), "-[{below.name}]-{joint}")
    }
  }

  wire = if @link is :tie(_, :absent, _) { "" } else { "|".pad_start(12) }
  inside = @upper.picture(upper) + [wire, between, wire] + @lower.picture(lower).reversed()
  between_rails([["-[a]-"], pair(inside, @needs_both), ["-"]])
}

test "branches that share a feed or a tie are accepted just when each has a block of its own" (
  drawn: Sharing,
  style: Style,
) {
  // Few of the generated branches have no block.
  var sharing = copy drawn
  if each(false, true) { sharing.upper.remove_own_blocks() }
  if each(false, true) { sharing.lower.remove_own_blocks() }

  drawing = style.apply(sharing.drawing())
  expect_report(drawing, failed => not failed.has(:a) and sharing.works(failed)) catch Mistake(e) {
    expect sharing.counts_twice() and e.message().contains("one path would count twice")
    return
  }

  expect not sharing.counts_twice()
}

test "what's switched off is named, and the rest of the report is about the others" {
  input = Document.read("|-[A]-[B]-|\n|-[C]-----|\n|-[D]-----|\nA = 0\nB = 0.1\nC = 0.2\nD = 1")
  expect write(Findings(input, 2, switched_off: failures.of([3, 0]))) == `
    4 components, drawn as 4 blocks

    Switched off for maintenance: [A], [D]

    Single failures that stop the service: 1
      2e-1  [C]

    Double failures that stop the service: none

    Components that make no difference to the service: [B]

    Availability: 80%
    Chance of being down: 2e-1

    `
}

test "work that stops the service by itself is never reported as having no fatal failures" {
  chances = each("", "A = 0\nB = 0.1\nTank = 0")
  input = Document.read("|-[A]-|\n|-[B]-|\n[A], [B] need [Tank]\n{chances}")
  (switched_off, names) = each((failures.of([0, 1]), "[A], [B]"), (failures.of([2]), "[Tank]"))
  expect write(Findings(input, 24, switched_off)) == """
    2 components, drawn as 2 blocks, and 1 not drawn
      [Tank] takes down [A], [B]

    Switched off for maintenance: {names}

    The service is down for as long as the work lasts, even if nothing fails.

    Availability: 0%
    Chance of being down: 1

    """
}
