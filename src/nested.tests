// Compares the reports on nested series, parallels and groups with a model, and damages some.
import random
import ./mistake { Mistake }
import ./small_model { Name, expect_model, report_on }
import ./systems { Style, System }

// Stet's own generated trees are mostly shallow.
fn grow(edit rng: random.Rng, depth: Int) -> System {
  if depth == 0 {
    component = rng.below(Name.all.size)
    return :block(component, Name.all[component].name)
  }

  var parts: List<System> = [grow(edit rng, depth - 1)]
  shallower = rng.below(depth)
  kind = rng.below(3)
  count = match kind {
    0 => 2
    1 => 2 + rng.below(2)
    else => 1 + rng.below(5)
  }

  while parts.size < count { parts.push(grow(edit rng, shallower)) }
  rng.shuffle(edit parts)
  match kind {
    0 if rng.below(2) == 0 => :folded(parts[0], parts[1])
    0 => :series(parts[0], parts[1])
    1 => :parallel(parts)
    else => :group(1 + rng.below(count), parts)
  }
}

fn system_from(seed: u64) -> System {
  var rng = random.new(seed)
  depth = rng.below(6)
  grow(edit rng, depth)
}

test "nested series, parallels and groups match the model" (seed: u64, style: Style) {
  system = system_from(seed)
  expect_model(style.apply(system.drawing()), failed => {
    system.works(Name.all.map(name => failed.has(name)))
  })
}

// Leaves out one of the columns that only have gaps and straight wire in them.
fn squeezed(drawing: Str, choice: Int) -> Text {
  lines = drawing.lines()
  spare =
    List.filled_by(lines[0].size, at => at).filter(at => lines.all(line => line[at] is ' ' | '-'))
  if spare.is_empty() { return drawing }

  at = spare[choice % spare.size]
  lines.map(line => "{line[..at]}{line[at + 1..]}").join("\n")
}

test "a cramped drawing means the same, or else it's refused" (seed: u64, choices: [u16]) {
  system = system_from(seed)
  var drawing = system.drawing()
  for choice in choices.first_items(8) {
    drawing = squeezed(drawing, choice)
    expect_model(drawing, failed => system.works(Name.all.map(name => failed.has(name)))) catch _ {
      return
    }
  }
}

test "a gap anywhere is refused, unless it only shortens a rail" (seed: u64, position: u16) {
  drawing = system_from(seed).drawing()
  marks = List.filled_by(drawing.size, at => at).filter(at => not drawing[at].is_space())
  gap = each(marks[Int(position) % marks.size], drawing.size - 1)
  damaged = "{drawing[..gap]} {drawing[gap + 1..]}"
  is_foot_of_rail =
    drawing.find_last('\n') is some(at) and (gap == at + 1 or gap == drawing.size - 1)
  if is_foot_of_rail {
    expect report_on(damaged) == report_on(drawing)
  } else {
    expect report_on(damaged) fails Mistake { .. }
  }
}

test "a damaged file is read or refused, without a panic" (seed: u64, edits: [(u16, u8)]) {
  alphabet = "-|+[]\{}0123/=# \na┼┌电\u{301}".char_list()
  var characters = system_from(seed).drawing().char_list()
  for (position, choice) in edits.first_items(3) {
    characters[Int(position) % characters.size] = alphabet[Int(choice) % alphabet.size]
  }

  _ = report_on(characters.map(c => "{c}").join("")) catch _ { return }
}
