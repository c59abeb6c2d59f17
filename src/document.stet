// The input file: a drawing, and any comments, needs and failure chances around it.
import unicode
import ./chance { Chance }
import ./diagram { Diagram }
import ./grid { Grid, Row }
import ./line_kind
import ./mistake { Place }
import ./names
import ./need_line { NeedLine }
import ./resolution
import ./roster { Equipment }

// `chances` has each component's chance of failure, if they were supplied.
pub data Document { diagram: Diagram, chances: List<Chance>? }
  where if chances is some(all) { all.size == diagram.equipment.size }

// A line such as "Feed A = 0.001".
data Entry { place: Place, name: Text, chance: Chance }

pub fn Document.decode(bytes: [u8]) -> Document {
  claim if succeeds {
    any Document.read(text) returned read_in { text.bytes == bytes and identical(result, read_in) }
  }

  if bytes.utf8() is some(text) { return Document.read(text) }

  var size: Size = 0
  while bytes.decode_char(size) is some((_, char_size)) { size += char_size }
  before = bytes[..size].utf8_lossy()
  lines = before.split('\n').list()
  fail mistake.at(place_after(lines.size - 1, lines[lines.size - 1]), :not_utf8)
}

pub fn Document.read(text: Str) -> Document {
  // The diagram is the one that was traced from the grid.
  claim if succeeds {
    any Diagram.trace(traced_from, _) returned drawn {
      identical(result.diagram, drawn)
        and any Grid.read(_) returned cells { identical(traced_from, cells) }
    }
  }

  // Every need that was read is in the diagram, and there are no others.
  claim if succeeds {
    any Diagram.trace(_, stated) returned _ {
      resolution.are_stated_by(result.diagram.network.needs, result.diagram.equipment, stated)
        and (every need_line.read(_) returned line { stated.has(line) })
        and every line in stated {
          any need_line.read(_) returned read_in { read_in == line }
        }
    }
  }

  // Every chance that was read goes to the component with its name, and there are no others.
  claim if succeeds {
    every read_entry(_, _, _) returned entry {
      result.chances is some(all) and any component, chance in all {
        entry.gives(result.diagram.equipment[component], chance)
      }
    }
  }

  claim if succeeds and result.chances is some(all) {
    every component, chance in all {
      any read_entry(_, _, _) returned entry {
        entry.gives(result.diagram.equipment[component], chance)
      }
    }
  }

  var rows = List<Row>(), entries = List<Entry>(), need_lines = List<NeedLine>()
  for at, line in text.trim_prefix("\u{feff}").lines() {
    invariant every read_entry(_, _, _) returned entry { entries.has(entry) }
    invariant every kept in entries {
      any read_entry(_, _, _) returned entry { entry == kept }
    }

    invariant every need_line.read(_) returned read_in { need_lines.has(read_in) }
    invariant every kept in need_lines {
      any need_line.read(_) returned read_in { read_in == kept }
    }

    // An editor may show what follows on a line of its own, though it would be part of a comment.
    (before, after) = unicode.split_prefix_where(line, c => not is_line_break(c))
    if not unicode.trim(after).is_empty() {
      fail mistake.at(place_after(at, before), :odd_line_break)
    }

    row = Row { line: at + 1, text: line.trim_end() }
    match line_kind.of(line) {
      :blank_or_comment => {}
      :need => need_lines.push(need_line.read(row))
      :chance(name, value) =>
        entries.push(read_entry(Place { line: at + 1, column: 1 }, name, value))
      :drawing => rows.push(row)
    }
  }

  traced = Diagram.trace(Grid.read(rows), need_lines)
  chances = if entries.is_empty() { none } else { some(assign(traced.equipment, entries)) }
  Document { diagram: traced, chances }
}

fn is_line_break(c: Char) -> Bool { c is '\n'..='\r' | '\u{85}' | '\u{2028}' | '\u{2029}' }

// `lines_before` is how many lines are above the one that begins with `start`.
fn place_after(lines_before: Size, start: Str) -> Place {
  Place { line: lines_before + 1, column: unicode.display_width(start) + 1 }
}

fn read_entry(place: Place, name: Str, value: Str) -> Entry {
  chance = Chance.read_before_comment(value) else fail mistake.at(place, :bad_chance)
  Entry { place, name: names.unbracketed(name), chance }
}

spec fn Entry.gives(self, component: Equipment, chance: Chance) -> Bool {
  names.are_same(@name, component.name) and @chance == chance
}

// Each component needs exactly one entry. A default would hide a misspelled name.
fn assign(equipment: [Equipment], entries: [Entry]) -> List<Chance> {
  claim if succeeds { result.size == equipment.size }

  // No chance is made up, or goes to another component.
  claim if succeeds {
    every component, chance in result {
      any entry in entries { entry.gives(equipment[component], chance) }
    }
  }

  // No entry is skipped or overruled.
  claim if succeeds {
    every entry in entries {
      any component, chance in result { entry.gives(equipment[component], chance) }
    }
  }

  var supplied = Map<Size, Chance>()
  for at, entry in entries {
    invariant every component, chance in supplied {
      component < equipment.size
        and any done in entries { done.gives(equipment[component], chance) }
    }

    invariant every done in entries[..at] {
      any component, chance in supplied {
        component < equipment.size and done.gives(equipment[component], chance)
      }
    }

    component = roster.find(equipment, entry.name)
      else fail mistake.at(entry.place, :unknown_name(entry.name))

    if supplied.has(component) { fail mistake.at(entry.place, :second_chance(entry.name)) }
    supplied[component] = entry.chance
  }

  var chances = List<Chance>()
  for component, known in equipment {
    invariant chances.size == component
    invariant every done, chance in chances { supplied.get(done) == some(chance) }

    chances.push(supplied.get(component) else fail mistake.at(known.first, :no_chance(known.name)))
  }

  chances
}
