// The text that's printed for a document's findings.
import ./chance { Chance }
import ./component_set { Component, ComponentSet }
import ./diagram { Diagram }
import ./findings { Combination, Findings, Section }
import ./needs
import ./roster { Equipment }
import ./wording

pub fn write(found: Findings) -> Text {
  claim result == inventory(found.input.diagram) + wording.verdict(found)

  equipment = found.input.diagram.equipment
  var text = inventory(found.input.diagram)
  text.add(maintenance_paragraph(equipment, found.survey.network.switched_off))

  // Only the empty combination is fatal here, and empty lists would read as if all were well.
  if found.survey.stops[component_set.nothing] {
    text.add("\nThe service is down for as long as the work lasts, even if nothing fails.\n")
    text.add("\nAvailability: 0%\nChance of being down: 1\n")
    return text
  }

  spec start = text
  for at, section in found.sections {
    invariant text
      == start
        + found.sections[..at].flat_map(done => wording.paragraph(equipment, done, found.up_to))

    add_section(edit text, equipment, section, found.up_to)
  }

  text.add(idle_paragraph(equipment, found.idle))
  text.add(availability(found.down))
  text
}

fn inventory(diagram: Diagram) -> Text {
  equipment = diagram.equipment
  blocks = equipment.sum(component => component.places.size)
  undrawn = equipment.count(component => component.places.is_empty())
  var text = "{(equipment.size - undrawn).with_noun("component", "components")}, drawn as "
    + blocks.with_noun("block", "blocks")
  text.add(if undrawn > 0 { ", and {undrawn} not drawn\n" } else { "\n" })
  for component in equipment {
    if component.places.size > 1 {
      places = component.places.map(place => "{place.line}:{place.column}").join(", ")
      text.add("  [{component.name}] is drawn {component.places.size} times, at {places}\n")
    }
  }

  for supplier in needs.suppliers(diagram.network.needs) {
    others = labels(equipment, needs.taken_down_by(diagram.network.needs, supplier))
    effect = if others.is_empty() { "nothing by itself" } else { others.join(", ") }
    text.add("  [{equipment[supplier].name}] takes down {effect}\n")
  }

  text
}

fn maintenance_paragraph(equipment: [Equipment], switched_off: ComponentSet) -> Text {
  claim result == wording.maintenance_paragraph(equipment, switched_off)

  components = component_set.members(switched_off)
  if components.is_empty() { return "" }
  "\nSwitched off for maintenance: {labels(equipment, components).join(", ")}\n"
}

fn heading(size: Int, count: Size) -> Text {
  claim result == wording.heading(size, count)

  kind = match size {
    1 => "Single failures"
    2 => "Double failures"
    3 => "Triple failures"
    else => "Combinations of {size} failures"
  }

  "{kind} that stop the service: {if count == 0 { "none" } else { count.with_commas() }}"
}

fn add_section(edit text: Text, equipment: [Equipment], section: Section, up_to: Int) {
  claim text == old text + wording.paragraph(equipment, section, up_to)

  if section.count == 0 and section.size > 2 { return }

  text.add("\n{heading(section.size, section.count)}")
  text.add(if section.size > up_to { " (not listed)\n" } else { "\n" })
  width = widest_figure(section.listed)
  spec start = text
  for at, combination in section.listed {
    invariant text
      == start + section.listed[..at].flat_map(done => wording.line(equipment, done, width))

    text.add(line(equipment, combination, width))
  }
}

fn line(equipment: [Equipment], combination: Combination, width: Int) -> Text {
  claim result == wording.line(equipment, combination, width)

  members = labels(equipment, component_set.members(combination.failed)).join(" + ")
  "  {figure(combination).pad_end(width)}{members}\n"
}

fn figure(combination: Combination) -> Text {
  claim result == wording.figure(combination)

  chance = combination.chance else return ""
  "{chance.scientific()}  "
}

fn widest_figure(listed: [Combination]) -> Int {
  claim result == wording.width(listed)

  var width = 0
  for combination in listed { width = max(width, figure(combination).size) }

  width
}

fn idle_paragraph(equipment: [Equipment], idle: [Component]) -> Text {
  claim result == wording.idle_paragraph(equipment, idle)

  if idle.is_empty() { return "" }
  "\nComponents that make no difference to the service: {labels(equipment, idle).join(", ")}\n"
}

fn availability(chance: Chance?) -> Text {
  claim result == wording.availability_paragraph(chance)

  down = chance else return "\nAvailability: unknown, as no failure chances were supplied\n"
  "\nAvailability: {down.complement().percent()}\nChance of being down: {down.scientific()}\n"
}

fn labels(equipment: [Equipment], components: [Component]) -> List<Text> {
  claim result == wording.labels(equipment, components)

  components.map(component => "[{equipment[component].name}]")
}
