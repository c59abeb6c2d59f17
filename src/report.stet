// The text that's printed for a document's findings.
import ./chance { Chance }
import ./diagram { Equipment }
import ./failures { Component }
import ./findings { Combination, Findings, Section }

pub fn write(found: Findings) -> Text {
  equipment = found.input.diagram.equipment
  var text = inventory(equipment)
  for section in found.sections {
    if section.count == 0 and section.size > 2 { continue }

    text.add("\n{heading(section.size, section.count)}")
    text.add(if section.size > found.up_to { " (not listed)\n" } else { "\n" })
    add_listing(edit text, equipment, section.listed)
  }

  if not found.idle.is_empty() {
    idle = labels(equipment, found.idle).join(", ")
    text.add("\nComponents that make no difference to the service: {idle}\n")
  }

  text.add("\n{availability(found.down)}")
  text
}

fn inventory(equipment: [Equipment]) -> Text {
  blocks = equipment.sum(component => component.places.size)
  var text = "{equipment.size.with_noun("component", "components")}, drawn as "
    + "{blocks.with_noun("block", "blocks")}\n"
  for component in equipment {
    if component.places.size > 1 {
      places = component.places.map(place => "{place.line}:{place.column}").join(", ")
      text.add("  [{component.name}] is drawn {component.places.size} times, at {places}\n")
    }
  }

  text
}

fn heading(size: Int, count: Size) -> Text {
  kind = match size {
    1 => "Single failures"
    2 => "Double failures"
    3 => "Triple failures"
    else => "Combinations of {size} failures"
  }

  "{kind} that stop the service: {if count == 0 { "none" } else { count.with_commas() }}"
}

fn add_listing(edit text: Text, equipment: [Equipment], listed: [Combination]) {
  width = listed.map(combination => figure(combination).size).max() else 0
  for combination in listed {
    members = labels(equipment, failures.members(combination.failed)).join(" + ")
    text.add("  {figure(combination).pad_end(width)}{members}\n")
  }
}

fn figure(combination: Combination) -> Text {
  chance = combination.chance else return ""
  "{chance.scientific()}  "
}

fn availability(chance: Chance?) -> Text {
  down = chance else return "Availability: unknown, as no failure chances were supplied\n"
  "Availability: {down.complement().percent()}\nChance of being down: {down.scientific()}\n"
}

fn labels(equipment: [Equipment], components: [Component]) -> List<Text> {
  components.map(component => "[{equipment[component].name}]")
}
