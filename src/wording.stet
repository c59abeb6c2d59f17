// What a report has to say, to the byte. Only claims use this, and report.stet is proved to match.
import ./chance { Chance, percent_text }
import ./component_set { Component, ComponentSet, members_of }
import ./findings { Combination, Findings, Section }
import ./roster { Equipment }

// All that follows the inventory of components.
pub spec fn verdict(found: Findings) -> [u8] {
  equipment = found.input.diagram.equipment
  maintenance = maintenance_paragraph(equipment, found.survey.network.switched_off)
  if not found.survey.network.has_path(component_set.nothing) {
    return maintenance
      + "\nThe service is down for as long as the work lasts, even if nothing fails.\n".bytes
      + "\nAvailability: 0%\nChance of being down: 1\n".bytes
  }

  maintenance
    + found.sections.flat_map(section => paragraph(equipment, section, found.up_to))
    + idle_paragraph(equipment, found.idle)
    + availability_paragraph(found.down)
}

pub spec fn maintenance_paragraph(equipment: [Equipment], switched_off: ComponentSet) -> [u8] {
  if members_of(switched_off).size == 0 { return [] }

  "\nSwitched off for maintenance: ".bytes
    + labels(equipment, members_of(switched_off)).join(", ")
    + "\n".bytes
}

pub spec fn paragraph(equipment: [Equipment], section: Section, up_to: Int) -> [u8] {
  if section.count == 0 and section.size > 2 { return [] }

  "\n".bytes
    + heading(section.size, section.count)
    + (if section.size > up_to { " (not listed)\n".bytes } else { "\n".bytes })
    + section.listed.flat_map(combination => line(equipment, combination, width(section.listed)))
}

pub spec fn heading(size: Int, count: Int) -> [u8] {
  kind = match size {
    1 => "Single failures".bytes
    2 => "Double failures".bytes
    3 => "Triple failures".bytes
    else => "Combinations of ".bytes + signed_decimal(size) + " failures".bytes
  }

  kind
    + " that stop the service: ".bytes
    + if count == 0 { "none".bytes } else { decimal_with_commas(count) }
}

pub spec fn line(equipment: [Equipment], combination: Combination, width: Int) -> [u8] {
  "  ".bytes
    + figure(combination).pad_end(width, ' ')
    + labels(equipment, members_of(combination.failed)).join(" + ")
    + "\n".bytes
}

pub spec fn figure(combination: Combination) -> [u8] {
  chance = combination.chance else return []
  chance.scientific_text() + "  ".bytes
}

pub spec fn width(listed: [Combination]) -> Int {
  last = listed.last() else return 0
  max(width(listed[..listed.size - 1]), figure(last).size)
}

pub spec fn labels(equipment: [Equipment], components: [Component]) -> [[u8]] {
  components.map(component => label(equipment, component))
}

pub spec fn label(equipment: [Equipment], component: Component) -> [u8] {
  known = equipment.get(component) else return []
  "[".bytes + known.name.bytes + "]".bytes
}

pub spec fn idle_paragraph(equipment: [Equipment], idle: [Component]) -> [u8] {
  if idle.size == 0 { return [] }

  "\nComponents that make no difference to the service: ".bytes
    + labels(equipment, idle).join(", ")
    + "\n".bytes
}

pub spec fn availability_paragraph(chance: Chance?) -> [u8] {
  down = chance else return "\nAvailability: unknown, as no failure chances were supplied\n".bytes
  "\nAvailability: ".bytes
    + percent_text(10.power(down.places) - down.parts.value(), down.places)
    + "\nChance of being down: ".bytes
    + down.scientific_text()
    + "\n".bytes
}
