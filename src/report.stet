// The text that's printed for a document.
import ./chance { Chance }
import ./diagram { Equipment }
import ./document { Document }
import ./failures { Component, Failures }
import ./outage
import ./survey { Survey }

// Singles and doubles are always listed.
pub type ListedSize = Int where it >= 2, "can't be less than 2"

// Combinations of more than `up_to` failures are only counted.
pub fn write(input: Document, up_to: ListedSize) -> Text {
  equipment = input.diagram.equipment
  examined = Survey(input.diagram.network)
  cuts = examined.cuts

  var paragraphs: List<Text> = [inventory(equipment)]
  for size in 1..=failures.max_components {
    of_size = cuts.filter(cut => failures.size(cut) == size)
    if of_size.is_empty() and size > 2 { continue }

    paragraphs.push(
      if size > up_to {
        "{heading(size, of_size.size)} (not listed)\n"
      } else {
        "{heading(size, of_size.size)}\n{listing(input, of_size)}"
      }
    )
  }

  if idle_components(equipment, cuts) is some(paragraph) { paragraphs.push(paragraph) }
  paragraphs.push(availability(examined, input.chances))
  paragraphs.join("\n")
}

fn inventory(equipment: [Equipment]) -> Text {
  blocks = equipment.sum(component => component.places.size)
  var text = "{equipment.size.with_noun("component", "components")}, drawn as "
    + "{blocks.with_noun("block", "blocks")}\n"
  for component in equipment {
    if component.places.size > 1 {
      places = component.places.map(place => "{place.line}:{place.column}").join(", ")
      text.add("  [{component.name}] is drawn {component.places.size} times, at {places}\n")
    }
  }

  text
}

fn heading(size: Int, count: Size) -> Text {
  kind = match size {
    1 => "Single failures"
    2 => "Double failures"
    3 => "Triple failures"
    else => "Combinations of {size} failures"
  }

  "{kind} that stop the service: {if count == 0 { "none" } else { count.with_commas() }}"
}

fn listing(input: Document, cuts: [Failures]) -> Text {
  equipment = input.diagram.equipment
  combinations = cuts.map(cut => failures.members(cut)).sorted()

  var text = ""
  if input.chances is some(chances) {
    var rated = combinations.map(members => rate(chances, members))
    rated.sort_with((one, other) => one.magnitude > other.magnitude)
    width = rated.map(entry => entry.figure.size).max() else 0
    for entry in rated {
      text.add("  {entry.figure.pad_end(width)}  {labels(equipment, entry.members).join(" + ")}\n")
    }
  } else {
    for members in combinations { text.add("  {labels(equipment, members).join(" + ")}\n") }
  }

  text
}

// A combination, with the chance that all its members have failed.
data Rated { members: [Component], figure: Text, magnitude: (Int, Text) }

fn rate(chances: [Chance], members: [Component]) -> Rated {
  var joint = copy chances[members[0]]
  for member in members[1..] { joint = joint.times(chances[member]) }
  rounded = joint.rounded_up()
  Rated { members, figure: rounded.scientific(), magnitude: rounded.magnitude() }
}

fn availability(examined: Survey, chances: List<Chance>?) -> Text {
  supplied = chances else return "Availability: unknown, as no failure chances were supplied\n"
  down = outage.outage_chance(examined, supplied).rounded_up()
  "Availability: {down.complement().percent()}\nChance of being down: {down.scientific()}\n"
}

// A component that's in no combination is often a sign of a stray wire, or of wasted redundancy.
fn idle_components(equipment: [Equipment], cuts: [Failures]) -> Text? {
  idle = failures.members(failures.everything(equipment.size))
    .filter(component => not cuts.any(cut => failures.has(cut, component)))
  if idle.is_empty() { return none }
  "Components that make no difference to the service: {labels(equipment, idle).join(", ")}\n"
}

fn labels(equipment: [Equipment], components: [Component]) -> List<Text> {
  components.map(component => "[{equipment[component].name}]")
}
