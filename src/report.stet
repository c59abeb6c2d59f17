// The text that's printed for a document.
import ./diagram { Equipment }
import ./document { Document }
import ./failures { Component, Failures }
import ./survey { Survey }

// Singles and doubles are always listed.
pub type ListedSize = Int where it >= 2, "can't be less than 2"

// Combinations of more than `up_to` failures are only counted.
pub fn write(input: Document, up_to: ListedSize) -> Text {
  equipment = input.diagram.equipment
  cuts = Survey(input.diagram.network).cuts

  var paragraphs: List<Text> = [inventory(equipment)]
  for size in 1..=failures.max_components {
    of_size = cuts.filter(cut => cut.count_ones() == size)
    if of_size.is_empty() and size > 2 { continue }

    paragraphs.push(
      if size > up_to {
        "{heading(size, of_size.size)} (not listed)\n"
      } else {
        "{heading(size, of_size.size)}\n{listing(equipment, of_size)}"
      }
    )
  }

  if idle_components(equipment, cuts) is some(paragraph) { paragraphs.push(paragraph) }
  paragraphs.join("\n")
}

fn inventory(equipment: [Equipment]) -> Text {
  blocks = equipment.sum(component => component.places.size)
  var text = "{equipment.size.with_noun("component", "components")}, drawn as "
    + "{blocks.with_noun("block", "blocks")}\n"
  for component in equipment {
    if component.places.size > 1 {
      places = component.places.map(place => "{place.line}:{place.column}").join(", ")
      text.add("  [{component.name}] is drawn {component.places.size} times, at {places}\n")
    }
  }

  text
}

fn heading(size: Int, count: Size) -> Text {
  kind = match size {
    1 => "Single failures"
    2 => "Double failures"
    3 => "Triple failures"
    else => "Combinations of {size} failures"
  }

  "{kind} that stop the service: {if count == 0 { "none" } else { count.with_commas() }}"
}

fn listing(equipment: [Equipment], cuts: [Failures]) -> Text {
  var text = ""
  for members in cuts.map(cut => failures.members(cut)).sorted() {
    text.add("  {labels(equipment, members).join(" + ")}\n")
  }

  text
}

// A component that's in no combination is often a sign of a stray wire, or of wasted redundancy.
fn idle_components(equipment: [Equipment], cuts: [Failures]) -> Text? {
  idle = failures.members(failures.everything(equipment.size))
    .filter(component => not cuts.any(cut => failures.has(cut, component)))
  if idle.is_empty() { return none }
  "Components that make no difference to the service: {labels(equipment, idle).join(", ")}\n"
}

fn labels(equipment: [Equipment], components: [Component]) -> List<Text> {
  components.map(component => "[{equipment[component].name}]")
}
