// Helpers for tests: random lopsided systems, and needs for them.
import random
import ./systems { System }

// Some of these begin alike, or hold characters that are wires outside a block.
const kinds: List<Text> = ["Feed ", "UPS #", "A/C 2-", `Bus {+|} `]

// Spells the name in one of three ways.
pub fn some_label(edit rng: random.Rng, component: Size) -> Text {
  name = "{kinds[component % kinds.size]}{component}"
  spellings: List<Text> = [name, name.lower_ascii(), " {name.replace(" ", "  ")}"]
  spellings[rng.below(spellings.size)]
}

// Wraps small parts around an ever larger one. A third more blocks than components are drawn.
pub fn lopsided(edit rng: random.Rng, count: Size) -> System {
  var unused = List<System>()
  for at in 0..count + count / 3 {
    component = if at < count { at } else { rng.below(count) }
    unused.push(:block(component, some_label(edit rng, component)))
  }

  rng.shuffle(edit unused)
  var system = unused.remove(0)
  while not unused.is_empty() {
    extra = 1 + rng.below(min(4, unused.size))
    var parts = unused.split_off(unused.size - extra)
    if extra > 1 and rng.below(2) == 0 {
      (one, other) = (parts.remove(0), parts.remove(0))
      parts.push(if rng.below(2) == 0 { :series(one, other) } else { :parallel([one, other]) })
    }

    parts.insert(rng.below(parts.size + 1), system)
    system = match parts.size {
      2 if rng.below(2) == 0 => :series(parts[0], parts[1])
      2 => :parallel(parts)
      else => :group(2 + rng.below(parts.size - 2), parts)
    }
  }

  system
}

pub data Line { left: List<Size>, is_choice: Bool, right: List<Size> }

// The first `drawn` components are in the drawing. Each only needs those after it in a random
// order, so there's no loop.
pub fn some_needs(edit rng: random.Rng, drawn: Size, total: Size, tries: Size) -> List<Line> {
  var order = List.filled_by(total, at => Size(at)), lines = List<Line>()
  rng.shuffle(edit order)
  for _ in 0..tries {
    split = 1 + rng.below(total - 1)
    known = order[..split].filter(one => one < drawn or lines.any(line => line.right.has(one)))
    if known.is_empty() { continue }

    (left, right) = (a_few(edit rng, known), a_few(edit rng, order[split..]))
    lines.push(Line { left, is_choice: rng.below(2) == 0, right })
  }

  rng.shuffle(edit lines)
  lines
}

fn a_few(edit rng: random.Rng, components: [Size]) -> List<Size> {
  count = 1 + rng.below(3)
  List.filled_by(count, _ => components[rng.below(components.size)])
}

pub fn Line.written(self, edit rng: random.Rng) -> Text {
  left = @left.map(component => "[{some_label(edit rng, component)}]")
  right = @right.map(component => "[{some_label(edit rng, component)}]")
  "{left.join(", ")} need {right.join(if @is_choice { " or " } else { " and " })}\n"
}
