// Loops of needs, and repeats.
import random
import ./helpers { diagram_of, placed, refusal }
import ./lopsided_systems { Line, lopsided, some_needs }

test "a repeated need is only kept once" {
  text = "|-[A]-|\n[A] needs [B] or [C]\n[a], [A] need [c] or [B] or [b]"
  expect diagram_of(text).network.needs.size == 1
}

test "a loop is refused at the first line that completes one" {
  (needs, name, line, column) = each(
    ("[A] needs [a]", "A", 2, 1),
    ("[A], [B] need [C] or [B]", "B", 2, 6),
    ("[A] needs [B]\n[C] needs [D]\n[D] needs [C]\n[B] needs [A] and [C]", "D", 4, 1),
    ("[A] needs [B]\n[C] needs [D]\n[B] needs [C]\n[D] needs [E] or [A]", "D", 5, 1),
    ("[X] needs [Y]\n[Y] needs [X]", "Y", 3, 1),
  )

  expect refusal("|-[A]-[B]-|\n{needs}") == placed(:needs_itself(name), line, column)
}

test "two ways to the same supplier aren't a loop" {
  expect refusal("|-[A]-|\n[A] needs [B] and [C]\n[B], [C] need [D]\n[A] needs [D]") is none
}

// Whether `one` needs `other` through a chain of at most `steps` lines.
fn relies_on(lines: [Line], one: Size, other: Size, steps: Int) -> Bool {
  steps > 0 and lines.any(line => {
    line.left.has(one)
      and line.right.any(next => next == other or relies_on(lines, next, other, steps - 1))
  })
}

// Two lists of needs have no loop apart, but often do together.
test "needs are refused just where the model first finds a loop" (seed: u64) {
  var rng = random.new(seed)
  drawing = lopsided(edit rng, 8).drawing()
  var lines = some_needs(edit rng, 8, 8, 1 + Int(seed % 5))
  lines.append(some_needs(edit rng, 8, 8, 2))
  rng.shuffle(edit lines)

  first_loop = List.filled_by(lines.size, at => at + 1).first_where(size => {
    lines[..size].any(line => line.left.any(one => relies_on(lines[..size], one, one, size)))
  })

  text = lines.map(line => line.written(edit rng)).join("") + drawing
  match refusal(text) {
    some(found) => expect found.problem is :needs_itself(_) and found.place?.line == first_loop
    none => expect first_loop is none
  }
}
