// The form of a line of needs.
import ./helpers { placed, refusal }
import ./line_kind
import ./mistake { Problem }

fn read_text(text: Str) -> NeedLine { read(Row { line: 7, text }) }

fn summary(text: Str) -> (List<Text>, Kind, List<Text>) {
  line = read_text(text)
  (line.dependents.map(one => one.name), line.kind, line.suppliers.map(one => one.name))
}

test "case, spacing and a comment don't change a need" {
  text = each(
    "[A], [B 1] need [C] and [D]",
    "[A],[B 1]NEEDS[C]And[D]#or [E]",
    "\t[ A ] , [B  1]\u{a0}Needs\t[C]  AND [D]  # reserve = 8 hours",
  )

  expect line_kind.of(text) is :need
  expect summary(text) == (["A", "B 1"], :all, ["C", "D"])
}

test "a name can hold what would mean something outside it" {
  expect summary("[UPS #2] needs [Oil, Air or Water] OR [needs] or [A and B]")
    == (["UPS #2"], :at_least_one, ["Oil, Air or Water", "needs", "A and B"])
}

test "a name's place is its [, as on screen" {
  line = read_text("\t[电], [B] need [e\u{301}] or [D]")
  expect (line.dependents + line.suppliers).map(one => (one.start.line, one.start.column))
    == [(7, 2), (7, 8), (7, 17), (7, 24)]
}

test "any other form is refused at the first thing that doesn't fit" {
  (text, problem, column) = each(
    ("[A] needs [B] and [C] or [D]", Problem.mixed_need, 23),
    ("[A] needs [B] or [C] or [D] and [E]", Problem.mixed_need, 29),
    ("[A] needs [B], [C]", Problem.bad_need, 14),
    ("[A] needs [B] [C]", Problem.bad_need, 15),
    ("[A] needs [B] nor [C]", Problem.bad_need, 15),
    ("[A] needs [B] and", Problem.bad_need, 18),
    ("[A] needs [B] needs [C]", Problem.bad_need, 15),
    ("[A] needs [B] = 0.1", Problem.bad_need, 15),
    ("[A] needs # [B]", Problem.bad_need, 11),
    ("[A] needs B", Problem.bad_need, 11),
    ("A needs [B]", Problem.bad_need, 1),
    ("needs [B]", Problem.bad_need, 1),
    ("[A], needs [B]", Problem.bad_need, 6),
    ("[A] [B] need [C]", Problem.bad_need, 5),
    ("[A] and [B] need [C]", Problem.bad_need, 5),
    ("|-[A]-| needs [B]", Problem.bad_need, 1),
    ("[A] needs [B", Problem.unclosed_block, 11),
    ("[A] needs [B\tC]", Problem.tab, 11),
    ("[A] needs [ ]", Problem.bad_name, 11),
    ("[A] needs [#1]", Problem.bad_name, 11),
    ("[A], [B=1] need [C]", Problem.bad_name, 6),
  )

  expect line_kind.of(text) is :need
  expect refusal(text) == placed(problem, 1, column)
}

test "a damaged need is read or refused, without a panic" (edits: [(u8, u8)]) {
  alphabet = "[],#= \tna电\u{301}\u{a0}".char_list()
  var characters = "[A], [B] need [C] or [D] # e".char_list()
  for (position, choice) in edits.first_items(3) {
    characters[Int(position) % characters.size] = alphabet[Int(choice) % alphabet.size]
  }

  _ = read_text(characters.map(c => "{c}").join("")) catch _ { return }
}
