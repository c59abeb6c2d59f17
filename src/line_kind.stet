// Tells a need from a chance, and both from the rest of a file.
import unicode
import ./chance { Chance }
import ./need_line

// What a line is meant as, even if it's in the wrong form. A chance is split at its first =.
pub type LineKind = blank_or_comment | need | chance(name: Str, value: Str) | drawing

pub fn of(line: Str) -> LineKind {
  if line.is_blank() or line.trim().starts_with("#") { return :blank_or_comment }
  if is_need(line) { return :need }
  if line.cut('=') is (name, some(value)) { :chance(name, value) } else { :drawing }
}

// A need has a name in brackets, and its verb outside them. No drawing has a word there, and a line
// without brackets is left to be a chance, as "Pump needs oil = 0.1" is.
fn is_need(line: Str) -> Bool {
  outline = outline_of(line)
  words = unicode.split_where(outline, c => not unicode.is_letter(c))
  outline.has('[') and words.any(need_line.is_verb)
}

// The line up to any comment or chance, with only the [ left of each name.
fn outline_of(line: Str) -> Text {
  var outline = "", is_in_name = false, is_first_equals = true
  for (at, c) in unicode.char_indices(line) {
    if c == '=' {
      // An = in a name is a slip, as in "[B=1] needs [C]", unless it's the line's first and a
      // figure follows. Then it's the ] that's missing, as in "[B = 1 # [A] needs it".
      starts_chance =
        not is_in_name or is_first_equals and Chance.read_before_comment(line[at + 1..]) is not none
      if starts_chance { break }
      is_first_equals = false
    } else if is_in_name {
      is_in_name = c != ']'
    } else {
      if c == '#' { break }
      outline.push_char(c)
      is_in_name = c == '['
    }
  }

  outline
}
