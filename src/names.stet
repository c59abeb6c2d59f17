// When two names mean one component.
import unicode

// A # would start a comment, and an = a chance.
pub fn is_valid(name: Str) -> Bool {
  not key(name).is_empty()
    and not tidy(name).starts_with("#")
    and not name.chars.any(c => c is '[' | '=' or c.is_unsafe_to_print())
}

// The name as it's printed.
pub fn tidy(name: Str) -> Text { unicode.words(name).join(" ") }

// The name in a chance or an option, where its brackets are optional.
pub fn unbracketed(written: Str) -> Text { tidy(written.trim().trim_prefix("[").trim_suffix("]")) }

// Names that a reader would take for the same one have the same key. Otherwise a stray space could
// turn one shared feed into two independent ones.
pub fn key(name: Str) -> Text {
  var visible = ""
  for c in name.chars {
    if not unicode.is_default_ignorable(c) { visible.push_char(as_typed(c)) }
  }

  unicode.name_key(tidy(visible))
}

// The two are spellings of one name.
pub spec fn are_same(one: Str, other: Str) -> Bool { key(one) == key(other) }

// Undoes a word processor's changes to dashes and quotes.
table as_typed(c: Char) -> Char {
  '\u{2010}'..='\u{2015}' or '\u{2212}' => '-'
  '\u{2018}' or '\u{2019}'              => '\''
  '\u{201c}' or '\u{201d}'              => '"'
  else                                  => c
}

// Names such as UPS 1 and UPS-01 may be one component or two.
pub spec fn are_too_close(one: Str, other: Str) -> Bool {
  skeleton(one) == skeleton(other) and not are_same(one, other)
}

// What's left of a name without the differences that a reader could miss, or a writer slip on.
pub fn skeleton(name: Str) -> Text {
  // The outer call rejoins a letter and an accent that a separator had parted.
  look(without_padding(look(name)))
}

// Leaves out separators and leading zeros. A space goes before each number, so that 1-1 isn't 11.
fn without_padding(name: Str) -> Text {
  var kept = ""
  for run in name.char_list().chunks_by(c => c.is_digit()) {
    if run[0].is_digit() {
      kept.push(' ')
      start = run.find_where(digit => digit != '0') else (run.size - 1)
      for digit in run[start..] { kept.push_char(digit) }
    } else {
      for c in run {
        if not is_separator(c) { kept.push_char(c) }
      }
    }
  }

  kept
}

fn is_separator(c: Char) -> Bool { c is ' ' | '-' | '_' | '.' | '/' | '#' }

// Names have the same look if a reader could miss the difference, as with a Latin A and a Cyrillic
// one.
fn look(name: Str) -> Text {
  var seen = ""
  for c in unicode.fold_full(unicode.nfkd(name)).chars {
    seen.push_char(plain_mark(c) else shared_letter(c))
  }

  // The first is a Turkish capital İ in lower case.
  key(seen).replace("i\u{307}", "i").replace(`"`, "''")
}

// Cyrillic and Greek letters, and a Turkish one, which look like the result in at least one case.
table shared_letter(c: Char) -> Char {
  'а' or 'α'        => 'a'
  'в' or 'β'        => 'b'
  'с'               => 'c'
  'е' or 'ε'        => 'e'
  'н' or 'η'        => 'h'
  'і' or 'ι' or 'ı' => 'i'
  'ј'               => 'j'
  'к' or 'κ'        => 'k'
  'м' or 'μ'        => 'm'
  'ν'               => 'n'
  'о' or 'ο'        => 'o'
  'р' or 'ρ'        => 'p'
  'ѕ'               => 's'
  'т' or 'τ'        => 't'
  'х' or 'χ'        => 'x'
  'у' or 'υ'        => 'y'
  'ζ'               => 'z'
  'г'               => 'γ'
  'п'               => 'π'
  'ф'               => 'φ'
  else              => c
}

// The dashes, quotes and blanks that `key` doesn't already take for the plain ones.
fn plain_mark(c: Char) -> Char? {
  match c {
    '\u{2043}' | '\u{2053}' | '─' => '-'
    '\u{2bc}' | '\u{201a}' | '\u{201b}' | '\u{2032}' | '\u{2039}' | '\u{203a}' => '\''
    '\u{ab}' | '\u{bb}' | '\u{201e}' | '\u{201f}' | '\u{2e42}' => '"'
    '\u{300c}'..='\u{300f}' | '\u{301d}'..='\u{301f}' => '"'
    '\u{115f}' | '\u{1160}' | '\u{2800}' => ' '
    else => if unicode.category(c) == :dash_punctuation { '-' } else { none }
  }
}
