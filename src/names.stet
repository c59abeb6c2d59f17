// When two names mean one component.
import unicode

// A # would start a comment, and an = a chance.
pub fn is_valid(name: Str) -> Bool {
  not key(name).is_empty()
    and not tidy(name).starts_with("#")
    and not name.chars.any(c => c is '[' | '=' or c.is_unsafe_to_print())
}

// The name as it's printed.
pub fn tidy(name: Str) -> Text { unicode.words(name).join(" ") }

// Names that a reader would take for the same one have the same key. Otherwise a stray space could
// turn one shared feed into two independent ones.
pub fn key(name: Str) -> Text {
  var visible = ""
  for c in name.chars {
    if not unicode.is_default_ignorable(c) { visible.push_char(as_typed(c)) }
  }

  unicode.name_key(tidy(visible))
}

// Undoes a word processor's changes to dashes and quotes.
table as_typed(c: Char) -> Char {
  '\u{2010}'..='\u{2015}' or '\u{2212}' => '-'
  '\u{2018}' or '\u{2019}'              => '\''
  '\u{201c}' or '\u{201d}'              => '"'
  else                                  => c
}

test "case, spacing and invisible characters don't make a new name" {
  expect key(each(" feed   a ", "FEED\u{a0}A", "Fe\u{200b}ed A")) == key("Feed A")
  expect key("Ge\u{301}ne\u{301}rateur") == key("G\u{e9}n\u{e9}rateur")
  expect key(each("Feed B", "FeedA", "Feed-A")) != key("Feed A")
}

test "typographic dashes and quotes don't make a new name" {
  expect key("Feed{each("\u{2010}", "\u{2011}", "\u{2013}", "\u{2014}", "\u{2212}")}A")
    == key("Feed-A")
  expect key("\u{2018}Bo\u{2019}s\u{2019} \u{201c}UPS\u{201d}") == key(`'Bo's' "UPS"`)
}

test "tidying a name doesn't change which component it is" (name: Str) {
  expect key(tidy(name)) == key(name)
}

test "a name that couldn't be given a chance is refused" {
  expect not is_valid(each("", "  ", "\u{200b}", " #1", "a=b", "a[b", "a\u{1b}b"))
  expect is_valid(each("UPS #1", "A/C 2-3", "电源"))
}
