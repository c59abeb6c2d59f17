// Reads a line such as "[Gen A], [Gen B] need [Fuel Pump] and [Tank]".
import unicode
import ./grid { Row }
import ./mistake { Place }
import ./needs { Kind }

// `start` is the place of the name's [.
pub data Mention { name: Text, start: Place }

pub data NeedLine { dependents: List<Mention>, kind: Kind, suppliers: List<Mention> }

// Every name in the lines, in the order that they're written.
pub fn mentions(lines: [NeedLine]) -> List<Mention> {
  claim every line in lines {
    (every mention in line.dependents { result.has(mention) })
      and every mention in line.suppliers { result.has(mention) }
  }

  lines.flat_map(line => line.dependents + line.suppliers)
}

pub fn is_verb(word: Str) -> Bool {
  word.equals_no_case_ascii("need") or word.equals_no_case_ascii("needs")
}

pub fn read(row: Row) -> NeedLine {
  var reader = Reader { rest: row.text, place: Place { line: row.line, column: 1 } }
  reader.skip_blanks()

  var dependents: List<Mention> = [reader.mention()]
  while reader.rest.starts_with(",") {
    reader.advance(1)
    dependents.push(reader.mention())
  }

  if not is_verb(reader.word()) { fail mistake.at(reader.place, :bad_need) }
  reader.advance(reader.word().size)

  var suppliers: List<Mention> = [reader.mention()]
  kind = kind_joined_by(reader.word()) else :all
  while not reader.rest.is_empty() and not reader.rest.starts_with("#") {
    joined = kind_joined_by(reader.word()) else fail mistake.at(reader.place, :bad_need)
    if joined != kind { fail mistake.at(reader.place, :mixed_need) }
    reader.advance(reader.word().size)
    suppliers.push(reader.mention())
  }

  NeedLine { dependents, kind, suppliers }
}

fn kind_joined_by(word: Str) -> Kind? {
  match word.lower_ascii() {
    "and" => :all
    "or" => :at_least_one
    else => none
  }
}

// What's left of a line, and the place where that begins.
type Reader { rest: Str, place: Place }

// Moves past `size` bytes, and any blanks after them.
fn Reader.advance(edit self, size: Size) {
  @place.column += unicode.display_width(@rest[..size])
  @rest = @rest[size..]
  @skip_blanks()
}

fn Reader.skip_blanks(edit self) {
  (blanks, rest) = unicode.split_prefix_where(@rest, c => c.is_space())

  // A tab counts as one column, but `display_width` gives it none.
  @place.column += unicode.display_width(blanks) + blanks.count("\t")
  @rest = rest
}

// The letters that come next, if any do.
fn Reader.word(self) -> Str { unicode.split_prefix_where(@rest, unicode.is_letter).0 }

fn Reader.mention(edit self) -> Mention {
  start = @place
  if not @rest.starts_with("[") { fail mistake.at(start, :bad_need) }

  (name, written) = grid.read_name(@rest, start)
  @advance(written.size)
  Mention { name, start }
}
