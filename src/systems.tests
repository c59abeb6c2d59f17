// Helpers for tests: systems as trees, and several ways to draw them.

pub type System =
  | block(component: Size, label: Text)
  | series(System, System)
  | folded(System, System)  // a series that continues on a lower line
  | parallel(List<System>)
  | group(needed: Size, branches: List<System>)

pub fn System.works(self, is_down: [Bool]) -> Bool {
  match self {
    :block(component, _) => not is_down[component]
    :series(one, other) | :folded(one, other) => one.works(is_down) and other.works(is_down)
    :parallel(branches) => branches.any(branch => branch.works(is_down))
    :group(needed, branches) => branches.count(branch => branch.works(is_down)) >= needed
  }
}

pub fn System.drawing(self) -> Text { @picture().map(line => "|{line}|").join("\n") }

// The lines are equally long, and the wire enters and leaves on the first.
fn System.picture(self) -> List<Text> {
  match self {
    :block(_, label) => ["-[{label}]-"]
    :series(one, other) => side_by_side([one.picture(), other.picture()])
    :folded(one, other) => {
      pictures = [one.picture(), ["-"], other.picture()]
      (upper, inside) = (pictures[0].size, stacked(pictures))
      back = upright("-{" ".repeat(upper)}+|+")
      down = upright("+{"|".repeat(upper)}+ -")
      across = upright("{" ".repeat(upper + 3)}-")
      up = upright("+{"|".repeat(upper + 2)}+")
      side_by_side([["-"], back, inside, down, across, up, ["-"]])
    }
    :parallel(branches) => {
      pictures = branches.map(branch => branch.picture())
      spans = pictures[..pictures.size - 1].map(picture => "+{"|".repeat(picture.size)}")
      bus = upright("{spans.join("")}+")
      side_by_side([["-"], bus, stacked(pictures), bus, ["-"]])
    }
    :group(needed, branches) => {
      inside = stacked(branches.map(branch => branch.picture()))
      opening = upright("\{".repeat(inside.size))
      closing = upright("}".repeat(inside.size))
      side_by_side([["-"], opening, inside, closing, ["{needed}/{branches.size}-"]])
    }
  }
}

pub fn upright(glyphs: Str) -> List<Text> { glyphs.char_list().map(c => "{c}") }

pub fn side_by_side(pictures: [List<Text>]) -> List<Text> {
  height = pictures.map(picture => picture.size).max() else 0
  List.filled_by(height, at => {
    pictures.map(picture => (picture.get(at) else "").pad_end(picture[0].size)).join("")
  })
}

// Puts a blank line between the pictures, and extends their wires to the right edge.
fn stacked(pictures: [List<Text>]) -> List<Text> {
  width = pictures.map(picture => picture[0].size).max() else 0
  var lines = List<Text>()
  for picture in pictures {
    if not lines.is_empty() { lines.push(" ".repeat(width)) }
    for at, line in picture {
      lines.push(line.pad_end(width, if at == 0 { '-' } else { ' ' }))
    }
  }

  lines
}

pub type Alphabet = ascii | square | rounded

// Ways to redraw a drawing that don't change its meaning.
pub data Style { alphabet: Alphabet, is_upside_down: Bool }

pub fn Style.apply(self, drawing: Str) -> Text {
  lines = if @is_upside_down { drawing.lines().reversed() } else { drawing.lines() }
  if @alphabet == :ascii { return lines.join("\n") }

  var text = "", is_in_block = false
  for row, line in lines {
    if row > 0 { text.add("\n") }
    for column, byte in line.bytes {
      is_in_block = byte == '[' or is_in_block and byte != ']'
      text.push_char(if is_in_block { Char(byte) } else { @alphabet.glyph(lines, row, column) })
    }
  }

  text
}

fn Alphabet.glyph(self, lines: [Str], row: Int, column: Int) -> Char {
  byte = lines[row][column]
  (left, right) = (lines[row].get(column - 1) == '-', lines[row].get(column + 1) == '-')
  if column == 0 and right { return '├' }
  if column == lines[row].size - 1 and left { return '┤' }

  match byte {
    '-' => '─'
    '|' => '│'
    '+' => {
      above = (lines.get(row - 1) else "").get(column) == '|'
      below = (lines.get(row + 1) else "").get(column) == '|'
      joint(above, below, left, right).char_list()[if self == :rounded { 1 } else { 0 }]
    }
    else => Char(byte)
  }
}

// The square form, and then the rounded one.
table joint(above: Bool, below: Bool, left: Bool, right: Bool) -> Str {
  false | false | _     | _     => "──"
  false | true  | false | _     => "┌╭"
  false | true  | true  | false => "┐╮"
  false | true  | true  | true  => "┬┬"
  true  | false | false | _     => "└╰"
  true  | false | true  | false => "┘╯"
  true  | false | true  | true  => "┴┴"
  true  | true  | false | _     => "├├"
  true  | true  | true  | false => "┤┤"
  true  | true  | true  | true  => "┼┼"
}

pub fn between_rails(pictures: [List<Text>]) -> Text {
  side_by_side(pictures).map(line => "|{line}|").join("\n")
}
