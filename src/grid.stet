// The drawing as a grid of cells, and which cells connect to their neighbors.
import unicode
import ./mistake { Place }
import ./names

pub table Side | lines: Int | columns: Int {
  above        | -1         | 0
  below        | 1          | 0
  left         | 0          | -1
  right        | 0          | 1
}

pub table opposite(side: Side) -> Side {
  :above => :below
  :below => :above
  :left  => :right
  :right => :left
}

pub fn beside(place: Place, side: Side) -> Place {
  Place { line: place.line + side.lines, column: place.column + side.columns }
}

// What a cell wants on one of its sides. A side that `must` connect is a loose end if it doesn't.
// Two that `may` connect do so, but one that `accepts` takes only a wire that points at it.
type Arm = must | may | accepts | refuses

pub table Cell | glyphs: Str | above: Arm | below: Arm | left: Arm | right: Arm {
  horizontal   | "-─"        | :refuses   | :refuses   | :must     | :must
  vertical     | "|│"        | :must      | :must      | :refuses  | :refuses
  junction     | "+"         | :may       | :may       | :may      | :may
  top_left     | "┌╭"        | :refuses   | :must      | :refuses  | :must
  top_right    | "┐╮"        | :refuses   | :must      | :must     | :refuses
  bottom_left  | "└╰"        | :must      | :refuses   | :refuses  | :must
  bottom_right | "┘╯"        | :must      | :refuses   | :must     | :refuses
  tee_right    | "├"         | :must      | :must      | :refuses  | :must
  tee_left     | "┤"         | :must      | :must      | :must     | :refuses
  tee_down     | "┬"         | :refuses   | :must      | :must     | :must
  tee_up       | "┴"         | :must      | :refuses   | :must     | :must
  four_way     | "┼"         | :must      | :must      | :must     | :must
  opening      | "\{"        | :refuses   | :refuses   | :may      | :may
  closing      | "}"         | :refuses   | :refuses   | :may      | :may
  crossing     | ""          | :must      | :must      | :must     | :must
  rail         | ""          | :may       | :may       | :may      | :may
  block        | ""          | :accepts   | :accepts   | :may      | :may
}

fn Cell.arm(self, side: Side) -> Arm {
  match side {
    :above => @above
    :below => @below
    :left => @left
    :right => @right
  }
}

table arms_connect(one: Arm, other: Arm) -> Bool {
  :refuses | _        => false
  _        | :refuses => false
  :must    | _        => true
  _        | :must    => true
  :may     | :may     => true
  _        | _        => false
}

pub data Row { line: Int, text: Str }

// `start` is the place of its [, and `width` includes both ends.
pub data DrawnBlock { name: Text, start: Place, width: Int }

// `needed` out of `total` branches are enough.
pub data Quorum { needed: Size, total: Size } where 1 <= needed <= total

pub type Grid {
  pub readonly cells: Map<Place, Cell> = Map(),  // in reading order
  pub readonly blocks: List<DrawnBlock> = [],
  pub readonly quorums: Map<Place, Quorum> = Map(),  // by the place of the } that each follows
  pub readonly rail_tops: List<Place> = [],          // the left rail's, and then the right one's
}

pub fn Grid.read(rows: [Row]) -> Grid {
  var grid = Grid {}
  for row in rows { grid.add_row(row) }

  columns = grid.cells.map((place, _) => place.column)
  (some(leftmost), some(rightmost)) =
    (columns.min(), columns.max()) else fail mistake.overall(:no_drawing)

  grid.mark_rail(leftmost)
  grid.mark_rail(rightmost)
  grid.mark_crossings()
  for place, _ in grid.cells {
    if grid.has_loose_end(place) { fail mistake.at(place, :loose_end) }
    if grid.has_doubtful_touch(place) { fail mistake.at(place, :doubtful_touch) }
  }

  // These come last, since a loose end is the likelier place of the mistake.
  for place, _ in grid.cells {
    if grid.has_unfinished_tie(place) { fail mistake.at(place, :unfinished_tie) }
  }

  grid
}

// Whether the cell at `place` connects to its neighbor on that side.
pub fn Grid.connects(self, place: Place, side: Side) -> Bool {
  arms_connect(@arm_at(place, side), @arm_at(beside(place, side), opposite(side)))
}

// The places of the bracket that begins at `place`, from the top down, if one begins there.
pub fn Grid.bracket_at(self, place: Place) -> List<Place>? {
  cell = @cells[place]
  if cell is not :opening | :closing or @cells.get(beside(place, :above)) == cell { return none }

  var places = List<Place>(), next = place
  while @cells.get(next) == cell {
    places.push(next)
    next = beside(next, :below)
  }

  places
}

fn Grid.arm_at(self, place: Place, side: Side) -> Arm {
  cell = @cells.get(place) else return :refuses
  cell.arm(side)
}

fn Grid.add_row(edit self, row: Row) {
  var rest = row.text, column = 1
  while rest.decode_char(0) is some((c, size)) {
    place = Place { line: row.line, column }
    piece = match c {
      ' ' | '\u{a0}' => rest[..size]
      '\t' => fail mistake.at(place, :tab)
      '[' => @add_block(rest, place)
      '}' => @add_closing(rest, place)
      else => {
        @cells[place] = Cell.all.first_where(cell => cell.glyphs.contains(rest[..size]))
          else fail mistake.at(place, :stray_character(c))

        rest[..size]
      }
    }

    column += unicode.display_width(piece)
    rest = rest[piece.size..]
  }
}

const quorum_characters = ascii_set("0123456789/")

// Adds the } that `text` starts with and any quorum after it, and returns that part of the text.
fn Grid.add_closing(edit self, text: Str, start: Place) -> Str {
  from text

  end = text.skip(1, quorum_characters)
  @cells[start] = :closing
  if end > 1 {
    @quorums[start] = read_quorum(text[1..end]) else fail mistake.at(start, :bad_quorum)
  }

  // The quorum is written on the wire that leaves the group.
  for offset in 1..end {
    @cells[Place { ..start, column: start.column + offset }] = :horizontal
  }

  text[..end]
}

fn read_quorum(text: Str) -> Quorum? {
  (before, after) = text.cut('/')
  needed = try Size.of(try before.to_int())
  total = try Size.of(try (try after).to_int())
  if 1 <= needed <= total { Quorum { needed, total } } else { none }
}

// Adds the block that `text` starts with, and returns that part of the text.
fn Grid.add_block(edit self, text: Str, start: Place) -> Str {
  from text

  (name, written) = read_name(text, start)
  width = unicode.display_width(written)
  for offset in 0..width {
    @cells[Place { ..start, column: start.column + offset }] = :block
  }

  @blocks.push(DrawnBlock { name, start, width })
  written
}

// Returns the name in the brackets that `text` starts with, and that part of the text.
pub fn read_name(text: Str, start: Place) -> (Text, Str) {
  from text

  end = text.find(']') else fail mistake.at(start, :unclosed_block)
  name = text[1..end]
  if name.has('\t') { fail mistake.at(start, :tab) }
  if not names.is_valid(name) { fail mistake.at(start, :bad_name) }

  (names.tidy(name), text[..end + 1])
}

// A break is refused, since it may separate two drawings, which would pass for parallel paths.
fn Grid.mark_rail(edit self, column: Int) {
  places = @cells.keys().filter(place => place.column == column)
  for at, place in places {
    is_upright = @cells[place] is :vertical | :junction | :tee_right | :tee_left
    if not is_upright or place.line != places[0].line + at { fail mistake.at(place, :bad_rail) }
    @cells[place] = :rail
  }

  @rail_tops.push(places[0])
}

// A straight wire is crossed where two others point at it from its sides, as in -|-.
fn Grid.mark_crossings(edit self) {
  crossed = @cells.filter_map((place, cell) => {
    is_crossed = cell == :vertical and @is_pointed_at(place, :left)
      or cell == :horizontal and @is_pointed_at(place, :above)
    if is_crossed { some(place) } else { none }
  })

  for place in crossed { @cells[place] = :crossing }
}

// Whether wires point at the place from that side and from the opposite one.
fn Grid.is_pointed_at(self, place: Place, side: Side) -> Bool {
  [side, opposite(side)].all(from => @arm_at(beside(place, from), opposite(from)) == :must)
}

fn Grid.has_loose_end(self, place: Place) -> Bool {
  if @cells[place] == :junction { return Side.all.count(side => @connects(place, side)) < 2 }
  Side.all.any(side => @arm_at(place, side) == :must and not @connects(place, side))
}

// A + that only continues a level wire was surely meant to meet another.
fn Grid.has_unfinished_tie(self, place: Place) -> Bool {
  @cells[place] == :junction and not @connects(place, :above) and not @connects(place, :below)
}

// Whether a + may be joined to what's beside it or may only be passing, as neither needs the other.
// On a bracket's other sides, a touch that isn't meant is refused as one wire too many.
fn Grid.has_doubtful_touch(self, place: Place) -> Bool {
  [Side.left, Side.right].any(side => {
    neighbor = beside(place, side)
    @can_spare(place, side) and match @cells.get(neighbor) {
      some(:rail) => true
      some(:opening) => side == :left
      else => @can_spare(neighbor, opposite(side))
    }
  })
}

// Whether there's a + at `place` that joins two wires without counting that side.
fn Grid.can_spare(self, place: Place, side: Side) -> Bool {
  @cells.get(place) == :junction
    and Side.all.count(other => other != side and @connects(place, other)) >= 2
}
