// Which sides of a grid's cells belong to the same wire.
import graph { Graph, UnionFind }
import ./grid { Grid, Side, beside, opposite }
import ./mistake { Place }
import ./network { Wire, left_rail, right_rail }

// One side of a cell.
pub data Terminal { place: Place, side: Side }

// A way through something that's drawn at `place`.
pub data Passage { place: Place, from: Terminal, to: Terminal }

// Each opening bracket is one wire here, with all that touch it.
pub type Wiring {
  ids: Map<Terminal, Size> = Map(),
  joined: UnionFind = UnionFind.new(),
  wires: Map<Size, Wire> = Map(),  // by the id that stands for a set of joined terminals
}

// The wires as far as the opening brackets, which join nothing. So a bracket's feeds, its entrance
// and the starts of its branches are apart, and the wires have other numbers than in a Wiring.
pub type SplitWiring { wiring: Wiring }

pub fn SplitWiring.trace(drawn: Grid) -> SplitWiring {
  var wiring = Wiring {}
  for place, cell in drawn.cells {
    for side in Side.all {
      here = Terminal { place, side }
      if drawn.connects(place, side) {
        wiring.join(here, Terminal { place: beside(place, side), side: opposite(side) })
      }

      match cell {
        :block | :opening | :closing => {}
        :crossing => wiring.join(here, Terminal { place, side: opposite(side) })
        else => wiring.join(here, Terminal { place, side: :left })
      }
    }
  }

  wiring.number_rails(drawn)
  SplitWiring { wiring }
}

pub fn SplitWiring.wire_at(edit self, terminal: Terminal) -> Wire { @wiring.wire_at(terminal) }

pub fn SplitWiring.graph_of(edit self, passages: [Passage]) -> Graph { @wiring.graph_of(passages) }

pub fn SplitWiring.through_brackets(self, drawn: Grid) -> Wiring {
  var wiring = Wiring { ids: @wiring.ids, joined: @wiring.joined }
  for place, cell in drawn.cells {
    if cell == :opening {
      wiring.join(Terminal { place, side: :left }, Terminal { place, side: :right })
    }
  }

  for place, cell in drawn.cells {
    if cell == :opening and drawn.bracket_at(place) is some(bracket) {
      wiring.join_opening(drawn, bracket)
    }
  }

  wiring.number_rails(drawn)
  wiring
}

// The rails are numbered first, as a Network expects.
fn Wiring.number_rails(edit self, drawn: Grid) {
  rails = drawn.rail_tops.map(place => @wire_at(Terminal { place, side: :left }))
  if rails != [left_rail, right_rail] { fail mistake.overall(:cannot_fail) }
}

// Wires are numbered as they're asked for.
pub fn Wiring.wire_at(edit self, terminal: Terminal) -> Wire {
  root = @root(terminal)
  unused = @wires.size
  @wires.get_or_insert(root, unused)
}

pub fn Wiring.wire_count(self) -> Size { @wires.size }

// Leads from wire to wire, along each of the passages.
pub fn Wiring.graph_of(edit self, passages: [Passage]) -> Graph {
  edges = passages.map(passage => (Int(@wire_at(passage.from)), Int(@wire_at(passage.to))))
  Graph.from_edges(@wire_count(), edges) else panic("each end of a passage has just been numbered")
}

// An opening bracket is one wire, which feeds all of its group's branches. Separate wires that
// enter it may each be meant for one branch, and joining them would let any one feed them all.
fn Wiring.join_opening(edit self, drawn: Grid, bracket: [Place]) {
  feeds = bracket.filter(place => drawn.connects(place, :left))
  roots = feeds.map(place => @root(Terminal { place, side: :left }))
  if roots.find_where(root => root != roots[0]) is some(at) {
    fail mistake.at(feeds[at], :separate_feeds)
  }

  for place in bracket { @join(entrance_of(bracket), Terminal { place, side: :left }) }
}

// Stands for the whole of an opening bracket. It's on a side that no wire can touch, so it's apart
// from the bracket's feeds until `through_brackets` joins them.
pub fn entrance_of(bracket: [Place]) -> Terminal { Terminal { place: bracket[0], side: :above } }

fn Wiring.root(edit self, terminal: Terminal) -> Size {
  id = @id(terminal)
  @joined.find(id)
}

fn Wiring.id(edit self, terminal: Terminal) -> Size {
  unused = @ids.size
  @ids.get_or_insert(terminal, unused)
}

fn Wiring.join(edit self, one: Terminal, other: Terminal) {
  (one_id, other_id) = (@id(one), @id(other))
  _ = @joined.union(one_id, other_id)
}
