// Groups, which are drawn between two tall brackets:
//
//      {--[A]--}
//   ---{--[B]--}2/3---
//      {--[C]--}
import ./grid { Grid, Quorum, Side }
import ./mistake { Place }
import ./network { Group, left_rail }
import ./wiring { Passage, SplitWiring, Terminal, Wiring }

// The spec's meaning for brackets that don't say otherwise.
const two_of_three = Quorum { needed: 2, total: 3 }

// `feeds` and `starts` are to the left and right of the opening bracket, and `entrance` stands for
// all of it. The rest is on the closing one, whose first place is `top`.
pub data DrawnGroup {
  top: Place,
  needed: Size,
  feeds: List<Terminal>,
  entrance: Terminal,
  starts: List<Terminal>,
  branches: List<Terminal>,
  exit: Terminal,
}

pub fn find_groups(drawn: Grid) -> List<DrawnGroup> {
  // The cells come in reading order, so the brackets that begin on one line come from the left.
  var unclosed = List<List<Place>>(), groups = List<DrawnGroup>()
  for place, cell in drawn.cells {
    bracket = drawn.bracket_at(place) else continue
    if cell == :opening {
      unclosed.push(bracket)
      continue
    }

    opening = unclosed.pop() else fail mistake.at(place, :unmatched_bracket)
    if opening[0].line != place.line or opening.size != bracket.size {
      fail mistake.at(opening[0], :unmatched_bracket)
    }

    groups.push(read_group(drawn, opening, bracket))
  }

  if unclosed.first() is some(opening) { fail mistake.at(opening[0], :unmatched_bracket) }
  groups
}

fn read_group(drawn: Grid, opening: [Place], closing: [Place]) -> DrawnGroup {
  top = closing[0]
  [exit] = terminals_on(drawn, closing, :right) else fail mistake.at(top, :bad_exit)
  branches = terminals_on(drawn, closing, :left)
  quorum = drawn.quorums.get(exit.place) else two_of_three
  if branches.size != quorum.total {
    fail mistake.at(top, :wrong_branch_count(quorum.total, branches.size))
  }

  DrawnGroup {
    top,
    needed: quorum.needed,
    feeds: terminals_on(drawn, opening, :left),
    entrance: wiring.entrance_of(opening),
    starts: terminals_on(drawn, opening, :right),
    branches,
    exit,
  }
}

fn terminals_on(drawn: Grid, bracket: [Place], side: Side) -> List<Terminal> {
  bracket.filter(place => drawn.connects(place, side)).map(place => Terminal { place, side })
}

pub fn DrawnGroup.trace(self, edit wires: Wiring) -> Group {
  branches = @branches.map(terminal => wires.wire_at(terminal))
  Group { needed: @needed, branches, to: wires.wire_at(@exit) }
}

// The ways through the closing bracket, one for each branch.
pub fn DrawnGroup.ways_out(self) -> List<Passage> {
  @branches.map(from => Passage { place: @top, from, to: @exit })
}

// Refuses a path that reaches an opening bracket from the inside without having come through it,
// since it would go on to feed all the other branches.
pub fn check_feeds_are_outside(
  groups: [DrawnGroup],
  passages: [Passage],
  take split_wires: SplitWiring,
) {
  through_brackets = groups.flat_map(group => {
    group.feeds.map(from => Passage { place: from.place, from, to: group.entrance })
      + group.starts.map(to => Passage { place: to.place, from: group.entrance, to })
  })

  dominators = split_wires.graph_of(passages + through_brackets).dominators(left_rail)
  for group in groups {
    for terminal in group.starts {
      (entrance, start) = (split_wires.wire_at(group.entrance), split_wires.wire_at(terminal))
      is_reached = dominators.dominates(left_rail, start)
      if is_reached and not dominators.dominates(entrance, start) {
        fail mistake.at(terminal.place, :fed_from_inside)
      }
    }
  }
}
