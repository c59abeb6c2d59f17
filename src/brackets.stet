// Groups, which are drawn between two tall brackets:
//
//      {--[A]--}
//   ---{--[B]--}2/3---
//      {--[C]--}
import graph { Graph }
import ./grid { Grid, Quorum, Side }
import ./mistake { Place }
import ./network { Group, Wire, left_rail }
import ./wiring { Passage, Terminal, Wiring }

// The spec's meaning for brackets that don't say otherwise.
const two_of_three = Quorum { needed: 2, total: 3 }

// `feeds` and `starts` are to the left and right of the opening bracket, and `entrance` stands for
// all of it. The rest is on the closing one, whose first place is `top`.
pub data DrawnGroup {
  top: Place,
  needed: Size,
  feeds: List<Terminal>,
  entrance: Terminal,
  starts: List<Terminal>,
  branches: List<Terminal>,
  exit: Terminal,
}

pub fn find_groups(drawn: Grid) -> List<DrawnGroup> {
  // The cells come in reading order, so the brackets that begin on one line come from the left.
  var unclosed = List<List<Place>>(), groups = List<DrawnGroup>()
  for place, cell in drawn.cells {
    bracket = drawn.bracket_at(place) else continue
    if cell == :opening {
      unclosed.push(bracket)
      continue
    }

    opening = unclosed.pop() else fail mistake.at(place, :unmatched_bracket)
    if opening[0].line != place.line or opening.size != bracket.size {
      fail mistake.at(opening[0], :unmatched_bracket)
    }

    groups.push(read_group(drawn, opening, bracket))
  }

  if unclosed.first() is some(opening) { fail mistake.at(opening[0], :unmatched_bracket) }
  groups
}

fn read_group(drawn: Grid, opening: [Place], closing: [Place]) -> DrawnGroup {
  top = closing[0]
  [exit] = terminals_on(drawn, closing, :right) else fail mistake.at(top, :bad_exit)
  branches = terminals_on(drawn, closing, :left)
  quorum = drawn.quorums.get(exit.place) else two_of_three
  if branches.size != quorum.total {
    fail mistake.at(top, :wrong_branch_count(quorum.total, branches.size))
  }

  DrawnGroup {
    top,
    needed: quorum.needed,
    feeds: terminals_on(drawn, opening, :left),
    entrance: wiring.entrance_of(opening),
    starts: terminals_on(drawn, opening, :right),
    branches,
    exit,
  }
}

fn terminals_on(drawn: Grid, bracket: [Place], side: Side) -> List<Terminal> {
  bracket.filter(place => drawn.connects(place, side)).map(place => Terminal { place, side })
}

pub fn DrawnGroup.trace(self, edit wires: Wiring) -> Group {
  branches = @branches.map(terminal => wires.wire_at(terminal))
  if Set.of(branches).size < branches.size { fail mistake.at(@top, :joined_branches) }
  Group { needed: @needed, branches, to: wires.wire_at(@exit) }
}

// The ways through the closing bracket, one for each branch.
pub fn DrawnGroup.ways_out(self) -> List<Passage> {
  @branches.map(from => Passage { place: @top, from, to: @exit })
}

// Refuses a path that reaches an opening bracket from the inside without having come through it,
// since it would go on to feed all the other branches. `wires` stop at the opening brackets.
pub fn check_feeds_are_outside(groups: [DrawnGroup], passages: [Passage], take wires: Wiring) {
  through_brackets = groups.flat_map(group => {
    group.feeds.map(from => Passage { place: from.place, from, to: group.entrance })
      + group.starts.map(to => Passage { place: to.place, from: group.entrance, to })
  })

  dominators = wires.graph_of(passages + through_brackets).dominators(left_rail)
  for group in groups {
    for terminal in group.starts {
      (entrance, start) = (wires.wire_at(group.entrance), wires.wire_at(terminal))
      is_reached = dominators.dominates(left_rail, start)
      if is_reached and not dominators.dominates(entrance, start) {
        fail mistake.at(terminal.place, :fed_from_inside)
      }
    }
  }
}

// A wire that leads to the end of a branch with no block between, though it may pass through the
// closing brackets of other groups.
data Tail { branch: Size, wire: Wire }

// Refuses a path that passes one branch's last block and goes on to the end of another, as through
// a tie. `forward` leads from wire to wire, through every block and group.
pub fn check_branches_are_apart(groups: [DrawnGroup], edit wires: Wiring, forward: Graph) {
  dominators = forward.dominators(left_rail)
  into_brackets = wires.graph_of(groups.flat_map(group => group.ways_out())).reversed()
  for group in groups {
    if group.branches.size == 1 { continue }

    (entrance, exit) = (wires.wire_at(group.entrance), wires.wire_at(group.exit))
    ends = group.branches.map(terminal => wires.wire_at(terminal))
    tails = tails_of(ends, [entrance, exit], into_brackets)
    for Tail { branch, wire } in tails {
      // A branch of bare wire leads to all the others, and plainly always counts. A wire that
      // doesn't fork leads only to the next tail, or to the exit.
      if wire == entrance or forward.successors(wire).size == 1 { continue }

      // A vertical block also leads backward, but no path returns to a wire that it has passed.
      // allow(slow-guard): The loop is over one starting wire.
      is_beyond =
        forward.reached_along([wire], (_, to) => to != exit and not dominators.dominates(to, wire))
      if ends.any(other => other != ends[branch] and is_beyond[other]) {
        fail mistake.at(group.branches[branch].place, :tied_branches)
      }
    }

    if tails.count(tail => tail.wire == entrance) > 1 {
      fail mistake.at(group.top, :joined_branches)
    }
  }
}

// The branches' ends come first. `into_brackets` leads back from each group's exit to the ends of
// its branches, and isn't followed from the `limits`, where it would leave the branch.
fn tails_of(ends: [Wire], limits: [Wire], into_brackets: Graph) -> Set<Tail> {
  graph.reachable(
    List.filled_by(ends.size, branch => Tail { branch, wire: ends[branch] }),
    tail => {
      if limits.has(tail.wire) { return [] }
      into_brackets.successors(tail.wire).map(wire => Tail { ..tail, wire })
    },
  )
}
