// Refuses a group in which one path would count as two branches. There are three ways to draw one:
//
//   Joined ends       A tie                 Two branches with no block
//   {-[A]-+-}2/2      {-[A]-+-----}2/2      {-{-[A]-}1/2-}2/2
//   {-[B]-+-}         {     +-[B]-}         { {-----}    }
//                                           {------------}
//
// Joined ends are reported with the other mistakes in the brackets. The other two need the paths
// through the whole drawing, so they have a later check.
import graph { Dominators, Graph }
import ./brackets { DrawnGroup }
import ./mistake
import ./network { Wire, left_rail }
import ./wiring { Wiring }

// A group's wires. `ends` has the one on which each branch reaches the closing bracket.
data Frame { entrance: Wire, ends: List<Wire>, exit: Wire }

// A wire that leads to the end of a branch with no block between, though it may pass through the
// closing brackets of other groups. A path that gets here can count for that branch.
data Tail { branch: Size, wire: Wire }

pub fn check_ends(groups: [DrawnGroup], edit wires: Wiring) {
  for group in groups {
    if frame_of(group, edit wires).has_joined_ends() {
      fail mistake.at(group.top, :joined_branches)
    }
  }
}

// `forward` leads from wire to wire, through every block and group.
pub fn check_paths(groups: [DrawnGroup], edit wires: Wiring, forward: Graph) {
  dominators = forward.dominators(left_rail)
  into_brackets = wires.graph_of(groups.flat_map(group => group.ways_out())).reversed()
  for group in groups {
    // A lone branch can't count twice, and finding its tails would search each group nested in it.
    if group.branches.size == 1 { continue }

    frame = frame_of(group, edit wires)
    tails = frame.tails(into_brackets)
    if tails.first_where(tail => frame.is_tied_at(tail, forward, dominators)) is some(tail) {
      fail mistake.at(group.branches[tail.branch].place, :tied_branches)
    }

    if frame.count_blockless(tails) > 1 { fail mistake.at(group.top, :joined_branches) }
  }
}

fn frame_of(group: DrawnGroup, edit wires: Wiring) -> Frame {
  ends = group.branches.map(terminal => wires.wire_at(terminal))
  Frame { entrance: wires.wire_at(group.entrance), ends, exit: wires.wire_at(group.exit) }
}

fn Frame.has_joined_ends(self) -> Bool { Set.of(@ends).size < @ends.size }

// Whether a path can go on from the tail to the end of another branch.
fn Frame.is_tied_at(self, tail: Tail, forward: Graph, dominators: Dominators) -> Bool {
  // The entrance is meant to lead to every branch, so it's left to `count_blockless`.
  if tail.wire == @entrance { return false }

  // A wire that doesn't fork leads only to the next tail, or to the exit.
  if forward.successors(tail.wire).size == 1 { return false }

  // A vertical block also leads backward, but no path returns to a wire that it has passed.
  // allow(slow-guard): The loop is over one starting wire.
  is_beyond = forward.reached_along([tail.wire], (_, to) => {
    to != @exit and not dominators.dominates(to, tail.wire)
  })

  @ends.any(other => other != @ends[tail.branch] and is_beyond[other])
}

// How many branches the group's feed gets through without passing a block. Those are the ones that
// have the entrance as a tail. The feed is one path, so it may count for only one of them.
fn Frame.count_blockless(self, tails: [Tail]) -> Int { tails.count(tail => tail.wire == @entrance) }

// Lists each once, with the branches' ends first. `into_brackets` leads back from each group's exit
// to the ends of its branches. At this group's entrance or exit, it would leave the branch.
fn Frame.tails(self, into_brackets: Graph) -> List<Tail> {
  at_ends = List.filled_by(@ends.size, branch => Tail { branch, wire: @ends[branch] })
  graph
    .reachable(at_ends, tail => {
      if tail.wire == @entrance or tail.wire == @exit { return [] }
      into_brackets.successors(tail.wire).map(wire => Tail { ..tail, wire })
    })
    .keys()
}
