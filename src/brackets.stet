// Groups, which are drawn between two tall brackets:
//
//      {--[A]--}
//   ---{--[B]--}2/3---
//      {--[C]--}
import ./grid { Grid, Quorum, Side }
import ./mistake { Place }
import ./network { Group }
import ./wiring { Terminal, Wiring }

// The spec's meaning for brackets that don't say otherwise.
const two_of_three = Quorum { needed: 2, total: 3 }

// The terminals are those of the closing bracket, and `top` is its first place.
pub data DrawnGroup { top: Place, needed: Size, branches: List<Terminal>, exit: Terminal }

pub fn find_groups(drawn: Grid) -> List<DrawnGroup> {
  // The cells come in reading order, so the brackets that begin on one line come from the left.
  var unclosed = List<List<Place>>(), groups = List<DrawnGroup>()
  for place, cell in drawn.cells {
    bracket = drawn.bracket_at(place) else continue
    if cell == :opening {
      unclosed.push(bracket)
      continue
    }

    opening = unclosed.pop() else fail mistake.at(place, :unmatched_bracket)
    if opening[0].line != place.line or opening.size != bracket.size {
      fail mistake.at(opening[0], :unmatched_bracket)
    }

    groups.push(read_group(drawn, bracket))
  }

  if unclosed.first() is some(opening) { fail mistake.at(opening[0], :unmatched_bracket) }
  groups
}

fn read_group(drawn: Grid, closing: [Place]) -> DrawnGroup {
  top = closing[0]
  [exit] = terminals_on(drawn, closing, :right) else fail mistake.at(top, :bad_exit)
  branches = terminals_on(drawn, closing, :left)
  quorum = drawn.quorums.get(exit.place) else two_of_three
  if branches.size != quorum.total {
    fail mistake.at(top, :wrong_branch_count(quorum.total, branches.size))
  }

  DrawnGroup { top, needed: quorum.needed, branches, exit }
}

fn terminals_on(drawn: Grid, bracket: [Place], side: Side) -> List<Terminal> {
  bracket.filter(place => drawn.connects(place, side)).map(place => Terminal { place, side })
}

pub fn DrawnGroup.trace(self, edit wires: Wiring) -> Group {
  branches = @branches.map(terminal => wires.wire_at(terminal))
  if Set.of(branches).size < branches.size { fail mistake.at(@top, :joined_branches) }
  Group { needed: @needed, branches, to: wires.wire_at(@exit) }
}
