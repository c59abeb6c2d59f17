// Turns a drawing's wires into a network's blocks and groups, and checks the paths through them.
import graph { Graph }
import ./brackets { DrawnGroup }
import ./component_set { Component, ComponentCount }
import ./double_count
import ./grid { DrawnBlock, Grid }
import ./mistake { Place }
import ./needs { Need }
import ./network { Block, Group, Network, Search, right_rail }
import ./wiring { Passage, SplitWiring, Terminal, Wiring }

// What has been traced so far. A drawn block has one of the `blocks` for each way that it leads.
pub type Circuit {
  pub readonly blocks: List<Block> = [],
  pub readonly drawn_as: ProofOnly<List<DrawnBlock>> = proof_only([]),  // indexed as `blocks` is
  groups: List<Group> = [],
  drawn_groups: List<DrawnGroup> = [],
  passages: List<Passage> = [],  // through the blocks, and then through the closing brackets
  wires: Wiring,
  split_wires: SplitWiring,
}
  claim @drawn_as.size == @blocks.size

// Has only the wires at first.
pub fn Circuit.new(drawn: Grid) -> Circuit {
  split_wires = SplitWiring.trace(drawn)
  Circuit { wires: split_wires.through_brackets(drawn), split_wires }
}

pub fn Circuit.add_block(edit self, drawn: Grid, block: DrawnBlock, component: Component) {
  claim if succeeds {
    @blocks.size > (old @blocks).size and every at, traced in @blocks {
      if at < (old @blocks).size {
        traced == (old @blocks)[at] and @drawn_as[at] == (old @drawn_as)[at]
      } else {
        traced.component == component and @drawn_as[at] == block
      }
    }
  }

  for (way_in, way_out) in ways_through(drawn, block) {
    (from, to) = (@wires.wire_at(way_in), @wires.wire_at(way_out))
    @blocks.push(Block { component, from, to })
    @drawn_as = proof_only(@drawn_as + [block])
    @passages.push(Passage { place: block.start, from: way_in, to: way_out })
  }
}

// A block in a horizontal wire leads to the right. One in a vertical wire leads both ways.
fn ways_through(drawn: Grid, block: DrawnBlock) -> List<(Terminal, Terminal)> {
  claim if succeeds { result.size > 0 }

  places =
    List.filled_by(block.width, at => Place { ..block.start, column: block.start.column + at })
  outline = [Terminal { place: block.start, side: :left }]
    + places.map(place => Terminal { place, side: :above })
    + places.map(place => Terminal { place, side: :below })
    + [Terminal { place: places[block.width - 1], side: :right }]

  match outline.filter(terminal => drawn.connects(terminal.place, terminal.side)) {
    [one, other] if one.side == :left and other.side == :right => [(one, other)]
    [one, other] if one.side == :above and other.side == :below => [(one, other), (other, one)]
    else => fail mistake.at(block.start, :badly_wired_block)
  }
}

pub fn Circuit.add_groups(edit self, drawn: Grid) {
  @drawn_groups = brackets.find_groups(drawn)
  for group in @drawn_groups {
    @groups.push(group.trace(edit @wires))
    @passages.append(group.ways_out())
  }

  double_count.check_ends(@drawn_groups, edit @wires)
}

// Returns the network, or else refuses the drawing for where its paths lead.
pub fn Circuit.finish(
  take self,
  component_count: ComponentCount,
  take needs: List<Need>,
) -> Network {
  claim if succeeds {
    result.blocks == old @blocks
      and result.component_count == component_count
      and result.needs == old needs
      and result.switched_off == component_set.nothing
      and result.has_path(component_set.nothing)
  }

  // allow(slow-guard): The blocks and groups are checked once in a run.
  traced = Network {
    component_count,
    wire_count: @wires.wire_count(),
    blocks: @blocks,
    groups: @groups,
    needs,
  }

  forward = @wires.graph_of(@passages)
  search = Search(traced)
  check_all_are_used(search, @passages, edit @wires, forward)
  brackets.check_feeds_are_outside(@drawn_groups, @passages, take @split_wires)
  double_count.check_paths(@drawn_groups, edit @wires, forward)
  if search.works(component_set.everything(component_count)) { fail mistake.overall(:cannot_fail) }

  traced
}

// What no path can use was surely meant to be wired some other way.
fn check_all_are_used(search: Search, passages: [Passage], edit wires: Wiring, forward: Graph) {
  claim if succeeds { search.network.has_path(component_set.nothing) }

  is_live = search.live_wires(component_set.nothing)

  // allow(slow-guard): The loop is over one starting wire.
  leads_on = forward.reversed().reached([right_rail])
  for passage in passages {
    (from, to) = (wires.wire_at(passage.from), wires.wire_at(passage.to))
    if not is_live[from] or not leads_on[to] { fail mistake.at(passage.place, :not_on_a_path) }
  }

  if not is_live[right_rail] { panic("a live passage leads to the right rail") }
}
