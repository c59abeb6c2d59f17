// Turns a grid and its needs into a network of named components.
import graph { Graph }
import ./brackets
import ./failures
import ./grid { DrawnBlock, Grid }
import ./mistake { Place }
import ./names
import ./need_line { NeedLine }
import ./network { Block, Group, Network, Search, right_rail }
import ./resolution
import ./roster { Equipment, Roster, has_no_namesakes }
import ./wiring { Passage, Terminal, Wiring }

// `equipment` is indexed by the network's components, and `drawn_as` by its blocks.
pub type Diagram {
  pub readonly equipment: List<Equipment>,
  pub readonly network: Network,
  pub readonly drawn_as: ProofOnly<List<DrawnBlock>>,
}
  claim @equipment.size == @network.component_count
  claim has_no_namesakes(@equipment)
  claim have_own_names(@network.blocks, @drawn_as, @equipment)
  claim every one in @drawn_as {
    every other in @drawn_as { not names.are_too_close(one.name, other.name) }
  }
  claim @network.switched_off == failures.nothing
  // Otherwise the only fatal combination would be the empty one, which no report could list.
  claim @network.has_path(failures.nothing)

// Each block belongs to the component that has the name it was drawn with.
pub spec fn have_own_names(
  blocks: [Block],
  drawn_as: [DrawnBlock],
  equipment: [Equipment],
) -> Bool {
  drawn_as.size == blocks.size and every at, block in blocks {
    block.component < equipment.size
      and names.are_same(equipment[block.component].name, drawn_as[at].name)
  }
}

// Two blocks are one component, and so fail together, just when their names match.
pub proof fn namesakes_fail_together(diagram: Diagram, one: Size, other: Size) {
  spec blocks = diagram.network.blocks

  require one < diagram.network.blocks.size, other < diagram.network.blocks.size

  claim (blocks[one].component == blocks[other].component)
    == names.are_same(diagram.drawn_as[one].name, diagram.drawn_as[other].name)
}

pub fn Diagram.trace(drawn: Grid, lines: [NeedLine] = []) -> Diagram {
  // Every block that's drawn is in the network, and no other is.
  claim if succeeds {
    every block in drawn.blocks { result.drawn_as.has(block) }
  }

  claim if succeeds {
    every block in result.drawn_as { drawn.blocks.has(block) }
  }

  claim if succeeds {
    resolution.are_stated_by(result.network.needs, result.equipment, lines)
  }

  // No name in a need is too close to a drawn one, or to another in a need.
  claim if succeeds {
    every mention in need_line.mentions(lines) {
      (every block in drawn.blocks { not names.are_too_close(mention.name, block.name) })
        and every other in need_line.mentions(lines) {
          not names.are_too_close(mention.name, other.name)
        }
    }
  }

  bare_wires = Wiring.trace(drawn)
  var wires = bare_wires.through_brackets(drawn), named = Roster()
  var blocks = List<Block>(), passages = List<Passage>()
  var drawn_as: ProofOnly<List<DrawnBlock>> = proof_only([])
  for at, block in drawn.blocks {
    invariant have_own_names(blocks, drawn_as, named.equipment)

    component = named.add_block(block)
    for way, (way_in, way_out) in ways_through(drawn, block) {
      invariant every done in drawn_as { named.knows(done.name) }
      invariant every done in drawn.blocks[..at] { drawn_as.has(done) }
      invariant way == 0 or drawn_as.has(block)

      (from, to) = (wires.wire_at(way_in), wires.wire_at(way_out))
      blocks.push(Block { component, from, to })
      drawn_as = proof_only(drawn_as + [block])
      passages.push(Passage { place: block.start, from: way_in, to: way_out })
    }
  }

  drawn_groups = brackets.find_groups(drawn)
  var groups = List<Group>()
  for drawn_group in drawn_groups {
    groups.push(drawn_group.trace(edit wires))
    passages.append(drawn_group.ways_out())
  }

  if blocks.is_empty() { fail mistake.overall(:no_drawing) }

  named.add_needed(lines)
  equipment = named.equipment
  traced = Network {
    component_count: equipment.size,
    wire_count: wires.wire_count(),
    blocks,
    groups,
    needs: resolution.resolve(equipment, lines),
  }

  forward = wires.graph_of(passages)
  search = Search(traced)
  check_all_are_used(search, passages, edit wires, forward)
  brackets.check_feeds_are_outside(drawn_groups, passages, bare_wires)
  brackets.check_branches_are_apart(drawn_groups, edit wires, forward)
  if search.works(failures.everything(traced.component_count)) {
    fail mistake.overall(:cannot_fail)
  }

  Diagram { equipment, network: traced, drawn_as }
}

// A block in a horizontal wire leads to the right. One in a vertical wire leads both ways.
fn ways_through(drawn: Grid, block: DrawnBlock) -> List<(Terminal, Terminal)> {
  claim if succeeds { result.size > 0 }

  places =
    List.filled_by(block.width, at => Place { ..block.start, column: block.start.column + at })
  outline = [Terminal { place: block.start, side: :left }]
    + places.map(place => Terminal { place, side: :above })
    + places.map(place => Terminal { place, side: :below })
    + [Terminal { place: places[block.width - 1], side: :right }]

  match outline.filter(terminal => drawn.connects(terminal.place, terminal.side)) {
    [one, other] if one.side == :left and other.side == :right => [(one, other)]
    [one, other] if one.side == :above and other.side == :below => [(one, other), (other, one)]
    else => fail mistake.at(block.start, :badly_wired_block)
  }
}

// What no path can use was surely meant to be wired some other way.
fn check_all_are_used(search: Search, passages: [Passage], edit wires: Wiring, forward: Graph) {
  claim if succeeds { search.network.has_path(failures.nothing) }

  is_live = search.live_wires(failures.nothing)

  // allow(slow-guard): The loop is over one starting wire.
  leads_on = forward.reversed().reached([right_rail])
  for passage in passages {
    (from, to) = (wires.wire_at(passage.from), wires.wire_at(passage.to))
    if not is_live[from] or not leads_on[to] { fail mistake.at(passage.place, :not_on_a_path) }
  }

  if not is_live[right_rail] { panic("a live passage leads to the right rail") }
}
