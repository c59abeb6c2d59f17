// Turns a grid and its needs into a network of named components.
import graph { Graph }
import ./brackets
import ./failures { Component, Failures }
import ./grid { DrawnBlock, Grid }
import ./mistake { Place }
import ./names
import ./need_line { Mention, NeedLine }
import ./needs { Need, Reliance }
import ./network { Block, Group, Network, Search, right_rail }
import ./roster { Equipment, Roster, has_no_namesakes }
import ./wiring { Passage, Terminal, Wiring }

// `equipment` is indexed by the network's components, and `drawn_as` by its blocks.
pub type Diagram {
  pub readonly equipment: List<Equipment>,
  pub readonly network: Network,
  pub readonly drawn_as: ProofOnly<List<DrawnBlock>>,
}
  claim @equipment.size == @network.component_count
  claim has_no_namesakes(@equipment)
  claim have_own_names(@network.blocks, @drawn_as, @equipment)
  claim every one in @drawn_as {
    every other in @drawn_as { not names.are_too_close(one.name, other.name) }
  }
  claim @network.switched_off == failures.nothing
  // Otherwise the only fatal combination would be the empty one, which no report could list.
  claim @network.has_path(failures.nothing)

// Each block belongs to the component that has the name it was drawn with.
pub spec fn have_own_names(
  blocks: [Block],
  drawn_as: [DrawnBlock],
  equipment: [Equipment],
) -> Bool {
  drawn_as.size == blocks.size and every at, block in blocks {
    block.component < equipment.size
      and names.are_same(equipment[block.component].name, drawn_as[at].name)
  }
}

// Two blocks are one component, and so fail together, just when their names match.
pub proof fn namesakes_fail_together(diagram: Diagram, one: Size, other: Size) {
  spec blocks = diagram.network.blocks

  require one < diagram.network.blocks.size, other < diagram.network.blocks.size

  claim (blocks[one].component == blocks[other].component)
    == names.are_same(diagram.drawn_as[one].name, diagram.drawn_as[other].name)
}

// Each name has a component, and the set has just those.
spec fn are_named_by(named: Failures, equipment: [Equipment], mentions: [Mention]) -> Bool {
  (every mention in mentions {
    any component in 0..equipment.size { names.are_same(equipment[component].name, mention.name) }
  })
    and every component in 0..failures.max_components {
      failures.has(named, component)
        == (component < equipment.size
          and any mention in mentions { names.are_same(equipment[component].name, mention.name) })
    }
}

spec fn is_stated_by(need: Need, equipment: [Equipment], line: NeedLine) -> Bool {
  need.kind == line.kind
    and are_named_by(need.dependents, equipment, line.dependents)
    and are_named_by(need.suppliers, equipment, line.suppliers)
}

// Every line is one of the needs, and there are no others.
pub spec fn are_stated_by(stated: [Need], equipment: [Equipment], lines: [NeedLine]) -> Bool {
  (every line in lines {
    any need in stated { is_stated_by(need, equipment, line) }
  })
    and every need in stated {
      any line in lines { is_stated_by(need, equipment, line) }
    }
}

pub fn Diagram.trace(drawn: Grid, lines: [NeedLine] = []) -> Diagram {
  // Every block that's drawn is in the network, and no other is.
  claim if succeeds {
    every block in drawn.blocks { result.drawn_as.has(block) }
  }

  claim if succeeds {
    every block in result.drawn_as { drawn.blocks.has(block) }
  }

  claim if succeeds { are_stated_by(result.network.needs, result.equipment, lines) }

  // No name in a need is too close to a drawn one, or to another in a need.
  claim if succeeds {
    every mention in need_line.mentions(lines) {
      (every block in drawn.blocks { not names.are_too_close(mention.name, block.name) })
        and every other in need_line.mentions(lines) {
          not names.are_too_close(mention.name, other.name)
        }
    }
  }

  bare_wires = Wiring.trace(drawn)
  var wires = bare_wires.through_brackets(drawn), named = Roster()
  var blocks = List<Block>(), passages = List<Passage>()
  var drawn_as: ProofOnly<List<DrawnBlock>> = proof_only([])
  for at, block in drawn.blocks {
    invariant have_own_names(blocks, drawn_as, named.equipment)

    component = named.add_block(block)
    for way, (way_in, way_out) in ways_through(drawn, block) {
      invariant every done in drawn_as { named.knows(done.name) }
      invariant every done in drawn.blocks[..at] { drawn_as.has(done) }
      invariant way == 0 or drawn_as.has(block)

      (from, to) = (wires.wire_at(way_in), wires.wire_at(way_out))
      blocks.push(Block { component, from, to })
      drawn_as = proof_only(drawn_as + [block])
      passages.push(Passage { place: block.start, from: way_in, to: way_out })
    }
  }

  drawn_groups = brackets.find_groups(drawn)
  var groups = List<Group>()
  for drawn_group in drawn_groups {
    groups.push(drawn_group.trace(edit wires))
    passages.append(drawn_group.ways_out())
  }

  if blocks.is_empty() { fail mistake.overall(:no_drawing) }

  named.add_needed(lines)
  equipment = named.equipment
  traced = Network {
    component_count: equipment.size,
    wire_count: wires.wire_count(),
    blocks,
    groups,
    needs: resolve(equipment, lines),
  }

  forward = wires.graph_of(passages)
  search = Search(traced)
  check_all_are_used(search, passages, edit wires, forward)
  brackets.check_feeds_are_outside(drawn_groups, passages, bare_wires)
  brackets.check_branches_are_apart(drawn_groups, edit wires, forward)
  if search.works(failures.everything(traced.component_count)) {
    fail mistake.overall(:cannot_fail)
  }

  Diagram { equipment, network: traced, drawn_as }
}

// A repeat is left out, since each need is tried for every set of failures.
fn resolve(equipment: [Equipment], lines: [NeedLine]) -> List<Need> {
  proved require has_no_namesakes(equipment)
  claim if succeeds { are_stated_by(result, equipment, lines) }

  var resolved = Set<Need>(), reliance = Reliance()
  for at, line in lines {
    invariant are_stated_by(resolved.keys(), equipment, lines[..at])

    need = Need {
      dependents: named_by(equipment, line.dependents),
      kind: line.kind,
      suppliers: named_by(equipment, line.suppliers),
    }

    behind = reliance.behind(need.suppliers)
    for dependent in line.dependents {
      if failures.has(behind, component_of(equipment, dependent)) {
        fail mistake.at(dependent.start, :needs_itself(dependent.name))
      }
    }

    reliance.add(need)
    resolved.add(need)
  }

  resolved.keys()
}

fn named_by(equipment: [Equipment], mentions: [Mention]) -> Failures {
  proved require has_no_namesakes(equipment)
  claim are_named_by(result, equipment, mentions)

  var named = failures.nothing
  for mention in mentions {
    named = failures.adding(named, component_of(equipment, mention))
  }

  named
}

fn component_of(equipment: [Equipment], mention: Mention) -> Component {
  roster.find(equipment, mention.name) else panic("every name in a need was recognized")
}

// A block in a horizontal wire leads to the right. One in a vertical wire leads both ways.
fn ways_through(drawn: Grid, block: DrawnBlock) -> List<(Terminal, Terminal)> {
  claim if succeeds { result.size > 0 }

  places =
    List.filled_by(block.width, at => Place { ..block.start, column: block.start.column + at })
  outline = [Terminal { place: block.start, side: :left }]
    + places.map(place => Terminal { place, side: :above })
    + places.map(place => Terminal { place, side: :below })
    + [Terminal { place: places[block.width - 1], side: :right }]

  match outline.filter(terminal => drawn.connects(terminal.place, terminal.side)) {
    [one, other] if one.side == :left and other.side == :right => [(one, other)]
    [one, other] if one.side == :above and other.side == :below => [(one, other), (other, one)]
    else => fail mistake.at(block.start, :badly_wired_block)
  }
}

// What no path can use was surely meant to be wired some other way.
fn check_all_are_used(search: Search, passages: [Passage], edit wires: Wiring, forward: Graph) {
  claim if succeeds { search.network.has_path(failures.nothing) }

  is_live = search.live_wires(failures.nothing)

  // allow(slow-guard): The loop is over one starting wire.
  leads_on = forward.reversed().reached([right_rail])
  for passage in passages {
    (from, to) = (wires.wire_at(passage.from), wires.wire_at(passage.to))
    if not is_live[from] or not leads_on[to] { fail mistake.at(passage.place, :not_on_a_path) }
  }

  if not is_live[right_rail] { panic("a live passage leads to the right rail") }
}
