// Turns a grid and its needs into a network of named components. The roster knows the names, the
// circuit the wires, and resolution the needs.
import ./circuit { Circuit }
import ./component_set
import ./grid { DrawnBlock, Grid }
import ./mistake
import ./names
import ./need_line { NeedLine }
import ./network { Block, Network }
import ./resolution
import ./roster { Equipment, Roster, has_no_namesakes }

// `equipment` is indexed by the network's components, and `drawn_as` by its blocks.
pub type Diagram {
  pub readonly equipment: List<Equipment>,
  pub readonly network: Network,
  pub readonly drawn_as: ProofOnly<List<DrawnBlock>>,
}
  claim @equipment.size == @network.component_count
  claim has_no_namesakes(@equipment)
  claim have_own_names(@network.blocks, @drawn_as, @equipment)
  claim every one in @drawn_as {
    every other in @drawn_as { not names.are_too_close(one.name, other.name) }
  }
  claim @network.switched_off == component_set.nothing
  // Otherwise the only fatal combination would be the empty one, which no report could list.
  claim @network.has_path(component_set.nothing)

// Each block belongs to the component that has the name it was drawn with.
pub spec fn have_own_names(
  blocks: [Block],
  drawn_as: [DrawnBlock],
  equipment: [Equipment],
) -> Bool {
  drawn_as.size == blocks.size and every at, block in blocks {
    block.component < equipment.size
      and names.are_same(equipment[block.component].name, drawn_as[at].name)
  }
}

// Two blocks are one component, and so fail together, just when their names match.
pub proof fn namesakes_fail_together(diagram: Diagram, one: Size, other: Size) {
  spec blocks = diagram.network.blocks

  require one < diagram.network.blocks.size, other < diagram.network.blocks.size

  claim (blocks[one].component == blocks[other].component)
    == names.are_same(diagram.drawn_as[one].name, diagram.drawn_as[other].name)
}

pub fn Diagram.trace(drawn: Grid, lines: [NeedLine]) -> Diagram {
  // Every block that's drawn is in the network, and no other is.
  claim if succeeds {
    every block in drawn.blocks { result.drawn_as.has(block) }
  }

  claim if succeeds {
    every block in result.drawn_as { drawn.blocks.has(block) }
  }

  claim if succeeds {
    resolution.are_stated_by(result.network.needs, result.equipment, lines)
  }

  // No name in a need is too close to a drawn one, or to another in a need.
  claim if succeeds {
    every mention in need_line.mentions(lines) {
      (every block in drawn.blocks { not names.are_too_close(mention.name, block.name) })
        and every other in need_line.mentions(lines) {
          not names.are_too_close(mention.name, other.name)
        }
    }
  }

  // Only the first mistake is reported, so these steps keep their order, and a block's name and
  // wires are both checked before the next block's.
  var traced = Circuit(drawn), named = Roster()
  for at, block in drawn.blocks {
    invariant have_own_names(traced.blocks, traced.drawn_as, named.equipment)
    invariant every done in drawn.blocks[..at] {
      traced.drawn_as.has(done) and named.knows(done.name)
    }

    component = named.add_block(block)
    traced.add_block(drawn, block, component)
  }

  traced.add_groups(drawn)
  if drawn.blocks.is_empty() { fail mistake.overall(:no_drawing) }

  named.add_needed(lines)
  needs = resolution.resolve(named.equipment, lines)
  drawn_as = traced.drawn_as
  network = traced.finish(named.equipment.size, needs)
  Diagram { equipment: named.equipment, network, drawn_as }
}
