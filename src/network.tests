import random

fn block(component: Component, from: Wire, to: Wire) -> Block { Block { component, from, to } }

test "a bridge works by any of its four paths" (a: Bool, b: Bool, c: Bool, d: Bool, tie: Bool) {
  // The tie leads both ways, so one pass over the blocks isn't enough in any order.
  blocks: List<Block> = [
    block(1, 2, 1),
    block(3, 3, 1),
    block(4, 2, 3),
    block(4, 3, 2),
    block(0, 0, 2),
    block(2, 0, 3),
  ]
  bridge = Network { component_count: 5, wire_count: 4, blocks, groups: [] }

  var failed = component_set.nothing
  for component, works in [a, b, c, d, tie] {
    if not works { failed = component_set.adding(failed, component) }
  }

  expect Search(bridge).works(failed) == (a and b or c and d or a and tie and d or c and tie and b)
}

test "a group needs two branches, and a repeated component takes both of its own" {
  network = Network {
    component_count: 2,
    wire_count: 5,
    blocks: [block(0, 0, 2), block(0, 0, 3), block(1, 0, 4)],
    groups: [Group { needed: 2, branches: [2, 3, 4], to: right_rail }],
  }

  expect Search(network).works(component_set.nothing)
  expect Search(network).works(component_set.of([1]))
  expect not Search(network).works(component_set.of([0]))
}

test "a loop doesn't keep itself live" {
  blocks: List<Block> = [block(0, 0, 2), block(1, 2, 3), block(1, 3, 2), block(1, 3, 1)]
  network = Network { component_count: 2, wire_count: 4, blocks, groups: [] }
  expect Search(network).works(component_set.nothing)
  expect not Search(network).works(component_set.of([0]))
}

test "a supplier takes down all of its dependent's blocks, though it has none itself" {
  network = Network {
    component_count: 3,
    wire_count: 2,
    blocks: [block(0, 0, 1), block(1, 0, 1), block(0, 0, 1)],
    groups: [],
    needs: [
      Need { dependents: component_set.of([0]), kind: :all, suppliers: component_set.of([2]) },
    ],
  }

  expect Search(network).works(component_set.of([2]))
  expect Search(network).works(component_set.of([0, 2]))
  expect not Search(network).works(component_set.of([1, 2]))
}

test "a switched-off component is out though it hasn't failed, and so is what needs it" {
  network = Network {
    component_count: 3,
    wire_count: 2,
    blocks: [block(0, 0, 1), block(1, 0, 1), block(0, 0, 1)],
    groups: [],
    needs: [
      Need { dependents: component_set.of([0]), kind: :all, suppliers: component_set.of([2]) },
    ],
    switched_off: component_set.of([each(0, 2)]),
  }

  expect Search(network).works(component_set.nothing)
  expect Search(network).works(component_set.of([0, 2]))
  expect not Search(network).works(component_set.of([1]))
}

test "one pass follows any path without a loop, however its parts are listed" (seed: u64) {
  var rng = random.new(seed), wires = List.filled_by(30, at => Size(at + 2))
  rng.shuffle(edit wires)
  wires = [left_rail] + wires + [right_rail]

  // Each wire is fed by some that come before it.
  var blocks = List<Block>(), groups = List<Group>()
  for at in 1..wires.size {
    sources = List.filled_by(1 + rng.below(3), _ => wires[rng.below(at)])
    if rng.below(2) == 0 {
      groups.push(Group { needed: 1 + rng.below(sources.size), branches: sources, to: wires[at] })
    } else {
      blocks.extend(sources.map(from => block(0, from, wires[at])))
    }
  }

  rng.shuffle(edit blocks)
  rng.shuffle(edit groups)
  links = Search(Network { component_count: 1, wire_count: wires.size, blocks, groups }).links
  for at, link in links {
    expect links[at..].all(later => not link.sources().has(later.to()))
  }
}
