fn block(component: Component, from: Wire, to: Wire) -> Block { Block { component, from, to } }

test "a bridge works by any of its four paths" (a: Bool, b: Bool, c: Bool, d: Bool, tie: Bool) {
  // The blocks are listed against the flow, so one pass over them isn't enough.
  blocks: List<Block> = [
    block(1, 2, 1),
    block(3, 3, 1),
    block(4, 2, 3),
    block(4, 3, 2),
    block(0, 0, 2),
    block(2, 0, 3),
  ]
  bridge = Network { component_count: 5, wire_count: 4, blocks, groups: [] }

  var failed = failures.nothing
  for component, works in [a, b, c, d, tie] {
    if not works { failed = failures.adding(failed, component) }
  }

  expect bridge.works(failed) == (a and b or c and d or a and tie and d or c and tie and b)
}

test "a group needs two branches, and a repeated component takes both of its own" {
  network = Network {
    component_count: 2,
    wire_count: 5,
    blocks: [block(0, 0, 2), block(0, 0, 3), block(1, 0, 4)],
    groups: [Group { needed: 2, branches: [2, 3, 4], to: right_rail }],
  }

  expect network.works(failures.nothing)
  expect network.works(failures.of([1]))
  expect not network.works(failures.of([0]))
}

test "a loop doesn't keep itself live" {
  blocks: List<Block> = [block(0, 0, 2), block(1, 2, 3), block(1, 3, 2), block(1, 3, 1)]
  network = Network { component_count: 2, wire_count: 4, blocks, groups: [] }
  expect network.works(failures.nothing)
  expect not network.works(failures.of([0]))
}

test "a supplier takes down all of its dependent's blocks, though it has none itself" {
  network = Network {
    component_count: 3,
    wire_count: 2,
    blocks: [block(0, 0, 1), block(1, 0, 1), block(0, 0, 1)],
    groups: [],
    needs: [Need { dependents: failures.of([0]), kind: :all, suppliers: failures.of([2]) }],
  }

  expect network.works(failures.of([2]))
  expect network.works(failures.of([0, 2]))
  expect not network.works(failures.of([1, 2]))
}

test "a switched-off component is out though it hasn't failed, and so is what needs it" {
  network = Network {
    component_count: 3,
    wire_count: 2,
    blocks: [block(0, 0, 1), block(1, 0, 1), block(0, 0, 1)],
    groups: [],
    needs: [Need { dependents: failures.of([0]), kind: :all, suppliers: failures.of([2]) }],
    switched_off: failures.of([each(0, 2)]),
  }

  expect network.works(failures.nothing)
  expect network.works(failures.of([0, 2]))
  expect not network.works(failures.of([1]))
}
