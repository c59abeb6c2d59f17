import ./network { Block, Group }

// Each block is its component, the wire that it leads from and the wire that it leads to.
fn cuts_of(
  count: failures.ComponentCount,
  blocks: [(Component, Size, Size)],
) -> List<List<Component>> {
  diagram = Network {
    component_count: count,
    wire_count: 4,
    blocks: blocks.map(((component, from, to)) => Block { component, from, to }),
    groups: [],
  }

  Survey(diagram).cuts.map(cut => failures.members(cut))
}

test "each block in series is fatal alone, and parallel ones only together" {
  expect cuts_of(3, [(0, 0, 2), (1, 2, 1), (2, 2, 1)]) == [[0], [1, 2]]
}

test "a component on both branches is a single point of failure" {
  expect cuts_of(3, [(0, 0, 2), (1, 2, 1), (0, 0, 3), (2, 3, 1)]) == [[0], [1, 2]]
}

test "a bridge has two double and two triple failures" {
  expect cuts_of(5, [(0, 0, 2), (1, 2, 1), (2, 0, 3), (3, 3, 1), (4, 2, 3), (4, 3, 2)])
    == [[0, 2], [1, 3], [1, 2, 4], [0, 3, 4]]
}

test "any two failures stop a two-out-of-three group, or any one while a third is switched off" {
  diagram = Network {
    component_count: 3,
    wire_count: 5,
    blocks: List.filled_by(3, at => Block { component: at, from: 0, to: at + 2 }),
    groups: [Group { needed: 2, branches: [2, 3, 4], to: 1 }],
  }

  expect Survey(diagram).cuts.map(cut => failures.members(cut)) == [[0, 1], [0, 2], [1, 2]]

  serviced = Network { ..diagram, switched_off: failures.of([1]) }
  expect Survey(serviced).cuts.map(cut => failures.members(cut)) == [[0], [2]]
}
