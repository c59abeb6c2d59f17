import ./helpers { network_of }
import ./network { Group }

fn cuts_of(examined: Network) -> List<List<Component>> {
  Survey(examined).cuts.map(cut => component_set.members(cut))
}

test "each block in series is fatal alone, and parallel ones only together" {
  expect cuts_of(network_of(3, [(0, 0, 2), (1, 2, 1), (2, 2, 1)])) == [[0], [1, 2]]
}

test "a component on both branches is a single point of failure" {
  expect cuts_of(network_of(3, [(0, 0, 2), (1, 2, 1), (0, 0, 3), (2, 3, 1)])) == [[0], [1, 2]]
}

test "a bridge has two double and two triple failures" {
  expect cuts_of(network_of(5, [(0, 0, 2), (1, 2, 1), (2, 0, 3), (3, 3, 1), (4, 2, 3), (4, 3, 2)]))
    == [[0, 2], [1, 3], [1, 2, 4], [0, 3, 4]]
}

test "any two failures stop a two-out-of-three group, or any one while a third is switched off" {
  group = Group { needed: 2, branches: [2, 3, 4], to: 1 }
  whole = network_of(3, [(0, 0, 2), (1, 0, 3), (2, 0, 4)], [group])
  expect cuts_of(whole) == [[0, 1], [0, 2], [1, 2]]
  expect cuts_of(Network { ..whole, switched_off: component_set.of([1]) }) == [[0], [2]]
}
