import ./helpers { network_of }
import ./network { Group, Wire }

fn outage(blocks: [(Component, Wire, Wire)], groups: [Group], chances: [Str]) -> Text {
  examined = Survey(network_of(chances.size, blocks, groups))
  outage_chance(examined, chances.map(text => Chance.read(text) else panic("{text}"))).scientific()
}

test "series and parallel follow the textbook" {
  expect outage([(0, 0, 2), (1, 2, 1)], [], ["0.1", "0.02"]) == "1.18e-1"
  expect outage([(0, 0, 1), (1, 0, 1)], [], ["0.1", "0.02"]) == "2e-3"
}

test "a component in parallel with itself gains nothing" {
  expect outage([(0, 0, 1), (0, 0, 1)], [], ["0.1"]) == "1e-1"
}

test "two out of three fails with 3q^2 - 2q^3" {
  group = Group { needed: 2, branches: [2, 3, 4], to: 1 }
  expect outage([(0, 0, 2), (1, 0, 3), (2, 0, 4)], [group], ["0.1", "0.1", "0.1"]) == "2.8e-2"
}

test "a bridge fails with 2q^2 + 2q^3 - 5q^4 + 2q^5" {
  expect outage(
    [(0, 0, 2), (1, 2, 1), (2, 0, 3), (3, 3, 1), (4, 2, 3), (4, 3, 2)],
    [],
    ["0.1", "0.1", "0.1", "0.1", "0.1"],
  ) == "2.152e-2"
}

test "certain, impossible and tiny chances are exact" {
  expect outage([(0, 0, 2), (1, 2, 1)], [], ["1", "0"]) == "1"
  expect outage([(0, 0, 1), (1, 0, 1)], [], ["1", "0"]) == "0"
  expect outage([(0, 0, 1), (1, 0, 1)], [], ["1e-100", "3e-100"]) == "3e-200"
}
