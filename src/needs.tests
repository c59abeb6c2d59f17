import random
import ./failures { Component }

fn need(dependents: [Component], kind: Kind, suppliers: [Component]) -> Need {
  Need { dependents: failures.of(dependents), kind, suppliers: failures.of(suppliers) }
}

fn out(needs: [Need], failed: [Component]) -> List<Component> {
  failures.members(spread(needs, failures.of(failed)))
}

test "losing any one supplier is enough if all are needed" {
  needs = [need([0, 1], :all, [2, 3])]
  supplier = each(2, 3)
  expect out(needs, [supplier]) == [0, 1, supplier]
  expect out(needs, []) == []
  expect out(needs, [0]) == [0]
}

test "a choice is met until its last supplier is out, whether that failed or was taken down" {
  needs = [need([0], :at_least_one, [1, 2]), need([2], :all, [3])]
  expect out(needs, [1]) == [1]
  expect out(needs, [3]) == [2, 3]
  expect out(needs, [1, 2]) == [0, 1, 2]
  expect out(needs, [1, 3]) == [0, 1, 2, 3]
}

test "the longest chain is followed to its end, in any order" (
  seed: u64,
  kind: Kind,
  last: Component,
) {
  var rng = random.new(seed), chain = List.filled_by(23, at => need([at], kind, [at + 1]))
  expect spread(chain, failures.of([23])) == failures.everything(24)

  rng.shuffle(edit chain)
  expect spread(chain, failures.of([last])) == failures.everything(last + 1)
}
