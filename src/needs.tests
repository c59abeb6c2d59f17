// What a failure takes down, in sets of components and then in whole reports.
import random
import server/scenarios
import ./main { expect_report }

fn need(dependents: [Component], kind: Kind, suppliers: [Component]) -> Need {
  Need { dependents: component_set.of(dependents), kind, suppliers: component_set.of(suppliers) }
}

fn out(needs: [Need], failed: [Component]) -> List<Component> {
  component_set.members(spread(needs, component_set.of(failed)))
}

test "losing any one supplier is enough if all are needed" {
  needs = [need([0, 1], :all, [2, 3])]
  supplier = each(2, 3)
  expect out(needs, [supplier]) == [0, 1, supplier]
  expect out(needs, []) == []
  expect out(needs, [0]) == [0]
}

test "a choice is met until its last supplier is out, whether that failed or was taken down" {
  needs = [need([0], :at_least_one, [1, 2]), need([2], :all, [3])]
  expect out(needs, [1]) == [1]
  expect out(needs, [3]) == [2, 3]
  expect out(needs, [1, 2]) == [0, 1, 2]
  expect out(needs, [1, 3]) == [0, 1, 2, 3]
}

test "the longest chain is followed to its end, in any order" (
  seed: u64,
  kind: Kind,
  last: Component,
) {
  var rng = random.new(seed), chain = List.filled_by(23, at => need([at], kind, [at + 1]))
  expect spread(chain, component_set.of([23])) == component_set.everything(24)

  rng.shuffle(edit chain)
  expect spread(chain, component_set.of([last])) == component_set.everything(last + 1)
}

test "two generators share what they need" with scenarios {
  input = `
    |--[Gen A]--|
    |--[Gen B]--|
    [Gen A], [Gen B] need [Fuel Pump] and [Tank]
    [Fuel Pump] needs [Board A] or [Board B]   # dual feed
    `

  stdout = `
    2 components, drawn as 2 blocks, and 4 not drawn
      [Fuel Pump] takes down [Gen A], [Gen B]
      [Tank] takes down [Gen A], [Gen B]
      [Board A] takes down nothing by itself
      [Board B] takes down nothing by itself

    Single failures that stop the service: 2
      [Fuel Pump]
      [Tank]

    Double failures that stop the service: 2
      [Gen A] + [Gen B]
      [Board A] + [Board B]

    Availability: unknown, as no failure chances were supplied

    `

  expect_report(input, stdout)
}

test "needs can come first, and undrawn components have chances" with scenarios {
  input = `
    [fuel pump] NEEDS [Tank]  # reserve = 8 hours
    [Gen A], [gen b] need [Fuel Pump]
    |--[Gen A]--|
    |--[Gen B]--|
    Gen A = 0.1
    Gen B = 0.1
    Fuel Pump = 0.01
    [Tank] = 0.001  # needs [cleaning]
    `

  stdout = `
    2 components, drawn as 2 blocks, and 2 not drawn
      [fuel pump] takes down [Gen A], [Gen B]
      [Tank] takes down [Gen A], [Gen B], [fuel pump]

    Single failures that stop the service: 2
      1e-2  [fuel pump]
      1e-3  [Tank]

    Double failures that stop the service: 1
      1e-2  [Gen A] + [Gen B]

    Availability: 97.911%
    Chance of being down: 2.089e-2

    `

  expect_report(input, stdout)
}

test "a choice of suppliers counts in a group" with scenarios {
  input = `
    |--{--[C1]--}--|
    |  {--[C2]--}  |
    |  {--[C3]--}  |
    [C1] needs [Board A]
    [C2] needs [Board B]
    [C3] needs [Board A] or [Board B]
    `

  stdout = `
    3 components, drawn as 3 blocks, and 2 not drawn
      [Board A] takes down [C1]
      [Board B] takes down [C2]

    Single failures that stop the service: none

    Double failures that stop the service: 8
      [C1] + [C2]
      [C1] + [C3]
      [C1] + [Board B]
      [C2] + [C3]
      [C2] + [Board A]
      [C3] + [Board A]
      [C3] + [Board B]
      [Board A] + [Board B]

    Availability: unknown, as no failure chances were supplied

    `

  expect_report(input, stdout)
}

test "a need looks at the component, and not at the wires that lead to it" with scenarios {
  input = `
    |--[Feed]--[Board]--[Pump A]--|
    |--[Pump B]-------------------|
    [Pump B] needs [Board]
    `

  stdout = `
    4 components, drawn as 4 blocks
      [Board] takes down [Pump B]

    Single failures that stop the service: 1
      [Board]

    Double failures that stop the service: 2
      [Feed] + [Pump B]
      [Pump A] + [Pump B]

    Availability: unknown, as no failure chances were supplied

    `

  expect_report(input, stdout)
}

test "several lines for one component all apply" with scenarios {
  input = `
    |--[Fan]--[Main]---|
    |--[Fan]--[Spare]--|
    [Spare] needs [Main]
    [Spare] needs [Oil, Air or Water]
    [Fan] needs [A] or [B] or [C]
    `

  stdout = `
    3 components, drawn as 4 blocks, and 4 not drawn
      [Fan] is drawn 2 times, at 1:4, 2:4
      [Main] takes down [Spare]
      [Oil, Air or Water] takes down [Spare]
      [A] takes down nothing by itself
      [B] takes down nothing by itself
      [C] takes down nothing by itself

    Single failures that stop the service: 2
      [Fan]
      [Main]

    Double failures that stop the service: none

    Triple failures that stop the service: 1 (not listed)

    Components that make no difference to the service: [Spare], [Oil, Air or Water]

    Availability: unknown, as no failure chances were supplied

    `

  expect_report(input, stdout, "--up-to 2")
}
