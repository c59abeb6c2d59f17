// The exact chance that the service is down, when components fail independently.
import big { Nat }
import ./chance { Chance, ten_to }
import ./component_set { Component, ComponentCount, ComponentSet, max_components }
import ./network { Network, failures_never_help, switched_off_is_as_failed }
import ./survey { Survey }

// Adds up the chances of all the fatal outcomes, in units of 10^-places(chances[..undecided]).
// Each of the first `undecided` components either fails or works, and `failed` settles the rest.
pub spec fn fatal_parts(
  network: Network,
  chances: [Chance],
  undecided: Int,
  failed: ComponentSet,
) -> Int {
  decreases undecided

  if not (0 < undecided <= min(chances.size, max_components)) {
    return if network.has_path(failed) { 0 } else { 1 }
  }

  last = undecided - 1
  failing = chances[last].parts.value()
  working = 10.power(chances[last].places) - failing
  failing * fatal_parts(network, chances, last, component_set.adding(failed, last))
    + working * fatal_parts(network, chances, last, failed)
}

pub spec fn places(chances: [Chance]) -> Int {
  claim result >= 0

  last = chances.last() else return 0
  places(chances[..chances.size - 1]) + last.places
}

// `chances` has each component's chance of having failed.
pub fn outage_chance(survey: Survey, chances: [Chance]) -> Chance {
  require chances.size == survey.network.component_count
  claim result.places == places(chances)
  claim result.parts.value()
    == fatal_parts(survey.network, chances, chances.size, component_set.nothing)

  var weights = List<Weights>(), total_places: Size = 0
  for at, failing in chances {
    invariant total_places == places(chances[..at])

    total_places += failing.places
    weights.push(Weights {
      failing: failing.parts,
      working: failing.complement().parts,
      all_outcomes: ten_to(total_places),
    })
  }

  parts = weigh(survey, chances, weights, chances.size, component_set.nothing)
  Chance.of_parts(parts, total_places) else panic("the outcomes' chances add up to 1")
}

// What's worked out once for each component. `all_outcomes` covers it and those before it.
data Weights { failing: Nat, working: Nat, all_outcomes: Nat }

spec fn are_weights(weights: Weights, chances: [Chance], at: Int) -> Bool {
  0 <= at < chances.size
    and weights.failing.value() == chances[at].parts.value()
    and weights.working.value() == 10.power(chances[at].places) - chances[at].parts.value()
    and weights.all_outcomes.value() == 10.power(places(chances[..at + 1]))
}

// Stops early where the undecided components can't change the verdict.
fn weigh(
  survey: Survey,
  chances: [Chance],
  weights: [Weights],
  undecided: ComponentCount,
  failed: ComponentSet,
) -> Nat {
  proved require undecided <= weights.size,
    weights.size == chances.size == survey.network.component_count
  proved require every at in 0..weights.size { are_weights(weights[at], chances, at) }
  proved require failed < survey.stops.size
  decreases undecided
  claim result.value() == fatal_parts(survey.network, chances, undecided, failed)

  if undecided == 0 {
    return Nat.from_u64(if survey.stops[failed] { 1 } else { 0 })
  }

  last = undecided - 1
  if survey.stops[failed] {
    proof all_are_fatal(survey.network, chances, undecided, failed)
    return weights[last].all_outcomes
  }

  worst = failed | component_set.everything(undecided)
  if not survey.stops[worst] {
    proof none_is_fatal(survey.network, chances, undecided, failed, worst)
    return Nat.zero()
  }

  if_failing = weigh(survey, chances, weights, last, component_set.adding(failed, last))
  if_working = weigh(survey, chances, weights, last, failed)
  weights[last].failing.mul(if_failing).add(weights[last].working.mul(if_working))
}

proof fn all_are_fatal(
  network: Network,
  chances: [Chance],
  undecided: ComponentCount,
  failed: ComponentSet,
) {
  require undecided <= chances.size, not network.has_path(failed)
  decreases undecided
  claim fatal_parts(network, chances, undecided, failed) == 10.power(places(chances[..undecided]))

  if undecided > 0 {
    last = undecided - 1
    failures_never_help(network, failed, component_set.adding(failed, last))
    all_are_fatal(network, chances, last, component_set.adding(failed, last))
    all_are_fatal(network, chances, last, failed)
    power_of_sum(10, places(chances[..last]), chances[last].places)
  }
}

proof fn none_is_fatal(
  network: Network,
  chances: [Chance],
  undecided: ComponentCount,
  failed: ComponentSet,
  worst: ComponentSet,
) {
  require undecided <= chances.size, network.has_path(worst), component_set.is_subset(failed, worst)
  require every component in 0..undecided { component_set.has(worst, component) }
  decreases undecided
  claim fatal_parts(network, chances, undecided, failed) == 0

  failures_never_help(network, failed, worst)
  if undecided > 0 {
    none_is_fatal(
      network,
      chances,
      undecided - 1,
      component_set.adding(failed, undecided - 1),
      worst,
    )
    none_is_fatal(network, chances, undecided - 1, failed, worst)
  }
}

// Two lists of chances that differ only for what's switched off give the same chance of being down.
pub proof fn switched_off_chances_play_no_part(
  network: Network,
  one: [Chance],
  other: [Chance],
  undecided: ComponentCount,
  failed: ComponentSet,
) {
  require undecided <= one.size, one.size == other.size
  require every component in 0..undecided {
    component_set.has(network.switched_off, component) or one[component] == other[component]
  }

  decreases undecided
  claim fatal_parts(network, one, undecided, failed) * 10.power(places(other[..undecided]))
    == fatal_parts(network, other, undecided, failed) * 10.power(places(one[..undecided]))

  if undecided > 0 {
    last = undecided - 1
    switched_off_chances_play_no_part(network, one, other, last, failed)
    switched_off_chances_play_no_part(network, one, other, last, component_set.adding(failed, last))
    power_of_sum(10, places(one[..last]), one[last].places)
    power_of_sum(10, places(other[..last]), other[last].places)
    if component_set.has(network.switched_off, last) {
      // In both sums, its failing and its working weigh the same, and their chances add up to 1.
      weighs_as_failed(network, one, last, failed, last)
      weighs_as_failed(network, other, last, failed, last)
    }
  }
}

proof fn weighs_as_failed(
  network: Network,
  chances: [Chance],
  undecided: ComponentCount,
  failed: ComponentSet,
  component: Component,
) {
  require component_set.has(network.switched_off, component)
  decreases undecided
  claim fatal_parts(network, chances, undecided, component_set.adding(failed, component))
    == fatal_parts(network, chances, undecided, failed)

  switched_off_is_as_failed(network, failed, component)
  if undecided > 0 {
    last = undecided - 1
    prove component_set.adding(component_set.adding(failed, component), last)
      == component_set.adding(component_set.adding(failed, last), component) by bits
    weighs_as_failed(network, chances, last, component_set.adding(failed, last), component)
    weighs_as_failed(network, chances, last, failed, component)
  }
}
