// Examines every combination of failures, so the drawing's shape makes no difference.
import ./component_set { Component, ComponentSet, max_components }
import ./network { Network, Search, failures_never_help }

// The combination stops the service, and restoring any one of its members brings it back.
pub spec fn is_minimal_cut(network: Network, failed: ComponentSet) -> Bool {
  not network.has_path(failed) and every member in 0..max_components {
    if component_set.has(failed, member) {
      network.has_path(component_set.removing(failed, member))
    }
  }
}

// `stops` has the right verdict for each set of failures below its size.
pub spec fn has_verdicts(network: Network, stops: [Bool]) -> Bool {
  stops.size <= 1 << max_components
    and every failed in 0..stops.size { stops[failed] == not network.has_path(u32(failed)) }
}

pub type Survey {
  pub readonly network: Network,
  pub readonly stops: List<Bool>,  // for each set of failures, whether the service stops
  pub readonly cuts: List<ComponentSet>,
}
  claim @stops.size == component_set.everything(@network.component_count) + 1
  claim has_verdicts(@network, @stops)
  // Every listed combination stops the service, and none of its members can be spared.
  claim every cut in @cuts { cut < @stops.size and is_minimal_cut(@network, cut) }
  // Every such combination is listed, and only once.
  claim every failed in 0..@stops.size {
    if is_minimal_cut(@network, u32(failed)) { @cuts.has(u32(failed)) }
  }
  claim every at in 1..@cuts.size { @cuts[at - 1] < @cuts[at] }

pub fn Survey.new(network: Network) -> Survey {
  claim result.network == network

  search = Search(network)
  var stops = List<Bool>(), cuts = List<ComponentSet>()
  for number in 0..Int(component_set.everything(network.component_count)) + 1 {
    invariant stops.size == number and has_verdicts(network, stops)

    // Subsets come first, so a set is settled for good when it's reached.
    invariant every earlier in 0..number {
      if is_minimal_cut(network, u32(earlier)) { cuts.has(u32(earlier)) }
    }

    failed = u32(number)
    if spare_member(failed, stops) is some(member) {
      // Most sets end here, without a search for a path.
      proof failures_never_help(network, component_set.removing(failed, member), failed)
      stops.push(true)
    } else if search.works(failed) {
      stops.push(false)
    } else {
      stops.push(true)
      cuts.push(failed)
    }
  }

  Survey { network, stops, cuts }
}

// Finds a member without which the service still stops. `stops` covers the sets before `failed`.
fn spare_member(failed: ComponentSet, stops: [Bool]) -> Component? {
  require failed <= stops.size
  claim if result is some(member) {
    component_set.has(failed, member) and stops[component_set.removing(failed, member)]
  }

  claim if result is none {
    every member in 0..max_components {
      if component_set.has(failed, member) { not stops[component_set.removing(failed, member)] }
    }
  }

  for member in 0..max_components {
    if component_set.has(failed, member) and stops[component_set.removing(failed, member)] {
      return member
    }
  }

  none
}

// Nothing takes the user by surprise: whatever stops the service includes a listed combination.
pub proof fn no_outage_is_missed(survey: Survey, failed: ComponentSet) {
  require failed < survey.stops.size, not survey.network.has_path(failed)
  decreases failed
  claim any cut in survey.cuts { component_set.is_subset(cut, failed) }

  if spare_member(failed, survey.stops) is some(member) {
    no_outage_is_missed(survey, component_set.removing(failed, member))
  }
}

// In a service that works at all, a single failure is listed just when it's fatal. A double one is
// listed just when it's fatal and neither half is.
pub proof fn singles_and_doubles_are_checked(survey: Survey, a: Component, b: Component) {
  require a < survey.network.component_count, b < survey.network.component_count, a != b
  require survey.network.has_path(component_set.nothing)

  spec only_a = component_set.adding(component_set.nothing, a)
  spec only_b = component_set.adding(component_set.nothing, b)
  spec both = component_set.adding(only_a, b)
  claim survey.cuts.has(only_a) == not survey.network.has_path(only_a)
  claim survey.cuts.has(both)
    == (not survey.network.has_path(both)
      and survey.network.has_path(only_a)
      and survey.network.has_path(only_b))

  prove component_set.removing(both, a) == only_b
    and component_set.removing(both, b) == only_a by bits

  prove both < survey.stops.size
  prove survey.cuts.has(both) == is_minimal_cut(survey.network, both)
}
