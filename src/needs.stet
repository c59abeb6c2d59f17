// What components need from each other, and so what a set of failures takes down.
import ./failures { Component, Failures, max_components }

// A need is for `all` of its suppliers, or for `at_least_one` of them.
pub type Kind = all | at_least_one

// Each of the dependents needs the suppliers.
pub data Need { dependents: Failures, kind: Kind, suppliers: Failures }

pub spec fn Need.is_met(self, out: Failures) -> Bool {
  match @kind {
    :all => every supplier in 0..max_components {
      if failures.has(@suppliers, supplier) { not failures.has(out, supplier) }
    }
    :at_least_one => any supplier in 0..max_components {
      failures.has(@suppliers, supplier) and not failures.has(out, supplier)
    }
  }
}

// No dependent works while the need isn't met.
pub spec fn Need.is_respected(self, out: Failures) -> Bool {
  @is_met(out) or failures.is_subset(@dependents, out)
}

pub spec fn are_respected(needs: [Need], out: Failures) -> Bool {
  every need in needs { need.is_respected(out) }
}

// What's out after these failures: the least set that has them all and respects every need.
pub spec fn out_after(needs: [Need], failed: Failures) -> Failures {
  decreases (1 << 32) - Int(failed)
  claim failures.is_subset(failed, result) and are_respected(needs, result)
  claim every other: Failures {
    if failures.is_subset(failed, other) and are_respected(needs, other) {
      failures.is_subset(result, other)
    }
  }

  at = needs.find_where(need => not need.is_respected(failed)) else return failed
  out_after(needs, failures.union(failed, needs[at].dependents))
}

spec fn is_starved(needs: [Need], out: Failures, component: Component) -> Bool {
  any need in needs {
    failures.has(need.dependents, component) and not need.is_met(out)
  }
}

// Returns the components that failed, and all that they take down.
pub fn spread(needs: [Need], failed: Failures) -> Failures {
  claim failures.is_subset(result, out_after(needs, failed))
  claim failures.is_subset(out_after(needs, failed), result)

  // Nothing works while one of its needs isn't met, and nothing is out without a cause.
  claim every component in 0..max_components {
    failures.has(result, component)
      == (failures.has(failed, component) or is_starved(needs, result, component))
  }

  var out = failed
  loop {
    invariant failures.is_subset(failed, out) and failures.is_subset(out, out_after(needs, failed))

    before = out
    for at, need in needs {
      invariant failures.is_subset(before, out)
        and failures.is_subset(out, out_after(needs, failed))
      invariant out != before or are_respected(needs[..at], out)
      invariant every component in 0..max_components {
        if failures.has(out, component) {
          failures.has(failed, component) or is_starved(needs, out, component)
        }
      }

      invariant out & before == before

      if need.is_unmet(out) { out = failures.union(out, need.dependents) }
    }

    if out == before { return out }
  }
}

fn Need.is_unmet(self, out: Failures) -> Bool {
  claim result == not @is_met(out)

  match @kind {
    :all => failures.has_any(out, @suppliers)
    :at_least_one => failures.has_all(out, @suppliers)
  }
}

// The components that some need is for, in order.
pub fn suppliers(needs: [Need]) -> List<Component> {
  var all = failures.nothing
  for need in needs { all = failures.union(all, need.suppliers) }
  failures.members(all)
}

// The others that are out when this component alone fails, in order.
pub fn taken_down_by(needs: [Need], component: Component) -> List<Component> {
  claim every other in 0..max_components {
    result.has(other)
      == (other != component
        and failures.has(out_after(needs, failures.adding(failures.nothing, component)), other))
  }

  out = spread(needs, failures.adding(failures.nothing, component))
  failures.members(failures.restoring(out, component))
}

// For each component, itself and all that it needs, directly or not, even as one choice of several.
pub type Reliance { behind_each: List<Failures> }

pub fn Reliance.new() -> Reliance {
  Reliance { behind_each: List.filled_by(max_components, component => failures.of([component])) }
}

// These components, and all that they rely on.
pub fn Reliance.behind(self, components: Failures) -> Failures {
  var behind = failures.nothing
  for component in failures.members(components) {
    behind = failures.union(behind, @behind_each[component])
  }

  behind
}

pub fn Reliance.add(edit self, need: Need) {
  added = @behind(need.suppliers)
  for edit behind in @behind_each {
    if failures.has_any(behind, need.dependents) { behind = failures.union(behind, added) }
  }
}
