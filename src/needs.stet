// What components need from each other, and so what a set of failures takes down.
import ./component_set { Component, ComponentSet, max_components }

// A need is for `all` of its suppliers, or for `at_least_one` of them.
pub type Kind = all | at_least_one

// Each of the dependents needs the suppliers.
pub data Need { dependents: ComponentSet, kind: Kind, suppliers: ComponentSet }

pub spec fn Need.is_met(self, out: ComponentSet) -> Bool {
  match @kind {
    :all => every supplier in 0..max_components {
      if component_set.has(@suppliers, supplier) { not component_set.has(out, supplier) }
    }
    :at_least_one => any supplier in 0..max_components {
      component_set.has(@suppliers, supplier) and not component_set.has(out, supplier)
    }
  }
}

// No dependent works while the need isn't met.
pub spec fn Need.is_respected(self, out: ComponentSet) -> Bool {
  @is_met(out) or component_set.is_subset(@dependents, out)
}

pub spec fn are_respected(needs: [Need], out: ComponentSet) -> Bool {
  every need in needs { need.is_respected(out) }
}

// What's out after these failures: the least set that has them all and respects every need.
pub spec fn out_after(needs: [Need], failed: ComponentSet) -> ComponentSet {
  decreases (1 << 32) - Int(failed)
  claim component_set.is_subset(failed, result) and are_respected(needs, result)
  claim every other: ComponentSet {
    if component_set.is_subset(failed, other) and are_respected(needs, other) {
      component_set.is_subset(result, other)
    }
  }

  at = needs.find_where(need => not need.is_respected(failed)) else return failed
  out_after(needs, component_set.union(failed, needs[at].dependents))
}

spec fn is_starved(needs: [Need], out: ComponentSet, component: Component) -> Bool {
  any need in needs {
    component_set.has(need.dependents, component) and not need.is_met(out)
  }
}

// Returns the components that failed, and all that they take down.
pub fn spread(needs: [Need], failed: ComponentSet) -> ComponentSet {
  claim component_set.is_subset(result, out_after(needs, failed))
  claim component_set.is_subset(out_after(needs, failed), result)

  // Nothing works while one of its needs isn't met, and nothing is out without a cause.
  claim every component in 0..max_components {
    component_set.has(result, component)
      == (component_set.has(failed, component) or is_starved(needs, result, component))
  }

  var out = failed
  loop {
    invariant component_set.is_subset(failed, out)
      and component_set.is_subset(out, out_after(needs, failed))

    before = out
    for at, need in needs {
      invariant component_set.is_subset(before, out)
        and component_set.is_subset(out, out_after(needs, failed))
      invariant out != before or are_respected(needs[..at], out)
      invariant every component in 0..max_components {
        if component_set.has(out, component) {
          component_set.has(failed, component) or is_starved(needs, out, component)
        }
      }

      invariant out & before == before

      if need.is_unmet(out) { out = component_set.union(out, need.dependents) }
    }

    if out == before { return out }
  }
}

fn Need.is_unmet(self, out: ComponentSet) -> Bool {
  claim result == not @is_met(out)

  match @kind {
    :all => component_set.has_any(out, @suppliers)
    :at_least_one => component_set.has_all(out, @suppliers)
  }
}

// The components that some need is for, in order.
pub fn suppliers(needs: [Need]) -> List<Component> {
  var all = component_set.nothing
  for need in needs { all = component_set.union(all, need.suppliers) }
  component_set.members(all)
}

// The others that are out when this component alone fails, in order.
pub fn taken_down_by(needs: [Need], component: Component) -> List<Component> {
  claim every other in 0..max_components {
    result.has(other)
      == (other != component
        and component_set.has(
          out_after(needs, component_set.adding(component_set.nothing, component)),
          other,
        ))
  }

  out = spread(needs, component_set.adding(component_set.nothing, component))
  component_set.members(component_set.removing(out, component))
}

// For each component, itself and all that it needs, directly or not, even as one choice of several.
pub type Reliance { behind_each: List<ComponentSet> }

pub fn Reliance.new() -> Reliance {
  Reliance {
    behind_each: List.filled_by(max_components, component => component_set.of([component])),
  }
}

// These components, and all that they rely on.
pub fn Reliance.behind(self, components: ComponentSet) -> ComponentSet {
  var behind = component_set.nothing
  for component in component_set.members(components) {
    behind = component_set.union(behind, @behind_each[component])
  }

  behind
}

pub fn Reliance.add(edit self, need: Need) {
  added = @behind(need.suppliers)
  for edit behind in @behind_each {
    if component_set.has_any(behind, need.dependents) {
      behind = component_set.union(behind, added)
    }
  }
}
