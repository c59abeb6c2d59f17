// Sets of failed components.

// The spec says "about twenty". Every combination is examined, so each one more doubles the work.
pub const max_components = 24

pub type ComponentCount = Int where 0 <= it <= max_components
pub type Component = Int where 0 <= it < max_components

// Bit c is set if component c has failed. So the sets of n components are the numbers below 2^n,
// and each set comes after all of its subsets.
pub type Failures = u32

pub const nothing: Failures = 0

pub fn everything(count: ComponentCount) -> Failures {
  claim result + 1 == 1 << count
  claim every component in 0..max_components { has(result, component) == (component < count) }

  (u32(1) << count) - 1
}

pub fn has(failed: Failures, component: Component) -> Bool { (failed >> component) & 1 == 1 }

pub fn adding(failed: Failures, component: Component) -> Failures {
  claim every other in 0..max_components {
    has(result, other) == (has(failed, other) or other == component)
  }

  failed | (u32(1) << component)
}

pub fn restoring(failed: Failures, component: Component) -> Failures {
  claim if has(failed, component) { result < failed }
  claim every other in 0..max_components {
    has(result, other) == (has(failed, other) and other != component)
  }

  failed & ~(u32(1) << component)
}

pub fn union(one: Failures, other: Failures) -> Failures {
  claim every component in 0..max_components {
    has(result, component) == (has(one, component) or has(other, component))
  }

  one | other
}

pub fn of(components: [Component]) -> Failures {
  var failed = nothing
  for component in components { failed = adding(failed, component) }
  failed
}

// The failed components among the first `count`, each once and in order.
pub spec fn members_below(failed: Failures, count: Int) -> [Component] {
  decreases count
  claim result.size <= max(count, 0) and result.size <= max_components
  claim every member in result { member < count and has(failed, member) }
  claim if count <= max_components {
    every component in 0..count {
      if has(failed, component) { result.has(component) }
    }
  }

  claim every at in 1..result.size { result[at - 1] < result[at] }

  if not (0 < count <= max_components) { return [] }
  earlier = members_below(failed, count - 1)
  if has(failed, count - 1) { earlier + [count - 1] } else { earlier }
}

pub spec fn members_of(failed: Failures) -> [Component] { members_below(failed, max_components) }

pub fn size(failed: Failures) -> Int {
  claim if failed < 1 << max_components { result == members_of(failed).size }

  proof ones_are_members(failed, max_components)
  failed.count_ones()
}

proof fn ones_are_members(failed: Failures, count: ComponentCount) {
  decreases count
  claim (failed & everything(count)).count_ones() == members_below(failed, count).size

  if count > 0 {
    ones_are_members(failed, count - 1)
    prove (failed & everything(count)).count_ones()
      == (failed & everything(count - 1)).count_ones() + Int(has(failed, count - 1)) by bits
  }
}

pub fn members(failed: Failures) -> List<Component> {
  claim result == members_of(failed)

  var components = List<Component>()
  for component in 0..max_components {
    if has(failed, component) { components.push(component) }
  }

  components
}

pub spec fn is_subset(fewer: Failures, more: Failures) -> Bool {
  every component in 0..max_components {
    if has(fewer, component) { has(more, component) }
  }
}

pub fn has_all(failed: Failures, these: Failures) -> Bool {
  claim result == is_subset(these, failed)

  these & ~failed & everything(max_components) == nothing
}

pub fn has_any(failed: Failures, these: Failures) -> Bool {
  claim result
    == any component in 0..max_components { has(these, component) and has(failed, component) }

  these & failed & everything(max_components) != nothing
}

expect members(of([23, 0, 5, 0])) == [0, 5, 23]
expect restoring(everything(3), 1) == of([0, 2])
expect everything(0) == nothing
