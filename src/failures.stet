// Sets of failed components.

// The spec says "about twenty". Every combination is examined, so each one more doubles the work.
pub const max_components = 24

pub type ComponentCount = Int where 0 <= it <= max_components
pub type Component = Int where 0 <= it < max_components

// Bit c is set if component c has failed. So the sets of n components are the numbers below 2^n,
// and each set comes after all of its subsets.
pub type Failures = u32

pub const nothing: Failures = 0

pub fn everything(count: ComponentCount) -> Failures {
  claim result + 1 == 1 << count
  claim every component in 0..max_components { has(result, component) == (component < count) }

  (u32(1) << count) - 1
}

pub fn has(failed: Failures, component: Component) -> Bool { (failed >> component) & 1 == 1 }

pub fn adding(failed: Failures, component: Component) -> Failures {
  claim every other in 0..max_components {
    has(result, other) == (has(failed, other) or other == component)
  }

  failed | (u32(1) << component)
}

pub fn restoring(failed: Failures, component: Component) -> Failures {
  claim if has(failed, component) { result < failed }
  claim every other in 0..max_components {
    has(result, other) == (has(failed, other) and other != component)
  }

  failed & ~(u32(1) << component)
}

pub fn of(components: [Component]) -> Failures {
  var failed = nothing
  for component in components { failed = adding(failed, component) }
  failed
}

pub fn members(failed: Failures) -> List<Component> {
  var components = List<Component>()
  for component in 0..max_components {
    if has(failed, component) { components.push(component) }
  }

  components
}

pub spec fn is_subset(fewer: Failures, more: Failures) -> Bool {
  every component in 0..max_components {
    if has(fewer, component) { has(more, component) }
  }
}

expect members(of([23, 0, 5, 0])) == [0, 5, 23]
expect restoring(everything(3), 1) == of([0, 2])
expect everything(0) == nothing
