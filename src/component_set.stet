// Sets of components, such as those that have failed, are out or are named in a need.

// The spec says "about twenty". Every combination is examined, so each one more doubles the work.
pub const max_components = 24

pub type ComponentCount = Int where 0 <= it <= max_components
pub type Component = Int where 0 <= it < max_components

// Bit c is 1 if component c is a member. So the sets of n components are the numbers below 2^n,
// and each set comes after all of its subsets.
pub type ComponentSet = u32

pub const nothing: ComponentSet = 0

pub fn everything(count: ComponentCount) -> ComponentSet {
  claim result + 1 == 1 << count
  claim every component in 0..max_components { has(result, component) == (component < count) }

  (u32(1) << count) - 1
}

pub fn has(set: ComponentSet, component: Component) -> Bool { (set >> component) & 1 == 1 }

pub fn adding(set: ComponentSet, component: Component) -> ComponentSet {
  claim every other in 0..max_components {
    has(result, other) == (has(set, other) or other == component)
  }

  set | (u32(1) << component)
}

pub fn removing(set: ComponentSet, component: Component) -> ComponentSet {
  claim if has(set, component) { result < set }
  claim every other in 0..max_components {
    has(result, other) == (has(set, other) and other != component)
  }

  set & ~(u32(1) << component)
}

pub fn union(one: ComponentSet, other: ComponentSet) -> ComponentSet {
  claim every component in 0..max_components {
    has(result, component) == (has(one, component) or has(other, component))
  }

  one | other
}

pub fn of(components: [Component]) -> ComponentSet {
  var set = nothing
  for component in components { set = adding(set, component) }
  set
}

// The members among the first `count`, each once and in order.
pub spec fn members_below(set: ComponentSet, count: Int) -> [Component] {
  decreases count
  claim result.size <= max(count, 0) and result.size <= max_components
  claim every member in result { member < count and has(set, member) }
  claim if count <= max_components {
    every component in 0..count {
      if has(set, component) { result.has(component) }
    }
  }

  claim every at in 1..result.size { result[at - 1] < result[at] }

  if not (0 < count <= max_components) { return [] }
  earlier = members_below(set, count - 1)
  if has(set, count - 1) { earlier + [count - 1] } else { earlier }
}

pub spec fn members_of(set: ComponentSet) -> [Component] { members_below(set, max_components) }

pub fn size(set: ComponentSet) -> Int {
  claim if set < 1 << max_components { result == members_of(set).size }

  proof ones_are_members(set, max_components)
  set.count_ones()
}

proof fn ones_are_members(set: ComponentSet, count: ComponentCount) {
  decreases count
  claim (set & everything(count)).count_ones() == members_below(set, count).size

  if count > 0 {
    ones_are_members(set, count - 1)
    prove (set & everything(count)).count_ones()
      == (set & everything(count - 1)).count_ones() + Int(has(set, count - 1)) by bits
  }
}

pub fn members(set: ComponentSet) -> List<Component> {
  claim result == members_of(set)

  var components = List<Component>()
  for component in 0..max_components {
    if has(set, component) { components.push(component) }
  }

  components
}

pub spec fn is_subset(fewer: ComponentSet, more: ComponentSet) -> Bool {
  every component in 0..max_components {
    if has(fewer, component) { has(more, component) }
  }
}

pub fn has_all(set: ComponentSet, these: ComponentSet) -> Bool {
  claim result == is_subset(these, set)

  these & ~set & everything(max_components) == nothing
}

pub fn has_any(set: ComponentSet, these: ComponentSet) -> Bool {
  claim result
    == any component in 0..max_components { has(these, component) and has(set, component) }

  these & set & everything(max_components) != nothing
}

expect members(of([23, 0, 5, 0])) == [0, 5, 23]
expect removing(everything(3), 1) == of([0, 2])
expect everything(0) == nothing
