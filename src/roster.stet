// Decides which names are one component, and refuses those that are too close to tell.
import ./component_set { Component }
import ./grid { DrawnBlock }
import ./mistake { Place }
import ./names
import ./need_line { NeedLine }

// A component, with its name as it's spelled at `first`, and everywhere that it's drawn, if it is.
pub data Equipment { name: Text, first: Place, places: List<Place> }

// The components that have been named so far. `by_skeleton` covers every spelling that was met,
// since two spellings of one name can have different skeletons.
pub type Roster {
  pub readonly equipment: List<Equipment>,  // indexed by component
  by_skeleton: Map<Text, Size>,
}
  claim has_no_namesakes(@equipment)
  // A new name adds a component at the end, so the earlier names keep theirs.
  claim every method { @extends(old self) }

// No name belongs to two components, which could then fail apart.
pub spec fn has_no_namesakes(equipment: [Equipment]) -> Bool {
  every later in 0..equipment.size {
    every earlier in 0..later {
      not names.are_same(equipment[earlier].name, equipment[later].name)
    }
  }
}

pub spec fn Roster.extends(self, earlier: Roster) -> Bool {
  @equipment.size >= earlier.equipment.size
    and (every at, known in earlier.equipment { @equipment[at].name == known.name })
    and every skeleton, owner in earlier.by_skeleton { @by_skeleton.get(skeleton) == some(owner) }
}

// The name's skeleton leads to the component that has the name. A skeleton leads to just one, so no
// two names that a roster knows are too close.
pub spec fn Roster.knows(self, name: Str) -> Bool {
  @by_skeleton.get(names.skeleton(name)) is some(owner)
    and owner < @equipment.size
    and names.are_same(@equipment[owner].name, name)
}

pub fn Roster.new() -> Roster { Roster { equipment: [], by_skeleton: Map() } }

// Returns the block's component.
pub fn Roster.add_block(edit self, block: DrawnBlock) -> Component {
  claim if succeeds {
    @knows(block.name)
      and result < @equipment.size
      and names.are_same(@equipment[result].name, block.name)
  }

  component = @recognize(block.name, block.start)
  @equipment[component].places.push(block.start)
  component
}

// Adds the components that are needed but not drawn, in the order that the lines first name them.
// The blocks have to be added first.
pub fn Roster.add_needed(edit self, lines: [NeedLine]) {
  claim if succeeds {
    every mention in need_line.mentions(lines) { @knows(mention.name) }
  }

  mentions = need_line.mentions(lines)
  needed = Set.of(lines.flat_map(line => line.suppliers.map(supplier => names.key(supplier.name))))
  for mention in mentions {
    component = @recognize(mention.name, mention.start)
    if @equipment[component].places.is_empty() and not needed.has(names.key(mention.name)) {
      fail mistake.at(mention.start, :unknown_dependent(mention.name))
    }
  }
}

// Returns the name's component, which is new only if the name is.
fn Roster.recognize(edit self, name: Str, start: Place) -> Component {
  at = find(@equipment, name) else @equipment.size
  owner = @by_skeleton.get_or_insert(names.skeleton(name), at)
  if owner != at {
    fail mistake.at(start, :look_alike(@equipment[owner].name, @equipment[owner].first))
  }

  component = Component.of(at) else fail mistake.at(start, :too_many_components)
  if at == @equipment.size {
    @equipment.push(Equipment { name, first: start, places: [] })
  }

  component
}

pub fn find(equipment: [Equipment], name: Str) -> Size? {
  claim (result is none) == every known in equipment { not names.are_same(known.name, name) }
  claim if result is some(at) {
    at < equipment.size and names.are_same(equipment[at].name, name)
  }

  key = names.key(name)
  equipment.find_where(known => names.key(known.name) == key)
}
