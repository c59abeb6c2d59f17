// Which components the user wants switched off.
import ./component_set { ComponentSet }
import ./names
import ./roster { Equipment }

// `name` is as it was typed.
pub data UnknownComponent { name: Text }

// The set has just the components that were named.
pub spec fn are_named(named: ComponentSet, equipment: [Equipment], typed: [Text]) -> Bool {
  every component in 0..component_set.max_components {
    component_set.has(named, component)
      == (component < equipment.size and any name in typed {
        names.are_same(equipment[component].name, names.unbracketed(name))
      })
  }
}

pub fn named_components(equipment: [Equipment], typed: [Text]) -> ComponentSet {
  proved require roster.has_no_namesakes(equipment)
  claim if succeeds { are_named(result, equipment, typed) }
  claim succeeds == every name in typed {
    any known in equipment { names.are_same(known.name, names.unbracketed(name)) }
  }

  var named = component_set.nothing
  for name in typed {
    component = roster.find(equipment, names.unbracketed(name)) else fail UnknownComponent { name }
    named = component_set.adding(named, component)
  }

  named
}
