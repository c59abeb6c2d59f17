// Which components the user wants switched off.
import ./failures { Failures }
import ./names
import ./roster { Equipment }

// `name` is as it was typed.
pub data UnknownComponent { name: Text }

// The set has just the components that were named.
pub spec fn are_named(named: Failures, equipment: [Equipment], typed: [Text]) -> Bool {
  every component in 0..failures.max_components {
    failures.has(named, component)
      == (component < equipment.size and any name in typed {
        names.are_same(equipment[component].name, names.unbracketed(name))
      })
  }
}

pub fn named_components(equipment: [Equipment], typed: [Text]) -> Failures {
  proved require roster.has_no_namesakes(equipment)
  claim if succeeds { are_named(result, equipment, typed) }
  claim succeeds == every name in typed {
    any known in equipment { names.are_same(known.name, names.unbracketed(name)) }
  }

  var named = failures.nothing
  for name in typed {
    component = roster.find(equipment, names.unbracketed(name)) else fail UnknownComponent { name }
    named = failures.adding(named, component)
  }

  named
}
