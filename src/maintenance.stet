// Which components the user wants switched off.
import ./diagram { Equipment }
import ./failures { Failures }
import ./names

// `name` is as it was typed.
pub data UnknownComponent { name: Text }

spec fn is_name_of(typed: Str, known: Equipment) -> Bool {
  names.key(known.name) == names.key(names.unbracketed(typed))
}

// The set has just the components that were named.
pub spec fn are_named(named: Failures, equipment: [Equipment], typed: [Text]) -> Bool {
  every component in 0..failures.max_components {
    failures.has(named, component)
      == (component < equipment.size
        and any name in typed { is_name_of(name, equipment[component]) })
  }
}

pub fn named_components(equipment: [Equipment], typed: [Text]) -> Failures {
  proved require diagram.has_no_namesakes(equipment)
  claim if succeeds { are_named(result, equipment, typed) }
  claim succeeds == every name in typed {
    any known in equipment { is_name_of(name, known) }
  }

  var named = failures.nothing
  for name in typed {
    component = diagram.find(equipment, names.unbracketed(name)) else fail UnknownComponent { name }
    named = failures.adding(named, component)
  }

  named
}
