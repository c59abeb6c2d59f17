// Which components the user wants switched off.
import ./diagram { Equipment }
import ./failures { Failures }
import ./names

// `name` is as it was typed.
pub data UnknownComponent { name: Text }

pub fn named_components(equipment: [Equipment], typed: [Text]) -> Failures {
  var named = failures.nothing
  for name in typed {
    component = diagram.find(equipment, names.unbracketed(name)) else fail UnknownComponent { name }
    named = failures.adding(named, component)
  }

  named
}
