// Resolves the lines of needs into needs between components, and refuses a loop of them.
import ./component_set { Component, ComponentSet }
import ./mistake
import ./names
import ./need_line { Mention, NeedLine }
import ./needs { Need, Reliance }
import ./roster { Equipment, has_no_namesakes }

// Each name has a component, and the set has just those.
spec fn are_named_by(named: ComponentSet, equipment: [Equipment], mentions: [Mention]) -> Bool {
  (every mention in mentions {
    any component in 0..equipment.size { names.are_same(equipment[component].name, mention.name) }
  })
    and every component in 0..component_set.max_components {
      component_set.has(named, component)
        == (component < equipment.size
          and any mention in mentions { names.are_same(equipment[component].name, mention.name) })
    }
}

spec fn is_stated_by(need: Need, equipment: [Equipment], line: NeedLine) -> Bool {
  need.kind == line.kind
    and are_named_by(need.dependents, equipment, line.dependents)
    and are_named_by(need.suppliers, equipment, line.suppliers)
}

// Every line is one of the needs, and there are no others.
pub spec fn are_stated_by(stated: [Need], equipment: [Equipment], lines: [NeedLine]) -> Bool {
  (every line in lines {
    any need in stated { is_stated_by(need, equipment, line) }
  })
    and every need in stated {
      any line in lines { is_stated_by(need, equipment, line) }
    }
}

// A repeat is left out, since each need is tried for every set of failures.
pub fn resolve(equipment: [Equipment], lines: [NeedLine]) -> List<Need> {
  proved require has_no_namesakes(equipment)
  claim if succeeds { are_stated_by(result, equipment, lines) }

  var resolved = Set<Need>(), reliance = Reliance()
  for at, line in lines {
    invariant are_stated_by(resolved.keys(), equipment, lines[..at])

    need = Need {
      dependents: named_by(equipment, line.dependents),
      kind: line.kind,
      suppliers: named_by(equipment, line.suppliers),
    }

    behind = reliance.behind(need.suppliers)
    for dependent in line.dependents {
      if component_set.has(behind, component_of(equipment, dependent)) {
        fail mistake.at(dependent.start, :needs_itself(dependent.name))
      }
    }

    reliance.add(need)
    resolved.add(need)
  }

  resolved.keys()
}

fn named_by(equipment: [Equipment], mentions: [Mention]) -> ComponentSet {
  proved require has_no_namesakes(equipment)
  claim are_named_by(result, equipment, mentions)

  var named = component_set.nothing
  for mention in mentions {
    named = component_set.adding(named, component_of(equipment, mention))
  }

  named
}

fn component_of(equipment: [Equipment], mention: Mention) -> Component {
  roster.find(equipment, mention.name) else panic("every name in a need was recognized")
}
