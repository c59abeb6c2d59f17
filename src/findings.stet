// What a report says, before it's put into words.
import ./chance { Chance, is_rounded_up }
import ./component_set { Component, ComponentSet, max_components, members_of }
import ./document { Document }
import ./network { Network, failures_never_help, switched_off_is_as_failed }
import ./outage
import ./survey { Survey, is_minimal_cut }

// Singles and doubles are always listed.
pub type ListedSize = Int where it >= 2, "can't be less than 2"

// `chance` is that all its members are down, if chances were supplied.
pub data Combination { failed: ComponentSet, chance: Chance? }

// The `count` fatal combinations that have one size. Either all of them are listed, or none is.
pub data Section { size: Int, count: Size, listed: List<Combination> }

pub type Findings {
  pub readonly input: Document,
  pub readonly up_to: ListedSize,  // larger combinations are only counted
  pub readonly survey: Survey,
  pub readonly sections: List<Section>,  // one for each size, from 1
  pub readonly idle: List<Component>,
  pub readonly down: Chance?,
}
  // The survey is of the input's network, and only adds what's switched off.
  claim identical(@survey.network, Network {
    ..@input.diagram.network,
    switched_off: @survey.network.switched_off,
  })
  claim @sections.size == max_components
  claim every at, section in @sections {
    section.size == at + 1 and section.is_right(@survey.cuts, @input.chances, @up_to)
  }
  claim every component in 0..max_components { @idle.has(component) == is_idle(@survey, component) }
  claim (@down is none) == (@input.chances is none)
  claim if @down is some(down) and @input.chances is some(chances) {
    is_rounded_up(
      down,
      outage.fatal_parts(@survey.network, chances, chances.size, component_set.nothing),
      outage.places(chances),
    )
  }

// The component is in no combination, and isn't switched off.
pub spec fn is_idle(examined: Survey, component: Component) -> Bool {
  component < examined.network.component_count
    and not component_set.has(examined.network.switched_off, component)
    and every cut in examined.cuts { not component_set.has(cut, component) }
}

pub spec fn cuts_of_size(cuts: [ComponentSet], size: Int) -> [ComponentSet] {
  cuts.filter(cut => members_of(cut).size == size)
}

pub spec fn Section.is_right(
  self,
  cuts: [ComponentSet],
  chances: List<Chance>?,
  up_to: Int,
) -> Bool {
  wanted = cuts_of_size(cuts, @size)
  @count == wanted.size
    and is_permutation(
      @listed.map(combination => combination.failed),
      if @size <= up_to { wanted } else { [] },
    )
    and every combination in @listed { combination.is_rated_by(chances) }
}

pub spec fn Combination.is_rated_by(self, chances: List<Chance>?) -> Bool {
  supplied = chances else return @chance is none
  members = members_of(@failed)
  @chance is some(rounded)
    and is_rounded_up(rounded, joint_parts(supplied, members), joint_places(supplied, members))
}

// The product of the members' chances is `joint_parts / 10^joint_places`.
pub spec fn joint_parts(chances: [Chance], members: [Component]) -> Int {
  last = members.last() else return 1
  chance = chances.get(last) else return 0
  joint_parts(chances, members[..members.size - 1]) * chance.parts.value()
}

pub spec fn joint_places(chances: [Chance], members: [Component]) -> Int {
  last = members.last() else return 0
  chance = chances.get(last) else return 0
  joint_places(chances, members[..members.size - 1]) + chance.places
}

pub fn Findings.new(
  take input: Document,
  up_to: ListedSize,
  switched_off: ComponentSet = component_set.nothing,
) -> Findings {
  claim identical(result.input, old input) and result.up_to == up_to
  claim result.survey.network.switched_off == switched_off

  examined = Survey(Network { ..input.diagram.network, switched_off })
  var sections = List<Section>()
  for size in 1..max_components + 1 {
    sections.push(section_of(examined.cuts, size, input.chances, up_to))
  }

  idle = idle_components(examined)
  down: Chance? = if input.chances is some(chances) {
    outage.outage_chance(examined, chances).rounded_up()
  } else {
    none
  }

  Findings { input, up_to, survey: examined, sections, idle, down }
}

fn section_of(cuts: [ComponentSet], size: Int, chances: List<Chance>?, up_to: Int) -> Section {
  proved require every cut in cuts { cut < 1 << max_components }
  claim result.size == size and result.is_right(cuts, chances, up_to)

  of_size = cuts.filter(cut => component_set.size(cut) == size)
  Section {
    size,
    count: of_size.size,
    listed: if size <= up_to { rank(of_size, chances) } else { [] },
  }
}

// Puts the likeliest first, and ties in the order of their members.
fn rank(cuts: [ComponentSet], chances: List<Chance>?) -> List<Combination> {
  claim is_permutation(result.map(combination => combination.failed), cuts)
  claim every combination in result { combination.is_rated_by(chances) }

  ordered = cuts.sorted_by(cut => component_set.members(cut))
  var ranked = List<Combination>()
  for at, failed in ordered {
    invariant ranked.map(combination => combination.failed) == ordered[..at]
    invariant every combination in ranked { combination.is_rated_by(chances) }

    ranked.push(rate(failed, chances))
  }

  if chances is not none {
    // The sort is stable and ascending, so reversing twice leaves the ties as they were.
    ranked.reverse()
    ranked.sort_by(combination => (combination.chance else panic("each was rated")).magnitude())
    ranked.reverse()
  }

  ranked
}

fn rate(failed: ComponentSet, chances: List<Chance>?) -> Combination {
  claim result.failed == failed and result.is_rated_by(chances)

  supplied = chances else return Combination { failed, chance: none }
  members = component_set.members(failed)
  var joint = copy supplied[members[0]]
  for at in 1..members.size {
    invariant joint.parts.value() == joint_parts(supplied, members[..at])
    invariant joint.places == joint_places(supplied, members[..at])

    joint = joint.times(supplied[members[at]])
  }

  Combination { failed, chance: joint.rounded_up() }
}

// A component that's in no combination is often a sign of a stray wire, or of wasted redundancy.
fn idle_components(examined: Survey) -> List<Component> {
  claim every component in 0..max_components {
    result.has(component) == is_idle(examined, component)
  }

  component_set.members(component_set.everything(examined.network.component_count))
    .filter(component => {
      not component_set.has(examined.network.switched_off, component)
        and not examined.cuts.any(cut => component_set.has(cut, component))
    })
}

// However the sections are sized and sorted, a set of failures is in a list once if it's a smallest
// fatal one, and otherwise not at all. Only `up_to` can keep one out, and never a single or double.
pub proof fn each_is_listed_once(found: Findings, failed: ComponentSet, section: Section) {
  require failed < found.survey.stops.size, found.sections.has(section)

  spec size = members_of(failed).size
  spec is_due = is_minimal_cut(found.survey.network, failed) and size <= found.up_to
  claim section.listed.count(combination => combination.failed == failed)
    == if is_due and section.size == size { 1 } else { 0 }
  claim if is_due and found.survey.network.has_path(component_set.nothing) {
    1 <= size <= found.sections.size and found.sections[size - 1].size == size
  }

  // The report has lists unless what's switched off stops the service by itself.
  claim found.survey.network.has_path(component_set.nothing)
    or found.survey.network.switched_off != component_set.nothing

  cuts = found.survey.cuts
  listed = section.listed.map(combination => combination.failed)

  // The survey has each smallest fatal set once, and a section only reorders those of its size.
  prove cuts.has(failed) == is_minimal_cut(found.survey.network, failed)
  rising_cuts_differ(cuts, failed, section.size)
  prove section.listed.count(combination => combination.failed == failed) == listed.count_of(failed)

  // No section has size 0, but the empty set isn't fatal if the service works.
  if size == 0 {
    failures_never_help(found.survey.network, failed, component_set.nothing)
  }
}

pub proof fn switched_off_is_never_listed(
  found: Findings,
  section: Section,
  combination: Combination,
  component: Component,
) {
  require found.sections.has(section), section.listed.has(combination)
  require component_set.has(found.survey.network.switched_off, component)
  claim not component_set.has(combination.failed, component) and not found.idle.has(component)

  prove section.listed.map(each_one => each_one.failed).has(combination.failed)
  prove found.survey.cuts.has(combination.failed)

  switched_off_is_as_failed(found.survey.network, combination.failed, component)
}

proof fn rising_cuts_differ(cuts: [ComponentSet], failed: ComponentSet, size: Int) {
  require every at in 1..cuts.size { cuts[at - 1] < cuts[at] }
  claim every cut in cuts { cut <= cuts[cuts.size - 1] }
  claim cuts_of_size(cuts, size).count_of(failed)
    == if cuts.has(failed) and members_of(failed).size == size { 1 } else { 0 }

  if cuts.size > 0 { rising_cuts_differ(cuts[..cuts.size - 1], failed, size) }
}
