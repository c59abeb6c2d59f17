// Helpers for tests: reading a file's text, and building a network by hand.
import ./component_set { Component, ComponentCount }
import ./diagram { Diagram }
import ./document { Document }
import ./mistake { Mistake, Place, Problem }
import ./network { Block, Group, Network, Wire }
import ./survey { Survey }

pub fn diagram_of(text: Str) -> Diagram { Document.read(text).diagram }

// Writes the fatal combinations in order, as in "A B+C".
pub fn cuts(text: Str) -> Text {
  traced = diagram_of(text)
  Survey(traced.network).cuts
    .map(cut => component_set.members(cut).map(at => traced.equipment[at].name).sorted().join("+"))
    .sorted()
    .join(" ")
}

// The mistake that a file is refused for, if it is.
pub fn refusal(text: Str) -> Mistake? {
  _ = Document.read(text) catch e { return e }
  none
}

pub fn placed(problem: Problem, line: Int, column: Int) -> Mistake {
  mistake.at(Place { line, column }, problem)
}

// A network of five wires. Each block is its component, the wire that it leads from and the wire
// that it leads to.
pub fn network_of(
  component_count: ComponentCount,
  blocks: [(Component, Wire, Wire)],
  groups: [Group] = [],
) -> Network {
  Network {
    component_count,
    wire_count: 5,
    blocks: blocks.map(((component, from, to)) => Block { component, from, to }),
    groups,
  }
}
