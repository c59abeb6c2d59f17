// What a drawing means: wires joined by blocks and groups, and whether a path crosses them.
import graph { Graph }
import ./component_set { Component, ComponentCount, ComponentSet }
import ./needs { Need }

// Stands for all the lines that are joined to each other in the drawing.
pub type Wire = Size

pub const left_rail: Wire = 0
pub const right_rail: Wire = 1

// Leads one way unless its component is out. It has no state of its own, so all the blocks of
// a component fail together.
pub data Block { component: Component, from: Wire, to: Wire }

// Leads to `to` while paths arrive on at least `needed` of the branches.
pub data Group { needed: Size, branches: List<Wire>, to: Wire }

pub data Network {
  component_count: ComponentCount,
  wire_count: Size,
  blocks: List<Block>,
  groups: List<Group>,
  needs: List<Need> = [],
  // out for maintenance, whether or not they fail
  switched_off: ComponentSet = component_set.nothing,
}
  where right_rail < wire_count,
    every block in blocks {
      block.component < component_count and block.from < wire_count and block.to < wire_count
    },
    every group in groups {
      group.to < wire_count and every branch in group.branches { branch < wire_count }
    }

// Whether a path from the left rail reaches the wire through at most `steps` blocks and groups.
pub spec fn Network.reaches(self, out: ComponentSet, wire: Int, steps: Int) -> Bool {
  decreases steps

  if wire == left_rail { return true }
  if steps <= 0 { return false }

  by_block = any block in @blocks {
    block.to == wire
      and not component_set.has(out, block.component)
      and @reaches(out, block.from, steps - 1)
  }

  by_group = any group in @groups {
    group.to == wire
      and group.branches.count(branch => @reaches(out, branch, steps - 1)) >= group.needed
  }

  by_block or by_group
}

pub spec data Path { steps: Int }

pub spec fn Network.has_path_around(self, out: ComponentSet) -> Bool {
  any path: Path { @reaches(out, right_rail, path.steps) }
}

// What has failed or is switched off, and all that those take down.
spec fn Network.out_after(self, failed: ComponentSet) -> ComponentSet {
  needs.out_after(@needs, component_set.union(failed, @switched_off))
}

// The service works while any left-to-right path survives.
pub spec fn Network.has_path(self, failed: ComponentSet) -> Bool {
  @has_path_around(@out_after(failed))
}

// Whether nothing leads from the marked wires to an unmarked one.
spec fn Network.is_closed(self, out: ComponentSet, is_live: [Bool]) -> Bool {
  is_live.size == @wire_count
    and is_live[left_rail]
    and every block in @blocks {
      if is_live[block.from] and not component_set.has(out, block.component) { is_live[block.to] }
    }
    and every group in @groups {
      if group.branches.count(branch => is_live[branch]) >= group.needed { is_live[group.to] }
    }
}

spec fn Network.reaches_all(self, out: ComponentSet, is_live: [Bool], steps: Int) -> Bool {
  every wire in 0..is_live.size {
    if is_live[wire] { @reaches(out, wire, steps) }
  }
}

// Either kind of way from wire to wire.
type Link = block(Block) | group(Group)

// A network that's ready to be searched for a path, again and again.
pub type Search {
  pub readonly network: Network,
  links: List<Link>,  // in the order that paths meet them, wherever they're drawn
}
  claim every block in @network.blocks { @links.has(:block(block)) }
  claim every group in @network.groups { @links.has(:group(group)) }
  claim every link in @links {
    match link {
      :block(block) => @network.blocks.has(block)
      :group(group) => @network.groups.has(group)
    }
  }

// A search goes over the links until nothing spreads. Any order gives the same answer, but each
// time that a path goes against it costs another pass.
pub fn Search.new(network: Network) -> Search {
  claim result.network == network

  links =
    network.blocks.map(block => Link.block(block)) + network.groups.map(group => Link.group(group))
  edges = links.flat_map(link => link.sources().map(from => (Int(from), Int(link.to()))))
  forward = Graph.from_edges(network.wire_count, edges) else panic("a network has all its wires")

  // In postorder a wire comes after all that it leads to, unless they lead back to it.
  var rank = List.filled(network.wire_count, 0)
  for at, wire in forward.postorder([left_rail]) { rank[wire] = -at }
  Search { network, links: links.sorted_by(link => rank[link.to()]) }
}

// Marks the wires that a path from the left rail reaches. If it `stops_at_rail`, it may leave some
// unmarked once a path gets to the right one.
pub fn Search.live_wires(self, failed: ComponentSet, stops_at_rail: Bool = false) -> List<Bool> {
  claim result.size == @network.wire_count
  claim result[right_rail] == @network.has_path(failed)

  out = needs.spread(@network.needs, component_set.union(failed, @network.switched_off))

  // The two sets have the same components, so a path around either goes around the other.
  proof more_out_never_helps(@network, out, @network.out_after(failed))
  proof more_out_never_helps(@network, @network.out_after(failed), out)
  @live_wires_around(out, stops_at_rail)
}

fn Search.live_wires_around(self, out: ComponentSet, stops_at_rail: Bool) -> List<Bool> {
  claim result.size == @network.wire_count
  claim result[right_rail] == @network.has_path_around(out)

  var is_live = List.filled(@network.wire_count, false), is_spreading = true
  is_live[left_rail] = true
  spec var steps = 0
  while is_spreading {
    // Every marked wire has a path, and once nothing spreads, no path leaves the marked ones.
    invariant steps >= 0 and @network.reaches_all(out, is_live, steps)
    invariant is_spreading or @network.is_closed(out, is_live)

    is_spreading = false
    for at, link in @links {
      invariant is_spreading or every done in @links[..at] {
        match done {
          :block(block) => not block.spreads(out, is_live)
          :group(group) =>
            is_live[group.to] or group.branches.count(branch => is_live[branch]) < group.needed
        }
      }

      if link.spreads(out, is_live) {
        proof reaches_more(@network, out, out, steps, steps + 1)
        spec steps += 1
        is_live[link.to()] = true
        if stops_at_rail and is_live[right_rail] {
          proof is_a_path(@network, out, Path { steps })
          return is_live
        }

        is_spreading = true
      }
    }
  }

  prove every path: Path {
    if @network.reaches(out, right_rail, path.steps) { is_live[right_rail] }
  } by {
    paths_stay_inside(@network, out, is_live, path.steps)
  }

  is_live
}

fn Link.sources(self) -> List<Wire> {
  match self {
    :block(block) => [block.from]
    :group(group) => group.branches
  }
}

fn Link.to(self) -> Wire {
  match self {
    :block(block) => block.to
    :group(group) => group.to
  }
}

// Whether this makes one more wire live.
fn Link.spreads(self, out: ComponentSet, is_live: [Bool]) -> Bool {
  match self {
    :block(block) => block.spreads(out, is_live)
    :group(group) => group.spreads(is_live)
  }
}

fn Block.spreads(self, out: ComponentSet, is_live: [Bool]) -> Bool {
  is_live[@from] and not is_live[@to] and not component_set.has(out, @component)
}

fn Group.spreads(self, is_live: [Bool]) -> Bool {
  not is_live[@to] and @branches.count(branch => is_live[branch]) >= @needed
}

pub fn Search.works(self, failed: ComponentSet) -> Bool {
  claim result == @network.has_path(failed)

  @live_wires(failed, stops_at_rail: true)[right_rail]
}

// More failures never bring a stopped service back.
pub proof fn failures_never_help(network: Network, fewer: ComponentSet, more: ComponentSet) {
  require component_set.is_subset(fewer, more)
  claim if network.has_path(more) { network.has_path(fewer) }

  more_out_never_helps(network, network.out_after(fewer), network.out_after(more))
}

// It makes no difference whether a switched-off component fails too.
pub proof fn switched_off_is_as_failed(
  network: Network,
  failed: ComponentSet,
  component: Component,
) {
  require component_set.has(network.switched_off, component)
  claim network.has_path(component_set.adding(failed, component)) == network.has_path(failed)
  claim network.has_path(component_set.removing(failed, component)) == network.has_path(failed)

  prove component_set.union(component_set.adding(failed, component), network.switched_off)
    == component_set.union(failed, network.switched_off) by bits
  prove component_set.union(component_set.removing(failed, component), network.switched_off)
    == component_set.union(failed, network.switched_off) by bits
}

proof fn more_out_never_helps(network: Network, fewer: ComponentSet, more: ComponentSet) {
  require component_set.is_subset(fewer, more)
  claim if network.has_path_around(more) { network.has_path_around(fewer) }

  prove every path: Path {
    if network.reaches(more, right_rail, path.steps) {
      network.reaches(fewer, right_rail, path.steps)
    }
  } by {
    reaches_more(network, fewer, more, path.steps, path.steps)
  }
}

// With fewer components out and more steps, paths reach at least the same wires.
proof fn reaches_more(
  network: Network,
  fewer: ComponentSet,
  more: ComponentSet,
  short: Int,
  long: Int,
) {
  require component_set.is_subset(fewer, more), short <= long
  decreases short
  claim every wire in 0..network.wire_count {
    if network.reaches(more, wire, short) { network.reaches(fewer, wire, long) }
  }

  if short > 0 { reaches_more(network, fewer, more, short - 1, long - 1) }
}

proof fn is_a_path(network: Network, out: ComponentSet, path: Path) {
  require network.reaches(out, right_rail, path.steps)
  claim network.has_path_around(out)
}

proof fn paths_stay_inside(network: Network, out: ComponentSet, is_live: [Bool], steps: Int) {
  require network.is_closed(out, is_live)
  decreases steps
  claim network.wire_count == is_live.size and every wire in 0..is_live.size {
    if network.reaches(out, wire, steps) { is_live[wire] }
  }

  if steps > 0 { paths_stay_inside(network, out, is_live, steps - 1) }
}
