// What a drawing means: wires joined by blocks and groups, and whether a path crosses them.
import ./failures { Component, ComponentCount, Failures }
import ./needs { Need }

// Stands for all the lines that are joined to each other in the drawing.
pub type Wire = Size

pub const left_rail: Wire = 0
pub const right_rail: Wire = 1

// Leads one way unless its component is out. It has no state of its own, so all the blocks of
// a component fail together.
pub data Block { component: Component, from: Wire, to: Wire }

// Leads to `to` while paths arrive on at least `needed` of the branches.
pub data Group { needed: Size, branches: List<Wire>, to: Wire }

pub data Network {
  component_count: ComponentCount,
  wire_count: Size,
  blocks: List<Block>,
  groups: List<Group>,
  needs: List<Need> = [],
  switched_off: Failures = failures.nothing,  // out for maintenance, whether or not they fail
}
  where right_rail < wire_count,
    every block in blocks {
      block.component < component_count and block.from < wire_count and block.to < wire_count
    },
    every group in groups {
      group.to < wire_count and every branch in group.branches { branch < wire_count }
    }

// Whether a path from the left rail reaches the wire through at most `steps` blocks and groups.
pub spec fn Network.reaches(self, out: Failures, wire: Int, steps: Int) -> Bool {
  decreases steps

  if wire == left_rail { return true }
  if steps <= 0 { return false }

  by_block = any block in @blocks {
    block.to == wire
      and not failures.has(out, block.component)
      and @reaches(out, block.from, steps - 1)
  }

  by_group = any group in @groups {
    group.to == wire
      and group.branches.count(branch => @reaches(out, branch, steps - 1)) >= group.needed
  }

  by_block or by_group
}

pub spec data Path { steps: Int }

pub spec fn Network.has_path_around(self, out: Failures) -> Bool {
  any path: Path { @reaches(out, right_rail, path.steps) }
}

// What has failed or is switched off, and all that those take down.
spec fn Network.out_after(self, failed: Failures) -> Failures {
  needs.out_after(@needs, failures.union(failed, @switched_off))
}

// The service works while any left-to-right path survives.
pub spec fn Network.has_path(self, failed: Failures) -> Bool {
  @has_path_around(@out_after(failed))
}

// Whether nothing leads from the marked wires to an unmarked one.
spec fn Network.is_closed(self, out: Failures, is_live: [Bool]) -> Bool {
  is_live.size == @wire_count
    and is_live[left_rail]
    and every block in @blocks {
      if is_live[block.from] and not failures.has(out, block.component) { is_live[block.to] }
    }
    and every group in @groups {
      if group.branches.count(branch => is_live[branch]) >= group.needed { is_live[group.to] }
    }
}

spec fn Network.reaches_all(self, out: Failures, is_live: [Bool], steps: Int) -> Bool {
  every wire in 0..is_live.size {
    if is_live[wire] { @reaches(out, wire, steps) }
  }
}

// Marks the wires that a path from the left rail reaches.
pub fn Network.live_wires(self, failed: Failures) -> List<Bool> {
  claim result.size == @wire_count
  claim result[right_rail] == @has_path(failed)

  out = needs.spread(@needs, failures.union(failed, @switched_off))

  // The two sets have the same components, so a path around either goes around the other.
  proof outages_never_help(self, out, @out_after(failed))
  proof outages_never_help(self, @out_after(failed), out)
  @live_wires_around(out)
}

fn Network.live_wires_around(self, out: Failures) -> List<Bool> {
  claim result.size == @wire_count
  claim result[right_rail] == @has_path_around(out)

  var is_live = List.filled(@wire_count, false), is_spreading = true
  is_live[left_rail] = true
  spec var steps = 0
  while is_spreading {
    // Every marked wire has a path, and once nothing spreads, no path leaves the marked ones.
    invariant steps >= 0 and @reaches_all(out, is_live, steps)
    invariant is_spreading or @is_closed(out, is_live)

    is_spreading = false
    for at, block in @blocks {
      invariant is_spreading or every done in @blocks[..at] { not done.spreads(out, is_live) }

      if block.spreads(out, is_live) {
        proof reaches_more(self, out, out, steps, steps + 1)
        spec steps += 1
        is_live[block.to] = true
        is_spreading = true
      }
    }

    for group in @groups {
      invariant is_spreading or every done in @blocks { not done.spreads(out, is_live) }

      if group.spreads(is_live) {
        proof reaches_more(self, out, out, steps, steps + 1)
        spec steps += 1
        is_live[group.to] = true
        is_spreading = true
      }
    }
  }

  prove every path: Path {
    if @reaches(out, right_rail, path.steps) { is_live[right_rail] }
  } by {
    paths_stay_inside(self, out, is_live, path.steps)
  }

  is_live
}

// Whether this makes one more wire live.
fn Block.spreads(self, out: Failures, is_live: [Bool]) -> Bool {
  is_live[@from] and not is_live[@to] and not failures.has(out, @component)
}

fn Group.spreads(self, is_live: [Bool]) -> Bool {
  not is_live[@to] and @branches.count(branch => is_live[branch]) >= @needed
}

pub fn Network.works(self, failed: Failures) -> Bool {
  claim result == @has_path(failed)

  @live_wires(failed)[right_rail]
}

// More failures never bring a stopped service back.
pub proof fn failures_never_help(network: Network, fewer: Failures, more: Failures) {
  require failures.is_subset(fewer, more)
  claim if network.has_path(more) { network.has_path(fewer) }

  outages_never_help(network, network.out_after(fewer), network.out_after(more))
}

// It makes no difference whether a switched-off component fails too.
pub proof fn switched_off_is_as_failed(network: Network, failed: Failures, component: Component) {
  require failures.has(network.switched_off, component)
  claim network.has_path(failures.adding(failed, component)) == network.has_path(failed)
  claim network.has_path(failures.restoring(failed, component)) == network.has_path(failed)

  prove failures.union(failures.adding(failed, component), network.switched_off)
    == failures.union(failed, network.switched_off) by bits
  prove failures.union(failures.restoring(failed, component), network.switched_off)
    == failures.union(failed, network.switched_off) by bits
}

proof fn outages_never_help(network: Network, fewer: Failures, more: Failures) {
  require failures.is_subset(fewer, more)
  claim if network.has_path_around(more) { network.has_path_around(fewer) }

  prove every path: Path {
    if network.reaches(more, right_rail, path.steps) {
      network.reaches(fewer, right_rail, path.steps)
    }
  } by {
    reaches_more(network, fewer, more, path.steps, path.steps)
  }
}

// Fewer failures and more steps reach at least the same wires.
proof fn reaches_more(network: Network, fewer: Failures, more: Failures, short: Int, long: Int) {
  require failures.is_subset(fewer, more), short <= long
  decreases short
  claim every wire in 0..network.wire_count {
    if network.reaches(more, wire, short) { network.reaches(fewer, wire, long) }
  }

  if short > 0 { reaches_more(network, fewer, more, short - 1, long - 1) }
}

proof fn paths_stay_inside(network: Network, failed: Failures, is_live: [Bool], steps: Int) {
  require network.is_closed(failed, is_live)
  decreases steps
  claim network.wire_count == is_live.size and every wire in 0..is_live.size {
    if network.reaches(failed, wire, steps) { is_live[wire] }
  }

  if steps > 0 { paths_stay_inside(network, failed, is_live, steps - 1) }
}
