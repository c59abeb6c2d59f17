// Compares the reports on bridged and crossing chains with a model.
import ./mistake { Mistake }
import ./small_model { Name, expect_model }
import ./systems { Style, between_rails }

// Three chains of three blocks, with ties at the two joints. These aren't series-parallel, and a
// tie that skips the middle chain crosses it.
type Mesh { chains: [[Name; 3]; 3], joints: [Joint; 2] }
type Joint = neighbors(Tie, Tie) | skipping(Name)
pub type Tie = absent | wire | block(Name)

pub fn Tie.conducts(self, failed: [Name]) -> Bool {
  self == :wire or self is :block(name) and not failed.has(name)
}

// Whether a path reaches the end of each chain.
fn Mesh.live_ends(self, failed: [Name]) -> [Bool; 3] {
  var is_live = [true; 3]
  for stage in 0..3 {
    for chain in 0..3 {
      is_live[chain] = is_live[chain] and not failed.has(@chains[chain][stage])
    }

    [top, middle, bottom] = copy is_live
    match @joints.get(stage) {
      some(:neighbors(upper, lower)) => {
        center = middle or top and upper.conducts(failed) or bottom and lower.conducts(failed)
        is_live = [
          top or center and upper.conducts(failed),
          center,
          bottom or center and lower.conducts(failed),
        ]
      }
      some(:skipping(name)) if not failed.has(name) =>
        is_live = [top or bottom, middle, top or bottom]
      else => {}
    }
  }

  is_live
}

pub fn Tie.picture(self) -> List<Text> {
  match self {
    :absent => ["   ", "   ", "   "]
    :wire => [" | ", " | ", " | "]
    :block(name) => [" | ", "[{name.name}]", " | "]
  }
}

// A chain has a + only where a tie meets it.
fn meeting(ties: [Tie]) -> List<Text> {
  [if ties.all(tie => tie == :absent) { "---" } else { "-+-" }]
}

fn Joint.picture(self) -> List<Text> {
  pieces: List<List<Text>> = match self {
    :neighbors(upper, lower) => [
      meeting([upper]),
      upper.picture(),
      meeting([upper, lower]),
      lower.picture(),
      meeting([lower]),
    ]
    :skipping(name) => [["-+-"], Tie.block(name).picture(), ["-|-"], Tie.wire.picture(), ["-+-"]]
  }

  pieces.flat_map(piece => piece)
}

// The stages and the joints between them, from the left.
fn Mesh.pictures(self) -> List<List<Text>> {
  var pictures = List<List<Text>>()
  for stage in 0..3 {
    pictures.push(List.filled_by(9, at => {
      if at % 4 == 0 { "-[{@chains[at / 4][stage].name}]-" } else { " ".repeat(5) }
    }))

    if @joints.get(stage) is some(joint) { pictures.push(joint.picture()) }
  }

  pictures
}

test "bridged and crossing chains match the model" (mesh: Mesh, style: Style) {
  drawing = between_rails(mesh.pictures())
  expect_model(style.apply(drawing), failed => mesh.live_ends(failed).has(true))
}

// The lower two chains become a group's branches, with their first block as its feed. The top one
// stays outside, so its ties lead into the group and out of it.
test "ties into a group feed only what's to their right" (
  drawn: Mesh,
  needs_both: Bool,
  style: Style,
) {
  var mesh = copy drawn
  mesh.chains[2][0] = mesh.chains[1][0]
  needed = if needs_both { 2 } else { 1 }

  var pictures = mesh.pictures()
  pictures[0][8] = ""
  pictures.insert(1, ["--", "", "", "", "\{-", "\{", "\{", "\{", "\{-"])
  pictures.push(["-----", "", "", "", "}{needed}/2-", "}", "}", "}", "}"])

  expect_model(style.apply(between_rails(pictures)), failed => {
    ends = mesh.live_ends(failed)
    ends[0] or ends[1..].count(is_live => is_live) >= needed
  }) catch Mistake { problem: :fed_from_inside, .. } {
    // Only a tie ahead of the branches' blocks leaves any doubt about what it feeds.
    expect mesh.joints[0] is not :neighbors(:absent, _)
  }
}
