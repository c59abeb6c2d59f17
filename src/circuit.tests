// Where wires and blocks lead, and the blocks that no path can use.
import ./helpers { cuts, placed, refusal }

test "series and parallel blocks are traced, in either alphabet" {
  expect cuts(`
    |-[A]-+-[B]-[C]-+-|
    |     +---[D]---+ |
    `)
    == "A B+D C+D"
  expect cuts(`
    ├─[A]─┬─[B][C]─┬─┤
    │     └──[D]───┘ │
    `)
    == "A B+D C+D"
}

test "a tie in a vertical wire leads both ways" {
  expect cuts(`
    |-[A]-+-[B]-|
    |     |     |
    |    [T]    |
    |     |     |
    |-[C]-+-[D]-|
    `)
    == "A+C A+D+T B+C+T B+D"
}

test "a tie in a horizontal wire leads only to the right" {
  expect cuts(`
    |-[A]-+-------[B]-|
    |     +-[T]-+     |
    |-[C]-------+-[D]-|
    `)
    == "A+C A+D B+C+T B+D"
}

test "wires that cross aren't joined" {
  expect cuts(`
    |-[A]-+       |
    |-[B]-|-[C]---|
    |     +-[D]---|
    `)
    == "A+B A+C B+D C+D"
  expect cuts(`
    |-[A]-+       |
    |     |       |
    |-[B]---[C]---|
    |     |       |
    |     +-[D]---|
    `)
    == "A+B A+C B+D C+D"
}

test "a long chain can continue on a lower line" {
  expect cuts(`
    |---[A]-+ |
    |       | |
    | +-----+ |
    | |       |
    | +-[B]---|
    `)
    == "A B"
}

test "a block with too few or too many wires is refused" {
  expect refusal("|-[A] |") == placed(:badly_wired_block, 1, 3)
  expect refusal(`
    |-[A]-|
    | [B] |
    `)
    == placed(:badly_wired_block, 2, 3)
  expect refusal(`
    |-[A]-|
    |  |  |
    |-[B]-|
    `)
    == placed(:badly_wired_block, 1, 3)
}

test "a block that no path can use is refused" {
  // The crossings were meant to be joints.
  expect refusal(`
    | +-[A]-+ |
    |-|-[B]-|-|
    | +-[C]-+ |
    `)
    == placed(:not_on_a_path, 1, 5)

  // The only path would run backward through A.
  expect refusal(`
    |-------+ |
    | +-[A]-+ |
    | +-[B]---|
    `)
    == placed(:not_on_a_path, 2, 5)

  // B is fed, but leads only into a loop.
  expect refusal(`
    |-[A]---------|
    |-[B]-+-[C]-+ |
    |     +-----+ |
    `)
    == placed(:not_on_a_path, 2, 3)
}

test "a block that only leads back to an earlier wire isn't a backup" {
  expect cuts(`
    |-[A]---------+-[B]-+-|
    |       +-[X]-+     | |
    |       +-----------+ |
    `)
    == "A B"
}

test "a drawing that couldn't fail is refused" {
  expect refusal(`
    |-[A]-|
    |-----|
    `)
    == mistake.overall(:cannot_fail)
  expect refusal("|   |") == mistake.overall(:no_drawing)
}
