import ./helpers { cuts, placed, refusal }
import ./systems { Style }

test "series and parallel blocks are traced, in either alphabet" {
  expect cuts(`
    |-[A]-+-[B]-[C]-+-|
    |     +---[D]---+ |
    `)
    == "A B+D C+D"
  expect cuts(`
    ├─[A]─┬─[B][C]─┬─┤
    │     └──[D]───┘ │
    `)
    == "A B+D C+D"
}

test "a tie in a vertical wire leads both ways" {
  expect cuts(`
    |-[A]-+-[B]-|
    |     |     |
    |    [T]    |
    |     |     |
    |-[C]-+-[D]-|
    `)
    == "A+C A+D+T B+C+T B+D"
}

test "a tie in a horizontal wire leads only to the right" {
  expect cuts(`
    |-[A]-+-------[B]-|
    |     +-[T]-+     |
    |-[C]-------+-[D]-|
    `)
    == "A+C A+D B+C+T B+D"
}

test "wires that cross aren't joined" {
  expect cuts(`
    |-[A]-+       |
    |-[B]-|-[C]---|
    |     +-[D]---|
    `)
    == "A+B A+C B+D C+D"
  expect cuts(`
    |-[A]-+       |
    |     |       |
    |-[B]---[C]---|
    |     |       |
    |     +-[D]---|
    `)
    == "A+B A+C B+D C+D"
}

test "a long chain can continue on a lower line" {
  expect cuts(`
    |---[A]-+ |
    |       | |
    | +-----+ |
    | |       |
    | +-[B]---|
    `)
    == "A B"
}

test "a corner that only brushes against something isn't joined to it" {
  // A and B are in series, but the rail would short one of them out.
  expect refusal(`
    |--[A]--+ |
    |+------+ |
    |+--[B]---|
    `)
    == placed(:doubtful_touch, 2, 2)
  expect refusal(`
    |-[A]----+|
    | +------+|
    | +-[B]---|
    `)
    == placed(:doubtful_touch, 1, 10)
  expect refusal(`
    |-{--[A]--+ }1/1-|
    | {+------+ }    |
    | {+-[B]----}    |
    `)
    == placed(:doubtful_touch, 2, 4)

  // A leads only to C, and B only to D.
  expect refusal(`
    |-[A]--+     |
    |-[B]-++-[C]-|
    |     +--[D]-|
    `)
    == placed(:doubtful_touch, 2, 7)
}

test "a block with too few or too many wires is refused" {
  expect refusal("|-[A] |") == placed(:badly_wired_block, 1, 3)
  expect refusal(`
    |-[A]-|
    | [B] |
    `)
    == placed(:badly_wired_block, 2, 3)
  expect refusal(`
    |-[A]-|
    |  |  |
    |-[B]-|
    `)
    == placed(:badly_wired_block, 1, 3)
}

test "a block that no path can use is refused" {
  // The crossings were meant to be joints.
  expect refusal(`
    | +-[A]-+ |
    |-|-[B]-|-|
    | +-[C]-+ |
    `)
    == placed(:not_on_a_path, 1, 5)

  // The only path would run backward through A.
  expect refusal(`
    |-------+ |
    | +-[A]-+ |
    | +-[B]---|
    `)
    == placed(:not_on_a_path, 2, 5)

  // B is fed, but leads only into a loop.
  expect refusal(`
    |-[A]---------|
    |-[B]-+-[C]-+ |
    |     +-----+ |
    `)
    == placed(:not_on_a_path, 2, 3)
}

test "a block that only leads back to an earlier wire isn't a backup" {
  expect cuts(`
    |-[A]---------+-[B]-+-|
    |       +-[X]-+     | |
    |       +-----------+ |
    `)
    == "A B"
}

test "a drawing that couldn't fail is refused" {
  expect refusal(`
    |-[A]-|
    |-----|
    `)
    == mistake.overall(:cannot_fail)
  expect refusal("|   |") == mistake.overall(:no_drawing)
}

test "plain brackets need two branches out of three" {
  expect cuts(`
    |     {-[A]-----}   |
    |-[S]-{         }---|
    |     {-[B]-[C]-}   |
    |     {-[D]-----}   |
    `)
    == "A+B A+C A+D B+D C+D S"
}

test "a quorum says how many branches are enough" {
  (quorum, expected) = each(("1/3", "A+B+C"), ("2/3", "A+B A+C B+C"), ("3/3", "A B C"))
  expect cuts("|-\{-[A]-}{quorum}-|\n| \{-[B]-}    |\n| \{-[C]-}    |") == expected
}

test "a feed that two branches share defeats their group" {
  expect cuts(`
    | {-[F]-[A]-}    |
    |-{-[F]-[B]-}2/3-|
    | {-[G]-[C]-}    |
    `)
    == "A+B A+C A+G B+C B+G F"
}

test "groups nest, and can be bypassed" {
  expect cuts(`
    |-{-{-[A]-}2/2-}2/2-+-|
    | { {-[B]-}    }    | |
    | {-[C]--------}    | |
    |-[D]---------------+ |
    `)
    == "A+D B+D C+D"
}

test "a path doesn't run backward through a group to feed another branch" {
  expect cuts(`
    |-[D]-------------+-[E]-|
    |-{-[A]---}1/2----+     |
    | {-[B]-+-}             |
    | {     | }             |
    |       +-[C]-----------|
    `)
    == "A+B+D B+E C+E"
}

test "brackets have to be in pairs" {
  expect refusal("|-\{-[A]-|") == placed(:unmatched_bracket, 1, 3)
  expect refusal("|-[A]-}1/1-|") == placed(:unmatched_bracket, 1, 7)
  expect refusal(`
    |-{-[A]-}1/2-|
    |---[B]-}    |
    `)
    == placed(:unmatched_bracket, 1, 3)
  expect refusal(`
    |-{-[A]-+      |
    |       +-}1/1-|
    `)
    == placed(:unmatched_bracket, 1, 3)
}

test "a quorum has to be possible, and to match its group" {
  quorum = each("0/1", "2/1", "1", "1/", "/1", "1/1/1", "1/99999999999999999999")
  expect refusal("|-\{-[A]-}{quorum}-|") == placed(:bad_quorum, 1, 9)
  expect refusal("|-\{-[A]-}1/2-|") == placed(:wrong_branch_count(2, 1), 1, 9)
  expect refusal("|-\{-[A]-}-|") == placed(:wrong_branch_count(3, 1), 1, 9)
  expect refusal(`
    |-{-[A]-}-|
    | {-[B]-} |
    | {-[C]-} |
    | {-[D]-} |
    `)
    == placed(:wrong_branch_count(3, 4), 1, 9)
}

test "a group has one exit" {
  expect refusal("|-\{-[A]-} |") == placed(:bad_exit, 1, 9)
  expect refusal(`
    |-{-[A]-}1/2-|
    | {-[B]-}----|
    `)
    == placed(:bad_exit, 1, 9)
}

test "a group that nothing feeds, or that bare wire satisfies, is refused" {
  expect refusal("| \{-[A]-}1/1-|") == placed(:not_on_a_path, 1, 5)
  expect refusal(`
    |-{-[A]-}1/2-|
    | {-----}    |
    `)
    == mistake.overall(:cannot_fail)
}

test "separate feeds aren't taken for one bus" {
  expect refusal(`
    |-[Feed A]-{-[Ch 1]-}2/3-|
    |-[Feed B]-{-[Ch 2]-}    |
    |-[Feed C]-{-[Ch 3]-}    |
    `)
    == placed(:separate_feeds, 2, 12)

  // The bracket would carry the bare wire to B, past the feed.
  expect refusal(`
    |-----{-[A]-}2/2-|
    |-----{     }    |
    |-[F]-{-[B]-}    |
    `)
    == placed(:separate_feeds, 3, 7)
}

test "a feed into one branch doesn't reach the others backward through the bracket" {
  // X can't get to B or C from left to right, so S alone would stop the service.
  expect refusal(`
    |-[X]----+          |
    |     {--+-[A]-}    |
    |-[S]-{----[B]-}2/3-|
    |     {----[C]-}    |
    `)
    == placed(:fed_from_inside, 2, 7)

  // The same goes for the rail itself, and for a path that runs back through a vertical block.
  expect refusal(`
    |-------+          |
    |     {-+-[A]-}    |
    |-[S]-{---[B]-}2/2-|
    `)
    == placed(:fed_from_inside, 2, 7)
  expect refusal(`
    |-[X]-----+          |
    |     {   +-[A]-}    |
    |     {   |     }    |
    |     {  [T]    }    |
    |     {   |     }    |
    |     {---+     }    |
    |-[S]-{-----[B]-}2/2-|
    `)
    == placed(:fed_from_inside, 6, 7)
}

test "a side feed is refused in a group that's neither the first nor the last" {
  expect refusal(`
    |-{-[P]-}--[F]-{-[A]----}--{-[X]-}-|
    | {-[Q]-}      {-[B]----}  {-[Y]-} |
    | {-[R]-}      {-+-[C]--}  {-[Z]-} |
    |                |                 |
    |-[G]------------+                 |
    `)
    == placed(:fed_from_inside, 3, 16)
}

test "a side feed is judged by where it joins its branch, whichever lines the group is fed on" {
  fed_lines = each(1..8)  // a bit for each branch's line
  (is_from_rail, is_ahead) = (each(false, true), each(false, true))
  side = each("[G]", "---")
  style = Style { alphabet: :ascii, is_upside_down: each(false, true) }

  // What's to the left of the bracket. The side feed is on the last line.
  margins = List.filled_by(5, at => {
    has_wire = at == 4 or (fed_lines >> at) % 2 == 1
    start = if is_from_rail {
      if has_wire { "------" } else { "      " }
    } else {
      if at == 0 { "-[F]-+" } else if has_wire { "     +" } else { "     |" }
    }

    "|{start}{if has_wire { "-" } else { " " }}"
  })

  drawing = style.apply("""
    {margins[0]}\{-------[A]-}2/3-|
    {margins[1]}\{-------[B]-}    |
    {margins[2]}\{-{if is_ahead { "---" } else { "[T]" }}-+-[C]-}    |
    {margins[3]}      |          |
    {margins[4]}--{side}-+          |
    """)

  if is_ahead {
    expect refusal(drawing) == placed(:fed_from_inside, 3, 9)
  } else {
    in_group = if side == "[G]" { "A+B A+C A+G+T B+C B+G+T" } else { "A+B A+C B+C" }
    expect cuts(drawing) == "{in_group}{if is_from_rail { "" } else { " F" }}"
  }
}

test "a feed can join a branch after its first block, and a block can be bypassed there" {
  expect cuts(`
    |-[X]---------+          |
    |       {-[T]-+-[A]-}    |
    |-[S]---{-------[B]-}2/2-|
    `)
    == "A B S T+X"
  expect cuts(`
    |-[S]-{-[T]-+-[A]-}2/2-|
    |     {-----+     }    |
    |     {-------[B]-}    |
    `)
    == "A B S"
}

test "feeds can be drawn inside their branches, or as one bus" {
  expect cuts(`
    |-{-[A]-[1]-}2/3-|
    |-{-[B]-[2]-}    |
    |-{-[C]-[3]-}    |
    `)
    == "1+2 1+3 1+B 1+C 2+3 2+A 2+C 3+A 3+B A+B A+C B+C"
  expect cuts(`
    |-[A]-+-{-[1]-}2/3-|
    |-[B]-+-{-[2]-}    |
    |-[C]-+ {-[3]-}    |
    `)
    == "1+2 1+3 2+3 A+B+C"
}

test "a bracket can feed the one inside it on several lines" {
  expect cuts(`
    |-[S]-{-{-[A]-}1/2-}2/2-|
    |     {-{-[B]-}    }    |
    |     {-[C]--------}    |
    `)
    == "A+B C S"
}

test "corners turn, whether square or rounded, and a four-way is a joint" {
  expect cuts(`
    │     ┌─[B]─┐ ╭─[E]─╮ │
    ├─[A]─┼─[C]─┴─┤     ├─┤
    │     ╰─[D]─╮ └─[F]─╯ │
    │           └─[G]─────┤
    `)
    == "A B+C+D B+C+G D+E+F E+F+G"
}

test "a + that needs what it touches is joined to it" {
  expect cuts(`
    |+     +|
    |└-[A]-┘|
    `)
    == "A"
  expect cuts(`
    |-[A]-++     |
    |-[B]-+|     |
    |      +-[C]-|
    `)
    == "A+B C"

  // Those that then only continue a level wire are refused.
  expect refusal("|+-[A]-+|") == placed(:unfinished_tie, 1, 2)
  expect refusal(`
    |-[A]-++-[C]-|
    |-[B]-+      |
    `)
    == placed(:unfinished_tie, 1, 8)
}

test "a rail can have a + in it, and a gap can be a no-break space" {
  expect cuts("+-[A]-+\n|\u{a0}    |\n+-[B]-+") == "A+B"
}
