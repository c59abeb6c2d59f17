// Groups: their brackets and rules, and then how they're fed.
import server/scenarios
import ./helpers { cuts, placed, refusal }
import ./main { expect_mistake }
import ./systems { Style }

test "plain brackets need two branches out of three" {
  expect cuts(`
    |     {-[A]-----}   |
    |-[S]-{         }---|
    |     {-[B]-[C]-}   |
    |     {-[D]-----}   |
    `)
    == "A+B A+C A+D B+D C+D S"
}

test "a quorum says how many branches are enough" {
  (quorum, expected) = each(("1/3", "A+B+C"), ("2/3", "A+B A+C B+C"), ("3/3", "A B C"))
  expect cuts("|-\{-[A]-}{quorum}-|\n| \{-[B]-}    |\n| \{-[C]-}    |") == expected
}

test "a feed that two branches share defeats their group" {
  expect cuts(`
    | {-[F]-[A]-}    |
    |-{-[F]-[B]-}2/3-|
    | {-[G]-[C]-}    |
    `)
    == "A+B A+C A+G B+C B+G F"
}

test "groups nest, and can be bypassed" {
  expect cuts(`
    |-{-{-[A]-}2/2-}2/2-+-|
    | { {-[B]-}    }    | |
    | {-[C]--------}    | |
    |-[D]---------------+ |
    `)
    == "A+D B+D C+D"
}

test "a path doesn't run backward through a group to feed another branch" {
  expect cuts(`
    |-[D]-------------+-[E]-|
    |-{-[A]---}1/2----+     |
    | {-[B]-+-}             |
    | {     | }             |
    |       +-[C]-----------|
    `)
    == "A+B+D B+E C+E"
}

test "brackets have to be in pairs" {
  expect refusal("|-\{-[A]-|") == placed(:unmatched_bracket, 1, 3)
  expect refusal("|-[A]-}1/1-|") == placed(:unmatched_bracket, 1, 7)
  expect refusal(`
    |-{-[A]-}1/2-|
    |---[B]-}    |
    `)
    == placed(:unmatched_bracket, 1, 3)
  expect refusal(`
    |-{-[A]-+      |
    |       +-}1/1-|
    `)
    == placed(:unmatched_bracket, 1, 3)
}

test "a quorum has to be possible, and to match its group" {
  quorum = each("0/1", "2/1", "1", "1/", "/1", "1/1/1", "1/99999999999999999999")
  expect refusal("|-\{-[A]-}{quorum}-|") == placed(:bad_quorum, 1, 9)
  expect refusal("|-\{-[A]-}1/2-|") == placed(:wrong_branch_count(2, 1), 1, 9)
  expect refusal("|-\{-[A]-}-|") == placed(:wrong_branch_count(3, 1), 1, 9)
  expect refusal(`
    |-{-[A]-}-|
    | {-[B]-} |
    | {-[C]-} |
    | {-[D]-} |
    `)
    == placed(:wrong_branch_count(3, 4), 1, 9)
}

test "a group has one exit" {
  expect refusal("|-\{-[A]-} |") == placed(:bad_exit, 1, 9)
  expect refusal(`
    |-{-[A]-}1/2-|
    | {-[B]-}----|
    `)
    == placed(:bad_exit, 1, 9)
}

test "a group that nothing feeds, or that bare wire satisfies, is refused" {
  expect refusal("| \{-[A]-}1/1-|") == placed(:not_on_a_path, 1, 5)
  expect refusal(`
    |-{-[A]-}1/2-|
    | {-----}    |
    `)
    == mistake.overall(:cannot_fail)
}

test "separate feeds aren't taken for one bus" {
  expect refusal(`
    |-[Feed A]-{-[Ch 1]-}2/3-|
    |-[Feed B]-{-[Ch 2]-}    |
    |-[Feed C]-{-[Ch 3]-}    |
    `)
    == placed(:separate_feeds, 2, 12)

  // The bracket would carry the bare wire to B, past the feed.
  expect refusal(`
    |-----{-[A]-}2/2-|
    |-----{     }    |
    |-[F]-{-[B]-}    |
    `)
    == placed(:separate_feeds, 3, 7)
}

test "separate feeds are refused, even if one branch has no feed" with scenarios {
  input = `
    |--[Feed A]--{--[C1]--}--|
    |--[Feed B]--{--[C2]--}  |
    |            {--[C3]--}  |
    `

  expect_mistake(input, "line 2, column 14: separate wires enter this group")
}

test "a feed into one branch doesn't reach the others backward through the bracket" {
  // X can't get to B or C from left to right, so S alone would stop the service.
  expect refusal(`
    |-[X]----+          |
    |     {--+-[A]-}    |
    |-[S]-{----[B]-}2/3-|
    |     {----[C]-}    |
    `)
    == placed(:fed_from_inside, 2, 7)

  // The same goes for the rail itself, and for a path that runs back through a vertical block.
  expect refusal(`
    |-------+          |
    |     {-+-[A]-}    |
    |-[S]-{---[B]-}2/2-|
    `)
    == placed(:fed_from_inside, 2, 7)
  expect refusal(`
    |-[X]-----+          |
    |     {   +-[A]-}    |
    |     {   |     }    |
    |     {  [T]    }    |
    |     {   |     }    |
    |     {---+     }    |
    |-[S]-{-----[B]-}2/2-|
    `)
    == placed(:fed_from_inside, 6, 7)
}

test "a side feed is refused in a group that's neither the first nor the last" {
  expect refusal(`
    |-{-[P]-}--[F]-{-[A]----}--{-[X]-}-|
    | {-[Q]-}      {-[B]----}  {-[Y]-} |
    | {-[R]-}      {-+-[C]--}  {-[Z]-} |
    |                |                 |
    |-[G]------------+                 |
    `)
    == placed(:fed_from_inside, 3, 16)
}

test "a side feed is refused when the group's wire enters on its top line" with scenarios {
  input = `
    |--[F]--+--{-----[A]--}--|
    |       |  {-----[B]--}  |
    |       |  {--+--[C]--}  |
    |       |     |          |
    |       +-[G]-+          |
    `

  expect_mistake(input, "line 3, column 12: a path from outside gets to this \{")
}

test "a side feed is judged by where it joins its branch, whichever lines the group is fed on" {
  fed_lines = each(1..8)  // a bit for each branch's line
  (is_from_rail, is_ahead) = (each(false, true), each(false, true))
  side = each("[G]", "---")
  style = Style { alphabet: :ascii, is_upside_down: each(false, true) }

  // What's to the left of the bracket. The side feed is on the last line.
  margins = List.filled_by(5, at => {
    has_wire = at == 4 or (fed_lines >> at) % 2 == 1
    start = if is_from_rail {
      if has_wire { "------" } else { "      " }
    } else {
      if at == 0 { "-[F]-+" } else if has_wire { "     +" } else { "     |" }
    }

    "|{start}{if has_wire { "-" } else { " " }}"
  })

  drawing = style.apply("""
    {margins[0]}\{-------[A]-}2/3-|
    {margins[1]}\{-------[B]-}    |
    {margins[2]}\{-{if is_ahead { "---" } else { "[T]" }}-+-[C]-}    |
    {margins[3]}      |          |
    {margins[4]}--{side}-+          |
    """)

  if is_ahead {
    expect refusal(drawing) == placed(:fed_from_inside, 3, 9)
  } else {
    in_group = if side == "[G]" { "A+B A+C A+G+T B+C B+G+T" } else { "A+B A+C B+C" }
    expect cuts(drawing) == "{in_group}{if is_from_rail { "" } else { " F" }}"
  }
}

test "a feed can join a branch after its first block, and a block can be bypassed there" {
  expect cuts(`
    |-[X]---------+          |
    |       {-[T]-+-[A]-}    |
    |-[S]---{-------[B]-}2/2-|
    `)
    == "A B S T+X"
  expect cuts(`
    |-[S]-{-[T]-+-[A]-}2/2-|
    |     {-----+     }    |
    |     {-------[B]-}    |
    `)
    == "A B S"
}

test "feeds can be drawn inside their branches, or as one bus" {
  expect cuts(`
    |-{-[A]-[1]-}2/3-|
    |-{-[B]-[2]-}    |
    |-{-[C]-[3]-}    |
    `)
    == "1+2 1+3 1+B 1+C 2+3 2+A 2+C 3+A 3+B A+B A+C B+C"
  expect cuts(`
    |-[A]-+-{-[1]-}2/3-|
    |-[B]-+-{-[2]-}    |
    |-[C]-+ {-[3]-}    |
    `)
    == "1+2 1+3 2+3 A+B+C"
}

test "a bracket can feed the one inside it on several lines" {
  expect cuts(`
    |-[S]-{-{-[A]-}1/2-}2/2-|
    |     {-{-[B]-}    }    |
    |     {-[C]--------}    |
    `)
    == "A+B C S"
}
