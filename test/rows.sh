#!/bin/sh
# Times the built program, $PROGRAM, on rows of groups and on the same blocks drawn with +.
set -eu

# Draws 40 copies in series of the picture on standard input, over 20 hosts. In the first, [H_0]
# to [H_5] are the first six hosts, and each copy moves on by one. A dot is a blank.
draw_row() {
  awk '{
    line = substr($0, length($0))
    for (copy = 0; copy < 40; copy++) {
      piece = $0
      for (at = 0; at < 6; at++) gsub("H_" at, sprintf("H%02d", (copy + at) % 20), piece)
      line = line piece
    }
    print "|" line "|"
  }' | tr . ' '
}

# Reports on the file $1 into $1.out, and prints the processor time in hundredths of a second.
time_report() {
  ("$PROGRAM" "$1" > "$1.out"; times) | awk -F '[ms]' 'END { print int(($1 * 60 + $2) * 100) }'
}

# The row of the picture on standard input has $2 combinations of $1 failures. It takes about one
# and a half times as long as with +, and the rest of the allowance is for a busy machine.
expect_quick_row() {
  draw_row > groups
  sed 's/[{}]/+/g; s,[0-9]/[0-9],---,g' groups > joints
  with_groups=$(time_report groups)
  with_joints=$(time_report joints)
  grep -qx "Combinations of $1 failures that stop the service: $2" groups.out
  if [ "$1" = 6 ]; then cmp groups.out joints.out; fi
  if [ "$with_groups" -gt $((3 * with_joints)) ]; then
    echo "this row took ${with_groups}0 ms, against ${with_joints}0 ms with +:"
    cut -c 1-60 groups
    exit 1
  fi
}

expect_quick_row 6 20 <<'END'
{-[H_0]-}1/6-
{-[H_1]-}....
{-[H_2]-}....
{-[H_3]-}....
{-[H_4]-}....
{-[H_5]-}....
END

# Just the runs of six neighbors are fatal.
for first in $(seq 0 19); do
  run=$(for at in $(seq 0 5); do printf '[H%02d]\n' $(((first + at) % 20)); done | sort)
  grep -qxF "  $(echo "$run" | paste -s -d + - | sed 's/+/ + /g')" groups.out
done

# The rule makes no difference.
expect_quick_row 5 100 <<'END'
{-[H_0]-}2/6-
{-[H_1]-}....
{-[H_2]-}....
{-[H_3]-}....
{-[H_4]-}....
{-[H_5]-}....
END

# Nor does it matter that a later group begins on an earlier line, or that some are drawn with +.
expect_quick_row 6 20 <<'END'
..........................{-[H_0]-}....
..........................{-[H_1]-}....
{-[H_0]-}1/6-+-[H_0]-+----{-[H_2]-}1/6-
{-[H_1]-}....+-[H_1]-+....{-[H_3]-}....
{-[H_2]-}....+-[H_2]-+....{-[H_4]-}....
{-[H_3]-}....+-[H_3]-+....{-[H_5]-}....
{-[H_4]-}....+-[H_4]-+.................
{-[H_5]-}....+-[H_5]-+.................
END

# Nor that they nest.
expect_quick_row 6 20 <<'END'
{-{-[H_0]-}1/3-}1/2-
{.{-[H_1]-}....}....
{.{-[H_2]-}....}....
{..............}....
{.{-[H_3]-}....}....
{.{-[H_4]-}....}....
{-{-[H_5]-}1/3-}....
END
