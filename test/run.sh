#!/bin/sh
# Runs the built program, $PROGRAM, on the example and on the largest drawings.
set -eu
project=$(dirname "$0")/..

expect_line() {
  grep -qxF -- "$1" out || { echo "expected the line '$1', but got:"; head -n 40 out; exit 1; }
}

"$PROGRAM" "$project/examples/standby.txt" > out
diff "$project/examples/standby.report" out

code=0
echo '|--[A]- -|' | "$PROGRAM" > out 2> err || code=$?
test "$code" = 1
test ! -s out
grep -q 'line 1, column 7' err

# A report that couldn't be written doesn't pass for a finished one.
expect_lost_output() {
  code=0
  "$PROGRAM" "$project/examples/standby.txt" 2> err || code=$?
  test "$code" = 3
  grep -q '^cutsets: the output is incomplete' err
}

expect_lost_output >&-
if [ -c /dev/full ]; then expect_lost_output > /dev/full; fi

# Draws a group in which $1 of $2 components are enough, each as likely to fail as not.
draw_group() {
  echo "|-{-[10]-}$(printf '%-6s' "$1/$2" | tr ' ' -)|"
  for name in $(seq 11 $(($2 + 9))); do echo "| {-[$name]-}      |"; done
  for name in $(seq 10 $(($2 + 9))); do echo "$name = 0.5"; done
}

# Such groups have the most combinations: C(20, 11) here, which are all listed.
draw_group 10 20 | "$PROGRAM" > out
expect_line 'Combinations of 11 failures that stop the service: 167,960'
test "$(grep -c '^  4.883e-4  ' out)" = 167960
test "$(grep '^  ' out | sort -u | wc -l)" -eq 167960
expect_line 'Availability: 58.8%'  # 1/2 + C(20, 10) / 2^21 is 0.588099

# A reader that stops early ends the program quietly, as it does other commands.
draw_group 10 20 > group
{ code=0; "$PROGRAM" group 2> err || code=$?; echo "$code" > code; } | head -n 1 > out
test "$(cat code)" = 141
test ! -s err

# With no --up-to, even a combination of all 24 components is listed.
draw_group 1 24 | "$PROGRAM" > out
expect_line "  5.961e-8  $(seq -f '[%g]' -s ' + ' 10 33)"

# At the limit there are C(24, 13).
draw_group 12 24 | "$PROGRAM" --up-to 2 > out
expect_line 'Combinations of 13 failures that stop the service: 2,496,144 (not listed)'
expect_line 'Availability: 58.05%'  # 1/2 + C(24, 12) / 2^25 is 0.580590

# With two of those switched off, 11 of the other 22 have to fail: C(22, 11). The options come before
# the file, which the program's limits must still take for the operand.
draw_group 12 24 > group
"$PROGRAM" --without 33 --without '[10]' --up-to 2 group > out
expect_line 'Switched off for maintenance: [10], [33]'
expect_line 'Combinations of 11 failures that stop the service: 705,432 (not listed)'
expect_line 'Availability: 41.59%'  # 1/2 - C(22, 11) / 2^23 is 0.415906

# The longest chain of needs, written against its flow. Each link is fatal with the spare.
{
  echo '|-[10]-|'
  echo '|-[33]-|'
  for name in $(seq 10 31); do echo "[$name] needs [$((name + 1))]"; done
  for name in $(seq 10 33); do echo "$name = 0.1"; done
} | "$PROGRAM" > out
expect_line '2 components, drawn as 2 blocks, and 22 not drawn'
expect_line "  [32] takes down $(seq -f '[%g]' -s ', ' 10 31)"
expect_line 'Double failures that stop the service: 23'
expect_line 'Availability: 90.886%'  # 1 - 0.1 * (1 - 0.9^23) is 0.908863

# Repeats aren't tried again for each of the 2^24 sets of failures, which would take an hour.
{ draw_group 1 24; yes '[10] needs [11] or [12]' | head -n 100000; } | "$PROGRAM" > out
expect_line "  1.193e-7  $(seq -f '[%g]' -s ' + ' 11 33)"
