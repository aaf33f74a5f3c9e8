#!/bin/sh
# Runs a million entries by a thousand people through the built program, $PROGRAM.
set -e

# The crowd writes in January of each year, and Quiet writes in three Julys.
awk 'BEGIN {
  for (i = 0; i < 1000000; i++)
    printf "%d-01-%02d %02d:%02d P%d\n", 2000 + i % 19, 1 + i % 31, i % 23, i % 59, i % 1000
  for (year = 2001; year <= 2003; year++) printf "%d-07-01 Quiet\n", year
}' > record

"$PROGRAM" record --half-life 1d > out
grep -q 'Without Quiet, the furnace would have stood cold' out
grep -q ' 6 DAYS LONGER ' out
[ "$(grep -c 'more cold without P' out)" = 1000 ]

# Those who are named and the others add up to the whole crew, and to all of its pushes.
"$PROGRAM" record --half-life 1d --top 1 > out
grep -q 'and 1,000 others, with 1,000,000 pushes of air between them' out
[ "$(grep -c 'more cold without' out)" = 0 ]

"$PROGRAM" record > out
grep -q '1,000,003 pushes of air by a crew of 1,001' out
