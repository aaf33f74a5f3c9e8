#!/bin/sh
# A chat of a million messages gets its plain record's poster from the built program, $PROGRAM.
set -e

# Only the notice on the last line says that the month comes first.
awk 'BEGIN {
  print "[1/1/00, 0:00] Old Friends: Messages are encrypted." > "chat"
  for (i = 0; i < 1000000; i++) {
    year = i % 19; month = 1 + i % 12; day = 1 + i % 11; who = i % 1000
    clock = sprintf("%d:%02d", i % 23, i % 59)
    printf "[%d/%d/%02d, %s] P%d: see you at 10:00\nor later\n", month, day, year, clock, who > "chat"
    printf "20%02d-%02d-%02d %s %s\n", year, month, day, clock, (who < 2 ? "Ruth" : "P" who) > "plain"
  }
  print "[12/31/19, 0:00] P0 left" > "chat"
}'

"$PROGRAM" plain > expected
"$PROGRAM" chat --chat --ignore 'old friends' --rename P0=Ruth --rename p1=Ruth > out 2> err
cmp expected out
[ "$(cat err)" = 'messages: 1000000, notices: 2, other lines: 1000000' ]
