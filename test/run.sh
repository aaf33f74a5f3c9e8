#!/bin/sh
# Tests the output and exit codes of the built program, $PROGRAM. It runs in an empty folder.
set -e

printf '2024-03-01 Ada\n2024-03-09 Ben\n' > record
"$PROGRAM" record > out
grep -q Ada out
"$PROGRAM" --help | grep -q usage
