#!/bin/sh
# Runs the built program, $PROGRAM, on the example, and checks its output and exit codes.
set -eu
example=$(dirname "$0")/../example

"$PROGRAM" "$example/holdings.csv" "$example/returns.csv" \
  --cash 25000 --fee 9.95 --fee-percent 0.05 > out
diff "$example/report.txt" out

# A pipe can only be read once, so it takes another route.
cat "$example/returns.csv" | "$PROGRAM" "$example/holdings.csv" /dev/stdin \
  --cash 25000 --fee 9.95 --fee-percent 0.05 > out
diff "$example/report.txt" out

code=0
"$PROGRAM" missing "$example/returns.csv" 2> err || code=$?
test "$code" = 2
grep -qF 'no such file or folder' err

"$PROGRAM" --help | grep -qF usage
