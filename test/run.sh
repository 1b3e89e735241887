#!/bin/sh
# Runs the built program, $PROGRAM, on real files. It starts in an empty folder.
set -eu

scan() {
  printf 'routing: %s\naccount: 12345\nserial: %s\namount: 950.00\n\nII*' "$2" "$3" > "in/$1"
}

expect_text() {
  grep -qF -- "$2" "$1" || { echo "expected '$2' in $1, but got: $(cat "$1")"; exit 1; }
}

mkdir in
echo routing,account,serial,amount,reason,returned_at > returns.csv
scan a 021000021 70
scan b 021000021 70
scan c 021000022 70
"$PROGRAM" in --returns returns.csv --records out 2> log
expect_text log 'read=3 passed=1 flagged=1 rejected=1'
