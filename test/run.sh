#!/bin/sh
# Runs the built program, $PROGRAM, with a real watch and real signals. It starts in an empty folder.
set -eu

image() {
  printf 'routing: %s\naccount: 12345\nserial: %s\namount: 950.00\n\nII*' "$1" "$2"
}

# Waits for a file to get its verdict, for less time than the program takes to poll.
await() {
  for _ in $(seq 200); do
    if [ -e out/"$1"/*/"$2" ]; then return; fi
    sleep 0.1
  done
  echo "$2 wasn't $1: $(cat log)"
  exit 1
}

mkdir in
echo routing,account,serial,amount,reason,returned_at > returns.csv
image 021000021 70 > in/first
timeout 100 "$PROGRAM" in --returns returns.csv --records out --new-records 2> log &
watcher=$!
trap 'kill $watcher 2> /dev/null || true' EXIT
await passed first

# A file that's still open isn't taken, even when others are.
exec 3> in/slow
printf 'routing: 021000021\n' >&3
mkfifo in/pipe
odd_name=$(printf 'co,py "\377\n=1')
image 021000021 70 > "in/$odd_name"
image 021000022 70 > in/misread
await flagged "$odd_name"
await rejected misread
test -e in/slow
printf 'account: 12345\nserial: 71\namount: 950.00\n\n' >&3
exec 3>&-
await passed slow

# Nor is one that's begun again while the watch waits for its turn.
exec 4< out/turn
flock 4
image 021000021 74 > in/resent
sleep 2
exec 3> in/resent
image 021000021 74 | head -c 20 >&3
flock -u 4
sleep 2
test -e in/resent
image 021000021 74 | tail -c +21 >&3
exec 3>&- 4<&-
await passed resent

echo "021000021,12345,70,950.00,NSF,$(date -u +%FT%TZ)" >> returns.csv
image 021000021 70 > in/.again
mv in/.again in/again
await passed again

kill $watcher
code=0
wait $watcher || code=$?
test $code = 143

# The next run remembers all of that, and a mistyped one is refused.
image 021000021 70 > in/fourth
code=0
"$PROGRAM" in --returns returns.csv --records uot --once 2> log || code=$?
test $code = 1
test ! -e uot
grep -q 'uot.* has no history' log
"$PROGRAM" in --returns returns.csv --records out --once 2> log
grep -q 'read=1 passed=0 flagged=1 rejected=0' log
test "$(cat out/reports/*/review.csv | grep -c REVIEW)" = 2
test "$(ls -A in)" = pipe

# Strays in working/ are left alone, even under the longest and oddest name that a scan has.
long_name=$(printf '\377%.0s' $(seq 255))
mkdir out/working/@eaDir "out/working/$long_name"
mkfifo out/working/fifth
image 021000021 72 > in/fifth
image 021000021 73 > "in/$long_name"
"$PROGRAM" in --returns returns.csv --records out --once 2> log
grep -q 'read=2 passed=2 flagged=0 rejected=0' log
test -d out/working/@eaDir -a -d "out/working/$long_name" -a -p out/working/fifth
test "$(ls -A in)" = pipe
