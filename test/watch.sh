#!/bin/sh
# Tests the built watcher, $PROGRAM, with real editors' ways of saving. It runs in an empty folder.
set -eu

# wait_for TEST...: waits up to 20 seconds for the test to pass.
wait_for() {
  for _ in $(seq 200); do
    if "$@"; then return; fi
    sleep 0.1
  done
  echo "still not true: $*"
  cat log ship/review.txt
  exit 1
}

mkdir ship
printf 'name,address,deck,maker\nradar,10.0.0.1,bridge,Furuno\n' > ship/equipment.csv
"$PROGRAM" watch ship 2> log &
watcher=$!
trap 'kill $watcher 2> /dev/null || true' EXIT
wait_for grep -qs radar ship/decks/bridge.hosts

# A save by renaming a new file over the old one, and one by appending.
sed -i 's/10.0.0.1/10.0.0.8/' ship/equipment.csv
wait_for grep -q 10.0.0.8 ship/decks/bridge.hosts
echo '10.0.0.2 gyro # May' >> ship/decks/bridge.hosts
wait_for grep -q '^gyro,10.0.0.2,bridge,$' ship/equipment.csv

# A slow save in place isn't read until it's closed, though its first half looks like a removal.
exec 3> ship/decks/bridge.hosts
echo '10.0.0.9 radar' >&3
sleep 1.5
grep -q '^radar,10.0.0.8' ship/equipment.csv
echo '10.0.0.2 gyro # May' >&3
exec 3>&-
wait_for grep -q '^radar,10.0.0.9' ship/equipment.csv
if grep removed log; then exit 1; fi

# The whole folder of decks is replaced, as by a delivery from shore.
mkdir delivery
cp ship/decks/bridge.hosts delivery/wheelhouse.hosts
mv ship/decks old
mv delivery ship/decks
wait_for grep -q '^radar,10.0.0.9,wheelhouse,Furuno$' ship/equipment.csv

# Both sides are busy at once, and each line gets across.
for n in $(seq 20); do echo "10.1.0.$n shore-$n" >> ship/decks/wheelhouse.hosts; sleep 0.$((n % 5)); done &
shore=$!
for n in $(seq 20); do echo "ship-$n,10.2.0.$n,wheelhouse," >> ship/equipment.csv; sleep 0.$((n % 5)); done
wait $shore
has_all() { test "$(grep -c -e shore- -e ship- "$1")" = 40; }
wait_for has_all ship/equipment.csv
wait_for has_all ship/decks/wheelhouse.hosts
wait_for grep -q 'Nothing to review' ship/review.txt

# Clashes are settled beside the watcher, by two commands at once. The open file holds it up
# until both sides are saved.
exec 3> ship/decks/aft.hosts
sed -i 's/^10.1.0./10.3.0./' ship/decks/wheelhouse.hosts
sed -i 's/,10.1.0./,10.4.0./' ship/equipment.csv
exec 3>&-
wait_for grep -q '^20 things' ship/review.txt
"$PROGRAM" settle ship table --all > first 2>&1 &
settler=$!
"$PROGRAM" settle ship table --all > second 2>&1
wait $settler
test "$(cat first second | grep -c '^Settled')" = 20
test "$(grep -c '^[0-9-]*T[0-9:]*Z kept table: shore-' ship/settled.txt)" = 20
test "$(grep -c '^10.4.0.' ship/decks/wheelhouse.hosts)" = 20
if "$PROGRAM" sync ship 2> refusal; then exit 1; fi
grep -q 'another copy' refusal

kill -TERM $watcher
status=0
wait $watcher || status=$?
test $status = 143

# The watcher doesn't carry on in a folder that has been moved away.
"$PROGRAM" watch ship 2> log &
watcher=$!
wait_for grep -q 'Nothing to review' log
mv ship elsewhere
status=0
wait $watcher || status=$?
trap - EXIT
test $status = 2
