#!/bin/sh
# Tests the built program, $PROGRAM, on a real disk. It runs in an empty folder.
set -eu

# expect_sync CODE: runs one pass, and checks its exit code.
expect_sync() {
  code=0
  "$PROGRAM" sync ship > out 2> err || code=$?
  if [ "$code" != "$1" ]; then
    echo "expected exit code $1, but got $code: $(cat out err)"
    exit 1
  fi
}

mkdir ship
printf 'name,address,deck,maker\nradar,10.0.0.1,bridge,Furuno\n' > ship/equipment.csv
expect_sync 0
grep -q '^10.0.0.1 *radar$' ship/decks/bridge.hosts

# A file keeps its permissions, and one that needs no change isn't written.
chmod 640 ship/equipment.csv
echo '10.0.0.2 gyro' >> ship/decks/bridge.hosts
before=$(stat -c '%i %y' ship/decks/bridge.hosts)
expect_sync 0
grep -q '^gyro,10.0.0.2,bridge,$' ship/equipment.csv
test "$(stat -c %a ship/equipment.csv)" = 640
test "$(stat -c %a ship/.twoshapes)" = 700
test "$(stat -c '%i %y' ship/decks/bridge.hosts)" = "$before"
test "$(ls -A ship/decks)" = bridge.hosts

# A link or a pipe that someone planted isn't read.
echo '10.0.0.9 outside' > outside
ln -s ../../outside ship/decks/link.hosts
expect_sync 2
grep -q "Can't use decks/link.hosts" ship/review.txt
rm ship/decks/link.hosts
mkfifo ship/decks/pipe.hosts
expect_sync 2
rm ship/decks/pipe.hosts
expect_sync 0
