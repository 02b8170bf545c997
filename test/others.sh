#!/bin/sh
# Tests the built program, $PROGRAM, on files that belong to another user. Without the capability
# to take a lease, Linux tells root no more about those than it tells an ordinary user.
set -eu

touch probe
if ! { chown 1001 probe && setpriv --bounding-set -lease true; } 2> /dev/null; then
  echo "it needs root and setpriv" > "$SKIP_FILE"
  exit 0
fi

# expect_sync CODE: runs one pass, and checks its exit code.
expect_sync() {
  code=0
  setpriv --bounding-set -lease --inh-caps -lease "$PROGRAM" sync ship > out 2> err || code=$?
  if [ "$code" != "$1" ]; then
    echo "expected exit code $1, but got $code: $(cat out err)"
    exit 1
  fi
}

mkdir ship
printf 'name,address,deck\nradar,10.0.0.1,bridge\ngyro,10.0.0.2,bridge\n' > ship/equipment.csv
expect_sync 0
chown 1001 ship/decks/bridge.hosts

# Half a save doesn't remove the device in its other half.
exec 3> ship/decks/bridge.hosts
echo '10.0.0.9 radar' >&3
expect_sync 2
grep -q 'another user may still be saving it' out
echo '10.0.0.2 gyro' >&3
exec 3>&-
expect_sync 0
test "$(cat err)" = 'table: changed radar: address 10.0.0.1 -> 10.0.0.9'
echo '# Seen' >> ship/equipment.csv
expect_sync 0

# A line that's added to a file after it was replaced is rescued, with the file's permissions.
chmod 640 ship/decks/bridge.hosts
exec 3>> ship/decks/bridge.hosts
sed -i 's/10.0.0.9/10.0.0.8/' ship/equipment.csv
expect_sync 0
grep -q '^10.0.0.8 radar$' ship/decks/bridge.hosts
echo '10.0.0.5 horn' >&3
exec 3>&-
expect_sync 1
rescued="ship/$(grep -o 'rescued/.*' out)/decks/bridge.hosts"
grep -q '^10.0.0.5 horn$' "$rescued"
test "$(stat -c %a "$rescued")" = 640
rm -r ship/rescued
expect_sync 0
