#!/bin/sh
# Tests who may edit a deck file that the built program, $PROGRAM, creates as root.
set -eu

touch probe
if ! { chown 1001 probe && setpriv --bounding-set -chown true; } 2> /dev/null; then
  echo "it needs root and setpriv" > "$SKIP_FILE"
  exit 0
fi

# expect_access DECK 'MODE USER GROUP'
expect_access() {
  found=$(stat -c '%a %u %g' "ship/decks/$1.hosts")
  test "$found" = "$2" || { echo "$1.hosts has $found, and not $2"; exit 1; }
}

umask 022
mkdir ship
printf 'name,address,deck\nradar,10.0.0.1,bridge\npump,10.0.0.3,hold\n' > ship/equipment.csv
"$PROGRAM" sync ship > out 2>&1
expect_access bridge "644 0 $(id -g)"

chown 1001:2001 ship/decks/bridge.hosts
chmod 664 ship/decks/bridge.hosts
sed -i 's/bridge/mast/' ship/equipment.csv
"$PROGRAM" sync ship > out 2>&1
expect_access mast '664 1001 2001'

# Without this capability, root can give a file only a group that it's in, like anyone else.
for case in "2001 666 644" "2001 660 644" "$(id -g) 660 660"; do
  set -- $case
  chown "1001:$1" ship/decks/bridge.hosts
  chmod "$2" ship/decks/bridge.hosts
  sed -i "s/10.0.0.3,.*/10.0.0.3,tank-$1-$2/" ship/equipment.csv
  setpriv --bounding-set -chown --inh-caps -chown "$PROGRAM" sync ship > out 2>&1
  expect_access "tank-$1-$2" "$3 0 $(id -g)"
done
