#!/bin/sh
# Tests the built program, $PROGRAM, when it may not replace one of an update's files. Without these
# capabilities, root can no more replace another user's file in a sticky folder than anyone else.
set -eu

capabilities=-fowner,-chown
touch probe
if ! { chown 1001 probe && setpriv --bounding-set $capabilities true; } 2> /dev/null; then
  echo "it needs root and setpriv" > "$SKIP_FILE"
  exit 0
fi

sync_ship() {
  code=0
  setpriv --bounding-set $capabilities --inh-caps $capabilities "$PROGRAM" sync ship > out 2>&1 ||
    code=$?
}

contents() { tail -n +1 ship/equipment.csv ship/decks/*.hosts; }
change_times() { stat -c '%n %z' ship/equipment.csv ship/decks/*.hosts; }

for file in equipment.csv decks/bridge.hosts decks/hold.hosts; do
  rm -rf ship
  mkdir ship
  printf 'name,address,deck\nradar,10.0.0.1,bridge\npump,10.0.0.3,hold\n' > ship/equipment.csv
  "$PROGRAM" sync ship > out 2>&1

  # This update has to write all three files.
  sed -i 's/bridge/hold/' ship/equipment.csv
  sed -i 's/10.0.0.3/10.0.0.4/' ship/decks/hold.hosts
  chown 1001 ship ship/decks "ship/$file"
  chmod +t ship ship/decks
  before=$(contents)
  sync_ship
  test $code = 2 || { cat out; exit 1; }
  test "$(contents)" = "$before" || { echo "half updated, around $file"; exit 1; }
  grep -qx "Can't use $file" ship/review.txt || { cat ship/review.txt; exit 1; }

  # Trying again doesn't swap the other files in and out, which would wake the watcher for ever.
  before=$(change_times)
  sleep 0.05
  sync_ship
  test $code = 2
  test "$(change_times)" = "$before" || { echo "the other files were touched"; exit 1; }

  chmod -t ship ship/decks
  sync_ship
  test $code = 0
  grep -q '^pump,10.0.0.4,' ship/equipment.csv
  grep -q radar ship/decks/hold.hosts
done
