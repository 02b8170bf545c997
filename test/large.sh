#!/bin/sh
# Runs the built program, $PROGRAM, on 50,000 devices, which is far more than a ship has.
set -eu

# write_table SHIFT: every device's address and deck move along by SHIFT.
write_table() {
  awk -v shift="$1" 'BEGIN {
    print "name,address,deck,serial"
    for (n = 0; n < 50000; n++) {
      at = n + shift
      printf "device-%d,10.1.%d.%d,deck-%d,SN%d\n", n, at / 256, at % 256, at % 40, n
    }
  }' > ship/equipment.csv
}

mkdir ship
write_table 0
"$PROGRAM" sync ship > out 2> log
test "$(cat ship/decks/*.hosts | wc -l)" = 50000

# Each device wants the next one's address, and the last one's is taken, so every address waits.
write_table 1
echo '10.1.195.80 squatter' >> ship/decks/deck-0.hosts
if "$PROGRAM" sync ship > out 2> log; then exit 1; fi
test "$(grep -c '^Duplicate address' ship/review.txt)" = 50000
grep -q '^10.1.0.0  *device-0$' ship/decks/deck-1.hosts

sed -i '/squatter/d' ship/decks/deck-0.hosts
"$PROGRAM" sync ship > out 2> log
grep -q '^10.1.0.1  *device-0$' ship/decks/deck-1.hosts

# Every device is renamed ashore, and keeps its serial number.
sed -i 's/device-/unit-/' ship/decks/*.hosts
"$PROGRAM" sync ship > out 2> log
test "$(grep -c '^unit-\([0-9]*\),.*,SN\1$' ship/equipment.csv)" = 50000

# An old copy of the table has every old name, and none of them goes across.
sed -i 's/^unit-/device-/' ship/equipment.csv
if "$PROGRAM" sync ship > out 2> log; then exit 1; fi
test "$(grep -c '^Clash: equipment.csv was saved without' ship/review.txt)" = 50000

# They're all settled at once, and come back with the next old copy.
cp ship/equipment.csv open
"$PROGRAM" settle ship decks --all > out 2> log
test "$(grep -c '^unit-\([0-9]*\),.*,SN\1$' ship/equipment.csv)" = 50000
test "$(grep -c '^Settled: unit-' out) $(wc -l < ship/settled.txt)" = '50000 50000'
cp open ship/equipment.csv
if "$PROGRAM" sync ship > out 2> log; then exit 1; fi
test "$(grep -c '^Clash: equipment.csv was saved without' ship/review.txt)" = 50000

# Nothing goes across from a table that's cut off, while every line's alias is one device's name.
truncate -s 100010 ship/equipment.csv
sed -i 's/$/ unit-0/' ship/decks/*.hosts
if "$PROGRAM" sync ship > out 2> log; then exit 1; fi
test ! -s log
grep -q 'it has no line ending' ship/review.txt
test "$(grep -c '^Duplicate name: unit-0 is also an alias' ship/review.txt)" = 49999

# On a new ship, each row wants the next line's address. The last is taken, so all are refused.
rm -r ship
mkdir ship
write_table 0
"$PROGRAM" sync ship > out 2> log
rm -r ship/.twoshapes
write_table 1
echo '10.1.195.80 squatter' >> ship/decks/deck-0.hosts
if "$PROGRAM" sync ship > out 2> log; then exit 1; fi
if "$PROGRAM" settle ship table --all > out 2> log; then exit 1; fi
test "$(grep -c 'as its address is taken$' out)" = 50000

sed -i '/squatter/d' ship/decks/deck-0.hosts
"$PROGRAM" settle ship table $(seq -f 'DEVICE-%.0f' 0 49999) > out 2> log
grep -q '^10.1.0.1  *device-0$' ship/decks/deck-1.hosts

# 200 decks each have 250 rows that say auto, and room for all but the last.
rm -r ship
mkdir -p ship/decks
for deck in $(seq 0 199); do echo "10.2.$deck.5 switch-$deck" > "ship/decks/deck-$deck.hosts"; done
awk 'BEGIN {
  print "name,address,deck"
  for (n = 0; n < 50000; n++) printf "device-%d,auto,deck-%d\n", n, n % 200
}' > ship/equipment.csv
if "$PROGRAM" sync ship > out 2> log; then exit 1; fi
test "$(grep -c '^No address' ship/review.txt)" = 200
grep -q '^device-49799,10.2.199.254,deck-199$' ship/equipment.csv

# Each row says auto again, and gets the address that it had.
cp ship/equipment.csv filled
sed -i 's/,10[0-9.]*,/,auto,/' ship/equipment.csv
if "$PROGRAM" sync ship > out 2> log; then exit 1; fi
cmp filled ship/equipment.csv
test "$(head -1 ship/review.txt)" = '200 things to review.'

# Every line has details and is moved, and old copies of the deck files then lose them all.
rm -r ship
mkdir ship
write_table 0
"$PROGRAM" sync ship > out 2> log
sed -i 's/device-\(.*\)/& alias-\1 # Note \1/' ship/decks/*.hosts
for deck in $(seq 0 39); do echo '# Empty' > "ship/decks/aft-$deck.hosts"; done
sed -i 's/,deck-/,aft-/' ship/equipment.csv
"$PROGRAM" sync ship > out 2> log
for file in ship/decks/*.hosts; do echo '# Empty' > "$file"; done
if "$PROGRAM" sync ship > out 2> log; then exit 1; fi
"$PROGRAM" settle ship table --all > out 2> log
test "$(cat ship/decks/*.hosts | grep -c 'device-\([0-9]*\) alias-\1 # Note \1$')" = 50000

# Those lines' update is unseen, so a new name at each address is another device.
mkdir restored
cp ship/decks/*.hosts restored
sed -i 's/device-/other-/' ship/decks/*.hosts
if "$PROGRAM" sync ship > out 2> log; then exit 1; fi
test "$(grep -c '^Clash' out) $(grep -c '^Duplicate address' out)" = '50000 50000'
cp restored/*.hosts ship/decks
"$PROGRAM" sync ship > out 2> log

# A separator slips into every row.
cp ship/equipment.csv whole
sed -i '1s/$/,/; 2,$s/,/,,/' ship/equipment.csv
if "$PROGRAM" sync ship > out 2> log; then exit 1; fi
test "$(grep -c 'its address is in the wrong column' out)" = 50000
test ! -s log

# Every row is renamed, to a name that a technician has just given to another device.
sed 's/^device-/unit-/' whole > ship/equipment.csv
awk -F, 'NR > 1 { sub(/^10.1/, "10.2", $2); print $2, $1 }' ship/equipment.csv > ship/decks/new.hosts
if "$PROGRAM" sync ship > out 2> log; then exit 1; fi
test "$(head -1 out) $(grep -c '^Duplicate name: unit-' out)" = '50,000 things to review. 50000'
rm ship/decks/new.hosts
"$PROGRAM" sync ship > out 2> log
test "$(cat ship/decks/*.hosts | grep -c 'unit-\([0-9]*\) alias-\1 # Note \1$')" = 50000
