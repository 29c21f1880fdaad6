#!/bin/sh
# Runs the built program, $PROGRAM, on README.md's example, and on made-up lines of up to 1,000 km.
set -eu
project="$(dirname "$0")/.."
make_surveys="$project/examples/make-surveys.sh"

draw() { "$PROGRAM" --native native.csv --on on.csv --off off.csv "$@"; }

expect_count() {
  count=$(grep -c -- "$2" "$3" || true)
  [ "$count" = "$1" ] || { echo "expected $1 of '$2' in $3, but got $count"; exit 1; }
}

# Runs a command that has to exit with this code, and leaves its standard error in `refusal`.
expect_exit() {
  expected=$1
  shift
  status=0
  "$@" 2> refusal || status=$?
  [ "$status" = "$expected" ] || { echo "expected exit code $expected from $*, but got $status" >&2; exit 1; }
}

# README.md's indented lines are `stet build`, a command, and just what that command prints.
sed -n 's/^    //p' "$project/README.md" > shown
mkdir tmp
cp "$PROGRAM" tmp/main
cp -R "$project/examples" examples
sh -c "$(sed -n 2p shown)" > printed 2>&1
tail -n +3 shown | cmp - printed
expect_count 1 'Short from 10 to 20 m' tmp/profile.svg

sh "$make_surveys"
draw > printed.svg 2> warnings
draw --out saved.svg 2> /dev/null
cmp printed.svg saved.svg
expect_count 1 'Old fence .* only in the native survey' warnings
expect_count 1 'New valve .* only in the on and off surveys' warnings
expect_count 1 'Short from .* to 1560 m' saved.svg
expect_count 1 'Shift unknown from 1560 to 1590 m' saved.svg
expect_count 1 'Short from 1590 to' saved.svg
expect_count 11 'class=.marker' saved.svg
expect_count 0 'Check the surveys' saved.svg

# With --halfway, the stretches on either side of the road still stop at it.
draw --halfway > halfway.svg 2> halfway.warnings
cmp warnings halfway.warnings
expect_count 1 'Short from .*[13579] to 1560 m' halfway.svg
expect_count 1 'Short from 1590 to .*[13579] m' halfway.svg

# Without its minus signs, the native survey would clear the whole line.
tr -d - < native.csv > unsigned.csv
"$PROGRAM" --native unsigned.csv --on on.csv --off off.csv > unsigned.svg 2> warnings
expect_count 1 'are its minus signs missing' warnings
expect_count 1 '>Check the surveys: minus signs.<' unsigned.svg

"$PROGRAM" --native native.csv --on off.csv --off on.csv > swapped.svg 2> warnings
expect_count 1 'are they swapped' warnings
expect_count 1 '>Check the surveys: on against off.<' swapped.svg

# A survey isn't saved over under another name.
ln -s off.csv soft.svg
ln off.csv hard.svg
for link in soft.svg hard.svg; do
  expect_exit 2 draw --out "$link"
  expect_count 1 'is one of the surveys' refusal
done

# A link loop is blamed on the option that names it.
ln -s loop loop
expect_exit 3 draw --out loop
expect_count 1 "can't write the picture" refusal

expect_exit 2 "$PROGRAM" --native native.csv --on on.csv --off loop --out saved.svg
cmp printed.svg saved.svg

# Half a million readings in each survey, with a post every 300 m and two that aren't shared.
sh "$make_surveys" 1000000
draw --out long.svg 2> warnings
expect_count 3336 'class=.marker' long.svg
expect_count 1 '</svg>' long.svg
expect_count 0 'Check the surveys' long.svg
[ "$(wc -c < long.svg)" -lt 3000000 ]

# The widest picture of that line has the same stretches and ticks.
draw --width 1000000 --out wide.svg 2> /dev/null
grep -o '<title>[^<]*' long.svg > long.titles
grep -o '<title>[^<]*' wide.svg | cmp - long.titles

# The list has a row for each of that picture's stretches.
draw --list > long.csv 2> /dev/null
expect_count "$(grep -c 'class=.shortfall' long.svg)" '^short,' long.csv
expect_count "$(grep -c 'class=.unknown' long.svg)" '^unknown,' long.csv

# 100,000 short stretches among as many markers, which are spread out and then all at one spot.
for spacing in 2 0; do
  awk -v spacing="$spacing" 'BEGIN {
    header = "chainage_m,potential_mv,marker"
    print header > "native.csv"; print header > "on.csv"; print header > "off.csv"
    for (i = 0; i < 100000; i++) {
      printf "%d,-600,\n%d,,M%d\n", 2 * i, spacing * i, i > "native.csv"
      printf "%d,-900,\n%d,,M%d\n", 2 * i, spacing * i, i > "on.csv"
      printf "%d,%d,\n%d,-750,\n%d,,M%d\n", 2 * i, -601 - i % 99, 2 * i - 1, spacing * i, i > "off.csv"
    }
  }'
  timeout 60 "$PROGRAM" --native native.csv --on on.csv --off off.csv --list --width 1000000 \
    --out many.svg > "many-$spacing.csv" 2> /dev/null
  expect_count 100000 '^short,' "many-$spacing.csv"
done

expect_count 1 '^short,1011,199980,199980,0,199980,1,-600,-601,-900,M99990,0$' many-2.csv
expect_count 1 '^short,1011,199980,199980,0,199980,1,-600,-601,-900,M0,199980$' many-0.csv

# With --halfway, each is 1 m long, but for the first and the last. Where the crew digs is the same.
timeout 60 "$PROGRAM" --native native.csv --on on.csv --off off.csv --list --width 1000000 \
  --halfway --out many.svg > halfway.csv 2> /dev/null
expect_count 1 '^total short,,,,99999,' halfway.csv
cut -d, -f1,6- many-0.csv > spots.csv
cut -d, -f1,6- halfway.csv | cmp - spots.csv

# A list that can't be printed exits with 3, whether the disk is full or the reader has gone.
expect_exit 3 draw --list > /dev/full
expect_count 1 "can't write the list" refusal

mkfifo pipe
head -n 1 < pipe > /dev/null &
expect_exit 3 draw --list > pipe
wait
expect_count 1 "can't write the list" refusal

# Half a million rows: near misses by turns, then a logger's -9999, in a file with no last line end.
awk 'BEGIN {
  header = "note,marker,chainage_m,potential_mv"
  print header > "native.csv"; print header > "on.csv"; printf "%s", header > "off.csv"
  for (i = 0; i < 500000; i++) {
    post = i ? "" : "A"
    printf ",%s,%d,-600\n", post, 2 * i > "native.csv"
    printf ",%s,%d,-900\n", post, 2 * i > "on.csv"
    printf "\n,%s,%d,%d", post, 2 * i, (i < 400000 ? -699 - 2 * (i % 2) : -9999) > "off.csv"
  }
}'
draw --out crowded.svg 2> warnings
expect_count 1 'the off survey ends in a digit' warnings
expect_count 1 '100000 of 500000 readings below -3000 mV, the first at 800000 m' warnings
expect_count 200000 'class=.shortfall' crowded.svg
expect_count 1 "^<path [^>]* opacity='0.24'/>$" crowded.svg

# Two ditto marks would swallow all but a few of those rows.
sed '3s/^/"/; 499999s/^/"/' on.csv > dittos.csv
expect_exit 1 "$PROGRAM" --native native.csv --on dittos.csv --off off.csv
[ "$(cat refusal)" = 'shift-profile: dittos.csv: line 3: a quoted cell runs over other rows' ]
