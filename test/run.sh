#!/bin/sh
# Runs the built program, $PROGRAM, on the example and on a far larger game than any real one.
set -eu
project=$(dirname "$0")/..

# The plan on standard input has to get this exit code and no card. Its messages go in `refusal`.
expect_refusal() {
  code=0
  "$PROGRAM" > card 2> refusal || code=$?
  test "$code" = "$1" && test ! -s card
}

"$PROGRAM" "$project/examples/otters.csv" > card
diff "$project/examples/otters.card" card
python3 "$project/legacy/league_cards.py" < card > replayed
grep -qx 'Mary Jo: minutes 37.5, reentries 0' replayed

# Twenty children rotate through eleven positions, for 5,000 periods of a minute each.
rotation() {
  awk -v limit="$1" 'BEGIN {
    printf "Reentries,%s\nSquad", limit
    for (child = 0; child < 20; child++) printf ",c%d", child
    printf "\nMinutes"
    for (period = 0; period < 5000; period++) printf ",1"
    for (position = 0; position < 11; position++) {
      printf "\np%d", position
      for (period = 0; period < 5000; period++) printf ",c%d", (position + period) % 20
    }
  }'
}

rotation 250 | "$PROGRAM" > card
test "$(grep -c REPLACE card)" = 4999
test "$(grep -c SWAP card)" = 49990
test "$(grep -cE '^c[0-9]+ +2750 ' card)" = 20

rotation 249 | expect_refusal 1
periods=$(seq -s ', ' 11 20 5000)
grep -qx "subcard: c0 would reenter 250 times, and the limit is 249 (periods $periods)" refusal

# Nine bench rows, for the children from this place in the rotation on.
bench() {
  awk -v first="$1" 'BEGIN {
    for (place = first; place < first + 9; place++) {
      printf "\nSub"
      for (period = 0; period < 5000; period++) printf ",c%d", (place + period) % 20
    }
  }'
}

rotation 250 | "$PROGRAM" > expected
{ rotation 250; bench 11; } | "$PROGRAM" > card
cmp expected card

{ rotation 249; bench 12; } | expect_refusal 2
grep -qx 'subcard: line 23: c0 is both at p0 and on the bench in period 1' refusal

# The same game as other spreadsheets save it, with a heading over every column.
for separator in ';' '\t'; do
  { printf 'Players,11\nPeriod,'; seq -s , 5000; rotation 250; bench 11; } \
    | tr , "$separator" | "$PROGRAM" > card
  cmp expected card
done

# However many positions there are, a wrong number of players lists them all.
{ printf 'Players,7\nReentries,0\nMinutes,1\nSquad,'; seq -s , 1000; seq 1000 | sed 's/.*/p&,&/'; } \
  | expect_refusal 2
labels=$(seq -s ', ' -f p%g 1000)
test "$(cat refusal)" = "subcard: line 1: Players is 7, but the plan has 1,000 positions: $labels"

# The same game in halves of this many periods each, and with this limit in each half.
halves() {
  rotation 250
  awk -v size="$1" -v limit="$2" 'BEGIN {
    printf "\nHalf reentries,%s\nHalf", limit
    for (period = 0; period < 5000; period++) printf ",%d", period / size + 1
  }'
}

# Each period is a half of its own, so every spell is free, and the instructions stay as they were.
halves 1 0 | "$PROGRAM" > card
test "$(grep -c '^  # Half [0-9]* lineup: ' card)" = 4999
test "$(grep -c '^  # Half [0-9]* bench: ' card)" = 4999
test "$(grep -cE '^c[0-9]+ +1 +0$' card)" = 55000
grep -v '^  # Half ' card | head -n "$(wc -l < expected)" | cmp expected -

halves 2500 124 | expect_refusal 1
periods=$(seq -s ', ' 2511 20 5000)
line="c0 would reenter 125 times in half 2, and the limit is 124 (periods $periods)"
test "$(sed -n 2p refusal)" = "subcard: $line"

# With surnames and first names, the card is that of the sheet without either.
{ echo Names,first; rotation 250 | sed -E 's/,c[0-9]+/& de la Cruz/g'; } | "$PROGRAM" > card
cmp expected card

# In a squad of 20,000, just the two who share a first name keep their whole names.
{
  printf 'Names,first\nReentries,0\nMinutes,1\nGK,c1 Lee\nSquad,c7 Park,'
  seq -s , -f 'c%g Lee' 19999
} | "$PROGRAM" > card
test "$(grep -cE '^c[0-9]+ +[01] +0$' card)" = 19998
test "$(grep -cE '^c7 (Lee|Park) +0 +0$' card)" = 2

# Beside 10,000 names with commas, just the children whose first names are in those stay whole.
{
  printf 'Names;first\nReentries;0\nMinutes;1\nGK;c1 Lee\nSquad'
  printf ';Park, c%s' $(seq 10000)
  printf ';c%s Lee' $(seq 20000)
} | "$PROGRAM" > card
test "$(grep -cE '^c[0-9]+ Lee +[01] +0$' card)" = 10000
test "$(grep -cE '^c[0-9]+ +0 +0$' card)" = 10000
