#!/bin/sh
# Runs the built program, $PROGRAM, on rings that are far too large to list their patterns.
set -eu
. "$(dirname "$0")/helpers.sh"

# Prints the exact risk of a ring with size $1 and rule $2, whose input is rotated by $3 bolts.
rotated_risk() {
  {
    echo "bolts $1"
    echo "forbid $2"
    echo "chance 2.3%"
    echo "chance 11% at $(($3 % $1 + 1))-$((($3 + 5) % $1 + 1))"
    echo "weak $((($3 + 7) % $1 + 1))"
    echo "sound $((($3 + 9) % $1 + 1))"
  } > ring
  "$PROGRAM" ring --plan 2 > out
  grep '^Exactly: [1-9][0-9]*/' out
}

expect_same_when_rotated() {
  rotated_risk "$1" "$2" 20 > inside
  rotated_risk "$1" "$2" $(($1 - 3)) > across
  cmp inside across
}

expect_same_when_rotated 300 '3 in 7'
expect_same_when_rotated 80 '4 in 10'
expect_same_when_rotated 200 '20 in 200'

# Only one of the 2^200 patterns breaks this rule.
printf 'bolts 200\nchance 10%%\nforbid 200 in 200\n' | "$PROGRAM" - > out
grep -qx "Exactly: 1/1$(printf '%0200d' 0)" out
grep -qx 'Chance of a forbidden cluster: 1.00000e-198%' out

# An order for 96 bolts may take a few seconds. Doing it has to leave the risk that it states.
printf 'bolts 96\nforbid 3 in 7\nchance 2%%\n' > ring
for limit in 0.5% 0.01% 0; do
  started=$(date +%s)
  echo "accept $limit" | cat ring - | expect_exit 5 "$PROGRAM" - --exact
  [ $(($(date +%s) - started)) -le 5 ]

  mv out order
  awk '$2 == "inspect" { print "sound", $1 }' order | cat ring - > worked
  echo "accept $limit" | cat worked - | "$PROGRAM" - > out
  grep -qxF "Exactly: $(sed -n 's/^Risk after the work: //p' order)" out
done

# Every bolt is due. Part of the way through the plan, a step's two risks have to be those of a file
# with its findings.
printf 'bolts 300\nforbid 3 in 7\nchance 2%%\n' > ring
echo 'due 201-300 1-200' | cat ring - | "$PROGRAM" - --exact --plan 1000 > plan
[ "$(grep -c ' due$' plan)" = 300 ]
set -- $(awk '$1 == 150 && $5 == "due"' plan)
[ "$2" = 50 ]
printf 'sound 201-50\n' | cat ring - | "$PROGRAM" - | grep -xF "Exactly: $3" > out
printf 'sound 201-49\nweak 50\n' | cat ring - | "$PROGRAM" - | grep -xF "Exactly: $4" > out

# At 100%, every inspection ties. The order has to go straight to the bolts that are certain.
printf 'bolts 300\nforbid 3 in 7\nchance 2%%\nchance 1 at 290-293\naccept 3%%\n' > ring
expect_exit 5 timeout 30 "$PROGRAM" ring
[ "$(awk '$2 == "inspect" { printf "%s ", $1 }' out)" = '283 290 291 292 293 300 ' ]

# Wherever its findings lie, a ring of size $1 with rule $2 and a run of $4 bolts found $3 has to
# get the risk $5 within seconds.
expect_quick_anywhere() {
  for first in 1 $(($1 / 4)) $(($1 - $4 + 1)) $(($1 - $4 / 2)); do
    printf 'bolts %s\nforbid %s\nchance 2%%\n' "$1" "$2" > ring
    seq 0 $(($4 - 1)) | awk "{ print \"$3\", ($first - 1 + \$1) % $1 + 1 }" >> ring
    timeout 15 "$PROGRAM" ring > out
    grep -qxF "Chance of a forbidden cluster: $5" out
  done
}

expect_quick_anywhere 72 '10 in 36' sound 48 1.55376e-9%
expect_quick_anywhere 48 '8 in 20' sound 24 6.51166e-7%
expect_quick_anywhere 48 '6 in 16' weak 6 100%

# Prints how many seconds 120 bolts take with the rules $@, rounded up.
seconds_with() {
  printf 'bolts 120\nchance 2%%\n' > ring
  printf 'forbid %s\n' "$@" >> ring
  started=$(date +%s)
  timeout 90 "$PROGRAM" ring > out || exit 1
  echo $(($(date +%s) - started + 1))
}

# A limit on the total of weak bolts may make the report up to ten times as slow.
alone=$(seconds_with '4 in 10')
both=$(seconds_with '4 in 10' '20 in 120')
grep -qxF 'Chance of a forbidden cluster: 0.135654%' out
[ "$both" -le $((10 * alone)) ]
