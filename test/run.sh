#!/bin/sh
# Tests the output and exit codes of the built program, $PROGRAM. It runs in an empty folder.
set -eu

# Runs a command, saves what it prints in the files out and err, and checks its exit code.
expect_exit() {
  expected_code=$1
  shift
  code=0
  "$@" > out 2> err || code=$?
  if [ "$code" != "$expected_code" ]; then
    echo "$*: expected exit code $expected_code, but got $code: $(cat err)"
    exit 1
  fi
}

expect_text() {
  grep -qF -- "$2" "$1" || { echo "expected '$2' in $1, but got: $(cat "$1")"; exit 1; }
}

printf 'participant,zone,side,volume\nAnn,A,sold,5\nBo,B,bought,5\n' > results.csv
printf 'from,to,limit\nA,B,9\n' > limits.csv
expect_exit 0 "$PROGRAM" results.csv limits.csv --out trades.csv
expect_text out 'Pooled 5, paired 5, stranded 0.'
expect_text trades.csv 'Ann,A,Bo,B,5,A > B'

# The examples in README.md.
example=$(dirname "$0")/../example
expect_exit 1 "$PROGRAM" "$example/results.csv" "$example/limits.csv" --out trades.csv
expect_text out '5 trades to file, down from 7 in the first workable pairing.'
expect_text out 'Alder Farms: 20 of 120 is stranded.'
expect_text trades.csv 'Alder Farms,Upper,Ferris Almonds,Lower,100,Upper > Junction > Lower'

expect_exit 1 "$PROGRAM" "$example/results.csv" "$example/limits.csv" --out trades1.csv \
  --limits-left left.csv
expect_exit 1 "$PROGRAM" "$example/next_results.csv" left.csv --out trades2.csv \
  --limits-left later.csv
expect_text out 'Pooled 25, paired 10, stranded 15.'
rows='from,to,limit\nJunction,Lower,%s\nTributary,Junction,unlimited\nUpper,Junction,0\n'
printf "$rows" 10 | cmp - left.csv
printf "$rows" 0 | cmp - later.csv

expect_exit 1 "$PROGRAM" "$example/shared/results.csv" "$example/shared/limits.csv" \
  --out trades.csv --share 0.5
expect_text out 'Hay          Lower  bought      10       0        10         -    0.0%'
expect_text out 'Nuts         Lower  bought      20    13.5       6.5         2   67.5%'
expect_text out 'Town         Lower  bought      30      30         0         1  100.0%'
expect_text out 'Vines        Lower  bought      40    26.5      13.5         2   66.2%'

# The limits left replace neither an input nor the trades, whatever name leads to them.
ln limits.csv hard.csv
ln -s limits.csv soft.csv
for name in hard.csv soft.csv; do
  expect_exit 2 "$PROGRAM" results.csv limits.csv --out trades.csv --limits-left $name
  expect_text err '--limits-left would overwrite limits.csv'
  expect_text limits.csv 'A,B,9'
done

ln -s new.csv ahead.csv
expect_exit 3 "$PROGRAM" results.csv limits.csv --out new.csv --limits-left ahead.csv
expect_text err "the trades are saved, but the limits left aren't: ahead.csv would overwrite new.csv"
expect_text new.csv 'Ann,A,Bo,B,5,A > B'

# A pipe can be an input, or take the trades, the limits left and the report in turn.
cat limits.csv | expect_exit 0 "$PROGRAM" results.csv /dev/fd/3 --out trades.csv \
  --limits-left piped.csv 3<&0
expect_text piped.csv 'A,B,4'

"$PROGRAM" results.csv limits.csv --out /dev/stdout --limits-left /dev/stdout | tr '\n' '|' > out
expect_text out 'Ann,A,Bo,B,5,A > B|from,to,limit|A,B,4|Pooled 5,'

# Only --out is refused for naming a pipe that an input came from.
cat limits.csv | expect_exit 2 "$PROGRAM" results.csv /dev/fd/3 --out /dev/fd/3 3<&0
expect_text err '--out would overwrite /dev/fd/3'

# A path that can't be looked at stops the run if it's --out, but otherwise the trades are saved.
ln -s loop loop
expect_exit 3 "$PROGRAM" results.csv limits.csv --out loop
expect_text err 'pairs: loop: '
expect_exit 3 "$PROGRAM" results.csv limits.csv --out kept.csv --limits-left loop
expect_text err "pairs: the trades are saved, but the limits left aren't: loop: "
expect_text kept.csv 'Ann,A,Bo,B,5,A > B'

expect_exit 2 "$PROGRAM" missing limits.csv --out trades.csv
expect_text err 'no such file or folder'

expect_exit 0 "$PROGRAM" --help
expect_text out usage
