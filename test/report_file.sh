#!/bin/sh
# Sends the report to a file, and gives each output every kind of name for that file. The run has to
# be refused with nothing saved, or else leave the output and then the report there.
set -eu

printf 'participant,zone,side,volume\nAnn,A,sold,5\nBo,B,bought,5\n' > results.csv
printf 'from,to,limit\nA,B,9\n' > limits.csv
"$PROGRAM" results.csv limits.csv --out saved--out --limits-left saved--limits-left > report

mkdir folder
: > x
ln x hard
ln -s x soft
ln -s soft softer
ln -s .. folder/up
ln -s /dev/stdout stream

lost='would overwrite the file that the report is going to'

# Takes what should happen, the option, the name that it's given, and the report's name for x.
try() {
  outcome=$1 option=$2 name=$3 report_name=$4
  other=$([ "$option" = --out ] && echo --limits-left || echo --out)
  for redirect in '>' '>>'; do
    rm -f other
    echo earlier > x
    if [ "$redirect" = '>>' ]; then cp x expected; else : > expected; fi
    code=0
    eval '"$PROGRAM" results.csv limits.csv $option "$name" $other other' \
      "$redirect $report_name 2> err" || code=$?
    if [ "$outcome" = refused ]; then
      [ $code = 2 ] && grep -qF -- "$option $lost" err && [ ! -e other ]
    else
      cat "saved$option" report >> expected
      [ $code = 0 ] && cmp other "saved$other"
    fi && cmp expected x && [ x -ef hard ] || {
      echo "$option $name $redirect $report_name should be $outcome, but gave $code: $(cat err)"
      exit 1
    }
  done
}

for option in --out --limits-left; do
  for name in x ./x "$PWD/x" hard soft softer folder/up/x; do
    for report_name in x hard soft; do try refused $option "$name" $report_name; done
  done

  for name in /dev/stdout /dev/fd/1 stream; do try printed $option $name x; done
done

# A mistake in the files is reported first.
code=0
"$PROGRAM" results.csv results.csv --out x > x 2> err || code=$?
[ $code = 2 ] && grep -qF "there's no from column" err || {
  echo "bad limits should be refused ahead of --out x > x, but gave $code: $(cat err)"
  exit 1
}

# A device replaces nothing, so it can take all three.
"$PROGRAM" results.csv limits.csv --out /dev/null --limits-left /dev/null > /dev/null
