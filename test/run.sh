#!/bin/sh
# Runs the built program, $PROGRAM, on a million measurements, on those pasted twice, and on a great
# many chambers, by either law, and with --brief.
set -eu

# Writes CHAMBERS chambers of SAMPLES samples each, from a paper whose activation energy is
# 100 kJ/mol and whose half-life at 20 °C is 500 years. Chambers and samples both have scatter.
# The decay is first order, unless a third argument says ekenstam.
study() {
  awk -v chambers="$1" -v samples="$2" -v law="${3:-}" 'BEGIN {
    print "chamber,celsius,days,value"
    for (c = 0; c < chambers; c++) {
      celsius = 60 + 10 * (c % 4)
      rate = log(2) / (500 * 365.25) * exp(100000 / 8.314462618 * (1 / 293.15 - 1 / (celsius + 273.15)))
      bias = int(c / 4) % 2 ? 1.02 : 1 / 1.02
      for (s = 0; s < samples; s++) {
        decayed = 0.6 * s / (samples - 1)
        left = law == "ekenstam" ? 1 / (1 + decayed * bias / log(2)) : exp(-decayed * bias)
        printf "c%d,%d,%.6f,%.6f\n", c, celsius, decayed / rate, 100 * left * (s % 2 ? 1.001 : 1)
      }
    }
  }'
}

expect_text() {
  grep -qF -- "$2" "$1" || { echo "expected '$2' in $1, but got: $(head "$1")"; exit 1; }
}

study 8 125001 > long.csv
"$PROGRAM" long.csv --shelf 20 --loss 50 > out
expect_text out '  500 years'
expect_text out 'Activation energy: 100 kJ/mol'

# Pasted twice, they have every chamber named. One more measurement spares its chamber.
{ cat long.csv; tail -n +2 long.csv; echo c3,90,0,100.05; } > twice.csv
timeout 60 "$PROGRAM" twice.csv --shelf 20 --loss 50 > out
expect_text out '  500 years'
named=$(sed -n 's/^Warning: every measurement of chamber \(.*\) is repeated.*/\1/p' out | tr '\n' ' ')
test "$named" = 'c0 c1 c2 c4 c5 c6 c7 '

# With --brief they get the same life and warnings, and the warnings come right under the row.
sed -n '2s/^  \(.*\) years (95% interval: \(.*\) to \(.*\))$/20,\1,\2,\3/p; /^Warning: /p' out > expected
timeout 60 "$PROGRAM" twice.csv --shelf 20 --loss 50 --brief > both 2>&1
cmp both expected

# Warnings that can't be written are a failure. With none to write, standard error isn't needed.
if [ -c /dev/full ]; then
  code=0
  "$PROGRAM" twice.csv --shelf 20 --loss 50 --brief > out 2> /dev/full || code=$?
  test "$code" = 2
  "$PROGRAM" long.csv --shelf 20 --loss 50 --brief > out 2> /dev/full
  expect_text out '20,500,'
fi

study 100000 3 | "$PROGRAM" - --shelf 20 --loss 50 > out
expect_text out '  500 years'
expect_text out 'Activation energy: 100 kJ/mol'

for shape in '8 125001' '100000 3'; do
  study $shape ekenstam > ekenstam.csv
  timeout 60 "$PROGRAM" ekenstam.csv --shelf 20 --until 50 --decay ekenstam > out
  expect_text out '  500 years'
  expect_text out 'Starting value: 100 '
  expect_text out 'Activation energy: 100 kJ/mol'
  timeout 60 "$PROGRAM" ekenstam.csv --shelf 20 --until 50 > out
  expect_text out 'try --decay ekenstam'
done

# Chambers in °F, at two times, with a start in another unit, get each of those warnings once. The
# one replicate has a control character in its name, and alone it would be refused.
{ study 100000 2; printf 'c0\177,60,0,100.1\n'; } | awk -F, -v OFS=, 'NR > 1 { $2 = $2 * 1.8 + 32 } 1' > slips.csv
timeout 60 "$PROGRAM" slips.csv --shelf 20 --until 300 --start 1200 --brief > out 2> err
expect_text err 'with two times'
expect_text err 'hotter than 150'
expect_text err 'the start is far'
test "$(grep -c . err)" = 3

# Fifty thousand chambers are still one temperature.
code=0
study 200000 3 | grep -E '^chamber|^c[0-9]+,80,' | "$PROGRAM" - --shelf 20 --loss 50 > out 2> err || code=$?
test "$code" = 1
test ! -s out
expect_text err 'single temperature'
