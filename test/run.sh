#!/bin/sh
# Runs the built program, $PROGRAM, on a large log, with and without profiles and --column, on huge
# conditions, and with output that can't be written.
set -eu

expect_exit() {
  expected=$1
  shift
  code=0
  "$@" 2> err || code=$?
  [ "$code" = "$expected" ] || { echo "expected exit $expected, got $code: $(cat err)" >&2; exit 1; }
}

cat > targets.json <<'END'
{
  "integrated_loudness": {"target": -23.0, "tolerance": 0.5},
  "true_peak": {"target": -1.0, "tolerance": 0.0, "is_ceiling": true},
  "loudness_range": {"target": 10.0, "tolerance": 8.0}
}
END

# 100,000 programs, all too quiet, in 100 series. The first 50 series each have a waiver.
awk 'BEGIN {
  print "program,integrated_loudness,true_peak,loudness_range,series,year"
  for (i = 0; i < 100000; i++) printf "P%d,-25.0,-2.0,9.0,%d,1974\n", i, i % 100
}' > log.csv

awk 'BEGIN {
  print "["
  for (i = 0; i < 50; i++) {
    printf "%s{\"id\": \"W%d\", \"checks\": [\"integrated_loudness\"], ", (i ? "," : ""), i
    printf "\"conditions\": [\"series = %d\", \"year < 1990\"]}\n", i
  }
  print "]"
}' > waivers.json

awk 'BEGIN {
  failure = "  integrated_loudness -25.0 LUFS (target -23.0 +/- 0.5)"
  for (i = 0; i < 100000; i++) {
    if (i % 100 < 50) printf "P%d: WAIVED\n%s: waived by W%d\n", i, failure, i % 100
    else printf "P%d: FIX\n%s: to fix\n", i, failure
  }
  print "100,000 programs: 0 passed, 50,000 waived, 50,000 to fix"
}' > expected

expect_exit 1 "$PROGRAM" log.csv waivers.json --targets targets.json > out
cmp expected out

# A meter that fails on every tenth program changes no other verdict.
awk -F, -v OFS=, 'NR > 1 && $5 % 10 == 9 { $2 = "-inf"; $3 = ""; $4 = -999 } 1' log.csv > faulty.csv
awk '
  /^P[0-9]*9:/ {
    print $1, "FIX"
    print "  integrated_loudness is \"-inf\", which isn'"'"'t a number in tenths: to fix"
    print "  true_peak is missing: to fix"
    print "  loudness_range is \"-999\", which is out of range: to fix"
    getline
    next
  }
  /^100,000/ { $0 = "100,000 programs: 0 passed, 45,000 waived, 55,000 to fix" }
  1
' expected > expected_faulty

expect_exit 1 "$PROGRAM" faulty.csv waivers.json --targets targets.json > out
cmp expected_faulty out

# Two ditto marks are noticed, even with nearly the whole log between them.
awk -F, -v OFS=, 'NR == 3 || NR == 100001 { $6 = "\"" } 1' log.csv > ditto.csv
expect_exit 2 "$PROGRAM" ditto.csv waivers.json --targets targets.json > out
grep -q 'line 3: .* stray quote' err
[ ! -s out ]

# Series 25 to 74 each have a profile, which the odd ones meet. No waiver applies from series 40 on.
awk 'BEGIN {
  print "["
  for (i = 25; i < 75; i++) {
    printf "%s{\"id\": \"D%d\", \"conditions\": [\"series = %d\"], ", (i > 25 ? "," : ""), i, i
    printf "\"is_waivable\": %s, \"targets\": ", (i < 40 ? "true" : "false")
    printf "{\"integrated_loudness\": {\"target\": -26.0, \"tolerance\": %d}}}\n", i % 2
  }
  print "]"
}' > profiles.json

awk 'BEGIN {
  for (i = 0; i < 100000; i++) {
    series = i % 100
    has_profile = series >= 25 && series < 75
    under = has_profile ? " under D" series : ""
    target = has_profile ? "D" series " target -26.0 +/- 0.0" : "target -23.0 +/- 0.5"
    failure = "  integrated_loudness -25.0 LUFS (" target ")"
    if (has_profile && series % 2) printf "P%d: PASS%s\n", i, under
    else if (series < 40) printf "P%d: WAIVED%s\n%s: waived by W%d\n", i, under, failure, series
    else if (has_profile) printf "P%d: FIX%s\n%s: to fix, no waiver allowed\n", i, under, failure
    else printf "P%d: FIX\n%s: to fix\n", i, failure
  }
  print "100,000 programs: 25,000 passed, 32,000 waived, 43,000 to fix"
}' > expected_under

expect_exit 1 "$PROGRAM" log.csv waivers.json --targets targets.json --profiles profiles.json > out
cmp expected_under out

# Under a meter's headings the report is the same, whichever names the conditions use.
sed '1s/.*/Clip Name,I (LUFS),Max TP,LRA,Series,year/' log.csv > meter.csv
sed 's/year/made/' waivers.json > made.json
sed 's/series/Series/' profiles.json > headed.json
expect_exit 1 "$PROGRAM" meter.csv made.json --targets targets.json --profiles headed.json \
  --column 'program=Clip Name' --column 'integrated_loudness=I (LUFS)' --column 'true_peak=Max TP' \
  --column loudness_range=LRA --column series=Series --column made=year > out
cmp expected_under out

# A report that was lost mustn't look like a clean one.
head -n 2 log.csv > one.csv
expect_exit 0 "$PROGRAM" one.csv waivers.json --targets targets.json > out
if [ -w /dev/full ]; then
  expect_exit 3 "$PROGRAM" one.csv waivers.json --targets targets.json > /dev/full
  grep -q 'the report is incomplete' err
fi

# Nor must one whose reader left early, as `head` does.
awk 'NR == 1 || (NR - 2) % 100 < 50' log.csv > waived.csv
expect_exit 0 "$PROGRAM" waived.csv waivers.json --targets targets.json > out
{ "$PROGRAM" waived.csv waivers.json --targets targets.json || echo $? > code; } | head -n 1 > out
[ "$(cat code)" = 141 ]

# Writes a waiver whose condition is 100,000 copies of $1, and then one that one.csv meets.
write_huge_waiver() {
  awk -v part="$1" 'BEGIN {
    printf "[{\"id\": \"H\", \"checks\": [\"integrated_loudness\"], \"conditions\": [\""
    for (i = 0; i < 100000; i++) printf "%s", part
    print "year = 1974\"]}]"
  }' > huge.json
}

# A condition is walked by recursion, so a deep one has to be refused, and a long one stay shallow.
write_huge_waiver 'not '
expect_exit 2 "$PROGRAM" one.csv huge.json --targets targets.json
grep -q 'nested more than' err
write_huge_waiver 'genre = 1 or '
expect_exit 0 "$PROGRAM" one.csv huge.json --targets targets.json > out
write_huge_waiver 'genre = 1 and '
expect_exit 1 "$PROGRAM" one.csv huge.json --targets targets.json > out
grep -q '`: genre is missing$' out

# A note's cost mustn't grow with the square of the fields that it names.
awk 'BEGIN {
  printf "[{\"id\": \"H\", \"checks\": [\"integrated_loudness\"], \"conditions\": [\""
  for (i = 0; i < 200000; i++) printf "f%d = 1 or ", i
  print "f0 = 2\"]}]"
}' > huge.json
expect_exit 1 timeout 30 "$PROGRAM" one.csv huge.json --targets targets.json > out
[ "$(tr ';' '\n' < out | grep -c ' is missing')" = 200000 ]
grep -q '`: f0 is missing; f1 is missing; .*; f199999 is missing$' out
