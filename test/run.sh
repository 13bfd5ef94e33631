#!/bin/sh
# Tests the output and exit codes of the built program, $PROGRAM. It runs in an empty folder.
set -eu

# Runs a command, saves what it prints in the files out and err, and checks its exit code.
expect_exit() {
  expected_code=$1
  shift
  code=0
  "$@" > out 2> err || code=$?
  if [ "$code" != "$expected_code" ]; then
    echo "$*: expected exit code $expected_code, but got $code: $(cat err)"
    exit 1
  fi
}

expect_text() {
  grep -qF -- "$2" "$1" || { echo "expected '$2' in $1, but got: $(cat "$1")"; exit 1; }
}

printf 'P5 2 2 255\n\000\007\007\007' > frame.pgm
expect_exit 0 "$PROGRAM" measure frame.pgm
expect_text out '0,7,3,0,0,1,1,2,2'

expect_exit 2 "$PROGRAM" measure missing
expect_text err 'no such file or folder'

expect_exit 0 "$PROGRAM" --help
expect_text out usage

# The frames are never replaced by the proposal, even if only the shell knows their file's name.
printf 'sponsor,promised_seconds,min_area_percent,min_seconds\nA,1,0,0\n' > contracts.csv
printf 'board,from_seconds,to_seconds,sponsor\n7,0,1,A\n' > rotation.csv
report() { "$PROGRAM" report - --fps 1 --contracts contracts.csv --rotation rotation.csv "$@"; }

cp frame.pgm match.pgm
expect_exit 2 report --out match.pgm < match.pgm
cmp frame.pgm match.pgm

# The season can't be the frames either.
echo match,sponsor,promised_seconds,earned_seconds > season.csv
expect_exit 2 report --season season.csv --match 1 < season.csv

# A report that can't be printed records nothing.
cp season.csv empty.csv
if report --season season.csv --match 1 < frame.pgm > /dev/full 2> err; then exit 1; fi
cmp empty.csv season.csv

# Forty runs at once, half of them through a link.
ln -s season.csv link.csv
for number in $(seq 20); do
  report --season season.csv --match "$number" < frame.pgm > "report.$number" &
  report --season link.csv --match "10$number" < frame.pgm > "report.10$number" &
done
wait
expect_exit 0 "$PROGRAM" season season.csv
[ "$(grep -c ',A,1.000,1.000,' out)" = 40 ] || { cat out; exit 1; }

# At 29.97 fps, just 18 of a whole match's slots have the 900 frames that 30 seconds take.
python3 -c "import sys; sys.stdout.buffer.write(b'P5 1 1 255\n\7' * 161838)" > match.pgm
printf 'sponsor,promised_seconds,min_area_percent,min_seconds\nA,300,1,30\n' > contracts.csv
printf 'board,from_seconds,to_seconds,sponsor\n7,0,5400,A\n' > rotation.csv
expect_exit 0 "$PROGRAM" report match.pgm --fps 29.97 --contracts contracts.csv --rotation rotation.csv
expect_text out 'A        300.000     18   540.540      0.000'
