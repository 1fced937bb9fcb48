#!/bin/sh
# Tests the output and exit codes of the built program, $PROGRAM. It runs in an empty folder.
set -eu

# Runs a command, saves what it prints in the files out and err, and checks its exit code.
expect_exit() {
  expected_code=$1
  shift
  code=0
  "$@" > out 2> err || code=$?
  if [ "$code" != "$expected_code" ]; then
    echo "$*: expected exit code $expected_code, but got $code: $(cat err)"
    exit 1
  fi
}

expect_text() {
  grep -qF -- "$2" "$1" || { echo "expected '$2' in $1, but got: $(cat "$1")"; exit 1; }
}

printf 'animal,date,event,species\nA,2025-01-01,intake,cat\n' > in.csv
expect_exit 0 "$PROGRAM" in.csv
expect_text out '1 stay'

expect_exit 2 "$PROGRAM" missing
expect_text err 'no such file or folder'

expect_exit 0 "$PROGRAM" --help
expect_text out usage

cp in.csv original.csv
expect_exit 2 "$PROGRAM" - --chart in.csv < in.csv
cmp in.csv original.csv

ln -s in.csv records
sed s/cat/dog/ in.csv | expect_exit 2 "$PROGRAM" - --daily records
cmp in.csv original.csv

ln -s chart.svg link
expect_exit 2 "$PROGRAM" in.csv --chart chart.svg --daily link
expect_text chart.svg '<svg '

"$PROGRAM" in.csv --chart /dev/fd/3 --daily daily.csv 3>&1 > out | cmp - chart.svg

# A named pipe is written without being searched for records.
mkfifo pipe
timeout 20 cat pipe > piped &
expect_exit 0 timeout 20 "$PROGRAM" in.csv --chart pipe
wait
cmp piped chart.svg

# An output that's printed is the same as one that's saved, and the summary moves out of its way.
for option in --chart --daily; do
  "$PROGRAM" in.csv "$option" saved > summary
  for name in /dev/stdout /dev/fd/1; do
    "$PROGRAM" in.csv "$option" "$name" 2> err | cmp - saved
    cmp err summary
    expect_exit 0 "$PROGRAM" in.csv "$option" "$name"
    cmp out saved
  done
done
