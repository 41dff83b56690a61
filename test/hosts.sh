#!/bin/sh
# Builds the library for Go, and runs the Go caller's tests. It runs in the package's folder.
set -eu

stet build --lib go election.stet -o dist/go
cd hosts/go
go vet .
go test -count=1 .

scratch=$(mktemp -d)
trap 'rm -rf "$scratch"' EXIT

# A refused election prints the reason and no report, and exits with 1.
go build -o "$scratch/report" .
expect_refusal() {
  status=0
  "$scratch/report" > "$scratch/out" 2> "$scratch/err" || status=$?
  diff /dev/null "$scratch/out"
  echo "report: $1" | diff - "$scratch/err"
  [ "$status" = 1 ] || { echo "a refusal exited with $status" >&2; exit 1; }
}

expect_refusal 'the candidate at position 3, counting from 0, has a blank name' \
  < testdata/blank_line.json

# Ana and Ben stand for 2 seats, with these terms and this tiebreak order.
pair() {
  printf '{"candidates": ["Ana", "Ben"], "seats": 2, "terms": [%s], "tiebreak": [%s]}' "$1" "$2"
}

pair '36' '"Ana", "Ben"' | expect_refusal 'the list of terms has 1 term for 2 seats'
pair '36, 0' '"Ana", "Ben"' |
  expect_refusal 'the term at position 1, counting from 0, is under 1 month'
pair '0, -1, 12' '"Ana", "Ben"' | expect_refusal 'the list of terms has 3 terms for 2 seats'
pair '36' '"Ana"' | expect_refusal 'the tiebreak order leaves out "Ben"'

# election.Int is int on a 64-bit machine, so only a 32-bit build shows where the two are mixed up.
for arch in arm 386; do
  GOOS=linux GOARCH=$arch go test -c -o "$scratch/tests-$arch" .
  GOOS=linux GOARCH=$arch go build -o "$scratch/report-$arch" .
done

# Linux on x86-64 can run what was built for 386.
if [ "$(go env GOHOSTOS)/$(go env GOHOSTARCH)" = linux/amd64 ]; then
  for example in board staggered; do
    "$scratch/report-386" < "testdata/$example.json" > "$scratch/out"
    diff "testdata/$example.txt" "$scratch/out"
  done
  "$scratch/tests-386"
else
  echo "The 386 builds weren't run, since this isn't Linux on x86-64." >&2
fi
