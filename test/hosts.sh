#!/bin/sh
# Builds the library for Go, and runs the Go caller's tests. It runs in the package's folder.
set -eu

stet build --lib go election.stet -o dist/go
cd hosts/go
go vet .
go test -count=1 .

scratch=$(mktemp -d)
trap 'rm -rf "$scratch"' EXIT

# A refused election prints the reason and no report, and exits with 1.
go build -o "$scratch/report" .
status=0
"$scratch/report" < testdata/blank_line.json > "$scratch/out" 2> "$scratch/err" || status=$?
diff /dev/null "$scratch/out"
echo 'report: the candidate at position 3, counting from 0, has a blank name' |
  diff - "$scratch/err"
[ "$status" = 1 ] || { echo "a refusal exited with $status" >&2; exit 1; }

# election.Int is int on a 64-bit machine, so only a 32-bit build shows where the two are mixed up.
for arch in arm 386; do
  GOOS=linux GOARCH=$arch go test -c -o "$scratch/tests-$arch" .
  GOOS=linux GOARCH=$arch go build -o "$scratch/report-$arch" .
done

# Linux on x86-64 can run what was built for 386.
if [ "$(go env GOHOSTOS)/$(go env GOHOSTARCH)" = linux/amd64 ]; then
  "$scratch/report-386" < testdata/board.json > "$scratch/out"
  diff testdata/board.txt "$scratch/out"
  "$scratch/tests-386"
else
  echo "The 386 builds weren't run, since this isn't Linux on x86-64." >&2
fi
