#!/bin/sh
# Builds the library for Go, and runs the Go caller's tests. It runs in the package's folder.
set -eu

stet build --lib go election.stet -o dist/go
cd hosts/go
go vet .
go test -count=1 .
