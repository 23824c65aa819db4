#!/bin/sh
# Builds the library for Go, and runs the Go tests. It runs in the package's folder.
set -e

stet build --lib c drift.stet -o hosts/go/drift/lib
cd hosts/go
go vet ./...
go test -race -count=1 ./...

# A large city, of 555,000 copies, for a week under each policy.
go run ./compare -scale 50 -days 7 > /dev/null
go run ./compare -scale 50 -days 7 -weekly > /dev/null
