#!/bin/sh
# Builds the library for Go, and runs the Go tests. It runs in the package's folder.
set -e

stet build --lib c drift.stet -o hosts/go/drift/lib
cd hosts/go
go vet ./...
go test -race -count=1 ./...

# A large city, of 555,000 copies, for a week under each policy.
go run ./compare -scale 50 -days 7 > /dev/null
go run ./compare -scale 50 -days 7 -weekly > /dev/null

# What README.md shows of compare's report has to be just what it prints.
shown=$(sed -n '/^```text$/,/^```$/{/^```/!p;}' ../../README.md)
printed=$(go run ./compare | sed -n "/^Books stay where they're returned$/,/^$/p")
test "$printed" = "$shown" || { echo "compare printed $printed"; exit 1; }

# README.md's Go example, in a module of its own, has to build from its vendor folder alone.
work=$(mktemp -d)
trap 'rm -rf "$work"' EXIT
mkdir "$work/bookdrift" "$work/example"
cp -R go.mod drift "$work/bookdrift"
sed -n '/^```go$/,/^```$/{/^```/!p;}' ../../README.md > "$work/example/main.go"
cd "$work/example"
go mod init example
go mod edit -require bookdrift@v0.0.0 -replace bookdrift=../bookdrift
go mod tidy
go mod vendor
rm -r ../bookdrift
printed=$(go run -mod=vendor .)
test "$printed" = '[2 1 0 0 0] [0 0 1 2 3]' || { echo "the example printed $printed"; exit 1; }
