#!/bin/sh
# Builds the library for Go, and runs the Go tests. It runs in the project's folder.
set -e

stet build --lib c parking.stet -o go/lib
cd go
go vet ./...
go test -count=1 -race ./...

# A day by the minute is a million quotes, which still make a table of 17 bands.
go build -o ../tmp/garage ./cmd/garage
../tmp/garage -step 1m > ../tmp/minutes.txt
test "$(grep -c '^Jan' ../tmp/minutes.txt)" = 17
grep -q '^Groups of oddities, worst first: 2$' ../tmp/minutes.txt
