#!/bin/sh
# Builds the library for Go, and runs the Go tests. It runs in the project's folder.
set -e

stet build --lib c parking.stet -o go/lib
cd go
go vet ./...
go test -count=1 -race ./...

# A day by the minute is a million quotes, which still make a table of 17 bands.
go build -o ../tmp/garage ./cmd/garage
../tmp/garage -step 1m > ../tmp/minutes.txt
test "$(grep -c '^Jan' ../tmp/minutes.txt)" = 17
grep -q '^Groups of oddities, worst first: 2$' ../tmp/minutes.txt

# Its comparison counts each of those stays once.
../tmp/garage -step 1m -compare > ../tmp/compared.txt
test "$(awk '/^Stays: / { for (i = 2; i <= NF; i++) total += $i; print total }' ../tmp/compared.txt)" = 1037520

# The usual grid has 4,656 stays. One that's over its limit prints only the refusal.
../tmp/garage > ../tmp/usual.txt
../tmp/garage -most-stays 4656 > ../tmp/limited.txt
cmp ../tmp/usual.txt ../tmp/limited.txt
expect_refusal() {
  stays=$1 limit=$2
  shift 2
  status=0
  ../tmp/garage "$@" > ../tmp/out.txt 2> ../tmp/error.txt || status=$?
  test $status = 1
  test ! -s ../tmp/out.txt
  echo "parking: bad grid: it has $stays stays, and the limit (MostStays) is $limit;" \
    'a longer Step or a shorter LongestStay makes fewer' | diff - ../tmp/error.txt
}
expect_refusal 4656 4655 -most-stays 4655
expect_refusal 4656 4655 -compare -most-stays 4655
expect_refusal 3732523200 10000000 -step 1s
