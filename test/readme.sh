#!/bin/sh
# Follows README.md's steps in a clean copy, as a new operator would. The commands and the examples
# are read from README.md itself. It runs in the project's folder.
set -e

work=$(mktemp -d)
trap 'rm -rf "$work"' EXIT

# Build output stays behind, so that a library that's already built can't stand in for the release.
mkdir "$work/parking"
find . \( -path ./.git -o -path ./tmp -o -path ./out -o -path ./dist -o -path ./go/lib \) -prune \
  -o -type f -print | tar -cf - -T - | tar -xf - -C "$work/parking"
cd "$work/parking"

# Prints the indented block that has this number, under this heading. It fails if there's none.
readme_block() {
  awk -v heading="## $1" -v wanted="$2" '
    /^## / { is_under = ($0 == heading) }
    is_under && /^    / {
      if (!was_indented) number++
      if (number == wanted) print substr($0, 5)
    }
    { was_indented = /^    / }
    END { exit number < wanted }
  ' "$work/parking/README.md"
}

# The steps release the library, and garage prints each line that's shown, in that order.
readme_block 'Try it' 1 > ../try.sh
sh -e ../try.sh > ../printed.txt 2> ../log.txt || { cat ../log.txt; exit 1; }
test "$(tail -n 1 ../log.txt)" = 'release: passed.'
{ readme_block 'Try it' 2; readme_block 'Try it' 3; } > ../shown.txt
awk 'NR == FNR { shown[++count] = $0; next } met < count && $0 == shown[met + 1] { met++; print }' \
  ../shown.txt ../printed.txt | diff ../shown.txt -
test "$(grep -c '^Jan' ../printed.txt)" = 17
grep -qx 'Groups of oddities, worst first: 7' ../printed.txt
grep -m 1 '^Up to' ../printed.txt | grep -q '^Up to 14.00 saved by reentering, .* 289)$'

# The example runs in a module of its own, whether or not that vendors its dependencies.
mkdir ../operator
cd ../operator
awk '/^```/ { is_go = ($0 == "```go"); next } is_go' ../parking/README.md > main.go
printf 'module operator\n\ngo 1.24\n' > go.mod
readme_block 'Use it' 1 | sed 's|DIR|../parking|' | sh -e
expected='reentering saves up to 10.00 on 24 stays'
test "$(go run .)" = "$expected"
go mod vendor
test "$(go run -mod=vendor .)" = "$expected"

# hosts.sh tests a quick build, but the released library has to refuse, report and cancel alike.
cd ../parking/go
go test -count=1 ./...
go build -o "$work/garage" ./cmd/garage
cd "$work"
status=0
./garage -most-stays 4655 > out.txt 2> error.txt || status=$?
test $status = 1
test ! -s out.txt
echo 'parking: bad grid: it has 4656 stays, and the limit (MostStays) is 4655;' \
  'a longer Step or a shorter LongestStay makes fewer' | diff - error.txt
