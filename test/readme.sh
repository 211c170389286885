#!/bin/sh
# Follows README.md's steps in a clean copy, as a new operator would. The commands and the examples
# are read from README.md itself. It runs in the project's folder.
set -e

work=$(mktemp -d)
trap 'rm -rf "$work"' EXIT

# Build output stays behind, so that a library that's already built can't stand in for the release.
mkdir "$work/parking"
find . \( -path ./.git -o -path ./tmp -o -path ./out -o -path ./dist -o -path ./go/lib \) -prune \
  -o -type f -print | tar -cf - -T - | tar -xf - -C "$work/parking"
cd "$work/parking"

# Prints the indented block that has this number, under this heading. It fails if there's none.
readme_block() {
  awk -v heading="## $1" -v wanted="$2" '
    /^## / { is_under = ($0 == heading) }
    is_under && /^    / {
      if (!was_indented) number++
      if (number == wanted) print substr($0, 5)
    }
    { was_indented = /^    / }
    END { exit number < wanted }
  ' "$work/parking/README.md"
}

# Prints the Go code under this heading.
readme_go() {
  awk -v heading="## $1" '
    /^## / { is_under = ($0 == heading) }
    /^```/ { is_go = ($0 == "```go"); next }
    is_under && is_go
  ' "$work/parking/README.md"
}

# Checks that printed.txt has each line of shown.txt, in that order.
expect_shown() {
  awk 'NR == FNR { shown[++count] = $0; next } met < count && $0 == shown[met + 1] { met++; print }' \
    ../shown.txt ../printed.txt | diff ../shown.txt -
}

# The steps release the library, and garage prints what's shown.
readme_block 'Try it' 1 > ../try.sh
sh -e ../try.sh > ../printed.txt 2> ../log.txt || { cat ../log.txt; exit 1; }
test "$(tail -n 1 ../log.txt)" = 'release: passed.'
{ readme_block 'Try it' 2; readme_block 'Try it' 3; } > ../shown.txt
expect_shown
test "$(grep -c '^Jan' ../printed.txt)" = 17
grep -qx 'Groups of oddities, worst first: 7' ../printed.txt
grep -m 1 '^Up to' ../printed.txt | grep -q '^Up to 14.00 saved by reentering, .* 289)$'

readme_block 'Check a change of tariff' 1 > ../compare.sh
(cd go && sh -e ../../compare.sh) > ../printed.txt
readme_block 'Check a change of tariff' 2 > ../shown.txt
expect_shown

# The example runs in a module of its own, whether or not that vendors its dependencies.
mkdir ../operator
cd ../operator
readme_go 'Use it' > main.go
printf 'module operator\n\ngo 1.24\n' > go.mod
readme_block 'Use it' 1 | sed 's|DIR|../parking|' | sh -e
expected='reentering saves up to 10.00 on 24 stays'
test "$(readme_block 'Use it' 2)" = "$expected"
test "$(go run .)" = "$expected"
go mod vendor
test "$(go run -mod=vendor .)" = "$expected"

# The retries go before the probe. They make up for billing that fails each stay's first two tries.
readme_go 'Try a failed quote again' > ../retries.txt
readme_go 'Use it' | sed -e '/grid := /r ../retries.txt' -e 's/grid, fee)/grid, flaky)/' > main.go
cat >> main.go << 'END'
var quotes int

func flaky(entry, exit time.Time) (parking.Cents, error) {
	if quotes++; quotes%3 != 0 {
		return 0, context.DeadlineExceeded
	}
	return fee(entry, exit)
}
END
test "$(go run .)" = "$expected"

# The count goes before the brace that ends main. The grid has 66 stays, so 198 quotes are enough.
# With 66 there are no retries at all, and two stays in three are gaps.
readme_go 'See whether retries ran out' > ../short.txt
sed -e '/^var quotes/,$!d' main.go > ../flaky.txt
expect_short() {
  {
    readme_go 'Use it' | sed -e '$d' -e '/grid := /r ../retries.txt' -e 's/grid, fee)/grid, flaky)/' \
      -e "s/Step: time.Hour}/Step: time.Hour, MostStays: $1}/"
    cat ../short.txt
    echo '}'
    cat ../flaky.txt
  } > main.go
  test "$(go run . | tail -n 1)" = "gaps short of retries: $2"
}
expect_short 198 0
expect_short 66 44

# The comparison goes before the brace that ends the example's main. Entering at 17:00 now costs 5.00,
# which mends the four such stays that end from 20:00 to 23:00. The five earlier stays that end at
# 19:00 can now be split at 17:00.
{ readme_go 'Use it' | sed '$d'; readme_go 'Check a change of tariff'; echo '}'; } > main.go
go run . > ../printed.txt
{
  echo "$expected"
  echo '4 mended and 0 unsure'
  for entry in 16 15 14 13 12; do echo "new: reentering saves 1.00 from $entry to 19"; done
} | diff - ../printed.txt

# hosts.sh tests a quick build, but the released library has to refuse, report and cancel alike.
cd ../parking/go
go test -count=1 ./...
go build -o "$work/garage" ./cmd/garage
cd "$work"
status=0
./garage -most-stays 4655 > out.txt 2> error.txt || status=$?
test $status = 1
test ! -s out.txt
echo 'parking: bad grid: it has 4656 stays, and the limit (MostStays) is 4655;' \
  'a longer Step or a shorter LongestStay makes fewer' | diff - error.txt
