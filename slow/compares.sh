#!/bin/sh
# Times comparisons of nearly 10,000,000 stays against their probes, and cancels one at each tenth.
# It runs in the project's folder, and takes about ten minutes and 8 GB.
set -e

stet build --lib c parking.stet -o go/lib
cd go
go test -count=1 -timeout 60m -v . -stays 10000000 \
  -run 'TestComparingTakesNoLongerThanTheTwoProbes|TestACancelAtAnyMomentOfAComparisonIsPrompt'
