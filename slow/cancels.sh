#!/bin/sh
# Cancels probes of nearly 10,000,000 stays at each tenth of their search. It runs in the project's
# folder, and takes several minutes and a few GB.
set -e

stet build --lib c parking.stet -o go/lib
cd go
go test -count=1 -timeout 30m -v -run TestACancelAtAnyMomentOfTheSearchIsPrompt . -stays 10000000
