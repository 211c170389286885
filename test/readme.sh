#!/bin/sh
# Releases the library from a clean copy. It runs in the project's folder.
set -e

work=$(mktemp -d)
trap 'rm -rf "$work"' EXIT

# Build output stays behind, so that a library that's already built can't stand in for the release.
mkdir "$work/parking"
find . \( -path ./.git -o -path ./tmp -o -path ./out -o -path ./dist -o -path ./go/lib \) -prune \
  -o -type f -print | tar -cf - -T - | tar -xf - -C "$work/parking"
cd "$work/parking"

stet release parking.stet --lib c -o go/lib 2> ../log.txt || { cat ../log.txt; exit 1; }
test "$(tail -n 1 ../log.txt)" = 'release: passed.'
