#!/bin/sh
# Releases the last commit as a new machine would, since stet's cache can hide a slow or a lost proof
# from test/readme.sh. It runs in the project's folder, and takes about two minutes on 4 cores.
set -e

work=$(mktemp -d)
trap 'rm -rf "$work"' EXIT

# Its arguments are added to the command.
release_a_clone() (
  rm -rf "$work/parking" "$work/cache"
  git clone -q . "$work/parking"
  cd "$work/parking"
  STET_CACHE="$work/cache" stet release parking.stet --lib c -o go/lib "$@" > ../log.txt 2>&1 ||
    { cat ../log.txt; exit 1; }
  test "$(tail -n 1 ../log.txt)" = 'release: passed.'

  # A new file in proofs/found/ means a long search, which each new operator would wait for.
  git status --short | diff /dev/null -
)

began=$(date +%s)
release_a_clone
took=$(($(date +%s) - began))
echo "A first build took $took s."
test $took -le 90  # README.md says about a minute.

release_a_clone --fresh
