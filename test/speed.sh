#!/bin/sh
# Runs each program in bench/, one at a time and optimized, since they time themselves.
set -e

out=$(mktemp -d)
trap 'rm -rf "$out"' EXIT

for program in bench/*.stet; do
  stet build "$program" -o "$out/bench"
  "$out/bench"
done
