#!/bin/sh
# Compares every answer of the optimized build with a plain recalculation: first on four shards that
# are as large as a shard can be, and then on eight.
set -e

folder=$(mktemp -d)
trap 'rm -r "$folder"' EXIT
stet build check/main.stet -o "$folder/check"
"$folder/check" 16777200 union
"$folder/check" 16800001 intersection
