#!/bin/sh
# Checks that a drag's memory stays small, in the optimized build.
set -e

folder=$(mktemp -d)
trap 'rm -r "$folder"' EXIT
stet build check/memory.stet -o "$folder/memory"
for name in even outliers huddled whole; do "$folder/memory" $name; done
