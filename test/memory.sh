#!/bin/sh
# Checks that columns and drags take and keep little memory, in the optimized build.
set -e

folder=$(mktemp -d)
trap 'rm -r "$folder"' EXIT
stet build check/memory.stet -o "$folder/memory"
for name in even outliers huddled whole adding removing histograms readings; do
  "$folder/memory" $name
done
