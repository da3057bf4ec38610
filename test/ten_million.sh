#!/bin/sh
# Runs the optimized vector code, on threads, over ten million records. The benchmark fails if a
# gesture's highlight isn't what a plain recalculation finds.
set -e

folder=$(mktemp -d)
trap 'rm -r "$folder"' EXIT
stet build bench/main.stet -o "$folder/bench"
"$folder/bench" 10000000

# This one fails if a drag changes other records when the values are far from zero.
stet build bench/drags.stet -o "$folder/drags"
"$folder/drags"
