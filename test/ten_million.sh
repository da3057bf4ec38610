#!/bin/sh
# Runs the optimized vector code, on threads, over ten million records. The benchmark fails if a
# gesture's highlight isn't what a plain recalculation finds.
set -e

folder=$(mktemp -d)
trap 'rm -r "$folder"' EXIT
stet build bench/main.stet -o "$folder/bench"
"$folder/bench" 10000000
