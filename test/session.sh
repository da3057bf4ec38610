#!/bin/sh
# Runs the optimized session, whose digests have to be the recorded ones: of every answer on a
# million records, and of a sample of each on ten million.
set -e

folder=$(mktemp -d)
trap 'rm -r "$folder"' EXIT
stet build bench/session.stet -o "$folder/session"
"$folder/session" 1000000 --digest-all | grep -x 'digest de63aa26ec4763ab'
"$folder/session" 10000000 | grep -x 'digest 909af1d76af052c5'
