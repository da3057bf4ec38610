#!/bin/sh
# Runs each of README.md's examples in a project that has added the package. Each has to print the
# block of text that follows it.
set -e

package=$(pwd)
folder=$(mktemp -d)
trap 'rm -r "$folder"' EXIT
awk -v folder="$folder" '
  /^```stet/ { count += 1; file = folder "/" count ".example"; next }
  /^```text/ { file = folder "/" count ".expected"; next }
  /^```/ { file = "" }
  file { print > file }
' README.md

stet new "$folder/user" tool empty
cd "$folder/user"
stet add "$package" charts/linked
for example in "$folder"/*.example; do
  cp "$example" src/main.stet
  stet run src/main.stet > "$folder/printed"
  diff "${example%.example}.expected" "$folder/printed"
done
