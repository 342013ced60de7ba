#!/bin/sh
# Runs each example in README.md as a user's program, and expects the output that's shown after it.
set -eu

package=$PWD
folder=$(mktemp -d)
trap 'rm -rf "$folder"' EXIT
stet new "$folder/user" tool empty > /dev/null
cd "$folder/user"
rm -f src/main.tests
stet add "$package" local/pqtree > /dev/null

awk -v folder="$folder" '
  /^```stet$/ { count += 1; file = folder "/" count ".example"; next }
  /^```text$/ { file = folder "/" count ".shown"; next }
  /^```$/ { file = ""; next }
  file != "" { print > file }
' "$package/README.md"

for example in "$folder"/*.example; do
  cp "$example" src/main.stet
  stet run src/main.stet > printed.txt
  diff "${example%.example}.shown" printed.txt
done
