#!/bin/sh
# Runs each of the README's examples in a new project, and checks that it prints what it says.
set -eu

package=$PWD
scratch=$(mktemp -d)
trap 'rm -rf "$scratch"' EXIT

stet new "$scratch/app" tool empty
cd "$scratch/app"
stet add "$package" local/runninglevel

awk -v folder="$scratch" '
  /^```$/ { file = "" }
  file { print > file }
  /^```stet$/ { file = folder "/example" ++count ".stet" }
' "$package/README.md"

for example in "$scratch"/example*.stet; do
  cp "$example" src/main.stet
  stet run src/main.stet > "$scratch/printed"
  sed -n 's|.*// Prints: ||p' "$example" | diff - "$scratch/printed"
done
