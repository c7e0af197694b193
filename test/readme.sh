#!/bin/sh
# Runs each example in README.md as a new user would. It has to print the text that's shown below it.
set -eu

package=$PWD
scratch=$(mktemp -d)
trap 'rm -rf "$scratch"' EXIT
cd "$scratch"

awk '
  /^```stet$/ { file = "example" ++count ".stet"; next }
  /^```text$/ { file = "example" count ".txt"; next }
  /^```/ { file = "" }
  file { print > file }
' "$package/README.md"

stet new robot tool empty
cd robot
stet add "$package" local/lazypath

for example in ../example*.stet; do
  cp "$example" src/main.stet
  stet run > ../printed.txt
  diff -u "${example%.stet}.txt" ../printed.txt
done
