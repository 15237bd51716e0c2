#!/bin/sh
# Makes a user's project in the folder $1, with README.md's examples as src/example1.stet and so on.
# What README.md shows that one prints, under "This prints:", goes in src/example1.shown.
set -e
package=$PWD
mkdir -p "$1/src"
cp package.stet "$1"
cd "$1"
stet add "$package" local/hailstorm > /dev/null

awk '
  /^```stet$/ { file = "src/example" ++examples ".stet"; next }
  /^```text$/ && is_shown { file = "src/example" examples ".shown"; next }
  /^```/ { file = ""; next }
  file == "" { if (NF) is_shown = /This prints:$/; next }
  { print > file }
' "$package/README.md"
