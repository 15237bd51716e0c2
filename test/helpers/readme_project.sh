#!/bin/sh
# Makes a user's project in the folder $1, with README.md's examples as src/example1.stet and so on.
# If README.md shows what one prints, under "This prints:", that goes in src/example1.shown.
set -e
package=$PWD
mkdir -p "$1/src"
cp package.stet "$1"
cd "$1"
stet add "$package" local/hailstorm > /dev/null

# An example with no imports goes on from the first, and has a `main` of its own.
awk '
  /^```stet$/ { file = "src/example" ++examples ".stet"; is_at_top = 1; next }
  /^```text$/ && is_shown { file = "src/example" examples ".shown"; next }
  /^```/ { file = ""; next }
  file == "" { if (NF) is_shown = /This prints:$/; next }
  examples == 1 && /^fn main/ { has_main = 1 }
  examples == 1 && !has_main { start = start $0 "\n" }
  is_at_top && !/^import/ { printf "%s", start > file }
  { print > file; is_at_top = 0 }
' "$package/README.md"
