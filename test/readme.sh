#!/bin/sh
# Runs each of README.md's examples as a user would, and checks what it's shown to print.
set -e
work=$(mktemp -d)
trap 'rm -r "$work"' EXIT
test/helpers/readme_project.sh "$work"
cd "$work"

for example in src/*.stet; do
  name=${example%.stet}
  stet build "$example" -o program --quiet
  ./program > "$name.printed"
  diff "$name.shown" "$name.printed"
done

expect_shown() {
  grep -qsxF "$1" src/*.shown || { echo "no example in README.md prints: $1" >&2; exit 1; }
}

# The figures are the owner's.
expect_shown "The batches add up to 4953764."
expect_shown "With the opening balance, that's 110."
