#!/usr/bin/env bash
# Checks that README.md's example of an isolated task keeps its cores busy, given a billion trials.
set -e
work=$(mktemp -d)
trap 'rm -r "$work"' EXIT
test/helpers/readme_project.sh "$work"
cd "$work"

example=$(grep -l 'tasks\.isolated' src/*.stet) || {
  echo "no example in README.md runs in an isolated task" >&2
  exit 1
}

sed 's/100_000/1_000_000_000/' "$example" > src/billion.stet
stet build src/billion.stet -o program --quiet

# As in busy_cores.stet, it has three tries to keep 80% of its cores busy.
TIMEFORMAT=%P
for _ in 1 2 3; do
  percent=$({ time ./program > /dev/null; } 2>&1)
  echo "An isolated task's batches used $percent% of a core."
  if ((${percent%[.,]*} >= 80 * STET_CORES)); then exit 0; fi
done

echo "they don't keep $STET_CORES cores busy" >&2
exit 1
