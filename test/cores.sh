#!/bin/sh
# Runs built programs on real threads, which the other tests don't have.
set -e
work=$(mktemp -d)
trap 'rm -r "$work"' EXIT
stet build demo/main.stet -o "$work/hail" --quiet

# The count is prime, so the parts and the groups come out uneven.
STET_CORES=1 "$work/hail" --storms 20000003 --tail > "$work/one-core"
for cores in 2 3 4 7 16; do
  STET_CORES=$cores "$work/hail" --storms 20000003 --tail > "$work/more-cores"
  diff "$work/one-core" "$work/more-cores"
done

# The tail's four lines come after the usual report, which stays the same.
"$work/hail" --storms 20000003 > "$work/usual"
head -n 7 "$work/one-core" | diff "$work/usual" -
test "$(wc -l < "$work/one-core")" -eq 11

for check in order isolated; do
  stet build "test/$check.stet" -o "$work/$check" --quiet
  for cores in 1 2 3 4 7 16; do
    STET_CORES=$cores "$work/$check"
  done
done

stet build test/sorted.stet -o "$work/sorted" --quiet
STET_CORES=1 "$work/sorted" > "$work/one-core"
for cores in 3 16; do
  STET_CORES=$cores "$work/sorted" > "$work/more-cores"
  diff "$work/one-core" "$work/more-cores"
done
