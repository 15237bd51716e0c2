#!/bin/sh
# Runs the benchmark's pricing run, whose answers were recorded before the package was tuned.
set -e
work=$(mktemp -d)
trap 'rm -r "$work"' EXIT
stet build bench/main.stet -o "$work/bench" --quiet
stet build bench/main.stet -o "$work/narrow" --quiet --no-avx512

"$work/bench" > "$work/whole"
diff - "$work/whole" <<'END'
storms 2236023390600691
years 7498758217315
vineyards 11182671127204225501
END

# A smaller run, on other numbers of cores and without wide vectors.
"$work/narrow" --shrink 47 > "$work/expected"
for cores in 1 3 16; do
  STET_CORES=$cores "$work/bench" --shrink 47 > "$work/found"
  diff "$work/expected" "$work/found"
done
