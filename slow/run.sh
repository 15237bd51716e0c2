#!/bin/sh
# Runs the checks that need a quiet machine, which the gate can't promise. They use up to four cores.
set -e
cd "$(dirname "$0")/.."
work=$(mktemp -d)
trap 'rm -r "$work"' EXIT
cores=$(getconf _NPROCESSORS_ONLN)
export STET_CORES=$((cores < 4 ? cores : 4))

for check in busy_cores billion count_times; do
  stet build "slow/$check.stet" -o "$work/$check" --quiet
  "$work/$check"
done

slow/isolated_cores.sh

stet build slow/count_bands.stet -o "$work/count_bands" --quiet
STET_CORES=1 "$work/count_bands"
