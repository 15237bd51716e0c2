#!/bin/sh
# Runs the checks that need a quiet machine, which the gate can't promise. They use up to four cores.
set -e
cd "$(dirname "$0")/.."
work=$(mktemp -d)
trap 'rm -r "$work"' EXIT
cores=$(getconf _NPROCESSORS_ONLN)

for check in busy_cores billion count_times; do
  stet build "slow/$check.stet" -o "$work/$check" --quiet
  STET_CORES=$((cores < 4 ? cores : 4)) "$work/$check"
done

stet build slow/count_bands.stet -o "$work/count_bands" --quiet
STET_CORES=1 "$work/count_bands"
