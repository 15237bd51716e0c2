#!/bin/sh
# Runs the demo's --tail on a billion storms. The figures are the owner's, and are in README.md.
set -e
work=$(mktemp -d)
trap 'rm -r "$work"' EXIT
stet build demo/main.stet -o "$work/hail" --quiet

"$work/hail" --storms 1000000000 --tail > "$work/report"
tail -n 4 "$work/report" > "$work/tail"
diff - "$work/tail" <<'END'
Standard error   $1.06
1-in-10 loss     $42,180.84, at index 659,410,762, with a tail mean of $97,309.33
1-in-200 loss    $213,048.36, at index 131,620,574, with a tail mean of $239,075.85
1-in-1,000 loss  $250,000.00, at index 432,125,843, with a tail mean of $250,000.00
END
