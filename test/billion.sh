#!/bin/sh
# Checks the demo's report on a billion storms. The figures are the owner's, and are in README.md.
set -e
work=$(mktemp -d)
trap 'rm -r "$work"' EXIT
stet build demo/main.stet -o "$work/hail" --quiet

cat > "$work/expected" <<'END'
Storms           1,000,000,000
Claims           276,138,219
Total damage     $22,360,233,906,006.91
Total payouts    $12,663,133,418,200.43
Payout a storm   $12,663.13
Worst storm      $399,998.82, at index 240,363,055
                 egg-sized hail on 100.00% of the ripening vines
Standard error   $1.06
1-in-10 loss     $42,180.84, at index 659,410,762, with a tail mean of $97,309.33
1-in-200 loss    $213,048.36, at index 131,620,574, with a tail mean of $239,075.85
1-in-1,000 loss  $250,000.00, at index 432,125,843, with a tail mean of $250,000.00
END

"$work/hail" --storms 1000000000 --tail > "$work/report"
diff "$work/expected" "$work/report"

# The last four lines are left out without --tail.
"$work/hail" --storms 1000000000 > "$work/usual"
head -n 7 "$work/expected" | diff - "$work/usual"
