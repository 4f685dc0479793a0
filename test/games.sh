#!/bin/sh
# Plays five million hits in an optimized build, which has vector code that the other tests don't
# run. The expected totals are from the package as it was before any tuning.
set -eu
work=$(mktemp -d)
trap 'rm -rf "$work"' EXIT
stet build bench/games.stet -o "$work/games"
"$work/games" 5000000 > "$work/totals"
diff - "$work/totals" <<'END'
5000000 hits gave 19915011 commands
scores [22047629539, 21715122261, 21790292588, 21808743419]
pulses [0, 1496520, 5101600, 7709800, 5415260, 5855670, 4077210, 2569550, 3683430, 6423660, 4242190, 8329740, 5112110, 2708950, 3116270, 5701620]
lamps 1211002010110200001122011011120001200000000200020102001101112211
END
