#!/bin/sh
# Plays the whole 100 million hits in an optimized build, which has vector code that the other tests
# don't run. The totals are from the package as it was before any tuning.
set -eu
work=$(mktemp -d)
trap 'rm -rf "$work"' EXIT
stet build bench/games.stet -o "$work/games"
"$work/games" > "$work/totals"
diff - "$work/totals" <<'END'
100000000 hits gave 398170296 commands
scores [438008446862, 437195004802, 437697800792, 438070672599]
pulses [0, 29958360, 101425080, 155002000, 107672390, 118717280, 80733840, 51174740, 73140880, 128355990, 84628220, 166370850, 102439410, 54401220, 62168580, 113957090]
lamps 1000101001210201200011120002020010100102022121000000020000121201
END
