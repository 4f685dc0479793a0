#!/bin/sh
# Checks, in an optimized build, that the longest step of runaway rules is stopped within a second.
set -eu
work=$(mktemp -d)
trap 'rm -rf "$work"' EXIT
stet build bench/storm.stet -o "$work/storm"
"$work/storm"
