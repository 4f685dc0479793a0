#!/bin/sh
# Checks, in an optimized build, that a hit or a step isn't slowed by rules that have nothing to do
# with it.
set -eu
work=$(mktemp -d)
trap 'rm -rf "$work"' EXIT
stet build bench/idle.stet -o "$work/idle"
"$work/idle"
