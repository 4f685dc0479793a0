#!/bin/sh
# Runs the timed mode in README.md, and checks that it prints what the page says.
set -eu
mkdir -p tmp
work=$(mktemp -d tmp/readme_XXXXXX)
trap 'rm -rf "$work"' EXIT

# Prints the first block of that language under the heading "Timers".
block() {
  awk -v fence="\`\`\`$1" '
    /^## Timers$/ { in_section = 1 }
    in_block && /^```/ { exit }
    in_block { print }
    in_section && $0 == fence { in_block = 1 }
  ' README.md
}

block stet | sed 's|pinball/statechart|statechart|' > "$work/main.stet"
stet build "$work/main.stet" --dev -o "$work/main"
"$work/main" > "$work/printed"
block text | diff - "$work/printed"
