#!/bin/sh
# Runs each example in README.md as a newcomer would. The programs are built in a project of their own,
# and have to print what the page says. Their checks must count no guard in this package.
set -eu
package=$PWD
work=$(mktemp -d)
trap 'rm -rf "$work"' EXIT

# Prints the page's block of a language that has a number, counting from 1.
block() {
  awk -v fence="\`\`\`$1" -v wanted="$2" '
    in_block && /^```/ { exit }
    in_block { print }
    $0 == fence && ++count == wanted { in_block = 1 }
  ' "$package/README.md"
}

cd "$work"
stet new . tool empty
stet add "$package" pinball/statechart
count=$(grep -c '^```stet$' "$package/README.md")
for number in $(seq "$count"); do
  block stet "$number" > src/main.stet
  stet check > checked 2>&1 || { cat checked; exit 1; }
  if grep 'unproved guard.* in `pinball/statechart`' checked; then exit 1; fi
  stet build src/main.stet --dev -o main
  ./main > printed
  block text "$number" | diff - printed
done

cd "$package"
block sh 1 | sh -eu
