#!/bin/sh
# Runs README.md's example in a new project, as a user would, and then with each of the page's other
# lists of targets. They have to print the page's text blocks, in order.
set -e
package=$PWD
project=$(mktemp -d)
trap 'rm -rf "$project"' EXIT
cd "$project"
stet new . tool empty
stet add "$package" lab/calibrator

blocks() { awk -v fence="\`\`\`$1" '/^```/ { inside = ($0 == fence); next } inside' "$package/README.md"; }

blocks stet | sed '/^while /,$d' > example
cp example src/main.stet
stet run src/main.stet > printed
blocks stet | grep '^targets = ' > other_targets
while read -r targets <&3; do
  sed "s/^  targets = .*/  $targets/" example > src/main.stet
  stet run src/main.stet >> printed
done 3< other_targets

blocks text | diff - printed
