#!/bin/sh
# Follows README.md as a new user would. It runs the commands, and checks that each program prints
# what's shown below it. It's here and not in test/ for the same reason as importer.sh.
set -eu

package=$(cd "$(dirname "$0")/.." && pwd)
work=$(mktemp -d)
trap 'rm -rf "$work"' EXIT

# The commands create a program beside the package, so they're given a copy of it.
cp -R "$package" "$work/roommates"
cd "$work/roommates"

# Saves each fenced block as N.sh, N.stet or N.text, where N counts the programs so far.
awk -v folder="$work" '
  /^```stet/ { count++ }
  /^```/ { file = ($0 == "```") ? "" : folder "/" (count + 0) "." substr($0, 4); next }
  file { print > file }
' README.md

. "$work/0.sh" > /dev/null
for shown in "$work"/*.text; do
  cp "${shown%.text}.stet" src/main.stet
  sh "$work/1.sh" > "$work/printed"
  diff "$shown" "$work/printed"
done

# The blocks that aren't whole programs have to compile, and their expects have to pass.
for block in "$work"/*.stet; do
  if [ -e "${block%.stet}.text" ]; then continue; fi
  { cat "$block"; printf '\nfn main() {}\n'; } > src/main.stet
  stet test
done
