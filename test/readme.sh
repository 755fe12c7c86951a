#!/bin/sh
# Follows README.md as a newcomer would. It saves each `stet` block under the name in its first
# line, runs each `sh` block, and compares each `text` block with what the last command printed.
set -eu

work=$(mktemp -d)
trap 'rm -rf "$work"' EXIT

mkdir "$work/carwash"
for entry in *; do
  [ "$entry" = tmp ] || cp -R "$entry" "$work/carwash"
done

awk '
  /^## The demo/ { print "cd \"$work/carwash\"" }
  /^```./ { kind = substr($0, 4); is_first = 1; next }
  /^```$/ { if (kind != "sh") print "END_OF_BLOCK"; kind = ""; next }
  kind == "sh" { print "{ " $0 "\n} > \"$work/printed\""; next }
  kind == "stet" && is_first { print "cat > " $2 " <<\"END_OF_BLOCK\"" }
  kind == "text" && is_first { print "diff - \"$work/printed\" <<\"END_OF_BLOCK\"" }
  kind != "" { print; is_first = 0 }
' README.md > "$work/steps"

cd "$work"
work=$work sh -eux steps
grep -q 'may edit day1.counts, day2.counts' washes/package.stet
