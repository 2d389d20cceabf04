#!/bin/sh
# The example in README.md prints what's shown below it, in a program that bans opt-outs.
set -eu
. test/user_project.sh
ban_opt_outs

awk '/^```/ { inside = ($0 == "```stet"); next } inside' "$package/README.md" >src/main.stet
awk '
  /^That prints:$/ { inside = 1; next }
  /^[^ ]/ { inside = 0 }
  inside && sub(/^    /, "")
' "$package/README.md" >"$scratch/shown"
test -s "$scratch/shown"

stet run src/main.stet >"$scratch/printed"
diff "$scratch/shown" "$scratch/printed"
