#!/bin/sh
# Each example in README.md prints what's shown below it, in a program that bans opt-outs.
set -eu
. test/user_project.sh
ban_opt_outs

for example in $(seq "$(grep -c '^```stet$' "$package/README.md")"); do
  # Keep what's between the start of this example and the start of the next.
  awk -v wanted="$example" '$0 == "```stet" { seen++ } seen == wanted' \
    "$package/README.md" >"$scratch/section"

  awk '/^```/ { inside = ($0 == "```stet"); next } inside' "$scratch/section" >src/main.stet
  awk '
    /^That prints:$/ { inside = 1; next }
    /^[^ ]/ { inside = 0 }
    inside && sub(/^    /, "")
  ' "$scratch/section" >"$scratch/shown"
  test -s "$scratch/shown"

  stet run src/main.stet >"$scratch/printed"
  diff "$scratch/shown" "$scratch/printed"
done

# One example is of a path, one is of a family, and one is of a shift.
test "$example" -eq 3
