# A helper for the scripts here. It makes a program that adds this package as README.md says to, and
# moves into that program's folder, which is removed when the script ends. It's a command, unless
# the script has set `starter` to another kind that `stet new` knows.

package=$PWD
scratch=$(mktemp -d)
trap 'rm -rf "$scratch"' EXIT

stet new "$scratch/planner" ${starter:-tool empty}
cd "$scratch/planner"
stet add "$package" paint/purgepath
program=src/main.stet

# Adds the limit that README.md recommends for a production program.
ban_opt_outs() {
  awk '{ print } /^limits / { print "  nobody may use other opt-outs" }' package.stet >limited
  mv limited package.stet
  grep -q 'nobody may use other opt-outs' package.stet
}

give_up() {
  echo "$1" >&2
  cat "$program" "$scratch/report" >&2
  exit 1
}

expect_accepted() {
  stet check >"$scratch/report" 2>&1 || give_up "this program should be accepted"
}

# expect_readme_to_say WORDS: wherever its lines are broken.
expect_readme_to_say() {
  tr -s '\n ' ' ' <"$package/README.md" | grep -qF "$1" && return
  echo "README.md should say: $1" >&2
  exit 1
}

# expect_refused CODE: that's the code of the compiler's error.
expect_refused() {
  if stet check >"$scratch/report" 2>&1; then give_up "this program should be refused"; fi
  grep -q "error: $1:" "$scratch/report" || give_up "the error should be $1"
}
