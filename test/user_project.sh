# A helper for the scripts here. It makes a program that adds this package as README.md says to, and
# moves into that program's folder, which is removed when the script ends.

package=$PWD
scratch=$(mktemp -d)
trap 'rm -rf "$scratch"' EXIT

stet new "$scratch/planner" tool empty
cd "$scratch/planner"
stet add "$package" paint/purgepath

# Adds the limit that README.md recommends for a production program.
ban_opt_outs() {
  awk '{ print } /^limits / { print "  nobody may use other opt-outs" }' package.stet >limited
  mv limited package.stet
  grep -q 'nobody may use other opt-outs' package.stet
}
