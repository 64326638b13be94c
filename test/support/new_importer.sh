# A script reads this with `.`, from the package's top. It moves into a new, empty program that has
# added the package, and removes that when the script ends.

package=$PWD
scratch=$(mktemp -d)
trap 'rm -rf "$scratch"' EXIT

stet new "$scratch/user" tool empty
cd "$scratch/user"
stet add "$package" local/recorddiff
