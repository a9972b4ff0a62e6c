# A script sources this to move into an empty project that has added the package, as a user would.
# The project is deleted when the script ends, and $package is the package's own folder.

package=$PWD
project=$(mktemp -d)
trap 'rm -rf "$project"' EXIT
cd "$project"

stet new . tool empty
stet add "$package" lts/stripes
