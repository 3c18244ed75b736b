# A script sources this to move into an empty project that has added the package, as a user's would.
# The project is removed when the script ends, and $package is the package's own folder.
package=$PWD
project=$(mktemp -d)
trap 'rm -rf "$project"' EXIT
cd "$project"
cp "$package/package.stet" .
stet add "$package" field/traptally >log 2>&1 || { cat log; exit 1; }
