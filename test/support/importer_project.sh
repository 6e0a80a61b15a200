# Makes an empty program that has added the package, and goes into its folder, which is removed on
# exit. A script that starts at the project's top reads this with `.`.

package=$PWD
project=$(mktemp -d)
trap 'rm -rf "$project"' EXIT
cd "$project"

stet new . tool empty
stet add "$package" docs/mergegrid > added.txt 2>&1 || { cat added.txt; exit 1; }
