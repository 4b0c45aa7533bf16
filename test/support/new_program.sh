# A script reads this with `.`, from the package's folder. It moves to a new program that has added
# the package as README.md says to, and leaves the package's folder in $package.

package=$PWD
folder=$(mktemp -d)
trap 'rm -rf "$folder"' EXIT
cd "$folder"

head -n 1 "$package/package.stet" > package.stet
stet add "$package" local/vcpusched
echo '  may use tasks' >> package.stet
mkdir src
