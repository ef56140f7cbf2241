# Read by the shell scripts. Adds this package to a new program, as README.md says to, and goes to
# that program's folder, which is removed when the script ends.

package=$PWD
scratch=$(mktemp -d)
trap 'rm -r "$scratch"' EXIT
stet new "$scratch/app" tool empty
cd "$scratch/app"

# It exits with 3 to say that the package has to be trusted.
stet add "$package" firm/families || [ $? = 3 ]
sed -i.old 's|^package firm/families .*|& trusted|' package.stet
