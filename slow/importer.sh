#!/bin/sh
# Releases a program that has added this package, as a user's would. Such a release proves some of
# the package's claims again, and by stricter rules than the package's own `stet prove` does.
# It also checks that README.md's examples print what's shown there.
set -eu

package=$PWD
scratch=$(mktemp -d)
trap 'rm -rf "$scratch"' EXIT

cd "$scratch"
stet new user tool empty
cd user
stet add "$package" local/rulegrid
rm -f src/main.tests

readme_blocks() {
  awk -v fence="\`\`\`$1" '/^```/ { is_wanted = ($0 == fence); next } is_wanted' \
    "$package/README.md"
}

# The second example goes at the end of the first one's main.
{ readme_blocks stet | grep -v '^}$'; echo '}'; } > src/main.stet
stet run src/main.stet > ../printed
readme_blocks text | diff - ../printed

for file in demo/main.stet slow/importer/promises.stet; do
  sed 's|^import rulegrid|import local/rulegrid|' "$package/$file" > "src/$(basename "$file")"
done

stet check --fix
stet prove
stet release
out/main | grep -q '^Removed heavy EU$'
