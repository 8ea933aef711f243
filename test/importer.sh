#!/bin/sh
# Uses the package as README.md says to, from a project of its own.
#
# That project shouldn't have to prove the package's claims again, which takes minutes. It would if
# a `pub` function here had a `proved require`.
set -eu

package=$PWD
project=$(mktemp -d)
trap 'rm -rf "$project"' EXIT
cd "$project"

stet new . tool empty >/dev/null
stet add "$package" lenses/specialiser >/dev/null
rm -f src/main.tests
awk '/^```stet/ { inside = 1; next } /^```/ { if (inside) exit } inside' \
  "$package/README.md" >src/main.stet

stet run src/main.stet >rays.txt
printf 'ray 0 lands at y = 4.99 mm\nray 1 is blocked at surface 2\n' | diff - rays.txt

stet prove -v >proved.txt 2>&1 || { cat proved.txt; exit 1; }
if grep 'lenses.specialiser/.*: proved' proved.txt; then
  echo "an importer has to prove the package's claims"
  exit 1
fi
