#!/bin/sh
# Uses the package as README.md says to, from a project of its own.
#
# That project shouldn't have to prove the package's claims again, which takes minutes. It would if
# a `pub` function here had a `proved require`.
set -eu

package=$PWD
project=$(mktemp -d)
trap 'rm -rf "$project"' EXIT
cd "$project"

stet new . tool empty >/dev/null
stet add "$package" lenses/specialiser >/dev/null

# Prints the nth block of README.md that's in this language.
block() {
  awk -v start="\`\`\`$1" -v n="$2" \
    '/^```/ { inside = $0 == start && ++count == n; next } inside' "$package/README.md"
}

# Each example prints what's shown after it. The tracer's goes last, to be proved below.
for example in 2 1; do
  block stet $example >src/main.stet
  block text $example >shown.txt
  test -s shown.txt
  stet run src/main.stet >printed.txt
  diff shown.txt printed.txt
done

stet prove -v >proved.txt 2>&1 || { cat proved.txt; exit 1; }
if grep 'lenses.specialiser/.*: proved' proved.txt; then
  echo "an importer has to prove the package's claims"
  exit 1
fi

# A number of passes that's out of range stops the caller as it makes the surface, even a flat one.
cat >src/main.stet <<'END'
import lenses/specialiser/optics { Surface }

fn main() {
  [word] = Env.args() else panic("it takes one argument")
  passes = word.to_int() else panic("it takes a number")
  flat = Surface { radius: 0.0, aperture: 1.0, medium: optics.air, gap: 1.0, passes }
  Console.print("{flat.passes}")
}
END

stet build src/main.stet -o passes >/dev/null
for passes in 1 12; do
  test "$(./passes $passes)" = $passes
done

for passes in 0 13; do
  if ./passes $passes 2>refusal.txt; then
    echo "a surface can have $passes passes"
    exit 1
  fi

  grep -q "doesn't meet its type's .where. clause" refusal.txt || { cat refusal.txt; exit 1; }
done
