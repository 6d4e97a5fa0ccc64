#!/bin/sh
# Releases a program that imports the package. Its release mustn't have to prove the package's claims
# again, which would be slow, and could fail for its own type of value.
set -eu
package=$PWD
app=$(mktemp -d)
trap 'rm -rf "$app"' EXIT
cd "$app"
mkdir src
cp "$package/package.stet" .
cat > src/main.stet <<'END'
import local/halfmap { HalfMap }

data Reading { place: Text, degrees: F64 }

fn main() {
  var readings = HalfMap<Reading?>.new(none)
  for id in 1000..2000 { readings.put(id, Reading { place: "cellar", degrees: 9.5 }) }
  readings.get_or_insert(-5, none) = Reading { place: "roof", degrees: -2.0 }
  if edit readings.get(1999) is some(some(reading)) { reading.place = "attic" }
  readings.remove(1998)
  readings.remove_between(0, 1997)
  readings.compact()
  for (id, reading) in readings.iter() { Console.print("{id} {reading?.place else ""}") }
}
END

stet add "$package" local/halfmap > log 2>&1 && stet release > log 2>&1 || { cat log; exit 1; }
if grep '^Proved' log; then
  echo "an importer had to prove the package's claims: is there a pub function with a proved require?"
  exit 1
fi

test "$(out/main)" = "-5 roof
1999 attic"
