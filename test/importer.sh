#!/bin/sh
# Releases a program that imports the package. Its release mustn't have to prove the package's claims
# again, which would be slow, and could fail for its own type of value.
set -eu
package=$PWD
app=$(mktemp -d)
trap 'rm -rf "$app"' EXIT
cd "$app"
mkdir src
cp "$package/package.stet" .
cat > src/main.stet <<'END'
import local/halfmap { HalfMap }

data Reading { place: Text, degrees: F64 }

fn main() {
  var readings = HalfMap<Reading?>.new(none)
  for id in 1000..2000 { readings.put(id, Reading { place: "cellar", degrees: 9.5 }) }
  readings.get_or_insert(-5, none) = Reading { place: "roof", degrees: -2.0 }
  if edit readings.get(1999) is some(some(reading)) { reading.place = "attic" }
  readings.remove(1998)
  readings.remove_between(0, 1997)
  readings.compact()
  for (id, reading) in readings.iter() { Console.print("{id} {reading?.place else ""}") }
  for (id, _) in readings.descending() { Console.print("{id}") }
  Console.print("{readings.below(1999)?.0 else 0} {readings.above(-5)?.0 else 0}")
  readings.shift(Int.max_value()) catch e { Console.print("{e.key} won't fit") }
  readings.shift(10)
  Console.print("{readings.take_highest()?.0 else 0} {readings.take_lowest()?.0 else 0}")
}
END

stet add "$package" local/halfmap > log 2>&1 && stet release > log 2>&1 || { cat log; exit 1; }
if grep '^Proved' log; then
  echo "an importer had to prove the package's claims: is there a pub function with a proved require?"
  exit 1
fi

test "$(out/main)" = "-5 roof
1999 attic
1999
-5
-5 1999
1999 won't fit
2009 5"
