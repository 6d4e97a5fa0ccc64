#!/bin/sh
# Releases a program that keeps many types of value in maps. Run it from the package's top.
#
# One of those types has a claim, so the release proves the package's `proved require` lines again,
# and the claims that they rest on, for each type. A proof that only works for Int would fail here,
# as it would for such a user.
set -eu
package=$PWD
app=$(mktemp -d)
trap 'rm -rf "$app"' EXIT
cd "$app"
mkdir src
cp "$package/package.stet" .
cat > src/main.stet <<'END'
import local/halfmap { HalfMap }

data Reading { degrees: F64, notes: Map<Text, Int> = Map() }
type Tree = leaf | node(List<Tree>)
type Digit = Int where 0 <= it < 10
type Stay { from: Int, to: Int }
  claim @from <= @to

fn use<V: Owned + Copy>(blank: V, value: V) {
  var map = HalfMap<V>.new(blank)
  for id in 1000..2000 { map.put(id, value) }
  map.get_or_insert(-5, value) = blank
  if edit map.get(1999) is some(stored) { stored = value }
  map.remove(1998)
  map.remove_between(0, 1997)
  map.shift(70)
  map.compact()
  map.shift(-70)
  for (id, _) in map.iter() { Console.print("{id}") }
  for (id, _) in map.descending() { Console.print("{id}") }
  Console.print("{map.below(1999)?.0 else 0}\n{map.above(-5)?.0 else 0}")
  Console.print("{map.take_highest()?.0 else 0}\n{map.take_lowest()?.0 else 0}")
}

fn main() {
  use(Stay { from: 0, to: 0 }, Stay { from: 0, to: 1 })
  use(Reading { degrees: 0.0 }, Reading { degrees: 1.0 })
  use(HalfMap<Int>.new(0), HalfMap<Int>.new(1))
  use(false, true)
  use((), ())
  use(0.0, 1.0)
  use<Int?>(none, 1)
  use<Text>("", "a")
  use<Tree>(:leaf, :node([]))
  use<Digit>(0, 1)
  use<List<u8>>([], [1])
}
END

stet add "$package" local/halfmap > log 2>&1 && stet release > log 2>&1 || { cat log; exit 1; }
test "$(out/main | sort -nu | tr '\n' ' ')" = "-5 1999 "
echo passed
