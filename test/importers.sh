#!/bin/sh
# Releases programs that add this package, as its users would.
set -eu
package=$PWD
work=$(mktemp -d)
trap 'rm -rf "$work"' EXIT

# Releases the program on standard input, and checks that it prints $2. A program that claims nothing
# mustn't have to prove this package's claims, which takes minutes and may fail for its types.
try_program() (
  stet new "$work/$1" tool empty > /dev/null
  cd "$work/$1"
  cat > src/main.stet
  stet add "$package" local/costlymap > /dev/null
  stet release
  grep -q 'not proved here, because they all belong to packages' out/main.report ||
    { echo "$1 had to prove the package's claims"; exit 1; }
  printed=$(out/main)
  [ "$printed" = "$2" ] || { echo "$1 printed: $printed"; exit 1; }
)

# Prints the README's example number $1.
example() {
  awk -v wanted="$1" '/^```/ { inside = /stet/ && ++count == wanted; next } inside' README.md
}

example 1 | try_program readme "stone = notes
avoided 40
cat is on page 1"

example 2 | try_program two_runs "spent 42, reused 0
spent 21, reused 21"

try_program every_call "numbers texts tuples records" <<'END'
import local/costlymap { CostlyMap, Costs }

type Part = size(Int) | bytes(List<u8>)
data Photo { name: Text, year: Int }
data Unreachable {}

// Makes every call that needs no bytes, with a closure that edits, uses a port and may fail.
fn make_every_call<Item: Key + Copy + Owned, Feature: Key + Copy + Owned, Value: Copy + Owned>(
  a: Item,
  b: Item,
  feature: Feature,
  value: Value,
) -> Bool {
  var map = CostlyMap<Item, Feature, Value>.new([1, 10], id: 7), read_count = 0
  map.insert(a, value)
  :needs(first) = map.lookup(b) else return false
  if map.pending_requests() != [first] or not map.is_pending(first) { return false }
  if not map.set_aside(first) or not map.is_set_aside(b) { return false }
  map.remove(b)

  verdict = map.insert_with(b, value, (_, _) => {
    read_count += 1
    if Env.get("NO_SUCH_SETTING") is not none { fail Unreachable {} }
    some(feature)
  })

  map.mark_changed(a)
  if not map.answer(map.next_request() else return false, feature) { return false }
  map.settle((_, _) => some(feature))

  read_count == 4
    and verdict == :equal_to(a)
    and map.lookup_with(a, (_, _) => none) == :equal_to(b)
    and map.groups() == [[a, b]]
    and map.equals_of(a) == [b]
    and map.items() == [a, b]
    and map.unreadable_items().is_empty()
    and map.get(a) is not none
    and map.feature(a, 1) == feature
    and map.costs() == Costs { spent: 22 }
    and map.costs_by((_, _) => 1) == Costs { spent: 4 }
    and map.rename(a, b)
    and map.items() == [b]
}

fn main() {
  (heron, otter) = (Photo { name: "heron", year: 1 }, Photo { name: "otter", year: 2 })
  var passed = List<Text>()
  if make_every_call<Int, Int, F64>(1, 2, 3, 0.5) { passed.push("numbers") }
  if make_every_call<Text, Text, Text>("a", "b", "c", "d") { passed.push("texts") }
  if make_every_call<(Int, u8), (Text, Bool), ()>((1, 1), (1, 2), ("c", true), ()) {
    passed.push("tuples")
  }

  if make_every_call<Photo, Part, Photo>(heron, otter, :bytes([1]), heron) { passed.push("records") }
  Console.print(passed.join(" "))
}
END
