#!/bin/sh
# Proves a program whose own claim rests on this package's, which are then proved again for its
# types. Run it from the project's top. It takes a few minutes.
set -eu
package=$PWD
work=$(mktemp -d)
trap 'rm -rf "$work"' EXIT

stet new "$work/user" tool empty > /dev/null
cd "$work/user"
cat > src/main.stet <<'END'
import local/costlymap { CostlyMap }

fn feature_of(word: Str, stage: Size) -> List<u8> {
  if stage == 0 { "{word.size}".bytes } else { word.bytes.sorted() }
}

fn anagrams(words: [Str]) -> List<List<Text>> {
  claim if succeeds {
    every group in result { group.size >= 2 }
  }

  var map = CostlyMap<Text, List<u8>, ()>.new([1, 20])
  for word in words { map.insert(word, ()) }
  while map.next_request() is some(request) {
    map.answer(request, feature_of(request.item, request.stage))
  }

  map.groups()
}

fn main() { Console.print("{anagrams(["stone", "cat", "notes"])}") }
END
stet add "$package" local/costlymap > /dev/null
stet prove --thorough
