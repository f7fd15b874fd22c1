fn Prefixes.spell(edit self, features: [Feature]) -> Prefix {
  var prefix = empty
  for feature in features { prefix = @extend(prefix, feature) }
  prefix
}

test "two runs of features get one prefix exactly when they're equal" (
  a: List<Bool>,
  b: List<Bool>,
) {
  var prefixes = Prefixes<Bool>.new()
  first = prefixes.spell(a)
  expect (prefixes.spell(b) == first) == (a == b)
  expect prefixes.spell(a) == first and first.length == a.size
}

test "the same feature after different ones is a different prefix" {
  var prefixes = Prefixes<Int>.new()
  first = prefixes.spell([1, 7])
  expect prefixes.spell([2, 7]) != first
}

test "a prefix lasts until its last holder releases it" {
  var prefixes = Prefixes<Text>.new()
  prefix = prefixes.extend(empty, "abc")
  expect prefixes.extend(empty, "abc") == prefix

  prefixes.release(prefix)
  expect prefixes.last_feature(prefix) == "abc"

  prefixes.release(prefix)
  expect prefixes.is_empty()
  expect prefixes.extend(empty, "xyz") != prefix
}
