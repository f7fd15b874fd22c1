// Tests of inserting, looking up, changing and removing items, and of the costs. Only this file can
// see a map's private fields. The other subjects each have a file in tests/.
import ./tests/words {
  Words, answer_all, answer_all_but, look_up, map_of, must_request, reply, request_for, take_steps,
}

// For tests/renaming.tests. A map should keep an item's new name only while its request is out.
pub fn keeps_no_new_name(map: Words) -> Bool { map.renamed.is_empty() }

test "an empty map, or a lone item, needs no features" {
  var map = map_of([])
  expect answer_all(edit map) == "" and map.groups().is_empty()
  map.insert("cat", 7)
  expect answer_all(edit map) == "" and map.groups().is_empty()
  expect map.get("cat") == 7 and map.get("cats") is none
}

test "each item is asked only as far as it ties" {
  var map = map_of(["cat", "cow", "dog"])
  expect answer_all(edit map) == "cat0 cat1 cow0 cow1 dog0"
  expect map.feature("cow", 1) == 'o' and map.feature("cow", 2) is none
}

test "stages are asked for in the order given, even if their costs don't rise" {
  var map = Words.new([100, 0, 1])
  for word in ["cat", "cow", "dog"] { map.insert(word, 0) }
  expect answer_all(edit map) == "cat0 cat1 cow0 cow1 dog0"
  expect map.costs() == Costs { spent: 300, avoided: 3 }
}

test "an insertion asks about a stored item, but only for what's new" {
  var map = map_of(["cat", "cow"])
  answer_all(edit map)
  map.insert("car", 2)
  expect answer_all(edit map) == "car0 car1 car2 cat2"
  expect map.groups().is_empty()
}

test "groups are in the order of insertion, and equal items keep their own values" {
  var map = map_of(["dogs", "cat", "cow", "cats", "dog", "cattle"])
  answer_all(edit map)
  expect map.groups() == [["dogs", "dog"], ["cat", "cats", "cattle"]]
  expect map.get("cat") == 1 and map.get("cats") == 3
}

test "inserting an item again replaces its value, and keeps its answers and its place" {
  var map = map_of(["cat", "cats"])
  answer_all(edit map)
  expect map.insert("cat", 9) == 0 and map.get("cat") == 9
  expect answer_all(edit map) == "" and map.groups() == [["cat", "cats"]]
}

test "requests can be out together, and there are no groups until they're answered" {
  var map = map_of(["cat", "dog"])
  expect map.groups() fails Unsettled {}
  (first, second) = (must_request(edit map), must_request(edit map))
  expect map.next_request() is none

  reply(edit map, second)
  expect map.groups() fails Unsettled {}
  reply(edit map, first)
  expect map.groups().is_empty()
}

test "a second answer to a request is refused" {
  var map = map_of(["cat", "cow"])
  request = must_request(edit map)
  expect reply(edit map, request) and not map.answer(request, 'x')
  expect map.feature(request.item, 0) == 'c' and map.feature(request.item, 1) is none
}

test "a map refuses the request of a map with another id, even if it made one just like it" {
  var first = map_of(["cat", "cow"], id: 1), second = map_of(["cat", "cow"], id: 2)
  (foreign, own) = (must_request(edit first), must_request(edit second))
  expect foreign.item == own.item and foreign.stage == own.stage and foreign != own

  expect not second.is_pending(foreign)
  expect not second.answer(foreign, 'x') and not second.set_aside(foreign)
  expect second.feature(own.item, 0) is none and second.pending_requests() == [own]
  expect reply(edit second, own) and reply(edit first, foreign)
}

test "a lookup in an empty map, or of its only item, asks for nothing" {
  var map = map_of([])
  expect look_up(edit map, "cat") == (:distinct, "")
  map.insert("cat", 0)
  expect look_up(edit map, "cat") == (:distinct, "")
}

test "a lookup asks about both items, and stops at their first difference" {
  var map = map_of(["cat"])
  expect look_up(edit map, "cow") == (:distinct, "cow0 cat0 cow1 cat1")
}

test "a lookup's answers serve a second lookup, and an insertion" {
  var map = map_of(["cat"])
  expect look_up(edit map, "cats") == (:equal_to("cat"), "cats0 cat0 cats1 cat1 cats2 cat2")
  expect map.get("cats") is none and map.groups().is_empty()
  expect look_up(edit map, "cats") == (:equal_to("cat"), "")

  map.insert("cats", 1)
  expect answer_all(edit map) == "" and map.groups() == [["cat", "cats"]]
}

test "items that were only looked up aren't compared with each other" {
  var map = map_of(["dog"])
  expect look_up(edit map, "cat") == (:distinct, "cat0 dog0")
  expect look_up(edit map, "cats") == (:distinct, "cats0")
  expect answer_all(edit map) == ""
}

test "a lookup leaves other items' ties alone" {
  var map = map_of(["dog", "dot"])
  expect look_up(edit map, "cat") == (:distinct, "cat0 dog0 dot0")
}

test "a lookup waits for a request that's already out" {
  var map = map_of(["cat", "dog"])
  (first, second) = (must_request(edit map), must_request(edit map))
  reply(edit map, first)
  expect map.lookup(each("cat", "dog")) is :waiting
  reply(edit map, second)
  expect map.lookup("cat") is :done(:distinct)
}

test "a lookup stops at one equal item, but equals_of has to know them all" {
  var map = map_of(["cat", "cats"])
  answer_all(edit map)
  map.insert("catch", 2)
  expect look_up(edit map, "cat") == (:equal_to("cats"), "")
  expect map.equals_of("cat") fails Unsettled {}

  answer_all(edit map)
  expect map.equals_of("cat") == ["cats", "catch"]
  expect map.equals_of("cattle") fails Unsettled {}
  _ = look_up(edit map, "cattle")
  expect map.equals_of("cattle") == ["cat", "cats", "catch"]
}

test "an unreadable item doesn't keep the others from being grouped" {
  words: List<Str> = ["cat", "cats", "cattle"]
  broken = each(0..3)
  var map = map_of(words)
  answer_all_but(edit map, words[broken], each(0..3))

  expect map.groups().map(group => group.join(" "))
    == [words.filter(word => word != words[broken]).join(" ")]
  expect map.unreadable_items() == [words[broken]] and map.get(words[broken]) == broken
  expect look_up(edit map, words[broken]) == (:unreadable, "")
  expect map.equals_of(words[broken]).is_empty()
}

test "nothing is asked for the sake of an unreadable item" {
  var map = map_of(["cat", "cats"])
  map.set_aside(must_request(edit map))
  expect answer_all(edit map) == "" and map.groups().is_empty()
}

test "a lookup of an unreadable item leaves the stored ones unread" {
  var map = map_of(["cat"])
  :needs(request) = map.lookup("cats") else panic("no request")
  map.set_aside(request)
  expect look_up(edit map, "cats") == (:unreadable, "") and map.unreadable_items().is_empty()
  expect not reply(edit map, request)
}

test "a changed item is asked again, and no other is" {
  var map = map_of(["cat", "cats", "dog"])
  answer_all(edit map)
  map.mark_changed("cat")
  expect map.groups() fails Unsettled {}
  expect map.feature("cat", 0) is none and map.get("cat") == 0
  expect answer_all(edit map) == "cat0 cat1 cat2" and map.groups() == [["cat", "cats"]]

  map.mark_changed("cat")
  map.answer(must_request(edit map), 'b')
  expect answer_all(edit map) == "" and map.groups().is_empty()
}

test "a lookup carries on after a stored item has changed" {
  var map = map_of(["cat"])
  expect take_steps(edit map, "cats", 4) == "cats0 cat0 cats1 cat1"
  map.mark_changed("cat")
  expect look_up(edit map, "cats") == (:equal_to("cat"), "cat0 cat1 cats2 cat2")
  expect map.costs().spent == 222
}

test "a request from before a change is refused, even once the same stage is asked for again" {
  var map = map_of(["cat", "cats"])
  stale = must_request(edit map)
  if each(true, false) {
    map.mark_changed(stale.item)
  } else {
    map.remove(stale.item)
    map.insert(stale.item, 0)
  }

  :needs(fresh) = map.lookup(stale.item) else panic("no request")
  expect fresh.item == stale.item and fresh.stage == stale.stage
  expect not map.answer(stale, 'x') and not map.set_aside(stale)
  expect reply(edit map, fresh) and map.feature(fresh.item, 0) == 'c'
}

test "only marking an unreadable item changed gives it another try" {
  var map = map_of(["cat", "cats"])
  answer_all_but(edit map, "cat", 1)
  map.insert("cat", 5)
  expect answer_all(edit map) == ""

  map.mark_changed("cat")
  answer_all(edit map)
  expect map.groups() == [["cat", "cats"]] and map.unreadable_items().is_empty()
}

test "a removed item leaves its group, and nothing is asked for its sake" {
  var map = map_of(["cat", "cats", "cattle"])
  answer_all(edit map)
  map.insert("cow", 3)
  expect map.remove("cat") == 0 and map.remove("cow") == 3 and map.remove("cow") is none
  expect answer_all(edit map) == "" and map.groups() == [["cats", "cattle"]]
  expect map.items() == ["cats", "cattle"] and map.size == 2
}

test "a request that was dropped can be found again" {
  var map = map_of(["cat", "dog"])
  while map.next_request() is not none {}
  expect map.pending_requests().size == 2
  for request in map.pending_requests() { expect reply(edit map, request) }
  expect map.pending_requests().is_empty() and map.groups().is_empty()
}

unique type Token { number: Int }

test "a value needn't be one that can be copied" {
  var map = CostlyMap<Text, u8, Token>.new([1])
  expect map.insert("cat", Token { number: 1 }) is none
  expect map.insert("cat", Token { number: 2 })?.number == 1
  map.mark_changed("cat")
  expect CostlyMap<Text, u8, Token>.from_record([1], "", map.save("")).size == 0
  expect map.rename("cat", "cow") and map.rename("cow", "cat")
  expect map.get("cat")?.number == 2 and map.remove("cat")?.number == 2
}

test "once every item is removed, no feature is still held" {
  var map = map_of(["cat", "cats", "cow", "dog"])
  answer_all_but(edit map, "cow", 1)
  _ = look_up(edit map, "car")
  map.mark_changed("cats")
  answer_all(edit map)

  for word in ["cat", "cats", "cow", "dog", "car"] { map.remove(word) }
  expect map.prefixes.is_empty() and map.roster.entries.is_empty() and map.roster.classes.is_empty()
}

test "a lookup's search is kept only until it's done, or its item is removed" {
  var map = map_of(["cat"])
  word = each("cats", "cow")
  reply(edit map, request_for(edit map, word))
  expect map.lookup(word) is :needs(_) and map.roster.searches.has(word)
  for request in map.pending_requests() { reply(edit map, request) }

  if each(true, false) { _ = look_up(edit map, word) } else { map.remove(word) }
  expect map.roster.searches.is_empty()
}

test "a cost is avoided only once its item has been told apart" {
  var map = map_of(["cat"])
  expect map.costs() == Costs { avoided: 111 }
  for word in ["cow", "dog"] { map.insert(word, 0) }
  expect map.costs() == Costs { unresolved: 333 }
  answer_all(edit map)
  expect map.costs() == Costs { spent: 23, avoided: 310 }
}

test "an unreadable item's later stages aren't a saving" {
  var map = map_of(["cat", "cow", "cub"])
  answer_all_but(edit map, "cub", 1)
  expect map.costs() == Costs { spent: 33, avoided: 200, unresolved: 100 }
}

test "a cost can depend on the item" {
  var map = map_of(["cat", "donkey"])
  answer_all(edit map)
  expect map.costs_by((word, _) => word.size) == Costs { spent: 9, avoided: 18 }
}

test "the largest costs add up exactly" {
  var map = Words.new([Int.max_value(), Int.max_value()])
  map.insert("cat", 0)
  expect map.costs().avoided == i128(Int.max_value()) * 2
}
