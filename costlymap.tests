// In these tests an item is a word, and its features are its first three letters. So "cat" and
// "cats" are equal.
type Words = CostlyMap<Text, u8, Int>

// Returns a map in which each word's value is its position, and nothing has been requested.
fn map_of(words: [Str], id: Int = 0) -> Words {
  var map = Words.new([1, 10, 100], id)
  for at, word in words { map.insert(word, at) }
  map
}

fn reply(edit map: Words, request: Request<Text>) -> ignorable Bool {
  map.answer(request, request.item[request.stage])
}

fn must_request(edit map: Words) -> Request<Text> { map.next_request() else panic("no request") }

// Answers every request, and returns them in alphabetical order, as in "cat0 cat1 cow0".
fn answer_all(edit map: Words) -> ignorable Text {
  var asked = List<Text>()
  while map.next_request() is some(request) {
    asked.push("{request.item}{request.stage}")
    reply(edit map, request)
  }

  asked.sorted().join(" ")
}

test "an empty map, or a lone item, needs no features" {
  var map = map_of([])
  expect answer_all(edit map) == "" and map.groups().is_empty()
  map.insert("cat", 7)
  expect answer_all(edit map) == "" and map.groups().is_empty()
  expect map.get("cat") == 7 and map.get("cats") is none
}

test "each item is asked only as far as it ties" {
  var map = map_of(["cat", "cow", "dog"])
  expect answer_all(edit map) == "cat0 cat1 cow0 cow1 dog0"
  expect map.feature("cow", 1) == 'o' and map.feature("cow", 2) is none
}

test "stages are asked for in the order given, even if their costs don't rise" {
  var map = Words.new([100, 0, 1])
  for word in ["cat", "cow", "dog"] { map.insert(word, 0) }
  expect answer_all(edit map) == "cat0 cat1 cow0 cow1 dog0"
  expect map.costs() == Costs { spent: 300, avoided: 3 }
}

test "an insertion asks about a stored item, but only for what's new" {
  var map = map_of(["cat", "cow"])
  answer_all(edit map)
  map.insert("car", 2)
  expect answer_all(edit map) == "car0 car1 car2 cat2"
  expect map.groups().is_empty()
}

test "groups are in the order of insertion, and equal items keep their own values" {
  var map = map_of(["dogs", "cat", "cow", "cats", "dog", "cattle"])
  answer_all(edit map)
  expect map.groups() == [["dogs", "dog"], ["cat", "cats", "cattle"]]
  expect map.get("cat") == 1 and map.get("cats") == 3
}

test "inserting an item again replaces its value, and keeps its answers and its place" {
  var map = map_of(["cat", "cats"])
  answer_all(edit map)
  expect map.insert("cat", 9) == 0 and map.get("cat") == 9
  expect answer_all(edit map) == "" and map.groups() == [["cat", "cats"]]
}

test "requests can be out together, and there are no groups until they're answered" {
  var map = map_of(["cat", "dog"])
  expect map.groups() fails Unsettled {}
  (first, second) = (must_request(edit map), must_request(edit map))
  expect map.next_request() is none

  reply(edit map, second)
  expect map.groups() fails Unsettled {}
  reply(edit map, first)
  expect map.groups().is_empty()
}

test "a second answer to a request is refused" {
  var map = map_of(["cat", "cow"])
  request = must_request(edit map)
  expect reply(edit map, request) and not map.answer(request, 'x')
  expect map.feature(request.item, 0) == 'c' and map.feature(request.item, 1) is none
}

test "a map refuses the request of a map with another id, even if it made one just like it" {
  var first = map_of(["cat", "cow"], id: 1), second = map_of(["cat", "cow"], id: 2)
  (foreign, own) = (must_request(edit first), must_request(edit second))
  expect foreign.item == own.item and foreign.stage == own.stage and foreign != own

  expect not second.is_pending(foreign)
  expect not second.answer(foreign, 'x') and not second.set_aside(foreign)
  expect second.feature(own.item, 0) is none and second.pending_requests() == [own]
  expect reply(edit second, own) and reply(edit first, foreign)
}

// Finishes a lookup, and returns its verdict and its requests, in the order that they were made.
fn look_up(edit map: Words, word: Str) -> (Verdict<Text>, Text) {
  var asked = List<Text>()
  loop {
    match map.lookup(word) {
      :needs(request) => {
        asked.push("{request.item}{request.stage}")
        reply(edit map, request)
      }
      :waiting => panic("no request is out")
      :done(verdict) => return (verdict, asked.join(" "))
    }
  }
}

// Answers a lookup's next few requests, and returns them in the order that they were made.
fn take_steps(edit map: Words, word: Str, count: Size) -> Text {
  var asked = List<Text>()
  for _ in 0..count {
    :needs(request) = map.lookup(word) else panic("no request")
    asked.push("{request.item}{request.stage}")
    reply(edit map, request)
  }

  asked.join(" ")
}

test "a lookup in an empty map, or of its only item, asks for nothing" {
  var map = map_of([])
  expect look_up(edit map, "cat") == (:distinct, "")
  map.insert("cat", 0)
  expect look_up(edit map, "cat") == (:distinct, "")
}

test "a lookup asks about both items, and stops at their first difference" {
  var map = map_of(["cat"])
  expect look_up(edit map, "cow") == (:distinct, "cow0 cat0 cow1 cat1")
}

test "a lookup's answers serve a second lookup, and an insertion" {
  var map = map_of(["cat"])
  expect look_up(edit map, "cats") == (:equal_to("cat"), "cats0 cat0 cats1 cat1 cats2 cat2")
  expect map.get("cats") is none and map.groups().is_empty()
  expect look_up(edit map, "cats") == (:equal_to("cat"), "")

  map.insert("cats", 1)
  expect answer_all(edit map) == "" and map.groups() == [["cat", "cats"]]
}

test "items that were only looked up aren't compared with each other" {
  var map = map_of(["dog"])
  expect look_up(edit map, "cat") == (:distinct, "cat0 dog0")
  expect look_up(edit map, "cats") == (:distinct, "cats0")
  expect answer_all(edit map) == ""
}

test "a lookup leaves other items' ties alone" {
  var map = map_of(["dog", "dot"])
  expect look_up(edit map, "cat") == (:distinct, "cat0 dog0 dot0")
}

test "a lookup waits for a request that's already out" {
  var map = map_of(["cat", "dog"])
  (first, second) = (must_request(edit map), must_request(edit map))
  reply(edit map, first)
  expect map.lookup(each("cat", "dog")) is :waiting
  reply(edit map, second)
  expect map.lookup("cat") is :done(:distinct)
}

test "a lookup stops at one equal item, but equals_of has to know them all" {
  var map = map_of(["cat", "cats"])
  answer_all(edit map)
  map.insert("catch", 2)
  expect look_up(edit map, "cat") == (:equal_to("cats"), "")
  expect map.equals_of("cat") fails Unsettled {}

  answer_all(edit map)
  expect map.equals_of("cat") == ["cats", "catch"]
  expect map.equals_of("cattle") fails Unsettled {}
  _ = look_up(edit map, "cattle")
  expect map.equals_of("cattle") == ["cat", "cats", "catch"]
}

// Answers every request, except that `word` can't be read at `stage`.
fn answer_all_but(edit map: Words, word: Str, stage: Size) {
  while map.next_request() is some(request) {
    if request.item == word and request.stage == stage {
      expect map.set_aside(request)
    } else {
      reply(edit map, request)
    }
  }
}

test "an unreadable item doesn't keep the others from being grouped" {
  words: List<Str> = ["cat", "cats", "cattle"]
  broken = each(0..3)
  var map = map_of(words)
  answer_all_but(edit map, words[broken], each(0..3))

  expect map.groups().map(group => group.join(" "))
    == [words.filter(word => word != words[broken]).join(" ")]
  expect map.unreadable_items() == [words[broken]] and map.get(words[broken]) == broken
  expect look_up(edit map, words[broken]) == (:unreadable, "")
  expect map.equals_of(words[broken]).is_empty()
}

test "nothing is asked for the sake of an unreadable item" {
  var map = map_of(["cat", "cats"])
  map.set_aside(must_request(edit map))
  expect answer_all(edit map) == "" and map.groups().is_empty()
}

test "a lookup of an unreadable item leaves the stored ones unread" {
  var map = map_of(["cat"])
  :needs(request) = map.lookup("cats") else panic("no request")
  map.set_aside(request)
  expect look_up(edit map, "cats") == (:unreadable, "") and map.unreadable_items().is_empty()
  expect not reply(edit map, request)
}

test "a changed item is asked again, and no other is" {
  var map = map_of(["cat", "cats", "dog"])
  answer_all(edit map)
  map.mark_changed("cat")
  expect map.groups() fails Unsettled {}
  expect map.feature("cat", 0) is none and map.get("cat") == 0
  expect answer_all(edit map) == "cat0 cat1 cat2" and map.groups() == [["cat", "cats"]]

  map.mark_changed("cat")
  map.answer(must_request(edit map), 'b')
  expect answer_all(edit map) == "" and map.groups().is_empty()
}

test "a lookup carries on after a stored item has changed" {
  var map = map_of(["cat"])
  expect take_steps(edit map, "cats", 4) == "cats0 cat0 cats1 cat1"
  map.mark_changed("cat")
  expect look_up(edit map, "cats") == (:equal_to("cat"), "cat0 cat1 cats2 cat2")
  expect map.costs().spent == 222
}

test "a request from before a change is refused, even once the same stage is asked for again" {
  var map = map_of(["cat", "cats"])
  stale = must_request(edit map)
  if each(true, false) {
    map.mark_changed(stale.item)
  } else {
    map.remove(stale.item)
    map.insert(stale.item, 0)
  }

  :needs(fresh) = map.lookup(stale.item) else panic("no request")
  expect fresh.item == stale.item and fresh.stage == stale.stage
  expect not map.answer(stale, 'x') and not map.set_aside(stale)
  expect reply(edit map, fresh) and map.feature(fresh.item, 0) == 'c'
}

test "only marking an unreadable item changed gives it another try" {
  var map = map_of(["cat", "cats"])
  answer_all_but(edit map, "cat", 1)
  map.insert("cat", 5)
  expect answer_all(edit map) == ""

  map.mark_changed("cat")
  answer_all(edit map)
  expect map.groups() == [["cat", "cats"]] and map.unreadable_items().is_empty()
}

// Returns a settled map in which "cat" has this stamp, and is equal to "cats".
fn stamped_pair(stamp: Str?) -> Words {
  var map = map_of(["cats"])
  map.insert("cat", 1, stamp)
  answer_all(edit map)
  map
}

// Gives "cat" a stamp in each of the ways that there are, and returns whether it's asked afresh.
fn is_changed_by(edit map: Words, stamp: Str?) -> Bool {
  match each(0..4) {
    0 => map.insert("cat", 1, stamp)
    1 => _ = map.lookup("cat", stamp)
    2 => _ = map.insert_with("cat", 1, (word, stage) => 'x', stamp)
    else => _ = map.lookup_with("cat", (word, stage) => 'x', stamp)
  }

  expect map.get("cat") == 1 and map.feature("cats", 2) == 't'
  map.feature("cat", 0) != 'c'
}

test "another stamp marks an item changed, and then it has that stamp" {
  var map = stamped_pair(each<Str?>(none, "", "1"))
  expect is_changed_by(edit map, "2")

  map = stamped_pair("1")
  map.insert("cat", 1, "2")
  expect answer_all(edit map) == "cat0 cat1 cat2" and not is_changed_by(edit map, "2")
}

test "an empty stamp is a stamp" {
  var map = stamped_pair(none)
  expect is_changed_by(edit map, "")
}

test "giving no stamp leaves an item's stamp alone" {
  var map = stamped_pair("1")
  expect not is_changed_by(edit map, none) and not is_changed_by(edit map, "1")
}

test "marking an item changed, or removing it, drops its stamp" {
  var map = stamped_pair("1")
  if each(true, false) { map.mark_changed("cat") } else { map.remove("cat") }
  map.insert("cat", 1)
  answer_all(edit map)
  expect is_changed_by(edit map, "1")
}

test "a new stamp withdraws an item's request, and gives an unreadable one another try" {
  var map = map_of(["cats"])
  :needs(stale) = map.lookup("cat", "1") else panic("no request")
  if each(true, false) { map.set_aside(stale) }

  :needs(fresh) = map.lookup("cat", "2") else panic("no request")
  expect fresh.item == "cat" and fresh.stage == 0 and not map.is_set_aside("cat")
  expect not map.answer(stale, 'x') and reply(edit map, fresh)
}

// Looks up the name "upload" while it holds this word, and returns the verdict and how many
// requests that took.
fn look_up_upload(edit map: Words, word: Str, stamp: Str?) -> (Verdict<Text>, Int) {
  var request_count = 0
  verdict = map.lookup_with("upload", stamp: stamp, read_feature: (item, stage) => {
    request_count += 1
    if item == "upload" { word[stage] } else { item[stage] }
  })

  (verdict, request_count)
}

test "a name that's used for something else keeps its old verdict until it has a new stamp" {
  var map = map_of(["cat"])
  expect look_up_upload(edit map, "cat", "1") == (:equal_to("cat"), 6)
  expect look_up_upload(edit map, "dog", none) == (:equal_to("cat"), 0)
  expect look_up_upload(edit map, "dog", "2") == (:distinct, 1)
}

test "a removed item leaves its group, and nothing is asked for its sake" {
  var map = map_of(["cat", "cats", "cattle"])
  answer_all(edit map)
  map.insert("cow", 3)
  expect map.remove("cat") == 0 and map.remove("cow") == 3 and map.remove("cow") is none
  expect answer_all(edit map) == "" and map.groups() == [["cats", "cattle"]]
  expect map.items() == ["cats", "cattle"] and map.size == 2
}

test "a request that was dropped can be found again" {
  var map = map_of(["cat", "dog"])
  while map.next_request() is not none {}
  expect map.pending_requests().size == 2
  for request in map.pending_requests() { expect reply(edit map, request) }
  expect map.pending_requests().is_empty() and map.groups().is_empty()
}

// Returns a request for this very word, in a map where it has to be asked for its first letter.
fn request_for(edit map: Words, word: Str) -> Request<Text> {
  :needs(request) = map.lookup(word) else panic("no request")
  expect request.item == word
  request
}

test "a lookup carries on under its item's new name" {
  var map = map_of(["cat"])
  expect take_steps(edit map, "cats", 2) == "cats0 cat0"
  map.rename("cats", "catch")
  expect look_up(edit map, "catch") == (:equal_to("cat"), "catch1 cat1 catch2 cat2")
  expect map.costs().spent == 222 and map.size == 1
}

test "a request follows its item through renames, and isn't made again" {
  var map = map_of(["cat", "cats"])
  request = request_for(edit map, "cat")
  before = map.costs()
  map.rename("cat", "kitten")
  map.rename("kitten", "cattle")
  expect map.is_pending(request) and map.costs() == before

  [listed] = map.pending_requests() else panic("one request is out")
  expect listed.item == "cattle" and listed.stage == 0
  (first, second) = each((request, listed), (listed, request))
  expect reply(edit map, first) and not reply(edit map, second) and map.renamed.is_empty()
  expect answer_all(edit map) == "cats0 cats1 cats2 cattle1 cattle2"
  expect map.groups() == [["cattle", "cats"]]
}

test "what an unknown item is moved over keeps its answers until it's marked changed" {
  var map = map_of(["cat", "cats"])
  answer_all(edit map)
  expect not map.rename("dog", "cats") and map.groups() == [["cat", "cats"]]

  map.mark_changed("cats")
  map.answer(request_for(edit map, "cats"), 'd')
  expect map.groups().is_empty()
}

test "a request from before a rename isn't for the next item to have the old name" {
  var map = map_of(["cat", "dog"])
  earlier = request_for(edit map, "cat")
  map.rename("cat", "kitten")
  map.insert("cat", 2)
  later = request_for(edit map, "cat")

  if each(true, false) {
    expect map.answer(earlier, 'k') and map.feature("kitten", 0) == 'k'
  } else {
    expect map.set_aside(earlier) and map.unreadable_items() == ["kitten"]
  }

  expect map.feature("cat", 0) is none and map.pending_requests() == [later]
  expect map.renamed.is_empty()
}

test "a request for the item that a rename replaces is refused" {
  var map = map_of(["cat", "dog"])
  (kept, replaced) = (request_for(edit map, "cat"), request_for(edit map, "dog"))
  map.rename("cat", "dog")
  expect not map.answer(replaced, 'd') and not map.set_aside(replaced)
  expect reply(edit map, kept) and map.feature("dog", 0) == 'c'
}

test "a renamed item's request is withdrawn by what happens to its new name, and not its old" {
  var map = map_of(["cat", "dog"])
  request = request_for(edit map, "cat")
  map.rename("cat", "kitten")

  name = each("cat", "kitten")
  match each(0..4) {
    0 => map.mark_changed(name)
    1 => map.remove(name)
    2 => map.insert(name, 2, stamp: "1")
    else => map.rename("dog", name)
  }

  expect reply(edit map, request) == (name == "cat") and map.renamed.is_empty()
}

unique type Token { number: Int }

test "a value needn't be one that can be copied" {
  var map = CostlyMap<Text, u8, Token>.new([1])
  expect map.insert("cat", Token { number: 1 }) is none
  expect map.insert("cat", Token { number: 2 })?.number == 1
  map.mark_changed("cat")
  expect CostlyMap<Text, u8, Token>.from_record([1], "", map.save("")).size == 0
  expect map.rename("cat", "cow") and map.rename("cow", "cat")
  expect map.get("cat")?.number == 2 and map.remove("cat")?.number == 2
}

test "once every item is removed, no feature is still held" {
  var map = map_of(["cat", "cats", "cow", "dog"])
  answer_all_but(edit map, "cow", 1)
  _ = look_up(edit map, "car")
  map.mark_changed("cats")
  answer_all(edit map)

  for word in ["cat", "cats", "cow", "dog", "car"] { map.remove(word) }
  expect map.prefixes.is_empty() and map.roster.entries.is_empty() and map.roster.classes.is_empty()
}

test "a lookup's search is kept only until it's done, or its item is removed" {
  var map = map_of(["cat"])
  word = each("cats", "cow")
  reply(edit map, request_for(edit map, word))
  expect map.lookup(word) is :needs(_) and map.roster.searches.has(word)
  for request in map.pending_requests() { reply(edit map, request) }

  if each(true, false) { _ = look_up(edit map, word) } else { map.remove(word) }
  expect map.roster.searches.is_empty()
}

test "a cost is avoided only once its item has been told apart" {
  var map = map_of(["cat"])
  expect map.costs() == Costs { avoided: 111 }
  for word in ["cow", "dog"] { map.insert(word, 0) }
  expect map.costs() == Costs { unresolved: 333 }
  answer_all(edit map)
  expect map.costs() == Costs { spent: 23, avoided: 310 }
}

test "an unreadable item's later stages aren't a saving" {
  var map = map_of(["cat", "cow", "cub"])
  answer_all_but(edit map, "cub", 1)
  expect map.costs() == Costs { spent: 33, avoided: 200, unresolved: 100 }
}

test "a cost can depend on the item" {
  var map = map_of(["cat", "donkey"])
  answer_all(edit map)
  expect map.costs_by((word, _) => word.size) == Costs { spent: 9, avoided: 18 }
}

test "the largest costs add up exactly" {
  var map = Words.new([Int.max_value(), Int.max_value()])
  map.insert("cat", 0)
  expect map.costs().avoided == i128(Int.max_value()) * 2
}
