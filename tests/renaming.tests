// Tests of giving an item another name.
import costlymap { Costs, keeps_no_new_name }
import ./letters {
  Letters, costs, first_costs, first_keys, first_map, insert_each, restart, settle,
}
import ./words { answer_all, look_up, map_of, reply, request_for, take_steps }

test "a renamed item keeps its place, its value, its answers and its costs" {
  var map = first_map()
  expect map.rename("a", "e") and map.items() == ["e", "b", "c", "d"]
  expect map.get("e") == 1 and map.get("a") is none
  expect settle(edit map) == "" and map.groups() == [["e", "b"]] and map.costs() == first_costs
}

test "whatever had the new name is removed" {
  var map = first_map()
  expect map.rename("c", "b") and map.items() == ["a", "b", "d"] and map.size == 3
  expect map.get("b") == 3
  expect map.feature("b", 0) == '5' and map.feature("b", 1) == 'y' and map.feature("b", 2) is none
  expect settle(edit map) == "" and map.groups().is_empty()
  expect map.costs() == Costs { spent: 123, avoided: 210 }
}

test "renaming an unknown name, or an item to its own name, changes nothing" {
  var map = first_map()
  (from, to) = each(("e", "a"), ("a", "a"), ("e", "e"))
  expect map.rename(from, to) == (from == "a")
  expect map.items() == ["a", "b", "c", "d"]
  expect map.items().filter_map(item => map.get(item)) == [1, 2, 3, 4]
  expect map.groups() == [["a", "b"]] and map.costs() == first_costs
}

test "the old name is free for another item" {
  var map = first_map(), keys = copy first_keys
  map.rename("a", "e")
  keys["a"] = "7zr"
  insert_each(edit map, "a")
  expect settle(edit map, keys) == "a0 a1 a2 d1 d2" and map.groups() == [["e", "b"], ["d", "a"]]
  expect map.costs() == Costs { spent: 455, avoided: 100 }
}

test "a record has a renamed item under its new name alone" {
  var map = first_map()
  map.rename("a", "e")

  var next = restart(map)
  insert_each(edit next, "e b c d")
  expect settle(edit next) == "" and next.costs() == Costs { reused: 234, avoided: 210 }

  next = restart(map)
  insert_each(edit next, "a b c d")
  expect settle(edit next) == "a0 a1 a2"
  expect next.costs() == Costs { spent: 111, reused: 123, avoided: 210 }
}

test "a saved item can be renamed before it comes" {
  var map = restart(first_map())
  expect map.rename("a", "e") and map.size == 0
  if each(true, false) { map = restart(map) }
  insert_each(edit map, "e b c d")
  expect settle(edit map) == "" and map.groups() == [["e", "b"]] and map.costs().reused == 234
}

test "a saved item that's renamed still has to come with its saved stamp" {
  var map = restart(first_map())
  map.rename("a", "e")
  map.insert("e", 1, stamp: "2")
  insert_each(edit map, "b c d")
  expect settle(edit map) == "e0 e1 e2"
}

test "a saved item can replace a stored one, or be replaced by it" {
  var map = restart(first_map())
  insert_each(edit map, "a")
  if each(true, false) {
    expect map.rename("c", "a") and map.size == 0 and map.get("a") is none
    insert_each(edit map, "a")
    expect map.feature("a", 1) == 'y' and map.feature("a", 2) is none
  } else {
    expect map.rename("a", "c") and map.items() == ["c"]
    insert_each(edit map, "c")
    expect map.feature("c", 1) == 'x' and map.feature("c", 2) == 'p'
  }
}

test "an item that was set aside still is" {
  var map = Letters.new(costs)
  insert_each(edit map, "a b")
  while map.next_request() is not none {}
  for request in map.pending_requests() {
    if request.item == "a" { map.answer(request, '5') } else { map.set_aside(request) }
  }

  expect map.rename("b", "e") and map.unreadable_items() == ["e"] and settle(edit map) == ""
  map.mark_changed("e")
  settle(edit map)
  expect map.groups() == [["a", "e"]]
}

test "an item that was only looked up still isn't stored" {
  var map = first_map()
  _ = map.lookup_with("f", (_, stage) => "5xp"[stage])
  expect map.rename("f", "g") and map.size == 4
  map.insert("g", 5)
  expect settle(edit map) == "" and map.groups() == [["a", "b", "g"]]
}

test "a lookup carries on under its item's new name" {
  var map = map_of(["cat"])
  expect take_steps(edit map, "cats", 2) == "cats0 cat0"
  map.rename("cats", "catch")
  expect look_up(edit map, "catch") == (:equal_to("cat"), "catch1 cat1 catch2 cat2")
  expect map.costs().spent == 222 and map.size == 1
}

test "a request follows its item through renames, and isn't made again" {
  var map = map_of(["cat", "cats"])
  request = request_for(edit map, "cat")
  before = map.costs()
  map.rename("cat", "kitten")
  map.rename("kitten", "cattle")
  expect map.is_pending(request) and map.costs() == before

  [listed] = map.pending_requests() else panic("one request is out")
  expect listed.item == "cattle" and listed.stage == 0
  (first, second) = each((request, listed), (listed, request))
  expect reply(edit map, first) and not reply(edit map, second) and keeps_no_new_name(map)
  expect answer_all(edit map) == "cats0 cats1 cats2 cattle1 cattle2"
  expect map.groups() == [["cattle", "cats"]]
}

test "what an unknown item is moved over keeps its answers until it's marked changed" {
  var map = map_of(["cat", "cats"])
  answer_all(edit map)
  expect not map.rename("dog", "cats") and map.groups() == [["cat", "cats"]]

  map.mark_changed("cats")
  map.answer(request_for(edit map, "cats"), 'd')
  expect map.groups().is_empty()
}

test "a request from before a rename isn't for the next item to have the old name" {
  var map = map_of(["cat", "dog"])
  earlier = request_for(edit map, "cat")
  map.rename("cat", "kitten")
  map.insert("cat", 2)
  later = request_for(edit map, "cat")

  if each(true, false) {
    expect map.answer(earlier, 'k') and map.feature("kitten", 0) == 'k'
  } else {
    expect map.set_aside(earlier) and map.unreadable_items() == ["kitten"]
  }

  expect map.feature("cat", 0) is none and map.pending_requests() == [later]
  expect keeps_no_new_name(map)
}

test "a request for the item that a rename replaces is refused" {
  var map = map_of(["cat", "dog"])
  (kept, replaced) = (request_for(edit map, "cat"), request_for(edit map, "dog"))
  map.rename("cat", "dog")
  expect not map.answer(replaced, 'd') and not map.set_aside(replaced)
  expect reply(edit map, kept) and map.feature("dog", 0) == 'c'
}

test "a renamed item's request is withdrawn by what happens to its new name, and not its old" {
  var map = map_of(["cat", "dog"])
  request = request_for(edit map, "cat")
  map.rename("cat", "kitten")

  name = each("cat", "kitten")
  match each(0..4) {
    0 => map.mark_changed(name)
    1 => map.remove(name)
    2 => map.insert(name, 2, stamp: "1")
    else => map.rename("dog", name)
  }

  expect reply(edit map, request) == (name == "cat") and keeps_no_new_name(map)
}
