// Tests of saving a map as a record, and of starting another from that.
import costlymap { CostlyMap, Costs, Request }
import ./letters {
  Letters, costs, first_keys, first_map, insert_each, read_noting, restart, settle, start_from,
}

fn first_record() -> List<u8> { first_map().save("v1") }

test "items that come with their saved stamps aren't asked again, until they change" {
  var map = start_from(first_record())
  expect map.size == 0 and map.costs() == Costs {}

  insert_each(edit map, "d c b a")
  expect settle(edit map) == "" and map.groups() == [["b", "a"]]
  expect map.costs() == Costs { reused: 234, avoided: 210 }

  map.insert("b", 0, stamp: "2")
  expect settle(edit map) == "b0 b1 b2"
  expect map.costs() == Costs { spent: 111, reused: 123, avoided: 210 }
}

test "an item that comes with another stamp is compared afresh" {
  var map = start_from(first_record()), keys = copy first_keys
  keys["b"] = "5yq"
  for item in "a b c d".words() {
    map.insert(item, 0, stamp: if item == "b" { "2" } else { "1" })
  }

  expect settle(edit map, keys) == "b0 b1 b2 c2" and map.groups() == [["b", "c"]]
  expect map.costs() == Costs { spent: 211, reused: 123, avoided: 110 }
}

test "a saved item takes no part until it comes, which a lookup is enough for" {
  var map = start_from(first_record()), asked = List<Text>()
  insert_each(edit map, "a")
  expect map.groups().is_empty() and map.feature("b", 0) is none
  expect map.lookup("b", stamp: "1") is :done(:equal_to("a"))

  expect map.lookup_with("f", (item, stage) => read_noting(edit asked, item, stage)) == :distinct
  expect asked == ["f0", "f1"] and map.size == 1
}

test "saved answers are dropped if their item is marked changed or removed before it comes" {
  var map = start_from(first_record())
  map.mark_changed("a")
  map.remove("c")
  insert_each(edit map, "a b c d")
  expect settle(edit map) == "a0 a1 a2 c0 c1" and map.groups() == [["a", "b"]]
  expect map.costs() == Costs { spent: 122, reused: 112, avoided: 210 }
}

test "saved answers are dropped for good if their item comes with another stamp, or none" {
  var map = start_from(first_record())
  stamp = each<Str?>(none, "2", "")
  if each(true, false) { map.insert("a", 0, stamp) } else { _ = map.lookup("a", stamp) }
  if each(true, false) { map = restart(map) }
  insert_each(edit map, "a b c d")
  expect settle(edit map) == "a0 a1 a2"
}

test "items that never came are carried forward, unless they're left out" {
  var map = start_from(first_record())
  insert_each(edit map, "a")

  var next = restart(map)
  insert_each(edit next, "a b c d")
  expect settle(edit next) == ""

  next = start_from(map.save("v1", keep_unseen: false))
  insert_each(edit next, "a b c d")
  expect settle(edit next) == "b0 b1 b2 c0 c1 d0"
  expect next.costs() == Costs { spent: 123, reused: 111, avoided: 210 }
}

test "a record has no pending requests, and no marks of unreadability" {
  var map = Letters.new(costs), last = Map<Text, Request<Text>>()
  insert_each(edit map, "a b")
  while map.next_request() is some(request) {
    if request.stage < 2 {
      map.answer(request, first_keys[request.item][request.stage])
    } else {
      last[request.item] = request
    }
  }

  map.set_aside(last["b"])
  var next = restart(map)
  expect map.answer(last["a"], 'p')

  insert_each(edit next, "a b")
  expect next.unreadable_items().is_empty() and next.pending_requests().is_empty()
  expect settle(edit next) == "a2 b2" and next.groups() == [["a", "b"]]
  expect next.costs() == Costs { spent: 200, reused: 22 }
}

test "a record is refused for its label or its stages, but not for its costs" {
  record = first_record()
  expect Letters.from_record(costs, "v2", record) fails :other_label("v1")
  expect Letters.from_record(List.filled(each(0, 2, 4), 1), "v1", record) fails :other_stage_count(
    3
  )

  var map = Letters.from_record([2, 20, 200], "v1", record)
  insert_each(edit map, "a b c d")
  expect map.costs() == Costs { reused: 468, avoided: 420 }
  expect map.costs_by((_, _) => 1) == Costs { reused: 9, avoided: 3 }
  expect settle(edit map) == ""
}

test "a record is damaged if it's cut short, has a byte added, or has a bit flipped" {
  record = first_record()
  for size in 0..record.size { expect start_from(record[..size]) fails :damaged }

  for at in 0..=record.size {
    for byte in 0..256 {
      var longer = copy record
      longer.insert(at, u8(byte))
      expect start_from(longer) fails :damaged
    }
  }

  for bit in 0..8 * record.size {
    var flipped = copy record
    flipped[bit / 8] ^= u8(1 << (bit % 8))
    expect start_from(flipped) fails :damaged
  }
}

test "a map that's started with an id refuses the requests of the one that was saved" {
  var map = Letters.new(costs, id: 1)
  insert_each(edit map, "a b")
  stale = map.next_request() else panic("no request")

  var next = Letters.from_record(costs, "v1", map.save("v1"), id: 2)
  insert_each(edit next, "a b")
  own = next.next_request() else panic("no request")
  expect own.item == stale.item and not next.answer(stale, 'x') and next.is_pending(own)
}

// An item is a number, and a run finds each in some version, or not at all.
type Version = Int where 0 <= it <= 2
data Run { found: [Version?; 5], keep_unseen: Bool }

// An item's features depend on its version, and mostly tie.
fn feature_in(run: Run, item: Int, stage: Size) -> Bool? {
  (item + 3 * (try run.found[item])) % 5 == stage
}

fn groups_in(edit map: CostlyMap<Int, Bool, ()>, run: Run) -> List<List<Int>> {
  for item, found in run.found {
    if found is some(version) { map.insert(item, (), stamp: "{version}") }
  }

  map.settle((item, stage) => feature_in(run, item, stage))
  map.groups()
}

test "starting from a record never changes the groups" (runs: List<Run>) {
  var record = CostlyMap<Int, Bool, ()>.new(costs).save("v1")
  for run in runs {
    var fresh = CostlyMap<Int, Bool, ()>.new(costs)
    var resumed = CostlyMap<Int, Bool, ()>.from_record(costs, "v1", record)
    expect groups_in(edit resumed, run) == groups_in(edit fresh, run)
    expect resumed.costs().spent <= fresh.costs().spent
    record = resumed.save("v1", run.keep_unseen)
  }
}
