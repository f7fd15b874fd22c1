// Runs large maps of the shapes that would show any work that grows with the square of their size.
// It inserts, groups and removes their items, saves and reuses their records, and renames every
// item. The times are printed, but have no limit of their own.
import costlymap { CostlyMap, Costs, Request }
import ./stopwatch { Stopwatch }

const item_count = 1_000_000

type Numbers = CostlyMap<Int, Int, ()>

// At each stage, an item's feature is its number divided by that stage's divisor.
table Shape         | divisors: [Int; 3]                   | requests_each: Int | group_count: Int {
  all_different     | [1, 1, 1]                            | 1                  | 0
  different_at_last | [item_count, item_count, 1]          | 3                  | 0
  pairs             | [2, 2, 2]                            | 3                  | item_count / 2
  all_equal         | [item_count, item_count, item_count] | 3                  | 1
}

type Pace = all_at_once | one_by_one

fn run(shape: Shape, pace: Pace) {
  var map = Numbers.new([1, 1, 1])
  for item in 0..item_count {
    map.insert(item, ())
    if pace is :one_by_one {
      _ = map.lookup_with(item, (other, stage) => other / shape.divisors[stage])
    }
  }

  map.settle((item, stage) => item / shape.divisors[stage])
  if map.groups().size != shape.group_count { panic("wrong number of groups") }
  if map.costs().spent != item_count * shape.requests_each { panic("wrong number of requests") }

  for item in 0..item_count { map.remove(item) }
  if map.size != 0 { panic("some items are left") }
}

// Items 2n and 2n + 1 are equal, and stage n tells them from all that come after them.
fn run_branching_pairs(stage_count: Size) {
  var map = Numbers.new(List.filled(stage_count, 1))
  for item in 0..2 * stage_count { map.insert(item, ()) }
  map.settle((item, stage) => if item / 2 == stage { 1 } else { 0 })
  if map.groups() != List.filled_by(stage_count, n => List.filled_by(2, at => 2 * n + at)) {
    panic("wrong groups")
  }

  for item in 0..2 * stage_count { map.remove(item) }
  if map.size != 0 { panic("some items are left") }
}

// Inserts stamped items that are equal in pairs, and settles them.
fn settle_pairs(edit map: Numbers, count: Size) {
  for item in 0..count { map.insert(item, (), stamp: "{item}") }
  map.settle((item, _) => item / 2)
  if map.groups().size != count / 2 { panic("wrong number of groups") }
}

fn first_record(count: Size, stage_count: Size) -> List<u8> {
  var map = Numbers.new(List.filled(stage_count, 1))
  settle_pairs(edit map, count)
  map.save("pairs")
}

// The record is carried through a map to which no item comes, and then serves all of them.
fn run_records(count: Size, stage_count: Size) {
  costs = List<costlymap.Cost>.filled(stage_count, 1)
  record = Numbers.from_record(costs, "pairs", first_record(count, stage_count)).save("pairs")
  var map = Numbers.from_record(costs, "pairs", record)
  settle_pairs(edit map, count)
  if map.costs() != Costs { reused: count * stage_count } { panic("some answers weren't reused") }
}

// Adds `count` to each name from `first` on, and returns how long that took.
fn rename_all(edit map: Numbers, first: Int, count: Size) -> Duration {
  watch = Stopwatch.new()
  for item in first..first + count {
    if not map.rename(item, item + count) { panic("an item wasn't renamed") }
  }

  watch.elapsed()
}

// Renames every item while it has a request out, then once it's settled, and then in a record.
fn run_renames(count: Size, stage_count: Size) {
  costs = List<costlymap.Cost>.filled(stage_count, 1)
  var map = Numbers.new(costs), requests = List<Request<Int>>()
  for item in 0..count { map.insert(item, (), stamp: "1") }
  while map.next_request() is some(request) { requests.push(request) }
  asked = rename_all(edit map, 0, count)

  for request in requests { map.answer(request, 0) }
  map.settle((_, _) => 0)
  settled = rename_all(edit map, count, count)
  if map.groups() != [List.filled_by(count, at => 2 * count + at)] { panic("wrong groups") }
  if map.costs() != Costs { spent: count * stage_count } { panic("wrong number of requests") }

  map = Numbers.from_record(costs, "equal", map.save("equal"))
  saved = rename_all(edit map, 2 * count, count)
  for item in 3 * count..4 * count { map.insert(item, (), stamp: "1") }
  if map.costs() != Costs { reused: count * stage_count } { panic("some answers weren't reused") }

  Console.print("renaming {count} items: {asked} asked, {settled} settled, {saved} saved")
}

fn main() {
  for shape in Shape.all {
    for pace in Pace.all {
      watch = Stopwatch.new()
      run(shape, pace)
      watch.report("{shape.name}, {pace.name}")
    }
  }

  for (count, stage_count) in [(item_count, 3), (4, 200_000)] {
    watch = Stopwatch.new()
    run_records(count, stage_count)
    watch.report("records of {count} items")
    run_renames(count, stage_count)
  }

  watch = Stopwatch.new()
  run_branching_pairs(200)
  watch.report("pairs that branch off at each stage")
}
