// Adds up the costs of many items on a very long ladder. That takes under a second, or many minutes
// if it visits each stage of each item. So do the other calls that report on the whole map.
import costlymap { CostlyMap, Costs }
import ./stopwatch { Stopwatch }

const stage_count = 200_000
const time_limit = 5s

type Numbers = CostlyMap<Int, Int, ()>

// What has become of every item, with how many of its stages count in each total.
table State  | spent: Int | reused: Int | avoided: Int    | unresolved: Int {
  told_apart | 1          | 0           | stage_count - 1 | 0
  unasked    | 0          | 0           | 0               | stage_count
  asked      | 1          | 0           | 0               | stage_count - 1
  set_aside  | 1          | 0           | 0               | stage_count - 1
  looked_up  | 0          | 0           | stage_count     | 0
  saved      | 0          | 1           | stage_count - 1 | 0
}

fn insert_all(edit map: Numbers, item_count: Size) {
  for item in 0..item_count { map.insert(item, (), stamp: "1") }
}

fn map_of(item_count: Size, state: State) -> Numbers {
  stage_costs = List<costlymap.Cost>.filled(stage_count, 1)
  var map = Numbers.new(stage_costs)
  if state is not :looked_up { insert_all(edit map, item_count) }
  match state {
    :unasked => {}
    :told_apart => map.settle((item, _) => item)
    :asked => while map.next_request() is not none {}
    :set_aside => {
      while map.next_request() is not none {}
      for request in map.pending_requests() { map.set_aside(request) }
    }
    :looked_up => for item in 0..item_count { _ = map.lookup(item) }
    :saved => {
      map.settle((item, _) => item)
      map = Numbers.from_record(stage_costs, "", map.save(""))
      insert_all(edit map, item_count)
    }
  }

  map
}

fn run(item_count: Size, state: State) {
  map = map_of(item_count, state)
  watch = Stopwatch.new(time_limit)
  costs = map.costs()
  watch.report("{item_count} items, {state.name}")

  _ = (map.items(), map.unreadable_items(), map.pending_requests())
  _ = map.groups() catch _ {}
  watch.check()

  expected = Costs {
    spent: item_count * state.spent,
    reused: item_count * state.reused,
    avoided: item_count * state.avoided,
    unresolved: item_count * state.unresolved,
  }

  if costs != expected { panic("wrong costs") }
}

// A slow run can't be stopped, so the smaller ones come first.
fn main() {
  for item_count in [43_000, 1_000_000] {
    for state in State.all { run(item_count, state) }
  }
}
