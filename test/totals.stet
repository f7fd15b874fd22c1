// Adds up the costs of many items on a very long ladder. That takes under a second, or many minutes
// if it visits each stage of each item.
import costlymap { CostlyMap, Costs }

const stage_count = 200_000

type Numbers = CostlyMap<Int, Int, ()>

fn run(item_count: Size) {
  var map = Numbers.new(List.filled(stage_count, 1))
  for item in 0..item_count { map.insert(item, ()) }
  map.settle((item, _) => item)

  start = Clock.monotonic()
  costs = map.costs()
  time = Clock.monotonic() - start
  Console.print("{item_count} items: {time.ms()} ms, {costs.avoided} avoided")
  if time > 5s { panic("out of time") }
  if costs != Costs { spent: item_count, avoided: item_count * (stage_count - 1) } {
    panic("wrong costs")
  }
}

// A slow run can't be stopped, so the smaller one comes first.
fn main() {
  run(43_000)
  run(1_000_000)
}
