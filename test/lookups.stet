// Looks up the original among unsettled near-copies, as when each has one block edited. That should
// take at most a few times as long as settling them first.
import costlymap { CostlyMap, Verdict }

const stage_count = 10_000
const copy_count = 1000
const original = copy_count

type Numbers = CostlyMap<Int, Int, ()>
type Way = settled_first | closure | step_by_step

fn block(item: Int, stage: Size) -> Int {
  Int(item < copy_count and stage == item * 7919 % stage_count)
}

fn look_up(edit map: Numbers, way: Way, deadline: MonotonicTime) -> Verdict<Int> {
  if way is :settled_first { map.settle(block) }
  if way is not :step_by_step { return map.lookup_with(original, block) }
  loop {
    if Clock.monotonic() > deadline { panic("out of time") }
    match map.lookup(original) {
      :needs(request) => map.answer(request, block(request.item, request.stage))
      :waiting => panic("no request is out")
      :done(verdict) => return verdict
    }
  }
}

fn run(way: Way, limit: Duration) -> ignorable Duration {
  var map = Numbers.new(List.filled(stage_count, 1))
  for item in 0..copy_count { map.insert(item, ()) }

  start = Clock.monotonic()
  if look_up(edit map, way, start + limit) is not :distinct { panic("wrong verdict") }
  time = Clock.monotonic() - start
  if time > limit { panic("out of time") }
  if map.costs().spent != 5_001_492 { panic("wrong number of requests") }
  Console.print("{way.name}: {time.ms()} ms")
  time
}

fn main() {
  // The extra seconds are for a busy machine. A closure can't stop a slow run, so it comes last.
  limit = run(:settled_first, 60s) * 5 + 5s
  run(:step_by_step, limit)
  run(:closure, limit)
}
