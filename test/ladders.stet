// Compares a few items on a very long ladder, as when large files are read a block at a time. Each
// run takes about a second, or many minutes if a step's work grows with the answers so far.
import costlymap { CostlyMap, Request, Verdict }
import ./stopwatch { Stopwatch }

const stage_count = 200_000
const time_limit = 30s

// Items 0 and 1 are equal. Item 2 differs from them at the last stage, and item 3 halfway.
const first_differences = [stage_count, stage_count, stage_count - 1, stage_count / 2]

type Numbers = CostlyMap<Int, Int, ()>

// How the caller gets the map to compare item 0 with the others. The closures come last, since they
// can't stop a slow run.
type Way = next_request | lookup_until_waiting | settle | lookup_with

// Which side of that comparison has all of its answers already.
type Known = neither | sought | others

fn read_block(item: Int, stage: Size) -> Int? {
  if stage < try first_differences.get(item) { 0 } else { item }
}

fn reply(edit map: Numbers, request: Request<Int>, watch: Stopwatch) {
  watch.check()
  map.answer(request, read_block(request.item, request.stage) else panic("no such item"))
}

fn answer_all(edit map: Numbers, watch: Stopwatch) {
  while map.next_request() is some(request) { reply(edit map, request, watch) }
}

// Takes every request that the lookup will give before answering any, as parallel workers would.
fn look_up_in_batches(edit map: Numbers, watch: Stopwatch) -> Verdict<Int> {
  loop {
    match map.lookup(0) {
      :needs(_) => {}
      :waiting => for request in map.pending_requests() { reply(edit map, request, watch) }
      :done(verdict) => return verdict
    }
  }
}

fn run(way: Way, known: Known) {
  watch = Stopwatch.new(time_limit)
  var map = Numbers.new(List.filled(stage_count, 1))
  for item in 0..first_differences.size { map.insert(item, ()) }
  if known is not :neither {
    answer_all(edit map, watch)
    map.mark_changed(if known is :sought { 1 } else { 0 })
  }

  match way {
    :next_request => answer_all(edit map, watch)
    :settle => map.settle(read_block)
    :lookup_with => _ = map.lookup_with(0, read_block)
    :lookup_until_waiting => _ = look_up_in_batches(edit map, watch)
  }

  watch.report("{way.name}, {known.name} known")
  if map.lookup(0) is not :done(:equal_to(1)) { panic("the equal item wasn't found") }
}

fn main() {
  for way in Way.all {
    for known in Known.all { run(way, known) }
  }
}
