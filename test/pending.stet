// Lists the requests that are out in large maps. Each run takes about a second, or many minutes if
// the list's time grows with the map.
import costlymap { CostlyMap, Costs }
import ./stopwatch { Stopwatch }

const item_count = 400_000
const time_limit = 20s

type Numbers = CostlyMap<Int, Int, ()>

// Settles a map of pairs, and gets each batch of eight requests from the list.
fn run_batches() {
  watch = Stopwatch.new(time_limit)
  var map = Numbers.new([1, 10, 100]), request_count = 0
  for item in 0..item_count { map.insert(item, ()) }
  loop {
    for _ in 0..8 { _ = map.next_request() }
    batch = map.pending_requests()
    if batch.is_empty() { break }
    for request in batch { map.answer(request, request.item / 2) }
    request_count += batch.size
    watch.check()
  }

  if request_count != 1_200_000 { panic("wrong number of requests") }
  if map.groups().size != 200_000 { panic("wrong number of groups") }
  if map.costs() != Costs { spent: 44_400_000 } { panic("wrong costs") }
  watch.report("batches of eight")
}

// What has become of all the items but the eight that have a request out.
type Rest = unasked | settled | answered_together | set_aside | looked_up | saved | removed

fn map_with(rest: Rest, count: Size) -> Numbers {
  var map = Numbers.new([1, 10, 100])
  for item in 0..count {
    if rest is :looked_up { _ = map.lookup(item) } else { map.insert(item, (), stamp: "1") }
  }

  match rest {
    :unasked | :looked_up => {}
    :settled => map.settle((item, _) => item / 2)
    :set_aside => map.settle((_, _) => none)
    :saved => map = Numbers.from_record([1, 10, 100], "", map.save(""))
    :answered_together | :removed => {
      while map.next_request() is not none {}
      for request in map.pending_requests() {
        if rest is :removed { map.remove(request.item) } else { map.answer(request, request.item) }
      }
    }
  }

  for item in count..count + 8 { map.insert(item, ()) }
  for _ in 0..8 { _ = map.next_request() }
  map
}

fn time_lists(map: Numbers, limit: Duration) -> Duration {
  watch = Stopwatch.new(limit)
  for _ in 0..100_000 {
    if map.pending_requests().size != 8 { panic("wrong number of requests") }
    watch.check()
  }

  watch.elapsed()
}

fn main() {
  // The extra second is for a busy machine.
  for rest in Rest.all {
    small = time_lists(map_with(rest, 8), time_limit)
    large = time_lists(map_with(rest, item_count), small * 2 + 1s)
    Console.print("{rest.name}: {small.ms()} ms in a small map, and {large.ms()} ms in a large one")
  }

  run_batches()
}
