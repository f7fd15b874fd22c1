// Lists the requests that are out in large maps. Each run takes about a second, or many minutes if
// the list's time grows with the map.
import costlymap { CostlyMap, Costs }

const item_count = 400_000
const time_limit = 20s

type Numbers = CostlyMap<Int, Int, ()>

fn check_time(start: MonotonicTime) {
  if Clock.monotonic() - start > time_limit { panic("out of time") }
}

// Settles a map of pairs, and gets each batch of eight requests from the list.
fn run_batches() {
  start = Clock.monotonic()
  var map = Numbers.new([1, 10, 100]), request_count = 0
  for item in 0..item_count { map.insert(item, ()) }
  loop {
    for _ in 0..8 { _ = map.next_request() }
    batch = map.pending_requests()
    if batch.is_empty() { break }
    for request in batch { map.answer(request, request.item / 2) }
    request_count += batch.size
    check_time(start)
  }

  if request_count != 1_200_000 { panic("wrong number of requests") }
  if map.groups().size != 200_000 { panic("wrong number of groups") }
  if map.costs() != Costs { spent: 44_400_000 } { panic("wrong costs") }
  Console.print("batches of eight: {(Clock.monotonic() - start).ms()} ms")
}

fn main() { run_batches() }
