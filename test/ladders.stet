// Compares a few items on a very long ladder, as when large files are read a block at a time. Each
// run takes a fraction of a second, or many minutes if a call's work grows with the answers so far.
import costlymap { CostlyMap }

const stage_count = 200_000
const time_limit = 20s

type Numbers = CostlyMap<Int, Int, ()>

fn read_block(start: MonotonicTime, stage: Size) -> Int {
  if Clock.monotonic() - start > time_limit { panic("out of time at stage {stage}") }
  stage
}

fn main() {
  start = Clock.monotonic()
  var map = Numbers.new(List.filled(stage_count, 1))
  for item in 0..2 { map.insert(item, ()) }
  while map.next_request() is some(request) {
    map.answer(request, read_block(start, request.stage))
  }

  if map.groups() != [[0, 1]] { panic("wrong groups") }
}
