// Looks up originals among unsettled near-copies, as when each has one block edited. However that's
// done, it should take at most a few times as long as settling them first.
import costlymap { CostlyMap, Request }
import random
import ./stopwatch { Stopwatch }

const copy_count = 1000

// The copies are numbered from 0, and then come the originals. Families differ at the first stage.
table Shape     | stage_count: Size | original_count: Size | family_count: Size {
  scattered     | 10_000            | 1                    | 1
  in_order      | 2000              | 1                    | 1
  twins         | 2000              | 1                    | 1
  two_originals | 2000              | 2                    | 1
  four_families | 4000              | 4                    | 4
}

fn Shape.edited_stage(self, item: Int) -> Int {
  match self {
    :in_order => 2 * item
    :twins => item / 2 * 7919 % @stage_count
    :scattered | :two_originals | :four_families => item * 7919 % @stage_count
  }
}

fn Shape.block(self, item: Int, stage: Size) -> Int {
  if item < copy_count and stage == @edited_stage(item) { return -1 }
  if stage == 0 { item % @family_count } else { 0 }
}

// Each copy is read up to its edit, and each original up to the last edit in its family.
fn Shape.request_count(self) -> Int {
  var total = 0, longest = List.filled(@family_count, 0)
  for item in 0..copy_count {
    count = @edited_stage(item) + 1
    total += count
    longest[item % @family_count] = max(longest[item % @family_count], count)
  }

  total + longest.sum() * @original_count / @family_count
}

// A caller that goes step by step has up to `width` requests out for each lookup. It answers them
// all together, or else any one of them. The closures come last, since they can't stop a slow run.
table Way       | width: Size    | answers_all: Bool {
  settled_first | 0              | false
  step_by_step  | 1              | true
  in_batches    | 8              | true
  until_waiting | 2 * copy_count | true
  few_workers   | 8              | false
  many_workers  | 2 * copy_count | false
  lookup_with   | 0              | false
  insert_with   | 0              | false
}

type Numbers = CostlyMap<Int, Int, ()>

// Takes steps until there are enough requests out, and returns whether the lookup is done.
fn take_steps(edit map: Numbers, original: Int, edit out: List<Request<Int>>, width: Size) -> Bool {
  while out.size < width {
    match map.lookup(original) {
      :needs(request) => out.push(request)
      :waiting => break
      :done(_) => return true
    }
  }

  false
}

// The lookups take turns.
fn step_through(edit map: Numbers, shape: Shape, way: Way, watch: Stopwatch) {
  var rng = random.new(1), outs = List.filled(shape.original_count, List<Request<Int>>())
  var is_done = List.filled(shape.original_count, false)
  while is_done.has(false) {
    watch.check()
    for at, edit out in outs {
      if not is_done[at] {
        is_done[at] = take_steps(edit map, copy_count + at, edit out, way.width)
      }
    }

    for edit out in outs {
      while not out.is_empty() {
        request = out.swap_remove(rng.below(out.size))
        map.answer(request, shape.block(request.item, request.stage))
        if not way.answers_all { break }
      }
    }
  }
}

fn run(shape: Shape, way: Way, limit: Duration) -> ignorable Duration {
  var map = Numbers.new(List.filled(shape.stage_count, 1))
  for item in 0..copy_count { map.insert(item, ()) }

  watch = Stopwatch.new(limit)
  if way is :settled_first { map.settle((item, stage) => shape.block(item, stage)) }
  if way.width > 0 { step_through(edit map, shape, way, watch) }
  for original in copy_count..copy_count + shape.original_count {
    verdict = if way is :insert_with {
      map.insert_with(original, (), (item, stage) => shape.block(item, stage))
    } else {
      map.lookup_with(original, (item, stage) => shape.block(item, stage))
    }

    if verdict is not :distinct { panic("wrong verdict") }
  }

  time = watch.elapsed()
  watch.report("{shape.name}, {way.name}")

  // Settling also compares the twins with each other.
  if way is not :settled_first and map.costs().spent != shape.request_count() {
    panic("wrong number of requests")
  }

  time
}

fn main() {
  if Shape.scattered.request_count() != 5_001_492 { panic("wrong number of requests") }
  for shape in Shape.all {
    // The extra seconds are for a busy machine.
    limit = run(shape, :settled_first, 60s) * 5 + 5s
    for way in Way.all[1..] {
      // Once one original is stored, it would be found equal to the other.
      if way is not :insert_with or shape is not :two_originals { run(shape, way, limit) }
    }
  }
}
