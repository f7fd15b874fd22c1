import costlymap { CostlyMap, Unsettled }

// A number's features are its last digit and then its last two, and a negative one is unreadable.
type Numbers = CostlyMap<Int, Int, ()>

fn last_digits(number: Int, stage: Size) -> Int? {
  if number < 0 { none } else { number % 10.pow(stage + 1) }
}

fn map_of(numbers: [Int]) -> Numbers {
  var map = Numbers.new([1, 10])
  for number in numbers { map.insert(number, ()) }
  map
}

test "settle finishes every insertion" {
  var map = map_of([12, -12, 22, 112, 7])
  map.settle(last_digits)
  expect map.groups() == [[12, 112]] and map.unreadable_items() == [-12]
}

test "an insertion or a lookup can be finished in one call" {
  var map = map_of([])
  expect map.insert_with(12, (), (_, _) => panic("a lone item was read")) == :distinct
  expect map.insert_with(22, (), last_digits) == :distinct
  expect map.insert_with(112, (), last_digits) == :equal_to(12)
  expect map.insert_with(-12, (), last_digits) == :unreadable
  expect map.lookup_with(322, last_digits) == :equal_to(22) and map.size == 4
}

data Stopped {}

test "after a reader fails, its item is set aside and the rest can be settled" {
  var map = map_of([12, 112, 212])
  expect map.settle((number, stage) => {
    if number == 112 { fail Stopped {} }
    last_digits(number, stage)
  }) fails Stopped {}

  map.settle(last_digits)
  expect map.groups() == [[12, 212]] and map.unreadable_items() == [112]
}

// Reads as `last_digits` does, except that it fails on one of 12's stages.
fn fail_on_12(bad_stage: Size, number: Int, stage: Size) -> Int? {
  if number == 12 and stage == bad_stage { fail Stopped {} }
  last_digits(number, stage)
}

test "if a reader fails on a stored item, only that is set aside, and the lookup can be finished" {
  bad_stage = each(0, 1)
  var map = map_of([12])
  expect map.lookup_with(
    112,
    (number, stage) => fail_on_12(bad_stage, number, stage),
  ) fails Stopped {}
  expect map.unreadable_items() == [12] and not map.is_set_aside(112)
  expect map.pending_requests().is_empty() and map.feature(112, bad_stage) is not none

  expect map.lookup_with(112, (_, _) => panic("nothing is left to tie with")) == :distinct
  map.insert(212, ())
  expect map.lookup_with(112, last_digits) == :equal_to(212)
}

test "if a reader fails on a stored item, the item that was being inserted stays" {
  bad_stage = each(0, 1)
  var map = map_of([12])
  expect map.insert_with(
    112,
    (),
    (number, stage) => fail_on_12(bad_stage, number, stage),
  ) fails Stopped {}
  expect map.items() == [12, 112] and map.unreadable_items() == [12]

  expect map.insert_with(212, (), last_digits) == :equal_to(112)
  expect map.groups() == [[112, 212]]
}

test "a lookup or an insertion carries on past a stored item that can't be read" {
  (broken, intact) = each((12, 112), (112, 12))
  bad_stage = each(0, 1)
  var map = map_of([12, 112])
  if each(true, false) { map.insert(212, ()) }

  verdict = map.lookup_with(212, (number, stage) => {
    if number == broken and stage == bad_stage { none } else { last_digits(number, stage) }
  })

  expect verdict == :equal_to(intact) and not map.is_set_aside(intact)
}

test "a reader isn't asked for a feature whose request is out" {
  var map = map_of([12, 112])
  request = map.next_request() else panic("no request")
  expect map.lookup_with(request.item, last_digits) fails Unsettled {}
  map.settle(last_digits)
  expect map.is_pending(request)
}
