import costlymap { CostlyMap, Unsettled }

// A number's features are its last digit and then its last two, and a negative one is unreadable.
type Numbers = CostlyMap<Int, Int, ()>

fn last_digits(number: Int, stage: Size) -> Int? {
  if number < 0 { none } else { number % 10.pow(stage + 1) }
}

fn map_of(numbers: [Int]) -> Numbers {
  var map = Numbers.new([1, 10])
  for number in numbers { map.insert(number, ()) }
  map
}

test "settle finishes every insertion" {
  var map = map_of([12, -12, 22, 112, 7])
  map.settle(last_digits)
  expect map.groups() == [[12, 112]] and map.unreadable_items() == [-12]
}

test "an insertion or a lookup can be finished in one call" {
  var map = map_of([])
  expect map.insert_with(12, (), (_, _) => panic("a lone item was read")) == :distinct
  expect map.insert_with(22, (), last_digits) == :distinct
  expect map.insert_with(112, (), last_digits) == :equal_to(12)
  expect map.insert_with(-12, (), last_digits) == :unreadable
  expect map.lookup_with(322, last_digits) == :equal_to(22) and map.size == 4
}

data Stopped {}

test "after a reader fails, its item is set aside and the rest can be settled" {
  var map = map_of([12, 112, 212])
  expect map.settle((number, stage) => {
    if number == 112 { fail Stopped {} }
    last_digits(number, stage)
  }) fails Stopped {}

  map.settle(last_digits)
  expect map.groups() == [[12, 212]] and map.unreadable_items() == [112]
}

test "a reader isn't asked for a feature whose request is out" {
  var map = map_of([12, 112])
  request = map.next_request() else panic("no request")
  expect map.lookup_with(request.item, last_digits) fails Unsettled {}
  map.settle(last_digits)
  expect map.is_pending(request)
}
