// Helpers for tests in which an item is a letter, and its key is looked up in a table. So an item's
// key can change, and needn't go with its name.
import costlymap { CostlyMap, Costs }

pub type Letters = CostlyMap<Text, u8, Int>
pub type Keys = Map<Text, Text>

pub const costs: List<costlymap.Cost> = [1, 10, 100]
pub const first_costs = Costs { spent: 234, avoided: 210 }

// The first map has a to d. Of the others, e is a new name for a, and f is equal to c.
pub const first_keys = Keys.of_pairs([
  ("a", "5xp"),
  ("b", "5xp"),
  ("c", "5yq"),
  ("d", "7zr"),
  ("e", "5xp"),
  ("f", "5yq"),
])

// Inserts the items with the stamp "1", and the values 1, 2 and so on.
pub fn insert_each(edit map: Letters, items: Str) {
  for at, item in items.words().list() { map.insert(item, at + 1, stamp: "1") }
}

pub fn read_noting(edit asked: List<Text>, item: Str, stage: Size, keys: Keys = first_keys) -> u8? {
  asked.push("{item}{stage}")
  keys[item][stage]
}

// Settles the map, and returns its requests in alphabetical order, as in "a0 a1 b0".
pub fn settle(edit map: Letters, keys: Keys = first_keys) -> ignorable Text {
  var asked = List<Text>()
  map.settle((item, stage) => read_noting(edit asked, item, stage, keys))
  asked.sorted().join(" ")
}

pub fn first_map() -> Letters {
  var map = Letters.new(costs)
  insert_each(edit map, "a b c d")
  expect settle(edit map) == "a0 a1 a2 b0 b1 b2 c0 c1 d0"
  expect map.costs() == first_costs
  map
}

pub fn start_from(record: [u8]) -> Letters { Letters.from_record(costs, "v1", record) }
pub fn restart(map: Letters) -> Letters { start_from(map.save("v1")) }
