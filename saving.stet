// Keeps answers from one run to the next. Only these calls need items and features that can be
// written as bytes.
part of costlymap

// Why `from_record` failed. The first two cases hold what the record has.
pub type Refusal = records.Refusal

// What a record keeps of one item.
pub type Saved<Feature> = records.Saved<Feature>

// Returns a record of each stamped item's stamp and answers, under a label that names the ladder.
// It also carries forward the saved items that never came, unless `keep_unseen` is false.
pub fn CostlyMap.save<Item: Bytes<Anywhere>, Feature: Bytes<Anywhere>, Value>(
  self,
  label: Str,
  keep_unseen: Bool = true,
) -> List<u8> {
  claim records.decode<Item, Feature>(label, @stage_costs.size, result) returns found
    and every item: Item { @is_recorded_as(item, found.get(item), keep_unseen) }

  var items = if keep_unseen { copy @saved } else { Map<Item, Saved<Feature>>() }
  for item, entry in @roster.entries {
    invariant every each: Item {
      if _rest.has(each) {
        not items.has(each)
      } else {
        @is_recorded_as(each, items.get(each), keep_unseen)
      }
    }

    stamp = entry.stamp else continue
    items[item] = Saved { stamp, answers: @copy_answers(item) }
  }

  records.encode(label, @stage_costs.size, items)
}

fn CostlyMap.copy_answers(self, item: Item) -> List<Feature> {
  claim result == @answers(item)

  @roster.entries[item].path[1..].map(prefix => copy @prefixes.last_feature(prefix))
}

// Returns an empty map, as `new` does. An item that's in the record has its saved answers at once,
// if it has its saved stamp when it's first inserted or looked up. The costs may have changed.
pub fn CostlyMap.from_record<Item: Bytes<Anywhere>, Feature: Bytes<Anywhere>, Value>(
  stage_costs: [Cost],
  label: Str,
  record: [u8],
  id: Int = 0,
) -> CostlyMap<Item, Feature, Value> fails Refusal {
  claim succeeds == (records.decode<Item, Feature>(label, stage_costs.size, record) returns _)
  claim if succeeds {
    result.stage_costs == stage_costs
      and result.id == id
      and result.size == 0
      and (every item: Item { not result.knows(item) })
      and records.decode<Item, Feature>(label, stage_costs.size, record) returns found
      and every item: Item { result.saved_for(item) == found.get(item) }
  }

  saved = records.decode<Item, Feature>(label, stage_costs.size, record)
  var map = CostlyMap<Item, Feature, Value>.new(stage_costs, id)
  map.saved = saved
  map
}

// Whether this is what a record of the map should have for an item.
pub spec fn CostlyMap.is_recorded_as(
  self,
  item: Item,
  found: Saved<Feature>?,
  keep_unseen: Bool,
) -> Bool {
  if @stamp(item) is some(stamp) {
    found is some(saved) and saved.stamp == stamp and saved.answers == @answers(item)
  } else if keep_unseen {
    found == @saved_for(item)
  } else {
    found is none
  }
}
