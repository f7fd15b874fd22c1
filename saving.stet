// Keeps answers from one run to the next. Only these calls need items and features that can be
// written as bytes.
part of costlymap

// Why `from_record` failed. The first two cases hold what the record has.
pub type Refusal = records.Refusal

// Returns a record of each stamped item's stamp and answers, under a label that names the ladder.
// It also carries forward the saved items that never came, unless `keep_unseen` is false.
pub fn CostlyMap.save<Item: Bytes<Anywhere>, Feature: Bytes<Anywhere>, Value>(
  self,
  label: Str,
  keep_unseen: Bool = true,
) -> List<u8> {
  var items = if keep_unseen { copy @saved } else { Map<Item, Saved<Feature>>() }
  for item, entry in @roster.entries {
    stamp = entry.stamp else continue
    answers = entry.path[1..].map(prefix => copy @prefixes.last_feature(prefix))
    items[item] = Saved { stamp, answers }
  }

  records.encode(label, @stage_costs.size, items)
}

// Returns an empty map, as `new` does. An item that's in the record has its saved answers at once,
// if it has its saved stamp when it's first inserted or looked up. The costs may have changed.
pub fn CostlyMap.from_record<Item: Bytes<Anywhere>, Feature: Bytes<Anywhere>, Value>(
  stage_costs: [Cost],
  label: Str,
  record: [u8],
  id: Int = 0,
) -> CostlyMap<Item, Feature, Value> fails Refusal {
  saved = records.decode<Item, Feature>(label, stage_costs.size, record)
  var map = CostlyMap<Item, Feature, Value>.new(stage_costs, id)
  map.saved = saved
  map
}
