// Lemmas that tie what the roster knows, which is about prefixes, to the caller's answers.
part of costlymap

// Two items tie on their first stages exactly when they have the same prefix for those.
proof fn ties_share_a_prefix<Item: Key + Copy + Owned, Feature: Key + Copy + Owned, Value: Owned>(
  map: CostlyMap<Item, Feature, Value>,
  a: Item,
  b: Item,
  stages: Size,
) {
  require map.roster.entries.has(a) and map.roster.entries.has(b)

  spec first = map.roster.entries[a].path
  spec second = map.roster.entries[b].path
  claim map.tie(a, b, stages)
    == (stages < first.size and stages < second.size and first[stages] == second[stages])

  decreases stages

  if stages < first.size and stages < second.size {
    prove map.prefixes.features(first[stages]) == map.answers(a)[..stages]
    prove map.prefixes.features(second[stages]) == map.answers(b)[..stages]
    if stages > 0 and map.tie(a, b, stages) {
      prove map.tie(a, b, stages - 1)
      ties_share_a_prefix(map, a, b, stages - 1)
      prove map.roster.entries[a].holds(first[stages])
        and map.roster.entries[b].holds(second[stages])
      prove map.roster.holder_count(first[stages]) > 0
        and map.roster.holder_count(second[stages]) > 0
      prefixes.has_one_number(map.prefixes, first[stages - 1], first[stages], second[stages])
    }
  }
}

proof fn ties_are_indexed<Item: Key + Copy + Owned, Feature: Key + Copy + Owned, Value: Owned>(
  map: CostlyMap<Item, Feature, Value>,
  item: Item,
) {
  require map.roster.entries.has(item)
  claim map.needs_feature(item) == map.roster.is_tied(item)

  spec known = map.roster.entries[item].known()
  prove map.answers(item).size == known.length
  prove every other, entry in map.roster.entries {
    map.tie(item, other, known.length) == entry.holds(known)
  } by {
    ties_share_a_prefix(map, item, other, known.length)
  }
}
