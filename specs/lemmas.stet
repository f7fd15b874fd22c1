// Lemmas that tie what the roster knows, which is about prefixes, to the caller's answers.
part of costlymap

// Two items tie on their first stages exactly when they have the same prefix for those.
proof fn ties_share_a_prefix<Item: Key + Copy + Owned, Feature: Key + Copy + Owned, Value: Owned>(
  map: CostlyMap<Item, Feature, Value>,
  a: Item,
  b: Item,
  stages: Size,
) {
  spec first = map.entry_of(a).path
  spec second = map.entry_of(b).path
  claim map.tie(a, b, stages)
    == (stages < first.size and stages < second.size and first[stages] == second[stages])

  decreases stages

  if stages < first.size and stages < second.size {
    prove map.prefixes.features(first[stages]) == map.answers(a)[..stages]
    prove map.prefixes.features(second[stages]) == map.answers(b)[..stages]
    if stages > 0 and map.tie(a, b, stages) {
      prove map.tie(a, b, stages - 1)
      ties_share_a_prefix(map, a, b, stages - 1)
      prove map.entry_of(a).holds(first[stages]) and map.entry_of(b).holds(second[stages])
      prove map.roster.holder_count(first[stages]) > 0
        and map.roster.holder_count(second[stages]) > 0
      prefixes.has_one_number(map.prefixes, first[stages - 1], first[stages], second[stages])
    }
  }
}

proof fn paths_nest<Item: Key + Copy + Owned, Feature: Key + Copy + Owned, Value: Owned>(
  map: CostlyMap<Item, Feature, Value>,
  item: Item,
) {
  spec entry = map.entry_of(item)
  claim map.roster.nests(entry)

  prove every other, theirs in map.roster.entries {
    every longer in entry.path {
      every shorter in entry.path {
        if shorter.length <= longer.length and theirs.holds(longer) { theirs.holds(shorter) }
      }
    }
  } by {
    ties_share_a_prefix(map, item, other, longer.length)
    ties_share_a_prefix(map, item, other, shorter.length)
  }
}

proof fn ties_are_indexed<Item: Key + Copy + Owned, Feature: Key + Copy + Owned, Value: Owned>(
  map: CostlyMap<Item, Feature, Value>,
  item: Item,
) {
  require map.roster.entries.has(item)
  claim map.needs_feature(item) == map.roster.item_needs_feature(item)

  spec known = map.roster.entries[item].known()
  prove every other, entry in map.roster.entries {
    map.tie(item, other, known.length) == entry.holds(known)
  } by {
    ties_share_a_prefix(map, item, other, known.length)
  }
}

// Two items are known to be equal, or known not to be, unless one needs a feature for the other.
proof fn undecided_items_tie<Item: Key + Copy + Owned, Feature: Key + Copy + Owned, Value: Owned>(
  map: CostlyMap<Item, Feature, Value>,
  a: Item,
  b: Item,
) {
  claim (map.agree(a, b) or map.differ(a, b))
    == not (map.needs_feature_for(a, b) or map.needs_feature_for(b, a))
}

// What it means for an item to need a feature, or for another to need one, in terms of prefixes.
proof fn needs_are_indexed<Item: Key + Copy + Owned, Feature: Key + Copy + Owned, Value: Owned>(
  map: CostlyMap<Item, Feature, Value>,
  a: Item,
  b: Item,
) {
  spec first = map.entry_of(a)
  spec second = map.entry_of(b)
  claim map.needs_feature_for(a, b)
    == (first.path.size <= map.stage_costs.size and second.holds(first.known()))
  claim map.agree(a, b) == (first.path.size > map.stage_costs.size and second.holds(first.known()))

  prove map.answers(a).size == first.known().length
  ties_share_a_prefix(map, a, b, first.known().length)
}

proof fn agreement_is_indexed<Item: Key + Copy + Owned, Feature: Key + Copy + Owned, Value: Owned>(
  map: CostlyMap<Item, Feature, Value>,
  item: Item,
) {
  spec entry = map.entry_of(item)
  claim every other, theirs in map.roster.entries {
    map.agree(item, other)
      == (entry.path.size > map.stage_costs.size and theirs.holds(entry.known()))
  } by {
    needs_are_indexed(map, item, other)
  }
}

proof fn settling_is_indexed<Item: Key + Copy + Owned, Feature: Key + Copy + Owned, Value: Owned>(
  map: CostlyMap<Item, Feature, Value>,
  item: Item,
) {
  spec entry = map.entry_of(item)
  claim map.is_settled_for(item) == not map.roster.is_undecided(entry)

  roster.counts_other_members(map.roster, item, entry.known())
  prove every other, theirs in map.roster.entries {
    (map.agree(item, other) or map.differ(item, other))
      == not ((entry.path.size <= map.stage_costs.size and theirs.holds(entry.known()))
        or (theirs.path.size < entry.path.size and entry.holds(theirs.known())))
  } by {
    undecided_items_tie(map, item, other)
    needs_are_indexed(map, item, other)
    needs_are_indexed(map, other, item)
  }
}

proof fn whole_settling_is_indexed<Item: Key + Copy + Owned, Feature: Key + Copy + Owned, Value: Owned>(
  map: CostlyMap<Item, Feature, Value>,
) {
  claim map.is_settled() == every item, entry in map.roster.entries {
    not (entry.is_member() and map.roster.item_needs_feature(item))
  }

  settled_means_no_needs(map)
  prove every item, _ in map.roster.entries {
    map.needs_feature(item) == map.roster.item_needs_feature(item)
  } by {
    ties_are_indexed(map, item)
  }
}

proof fn settled_means_no_needs<Item: Key + Copy + Owned, Feature: Key + Copy + Owned, Value: Owned>(
  map: CostlyMap<Item, Feature, Value>,
) {
  claim map.is_settled()
    == every item, _ in map.roster.entries { not (map.is_member(item) and map.needs_feature(item)) }

  prove every a, _ in map.roster.entries {
    every b, _ in map.roster.entries {
      (map.agree(a, b) or map.differ(a, b))
        == not (map.needs_feature_for(a, b) or map.needs_feature_for(b, a))
    }
  }
}

// If an item isn't settled, and there's nobody left to ask, then a request for it is out.
proof fn waiting_is_indexed<Item: Key + Copy + Owned, Feature: Key + Copy + Owned, Value: Owned>(
  map: CostlyMap<Item, Feature, Value>,
  item: Item,
) {
  require not map.is_set_aside(item) and map.roster.has_nobody_to_ask_for(item)
  claim map.is_settled_for(item) or map.must_wait_for(item)

  prove every other, theirs in map.roster.entries {
    if other != item and map.is_member(other) {
      map.agree(item, other)
        or map.differ(item, other)
        or (map.is_asked(item) and map.needs_feature_for(item, other))
        or (map.is_asked(other) and map.needs_feature_for(other, item))
    }
  } by {
    undecided_items_tie(map, item, other)
    needs_are_indexed(map, item, other)
    needs_are_indexed(map, other, item)
    prove if map.needs_feature_for(other, item) {
      not map.roster.has_other_idle(item, theirs.known())
    }
  }
}

// What each of the roster's steps means in terms of answers.
proof fn steps_are_indexed<Item: Key + Copy + Owned, Feature: Key + Copy + Owned, Value: Owned>(
  map: CostlyMap<Item, Feature, Value>,
  item: Item,
  step: Step<Item>,
) {
  require not map.is_set_aside(item) and map.roster.is_next_step(step, item)
  claim (step is :equal_to(_)) == map.has_match(item)
  claim match step {
    :equal_to(other) => map.is_match(item, other)
    :ask(next) => next == item or map.tie(item, next, map.answers(next).size)
    :wait => map.must_wait_for(item)
    :distinct => map.is_right(:distinct, item)
  }

  agreement_is_indexed(map, item)
  settling_is_indexed(map, item)
  if step is :ask(next) { ties_share_a_prefix(map, item, next, map.answers(next).size) }
  if step is :wait { waiting_is_indexed(map, item) }
}

// A tie that explained a request still does so after later answers.
proof fn explanations_last<Item: Key + Copy + Owned, Feature: Key + Copy + Owned, Value: Owned>(
  earlier: CostlyMap<Item, Feature, Value>,
  later: CostlyMap<Item, Feature, Value>,
) {
  require later.remembers_all_of(earlier) and later.keeps_values_of(earlier)
  require later.keeps_stamps_of(earlier)
  require every item: Item { not earlier.knows(item) or later.knows(item) }
  claim later.keeps_explanations_of(earlier)
}

proof fn requests_stay_explained<Item: Key + Copy + Owned, Feature: Key + Copy + Owned, Value: Owned>(
  first: CostlyMap<Item, Feature, Value>,
  middle: CostlyMap<Item, Feature, Value>,
  last: CostlyMap<Item, Feature, Value>,
) {
  require middle.has_only_asked_about_ties(first) and middle.keeps_aside_all_of(first)
  require last.has_only_asked_about_ties(middle)
  require middle.keeps_stamps_of(first) and last.keeps_stamps_of(middle)
  require last.remembers_all_of(middle) and last.keeps_values_of(middle)
  require every item: Item { not middle.knows(item) or last.knows(item) }
  claim last.has_only_asked_about_ties(first)

  explanations_last(middle, last)
}

proof fn requests_stay_pending<Item: Key + Copy + Owned, Feature: Key + Copy + Owned, Value: Owned>(
  first: CostlyMap<Item, Feature, Value>,
  middle: CostlyMap<Item, Feature, Value>,
  last: CostlyMap<Item, Feature, Value>,
) {
  require middle.keeps_requests_of(first) and middle.revives_no_request_of(first)
  require last.keeps_requests_of(middle) and last.revives_no_request_of(middle)
  require middle.keeps_stamps_of(first) and last.keeps_stamps_of(middle)
  claim last.keeps_requests_of(first) and last.revives_no_request_of(first)
}

proof fn groups_are_indexed<Item: Key + Copy + Owned, Feature: Key + Copy + Owned, Value: Owned>(
  map: CostlyMap<Item, Feature, Value>,
  item: Item,
) {
  require map.roster.entries.has(item)
  claim map.is_in_group(item) == (map.is_member(item) and map.has_match(item))

  spec key = map.roster.entries[item].known()
  agreement_is_indexed(map, item)
  if map.is_member(item) and key.length == map.stage_costs.size {
    roster.counts_other_idle(map.roster, item, key)
  }
}

spec fn CostlyMap.keeps_explanations_of(self, earlier: CostlyMap<Item, Feature, Value>) -> Bool {
  every item: Item {
    every other: Item {
      if earlier.explains_request(item, other)
          and @request_count(item) == earlier.request_count(item) {
        @explains_request(item, other)
      }
    }
  }
}

// Whether `groups` finds the item in the index.
spec fn CostlyMap.is_in_group(self, item: Item) -> Bool {
  key = @entry_of(item).known()
  @is_member(item)
    and key.length == @stage_costs.size
    and @roster.classes.get(key) is some(class)
    and class.idle.size >= 2
}

// An item that the map has never seen is like one that has no answers.
spec fn CostlyMap.entry_of(self, item: Item) -> Entry<Value> {
  @roster.entries.get(item) else Entry<Value> {}
}
