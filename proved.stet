// This file is only here for its proofs, and the package's users can't import it.
import ./costlymap { CostlyMap, Cost, Costs, Verdict }

pub type Numbers = CostlyMap<Int, Int, ()>

// A call that takes a closure is proved for the closures that this project gives it. These look
// their results up in any table, so they stand for all that give one result for an item and stage.

pub type Reading = feature(Int) | failure
pub data ReadFailed {}

// This is keyed by item and stage, and a feature that's missing can't be read.
pub type Readings = Map<(Int, Size), Reading>

fn read_from(readings: Readings, item: Int, stage: Size) -> Int? {
  match try readings.get((item, stage)) {
    :feature(feature) => feature
    :failure => fail ReadFailed {}
  }
}

pub fn settle_from(edit map: Numbers, readings: Readings) {
  map.settle((item, stage) => read_from(readings, item, stage))
}

pub fn lookup_from(edit map: Numbers, sought: Int, readings: Readings) -> Verdict<Int> {
  map.lookup_with(sought, (item, stage) => read_from(readings, item, stage))
}

pub fn insert_from(edit map: Numbers, added: Int, readings: Readings) -> Verdict<Int> {
  map.insert_with(added, (), (item, stage) => read_from(readings, item, stage))
}

// A stage that's missing from the table costs nothing.
pub fn costs_from(map: Numbers, prices: Map<(Int, Size), Cost>) -> Costs {
  map.costs_by((item, stage) => prices.get((item, stage)) else 0)
}

// An importer that relies on a claim proves it again for its own types. The prover treats texts and
// lists unlike numbers and records, so this has every call proved for those too.
pub type Phrases = CostlyMap<Text, List<Text>, F64>

pub fn call_with_phrases(phrase: Text, other: Text, readings: Map<(Text, Size), List<Text>>) {
  var map = Phrases.new([1, 10])
  _ = map.insert_with(phrase, 0.5, (item, stage) => readings.get((item, stage)))
  map.mark_changed(phrase)
  map.settle((item, stage) => readings.get((item, stage)))
  _ = (map.groups(), map.equals_of(phrase), map.feature(phrase, 0), map.costs())
  _ = (map.items(), map.unreadable_items(), map.pending_requests())
  map.rename(phrase, other)
  map.remove(phrase)
  _ = map.save(phrase)
}

// No bytes cause a panic. That can't be said for every type, since one may be read by its own code.
pub fn numbers_from(stage_costs: [Cost], label: Str, record: [u8]) -> Numbers {
  claim never panics

  Numbers.from_record(stage_costs, label, record)
}

pub fn phrases_from(stage_costs: [Cost], label: Str, record: [u8]) -> Phrases {
  claim never panics

  Phrases.from_record(stage_costs, label, record)
}

// What each item's feature really is at each stage. One that's missing can't be read.
pub type Features = Map<(Int, Size), Int>

// The whole job, judged by what the items really are, and not by what the map was told. However
// many of them are unreadable, two items end up in one group exactly when they're duplicates.
pub fn find_duplicates(items: [Int], stage_costs: [Cost], features: Features) -> List<List<Int>> {
  require not stage_costs.is_empty()
  claim terminates
  claim succeeds
  claim if succeeds {
    has_just_the_duplicates(result, items, stage_costs.size, features)
  }

  var map = Numbers.new(stage_costs)
  for at, item in items {
    invariant every each: Int { map.request_count(each) == 0 }
    invariant every each in items[..at] { map.get(each) is not none }

    map.insert(item, ())
  }

  settle_and_group(edit map, items, features)
}

// The same job, started from the record of any earlier map. If the stamps can be trusted, it finds
// the same duplicates as a map that starts from nothing.
pub fn find_duplicates_again(
  earlier: Numbers,
  keep_unseen: Bool,
  items: [Int],
  stamps: Map<Int, Text>,
  stage_costs: [Cost],
  features: Features,
) -> List<List<Int>> {
  proved require stage_costs.size == earlier.stage_count()
  proved require every item, stamp in stamps {
    is_unchanged_if_same(earlier, item, stamp, features)
  }

  claim terminates
  claim succeeds
  claim if succeeds {
    has_just_the_duplicates(result, items, stage_costs.size, features)
  }

  var map = Numbers.from_record(stage_costs, "ladder", earlier.save("ladder", keep_unseen))
  for at, item in items {
    invariant map.stage_count() == stage_costs.size
    invariant every each: Int { not map.is_asked(each) and not map.is_set_aside(each) }
    invariant every each: Int { are_true(map.answers(each), each, features) }
    invariant every each, stamp in stamps {
      are_true(map.saved_answers(each, stamp), each, features)
    }

    invariant every each in items[..at] { map.get(each) is not none }

    if stamps.get(item) is some(stamp) { map.insert(item, (), stamp) } else { map.insert(item, ()) }
  }

  settle_and_group(edit map, items, features)
}

// If the earlier map had answers for an item under this stamp, the item still has those features.
pub spec fn is_unchanged_if_same(
  earlier: Numbers,
  item: Int,
  stamp: Str,
  features: Features,
) -> Bool {
  (earlier.stamp(item) != stamp or are_true(earlier.answers(item), item, features))
    and are_true(earlier.saved_answers(item, stamp), item, features)
}

pub spec fn are_true(answers: [Int], item: Int, features: Features) -> Bool {
  every stage: Size {
    stage >= answers.size or features.get((item, stage)) == answers[stage]
  }
}

fn settle_and_group(edit map: Numbers, items: [Int], features: Features) -> List<List<Int>> {
  proved require every item: Int { not map.is_asked(item) and not map.is_set_aside(item) }
  proved require every item: Int { are_true(map.answers(item), item, features) }
  proved require every item in items { map.get(item) is not none }
  spec stage_count = (old map).stage_count()
  claim terminates
  claim succeeds
  claim if succeeds {
    has_just_the_duplicates(result, items, stage_count, features)
  }

  map.settle((item, stage) => features.get((item, stage)))
  prove every item in items { map.get(item) is not none }
  prove every item: Int { knows_only_the_truth(map, item, features) }
  prove every a in items {
    every b in items {
      a == b
        or are_duplicates(a, b, stage_count, features) == (map.is_member(a) and map.is_match(a, b))
    }
  } by {
    matches_are_duplicates(map, a, b, features)
  }

  groups = map.groups()
  prove every a in items {
    every b in items {
      a == b
        or (map.is_member(a) and map.is_match(a, b))
          == any group in groups { group.has(a) and group.has(b) }
    }
  } by {
    prove if map.is_member(a) and map.is_match(a, b) { map.has_match(a) }
    prove if map.is_member(a) and map.is_match(a, b) { groups.count(group => group.has(a)) == 1 }
    prove if map.is_member(a) and map.is_match(a, b) {
      any group in groups { group.has(a) }
    }

    prove every group in groups {
      if group.has(a) and a != b { group.has(b) == map.is_match(a, b) }
    }
  }

  groups
}

pub spec fn has_just_the_duplicates(
  groups: [List<Int>],
  items: [Int],
  stage_count: Int,
  features: Features,
) -> Bool {
  every a in items {
    every b in items {
      a == b
        or are_duplicates(a, b, stage_count, features)
          == any group in groups { group.has(a) and group.has(b) }
    }
  }
}

pub spec fn are_duplicates(a: Int, b: Int, stage_count: Int, features: Features) -> Bool {
  every stage in 0..stage_count {
    features.has((a, stage)) and features.get((a, stage)) == features.get((b, stage))
  }
}

spec fn knows_only_the_truth(map: Numbers, item: Int, features: Features) -> Bool {
  answers = map.answers(item)
  map.request_count(item) <= map.stage_count()
    and are_true(answers, item, features)
    and not (map.is_set_aside(item) and features.has((item, answers.size)))
}

proof fn matches_are_duplicates(map: Numbers, a: Int, b: Int, features: Features) {
  require map.is_settled() and map.get(a) is not none and map.get(b) is not none
  require knows_only_the_truth(map, a, features) and knows_only_the_truth(map, b, features)
  claim a == b
    or are_duplicates(a, b, map.stage_count(), features)
      == (map.is_member(a) and map.is_match(a, b))

  if a != b and are_duplicates(a, b, map.stage_count(), features) { prove not map.differ(a, b) }
}
