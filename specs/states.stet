// The terms in which claims say what a map knows at one moment.
part of costlymap

// The items, and what the map has been told about each.

pub spec fn CostlyMap.stage_count(self) -> Int { @stage_costs.size }

// Whether an item is stored or has been looked up.
pub spec fn CostlyMap.knows(self, item: Item) -> Bool { @roster.entries.has(item) }

pub spec fn CostlyMap.known_items(self) -> [Item] { @roster.entries.keys() }

// Whether an item is stored, and hasn't been set aside.
pub spec fn CostlyMap.is_member(self, item: Item) -> Bool {
  @roster.entries.get(item) is some(entry)
    and entry.stored is not none
    and entry.status is not :unreadable
}

// The features that the caller has given for an item since its last change, in stage order.
pub spec fn CostlyMap.answers(self, item: Item) -> [Feature] {
  if @roster.entries.get(item) is some(entry) and entry.path.last() is some(known) {
    @prefixes.features(known)
  } else {
    []
  }
}

pub spec fn CostlyMap.stamp(self, item: Item) -> Text? { (try @roster.entries.get(item)).stamp }

// What the record that the map started from has for an item, until that comes or is forgotten.
pub spec fn CostlyMap.saved_for(self, item: Item) -> Saved<Feature>? { @saved.get(item) }

// The answers that were saved for this very item, if it had this very stamp.
pub spec fn CostlyMap.saved_answers(self, item: Item, stamp: Str) -> [Feature] {
  if @saved_for(item) is some(saved) and saved.stamp == stamp { saved.answers } else { [] }
}

// How many of an item's first answers it took from a record.
pub spec fn CostlyMap.reused_count(self, item: Item) -> Int {
  @roster.entries.get(item)?.reused_count else 0
}

pub spec fn CostlyMap.has_forgotten(self, item: Item) -> Bool {
  @request_count(item) == 0
    and @stamp(item) is none
    and @saved_for(item) is none
    and every request: Request<Item> { @item_of(request) != item or not @is_pending(request) }
}

// How items compare.

// Whether two items have answers for their first stages, and those are the same.
pub spec fn CostlyMap.tie(self, a: Item, b: Item, stages: Size) -> Bool {
  stages <= @answers(a).size
    and stages <= @answers(b).size
    and @answers(a)[..stages] == @answers(b)[..stages]
}

// Whether two items have answers for every stage, and those are all the same.
pub spec fn CostlyMap.agree(self, a: Item, b: Item) -> Bool {
  @answers(a).size == @stage_costs.size and @answers(a) == @answers(b)
}

// Whether two items have different answers for some stage.
pub spec fn CostlyMap.differ(self, a: Item, b: Item) -> Bool {
  any stage in 0..min(@answers(a).size, @answers(b).size) {
    @answers(a)[stage] != @answers(b)[stage]
  }
}

// Whether `other` is another readable, stored item that's known to equal this one.
pub spec fn CostlyMap.is_match(self, item: Item, other: Item) -> Bool {
  other != item and @is_member(other) and @agree(item, other)
}

pub spec fn CostlyMap.has_match(self, item: Item) -> Bool {
  any other, _ in @roster.entries { @is_match(item, other) }
}

pub spec fn CostlyMap.ties_with_stored(self, item: Item, stages: Size) -> Bool {
  any other, _ in @roster.entries {
    other != item and @is_member(other) and @tie(item, other, stages)
  }
}

// Whether each other readable, stored item is known to equal this one, or known not to.
pub spec fn CostlyMap.is_settled_for(self, item: Item) -> Bool {
  every other, _ in @roster.entries {
    if other != item and @is_member(other) { @agree(item, other) or @differ(item, other) }
  }
}

pub spec fn CostlyMap.is_settled(self) -> Bool {
  every item, _ in @roster.entries {
    if @is_member(item) { @is_settled_for(item) }
  }
}

pub spec fn CostlyMap.is_right(self, verdict: Verdict<Item>, item: Item) -> Bool {
  match verdict {
    :equal_to(other) => not @is_set_aside(item) and @is_match(item, other)
    :distinct => not @is_set_aside(item) and every other, _ in @roster.entries {
      if other != item and @is_member(other) { @differ(item, other) }
    }
    :unreadable => @is_set_aside(item)
  }
}

// The items are all equal, and no other readable, stored item is known to equal them.
pub spec fn CostlyMap.is_group(self, items: [Item]) -> Bool {
  items.size >= 2
    and (every item in items {
      @is_member(item) and @agree(item, items[0]) and items.count_of(item) == 1
    })
    and every other, _ in @roster.entries {
      if @is_match(items[0], other) { items.has(other) }
    }
}

// What has been requested, and what has yet to be.

// Whether an item has a request out.
pub spec fn CostlyMap.is_asked(self, item: Item) -> Bool {
  @roster.entries.get(item) is some(entry) and entry.status is :asked(_)
}

// How many of an item's stages have been requested since its last change, by this map or by one
// whose answers it reused.
pub spec fn CostlyMap.request_count(self, item: Item) -> Int {
  @answers(item).size
    + (if @roster.entries.get(item) is some(entry) and entry.status is not :idle { 1 } else { 0 })
}

pub spec fn CostlyMap.explains_request(self, item: Item, other: Item) -> Bool {
  other != item
    and @knows(other)
    and (@get(item) is not none or @get(other) is not none)
    and @request_count(item) > 0
    and @tie(item, other, @request_count(item) - 1)
}

// Whether a request may break a tie between the item that's looked up and a readable, stored one.
pub spec fn CostlyMap.helps_lookup(self, request: Request<Item>, item: Item) -> Bool {
  if request.item == item {
    @ties_with_stored(item, request.stage)
  } else {
    @is_member(request.item) and @tie(item, request.item, request.stage)
  }
}

// Whether it takes a's next feature to tell a from b.
pub spec fn CostlyMap.needs_feature_for(self, a: Item, b: Item) -> Bool {
  @answers(a).size < @stage_costs.size and @tie(a, b, @answers(a).size)
}

// Whether an item has a stage left, and ties with a stored item on all those before it.
pub spec fn CostlyMap.needs_feature(self, item: Item) -> Bool {
  @answers(item).size < @stage_costs.size and @ties_with_stored(item, @answers(item).size)
}

// Whether it takes the answer to a request that's out to tell an item from a readable, stored one.
pub spec fn CostlyMap.must_wait_for(self, item: Item) -> Bool {
  any other, _ in @roster.entries {
    other != item
      and @is_member(other)
      and ((@is_asked(item) and @needs_feature_for(item, other))
        or (@is_asked(other) and @needs_feature_for(other, item)))
  }
}

// Each readable, stored item that needs a feature has been asked for it.
pub spec fn CostlyMap.has_asked_all_it_can(self) -> Bool {
  every item, _ in @roster.entries {
    if @is_member(item) and @needs_feature(item) { @is_asked(item) }
  }
}
