// Shortcuts for a caller that can work a feature out on the spot.
//
// Each takes a closure, which is given an item and a stage. If it returns none, the item is set
// aside. If it fails, the item is set aside too, and the failure ends the call. No request is left
// pending, so a later call carries on with the other items.
part of costlymap

// Answers requests until no insertion has another to make.
pub fn CostlyMap.settle<Item, Feature, Value, E>(
  edit self,
  read_feature: fn(Item, Size) -> Feature? fails E,
) fails E {
  claim @has_only_read(read_feature, old self) and @has_same_requests_out(old self)
  claim if succeeds { @has_asked_all_it_can() } else { not @sets_aside_no_more_than(old self) }
  claim if succeeds and not (old self).has_request_out() { @is_settled() }
  claim terminates

  loop {
    decreases @roster.unasked_count()
    invariant @has_only_read(read_feature, old self) and @has_only_broken_ties(old self)

    spec before = self
    request = @next_request() else break
    proof requests_stay_explained(old self, before, self)
    proof requests_stay_pending(old self, before, self)
    @answer_with(request, read_feature)
  }

  proof settled_means_no_needs(self)
}

// Finishes a lookup. It fails with Unsettled if that takes an answer to a request that's out.
pub fn CostlyMap.lookup_with<Item, Feature, Value, E>(
  edit self,
  item: Item,
  read_feature: fn(Item, Size) -> Feature? fails E,
  stamp: Str? = none,
) -> Verdict<Item> fails E | Unsettled {
  claim @has_noted_stamp(item, stamp, old self)
  claim @has_only_read(read_feature, old self) and @has_same_requests_out(old self)
  claim @is_right_ending(if succeeds { some(result) } else { none }, item, old self)
  claim terminates

  @note_stamp(item, stamp)
  @finish_lookup(item, read_feature)
}

fn CostlyMap.finish_lookup<Item, Feature, Value, E>(
  edit self,
  item: Item,
  read_feature: fn(Item, Size) -> Feature? fails E,
) -> Verdict<Item> fails E | Unsettled {
  proved require @saved_for(item) is none
  claim @has_only_read(read_feature, old self) and @has_only_broken_ties(old self)
  claim @keeps_values_of(old self)
  claim @is_right_ending(if succeeds { some(result) } else { none }, item, old self)
  claim terminates

  loop {
    decreases (Int(not @knows(item)), @roster.unasked_count())
    invariant @has_only_read(read_feature, old self) and @has_only_broken_ties(old self)

    spec before = self
    progress = @lookup(item)
    prove @keeps_stamps_of(before)
    proof requests_stay_explained(old self, before, self)
    proof requests_stay_pending(old self, before, self)
    match take progress {
      :needs(request) => @answer_with(request, read_feature)
      :waiting => fail Unsettled {}
      :done(verdict) => return verdict
    }
  }
}

// Inserts an item, and then looks it up as `lookup_with` does. It stays stored even if that fails.
pub fn CostlyMap.insert_with<Item, Feature, Value, E>(
  edit self,
  item: Item,
  take value: Value,
  read_feature: fn(Item, Size) -> Feature? fails E,
  stamp: Str? = none,
) -> Verdict<Item> fails E | Unsettled {
  claim @has_noted_stamp(item, stamp, old self)
  claim identical(@get(item), some(old value))
  claim @size == old @size + Int((old self).get(item) is none)
  claim every other: Item {
    other == item or identical(@get(other), (old self).get(other))
  }

  claim @has_only_read(read_feature, old self) and @has_same_requests_out(old self)
  claim @is_right_ending(if succeeds { some(result) } else { none }, item, old self)
  claim terminates

  _ = @insert(item, value, stamp)
  @finish_lookup(item, read_feature)
}

fn CostlyMap.answer_with<Item, Feature, Value, E>(
  edit self,
  request: Request<Item>,
  read_feature: fn(Item, Size) -> Feature? fails E,
) fails E {
  proved require @is_pending(request) and @item_of(request) == request.item
  claim @has_only_read(read_feature, old self) and @differs_only_at(request.item, old self)
  claim @request_count(request.item) == request.stage + 1 and not @is_asked(request.item)
  claim @is_set_aside(request.item) or (succeeds and @answers(request.item).size > request.stage)
  claim @remembers_all_of(old self) and @keeps_values_of(old self) and @keeps_stamps_of(old self)
  claim @roster.unasked_count() == (old @roster).unasked_count()
  claim every item: Item { @request_count(item) == (old self).request_count(item) }
  claim @revives_no_request_of(old self)
  claim @keeps_requests_besides(request, old self)
  claim @keeps_explanations_of(old self) by { explanations_last(old self, self) }

  found = read_feature(request.item, request.stage) catch failure {
    @set_aside(request)
    prove @keeps_stamps_of(old self) and @differs_only_at(request.item, old self)
    prove (old self).answers(request.item).size == request.stage
    prove @answers(request.item).size == request.stage
    fail failure
  }

  match take found {
    some(feature) => @answer(request, feature)
    none => @set_aside(request)
  }

  prove @keeps_stamps_of(old self) and @differs_only_at(request.item, old self)
  prove (old self).answers(request.item).size == request.stage
  prove @answers(request.item).size == request.stage + Int(not @is_set_aside(request.item))
}

// The claims above are written in terms of these definitions.

// Each new answer is what the closure gives for that item and stage, and an item has only been set
// aside at a stage for which it gives nothing.
pub spec fn CostlyMap.has_only_read<Item, Feature, Value, E>(
  self,
  read_feature: fn(Item, Size) -> Feature? fails E,
  earlier: CostlyMap<Item, Feature, Value>,
) -> Bool {
  (every item: Item {
    every stage: Size {
      if @answers_at_start(item, earlier) <= stage < @answers(item).size {
        read_feature(item, stage) returns some(feature) and feature == @answers(item)[stage]
      }
    }
  })
    and every item: Item {
      if @is_set_aside(item) and not @was_aside_at_start(item, earlier) {
        not (read_feature(item, @answers(item).size) returns some(_))
      }
    }
}

// Every new request had a tie to break, and is no longer out. No earlier answer, request, stamp or
// mark of unreadability has been touched.
spec fn CostlyMap.has_only_broken_ties(self, earlier: CostlyMap<Item, Feature, Value>) -> Bool {
  @has_same_requests_out(earlier)
    and @remembers_all_of(earlier)
    and @keeps_aside_all_of(earlier)
    and @keeps_requests_of(earlier)
    and @revives_no_request_of(earlier)
    and @has_only_asked_about_ties(earlier)
    and @keeps_stamps_of(earlier)
}

// The lookup has returned the right verdict. If it has failed, and so has none, then it needs the
// answer to a request that's out, or has set an item aside.
pub spec fn CostlyMap.is_right_ending(
  self,
  verdict: Verdict<Item>?,
  item: Item,
  earlier: CostlyMap<Item, Feature, Value>,
) -> Bool {
  if verdict is some(found) {
    @is_right(found, item)
  } else {
    @must_wait_for(item) or not @sets_aside_no_more_than(earlier)
  }
}

pub spec fn CostlyMap.has_request_out(self) -> Bool {
  any item, _ in @roster.entries { @is_asked(item) }
}

pub spec fn CostlyMap.has_same_requests_out(
  self,
  earlier: CostlyMap<Item, Feature, Value>,
) -> Bool {
  every item: Item {
    @is_asked(item) == (earlier.is_asked(item) and not @is_restamped(item, earlier))
  }
}
