// Shortcuts for a caller that can work a feature out on the spot.
//
// Each takes a closure, which is given an item and a stage. If it returns none, the item is set
// aside. If it fails, the item is set aside too, and the failure ends the call. No request is left
// pending, so a later call carries on with the other items.
part of costlymap

// Answers requests until no insertion has another to make.
pub fn CostlyMap.settle<Item, Feature, Value, E>(
  edit self,
  read_feature: fn(Item, Size) -> Feature? fails E,
) fails E {
  while @next_request() is some(request) { @answer_with(request, read_feature) }
}

// Finishes a lookup. It fails with Unsettled if that takes an answer to a request that's out.
pub fn CostlyMap.lookup_with<Item, Feature, Value, E>(
  edit self,
  item: Item,
  read_feature: fn(Item, Size) -> Feature? fails E,
) -> Verdict<Item> fails E | Unsettled {
  loop {
    match @lookup(item) {
      :needs(request) => @answer_with(request, read_feature)
      :waiting => fail Unsettled {}
      :done(verdict) => return verdict
    }
  }
}

// Inserts an item, and then looks it up as `lookup_with` does. It stays stored even if that fails.
pub fn CostlyMap.insert_with<Item, Feature, Value, E>(
  edit self,
  item: Item,
  take value: Value,
  read_feature: fn(Item, Size) -> Feature? fails E,
) -> Verdict<Item> fails E | Unsettled {
  _ = @insert(item, value)
  @lookup_with(item, read_feature)
}

fn CostlyMap.answer_with<Item, Feature, Value, E>(
  edit self,
  request: Request<Item>,
  read_feature: fn(Item, Size) -> Feature? fails E,
) fails E {
  found = read_feature(request.item, request.stage) catch failure {
    @set_aside(request)
    fail failure
  }

  match take found {
    some(feature) => @answer(request, feature)
    none => @set_aside(request)
  }
}
