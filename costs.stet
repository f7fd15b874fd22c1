// Adds up what the features have cost, and what the map has saved by not asking for the rest.
part of costlymap

// What one feature costs to work out, in any unit that the caller likes.
pub type Cost = Int where it >= 0

// Divides up what it would cost to work out every feature of every item.
pub data Costs {
  spent: i128 = 0,       // These features were requested, whether or not they could be read.
  avoided: i128 = 0,     // These weren't, and their items have been told apart without them.
  unresolved: i128 = 0,  // These weren't, but their items are unreadable or may still tie.
  reused: i128 = 0,      // These came from a record, and count in none of the other totals.
}

// Adds up the costs of the items that are stored or have been looked up, each since its last
// change.
pub fn CostlyMap.costs(self) -> Costs {
  claim @adds_up_by_stage(result, @known_items())

  // Nothing is counted twice, or left out.
  claim result.spent + result.reused + result.avoided + result.unresolved
    == @known_items().size * @stage_costs.sum()

  // `sums[n]` is the cost of the first n stages.
  var sums: List<i128> = [0]
  for stage, cost in @stage_costs {
    invariant every count, total in sums { total == @stage_costs[..count].sum() }

    sums.push(sums[stage] + cost)
  }

  var costs = Costs {}
  for at in 0..@roster.entries.size {
    invariant @adds_up_by_stage(costs, @known_items()[..at])
    invariant costs.spent + costs.reused + costs.avoided + costs.unresolved
      == at * @stage_costs.sum()

    entry = @roster.entries.value_at(at)
    (reused, requested) = (sums[entry.reused_count], sums[entry.request_count()])
    spec item = @roster.entries.key_at(at)
    prove entry.request_count() == @request_count(item)
      and entry.reused_count == @reused_count(item)
    proof running_sums_suffice(self, item, (_, stage) => @stage_cost(stage))

    costs.reused += reused
    costs.spent += requested - reused

    rest = sums[@stage_costs.size] - requested
    if @is_resolved_at(at) { costs.avoided += rest } else { costs.unresolved += rest }
  }

  costs
}

// Like `costs`, for features whose cost depends on the item, as that of a file's contents does. It
// calls `cost_of` for every stage of every item.
pub fn CostlyMap.costs_by(self, cost_of: fn(Item, Size) -> Cost) -> Costs {
  claim @adds_up(result, @known_items(), cost_of)

  // Given the stages' own costs, it agrees with `costs`, though the two share no loop.
  claim if @charges_by_stage(cost_of) { @adds_up_by_stage(result, @known_items()) } by {
    adds_up_alike(self, result, cost_of, (_, stage) => @stage_cost(stage))
  }

  var costs = Costs {}
  for at in 0..@roster.entries.size {
    invariant @adds_up(costs, @known_items()[..at], cost_of)

    item = @roster.entries.key_at(at)
    entry = @roster.entries.value_at(at)
    is_resolved = @is_resolved_at(at)
    prove entry.request_count() == @request_count(item)

    spec before = costs
    spec reused = @reused_count(item)
    spec asked = @request_count(item)
    for stage in 0..@roster.stage_count {
      invariant costs.reused == before.reused + cost_between(item, 0, min(stage, reused), cost_of)
      invariant costs.spent == before.spent + cost_between(item, reused, min(stage, asked), cost_of)
      invariant costs.avoided
        == before.avoided
          + (if is_resolved { cost_between(item, asked, stage, cost_of) } else { 0 })
      invariant costs.unresolved
        == before.unresolved
          + (if is_resolved { 0 } else { cost_between(item, asked, stage, cost_of) })

      cost = cost_of(item, stage)
      if stage < entry.reused_count {
        costs.reused += cost
      } else if stage < entry.request_count() {
        costs.spent += cost
      } else if is_resolved {
        costs.avoided += cost
      } else {
        costs.unresolved += cost
      }
    }
  }

  costs
}

// Whether the item at this position in the roster is readable, and needs no more features.
fn CostlyMap.is_resolved_at(self, at: Size) -> Bool {
  spec item = @roster.entries.key_at(at)
  claim result == @is_resolved(item) by { settling_is_indexed(self, item) }

  entry = @roster.entries.value_at(at)
  proof paths_nest(self, item)
  entry.status is not :unreadable and @roster.is_settled_for(entry)
}

// The claims above are written in terms of these definitions.

// Whether an item needs no more features, and not because it's unreadable.
pub spec fn CostlyMap.is_resolved(self, item: Item) -> Bool {
  not @is_set_aside(item) and @is_settled_for(item)
}

// The rule for the totals: whether these are the right ones for these items.
pub spec fn CostlyMap.adds_up(
  self,
  costs: Costs,
  items: [Item],
  cost_of: fn(Item, Size) -> Cost,
) -> Bool {
  costs.reused == items.sum(item => cost_between(item, 0, @reused_count(item), cost_of))
    and costs.spent
      == items.sum(item => cost_between(item, @reused_count(item), @request_count(item), cost_of))
    and costs.avoided
      == items.sum(item => if @is_resolved(item) { @cost_left(item, cost_of) } else { 0 })
    and costs.unresolved
      == items.sum(item => if @is_resolved(item) { 0 } else { @cost_left(item, cost_of) })
}

// The same rule, where each item's feature costs what its stage does.
pub spec fn CostlyMap.adds_up_by_stage(self, costs: Costs, items: [Item]) -> Bool {
  @adds_up(costs, items, (_, stage) => @stage_cost(stage))
}

pub spec fn CostlyMap.stage_cost(self, stage: Size) -> Cost { @stage_costs.get(stage) else 0 }

// Whether a closure gives each stage's own cost, for every item.
pub spec fn CostlyMap.charges_by_stage(self, cost_of: fn(Item, Size) -> Cost) -> Bool {
  every item in @known_items() {
    every stage, cost in @stage_costs { cost_between(item, stage, stage + 1, cost_of) == cost }
  }
}

// The cost of an item's stages that haven't been requested.
pub spec fn CostlyMap.cost_left(self, item: Item, cost_of: fn(Item, Size) -> Cost) -> Int {
  cost_between(item, @request_count(item), @stage_costs.size, cost_of)
}

// The cost of an item's stages from `first` up to `end`, without that one.
pub spec fn cost_between<Item: Key + Copy + Owned>(
  item: Item,
  first: Int,
  end: Int,
  cost_of: fn(Item, Size) -> Cost,
) -> Int {
  range_list(first, end).sum(stage => cost_of(item, stage))
}

// Two closures that both charge by stage give the same totals.
proof fn adds_up_alike<Item: Key + Copy + Owned, Feature: Key + Copy + Owned, Value: Owned>(
  map: CostlyMap<Item, Feature, Value>,
  costs: Costs,
  a: fn(Item, Size) -> Cost,
  b: fn(Item, Size) -> Cost,
) {
  require map.charges_by_stage(a) and map.charges_by_stage(b)
  require map.adds_up(costs, map.known_items(), a)
  claim map.adds_up(costs, map.known_items(), b)

  prove every item in map.known_items() {
    (reused, asked) = (map.reused_count(item), map.request_count(item))
    cost_between(item, 0, reused, a) == cost_between(item, 0, reused, b)
      and cost_between(item, reused, asked, a) == cost_between(item, reused, asked, b)
      and map.cost_left(item, a) == map.cost_left(item, b)
  } by {
    running_sums_suffice(map, item, a)
    running_sums_suffice(map, item, b)
  }
}

// The rule adds an item's stages up one by one. If they're charged by stage, `costs` gets the same
// amounts from running sums of the ladder.
proof fn running_sums_suffice<Item: Key + Copy + Owned, Feature: Key + Copy + Owned, Value: Owned>(
  map: CostlyMap<Item, Feature, Value>,
  item: Item,
  cost_of: fn(Item, Size) -> Cost,
) {
  spec (reused, asked) = (map.reused_count(item), map.request_count(item))

  require every stage, cost in map.stage_costs {
    cost_between(item, stage, stage + 1, cost_of) == cost
  }

  claim cost_between(item, 0, reused, cost_of) == map.stage_costs[..reused].sum()
  claim cost_between(item, reused, asked, cost_of)
    == map.stage_costs[..asked].sum() - map.stage_costs[..reused].sum()
  claim map.cost_left(item, cost_of) == map.stage_costs.sum() - map.stage_costs[..asked].sum()

  sums_stage_costs(item, 0, reused, map.stage_costs, cost_of)
  sums_stage_costs(item, reused, asked, map.stage_costs, cost_of)
  sums_stage_costs(item, asked, map.stage_costs.size, map.stage_costs, cost_of)
}

// The same for any run of stages, by induction.
proof fn sums_stage_costs<Item: Key + Copy + Owned>(
  item: Item,
  first: Int,
  end: Int,
  stage_costs: List<Cost>,
  cost_of: fn(Item, Size) -> Cost,
) {
  require 0 <= first <= end <= stage_costs.size
  require every stage, cost in stage_costs { cost_between(item, stage, stage + 1, cost_of) == cost }
  claim cost_between(item, first, end, cost_of) == stage_costs[first..end].sum()
  decreases end

  if first < end {
    sums_stage_costs(item, first, end - 1, stage_costs, cost_of)
    prove range_list(first, end) == range_list(first, end - 1) + range_list(end - 1, end)
  }
}
