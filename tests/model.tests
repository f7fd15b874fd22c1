// Makes calls in any order, with many requests out at once, and judges each result by a plain model
// that compares every item with every other.
import costlymap { CostlyMap, Costs, Request }
import random

const item_count = 6

// What the caller has told the map about one item, since its last change.
data Told {
  value: Int? = none,
  was_looked_up: Bool = false,
  answers: List<Bool> = [],
  request_count: Size = 0,
  is_unreadable: Bool = false,
}

// A request stays on the list after it's spent, so that a later step can try it again.
data Issued { request: Request<Int>, is_live: Bool }

type World {
  map: CostlyMap<Int, Bool, Int>,
  stage_count: Size,
  told: List<Told>,
  stored: List<Int> = [],
  issued: List<Issued> = [],
}

fn stage_costs(count: Size) -> List<costlymap.Cost> {
  List.filled_by(count, stage => 10.pow(stage))
}

fn World.new(stage_count: Size) -> World {
  World {
    map: CostlyMap.new(stage_costs(stage_count)),
    stage_count,
    told: List.filled(item_count, Told {}),
  }
}

// The model.

fn World.readable(self) -> List<Int> { @stored.filter(item => not @told[item].is_unreadable) }
fn World.others(self, item: Int) -> List<Int> { @readable().filter(other => other != item) }

fn World.tie(self, a: Int, b: Int, stages: Size) -> Bool {
  (first, second) = (@told[a].answers, @told[b].answers)
  first.size >= stages and second.size >= stages and first[..stages] == second[..stages]
}

fn World.equals(self, item: Int) -> List<Int> {
  @others(item).filter(other => @tie(item, other, @stage_count))
}

// Whether it takes a's next feature to tell a from b.
fn World.needs(self, a: Int, b: Int) -> Bool {
  known = @told[a].answers.size
  known < @stage_count and @tie(a, b, known)
}

fn World.can_ask(self, a: Int, b: Int) -> Bool {
  @needs(a, b) and @told[a].request_count == @told[a].answers.size
}

fn World.is_settled(self, item: Int) -> Bool {
  @others(item).all(other => not @needs(item, other) and not @needs(other, item))
}

fn World.groups(self) -> List<List<Int>> {
  var groups = List<List<Int>>()
  for item in @readable() {
    group = @readable().filter(other => @tie(item, other, @stage_count))
    if group.size >= 2 { groups.push_unique(group) }
  }

  groups
}

fn World.costs(self) -> Costs {
  var costs = Costs {}
  for item, told in @told {
    if told.value is none and not told.was_looked_up { continue }
    spent = stage_costs(told.request_count).sum()
    rest = stage_costs(@stage_count).sum() - spent
    costs.spent += spent
    if told.is_unreadable or not @is_settled(item) {
      costs.unresolved += rest
    } else {
      costs.avoided += rest
    }
  }

  costs
}

// The steps, each of which is taken in both the map and the model.

type Item = Int where 0 <= it < item_count

// A u8 picks a request, counting back from the newest.
type Step =
  | insert(Item, Int)
  | lookup(Item)
  | mark_changed(Item)
  | remove(Item)
  | next_request
  | answer(u8, Bool)
  | set_aside(u8)

fn World.take_step(edit self, step: Step) {
  match step {
    :insert(item, value) => {
      expect @map.insert(item, value) == @told[item].value
      @told[item].value = value
      @stored.push_unique(item)
    }
    :lookup(item) => @lookup(item)
    :mark_changed(item) => {
      @map.mark_changed(item)
      @start_over(item, @told[item].value)
    }
    :remove(item) => {
      expect @map.remove(item) == @told[item].value
      @stored.retain(other => other != item)
      @start_over(item, none)
    }
    :next_request => @next_request()
    :answer(back, feature) => if back < @issued.size { @reply(@issued.size - 1 - back, feature) }
    :set_aside(back) => if back < @issued.size { @reply(@issued.size - 1 - back, none) }
  }

  @compare()
}

fn World.start_over(edit self, item: Int, value: Int?) {
  @told[item] = Told { value }
  for edit issued in @issued {
    if issued.request.item == item { issued.is_live = false }
  }
}

fn World.note(edit self, request: Request<Int>) {
  expect request.stage == @told[request.item].request_count
  @told[request.item].request_count += 1
  @issued.push(Issued { request, is_live: true })
}

fn World.next_request(edit self) {
  askable = @readable().filter(item => @others(item).any(other => @can_ask(item, other)))
  if @map.next_request() is some(request) {
    expect askable.has(request.item)
    @note(request)
  } else {
    expect askable.is_empty()
  }
}

fn World.lookup(edit self, item: Int) {
  progress = @map.lookup(item)
  @told[item].was_looked_up = true
  var askable = @others(item).filter(other => @can_ask(other, item))
  if @others(item).any(other => @can_ask(item, other)) { askable.push(item) }

  if @told[item].is_unreadable {
    expect progress is :done(:unreadable)
  } else if not @equals(item).is_empty() {
    expect progress is :done(:equal_to(other)) and @equals(item).has(other)
  } else if @is_settled(item) {
    expect progress is :done(:distinct)
  } else if progress is :needs(request) {
    expect askable.has(request.item)
    @note(request)
  } else {
    expect progress is :waiting and askable.is_empty()
  }
}

fn World.reply(edit self, at: Size, feature: Bool?) {
  request = @issued[at].request
  is_accepted = if feature is some(bit) {
    @map.answer(request, bit)
  } else {
    @map.set_aside(request)
  }

  expect is_accepted == @issued[at].is_live
  if not is_accepted { return }

  @issued[at].is_live = false
  edit told = @told[request.item]
  if feature is some(bit) { told.answers.push(bit) } else { told.is_unreadable = true }
}

fn World.compare(self) {
  expect @map.items() == @stored and @map.size == @stored.size
  expect @map.costs() == @costs()
  expect @map.unreadable_items() == @stored.filter(item => @told[item].is_unreadable)
  expect @map.pending_requests()
    == @issued.filter(issued => issued.is_live).map(live => live.request)

  if @readable().all(item => @is_settled(item)) {
    expect @map.groups() == @groups()
  } else {
    expect @map.groups() fails costlymap.Unsettled {}
  }

  for item, told in @told {
    expect @map.get(item) == told.value
    for stage in 0..=@stage_count { expect @map.feature(item, stage) == told.answers.get(stage) }
    if told.is_unreadable or @is_settled(item) {
      expect @map.equals_of(item) == @equals(item)
    } else {
      expect @map.equals_of(item) fails costlymap.Unsettled {}
    }
  }
}

// Answering all that's left always settles the map, and removing every item empties it.
fn World.finish(edit self) {
  loop {
    @next_request()
    at = @issued.find_where(issued => issued.is_live) else break
    @reply(at, true)
  }

  expect @map.groups() == @groups()
  for item in 0..item_count { @take_step(:remove(item)) }
}

type StageCount = Int where 1 <= it <= 4

test "the map agrees with the model" (stage_count: StageCount, steps: List<Step>) {
  var world = World.new(stage_count)
  for step in steps { world.take_step(step) }
  world.finish()
}

// Most steps move the work on and most answers tie, so that items get to the last stage.
fn busy_step(edit rng: random.Rng) -> Step {
  item = rng.below(item_count)
  match rng.below(40) {
    0 => :remove(item)
    1 => :mark_changed(item)
    2 => :set_aside(u8(rng.below(4)))
    3..=6 => :insert(item, rng.below(100))
    7..=13 => :lookup(item)
    14..=20 => :next_request
    21..=24 => :answer(u8(rng.below(20)), true)
    else => :answer(u8(rng.below(3)), rng.below(5) > 0)
  }
}

test "the map agrees with the model on long, busy runs" {
  set_time_limit(120s)
  var rng = random.new(u64(each(0..25))), world = World.new(each(1..=4))
  for _ in 0..400 { world.take_step(busy_step(edit rng)) }
  world.finish()
}
