// Makes calls in any order, with many requests out at once, and judges each result by a plain model
// that compares every item with every other.
import costlymap { CostlyMap, Costs, Request, Unsettled, Verdict }
import random

// With so few items and features, random steps often name the same ones.
const few_items = 6

type Item = Int where 0 <= it < few_items
type Feature = Int where 0 <= it <= 1
type Stamp = first | second

fn text_of(stamp: Stamp?) -> Text? { "{try stamp}" }

// What the caller has told the map about one item, since its last change.
data Told {
  value: Int? = none,
  stamp: Stamp? = none,
  was_looked_up: Bool = false,
  answers: List<Int> = [],
  request_count: Size = 0,  // This includes the stages whose answers were reused.
  reused_count: Size = 0,
  is_unreadable: Bool = false,

  // What a record has for an item that hasn't come yet.
  saved: (Stamp, List<Int>)? = none,
}

// A request stays on the list after it's spent, so that a later step can try it again. `item` is
// the name that its item has now.
data Issued { request: Request<Int>, item: Int, is_live: Bool }

type Model { stage_count: Size, told: List<Told>, stored: List<Int> = [] }
type World { map: CostlyMap<Int, Int, Int>, model: Model, issued: List<Issued> = [], id: Int = 0 }

// Each stage has a cost of its own, so that a total shows if one is taken for another.
fn stage_costs(count: Size) -> List<costlymap.Cost> {
  List.filled_by(count, stage => 10.pow(stage % 10) + stage / 10)
}

fn World.new(stage_count: Size, item_count: Size = few_items) -> World {
  World {
    map: CostlyMap.new(stage_costs(stage_count)),
    model: Model { stage_count, told: List.filled(item_count, Told {}) },
  }
}

// The model.

fn Model.readable(self) -> List<Int> { @stored.filter(item => not @told[item].is_unreadable) }
fn Model.others(self, item: Int) -> List<Int> { @readable().filter(other => other != item) }

fn Model.tie(self, a: Int, b: Int, stages: Size) -> Bool {
  (first, second) = (@told[a].answers, @told[b].answers)
  first.size >= stages and second.size >= stages and first[..stages] == second[..stages]
}

fn Model.equals(self, item: Int) -> List<Int> {
  @others(item).filter(other => @tie(item, other, @stage_count))
}

// Whether it takes a's next feature to tell a from b.
fn Model.needs(self, a: Int, b: Int) -> Bool {
  known = @told[a].answers.size
  known < @stage_count and @tie(a, b, known)
}

fn Model.can_ask(self, a: Int, b: Int) -> Bool {
  @needs(a, b) and @told[a].request_count == @told[a].answers.size
}

fn Model.is_settled(self, item: Int) -> Bool {
  @others(item).all(other => not @needs(item, other) and not @needs(other, item))
}

// Returns the items that some insertion needs a feature of, and hasn't yet asked.
fn Model.askable(self) -> List<Int> {
  @readable().filter(item => @others(item).any(other => @can_ask(item, other)))
}

// Returns the same for a lookup of this item, which asks for nothing once it has a verdict. So that
// it gets one with few requests, it asks the item itself first, and then those that tie furthest.
fn Model.askable_for(self, item: Int) -> List<Int> {
  if not @verdicts(item).is_empty() { return [] }
  if @others(item).any(other => @can_ask(item, other)) { return [item] }
  askable = @others(item).filter(other => @can_ask(other, item))
  askable.filter(a => askable.all(b => @told[a].answers.size >= @told[b].answers.size))
}

// Returns each verdict that would be right for a lookup. There's none if it can't be finished yet.
fn Model.verdicts(self, item: Int) -> List<Verdict<Int>> {
  if @told[item].is_unreadable { return [:unreadable] }
  if @equals(item).is_empty() and @is_settled(item) { return [:distinct] }
  @equals(item).map(other => Verdict<Int>.equal_to(other))
}

fn Model.is_waiting(self, item: Int) -> Bool {
  @verdicts(item).is_empty() and @askable_for(item).is_empty()
}

fn Model.groups(self) -> List<List<Int>> {
  var groups = List<List<Int>>()
  for item in @readable() {
    group = @readable().filter(other => @tie(item, other, @stage_count))
    if group.size >= 2 { groups.push_unique(group) }
  }

  groups
}

fn Model.costs(self) -> Costs {
  var costs = Costs {}
  for item, told in @told {
    if told.value is none and not told.was_looked_up { continue }
    reused = stage_costs(told.reused_count).sum()
    spent = stage_costs(told.request_count).sum() - reused
    rest = stage_costs(@stage_count).sum() - spent - reused
    costs.reused += reused
    costs.spent += spent
    if told.is_unreadable or not @is_settled(item) {
      costs.unresolved += rest
    } else {
      costs.avoided += rest
    }
  }

  costs
}

fn Model.insert(edit self, item: Int, value: Int) {
  @told[item].value = value
  @stored.push_unique(item)
}

fn Model.note_request(edit self, item: Int, stage: Size) {
  expect stage == @told[item].request_count
  @told[item].request_count += 1
}

fn Model.note_reply(edit self, item: Int, feature: Int?) {
  edit told = @told[item]
  if feature is some(given) { told.answers.push(given) } else { told.is_unreadable = true }
}

// A closure gives each of a list of readings in turn, and after those, features that tie.
type Reading = feature(Feature) | unreadable | failure

data ReadFailed { item: Int }

type Reader { readings: List<Reading>, call_count: Size = 0, failed_at: Int? = none }

fn Reader.read(edit self, edit model: Model, item: Int, stage: Size) -> Int? {
  expect @failed_at is none
  reading = @readings.get(@call_count) else Reading.feature(0)
  @call_count += 1

  feature = if reading is :feature(given) { some(given) } else { none }
  model.note_request(item, stage)
  model.note_reply(item, feature)
  if reading is :failure {
    @failed_at = item
    fail ReadFailed { item }
  }

  feature
}

fn Reader.read_for(edit self, sought: Int, edit model: Model, item: Int, stage: Size) -> Int? {
  expect model.askable_for(sought).has(item)
  @read(edit model, item, stage)
}

// The steps, each of which is taken in both the map and the model.

// A u8 picks a request, counting back from the newest.
type Step =
  | insert(Item, Int, Stamp?)
  | lookup(Item, Stamp?)
  | mark_changed(Item)
  | remove(Item)
  | rename(from: Item, to: Item)
  | next_request
  | answer(u8, Feature)
  | set_aside(u8)
  | settle(List<Reading>)
  | lookup_with(Item, List<Reading>, Stamp?)
  | insert_with(Item, Int, List<Reading>, Stamp?)
  | restart(keep_unseen: Bool)

fn World.take_step(edit self, step: Step) {
  match step {
    :insert(item, value, stamp) => @insert(item, value, stamp)
    :lookup(item, stamp) => @lookup(item, stamp)
    :mark_changed(item) => @mark_changed(item)
    :remove(item) => @remove(item)
    :rename(from, to) => @rename(from, to)
    :next_request => @next_request()
    :answer(back, feature) => if back < @issued.size { @reply(@issued.size - 1 - back, feature) }
    :set_aside(back) => if back < @issued.size { @reply(@issued.size - 1 - back, none) }
    :settle(readings) => @settle(Reader { readings })
    :lookup_with(item, readings, stamp) => @lookup_with(item, none, Reader { readings }, stamp)
    :insert_with(item, value, readings, stamp) => {
      @lookup_with(item, value, Reader { readings }, stamp)
    }
    :restart(keep_unseen) => @restart(keep_unseen)
  }

  @compare()
}

// What it means for an item to come with a stamp, or without one.
fn World.come(edit self, item: Int, stamp: Stamp?) {
  if @model.told[item].saved.take() is some((saved_stamp, answers)) and stamp == saved_stamp {
    (request_count, reused_count) = (answers.size, answers.size)
    @model.told[item] = Told { stamp, answers, request_count, reused_count }
  } else if stamp is not none and stamp != @model.told[item].stamp {
    @start_over(item, @model.told[item].value)
    @model.told[item].stamp = stamp
  }
}

// Saves the map, and replaces it with one that starts from that record.
fn World.restart(edit self, keep_unseen: Bool) {
  @id += 1
  record = @map.save("model", keep_unseen)
  @map = CostlyMap.from_record(stage_costs(@model.stage_count), "model", record, @id)

  @model.stored.clear()
  for edit issued in @issued { issued.is_live = false }
  for edit told in @model.told {
    unseen = if keep_unseen { told.saved } else { none }
    told = Told {
      saved: if told.stamp is some(stamp) { some((stamp, told.answers)) } else { unseen },
    }
  }
}

fn World.insert(edit self, item: Int, value: Int, stamp: Stamp? = none) {
  expect @map.insert(item, value, text_of(stamp)) == @model.told[item].value
  @come(item, stamp)
  @model.insert(item, value)
}

fn World.mark_changed(edit self, item: Int) {
  @map.mark_changed(item)
  @start_over(item, @model.told[item].value)
}

fn World.remove(edit self, item: Int) {
  expect @map.remove(item) == @model.told[item].value
  @model.stored.retain(other => other != item)
  @start_over(item, none)
}

fn World.rename(edit self, from: Int, to: Int) {
  told = @model.told[from]
  exists = told.value is not none or told.was_looked_up or told.saved is not none
  expect @map.rename(from, to) == exists
  if not exists or from == to { return }

  @model.stored.retain(other => other != to)
  @start_over(to, none)

  @model.told.swap(from, to)
  if @model.stored.find(from) is some(place) { @model.stored[place] = to }
  for edit issued in @issued {
    if issued.item == from { issued.item = to }
  }
}

fn World.start_over(edit self, item: Int, value: Int?) {
  @model.told[item] = Told { value }
  for edit issued in @issued {
    if issued.item == item { issued.is_live = false }
  }
}

fn World.note(edit self, request: Request<Int>) {
  @model.note_request(request.item, request.stage)
  @issued.push(Issued { request, item: request.item, is_live: true })
}

fn World.next_request(edit self) {
  if @map.next_request() is some(request) {
    expect @model.askable().has(request.item)
    @note(request)
  } else {
    expect @model.askable().is_empty()
  }
}

fn World.lookup(edit self, item: Int, stamp: Stamp? = none) {
  @come(item, stamp)
  @model.told[item].was_looked_up = true
  match @map.lookup(item, text_of(stamp)) {
    :done(verdict) => expect @model.verdicts(item).has(verdict)
    :needs(request) => {
      expect @model.askable_for(item).has(request.item)
      @note(request)
    }
    :waiting => expect @model.is_waiting(item)
  }
}

fn World.settle(edit self, take reader: Reader) {
  @map.settle((item, stage) => {
    expect @model.askable().has(item)
    reader.read(edit @model, item, stage)
  }) catch failure {
    expect reader.failed_at == failure.item
    return
  }

  expect reader.failed_at is none and @model.askable().is_empty()
}

// Calls `insert_with` if there's a value, and otherwise `lookup_with`.
fn World.lookup_with(edit self, item: Int, value: Int?, take reader: Reader, stamp: Stamp?) {
  @come(item, stamp)
  @model.told[item].was_looked_up = true
  verdict = {
    if value is some(given) {
      @model.insert(item, given)
      @map.insert_with(
        item,
        given,
        (other, stage) => reader.read_for(item, edit @model, other, stage),
        text_of(stamp),
      )
    } else {
      @map.lookup_with(
        item,
        (other, stage) => reader.read_for(item, edit @model, other, stage),
        text_of(stamp),
      )
    }
  } catch failure {
    match failure {
      ReadFailed(failed) => expect reader.failed_at == failed.item
      Unsettled(_) => expect reader.failed_at is none and @model.is_waiting(item)
    }

    return
  }

  expect reader.failed_at is none and @model.verdicts(item).has(verdict)
}

fn World.reply(edit self, at: Size, feature: Int?) {
  request = @issued[at].request
  is_accepted = if feature is some(given) {
    @map.answer(request, given)
  } else {
    @map.set_aside(request)
  }

  expect is_accepted == @issued[at].is_live
  if not is_accepted { return }

  @issued[at].is_live = false
  @model.note_reply(@issued[at].item, feature)
}

fn World.compare(self) {
  expect @map.items() == @model.stored and @map.size == @model.stored.size
  expect @map.costs() == @model.costs()
  expect @map.unreadable_items() == @model.stored.filter(item => @model.told[item].is_unreadable)

  (pending, live) = (@map.pending_requests(), @issued.filter(issued => issued.is_live))
  expect pending.map(request => (request.item, request.stage))
    == live.map(issued => (issued.item, issued.request.stage))
  for at, issued in live {
    expect @map.is_pending(pending[at])
    if issued.item == issued.request.item { expect pending[at] == issued.request }
  }

  if @model.readable().all(item => @model.is_settled(item)) {
    expect @map.groups() == @model.groups()
  } else {
    expect @map.groups() fails Unsettled {}
  }

  for item, told in @model.told {
    expect @map.get(item) == told.value
    for stage in 0..=@model.stage_count {
      expect @map.feature(item, stage) == told.answers.get(stage)
    }

    if told.is_unreadable or @model.is_settled(item) {
      expect @map.equals_of(item) == @model.equals(item)
    } else {
      expect @map.equals_of(item) fails Unsettled {}
    }
  }
}

// Answering all that's left always settles the map, and removing every item empties it.
fn World.finish(edit self) {
  loop {
    @next_request()
    at = @issued.find_where(issued => issued.is_live) else break
    @reply(at, 0)
  }

  expect @map.groups() == @model.groups()
  for item in 0..@model.told.size {
    @remove(item)
    @compare()
  }
}

type StageCount = Int where 1 <= it <= 4

test "the map agrees with the model" (stage_count: StageCount, steps: List<Step>) {
  var world = World.new(stage_count)
  for step in steps { world.take_step(step) }
  world.finish()
}

fn mostly_zero(edit rng: random.Rng) -> Feature {
  if rng.below(5) > 0 { 0 } else { 1 }
}

// Only the first half of the items get stamps, and those seldom change.
fn steady_stamp(edit rng: random.Rng, item: Int) -> Stamp? {
  if item >= few_items / 2 { return none }
  match rng.below(12) {
    0 => :second
    1 | 2 => none
    else => :first
  }
}

// Most steps move the work on and most answers tie, so that items get to the last stage.
fn busy_step(edit rng: random.Rng) -> Step {
  item = rng.below(few_items)
  match rng.below(40) {
    0 => :remove(item)
    1 => :mark_changed(item)
    2 => :set_aside(u8(rng.below(4)))
    3..=6 => :insert(item, rng.below(100), steady_stamp(edit rng, item))
    7..=13 => :lookup(item, steady_stamp(edit rng, item))
    14..=20 => :next_request
    21..=24 => :answer(u8(rng.below(20)), 0)
    else => :answer(u8(rng.below(3)), mostly_zero(edit rng))
  }
}

test "the map agrees with the model on long, busy runs" {
  set_time_limit(120s)
  var rng = random.new(u64(each(0..25))), world = World.new(each(1..=4))
  for _ in 0..400 { world.take_step(busy_step(edit rng)) }
  world.finish()
}

fn busy_readings(edit rng: random.Rng) -> List<Reading> {
  List<Reading>.filled_by(rng.below(8), _ => match rng.below(8) {
    0 => :failure
    1 => :unreadable
    else => :feature(mostly_zero(edit rng))
  })
}

// Closures use up the work quickly, so these runs also change more items.
fn busy_step_with_closures(edit rng: random.Rng) -> Step {
  item = rng.below(few_items)
  match rng.below(16) {
    0 => :settle(busy_readings(edit rng))
    1 | 2 => :lookup_with(item, busy_readings(edit rng), steady_stamp(edit rng, item))
    3 | 4 =>
      :insert_with(item, rng.below(100), busy_readings(edit rng), steady_stamp(edit rng, item))
    5 | 6 => :mark_changed(item)
    7 => :remove(item)
    else => busy_step(edit rng)
  }
}

test "the map agrees with the model when closures answer some of the requests" {
  set_time_limit(120s)
  var rng = random.new(u64(each(0..15))), world = World.new(each(1..=4))
  for _ in 0..200 { world.take_step(busy_step_with_closures(edit rng)) }
  world.finish()
}

test "the map agrees with the model when it's often saved and started again" {
  set_time_limit(120s)
  var rng = random.new(u64(each(0..10))), world = World.new(each(1..=4)), has_reused = false
  for _ in 0..300 {
    world.take_step(match rng.below(16) {
      0 => :restart(rng.below(4) > 0)
      1..=4 => :insert(rng.below(few_items), 0, Stamp.first)
      5..=10 => busy_step_with_closures(edit rng)
      else => busy_step(edit rng)
    })

    if world.model.costs().reused > 0 { has_reused = true }
  }

  expect has_reused
  world.finish()
}

test "the map agrees with the model when items are often renamed" {
  set_time_limit(120s)
  var rng = random.new(u64(each(0..10))), world = World.new(each(1..=4)), has_moved_request = false
  for _ in 0..300 {
    world.take_step(match rng.below(32) {
      0 => :restart(rng.below(4) > 0)
      1..=5 => :rename(rng.below(few_items), rng.below(few_items))
      6..=11 => :insert(rng.below(few_items), rng.below(100), Stamp.first)
      12..=16 => busy_step_with_closures(edit rng)
      else => busy_step(edit rng)
    })

    if world.issued.any(issued => issued.is_live and issued.item != issued.request.item) {
      has_moved_request = true
    }
  }

  expect has_moved_request
  world.finish()
}

// Returns keys that branch off one another at any stage, in many ways. Some never do.
fn branching_keys(edit rng: random.Rng, item_count: Size, stage_count: Size) -> List<List<Int>> {
  var keys: List<List<Int>> = [List.filled_by(stage_count, _ => rng.below(1000))]
  while keys.size < item_count {
    var key = copy keys[rng.below(keys.size)]
    if keys.size % 3 != 0 { key[rng.below(stage_count)] = rng.below(1000) }
    keys.push(key)
  }

  keys
}

// Answers one of the requests that are out, and returns false if there's none.
fn World.answer_any(edit self, edit rng: random.Rng, keys: [List<Int>]) -> ignorable Bool {
  live = List.filled_by(@issued.size, at => at).filter(at => @issued[at].is_live)
  at = rng.choice(live) else return false
  request = @issued[at].request
  @reply(at, if rng.below(300) == 0 { none } else { keys[request.item][request.stage] })
  true
}

test "the map agrees with the model on a long ladder, with more items and many features" {
  set_time_limit(120s)
  (item_count, stage_count) = each((20, 7), (12, 20), (7, 70))
  var rng = random.new(u64(each(0..3))), world = World.new(stage_count, item_count)
  keys = branching_keys(edit rng, item_count, stage_count)
  for item in 0..item_count / 2 { world.insert(item, item) }

  var deepest = 0
  for step in 0..4 * item_count * stage_count {
    item = rng.below(item_count)
    if step % (4 * stage_count) == 0 {
      if rng.below(2) == 0 { world.mark_changed(item) } else { world.remove(item) }
    } else if step % stage_count == 0 {
      world.insert(item, step)
    } else {
      if rng.below(2) == 0 { world.lookup(item) } else { world.next_request() }
      if rng.below(4) > 0 { world.answer_any(edit rng, keys) }
    }

    if step % 5 == 0 { world.compare() }
    deepest = max(deepest, world.model.told[item].answers.size)
  }

  expect deepest == stage_count
  world.finish()
}

// A lookup may remember where it had got to, and the other calls move items on behind its back.
test "the map agrees with the model when a few long lookups take turns with other calls" {
  set_time_limit(120s)
  (item_count, stage_count) = (12, 16)
  var rng = random.new(u64(each(0..12))), world = World.new(stage_count, item_count)
  sought_count = each(1, 2, 3)

  // The sought items are the originals, and each of the others has one feature edited.
  keys = List.filled_by(item_count, item => {
    edited = if item < sought_count { -1 } else { rng.below(stage_count) }
    List.filled_by(stage_count, stage => Int(stage == edited))
  })

  for item in sought_count..item_count { world.insert(item, item) }
  for _ in 0..800 {
    item = rng.below(item_count)
    match rng.below(100) {
      0 => world.mark_changed(item)
      1 => if item >= sought_count { world.remove(item) }
      2..=4 => if item >= sought_count { world.insert(item, 0) }
      5..=9 => world.lookup(item)
      10..=14 => world.next_request()
      15..=59 => world.lookup(rng.below(sought_count))
      else => world.answer_any(edit rng, keys)
    }
  }

  world.finish()
}
