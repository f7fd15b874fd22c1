// A map whose keys are revealed in stages of rising cost, such as a file's size, then its opening
// bytes, and then its whole contents.
//
// An Item is the caller's name for a thing, such as a path. Its key is its features, one for each
// stage. The map never works a feature out. It hands the caller a Request, and carries on when the
// answer comes, so the caller can do that work in any way and any order.
//
// The calls that take a closure are in readers.stet, those for records in saving.stet, and the cost
// totals in costs.stet. The terms that the claims use are defined in specs/.

pub module

part readers, saving, costs, specs/states, specs/changes, specs/lemmas

import bytes { Anywhere, Bytes }
import ./prefixes { Prefix, Prefixes }
import ./records
import ./roster { Entry, Roster, Step, Stored }

// Asks the caller for `item`'s feature at `stage`, which counts from 0. Give it back only to the
// map that made it. Another map is only sure to refuse it if their ids differ. If the item is
// renamed, this still has its old name, and is still about that item.
pub type Request<Item: Key + Copy + Owned> {
  pub readonly item: Item,
  pub readonly stage: Size,
  map_id: Int,
  ticket: Size,
}

pub Request is Equal

// What a lookup found out. `equal_to` holds another item, which is stored and agrees at every
// stage.
pub type Verdict<Item: Key + Copy + Owned> = equal_to(Item) | distinct | unreadable

// How far a lookup got. `waiting` means that it needs an answer to a request that's already out.
pub type Progress<Item: Key + Copy + Owned> = needs(Request<Item>) | waiting | done(Verdict<Item>)

// The result depends on features that the map doesn't have yet.
pub data Unsettled {}

Unsettled is Shown {
  fn text(self) -> Text {
    "some items can't be told apart until more requests are answered"
  }
}

pub type CostlyMap<Item: Key + Copy + Owned, Feature: Key + Copy + Owned, Value: Owned> {
  pub readonly size: Size = 0,  // This counts the stored items, including those set aside.
  id: Int,
  stage_costs: List<Cost>,
  prefixes: Prefixes<Feature>,
  roster: Roster<Item, Value>,
  saved: Map<Item, Saved<Feature>> = Map(),  // A record's items, each until it comes.

  // For each request that's out while its item is renamed, its ticket and the item's name now.
  renamed: Map<Size, Item> = Map(),

  next_ticket: Size = 0,
  next_arrival: Size = 0,
}
  claim @roster.stage_count == @stage_costs.size
  claim every _, entry in @roster.entries { @prefixes.is_path(entry.path) }
  claim every _, entry in @roster.entries { @prefixes.is_chain(entry.path) }
  claim every item, saved in @saved {
    saved.answers.size <= @stage_costs.size and not @roster.entries.has(item)
  }

  // A feature is kept for just as long as some item has it as an answer.
  claim every prefix: Prefix {
    prefix.length == 0 or @prefixes.holder_count(prefix) == @roster.holder_count(prefix)
  }

  // No two requests share a ticket, and a new name is kept only while its request is out.
  claim every _, entry in @roster.entries {
    if entry.status is :asked(ticket) { ticket < @next_ticket }
  }
  claim every a, first in @roster.entries {
    every b, second in @roster.entries {
      if first.status is :asked(_) and first.status == second.status { a == b }
    }
  }
  claim every ticket, item in @renamed {
    @roster.entries.get(item) is some(entry) and entry.status == :asked(ticket)
  }

  // These claims make exceptions for an item whose stamp has changed. The calls that can change one
  // each say whose does, and when. They go by an item's name, so `rename` has claims of its own.
  claim every pub method except [
    insert,
    insert_with,
    lookup,
    lookup_with,
    mark_changed,
    remove,
    rename,
  ] { @keeps_stamps_of(old self) }

  // Only a change or a removal makes the map forget a request or an answer.
  claim every pub method except [mark_changed, remove, rename] { @remembers_all_of(old self) }

  // No call asks for a feature unless there's a tie to break.
  claim every pub method except [rename] { @has_only_asked_about_ties(old self) }

  // A request that has been answered or withdrawn is never pending again.
  claim every pub method except [rename] { @revives_no_request_of(old self) }

  // Until then it stays pending, whatever other calls come in between.
  claim every pub method except [answer, set_aside, mark_changed, remove, rename] {
    @keeps_requests_of(old self)
  }

  // An item is set aside only on the caller's word, and stays so until it's changed or removed.
  claim every pub method except [set_aside, settle, lookup_with, insert_with, rename] {
    @sets_aside_no_more_than(old self)
  }
  claim every pub method except [mark_changed, remove, rename] { @keeps_aside_all_of(old self) }

  // No value is lost on the way, even that of an unreadable item.
  claim every pub method except [insert, insert_with, remove, rename] { @keeps_values_of(old self) }
  claim every pub method except [insert, insert_with, remove, rename] { @size == old @size }

  claim every pub method { @id == old @id and @stage_costs == old @stage_costs }

// Returns an empty map whose keys have one stage for each of these costs. Put the cheapest first.
//
// If you have several maps, give each its own `id`, and they'll refuse each other's requests. The
// package can't pick one for you, since it uses no ports, not even Random.
pub fn CostlyMap.new(stage_costs: [Cost], id: Int = 0) -> CostlyMap<Item, Feature, Value> {
  // With no stages, all items would be called equal without a look at any.
  require not stage_costs.is_empty()
  claim result.stage_costs == stage_costs and result.id == id and result.size == 0
  claim every item: Item { result.has_forgotten(item) and not result.knows(item) }

  CostlyMap { id, stage_costs, prefixes: Prefixes.new(), roster: Roster.new(stage_costs.size) }
}

// Stores a value for an item, and returns the value that the same item had. Equal items each keep
// their own value. If the item ties with another, its insertion pauses here, and `next_request`
// says what it needs.
//
// A `stamp` is any text that changes whenever the item does. Take it before you read the item. If
// the item has another, or has none yet, it's marked changed. Giving none leaves its stamp alone.
pub fn CostlyMap.insert(
  edit self,
  item: Item,
  take value: Value,
  stamp: Str? = none,
) -> ignorable Value? {
  claim @has_noted_stamp(item, stamp, old self)
  claim identical(@get(item), some(old value)) and @differs_only_at(item, old self)
  claim @has_requested(none, old self)
  claim identical(result, (old self).get(item)) and @size == old @size + Int(result is none)

  @note_stamp(item, stamp)
  var entry = @roster.remove(item) else Entry<Value> {}
  var previous: Value? = none
  if edit entry.stored is some(stored) {
    previous = replace(edit stored.value, value)
  } else {
    entry.stored = Stored { value, arrival: @next_arrival }
    @next_arrival += 1
    @size += 1
  }

  @roster.add(item, entry)
  previous
}

// Every insertion and lookup begins with this. It's an item's one chance to take its saved answers.
fn CostlyMap.note_stamp(edit self, item: Item, stamp: Str?) {
  claim @has_noted_stamp(item, stamp, old self) and @differs_only_at(item, old self)
  claim if @is_restamped(item, old self) {
    @roster.entries.get(item) is some(entry)
      and entry.status is :idle
      and @answers(item).size == entry.reused_count
  } else {
    identical(@roster, old @roster)
      and identical(@prefixes, old @prefixes)
      and identical(@renamed, old @renamed)
  }

  claim @keeps_values_of(old self) and @has_requested(none, old self)
  claim @keeps_requests_of(old self) and @revives_no_request_of(old self)
  claim @keeps_aside_all_of(old self) and @sets_aside_no_more_than(old self)

  found = @saved.swap_remove(item)
  given = stamp else return
  if @roster.entries.get(item) is some(entry) and entry.stamp == given { return }

  var answers = List<Feature>()
  if take found is some(saved) and saved.stamp == given { answers = take saved.answers }
  stored = @forget(item)
  @add_stamped(item, stored, given, answers)
}

fn CostlyMap.add_stamped(
  edit self,
  item: Item,
  take stored: Stored<Value>?,
  stamp: Str,
  take reused: List<Feature>,
) {
  proved require not @knows(item) and @saved_for(item) is none and reused.size <= @stage_costs.size
  claim @answers(item) == old reused and @differs_only_at(item, old self)
  claim @roster.entries.get(item) is some(entry)
    and entry.status is :idle
    and entry.stamp == stamp
    and entry.reused_count == (old reused).size
    and identical(entry.stored, old stored)

  reused_count = reused.size
  path = @prefixes.path_of(reused)
  @roster.add(item, Entry { path, stored, stamp, reused_count })
}

// Returns the value that was stored for this very item. It needs no features.
pub fn CostlyMap.get(self, item: Item) -> read Value? {
  (try (try @roster.entries.get(item)).stored).value
}

// Returns the stored items, in the order that they were inserted.
pub fn CostlyMap.items(self) -> List<Item> {
  claim every item: Item { result.has(item) == (@get(item) is not none) }

  @stored_where(_ => true)
}

// Forgets an item's answers and its stamp, and withdraws any request for it. If it's stored, it
// keeps its value and is compared afresh, even if it had been set aside.
pub fn CostlyMap.mark_changed(edit self, item: Item) {
  claim @has_forgotten(item) and @differs_only_at(item, old self)
  claim @knows(item) == (@get(item) is not none)

  stored = @forget(item) else return
  @roster.add(item, Entry { stored })
}

// Forgets all about an item, even one that was only looked up, and returns its value.
pub fn CostlyMap.remove(edit self, item: Item) -> ignorable Value? {
  claim @has_forgotten(item) and @differs_only_at(item, old self)
  claim not @knows(item) and @get(item) is none and identical(result, (old self).get(item))
  claim @size == old @size - Int(result is not none)

  stored = try @forget(item)
  @size -= 1
  stored.value
}

// Gives an item another name, and removes whatever had that one. The item keeps all that it had,
// whether it's stored, only looked up, or saved and yet to come. Returns false, and changes
// nothing, if `from` is none of those.
//
// A request that's out for the item stays pending. Answer it for this item, and not for whatever
// has the old name now. If you can't be sure which was read, call `mark_changed(to)`.
pub fn CostlyMap.rename(edit self, from: Item, to: Item) -> ignorable Bool {
  spec has_moved = result and from != to

  claim result == ((old self).knows(from) or (old self).saved_for(from) is not none)
  claim if not has_moved { identical(self, old self) }

  // The item has all that it had and nothing else, its old name is free, and no other is touched.
  claim if has_moved {
    @is_same_item(to, from, old self) and @has_forgotten(from) and not @knows(from)
  }

  claim every other: Item {
    other == from or other == to or @is_same_item(other, other, old self)
  }

  claim @size == old @size - Int(has_moved and (old self).get(to) is not none)
  claim if has_moved { @has_moved_requests(from, to, old self) }

  // Apart from the one that's replaced, the same items are equal, and the same ones differ.
  claim if has_moved {
    every a: Item {
      every b: Item {
        (new_a, new_b) = (name_after(a, from, to), name_after(b, from, to))
        a == to
          or b == to
          or (@is_match(new_a, new_b) == (old self).is_match(a, b)
            and @differ(new_a, new_b) == (old self).differ(a, b))
      }
    }
  }

  if not @roster.entries.has(from) and not @saved.has(from) { return false }
  if from == to { return true }

  _ = @remove(to)
  if @saved.swap_remove(from) is some(saved) { @saved[to] = saved }
  if @roster.remove(from) is some(entry) {
    if entry.status is :asked(ticket) { @renamed[ticket] = to }
    @roster.add(to, entry)
  }

  true
}

fn CostlyMap.forget(edit self, item: Item) -> Stored<Value>? {
  claim not @knows(item) and @saved_for(item) is none and @differs_only_at(item, old self)
  claim identical(
    result,
    if (old @roster).entries.get(item) is some(entry) { entry.stored } else { none },
  )

  @saved.swap_remove(item)
  entry = try @roster.remove(item)
  if entry.status is :asked(ticket) { @renamed.swap_remove(ticket) }

  spec before = @prefixes
  for at in 1..entry.path.size {
    invariant @prefixes.keeps_all_of(before)
    invariant every prefix: Prefix {
      @prefixes.holder_count(prefix)
        == before.holder_count(prefix) - Int(1 <= prefix.length < at and entry.holds(prefix))
    }

    @prefixes.release(entry.path[at])
  }

  entry.stored
}

// Returns a request that some insertion needs, and never returns it again. There's no need to
// answer one before taking the next. After none, an answer may still lead to more requests.
pub fn CostlyMap.next_request(edit self) -> Request<Item>? {
  claim if result is some(request) { (old self).ties_with_stored(request.item, request.stage) }
  claim if result is some(request) {
    @has_just_made(request, old self) and @differs_only_at(request.item, old self)
  }

  claim @has_requested(result, old self)
  claim if result is not none { @roster.unasked_count() < (old @roster).unasked_count() }
  claim (result is none) == (old self).has_asked_all_it_can()
  claim if result is none { identical(self, old self) }

  prove every item, _ in @roster.entries {
    @needs_feature(item) == @roster.item_needs_feature(item)
  } by {
    ties_are_indexed(self, item)
  }

  item = try @roster.next_to_ask()
  @ask(item)
}

// Looks for another stored item that's equal to this one, which needn't be stored itself. Call it
// again after each answer, until it's done. Any other calls may come in between.
//
// The item's answers are remembered even if it isn't stored, so inserting it later asks for none of
// them again. Until then, other items aren't compared with it. The `stamp` is as for `insert`.
pub fn CostlyMap.lookup(edit self, item: Item, stamp: Str? = none) -> Progress<Item> {
  claim @has_noted_stamp(item, stamp, old self) and @has_taken_step(result, item, old self)
  claim every other: Item { @knows(other) == (other == item or (old self).knows(other)) }
  claim if result is :needs(_) and (old self).knows(item) and not @is_restamped(item, old self) {
    @roster.unasked_count() < (old @roster).unasked_count()
  }

  @note_stamp(item, stamp)
  @get_to_know(item)
  prove @has_noted_stamp(item, stamp, old self) and @has_requested(none, old self)
  prove @keeps_requests_of(old self) and @revives_no_request_of(old self)
  prove @keeps_aside_all_of(old self) and @sets_aside_no_more_than(old self)

  progress = @take_step(item)
  prove @has_requested(request_in(progress), old self)
  prove @sets_aside_no_more_than(old self) and @keeps_aside_all_of(old self)
  prove if progress is :needs(request) {
    any other, _ in @roster.entries {
      @explains_request(request.item, other) and not @is_set_aside(other)
    }
  } by {
    prove if progress is :needs(request) {
      request.item == item or @explains_request(request.item, item)
    }
  }

  progress
}

fn CostlyMap.get_to_know(edit self, item: Item) {
  proved require @saved_for(item) is none
  claim @knows(item) and @differs_only_at(item, old self)
  claim if (old self).knows(item) { identical(self, old self) }
  claim @has_only_made_request(none, old self)

  if not @roster.entries.has(item) { @roster.add(item, Entry {}) }
}

// The rest of `lookup`, for an item that has its entry. The roster decides, and this acts on that.
fn CostlyMap.take_step(edit self, item: Item) -> Progress<Item> {
  proved require @knows(item)
  claim @has_taken_step(result, item, old self)
  claim @has_only_made_request(request_in(result), old self)
  claim every each: Item { @knows(each) == (old self).knows(each) }
  claim if result is :needs(_) { @roster.unasked_count() < (old @roster).unasked_count() }

  if @is_set_aside(item) { return :done(:unreadable) }
  proof paths_nest(self, item)
  step = @roster.next_step(item)
  proof steps_are_indexed(self, item, step)

  match take step {
    :equal_to(other) => :done(:equal_to(other))
    :ask(next) => :needs(@ask(next))
    :wait => :waiting
    :distinct => :done(:distinct)
  }
}

fn CostlyMap.ask(edit self, take item: Item) -> Request<Item> {
  proved require @roster.can_ask(item)
  claim result.item == old item and result.stage == (old self).answers(result.item).size
  claim @has_just_made(result, old self) and @differs_only_at(result.item, old self)
  claim @has_requested(result, old self) and @keeps_values_of(old self)
  claim @keeps_stamps_of(old self) and @keeps_requests_of(old self)
  claim every each: Item { @is_set_aside(each) == (old self).is_set_aside(each) }
  claim @roster.unasked_count() == (old @roster).unasked_count() - 1
  claim if (old @roster).has_other_member(result.item, (old @roster).entries[result.item].known()) {
    @ties_with_stored(result.item, result.stage)
  }

  (stage, ticket) = (@roster.entries[item].known().length, @next_ticket)
  @next_ticket += 1
  @roster.note_request(item, ticket)
  Request { item, stage, map_id: @id, ticket }
}

// Whether the map would still accept an answer to this request.
pub fn CostlyMap.is_pending(self, request: Request<Item>) -> Bool {
  request.map_id == @id
    and @roster.entries.get(@item_of(request)) is some(entry)
    and entry.status == :asked(request.ticket)
    and entry.known().length == request.stage
}

// Returns the name that a pending request's item has now.
fn CostlyMap.item_of(self, request: Request<Item>) -> read Item {
  @renamed.get(request.ticket) else request.item
}

// Returns the requests that are out, oldest first, for a caller that has lost track of them. Each
// has the name that its item has now.
pub fn CostlyMap.pending_requests(self) -> List<Request<Item>> {
  claim every request: Request<Item> {
    result.has(request) == (@is_pending(request) and request.item == @item_of(request))
  }

  claim every request: Request<Item> {
    if @is_pending(request) { result.has(Request { ..request, item: @item_of(request) }) }
  }

  var requests = @roster.asked.map(item => {
    entry = @roster.entries[item]
    :asked(ticket) = entry.status else panic("an item that's been asked has a ticket")
    Request { item, stage: entry.known().length, map_id: @id, ticket }
  })

  requests.sort_by_int(request => request.ticket)
  requests
}

// Remembers the feature that was requested. Returns false, and changes nothing, if the request is
// no longer pending.
pub fn CostlyMap.answer(
  edit self,
  request: Request<Item>,
  take feature: Feature,
) -> ignorable Bool {
  spec asked = (old self).item_of(request)

  claim result == (old self).is_pending(request) and @has_closed(request, old self)
  claim if result {
    @answers(asked) == (old self).answers(asked) + [old feature]
      and @answers(asked).size == request.stage + 1
  }

  @close(request, some(feature))
}

// Says that the requested feature can't be read. The item keeps its value, but is left out of all
// comparisons until it's marked changed. Returns false, and changes nothing, if the request is no
// longer pending.
pub fn CostlyMap.set_aside(edit self, request: Request<Item>) -> ignorable Bool {
  claim result == (old self).is_pending(request) and @has_closed(request, old self)
  claim if result { @is_set_aside((old self).item_of(request)) }

  @close(request, none)
}

// Ends a pending request with its feature, or with none if that can't be read. Without `inline`, a
// long lookup takes a few percent longer.
inline fn CostlyMap.close(edit self, request: Request<Item>, take found: Feature?) -> Bool {
  claim @has_closed(request, old self)

  if not @is_pending(request) { return false }
  new_name = @renamed.swap_remove(request.ticket)
  item = new_name else request.item

  if take found is some(feature) {
    known = @prefixes.extend(@roster.entries[item].known(), feature)
    spec longer = @roster.entries[item].path + [known]
    prove every _, entry in @roster.entries { @prefixes.is_path(entry.path) }
    prove every _, entry in @roster.entries { @prefixes.is_chain(entry.path) }
    prove @prefixes.is_path(longer) and @prefixes.is_chain(longer)
    prove every _, entry in @roster.entries {
      @prefixes.features(entry.known()) == (old @prefixes).features(entry.known())
    }

    @roster.note_answer(item, known)
  } else {
    var entry = @roster.remove(item) else panic("a pending request has an entry")
    entry.status = :unreadable
    @roster.add(item, entry)
  }

  true
}

pub fn CostlyMap.is_set_aside(self, item: Item) -> Bool {
  @roster.entries.get(item) is some(entry) and entry.status is :unreadable
}

// Returns the stored items that have been set aside, in the order that they were inserted.
pub fn CostlyMap.unreadable_items(self) -> List<Item> {
  claim every item: Item {
    result.has(item) == (@get(item) is not none and @is_set_aside(item))
  }

  @stored_where(entry => entry.status is :unreadable)
}

// Returns the answer that's remembered for one of an item's stages.
pub fn CostlyMap.feature(self, item: Item, stage: Size) -> read Feature? {
  claim result == @answers(item).get(stage)

  entry = try @roster.entries.get(item)
  @prefixes.last_feature(try entry.path.get(stage + 1))
}

// Returns each group of two or more stored items that agree at every stage. A group's items are in
// the order that they were inserted, and the groups are in the order of their first items.
pub fn CostlyMap.groups(self) -> List<List<Item>> fails Unsettled {
  claim if succeeds {
    every group in result { @is_group(group) }
  }

  claim if succeeds {
    every item, _ in @roster.entries {
      result.count(group => group.has(item)) == Int(@is_member(item) and @has_match(item))
    }
  }

  claim fails == not @is_settled()

  proof whole_settling_is_indexed(self)
  if not @roster.is_settled() { fail Unsettled {} }

  var groups = List<List<Item>>()
  for prefix, class in @roster.classes {
    invariant every group in groups { @is_group(group) }
    invariant every item, entry in @roster.entries {
      groups.count(group => group.has(item))
        == Int(@is_in_group(item) and not _rest.has(entry.known()))
    }

    if prefix.length == @roster.stage_count and class.idle.size >= 2 {
      groups.push(@group_at(prefix))
    }
  }

  prove every item, _ in @roster.entries {
    @is_in_group(item) == (@is_member(item) and @has_match(item))
  } by {
    groups_are_indexed(self, item)
  }

  groups.sort_by_int(group => @arrival(group[0]))
  groups
}

fn CostlyMap.group_at(self, key: Prefix) -> List<Item> {
  proved require key.length == @stage_costs.size
  claim if @roster.classes[key].idle.size >= 2 { @is_group(result) }
  claim every item, entry in @roster.entries {
    result.has(item) == (entry.is_member() and entry.known() == key)
  }

  items = @roster.classes[key].idle.keys()
  prove every item in items {
    @is_member(item)
      and @answers(item) == @prefixes.features(key)
      and @answers(item).size == key.length
  }

  prove every item in items { items.count_of(item) == 1 }
  prove every item, entry in @roster.entries { items.has(item) == entry.is_idle_at(key) }
  prove every item, entry in @roster.entries {
    items.has(item) == (entry.is_member() and entry.known() == key)
  }

  prove every item in items {
    every other, _ in @roster.entries {
      if @is_match(item, other) { items.has(other) }
    }
  } by {
    needs_are_indexed(self, item, other)
  }

  @by_arrival(items)
}

// Returns all the other stored items that agree with this one at every stage, in the order that
// they were inserted. It fails if there may be more, so first finish the insertions, and then a
// lookup of the item if it isn't stored.
pub fn CostlyMap.equals_of(self, item: Item) -> List<Item> fails Unsettled {
  claim fails == not (@is_set_aside(item) or @is_settled_for(item))
  claim if succeeds {
    every other: Item { result.has(other) == @is_match(item, other) }
  }

  if @is_set_aside(item) { return [] }
  unknown = Entry<Value> {}
  entry = @roster.entries.get(item) else unknown
  proof settling_is_indexed(self, item)
  proof agreement_is_indexed(self, item)
  proof paths_nest(self, item)
  if not @roster.is_settled_for(entry) { fail Unsettled {} }
  @by_arrival(@roster.equal_members(entry).filter(other => other != item))
}

fn CostlyMap.stored_where(self, is_wanted: fn(Entry<Value>) -> Bool) -> List<Item> {
  @by_arrival(@roster.entries.filter_map((item, entry) => {
    if entry.stored is not none and is_wanted(entry) { some(item) } else { none }
  }))
}

fn CostlyMap.by_arrival(self, take items: List<Item>) -> List<Item> {
  claim is_permutation(result, old items)

  items.sort_by_int(item => @arrival(item))
  items
}

fn CostlyMap.arrival(self, item: Item) -> Size {
  @roster.entries[item].stored?.arrival else panic("only stored items are put in order")
}
