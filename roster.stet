// Keeps an entry for each item, an index of which items tie, the set of items that have a request
// out, and the search of each lookup that's unfinished. The lookups are in steps.stet.
//
// A *member* is a stored item that hasn't been set aside. An item's *path* has a prefix for each
// number of its answers, and a prefix's *class* is the members that have it on their paths. Those
// whose answers go no further are the class's *stragglers*. Until they're asked for more, and
// answer, they can't be told from the rest of the class.
//
// `note_request` and `note_answer` run once for each feature, so they touch just the end of an
// entry's path. Any other change removes the entry and adds it back, which walks all of it.
//
// A function with a `proved require` is `internal`. If it were `pub`, every program that imports
// the package would have to prove that, and all the claims that it rests on.
part steps

import ./prefixes { Prefix }
import ./searches { Journal, Search }

// What has become of an item's next feature. No two requests have the same ticket.
pub type Status = idle | asked(ticket: Size) | unreadable

// `arrival` puts items in the order that they were inserted.
pub data Stored<Value: Owned> { value: Value, arrival: Size }

pub data Entry<Value: Owned> {
  path: List<Prefix> = [prefixes.empty],  // `path[n]` stands for the item's first n answers.
  status: Status = :idle,
  stored: Stored<Value>? = none,  // This is none until the item is inserted.
  stamp: Text? = none,
  reused_count: Size = 0,  // This many of the first answers came from a record.
}

// Returns the prefix that stands for all of the item's answers.
pub fn Entry.known(self) -> Prefix { @path[@path.size - 1] }

// Returns how many of the item's stages have been requested, which are always its first ones. That
// includes those that an earlier map requested, if their answers were reused.
pub fn Entry.request_count(self) -> Size {
  @known().length + if @status is :idle { 0 } else { 1 }
}

// Whether other items have to be told apart from this one.
pub fn Entry.is_member(self) -> Bool { @stored is not none and @status is not :unreadable }

// The members whose answers start with one prefix. Of those whose answers also end there, `idle`
// haven't been asked for more, and `asked_count` have.
pub data Class<Item: Key + Copy + Owned> {
  size: Size = 0,
  idle: Set<Item> = Set(),
  asked_count: Size = 0,
}

pub type Roster<Item: Key + Copy + Owned, Value: Owned> {
  pub readonly stage_count: Size,
  pub readonly entries: Map<Item, Entry<Value>>,
  pub readonly classes: Map<Prefix, Class<Item>>,
  pub readonly asked: Set<Item>,  // The items that have a request out, stored or not.

  // The classes that have a stage left, and a member to ask for it.
  open: Set<Prefix>,

  // How far each unfinished lookup has got, and what it may have missed since.
  pub readonly searches: Map<Item, Search>,
  journal: Journal,
}
  claim every _, entry in @entries { entry.fits(@stage_count) }

  // The index agrees with the entries.
  claim every prefix: Prefix {
    class_size(@classes, prefix) == member_count(@entries, prefix)
  }
  claim every prefix: Prefix {
    class_asked_count(@classes, prefix) == asked_count(@entries, prefix)
  }
  claim every prefix: Prefix {
    every item: Item {
      is_listed(@classes, prefix, item)
        == (@entries.get(item) is some(entry) and entry.is_idle_at(prefix))
    }
  }
  claim @lists_the_asked()
  claim every prefix in @open {
    prefix.length < @stage_count and class_size(@classes, prefix) >= 2
  }
  claim every prefix: Prefix {
    if prefix.length < @stage_count and has_member_to_ask(@classes, prefix) { @open.has(prefix) }
  }

  // No search can miss a member that it's looking for.
  claim @has_sound_searches()

pub fn Roster.new(stage_count: Size) -> Roster<Item, Value> {
  Roster {
    stage_count,
    entries: Map(),
    classes: Map(),
    asked: Set(),
    open: Set(),
    searches: Map(),
    journal: Journal.new(stage_count),
  }
}

internal fn Roster.add(edit self, item: Item, take entry: Entry<Value>) {
  require not @entries.has(item)
  proved require entry.fits(@stage_count)
  claim identical(@entries.get(item), some(old entry))
  claim @unasked_count() == (old self).unasked_count() + (old entry).unasked_count(@stage_count)
  claim @differs_only_at(item, old self)
  claim every prefix: Prefix {
    @holder_count(prefix) == (old self).holder_count(prefix) + Int((old entry).holds(prefix))
  }

  if entry.is_member() {
    edit own = @classes.get_or_insert(entry.known(), Class {})
    if entry.status is :idle { own.idle.add(item) } else { own.asked_count += 1 }

    spec before = @classes
    for at, prefix in entry.path {
      invariant sizes_moved(before, @classes, entry, at, 1)
      invariant every each in @open {
        each.length < @stage_count and class_size(@classes, each) >= 2
      }

      invariant every each: Prefix {
        if each.length < @stage_count and has_member_to_ask(@classes, each) {
          @open.has(each) or (each == entry.known() and at <= each.length)
        }
      }

      edit class = @classes.get_or_insert(prefix, Class {})
      class.size += 1
      if class.has_member_to_ask() and prefix.length < @stage_count { @open.add(prefix) }
    }
  }

  if entry.status is :asked(_) { @asked.add(item) }
  @journal.note(entry.known())
  @entries[item] = entry
}

pub fn Roster.remove(edit self, item: Item) -> Entry<Value>? {
  claim identical(result, (old @entries).get(item)) and not @entries.has(item)
  claim @unasked_count()
    == (old self).unasked_count()
      - (if result is some(entry) { entry.unasked_count(@stage_count) } else { 0 })
  claim @differs_only_at(item, old self)
  claim every prefix: Prefix {
    @holder_count(prefix)
      == (old self).holder_count(prefix) - Int(result is some(entry) and entry.holds(prefix))
  }

  entry = try @entries.swap_remove(item)
  if entry.status is :asked(_) { @asked.swap_remove(item) }
  @searches.swap_remove(item)
  if entry.is_member() {
    edit own = @classes[entry.known()]
    if entry.status is :idle { own.idle.swap_remove(item) } else { own.asked_count -= 1 }

    prove every prefix: Prefix {
      asked_count(@entries, prefix) <= member_count(@entries, prefix)
    }

    spec before = @classes
    for at, prefix in entry.path {
      invariant sizes_moved(before, @classes, entry, at, -1)
      invariant every each in @open {
        each.length < @stage_count and class_size(@classes, each) >= 2
      }

      invariant every each: Prefix {
        if each.length < @stage_count and has_member_to_ask(@classes, each) { @open.has(each) }
      }

      edit class = @classes[prefix]
      class.size -= 1
      if not class.has_member_to_ask() { @open.swap_remove(prefix) }
      if class.size == 0 { @classes.swap_remove(prefix) }
    }
  }

  entry
}

// Notes that an item has been asked for its next feature.
internal fn Roster.note_request(edit self, item: Item, ticket: Size) {
  proved require @can_ask(item)
  claim identical(
    @entries.get(item),
    some(Entry { ..(old @entries)[item], status: :asked(ticket) }),
  )
  claim @unasked_count() == (old self).unasked_count() - 1
  claim @differs_only_at(item, old self)
  claim every prefix: Prefix { @holder_count(prefix) == (old self).holder_count(prefix) }

  edit entry = @entries[item]
  entry.status = :asked(ticket)
  @asked.add(item)
  if entry.is_member() {
    edit own = @classes[entry.known()]
    own.idle.swap_remove(item)
    own.asked_count += 1
    if not own.has_member_to_ask() { @open.swap_remove(entry.known()) }
  }
}

// Notes the answer to an item's request. `known` stands for all of its answers, with that one.
internal fn Roster.note_answer(edit self, item: Item, known: Prefix) {
  proved require @entries.get(item) is some(entry)
    and entry.status is :asked(_)
    and known.length == entry.path.size
  claim @entries.get(item) is some(entry)
    and entry.path == (old @entries)[item].path + [known]
    and entry.status is :idle
    and identical(entry.stored, (old @entries)[item].stored)
    and entry.stamp == (old @entries)[item].stamp
    and entry.reused_count == (old @entries)[item].reused_count
  claim @unasked_count() == (old self).unasked_count()
  claim @differs_only_at(item, old self)
  claim every prefix: Prefix {
    @holder_count(prefix) == (old self).holder_count(prefix) + Int(prefix == known)
  }

  edit entry = @entries[item]
  if entry.is_member() {
    @classes[entry.known()].asked_count -= 1
    edit class = @classes.get_or_insert(known, Class {})
    class.size += 1
    class.idle.add(item)
    if class.has_member_to_ask() and known.length < @stage_count { @open.add(known) }
  }

  entry.path.push(known)
  entry.status = :idle
  @asked.swap_remove(item)
  @journal.note(known)
}

// Whether the class has a tie, and a straggler who hasn't been asked for a feature to break it.
fn Class.has_member_to_ask(self) -> Bool { @size >= 2 and not @idle.is_empty() }

// Whether some member's answers go no further than this class's prefix.
pub fn Class.has_stragglers(self) -> Bool { @asked_count > 0 or not @idle.is_empty() }

// Returns a member that ties with another, and hasn't been asked for its next feature.
pub fn Roster.next_to_ask(self) -> Item? {
  claim if result is some(item) {
    @can_ask(item) and @entries[item].is_member() and @item_needs_feature(item)
  }

  claim if result is none {
    every item, entry in @entries {
      not (entry.is_member() and entry.status is :idle and @item_needs_feature(item))
    }
  }

  prove every item, entry in @entries {
    if entry.is_member() and entry.status is :idle and @item_needs_feature(item) {
      @open.has(entry.known())
    }
  } by {
    counts_other_members(self, item, entry.known())
    prove is_listed(@classes, entry.known(), item)
  }

  if @open.is_empty() { return none }
  prefix = @open.key_at(@open.size - 1)
  @classes[prefix].idle.key_at(0)
}

// Whether every two members have either been told apart or found equal.
pub fn Roster.is_settled(self) -> Bool {
  claim result
    == every item, entry in @entries { not (entry.is_member() and @item_needs_feature(item)) }

  prove every item, entry in @entries {
    if entry.is_member() and @item_needs_feature(item) {
      @classes.get(entry.known()) is some(class) and class.size >= 2 and class.has_stragglers()
    }
  } by {
    counts_other_members(self, item, entry.known())
    finds_stragglers(self, entry.known())
  }

  prove every prefix, class in @classes {
    if prefix.length != @stage_count and class.size >= 2 and class.has_stragglers() {
      any item, entry in @entries { entry.is_member() and @item_needs_feature(item) }
    }
  } by {
    finds_stragglers(self, prefix)
    prove every item, entry in @entries {
      if entry.ends_at(prefix) { @item_needs_feature(item) }
    } by {
      counts_other_members(self, item, prefix)
    }
  }

  @classes.all((prefix, class) => {
    prefix.length == @stage_count or class.size < 2 or not class.has_stragglers()
  })
}

// Whether an entry has a stage left, and ties with another member on all those before it.
fn Roster.needs_feature(self, entry: Entry<Value>) -> Bool {
  known = entry.known()
  known.length < @stage_count and @class_size(known) > Int(entry.is_member())
}

// Whether every other member has either been told apart from this entry or found equal to it.
internal fn Roster.is_settled_for(self, entry: Entry<Value>) -> Bool {
  proved require entry.fits(@stage_count) and @nests(entry)
  claim result == not @is_undecided(entry)

  if @needs_feature(entry) { return false }
  var end = @last_branch(entry, entry.known().length)
  while end > 0 {
    decreases end
    invariant @has_no_straggler_in(entry, end, entry.path.size - 1)

    if @has_stragglers(entry.path[end - 1]) { return false }
    end = @last_branch(entry, end - 1)
  }

  true
}

// Returns the first place on an entry's path whose class is no larger than the one at `end`. No
// member leaves the path between the two, so a search for stragglers can skip those stages.
fn Roster.last_branch(self, entry: Entry<Value>, end: Size) -> Size {
  proved require entry.fits(@stage_count) and @nests(entry) and end < entry.path.size
  claim result <= end and @has_no_straggler_in(entry, result, end)

  size = @class_size(entry.path[end])
  first = end.partition_point(at => @class_size(entry.path[at]) > size)
  prove every at in first..end {
    every item, other in @entries { not other.ends_at(entry.path[at]) }
  } by {
    stragglers_shrink_classes(self, entry, item, first, at, end)
  }

  first
}

fn Roster.has_stragglers(self, prefix: Prefix) -> Bool {
  claim result == any _, entry in @entries { entry.ends_at(prefix) }

  @classes.get(prefix) is some(class) and class.has_stragglers()
}

fn Roster.class_size(self, prefix: Prefix) -> Size { @classes.get(prefix)?.size else 0 }

// Returns the members that are known to agree with `entry` at every stage.
internal fn Roster.equal_members(self, entry: Entry<Value>) -> List<Item> {
  proved require entry.fits(@stage_count)
  claim every item: Item {
    result.has(item)
      == (entry.path.size == @stage_count + 1
        and @entries.get(item) is some(other)
        and other.is_in_class(entry.known()))
  }

  prove every item: Item {
    is_listed(@classes, entry.known(), item)
      == (@entries.get(item) is some(other) and other.is_idle_at(entry.known()))
  }

  known = entry.known()
  if known.length == @stage_count and @classes.get(known) is some(class) {
    class.idle.keys()
  } else {
    []
  }
}

// The claims above are written in terms of these definitions.

pub spec fn Entry.fits(self, stage_count: Int) -> Bool {
  1 <= @path.size <= stage_count + (if @status is :idle { 1 } else { 0 })
    and @reused_count < @path.size
    and every length, prefix in @path { prefix.length == length }
}

pub spec fn Entry.unasked_count(self, stage_count: Int) -> Int {
  max(stage_count - @path.size + Int(@status is :idle), 0)
}

pub spec fn Entry.holds(self, prefix: Prefix) -> Bool {
  prefix.length < @path.size and @path[prefix.length] == prefix
}

pub spec fn Entry.is_in_class(self, prefix: Prefix) -> Bool { @is_member() and @holds(prefix) }

pub spec fn Entry.ends_at(self, prefix: Prefix) -> Bool {
  @is_in_class(prefix) and @path.size == prefix.length + 1
}

pub spec fn Entry.is_idle_at(self, prefix: Prefix) -> Bool { @ends_at(prefix) and @status is :idle }

pub spec fn Entry.is_asked_at(self, prefix: Prefix) -> Bool {
  @ends_at(prefix) and @status is not :idle
}

pub spec fn Roster.differs_only_at(self, item: Item, earlier: Roster<Item, Value>) -> Bool {
  @stage_count == earlier.stage_count and every other: Item {
    other == item or identical(@entries.get(other), earlier.entries.get(other))
  }
}

// This and `has_sound_searches` are opaque since few proofs need them, and they slow the rest down.
spec fn Roster.lists_the_asked(self) -> Bool {
  opaque

  every item: Item {
    @asked.has(item) == (@entries.get(item) is some(entry) and entry.status is :asked(_))
  }
}

pub spec fn Roster.can_ask(self, item: Item) -> Bool {
  @entries.get(item) is some(entry) and entry.status is :idle and entry.path.size <= @stage_count
}

pub spec fn Roster.has_other_member(self, item: Item, prefix: Prefix) -> Bool {
  any other, entry in @entries { other != item and entry.is_in_class(prefix) }
}

pub spec fn Roster.has_other_idle(self, item: Item, prefix: Prefix) -> Bool {
  any other, entry in @entries { other != item and entry.is_idle_at(prefix) }
}

// What `needs_feature` should say of an item in the roster, found by looking at each other entry.
pub spec fn Roster.item_needs_feature(self, item: Item) -> Bool {
  @entries.get(item) is some(entry)
    and 1 <= entry.path.size <= @stage_count
    and @has_other_member(item, entry.known())
}

// The same, found by counting the members. This suits an entry that isn't in the roster too.
pub spec fn Roster.entry_needs_feature(self, entry: Entry<Value>) -> Bool {
  1 <= entry.path.size <= @stage_count
    and member_count(@entries, entry.known()) > (if entry.is_member() { 1 } else { 0 })
}

// Whether some member has fewer answers than this entry, and they all match.
pub spec fn Roster.has_straggler_before(self, entry: Entry<Value>) -> Bool {
  any _, other in @entries {
    1 <= other.path.size < entry.path.size and other.ends_at(entry.path[other.path.size - 1])
  }
}

// Whether some other member is neither known to equal this entry nor known to differ from it.
pub spec fn Roster.is_undecided(self, entry: Entry<Value>) -> Bool {
  @entry_needs_feature(entry) or @has_straggler_before(entry)
}

// Whether no member's answers end at one of these places on the entry's path.
spec fn Roster.has_no_straggler_in(self, entry: Entry<Value>, first: Int, end: Int) -> Bool {
  every at, prefix in entry.path {
    if first <= at < end {
      every _, other in @entries { not other.ends_at(prefix) }
    }
  }
}

// Whoever holds one of this entry's prefixes also holds those before it.
pub spec fn Roster.nests(self, entry: Entry<Value>) -> Bool {
  every _, other in @entries { other.nests_in(entry) }
}

pub spec fn Entry.nests_in(self, entry: Entry<Value>) -> Bool {
  every longer in entry.path {
    every shorter in entry.path {
      if shorter.length <= longer.length and @holds(longer) { @holds(shorter) }
    }
  }
}

// How many features haven't been requested. Each request lowers this, so they can't go on forever.
pub spec fn Roster.unasked_count(self) -> Int {
  claim result >= 0

  @entries.entry_list().sum(pair => pair.value.unasked_count(@stage_count))
}

pub spec fn Roster.holder_count(self, prefix: Prefix) -> Int {
  @entries.entry_list().count(pair => pair.value.holds(prefix))
}

spec fn member_count<Item: Key, Value: Owned>(
  entries: Map<Item, Entry<Value>>,
  prefix: Prefix,
) -> Int {
  entries.entry_list().count(pair => pair.value.is_in_class(prefix))
}

spec fn asked_count<Item: Key, Value: Owned>(
  entries: Map<Item, Entry<Value>>,
  prefix: Prefix,
) -> Int {
  entries.entry_list().count(pair => pair.value.is_asked_at(prefix))
}

spec fn class_size<Item: Key + Copy + Owned>(
  classes: Map<Prefix, Class<Item>>,
  prefix: Prefix,
) -> Int {
  if classes.get(prefix) is some(class) { class.size } else { 0 }
}

spec fn class_asked_count<Item: Key + Copy + Owned>(
  classes: Map<Prefix, Class<Item>>,
  prefix: Prefix,
) -> Int {
  if classes.get(prefix) is some(class) { class.asked_count } else { 0 }
}

spec fn has_member_to_ask<Item: Key + Copy + Owned>(
  classes: Map<Prefix, Class<Item>>,
  prefix: Prefix,
) -> Bool {
  classes.get(prefix) is some(class) and class.has_member_to_ask()
}

spec fn is_listed<Item: Key + Copy + Owned>(
  classes: Map<Prefix, Class<Item>>,
  prefix: Prefix,
  item: Item,
) -> Bool {
  classes.get(prefix) is some(class) and class.idle.has(item)
}

// The classes of the entry's first `done` prefixes have changed size by `change`, and that's all.
spec fn sizes_moved<Item: Key + Copy + Owned, Value: Owned>(
  before: Map<Prefix, Class<Item>>,
  after: Map<Prefix, Class<Item>>,
  entry: Entry<Value>,
  done: Int,
  change: Int,
) -> Bool {
  (every prefix: Prefix {
    class_size(after, prefix)
        == class_size(before, prefix)
          + (if prefix.length < done and entry.is_in_class(prefix) { change } else { 0 })
      and class_asked_count(after, prefix) == class_asked_count(before, prefix)
  })
    and every prefix: Prefix {
      every item: Item {
        is_listed(after, prefix, item) == is_listed(before, prefix, item)
      }
    }
}

// A class's size tells whether it has a member besides `item`.
pub proof fn counts_other_members<Item: Key + Copy + Owned, Value: Owned>(
  roster: Roster<Item, Value>,
  item: Item,
  prefix: Prefix,
) {
  spec own = if roster.entries.get(item) is some(entry) and entry.is_in_class(prefix) {
    1
  } else {
    0
  }

  claim (class_size(roster.classes, prefix) > own) == roster.has_other_member(item, prefix)
}

// A class tells whether some member's answers end at its prefix.
proof fn finds_stragglers<Item: Key + Copy + Owned, Value: Owned>(
  roster: Roster<Item, Value>,
  prefix: Prefix,
) {
  claim (roster.classes.get(prefix) is some(class) and class.has_stragglers())
    == any _, entry in roster.entries { entry.ends_at(prefix) }
}

// The size of an idle member's list tells whether there's another.
pub proof fn counts_other_idle<Item: Key + Copy + Owned, Value: Owned>(
  roster: Roster<Item, Value>,
  item: Item,
  prefix: Prefix,
) {
  require roster.entries.get(item) is some(entry) and entry.is_idle_at(prefix)
  claim roster.classes.has(prefix)
  claim (roster.classes[prefix].idle.size >= 2) == roster.has_other_idle(item, prefix)

  spec idle = roster.classes[prefix].idle

  if idle.size >= 2 { prove idle.key_at(0) != idle.key_at(1) }
}

// A member whose answers end partway along a path is in its earlier classes, and not its later
// ones.
proof fn stragglers_shrink_classes<Item: Key + Copy + Owned, Value: Owned>(
  roster: Roster<Item, Value>,
  entry: Entry<Value>,
  item: Item,
  first: Int,
  at: Int,
  end: Int,
) {
  require entry.fits(roster.stage_count) and roster.nests(entry)
  require 0 <= first <= at < end < entry.path.size and roster.entries.has(item)
  claim if roster.entries[item].ends_at(entry.path[at]) {
    class_size(roster.classes, entry.path[first]) > class_size(roster.classes, entry.path[end])
  }

  if roster.entries[item].ends_at(entry.path[at]) {
    prove every _, other in roster.entries {
      if other.is_in_class(entry.path[end]) { other.is_in_class(entry.path[first]) }
    }
  }
}
