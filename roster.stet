// Keeps an entry for each item, and an index of which items tie.
//
// An entry is changed by removing it and adding it back, so only those two calls keep up the index.
import ./prefixes { Prefix }

// What has become of an item's next feature. No two requests have the same ticket.
pub type Status = idle | asked(ticket: Size) | unreadable

// `arrival` puts items in the order that they were inserted.
pub data Stored<Value: Owned> { value: Value, arrival: Size }

pub data Entry<Value: Owned> {
  path: List<Prefix> = [prefixes.empty],  // `path[n]` stands for the item's first n answers.
  status: Status = :idle,
  stored: Stored<Value>? = none,  // This is none until the item is inserted.
}

// Returns the prefix that stands for all of the item's answers.
pub fn Entry.known(self) -> Prefix { @path[@path.size - 1] }

// Returns how many of the item's stages have been requested, which are always its first ones.
pub fn Entry.request_count(self) -> Size {
  @known().length + if @status is :idle { 0 } else { 1 }
}

// Whether other items have to be told apart from this one.
pub fn Entry.is_member(self) -> Bool { @stored is not none and @status is not :unreadable }

// The members whose answers start with one prefix. Of those whose answers also end there, `idle`
// haven't been asked for more, and `asked_count` have.
pub data Class<Item: Key + Copy + Owned> {
  size: Size = 0,
  idle: Set<Item> = Set(),
  asked_count: Size = 0,
}

pub type Roster<Item: Key + Copy + Owned, Value: Owned> {
  pub readonly stage_count: Size,
  pub readonly entries: Map<Item, Entry<Value>>,
  pub readonly classes: Map<Prefix, Class<Item>>,

  // The classes that have a tie, and a member who can be asked for a feature that may break it.
  open: Set<Prefix>,
}

pub fn Roster.new(stage_count: Size) -> Roster<Item, Value> {
  Roster { stage_count, entries: Map(), classes: Map(), open: Set() }
}

pub fn Roster.add(edit self, item: Item, take entry: Entry<Value>) {
  require not @entries.has(item)

  if entry.is_member() {
    edit own = @classes.get_or_insert(entry.known(), Class {})
    if entry.status is :idle { own.idle.add(item) } else { own.asked_count += 1 }

    for prefix in entry.path {
      edit class = @classes.get_or_insert(prefix, Class {})
      class.size += 1
      if class.has_idle_tie() and prefix.length < @stage_count { @open.add(prefix) }
    }
  }

  @entries[item] = entry
}

pub fn Roster.remove(edit self, item: Item) -> Entry<Value>? {
  entry = try @entries.swap_remove(item)
  if entry.is_member() {
    edit own = @classes[entry.known()]
    if entry.status is :idle { own.idle.swap_remove(item) } else { own.asked_count -= 1 }

    for prefix in entry.path {
      edit class = @classes[prefix]
      class.size -= 1
      if not class.has_idle_tie() { @open.swap_remove(prefix) }
      if class.size == 0 { @classes.swap_remove(prefix) }
    }
  }

  entry
}

fn Class.has_idle_tie(self) -> Bool { @size >= 2 and not @idle.is_empty() }

// Whether some member's answers go no further than this class's prefix.
pub fn Class.has_stragglers(self) -> Bool { @asked_count > 0 or not @idle.is_empty() }

// Returns a member that ties with another, and hasn't been asked for its next feature.
pub fn Roster.next_to_ask(self) -> Item? {
  if @open.is_empty() { return none }
  @classes[@open.key_at(@open.size - 1)].idle.key_at(0)
}

// Whether every two members have either been told apart or found equal.
pub fn Roster.is_settled(self) -> Bool {
  @classes.all((prefix, class) => {
    prefix.length == @stage_count or class.size < 2 or not class.has_stragglers()
  })
}

// Whether some member other than `entry` has this prefix, which is one of that entry's own.
fn Roster.has_rival(self, entry: Entry<Value>, prefix: Prefix) -> Bool {
  @classes.get(prefix) is some(class) and class.size > if entry.is_member() { 1 } else { 0 }
}

// Whether an entry has a stage left, and ties with a member on all those before it.
pub fn Roster.needs_feature(self, entry: Entry<Value>) -> Bool {
  entry.known().length < @stage_count and @has_rival(entry, entry.known())
}

// Returns an item to ask, so as to compare `item` with the members. Its own feature comes first,
// and then those of the members that are closest to matching it.
pub fn Roster.next_to_ask_for(self, item: Item) -> Item? {
  entry = @entries[item]
  if entry.status is :idle and @needs_feature(entry) { return item }

  for prefix in reverse entry.path {
    if prefix.length < @stage_count and @other_idle(item, prefix) is some(other) { return other }
  }

  none
}

// Whether every other member has either been told apart from this entry or found equal to it.
pub fn Roster.is_settled_for(self, entry: Entry<Value>) -> Bool {
  not @needs_feature(entry) and entry.path[..entry.known().length].all(prefix => {
    not (@classes.get(prefix) is some(class) and class.has_stragglers())
  })
}

// Returns another member that's known to agree with `item` at every stage.
pub fn Roster.find_equal(self, item: Item) -> Item? {
  known = @entries[item].known()
  if known.length == @stage_count { @other_idle(item, known) } else { none }
}

// Returns the members that are known to agree with `entry` at every stage.
pub fn Roster.equal_members(self, entry: Entry<Value>) -> List<Item> {
  known = entry.known()
  if known.length == @stage_count and @classes.get(known) is some(class) {
    class.idle.keys()
  } else {
    []
  }
}

fn Roster.other_idle(self, item: Item, prefix: Prefix) -> Item? {
  class = try @classes.get(prefix)
  for other in class.idle {
    if other != item { return other }
  }

  none
}
