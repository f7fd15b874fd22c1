// Decides each step of a lookup. All of those decisions are in `next_step`, and a Search only keeps
// its place between two calls.
part of roster

// What a lookup should do next. To `wait` is to need the answer to a request that's out.
pub type Step<Item: Key + Copy + Owned> = equal_to(Item) | ask(Item) | wait | distinct

// Compares a readable item with the other members.
internal fn Roster.next_step(edit self, item: Item) -> Step<Item> {
  proved require @entries.get(item) is some(entry) and @nests(entry)
  claim @differs_only_in_searches(old self) and @is_next_step(result, item)

  if @find_equal(item) is some(other) {
    @searches.swap_remove(item)
    return :equal_to(other)
  }

  // The item's own feature comes first, and then those of the members that tie with it furthest.
  entry = @entries[item]
  proof counts_other_members(self, item, entry.known())
  if entry.status is :idle and @needs_feature(entry) { return :ask(item) }

  var search = @searches.swap_remove(item) else Search.new(entry.path, @journal)
  search.catch_up(entry.path, @journal)
  if @find_idle(item, edit search) is some(other) {
    @searches[item] = search
    return :ask(other)
  }

  // Nobody is left to ask. A caller may take many steps while it waits, so the search is kept for
  // as long as it shows at a glance that a request is still out.
  if @needs_feature(entry) or @still_awaits(entry, search) {
    @searches[item] = search
    return :wait
  }

  // Now it takes a walk along the whole path to tell. The search is dropped even if the lookup has
  // to wait, so that the next step's new one notes a request that's out, and saves later walks.
  if @is_settled_for(entry) { :distinct } else { :wait }
}

// Returns another member that's known to agree with `item` at every stage.
fn Roster.find_equal(self, item: Item) -> Item? {
  claim if result is some(other) { @is_next_step(:equal_to(other), item) }
  claim if result is none { not @has_equal(item) }

  known = @entries[item].known()
  if known.length == @stage_count { @other_idle(item, known) } else { none }
}

// Carries a search on, and stops it at the first place that has another idle member.
fn Roster.find_idle(self, item: Item, edit search: Search) -> Item? {
  proved require @entries.get(item) is some(entry) and @nests(entry) and @can_find_all(item, search)
  claim @can_find_all(item, search) and search.seen_count == (old search).seen_count
  claim if result is some(other) { @is_sought(item, other) }
  claim if result is none {
    every other, _ in @entries { not @is_sought(item, other) }
  }

  entry = @entries[item]
  while search.place() is some(at) {
    decreases (search.end, search.revisits.size)
    invariant @can_find_all(item, search) and search.seen_count == (old search).seen_count

    prefix = entry.path[at]
    if prefix.length < @stage_count and @other_idle(item, prefix) is some(other) { return other }
    search.pass(@has_stragglers(prefix), place => @last_branch(entry, place))
  }

  none
}

fn Roster.other_idle(self, item: Item, prefix: Prefix) -> Item? {
  claim (result is not none) == @has_other_idle(item, prefix)
  claim if result is some(other) { other != item and is_listed(@classes, prefix, other) }

  prove every other, entry in @entries {
    entry.is_idle_at(prefix) == is_listed(@classes, prefix, other)
  }

  class = try @classes.get(prefix)
  for other in class.idle {
    if other != item { return other }
  }

  none
}

// Whether the last stragglers that the search passed are still there, and short of the entry's end.
fn Roster.still_awaits(self, entry: Entry<Value>, search: Search) -> Bool {
  search.awaited is some(at) and at < entry.known().length and @has_stragglers(entry.path[at])
}

// The claims above are written in terms of these definitions.

// Whether a lookup of this item may take this step.
pub spec fn Roster.is_next_step(self, step: Step<Item>, item: Item) -> Bool {
  @entries.get(item) is some(entry) and match step {
    :equal_to(other) => other != item
      and @entries.get(other) is some(theirs)
      and theirs.path.size == @stage_count + 1
      and theirs.is_idle_at(entry.known())
    :ask(next) => not @has_equal(item)
      and if next == item {
        @can_ask(item) and @has_other_member(item, entry.known())
      } else {
        @is_sought(item, next)
      }
    :wait => not @has_equal(item) and @has_nobody_to_ask_for(item) and @is_undecided(entry)
    :distinct => not @has_equal(item) and @has_nobody_to_ask_for(item) and not @is_undecided(entry)
  }
}

// Whether an item has an answer for every stage, and another member has the same.
pub spec fn Roster.has_equal(self, item: Item) -> Bool {
  @entries.get(item) is some(entry)
    and entry.path.size > @stage_count
    and @has_other_member(item, entry.known())
}

// Each feature that a lookup of this item needs has been asked for.
pub spec fn Roster.has_nobody_to_ask_for(self, item: Item) -> Bool {
  @entries.get(item) is some(entry)
    and not (entry.status is :idle and @item_needs_feature(item))
    and every prefix in entry.path {
      prefix.length == @stage_count or not @has_other_idle(item, prefix)
    }
}

pub spec fn Roster.differs_only_in_searches(self, earlier: Roster<Item, Value>) -> Bool {
  identical(@entries, earlier.entries) and @stage_count == earlier.stage_count
}

// Whether a lookup of `item` needs the next feature of `other`, which hasn't been asked for it.
spec fn Roster.is_sought(self, item: Item, other: Item) -> Bool {
  other != item
    and @entries.get(item) is some(entry)
    and @entries.get(other) is some(theirs)
    and theirs.is_member()
    and theirs.status is :idle
    and 1 <= theirs.path.size <= @stage_count
    and entry.holds(theirs.known())
}

// Each member that's sought is at a place that the search has yet to come to, or in the part of the
// journal that it has yet to read.
spec fn Roster.has_sound_searches(self) -> Bool {
  opaque

  every item, search in @searches {
    @entries.has(item)
      and search.seen_count <= @journal.count()
      and every other, theirs in @entries {
        if @is_sought(item, other) {
          search.covers(theirs.known().length)
            or @journal.may_have(theirs.known(), search.seen_count)
        }
      }
  }
}

spec fn Roster.can_find_all(self, item: Item, search: Search) -> Bool {
  every other, theirs in @entries {
    if @is_sought(item, other) { search.covers(theirs.known().length) }
  }
}
