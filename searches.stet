// Lets each step of a lookup carry on from where the last one stopped.
//
// A lookup searches its item's path, from the end, for members whose answers stop there. With many
// near-copies, starting again at each step would take far longer than the step's request. But any
// calls may come between two steps, and bring a member to a place that has been searched. So the
// roster notes each such move in a journal, which a search reads before it carries on.
import ./prefixes { Prefix }

// The prefixes at which items have lately come to stop, oldest first.
pub type Journal { capacity: Size, recent: Deque<Prefix> = Deque(), dropped_count: Size = 0 }

// A search makes at most one binary search for each place on its path, and starts again rather than
// read more prefixes than that. So there's no use in keeping more than about one for each stage.
pub fn Journal.new(stage_count: Size) -> Journal { Journal { capacity: stage_count } }

// Returns how many prefixes have ever been noted.
pub fn Journal.count(self) -> Int { @dropped_count + @recent.size }

pub fn Journal.note(edit self, prefix: Prefix) {
  claim @count() == (old self).count() + 1
  claim every seen_count: Int {
    every each: Prefix {
      if (old self).may_have(each, seen_count) or (each == prefix and seen_count < @count()) {
        @may_have(each, seen_count)
      }
    }
  }

  @recent.push_back(prefix)
  if @recent.size > @capacity {
    @recent.pop_front()
    @dropped_count += 1
  }
}

// A place is a position on the item's path.
pub type Search {
  // The places before `end` haven't been searched. Those in `revisits` have, but an item has come
  // to each of them since.
  pub readonly end: Size,
  pub readonly revisits: Heap<Size> = Heap(),

  pub readonly seen_count: Int,  // It has read this much of the journal.
  branch_count: Size = 0,        // It took this many binary searches to get to `end`.

  // The last place that it passed with stragglers, whose answers the lookup may have to wait for.
  pub readonly awaited: Size? = none,
}

pub fn Search.new(path: [Prefix], journal: Journal) -> Search {
  claim result.seen_count == journal.count() and every at in 0..path.size { result.covers(at) }

  Search { end: path.size, seen_count: journal.count() }
}

// Reads what's new in the journal, or starts again if that's less work or some of it is gone.
pub fn Search.catch_up(edit self, path: [Prefix], journal: Journal) {
  claim @seen_count == journal.count()
  claim every at, prefix in path {
    if prefix.length == at
        and ((old self).covers(at) or journal.may_have(prefix, old @seen_count)) {
      @covers(at)
    }
  }

  if journal.count() - @seen_count > min(@branch_count, journal.recent.size) {
    self = Search.new(path, journal)
    return
  }

  for at in @seen_count - journal.dropped_count..journal.recent.size {
    prefix = journal.recent[at]
    if prefix.length >= @end and path.get(prefix.length) == prefix {
      @revisits.push(prefix.length, is_later)
    }
  }

  @seen_count = journal.count()
}

// Returns the last place that's still to be searched.
pub fn Search.place(self) -> Size? {
  if @revisits.peek() is some(at) { at } else { Size.of(@end - 1) }
}

// Moves on from that place. `last_branch` returns the end of what's left to search before it.
pub fn Search.pass(edit self, has_stragglers: Bool, last_branch: fn(Size) -> Size) {
  if has_stragglers { @awaited = @place() }
  if @revisits.pop(is_later) is none {
    @end = last_branch(@end - 1)
    @branch_count += 1
  }
}

fn is_later(a: Size, b: Size) -> Bool { a > b }

// The claims above are written in terms of these definitions.

// Whether the prefix was noted after the first `seen_count`, or some of those have been dropped.
pub spec fn Journal.may_have(self, prefix: Prefix, seen_count: Int) -> Bool {
  seen_count < @dropped_count
    or any at, each in @recent.items() { each == prefix and seen_count <= @dropped_count + at }
}

// Whether the search has yet to come to this place.
pub spec fn Search.covers(self, at: Int) -> Bool {
  at < @end or any each in @revisits.items() { each == at }
}
