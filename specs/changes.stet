// The terms in which claims compare a map with how it was `earlier`, before a call.
part of costlymap

// Stamps, and where they leave an item at the start of a call.

// Whether an item's stamp has changed. If so, it started afresh, and nothing that it had before
// counts.
pub spec fn CostlyMap.is_restamped(
  self,
  item: Item,
  earlier: CostlyMap<Item, Feature, Value>,
) -> Bool {
  @stamp(item) != earlier.stamp(item)
}

pub spec fn CostlyMap.keeps_stamps_of(self, earlier: CostlyMap<Item, Feature, Value>) -> Bool {
  every item: Item { @keeps_stamp_at(item, earlier) }
}

// The item has the stamp that it had, and has neither taken nor lost any saved answers.
pub spec fn CostlyMap.keeps_stamp_at(
  self,
  item: Item,
  earlier: CostlyMap<Item, Feature, Value>,
) -> Bool {
  not @is_restamped(item, earlier)
    and @reused_count(item) == earlier.reused_count(item)
    and identical(@saved_for(item), earlier.saved_for(item))
}

// The item has the stamp that it was given, or else the one that it had. With a new one, it has
// reused just the answers that were saved under that. It can't do so later, and no other item has.
pub spec fn CostlyMap.has_noted_stamp(
  self,
  item: Item,
  stamp: Str?,
  earlier: CostlyMap<Item, Feature, Value>,
) -> Bool {
  (if stamp is some(given) and earlier.stamp(item) != given {
    @stamp(item) == given
      and @reused_count(item) == earlier.saved_answers(item, given).size
      and earlier.saved_answers(item, given).is_prefix_of(@answers(item))
  } else {
    not @is_restamped(item, earlier) and @reused_count(item) == earlier.reused_count(item)
  })
    and @saved_for(item) is none
    and every other: Item { other == item or @keeps_stamp_at(other, earlier) }
}

// How many answers an item had to begin with, once any new stamp had been noted.
pub spec fn CostlyMap.answers_at_start(
  self,
  item: Item,
  earlier: CostlyMap<Item, Feature, Value>,
) -> Int {
  if @is_restamped(item, earlier) { @reused_count(item) } else { earlier.answers(item).size }
}

pub spec fn CostlyMap.requests_at_start(
  self,
  item: Item,
  earlier: CostlyMap<Item, Feature, Value>,
) -> Int {
  if @is_restamped(item, earlier) { @reused_count(item) } else { earlier.request_count(item) }
}

pub spec fn CostlyMap.was_aside_at_start(
  self,
  item: Item,
  earlier: CostlyMap<Item, Feature, Value>,
) -> Bool {
  earlier.is_set_aside(item) and not @is_restamped(item, earlier)
}

// The requests that a call makes or closes.

// The request is for the first of its item's stages that hadn't been requested, and now that has.
pub spec fn CostlyMap.has_just_made(
  self,
  request: Request<Item>,
  earlier: CostlyMap<Item, Feature, Value>,
) -> Bool {
  @is_pending(request)
    and @item_of(request) == request.item
    and earlier.next_ticket <= request.ticket < @next_ticket
    and @requests_at_start(request.item, earlier) == request.stage
    and @request_count(request.item) == request.stage + 1
}

// This is the only request that has been made, if any, and nothing has been answered.
pub spec fn CostlyMap.has_requested(
  self,
  request: Request<Item>?,
  earlier: CostlyMap<Item, Feature, Value>,
) -> Bool {
  every item: Item {
    (@is_restamped(item, earlier) or @answers(item) == earlier.answers(item))
      and @answers(item).size == @answers_at_start(item, earlier)
      and @request_count(item)
        == @requests_at_start(item, earlier) + Int(request is some(made) and made.item == item)
  }
}

// The same, and no value, stamp, mark of unreadability or earlier request has changed.
spec fn CostlyMap.has_only_made_request(
  self,
  request: Request<Item>?,
  earlier: CostlyMap<Item, Feature, Value>,
) -> Bool {
  @has_requested(request, earlier)
    and @keeps_values_of(earlier)
    and @keeps_stamps_of(earlier)
    and @keeps_requests_of(earlier)
    and @revives_no_request_of(earlier)
    and every item: Item { @is_set_aside(item) == earlier.is_set_aside(item) }
}

// Each item that has been asked for more ties with another, on all the stages before its last
// request. One of the two is stored, and the other item hadn't been set aside.
pub spec fn CostlyMap.has_only_asked_about_ties(
  self,
  earlier: CostlyMap<Item, Feature, Value>,
) -> Bool {
  every item: Item {
    if @request_count(item) > @requests_at_start(item, earlier) {
      any other: Item {
        @explains_request(item, other) and not @was_aside_at_start(other, earlier)
      }
    }
  }
}

// A lookup of the item has rightly got this far, and has made no other request.
pub spec fn CostlyMap.has_taken_step(
  self,
  progress: Progress<Item>,
  item: Item,
  earlier: CostlyMap<Item, Feature, Value>,
) -> Bool {
  // Nothing is requested or waited for on behalf of an unreadable item, or once an equal is known.
  may_go_on = not @is_set_aside(item) and not @has_match(item)

  @has_requested(request_in(progress), earlier) and match progress {
    :done(verdict) => @is_right(verdict, item)
    :waiting => may_go_on and @must_wait_for(item)
    :needs(request) =>
      may_go_on and @has_just_made(request, earlier) and @helps_lookup(request, item)
  }
}

pub spec fn request_in<Item: Key + Copy + Owned>(progress: Progress<Item>) -> Request<Item>? {
  if progress is :needs(request) { request } else { none }
}

// The request is no longer pending, and no other has been made or closed. Only its item has
// changed, and nothing has if it wasn't pending, as another map's never is.
pub spec fn CostlyMap.has_closed(
  self,
  request: Request<Item>,
  earlier: CostlyMap<Item, Feature, Value>,
) -> Bool {
  asked = earlier.item_of(request)
  not @is_pending(request)
    and @keeps_requests_besides(request, earlier)
    and @request_count(asked) == earlier.request_count(asked)
    and @roster.unasked_count() == earlier.roster.unasked_count()
    and if earlier.is_pending(request) {
      request.map_id == @id and @differs_only_at(asked, earlier)
    } else {
      identical(self, earlier)
    }
}

// What a call leaves alone.

pub spec fn CostlyMap.sets_aside_no_more_than(
  self,
  earlier: CostlyMap<Item, Feature, Value>,
) -> Bool {
  every item: Item {
    if @is_set_aside(item) { @was_aside_at_start(item, earlier) }
  }
}

pub spec fn CostlyMap.keeps_aside_all_of(self, earlier: CostlyMap<Item, Feature, Value>) -> Bool {
  every item: Item {
    if @was_aside_at_start(item, earlier) { @is_set_aside(item) }
  }
}

pub spec fn CostlyMap.keeps_values_of(self, earlier: CostlyMap<Item, Feature, Value>) -> Bool {
  every item: Item { identical(@get(item), earlier.get(item)) }
}

pub spec fn CostlyMap.remembers_all_of(self, earlier: CostlyMap<Item, Feature, Value>) -> Bool {
  every item: Item {
    @request_count(item) >= @requests_at_start(item, earlier)
      and (@is_restamped(item, earlier) or earlier.answers(item).is_prefix_of(@answers(item)))
  }
}

pub spec fn CostlyMap.revives_no_request_of(
  self,
  earlier: CostlyMap<Item, Feature, Value>,
) -> Bool {
  @next_ticket >= earlier.next_ticket and every request: Request<Item> {
    if request.ticket < earlier.next_ticket and @is_pending(request) {
      earlier.is_pending(request) and @item_of(request) == earlier.item_of(request)
    }
  }
}

// Each request is still pending, unless its item has a new stamp. Then none that was made before
// is.
pub spec fn CostlyMap.keeps_requests_of(self, earlier: CostlyMap<Item, Feature, Value>) -> Bool {
  every request: Request<Item> {
    if @is_restamped(earlier.item_of(request), earlier) {
      not (request.ticket < earlier.next_ticket and @is_pending(request))
    } else {
      @is_pending(request) or not earlier.is_pending(request)
    }
  }
}

pub spec fn CostlyMap.keeps_requests_besides(
  self,
  request: Request<Item>,
  earlier: CostlyMap<Item, Feature, Value>,
) -> Bool {
  every other: Request<Item> {
    if other.ticket != request.ticket and earlier.is_pending(other) { @is_pending(other) }
  }
}

// Every other item has the value, the stamp, the answers and the pending request that it had.
pub spec fn CostlyMap.differs_only_at(
  self,
  item: Item,
  earlier: CostlyMap<Item, Feature, Value>,
) -> Bool {
  @roster.differs_only_at(item, earlier.roster)
    and every other: Item { other == item or @answers(other) == earlier.answers(other) }
    and every other: Item {
      other == item or identical(@saved_for(other), earlier.saved_for(other))
    }
    and every ticket: Size {
      @renamed.get(ticket) == earlier.renamed.get(ticket)
        or (earlier.renamed.get(ticket) == item and not @renamed.has(ticket))
    }
}

// Renaming.

pub spec fn name_after<Item: Key + Copy + Owned>(item: Item, from: Item, to: Item) -> Item {
  if item == from { to } else { item }
}

// What's now called `item` has just what `was` had: its value, place, stamp, answers, costs and
// status, or what a record had for it.
pub spec fn CostlyMap.is_same_item(
  self,
  item: Item,
  was: Item,
  earlier: CostlyMap<Item, Feature, Value>,
) -> Bool {
  identical(@roster.entries.get(item), earlier.roster.entries.get(was))
    and @answers(item) == earlier.answers(was)
    and identical(@saved_for(item), earlier.saved_for(was))
}

// The replaced item's request is withdrawn, and each of the others is still pending for the same
// item. No other is, unless it's the renamed item's own request under another name.
pub spec fn CostlyMap.has_moved_requests(
  self,
  from: Item,
  to: Item,
  earlier: CostlyMap<Item, Feature, Value>,
) -> Bool {
  @next_ticket == earlier.next_ticket and every request: Request<Item> {
    if not earlier.is_pending(request) {
      not @is_pending(request) or earlier.is_pending(Request { ..request, item: from })
    } else if earlier.item_of(request) == to {
      not @is_pending(request)
    } else {
      @is_pending(request) and @item_of(request) == name_after(earlier.item_of(request), from, to)
    }
  }
}
