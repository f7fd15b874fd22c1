# Notes

## Open questions
- **May the package use Random, to tell maps apart by itself?** Here it doesn't, since every program
  that imports it would have to grant that. But without a port, two maps that got the same calls are
  the same value. So a map refuses another's request only if the caller gave them different ids.
  Without them, a late answer to a map that was replaced can put unequal items in one group. The
  other way out is to make `id` required, which breaks every existing call of `new`.
- **Does a closure's failure make its item unreadable?** Here it does, even if it was a timeout or a
  cancel. A caller that catches it and settles again gets groups without that item, and has to look
  in `unreadable_items`. The alternative is to leave the request pending, so that `groups` fails
  until the caller answers it or sets it aside.
- **Should the map remember items that were only looked up?** Here it does, so that nothing is
  requested twice. But no call lists or clears them, and a million took about 220 MB.
- **Does removing an item count as marking it changed?** SPEC.md has no removal. Here it does: a
  removed item's answers are forgotten, and are asked for again if it comes back. Keeping them
  would let a new file at an old path be called a copy of something that it isn't.
- **Over what time is the cost avoided counted?** Here it's for the items that the map knows now,
  each since its last change. It isn't a total over the map's life, so `spent` falls when an item
  is changed or removed.

## Rules that must always hold
1. Two items are called equal only after every stage agrees.
2. I'm asked for a feature only if its item ties with another on all earlier stages.
3. I'm never asked for the same feature twice, unless I marked the item changed or removed it.
4. An answer about an item as it was before a change is never used.
5. An unreadable item is set aside, and the others are sorted out without it.
6. Once I've answered every request, no two equal, readable items are left apart.
7. The cost that's reported as avoided is only for work that I was never asked to do.
8. A map never accepts a request from a map with another id.

## Other rules
- Inserting an item again replaces its value and nothing else. It isn't a change.
- Equal items each keep their own value. A group has at least two items.
- Lists of items are in the order of insertion, and groups in the order of their first items.
- A lookup never finds the item itself. It stops at the first equal item that it knows of, which
  needn't be the oldest.
- An item that was only looked up is compared with stored items, and with no others.
- Even a first stage isn't requested until there's a second item. Requests come in no promised
  order.
- An item that's set aside keeps its value, counts in `size`, and is equal to nothing.
- If a closure fails, its item is set aside, and the failure goes to the caller.
- A request counts as spent once it's made. An item's other stages count as avoided only while it's
  told apart from the rest, and as unresolved if it's unreadable or may still tie.
- Stages are asked for in the order given, even if their costs don't rise.
