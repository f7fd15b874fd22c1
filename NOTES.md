# Notes

## Open questions
There are none.

## Rules that must always hold
1. Two items are called equal only after every stage agrees.
2. Once I've answered every request, no two equal, readable items are left apart. An unreadable item
   is set aside, and the others are sorted out without it.
3. I'm asked for a feature only if its item ties with another on all earlier stages.
4. A map never asks me for the same feature twice, or for one that it took from a record, unless I
   marked the item changed, gave it another stamp or removed it.
5. An answer is used only for the item that it was given for, and never after that item has changed.
   So a saved answer needs the same item with the same stamp, and a renamed item has its own answers
   and none of the replaced item's.
6. A rename never changes which items are equal, apart from removing the one that it replaces.
7. If stamps change whenever items do, and every item is readable, starting from a record never
   changes the groups that I end up with. The exception is that a saved item that hasn't come can be
   renamed over a stored one, which a new map would refuse.
8. A record is taken whole or refused whole, and no bytes cause a panic.
9. A map never accepts a request from a map with another id.
10. The cost that's reported as avoided is only for work that I was never asked to do.
11. Listing the pending requests takes no longer in a large map than in a small one.
12. Whatever is moved or swapped during a search or between two, the demo never uses or saves one
    file's contents as another's, within the limit that README.md gives.

## Other rules
- Inserting an item again replaces its value, and keeps its place. With the same stamp or none, it
  isn't a change.
- Equal items each keep their own value. A group has at least two items.
- Lists of items are in the order of insertion, and groups in the order of their first items.
- A lookup never finds the item itself. It stops at the first equal item that it knows of, which
  needn't be the oldest.
- An item that was only looked up is compared with stored items and no others.
- An item's stages are asked for in the order given, even if their costs don't rise, and even the
  first isn't until there's a second item. Different items' requests come in no promised order.
- An item that's set aside counts in `size`, and is equal to nothing.
- Renaming an item to its own name succeeds, and changes nothing.
- The package uses no randomness, so only the caller's ids tell maps apart.
- A record with several faults is refused as damaged first, then for its label, then for its stages.
- In the demo, a file whose stamp hasn't changed keeps its saved answers, even if it can no longer
  be read.
- The demo skips a file that changes while the folder is being listed, even if it needn't read it.
- The demo treats a record that it can't read as one that's refused. If the new record can't be
  saved, it still prints its results, and exits with 1.
