# Notes

## Open questions
- **Is a file whose permissions, owner or hard links changed still "untouched"?** Here it isn't, and
  the demo reads it again. A new file can get the inode number, size and modification time of the
  one that it replaces, and the change time that tells them apart also moves for those. Leaving it
  out of the stamp would save those reads, and break rule 14.

## Rules that must always hold
1. Two items are called equal only after every stage agrees.
2. I'm asked for a feature only if its item ties with another on all earlier stages.
3. A map never asks me for the same feature twice, or for one that it took from a record, unless I
   marked the item changed, gave it another stamp or removed it.
4. An answer about an item as it was before a change is never used.
5. An unreadable item is set aside, and the others are sorted out without it.
6. Once I've answered every request, no two equal, readable items are left apart.
7. The cost that's reported as avoided is only for work that I was never asked to do.
8. A map never accepts a request from a map with another id.
9. A saved answer is used only for the same item with the same stamp.
10. If stamps change whenever items do, and every item is readable, starting from a record never
    changes the groups that I end up with. The exception is that a saved item that hasn't come can be
    renamed over a stored one, which a new map would refuse.
11. A record is taken whole or refused whole, and no bytes cause a panic.
12. A rename never changes which items are equal, apart from removing the one that it replaces.
13. A renamed item has its own answers, and none of the replaced item's.
14. Whatever is moved or swapped during a search or between two, the demo never uses or saves one
    file's contents as another's, within the limit that README.md gives.
15. Listing the pending requests takes no longer in a large map than in a small one.

## Other rules
- Inserting an item again replaces its value and nothing else. It isn't a change, unless it
  comes with a stamp other than the one that it has, even its first.
- Giving no stamp leaves an item's stamp alone. `mark_changed` and `remove` drop it.
- Removing an item counts as a change, so it's asked afresh if it comes back.
- A renamed item is the same item, whether it's stored, only looked up, or saved and yet to come. It
  keeps all that it had, and its old name is free. Whatever had the new name is removed.
- Renaming a name that's none of those three changes nothing, and says so. Renaming an item to its
  own name succeeds, and changes nothing.
- A request that's out follows its item through a rename, and `pending_requests` lists it under the
  new name. Its answer goes to that item. One for the replaced item is withdrawn.
- Equal items each keep their own value. A group has at least two items.
- Lists of items are in the order of insertion, and groups in the order of their first items.
- A lookup never finds the item itself. It stops at the first equal item that it knows of, which
  needn't be the oldest.
- An item that was only looked up is remembered, and is compared with stored items and no others.
- Even a first stage isn't requested until there's a second item. Requests come in no promised
  order.
- An item that's set aside keeps its value, counts in `size`, and is equal to nothing.
- If a closure fails, its item is set aside, and the failure goes to the caller.
- A request counts as spent once it's made. An item's other stages count as avoided only while it's
  told apart from the rest, and as unresolved if it's unreadable or may still tie.
- Stages are asked for in the order given, even if their costs don't rise.
- Costs cover the items that the map knows now, each since its last change. An answer that came
  from a record counts as reused, and in no other total.
- The package uses no randomness, so only the caller's ids tell maps apart.
- A record has the stamp and answers of each stamped item, and nothing else about it.
- A saved item takes no part until it's first inserted or looked up. Its answers are dropped for
  good if it comes with another stamp or none, or is marked changed or removed before it comes.
- Saving carries forward the saved items that never came, unless the caller leaves them out.
- A record with several faults is refused as damaged first, then for its label, then for its stages.
- `save` panics if an item or a feature doesn't read back from its bytes as it was, since such a
  record could break rules 1 and 9.
- In the demo, a file whose stamp hasn't changed keeps its saved answers, even if it can no longer be
  read. A new owner, permissions, hard link or device number counts as a change, like an edit.
- The demo skips a file that changes while the folder is being listed, even if it needn't read it.
- The demo exits with 2, and leaves the record untouched, if it's refused or can't be read. If the
  new record can't be saved, it still prints its results, and exits with 1.
- The demo writes nothing but its record.
