# Notes

## Open questions
- **Does removing an item count as marking it changed?** SPEC.md has no removal. Here it does: a
  removed item's answers are forgotten, and are asked for again if it comes back. Keeping them
  would let a new file at an old path be called a copy of something that it isn't.
- **Over what time is the cost avoided counted?** Here it's for the items that the map knows now,
  each since its last change. It isn't a total over the map's life.

## Rules that must always hold
1. Two items are called equal only after every stage agrees.
2. I'm asked for a feature only if its item ties with another on all earlier stages.
3. I'm never asked for the same feature twice, unless I marked the item changed or removed it.
4. An answer about an item as it was before a change is never used.
5. An unreadable item is set aside, and the others are sorted out without it.
6. Once I've answered every request, no two equal, readable items are left apart.
7. The cost that's reported as avoided is only for work that I was never asked to do.
