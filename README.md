# costlymap

A map whose keys are revealed in stages of rising cost. It asks for the next stage of a key only
when that's needed to tell two entries apart.

To find duplicate files, you compare their sizes, then their opening bytes, and their whole contents
only as a last resort. This package does that for any items and any ladder of features. It remembers
each answer, groups the items that agree at every stage, and reports the cost avoided. It does no
input or output itself.

## Start here
Add it with `stet add DIR local/costlymap`, where DIR is this folder.

A `CostlyMap<Item, Feature, Value>` stores a Value for each Item. An Item is your cheap name for a
thing, such as a path or an id, and its key is one Feature for each stage. If the stages have
different types, make Feature a variant.

```stet
import local/costlymap { CostlyMap }

// Two words are anagrams if they have the same length, and then the same letters.
fn feature_of(word: Str, stage: Size) -> List<u8> {
  if stage == 0 { "{word.size}".bytes } else { word.bytes.sorted() }
}

fn main() {
  var words = CostlyMap<Text, List<u8>, Int>.new([1, 20])  // This is what each stage costs.
  for page, word in ["stone", "cat", "notes", "giraffe"] { words.insert(word, page) }

  // The insertions have paused, and the map now asks for what they need.
  while words.next_request() is some(request) {
    words.answer(request, feature_of(request.item, request.stage))
  }

  for group in words.groups() { Console.print(group.join(" = ")) }  // stone = notes
  Console.print("avoided {words.costs().avoided}")  // avoided 40

  if words.lookup_with("act", (word, stage) => feature_of(word, stage)) is :equal_to(found) {
    page = words.get(found) else panic("a lookup only finds stored items")
    Console.print("{found} is on page {page}")  // cat is on page 1
  }
}
```

## Keeping answers from one run to the next
Give each item a *stamp*, which is any text that changes whenever the item does, and save the map as
a *record*. A map that starts from that record asks only about what's new or has changed.

```stet
import local/costlymap { CostlyMap }

type Pages = CostlyMap<Text, Text, ()>
data Page { name: Text, revision: Int, text: Text }

// Compares pages by their lengths and then their texts, and returns a record for the next run.
fn run(take map: Pages, pages: [Page]) -> List<u8> {
  for page in pages { map.insert(page.name, (), stamp: "{page.revision}") }
  map.settle((name, stage) => {
    page = try pages.first_where(each => each.name == name)
    if stage == 0 { "{page.text.size}" } else { page.text }
  })

  Console.print("spent {map.costs().spent}, reused {map.costs().reused}")
  map.save("length, text")  // The label names the ladder. Keep these bytes, as with `io.save`.
}

fn main() {
  home = Page { name: "home", revision: 1, text: "hello" }
  help = Page { name: "help", revision: 1, text: "howdy" }
  record = run(Pages.new([1, 20]), [home, help])  // spent 42, reused 0

  edited = Page { name: "help", revision: 2, text: "hello" }
  resumed = Pages.from_record([1, 20], "length, text", record)
  _ = run(resumed, [home, edited])  // spent 21, reused 21
}
```

- **Take the stamp before you read the item.** Otherwise a change between the two leaves old answers
  under the new stamp.
- **A change that keeps the stamp goes unseen,** and the item's old answers are used.
- A stamp other than the one that an item has, even its first, marks it changed. Giving none leaves
  its stamp alone, and `mark_changed` and `remove` drop it.
- A record has the stamp and answers of each stamped item, stored or only looked up. It has no
  values, pending requests or marks of unreadability.
- A saved item takes no part until it's first inserted or looked up. Its answers are dropped for
  good if it then has another stamp or none, or if it's marked changed or removed before that.
- Change the label whenever a stage's meaning changes, or the type of your items or features.
- Only `save` and `from_record` need those types to be written as bytes. Numbers and texts can be,
  and your own need a line such as `Feature is Bytes`. They can't contain themselves, and `save`
  panics if a value doesn't read back as it was.
- The record's checksum catches damage, but not forgery. Whoever can write it decides the answers.

## The demo
demo/main.stet finds the duplicate files in a folder, and carries on past those it can't read. Build
it with `stet build demo/main.stet -o tmp/demo`, and run `tmp/demo FOLDER [RECORD]`.

```
$ tmp/demo photos photos.record
heron = old/heron
asked for 6048 bytes, reused 0, and avoided 10
$ tmp/demo photos photos.record
heron = old/heron
asked for 0 bytes, reused 6048, and avoided 10
```

The groups are those of the files as they were listed. Before and after each read, it checks that it
has that very file open, unchanged. If not, it skips the path as it does an unreadable one, with a
message, and exits with 1.

It knows files by their full paths. It stamps each with its device and inode numbers, its size, its
exact modification time and its *change time*, which the system sets whenever the file is made,
written, moved or linked, or its permissions change. So another file at the same path is read
afresh, whatever its size and time. An older record, whose stamps have only those two, is accepted,
but none of its answers is used.

It starts from the record if one is there, and then replaces it in one step, leaving out the files
that it didn't find. If the record is refused, it leaves it untouched and exits with 2. The record
is all that it writes, as `stet needs demo/main.stet` shows.

**It can't see a change that keeps the whole stamp,** during a search or between two. It may then
print unequal files as duplicates. These can keep it:
- An edit, or a new file that gets the old one's inode number, within the same tick of the disk's
  clock as the file's last change. A tick is a few milliseconds on most disks, and 2 s on FAT.
- The same at any time, if the size and modification time are kept and the change time can't be
  trusted. That's so on FAT and some network disks, or if the system's clock has been set back.
- A write through a memory mapping, or one long write that had begun when the file was listed.
- A change from below the file system, such as damage, or another disk or image that's mounted in
  its place with the same numbers and times.

Nor does it look at a file again once it has the answers that it needs. So one that changes later in
a search, or while its saved answers are being used, is printed as it was when it was listed.

## Calls
| Call | What it does |
|-|-|
| `new(stage_costs, id)` | Makes an empty map. The `id` is optional, and tells its requests from another map's. |
| `insert(item, value, stamp)` | Stores a value. If the item ties with another, the insertion pauses. A `stamp` is always optional. |
| `next_request()` | Returns an `item` and a `stage` that a paused insertion needs, or none. |
| `lookup(item, stamp)` | Takes a step toward finding an equal stored item. It returns `:needs(request)`, `:waiting` for a request that's already out, or `:done` with `:equal_to(other)`, `:distinct` or `:unreadable`. |
| `answer(request, feature)` | Gives the map a feature. It returns false if the request isn't pending. |
| `set_aside(request)` | Says that the feature can't be read. The others go on without that item. |
| `settle(read)`, `insert_with(item, value, read, stamp)`, `lookup_with(item, read, stamp)` | Answer the requests with a closure, which returns none for what it can't read. |
| `mark_changed(item)` | Forgets the item's answers and stamp, and gives an unreadable item another try. |
| `remove(item)` | Forgets the item altogether, and returns its value. |
| `rename(from, to)` | Gives an item another name, and removes whatever had that one. It keeps its value, stamp, answers, costs and place, and stays stored, only looked up, saved or set aside, as it was. It returns false, and changes nothing, if the map has nothing called `from`. |
| `groups()`, `equals_of(item)` | Return the equal items. They fail with `Unsettled` if more answers could add to them. |
| `costs()`, `costs_by(cost_of)` | Return the cost `spent`, `reused`, `avoided` and `unresolved`, by the stages' costs or by your own for each item. |
| `save(label, keep_unseen)` | Returns a record, settled or not. It carries forward the saved items that never came, unless you pass `keep_unseen: false`. |
| `from_record(stage_costs, label, record, id)` | Makes an empty map that can reuse the record's answers. The costs may differ. It fails with a `Refusal`, which is `:other_label`, `:other_stage_count` or `:damaged`. |
| `get(item)`, `feature(item, stage)`, `items()`, `size`, `unreadable_items()`, `is_set_aside(item)`, `pending_requests()`, `is_pending(request)` | Say what the map holds, and ask for nothing. |

- To work in parallel, take several requests and answer them in any order.
- **If you have several maps, give each its own id,** as in `new([1, 20], id: 2)`, and they'll
  refuse each other's requests. Maps with the same id may accept them, and keep a wrong feature.
  That goes for any two that were given no id, for a map and its copy, and for a new map that
  replaces one whose requests are still out.
- **A request that's out when its item is renamed stays pending,** and its answer goes to that item.
  Your copy still has the old name, and `pending_requests` lists it under the new. Answer either,
  for the item that moved. If a read may have missed it, or found another in its place, call
  `mark_changed` on the new name.
- A closure that fails sets its item aside, even for a passing cause such as a timeout. If you catch
  the failure and carry on, the results leave that item out until you call `mark_changed`.
- The map can't see that an item has changed. Give it a new stamp or call `mark_changed`, even for
  an item that you've only looked up, since its answers are remembered too. They take memory until
  you `remove` it.
- Items are only as equal as their features say. If the last is a hash, choose one that won't
  collide.
- The map keeps two copies of a feature, which the items that tie on it share, and a record has one
  for each item. So give it a hash of a large file, and not the contents.

`next_request` and `answer` take the same time however large the map or the ladder is, and the time
of `pending_requests` depends only on how many are out. Inserting, changing, removing or setting
aside an item takes time in proportion to its answers, and renaming one to those and the replaced
item's. A million numbers with three stages took 2 to 4 seconds to insert, group and remove, in at
most 650 MB, and half a second to rename. Two that tied on 200,000 stages took a quarter of a
second.

A lookup does a binary search for each stage at which other items branch off, but each step carries
on from the last, so there's no need to settle first. Among 1,000 near-copies of 10,000 stages, one
made five million requests in 1.5 seconds, about twice as long as settling took. If several lookups
take turns, each step also looks over the answers that have come since its last.

`costs` takes time for the items, their answers and the ladder, and took a quarter of a second for a
million items and 200,000 stages. **`costs_by` calls your closure for every stage of every item,**
so it would take minutes there.

Saving and starting take time in proportion to the items and their answers. For those million, it
took under 6 seconds and 900 MB to settle them, save and start twice, and reuse every answer.

## What's proved
Here the *others* are the stored items that haven't been set aside, and a request is *out* while
it's pending. Giving an item a new stamp counts as marking it changed. A renamed item is the same
item, and the one it replaces is removed.

**Equal items**
- Items that `lookup`, `groups` or `equals_of` calls equal have an answer for every stage, and the
  same ones. None that they return has been set aside.
- No stored item is missed. `groups` puts each one that has a stored equal in exactly one group,
  with all of those, and `equals_of` returns all of an item's stored equals. `:distinct` means that
  the item differs from each of the others at some stage.
- `groups` and `equals_of` fail exactly when two of the items that they compare are neither known to
  be equal nor known to differ.

**Requests**
- No call requests a feature unless its item ties with another on all earlier stages, and one of the
  two is stored. For `next_request` and `lookup`, neither of the two has been set aside, and each is
  either stored or the item that's being looked up.
- `lookup` requests nothing once it knows of an equal item.
- `next_request` returns none exactly when each stored, readable item that needs a feature to break
  a tie already has a request out. `lookup` waits only if it needs the answer to a request that's
  out.
- A map never requests a feature twice, or one that it took from a record, unless the item was
  marked changed or removed in between.
- Marking an item changed or removing it forgets its answers and no other item's. An answer to a
  request from before then is never accepted, and nor is a request from a map with another id.
- A feature is freed once no item has it as an answer.

**Unreadable items**
- An item is set aside only by `set_aside`, or when a closure returns none or fails for it. It keeps
  its value, and no later call requests anything for its sake or waits for it.

**Closures** ([Where the proofs stop](#where-the-proofs-stop) says which ones this covers)
- `settle`, `lookup_with` and `insert_with` come to an end. Each answer that they keep is what the
  closure gave for that item and stage. Even if it fails, they leave no new request out.
- What's said of `lookup` under Equal items holds for `lookup_with` and `insert_with` too. They fail
  only if they've set an item aside, or need the answer to a request that's out.
- If no request is out and `settle` succeeds, then so does `groups`.
- Insert any items in a new map and settle it, and two of them are in one group exactly when both
  can be read at every stage and have the same features (proved.stet).

**Contents**
- `items`, `unreadable_items` and `pending_requests` list just what they should. `insert` and
  `remove` return the item's old value, and `size` changes only as an item is added or removed.

**Renaming**
- A rename never changes which items are known to be equal, or to differ, apart from removing the
  one that it replaces.
- The item has just the value, place, stamp, answers and mark of unreadability that it had, or what
  was saved for it, and nothing of the replaced item's. The same stages count as spent and reused.
  Nothing is left under its old name, and no third item changes.
- Its request stays pending, and an answer goes to it. The replaced item's request is refused.
- `rename` returns false exactly when the old name isn't stored, looked up or saved. Then, or if the
  two names are the same, nothing changes.

**Stamps and records**
- An item has the last stamp that it was given, until it's marked changed or removed. Giving it the
  same one, or none, forgets none of its answers.
- A saved answer is used only for the same item with the same stamp. An item takes all of its saved
  answers or none, when it's first inserted or looked up. Marking it changed or removing it before
  then drops them.
- A record has the stamp and answers of just the stamped items, and of the saved ones that never
  came unless you leave them out. A map that starts from it knows no item, and has just those saved.
  That the bytes read back as they were written is checked on every `save`, which panics if not.
- Start from the record of any map, insert any items and settle it. If each item whose stamp is the
  same still has the features that were saved, you get the same groups as you would with no record
  (proved.stet).
- No bytes make `from_record` panic, for Int items with Int features, or Text items whose features
  are lists of Text. That isn't proved for other types, such as the demo's.

**Costs**
- `spent` is the cost of just the features that this map requested, and `reused` of those that it
  took from a record. `avoided` is that of the remaining stages of each readable item that has been
  told apart from the others, and `unresolved` is all the rest.
- The totals of `costs` and `costs_by` cover the items that the map knows now, each since its last
  change.

### Where the proofs stop
- They're checked for Int items with Int features, for Text items whose features are lists of Text,
  and for the calls that the demo makes. `lookup_with` and the two rules marked proved.stet are
  checked for Ints alone.
- They're about calls that return or fail, and not those that panic.
- Your program doesn't have to prove them again. If a claim of your own relies on them, they're
  proved again for your types, which takes a minute or more. slow/relying.sh tries that.
- `settle`, `lookup_with` and `insert_with` are proved for a closure that looks its result up in any
  fixed table of features and failures. None of the rules is proved for them with a closure that
  reads a file, uses any other port, or gives different results from call to call. To have the
  proofs there, call `next_request` or `lookup`, and then `answer`, as the demo does.
- `costs_by` is proved only for the demo's closure, and for Ints with one that looks each cost up in
  any fixed table.
- They take your word for each feature and stamp, and for when an item has changed. So they won't
  catch an answer that was read from whatever has a renamed item's old name. They say nothing about
  giving a request to another map with the same id.

## What's only tested
- That a closure is called just once for each request, and that its failure reaches the caller.
- That a call with a closure makes only the requests that `next_request` or `lookup` would. For
  example, it asks nothing for the sake of an item that it has just set aside.
- That a lookup asks about the item itself first, and then about those that tie with it furthest.
- The order of the lists, and that they repeat nothing, which is only proved for `groups`.
- That a record is refused for damage, its label or its stages, and for the right one of those.
- That the calls other than `from_record` don't panic, and the speed.
- The demo's own code. That includes that files which are moved, swapped or rewritten, during a
  search or between two, give no false groups, that an interrupted run leaves its record usable,
  and that its listed access has no write but the record.

The main test compares the map with a plain model, over random calls with many requests out at once,
closures that fail, stamps, renames, fresh starts from records, and ladders of up to 70 stages. That
a map has at least one stage, and that no cost is negative, is checked at run time.
