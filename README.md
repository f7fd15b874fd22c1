# costlymap

This package finds equal items when comparing them is costly. To find duplicate files, you compare
their sizes, then their opening bytes, and their whole contents only as a last resort. A `CostlyMap`
does that for any items and any ladder of features, and does no input or output itself.

You insert your items, answer the map's requests for their features, and read off the groups. It
asks for a feature only to break a tie, remembers each answer, and reports the cost avoided.

It's [proved](#whats-proved) that the groups are right for the answers that you gave, and that a
feature is requested only for a tie, and only once until its item changes. The speed, the order of
results and the demo are [only tested](#whats-only-tested).

## Start here
Add it with `stet add DIR local/costlymap`, where DIR is this folder.

A `CostlyMap<Item, Feature, Value>` stores a Value for each Item. An Item is your cheap name for a
thing, such as a path, and its key is one Feature for each stage. If the stages have different
types, make Feature a variant.

```stet
import local/costlymap { CostlyMap }

// Two words are anagrams if they have the same length, and then the same letters.
fn feature_of(word: Str, stage: Size) -> List<u8> {
  if stage == 0 { "{word.size}".bytes } else { word.bytes.sorted() }
}

fn main() {
  var words = CostlyMap<Text, List<u8>, Int>.new([1, 20])  // This is what each stage costs.
  for page, word in ["stone", "cat", "notes", "giraffe"] { words.insert(word, page) }

  // The insertions have paused, and the map now asks for what they need.
  while words.next_request() is some(request) {
    words.answer(request, feature_of(request.item, request.stage))
  }

  for group in words.groups() { Console.print(group.join(" = ")) }  // stone = notes
  Console.print("avoided {words.costs().avoided}")  // avoided 40

  // This needs no stamp only because a word always has the same features.
  if words.lookup_with("act", (word, stage) => feature_of(word, stage)) is :equal_to(found) {
    page = words.get(found) else panic("a lookup only finds stored items")
    Console.print("{found} is on page {page}")  // cat is on page 1
  }
}
```

**The map knows an item only by its name, even one that you've only looked up.** If you look up
`upload` as above, and later use that name for another file, you get the old verdict. So give each
version its own *stamp*, which is any text that changes whenever the item does, as in
`lookup_with("upload", read, stamp: "2")`, or call `mark_changed`.

Items are only as equal as their features say, so if the last is a hash, choose one that won't
collide.

## Calls
| Call | What it does |
|-|-|
| `new(stage_costs, id)` | Makes an empty map. The `id` is optional, and so is every `stamp` below. |
| `insert(item, value, stamp)` | Stores a value. If the item ties with another, the insertion pauses. |
| `next_request()` | Returns an `item` and a `stage` that a paused insertion needs, or none. |
| `lookup(item, stamp)` | Takes a step toward finding an equal stored item. It returns `:needs(request)`, `:waiting` for a request that's already out, or `:done` with `:equal_to(other)`, `:distinct` or `:unreadable`. |
| `answer(request, feature)` | Gives the map a feature. It returns false if the request isn't pending. |
| `set_aside(request)` | Says that the feature can't be read. The others go on without that item. |
| `settle(read)`, `insert_with(item, value, read, stamp)`, `lookup_with(item, read, stamp)` | Answer the requests with a closure, which returns none for what it can't read. |
| `mark_changed(item)` | Forgets the item's answers and stamp, and gives an unreadable item another try. |
| `remove(item)` | Forgets the item altogether, and returns its value. |
| `rename(from, to)` | Gives an item another name, and removes whatever had that one. It returns false if the map has nothing called `from`. |
| `groups()`, `equals_of(item)` | Return the equal items. They fail with `Unsettled` if more answers could add to them. |
| `costs()`, `costs_by(cost_of)` | Return the cost `spent`, `reused`, `avoided` and `unresolved`, by the stages' costs or by your own for each item. |
| `save(label, keep_unseen)`, `from_record(stage_costs, label, record, id)` | Keep the answers from one run to the next. |
| `get(item)`, `feature(item, stage)`, `items()`, `size`, `unreadable_items()`, `is_set_aside(item)`, `pending_requests()`, `is_pending(request)` | Say what the map holds, and ask for nothing. |

## Answering requests
To work in parallel, take several requests and answer them in any order.

**If you have several maps, give each its own id,** as in `new([1, 20], id: 2)`, and they'll refuse
each other's requests. Maps with the same id may accept them, and keep a wrong feature. That goes
for any two that were given no id, for a map and its copy, and for a new map that replaces one whose
requests are still out.

**A closure that fails sets its item aside,** even for a passing cause such as a timeout. If you
catch the failure and carry on, the results leave that item out until you call `mark_changed`.

## When items change or move
The map can't see a change, so give the item a new stamp or call `mark_changed`. A stamp other than
the one that it has, even its first, marks it changed, and giving none leaves its stamp alone.

- **Take the stamp before you read the item.** Otherwise a change between the two leaves old answers
  under the new stamp.
- **A change that keeps the stamp goes unseen,** and the item's old answers are used.

If an item only moves, call `rename`. It keeps its value, stamp, answers, costs and place, and stays
stored, only looked up, saved or set aside, as it was.

- **If something that the map doesn't know is moved over a known name, `rename` returns false** and
  changes nothing. That name's old answers stay until you call `mark_changed` on it. This happens
  when an editor saves by way of a temporary file.
- **A request that's out stays pending,** and its answer goes to the item that moved. Your copy has
  the old name, and `pending_requests` lists it under the new. You can answer either. If a read may
  have missed the item, or found another in its place, call `mark_changed` on the new name.

## Keeping answers from one run to the next
Stamp each item, and save the map as a *record*, settled or not. A map that starts from that record
asks only about what's new or has changed.

```stet
import local/costlymap { CostlyMap }

type Pages = CostlyMap<Text, Text, ()>
data Page { name: Text, revision: Int, text: Text }

// Compares pages by their lengths and then their texts, and returns a record for the next run.
fn run(take map: Pages, pages: [Page]) -> List<u8> {
  for page in pages { map.insert(page.name, (), stamp: "{page.revision}") }
  map.settle((name, stage) => {
    page = try pages.first_where(each => each.name == name)
    if stage == 0 { "{page.text.size}" } else { page.text }
  })

  Console.print("spent {map.costs().spent}, reused {map.costs().reused}")
  map.save("length, text")  // The label names the ladder. Keep these bytes, as with `io.save`.
}

fn main() {
  home = Page { name: "home", revision: 1, text: "hello" }
  help = Page { name: "help", revision: 1, text: "howdy" }
  record = run(Pages.new([1, 20]), [home, help])  // spent 42, reused 0

  edited = Page { name: "help", revision: 2, text: "hello" }
  resumed = Pages.from_record([1, 20], "length, text", record)
  _ = run(resumed, [home, edited])  // spent 21, reused 21
}
```

- A record has the stamp and answers of each stamped item, stored or only looked up. It has no
  values, pending requests or marks of unreadability.
- A saved item takes no part until it's first inserted or looked up. Its answers are dropped for
  good if it then has another stamp or none, or if it's marked changed or removed before that. If it
  never comes, `save` carries it forward, unless you pass `keep_unseen: false`.
- `from_record` accepts other costs, but fails with a `Refusal` for `:other_label`,
  `:other_stage_count` or `:damaged`. Change the label whenever a stage's meaning changes, or the
  type of your items or features.
- Only these two calls need those types to be written as bytes. Numbers and texts can be, and your
  own need a line such as `Feature is Bytes`. They can't contain themselves, and `save` panics if a
  value doesn't read back as it was.
- The record's checksum catches damage, but not forgery. Whoever can write it decides the answers.

## Time and memory
A million items take seconds, and so does a ladder of 200,000 stages. But **`costs_by` calls your
closure for every stage of every item,** so with both it takes minutes.

- `next_request` and `answer` take the same time in any map, and the time of `pending_requests`
  depends only on how many are out.
- Inserting, changing, renaming, removing or setting aside an item takes time for its answers, and
  those of any that it replaces. A million numbers with three stages took 2 to 4 seconds and 650 MB
  to insert, group and remove.
- `costs`, `save` and `from_record` take time for the items, their answers and the ladder. Those
  million took under 6 seconds and 900 MB to settle, save and start twice, and reuse.
- A lookup does a binary search for each stage at which other items branch off. Each step carries on
  from the last, so you needn't settle first. If several lookups take turns, each step also looks
  over the answers that have come since its last.

An item that you've only looked up takes memory until you `remove` it. The map keeps two copies of a
feature, which the items that tie on it share, and a record has one for each item. So give it a hash
of a large file, and not the contents.

## The demo
demo/main.stet finds the duplicate files in a folder, and takes the path of a record too if you want
one. In this folder, build it with `stet build demo/main.stet -o tmp/demo`, and try it:

```console
$ mkdir -p tmp/notes
$ printf hello > tmp/notes/a; printf hello > tmp/notes/b; printf goodbye > tmp/notes/c
$ tmp/demo tmp/notes tmp/notes.record
a = b
asked for 20 bytes, reused 0, and avoided 14
$ tmp/demo tmp/notes tmp/notes.record
a = b
asked for 0 bytes, reused 20, and avoided 14
```

The groups are those of the files as they were listed, even if one changes once the demo has the
answers that it needs, read or saved. Before and after each read, it checks that it has that very
file open, unchanged. If not, or if it can't read the file, it skips it with a message, and exits
with 1.

It writes nothing but the record, which it replaces in one step, leaving out the files that it
didn't find. If the record is refused, it leaves it untouched and exits with 2.

It knows files by their full paths. It stamps each with its device and inode numbers, its size, its
exact modification time and its *change time*, which the system sets whenever the file is made,
written or moved. A new owner, permissions or hard link sets that too, and so counts as a change. An
older record, whose stamps have only a size and a time, is accepted, but its answers aren't used.

**It can't see a change that keeps the whole stamp,** during a search or between two, and may then
print unequal files as duplicates. Any of these can keep it:
- A file is edited, or a new one gets its inode number, within the same tick of the disk's clock as
  its last change. A tick is a few milliseconds on most disks, and 2 s on FAT.
- That happens at any time, the size and modification time are kept, and the change time can't be
  trusted. That's so on FAT and some network disks, or if the system's clock has been set back.
- A file is written through a memory mapping, or by one long write that began before it was listed.
- The change comes from below the file system, as with damage, or another disk or image that's
  mounted in its place with the same numbers and times.

## What's proved
Insert any items in a new map and settle it, and two of them are in one group exactly when both can
be read at every stage and have the same features. Starting from a record gives the same groups, if
each item whose stamp is the same still has the features that were saved. Those two rules and the
rest have [limits](#where-the-proofs-stop).

- **Equal items** have the same answer for every stage, and none has been set aside. `groups` and
  `equals_of` miss no stored one, and fail exactly when two that they compare may still turn out
  equal. A `:distinct` item differs from every other that's stored and readable.
- **A request** needs a tie on all earlier stages, between two items of which one is stored. A
  feature that was requested or reused isn't requested again until its item is changed or removed.
  A request from before then is refused, and so is one from a map with another id.
- **Nothing stalls.** `next_request` returns none exactly when every feature that the insertions
  need has been requested. `lookup` waits only for an answer that it needs, and stops once it knows
  of an equal item.
- **An unreadable item** is set aside only on your word, or your closure's. It keeps its value, and
  no later call requests anything for its sake or waits for it.
- **The calls with a closure** come to an end, keep only what it gave, and leave no new request
  out, even if they fail.
- **The lists** of items and requests have just those that they should. No value is lost, and a
  feature is freed once no item has it as an answer.
- **A renamed item** has just what it had, including its request, and nothing of the replaced
  item's. No third item changes.
- **A saved answer** is used only for the same item with the same stamp, and a record has just
  what's described above. That its bytes read back as they were is checked on every `save`.
- **The costs** cover the items that the map knows now, each since its last change. What it
  requested is `spent`, and what it took from a record is `reused`. The rest is `avoided` if the
  item is readable and has been told apart from the others, and otherwise `unresolved`.
- **No bytes make `from_record` panic.**

`stet prove --list-claims` gives each rule exactly.

### Where the proofs stop
- They take your word for each feature and stamp, and for when an item has changed. So they won't
  catch an answer that was read from whatever has a renamed item's old name. They say nothing about
  giving a request to another map with the same id, or about calls that panic.
- They're checked for Int items with Int features, and for Text items whose features are lists of
  Text. The calls that the demo makes are checked for its types too, but not that `from_record`
  never panics. `lookup_with` and the two opening rules are checked for Ints alone.
- `settle`, `lookup_with` and `insert_with` are proved for a closure that looks its result up in any
  fixed table of features and failures. Nothing is proved for one that reads a file, uses any other
  port, or gives different results from call to call. To have the proofs there, call `next_request`
  or `lookup`, and then `answer`, as the demo does.
- `costs_by` is proved only for the demo's closure, and for Ints with any fixed table of costs.
- Your program doesn't have to prove them again, unless a claim of its own relies on them. Then
  they're proved for your types, which takes a minute or more.

## What's only tested
The main test compares the map with a plain model, over random calls with many requests out at once,
closures that fail, stamps, renames, records, and ladders of up to 70 stages. These have tests and
no proof:
- A closure is called once for each request, and its failure reaches the caller. The requests are
  only those that `next_request` or `lookup` would make, and so are never for the sake of an item
  that has just been set aside.
- A lookup asks about the item itself first, and then about those that tie with it furthest.
- The lists are in order, and repeat nothing. Only `groups` is proved not to repeat.
- A record is refused for damage, its label or its stages, and for the right one of those.
- The calls other than `from_record` don't panic, and all are as fast as described.
- The demo gives no false groups when files are moved, swapped or rewritten, leaves a usable record
  if it's interrupted, and writes nothing else. None of its own code is proved.

That a map has at least one stage, and that no cost is negative, is checked at run time.

## Where things are
- The calls and their claims are in costlymap.stet, readers.stet, saving.stet and costs.stet. The
  claims' terms are in specs/, the proofs of whole jobs in proved.stet, and saved proofs in proofs/.
- Inside, roster.stet indexes the ties, steps.stet and searches.stet carry out a lookup,
  prefixes.stet holds the features, and records.stet writes them as bytes.
- **tests/** and the other .tests files have the tests that `stet test` runs.
- **test/** has the scripts that `--scripts` adds, which time large maps and run this page's
  examples. Run the one in slow/ by hand.
