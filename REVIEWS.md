# Reviews

## 2027-01-08, at bcaa361
I found no wrong answer, lost data or panic. Two calls take minutes where a second would do, both on
long ladders, as when large files are compared a block at a time.

### Bugs
Both use `CostlyMap<Int, Int, ()>`, in a program from `stet build` that adds the package.

**1. A lookup among unsettled near-copies takes 151 s, and the same requests take 0.5 s by `settle`.**
There are 1,000 copies of a file of 10,000 blocks, each with one block edited. Look up the original.

```stet
var map = CostlyMap<Int, Int, ()>.new(List.filled(10_000, 1))
for item in 0..1000 { map.insert(item, ()) }
_ = map.lookup_with(1000, (item, stage) => Int(item < 1000 and stage == item * 7919 % 10_000))
```

- Right: `:distinct` in about a second. With a `settle` by the same closure before the lookup, the
  two together take 0.5 s, and make just as many requests, 5,001,492.
- Seen: `:distinct` after 151 s. With 100 copies it's 1.7 s, so ten times the requests take 90 times
  as long. With n items and n stages, where item i differs at stage i, it's 1 s for 500, 9 s for
  1,000 and 78 s for 2,000, against 0.16 s for 2,000 if they're settled first.
- README.md does say that a step of a lookup searches each stage at which items branch off. But it
  also says that making a request takes the same time in any map, and doesn't say to settle first.

**2. `costs()` takes 220 s for a map that took 0.9 s to fill, settle and group.** These are the two
sizes that README.md quotes, used together. Every item is told apart at its first stage.

```stet
var map = CostlyMap<Int, Int, ()>.new(List.filled(200_000, 1))
for item in 0..1_000_000 { map.insert(item, ()) }
map.settle((item, _) => item)
_ = map.costs()
```

- Right: 1,000,000 spent and 199,999,000,000 avoided, in about a second. The map holds only a million
  answers, and a stage costs the same for every item. README.md gives no warning about this call.
- Seen: those totals after 220 s. With 43,000 items, the ticket's folder, it's 10.7 s after 11 ms.

### For the owner to decide
The first four can leave unequal items in one group. README.md or NOTES.md names each of those.
- **A rename while a request is out** (the open question in NOTES.md). a, b and c hold X, Y and Y,
  and each has a request out. Rename a to a.old, and b to a. Then answer each request by reading
  `request.item`, as the README's loop does, and set aside the one that's gone. Every reply is
  accepted, the one group is a.old and c, which differ, and a is unreadable. Withdrawing the request
  would cost one more read, and nobody would have to remember `mark_changed`.
- **A move that keeps the demo's stamp.** Files 1, 2 and 3 hold aaaa, aaaa and bbbb, and have one
  modification time, as files from one archive may. Search with a record, run `mv 3 2`, and search
  again. It prints `1 = 2`, and exits with 0. The stamp has no inode or change time.
- **Two maps with the same id.** That was settled earlier, but renaming widens it. Once an item with
  a request out is renamed, its map accepts the other map's request with the same ticket and stage,
  even for a name that it has never seen, and keeps that feature. Before the rename it refuses it.
- **An unknown file is moved over a known one,** as when an editor saves. `rename("tmp", "b")`
  returns false, and b stays in its old group. The ticket asks for that, but the result can be
  ignored without a warning, and README.md doesn't say to call `mark_changed` then.
- **The demo's output isn't safe for a script.** It prints names that hold a newline, ` = ` or a
  terminal escape as they are, and lists hard links to one file as duplicates. The Latin-1 name
  `caf\xe9` comes out as `caf\xf4\x8f\xbb\xa9`, which isn't a file.

### What else I tried
- 50,000 random runs of 300 calls, with renames, requests out, late answers, unreadable items, new
  stamps and restarts from records. The groups, order and values matched the items' true features,
  and nothing was asked twice.
- Renaming, saving and restarting with 12 pairs of item and feature types, among them optionals,
  `()`, the widest integers and a text of 50 MB. That program also passes `stet release`.
- Half a million renames in maps of 10 to 1,048,576 items (0.08 to 0.3 s), and renames of an item
  with a 50 MB value and features.
- The demo on 43,000 files against a byte-for-byte comparison, before and after edits and a move.
  Also links, a pipe, odd names and times, four runs at once, and a record that's cut short, behind a
  link or inside the folder. I didn't try files that deny reading, since I ran as root.

## 2027-01-09, at eff479f
A second look at the same code, where the first didn't go. The demo can save a wrong answer and keep
repeating it, and one more call is slow. I found no wrong answer or panic in the package itself.

### Bugs
**1. If a path leads to another file for part of one search, the demo's record gives false
duplicates in later searches.** Here no file is ever edited. Only a link moves, as it does when a
new snapshot or release comes. The large files just make the search last a few seconds.

```sh
mkdir v1 v2; ln -s v1 current
printf aaaa > v1/a; printf bbbb > v1/b; printf cccc > v2/a; printf cccc > v2/b
truncate -s 2G v1/big1 v1/big2 v2/big1 v2/big2
(sleep 0.5; ln -sfn v2 current) & demo current rec; wait
demo v1 rec
```

- Right: the last line prints only `big1 = big2`, as `demo v1` does. v1/a and v1/b have never been
  equal, and by rules 1 and 10 in NOTES.md a record mustn't change the groups.
- Seen: it also prints `a = b`, with no warning, and exits with 0. So does the next search with that
  record. Someone who trusts it deletes their only copy of b.
- It needs no link. Run `mv v1/b b.keep; cp v1/a v1/b` during a search of v1, and `mv b.keep v1/b`
  after it, and the next search prints `a = b` too. This isn't the first review's move that keeps a
  stamp, since the file that stood in had another time.
- With no record, a b that's replaced during the search by a symbolic link to a is printed as
  `a = b`, though links are otherwise left out.

**2. A caller that gets its batches from `pending_requests` takes 182 s, where 0.7 s would do.**
test/ladders.stet gets its batches that way, and it's the only call that gives a renamed request's
new name. No more than eight requests are ever out.

```stet
var map = CostlyMap<Int, Int, ()>.new([1, 10, 100])
for item in 0..400_000 { map.insert(item, ()) }
loop {
  for _ in 0..8 { _ = map.next_request() }
  batch = map.pending_requests()
  if batch.is_empty() { break }
  for request in batch { map.answer(request, request.item / 2) }
}
```

- Right: about a second. The same 1.2 million requests take 0.7 s if the caller keeps its own list
  of each eight. README.md quotes a million items, and gives no warning about this call.
- Seen: 2 s for 43,000 items, 48 s for 200,000 and 182 s for 400,000.

### For the owner to decide
README.md or NOTES.md names each of these. The first three give a wrong result without a warning.
- **A name that's looked up twice.** Store a, which is X. Look up "upload" as X, and again as Y, with
  no stamp. Both return `:equal_to(a)`. A service that reuses one temporary name would drop a new
  upload as a duplicate. The README's first example looks up with no stamp, and never removes.
- **One timeout hides a stored item from later lookups.** Store a, and let the closure fail once for
  a while looking up its twin. The retry returns `:distinct`, and so does a lookup of another twin.
  Only the first caller saw a failure.
- **A record of other types, under the same label.** a's feature was saved as the Int 5, and Feature
  is now `Decimal(2)`. The record is accepted, and a, which is 5.00, is grouped with one that's 0.05.
- **Saved answers are easy to lose.** One `lookup` with no stamp drops that item's. One search of an
  empty folder, such as a disk that isn't mounted, empties the demo's record and exits with 0.

### What else I tried
- The demo with files, folders and records that deny access, a read error, a full disk, a kill just
  before the record is replaced, and folders 2,500 deep. Also a file that vanishes, is cut short or
  becomes a pipe or a folder during the search, odd arguments, and a Latin-1 name beside its
  escaped spelling.
- 5,000 random runs of stamped lookups, settles and restarts, with odd Unicode names, and costs and
  features near the largest Int. Each request had a tie and came once, and the verdicts and the cost
  avoided were exact. Native, JavaScript and Wasm builds all passed, and their records had one hash.
- Records of Durations, Moments, Decimals, Chars, fields with defaults, and lists of a million empty
  values, on those three too. The README's first example releases under
  `must only panic explicitly`, and a call of `from_record` under `must not panic`.
- The speed of a million equal items, a million requests out at once and renamed, keys that are
  multiples of 2^32, and `insert_with` among 1,000 near-copies of 10,000 blocks. Each took seconds at
  most. Ten million items passing through a map of ten took 13 MB.
