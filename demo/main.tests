import file_details
import system { FakeDisk, FakeEnv, FakeLog, FakeStdout, FileTime }

fn photos() -> FakeDisk {
  var disk = FakeDisk.new()
  body = "x".repeat(4998)
  disk.write_file("photos/heron", "a{body}a")
  disk.write_file("photos/old/heron", "a{body}a")
  disk.write_file("photos/retouched", "a{body}b")
  disk.write_file("photos/otter", "b{body}a")
  disk.write_file("photos/film", "x".repeat(90_000))
  disk
}

with Fs, Disk, FileInfo, FileControl = photos(),
  Env = FakeEnv {},
  Console = FakeStdout.new(),
  Log = FakeLog.new()

// How one run of the demo ended, with what it printed and what it logged.
data Outcome { status: u8, output: Text, messages: Text }

// Returns the lines that were printed before the totals.
fn Outcome.groups(self) -> List<Text> {
  lines = @output.lines().map(line => "{line}")
  lines[..lines.size - 1]
}

// Runs the demo, while a Meddler makes any changes at the given turn.
fn run(arguments: List<Text>, turn: Size = 0, changes: List<Change> = []) -> Outcome {
  Env.arguments = arguments
  Console.out.clear()
  Log.lines.clear()
  meddler = Meddler { turn, changes }
  status = if turn == 0 {
    with Fs = meddler { main() }
  } else {
    with Disk = copy meddler { main() }
  }

  Outcome { status, output: Console.out.utf8_lossy(), messages: Log.lines.join("\n") }
}

// Searches a folder, expects this exit code, and returns what's printed.
fn output_of(folder: Str = "pair", status: u8 = 0, has_record: Bool = true) -> ignorable Text {
  outcome = run(if has_record { [folder, "record"] } else { [folder] })
  expect outcome.status == status
  outcome.output
}

test "copies are found without reading the files that can't be copies" {
  expect output_of("photos", has_record: false)
    == "heron = old/heron\nasked for 19096 bytes, and avoided 96024\n"
}

test "a file that can't be read is skipped, and shows in the exit code" {
  file_details.chmod("photos/retouched", 0)
  expect output_of("photos", status: 1, has_record: false)
    == "heron = old/heron\nasked for 14096 bytes, and avoided 96024\n"
}

test "empty files are equal, and so are hard links, but a symbolic link is left out" {
  io.make_folders("links")
  for (name, contents) in [("a", ""), ("b", ""), ("c", "abc")] { io.save("links/{name}", contents) }
  file_details.make_hard_link("links/c", "links/d")
  file_details.make_symlink("c", "links/e")
  expect output_of("links", has_record: false)
    == "a = b\nc = d\nasked for 12 bytes, and avoided 0\n"
}

test "a file's opening is its first 1,024 bytes" {
  io.make_folders("edge")
  for (name, ending) in [("same", "xx"), ("late", "xy"), ("early", "yx")] {
    io.save("edge/{name}", "x".repeat(1023) + ending)
  }

  expect output_of("edge", has_record: false) == "asked for 5122 bytes, and avoided 1025\n"
}

test "too few or too many arguments are refused" {
  outcome = run(each<List<Text>>([], ["photos", "record", "more"]))
  expect outcome.status == 2 and outcome.output.is_empty() and not io.exists("record")
}

// Makes a folder with a pair of 2,000 bytes each, and a file of 5.
fn make_pair() {
  io.make_folders("pair")
  io.save("pair/small", "12345")
  for name in ["a", "b"] { rewrite("pair/{name}", "x".repeat(2000), nanos: 0) }
}

fn rewrite(path: Path, contents: Str, nanos: Int) {
  io.save(path, contents)
  time = FileTime.from_seconds(1_800_000_000, nanos)
  file_details.set_times(path, time, time)
}

const first_output = "a = b\nasked for 6048 bytes, reused 0, and avoided 10\n"
const second_output = "a = b\nasked for 0 bytes, reused 6048, and avoided 10\n"

test "a later search reads only what has changed, even by a nanosecond" {
  make_pair()
  expect output_of() == first_output
  expect output_of() == second_output
  rewrite("pair/b", "x".repeat(1999) + "y", nanos: 1)
  expect output_of() == "asked for 3024 bytes, reused 3024, and avoided 10\n"
}

test "a file whose size changes is read again, even if its time doesn't" {
  make_pair()
  output_of()
  rewrite("pair/b", "x".repeat(7), nanos: 0)
  expect output_of() == "asked for 0 bytes, reused 3024, and avoided 24\n"
}

// Makes a folder in which 1 and 2 are equal, and 3 has their size and time.
fn make_trio() {
  io.make_folders("trio")
  for (name, contents) in [("1", "aaaa"), ("2", "aaaa"), ("3", "bbbb")] {
    rewrite("trio/{name}", contents, nanos: 0)
  }
}

const first_trio_output = "1 = 2\nasked for 20 bytes, reused 0, and avoided 4\n"

test "a file that's moved over another is read afresh, and just once" {
  make_trio()
  expect output_of("trio") == first_trio_output
  io.rename("trio/3", "trio/2")
  expect output_of("trio") == "asked for 4 bytes, reused 8, and avoided 4\n"
  expect output_of("trio") == "asked for 0 bytes, reused 12, and avoided 4\n"
}

// The demo wrote this for the trio, when it stamped a file with just its size and time.
const size_and_time_record: [u8] = embed "size_and_time.record"

test "a record whose stamps can't be trusted is accepted, and its files are read afresh" {
  make_trio()
  io.save("record", size_and_time_record)
  expect output_of("trio") == first_trio_output
  expect output_of("trio") == "1 = 2\nasked for 0 bytes, reused 20, and avoided 4\n"
}

test "a folder is known however it's named" {
  make_pair()
  file_details.make_symlink("pair", "link")
  output_of()
  expect output_of(each("./pair/", "/here/pair", "photos/../pair", "link")) == second_output
}

test "a file isn't taken for one in another folder with the same name, size and time" {
  make_pair()
  output_of()
  io.make_folders("other")
  for name in ["a", "b"] { rewrite("other/{name}", name.repeat(2000), nanos: 0) }
  expect output_of("other") == "asked for 2048 bytes, reused 0, and avoided 4000\n"

  // That search didn't find the pair, and so left it out of the record.
  expect output_of() == first_output
}

test "a file that couldn't be read is tried again" {
  make_pair()
  file_details.chmod("pair/b", 0)
  output_of(status: 1)
  file_details.chmod("pair/b", 0o644)
  expect output_of().starts_with("a = b\n")
}

test "a file whose permissions change is read again" {
  make_pair()
  output_of()
  file_details.chmod("pair/b", 0o400)
  expect output_of() == "a = b\nasked for 3024 bytes, reused 3024, and avoided 10\n"
}

test "a file that gets a hard link is read again" {
  io.make_folders("twins")
  for name in ["1", "2"] { io.save("twins/{name}", "aaaa") }
  expect output_of("twins") == "1 = 2\nasked for 16 bytes, reused 0, and avoided 0\n"
  file_details.make_hard_link("twins/2", "outside")
  expect output_of("twins") == "1 = 2\nasked for 8 bytes, reused 8, and avoided 0\n"
}

test "a search of a missing folder prints nothing, and leaves the record as it is" {
  make_pair()
  output_of()
  record = io.read("record")
  expect output_of("nowhere", status: 1) == "" and io.read("record") == record
  expect Log.lines.join("\n").contains("nowhere")
}

test "a record that's refused is left as it is" {
  make_pair()
  (record, reason) = match each(0..4) {
    0 => (List<u8>(), "damaged")
    1 => (copy "my notes, which aren't a record".bytes, "damaged")
    2 => (Files.new([1, 1, 1]).save("other"), "another label")
    else => (Files.new([1, 1]).save(label), "another number of stages")
  }

  io.save("record", record)
  expect output_of(status: 2) == "" and io.read("record") == record
  expect Log.lines.join("\n").contains(reason)
}

test "a record that can't be read isn't taken to be missing" {
  make_pair()
  output_of()
  file_details.chmod("record", 0o200)
  expect output_of(status: 2) == ""
}

test "if the record can't be saved, the results are printed and the old one stays" {
  make_pair()
  output_of()
  record = io.read("record")
  Fs.free_bytes = 0
  expect output_of(status: 1) == second_output and io.read("record") == record
}

test "a run that's interrupted leaves a usable record" {
  make_pair()
  output_of()
  rewrite("pair/b", "x".repeat(2000), nanos: 1)
  io.sync_tree("pair")

  Disk.power_loss_after = each(0..10)
  _ = run(["pair", "record"])
  Disk.restart(each(0..10))

  with_old_record = "a = b\nasked for 3024 bytes, reused 3024, and avoided 10\n"
  expect [with_old_record, second_output].has(output_of())
}

// Makes the folder v1, in which only big1 and big2 are equal, and v2, in which a and b are too.
// The link `current` leads to v1, and the rest is there to be swapped in.
fn make_versions() {
  for (folder, a, b) in [("v1", "aaaa", "bbbb"), ("v2", "cccc", "cccc")] {
    io.make_folders("./{folder}")
    rewrite("./{folder}/a", a, nanos: 0)
    rewrite("./{folder}/b", b, nanos: 0)
    for name in ["big1", "big2"] { rewrite("./{folder}/{name}", "x".repeat(2000), nanos: 0) }
  }

  rewrite("copy_of_a", "aaaa", nanos: 0)
  rewrite("near_copy", "x".repeat(1999) + "y", nanos: 0)
  file_details.make_pipe("pipe", 0o644)
  file_details.make_symlink("/here/v1/a", "link_to_a")
  file_details.make_symlink("v1", "current")
  file_details.make_symlink("v2", "next")
}

table Place | path: Path {
  a         | "v1/a"
  b         | "v1/b"
  big1      | "v1/big1"
  big2      | "v1/big2"
  other_a   | "v2/a"
  other_big | "v2/big1"
  copy_of_a | "copy_of_a"
  near_copy | "near_copy"
  link_to_a | "link_to_a"
  pipe      | "pipe"
}

// What another program does to the files. `alter` keeps a file's size, and turns aaaa into bbbb.
// Each change undoes itself if it's made again.
type Change =
  | exchange(Place, Place)
  | move_link
  | exchange_folders
  | alter(Place, is_in_place: Bool, keeps_time: Bool)

fn Change.make(self) {
  match self {
    :exchange(first, second) => if first != second { exchange(first.path, second.path) }
    :move_link => exchange("current", "next")
    :exchange_folders => exchange("v1", "v2")
    :alter(place, is_in_place, keeps_time) => alter(place.path, is_in_place, keeps_time)
  }
}

fn exchange(first: Path, second: Path) {
  io.rename(first, "in_transit")
  io.rename(second, first)
  io.rename("in_transit", second)
}

fn alter(path: Path, is_in_place: Bool, keeps_time: Bool) {
  stat = io.stat_no_follow(path) else return
  if stat.kind is not :file { return }
  contents = io.read(path).map(byte => byte ^ 3)

  // The disk gives the new file the inode number that this frees.
  if not is_in_place { io.remove(path) }
  io.open_to_write(path).write_at(0, contents)
  if keeps_time { file_details.set_times(path, stat.modified, stat.modified) }
}

// Makes its changes during a search. Turn 0 is just after the folder has been listed, and turn n is
// just before the nth read.
type Meddler { turn: Size, changes: List<Change>, read_count: Size = 0 }

fn Meddler.act_if_due(self) {
  if @read_count != @turn { return }
  for change in @changes {
    change.make() catch problem { panic("can't change the files: {problem}") }
  }
}

Meddler is Fs {
  fn list_with_stat(self, at: system.At) -> Fs.list_with_stat {
    listing = Fs.list_with_stat(at)
    @act_if_due()
    listing
  }

  forward begin, read, write, list, stat_path, prefetch, mkdir, mkdir_above, rename, remove
}

Meddler is Disk {
  fn read_at_yielding(
    edit self,
    f: system.OpenFile,
    at: Int,
    edit into: [u8],
  ) -> Disk.read_at_yielding {
    @read_count += 1
    @act_if_due()
    Disk.read_at_yielding(f, at, edit into)
  }

  forward open, open_like, open_to_change, open_above, save_target, draft, draft_in_turn, draft_like
  forward create_to_replace, publish, copy_range, read_at, write_at, sync, sync_yielding, resize
  forward reserve, truncate_and_reopen, size, stat_file, lock, is_locked, sync_parent, unlink
  forward keep_open, free_space, close, real_path
}

test "a link that's pointed elsewhere during a search leaves no false duplicates" {
  make_versions()
  outcome = run(["current", "record"], each(0, 1), [:move_link])
  expect not outcome.groups().has("a = b") and outcome.status == 1
  expect output_of("v1").starts_with("big1 = big2\nasked for")
}

test "a file that's swapped during a search, and put back, leaves no false duplicates" {
  make_versions()
  swap = Change.exchange(:b, :copy_of_a)
  outcome = run(["v1", "record"], each(0, 1), [swap])
  expect outcome.groups() == ["big1 = big2"] and outcome.status == 1
  expect outcome.messages.contains("skipped") and outcome.messages.contains("v1/b")

  swap.make()
  expect output_of("v1").starts_with("big1 = big2\nasked for")
}

test "a file that becomes a link during a search is skipped, even with no record" {
  make_versions()
  outcome = run(["v1"], each(0, 1), [:exchange(:b, :link_to_a)])
  expect outcome.groups() == ["big1 = big2"] and outcome.status == 1
  expect outcome.messages.contains("skipped") and outcome.messages.contains("v1/b")
}

// At turn 0 the demo has yet to note when each file last changed, which is part of listing it. So
// a file that's altered then, and keeps its time, is rightly taken as it is.
fn Change.at(self, turn: Size) -> Change {
  if turn == 0 and self is :alter(place, is_in_place, _) {
    return :alter(place, is_in_place, keeps_time: false)
  }

  self
}

// A search makes at most eight reads.
type Turn = Int where 0 <= it <= 8
type Changes = List<Change> where it.size <= 4

// Searches `current`, and expects just the groups that its files made when it was listed, without
// those that the demo says it skipped.
fn expect_true_groups(has_record: Bool, turn: Turn = 0, changes: [Change] = []) {
  listed = io.list("current")
    .filter(entry => entry.stat.kind is :file)
    .map(entry => (entry.name, io.read("current/{entry.name}")))

  arguments: List<Text> = if has_record { ["current", "record"] } else { ["current"] }
  outcome = run(arguments, turn, changes.map(change => change.at(turn)))
  kept = listed.filter(((name, _)) => not outcome.messages.contains("skipped \"current/{name}\""))
  expect outcome.status == if kept.size == listed.size { 0 } else { 1 }
  if changes.is_empty() { expect kept.size == listed.size }

  var groups = List<Text>()
  for (_, contents) in kept {
    names = kept.filter(file => file.1 == contents).map(file => file.0)
    if names.size >= 2 { groups.push_unique(names.join(" = ")) }
  }

  expect outcome.groups() == groups
}

test "whatever changes during a search, its groups are true, and so are its record's" (
  has_record: Bool,
  turn: Turn,
  changes: Changes,
) {
  make_versions()
  expect_true_groups(has_record, turn, changes)

  // This undoes the changes, if their turn came.
  if Disk.read_at_yielding.calls.size >= turn {
    for change in changes.reversed() { change.at(turn).make() }
  }

  expect_true_groups(has_record: true)
}

// Some changes come before a search, and some during it.
data Round { before: Changes, turn: Turn, during: Changes }
type Rounds = List<Round> where it.size <= 3

test "whatever changes between searches, a record never changes the groups" (rounds: Rounds) {
  make_versions()
  expect_true_groups(has_record: true)
  for round in rounds {
    for change in round.before { change.make() }
    expect_true_groups(has_record: true, round.turn, round.during)
  }

  // Once the files are left alone, one more search is the last that reads any.
  expect_true_groups(has_record: true)
  expect output_of("current").contains("asked for 0 bytes")
}
