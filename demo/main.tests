import file_details
import system { FakeDisk, FakeEnv, FakeLog, FakeStdout, FileTime }

fn photos() -> FakeDisk {
  var disk = FakeDisk.new()
  body = "x".repeat(4998)
  disk.write_file("photos/heron", "a{body}a")
  disk.write_file("photos/old/heron", "a{body}a")
  disk.write_file("photos/retouched", "a{body}b")
  disk.write_file("photos/otter", "b{body}a")
  disk.write_file("photos/film", "x".repeat(90_000))
  disk
}

with Fs, Disk, FileInfo, FileControl = photos(),
  Env = FakeEnv { arguments: ["photos"] },
  Console = FakeStdout.new(),
  Log = FakeLog.new()

test "copies are found without reading the files that can't be copies" {
  expect main() == 0
  expect Console.out.utf8_lossy() == "heron = old/heron\nasked for 19096 bytes, and avoided 96024\n"
}

test "a file that can't be read is skipped, and shows in the exit code" {
  file_details.chmod("photos/retouched", 0)
  expect main() == 1
  expect Console.out.utf8_lossy() == "heron = old/heron\nasked for 14096 bytes, and avoided 96024\n"
}

test "too few or too many arguments are refused" {
  Env.arguments = each<List<Text>>([], ["photos", "record", "more"])
  expect main() == 2 and Console.out.is_empty() and not io.exists("record")
}

// Makes a folder with a pair of 2,000 bytes each, and a file of 5.
fn make_pair() {
  io.make_folders("pair")
  io.save("pair/small", "12345")
  for name in ["a", "b"] { rewrite("pair/{name}", "x".repeat(2000), nanos: 0) }
}

fn rewrite(path: Path, contents: Str, nanos: Int) {
  io.save(path, contents)
  time = FileTime.from_seconds(1_800_000_000, nanos)
  file_details.set_times(path, time, time)
}

// Searches a folder with the record, and returns what's printed.
fn output_of(folder: Str = "pair", status: u8 = 0) -> ignorable Text {
  Env.arguments = [folder, "record"]
  Console.out.clear()
  expect main() == status
  Console.out.utf8_lossy()
}

const first_output = "a = b\nasked for 6048 bytes, reused 0, and avoided 10\n"
const second_output = "a = b\nasked for 0 bytes, reused 6048, and avoided 10\n"

test "a later search reads only what has changed, even by a nanosecond" {
  make_pair()
  expect output_of() == first_output
  expect output_of() == second_output
  rewrite("pair/b", "x".repeat(1999) + "y", nanos: 1)
  expect output_of() == "asked for 3024 bytes, reused 3024, and avoided 10\n"
}

test "a file whose size changes is read again, even if its time doesn't" {
  make_pair()
  output_of()
  rewrite("pair/b", "x".repeat(7), nanos: 0)
  expect output_of() == "asked for 0 bytes, reused 3024, and avoided 24\n"
}

test "a folder is known however it's named" {
  make_pair()
  file_details.make_symlink("pair", "link")
  output_of()
  expect output_of(each("./pair/", "/here/pair", "photos/../pair", "link")) == second_output
}

test "a file isn't taken for one in another folder with the same name, size and time" {
  make_pair()
  output_of()
  io.make_folders("other")
  for name in ["a", "b"] { rewrite("other/{name}", name.repeat(2000), nanos: 0) }
  expect output_of("other") == "asked for 2048 bytes, reused 0, and avoided 4000\n"

  // That search didn't find the pair, and so left it out of the record.
  expect output_of() == first_output
}

test "a file that couldn't be read is tried again" {
  make_pair()
  file_details.chmod("pair/b", 0)
  output_of(status: 1)
  file_details.chmod("pair/b", 0o644)
  expect output_of().starts_with("a = b\n")
}

test "a record that's refused is left as it is" {
  make_pair()
  (record, reason) = match each(0..4) {
    0 => (List<u8>(), "damaged")
    1 => (copy "my notes, which aren't a record".bytes, "damaged")
    2 => (Files.new([1, 1, 1]).save("other"), "another label")
    else => (Files.new([1, 1]).save(label), "another number of stages")
  }

  io.save("record", record)
  expect output_of(status: 2) == "" and io.read("record") == record
  expect Log.lines.join("\n").contains(reason)
}

test "a record that can't be read isn't taken to be missing" {
  make_pair()
  output_of()
  file_details.chmod("record", 0o200)
  expect output_of(status: 2) == ""
}

test "if the record can't be saved, the results are printed and the old one stays" {
  make_pair()
  output_of()
  record = io.read("record")
  Fs.free_bytes = 0
  expect output_of(status: 1) == second_output and io.read("record") == record
}

test "a run that's interrupted leaves a usable record" {
  make_pair()
  output_of()
  rewrite("pair/b", "x".repeat(2000), nanos: 1)
  io.sync_tree("pair")

  Disk.power_loss_after = each(0..10)
  _ = main()
  Disk.restart(each(0..10))

  with_old_record = "a = b\nasked for 3024 bytes, reused 3024, and avoided 10\n"
  expect [with_old_record, second_output].has(output_of())
}
