import file_details
import system { FakeDisk, FakeEnv, FakeLog, FakeStdout }

fn photos() -> FakeDisk {
  var disk = FakeDisk.new()
  body = "x".repeat(4998)
  disk.write_file("photos/heron", "a{body}a")
  disk.write_file("photos/old/heron", "a{body}a")
  disk.write_file("photos/retouched", "a{body}b")
  disk.write_file("photos/otter", "b{body}a")
  disk.write_file("photos/film", "x".repeat(90_000))
  disk
}

with Fs, Disk, FileInfo, FileControl = photos(),
  Env = FakeEnv { arguments: ["photos"] },
  Console = FakeStdout.new(),
  Log = FakeLog.new()

test "copies are found without reading the files that can't be copies" {
  expect main() == 0
  expect Console.out.utf8_lossy() == "heron = old/heron\nasked for 19096 bytes, and avoided 96024\n"
}

test "a file that can't be read is skipped, and shows in the exit code" {
  file_details.chmod("photos/retouched", 0)
  expect main() == 1
  expect Console.out.utf8_lossy() == "heron = old/heron\nasked for 14096 bytes, and avoided 96024\n"
}
