// Finds the duplicate files in a folder, by their sizes, then their opening bytes, and then the
// SHA-256 of their whole contents. Given the path of a record, it reads only what has changed.
import bytes { Bytes }
import costlymap { CostlyMap }
import file_details
import io
import sha256 { Sha256 }
import system
import unix

const opening_size = 1024

// Change this if a stage's feature changes, so that old records are refused.
const label = "size, SHA-256 of the first {opening_size} bytes, SHA-256"

// The typical cost is in bytes read. The report uses each file's real size in its place.
table Stage | typical_cost: costlymap.Cost {
  size      | 0
  opening   | opening_size
  contents  | 1_000_000
}

// Even the opening bytes are hashed, so that a record is small and holds no part of any file.
type Feature = size(Int) | digest([u8; 32])
Feature is Bytes

// Tells a file from every other, and from itself after a change. A Stat isn't enough, since a new
// file can have the size, modification time and inode number of the one that it replaces. No
// program can choose `changed`, which the system sets whenever a file is made, written or moved.
data Version { stat: io.Stat, changed: system.FileTime }

fn Version.of(details: unix.Metadata) -> Version {
  unix.Metadata { kind, size, modified, device, inode, changed, .. } = details
  Version { stat: io.Stat { kind, size, modified, device, inode }, changed }
}

// A record from when stamps had fewer parts may hold wrong answers. None of its stamps equals one
// of these, so its files are read afresh.
fn Version.stamp(self) -> Text {
  "{@stat.device} {@stat.inode} {@stat.size} {@stat.modified} {@changed}"
}

// A file as it was when the folder was listed. Its path may lead to another by now.
data Listed { name: Text, path: Path, version: Version }

// Finishes listing a file, since a walk doesn't say when it last changed.
fn Listed.of(entry: io.WalkEntry) -> Listed {
  details =
    file_details.metadata(entry.path, follow: false) else fail io.error(entry.path, :missing)
  version = Version.of(details)
  if version.stat != entry.stat { fail io.error(entry.path, :changed) }
  Listed { name: entry.name, path: entry.path, version }
}

fn Listed.size(self) -> Int { @version.stat.size }

fn Listed.fail_unless_same(self, opened: io.File) {
  if Version.of(file_details.metadata_of(opened)) != @version { fail opened.error(:changed) }
}

// An item is a file's path.
type Files = CostlyMap<Text, Feature, Listed>

fn file_at(files: Files, path: Text) -> read Listed {
  files.get(path) else panic("the map only names files that were inserted")
}

// Fails unless it has read the very file that was listed, and that stayed as it was to the end.
fn digest(file: Listed, max_bytes: Int) -> Feature {
  var hash = Sha256.new()
  opened = io.open(file.path)
  file.fail_unless_same(opened)
  opened.read_with(max_bytes: max_bytes, chunk => hash.add(chunk))
  file.fail_unless_same(opened)
  :digest(hash.digest())
}

fn read_feature(file: Listed, stage: Stage) -> Feature {
  match stage {
    :size => :size(file.size())
    :opening => digest(file, opening_size)
    :contents => digest(file, system.no_limit)
  }
}

fn bytes_to_read(file: Listed, stage: Stage) -> Int {
  match stage {
    :size => 0
    :opening => min(file.size(), opening_size)
    :contents => file.size()
  }
}

// Returns a map that starts from the record, if one is there.
fn start(record_path: Path?) -> Files {
  costs = Stage.all.map(stage => stage.typical_cost)
  path = record_path else return Files.new(costs)
  record = io.read(path) catch io.Error { reason: :missing, .. } { return Files.new(costs) }
  Files.from_record(costs, label, record)
}

// A search carries on past what it can't read or save, and `status` is then its exit code.
type Search { files: Files, has_record: Bool, status: u8 = 0 }

fn Search.skip(edit self, problem: io.Error) { @status = io.report(1, "skipped {problem}") }

fn Search.list_files(edit self, folder: Path) {
  listing = io.walk(folder, enter: _ => true, on_failure: (_, problem) => @skip(problem))

  // Only a record needs full paths, which can't be found for every folder that can be read.
  root = if @has_record { io.real_path(folder) } else { "" }
  for entry in take listing {
    if entry.stat.kind is not :file { continue }
    file = Listed.of(entry) catch problem {
      @skip(problem)
      continue
    }

    (path, stamp) = ("{root.trim_suffix("/")}/{file.name}", file.version.stamp())
    @files.insert(path, file, stamp)
  }
}

fn Search.read_features(edit self) {
  while @files.next_request() is some(request) {
    feature = read_feature(file_at(@files, request.item), Stage.all[request.stage]) catch problem {
      @skip(problem)
      @files.set_aside(request)
      continue
    }

    @files.answer(request, feature)
  }
}

fn Search.save_record(edit self, path: Path) {
  io.save(path, @files.save(label, keep_unseen: false)) catch problem {
    @status = io.report(1, "can't save the record: {problem}")
  }
}

fn Search.print_results(self) {
  for group in @files.groups() {
    Console.print(group.map(path => file_at(@files, path).name).join(" = "))
  }

  costs = @files.costs_by((path, stage) => bytes_to_read(file_at(@files, path), Stage.all[stage]))
  reused = if @has_record { " reused {costs.reused}," } else { "" }
  Console.print("asked for {costs.spent} bytes,{reused} and avoided {costs.avoided}")
}

fn find_duplicates(folder: Path, record_path: Path?) -> u8 {
  files = start(record_path) catch problem {
    return io.report(2, "can't use the record: {problem}")
  }

  var search = Search { files, has_record: record_path is not none }
  search.list_files(folder)
  search.read_features()
  if record_path is some(path) { search.save_record(path) }
  search.print_results()
  search.status
}

fn main() -> u8 {
  args = Env.args()
  if args.size is not 1..=2 { return io.report(2, "usage: demo FOLDER [RECORD]") }

  // With a second call of `find_duplicates` that passes none, `stet needs` would lose track of this
  // path, and list the folder as written too.
  record_path: Path? = if args.size == 2 { "{args[1]}" } else { none }
  find_duplicates("{args[0]}", record_path)
}
