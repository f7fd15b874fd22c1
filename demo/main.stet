// Finds the duplicate files in a folder, by their sizes, then their opening bytes, and then the
// SHA-256 of their whole contents. Given the path of a record, it reads only what has changed.
import bytes { Bytes }
import costlymap { CostlyMap }
import io
import sha256 { Sha256 }
import system

const opening_size = 1024

// Change this if a stage's feature changes, so that old records are refused.
const label = "size, SHA-256 of the first {opening_size} bytes, SHA-256"

// The typical cost is in bytes read. The report uses each file's real size in its place.
table Stage | typical_cost: costlymap.Cost {
  size      | 0
  opening   | opening_size
  contents  | 1_000_000
}

// Even the opening bytes are hashed, so that a record is small and holds no part of any file.
type Feature = size(Int) | digest([u8; 32])
Feature is Bytes

// An item is a file's path.
type Files = CostlyMap<Text, Feature, io.WalkEntry>

fn file_at(files: Files, path: Text) -> read io.WalkEntry {
  files.get(path) else panic("the map only names files that were inserted")
}

fn digest(file: io.WalkEntry, max_bytes: Int) -> Feature {
  var hash = Sha256.new()
  io.open(file.path).read_with(max_bytes: max_bytes, chunk => hash.add(chunk))
  :digest(hash.digest())
}

fn read_feature(file: io.WalkEntry, stage: Stage) -> Feature {
  match stage {
    :size => :size(file.stat.size)
    :opening => digest(file, opening_size)
    :contents => digest(file, system.no_limit)
  }
}

fn bytes_to_read(file: io.WalkEntry, stage: Stage) -> Int {
  match stage {
    :size => 0
    :opening => min(file.stat.size, opening_size)
    :contents => file.stat.size
  }
}

// Returns a map that starts from the record, if one is there.
fn start(record_path: Path?) -> Files {
  costs = Stage.all.map(stage => stage.typical_cost)
  path = record_path else return Files.new(costs)
  record = io.read(path) catch io.Error { reason: :missing, .. } { return Files.new(costs) }
  Files.from_record(costs, label, record)
}

fn stamp_of(file: io.WalkEntry) -> Text { "{file.stat.size} {file.stat.modified}" }

fn search(folder: Path, record_path: Path?) -> u8 {
  var files = start(record_path) catch problem {
    return io.report(2, "can't use the record: {problem}")
  }

  var status: u8 = 0
  listing = io.walk(folder, enter: _ => true, on_failure: (_, problem) => {
    status = io.report(1, "skipped {problem}")
  })

  // Only a record needs full paths, which can't be found for every folder that can be read.
  root = if record_path is none { "" } else { io.real_path(folder) }
  for file in take listing {
    if file.stat.kind is not :file { continue }
    (path, stamp) = ("{root.trim_suffix("/")}/{file.name}", stamp_of(file))
    files.insert(path, file, stamp)
  }

  while files.next_request() is some(request) {
    feature = read_feature(file_at(files, request.item), Stage.all[request.stage]) catch problem {
      status = io.report(1, "skipped {problem}")
      files.set_aside(request)
      continue
    }

    files.answer(request, feature)
  }

  if record_path is some(path) {
    io.save(path, files.save(label, keep_unseen: false)) catch problem {
      status = io.report(1, "can't save the record: {problem}")
    }
  }

  for group in files.groups() {
    Console.print(group.map(path => file_at(files, path).name).join(" = "))
  }

  costs = files.costs_by((path, stage) => bytes_to_read(file_at(files, path), Stage.all[stage]))
  reused = if record_path is none { "" } else { " reused {costs.reused}," }
  Console.print("asked for {costs.spent} bytes,{reused} and avoided {costs.avoided}")
  status
}

fn main() -> u8 {
  args = Env.args()
  if args.size is not 1..=2 { return io.report(2, "usage: demo FOLDER [RECORD]") }

  // With a second call of `search` that passes none, `stet needs` would lose track of this path,
  // and list the folder as written too.
  record_path: Path? = if args.size == 2 { "{args[1]}" } else { none }
  search("{args[0]}", record_path)
}
