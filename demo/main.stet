// Finds the duplicate files in a folder, by their sizes, then their opening bytes, and then the
// SHA-256 of their whole contents.
import costlymap { CostlyMap }
import io
import sha256 { Sha256 }

const opening_size = 1024

// The typical cost is in bytes read. The report uses each file's real size in its place.
table Stage | typical_cost: costlymap.Cost {
  size      | 0
  opening   | opening_size
  contents  | 1_000_000
}

type Feature = size(Int) | opening(List<u8>) | digest([u8; 32])

// An item is a file's position in the folder's listing.
type Files = CostlyMap<Int, Feature, ()>

fn read_feature(file: io.WalkEntry, stage: Stage) -> Feature {
  match stage {
    :size => :size(file.stat.size)
    :opening => {
      var bytes = List<u8>()
      io.open(file.path).read_with(max_bytes: opening_size, chunk => bytes.extend(chunk))
      :opening(bytes)
    }
    :contents => {
      var hash = Sha256.new()
      io.open(file.path).read_with(chunk => hash.add(chunk))
      :digest(hash.digest())
    }
  }
}

fn bytes_to_read(file: io.WalkEntry, stage: Stage) -> Int {
  match stage {
    :size => 0
    :opening => min(file.stat.size, opening_size)
    :contents => file.stat.size
  }
}

fn main() -> u8 {
  [folder] = Env.args() else return io.report(2, "usage: demo FOLDER")
  var status: u8 = 0
  listing = io.walk("{folder}", enter: _ => true, on_failure: (_, problem) => {
    status = io.report(1, "skipped {problem}")
  })

  var files = Files.new(Stage.all.map(stage => stage.typical_cost))
  for at, entry in listing {
    if entry.stat.kind is :file { files.insert(at, ()) }
  }

  while files.next_request() is some(request) {
    feature = read_feature(listing[request.item], Stage.all[request.stage]) catch problem {
      status = io.report(1, "skipped {problem}")
      files.set_aside(request)
      continue
    }

    files.answer(request, feature)
  }

  for group in files.groups() { Console.print(group.map(at => listing[at].name).join(" = ")) }

  costs = files.costs_by((at, stage) => bytes_to_read(listing[at], Stage.all[stage]))
  Console.print("asked for {costs.spent} bytes, and avoided {costs.avoided}")
  status
}
