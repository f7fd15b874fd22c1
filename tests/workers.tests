// Several workers share one map, while other tasks change or rename the items that they're reading.
import costlymap { CostlyMap, Request }
import sim
import tasks

// An item is a position in `words`, and its features are that word's letters. A ? can't be read.
type Shelf { words: List<Text>, map: CostlyMap<Int, u8, ()>, asked: Set<(Int, Size)> = Set() }

shared port Words = Shelf { next_request, letter, reply, rewrite, rename, groups }

fn Shelf.new(take words: List<Text>) -> Shelf {
  var map = CostlyMap<Int, u8, ()>.new([1, 10, 100])
  for item in 0..words.size { map.insert(item, ()) }
  Shelf { words, map }
}

fn Shelf.next_request(edit self) -> Request<Int>? {
  request = try @map.next_request()
  expect @asked.add((request.item, request.stage))
  request
}

fn Shelf.letter(self, request: Request<Int>) -> u8 { @words[request.item][request.stage] }

fn Shelf.reply(edit self, request: Request<Int>, letter: u8) {
  if letter == '?' { @map.set_aside(request) } else { @map.answer(request, letter) }
}

fn Shelf.rewrite(edit self, item: Int, word: Str) {
  @words[item] = word
  @map.mark_changed(item)
  @asked.retain(((other, _)) => other != item)
}

// The word stays at its old position too, for a worker that's about to read it there.
fn Shelf.rename(edit self, from: Int, to: Int) {
  @words[to] = @words[from]
  expect @map.rename(from, to)
  for stage in 0..3 {
    @asked.swap_remove((to, stage))
    if @asked.swap_remove((from, stage)) { @asked.add((to, stage)) }
  }
}

fn Shelf.groups(self) -> List<List<Int>>? {
  @map.groups() catch _ { return none }
}

fn work() {
  while Words.next_request() is some(request) {
    letter = Words.letter(request)
    _ = tasks.sleep(Duration.from_ms(Sim.below(10)))
    Words.reply(request, letter)
  }
}

fn rewrite_later(item: Int, word: Str) {
  _ = tasks.sleep(Duration.from_ms(Sim.below(30)))
  Words.rewrite(item, word)
  work()
}

test "workers that share a map group the items as they finally are"
    with Words = Shelf.new(["cat", "cat", "ca?", "cat", "dog", "dot", "d?g"]) {
  simulate(() => {
    _ = tasks.all(work, work, work, () => rewrite_later(1, "dot"), () => rewrite_later(6, "dog"))
  })

  expect Words.groups() == [[0, 3], [1, 5], [4, 6]]
}

fn rename_later(from: Int, to: Int) {
  _ = tasks.sleep(Duration.from_ms(Sim.below(30)))
  Words.rename(from, to)
  work()
}

test "workers are never asked twice for an item that's renamed, and it keeps its own answers"
    with Words = Shelf.new(["cat", "cat", "dog", "dog", "dot", "ca?", "dot"]) {
  simulate(() => {
    _ = tasks.all(work, work, work, () => rename_later(0, 4), () => rename_later(3, 5))
  })

  expect Words.groups() == [[4, 1], [2, 5]]
}
