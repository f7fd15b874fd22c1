// Several workers share one map, while other tasks change the items that they're reading.
import costlymap { CostlyMap, Request }
import sim
import tasks

// An item is a position in `words`, and its features are that word's letters. A ? can't be read.
type Shelf { words: List<Text>, map: CostlyMap<Int, u8, ()>, asked: Set<(Int, Size)> = Set() }

shared port Words = Shelf { next_request, letter, reply, rewrite, groups }

fn Shelf.new(take words: List<Text>) -> Shelf {
  var map = CostlyMap<Int, u8, ()>.new([1, 10, 100])
  for item in 0..words.size { map.insert(item, ()) }
  Shelf { words, map }
}

fn Shelf.next_request(edit self) -> Request<Int>? {
  request = try @map.next_request()
  expect @asked.add((request.item, request.stage))
  request
}

fn Shelf.letter(self, request: Request<Int>) -> u8 { @words[request.item][request.stage] }

fn Shelf.reply(edit self, request: Request<Int>, letter: u8) {
  if letter == '?' { @map.set_aside(request) } else { @map.answer(request, letter) }
}

fn Shelf.rewrite(edit self, item: Int, word: Str) {
  @words[item] = word
  @map.mark_changed(item)
  @asked.retain(((other, _)) => other != item)
}

fn Shelf.groups(self) -> List<List<Int>>? {
  @map.groups() catch _ { return none }
}

fn work() {
  while Words.next_request() is some(request) {
    letter = Words.letter(request)
    _ = tasks.sleep(Duration.from_ms(Sim.below(10)))
    Words.reply(request, letter)
  }
}

fn rewrite_later(item: Int, word: Str) {
  _ = tasks.sleep(Duration.from_ms(Sim.below(30)))
  Words.rewrite(item, word)
  work()
}

test "workers that share a map group the items as they finally are"
    with Words = Shelf.new(["cat", "cat", "ca?", "cat", "dog", "dot", "d?g"]) {
  simulate(() => {
    _ = tasks.all(work, work, work, () => rewrite_later(1, "dot"), () => rewrite_later(6, "dog"))
  })

  expect Words.groups() == [[0, 3], [1, 5], [4, 6]]
}
