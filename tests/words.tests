// Helpers for tests in which an item is a word, and its features are its first three letters. So
// "cat" and "cats" are equal.
import costlymap { CostlyMap, Request, Verdict }

pub type Words = CostlyMap<Text, u8, Int>

// Returns a map in which each word's value is its position, and nothing has been requested.
pub fn map_of(words: [Str], id: Int = 0) -> Words {
  var map = Words.new([1, 10, 100], id)
  for at, word in words { map.insert(word, at) }
  map
}

pub fn reply(edit map: Words, request: Request<Text>) -> ignorable Bool {
  map.answer(request, request.item[request.stage])
}

pub fn must_request(edit map: Words) -> Request<Text> {
  map.next_request() else panic("no request")
}

// Returns a request for this very word, in a map where it has to be asked for its first letter.
pub fn request_for(edit map: Words, word: Str) -> Request<Text> {
  :needs(request) = map.lookup(word) else panic("no request")
  expect request.item == word
  request
}

// Answers every request, and returns them in alphabetical order, as in "cat0 cat1 cow0".
pub fn answer_all(edit map: Words) -> ignorable Text {
  var asked = List<Text>()
  while map.next_request() is some(request) {
    asked.push("{request.item}{request.stage}")
    reply(edit map, request)
  }

  asked.sorted().join(" ")
}

// Answers every request, except that `word` can't be read at `stage`.
pub fn answer_all_but(edit map: Words, word: Str, stage: Size) {
  while map.next_request() is some(request) {
    if request.item == word and request.stage == stage {
      expect map.set_aside(request)
    } else {
      reply(edit map, request)
    }
  }
}

// Finishes a lookup, and returns its verdict and its requests, in the order that they were made.
pub fn look_up(edit map: Words, word: Str) -> (Verdict<Text>, Text) {
  var asked = List<Text>()
  loop {
    match map.lookup(word) {
      :needs(request) => {
        asked.push("{request.item}{request.stage}")
        reply(edit map, request)
      }
      :waiting => panic("no request is out")
      :done(verdict) => return (verdict, asked.join(" "))
    }
  }
}

// Answers a lookup's next few requests, and returns them in the order that they were made.
pub fn take_steps(edit map: Words, word: Str, count: Size) -> Text {
  var asked = List<Text>()
  for _ in 0..count {
    :needs(request) = map.lookup(word) else panic("no request")
    asked.push("{request.item}{request.stage}")
    reply(edit map, request)
  }

  asked.join(" ")
}
