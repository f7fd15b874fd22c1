import codec
import sim
import tasks

type Items = Map<Text, Saved<Int>>

fn sample() -> Items {
  Items.of_pairs([
    ("a", Saved<Int> { stamp: "1", answers: [5, -300, 7] }),
    ("b", Saved<Int> { stamp: "", answers: [] }),
  ])
}

fn read(record: [u8]) -> Items { decode<Text, Int>("v1", 3, record) }

// Gives any bytes the right checksum, so that they get past it.
fn sealed(body: [u8]) -> List<u8> { concat([crc.crc64(0, body).le_bytes(), body]) }

fn heading(stage_count: Size) -> List<u8> {
  concat([bytes.encode<Str>(format_name), bytes.encode<Str>("v1"), bytes.encode(stage_count)])
}

fn sealed_contents(contents: [u8], stage_count: Size = 3) -> List<u8> {
  sealed(concat([heading(stage_count), contents]))
}

test "a record reads back as it was written" (label: Text, items: Map<Text, Saved<List<u8>>>) {
  stage_count = items.values().map(saved => saved.answers.size).sum() + 1
  record = encode(label, stage_count, items)
  expect decode<Text, List<u8>>(label, stage_count, record) == items
}

test "the first release's records still open" {
  hex = "ec50103352900cf74b636f73746c796d617020314276310302416141310305392b010741624000"
  expect read(codec.from_hex(hex) else panic("not hex")) == sample()
}

test "another ladder's record is refused for its label, and then for its stages" {
  expect read(encode("v2", each(3, 4), sample())) fails :other_label("v2")
  expect read(encode("v1", 4, sample())) fails :other_stage_count(4)
}

test "a record of other types is refused for its label, or else as damaged" {
  items = Map.of_pairs([(1, Saved<Text> { stamp: "1", answers: ["x"] })])
  expect read(encode("v2", 3, items)) fails :other_label("v2")
  expect read(encode("v1", 3, items)) fails :damaged
}

test "other bytes are no record" (noise: List<u8>) {
  expect read(noise) fails :damaged
  expect read(sealed(noise)) fails :damaged
  if noise != [0] { expect read(sealed_contents(noise)) fails :damaged }  // That's no items.
}

test "a record that no map could have saved is damaged, even if its checksum is right" {
  contents = encode("v1", 3, sample())[checksum_size + heading(3).size..]
  expect read(sealed_contents(contents)) == sample()
  expect decode<Text, Int>("v1", 2, sealed_contents(contents, 2)) fails :damaged
  expect read(sealed_contents(contents.replace("Ab", "Aa"))) fails :damaged  // A starts a text.
  expect decode<Text, Int>("v1", 0, sealed_contents([0], 0)) fails :damaged
  expect read(sealed_contents(bytes.encode(Size.max_items()))) fails :damaged
  expect read(sealed_contents(concat([contents, [0]]))) fails :damaged
  for size in 0..contents.size {
    expect read(sealed_contents(contents[..size])) fails :damaged
  }
}

test "no change to one byte causes a panic, even if the checksum is mended" {
  body = encode("v1", 3, sample())[checksum_size..]
  var changed = copy body
  at = each(0..body.size)
  for byte in 0..256 {
    changed[at] = u8(byte)
    items = read(sealed(changed)) catch _ { continue }
    expect items.all((_, saved) => saved.answers.size <= 3)
  }
}

// A Place is written without its floor.
data Place { name: Text, floor: Int = 0 }

Place is StandIn {
  fn stand_in(self) -> Text { @name }
  fn from_stand_in(take name: Text) -> Place? { Place { name } }
}

test "an item or a feature that would lose something isn't saved" {
  (place, empty) = (Place { name: "hall", floor: 2 }, Saved<Int> { stamp: "1", answers: [] })
  (by_place, of_place) =
    (Map.of_pairs([(place, empty)]), Map.of_pairs([(1, Saved { stamp: "1", answers: [place] })]))

  sim.allow_panics(2)
  expect tasks.isolated(() => encode("v1", 1, by_place)) fails tasks.StopReport { .. }
  expect tasks.isolated(() => encode("v1", 1, of_place)) fails tasks.StopReport { .. }
}
