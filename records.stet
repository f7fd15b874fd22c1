// The bytes in which a map's answers are kept from one run to the next: a CRC-64 of all that
// follows it, and then an Envelope.
import bytes { Anywhere, Bytes }
import crc

// What a record keeps of one item. The answers are for its first stages.
pub data Saved<Feature: Key + Copy + Owned> { stamp: Text, answers: List<Feature> }

// Why a record was refused. It's also `damaged` if it's no record at all.
pub type Refusal = other_label(Text) | other_stage_count(Size) | damaged

pub Refusal is Shown {
  fn text(self) -> Text {
    match self {
      :other_label(label) => "the record has another label, {label}"
      :other_stage_count(count) => "the record has another number of stages, {count}"
      :damaged => "the record is damaged, or isn't a record"
    }
  }
}

// The Contents are still bytes here, since another label may mean other types of items or features.
data Envelope is Bytes { label: Text, stage_count: Size, contents: List<u8> } where stage_count > 0

data Contents<Item: Key + Copy + Owned, Feature: Key + Copy + Owned> {
  items: Map<Item, Saved<Feature>>,
}

Contents<Item: Bytes<For>, Feature: Bytes<For>> is Bytes { is_saved = true }

const checksum_size = 8

pub fn encode<Item: Key + Copy + Owned + Bytes<Anywhere>, Feature: Key + Copy + Owned + Bytes<Anywhere>>(
  label: Str,
  stage_count: Size,
  take items: Map<Item, Saved<Feature>>,
) -> List<u8> {
  require stage_count > 0

  contents = Contents { items }
  envelope = Envelope { label, stage_count, contents: bytes.encode(contents) }

  // A type that leaves part of itself out would hand one item's answers to another, or make unequal
  // features equal.
  if bytes.try_decode<Contents<Item, Feature>>(envelope.contents) != contents {
    panic("an item or a feature doesn't read back from its bytes as it was")
  }

  body = bytes.encode(envelope)
  concat([crc.crc64(0, body).le_bytes(), body])
}

pub fn decode<Item: Key + Copy + Owned + Bytes<Anywhere>, Feature: Key + Copy + Owned + Bytes<Anywhere>>(
  label: Str,
  stage_count: Size,
  record: [u8],
) -> Map<Item, Saved<Feature>> fails Refusal {
  checksum = record.le64(0) else fail :damaged
  body = record[checksum_size..]
  if crc.crc64(0, body) != checksum { fail :damaged }

  envelope = bytes.try_decode<Envelope>(body) else fail :damaged
  if envelope.label != label { fail :other_label(envelope.label) }
  if envelope.stage_count != stage_count { fail :other_stage_count(envelope.stage_count) }

  contents = bytes.try_decode<Contents<Item, Feature>>(envelope.contents) else fail :damaged
  if contents.items.any((_, saved) => saved.answers.size > stage_count) { fail :damaged }
  contents.items
}
