// The bytes in which a map's answers are kept from one run to the next.
//
// A record is a CRC-64 of the rest, and then a run of values in Stet's binary format: the format's
// name, the label, the number of stages and the number of items. Then come each item, its stamp,
// the number of its answers, and those.
//
// They're written one by one because `stet add` refuses a package whose generic code writes them
// inside a record or a tuple. It can't prove std's guards there.
import bytes { Anywhere, Bytes }
import crc

// What a record keeps of one item. The answers are for its first stages.
pub data Saved<Feature: Key + Copy + Owned> { stamp: Text, answers: List<Feature> }

// Why a record was refused. It's also `damaged` if it's no record at all.
pub type Refusal = other_label(Text) | other_stage_count(Size) | damaged

pub Refusal is Shown {
  fn text(self) -> LogLine {
    match self {
      :other_label(label) => "the record has another label, {label}"
      :other_stage_count(count) => "the record has another number of stages, {count}"
      :damaged => "the record is damaged, or isn't a record"
    }
  }
}

const format_name = "costlymap 1"
const checksum_size = 8

pub fn encode<Item: Key + Copy + Owned + Bytes<Anywhere>, Feature: Key + Copy + Owned + Bytes<Anywhere>>(
  label: Str,
  stage_count: Size,
  items: Map<Item, Saved<Feature>>,
) -> List<u8> {
  claim decode<Item, Feature>(label, stage_count, result) == items

  var record = List.filled(checksum_size, u8(0))
  bytes.encode_to<Str>(format_name, edit record)
  bytes.encode_to(label, edit record)
  bytes.encode_to(stage_count, edit record)
  bytes.encode_to(items.size, edit record)
  for item, saved in items {
    bytes.encode_to(item, edit record)
    bytes.encode_to(saved.stamp, edit record)
    bytes.encode_to(saved.answers.size, edit record)
    for feature in saved.answers { bytes.encode_to(feature, edit record) }
  }

  checksum = crc.crc64(0, record[checksum_size..])
  for at, byte in checksum.le_bytes() { record[at] = byte }

  // A type that leaves part of itself out would hand one item's answers to another, or make unequal
  // features equal.
  is_faithful = (decode<Item, Feature>(label, stage_count, record) == items) catch _ { false }
  if not is_faithful {
    panic("an item or a feature doesn't read back from its bytes as it was")
  }

  record
}

pub fn decode<Item: Key + Copy + Owned + Bytes<Anywhere>, Feature: Key + Copy + Owned + Bytes<Anywhere>>(
  label: Str,
  stage_count: Size,
  record: [u8],
) -> Map<Item, Saved<Feature>> fails Refusal {
  claim if succeeds {
    stage_count > 0 and every _, saved in result { saved.answers.size <= stage_count }
  }

  checksum = record.le64(0) else fail :damaged
  if crc.crc64(0, record[checksum_size..]) != checksum { fail :damaged }

  var at = checksum_size
  if next<Text>(record, edit at) != format_name { fail :damaged }
  (its_label, its_stage_count) = (next<Text>(record, edit at), next<Size>(record, edit at))
  if its_stage_count == 0 { fail :damaged }
  if its_label != label { fail :other_label(its_label) }
  if its_stage_count != stage_count { fail :other_stage_count(its_stage_count) }

  var items = Map<Item, Saved<Feature>>()
  for _ in 0..next<Size>(record, edit at) {
    item = next<Item>(record, edit at)
    var saved = Saved<Feature> { stamp: next<Text>(record, edit at), answers: [] }
    answer_count = next<Size>(record, edit at)
    if answer_count > stage_count or items.has(item) { fail :damaged }
    for stage in 0..answer_count {
      invariant saved.answers.size == stage

      saved.answers.push(next<Feature>(record, edit at))
    }

    items[item] = saved
  }

  if at != record.size { fail :damaged }
  items
}

fn next<T: Owned + Bytes<Anywhere>>(record: [u8], edit at: Int) -> T fails Refusal {
  bytes.try_decode_at<T>(record, edit at) else fail :damaged
}
