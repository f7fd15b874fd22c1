// Tests of stamps within one map. What they do for a record is tested in saving.tests.
import costlymap { Verdict }
import ./words { Words, answer_all, map_of, reply }

// Returns a settled map in which "cat" has this stamp, and is equal to "cats".
fn stamped_pair(stamp: Str?) -> Words {
  var map = map_of(["cats"])
  map.insert("cat", 1, stamp)
  answer_all(edit map)
  map
}

// Gives "cat" a stamp in each of the ways that there are, and returns whether it's asked afresh.
fn is_changed_by(edit map: Words, stamp: Str?) -> Bool {
  match each(0..4) {
    0 => map.insert("cat", 1, stamp)
    1 => _ = map.lookup("cat", stamp)
    2 => _ = map.insert_with("cat", 1, (word, stage) => 'x', stamp)
    else => _ = map.lookup_with("cat", (word, stage) => 'x', stamp)
  }

  expect map.get("cat") == 1 and map.feature("cats", 2) == 't'
  map.feature("cat", 0) != 'c'
}

test "another stamp marks an item changed, and then it has that stamp" {
  var map = stamped_pair(each<Str?>(none, "", "1"))
  expect is_changed_by(edit map, "2")

  map = stamped_pair("1")
  map.insert("cat", 1, "2")
  expect answer_all(edit map) == "cat0 cat1 cat2" and not is_changed_by(edit map, "2")
}

test "an empty stamp is a stamp" {
  var map = stamped_pair(none)
  expect is_changed_by(edit map, "")
}

test "giving no stamp leaves an item's stamp alone" {
  var map = stamped_pair("1")
  expect not is_changed_by(edit map, none) and not is_changed_by(edit map, "1")
}

test "marking an item changed, or removing it, drops its stamp" {
  var map = stamped_pair("1")
  if each(true, false) { map.mark_changed("cat") } else { map.remove("cat") }
  map.insert("cat", 1)
  answer_all(edit map)
  expect is_changed_by(edit map, "1")
}

test "a new stamp withdraws an item's request, and gives an unreadable one another try" {
  var map = map_of(["cats"])
  :needs(stale) = map.lookup("cat", "1") else panic("no request")
  if each(true, false) { map.set_aside(stale) }

  :needs(fresh) = map.lookup("cat", "2") else panic("no request")
  expect fresh.item == "cat" and fresh.stage == 0 and not map.is_set_aside("cat")
  expect not map.answer(stale, 'x') and reply(edit map, fresh)
}

// Looks up the name "upload" while it holds this word, and returns the verdict and how many
// requests that took.
fn look_up_upload(edit map: Words, word: Str, stamp: Str?) -> (Verdict<Text>, Int) {
  var request_count = 0
  verdict = map.lookup_with("upload", stamp: stamp, read_feature: (item, stage) => {
    request_count += 1
    if item == "upload" { word[stage] } else { item[stage] }
  })

  (verdict, request_count)
}

test "a name that's used for something else keeps its old verdict until it has a new stamp" {
  var map = map_of(["cat"])
  expect look_up_upload(edit map, "cat", "1") == (:equal_to("cat"), 6)
  expect look_up_upload(edit map, "dog", none) == (:equal_to("cat"), 0)
  expect look_up_upload(edit map, "dog", "2") == (:distinct, 1)
}
