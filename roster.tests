// Returns the entry of a stored item whose answers have these prefix numbers.
fn member(ids: [Size], status: Status = :idle) -> Entry<()> {
  var entry = Entry<()> { status, stored: Stored { value: (), arrival: 0 } }
  for at, id in ids { entry.path.push(Prefix { id, length: at + 1 }) }
  entry
}

test "a member is asked only while another ties with it" {
  var roster = Roster<Text, ()>.new(2)
  roster.add("a", member([1]))
  roster.add("b", member([2]))
  expect roster.next_to_ask() is none and roster.is_settled()

  roster.add("c", member([1, 3]))
  expect roster.next_to_ask() == "a" and not roster.is_settled()

  _ = roster.remove("c")
  expect roster.next_to_ask() is none and roster.is_settled()
}

test "a member that has been asked isn't asked again, but leaves its tie unsettled" {
  var roster = Roster<Text, ()>.new(1)
  roster.add("a", member([], :asked(0)))
  roster.add("b", member([1]))
  expect roster.next_to_ask() is none and not roster.is_settled()
}

test "members that tie on every stage are settled" {
  var roster = Roster<Text, ()>.new(1)
  for item in ["a", "b"] { roster.add(item, member([1])) }
  expect roster.next_to_ask() is none and roster.is_settled()
}

test "removing every entry leaves nothing in the index" {
  var roster = Roster<Text, ()>.new(3)
  roster.add("a", member([1, 2]))
  roster.add("b", member([1], :asked(0)))
  roster.add("c", member([]))
  for item in ["a", "b", "c"] { expect roster.remove(item) is not none }
  expect roster.classes.is_empty() and roster.open.is_empty() and roster.asked.is_empty()
  expect roster.remove("a") is none
}
