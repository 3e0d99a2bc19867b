fn Contact.insert_phone(edit self, plain: Str, spelling: Str, previous: Str?) {
  @set(:phone(plain), spelling)
  @place_phone(plain, previous)
}

fn with_three_numbers() -> Contact {
  var contact = Contact.unknown()
  contact.begin_edit(1, 0, is_deleted: false)
  contact.set(:detail(:name), "Ann")
  contact.insert_phone("1", "1", none)
  contact.insert_phone("2", "2", "1")
  contact.insert_phone("3", "3", "2")
  contact
}

fn edited(now: Int, author: NodeId, field: Field, value: Str) -> Contact {
  var contact = with_three_numbers()
  contact.begin_edit(now, author, is_deleted: false)
  contact.set(field, value)
  contact
}

fn numbers(contact: Contact) -> Text { contact.phones().map(phone => phone.plain).join(" ") }

test "edits to different fields are both kept" {
  both = edited(5, 0, :detail(:name), "Anna").merged(edited(5, 1, :phone("2"), ""))
  expect both.card()?.name == "Anna"
  expect numbers(both) == "1 3"
}

test "the later edit to a field wins, and then the later book" {
  name = Field.detail(:name)
  expect edited(6, 0, name, "A").merged(edited(5, 1, name, "B")).value(name) == "A"
  expect edited(5, 0, name, "Z").merged(edited(5, 1, name, "B")).value(name) == "B"
}

test "an edit beats what it replaced, even if the clock is behind" {
  name = Field.detail(:name)
  expect with_three_numbers().merged(edited(-9, 0, name, "Al")).value(name) == "Al"
}

test "a later edit brings a deleted contact back whole, and an earlier one doesn't" {
  var deleted = with_three_numbers()
  deleted.begin_edit(5, 1, is_deleted: true)
  expect numbers(deleted.merged(edited(6, 0, :detail(:note), "hi"))) == "1 2 3"
  expect deleted.merged(edited(6, 0, :detail(:note), "hi")).card()?.name == "Ann"
  expect deleted.merged(edited(4, 0, :detail(:note), "hi")).card() is none
}

test "numbers that two books insert at once each follow their own neighbor" {
  var a = with_three_numbers(), b = with_three_numbers()
  a.begin_edit(5, 0, is_deleted: false)
  a.insert_phone("7", "7", none)
  b.begin_edit(5, 1, is_deleted: false)
  b.insert_phone("8", "8", "2")
  expect numbers(a.merged(b)) == "7 1 2 8 3"
}

test "a move beats an older place, but never brings back a number that was removed" {
  var moved = with_three_numbers()
  moved.begin_edit(6, 0, is_deleted: false)
  moved.place_phone("1", "3")
  expect numbers(with_three_numbers().merged(moved)) == "2 3 1"
  expect numbers(edited(5, 1, :phone("1"), "").merged(moved)) == "2 3"
}

test "the later of two moves wins, even if it goes less far" {
  var first = with_three_numbers(), second = with_three_numbers()
  first.begin_edit(5, 1, is_deleted: false)
  first.place_phone("1", "3")
  second.begin_edit(6, 0, is_deleted: false)
  second.place_phone("1", "2")
  expect numbers(first.merged(second)) == "2 1 3"
}

test "an unknown contact changes nothing" {
  expect Contact.unknown().merged(with_three_numbers()) == with_three_numbers()
}
