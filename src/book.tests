import ./samples { alex, alex_on_handset, handset, phone, phones }

fn handset_with_alex() -> Book {
  var book = Book(handset())
  _ = book.write(Write { id: "alex", based_on: Slot {}, card: alex() })
  book
}

test "a write is distorted, counted and announced once" {
  var book = handset_with_alex()
  expect book.read("alex") == Slot { card: alex_on_handset(), writes: 1 }
  expect book.take_changes() == ["alex"]
  expect not book.has_changes()
}

test "a write never replaces an edit that the node hasn't read" {
  var book = handset_with_alex()
  based_on = book.read("alex")
  book.apply("alex", :set(:name, "Al"))
  expect not book.write(Write { id: "alex", based_on, card: alex() })
  expect book.read("alex").card?.name == "AL"
}

test "people add, change and remove numbers" {
  var book = handset_with_alex()
  book.apply("alex", :change_phone(phone("555-0101"), phone("555-0199")))
  book.apply("alex", :remove_phone(phone("5550102")))
  book.apply("alex", :add_phone(phone("(555) 0177")))
  expect book.read("alex").card?.phones == phones(["5550199", "5550177"])
}

test "the count of writes outlives the card" {
  var book = handset_with_alex()
  book.apply("alex", :delete)
  expect book.read("alex") == Slot { card: none, writes: 1 }
}

test "a book refuses what a person couldn't do in it" {
  var book = handset_with_alex()
  expect book.apply("alex", :add(Card {})) fails :id_taken
  expect book.apply("bo", :delete) fails :no_such_contact
  expect book.apply("alex", :set(:email, "a@b.c")) fails :omitted_detail
  expect book.apply("bo", :add(alex())) fails :omitted_detail
  expect book.apply("alex", :add_phone(phone("7"))) fails :too_many_phones
  expect book.apply(
    "alex",
    :change_phone(phone("5550101"), phone("555-0102")),
  ) fails :repeated_phone
  expect book.apply("alex", :remove_phone(phone("5550103"))) fails :no_such_phone
}

test "new limits refit each card at once, which is announced but is no write" {
  var book = Book(Limits {})
  book.apply("alex", :add(alex()))
  _ = book.take_changes()
  book.refit(handset())
  expect book.read("alex") == Slot { card: alex_on_handset(), writes: 0 }
  expect book.take_changes() == ["alex"]
  expect book.apply("alex", :set(:email, "a@b.c")) fails :omitted_detail
}

test "refitting brings nothing back" {
  var book = handset_with_alex()
  book.refit(Limits {})
  expect book.read("alex") == Slot { card: alex_on_handset(), writes: 1 }
}

// Otherwise a node would rewrite what a person has just typed.
test "storing a card twice distorts it no further" (limits: Limits, card: Card) {
  expect limits.store(limits.store(card)) == limits.store(card)
}
