import ./book { Book }
import ./samples { alex, alex_on_handset, handset, phone, phones }

// A handset, and its node's entry for Alex, who has just arrived from another book.
data Pair { book: Book, entry: Entry }

fn arrived() -> Pair {
  var entry = Entry {}
  _ = entry.sync("alex", Slot { card: alex() }, Limits {}, 1, 0)
  Pair { book: Book(handset()), entry: Entry { contact: entry.contact } }
}

fn Pair.sync(edit self) -> Outcome { @entry.sync("alex", @book.read("alex"), @book.limits, 2, 1) }

fn Pair.sync_and_write(edit self) { expect @sync().write is some(write) and @book.write(write) }

fn Pair.rename_elsewhere(edit self, name: Str) {
  @entry.contact.begin_edit(2, 0, is_deleted: false)
  @entry.contact.set(:detail(:name), name)
}

fn Pair.name(self) -> Text { @entry.contact.value(:detail(:name)) }

test "a write's echo is reported once, with each distortion, and changes nothing" {
  var pair = arrived()
  pair.sync_and_write()
  outcome = pair.sync()
  expect outcome.lifted is none and outcome.write is none
  expect outcome.echo is some(:of_card(found))
    and found.map(each => "{each.wrote} > {each.read}") == [
      "Alexandria Montgomery-Smythe > ALEXANDRIA M",
      "Café Zoë > CAFE ZOE",
      "alex@example.com > ",
      "555-0101 > 5550101",
      "555-0102 > 5550102",
      "555-0103 > ",
    ]
  expect pair.entry.contact.card() == alex()
  expect pair.sync() == Outcome { echo: none, lifted: none, write: none }
}

test "an edit that's made before the echo is read is told apart from it" {
  var pair = arrived()
  pair.sync_and_write()
  pair.book.apply("alex", :change_phone(phone("5550102"), phone("5550199")))
  outcome = pair.sync()
  expect outcome.echo is some(:of_card(found)) and found.size == 5
  expect pair.entry.contact.card()
    == Card { ..alex(), phones: phones(["555-0101", "5550199", "555-0103"]) }
}

test "a change that the book couldn't show takes no write" {
  var pair = arrived()
  pair.sync_and_write()
  pair.rename_elsewhere("Alexandria Morgan")
  expect pair.sync().write is none
}

// These two leave the very same card in the book.
test "a write that was lost is made again, and one that a person undid is an edit" {
  is_lost = each(true, false)
  var pair = arrived()
  pair.sync_and_write()
  pair.rename_elsewhere("Lexi")
  if is_lost {
    _ = pair.sync()
  } else {
    pair.sync_and_write()
    pair.book.apply("alex", :set(:name, "Alexandria M"))
  }

  expect pair.book.read("alex").card == alex_on_handset()
  outcome = pair.sync()
  expect (outcome.write is not none) == is_lost
  expect pair.name() == if is_lost { "Lexi" } else { "ALEXANDRIA M" }
}

test "a card that never landed isn't taken for a deletion" {
  var pair = arrived()
  _ = pair.sync()
  pair.sync_and_write()
  pair.book.apply("alex", :delete)
  expect pair.sync().lifted == :deleted
}

test "a deletion's echo isn't a second deletion" {
  var pair = arrived()
  pair.sync_and_write()
  pair.entry.contact.begin_edit(2, 0, is_deleted: true)
  pair.sync_and_write()
  expect pair.sync() == Outcome { echo: :of_deletion, lifted: none, write: none }
}
