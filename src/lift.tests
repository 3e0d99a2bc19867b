import ./samples { alex, alex_on_handset, contact_of, handset, phones }

// Returns the full card after the handset's node has seen this one.
fn after_seeing(seen: Card?) -> Card? {
  var contact = contact_of(alex()), view = View { expected: alex_on_handset(), source: alex() }
  _ = lift(edit contact, edit view, seen, handset(), 2, 1)
  contact.card()
}

fn with_numbers(card: Card, spellings: [Str]) -> Card { Card { ..card, phones: phones(spellings) } }

test "a new card becomes a contact" { expect contact_of(alex()).card() == alex() }

test "the handset's distortions aren't lifted" { expect after_seeing(alex_on_handset()) == alex() }

test "a changed number takes the old one's place, and nothing else changes" {
  expect after_seeing(with_numbers(alex_on_handset(), ["5550199", "5550102"]))
    == with_numbers(alex(), ["5550199", "555-0102", "555-0103"])
}

test "a number that's added in a freed slot goes before the hidden one" {
  expect after_seeing(with_numbers(alex_on_handset(), ["5550102", "5550199"]))
    == with_numbers(alex(), ["555-0102", "5550199", "555-0103"])
}

test "removing every number on the handset keeps the hidden one" {
  expect after_seeing(with_numbers(alex_on_handset(), [])) == with_numbers(alex(), ["555-0103"])
}

test "typing the hidden number moves it up, and keeps its spelling" {
  expect after_seeing(with_numbers(alex_on_handset(), ["5550103", "5550102"]))
    == with_numbers(alex(), ["555-0103", "555-0102"])
}

test "clearing a detail and deleting the card are real edits" {
  expect after_seeing(Card { ..alex_on_handset(), company: "" }) == Card { ..alex(), company: "" }
  expect after_seeing(none) is none
}

test "a lift reports the full values that it changed" {
  var contact = contact_of(alex()), view = View { expected: alex_on_handset(), source: alex() }
  seen = Card { ..alex_on_handset(), company: "ACME" }
  expect lift(edit contact, edit view, seen, handset(), 2, 1)
    == :changed([Change { field: :detail(:company), before: "Café Zoë", after: "ACME" }])
  expect lift(edit contact, edit view, seen, handset(), 3, 1) is none
}

// Another book's new name has arrived, but hasn't been written, when the handset's edit is seen.
fn name_after_both(arrived: Str, typed: Str) -> Text {
  var contact = contact_of(alex()), view = View { expected: alex_on_handset(), source: alex() }
  contact.begin_edit(2, 0, is_deleted: false)
  contact.set(:detail(:name), arrived)
  _ = lift(edit contact, edit view, Card { ..alex_on_handset(), name: typed }, handset(), 3, 1)
  contact.value(:detail(:name))
}

test name_after_both {
  "Alexandria Morgan", "ALEXA M"     => "ALEXA Morgan"
  "Alexandria Jones", "ALEXA M"      => "ALEXA Montgomery-Smythe"
  "Alexandria Jones", "ALEXANDRIA J" => "Alexandria Jones"
}

test "two corrections in a row, with no write between them, keep the hidden part" {
  var contact = contact_of(alex()), view = View { expected: alex_on_handset(), source: alex() }
  for name in ["ALEXA M", "LEXI M"] {
    _ = lift(edit contact, edit view, Card { ..alex_on_handset(), name }, handset(), 2, 1)
  }

  expect contact.value(:detail(:name)) == "LEXI Montgomery-Smythe"
}

test "a first name that's changed twice, with no write between, keeps the surname" {
  var contact = contact_of(alex()), view = View { expected: alex_on_handset(), source: alex() }
  for name in ["ALEXANDRINA ", "LEXI", "SANDRA"] {
    _ = lift(edit contact, edit view, Card { ..alex_on_handset(), name }, handset(), 2, 1)
    expect contact.value(:detail(:name)) == "{name.trim_end()} Montgomery-Smythe"
  }
}

// A card's view and its contact, in a book whose limits change before its node looks.
data Refitting { contact: Contact, view: View, limits: Limits, card: Card }

fn Refitting.new(limits: Limits) -> Refitting {
  card = limits.store(alex())
  Refitting {
    contact: contact_of(alex()),
    view: View { expected: card, source: alex() },
    limits,
    card,
  }
}

fn Refitting.refit(edit self, limits: Limits) {
  @view.refit(@card, @contact, @limits, limits)
  @card = limits.store(@card)
  @limits = limits
}

fn Refitting.look(edit self) -> Lifted? { lift(edit @contact, edit @view, @card, @limits, 2, 1) }

test "a refit is no edit" (first: Limits, others: List<Limits>) {
  var book = Refitting(first)
  for limits in others { book.refit(limits) }
  expect book.look() is none and book.contact == contact_of(alex())
}

test "edits that a refit cuts or drops are lifted whole" {
  edited = Card {
    ..with_numbers(alex(), ["555-0101", "555-0103", "555-0199"]),
    name: "Alexandria Moore",
    email: "am@example.com",
  }

  var book = Refitting(Limits {})
  book.card = edited
  book.refit(handset())
  if each(true, false) { book.refit(Limits {}) }
  expect book.look() is some(:changed(changes)) and changes.size == 4
  expect book.contact.card() == edited and book.look() is none
}

test "an edit from before a refit means what it did under the old limits" {
  var book = Refitting(handset())
  book.card.name = "ALEXANDRINA "
  book.card.phones[1] = phones(["5550103"])[0]
  book.refit(Limits {})
  _ = book.look()
  expect book.contact.card() == Card {
    ..with_numbers(alex(), ["555-0101", "555-0103"]),
    name: "ALEXANDRINA Montgomery-Smythe",
  }
}

test "edits on both sides of a refit are lifted as one" {
  var book = Refitting(Limits {})
  book.card = Card {
    ..with_numbers(alex(), ["555-0101", "7", "555-0102", "8"]),
    name: "Alexandria Moore",
  }

  book.refit(handset())
  book.card = Card { ..with_numbers(book.card, ["5550101", "9"]), name: "ALEXA M" }
  _ = book.look()
  expect book.contact.stamp.time == 2
  expect book.contact.card()
    == Card { ..with_numbers(alex(), ["555-0101", "9", "555-0102", "8"]), name: "ALEXA Moore" }
}

test "edits that undo each other across a refit are no edit" {
  var book = Refitting(handset())
  book.card = with_numbers(Card { ..book.card, name: "" }, ["5550101", "7"])
  book.refit(Limits {})
  book.card = alex_on_handset()
  expect book.look() is none and book.contact == contact_of(alex())
}

test "edits to a card that's refitted and then deleted are lost with it" {
  var book = Refitting(Limits {})
  book.card.name = "Lexi"
  book.refit(handset())
  expect lift(edit book.contact, edit book.view, none, handset(), 2, 1) == :deleted
  expect book.contact.value(:detail(:name)) == alex().name and book.view.draft is none
}

test "a refitted card follows another book's change to its hidden part" {
  var book = Refitting(handset())
  book.refit(Limits {})
  book.contact.begin_edit(2, 0, is_deleted: false)
  book.contact.set(:detail(:name), "Alexandria Morgan")
  book.card.name = "Alexa M"
  _ = book.look()
  expect book.contact.value(:detail(:name)) == "Alexa Morgan"
}

test "a cut word keeps its end through further edits, until the card is rewritten" (
  steps: List<(u8, Bool)>,
) {
  additions = [",", "-Li", " Jr", ", PhD"]
  var book = Refitting(handset()), meant = alex().name
  book.refit(Limits {})
  for (pick, is_noticed) in steps.first_items(5) {
    if Int(pick) % 5 < additions.size {
      book.card.name += additions[Int(pick) % 5]
      meant += additions[Int(pick) % 5]
    } else {
      book.card.name = "Dr {book.card.name}"
      meant = "Dr {meant}"
    }

    if is_noticed { _ = book.look() } else { book.refit(Limits {}) }
  }

  _ = book.look()
  expect book.contact.value(:detail(:name)) == meant
}

test "a cut word keeps its end when an earlier edit has made the room" {
  var book = Refitting(handset())
  for name in ["ALEX M", "ALEX M, JR"] {
    book.card.name = name
    _ = book.look()
  }

  expect book.contact.value(:detail(:name)) == "ALEX Montgomery-Smythe, JR"
}
