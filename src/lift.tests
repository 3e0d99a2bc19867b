import ./samples { alex, alex_on_handset, handset, phones }

fn full_alex() -> Contact {
  var contact = Contact.unknown(), view = View {}
  _ = lift(edit contact, edit view, alex(), Limits {}, 1, 0)
  contact
}

// Returns the full card after the handset's node has seen this one.
fn after_seeing(seen: Card?) -> Card? {
  var contact = full_alex(), view = View { expected: alex_on_handset(), source: alex() }
  _ = lift(edit contact, edit view, seen, handset(), 2, 1)
  contact.card()
}

fn with_numbers(card: Card, spellings: [Str]) -> Card { Card { ..card, phones: phones(spellings) } }

test "a new card becomes a contact" { expect full_alex().card() == alex() }

test "the handset's distortions aren't lifted" { expect after_seeing(alex_on_handset()) == alex() }

test "a changed number takes the old one's place, and nothing else changes" {
  expect after_seeing(with_numbers(alex_on_handset(), ["5550199", "5550102"]))
    == with_numbers(alex(), ["5550199", "555-0102", "555-0103"])
}

test "a number that's added in a freed slot goes before the hidden one" {
  expect after_seeing(with_numbers(alex_on_handset(), ["5550102", "5550199"]))
    == with_numbers(alex(), ["555-0102", "5550199", "555-0103"])
}

test "removing every number on the handset keeps the hidden one" {
  expect after_seeing(with_numbers(alex_on_handset(), [])) == with_numbers(alex(), ["555-0103"])
}

test "typing the hidden number moves it up, and keeps its spelling" {
  expect after_seeing(with_numbers(alex_on_handset(), ["5550103", "5550102"]))
    == with_numbers(alex(), ["555-0103", "555-0102"])
}

test "clearing a detail and deleting the card are real edits" {
  expect after_seeing(Card { ..alex_on_handset(), company: "" }) == Card { ..alex(), company: "" }
  expect after_seeing(none) is none
}

test "a lift reports the full values that it changed" {
  var contact = full_alex(), view = View { expected: alex_on_handset(), source: alex() }
  seen = Card { ..alex_on_handset(), company: "ACME" }
  expect lift(edit contact, edit view, seen, handset(), 2, 1)
    == :changed([Change { field: :detail(:company), before: "Café Zoë", after: "ACME" }])
  expect lift(edit contact, edit view, seen, handset(), 3, 1) is none
}

// Another book's new name has arrived, but hasn't been written, when the handset's edit is seen.
fn name_after_both(arrived: Str, typed: Str) -> Text {
  var contact = full_alex(), view = View { expected: alex_on_handset(), source: alex() }
  contact.begin_edit(2, 0, is_deleted: false)
  contact.set(:detail(:name), arrived)
  _ = lift(edit contact, edit view, Card { ..alex_on_handset(), name: typed }, handset(), 3, 1)
  contact.value(:detail(:name))
}

test name_after_both {
  "Alexandria Morgan", "ALEXA M"     => "ALEXA Morgan"
  "Alexandria Jones", "ALEXA M"      => "ALEXA Montgomery-Smythe"
  "Alexandria Jones", "ALEXANDRIA J" => "Alexandria Jones"
}

test "two corrections in a row, with no write between them, keep the hidden part" {
  var contact = full_alex(), view = View { expected: alex_on_handset(), source: alex() }
  for name in ["ALEXA M", "LEXI M"] {
    _ = lift(edit contact, edit view, Card { ..alex_on_handset(), name }, handset(), 2, 1)
  }

  expect contact.value(:detail(:name)) == "LEXI Montgomery-Smythe"
}

test "a first name that's changed twice, with no write between, keeps the surname" {
  var contact = full_alex(), view = View { expected: alex_on_handset(), source: alex() }
  for name in ["ALEXANDRINA ", "LEXI", "SANDRA"] {
    _ = lift(edit contact, edit view, Card { ..alex_on_handset(), name }, handset(), 2, 1)
    expect contact.value(:detail(:name)) == "{name.trim_end()} Montgomery-Smythe"
  }
}
