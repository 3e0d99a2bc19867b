import ./lift { View, lift }
import ./limits { Limits }
import ./samples { alex, contact_of, handset, phones }

fn describe(verdicts: [Verdict]) -> List<Text> {
  verdicts.map(each => "{if each.is_added { "added" } else { "dropped" }} {each.value}")
}

// A person changes the card from `before` to `after` at tick 2, in a book with no limits.
fn edited(take contact: Contact, before: Card, after: Card?) -> Contact {
  var view = View { expected: before, source: before }
  _ = lift(edit contact, edit view, after, Limits {}, 2, 0)
  contact
}

fn with_card(take contact: Contact, card: Card, enrollment: Enrollment = 1) -> Contact {
  _ = add_card(edit contact, card, enrollment)
  contact
}

fn bo(note: Str = "", numbers: [Str] = []) -> Card {
  Card { name: "Bo", note, phones: phones(numbers) }
}

test "a card adds what the contact never had, with its numbers last and in order" {
  var contact = contact_of(alex())
  card = Card {
    name: "ALEXANDRIA M",
    company: "OLD CO",
    note: "GATE 4",
    phones: phones(["9", "5550102", "8"]),
  }

  expect describe(add_card(edit contact, card, 1))
    == ["dropped OLD CO", "added GATE 4", "added 9", "added 8"]
  expect contact.card()
    == Card { ..alex(), note: "GATE 4", phones: alex().phones + phones(["9", "8"]) }
}

test "a card brings back nothing that a person removed" {
  card = bo("On leave", ["1"])
  var contact = edited(contact_of(card), card, bo())
  expect describe(add_card(edit contact, card, 1)) == ["dropped On leave", "dropped 1"]
  expect contact.card() == bo()
}

test "a card adds nothing to a deleted contact" {
  deleted = edited(contact_of(bo()), bo(), none)
  var contact = copy deleted
  expect add_card(edit contact, bo("Hi", ["1"]), 1).is_empty() and contact == deleted
}

test "a later card is compared with what an earlier one added" {
  var contact = with_card(contact_of(bo()), bo("Desk 12", ["2"]))
  expect describe(add_card(edit contact, bo("DESK 1", ["1", "2"]), 1)) == ["added 1"]
  expect describe(add_card(edit contact, bo("Desk 9"), 1)) == ["dropped Desk 9"]
  expect contact.card() == bo("Desk 12", ["2", "1"])
}

test "what a card adds loses to an edit, a removal or a deletion that hadn't been heard of" {
  start = contact_of(bo())
  added = with_card(start, bo("Old", ["1", "2-2"]))
  typed = bo("New", ["22", "3"])
  changed = edited(start, bo(), typed)
  expect added.merged(changed).card() == bo("New", ["22", "3", "1"])
  expect added.merged(edited(changed, typed, bo())).card() == bo("", ["1"])
  expect added.merged(edited(start, bo(), none)).card() is none
}

test "the earlier of two enrollments wins, and its numbers come first" {
  start = contact_of(bo())
  first = with_card(start, bo("A", ["5", "4"]), 1)
  second = with_card(start, bo("B", ["3", "(5)", "2"]), 2)
  expect first.merged(second).card() == bo("A", ["5", "4", "3", "2"])
}

test "an edit that's noticed after an addition arrives doesn't take the card's spelling" {
  var contact = with_card(contact_of(bo()), Card { name: "x", note: "Hi", phones: phones(["1-1"]) })
  var view = View { expected: Card { name: "BO" }, source: bo() }
  typed = Card { name: "BO", note: "HI", phones: phones(["11"]) }
  _ = lift(edit contact, edit view, typed, handset(), 2, 1)
  expect contact.card() == bo("HI", ["11"])
}
