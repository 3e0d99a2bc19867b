// Lifts a person's edits from a book's card into the full contact.
import ./card { Card, Detail, Field, differences, displaced_numbers, has_moved }
import ./contact { Contact, NodeId }
import ./limits { Limits }
import ./restore { restore }

// What a node believes about one card in its book.
pub data View {
  expected: Card? = none,  // What the book reads back until a person edits it.
  source: Card = Card {},  // The full texts that `expected` stands for.
}

// One field of the full contact, before and after a lift.
pub data Change { field: Field, before: Text, after: Text, is_move: Bool = false }

pub type Lifted = added | deleted | changed(List<Change>)

pub spec fn value_on(card: Card?, field: Field) -> Str {
  if card is some(shown) { shown.value(field) } else { "" }
}

pub spec fn has_moved_on(expected: Card?, seen: Card?, field: Field) -> Bool {
  expected is some(before) and seen is some(after) and has_moved(before, after, field)
}

// Whatever differs between the card that was expected and the one that was seen is a person's edit,
// and nothing else is. Returns none if nobody edited the card.
pub fn lift(
  edit contact: Contact,
  edit view: View,
  seen: Card?,
  limits: Limits,
  now: Int,
  author: NodeId,
) -> Lifted? {
  claim view.expected == seen
  claim if seen == old view.expected { result is none }
  claim if result is none { identical(contact, old contact) }
  claim if (seen is none) != (old view.expected is none) { result is not none }
  claim if result is not none { contact.is_deleted == (seen is none) }

  // A field that reads back as expected is left alone, and so is every field of a deleted card. A
  // number that has moved only changes its place.
  claim every field: Field {
    if seen is none or value_on(seen, field) == value_on(old view.expected, field) {
      contact.last_edit(field) == (old contact).last_edit(field)
        and (has_moved_on(old view.expected, seen, field)
          or contact.registers.get(field) == (old contact).registers.get(field))
    }
  }

  // Any other field gets an edit that beats all that this node has heard of.
  claim every field: Field {
    if seen is not none and value_on(seen, field) != value_on(old view.expected, field) {
      contact.registers.get(field) is some(register)
        and register.stamp.time > old contact.stamp.time
    }
  }

  // A field becomes empty exactly when a person has cleared it.
  claim every field: Field {
    if seen is not none and value_on(seen, field) != value_on(old view.expected, field) {
      (contact.value(field) == "") == (value_on(seen, field) == "")
    }
  }

  // The card then stands for the text that was lifted from it.
  claim every detail: Detail {
    if seen is not none
        and value_on(seen, :detail(detail)) != value_on(old view.expected, :detail(detail)) {
      view.source.detail(detail) == contact.value(:detail(detail))
    }
  }

  claim contact.covers(old contact)

  view.follow_hidden_changes(contact, limits)
  if seen == view.expected { return none }
  expected = replace(edit view.expected, seen)
  card = seen else {
    contact.begin_edit(now, author, is_deleted: true)
    view.source = Card {}
    return :deleted
  }

  shown = expected else Card {}
  fields = differences(shown, card)
  displaced = displaced_numbers(shown, card)
  if fields.is_empty() and displaced.is_empty() and expected is not none { return none }
  contact.begin_edit(now, author, is_deleted: false)
  var changes = List<Change>()
  for at, field in fields {
    invariant every done in fields[..at] {
      contact.registers.get(done) is some(register)
        and register.stamp == contact.stamp
        and (register.value == "") == (card.value(done) == "")
        and if done is :detail(detail) { view.source.detail(detail) == register.value }
    }

    before: Text = contact.value(field)
    after = full_value(
      limits,
      field,
      Typing {
        source: view.source.value(field),
        shown: shown.value(field),
        typed: card.value(field),
      },
      current: if contact.is_filled_in(field) { "" } else { before },
    )
    contact.set(field, after)
    if field is :detail(detail) { view.source.set_detail(detail, after) }
    changes.push(Change { field, before, after })
  }

  for plain in displaced {
    contact.place_phone(plain, card.phone_before(plain))
    field = Field.phone(plain)
    if shown.value(field) == card.value(field) {
      value = contact.value(field)
      changes.push(Change { field, before: value, after: value, is_move: true })
    }
  }

  if expected is none { :added } else { :changed(changes) }
}

// Another book may have changed just the hidden part of a text, which takes no write to this one.
// The card then stands for the new text, even after a further change that has yet to be written.
fn View.follow_hidden_changes(edit self, contact: Contact, limits: Limits) {
  shown = @expected else return
  for detail in Detail.all {
    current = contact.value(:detail(detail))
    if current != @source.detail(detail)
        and limits.store_detail(detail, current) == shown.detail(detail) {
      @source.set_detail(detail, current)
    }
  }
}

// The book showed a field's `source` as `shown`, and a person changed that to `typed`.
data Typing { source: Str, shown: Str, typed: Str }

// Returns what a person meant by a value that their book may have distorted. If the contact already
// has a value that would look the same there, such as a number that the book had no room for, it
// keeps its spelling. `current` leaves out what an enrolled card added, which loses to any edit.
fn full_value(limits: Limits, field: Field, typing: Typing, current: Str) -> Text {
  claim (result == "") == (typing.typed == "")

  if typing.typed == "" { return "" }
  match field {
    :phone(_) => if limits.has_plain_numbers and current != "" { current } else { typing.typed }
    :detail(detail) => {
      if limits.store_detail(detail, current) == typing.typed { return current }
      restore(limits, detail, typing.source, typing.shown, typing.typed)
    }
  }
}
