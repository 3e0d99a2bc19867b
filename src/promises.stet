// The promises that are proved of a book and its node's rules working together. The spec's own are
// `unseen_field_survives`, `editing_a_number_keeps_the_name` and `writing_stops`. The others are
// about refits, enrollments and edits at awkward moments. Each function plays out a story from any
// state, with any limits. world_promises.stet carries the spec's as far as the other books' cards.
import ./addition { add_card }
import ./book { Book, ContactId, Edit }
import ./card { Card, Field }
import ./contact { Contact, Enrollment, NodeId }
import ./entry { Entry }
import ./limits { Limits }
import ./node { Message, Node }

// The node looks at the card, and makes the write that it decides on, if any.
fn bring_up_to_date(edit entry: Entry, edit book: Book, id: Str, now: Int, node: NodeId) {
  claim identical(book.limits, old book.limits)
  claim book.read(id).card == book.limits.store_or_delete(entry.contact.card())
  claim entry.prediction(book.read(id), book.limits) == book.read(id).card
  claim entry.view.draft is none

  if entry.sync(id, book.read(id), book.limits, now, node).write is some(write) {
    _ = book.write(write)
  }
}

// A field that's on the card neither before nor after a person's edit is left as it was. That
// covers a number that the book had no room for, and a detail that it omits, whatever the edit.
pub fn unseen_field_survives(
  take entry: Entry,
  take book: Book,
  id: Str,
  change: Edit,
  field: Field,
  now: Int,
  node: NodeId,
) -> Bool {
  claim result

  bring_up_to_date(edit entry, edit book, id, now, node)
  before = copy entry.contact.registers.get(field)
  is_omitted = field is :detail(detail) and book.limits.omits(detail)
  was_unseen = if book.read(id).card is some(card) { card.value(field) == "" } else { true }
  book.apply(id, change) catch _ { return true }
  is_unseen = if book.read(id).card is some(card) { card.value(field) == "" } else { true }
  _ = entry.sync(id, book.read(id), book.limits, now, node)
  not (is_omitted or (was_unseen and is_unseen)) or entry.contact.registers.get(field) == before
}

pub fn editing_a_number_keeps_the_name(
  take entry: Entry,
  take book: Book,
  id: Str,
  change: Edit,
  now: Int,
  node: NodeId,
) -> Bool {
  claim result

  if change is not :add_phone(_) | :change_phone(_, _) | :remove_phone(_) { return true }
  bring_up_to_date(edit entry, edit book, id, now, node)
  before = copy entry.contact.registers.get(:detail(:name))
  book.apply(id, change) catch _ { return true }
  _ = entry.sync(id, book.read(id), book.limits, now, node)
  entry.contact.registers.get(:detail(:name)) == before
}

// With no new edit or message, one write is the last: its echo causes neither a write nor a change
// to pass on, and leaves the node in a state where the same holds again.
pub fn writing_stops(take entry: Entry, take book: Book, id: Str, now: Int, node: NodeId) -> Bool {
  claim result

  bring_up_to_date(edit entry, edit book, id, now, node)
  slot = book.read(id)
  echo = entry.sync(id, slot, book.limits, now, node)
  again = entry.sync(id, slot, book.limits, now, node)
  echo.write is none and echo.lifted is none and again.write is none and again.lifted is none
}

// A person edits a card that's up to date, and the book's limits change before its node looks. Each
// field that they changed still gets an edit, which empties it only if they cleared it, however
// little of it the book has kept.
pub fn edit_survives_a_refit(
  take entry: Entry,
  take book: Book,
  id: Str,
  change: Edit,
  limits: Limits,
  field: Field,
  now: Int,
  node: NodeId,
) -> Bool {
  claim result

  bring_up_to_date(edit entry, edit book, id, now, node)
  heard_of = entry.contact.stamp.time
  shown = book.read(id).card else Card {}
  book.apply(id, change) catch _ { return true }
  typed = book.read(id).card else return true
  entry.refit(book.read(id), book.limits, limits)
  book.refit(limits)
  _ = entry.sync(id, book.read(id), book.limits, now, node)
  typed.value(field) == shown.value(field)
    or (entry.contact.registers.get(field) is some(register)
      and register.stamp.time > heard_of
      and (register.value == "") == (typed.value(field) == ""))
}

// A card is added to our copy, and then a copy arrives with people's edits, made at any time. The
// contact is deleted or not, and each field that they edited ends up, just as without the card.
pub fn additions_lose_to_people(
  take ours: Contact,
  theirs: Contact,
  card: Card,
  enrollment: Enrollment,
  field: Field,
) -> Bool {
  claim result

  without_card = ours.merged(theirs)
  _ = add_card(edit ours, card, enrollment)
  with_card = ours.merged(theirs)
  is_edited = theirs.registers.has(field) and not theirs.is_filled_in(field)
  with_card.is_deleted == without_card.is_deleted
    and (not is_edited or with_card.registers.get(field) == without_card.registers.get(field))
}

// All that can happen to a book and its node, between its enrollment and a wipe.
pub type Happening =
  | person_edits(ContactId, Edit)
  | message_arrives(Message)
  | limits_change(Limits)
  | node_scans
  | node_writes
  | node_sends
  | node_restarts

spec fn Happening.touches(self, id: Str, field: Field) -> Bool {
  self is :person_edits(edited, change) and edited == id and change.touches(field)
}

// Plays out any happenings in any order, so a person may edit while a write is waiting, after one
// was lost in a crash, or before its echo is read. Returns the contact as the messages alone would
// have left it. A field that no person touched ends up the same, whatever the book does to it.
pub fn only_messages_change_an_untouched_field(
  edit node: Node,
  edit book: Book,
  story: [(Int, Happening)],
  id: Str,
  field: Field,
) -> Contact {
  spec is_untouched = (old node).expects(old book, id, field)
    and every (_, each) in story { not each.touches(id, field) }
  claim if is_untouched { node.contact(id).last_edit(field) == result.last_edit(field) }

  var heard = if node.saved.get(id) is some(record) {
    record.entry.contact
  } else {
    Contact.unknown()
  }

  for (now, happening) in story {
    invariant if is_untouched {
      node.expects(book, id, field) and node.contact(id).last_edit(field) == heard.last_edit(field)
    }

    match happening {
      :person_edits(edited, change) => book.apply(edited, change) catch _ {}
      :message_arrives(message) => {
        node.receive(message, now)
        if message.id == id and message.body is :update(theirs) { heard = heard.merged(theirs) }
      }
      :limits_change(limits) => node.refit(edit book, limits)
      :node_scans => _ = node.scan(edit book, now)
      :node_writes => if node.writes_waiting() > 0 { node.write_one(edit book) }
      :node_sends => _ = node.send(now, retry_after: 1)
      :node_restarts => node.restart(book, now)
    }
  }

  heard
}
