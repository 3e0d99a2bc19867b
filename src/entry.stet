// The rules that a node follows between its book and its copy of one contact. An Entry is saved
// whole after each call, and before anything that the call asked for is done.
import ./book { Slot, Write }
import ./card { Card, Field, differences }
import ./contact { Contact, NodeId }
import ./lift { Lifted, View, lift, value_on }
import ./limits { Limits }

// A write that the node decided on, and that may or may not have reached the book.
pub data Pending { card: Card?, writes_before: Int }

pub data Entry {
  contact: Contact = Contact.unknown(),
  view: View = View {},
  pending: Pending? = none,
  unlisted: Echo? = none,  // The echo of a write that was read back just before a refit.
}

// A field that read back differently from how it was written, just as the limits predicted.
pub data Distortion { field: Field, wrote: Text, read: Text }

// The node's own write, coming back from the book as a change.
pub type Echo =
  | of_deletion
  | of_card(List<Distortion>)
  | edited_over  // A person has since edited every field that the book distorted.

pub data Outcome { echo: Echo?, lifted: Lifted?, write: Write? }

// Returns the card that the book holds if no person has edited it since the node last looked.
pub spec fn Entry.prediction(self, slot: Slot, limits: Limits) -> Card? {
  if @pending is some(pending) and slot.writes > pending.writes_before {
    some(limits.store(try pending.card))
  } else {
    @view.expected
  }
}

// Returns the view that the node compares the card with.
pub spec fn Entry.view_of(self, slot: Slot, limits: Limits) -> View {
  View { expected: @prediction(slot, limits), draft: @view.draft }
}

// Whether the book keeps every field of the last write just as it was written.
spec fn Entry.is_written_exactly(self, limits: Limits) -> Bool {
  @pending is some(pending)
    and pending.card is some(written)
    and every field: Field { limits.store(written).value(field) == written.value(field) }
}

// Whether the card is just what a book with these limits makes of the contact.
pub spec fn is_stored(limits: Limits, card: Card?, contact: Contact) -> Bool {
  contact.card() returns _
    and limits.store_or_delete(contact.card()) returns _
    and card == limits.store_or_delete(contact.card())
}

// Reads the book's slot, lifts any edits, and decides whether to write. The caller has to drop any
// earlier write for this contact that it hasn't made yet.
pub fn Entry.sync(
  edit self,
  id: Str,
  slot: Slot,
  limits: Limits,
  now: Int,
  author: NodeId,
) -> Outcome {
  spec view = (old self).view_of(slot, limits)

  // An echo is never an edit.
  claim if slot.card == view.expected and view.draft is none { result.lifted is none }
  claim if result.lifted is none { identical(@contact, old @contact) }

  // An echo with no distortion is of a write that had none.
  claim if result.echo is some(:of_card(found)) and found.is_empty() {
    (old self).is_written_exactly(limits) or result.echo == old @unlisted
  }

  // A contact is only deleted by a person who deletes its card.
  claim if result.lifted is not none { @contact.is_deleted == (slot.card is none) }

  // Only the fields that a person changed are lifted, and each of those is.
  claim every field: Field {
    if not view.is_edited(slot.card, field) {
      @contact.last_edit(field) == (old @contact).last_edit(field)
        and (view.may_have_moved(slot.card, field)
          or @contact.registers.get(field) == (old @contact).registers.get(field))
    } else {
      @contact.registers.get(field) is some(register)
        and register.stamp.time > old @contact.stamp.time
        and not @contact.is_filled_in(field)
    }
  }

  // A field is erased only by a person who saw it and cleared it, and no edit is ever forgotten.
  claim every field: Field {
    if (old @contact).value(field) != "" and @contact.value(field) == "" {
      view.is_edited(slot.card, field) and view.is_cleared(slot.card, field)
    }
  }

  claim every field: Field {
    if view.is_edited(slot.card, field) {
      (@contact.value(field) == "") == view.is_cleared(slot.card, field)
    }
  }

  claim @contact.covers(old @contact)

  // It writes exactly when that would change what the book shows, and remembers the write.
  claim (result.write is none) == (slot.card == limits.store_or_delete(@contact.card()))
  claim @view.expected == slot.card and @view.draft is none
  claim match result.write {
    none => @pending is none
    some(write) => write.id == id
      and write.based_on == slot
      and write.card == @contact.card()
      and @pending == Pending { card: write.card, writes_before: slot.writes }
  }

  echo = @read_back_write(slot, limits) else @unlisted.take()
  lifted = lift(edit @contact, edit @view, slot.card, limits, now, author)
  card = @contact.card()
  if slot.card == limits.store_or_delete(card) {
    @view.earlier = none
    return Outcome { echo, lifted, write: none }
  }

  @pending = Pending { card, writes_before: slot.writes }
  Outcome { echo, lifted, write: Write { id, based_on: slot, card } }
}

// The refit won't look like an edit. Each edit that's on the card is kept, and no other is made.
pub spec fn Entry.is_refit_of(
  self,
  was: Entry,
  slot: Slot,
  limits: Limits,
  new_limits: Limits,
) -> Bool {
  @pending is none and match slot.card {
    some(card) => new_limits.store(card) returns _
      and @view.expected == new_limits.store(card)
      and @view.has_edits_of(was.view_of(slot, limits), card)
    none => identical(@view.draft, was.view.draft)
  }
}

// The book is about to refit the slot's card to new limits. The caller has to drop any write for
// this contact that it hasn't made yet.
pub fn Entry.refit(edit self, slot: Slot, limits: Limits, new_limits: Limits) {
  claim identical(@contact, old @contact) and @is_refit_of(old self, slot, limits, new_limits)
  claim if @unlisted is some(:of_card(found)) and found.is_empty() {
    (old self).is_written_exactly(limits) or @unlisted == old @unlisted
  }

  if @read_back_write(slot, limits) is some(echo) { @unlisted = echo }
  if slot.card is some(card) { @view.refit(card, @contact, limits, new_limits) }
}

// Forgets the last write if it never landed. If it did, predicts what the book made of it.
fn Entry.read_back_write(edit self, slot: Slot, limits: Limits) -> Echo? {
  claim @view.expected == (old self).prediction(slot, limits)
  claim identical(@view.draft, old @view.draft)
  claim @pending is none and identical(@contact, old @contact)
  claim if result is some(:of_card(found)) and found.is_empty() {
    (old self).is_written_exactly(limits)
  }

  pending = try @pending.take()
  if slot.writes <= pending.writes_before { return none }
  written = pending.card else {
    @view = View { draft: @view.draft }
    return :of_deletion
  }

  predicted = limits.store(written)
  @view = View { expected: predicted, source: written, draft: @view.draft }
  echo_of(written, predicted, seen: slot.card else predicted)
}

// Leaves out any field that a person has edited since the write.
fn echo_of(written: Card, predicted: Card, seen: Card) -> Echo {
  claim if result is :of_card(found) and found.is_empty() {
    every field: Field { predicted.value(field) == written.value(field) }
  }

  distorted = differences(predicted, written)
  unedited = distorted.filter(field => seen.value(field) == predicted.value(field))
  if unedited.is_empty() and not distorted.is_empty() { return :edited_over }
  :of_card(unedited.map(field => Distortion {
    field,
    wrote: written.value(field),
    read: seen.value(field),
  }))
}
