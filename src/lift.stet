// Lifts a person's edits from a book's card into the full contact.
import ./card { Card, Detail, Field, differences, displaced_numbers, has_moved }
import ./contact { Contact, NodeId }
import ./letters { Alphabet }
import ./limits { Limits }
import ./restore { restore }
import ./typing { Typing }

// What a node believes about one card in its book.
pub data View {
  expected: Card? = none,  // What the book reads back until a person edits it.
  source: Card = Card {},  // The full texts that `expected` stands for.
  draft: Draft? = none,

  // If the card has been refitted and not yet rewritten, the strictest limits that it has had.
  earlier: Limits? = none,
}

// A person's edits to a card that have been read but not lifted. They're only kept from one step to
// the next if the book refits the card before its node has noticed them.
pub data Draft {
  before: Card?,
  meant: Map<Field, Text> = Map(),  // The full value of each field that was edited.
  numbers: Card = Card {},  // The numbers in their new order, with any that a refit has dropped.
}

pub fn Draft.is_undone_by(self, field: Field, typed: Str) -> Bool {
  @meant.has(field) and typed == if @before is some(card) { card.value(field) } else { "" }
}

// One field of the full contact, before and after a lift.
pub data Change { field: Field, before: Text, after: Text, is_move: Bool = false }

pub type Lifted = added | deleted | changed(List<Change>)

pub spec fn value_on(card: Card?, field: Field) -> Str {
  if card is some(shown) { shown.value(field) } else { "" }
}

pub spec fn has_moved_on(expected: Card?, seen: Card?, field: Field) -> Bool {
  expected is some(before) and seen is some(after) and has_moved(before, after, field)
}

// Returns the full value of an edit that's in the draft.
pub spec fn View.drafted(self, field: Field) -> Text? { (try @draft).meant.get(field) }

// Whether a card that's still there has an edit to the field, from before or after any refit.
pub spec fn View.is_edited(self, seen: Card?, field: Field) -> Bool {
  if seen is none { return false }
  if value_on(seen, field) == value_on(@expected, field) { return @drafted(field) is not none }
  not (@draft is some(draft) and draft.is_undone_by(field, value_on(seen, field)))
}

// Whether that edit was to clear the field, which the person could see.
pub spec fn View.is_cleared(self, seen: Card?, field: Field) -> Bool {
  if value_on(seen, field) == value_on(@expected, field) {
    @drafted(field) == ""
  } else {
    value_on(seen, field) == ""
  }
}

// A draft has its own order of numbers.
pub spec fn View.may_have_moved(self, seen: Card?, field: Field) -> Bool {
  if @draft is none { has_moved_on(@expected, seen, field) } else { field is :phone(_) }
}

// Whatever differs between the card that was expected and the one that was seen is a person's edit,
// as is whatever is in the draft, and nothing else is. Returns none if nobody edited the card.
pub fn lift(
  edit contact: Contact,
  edit view: View,
  seen: Card?,
  limits: Limits,
  now: Int,
  author: NodeId,
) -> Lifted? {
  spec was = old view
  claim view.expected == seen and view.draft is none
  claim if seen == was.expected and was.draft is none { result is none }
  claim if result is none { identical(contact, old contact) }
  claim if (seen is none) != (was.unedited() is none) { result is not none }
  claim if result is not none { contact.is_deleted == (seen is none) }

  // A field that nobody has edited is left alone, and so is every field of a deleted card. A number
  // that has moved only changes its place.
  claim every field: Field {
    if not was.is_edited(seen, field) {
      contact.last_edit(field) == (old contact).last_edit(field)
        and (was.may_have_moved(seen, field)
          or contact.registers.get(field) == (old contact).registers.get(field))
    }
  }

  // Any other field gets an edit that beats all that this node has heard of.
  claim every field: Field {
    if was.is_edited(seen, field) {
      contact.registers.get(field) is some(register)
        and register.stamp.time > old contact.stamp.time
    }
  }

  // A field becomes empty exactly when a person has cleared it.
  claim every field: Field {
    if was.is_edited(seen, field) { (contact.value(field) == "") == was.is_cleared(seen, field) }
  }

  // The card then stands for the text that was lifted from it.
  claim every detail: Detail {
    if was.is_edited(seen, :detail(detail)) {
      view.source.detail(detail) == contact.value(:detail(detail))
    }
  }

  claim contact.covers(old contact)

  card = seen else {
    was_there = view.unedited() is not none
    view = View {}
    if not was_there { return none }
    contact.begin_edit(now, author, is_deleted: true)
    return :deleted
  }

  view.read(card, contact, limits)
  draft = try view.draft.take()
  displaced = displaced_numbers(draft.before else Card {}, draft.numbers)
  if draft.meant.is_empty() and displaced.is_empty() and draft.before is not none { return none }
  contact.begin_edit(now, author, is_deleted: false)
  var changes = List<Change>()
  for field, after in draft.meant {
    invariant every each: Field {
      if draft.meant.has(each) and not _rest.has(each) {
        contact.registers.get(each) is some(register)
          and register.stamp == contact.stamp
          and register.value == draft.meant[each]
          and if each is :detail(detail) { view.source.detail(detail) == register.value }
      } else {
        contact.registers.get(each) == (old contact).registers.get(each)
      }
    }

    changes.push(Change { field, before: contact.value(field), after })
    contact.set(field, after)
    if field is :detail(detail) { view.source.set_detail(detail, after) }
  }

  for plain in displaced {
    contact.place_phone(plain, draft.numbers.phone_before(plain))
    field = Field.phone(plain)
    if not draft.meant.has(field) {
      value = contact.value(field)
      changes.push(Change { field, before: value, after: value, is_move: true })
    }
  }

  if draft.before is none { :added } else { :changed(changes) }
}

// Returns the card from before any edit that has yet to be lifted.
pub fn View.unedited(self) -> Card? {
  if @draft is some(draft) { draft.before } else { @expected }
}

// The book's limits are changing, and it's about to refit `card`. That won't look like an edit, and
// won't lose one that's on the card now.
pub fn View.refit(edit self, card: Card, contact: Contact, limits: Limits, new_limits: Limits) {
  claim @expected == new_limits.store(card) and @has_edits_of(old self, card)

  @read(card, contact, limits)
  @expected = new_limits.store(card)
  @earlier = new_limits.with_text_limits(@earlier else limits)
}

// Whether the draft has just the edits that `was` finds on the card.
pub spec fn View.has_edits_of(self, was: View, card: Card) -> Bool {
  (@unedited() is none) == (was.unedited() is none) and every field: Field {
    match @drafted(field) {
      some(value) => was.is_edited(card, field) and (value == "") == was.is_cleared(card, field)
      none => not was.is_edited(card, field)
    }
  }
}

// Adds whatever is unexpected on the card to the draft.
fn View.read(edit self, card: Card, contact: Contact, limits: Limits) {
  claim @expected == card and @has_edits_of(old self, card)
  claim (@draft is none) == (old @draft is none and old @expected == card)
  claim if old @draft is none and @draft is some(draft) {
    draft.before == old @expected and draft.numbers.phones == card.phones
  }

  @follow_hidden_changes(contact, limits)
  if card == @expected { return }
  expected = replace(edit @expected, card)
  shown = expected else Card {}
  draft = @draft.take() else Draft { before: expected }
  var meant = copy draft.meant
  fields = differences(shown, card)
  for at, field in fields {
    invariant every each: Field {
      if not fields[..at].has(each) {
        meant.get(each) == draft.meant.get(each)
      } else if draft.is_undone_by(each, card.value(each)) {
        not meant.has(each)
      } else {
        meant.get(each) is some(value) and (value == "") == (card.value(each) == "")
      }
    }

    typed = card.value(field)
    if draft.is_undone_by(field, typed) {
      meant.swap_remove(field)
      continue
    }

    source = if draft.meant.has(field) { draft.meant[field][..] } else { @source.value(field) }
    meant[field] = full_value(
      limits,
      @earlier,
      field,
      Typing { source, shown: shown.value(field), typed },
      current: if contact.is_filled_in(field) { "" } else { contact.value(field) },
    )
  }

  dropped = draft.numbers.phones.filter(phone => {
    shown.find_phone(phone.plain) is none and card.find_phone(phone.plain) is none
  })

  @draft = Draft { before: draft.before, meant, numbers: Card { phones: card.phones + dropped } }
}

// Another book may have changed just the hidden part of a text, which takes no write to this one.
// The card then stands for the new text, even after a further change that has yet to be written.
fn View.follow_hidden_changes(edit self, contact: Contact, limits: Limits) {
  shown = @expected else return
  for detail in Detail.all {
    current = contact.value(:detail(detail))
    if current == @source.detail(detail) { continue }
    if limits.store_detail(detail, current) == shown.detail(detail)
        or (@earlier is some(earlier)
          and earlier.store_detail(detail, current) == shown.detail(detail)) {
      @source.set_detail(detail, current)
    }
  }
}

// Returns what a person meant by a value that their book may have distorted. If the contact already
// has a value that would look the same there, such as a number that the book had no room for, it
// keeps its spelling. `current` leaves out what an enrolled card added, which loses to any edit.
fn full_value(
  limits: Limits,
  earlier: Limits?,
  field: Field,
  typing: Typing,
  current: Str,
) -> Text {
  claim (result == "") == (typing.typed == "")

  if typing.typed == "" { return "" }
  match field {
    :phone(_) => if limits.has_plain_numbers and current != "" { current } else { typing.typed }
    :detail(detail) => {
      if limits.store_detail(detail, current) == typing.typed { return current }
      restore(Alphabet { earlier: earlier else limits, present: limits }, detail, typing)
    }
  }
}
