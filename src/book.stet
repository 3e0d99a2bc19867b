// A simulated address book. People edit it, and its sync node reads and writes it. It never says
// which of them changed a card.
import ./card { Card, Detail, Field, Phone }
import ./limits { Limits }

// Names one contact in every book. The book that adds a contact chooses it, and it's never reused.
pub type ContactId = Text

// What a node reads for one contact. `writes` counts the node's writes that the book has taken, and
// outlives the card, so a node can tell after a crash whether its last write landed.
pub data Slot { card: Card? = none, writes: Int = 0 }

// Replaces a card, or deletes it if `card` is none, provided that the slot is still `based_on`.
pub data Write { id: ContactId, based_on: Slot, card: Card? }

// What a person can do to a contact.
pub type Edit =
  | add(Card)
  | delete
  | set(Detail, Text)
  | add_phone(Phone)
  | change_phone(from: Phone, to: Phone)
  | remove_phone(Phone)

// Whether the person types in this field, or removes it.
pub spec fn Edit.touches(self, field: Field) -> Bool {
  match self {
    :add(_) => true
    :delete => false
    :set(detail, _) => field == :detail(detail)
    :add_phone(phone) | :remove_phone(phone) => field == :phone(phone.plain)
    :change_phone(from, to) => field == :phone(from.plain) or field == :phone(to.plain)
  }
}

pub table Refusal | message: Str {
  id_taken        | "that contact id has been used already"
  no_such_contact | "the book has no such contact"
  omitted_detail  | "the book doesn't store that field"
  too_many_phones | "the book has no room for that many numbers"
  repeated_phone  | "a card can't have the same number twice"
  no_such_phone   | "the card doesn't have that number"
}

pub type Book {
  pub readonly limits: Limits,
  pub readonly slots: Map<ContactId, Slot> = Map(),
  changed: Set<ContactId> = Set(),
}

pub fn Book.new(take limits: Limits) -> Book { Book { limits } }

pub fn Book.read(self, id: Str) -> Slot { @slots.get(id) else Slot {} }

pub fn Book.cards(self) -> Map<ContactId, Card> {
  Map.of_pairs(@slots.filter_map((id, slot) => some((id, try slot.card))))
}

pub fn Book.has_changes(self) -> Bool { not @changed.is_empty() }

pub spec fn Book.has_changed(self, id: Str) -> Bool { @changed.has(id) }

// Returns the contacts that anyone has changed since the last call.
pub fn Book.take_changes(edit self) -> List<ContactId> {
  claim every id: Text { result.has(id) == (old self).has_changed(id) }
  claim identical(self, Book { ..old self, changed: @changed }) and not @has_changes()

  replace(edit @changed, Set()).into_list()
}

// Returns false, and changes nothing, if a person has edited the card since the node read it.
pub fn Book.write(edit self, write: Write) -> Bool {
  claim result == ((old self).read(write.id) == write.based_on)
  claim result or identical(self, old self)
  claim if result {
    @read(write.id).card == @limits.store_or_delete(write.card)
      and @read(write.id).writes == write.based_on.writes + 1
  }

  if @read(write.id) != write.based_on { return false }
  card = @limits.store_or_delete(write.card)
  @slots[write.id] = Slot { card, writes: write.based_on.writes + 1 }
  @changed.add(write.id)
  true
}

// Whether the book has these limits and what they make of the other's cards, with no new write.
pub spec fn Book.is_refit_of(self, was: Book, limits: Limits) -> Bool {
  identical(@limits, limits) and every id: Text {
    limits.store_or_delete(was.read(id).card) returns _
      and @read(id).card == limits.store_or_delete(was.read(id).card)
      and @read(id).writes == was.read(id).writes
  }
}

// Replaces the book's limits, and makes each card fit them. That isn't a write.
pub fn Book.refit(edit self, limits: Limits) {
  claim @is_refit_of(old self, limits)
  claim every id: Text {
    @has_changed(id) == ((old self).has_changed(id) or (old self).slots.has(id))
  }

  @limits = limits
  ids = @slots.keys()
  for at, id in ids {
    invariant every each: Text {
      was = (old self).read(each)
      @read(each).writes == was.writes
        and if ids[..at].has(each) {
          limits.store_or_delete(was.card) returns _
            and @read(each).card == limits.store_or_delete(was.card)
        } else {
          @read(each).card == was.card
        }
        and @has_changed(each) == ((old self).has_changed(each) or ids[..at].has(each))
    }

    edit slot = @slots[id]
    slot.card = @limits.store_or_delete(slot.card)
    @changed.add(id)
  }
}

// Makes a person's edit. The book distorts what they type as it would a write, but it has no box in
// which to type a field that it can't store.
pub fn Book.apply(edit self, id: Str, change: Edit) {
  claim if fails { identical(self, old self) }
  claim identical(@limits, old @limits) and @read(id).writes == (old self).read(id).writes
  claim every other: Text { other == id or @read(other) == (old self).read(other) }
  claim every other: Text {
    @has_changed(other) == ((old self).has_changed(other) or (succeeds and other == id))
  }

  claim if succeeds {
    changes_only_what_it_touches(change, (old self).read(id).card, @read(id).card)
  }

  slot = @read(id)
  card = edited(@limits, slot.card, change)
  @slots[id] = Slot { card, writes: slot.writes }
  @changed.add(id)
}

pub spec fn changes_only_what_it_touches(change: Edit, before: Card?, after: Card?) -> Bool {
  card = after else return change is :delete
  every field: Field {
    change.touches(field) or (before is some(was) and card.value(field) == was.value(field))
  }
}

fn edited(limits: Limits, before: Card?, change: Edit) -> Card? {
  claim if succeeds { changes_only_what_it_touches(change, before, result) }

  if change is :add(_) and before is not none { fail Refusal.id_taken }
  if change is not :add(_) and before is none { fail Refusal.no_such_contact }
  var card = before else Card {}
  match change {
    :add(typed) => {
      check_fits(limits, typed)
      return limits.store(typed)
    }
    :delete => return none
    :set(detail, text) => {
      if limits.omits(detail) { fail Refusal.omitted_detail }
      card.set_detail(detail, limits.store_detail(detail, text))
    }
    :add_phone(phone) => card.phones.push(limits.store_phone(phone))
    :change_phone(from, to) => card.phones[position(card, from)] = limits.store_phone(to)
    :remove_phone(phone) => card.phones.remove(position(card, phone))
  }

  check_fits(limits, card)
  card
}

fn check_fits(limits: Limits, card: Card) {
  if Detail.all.any(detail => limits.omits(detail) and card.detail(detail) != "") {
    fail Refusal.omitted_detail
  }

  if not limits.has_room_for_phones(card.phones.size) { fail Refusal.too_many_phones }
  if Set.of(card.phones.map(phone => phone.plain)).size < card.phones.size {
    fail Refusal.repeated_phone
  }
}

fn position(card: Card, phone: Phone) -> Int {
  card.find_phone(phone.plain) else fail Refusal.no_such_phone
}
