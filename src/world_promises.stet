// The spec's promises, proved of the cards in every book, for any books and any scenario.
import ./agreement { all_hold, is_enrolled, is_in_sync, stays_quiet }
import ./card { Card, Field }
import ./contact { Contact, NodeId }
import ./entry { is_stored }
import ./limits { Limits }
import ./play { perform }
import ./scenario { Command }
import ./world { World }

// The card has as much of a field's full value as its book has room for. It lacks the field only if
// that's empty, or the book omits it or is full of other numbers.
spec fn shows_field(limits: Limits, card: Card, field: Field, full: Str) -> Bool {
  shown = card.value(field)
  match field {
    :detail(detail) => shown == limits.store_detail(detail, full)
      and (shown == "") == (full == "" or limits.omits(detail))
    :phone(plain) => if shown == "" {
      full == "" or not limits.has_room_for_phones(card.phones.size + 1)
    } else {
      full != "" and shown == if limits.has_plain_numbers { plain } else { full }
    }
  }
}

spec fn shows(limits: Limits, card: Card?, contact: Contact) -> Bool {
  shown = card else return contact.is_deleted
  not contact.is_deleted
    and shown.phones.all_distinct(phone => phone.plain)
    and every field: Field { shows_field(limits, shown, field, contact.value(field)) }
}

pub proof fn written_card_shows_the_contact(limits: Limits, card: Card?, contact: Contact) {
  claim if is_stored(limits, card, contact) { shows(limits, card, contact) }
}

// Once changes have arrived, each enrolled book shows every enrolled node's copy of each contact.
pub proof fn settled_books_show_the_same_contact(world: World, id: Text) {
  require world.is_settled() returns _, world.is_settled(), world.is_whole()
  claim every site in world.sites {
    every other in world.sites {
      if site.is_enrolled() and other.is_enrolled() {
        shows(site.book.limits, site.book.read(id).card, other.node.contact(id))
      }
    }
  }

  prove is_in_sync(world.sites, id)
  prove every site in world.sites {
    if site.is_enrolled() {
      shows(site.book.limits, site.book.read(id).card, site.node.contact(id))
    }
  } by {
    written_card_shows_the_contact(site.book.limits, site.book.read(id).card, site.node.contact(id))
  }
}

// Until a person edits a contact that's in sync, enrolls a book or changes one's limits, no book
// takes a write for it, whatever else happens.
pub fn books_stop_writing(edit world: World, commands: [Command], id: Str) {
  spec is_left_alone = is_in_sync(old world.sites, id) and every each in commands {
    not each.edits(id) and not each.enrolls() and not each.sets_limits()
  }

  claim if is_left_alone { stays_quiet(old world.sites, world.sites, id) }

  for command in commands {
    invariant if is_left_alone { stays_quiet(old world.sites, world.sites, id) }

    perform(edit world, command) catch _ {}
  }
}

// People may do anything in any book, except type in this one field or remove it. Whatever the
// limits and the faults, each node still has its full value, and when the books have settled again,
// each card shows as much of that as it has room for. Any books may be wiped too, and enrolled with
// any cards unless the field has never had a value, and their limits may change. `at` is any book
// that's enrolled at the start.
pub fn untouched_field_stays_in_every_book(
  edit world: World,
  commands: [Command],
  id: Str,
  field: Field,
  at: NodeId,
) {
  proved require is_enrolled(world.sites, at) and is_in_sync(world.sites, id)
  proved require every site in world.sites { site.is_enrolled() or site.book.read(id).card is none }
  proved require world.sites[at].node.contact(id).registers.has(field)
    or every each in commands { not each.enrolls() }
  proved require every each in commands { not each.touches(id, field) }
  spec before = (old world.sites)[at].node.contact(id)
  claim every site in world.sites {
    if site.is_enrolled() { site.node.contact(id).value(field) == before.value(field) }
  }

  claim if world.is_settled() and world.is_whole() {
    every site in world.sites {
      if site.book.read(id).card is some(card) {
        shows_field(site.book.limits, card, field, before.value(field))
      }
    }
  }

  for command in commands {
    invariant all_hold(world.sites, id, field, before.last_edit(field))

    perform(edit world, command) catch _ {}
  }

  prove every site in world.sites {
    if site.is_enrolled() { site.node.contact(id).value(field) == before.value(field) }
  }

  prove every site in world.sites {
    if is_in_sync(world.sites, id) and site.is_enrolled() {
      shows(site.book.limits, site.book.read(id).card, site.node.contact(id))
    }
  } by {
    written_card_shows_the_contact(site.book.limits, site.book.read(id).card, site.node.contact(id))
  }
}
