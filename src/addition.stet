// What a matched card adds to its contact. The card may be old or damaged, so it only fills gaps.
import ./card { Card, Field }
import ./contact { Contact, Enrollment }
import ./fit { Folded, Pattern }

// What became of a value on the card. One that the contact already has gets no verdict.
pub data Verdict { field: Field, value: Text, is_added: Bool }

// Returns the verdicts in the card's order.
pub fn add_card(edit contact: Contact, card: Card, enrollment: Enrollment) -> List<Verdict> {
  // It changes no value, brings back none that was removed, and leaves a deleted contact alone.
  claim contact.keeps_all_of(old contact)
  claim if old contact.is_deleted { result.is_empty() }
  claim result.any(verdict => verdict.is_added) or identical(contact, old contact)

  // A live contact gets each value that the card has for a field that it never had, and no other.
  claim every field: Field {
    if not (old contact).registers.has(field) {
      if contact.is_deleted or card.value(field) == "" {
        not contact.registers.has(field)
      } else {
        contact.is_filled_in(field) and contact.value(field) == card.value(field)
      }
    }
  }

  if contact.is_deleted { return [] }
  var verdicts = List<Verdict>()
  fields = card.fields()
  for at, field in fields {
    invariant every each: Field {
      if not (old contact).registers.has(each) {
        if fields[..at].has(each) and card.value(each) != "" {
          contact.is_filled_in(each) and contact.value(each) == card.value(each)
        } else {
          not contact.registers.has(each)
        }
      }
    }

    value = card.value(field)
    if value == "" { continue }
    if not contact.registers.has(field) {
      contact.fill_in(field, value, enrollment)
      verdicts.push(Verdict { field, value, is_added: true })
    } else if not is_copy_of(field, value, contact.value(field)) {
      verdicts.push(Verdict { field, value, is_added: false })
    }
  }

  verdicts
}

fn is_copy_of(field: Field, on_card: Str, full: Str) -> Bool {
  match field {
    :detail(_) => Pattern(on_card).fits(Folded(full))
    :phone(_) => full != ""
  }
}
