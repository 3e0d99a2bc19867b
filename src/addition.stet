// What a matched card adds to its contact. The card may be old or damaged, so it only fills gaps.
import ./card { Card, Field }
import ./contact { Contact, Enrollment }
import ./fit { Folded, Pattern }

// What became of a value on the card. One that the contact already has gets no verdict.
pub data Verdict { field: Field, value: Text, is_added: Bool }

// Returns the verdicts in the card's order.
pub fn add_card(edit contact: Contact, card: Card, enrollment: Enrollment) -> List<Verdict> {
  if contact.is_deleted { return [] }
  var verdicts = List<Verdict>()
  for field in card.fields() {
    value = card.value(field)
    if value == "" { continue }
    if not contact.registers.has(field) {
      contact.fill_in(field, value, enrollment)
      verdicts.push(Verdict { field, value, is_added: true })
    } else if not is_copy_of(field, value, contact.value(field)) {
      verdicts.push(Verdict { field, value, is_added: false })
    }
  }

  verdicts
}

fn is_copy_of(field: Field, on_card: Str, full: Str) -> Bool {
  match field {
    :detail(_) => Pattern(on_card).fits(Folded(full))
    :phone(_) => full != ""
  }
}
