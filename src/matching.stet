// Guesses which contact each card in an unenrolled book is a copy of.
import ./book { ContactId }
import ./card { Card, Number }
import ./contact { Contact }
import ./fit { Folded, Pattern, without_case }

// Says which contact each card is a copy of, if any. The cards' own ids are the keys.
pub type Pairs = Map<ContactId, ContactId?>

pub data Ambiguity { card: ContactId, contacts: List<ContactId> }

pub type Mismatch =
  | unknown_card(ContactId)
  | unknown_contact(ContactId)
  | ambiguous(List<Ambiguity>)

pub fn Mismatch.message(self) -> Text {
  match self {
    :unknown_card(id) => "the book has no card \"{id}\""
    :unknown_contact(id) => "the other book's node has no contact \"{id}\""
    :ambiguous(found) => "pair each card that matches several contacts, as CARD=ID or CARD=: "
      + found.map(each => "{each.card} matches {each.contacts.join(", ")}").join("; ")
  }
}

// Pairs every card, in order of id. The pairs that are `given` stand regardless.
pub fn match_cards(
  cards: Map<ContactId, Card>,
  contacts: Map<ContactId, Contact>,
  given: Pairs,
) -> Pairs {
  for card, contact in given {
    if not cards.has(card) { fail Mismatch.unknown_card(card) }
    if contact is some(id) and not contacts.has(id) { fail Mismatch.unknown_contact(id) }
  }

  directory = Directory(contacts)
  var pairs: Pairs = Map(), ambiguities = List<Ambiguity>()
  for card in cards.keys().sorted() {
    if given.has(card) {
      pairs[card] = given[card]
      continue
    }

    found = directory.matches(cards[card])
    pairs[card] = found.first()
    if found.size > 1 { ambiguities.push(Ambiguity { card, contacts: found }) }
  }

  if not ambiguities.is_empty() { fail Mismatch.ambiguous(ambiguities) }
  pairs
}

// What a card has to share with a contact, besides a name that fits.
type Clue = number(Number) | email(Text)

data Candidate { id: ContactId, name: Folded, is_deleted: Bool }

type Directory {
  candidates: List<Candidate> = [],
  positions: Map<Clue, List<Size>> = Map(),  // Which candidates each clue leads to.
}

fn clues(take numbers: List<Number>, email: Str) -> List<Clue> {
  var all = numbers.map(plain => Clue.number(plain))
  if email != "" { all.push(:email(without_case(email))) }
  all
}

fn Directory.new(contacts: Map<ContactId, Contact>) -> Directory {
  var directory = Directory {}
  for id, contact in contacts {
    for clue in clues(contact.numbers_ever_had(), contact.value(:detail(:email))) {
      directory.positions.get_or_insert(clue, []).push(directory.candidates.size)
    }

    name = Folded(contact.value(:detail(:name)))
    directory.candidates.push(Candidate { id, name, is_deleted: contact.is_deleted })
  }

  directory
}

// Lists the contacts that the card matches, in order of id. Deleted ones count only if no live one
// matches.
fn Directory.matches(self, card: Card) -> List<ContactId> {
  name = Pattern(card.name)
  var live = Set<ContactId>(), deleted = Set<ContactId>()
  for clue in clues(card.phones.map(phone => phone.plain), card.email) {
    for at in @positions.get(clue) else continue {
      candidate = @candidates[at]
      if not name.fits(candidate.name) { continue }
      if candidate.is_deleted { deleted.add(candidate.id) } else { live.add(candidate.id) }
    }
  }

  (if live.is_empty() { deleted } else { live }).keys().sorted()
}
