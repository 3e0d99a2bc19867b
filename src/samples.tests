// Cards and limits that several modules' tests use.
import ./card { Card, Phone }
import ./contact { Contact }
import ./lift { View, lift }
import ./limits { Limits }

pub fn phone(spelling: Str) -> Phone { Phone.parse(spelling) else panic("a sample has a digit") }

pub fn phones(spellings: [Str]) -> List<Phone> { spellings.map(spelling => phone(spelling)) }

pub fn alex() -> Card {
  Card {
    name: "Alexandria Montgomery-Smythe",
    company: "Café Zoë",
    email: "alex@example.com",
    phones: phones(["555-0101", "555-0102", "555-0103"]),
  }
}

pub fn handset() -> Limits {
  Limits {
    room: Map.of_pairs([(:name, 12), (:email, 0)]),
    max_phones: 2,
    is_upper_case: true,
    is_ascii: true,
    has_plain_numbers: true,
  }
}

pub fn alex_on_handset() -> Card {
  Card { name: "ALEXANDRIA M", company: "CAFE ZOE", phones: phones(["5550101", "5550102"]) }
}

// Returns the contact that a person adds with this card, in book 0 at tick 1.
pub fn contact_of(card: Card) -> Contact {
  var contact = Contact.unknown(), view = View {}
  _ = lift(edit contact, edit view, card, Limits {}, 1, 0)
  contact
}

// Returns the text with `word` in place of what follows its first `at` spaces, up to the next.
pub fn with_word(text: Str, at: Size, word: Str) -> Text {
  var words = text.split(' ').map(each => "{each}")
  words[at] = word
  words.join(" ")
}
