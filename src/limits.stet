// What an address book declares about itself, and what that does to a card.
import unicode
import ./card { Card, Detail, Phone }

pub data Limits {
  // The most characters of each detail that the book keeps. With 0 it omits the detail, and with no
  // entry it keeps it all.
  room: Map<Detail, Size> = Map(),
  max_phones: Size? = none,
  is_upper_case: Bool = false,
  is_ascii: Bool = false,
  has_plain_numbers: Bool = false,
}

pub fn Limits.omits(self, detail: Detail) -> Bool { @room.get(detail) is some(0) }

pub fn Limits.has_room_for_phones(self, count: Int) -> Bool {
  if @max_phones is some(most) { count <= most } else { true }
}

// A character takes at least one byte.
pub spec fn Limits.has_room_for_text(self, detail: Detail, text: Str) -> Bool {
  if @room.get(detail) is some(most) { text.size <= most } else { true }
}

pub fn Limits.respells(self) -> Bool { @is_upper_case or @is_ascii }

// Returns limits that do to a text what these and the other's do together.
pub fn Limits.with_text_limits(self, other: Limits) -> Limits {
  var room = copy @room
  for detail, most in other.room { room[detail] = min(most, room.get(detail) else most) }
  Limits {
    ..self,
    room,
    is_upper_case: @is_upper_case or other.is_upper_case,
    is_ascii: @is_ascii or other.is_ascii,
  }
}

// Writes the text in the book's alphabet, with one character for each that a person sees.
pub fn Limits.spell(self, text: Str) -> Text {
  claim if not @respells() { result == text }
  claim (result == "") == (text == "")

  if not @respells() { return text }
  var spelled = ""
  for character in unicode.graphemes(text) {
    kept: Text = if @is_ascii { to_ascii(character) } else { character }
    for char in kept.chars {
      invariant spelled != "" or _rest.size == kept.size

      spelled.push_char(if @is_upper_case { unicode.upper_char(char) } else { char })
    }
  }

  spelled
}

// Drops a character's accents, or returns "?" if it has no ASCII letter under them.
fn to_ascii(character: Str) -> Text {
  // This is one character, and its CR alone would join an LF that follows.
  if character == "\r\n" { return "?" }
  decomposed = unicode.nfd(character)
  base = decomposed.first_bytes(1)
  if base.is_empty() { "?" } else { base }
}

pub fn Limits.store_detail(self, detail: Detail, text: Str) -> Text {
  claim (result == "") == (text == "" or @omits(detail))
  claim @spell(text).starts_with(result)
  claim if @has_room_for_text(detail, @spell(text)) { result == @spell(text) }

  if @omits(detail) { return "" }
  spelled = @spell(text)
  room = @room.get(detail) else return spelled
  unicode.first_graphemes(spelled, room)
}

pub fn Limits.store_phone(self, phone: Phone) -> Phone {
  Phone {
    plain: phone.plain,
    spelling: if @has_plain_numbers { phone.plain } else { phone.spelling },
  }
}

// Returns what a book with these limits reads back after `card` is written to it.
pub fn Limits.store(self, card: Card) -> Card {
  claim every detail: Detail {
    if @omits(detail) { result.detail(detail) == "" }
  }

  claim every detail: Detail {
    result.detail(detail) == @store_detail(detail, card.detail(detail))
  }

  // It keeps the first numbers, and drops one only if it's full.
  claim @has_room_for_phones(result.phones.size)
  claim result.phones.size == card.phones.size
    or (result.phones.size < card.phones.size and not @has_room_for_phones(result.phones.size + 1))
  claim every at, phone in result.phones {
    phone.plain == card.phones[at].plain
      and phone.spelling == if @has_plain_numbers { phone.plain } else { card.phones[at].spelling }
  }

  kept = card.phones.first_items(@max_phones else card.phones.size)
  Card {
    name: @store_detail(:name, card.name),
    company: @store_detail(:company, card.company),
    email: @store_detail(:email, card.email),
    note: @store_detail(:note, card.note),
    phones: kept.map(phone => @store_phone(phone)),
  }
}

// The same, where none stands for a card that's deleted.
pub fn Limits.store_or_delete(self, card: Card?) -> Card? { @store(try card) }
