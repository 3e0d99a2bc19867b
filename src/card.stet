// A card is one contact as a person sees it in an address book.

// The parts of a card that hold free text.
pub type Detail = name | company | email | note

// A number is never empty, since an empty value stands for a field that isn't there.
pub type Number = Text where it.size > 0

// The unit that is edited and synced. Each phone number is a field of its own, named by its plain
// form and not by its position, so a number that a book has no room for is simply not on its card.
pub type Field = detail(Detail) | phone(Number)

// `plain` says which number it is, and `spelling` is how it's written.
pub data Phone { plain: Number, spelling: Number }

// An empty text stands for a detail that isn't there.
pub data Card {
  name: Text = "",
  company: Text = "",
  email: Text = "",
  note: Text = "",
  phones: List<Phone> = [],
}

// Returns none unless the text has a digit.
pub fn Phone.parse(spelling: Str) -> Phone? {
  if not spelling.bytes.any(byte => byte.is_digit()) { return none }
  var plain = ""
  for char in spelling.chars {
    if char is not ' ' | '(' | ')' | '-' | '.' | '/' { plain.push_char(char) }
  }

  Phone { plain, spelling }
}

pub fn Field.label(self) -> Str {
  match self {
    :detail(detail) => detail.name
    :phone(_) => "phone"
  }
}

pub fn Card.detail(self, detail: Detail) -> Str {
  match detail {
    :name => @name
    :company => @company
    :email => @email
    :note => @note
  }
}

pub fn Card.set_detail(edit self, detail: Detail, take text: Text) {
  match detail {
    :name => @name = text
    :company => @company = text
    :email => @email = text
    :note => @note = text
  }
}

pub fn Card.find_phone(self, plain: Str) -> Int? {
  @phones.find_where(phone => phone.plain == plain)
}

// Returns the plain form of the number that's listed just above this one.
pub fn Card.phone_before(self, plain: Str) -> Str? {
  previous = try @phones.get((try @find_phone(plain)) - 1)
  previous.plain
}

// Returns an empty text if the card doesn't have the field.
pub fn Card.value(self, field: Field) -> Str {
  match field {
    :detail(detail) => @detail(detail)
    :phone(plain) => if @find_phone(plain) is some(at) { @phones[at].spelling } else { "" }
  }
}

// Lists every detail, and then the card's numbers in their order.
pub fn Card.fields(self) -> List<Field> {
  claim every field: Field { result.has(field) or @value(field) == "" }

  details: List<Field> = [:detail(:name), :detail(:company), :detail(:email), :detail(:note)]
  details + @phones.map(phone => Field.phone(phone.plain))
}

// Lists the fields whose values differ. The numbers of `after` come in that card's order.
pub fn differences(before: Card, after: Card) -> List<Field> {
  claim every field: Field {
    result.has(field) == (before.value(field) != after.value(field))
  }

  kept = after.fields()
  fields = kept + before.fields().filter(field => not kept.has(field))
  fields.filter(field => before.value(field) != after.value(field))
}

// Whether the field is a number that's now listed below one that it used to be above.
pub spec fn has_moved(before: Card, after: Card, field: Field) -> Bool {
  field is :phone(plain)
    and before.find_phone(plain) is some(was_at)
    and any at, phone in after.phones {
      phone.plain == plain
        and any other in after.phones[..at] { (before.find_phone(other.plain) else -1) > was_at }
    }
}

// Lists the numbers of `after` that are new or have moved, in its order. The others are still in
// the order that they had.
pub fn displaced_numbers(before: Card, after: Card) -> List<Number> {
  claim every plain in result {
    after.find_phone(plain) is not none
      and (before.find_phone(plain) is none or has_moved(before, after, :phone(plain)))
  }

  var displaced = List<Number>(), lowest = -1
  for at, phone in after.phones {
    invariant lowest == -1
      or any other in after.phones[..at] { before.find_phone(other.plain) == lowest }

    if before.find_phone(phone.plain) is some(was_at) and was_at >= lowest {
      lowest = was_at
    } else {
      displaced.push(phone.plain)
    }
  }

  displaced
}
