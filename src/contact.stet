// The full contact, as the nodes share it. Each field keeps its latest edit, so copies can be
// merged in any order and any number of times.
import ./card { Card, Field, Number, Phone }

// A node's position in the list of books.
pub type NodeId = Size

// Enrollments are numbered in the order that they happen.
pub type Enrollment = Int where it >= 1

// A book can be enrolled at tick 0, so the time of a contact that nobody has edited is before that.
const before_start = -1

// Says when an edit was lifted, and by which node. The later stamp wins. What an enrolled card adds
// has a negative time, so it loses to every edit that a person has made.
pub data Stamp { time: Int = before_start, author: NodeId = 0 }

Stamp is Ordered

// A field's latest edit. A removed field stays, with an empty value, so that an old copy can't
// bring it back. Numbers are sorted by `place`. Moving one changes `placed` and not `stamp`, so a
// move never beats an edit to the number itself.
pub data Register { stamp: Stamp, value: Text, placed: Stamp = Stamp {}, place: List<Int> = [] }

Register is Ordered

// A deleted contact keeps its fields, so that a later edit elsewhere brings all of it back.
pub type Contact {
  pub readonly stamp: Stamp = Stamp {},  // The latest edit, which decides `is_deleted`.
  pub readonly is_deleted: Bool = true,
  pub readonly registers: Map<Field, Register> = Map(),
}
  claim @stamp.time >= before_start
  claim every _, register in @registers { register.stamp.time <= @stamp.time }
  claim every _, register in @registers { register.placed.time <= @stamp.time }

pub Contact is Equal

// Returns a contact that this node has never heard of, which any other copy beats.
pub fn Contact.unknown() -> Contact { Contact {} }

// A card that was added and deleted before its node looked leaves its contact unknown.
pub fn Contact.is_known(self) -> Bool { @stamp.time > before_start }

pub fn Contact.value(self, field: Field) -> Str {
  if @registers.get(field) is some(register) { register.value } else { "" }
}

// Lists the numbers that the contact has, and those that people have removed.
pub fn Contact.numbers_ever_had(self) -> List<Number> {
  @registers.filter_map((field, _) => if field is :phone(plain) { some(plain) } else { none })
}

// Returns a field's latest edit, without its place.
pub spec fn Contact.last_edit(self, field: Field) -> (Stamp, Text)? {
  register = try @registers.get(field)
  (register.stamp, register.value)
}

// Returns the card that a book with no limits would show.
pub fn Contact.card(self) -> Card? {
  claim (result is none) == @is_deleted

  // It has every detail and every number that the contact holds, no other, and no number twice.
  claim if result is some(card) {
    every field: Field { card.value(field) == @value(field) }
  }

  claim if result is some(card) { card.phones.all_distinct(phone => phone.plain) }

  if @is_deleted { return none }
  Card {
    name: @value(:detail(:name)),
    company: @value(:detail(:company)),
    email: @value(:detail(:email)),
    note: @value(:detail(:note)),
    phones: @phones(),
  }
}

fn Contact.phones(self) -> List<Phone> {
  claim every phone in result { phone.spelling == @value(:phone(phone.plain)) }
  claim every plain: Number {
    if @value(:phone(plain)) != "" {
      any phone in result { phone.plain == plain }
    }
  }

  claim result.all_distinct(phone => phone.plain)

  var placed = List<(List<Int>, Number, Number)>()
  for field, register in @registers {
    invariant every each in placed {
      not _rest.has(:phone(each.1)) and each.2 == @value(:phone(each.1))
    }

    invariant every plain: Number {
      if not _rest.has(:phone(plain)) and @value(:phone(plain)) != "" {
        any each in placed { each.1 == plain }
      }
    }

    invariant placed.all_distinct(each => each.1)

    if field is :phone(plain) and register.value != "" {
      placed.push((register.place, plain, register.value))
    }
  }

  spec unsorted = placed
  placed.sort()
  proof permutation_distinct(placed, unsorted, each => each.1)
  placed.map(((_, plain, spelling)) => Phone { plain, spelling })
}

// Begins an edit or a deletion. It beats every edit that this copy has heard of, whatever the clock
// says.
pub fn Contact.begin_edit(edit self, now: Int, author: NodeId, is_deleted: Bool) {
  claim @stamp.time > old @stamp.time and @stamp.author == author
  claim @is_deleted == is_deleted
  claim identical(@registers, old @registers)

  @stamp = Stamp { time: max(now, @stamp.time + 1), author }
  @is_deleted = is_deleted
}

// Sets a field, as part of the edit that was last begun. A number keeps its place.
pub fn Contact.set(edit self, field: Field, take value: Text) {
  edit register = @registers.get_or_insert(field, Register { stamp: @stamp, value: "" })
  register.stamp = @stamp
  register.value = value
}

// Puts a number directly after `previous`, or first if that's none. Its place is the previous one's
// with the negated time added, which sorts before whatever was put there earlier. No other number
// has to move, so no other field is touched.
pub fn Contact.place_phone(edit self, plain: Str, previous: Str?) {
  var prefix = List<Int>()
  if previous is some(other) {
    prefix = (@registers.get(:phone(other)) else unknown_number()).place
  }

  edit register = @registers.get(:phone(plain)) else unknown_number()
  register.placed = @stamp
  register.place = prefix + [-@stamp.time, @stamp.author]
}

// Gives a field its first value, from an enrolled card. This isn't an edit to the contact, so it
// never beats a deletion. A number goes after all that people or earlier cards have placed.
pub fn Contact.fill_in(edit self, field: Field, take value: Text, enrollment: Enrollment) {
  require not @registers.has(field)

  stamp = Stamp { time: -enrollment }
  place: List<Int> = [enrollment, @registers.size]
  @registers[field] = Register { stamp, value, placed: stamp, place }
}

// Whether the field's value came from an enrolled card, and no person has edited it since.
pub fn Contact.is_filled_in(self, field: Field) -> Bool {
  @registers.get(field) is some(register) and register.stamp.time < 0
}

fn unknown_number() -> never {
  panic("each number on a card was written from its contact, or lifted into it")
}

pub spec fn later(ours: Register?, theirs: Register?) -> Register? {
  first = ours else return theirs
  second = theirs else return ours
  if first < second { second } else { first }
}

// Whether this copy has each edit that the other has, or one that beats it.
pub spec fn Contact.covers(self, other: Contact) -> Bool {
  (@stamp, @is_deleted) >= (other.stamp, other.is_deleted) and every field: Field {
    later(@registers.get(field), other.registers.get(field)) == @registers.get(field)
  }
}

// Whether this copy differs from the other only in fields that the other never had.
pub spec fn Contact.keeps_all_of(self, other: Contact) -> Bool {
  @stamp == other.stamp and @is_deleted == other.is_deleted and every field: Field {
    if other.registers.has(field) { @registers.get(field) == other.registers.get(field) }
  }
}

pub spec fn Contact.is_merge_of(self, a: Contact, b: Contact) -> Bool {
  (@stamp, @is_deleted) == max((a.stamp, a.is_deleted), (b.stamp, b.is_deleted))
    and every field: Field {
      @registers.get(field) == later(a.registers.get(field), b.registers.get(field))
    }
}

pub fn Contact.merged(self, other: Contact) -> Contact {
  claim every field: Field {
    result.registers.get(field) == later(@registers.get(field), other.registers.get(field))
  }

  claim (result.stamp, result.is_deleted)
    == max((@stamp, @is_deleted), (other.stamp, other.is_deleted))

  claim result.covers(self) and result.covers(other)

  var registers = copy @registers
  for field, theirs in other.registers {
    if registers.get(field) is some(ours) and ours >= theirs { continue }
    registers[field] = theirs
  }

  (stamp, is_deleted) = max((@stamp, @is_deleted), (other.stamp, other.is_deleted))
  Contact { stamp, is_deleted, registers }
}

pub spec fn agree(a: Contact, b: Contact) -> Bool {
  a.stamp == b.stamp
    and a.is_deleted == b.is_deleted
    and every field: Field { a.registers.get(field) == b.registers.get(field) }
}

pub proof fn order_of_messages_is_ignored(ours: Contact, a: Contact, b: Contact) {
  claim agree(ours.merged(a).merged(b), ours.merged(b).merged(a))
}

pub proof fn repeated_message_is_ignored(ours: Contact, a: Contact) {
  claim agree(ours.merged(a).merged(a), ours.merged(a))
}

pub proof fn nodes_that_swap_copies_agree(a: Contact, b: Contact) {
  claim agree(a.merged(b), b.merged(a))
}

pub proof fn covering_is_transitive(a: Contact, b: Contact, c: Contact) {
  claim if a.covers(b) and b.covers(c) { a.covers(c) }
}

pub proof fn copies_that_cover_each_other_agree(a: Contact, b: Contact) {
  claim (a.covers(b) and b.covers(a)) == agree(a, b)
}

pub proof fn only_news_changes_a_copy(ours: Contact, theirs: Contact) {
  claim (ours.merged(theirs) == ours) == ours.covers(theirs)
  claim (ours.merged(theirs) == theirs) == theirs.covers(ours)
}
