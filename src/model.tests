// Random people edit random books under every fault, and the result is compared with what the spec
// says. The model uses none of the program's rules, not even to work out what a book shows.
import random
import ./book { Edit }
import ./card { Card, Detail, Field, Phone }
import ./contact { Contact }
import ./limits { Limits }
import ./matching { Pairs }
import ./network { Faults, Percent }
import ./samples { with_word }
import ./world { CrashPoint, Declaration, World }

const ids: List<Text> = ["ann", "bo"]

fn shown_text(limits: Limits, detail: Detail, text: Str) -> Text {
  var shown: Text = text
  if limits.is_ascii { shown = shown.replace("é", "e").replace("É", "E") }
  if limits.is_upper_case { shown = shown.upper_ascii().replace("é", "É") }
  room = limits.room.get(detail) else return shown
  shown.char_list().first_items(room).map(char => "{char}").join("")
}

fn shown_phone(limits: Limits, phone: Phone) -> Phone {
  if limits.has_plain_numbers {
    Phone { ..phone, spelling: phone.spelling.replace("-", "") }
  } else {
    phone
  }
}

fn shown_card(limits: Limits, full: Card?) -> Card? {
  var card = try full
  for detail in Detail.all {
    card.set_detail(detail, shown_text(limits, detail, card.detail(detail)))
  }

  if limits.max_phones is some(most) { card.phones.truncate(most) }
  card.phones = card.phones.map(phone => shown_phone(limits, phone))
  card
}

// A correction types over the start of one word, and leaves the rest of the text as it's shown.
data Correction { detail: Detail, word: Size, start: Text }

// What a person did. An edit has its values as the book stored them.
type Action = made(Edit) | corrected(Correction)

// The part of the corrected word that the person saw is as their book spells it. The rest of the
// full text is untouched.
fn Correction.applied(self, limits: Limits, full: Str) -> Text {
  var words = full.split(' ').map(word => "{word}")
  words[@word] = @start + words[@word][@start.size..]
  seen = shown_text(limits, @detail, words.join(" ")).split(' ').list()[@word].char_count()
  hidden = words[@word].char_list()[seen..].map(char => "{char}").join("")
  words[@word] = shown_text(limits, @detail, words.join(" ")).split(' ').list()[@word] + hidden
  words.join(" ")
}

// The card showed `full` as `seen`, and now has `typed`. If that changes one word of a name or an
// email, returns the text with just that word changed. A fresh email has a space, and no "@".
fn with_one_word_changed(
  limits: Limits,
  detail: Detail,
  full: Str,
  seen: Str,
  typed: Str,
) -> Text? {
  if detail is not :name | :email { return none }
  before = seen.words().list()
  after = typed.words().list()
  word = try after.last()
  at = after.size - 1
  is_full = limits.room.get(detail) == typed.char_count()
  is_new = at < before.size and before[at] != word and before[..at] == after[..at]
  if is_new and (is_full or after.size == before.size) { with_word(full, at, word) } else { none }
}

// Edits to one card that its node has yet to notice. `before` is the card that they began from.
data Draft { before: Card?, after: Card?, actions: List<Action> = [] }

// A contact in which each field has the edit that was noticed last. That can have several meanings,
// if the field has had values that look alike in that book since the books last settled.
data History {
  is_deleted: Bool = true,
  meanings: Map<Field, List<Text>> = Map(),
  recent: List<(Field, Text)> = [],
}

// Book 0 has no limits, so it shows the full contacts.
data Trial {
  world: World,
  rng: random.Rng,
  next_token: Int = 100,
  numbers: List<(Text, Phone)> = [],  // Each number that was made up, and for which contact.
  drafts: Map<(Size, Text), Draft> = Map(),
  histories: Map<Text, History> = Map(),
  noticed: List<(Int, Size, Text)> = [],  // The tick, the book and the contact of each edit.
  unread_writes: Map<Size, Int> = Map(),  // How many of each book's writes a wipe left unread.
}

fn random_limits(edit rng: random.Rng) -> Limits {
  var limits = Limits {
    is_upper_case: rng.chance(0.5),
    is_ascii: rng.chance(0.5),
    has_plain_numbers: rng.chance(0.5),
  }

  if rng.chance(0.7) { limits.max_phones = rng.below(4) }
  for detail in Detail.all {
    if rng.chance(0.6) {
      // This cuts a fresh text in its first word or its second, with enough left to know it by.
      room = rng.between(4, 11) + if rng.chance(0.3) { 12 } else { 0 }
      limits.room[detail] = if rng.chance(0.3) { 0 } else { room }
    }
  }

  limits
}

fn Trial.new(seed: Int) -> Trial {
  var rng = random.new(seed), books: List<Declaration> = [Declaration { name: "full" }]
  for _ in 0..rng.between(1, 3) {
    books.push(Declaration { name: "limited", limits: random_limits(edit rng) })
  }

  var world = World(books, seed)
  world.set_faults(Faults {
    loss: Percent(rng.below(50)),
    duplicates: 20,
    delay: u32(rng.below(8)),
  })

  world.crash_chance = rng.below(30)
  Trial { world, rng }
}

// No two texts share the start of a word or an ending, so none is taken for a correction.
fn Trial.fresh_text(edit self) -> Text {
  @next_token += 1
  "{@next_token}é{@next_token}x{@next_token} {@next_token}o{@next_token}É{@next_token}"
}

// Three letters that no word has begun with yet.
fn Trial.fresh_start(edit self) -> Text {
  @next_token += 1
  "{@next_token}".char_list().map(digit => "{Char(u8(Int(digit) + 49))}").join("")
}

fn Trial.fresh_phone(edit self, id: Str) -> Phone {
  @next_token += 1
  phone = Phone { plain: "555{@next_token}", spelling: "555-{@next_token}" }
  @numbers.push((id, phone))
  phone
}

// Adds a contact in any book, and returns the card as that book stored it.
fn Trial.add_contact(edit self, id: Str) -> Card? {
  at = if @rng.chance(0.5) { 0 } else { @any_book() }
  limits = copy @world.sites[at].book.limits
  var card = Card {}
  for detail in Detail.all {
    if limits.room.get(detail) != 0 { card.set_detail(detail, @fresh_text()) }
  }

  for _ in 0..min(3, limits.max_phones else 3) { card.phones.push(@fresh_phone(id)) }
  @apply(at, id, :add(card), :made(:add(card)))
  shown_card(limits, card)
}

// Half the time, this is a number that the contact has or once had, in either of two spellings.
fn Trial.any_phone(edit self, id: Str) -> Phone {
  if @rng.chance(0.5) { return @fresh_phone(id) }
  used =
    @rng.choice(@numbers.filter(each => each.0 == id).last_items(5)) else return @fresh_phone(id)
  if @rng.chance(0.7) { used.1 } else { Phone { ..used.1, spelling: "5-55{used.1.plain[3..]}" } }
}

fn Trial.any_book(edit self) -> Size { @rng.below(@world.sites.size) }

fn Trial.card(self, at: Size, id: Str) -> Card? { @world.sites[at].book.read(id).card }

// Edits that undo each other before the node looks are no edit.
fn Trial.apply(edit self, at: Size, id: Str, change: Edit, action: Action) {
  before = @card(at, id)
  @world.apply(at, id, change)
  after = @card(at, id)
  edit draft = @drafts.get_or_insert((at, id), Draft { before, after })
  draft.after = after
  draft.actions.push(action)
  if draft.after == draft.before { @drafts.swap_remove((at, id)) }
}

// A node has noticed its book's edits once it has taken the list of changes. The books come in the
// order that they were declared in, so the later one wins a tie.
fn Trial.tick(edit self) {
  @world.tick()
  for (at, id) in @drafts.keys().sorted() {
    if @world.sites[at].book.has_changes() { continue }
    draft = @drafts.swap_remove((at, id)) else panic("the key was just listed")
    @histories.get_or_insert(id, History {}).record(draft, @world.sites[at].book.limits)
    @noticed.push((@world.now, at, id))
  }
}

fn values_on(card: Card?) -> Map<Field, Text> {
  var values = Map<Field, Text>()
  shown = card else return values
  for detail in Detail.all { values[:detail(detail)] = shown.detail(detail) }
  for phone in shown.phones { values[:phone(phone.plain)] = phone.spelling }
  values.retain((_, value) => value != "")
  values
}

fn History.record(edit self, draft: Draft, limits: Limits) {
  @is_deleted = draft.after is none
  if @is_deleted { return }
  before = values_on(draft.before)
  after = values_on(draft.after)
  @meanings.retain((field, _) => after.has(field) or not before.has(field))
  for field, typed in after {
    if before.get(field) == typed { continue }
    @meanings[field] = match field {
      :detail(detail) => @texts_meant(draft, detail, limits)
      :phone(_) => if limits.has_plain_numbers { @recent_values(field) + [typed] } else { [typed] }
    }

    for meaning in @meanings[field] { @recent.push_unique((field, meaning)) }
  }
}

fn History.recent_values(self, field: Field) -> List<Text> {
  @recent.filter(each => each.0 == field).map(each => each.1)
}

fn History.texts_meant(self, draft: Draft, detail: Detail, limits: Limits) -> List<Text> {
  seen = values_on(draft.before).get(:detail(detail)) else ""
  var texts = @recent_values(:detail(detail))
  texts.retain(text => shown_text(limits, detail, text) == seen)

  // Corrections alone leave a text that still ends in the old one, which comes first.
  if draft.actions.any(action => action is :made(:set(other, _)) and other == detail) {
    typed = values_on(draft.after).get(:detail(detail)) else ""
    changed = texts.filter_map(text => with_one_word_changed(limits, detail, text, seen, typed))
    if not changed.is_empty() { return changed }
  }

  for action in draft.actions {
    match action {
      :made(:add(card)) => texts = [shown_text(limits, detail, card.detail(detail))]
      :made(:set(other, text)) if other == detail => texts = [text]
      :corrected(correction) if correction.detail == detail =>
        texts = texts.map(text => correction.applied(limits, text))
      else => {}
    }
  }

  texts
}

// Corrects a word of which at least four more characters stay in sight, as NOTES.md asks.
fn Trial.correct_at_random(edit self, at: Size, id: Str, card: Card) -> Action? {
  detail = try @rng.choice(Detail.all)
  var words = card.detail(detail).split(' ').map(word => "{word}")
  correction = Correction { detail, word: @rng.below(words.size), start: @fresh_start() }
  if words[correction.word].char_count() < correction.start.size + 4 { return none }
  words[correction.word] = correction.start + words[correction.word][correction.start.size..]
  @apply(at, id, :set(detail, words.join(" ")), :corrected(correction))
  :corrected(correction)
}

fn Trial.any_number_edit(edit self, id: Str, card: Card) -> Edit? {
  match @rng.below(30) {
    0..=9 => :add_phone(@any_phone(id))
    10..=22 => :change_phone(try @rng.choice(card.phones), @any_phone(id))
    else => :remove_phone(try @rng.choice(card.phones))
  }
}

// Makes an edit that the book allows.
fn Trial.edit_at_random(edit self, at: Size, id: Str) -> Action? {
  card = try @card(at, id)
  if @rng.chance(0.35) { return @correct_at_random(at, id, card) }
  limits = copy @world.sites[at].book.limits
  change: Edit = match @rng.below(60) {
    0 => :delete
    1..=3 => :set(try @rng.choice(Detail.all), "")
    4..=29 => :set(try @rng.choice(Detail.all), @fresh_text())
    else => try @any_number_edit(id, card)
  }

  stored: Edit = match change {
    :set(detail, text) => :set(detail, shown_text(limits, detail, text))
    :add_phone(phone) => :add_phone(shown_phone(limits, phone))
    :change_phone(from, to) => :change_phone(from, shown_phone(limits, to))
    else => change
  }

  @apply(at, id, change, :made(stored)) catch :omitted_detail | :too_many_phones | :repeated_phone {
    return none
  }

  :made(stored)
}

fn Trial.disturb(edit self) {
  at = @any_book()
  match @rng.below(12) {
    0..=4 if not @world.sites[at].is_enrolled() => {}
    0 => @world.crash(at, none)
    1 => @world.crash(at, @rng.choice(CrashPoint.all))
    2..=4 => @world.restart(at)
    5 => @world.cut(at, @any_book())
    6..=7 => @world.mend(at, @any_book())
    else => {}
  }

  for _ in 0..@rng.below(4) { @tick() }
}

fn Trial.recover(edit self) {
  for at in 0..@world.sites.size {
    if @world.sites[at].is_enrolled() { @world.restart(at) }
    for other in 0..at { @world.mend(at, other) }
  }

  while not @world.is_settled() { @tick() }
}

fn Trial.expect_everywhere(self, id: Str, full: Card?) {
  for site in @world.sites {
    if site.is_enrolled() {
      expect site.book.read(id).card == shown_card(site.book.limits, full)
    }
  }
}

// The nodes lifted each edit that a person made and nothing else, and the right ones won.
fn Trial.settle_and_compare(edit self) {
  @recover()
  expect @drafts.is_empty()
  expect @world.edits.map(event => (event.time, event.site, event.id)).sorted() == @noticed
  for id in @histories.keys() {
    full = @card(0, id)
    @expect_everywhere(id, full)
    edit history = @histories[id]
    expect (full is none) == history.is_deleted
    if full is none { continue }
    values = values_on(full)
    expect Set.of(values.keys()) == Set.of(history.meanings.keys())
    history.recent.clear()
    for field, value in values {
      expect history.meanings[field].has(value)
      history.meanings[field] = [value]
      history.recent.push((field, value))
    }
  }
}

// Not even a restart makes a settled book write, and each write came back as exactly one echo.
fn Trial.expect_quiet(edit self) {
  for site in @world.sites {
    expect site.node.saved.all((_, record) => record.owed.is_empty())
  }

  writes = @world.sites.map(site => site.writes())
  sent = @world.network.sent
  edits = @world.edits.size
  @recover()
  for _ in 0..50 { @world.tick() }
  expect @world.sites.map(site => site.writes()) == writes
  expect @world.network.sent == sent and @world.edits.size == edits
  for at, count in writes {
    expect @world.echoes.count(echo => echo.site == at) == count - (@unread_writes.get(at) else 0)
  }
}

// A number that would look the same in the book keeps the spelling that the contact has for it.
fn number_meant(full: Card, typed: Phone, limits: Limits) -> Phone {
  full.phones.first_where(phone => shown_phone(limits, phone) == typed) else typed
}

fn after_action(full: Card?, action: Action, limits: Limits) -> Card? {
  var card = try full
  match action {
    :corrected(correction) =>
      card.set_detail(correction.detail, correction.applied(limits, card.detail(correction.detail)))
    :made(:add(_)) => panic("the trial adds contacts separately")
    :made(:delete) => return none
    :made(:set(detail, typed)) => {
      text = card.detail(detail)
      seen = shown_text(limits, detail, text)
      card.set_detail(detail, with_one_word_changed(limits, detail, text, seen, typed) else typed)
    }
    :made(:add_phone(phone)) => card.phones.push(phone)
    :made(:change_phone(from, to)) => {
      meant = number_meant(card, to, limits)
      if to.plain != from.plain { card.phones.retain(phone => phone.plain != to.plain) }
      for edit phone in card.phones {
        if phone.plain == from.plain { phone = meant }
      }
    }
    :made(:remove_phone(gone)) => card.phones.retain(phone => phone.plain != gone.plain)
  }

  card
}

test "edits made one at a time act on the full contact, whatever fails in between" (seed: Int) {
  var trial = Trial(seed)
  var full = trial.add_contact("ann")
  trial.recover()
  for _ in 0..30 {
    trial.disturb()
    at = trial.any_book()
    if trial.edit_at_random(at, "ann") is some(action) {
      full = after_action(full, action, trial.world.sites[at].book.limits)
    }

    for _ in 0..4 { trial.disturb() }
    trial.recover()
    trial.expect_everywhere("ann", full)
  }

  trial.expect_quiet()
}

// A word of 1 to 14 letters, which begins with a letter that none of `name`'s words do.
fn Trial.new_word(edit self, name: Str) -> Text {
  initials = "ABCDFGHJKL".char_list().filter(letter => not name.contains("{letter}"))
  initial = @rng.choice(initials) else panic("a name has fewer words than that")
  var word = "{initial}"
  for at in 0..@rng.below(14) {
    word.push_char(if at % 2 == 0 { 'é' } else { initial })
  }

  word
}

test "changing a word of a name in any book leaves its other words, and writing stops" (seed: Int) {
  var trial = Trial(seed), name = trial.new_word("")
  for _ in 0..trial.rng.between(1, 3) { name += " {trial.new_word(name)}" }
  trial.apply(0, "ann", :add(Card { name }), :made(:add(Card { name })))
  trial.recover()
  for _ in 0..12 {
    trial.disturb()
    at = trial.any_book()
    shown = (trial.card(at, "ann") else panic("nobody deletes it")).name
    if shown == "" { continue }
    position = trial.rng.below(shown.words().count())
    change = Edit.set(:name, with_word(shown, position, trial.new_word(name)))
    trial.apply(at, "ann", change, :made(change))
    kept = (trial.card(at, "ann") else panic("nobody deletes it")).name
    name = with_word(name, position, kept.split(' ').list()[position])
    for _ in 0..4 { trial.disturb() }
    trial.recover()
    trial.expect_everywhere("ann", Card { name })
  }

  trial.expect_quiet()
}

test "changing an email before its @ in any book leaves its domain, and writing stops" (seed: Int) {
  var trial = Trial(seed)
  domain = "@{trial.new_word("")}.net"
  var email = trial.new_word(domain) + domain
  trial.apply(0, "ann", :add(Card { email }), :made(:add(Card { email })))
  trial.recover()
  for _ in 0..12 {
    trial.disturb()
    at = trial.any_book()
    shown = (trial.card(at, "ann") else panic("nobody deletes it")).email
    if shown == "" { continue }
    change = Edit.set(:email, trial.new_word(email) + shown[shown.cut('@').0.size..])
    trial.apply(at, "ann", change, :made(change))
    email = (trial.card(at, "ann") else panic("nobody deletes it")).email.cut('@').0 + domain
    for _ in 0..4 { trial.disturb() }
    trial.recover()
    trial.expect_everywhere("ann", Card { email })
  }

  trial.expect_quiet()
}

test "numbers stay as a person left them while the node was down, above those hidden" (seed: Int) {
  var trial = Trial(seed)
  var full = trial.add_contact("ann") else panic("it was just added")
  trial.recover()
  for _ in 0..8 {
    at = trial.any_book()
    limits = copy trial.world.sites[at].book.limits
    hidden = copy full.phones[min(limits.max_phones else full.phones.size, full.phones.size)..]
    trial.world.crash(at, none)
    for _ in 0..6 {
      change = trial.any_number_edit("ann", trial.card(at, "ann") else Card {}) else continue
      trial.apply(at, "ann", change, :made(change)) catch :too_many_phones | :repeated_phone {}
    }

    left = (trial.card(at, "ann") else Card {}).phones
    full.phones = left.map(phone => number_meant(full, phone, limits))
      + hidden.filter(phone => left.all(other => other.plain != phone.plain))
    trial.recover()
    trial.expect_everywhere("ann", full)
  }

  trial.expect_quiet()
}

test "edits made at the same time converge, and only a later one beats another" (seed: Int) {
  var trial = Trial(seed)
  for id in ids { _ = trial.add_contact(id) }
  for _ in 0..trial.rng.below(180) {
    trial.disturb()
    _ = trial.edit_at_random(trial.any_book(), ids[trial.rng.below(ids.size)])
    if trial.rng.chance(0.05) { trial.settle_and_compare() }
  }

  trial.settle_and_compare()
  trial.expect_quiet()
}

// The edits that the book's node hasn't noticed are lost.
fn Trial.wipe(edit self, at: Size) {
  @world.wipe(at)
  @unread_writes[at] = @world.sites[at].writes() - @world.echoes.count(echo => echo.site == at)
  @drafts.retain((key, _) => key.0 != at)
}

fn Trial.any_enrolled_book(edit self) -> Size {
  loop {
    at = @any_book()
    if @world.sites[at].is_enrolled() { return at }
  }
}

// Types a copy of a contact into an unenrolled book, under a new id.
fn Trial.add_copy(edit self, at: Size, card: Card) -> Text {
  @next_token += 1
  id = "s{@next_token}"
  stored = shown_card(@world.sites[at].book.limits, card) else panic("the card isn't deleted")
  @world.apply(at, id, :add(stored))
  id
}

// Wipes a book whose edits another node has, and enrolls it with copies of the cards that it held.
// People gave every value on them, so they should change nothing in the end.
fn Trial.enroll_again(edit self, at: Size) {
  node = @world.sites[at].node
  is_safe = node.peers.any(peer => node.owed_to(peer) == 0) and @drafts.all((key, _) => key.0 != at)
  if not is_safe { return }
  cards = @world.sites[at].book.cards()
  @wipe(at)
  from = @any_enrolled_book()
  var pairs: Pairs = Map()
  for id, card in cards {
    if not @world.sites[from].node.contacts().has(id) { continue }
    pairs[@add_copy(at, card)] = id
    for field, value in values_on(card) { @histories[id].recent.push_unique((field, value)) }
  }

  @world.enroll(at, from, pairs)
}

test "enrolling books with their old cards changes the winner of no edit" (seed: Int) {
  var trial = Trial(seed)
  for id in ids { _ = trial.add_contact(id) }
  for _ in 0..trial.rng.below(120) {
    trial.disturb()
    _ = trial.edit_at_random(trial.any_book(), ids[trial.rng.below(ids.size)])
    if trial.rng.chance(0.4) { trial.enroll_again(trial.any_book()) }
    if trial.rng.chance(0.05) { trial.settle_and_compare() }
  }

  trial.settle_and_compare()
  trial.expect_quiet()
}

// A card of made-up texts, and of numbers that the contact may have or have had.
fn Trial.junk_card(edit self, id: Str) -> Card {
  var card = Card {}
  for detail in Detail.all {
    if @rng.chance(0.3) { card.set_detail(detail, @fresh_text()) }
  }

  for _ in 0..@rng.below(3) {
    phone = @any_phone(id)
    if card.find_phone(phone.plain) is none { card.phones.push(phone) }
  }

  card
}

// Makes an edit in book 0. Edits that undo each other are no edit, so until the node has looked,
// this only types fresh texts.
fn Trial.edit_in_full_book(edit self, id: Str) -> Edit? {
  card = try @card(0, id)
  detail = try @rng.choice(Detail.all)
  change: Edit = match @rng.below(if @world.sites[0].book.has_changes() { 10 } else { 41 }) {
    0..=9 => :set(detail, @fresh_text())
    10..=19 => :add_phone(@any_phone(id))
    20..=29 if card.detail(detail) != "" => :set(detail, "")
    30..=39 => :remove_phone(try @rng.choice(card.phones))
    40 => :delete
    else => return none
  }

  @world.apply(0, id, change) catch :repeated_phone { return none }
  change
}

test "cards fill only the fields that no person edits, the first to offer winning" (seed: Int) {
  var trial = Trial(seed), given = Map<Field, Text>(), offered = Map<Field, Text>()
  var is_deleted = false
  trial.world.apply(0, "ann", :add(Card {}))
  trial.recover()
  for _ in 0..trial.rng.below(40) {
    trial.disturb()
    match trial.edit_in_full_book("ann") {
      some(:set(detail, text)) => given[:detail(detail)] = text
      some(:add_phone(phone)) => given[:phone(phone.plain)] = phone.spelling
      some(:remove_phone(phone)) => given[:phone(phone.plain)] = ""
      some(:delete) => is_deleted = true
      else => {}
    }

    // Book 0 is never wiped, and the others only once it has what their cards added.
    at = trial.any_book()
    if at == 0 or trial.world.sites[at].node.owed_to(0) > 0 { continue }
    trial.wipe(at)
    trial.disturb()
    var pairs: Pairs = Map()
    for _ in 0..trial.rng.below(3) {
      id = trial.add_copy(at, trial.junk_card("ann"))
      pairs[id] = "ann"
      for field, value in values_on(trial.card(at, id)) { _ = offered.get_or_insert(field, value) }
    }

    trial.world.enroll(at, trial.any_enrolled_book(), pairs)
  }

  trial.recover()
  var expected = offered
  for field, value in given { expected[field] = value }
  expected.retain((_, value) => value != "" and not is_deleted)
  expect (trial.card(0, "ann") is none) == is_deleted
    and values_on(trial.card(0, "ann")) == expected
  trial.expect_everywhere("ann", trial.card(0, "ann"))
  trial.expect_quiet()
}

// Returns all that any node has received or lifted.
fn Trial.all_contacts(self) -> Map<Text, Contact> {
  var all = Map<Text, Contact>()
  for site in @world.sites {
    for id, contact in site.node.contacts() { all[id] = contact.merged(all.get(id) else contact) }
  }

  all
}

test "after any wipes and enrollments, the books agree on all that a node still had" (seed: Int) {
  var trial = Trial(seed), kept = Map<Text, Contact>()
  for id in ids { _ = trial.add_contact(id) }
  for _ in 0..trial.rng.below(80) {
    trial.disturb()
    (at, id) = (trial.any_book(), ids[trial.rng.below(ids.size)])
    if trial.rng.chance(0.2) {
      trial.wipe(at) catch :last_enrolled { continue }
      kept = trial.all_contacts()
    } else if trial.world.sites[at].is_enrolled() {
      _ = trial.edit_at_random(at, id)
      trial.drafts.clear()  // This test doesn't ask which edit wins.
    } else if trial.rng.chance(0.5) {
      _ = trial.add_copy(at, trial.junk_card(id))
    } else {
      trial.world.enroll(at, trial.any_enrolled_book(), Map()) catch :ambiguous(_) {}
    }
  }

  trial.recover()
  contacts = trial.all_contacts()
  for id, contact in kept { expect contacts[id].merged(contact) == contacts[id] }
  for id, contact in contacts { trial.expect_everywhere(id, contact.card()) }
  for site in trial.world.sites {
    if site.is_enrolled() { expect site.book.cards().all((id, _) => contacts.has(id)) }
  }

  trial.expect_quiet()
}

// Gives a book new limits. Its cards are refitted at once, and that's no write.
fn Trial.refit(edit self, at: Size) {
  limits = if @rng.chance(0.2) { Limits {} } else { random_limits(edit @rng) }
  before = copy @world.sites[at]
  @world.set_limits(at, limits)
  for id, card in before.book.cards() { expect @card(at, id) == shown_card(limits, card) }
  expect @world.sites[at].writes() == before.writes()
}

test "an edit acts on the full contact, whatever limits change before it's noticed" (seed: Int) {
  var trial = Trial(seed)
  var full = trial.add_contact("ann")
  for _ in 0..30 {
    for _ in 0..4 {
      if trial.rng.chance(0.5) { trial.refit(trial.any_book()) }
      trial.disturb()
    }

    trial.recover()
    trial.expect_everywhere("ann", full)
    at = trial.any_book()
    if trial.edit_at_random(at, "ann") is some(action) {
      full = after_action(full, action, trial.world.sites[at].book.limits)
    }

    if trial.rng.chance(0.5) { trial.refit(at) }
  }

  trial.recover()
  trial.expect_everywhere("ann", full)
  trial.expect_quiet()
}

test "changing words of a name between refits leaves its other words" (seed: Int) {
  var trial = Trial(seed), name = trial.new_word("")
  for _ in 0..trial.rng.between(1, 3) { name += " {trial.new_word(name)}" }
  trial.world.apply(0, "ann", :add(Card { name }))
  trial.recover()
  for _ in 0..12 {
    at = trial.any_book()
    var used = copy name
    for _ in 0..trial.rng.between(1, 2) {
      trial.refit(at)
      trial.disturb()
      shown = (trial.card(at, "ann") else panic("nobody deletes it")).name
      if shown == "" { continue }
      position = trial.rng.below(shown.words().count())
      word = trial.new_word(used)
      used += word
      trial.world.apply(at, "ann", :set(:name, with_word(shown, position, word)))
      kept = (trial.card(at, "ann") else panic("nobody deletes it")).name
      name = with_word(name, position, kept.split(' ').list()[position])
    }

    trial.recover()
    trial.expect_everywhere("ann", Card { name })
  }

  trial.expect_quiet()
}

test "numbers are added and removed as people typed, whatever refits come between" (seed: Int) {
  var trial = Trial(seed)
  var numbers = Set.of((trial.add_contact("ann") else Card {}).phones.map(phone => phone.plain))
  trial.recover()
  for _ in 0..8 {
    at = trial.any_book()
    trial.world.crash(at, none)
    var retyped = Set<Text>()
    for _ in 0..6 {
      if trial.rng.chance(0.5) { trial.refit(at) }
      change = trial.any_number_edit("ann", trial.card(at, "ann") else Card {}) else continue

      // Removing a hidden number that was just typed undoes the typing, which this doesn't model.
      if change is :remove_phone(gone) | :change_phone(gone, _) and retyped.has(gone.plain) {
        continue
      }

      trial.world.apply(at, "ann", change) catch :too_many_phones | :repeated_phone { continue }
      if change is :remove_phone(gone) | :change_phone(gone, _) { numbers.swap_remove(gone.plain) }
      if change is :add_phone(phone) | :change_phone(_, phone) and not numbers.add(phone.plain) {
        retyped.add(phone.plain)
      }
    }

    trial.recover()
    full = trial.all_contacts()["ann"].card() else panic("nobody deletes it")
    expect Set.of(full.phones.map(phone => phone.plain)) == numbers
    trial.expect_everywhere("ann", full)
  }

  trial.expect_quiet()
}

test "giving books the limits that they have changes the winner of no edit" (seed: Int) {
  var trial = Trial(seed)
  for id in ids { _ = trial.add_contact(id) }
  for _ in 0..trial.rng.below(120) {
    trial.disturb()
    (at, id) = (trial.any_book(), ids[trial.rng.below(ids.size)])

    // The model reads a text's edits as one, which those on both sides of a refit aren't.
    if trial.world.sites[at].node.saved.get(id)?.entry.view.draft is none {
      _ = trial.edit_at_random(at, id)
    } else if trial.card(at, id) is some(card) and trial.any_number_edit(id, card) is some(change) {
      trial.apply(at, id, change, :made(change)) catch :too_many_phones | :repeated_phone {}
    }

    if trial.rng.chance(0.5) {
      trial.world.set_limits(at, trial.world.sites[at].book.limits)
    }

    if trial.rng.chance(0.05) { trial.settle_and_compare() }
  }

  trial.settle_and_compare()
  trial.expect_quiet()
}

test "after any refits, wipes and edits at once, each book shows all that it can" (seed: Int) {
  var trial = Trial(seed)
  _ = trial.add_contact("ann")
  untouched = trial.add_contact("bo")
  trial.recover()
  for _ in 0..trial.rng.below(120) {
    trial.disturb()
    at = trial.any_book()
    if trial.rng.chance(0.4) {
      trial.refit(at)
    } else if not trial.world.sites[at].is_enrolled() {
      trial.world.enroll(at, trial.any_enrolled_book(), Map())
    } else if trial.rng.chance(0.1) {
      trial.wipe(at) catch :last_enrolled {}
    } else {
      _ = trial.edit_at_random(at, "ann")
      trial.drafts.clear()  // This test doesn't ask which edit wins.
    }
  }

  trial.recover()
  trial.expect_everywhere("ann", trial.all_contacts()["ann"].card())
  trial.expect_everywhere("bo", untouched)
  expect trial.all_contacts()["bo"].card() == untouched
  expect trial.world.edits.count(event => event.id == "bo") == 1
  trial.expect_quiet()
}
