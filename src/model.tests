// Random people edit random books under every fault, and the result is compared with what the spec
// says. The model uses none of the program's rules, not even to work out what a book shows.
import random
import ./book { Edit }
import ./card { Card, Detail, Field, Phone }
import ./limits { Limits }
import ./network { Faults, Percent }
import ./world { CrashPoint, World }

const ids: List<Text> = ["ann", "bo"]

fn shown_text(limits: Limits, detail: Detail, text: Str) -> Text {
  var shown: Text = text
  if limits.is_ascii { shown = shown.replace("é", "e").replace("É", "E") }
  if limits.is_upper_case { shown = shown.upper_ascii().replace("é", "É") }
  room = limits.room.get(detail) else return shown
  shown.char_list().first_items(room).map(char => "{char}").join("")
}

fn shown_phone(limits: Limits, phone: Phone) -> Phone {
  if limits.has_plain_numbers {
    Phone { ..phone, spelling: phone.spelling.replace("-", "") }
  } else {
    phone
  }
}

fn shown_card(limits: Limits, full: Card?) -> Card? {
  var card = try full
  for detail in Detail.all {
    card.set_detail(detail, shown_text(limits, detail, card.detail(detail)))
  }

  if limits.max_phones is some(most) { card.phones.truncate(most) }
  card.phones = card.phones.map(phone => shown_phone(limits, phone))
  card
}

// Edits to one card that its node has yet to notice. `before` is the card that they began from.
data Draft { before: Card?, after: Card? }

// A contact in which each field has the edit that was noticed last.
data History { is_deleted: Bool = true, values: Map<Field, Text> = Map() }

// Book 0 has no limits, so it shows the full contacts.
data Trial {
  world: World,
  rng: random.Rng,
  next_token: Int = 100,
  drafts: Map<(Size, Text), Draft> = Map(),
  histories: Map<Text, History> = Map(),
  noticed: List<(Int, Size, Text)> = [],  // The tick, the book and the contact of each edit.
}

fn Trial.new(seed: Int) -> Trial {
  var rng = random.new(seed), books: List<(Text, Limits)> = [("full", Limits {})]
  for _ in 0..rng.between(1, 3) {
    var limits = Limits {
      is_upper_case: rng.chance(0.5),
      is_ascii: rng.chance(0.5),
      has_plain_numbers: rng.chance(0.5),
    }

    if rng.chance(0.7) { limits.max_phones = rng.below(4) }
    for detail in Detail.all {
      if rng.chance(0.6) {
        limits.room[detail] = if rng.chance(0.3) { 0 } else { rng.between(4, 9) }
      }
    }

    books.push(("limited", limits))
  }

  var world = World(books, seed)
  world.network.faults = Faults {
    loss: Percent(rng.below(50)),
    duplicates: 20,
    delay: u32(rng.below(8)),
  }

  world.crash_chance = rng.below(30)
  Trial { world, rng }
}

// No two texts share their first three characters or an ending, so each is a whole new value.
fn Trial.fresh_text(edit self) -> Text {
  @next_token += 1
  "{@next_token}é{@next_token}x{@next_token}"
}

fn Trial.fresh_phone(edit self) -> Phone {
  @next_token += 1
  Phone { plain: "555{@next_token}", spelling: "555-{@next_token}" }
}

fn Trial.add_contact(edit self, id: Str) -> Card {
  var card = Card {}
  for detail in Detail.all { card.set_detail(detail, @fresh_text()) }
  for _ in 0..3 { card.phones.push(@fresh_phone()) }
  @apply(0, id, :add(card))
  card
}

fn Trial.any_book(edit self) -> Size { @rng.below(@world.sites.size) }

fn Trial.card(self, at: Size, id: Str) -> Card? { @world.sites[at].book.read(id).card }

// Edits that undo each other before the node looks are no edit.
fn Trial.apply(edit self, at: Size, id: Str, change: Edit) {
  before = @card(at, id)
  @world.apply(at, id, change)
  after = @card(at, id)
  edit draft = @drafts.get_or_insert((at, id), Draft { before, after })
  draft.after = after
  if draft.after == draft.before { @drafts.swap_remove((at, id)) }
}

// A node has noticed its book's edits once it has taken the list of changes. The books come in the
// order that they were declared in, so the later one wins a tie.
fn Trial.tick(edit self) {
  @world.tick()
  for (at, id) in @drafts.keys().sorted() {
    if @world.sites[at].book.has_changes() { continue }
    draft = @drafts.swap_remove((at, id)) else panic("the key was just listed")
    @histories.get_or_insert(id, History {}).record(draft)
    @noticed.push((@world.now, at, id))
  }
}

fn values_on(card: Card?) -> Map<Field, Text> {
  var values = Map<Field, Text>()
  shown = card else return values
  for detail in Detail.all { values[:detail(detail)] = shown.detail(detail) }
  for phone in shown.phones { values[:phone(phone.plain)] = phone.spelling }
  values.retain((_, value) => value != "")
  values
}

fn History.record(edit self, draft: Draft) {
  @is_deleted = draft.after is none
  if @is_deleted { return }
  before = values_on(draft.before)
  after = values_on(draft.after)
  @values.retain((field, _) => after.has(field) or not before.has(field))
  for field, typed in after {
    if before.get(field) != typed { @values[field] = typed }
  }
}

// Makes an edit that the book allows, and returns it with its values as that book stored them.
fn Trial.edit_at_random(edit self, at: Size, id: Str) -> Edit? {
  card = try @card(at, id)
  limits = copy @world.sites[at].book.limits
  change: Edit = match @rng.below(60) {
    0 => :delete
    1..=3 => :set(try @rng.choice(Detail.all), "")
    4..=29 => :set(try @rng.choice(Detail.all), @fresh_text())
    30..=39 => :add_phone(@fresh_phone())
    40..=52 => :change_phone(try @rng.choice(card.phones), @fresh_phone())
    else => :remove_phone(try @rng.choice(card.phones))
  }

  @apply(at, id, change) catch :omitted_detail | :too_many_phones { return none }
  match change {
    :set(detail, text) => :set(detail, shown_text(limits, detail, text))
    :add_phone(phone) => :add_phone(shown_phone(limits, phone))
    :change_phone(from, to) => :change_phone(from, shown_phone(limits, to))
    else => change
  }
}

fn Trial.disturb(edit self) {
  at = @any_book()
  match @rng.below(12) {
    0 => @world.crash(at, none)
    1 => @world.crash(at, @rng.choice(CrashPoint.all))
    2..=4 => @world.restart(at)
    5 => @world.network.cut(at, @any_book())
    6..=7 => @world.network.mend(at, @any_book())
    else => {}
  }

  for _ in 0..@rng.below(4) { @tick() }
}

fn Trial.recover(edit self) {
  for at in 0..@world.sites.size {
    @world.restart(at)
    for other in 0..at { @world.network.mend(at, other) }
  }

  while not @world.is_settled() { @tick() }
}

fn Trial.expect_everywhere(self, id: Str, full: Card?) {
  for site in @world.sites {
    expect site.book.read(id).card == shown_card(site.book.limits, full)
  }
}

// The nodes lifted each edit that a person made and nothing else, and the right ones won.
fn Trial.expect_histories(self) {
  expect @drafts.is_empty()
  expect @world.edits.map(event => (event.time, event.site, event.id)).sorted() == @noticed
  for id, history in @histories {
    full = @card(0, id)
    @expect_everywhere(id, full)
    expect (full is none) == history.is_deleted
    if full is not none { expect values_on(full) == history.values }
  }
}

// Not even a restart makes a settled book write, and each write came back as exactly one echo.
fn Trial.expect_quiet(edit self) {
  for site in @world.sites {
    expect site.node.saved.all((_, record) => record.owed.is_empty())
  }

  writes = @world.sites.map(site => site.writes())
  sent = @world.network.sent
  edits = @world.edits.size
  @recover()
  for _ in 0..50 { @world.tick() }
  expect @world.sites.map(site => site.writes()) == writes
  expect @world.network.sent == sent and @world.edits.size == edits
  for at, count in writes { expect @world.echoes.count(echo => echo.site == at) == count }
}

fn after_edit(full: Card?, change: Edit) -> Card? {
  var card = try full
  match change {
    :add(_) => panic("the trial adds contacts separately")
    :delete => return none
    :set(detail, text) => card.set_detail(detail, text)
    :add_phone(phone) => card.phones.push(phone)
    :change_phone(from, to) => for edit phone in card.phones {
      if phone.plain == from.plain { phone = to }
    }
    :remove_phone(gone) => card.phones.retain(phone => phone.plain != gone.plain)
  }

  card
}

test "edits made one at a time act on the full contact, whatever fails in between" (seed: Int) {
  var trial = Trial(seed)
  var full: Card? = trial.add_contact("ann")
  trial.recover()
  for _ in 0..20 {
    trial.disturb()
    if trial.edit_at_random(trial.any_book(), "ann") is some(change) {
      full = after_edit(full, change)
    }

    for _ in 0..4 { trial.disturb() }
    trial.recover()
    trial.expect_everywhere("ann", full)
  }

  trial.expect_quiet()
}

test "edits made at the same time converge, and only a later one beats another" (seed: Int) {
  var trial = Trial(seed)
  for id in ids { _ = trial.add_contact(id) }
  for _ in 0..trial.rng.below(120) {
    trial.disturb()
    _ = trial.edit_at_random(trial.any_book(), ids[trial.rng.below(ids.size)])
  }

  trial.recover()
  trial.expect_histories()
  trial.expect_quiet()
}
