// Reads a scenario: the books, and then what happens to them, one command on each line.
import shlex
import unicode
import ./book { ContactId, Edit }
import ./card { Card, Detail, Field, Phone }
import ./contact { NodeId }
import ./limits { Limits }
import ./matching { Pairs }
import ./network { Faults, Percent }
import ./world { CrashPoint, Declaration }

pub type Command =
  | apply(at: NodeId, id: ContactId, change: Edit)
  | faults(network: Faults, crash_chance: Percent)
  | crash(at: NodeId, point: CrashPoint?)
  | restart(NodeId)
  | enroll(at: NodeId, from: NodeId, given: Pairs)
  | wipe(NodeId)
  | set_limits(NodeId, Limits)
  | cut(NodeId, NodeId)
  | mend(NodeId, NodeId)
  | run(ticks: u32)
  | settle
  | show
  | show_cards

pub spec fn Command.edits(self, id: Str) -> Bool { self is :apply(_, edited, _) and edited == id }

pub spec fn Command.enrolls(self) -> Bool { self is :enroll(_, _, _) }

pub spec fn Command.sets_limits(self) -> Bool { self is :set_limits(_, _) }

pub spec fn Command.touches(self, id: Str, field: Field) -> Bool {
  self is :apply(_, edited, change) and edited == id and change.touches(field)
}

pub data Step { line: Int, command: Command }

pub data Scenario { books: List<Declaration> = [], steps: List<Step> = [] }

pub data LineError { line: Int, message: Text }

data Mistake { message: Text }

table Verb     | word: Str      | operands: Str {
  book         | "book"         | " NAME [LIMIT...] [unenrolled]"
  add          | "add"          | " BOOK ID [FIELD=TEXT...]"
  set          | "set"          | " BOOK ID FIELD=TEXT"
  add_phone    | "add-phone"    | " BOOK ID NUMBER"
  change_phone | "change-phone" | " BOOK ID OLD NEW"
  remove_phone | "remove-phone" | " BOOK ID NUMBER"
  delete       | "delete"       | " BOOK ID"
  faults       | "faults"       | " [loss=N] [duplicates=N] [delay=N] [crashes=N]"
  crash        | "crash"        | " BOOK [before-write|after-write]"
  restart      | "restart"      | " BOOK"
  enroll       | "enroll"       | " BOOK OTHER [CARD=ID...]"
  wipe         | "wipe"         | " BOOK"
  limits       | "limits"       | " BOOK [LIMIT...]"
  cut          | "cut"          | " BOOK BOOK"
  mend         | "mend"         | " BOOK BOOK"
  run          | "run"          | " TICKS"
  settle       | "settle"       | ""
  show         | "show"         | " [cards]"
}

pub fn parse(text: Str) -> Scenario {
  var scenario = Scenario {}
  for index, line in text.trim_prefix("\u{feff}").lines() {
    scenario.add_line(line, index + 1) catch e {
      fail LineError { line: index + 1, message: e.message }
    }
  }

  scenario
}

fn Scenario.add_line(edit self, text: Str, line: Int) {
  words = shlex.split(text, skip_comments: true)
    else fail Mistake { message: "a quote or a backslash is left open" }
  first = words.first() else return
  verb = Verb.all.first_where(each => each.word == first)
    else fail Mistake { message: "there's no command \"{first}\"" }
  if verb is :book and words.size > 1 { return @add_book(words[1], words[2..]) }
  command = @command(verb, words[1..])
  @steps.push(Step { line, command })
}

fn Scenario.add_book(edit self, name: Str, words: [Text]) {
  if not @steps.is_empty() {
    fail Mistake { message: "every book has to be declared first" }
  }

  if @books.any(book => book.name == name) {
    fail Mistake { message: "there's already a book \"{name}\"" }
  }

  @books.push(parse_declaration(name, words))
}

fn Scenario.command(self, verb: Verb, operands: [Text]) -> Command {
  match (verb, operands) {
    (:add, [book, id, ..]) => @edit_of(book, id, :add(parse_card(operands[2..])))
    (:set, [book, id, setting]) => {
      (field, text) = split_setting(setting)
      @edit_of(book, id, :set(parse_detail(field), unicode.trim(text)))
    }
    (:add_phone, [book, id, number]) => @edit_of(book, id, :add_phone(parse_phone(number)))
    (:change_phone, [book, id, from, to]) =>
      @edit_of(book, id, :change_phone(parse_phone(from), parse_phone(to)))
    (:remove_phone, [book, id, number]) => @edit_of(book, id, :remove_phone(parse_phone(number)))
    (:delete, [book, id]) => @edit_of(book, id, :delete)
    (:faults, _) => parse_faults(operands)
    (:crash, [book]) => :crash(@find(book), none)
    (:crash, [book, "before-write"]) => :crash(@find(book), :before_write)
    (:crash, [book, "after-write"]) => :crash(@find(book), :after_write)
    (:restart, [book]) => :restart(@find(book))
    (:enroll, [book, other, ..]) => :enroll(@find(book), @find(other), parse_pairs(operands[2..]))
    (:wipe, [book]) => :wipe(@find(book))
    (:limits, [book, ..]) => :set_limits(@find(book), parse_limits(operands[1..]))
    (:cut, [a, b]) if a != b => :cut(@find(a), @find(b))
    (:mend, [a, b]) if a != b => :mend(@find(a), @find(b))
    (:run, [ticks]) => :run(parse_count("run", ticks))
    (:settle, []) => :settle
    (:show, []) => :show
    (:show, ["cards"]) => :show_cards
    else => fail Mistake { message: "expected: {verb.word}{verb.operands}" }
  }
}

fn Scenario.edit_of(self, book: Str, id: Str, take change: Edit) -> Command {
  :apply(@find(book), parse_name(id), change)
}

fn Scenario.find(self, name: Str) -> NodeId {
  @books.find_where(book => book.name == name)
    else fail Mistake { message: "there's no book \"{name}\"" }
}

fn parse_name(word: Str) -> Text {
  if word.is_empty() or word.char_list().any(char => char.is_unsafe_to_print()) {
    fail Mistake {
      message: "a book's name or a contact's id can't be empty or hold a control character",
    }
  }

  word
}

fn parse_declaration(name: Str, words: [Text]) -> Declaration {
  var book = Declaration { name: parse_name(name) }
  refuse_repeats(words)
  for word in words {
    if word == "unenrolled" { book.is_enrolled = false } else { add_limit(edit book.limits, word) }
  }

  book
}

fn parse_limits(words: [Text]) -> Limits {
  refuse_repeats(words)
  var limits = Limits {}
  for word in words { add_limit(edit limits, word) }
  limits
}

fn add_limit(edit limits: Limits, word: Str) {
  match word.cut('=') {
    ("upper", none) => limits.is_upper_case = true
    ("ascii", none) => limits.is_ascii = true
    ("plain-numbers", none) => limits.has_plain_numbers = true
    ("phones", some(count)) => limits.max_phones = parse_count("phones", count)
    (key, some(count)) if Detail.from_name(key) is some(detail) =>
      limits.room[detail] = parse_count(key, count)
    else => fail Mistake { message: "there's no limit \"{word}\"" }
  }
}

fn parse_card(words: [Text]) -> Card {
  refuse_repeats(words.filter(word => not word.starts_with("phone=")))
  var card = Card {}
  for word in words {
    (field, text) = split_setting(word)
    if field == "phone" {
      card.phones.push(parse_phone(text))
    } else {
      card.set_detail(parse_detail(field), unicode.trim(text))
    }
  }

  card
}

fn parse_pairs(words: [Text]) -> Pairs {
  refuse_repeats(words)
  var pairs: Pairs = Map()
  for word in words {
    (card, contact) = split_setting(word)
    pairs[card] = if contact == "" { none } else { contact }
  }

  pairs
}

fn parse_faults(words: [Text]) -> Command {
  refuse_repeats(words)
  var network = Faults {}, crash_chance: Percent = 0
  for word in words {
    (key, value) = split_setting(word)
    match key {
      "loss" => network.loss = parse_percent(key, value)
      "duplicates" => network.duplicates = parse_percent(key, value)
      "delay" => network.delay = parse_count(key, value)
      "crashes" => crash_chance = parse_percent(key, value)
      else => fail Mistake { message: "there's no fault \"{key}\"" }
    }
  }

  :faults(network, crash_chance)
}

fn split_setting(word: Str) -> (Str, Str) {
  (key, some(value)) = word.cut('=')
    else fail Mistake { message: "expected KEY=VALUE, and not \"{word}\"" }
  (key, value)
}

fn refuse_repeats(words: [Text]) {
  var keys = Set<Text>()
  for word in words {
    key = word.cut('=').0
    if not keys.add(key) { fail Mistake { message: "\"{key}\" is given twice" } }
  }
}

fn parse_detail(word: Str) -> Detail {
  Detail.from_name(word)
    else fail Mistake { message: "expected name, company, email or note, and not \"{word}\"" }
}

fn parse_phone(word: Str) -> Phone {
  Phone.parse(unicode.trim(word))
    else fail Mistake { message: "the number \"{word}\" has no digit" }
}

fn parse_count(what: Str, word: Str) -> u32 {
  if word.to_u64() is some(number) and u32.of(number) is some(count) { return count }
  fail Mistake { message: "{what} takes a number from 0 to {u32.max_value()}" }
}

fn parse_percent(what: Str, word: Str) -> Percent {
  if word.to_int() is some(number) and Percent.of(number) is some(percent) { return percent }
  fail Mistake { message: "{what} takes a percentage from 0 to 99" }
}
