// Books, words and ways of typing that the tests of edited texts share.
import ./card { Detail }
import ./letters { Alphabet }
import ./limits { Limits }
import ./restore { restore }
import ./typing { Typing }

pub const ascii_book = Limits { is_ascii: true }
pub const plain_book = Limits { is_ascii: true, is_upper_case: true }

// A plain book is ASCII and upper case too.
pub fn short_book(detail: Detail, room: Size, is_plain: Bool) -> Limits {
  Limits { room: Map.of_pairs([(detail, room)]), is_ascii: is_plain, is_upper_case: is_plain }
}

pub fn name_book(room: Size, is_plain: Bool) -> Limits { short_book(:name, room, is_plain) }

// For a test that says itself what the card showed, and what it has now.
pub fn restored(
  earlier: Limits,
  present: Limits,
  detail: Detail,
  source: Str,
  shown: Str,
  typed: Str,
) -> Text {
  restore(Alphabet { earlier, present }, detail, Typing { source, shown, typed })
}

// A person types over the text that a book with these limits shows for `full`.
pub fn retyped_in(limits: Limits, detail: Detail, full: Str, typed: Str) -> Text {
  shown = limits.store_detail(detail, full)
  restored(limits, limits, detail, full, shown, limits.store_detail(detail, typed))
}

// The same, in a book that only cuts the text.
pub fn in_room(detail: Detail, room: Size, full: Str, typed: Str) -> Text {
  retyped_in(short_book(detail, room, is_plain: false), detail, full, typed)
}

// The book showed `full` under `earlier` limits, and a person types over that under its new ones.
pub fn retyped_after(
  earlier: Limits,
  limits: Limits,
  detail: Detail,
  full: Str,
  typed: Str,
) -> Text {
  shown = limits.store_detail(detail, earlier.store_detail(detail, full))
  restored(earlier, limits, detail, full, shown, limits.store_detail(detail, typed))
}

// Each start of the card's words with each end, with and without a new word between them.
pub fn edits_of(shown: Str, new_word: Str) -> List<Text> {
  words = shown.words().map(word => "{word}")
  var edits = List<Text>()
  for start in 0..=words.size {
    for end in start..=words.size {
      edits.push((words[..start] + words[end..]).join(" "))
      edits.push((words[..start] + ["{new_word}"] + words[end..]).join(" "))
    }
  }

  edits
}

// The words that texts are drawn from.
pub table Sample | text: Str      | without_accents: Str | is_lookalike: Bool {
  w              | "W"            | "W"                  | true
  wendy          | "Wendy"        | "Wendy"              | true
  williams       | "Williams"     | "Williams"           | true
  anna           | "Anna"         | "Anna"               | true
  anderson       | "Anderson"     | "Anderson"           | true
  jefferson      | "Jefferson"    | "Jefferson"          | true
  le             | "Le"           | "Le"                 | true
  le_with_hat    | "Lê"           | "Le"                 | true
  le_in_lower    | "le"           | "le"                 | true
  yamada         | "山田"         | "山田"               | true
  taro           | "太郎"         | "太郎"               | true
  boris          | "Борис"        | "Борис"              | true
  orlov          | "Орлов"        | "Орлов"              | true
  walesa         | "Wałęsa"       | "Wałesa"             | false
  bjorn          | "Bjørn"        | "Bjørn"              | false
  oster          | "Øster"        | "Øster"              | false
  li             | "李"           | "李"                 | false
  bucho          | "部長"         | "部長"               | false
  yan            | "Ян"           | "Ян"                 | false
  ivan           | "Иван"         | "Иван"               | false
  oleg           | "Олег"         | "Олег"               | false
  olga           | "Ольга"        | "Ольга"              | false
  popova         | "Попова"       | "Попова"             | false
  petrova        | "Петрова"      | "Петрова"            | false
  alexandrova    | "Александрова" | "Александрова"       | false
}

// A few that begin or end alike, or that a plain book shows alike, so that they're often confused.
pub type Lookalike = Sample where it.is_lookalike

// An ASCII book loses a character of each of these, and shows many of them alike.
pub type Foreign = Sample where not it.without_accents.is_ascii()
