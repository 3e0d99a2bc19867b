// The characters of a text, each with what a card has for it. Texts are compared in that form.
import unicode
import ./limits { Limits }

// A question mark isn't here, since it may stand for a letter.
const punctuation = ascii_set("!\"#$%&'()*+,-./:;<=>@[\\]^_`\{|}~")

pub data Letter { text: Str, spelled: Text } where not text.is_empty()

// Whether a card that now has `typed` still has this letter there.
pub fn Letter.is_kept_as(self, typed: Letter) -> Bool { typed.spelled == @spelled }

pub fn Letter.is_space(self) -> Bool {
  (char, size) = @spelled.bytes.decode_char(0) else return false
  size == @spelled.size and unicode.category(char) is :space_separator
}

pub fn Letter.is_punctuation(self) -> Bool { @spelled.size == 1 and punctuation.has(@spelled[0]) }

pub fn letters_of(limits: Limits, text: Str) -> List<Letter> {
  claim text == "" or not result.is_empty()

  unicode.graphemes(text).map(each => Letter { text: each, spelled: limits.spell(each) })
}

// For a text that's already as a book spells it.
pub fn card_letters(text: Str) -> List<Letter> {
  claim text == "" or not result.is_empty()

  letters_of(Limits {}, text)
}

pub fn text_of(letters: [Letter]) -> Text {
  claim letters.is_empty() or result != ""

  var text = ""
  for letter in letters { text.add(letter.text) }
  text
}

pub fn spelling_of(letters: [Letter]) -> Text {
  var spelling = ""
  for letter in letters { spelling.add(letter.spelled) }
  spelling
}

// Counts the letters at the start of the old text that the typed one still begins with.
pub fn kept_start(was: [Letter], typed: [Letter]) -> Int {
  shared_start(was, typed, (letter, now) => letter.is_kept_as(now))
}

// Counts the letters at the end of the old text that the typed one still ends with.
pub fn kept_end(was: [Letter], typed: [Letter]) -> Int {
  shared_end(was, typed, (letter, now) => letter.is_kept_as(now))
}

pub fn is_kept(was: [Letter], typed: [Letter]) -> Bool {
  was.size == typed.size and kept_start(was, typed) == was.size
}

// Counts the items that both lists begin with.
pub fn shared_start<T>(a: [T], b: [T], is_same: fn(T, T) -> Bool) -> Int {
  var size = 0
  while size < min(a.size, b.size) and is_same(a[size], b[size]) { size += 1 }
  size
}

// Counts the items that both lists end with.
pub fn shared_end<T>(a: [T], b: [T], is_same: fn(T, T) -> Bool) -> Int {
  var size = 0
  while size < min(a.size, b.size) and is_same(a[a.size - 1 - size], b[b.size - 1 - size]) {
    size += 1
  }

  size
}
