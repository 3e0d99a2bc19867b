// The characters of a text, each with what a card has for it. Texts are compared in that form.
import unicode
import ./limits { Limits }

// A question mark isn't here, since it may stand for a letter.
const punctuation = ascii_set("!\"#$%&'()*+,-./:;<=>@[\\]^_`\{|}~")

pub data Letter {
  text: Str,
  spelled: Text,

  // If the card has a "?" for it and the book can now keep it, what the book would show.
  retyped: Text = "",
} where not text.is_empty() and not spelled.is_empty()

// Whether a card that now has `typed` still has this letter there.
pub fn Letter.is_kept_as(self, typed: Letter) -> Bool {
  typed.spelled == @spelled or typed.spelled == @retyped
}

pub fn Letter.as_typed_now(self) -> Str {
  if @retyped == "" { @spelled } else { @retyped }
}

pub fn Letter.is_space(self) -> Bool {
  (char, size) = @spelled.bytes.decode_char(0) else return false
  size == @spelled.size and unicode.category(char) is :space_separator
}

pub fn Letter.is_punctuation(self) -> Bool { @spelled.size == 1 and punctuation.has(@spelled[0]) }

// The limits that spelled a card, and those that its book has now.
pub data Alphabet { earlier: Limits, present: Limits }

pub fn Alphabet.of(limits: Limits) -> Alphabet { Alphabet { earlier: limits, present: limits } }

// Whether the book now keeps characters that the card has question marks for.
fn Alphabet.keeps_more(self) -> Bool { @earlier.is_ascii and not @present.is_ascii }

pub fn Alphabet.letters(self, text: Str) -> List<Letter> {
  claim text == "" or not result.is_empty()

  unicode.graphemes(text).map(character => {
    spelled = @earlier.spell(character)
    retyped: Text = if @keeps_more() and spelled == "?" { @present.spell(character) } else { "" }
    Letter { text: character, spelled, retyped }
  })
}

// Spells what's on a card as the earlier limits would, but makes no new question marks.
pub fn Alphabet.spell(self, text: Str) -> Text {
  claim text == "" or result != ""

  if not @keeps_more() { return @earlier.spell(text) }
  retyping_of(@letters(text))
}

// The same, a letter at a time.
pub fn Alphabet.typed_letters(self, text: Str) -> List<Letter> {
  var letters = @letters(text)
  for edit letter in letters {
    if letter.retyped != "" { letter.spelled = replace(edit letter.retyped, "") }
  }

  letters
}

// For a text that's already spelled.
pub fn card_letters(text: Str) -> List<Letter> {
  claim text == "" or not result.is_empty()

  unicode.graphemes(text).map(character => Letter { text: character, spelled: character })
}

// Returns the letters of the full text, and those of its card. A card that's been edited since a
// refit may have some of them in place of their question marks.
pub fn Alphabet.read_card(
  self,
  source: Str,
  take shown: List<Letter>,
  typed: [Letter],
) -> (List<Letter>, List<Letter>) {
  var full = @letters(source), before = shown
  if not @keeps_more() { return (full, before) }
  in_place = kept_start(full, before)
  for at in 0..in_place { full[at].spelled = before[at].spelled }
  show_retyped_spaces(edit full, in_place, typed)
  for at in 0..in_place { before[at] = Letter { ..full[at], text: before[at].text } }
  (full, before)
}

// A space that the card showed as "?" separates words once a person has typed it in that mark's
// place. If they've left no marks, so does each space of that kind.
fn show_retyped_spaces(edit full: [Letter], cut: Size, typed: [Letter]) {
  start = kept_start(full[..cut], typed)
  end = kept_end(full[start..cut], typed[start..])
  for at in 0..start {
    if typed[at].is_space() { full[at].spelled = typed[at].spelled }
  }

  for back in 1..=end {
    letter = typed[typed.size - back]
    if letter.is_space() { full[cut - back].spelled = letter.spelled }
  }

  if typed.any(letter => letter.spelled == "?") { return }
  spaces = Set.of(typed.filter(letter => letter.is_space()).map(letter => letter.spelled))
  for edit letter in full {
    if spaces.has(letter.retyped) { letter.spelled = letter.retyped }
  }
}

pub fn text_of(letters: [Letter]) -> Text {
  claim letters.is_empty() or result != ""

  var text = ""
  for letter in letters { text.add(letter.text) }
  text
}

pub fn spelling_of(letters: [Letter]) -> Text {
  var spelling = ""
  for letter in letters { spelling.add(letter.spelled) }
  spelling
}

// The same, with the character that each question mark stands for, if the book can now keep it.
pub fn retyping_of(letters: [Letter]) -> Text {
  claim letters.is_empty() or result != ""

  var retyping = ""
  for letter in letters { retyping.add(letter.as_typed_now()) }
  retyping
}

// Counts the letters at the start of the old text that the typed one still begins with.
pub fn kept_start(was: [Letter], typed: [Letter]) -> Int {
  shared_start(was, typed, (letter, now) => letter.is_kept_as(now))
}

// Counts the letters at the end of the old text that the typed one still ends with.
pub fn kept_end(was: [Letter], typed: [Letter]) -> Int {
  shared_end(was, typed, (letter, now) => letter.is_kept_as(now))
}

pub fn is_kept(was: [Letter], typed: [Letter]) -> Bool {
  was.size == typed.size and kept_start(was, typed) == was.size
}

// Counts the items that both lists begin with.
pub fn shared_start<T>(a: [T], b: [T], is_same: fn(T, T) -> Bool) -> Int {
  var size = 0
  while size < min(a.size, b.size) and is_same(a[size], b[size]) { size += 1 }
  size
}

// Counts the items that both lists end with.
pub fn shared_end<T>(a: [T], b: [T], is_same: fn(T, T) -> Bool) -> Int {
  var size = 0
  while size < min(a.size, b.size) and is_same(a[a.size - 1 - size], b[b.size - 1 - size]) {
    size += 1
  }

  size
}
