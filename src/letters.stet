// The characters of a text, each with what a card has for it. Texts are compared in that form.
import unicode
import ./limits { Limits }

// A question mark isn't here, since it may stand for a letter.
const punctuation = ascii_set("!\"#$%&'()*+,-./:;<=>@[\\]^_`\{|}~")

pub type Letter {
  pub readonly text: Str,

  // What the card has for it once a person types it. Nothing changes this.
  spelled: Text,

  // Whether the card has a "?" instead, left over from when its book was ASCII.
  is_masked: Bool = false,
} where not text.is_empty() and not spelled.is_empty()

pub fn Letter.on_card(self) -> Str {
  if @is_masked { "?" } else { @spelled }
}

// Whether a card that now has `typed` still has this letter there, masked or not.
pub fn Letter.is_kept_as(self, typed: Letter) -> Bool {
  typed.on_card() == @on_card() or typed.on_card() == @spelled
}

pub fn Letter.is_space(self) -> Bool {
  (char, size) = @on_card().bytes.decode_char(0) else return false
  size == @on_card().size and is_space_char(char)
}

// Any of Unicode's spaces, which a tab and a line break aren't.
pub fn is_space_char(char: Char) -> Bool { unicode.category(char) is :space_separator }

pub fn Letter.is_punctuation(self) -> Bool {
  @on_card().size == 1 and punctuation.has(@on_card()[0])
}

// The limits that spelled a card, and those that its book has now.
pub data Alphabet { earlier: read Limits, present: read Limits }

pub fn Alphabet.of(limits: Limits) -> Alphabet { Alphabet { earlier: limits, present: limits } }

// Whether the book now keeps characters that the card has question marks for.
fn Alphabet.keeps_more(self) -> Bool { @earlier.is_ascii and not @present.is_ascii }

// Spells a character as the earlier limits did, unless they lost it and the present ones keep it.
fn Alphabet.letter(self, character: Str, may_be_masked: Bool) -> Letter {
  spelled = @earlier.spell(character)
  if not (@keeps_more() and spelled == "?") { return Letter { text: character, spelled } }
  Letter { text: character, spelled: @present.spell(character), is_masked: may_be_masked }
}

// For a text that was written under the earlier limits.
pub fn Alphabet.written_letters(self, text: Str) -> List<Letter> {
  claim result.is_empty() == (text == "")

  unicode.graphemes(text).map(character => @letter(character, may_be_masked: true))
}

// For a text that was typed under the present limits, which mask nothing.
pub fn Alphabet.typed_letters(self, text: Str) -> List<Letter> {
  claim text == "" or not result.is_empty()

  unicode.graphemes(text).map(character => @letter(character, may_be_masked: false))
}

// Spells what's on a card as the earlier limits would, but makes no new question marks.
pub fn Alphabet.spell(self, text: Str) -> Text {
  claim text == "" or result != ""

  if not @keeps_more() { return @earlier.spell(text) }
  unmasked_spelling_of(@typed_letters(text))
}

// For a text that's already spelled.
pub fn card_letters(text: Str) -> List<Letter> {
  claim text == "" or not result.is_empty()

  unicode.graphemes(text).map(character => Letter { text: character, spelled: character })
}

// Returns the letters of the full text, and those of its card. Where the two agree, they're masked
// alike: each of the card's question marks knows what it stands for, and the full text has no mask
// where an edit since the refit has typed over one.
pub fn Alphabet.read_card(
  self,
  source: Str,
  take shown: List<Letter>,
  typed: [Letter],
) -> (List<Letter>, List<Letter>) {
  claim result.0.is_empty() == (source == "")

  var full = @written_letters(source), card = shown
  if not @keeps_more() { return (full, card) }
  in_place = kept_start(full, card)
  for at in 0..in_place {
    full[at].is_masked = full[at].is_masked and card[at].on_card() == "?"
  }

  unmask_retyped_spaces(edit full, in_place, typed)
  for at in 0..in_place { card[at] = Letter { ..full[at], text: card[at].text } }
  (full, card)
}

// A space that the card showed as "?" separates words once a person has typed it in that mark's
// place. If they've left no marks, so does each space of that kind.
fn unmask_retyped_spaces(edit full: [Letter], cut: Size, typed: [Letter]) {
  start = kept_start(full[..cut], typed)
  end = kept_end(full[start..cut], typed[start..])
  for at in 0..start {
    if typed[at].is_space() { full[at].is_masked = false }
  }

  for back in 1..=end {
    if typed[typed.size - back].is_space() { full[cut - back].is_masked = false }
  }

  if typed.any(letter => letter.on_card() == "?") { return }
  spaces = Set.of(typed.filter(letter => letter.is_space()).map(letter => letter.spelled))
  for edit letter in full {
    if letter.is_masked and spaces.has(letter.spelled) { letter.is_masked = false }
  }
}

pub fn text_of(letters: [Letter]) -> Text {
  claim letters.is_empty() or result != ""

  var text = ""
  for letter in letters { text.add(letter.text) }
  text
}

// What the card has for these letters.
pub fn spelling_of(letters: [Letter]) -> Text {
  var spelling = ""
  for letter in letters { spelling.add(letter.on_card()) }
  spelling
}

// What it would have if a person typed over every mask.
pub fn unmasked_spelling_of(letters: [Letter]) -> Text {
  claim letters.is_empty() or result != ""

  var spelling = ""
  for letter in letters { spelling.add(letter.spelled) }
  spelling
}

// Counts the letters at the start of the old text that the typed one still begins with.
pub fn kept_start(was: [Letter], typed: [Letter]) -> Int {
  shared_start(was, typed, (letter, now) => letter.is_kept_as(now))
}

// Counts the letters at the end of the old text that the typed one still ends with.
pub fn kept_end(was: [Letter], typed: [Letter]) -> Int {
  shared_end(was, typed, (letter, now) => letter.is_kept_as(now))
}

pub fn is_kept(was: [Letter], typed: [Letter]) -> Bool {
  was.size == typed.size and kept_start(was, typed) == was.size
}

// Counts the items that both lists begin with.
pub fn shared_start<T>(a: [T], b: [T], is_same: fn(T, T) -> Bool) -> Int {
  var size = 0
  while size < min(a.size, b.size) and is_same(a[size], b[size]) { size += 1 }
  size
}

// Counts the items that both lists end with.
pub fn shared_end<T>(a: [T], b: [T], is_same: fn(T, T) -> Bool) -> Int {
  var size = 0
  while size < min(a.size, b.size) and is_same(a[a.size - 1 - size], b[b.size - 1 - size]) {
    size += 1
  }

  size
}
