// Splits a text into words, and compares them with those that a person typed. `words_of` says where
// a word begins and ends, for every rule that needs its place.
import unicode
import ./card { Detail }
import ./letters { Letter, is_kept, is_space_char, unmasked_spelling_of, shared_start, spelling_of }

// An ending of this many characters is taken to be the same text, even if it starts inside a word.
pub const convincing_overlap = 4

pub fn is_at_sign(letter: Letter) -> Bool { letter.on_card() == "@" }

pub fn separates_words(detail: Detail, letter: Letter) -> Bool {
  letter.is_space() or (detail is :email and is_at_sign(letter))
}

pub fn starts_word(detail: Detail, text: [Letter], at: Int) -> Bool {
  at == 0 or separates_words(detail, text[at - 1])
}

// `start` and `end` count letters.
pub data Word { letters: [Letter], start: Int, end: Int } where 0 <= start < end

pub fn Word.is_kept_as(self, typed: Word) -> Bool { is_kept(@letters, typed.letters) }

pub fn words_of(detail: Detail, text: [Letter]) -> List<Word> {
  var words = List<Word>(), start = 0
  for end in 0..=text.size {
    if end < text.size and not separates_words(detail, text[end]) { continue }
    if start < end { words.push(Word { letters: text[start..end], start, end }) }
    start = end + 1
  }

  words
}

// A text's letters, and the words that they make.
pub data Passage { letters: [Letter], words: List<Word> }

pub fn Passage.new(detail: Detail, letters: [Letter]) -> Passage {
  Passage { letters, words: words_of(detail, letters) }
}

pub fn Passage.has_at_sign_after(self, word: Word) -> Bool {
  @letters.get(word.end) is some(next) and is_at_sign(next)
}

// Counts the words at the start of the old text that the typed one still begins with.
pub fn shared_words(was: [Word], typed: [Word]) -> Int {
  shared_start(was, typed, (word, now) => word.is_kept_as(now))
}

// The two questions below need no places, and go by a looser rule, which looks at each Char and not
// at whole letters. It differs from `words_of` in two ways: a tab, a line break or a form feed is
// blank too, and a space or an "@" still separates words if it carries an accent. So "Call\tme" is
// one word, yet it keeps a word of "Call\tafter". One rule for both would change some answers.
fn is_blank(char: Char) -> Bool { is_space_char(char) or char is '\t' | '\n' | '\u{c}' | '\r' }

// Whether the typed text has any word of the old one, wherever that is, and masked or not.
pub fn keeps_a_word(detail: Detail, was: [Letter], typed: [Letter]) -> Bool {
  old_words = loose_words(detail, "{spelling_of(was)} {unmasked_spelling_of(was)}")
  loose_words(detail, spelling_of(typed)).has_any(old_words)
}

fn loose_words(detail: Detail, text: Str) -> Set<Text> {
  spaced: Text = if detail is :email { text.replace("@", " ") } else { text }
  Set.of(unicode.split_where(spaced, is_blank).filter(word => word != "").map(word => "{word}"))
}

pub fn without_end_blanks(text: Str) -> Str { unicode.split_suffix_where(text, is_blank).0 }
