// A card that has room again may still show just the start of a word, and a person may add to that.
// "Gate code 44, ring twice" then means "Gate code 4471, ring twice".
import unicode
import ./card { Detail }
import ./letters { Letter, kept_end, kept_start, spelling_of, text_of }
import ./typing { TextEdit, Typing }
import ./words { Word, convincing_overlap, keeps_a_word, shared_words, words_of }

// Either way, the card and the full text then have as much of the cut word as each other.
pub type CutWordEdit =
  | of_stem(StemEdit)
  | of_whole_word(shown: Text)  // The word has been changed, removed or pushed off the card.

// An edit with the cut word shortened to its stem, which is as much as the card showed of it.
pub data StemEdit {
  source: Text,
  shown: Text,
  typed: Text,
  reached: Size,  // Where the stem ends in `source`.

  // What's meant in place of the characters of `typed` from `start` to `end`.
  insertion: Text,
  start: Size,
  end: Size,
} where not insertion.is_empty()

pub fn StemEdit.in_place_of(self, change: TextEdit) -> TextEdit {
  typing = Typing { source: @source, shown: @shown, typed: @typed }
  TextEdit { ..change, typing, reached: @reached }
}

// `meant` is the full text for the shortened edit.
pub fn StemEdit.with_whole_word(self, meant: Str) -> Text {
  claim result != ""

  before = unicode.first_graphemes(meant, @start)
  after = meant[unicode.first_graphemes(meant, @end).size..]
  "{before}{@insertion}{after}"
}

// Returns none if no word is cut, or if the cut word ends the card and nothing was added to it.
pub fn cut_word_edit(change: TextEdit) -> CutWordEdit? {
  claim if result is some(:of_stem(short)) { short.typed != "" }

  TextEdit { typing: Typing { source, shown, typed }, detail, alphabet, is_full, .. } = change
  after = alphabet.typed_letters(typed)
  (full, before) = alphabet.read_card(source, alphabet.typed_letters(shown), after)
  cut = try find_cut_word(detail, full, before)

  // If an earlier edit added to it, the card is out of step with the full text from there on.
  is_inside_card = cut.stem.end < before.size
  had_room = before.size < (alphabet.present.room.get(detail) else Int.max_value())
  if not (had_room or is_inside_card) { return none }
  if detail is :email and not only_adds_words(before, after) { return none }
  hidden = full[cut.stem.end..cut.whole.end - cut.tail.size]
  found = find_stem(detail, cut, before, after) else {
    if not is_inside_card { return none }
    (start, rest) = (before[..cut.stem.end], before[cut.stem.end..])
    return :of_whole_word("{text_of(start)}{spelling_of(hidden)}{text_of(rest)}")
  }

  tail = after[found.stem_end..found.end]
  ends_card = found.end == after.size
  if not is_inside_card {
    // The hidden end may begin with punctuation, and the person may have typed it out.
    typed_out = kept_start(hidden, tail)
    if typed_out == hidden.size { return none }
    if ends_card and (tail.is_empty() or (is_full and typed_out == tail.size)) { return none }
  }

  // A stem that's been retyped is spelled like any other changed word.
  stem_start = found.stem_end - cut.stem.letters.size
  is_untouched = text_of(after[stem_start..found.stem_end]) == text_of(cut.stem.letters)
  own_stem = if is_untouched { full[cut.stem.start..cut.stem.end] } else { full[..0] }
  kept = kept_start(cut.tail, tail)

  // If it's still the card's last word, the text goes on from its own place.
  seen_end = cut.stem.end + cut.tail.size
  taken_end = if ends_card and seen_end == before.size { full.size } else { cut.whole.end }
  :of_stem(StemEdit {
    source: without(full, cut.stem.end, taken_end),
    shown: without(before, cut.stem.end, seen_end),
    typed: without(after, found.stem_end, found.end),
    reached: cut.stem.end,
    insertion: text_of(
      own_stem + hidden + cut.tail[..kept] + tail[kept..] + full[cut.whole.end..taken_end]
    ),
    start: found.stem_end - own_stem.size,
    end: found.stem_end,
  })
}

fn without(letters: [Letter], start: Int, end: Int) -> Text {
  claim start <= 0 or result != ""

  text_of(letters[..start]) + text_of(letters[end..])
}

fn only_adds_words(shown: [Letter], typed: [Letter]) -> Bool {
  kept_start(shown, typed) == shown.size and typed.get(shown.size) is some(next) and next.is_space()
}

// The card has the `stem` of the full text's `whole` word, and then its `tail`, which is any
// punctuation and so on that an earlier edit joined on.
data CutWord { position: Int, whole: Word, stem: Word, tail: [Letter] }

fn find_cut_word(detail: Detail, full: [Letter], shown: [Letter]) -> CutWord? {
  (words, before) = (words_of(detail, full), words_of(detail, shown))
  position = shared_words(words, before)
  whole = try words.get(position)
  seen = try before.get(position)
  if seen.start != whole.start or seen.end >= whole.end { return none }
  least = seen.letters.size - kept_end(whole.letters, seen.letters)
  for size in reverse max(least, 1)..=kept_start(whole.letters, seen.letters) {
    if not ends_stem(seen.letters, size) { continue }
    end = seen.start + size
    stem = Word { letters: shown[seen.start..end], start: seen.start, end }
    return CutWord { position, whole, stem, tail: full[whole.end - (seen.end - end)..whole.end] }
  }

  none
}

// A letter or a digit after it would make a new word.
fn ends_stem(word: [Letter], size: Int) -> Bool { size == word.size or word[size].is_punctuation() }

// A word that's the stem, apart from punctuation and whatever follows that.
data Sighting { position: Int, start: Int, stem_end: Int, end: Int } where stem_end > 0

fn sightings(stem: Word, words: [Word], first: Int) -> List<Sighting> {
  var found = List<Sighting>()
  for position in first..words.size {
    word = words[position]
    opening = word.letters.find_where(letter => not letter.is_punctuation()) else 0
    for skipped in [0, opening] {
      size = stem.letters.size
      rest = word.letters[skipped..]
      if kept_start(stem.letters, rest) == size and ends_stem(rest, size) {
        found.push(Sighting {
          position,
          start: word.start,
          stem_end: word.start + skipped + size,
          end: word.end,
        })

        break
      }
    }
  }

  found
}

// Finds the cut word in the typed text, past any earlier words of the card that look like it.
fn find_stem(detail: Detail, cut: CutWord, shown: [Letter], typed: [Letter]) -> Sighting? {
  before = words_of(detail, shown[..cut.stem.start])
  after = words_of(detail, typed)
  in_place = shared_words(before, after)
  alike = sightings(cut.stem, before, in_place).size
  all = sightings(cut.stem, after, in_place)
  later = all.last_items(max(all.size - alike, 0))
  in_context = later.first_where(each => {
    before.last() is some(was) and after.get(each.position - 1) is some(now) and was.is_kept_as(now)
  })

  found = try (in_context else later.first())

  // A wholly new text may have a short word such as "a" by chance.
  is_convincing = found.stem_end < found.end
    or cut.stem.letters.size >= convincing_overlap
    or cut.stem.end < shown.size
    or cut.position == 0
    or cut.position == found.position
    or keeps_a_word(detail, shown[..cut.stem.start], typed[..found.start])
  if is_convincing { found } else { none }
}
