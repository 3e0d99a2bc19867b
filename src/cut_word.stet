// A card that has room again may still show just the start of a word, and a person may add to that.
// "Gate code 44, ring twice" then means "Gate code 4471, ring twice".
//
// The other rules expect a card to be the start of its full text. So this gives them an edit in
// which the card and the full text have as much of the cut word as each other.
import unicode
import ./card { Detail }
import ./letters { Letter, kept_end, kept_start, spelling_of, text_of }
import ./typing { TextEdit, Typing }
import ./words { Word, convincing_overlap, keeps_a_word, shared_words, words_of }

pub type CutWordEdit =
  | of_stem(StemEdit)
  | of_whole_word(shown: Text)  // The word has been changed, removed or pushed off the card.

// An edit with the cut word shortened to its stem, which is as much as the card showed of it.
pub data StemEdit {
  source: Text,
  shown: Text,
  typed: Text,
  reached: Size,  // Where the stem ends in `source`.

  // What's meant in place of the letters of `typed` from `start` to `end`.
  insertion: Text,
  start: Size,
  end: Size,
} where not insertion.is_empty()

pub fn StemEdit.in_place_of(self, change: TextEdit) -> TextEdit {
  typing = Typing { source: @source, shown: @shown, typed: @typed }
  TextEdit { ..change, typing, reached: @reached }
}

// `meant` is the full text for the shortened edit.
pub fn StemEdit.with_whole_word(self, meant: Str) -> Text {
  claim result != ""

  lead = unicode.first_graphemes(meant, @start)
  rest = meant[unicode.first_graphemes(meant, @end).size..]
  "{lead}{@insertion}{rest}"
}

// Returns none if no word is cut, or if the other rules can deal with the edit as it is.
pub fn cut_word_edit(change: TextEdit) -> CutWordEdit? {
  claim if result is some(:of_stem(short)) { short.typed != "" }

  (alphabet, typing) = (change.alphabet, change.typing)
  typed = alphabet.typed_letters(typing.typed)
  (full, shown) = alphabet.read_card(typing.source, alphabet.typed_letters(typing.shown), typed)
  cut = try find_cut_word(change.detail, full, shown)
  if not cut.may_get_its_end(change, shown, typed) { return none }
  found = cut.find_in(change.detail, typed)
  if found is some(split) and cut.lacks_its_end(split, change.is_full) {
    return :of_stem(cut.shortened_edit(split))
  }

  // A card that goes on after the stem is out of step with the full text, even once that's gone.
  if cut.shown.goes_on() { :of_whole_word(cut.card_with_whole_word()) } else { none }
}

// A text's letters, split around the cut word. "Gate code 44, ring" has the lead "Gate code ", the
// stem "44", the tail "," and the rest " ring". A tail begins with punctuation, and ends its word.
data Split { lead: [Letter], stem: [Letter], tail: [Letter], rest: [Letter] }
  where not stem.is_empty()

fn split_at(letters: [Letter], stem_start: Int, stem_end: Int, word_end: Int) -> Split {
  Split {
    lead: letters[..stem_start],
    stem: letters[stem_start..stem_end],
    tail: letters[stem_end..word_end],
    rest: letters[word_end..],
  }
}

fn Split.stem_end(self) -> Size { @lead.size + @stem.size }

fn Split.goes_on(self) -> Bool { not (@tail.is_empty() and @rest.is_empty()) }

fn Split.up_to_tail(self) -> Text {
  claim result != ""

  text_of(@lead) + text_of(@stem)
}

// A word that has letters between its stem and its tail in the full text, and none on the card. It
// only has a tail, and the card only goes on after it, if an earlier edit added to it.
data CutWord { full: Split, hidden: [Letter], shown: Split }

// Only the first word that the card has differently can be the cut one.
fn find_cut_word(detail: Detail, full: [Letter], shown: [Letter]) -> CutWord? {
  (full_words, shown_words) = (words_of(detail, full), words_of(detail, shown))
  position = shared_words(full_words, shown_words)
  whole = try full_words.get(position)
  seen = try shown_words.get(position)
  if seen.start != whole.start or seen.end >= whole.end { return none }
  stem_end = seen.start + try stem_size(whole, seen)
  tail_start = whole.end - (seen.end - stem_end)
  in_full = split_at(full, whole.start, stem_end, whole.end)
  CutWord {
    full: Split { ..in_full, tail: full[tail_start..whole.end] },
    hidden: full[stem_end..tail_start],
    shown: split_at(shown, seen.start, stem_end, seen.end),
  }
}

// Finds the longest stem that begins the whole word, and leaves a tail that ends it.
fn stem_size(whole: Word, seen: Word) -> Int? {
  least = max(seen.letters.size - kept_end(whole.letters, seen.letters), 1)
  for size in reverse least..=kept_start(whole.letters, seen.letters) {
    if ends_stem(seen.letters, size) { return size }
  }

  none
}

// A letter or a digit after it would make a new word.
fn ends_stem(word: [Letter], size: Int) -> Bool { size == word.size or word[size].is_punctuation() }

// The card has to have had room, now or when an earlier edit added to the word. An email's word
// only gets its end from a space, since punctuation there makes another address.
fn CutWord.may_get_its_end(self, change: TextEdit, shown: [Letter], typed: [Letter]) -> Bool {
  has_room = shown.size < (change.alphabet.present.room.get(change.detail) else Int.max_value())
  (has_room or @shown.goes_on()) and (change.detail is not :email or only_adds_words(shown, typed))
}

fn only_adds_words(shown: [Letter], typed: [Letter]) -> Bool {
  kept_start(shown, typed) == shown.size and typed.get(shown.size) is some(next) and next.is_space()
}

// Whether something follows the stem in the typed text that isn't the word's own end. That end may
// begin with punctuation, so a tail may be all of it, or as much as a full field kept.
fn CutWord.lacks_its_end(self, typed: Split, is_full: Bool) -> Bool {
  if @shown.goes_on() { return true }
  typed_out = kept_start(@hidden, typed.tail)
  is_cut_again = is_full and typed.rest.is_empty() and typed_out == typed.tail.size
  typed.goes_on() and typed_out < @hidden.size and not is_cut_again
}

fn CutWord.card_with_whole_word(self) -> Text {
  @shown.up_to_tail() + spelling_of(@hidden) + text_of(@shown.tail) + text_of(@shown.rest)
}

// Takes all of the word but its stem out of the three texts, to be put back afterward.
fn CutWord.shortened_edit(self, typed: Split) -> StemEdit {
  claim result.typed != ""

  // An untouched stem is put back too, as the full text has it. One that's been retyped is left to
  // be spelled like any other changed word.
  is_untouched = text_of(typed.stem) == text_of(@shown.stem)
  (start, stem) = if is_untouched {
    (typed.lead.size, text_of(@full.stem))
  } else {
    (typed.stem_end(), "")
  }

  kept = kept_start(@full.tail, typed.tail)
  word = stem + text_of(@hidden + @full.tail[..kept] + typed.tail[kept..])

  // If it's still the card's last word, the hidden words follow it, and aren't left to a guess.
  is_last = @shown.rest.is_empty() and typed.rest.is_empty()
  rest = text_of(@full.rest)
  StemEdit {
    source: if is_last { @full.up_to_tail() } else { @full.up_to_tail() + rest },
    shown: @shown.up_to_tail() + text_of(@shown.rest),
    typed: typed.up_to_tail() + text_of(typed.rest),
    reached: @full.stem_end(),
    insertion: if is_last { word + rest } else { word },
    start,
    end: typed.stem_end(),
  }
}

// A word that's the stem, apart from any punctuation before it and any tail.
data Sighting { position: Int, word: Word, stem_start: Int }

fn sightings(stem: [Letter], words: [Word], first: Int) -> List<Sighting> {
  var found = List<Sighting>()
  for position in first..words.size {
    word = words[position]
    opening = word.letters.find_where(letter => not letter.is_punctuation()) else 0
    for skipped in [0, opening] {
      rest = word.letters[skipped..]
      if kept_start(stem, rest) == stem.size and ends_stem(rest, stem.size) {
        found.push(Sighting { position, word, stem_start: word.start + skipped })
        break
      }
    }
  }

  found
}

// Splits the typed text around the cut word, if it still has that.
fn CutWord.find_in(self, detail: Detail, typed: [Letter]) -> Split? {
  lead = words_of(detail, @shown.lead)
  found = try likeliest_sighting(@shown.stem, lead, words_of(detail, typed))
  split = split_at(typed, found.stem_start, found.stem_start + @shown.stem.size, found.word.end)

  // A wholly new text may have a short word such as "a" by chance, so it takes one of these signs.
  has_punctuation_added = not split.tail.is_empty()
  is_too_long_for_chance = @shown.stem.size >= convincing_overlap
  was_added_to_before = @shown.goes_on()
  had_no_word_before_it = lead.is_empty()
  is_in_old_position = found.position == lead.size
  is_convincing = has_punctuation_added
    or is_too_long_for_chance
    or was_added_to_before
    or had_no_word_before_it
    or is_in_old_position
    or keeps_a_word(detail, @shown.lead, typed[..found.word.start])
  if is_convincing { split } else { none }
}

// Passes over as many sightings as the card had in the `lead` words before the cut one. Of those
// that are left, it prefers one that follows the same word as before.
fn likeliest_sighting(stem: [Letter], lead: [Word], typed: [Word]) -> Sighting? {
  in_place = shared_words(lead, typed)
  alike = sightings(stem, lead, in_place).size
  all = sightings(stem, typed, in_place)
  later = all.last_items(max(all.size - alike, 0))
  in_context = later.first_where(each => {
    lead.last() is some(was) and typed.get(each.position - 1) is some(now) and was.is_kept_as(now)
  })

  try (in_context else later.first())
}
