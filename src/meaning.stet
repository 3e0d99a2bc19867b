// Decides what a person meant by an edit to a text that their book may have cut. The rules are
// numbered as in NOTES.md.
import ./card { Detail }
import ./letters { Letter, kept_end, kept_start, spelling_of }
import ./typing { TextEdit }
import ./words {
  Passage, Word, convincing_overlap, is_at_sign, keeps_a_word, separates_words, shared_words,
  starts_word, without_end_blanks,
}

// Endings are compared this far back and no further, which keeps the search linear.
const compared_overlap = 32

// How much of the full text goes with what was typed. Each position counts letters.
pub type Meaning =
  | unchanged
  | new_word(full_end: Int, typed_end: Int)  // The full text takes over where the word ends.
  | completed(from: Int)
  | keeps_hidden_words(space_at: Int)
  | replaced

// The full text, what its card showed of it, and what the card has now.
data Comparison {
  detail: Detail,
  is_full: Bool,
  reached: Size,
  full: Passage,
  shown: Passage,
  typed: Passage,
}

// The first rule that fits decides, and the rules with the best evidence come first.
pub fn meaning_of(change: TextEdit, full: [Letter], shown: [Letter], typed: [Letter]) -> Meaning {
  claim if result is :unchanged { not full.is_empty() }
  claim if result is :new_word(_, typed_end) { typed_end > 0 }

  // 1. No word has changed, so the other rules must not start guessing.
  detail = change.detail
  if shown.size < full.size and drops_separator(detail, shown, typed) { return :unchanged }

  texts = Comparison {
    detail,
    is_full: change.is_full,
    reached: change.reached,
    full: Passage(detail, full),
    shown: Passage(detail, shown),
    typed: Passage(detail, typed),
  }

  // 2. This knows the word's own place. Completion might go on from another that looks the same.
  word = texts.first_changed_word()
  if word is some(changed) and texts.has_old_text_after(changed) { return changed.meaning() }

  // 3. This comes before 4 because a last word may only be corrected: "Catherin" over "Katherin"
  // still needs its "e".
  if texts.completion_point() is some(at) { return :completed(at) }

  // 4. This keeps every later word, where 5 would lose those that were in sight.
  if word is some(changed) and texts.is_new_last_word(changed) { return changed.meaning() }

  // 5. Any other edit.
  if texts.space_before_kept_words() is some(at) { :keeps_hidden_words(at) } else { :replaced }
}

// Rule 1: whether all that's gone is the space or the "@" at the cut.
fn drops_separator(detail: Detail, shown: [Letter], typed: [Letter]) -> Bool {
  (was, now) = (spelling_of(shown), as_shown(shown, typed))
  now == without_end_blanks(was) or (detail is :email and was == "{now}@")
}

// Spells the typed text with the card's own question marks, as far as it begins as the card did.
fn as_shown(shown: [Letter], typed: [Letter]) -> Text {
  kept = kept_start(shown, typed)
  spelling_of(shown[..kept]) + spelling_of(typed[kept..])
}

// How many of the full text's letters the card showed.
fn Comparison.cut(self) -> Size { @shown.letters.size }

fn Comparison.has_hidden_part(self) -> Bool { @cut() < @full.letters.size }

// The word at a position in the full text, and the word that the card now has there.
data WordChange { position: Int, was: Word, now: Word }

fn WordChange.meaning(self) -> Meaning { :new_word(full_end: @was.end, typed_end: @now.end) }

// Finds the word that rules 2 and 4 ask about, which is the first that the card didn't have.
fn Comparison.first_changed_word(self) -> WordChange? {
  // If the book had room for both texts, the card has all that was meant.
  if not (@is_full or @has_hidden_part()) { return none }
  position = shared_words(@shown.words, @typed.words)
  WordChange { position, was: try @full.words.get(position), now: try @typed.words.get(position) }
}

fn Comparison.is_last(self, word: WordChange) -> Bool { word.position == @typed.words.size - 1 }

// Rule 2: whether the card goes on after the word as the full text did.
fn Comparison.has_old_text_after(self, word: WordChange) -> Bool {
  if @typed.words.size > @shown.words.size { return false }
  if @is_last(word) { @is_full and @has_old_space_after(word) } else { @has_old_words_after(word) }
}

fn Comparison.has_old_words_after(self, word: WordChange) -> Bool {
  (full, typed, seen) = (@full.letters, @typed.letters, @shown.words[word.position..])

  // If the words after it have moved up, this one was removed. A card can be longer than its full
  // text, as when an earlier edit has added to a cut word.
  next = seen[1]
  has_moved_up = next.start < full.size
    and next.is_kept_as(word.now)
    and begins(typed[word.now.start..], full[next.start..])
  if has_moved_up { return false }

  rest = typed[word.now.end..]
  has_all_in_sight = rest.size >= seen[seen.size - 1].end - seen[0].end
  (@is_full or has_all_in_sight) and begins(rest, full[word.was.end..])
}

// For a card that only has room for the space after the word.
fn Comparison.has_old_space_after(self, word: WordChange) -> Bool {
  next = @full.words.get(word.position + 1) else return false
  (old_gap, gap) = (@full.letters[word.was.end..next.start], @typed.letters[word.now.end..])
  if gap.is_empty() or gap.size > old_gap.size { return false }
  if gap.any(is_at_sign) or old_gap.any(is_at_sign) { return false }

  // The next word, or the cut one, may have been typed out in this one's place or joined on to it.
  later = @full.words.first_items(max(@shown.words.size, word.position + 2))[word.position + 1..]
  typed = @typed.letters[..word.now.end]
  not later.any(each => each.end < @full.letters.size and ends_in_word(typed, each))
}

// Rule 3: finds where the card leaves off in the full text. If words were removed, a later place
// only looks the same. But an earlier one may be right, if the last word was pushed off the card.
fn Comparison.completion_point(self) -> Int? {
  [@place_after_removal(), @place_like_ending()].filter_map(place => place).min()
}

// The place of the card's last word, if it has kept that and lost others.
fn Comparison.place_after_removal(self) -> Int? {
  if not @has_hidden_part() or @typed.words.size >= @shown.words.size { return none }
  (full, typed) = (@full.letters, @typed.letters)
  was = try @shown.words.last()
  now = try @typed.words.last()
  rest = typed[now.end..]
  if not (was.is_kept_as(now) and begins(rest, full[was.end..])) { return none }
  place = was.end + rest.size

  // An email isn't completed if that would leave it with no "@", or give it a second.
  part_with_sign = if typed.any(is_at_sign) { full[..place] } else { full[place..] }
  if @detail is :email and full.any(is_at_sign) and not part_with_sign.any(is_at_sign) {
    return none
  }

  place
}

// The place that's most like the card's ending. That's usually at the cut, or after a hidden word
// that the person typed out. If the field is full it may be anywhere, since the book has cut the
// text afresh.
fn Comparison.place_like_ending(self) -> Int? {
  if @is_all_on_card() { return none }
  (full, typed, cut) = (@full.letters, @typed.letters, @cut())
  last_word_at =
    typed[..typed.size - 1].find_last_where(letter => separates_words(@detail, letter)) else -1
  last_word_size = typed.size - last_word_at - 1
  at_sign = if @detail is :email { full.find_where(is_at_sign) } else { none }
  is_in_domain = typed.any(is_at_sign)
  var matches = List<(Int, Int)>()
  for end in max(@reached, @unchanged_start() + 1)..=full.size {
    // An email's two parts often look alike, but neither is completed from the other.
    if at_sign is some(at) and (end > at) != is_in_domain { continue }
    ends_hidden_word = end > cut and (end == full.size or separates_words(@detail, full[end]))
    if not (@is_full or end == cut or ends_hidden_word) { continue }
    size = kept_end(full[..end], typed.last_items(compared_overlap))
    is_whole_word = size >= last_word_size and starts_word(@detail, full, end - last_word_size)
    if is_whole_word or size >= convincing_overlap { matches.push((end, size)) }
  }

  best = try matches.min_by(((end, size)) => (-size, (end - cut).abs()))
  best.0
}

// Whether the card showed the text whole, and still begins with it. Completing it would repeat it.
fn Comparison.is_all_on_card(self) -> Bool {
  not @has_hidden_part()
    and as_shown(@shown.letters, @typed.letters)
      .starts_with(without_end_blanks(spelling_of(@shown.letters)))
}

// Counts the letters of the full text's first words, and of the space after them, that the card
// still has before its last word. Completing the text from one of those would repeat it too.
fn Comparison.unchanged_start(self) -> Int {
  count = min(shared_words(@full.words, @typed.words), @typed.words.size - 1)
  if count > 0 { @full.words[count - 1].end + 1 } else { 0 }
}

// Rule 4: whether the card of a name or an email ends with the word, and has lost no other.
fn Comparison.is_new_last_word(self, word: WordChange) -> Bool {
  // The word will be followed by the old text, which mustn't lose an "@" that was typed after it.
  loses_at_sign = @typed.has_at_sign_after(word.now) and not @full.has_at_sign_after(word.was)
  @detail is :name | :email
    and @is_last(word)
    and (@is_full or @typed.words.size == @shown.words.size)
    and not loses_at_sign
}

// Rule 5: the wholly hidden words stay if any word in sight did. Finds the space before them.
fn Comparison.space_before_kept_words(self) -> Int? {
  if not @has_hidden_part() or not keeps_a_word(@detail, @shown.letters, @typed.letters) {
    return none
  }

  for at in @cut()..@full.letters.size {
    space = @full.letters[at - 1]
    if space.is_space() and space.text == space.on_card() { return at - 1 }
  }

  none
}

// Whether the old text begins with all that was typed.
fn begins(typed: [Letter], was: [Letter]) -> Bool { kept_start(was, typed) == typed.size }

fn ends_in_word(typed: [Letter], word: Word) -> Bool {
  start = typed.size - word.letters.size
  kept_end(word.letters, typed) == word.letters.size
    and (start == 0 or typed[start - 1].is_space() or typed[start - 1].is_punctuation())
}
