// Carries an edit of a shortened or respelled text over to the full text. A person who changes
// "ALEXANDRIA M" to "ALEXA M" means "ALEXA Montgomery-Smythe", and not to cut the surname
// everywhere.
import unicode
import ./card { Detail }
import ./cut_word { cut_word_edit }
import ./letters { Alphabet, Letter, card_letters, kept_end, kept_start, spelling_of, text_of }
import ./limits { Limits }
import ./respell { Partial, respell, with_typed_spelling }
import ./typing { TextEdit, Typing }
import ./words {
  Word, convincing_overlap, is_at_sign, keeps_a_word, separates_words, shared_words, starts_word,
  without_end_blanks, words_of,
}

// Endings are compared this far back and no further, which keeps the search linear.
const compared_overlap = 32

// Returns the full text that a person meant.
pub fn restore(alphabet: Alphabet, detail: Detail, typing: Typing) -> Text {
  claim (result == "") == (typing.typed == "")

  if typing.typed == "" { return "" }
  limits = alphabet.present
  room = limits.room.get(detail)
  is_full = room is some(most) and unicode.grapheme_count(typing.typed) >= most
  if typing.shown != limits.store_detail(detail, typing.source) {
    // If earlier limits left the field empty, the person saw nothing to build on.
    if typing.shown == "" { return typing.typed }
    return restore_outdated(TextEdit { typing, detail, alphabet, is_full })
  }

  // The card is just what the present limits make of the text, so earlier ones don't matter.
  if room is none { return restore_uncut(limits, typing) }
  complete(TextEdit { typing, detail, alphabet: Alphabet.of(limits), is_full })
}

// A book that never cuts the text can only have respelled it.
fn restore_uncut(limits: Limits, typing: Typing) -> Text {
  claim typing.typed == "" or result != ""

  if not limits.respells() { return typing.typed }
  full = Alphabet.of(limits).written_letters(typing.source)
  respell(limits, Partial.whole(full), Partial.whole(card_letters(typing.typed)))
}

// For a card that its node has yet to rewrite. It shows less of the text than it could, because of
// stricter earlier limits or because an edit has made room. A book that can now keep "Søren Holm"
// has "S?REN H" until then.
fn restore_outdated(change: TextEdit) -> Text {
  claim change.typing.typed == "" or result != ""

  match cut_word_edit(change) {
    none => complete_in_earlier_alphabet(change)
    some(:of_whole_word(shown)) =>
      complete_in_earlier_alphabet(TextEdit { ..change, typing: Typing { ..change.typing, shown } })

    // The source is now shorter, and earlier edits may have left another cut word in it.
    some(:of_stem(short)) => short.with_whole_word(restore_outdated(short.in_place_of(change)))
  }
}

// Completes the text as if the book still spelled as it did, and then gives back what it now keeps.
fn complete_in_earlier_alphabet(change: TextEdit) -> Text {
  claim change.typing.typed == "" or result != ""

  (alphabet, typing) = (change.alphabet, change.typing)
  (shown, typed) = (alphabet.spell(typing.shown), alphabet.spell(typing.typed))
  meant = complete(TextEdit { ..change, typing: Typing { ..typing, shown, typed } })
  with_typed_spelling(alphabet, typing, meant)
}

// Gives what was typed whichever of the hidden part still belongs to it.
fn complete(change: TextEdit) -> Text {
  claim change.typing.typed == "" or result != ""

  meant = restore_words(change)

  // Whatever became of the words before an email's "@", its domain only changes if a person did
  // that.
  if change.detail is :email and untouched_domain(change) is some(domain) {
    return "{meant.cut('@').0}@{domain}"
  }

  meant
}

// Returns what follows the email's "@", unless the card shows that a person changed it.
fn untouched_domain(change: TextEdit) -> Str? {
  typing = change.typing
  domain = try typing.source.cut('@').1
  is_untouched = match typing.typed.cut('@').1 {
    some(kept) => change.alphabet.earlier.spell(domain).starts_with(kept)
      and (change.is_full or typing.shown.cut('@').1 == kept)
    none => change.is_full or not typing.shown.has('@')
  }

  if is_untouched { domain } else { none }
}

fn restore_words(change: TextEdit) -> Text {
  claim change.typing.typed == "" or result != ""

  TextEdit { typing: Typing { source, shown, typed }, detail, alphabet, is_full, reached } = change
  limits = alphabet.earlier
  after = card_letters(typed)
  (full, before) = alphabet.read_card(source, card_letters(shown), after)
  has_hidden_part = before.size < full.size
  kept = kept_start(before, after)
  (was, now) = (spelling_of(before), spelling_of(before[..kept]) + spelling_of(after[kept..]))

  // Dropping the space or the "@" at the cut changes no word.
  drops_separator = now == without_end_blanks(was) or (detail is :email and was == "{now}@")
  if has_hidden_part and source != "" and drops_separator { return source }

  // If the book had room for both texts, the card has all that was meant.
  is_cut = is_full or has_hidden_part
  if is_cut and changed_earlier_word(detail, full, before, after, is_full) is some(word) {
    return with_new_word(limits, full, before.size, after, word)
  }

  if is_full and changed_word_before_space(detail, full, before, after) is some(word) {
    return with_new_word(limits, full, before.size, after, word)
  }

  // Completing a text from a word that's still on the card would repeat it.
  is_all_on_card = not has_hidden_part and now.starts_with(without_end_blanks(was))
  skipped = if is_all_on_card {
    full.size
  } else {
    max(reached - 1, unchanged_start(detail, full, after))
  }

  var resumed = resume_point(detail, full, skipped, before.size, after, is_full)

  // A full card may end at an earlier word that looks the same, if the last was pushed off it.
  if has_hidden_part and place_after_removal(detail, full, before, after) is some(place) {
    resumed = min(place, resumed else place)
  }

  if resumed is some(at) {
    return with_rest(limits, full, max(at, before.size), after, full[at..])
  }

  if is_cut and changed_last_word(detail, full, before, after, is_full) is some(word) {
    return with_new_word(limits, full, before.size, after, word)
  }

  // The last word was changed or removed. The words after it stay if any word in sight did.
  if keeps_a_word(detail, before, after)
      and space_before_hidden_words(full, before.size) is some(at) {
    spaced = card_letters(without_end_blanks(typed)) + full[at..=at]
    return with_rest(limits, full, before.size, spaced, full[at + 1..])
  }

  with_rest(limits, full, before.size, after, [])
}

// Returns what was typed, spelled as the full text was, and then `rest`.
fn with_rest(limits: Limits, full: [Letter], cut: Size, typed: [Letter], rest: [Letter]) -> Text {
  claim typed.is_empty() or result != ""

  if not limits.respells() { return text_of(typed) + text_of(rest) }
  source = Partial { letters: full, in_sight: cut }
  respell(limits, source, Partial { letters: typed + rest, in_sight: typed.size })
}

// A word of the full text, and the word on the card that replaces it.
data WordChange { was: Word, now: Word }

// Finds the one word that a person changed, if the card goes on after it as the text did. The text
// is then completed from there, and not from another word that happens to look the same.
fn changed_earlier_word(
  detail: Detail,
  full: [Letter],
  shown: [Letter],
  typed: [Letter],
  is_full: Bool,
) -> WordChange? {
  before = words_of(detail, shown)
  after = words_of(detail, typed)
  position = shared_words(before, after)
  if position >= after.size - 1 or after.size > before.size { return none }
  was = try words_of(detail, full).get(position)
  now = after[position]

  // If the words after it have moved up, this one was removed.
  next = before[position + 1]
  if next.is_kept_as(now) and begins(typed[now.start..], full[next.start..]) { return none }
  rest = typed[now.end..]
  if not begins(rest, full[was.end..]) { return none }
  has_all_in_sight = rest.size >= before[before.size - 1].end - before[position].end
  if is_full or has_all_in_sight { WordChange { was, now } } else { none }
}

// The same, for a full card that only has room for the space after the word.
fn changed_word_before_space(
  detail: Detail,
  full: [Letter],
  shown: [Letter],
  typed: [Letter],
) -> WordChange? {
  before = words_of(detail, shown)
  after = words_of(detail, typed)
  now = try after.last()
  position = after.size - 1
  if after.size > before.size or shared_words(before, after) != position { return none }
  words = words_of(detail, full)
  next = try words.get(position + 1)
  was = words[position]
  spaces = typed[now.end..]
  if spaces.is_empty() or was.end + spaces.size > next.start { return none }
  if spaces.any(is_at_sign) or full[was.end..next.start].any(is_at_sign) { return none }

  // The next word, or the cut one, may have been typed out in this one's place or joined on to it.
  moved_up = words.first_items(max(before.size, position + 2))[position + 1..]
  if moved_up.any(word => word.end < full.size and ends_in_word(typed[..now.end], word)) {
    return none
  }

  WordChange { was, now }
}

fn ends_in_word(typed: [Letter], word: Word) -> Bool {
  start = typed.size - word.letters.size
  kept_end(word.letters, typed) == word.letters.size
    and (start == 0 or typed[start - 1].is_space() or typed[start - 1].is_punctuation())
}

// Finds the one word of a name or an email that a person changed, if the card now ends with it.
fn changed_last_word(
  detail: Detail,
  full: [Letter],
  shown: [Letter],
  typed: [Letter],
  is_full: Bool,
) -> WordChange? {
  if detail is :company | :note { return none }
  before = words_of(detail, shown)
  after = words_of(detail, typed)
  last = try after.last()
  position = after.size - 1
  if not (is_full or after.size == before.size) { return none }
  if shared_words(before, after) != position { return none }
  was = try words_of(detail, full).get(position)

  // The word is followed by the old text, which mustn't lose an "@" that was typed after it.
  if typed[last.end..].first_items(1).any(is_at_sign)
      and not full[was.end..].first_items(1).any(is_at_sign) {
    return none
  }

  WordChange { was, now: last }
}

fn with_new_word(
  limits: Limits,
  full: [Letter],
  cut: Size,
  typed: [Letter],
  change: WordChange,
) -> Text {
  claim result != ""

  start = with_rest(limits, full[..change.was.end], cut, typed[..change.now.end], [])
  start + text_of(full[change.was.end..])
}

fn space_before_hidden_words(full: [Letter], cut: Size) -> Int? {
  for at in cut..full.size {
    space = full[at - 1]
    if space.is_space() and space.text == space.on_card() { return at - 1 }
  }

  none
}

// Whether the old text begins with all that was typed.
fn begins(typed: [Letter], was: [Letter]) -> Bool { kept_start(was, typed) == typed.size }

// Counts the characters of the full text's first words, and of the space after them, that the typed
// text still has before its last word.
fn unchanged_start(detail: Detail, full: [Letter], typed: [Letter]) -> Int {
  before = words_of(detail, full)
  after = words_of(detail, typed)
  count = min(shared_words(before, after), after.size - 1)
  if count > 0 { before[count - 1].end + 1 } else { 0 }
}

// Finds where the card leaves off in the full text, if it has lost words and kept its last.
fn place_after_removal(detail: Detail, full: [Letter], shown: [Letter], typed: [Letter]) -> Int? {
  before = words_of(detail, shown)
  after = words_of(detail, typed)
  was = try before.last()
  now = try after.last()
  if after.size >= before.size or not was.is_kept_as(now) { return none }
  rest = typed[now.end..]
  if not begins(rest, full[was.end..]) { return none }
  place = was.end + rest.size

  // An email isn't completed if that would leave it with no "@", or give it a second.
  part_with_sign = if typed.any(is_at_sign) { full[..place] } else { full[place..] }
  if detail is :email and full.any(is_at_sign) and not part_with_sign.any(is_at_sign) {
    return none
  }

  place
}

// Finds where the typed text leaves off in the full one, past its first `skipped` characters.
// That's usually at the cut, or after a hidden word that the person typed out. If the field is full
// it may be anywhere, since the book has cut the text afresh.
fn resume_point(
  detail: Detail,
  full: [Letter],
  skipped: Int,
  cut: Int,
  typed: [Letter],
  is_full: Bool,
) -> Int? {
  last_word_at =
    typed[..typed.size - 1].find_last_where(letter => separates_words(detail, letter)) else -1
  last_word_size = typed.size - last_word_at - 1
  var matches = List<(Int, Int)>()
  at_sign = if detail is :email { full.find_where(is_at_sign) } else { none }
  is_in_domain = typed.any(is_at_sign)
  for end in skipped + 1..=full.size {
    // An email's two parts often look alike, but neither is completed from the other.
    if at_sign is some(at) and (end > at) != is_in_domain { continue }
    ends_hidden_word = end > cut and (end == full.size or separates_words(detail, full[end]))
    if not (is_full or end == cut or ends_hidden_word) { continue }
    size = kept_end(full[..end], typed.last_items(compared_overlap))
    is_whole_word = size >= last_word_size and starts_word(detail, full, end - last_word_size)
    if is_whole_word or size >= convincing_overlap { matches.push((end, size)) }
  }

  best = try matches.min_by(((end, size)) => (-size, (end - cut).abs()))
  best.0
}
