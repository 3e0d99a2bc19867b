// Carries an edit of a shortened or respelled text over to the full text. A person who changes
// "ALEXANDRIA M" to "ALEXA M" means "ALEXA Montgomery-Smythe", and not to cut the surname
// everywhere.
import unicode
import ./card { Detail }
import ./limits { Limits }
import ./respell {
  Parts, characters, is_separator, is_space, respell, shared_end, shared_start, with_typed_spelling,
}

// An ending of this many characters is taken to be the same text, even if it starts inside a word.
const convincing_overlap = 4

// Endings are compared this far back and no further, which keeps the search linear.
const compared_overlap = 32

// The book showed `source` as `shown`, and a person changed that to `typed`. Returns the full text
// that they meant.
pub fn restore(limits: Limits, detail: Detail, source: Str, shown: Str, typed: Str) -> Text {
  claim (result == "") == (typed == "")

  if typed == "" { return "" }
  room = limits.room.get(detail)
    else return respell(limits, Parts { in_sight: source }, Parts { in_sight: typed })
  complete(limits, detail, source, shown, typed, is_full: unicode.grapheme_count(typed) >= room)
}

// The same, for a card that may still show what stricter `earlier` limits made of `source`. A
// book that can now keep "Søren Holm" has "S?REN H" until its node rewrites the card.
pub fn restore_refitted(
  limits: Limits,
  earlier: Limits,
  detail: Detail,
  source: Str,
  shown: Str,
  typed: Str,
) -> Text {
  claim (result == "") == (typed == "")

  if shown == limits.store_detail(detail, source) {
    return restore(limits, detail, source, shown, typed)
  }

  if shown == "" or typed == "" { return typed }
  is_full = limits.room.get(detail) is some(room) and unicode.grapheme_count(typed) >= room
  (before, after) = with_whole_cut_word(earlier, detail, source, shown, typed)
  meant = complete(earlier, detail, source, earlier.spell(before), earlier.spell(after), is_full)
  with_typed_spelling(limits, earlier, before, after, meant)
}

// There may now be room to add words after one that was cut. Returns both texts as if that word had
// been shown whole.
fn with_whole_cut_word(
  earlier: Limits,
  detail: Detail,
  source: Str,
  shown: Str,
  typed: Str,
) -> (Text, Text) {
  claim typed == "" or result.1 != ""

  added = typed.strip_prefix(shown) else return (shown, typed)
  if not is_space(unicode.first_graphemes(added, 1)) { return (shown, typed) }
  full = characters(source)
  cut = unicode.grapheme_count(shown)
  word = words_of(detail, full).first_where(each => each.start < cut < each.end)
    else return (shown, typed)
  whole = "{shown}{earlier.spell(full[cut..word.end].join(""))}"
  (whole, "{whole}{added}")
}

fn complete(
  limits: Limits,
  detail: Detail,
  source: Str,
  shown: Str,
  typed: Str,
  is_full: Bool,
) -> Text {
  claim typed == "" or result != ""

  meant = restore_words(limits, detail, source, shown, typed, is_full)

  // Whatever became of the words before an email's "@", its domain only changes if a person did
  // that.
  if detail is :email and untouched_domain(limits, source, shown, typed, is_full) is some(domain) {
    return "{meant.cut('@').0}@{domain}"
  }

  meant
}

// Returns what follows the email's "@", unless the card shows that a person changed it.
fn untouched_domain(limits: Limits, source: Str, shown: Str, typed: Str, is_full: Bool) -> Str? {
  domain = try source.cut('@').1
  is_untouched = match typed.cut('@').1 {
    some(kept) => limits.spell(domain).starts_with(kept) and (is_full or shown.cut('@').1 == kept)
    none => is_full or not shown.has('@')
  }

  if is_untouched { domain } else { none }
}

fn restore_words(
  limits: Limits,
  detail: Detail,
  source: Str,
  shown: Str,
  typed: Str,
  is_full: Bool,
) -> Text {
  claim typed == "" or result != ""

  full = characters(source)
  spelled = full.map(character => limits.spell(character))
  before = characters(shown)
  after = characters(typed)
  has_hidden_part = before.size < full.size

  // Dropping the space or the "@" at the cut changes no word.
  drops_separator = typed == without_end_blanks(shown) or (detail is :email and shown == "{typed}@")
  if has_hidden_part and source != "" and drops_separator { return source }

  // If the book had room for both texts, the card has all that was meant.
  is_cut = is_full or has_hidden_part
  if is_cut and changed_earlier_word(detail, spelled, before, after, is_full) is some(change) {
    return with_new_word(limits, full, before.size, after, change)
  }

  if is_full and changed_word_before_space(detail, spelled, before, after) is some(change) {
    return with_new_word(limits, full, before.size, after, change)
  }

  // Completing a text from a word that's still on the card would repeat it.
  is_all_on_card = not has_hidden_part and typed.starts_with(without_end_blanks(shown))
  skipped = if is_all_on_card { full.size } else { unchanged_start(detail, spelled, after) }
  var resumed = resume_point(detail, spelled, skipped, before.size, after, is_full)

  // A full card may end at an earlier word that looks the same, if the last was pushed off it.
  if has_hidden_part and place_after_removal(detail, spelled, before, after) is some(place) {
    resumed = min(place, resumed else place)
  }

  if resumed is some(at) {
    completed = Parts { in_sight: typed, hidden: full[at..].join("") }
    return respell(limits, cut_at(full, max(at, before.size)), completed)
  }

  if is_cut and changed_last_word(detail, spelled, before, after, is_full) is some(change) {
    return with_new_word(limits, full, before.size, after, change)
  }

  meant = with_hidden_words(limits, detail, full, shown, typed)
  respell(limits, cut_at(full, before.size), meant)
}

fn cut_at(text: [Text], cut: Size) -> Parts {
  in_sight = text.first_items(cut)
  Parts { in_sight: in_sight.join(""), hidden: text[in_sight.size..].join("") }
}

// A word of the full text, and the word on the card that replaces it.
data WordChange { was: Word, now: Word }

// Finds the one word that a person changed, if the card goes on after it as the text did. The text
// is then completed from there, and not from another word that happens to look the same.
fn changed_earlier_word(
  detail: Detail,
  spelled: [Text],
  shown: [Text],
  typed: [Text],
  is_full: Bool,
) -> WordChange? {
  before = words_of(detail, shown)
  after = words_of(detail, typed)
  position = shared_words(before, after)
  if position >= after.size - 1 or after.size > before.size { return none }
  was = try words_of(detail, spelled).get(position)
  now = after[position]

  // If the words after it have moved up, this one was removed.
  next = before[position + 1]
  if now.text == next.text and begins(typed[now.start..], spelled[next.start..]) { return none }
  rest = typed[now.end..]
  if not begins(rest, spelled[was.end..]) { return none }
  has_all_in_sight = rest.size >= before[before.size - 1].end - before[position].end
  if is_full or has_all_in_sight { WordChange { was, now } } else { none }
}

// The same, for a full card that only has room for the space after the word.
fn changed_word_before_space(
  detail: Detail,
  spelled: [Text],
  shown: [Text],
  typed: [Text],
) -> WordChange? {
  before = words_of(detail, shown)
  after = words_of(detail, typed)
  now = try after.last()
  position = after.size - 1
  if after.size > before.size or shared_words(before, after) != position { return none }
  words = words_of(detail, spelled)
  next = try words.get(position + 1)
  was = words[position]
  spaces = typed[now.end..]
  if spaces.is_empty() or was.end + spaces.size > next.start { return none }
  if spaces.has("@") or spelled[was.end..next.start].has("@") { return none }

  // The next word, or the cut one, may have been typed out in this one's place or joined on to it.
  moved_up = words.first_items(max(before.size, position + 2))[position + 1..]
  if moved_up.any(word => word.end < spelled.size and ends_in_word(typed[..now.end], word)) {
    return none
  }

  WordChange { was, now }
}

fn ends_in_word(text: [Text], word: Word) -> Bool {
  start = text.size - (word.end - word.start)
  start >= 0
    and text[start..].join("") == word.text
    and (start == 0 or is_separator(text[start - 1]))
}

// Finds the one word of a name or an email that a person changed, if the card now ends with it.
fn changed_last_word(
  detail: Detail,
  spelled: [Text],
  shown: [Text],
  typed: [Text],
  is_full: Bool,
) -> WordChange? {
  if detail is :company | :note { return none }
  before = words_of(detail, shown)
  after = words_of(detail, typed)
  last = try after.last()
  position = after.size - 1
  if not (is_full or after.size == before.size) { return none }
  if shared_words(before, after) != position { return none }
  was = try words_of(detail, spelled).get(position)

  // The word is followed by the old text, which mustn't lose an "@" that was typed after it.
  if typed.get(last.end) == "@" and spelled.get(was.end) != "@" { return none }
  WordChange { was, now: last }
}

fn with_new_word(
  limits: Limits,
  full: [Text],
  cut: Size,
  typed: [Text],
  change: WordChange,
) -> Text {
  claim result != ""

  start = Parts { in_sight: "{typed[..change.now.start].join("")}{change.now.text}" }
  respell(limits, cut_at(full[..change.was.end], cut), start) + full[change.was.end..].join("")
}

// The last word was changed or removed. The words after it stay if any word in sight did.
fn with_hidden_words(
  limits: Limits,
  detail: Detail,
  full: [Text],
  shown: Str,
  typed: Str,
) -> Parts {
  if not word_set(detail, typed).has_any(word_set(detail, shown)) {
    return Parts { in_sight: typed }
  }

  for at in unicode.grapheme_count(shown)..full.size {
    space = full[at - 1]
    if is_space(space) and limits.spell(space) == space {
      return Parts { in_sight: "{without_end_blanks(typed)}{space}", hidden: full[at..].join("") }
    }
  }

  Parts { in_sight: typed }
}

fn begins(start: [Text], text: [Text]) -> Bool { shared_start(start, text) == start.size }

fn word_set(detail: Detail, text: Str) -> Set<Text> {
  spaced: Text = if detail is :email { text.replace("@", " ") } else { text }
  Set.of(unicode.split_where(spaced, is_blank).filter(word => word != "").map(word => "{word}"))
}

fn without_end_blanks(text: Str) -> Str { unicode.split_suffix_where(text, is_blank).0 }

fn is_blank(char: Char) -> Bool {
  char is '\t' | '\n' | '\u{c}' | '\r' or unicode.category(char) is :space_separator
}

fn separates_words(detail: Detail, character: Str) -> Bool {
  is_space(character) or (detail is :email and character == "@")
}

fn starts_word(detail: Detail, text: [Text], at: Int) -> Bool {
  at == 0 or separates_words(detail, text[at - 1])
}

// `start` and `end` count characters.
data Word { text: Text, start: Int, end: Int } where not text.is_empty()

fn words_of(detail: Detail, text: [Text]) -> List<Word> {
  var words = List<Word>(), start = 0
  for end in 0..=text.size {
    if end < text.size and not separates_words(detail, text[end]) { continue }
    word = text[start..end].join("")
    if word != "" { words.push(Word { text: word, start, end }) }
    start = end + 1
  }

  words
}

// Counts the words that both lists begin with.
fn shared_words(a: [Word], b: [Word]) -> Int {
  shared_start(a.map(word => word.text), b.map(word => word.text))
}

// Counts the characters of the full text's first words, and of the space after them, that the typed
// text still has before its last word.
fn unchanged_start(detail: Detail, spelled: [Text], typed: [Text]) -> Int {
  before = words_of(detail, spelled)
  after = words_of(detail, typed)
  count = min(shared_words(before, after), after.size - 1)
  if count > 0 { before[count - 1].end + 1 } else { 0 }
}

// Finds where the card leaves off in the full text, if it has lost words and kept its last.
fn place_after_removal(detail: Detail, spelled: [Text], shown: [Text], typed: [Text]) -> Int? {
  before = words_of(detail, shown)
  after = words_of(detail, typed)
  was = try before.last()
  now = try after.last()
  if after.size >= before.size or now.text != was.text { return none }
  rest = typed[now.end..]
  if not begins(rest, spelled[was.end..]) { return none }
  place = was.end + rest.size

  // An email isn't completed if that would leave it with no "@", or give it a second.
  part_with_sign = if typed.has("@") { spelled[..place] } else { spelled[place..] }
  if detail is :email and spelled.has("@") and not part_with_sign.has("@") { return none }
  place
}

// Finds where the typed text leaves off in the full one, past its first `skipped` characters.
// That's usually at the cut, or after a hidden word that the person typed out. If the field is full
// it may be anywhere, since the book has cut the text afresh.
fn resume_point(
  detail: Detail,
  spelled: [Text],
  skipped: Int,
  cut: Int,
  typed: [Text],
  is_full: Bool,
) -> Int? {
  last_word_at =
    typed[..typed.size - 1].find_last_where(character => separates_words(detail, character)) else -1
  last_word_size = typed.size - last_word_at - 1
  var matches = List<(Int, Int)>()
  at_sign = if detail is :email { spelled.find("@") } else { none }
  is_in_domain = typed.has("@")
  for end in skipped + 1..=spelled.size {
    // An email's two parts often look alike, but neither is completed from the other.
    if at_sign is some(at) and (end > at) != is_in_domain { continue }
    ends_hidden_word = end > cut and (end == spelled.size or separates_words(detail, spelled[end]))
    if not (is_full or end == cut or ends_hidden_word) { continue }
    size = shared_end(spelled[..end], typed.last_items(compared_overlap))
    is_whole_word = size >= last_word_size and starts_word(detail, spelled, end - last_word_size)
    if is_whole_word or size >= convincing_overlap { matches.push((end, size)) }
  }

  best = try matches.min_by(((end, size)) => (-size, (end - cut).abs()))
  best.0
}
