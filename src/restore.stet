// Carries an edit of a shortened or respelled text over to the full text. A person who changes
// "ALEXANDRIA M" to "ALEXA M" means "ALEXA Montgomery-Smythe", and not to cut the surname
// everywhere.
import unicode
import ./card { Detail }
import ./limits { Limits }

// An ending of this many characters is taken to be the same text, even if it starts inside a word.
const convincing_overlap = 4

// Endings are compared this far back and no further, which keeps the search linear.
const compared_overlap = 32

// The book showed `source` as `shown`, and a person changed that to `typed`. Returns the full text
// that they meant.
pub fn restore(limits: Limits, detail: Detail, source: Str, shown: Str, typed: Str) -> Text {
  claim (result == "") == (typed == "")

  if typed == "" { return "" }
  completed = complete(limits, detail, source, shown, typed)
  respell(limits, source, completed, typed_words: typed.trim_end().split(' ').count())
}

// Adds the part of `source` that the person couldn't see, unless they replaced the whole text.
fn complete(limits: Limits, detail: Detail, source: Str, shown: Str, typed: Str) -> Text {
  room = limits.room.get(detail) else return typed
  full = characters(source)
  spelled = full.map(character => limits.spell(character))
  cut = unicode.grapheme_count(shown)
  ending = characters(typed)
  if resume_point(spelled, cut, ending, is_full: ending.size >= room) is some(at) {
    return "{typed}{full[at..].join("")}"
  }

  // The last word was changed or removed. The words after it stay if any word in sight did.
  shown_words = Set.of(shown.words().list())
  if not typed.words().any(word => shown_words.has(word)) { return typed }
  for at in cut..full.size {
    if starts_word(full, at) { return "{typed.trim_end()} {full[at..].join("")}" }
  }

  typed
}

fn characters(text: Str) -> List<Text> { unicode.graphemes(text).map(character => "{character}") }

fn starts_word(text: [Text], at: Int) -> Bool { at == 0 or text[at - 1] == " " }

// Finds where the typed text leaves off in the full one. That's usually at the cut, or after a
// hidden word that the person typed out. If the field is full it may be anywhere, since the book
// has cut the text afresh.
fn resume_point(spelled: [Text], cut: Int, typed: [Text], is_full: Bool) -> Int? {
  last_word_at = typed[..typed.size - 1].find_last_where(character => character == " ") else -1
  last_word_size = typed.size - last_word_at - 1
  var matches = List<(Int, Int)>()
  for end in 1..=spelled.size {
    ends_hidden_word = end > cut and (end == spelled.size or spelled[end] == " ")
    if not (is_full or end == cut or ends_hidden_word) { continue }
    size = overlap(spelled[..end], typed)
    is_whole_word = size >= last_word_size and starts_word(spelled, end - last_word_size)
    if is_whole_word or size >= convincing_overlap { matches.push((end, size)) }
  }

  best = try matches.min_by(((end, size)) => (-size, (end - cut).abs()))
  best.0
}

// Counts the characters that both texts end with.
fn overlap(a: [Text], b: [Text]) -> Int {
  most = min(min(a.size, b.size), compared_overlap)
  var size = 0
  while size < most and a[a.size - 1 - size] == b[b.size - 1 - size] { size += 1 }
  size
}

// Gives each of the first `typed_words` words its case and accents back, if `source` has that word.
fn respell(limits: Limits, source: Str, text: Str, typed_words: Int) -> Text {
  claim text == "" or result != ""

  var originals = Map<Text, Deque<Text>>()
  for word in source.split(' ') {
    invariant every spelled, words in originals {
      spelled == "" or every each in words { each != "" }
    }

    // A stray accent would join the space before it, and no longer be the character that was typed.
    if unicode.first_graphemes(" {word}", 1) != " " { continue }
    originals.get_or_insert(limits.spell(word), Deque()).push_back(word)
  }

  var words = text.split(' ').map(word => "{word}")
  prove text == "" or words.size > 1 or (words.size == 1 and words[0] != "")
  for edit word in words[..typed_words] {
    invariant every spelled, each_list in originals {
      spelled == "" or every each in each_list { each != "" }
    }

    invariant text == "" or words.size > 1 or (words.size == 1 and words[0] != "")

    edit spellings = originals.get(limits.spell(word)) else continue
    if spellings.pop_front() is some(original) { word = original }
  }

  words.join(" ")
}
