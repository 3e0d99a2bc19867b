// Gives the words that a person left alone their case and accents back. A book may show several
// words alike, as an ASCII one shows "山田 太郎" as "?? ??", so a word is known by its place too.
import unicode
import ./limits { Limits }

// Spells each of the first `typed_words` words of `text` as `source` did, if it came from there.
pub fn respell(limits: Limits, source: Str, text: Str, typed_words: Int) -> Text {
  claim text == "" or result != ""

  originals = source.split(' ').list()
  var words = text.split(' ').map(word => "{word}")
  origins = find_origins(limits, originals, words)
  for at in 0..typed_words {
    invariant text == "" or words.size > 1 or (words.size == 1 and words[0] != "")

    original = originals[origins[at] else continue]

    // A stray accent would join the space before it, and no longer be the character that was typed.
    if original != "" and unicode.first_graphemes(" {original}", 1) == " " { words[at] = original }
  }

  words.join(" ")
}

// Finds which of `originals` each word is, if any. Those that both texts begin or end with are
// matched first.
fn find_origins(limits: Limits, originals: [Str], words: [Text]) -> List<Int?> {
  before = originals.map(word => limits.spell(word))
  after = words.map(word => limits.spell(word))

  // A word that was completed from the hidden part isn't in the book's spelling, so it isn't taken
  // for an earlier one that looks like it.
  start = shared_start(before, words)
  end = shared_end(before[start..], after[start..])
  between = match_in_order(before[start..before.size - end], after[start..after.size - end])
  List.filled_by(start, at => some(at))
    + between.map(origin => origin.map(at => start + at))
    + List.filled_by(end, at => some(before.size - end + at))
}

// Finds each word of `after` in `before`. Words that look alike keep their order, and if there are
// fewer of them now, those that are gone are the ones whose places other words have taken.
fn match_in_order(before: [Text], after: [Text]) -> List<Int?> {
  var unused = Map<Text, Deque<Int>>(), still_to_find = Map<Text, Int>(), origins = List<Int?>()
  for at, word in before { unused.get_or_insert(word, Deque()).push_back(at) }
  for word in after { still_to_find.increment(word) }
  for at, word in after {
    edit places = unused.get_or_insert(word, Deque())
    while places.size > still_to_find[word] and places[0] < at { _ = places.pop_front() }
    origins.push(places.pop_front())
    still_to_find[word] -= 1
  }

  origins
}

// Counts the items that both lists begin with.
pub fn shared_start(a: [Text], b: [Text]) -> Int {
  var size = 0
  while size < min(a.size, b.size) and a[size] == b[size] { size += 1 }
  size
}

// Counts the items that both lists end with.
pub fn shared_end(a: [Text], b: [Text]) -> Int {
  var size = 0
  while size < min(a.size, b.size) and a[a.size - 1 - size] == b[b.size - 1 - size] { size += 1 }
  size
}
