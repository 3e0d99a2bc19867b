// Gives what a person left alone its case, accents and lost characters back. A book may show
// several words alike, as an ASCII one shows "山田 太郎" as "?? ??", so a word is known by its
// place too.
import ./letters {
  Alphabet, Letter, card_letters, is_kept, kept_end, kept_start, unmasked_spelling_of, shared_end,
  shared_start, spelling_of, text_of,
}
import ./limits { Limits }
import ./typing { Typing }

// A text of which only the first `in_sight` letters are on a card.
pub data Partial { letters: [Letter], in_sight: Size }

pub fn Partial.whole(letters: [Letter]) -> Partial { Partial { letters, in_sight: letters.size } }

// A word, or one character that separates words. Unlike the words of words.stet, these end at
// punctuation too, so that "Wa?esa-Nowak" still has the word "Wa?esa".
data Piece {
  letters: [Letter],
  look: Text,      // What it's matched by: as the card has it, or as a person has retyped it.
  in_sight: Size,  // How many of its letters are on the card.
  is_word: Bool,
  place: (Int, Int),  // The spaces before it, and the pieces since the last of them.
} where not letters.is_empty()

// Spells what's in sight of `text` as `source` did, as far as it came from there.
pub fn respell(limits: Limits, source: Partial, text: Partial) -> Text {
  claim text.letters.is_empty() or result != ""

  var before = pieces_of(source)
  after = pieces_of(text)
  if limits.is_ascii and after.any(piece => not piece.look.is_ascii()) {
    show_retyped_words(edit before, after)
  }

  origins = with_changed_words(before, after, find_origins(before, after))
  var respelled = ""
  for at, piece in after {
    typed = piece.text()
    meant = if origins[at] is some(origin) {
      piece.spelled_as(before[origin], limits)
    } else {
      typed
    }

    // A stray accent would join the character before it, and no longer be the one that was typed.
    previous = after.get(at - 1)?.look else ""
    looks_the_same =
      meant == typed or limits.spell("{previous}{meant}") == limits.spell("{previous}{piece.look}")
    respelled.add(if looks_the_same { meant } else { typed })
  }

  respelled
}

// `meant` was worked out as if the typing were in the alphabet of the earlier limits. This gives
// back the case and accents that the person typed, and that the book's present limits kept.
pub fn with_typed_spelling(alphabet: Alphabet, typing: Typing, meant: Str) -> Text {
  claim meant == "" or result != ""

  (shown_letters, typed_letters) = (card_letters(typing.shown), card_letters(typing.typed))
  shown = Set.of(pieces_of(Partial.whole(shown_letters)).map(piece => piece.text()))
  typed = pieces_of(Partial.whole(typed_letters))
  var on_card = List<(Letter, Bool)>()
  for at, piece in typed {
    // The book may have cut the last word.
    text = piece.text()
    is_untouched =
      shown.has(text) or (at == typed.size - 1 and shown.any(word => word.starts_with(text)))
    on_card.append(piece.letters.map(letter => (letter, is_untouched)))
  }

  var respelled = ""
  for at, letter in alphabet.written_letters(meant) {
    (typed_letter, is_untouched) = on_card.get(at) else (letter, true)
    kept = typed_letter.text
    spelled = alphabet.earlier.spell(kept)
    is_own = kept != spelled or not (is_untouched or kept == "?")
    is_lost = alphabet.present.spell(letter.text) != kept and letter.on_card() == spelled
    respelled.add(if is_own and is_lost { kept } else { letter.text })
  }

  respelled
}

fn Piece.text(self) -> Text {
  claim result != ""

  text_of(@letters)
}

// A word that's changed only gets back what its question marks stood for.
fn Piece.spelled_as(self, origin: Piece, limits: Limits) -> Text {
  claim result != ""

  if @in_sight == 0 { return @text() }
  if @look == origin.look or is_kept(origin.letters, @letters) { return origin.text() }
  if not limits.is_ascii { return @text() }
  shared = @shared_with(origin)
  var meant = ""
  for at, letter in @letters {
    is_lost = letter.text == "?" and at < @in_sight
    meant.add(
      if is_lost and shared.position_of(at) is some(was_at) {
        origin.letters[was_at].text
      } else {
        letter.text
      }
    )
  }

  meant
}

// A word had `old_size` letters and now has `size`, of which it kept its first `start` and last
// `end`.
data Shared { start: Size, end: Size, old_size: Size, size: Size }

fn Shared.position_of(self, at: Size) -> Int? {
  if at < @start { at } else if at >= @size - @end { at - @size + @old_size } else { none }
}

// Compares a word with the old one as the card showed it, or with all of it if it was completed.
fn Piece.shared_with(self, origin: Piece) -> Shared {
  is_completed = @in_sight < @letters.size
  was = if is_completed { origin.letters } else { origin.letters[..origin.in_sight] }
  start = kept_start(was, @letters)
  end = kept_end(was[start..], @letters[start..])
  Shared { start, end, old_size: was.size, size: @letters.size }
}

// The text is split as the book spells it, since that's where a person sees the words end.
fn pieces_of(text: Partial) -> List<Piece> {
  claim text.letters.is_empty() or not result.is_empty()

  var pieces = List<Piece>(), place = (0, 0), start = 0
  while start < text.letters.size {
    rest = text.letters[start..]
    word_size = rest.find_where(each => each.is_space() or each.is_punctuation()) else rest.size
    letters = rest[..max(word_size, 1)]
    in_sight = (text.in_sight - start).clamp(0, letters.size)
    pieces.push(Piece {
      letters,
      look: spelling_of(letters),
      in_sight,
      is_word: word_size > 0,
      place,
    })

    place = if rest[0].is_space() { (place.0 + 1, 0) } else { (place.0, place.1 + 1) }
    start += letters.size
  }

  pieces
}

// A word that a person has retyped in its own letters isn't one of those that the card shows as
// question marks, unless it still has marks for them all.
fn show_retyped_words(edit before: [Piece], after: [Piece]) {
  // With as many words as before, their places tell them apart.
  if before.size == after.size { return }
  var gone = Map<Text, Int>()
  for piece in before { gone.increment(piece.look) }
  for piece in after { gone.get_or_insert(piece.look, 0) -= 1 }
  for at, origin in match_in_order(before, after, piece => unmasked_spelling_of(piece.letters)) {
    edit was = before[origin else continue]
    if was.look == after[at].look or gone[was.look] <= 0 { continue }
    gone[was.look] -= 1
    was.look = after[at].look
  }
}

// Finds which piece of `before` each one is, if any. Those that both texts begin or end with are
// matched first.
fn find_origins(before: [Piece], after: [Piece]) -> List<Int?> {
  // A word that was completed from the hidden part isn't in the book's spelling, so it isn't taken
  // for an earlier one that looks like it.
  var start = shared_start(before, after, (was, now) => was.look == now.text())
  if first_has_grown(before[start..], after[start..]) { start += 1 }
  end = shared_end(before[start..], after[start..], (was, now) => was.look == now.look)
  between = match_in_order(
    before[start..before.size - end],
    after[start..after.size - end],
    piece => piece.look,
  )
  List.filled_by(start, at => some(at))
    + between.map(origin => origin.map(at => start + at))
    + List.filled_by(end, at => some(before.size - end + at))
}

// Whether a person added to the end of the first word. It then keeps its characters, even if part
// of what they added looks just like it, as when "??" becomes "??s-??".
fn first_has_grown(before: [Piece], after: [Piece]) -> Bool {
  was = before.first() else return false
  now = after.first() else return false
  if not (was.look.has('?') and now.look.starts_with(was.look)) { return false }
  past_next_space = after.filter(piece => piece.place.0 > now.place.0)
  is_pushed_along = count_alike(past_next_space, was) >= count_alike(before, was)
  has_moved_up = count_alike(after, now) <= count_alike(before, now)
  not (is_pushed_along or has_moved_up)
}

fn count_alike(pieces: [Piece], word: Piece) -> Int {
  pieces.count(piece => piece.look == word.look)
}

// Finds each piece of `after` in `before`. Words that look alike keep their order, and if there are
// fewer of them now, those that are gone are the ones whose places other words have taken.
fn match_in_order(before: [Piece], after: [Piece], look_of: fn(Piece) -> Text) -> List<Int?> {
  var unused = Map<Text, Deque<Int>>(), still_to_find = Map<Text, Int>(), origins = List<Int?>()
  for at, piece in before { unused.get_or_insert(look_of(piece), Deque()).push_back(at) }
  for piece in after { still_to_find.increment(look_of(piece)) }
  for piece in after {
    look = look_of(piece)
    edit alike = unused.get_or_insert(look, Deque())
    while alike.size > still_to_find[look] and before[alike[0]].place < piece.place {
      _ = alike.pop_front()
    }

    origins.push(alike.pop_front())
    still_to_find[look] -= 1
  }

  origins
}

// Gives each changed word the origin whose place it took. If words were added or removed beside it,
// that may be counted from either side, and the words that have most in common go together.
fn with_changed_words(before: [Piece], after: [Piece], take origins: List<Int?>) -> List<Int?> {
  var taken = Set.of(origins.filter_map(origin => origin))
  was = links_of(before, at => if taken.has(at) { at } else { none })
  now = links_of(after, at => origins[at])
  var pairs = pair_by_place(was, now) + pair_by_place(was.reversed(), now.reversed())
  pairs.sort_by_int(((origin, at)) => -likeness(before[origin], after[at]))
  for (origin, at) in pairs {
    if origins[at] is none and taken.add(origin) { origins[at] = origin }
  }

  origins
}

// The last character doesn't count, since a closing question mark may be the person's own.
fn likeness(was: Piece, now: Piece) -> Int {
  shared = now.shared_with(was)
  shared.start + max(shared.end - 1, 0)
}

// A word's position among its text's pieces, and its origin if it's in both texts.
data Link { at: Int, origin: Int? }

// Leaves out hidden words that are gone, since no other word took their place.
fn links_of(pieces: [Piece], origin_of: fn(Int) -> Int?) -> List<Link> {
  var words = List<Link>()
  for at, piece in pieces {
    origin = origin_of(at)
    if piece.is_word and (piece.in_sight > 0 or origin is not none) {
      words.push(Link { at, origin })
    }
  }

  words
}

// Pairs the old and new words that follow the same unchanged word. If one side has more of them,
// each of those is paired with the other side's last.
fn pair_by_place(before: [Link], after: [Link]) -> List<(Int, Int)> {
  var pairs = List<(Int, Int)>()
  gone = unmatched_runs(before)
  for anchor, now in unmatched_runs(after) {
    was = gone.get(anchor) else continue
    for at in 0..max(was.size, now.size) {
      pairs.push((was[min(at, was.size - 1)], now[min(at, now.size - 1)]))
    }
  }

  pairs
}

// Groups the words that have no origin by that of the last word that has one, or else under -1.
fn unmatched_runs(words: [Link]) -> Map<Int, List<Int>> {
  var runs = Map<Int, List<Int>>(), anchor = -1
  for word in words {
    match word.origin {
      some(origin) => anchor = origin
      none => runs.get_or_insert(anchor, []).push(word.at)
    }
  }

  runs
}
