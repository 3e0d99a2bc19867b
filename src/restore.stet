// Carries an edit of a shortened or respelled text over to the full text. A person who changes
// "ALEXANDRIA M" to "ALEXA M" means "ALEXA Montgomery-Smythe", and not to cut the surname
// everywhere.
import unicode
import ./card { Detail }
import ./cut_word { cut_word_edit }
import ./letters { Alphabet, Letter, card_letters, text_of }
import ./limits { Limits }
import ./meaning { meaning_of }
import ./respell { Partial, respell, with_typed_spelling }
import ./typing { TextEdit, Typing }
import ./words { without_end_blanks }

// Returns the full text that a person meant.
pub fn restore(alphabet: Alphabet, detail: Detail, typing: Typing) -> Text {
  claim (result == "") == (typing.typed == "")

  if typing.typed == "" { return "" }
  limits = alphabet.present
  room = limits.room.get(detail)
  is_full = room is some(most) and unicode.grapheme_count(typing.typed) >= most
  if typing.shown != limits.store_detail(detail, typing.source) {
    // If earlier limits left the field empty, the person saw nothing to build on.
    if typing.shown == "" { return typing.typed }
    return restore_outdated(TextEdit { typing, detail, alphabet, is_full })
  }

  // The card is just what the present limits make of the text, so earlier ones don't matter.
  if room is none { return restore_uncut(limits, typing) }
  complete(TextEdit { typing, detail, alphabet: Alphabet.of(limits), is_full })
}

// A book that never cuts the text can only have respelled it.
fn restore_uncut(limits: Limits, typing: Typing) -> Text {
  claim typing.typed == "" or result != ""

  if not limits.respells() { return typing.typed }
  full = Alphabet.of(limits).written_letters(typing.source)
  respell(limits, Partial.whole(full), Partial.whole(card_letters(typing.typed)))
}

// For a card that its node has yet to rewrite. It shows less of the text than it could, because of
// stricter earlier limits or because an edit has made room. A book that can now keep "Søren Holm"
// has "S?REN H" until then.
fn restore_outdated(change: TextEdit) -> Text {
  claim change.typing.typed == "" or result != ""

  match cut_word_edit(change) {
    none => complete_in_earlier_alphabet(change)
    some(:of_whole_word(shown)) =>
      complete_in_earlier_alphabet(TextEdit { ..change, typing: Typing { ..change.typing, shown } })

    // The source is now shorter, and earlier edits may have left another cut word in it.
    some(:of_stem(short)) => short.with_whole_word(restore_outdated(short.in_place_of(change)))
  }
}

// Completes the text as if the book still spelled as it did, and then gives back what it now keeps.
fn complete_in_earlier_alphabet(change: TextEdit) -> Text {
  claim change.typing.typed == "" or result != ""

  (alphabet, typing) = (change.alphabet, change.typing)
  (shown, typed) = (alphabet.spell(typing.shown), alphabet.spell(typing.typed))
  meant = complete(TextEdit { ..change, typing: Typing { ..typing, shown, typed } })
  with_typed_spelling(alphabet, typing, meant)
}

// Gives what was typed whichever of the hidden part still belongs to it.
fn complete(change: TextEdit) -> Text {
  claim change.typing.typed == "" or result != ""

  meant = restore_words(change)

  // Whatever became of the words before an email's "@", its domain only changes if a person did
  // that.
  if change.detail is :email and untouched_domain(change) is some(domain) {
    return "{meant.cut('@').0}@{domain}"
  }

  meant
}

// Returns what follows the email's "@", unless the card shows that a person changed it.
fn untouched_domain(change: TextEdit) -> Str? {
  typing = change.typing
  domain = try typing.source.cut('@').1
  is_untouched = match typing.typed.cut('@').1 {
    some(kept) => change.alphabet.earlier.spell(domain).starts_with(kept)
      and (change.is_full or typing.shown.cut('@').1 == kept)
    none => change.is_full or not typing.shown.has('@')
  }

  if is_untouched { domain } else { none }
}

// Puts together the text that an edit means.
fn restore_words(change: TextEdit) -> Text {
  claim change.typing.typed == "" or result != ""

  (limits, typing) = (change.alphabet.earlier, change.typing)
  typed = card_letters(typing.typed)
  (full, shown) = change.alphabet.read_card(typing.source, card_letters(typing.shown), typed)
  cut = shown.size
  match meaning_of(change, full, shown, typed) {
    :unchanged => typing.source
    :new_word(full_end, typed_end) =>
      with_rest(limits, full[..full_end], cut, typed[..typed_end], []) + text_of(full[full_end..])
    :completed(from) => with_rest(limits, full, max(from, cut), typed, full[from..])
    :keeps_hidden_words(space_at) => {
      spaced = card_letters(without_end_blanks(typing.typed)) + full[space_at..=space_at]
      with_rest(limits, full, cut, spaced, full[space_at + 1..])
    }
    :replaced => with_rest(limits, full, cut, typed, [])
  }
}

// Returns what was typed, spelled as the full text was, and then `rest`.
fn with_rest(limits: Limits, full: [Letter], cut: Size, typed: [Letter], rest: [Letter]) -> Text {
  claim typed.is_empty() or result != ""

  if not limits.respells() { return text_of(typed) + text_of(rest) }
  source = Partial { letters: full, in_sight: cut }
  respell(limits, source, Partial { letters: typed + rest, in_sight: typed.size })
}
