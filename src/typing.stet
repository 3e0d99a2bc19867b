// What a node knows of one edit to a card, from which it has to work out what was meant.
import ./card { Detail }
import ./letters { Alphabet }

// The book showed a field's full value, `source`, as `shown`, and a person changed that to `typed`.
pub data Typing { source: Str, shown: Str, typed: Str }

// A person's typing in a name, a company, an email or a note.
pub data TextEdit {
  typing: Typing,
  detail: Detail,
  alphabet: Alphabet,
  is_full: Bool,  // What was typed fills the field, so the book may have cut it.

  // The card is known to have got this many letters into the source, so the text is never completed
  // from an earlier place.
  reached: Size = 0,
}
