// Whether a text on a card could be a damaged copy of a contact's. Each text is prepared once,
// since many contacts can share a number, and every card that has it is compared with them all.
import unicode

// This follows each character, which may be several Chars. No UTF-8 text has it.
const character_end: u8 = 0xff

// A contact's text, without its case and accents.
pub type Folded { bytes: List<u8> }

// A card's text, in the same form, split at its question marks.
pub type Pattern { runs: List<List<u8>> }

pub fn Folded.new(text: Str) -> Folded {
  var bytes = List<u8>()
  for character in unicode.graphemes(text) { push_folded(edit bytes, character) }
  Folded { bytes }
}

pub fn Pattern.new(text: Str) -> Pattern {
  var runs: List<List<u8>> = [[]]
  for character in unicode.graphemes(text) {
    if character == "?" { runs.push([]) } else { push_folded(edit runs[runs.size - 1], character) }
  }

  Pattern { runs }
}

// Whether this is all of the text or its start, with each "?" standing for any one character.
pub fn Pattern.fits(self, text: Folded) -> Bool {
  var rest = text.bytes[..]
  for at, run in @runs {
    if at > 0 { rest = rest.cut(character_end).1 else return false }
    rest = rest.strip_prefix(run) else return false
  }

  true
}

fn push_folded(edit bytes: List<u8>, character: Str) {
  bytes.extend(without_case(without_accents(character)))
  bytes.push(character_end)
}

// An ASCII book drops every mark from an ASCII letter. On other letters, marks such as the vowels
// of Hindi aren't accents.
fn without_accents(character: Str) -> Text {
  decomposed = unicode.nfd(character)
  base = decomposed.first_bytes(1)
  if not base.is_empty() { return base }
  var kept = ""
  for char in decomposed.chars {
    if char is not '\u{300}'..='\u{36f}' { kept.push_char(char) }
  }

  kept
}

// Folding alone would tell "ı" from the "I" that an upper-case book writes for it.
pub fn without_case(text: Str) -> Text {
  var folded = ""
  for char in text.chars {
    folded.push_char(unicode.fold_char(unicode.upper_char(char)))
  }

  folded
}
