import ./card { Detail }
import ./edit_samples {
  Foreign, Lookalike, ascii_book, name_book, plain_book, restored, retyped_after, retyped_in,
}
import ./samples { handset, with_word }

test "untouched words get their case and accents back" {
  limits = Limits { is_ascii: true, is_upper_case: true }
  expect retyped_in(limits, :name, "José María García", "Josie Maria Garza") == "JOSIE María GARZA"
  expect retyped_in(limits, :name, "José García", "Garcia Jose") == "García José"
  expect retyped_in(limits, :name, "李 明", "? ? Jr") == "李 明 JR"
}

// A person edits `full` in a book that respells it, and leaves every word of `meant` that's there.
fn expect_meant(detail: Detail, full: [Str], meant: [Str]) {
  (source, text) = (full.join(" "), meant.join(" "))
  expect restored(
    plain_book,
    plain_book,
    detail,
    source,
    plain_book.spell(source),
    plain_book.spell(text),
  ) == text
}

test "words that aren't changed stay as they were, whichever others look like them" (
  detail: Detail,
  words: List<(Lookalike, Bool)>,
) {
  expect_meant(
    detail,
    words.map(((word, _)) => word.text),
    words.map(((word, is_changed)) => if is_changed { "NEW" } else { word.text }),
  )
}

// The words around the passage show where it was, so the edit has only one meaning.
test "words around a passage that's rewritten or removed stay as they were" (
  detail: Detail,
  start: List<Lookalike>,
  passage: List<Lookalike>,
  end: List<Lookalike>,
  new_words: u8,
) {
  before = start.map(word => word.text) + ["Here"]
  after = ["there"] + end.map(word => word.text)
  expect_meant(
    detail,
    before + passage.map(word => word.text) + after,
    before + List.filled(new_words % 4, "NEW") + after,
  )
}

test "punctuation that's added after a word leaves every word as it was" (
  detail: Detail,
  words: [Foreign; 3],
) {
  text = words.map(word => word.text).join(" ")
  for at, word in words {
    for mark in '!'..='~' {
      if mark == '?' or u8(mark).is_letter() or u8(mark).is_digit() { continue }
      for addition in ["", "NEW"] {
        meant = with_word(text, at, "{word.text}{mark}{addition}")
        expect retyped_in(plain_book, detail, text, meant) == meant
      }
    }
  }
}

test "a letter that's added or changed in a word leaves what its question marks stood for" (
  detail: Detail,
  words: [Foreign; 3],
  is_added: Bool,
) {
  text = words.map(word => word.text).join(" ")
  for at, word in words {
    letters = word.without_accents.char_list().map(letter => "{letter}")
    for position in 0..letters.size {
      rest = if is_added { letters[position..] } else { letters[position + 1..] }
      meant = with_word(text, at, "{letters[..position].join("")}x{rest.join("")}")
      expect retyped_in(ascii_book, detail, text, meant) == meant
    }
  }
}

// Some of these look like a word of the text, and some make the word look like another.
const endings: List<Text> = [
  "s", "?", "???", "!", "-Nowak", "-??", "s-??", "s,Bj?rn", "sdottir-Lund",
]

test "adding to the end of a word never puts question marks in it, wherever the book cuts" (
  detail: Detail,
  words: [Foreign; 3],
  is_hyphenated: Bool,
) {
  text = words.map(word => word.text).join(if is_hyphenated { "-" } else { " " })
  for room in 1..=32 {
    limits = Limits { room: Map.of_pairs([(detail, room)]), is_ascii: true }
    shown = limits.store_detail(detail, text)
    for at in 0..words.size {
      end = words[..=at].sum(word => word.text.char_count()) + at
      if end >= room { continue }
      for ending in endings {
        meant = retyped_in(limits, detail, text, "{shown[..end]}{ending}{shown[end..]}")
        expect not meant.char_list()[..end].has('?')
      }
    }
  }
}

fn in_ascii(full: Str, typed: Str) -> Text { retyped_in(ascii_book, :note, full, typed) }

test in_ascii {
  "José García", "Garcia, Jose"      => "García, José"
  "Wałęsa", "Wa?esas"                => "Wałesas"
  "山田 太郎", "??s-?? ??"           => "山田s-?? 太郎"
  "山田 太郎 花子", "Mary-Jo ?? Lee" => "Mary-Jo 太郎 Lee"
  "山田 太郎", "Mr ?? ??, Jr"        => "Mr 山田 太郎, Jr"
  "山田 太郎", "Yamada ??s"          => "Yamada 太郎s"
  "山田 太郎子", "???"               => "太郎子"
  "山田", "??? ??"                   => "??? 山田"
  "Sørn", "Dr S?ren Jr"              => "Dr Søren Jr"
  "Dr Sørn Lund", "S?ren"            => "Søren"
  "Ask 山田", "Ask Yamada today?"    => "Ask Yamada today?"
  "山田 called", "Yamada called?"    => "Yamada called?"
  "Bjørn", "T?r"                     => "T?r"
  "a≠b c", "a=b d"                   => "a≠b d"
  "\u{301}Ann", "?Anna"              => "\u{301}Anna"
  "\u{301}Ann", "x?Ann"              => "x?Ann"
}

test "a word that's added to keeps its characters, though the text is completed from before it" {
  limits = Limits { room: Map.of_pairs([(:name, 12)]), is_ascii: true }
  expect retyped_in(limits, :name, "太郎-Борис-山田-Ли", "??-?????-???-??")
    .starts_with("太郎-Борис-山田")
}

test "a word that's added to isn't taken for a new one, though it now looks like the next" {
  limits = Limits { room: Map.of_pairs([(:name, 10)]), is_ascii: true }
  expect retyped_in(limits, :name, "Борис 李 山田", "????? ?? ??") == "Борис 李? 山田"
}

test "a changed word is compared with as much of the old one as the card showed" {
  limits = Limits { room: Map.of_pairs([(:name, 4), (:note, 9)]), is_ascii: true }
  expect retyped_in(limits, :name, "Иванова Анна", "A???") == "Aван Анна"
  expect retyped_in(limits, :note, "Ask Bjørnsson now", "Ask Sm?rn") == "Ask Smørn now"
  expect retyped_in(limits, :note, "Bjørnssons now", "Torbj?rns") == "Torbjørnssons now"
}

test "a word that's completed keeps its hidden part, though a removed word looked like it" {
  limits = Limits { room: Map.of_pairs([(:name, 9)]), is_ascii: true }
  expect retyped_in(limits, :name, "Mrs. 山田 花子", "Mrs. ?") == "Mrs. 花子"
}

test "a stray accent isn't moved behind a space" {
  limits = Limits { room: Map.of_pairs([(:name, 5)]), is_ascii: true }
  expect retyped_in(limits, :name, "\u{301}AnnAnn", "Bob ?") == "Bob ?AnnAnn"
  expect retyped_in(name_book(3, true), :name, "\u{301}", " ?Ann") == " ?A"
}

test "a word that's pushed over the present limit gets its spelling back" {
  expect retyped_after(handset(), name_book(12, false), :name, "Al Andrés", "Alexis ANDRES")
    == "Alexis Andrés"
}
