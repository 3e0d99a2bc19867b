import ./edit_samples { Lookalike, ascii_book, name_book, restored, retyped_after, short_book }
import ./limits { Limits }

// A space of either kind, or any ASCII punctuation but "?", with or without a word after it.
fn additions(pick: u8) -> List<Text> {
  marks = `!"#$%&'()*+,-./:;<=>@[\]^_{|}~`.char_list() + ['`']
  mark = marks[Int(pick) % marks.size]
  ["{mark}", "{mark}Ok", "{mark} Ok", " Ok", "\u{3000}Ok"]
}

test "once there's room, a cut word keeps its end, whatever is added after it and before it" (
  words: [Lookalike; 4],
  is_plain: Bool,
  pick: u8,
) {
  detail = each(Detail.name, :company, :note)
  text = words.map(word => word.text).join(" ")
  for at, word in words {
    start = words[..at].map(each => "{each.text} ").join("")
    rest = words[at + 1..].map(each => " {each.text}").join("")
    for size in 1..word.text.char_count() {
      earlier = short_book(detail, start.char_count() + size, is_plain)
      seen = earlier.spell(start)
      stem = earlier.store_detail(detail, text)[seen.size..]
      for added in additions(pick) {
        for (first, between) in [("", ""), ("Dr ", ""), ("", "Jo "), ("Dr ", "Jo ")] {
          typed = "{first}{seen}{between}{stem}{added}"
          expect retyped_after(earlier, Limits {}, detail, text, typed)
            == "{first}{start}{between}{word.text}{added}{rest}"
        }
      }
    }
  }
}

// The book kept `room` characters of a note, and now has no limits.
fn with_room(room: Size, full: Str, typed: Str) -> Text {
  retyped_after(short_book(:note, room, is_plain: false), Limits {}, :note, full, typed)
}

test with_room {
  12, "Gate code 4471", "Gate code 4499"       => "Gate code 4499"
  12, "Gate code 4471", "Gate code 44?"        => "Gate code 44?"
  12, "Gate code 4471", "Gate code 4471, ring" => "Gate code 4471, ring"
  12, "Gate code 4471", "Door code is (44)"    => "Door code is (4471)"
  12, "Gate code 4471", "44, ring"             => "4471, ring"
  12, "Gate code 4471", "Gate code 44, not 44" => "Gate code 4471, not 44"
  12, "Gate code 4471", "44 Gate code 44."     => "44 Gate code 4471."
  12, "Gate 44 or 4471", "Our gate 44 or 5"    => "Our gate 44 or 5"
  9, "Meet at arrivals", "Take a taxi"         => "Take a taxi"
  9, "Meet at arrivals", "Call me a taxi"      => "Call me arrivals taxi"
  9, "Ask for Sam", "Ask for Bob'S"            => "Ask for Bob'S"
  10, "International Paper", "Internatio,"     => "International, Paper"
  8, "Ask Anna-Maria", "Ask Anna-Maria now"    => "Ask Anna-Maria now"
  8, "Ask Anna-Maria", "Ask Anna, now"         => "Ask Anna-Maria, now"
}

test "a cut word keeps its end when what's added fills the new room" {
  earlier = name_book(12, is_plain: false)
  room = each(13..=20)
  added = ", Williams"[..room - 12]
  expect retyped_after(
    earlier,
    name_book(room, false),
    :name,
    "Chris Williams",
    "Chris Willia{added}",
  ) == "Chris Williams{added}"
  expect retyped_after(earlier, name_book(14, false), :name, "Jo Anna-Mary-Lou", "Jo Anna-Mary-Lou")
    == "Jo Anna-Mary-Lou"
}

test "a word that's added after a cut one isn't completed from it" {
  (earlier, limits) = (name_book(12, false), name_book(17, false))
  expect retyped_after(earlier, limits, :name, "Chris Williams", "Dr Chris Willia Wood")
    == "Dr Chris Williams W"
}

test "a cut word that's been added to keeps its end when it's pushed off the card" {
  (earlier, limits) = (name_book(7, false), name_book(10, false))
  expect restored(earlier, limits, :name, "Chris Williams Jr", "Chris W Jr", "Alexandria")
    == "Alexandria Williams Jr"
}

test "a cut word that's been added to can still be changed, or left on its own" {
  (full, shown) = ("Gate code 4471, ring twice", "Gate code 44, ring")
  earlier = short_book(:note, 12, is_plain: false)
  (typed, meant) = each(
    ("Gate code 99, ring", "Gate code 99, ring twice"),
    ("Gate code 44", "Gate code 4471 twice"),
    ("44, ring", "4471, ring twice"),
  )
  expect restored(earlier, Limits {}, :note, full, shown, typed) == meant
}

test "only a space after an email's cut word gives it its end" {
  earlier = short_book(:email, 8, is_plain: false)
  expect retyped_after(earlier, Limits {}, :email, "jo@example.com", "jo@examp x")
    == "jo@example.com x"
  expect retyped_after(earlier, Limits {}, :email, "jo@example.com", "jo@examp.dk") == "jo@examp.dk"
}

test "a cut word whose end gains a space in upper case doesn't hang the node" {
  earlier = Limits { ..short_book(:name, 1, false), is_upper_case: true }
  expect restored(earlier, Limits {}, :name, "a \u{345}b c", "A c", "x") == "x"
}

test "a cut word goes on from its own place, though a hidden word begins like it" {
  (earlier, limits) = (name_book(2, false), name_book(9, false))
  expect retyped_after(earlier, limits, :name, "the old theatre", "Bjørn th.")
    == "Bjørn the. old theatre"
}

test "a cut word keeps its letters, though a word that's added after it looks the same" {
  earlier = Limits { ..name_book(5, false), is_ascii: true }
  expect retyped_after(earlier, ascii_book, :name, "Mr Борис", "Dear Mr ??; Ян")
    .starts_with("Dear Mr Борис; ")
}
