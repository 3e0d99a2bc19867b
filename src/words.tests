import ./edit_samples { Lookalike, edits_of, in_room, retyped_in, short_book }
import ./limits { Limits }

// Unicode's space separators, apart from the ordinary one.
const other_spaces: List<Text> = [
  "\u{a0}",
  "\u{1680}",
  "\u{2000}",
  "\u{2001}",
  "\u{2002}",
  "\u{2003}",
  "\u{2004}",
  "\u{2005}",
  "\u{2006}",
  "\u{2007}",
  "\u{2008}",
  "\u{2009}",
  "\u{200a}",
  "\u{202f}",
  "\u{205f}",
  "\u{3000}",
]

test "any edit means the same with any kind of space, which stays as it is" (
  detail: Detail,
  words: [Lookalike; 4],
  new_word: Lookalike,
  is_upper_case: Bool,
  kind: u8,
) {
  space = other_spaces[Int(kind) % other_spaces.size]
  text = words.map(word => word.text).join(" ")
  for room in 1..=text.char_count() + 2 {
    limits = Limits { room: Map.of_pairs([(detail, room)]), is_upper_case }
    for typed in edits_of(limits.store_detail(detail, text), new_word.text) {
      expect retyped_in(limits, detail, text.replace(" ", space), typed.replace(" ", space))
        == retyped_in(limits, detail, text, typed).replace(" ", space)
    }
  }
}

test "spaces of different kinds in one text each stay as they are" {
  full = "Call\u{a0}after six\u{2009}never\u{3000}on Sundays"
  expect in_room(:note, 16, full, "Call\u{a0}before") == "Call\u{a0}before\u{3000}on Sundays"
  expect in_room(:note, 16, full, "Call\u{a0}after six, n")
    == "Call\u{a0}after six,\u{2009}never\u{3000}on Sundays"
}

test "a tab, a line break or an accented space doesn't end a word that's changed" {
  gap = each("\t", "\n", "\u{c}", "\r", " \u{301}")
  expect in_room(:name, 12, "Chris{gap}Williams", "Christopher{gap}Willia") == "Christopher{gap}"
}

test "a tab, a line break or an accented space does end a word that's kept" {
  gap = each("\t", "\n", "\u{c}", "\r", " \u{301}")
  expect in_room(:note, 12, "Call{gap}after six never", "Call{gap}me") == "Call{gap}me never"
  expect in_room(:note, 12, "Call_after six never", "Call_me") == "Call_me"
  expect in_room(:email, 12, "jo@\u{301}example.com home", "jo") == "jo home"
}

test "a tab or a line break at the cut can be dropped like a space" {
  gap = each("\t", "\n", "\u{c}", "\r")
  expect in_room(:note, 5, "Call{gap}after six", "Call") == "Call{gap}after six"
  expect in_room(:note, 5, "Call_after six", "Call") == "Call"
}

test "in an ASCII book, another space is just a character that it can't show" (
  detail: Detail,
  words: [Lookalike; 3],
  new_word: Lookalike,
) {
  text = "{words[0].text} {words[1].text}§{words[2].text}"
  for room in 1..=text.char_count() + 2 {
    limits = short_book(detail, room, is_plain: true)
    for typed in edits_of(limits.store_detail(detail, text), new_word.text) {
      expect retyped_in(limits, detail, text.replace("§", "\u{3000}"), typed)
        == retyped_in(limits, detail, text, typed).replace("§", "\u{3000}")
    }
  }
}
