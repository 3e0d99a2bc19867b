import ./edit_samples { Lookalike, Sample, in_room, name_book, restored, retyped_in, short_book }
import ./limits { Limits }
import ./samples { handset, with_word }

test in_room {
  :name, 10, "Ann Marie Smith", "Ann Smith"                      => "Ann Smith"
  :name, 10, "Ann Marie Smith", "Ann Marie"                      => "Ann Marie Smith"
  :name, 7, "Ann Lee", "Dr Ann Lee"                              => "Dr Ann Lee"
  :name, 20, "Ann Marie Smith", "Ann Marie"                      => "Ann Marie"
  :name, 5, "", "Bartholomew"                                    => "Barth"
  :note, 12, "Chris Williams", "Christopher Willia"              => "Christopher Williams"
  :note, 10, "International Paper", "Microsoft Corp"             => "Microsoft Paper"
  :note, 10, "Microsft", "Microsoft Corp"                        => "Microsoft "
  :note, 9, "Call a driver before the van leaves", "Call the dr" => "Call the driver before the van leaves"
  :note, 9, "Not allergic to nuts", "allergic to nuts"           => "allergic to nuts"
  :note, 11, "Dr Jo Alexandria Smith", "Alexandria Smith"        => "Alexandria Smith"
  :note, 14, "I go to bed to read", "Tonite I go to bed"         => "Tonite I go to bed to read"
  :note, 16, "Not allergic to nuts, insensitive to milk", "Oversensitive to" => "Oversensitive to nuts, insensitive to milk"
  :note, 10, "Ann Marie Smith", "Ann-Marie Smith"                => "Ann-Marie Smith"
  :email, 10, "alexandria@example.com", "al@example.com"         => "al@example.com"
  :email, 10, "alexandria@example.com", "al@post.dk"             => "al@post.dk"
  :email, 10, "alexandria@example.com", "bob.jensen@post.dk"     => "bob.jensen@example.com"
  :email, 11, "alexandria@example.com", "alexandria"             => "alexandria@example.com"
  :email, 11, "alexandria@example.com", "al"                     => "al@example.com"
  :email, 12, "anna@example.com", "anna@post.dk"                 => "anna@post.dk"
  :email, 12, "anna@example.com", "anna@ex"                      => "anna@ex"
  :email, 12, "anna@example.com", "none"                         => "none"
  :email, 12, "anna@example.com", "example"                      => "example"
  :email, 11, "anna.lee@example.com", "bob.smith@acme.com"       => "bob.smith@a"
  :email, 10, "unknown", "alexandra@example.com"                 => "alexandra@"
  :email, 12, "anna@work.dk jo@home.dk", "anna@"                 => "anna@ jo@home.dk"
  :email, 8, "a@b.dk carl@d.dk", "c"                             => "carl@d.dk"
  :email, 11, "jo anna lee@x.dk", "b@lee"                        => "b@lee"
  :email, 30, "anna@example.com", "anna@example.co"              => "anna@example.co"
}

test "these edits to an email mean the same in any other field" {
  detail = each(Detail.all)
  email = "alexandria@example.com"
  expect in_room(detail, 14, email, "alexandra@exa") == "alexandra@example.com"
  expect in_room(detail, 14, email, "alexandra@example.com") == "alexandra@example.com"
  expect in_room(detail, 14, email, "bo@b.org") == "bo@b.org"
}

test "these edits to a note mean the same in any other field" {
  detail = each(Detail.all)
  note = "Call after six, never on Sundays"
  expect in_room(detail, 12, note, "Call before") == "Call before never on Sundays"
  expect in_room(detail, 12, note, "Call at s") == "Call at six, never on Sundays"
  expect in_room(detail, 11, note, "Call before") == "Call before six, never on Sundays"
}

// Rule 1: a dropped separator.

test "typing just what the card shows changes nothing, with or without its last space" (
  detail: Detail,
  words: [Lookalike; 4],
  is_ascii: Bool,
) {
  text = words.map(word => word.text).join(" ")
  for room in 1..=40 {
    limits = Limits { room: Map.of_pairs([(detail, room)]), is_ascii }
    shown = limits.store_detail(detail, text)
    expect restored(limits, limits, detail, text, shown, shown.trim_end()) == text
  }
}

// Rule 2: a changed word that the old text follows.

// Each of these begins or ends like a Lookalike.
const replacements: List<Text> = ["Wu", "Wanda", "Joanna", "Henderson"]

test "changing a word before the card's last changes only that word, however alike the others are" (
  detail: Detail,
  words: [Lookalike; 4],
  is_plain: Bool,
) {
  text = words.map(word => word.text).join(" ")
  for room in 1..=40 {
    limits = short_book(detail, room, is_plain)
    shown = limits.store_detail(detail, text)
    for at in 0..shown.words().count() {
      for new_word in replacements {
        // A scenario drops a space at the end of what's typed.
        typed = limits.store_detail(detail, with_word(shown, at, new_word).trim_end())
        if typed.words().count() <= at + 1 { continue }
        expect retyped_in(limits, detail, text, typed)
          == with_word(text, at, limits.spell(new_word))
      }
    }
  }
}

test "a word can grow until only a space follows it, and every other word stays" (
  detail: Detail,
  words: [Lookalike; 4],
  is_plain: Bool,
  is_double_spaced: Bool,
) {
  space = if is_double_spaced { "  " } else { " " }
  text = words.map(word => word.text).join(space)
  for at in 0..words.size - 1 {
    start = words[..at].map(word => "{word.text}{space}").join("")
    rest = words[at + 1..].map(word => "{space}{word.text}").join("")
    for new_word in replacements + ["{words[at].text},"] {
      for spaces in 1..=space.size {
        limits = short_book(detail, "{start}{new_word}".char_count() + spaces, is_plain)
        if limits.store_detail(detail, text).words().count() <= at { continue }
        spelled = if new_word.ends_with(",") { new_word } else { limits.spell(new_word) }
        expect retyped_in(limits, detail, text, "{start}{new_word}{rest}")
          == "{start}{spelled}{rest}"
      }
    }
  }
}

test "a word that's removed from a name isn't taken for a changed one" {
  expect in_room(:name, 7, "A Wendy Williams", "Wendy Williams") == "Wendy Williams"
}

test "a word can be changed to the text's last, though only its space stays on the card" {
  expect in_room(:note, 9, "Jo Anderson", "Anderson Anderson") == "Anderson Anderson"
}

// In upper case, this accent becomes a letter of its own.
test "a word can be changed on a card that has more letters than its full text" {
  limits = Limits { ..name_book(17, is_plain: false), is_upper_case: true }
  full = "b\u{345} e\u{308}  b\u{345}, b\u{345}, b\u{345}"
  expect retyped_in(limits, :name, full, "BΙ E\u{308}  BΙ, BΙ BΙ, B")
    == "b\u{345} e\u{308}  b\u{345}, b\u{345} b\u{345}, "
}

// Rule 3: completion.

test "a first name of another length keeps the surname, wherever the book cuts that" {
  room = each(12..=40)
  first = each("Al", "Alexandra", "Alexandrine", "Dr Alexandria", "Bo Alexandria Li")
  is_plain = each(true, false)
  limits = name_book(room, is_plain)
  rest = " Núñez-Smythe of Kent"
  seen = limits.store_detail(:name, "Alexandria{rest}")["Alexandria".size..]

  // This leaves "Bo Alexandria L" or more, which has several new words and none of the surname.
  if first == "Bo Alexandria Li" and 15 <= room <= 17 { return }
  expect retyped_in(limits, :name, "Alexandria{rest}", "{first}{seen}").ends_with(rest)
}

test "changing or adding the card's last word gives a text no word that nobody typed" (
  detail: Detail,
  words: [Lookalike; 3],
  is_plain: Bool,
) {
  text = words.map(word => word.text).join(" ")
  for room in 1..=40 {
    limits = short_book(detail, room, is_plain)
    shown = limits.store_detail(detail, text)
    for at in 0..=shown.words().count() {
      for new_word in replacements {
        typed = limits.store_detail(detail, with_word("{shown} ", at, new_word).trim_end())
        if typed.words().count() != at + 1 { continue }
        expect retyped_in(limits, detail, text, typed).words().count() <= max(words.size, at + 1)
      }
    }
  }
}

// These repeat often, and end alike.
table Common | text: Str {
  to         | "to"
  into       | "into"
  the        | "the"
  bathe      | "bathe"
  bjorn      | "Bjørn"
}

test "removing words before the card's last removes just those, whatever repeats later" (
  detail: Detail,
  words: [Common; 7],
  is_removed: [Bool; 6],
  is_plain: Bool,
) {
  text = words.map(word => word.text).join(" ")
  for room in 1..=text.char_count() {
    limits = short_book(detail, room, is_plain)
    seen = limits.store_detail(detail, text).words().list()
    var typed = List<Text>(), meant = List<Text>()
    for at, word in words {
      if at < seen.size - 1 and is_removed[at] { continue }
      if at < seen.size { typed.push(seen[at]) }
      meant.push(word.text)
    }

    expect retyped_in(limits, detail, text, typed.join(" ")) == meant.join(" ")
  }
}

test "adding words to a text that's shown whole gives it no word that nobody typed" (
  detail: Detail,
  words: [Lookalike; 3],
  is_plain: Bool,
) {
  text = words.map(word => word.text).join(" ")
  for room in text.char_count()..=text.char_count() + 12 {
    limits = short_book(detail, room, is_plain)
    for joint in [" ", ", ", "-"] {
      for added in Sample.all.filter(word => word.is_lookalike) {
        typed = limits.store_detail(detail, "{text}{joint}{added.text} Jr")
        expect limits.spell(retyped_in(limits, detail, text, typed)).trim_end() == typed.trim_end()
      }
    }
  }
}

test "a name that still ends in the old text is completed, though its last word is new" {
  expect in_room(:name, 8, "Katherine Nguyen", "Catherin") == "Catherine Nguyen"
  expect in_room(:name, 12, "Chris Williams", "Chris Gillia") == "Chris Gilliams"

  // This ends in it by chance, and loses a word, since completion comes first.
  expect in_room(:name, 9, "Jo Anderson", "Jefferson") == "Jefferson"
}

test "a text that leaves room, and drops some of what was in sight, isn't completed" (
  detail: Detail,
) {
  for room in 9..=13 {
    limits = short_book(detail, room, is_plain: false)
    for kept in 1..room - "Robert ".size {
      typed = "Al {"Johnson"[..kept]}"
      expect retyped_in(limits, detail, "Robert Johnson", typed) == typed
    }
  }
}

test "a text is completed at the end of whichever hidden word a person types out" (detail: Detail) {
  words = ["Mary", "Katherine", "Anne", "Jo", "Thi", "Nguyen"]
  for room in 12..=18 {
    limits = short_book(detail, room, is_plain: false)
    for at in 2..words.size {
      expect retyped_in(limits, detail, words.join(" "), "Kate {words[at]}")
        == "Kate {words[at..].join(" ")}"
    }
  }
}

test "a word that's added to a name is kept" {
  expect in_room(:name, 9, "Ann Marie Mason", "Ann Jo Marie") == "Ann Jo Marie Mason"
  expect in_room(:name, 12, "Chris", "Chris Williams") == "Chris Willia"
}

// Rules 4 and 5: a changed last word, and any other edit.

// No two of these words begin alike, so a card never ends in a word of the name by chance.
const names: List<Text> = [
  "Madonna",
  "Chris Lee",
  "Katherine Nguyen",
  "Zoë Jo Richardson Díaz",
  "Chris van der Meulen",
  "J R Tolkien",
  "Ann Marie  O'Neil-Smythe",
  " José 李 García ",
]

test "changing one word of a name changes only that word, wherever the book cuts the name" {
  name = copy names[each(0..names.size)]
  is_plain = each(true, false)
  new_word = each("B", "Bea", "Björn", "Beatrice", "Bartholomew", "Bartholomew-Fitzgerald")
  for room in 1..=30 {
    limits = name_book(room, is_plain)
    shown = limits.store_detail(:name, name)
    for at, word in shown.split(' ').list() {
      if word == "" { continue }
      typed = limits.store_detail(:name, with_word(shown, at, new_word))
      expect retyped_in(limits, :name, name, typed)
        == with_word(name, at, typed.split(' ').list()[at])
    }
  }
}

test "a company or a note isn't changed by its last word" {
  detail = each(Detail.company, :note)
  limits = Limits { room: Map.of_pairs([(detail, 11)]) }
  expect restored(limits, limits, detail, "Chris Williams", "Chris Willi", "Christopher")
    == "Christopher"
}

test "the new word is as the book kept it, and the others are as they were" {
  expect retyped_in(handset(), :name, "Chris Maximiliano", "Maximiliano Maximi")
    == "MAXIMILIANO Maximiliano"
  expect retyped_in(handset(), :name, "\u{301}Zoë Jo Díaz", "?Zoe Johanna")
    == "\u{301}Zoë JOHANNA Díaz"
}

test "spaces that are typed before the new word are kept" {
  expect retyped_in(handset(), :name, "Zoë  Jo Díaz Ruiz", "Zoe Josephine")
    == "Zoë JOSEPHIN Díaz Ruiz"
  expect in_room(:name, 12, "Chris Williams", " Christopher") == " Christopher Williams"
}

test "an edit that isn't to one word replaces what was in sight" {
  expect in_room(:name, 12, "Chris Williams", "Kit") == "Kit"
  expect in_room(:name, 12, "Chris Williams", "Bob Robertson") == "Bob Robertso"
  expect in_room(:name, 12, "Ann Jo Richardson Díaz", "Ann Bea") == "Ann Bea Díaz"
  expect in_room(:name, 12, "Chris Williams", "            ") == "            "
  expect in_room(:name, 12, "Christopher Williams", "Christopher") == "Christopher Williams"
}
