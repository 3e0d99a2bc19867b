import ./samples { alex, alex_on_handset, handset }

test "a book with no limits keeps any card as it is" (card: Card) {
  expect Limits {}.store(card) == card
}

test "a handset truncates, reformats and omits" {
  expect handset().store(alex()) == alex_on_handset()
}

test "a text is cut between the characters that a person sees" {
  limits = Limits { room: Map.of_pairs([(:name, 3)]) }
  expect limits.store_detail(:name, "Zoe\u{308} Li") == "Zoe\u{308}"
  expect limits.store_detail(:name, "Al") == "Al"
  expect limits.store_detail(:note, "Zoë Li") == "Zoë Li"
}

test "an ASCII book drops accents, and marks what it can't spell" {
  expect Limits { is_ascii: true }.spell("Zoe\u{308} Núñez 李") == "Zoe Nunez ?"
}

test "a book may have no room for numbers at all" {
  expect Limits { max_phones: 0 }.store(alex()).phones.is_empty()
}

test "an ASCII book doesn't join two line breaks into one character" {
  spelled = Limits { is_ascii: true }.spell("\r\n\n")
  expect unicode.grapheme_count(spelled) == 2
}
