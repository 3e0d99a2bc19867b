import ./card { Detail }
import ./edit_samples {
  Foreign, Sample, ascii_book, edits_of, name_book, restored, retyped_after, short_book,
}

// The book had `room` and `ascii`, and now has no limits.
fn after_ascii(room: Size, full: Str, typed: Str) -> Text {
  retyped_after(Limits { ..name_book(room, false), is_ascii: true }, Limits {}, :name, full, typed)
}

test after_ascii {
  12, "Ольга Александрова", "Оля Алекса"    => "Оля Александрова"
  12, "Ольга Александрова", "Ольга Ал????"  => "Ольга Александрова"
  12, "Ольга Александрова", "????? О?????"  => "Ольга Олександрова"
  12, "Ольга Александрова", "Оля А??кс"     => "Оля Алекс"
  11, "Ольга Александрова", "????? Ольга"   => "Ольга Ольга"
  7, "Ольга Александрова", "????? а"        => "Ольга а"
  12, "Иван Петров", "Иван ???? ??????"     => "Иван Иван Петров"
  12, "山田 太郎", "Mr ?? 太郎 Jr"          => "Mr 山田 太郎 Jr"
  12, "山田 太郎", "?? 山田"                => "山田 山田"
  12, "太郎 山田 太郎", "?? ?? 太郎"        => "太郎 山田 太郎"
  4, "Why? Not", "Why了"                    => "Why了 Not"
  4, "山田\u{3000}太郎", "佐藤\u{3000}?"    => "佐藤\u{3000}太郎"
  4, "山田\u{3000}太郎", "佐々木\u{3000}太" => "佐々木\u{3000}太郎"
  4, "山田\u{3000}太郎", "部長\u{3000}????" => "部長\u{3000}山田\u{3000}太郎"
  5, "山田\u{3000}太郎", "??\u{3000}花子"   => "山田\u{3000}花子"
}

test "a word that's retyped in an upper-case book gets its case back" {
  earlier = name_book(12, is_plain: true)
  expect retyped_after(
    earlier,
    Limits { is_upper_case: true },
    :name,
    "Ольга Александрова",
    "Оля Алекса",
  ) == "ОЛЯ Александрова"
}

test "a second edit doesn't take a word that the first one typed for question marks" {
  full = "Олег Иван Петров"
  expect restored(ascii_book, Limits {}, :name, full, "Олег ???? ??????", "???? ??????")
    == "Иван Петров"
}

// Draws words that all differ.
fn foreign_sample(picks: [u8]) -> List<Text> {
  var unused = Sample.all.filter_map(word => Foreign.of(word)), words = List<Text>()
  for pick in picks { words.push(unused.remove(Int(pick) % unused.size).text) }
  words
}

test "once ascii is lifted, a card that's typed in real letters means what it would without ascii" (
  detail: Detail,
  picks: [u8; 4],
  has_more_room: Bool,
) {
  words = foreign_sample(picks)
  text = words[..3].join(" ")
  for room in 1..text.char_count() {
    plain = short_book(detail, room, is_plain: false)
    limits = if has_more_room { Limits {} } else { plain }
    for typed in edits_of(plain.store_detail(detail, text), words[3]) {
      expect retyped_after(Limits { ..plain, is_ascii: true }, limits, detail, text, typed)
        == retyped_after(plain, limits, detail, text, typed)
    }
  }
}

test "once ascii is lifted, a new word arrives as typed, and the others keep their spelling" (
  detail: Detail,
  picks: [u8; 4],
  is_retyped: [Bool; 3],
  is_added: Bool,
) {
  words = foreign_sample(picks)
  text = words[..3].join(" ")
  on_card =
    List.filled_by(3, at => if is_retyped[at] { words[at] } else { ascii_book.spell(words[at]) })
  for at in 0..if is_added { 4 } else { 3 } {
    next = if is_added { at } else { at + 1 }
    typed = (on_card[..at] + words[3..] + on_card[next..]).join(" ")
    expect retyped_after(ascii_book, Limits {}, detail, text, typed)
      == (words[..at] + words[3..] + words[next..3]).join(" ")
  }
}
