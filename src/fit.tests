import ./limits { Limits }

fn fits(on_card: Str, full: Str) -> Bool { Pattern(on_card).fits(Folded(full)) }

test fits {
  "ALEXANDRIA M", "Alexandria Montgomery" => true
  "Alex Moore", "Alex Moore"              => true
  "Alex Moore", "Alex"                    => false
  "Moore", "Alex Moore"                   => false
  "", "Alex"                              => true
  "", ""                                  => true
  "A", ""                                 => false
  "SOCIETE G", "Société Générale"         => true
  "José", "Jose\u{301} García"            => true
  "José", "JOSE"                          => true
  "ΝΙΚΟΣ", "Νίκος"                        => true
  "YILMAZ", "Yılmaz"                      => true
  "ANNA WA?ESA", "Anna Wałęsa-Nowak"      => true
  "ANNA WALESA", "Anna Wałęsa-Nowak"      => false
  "?? ?", "山田 太郎"                     => true
  "???", "山田"                           => false
  "? Ann", "👩‍👩‍👧 Ann"                       => true
  "Whyy", "Why?"                          => false
  "山中", "山田"                          => false
  "기", "김"                              => false
  "कि", "का"                              => false
}

fn book(room: u8, is_upper_case: Bool, is_ascii: Bool) -> Limits {
  Limits { room: Map.of_pairs([(:name, room)]), is_upper_case, is_ascii }
}

test "whatever a book makes of a name fits it" {
  name =
    each("Anna Wałęsa-Nowak", "Işıl İnan", "Weiß", "Zoe\u{308} 1️⃣", "山田 김 हिन्दी", "Νίκος ǆ ?")
  limits = book(u8(each(0..20)), each(true, false), each(true, false))
  expect fits(limits.store_detail(:name, name), name)
}

test "a text fits itself, and so does each start of it" (text: Text, room: u8) {
  expect fits(text, text)
  expect fits(book(room, false, false).store_detail(:name, text), text)
}
