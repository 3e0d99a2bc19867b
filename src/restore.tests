import ./edit_samples { name_book, restored, retyped_after, retyped_in, short_book }
import ./samples { handset, with_word }

// The handset shows "ALEXANDRIA M".
fn on_handset(typed: Str) -> Text {
  retyped_in(handset(), :name, "Alexandria Montgomery-Smythe", typed)
}

test on_handset {
  "Alexa M"                     => "ALEXA Montgomery-Smythe"
  "Alexandra Montgomery-Smythe" => "ALEXANDRA Montgomery-Smythe"
  "Dr Alexandria M"             => "DR Alexandria Montgomery-Smythe"
  "Alexandria J"                => "Alexandria J"
  "Alexandrina M"               => "ALEXANDRINA Montgomery-Smythe"
  "William"                     => "WILLIAM"
  "Santos Maria"                => "SANTOS MARIA"
  ""                            => ""
}

// An email's two parts are made of these, so that one often looks like the other.
table Label  | text: Str {
  jo         | "jo"
  anna       | "anna"
  montgomery | "montgomery"
  bjorn      | "bjørn"
  yamada     | "山田"
}

table Joint | text: Str {
  dot       | "."
  dash      | "-"
  space     | " "
}

// Every start and every end of the old text, alone and joined to a new word.
fn rewordings(seen: Str, joint: Joint, word: Str) -> List<Text> {
  letters = card_letters(seen).map(letter => letter.text)
  var texts: List<Text> = []
  for at in 0..=letters.size {
    (start, end) = (letters[..at].join(""), letters[at..].join(""))
    texts += [start, end, "{start}{joint.text}{word}", "{word}{joint.text}{end}"]
  }

  texts
}

test "changing only the part of an email before its @ keeps the domain, wherever the book cuts" (
  labels: [Label; 4],
  joint: Joint,
  is_plain: Bool,
) {
  domain = "@{labels[2].text}.net"
  email = "{labels[0].text}{joint.text}{labels[1].text}{domain}"
  for room in 1..=email.char_count() + 4 {
    limits = short_book(:email, room, is_plain)
    shown = limits.store_detail(:email, email)
    seen = shown.cut('@').0
    for local in rewordings(seen, joint, labels[3].text) {
      typed = "{local}{shown[seen.size..]}"
      if typed == "" { continue }
      meant = retyped_in(limits, :email, email, typed)
      expect meant.ends_with(domain) and meant.count("@") == 1
    }
  }
}

test "a new word before an email's @ arrives as the book kept it, even if it looks like the domain" (
  label: Label,
  is_plain: Bool,
) {
  email = "chris@{label.text}.net"
  for room in 1..=30 {
    limits = short_book(:email, room, is_plain)
    shown = limits.store_detail(:email, email)
    for local in ["x", "x.{label.text}", "x.{label.text}.net"] {
      typed = limits.store_detail(:email, local + shown[shown.cut('@').0.size..])
      expect retyped_in(limits, :email, email, typed) == "{typed.cut('@').0}@{label.text}.net"
    }
  }
}

test "a book with no limits means exactly what was typed" (full: Text, typed: Text) {
  expect retyped_in(Limits {}, :name, full, typed) == typed
}

table Piece | text: Str {
  ann       | "Ann"
  zoe       | "Zoë"
  letter    | "a"
  space     | " "
  accent    | "\u{301}"
  subscript | "\u{345}"
  chinese   | "李"
}

fn joined(pieces: [Piece]) -> Text { pieces.map(piece => piece.text).join("") }

type Room = Size where 1 <= it <= 12

test "a book with room for both texts means exactly what was typed" (
  detail: Detail,
  full: List<Piece>,
  typed: List<Piece>,
) {
  (before, after) = (joined(full), joined(typed))
  limits = Limits { room: Map.of_pairs([(detail, max(before.size, after.size) + 1)]) }
  expect restored(limits, limits, detail, before, before, after) == after
}

test "the restored text still begins with what was typed" (
  room: Room,
  is_plain: Bool,
  full: List<Piece>,
  typed: List<Piece>,
) {
  limits = name_book(room, is_plain)
  meant = retyped_in(limits, :name, joined(full), joined(typed))
  expect limits.spell(meant).starts_with(limits.store_detail(:name, joined(typed)).trim_end())
}

// The handset has lost all its limits, and still shows "S?REN ANDRES" or "ALEXANDRIA M".
fn on_updated_handset(full: Str, typed: Str) -> Text {
  retyped_after(handset(), Limits {}, :name, full, typed)
}

test on_updated_handset {
  "Alexandria Montgomery-Smythe", "ALEXA M"          => "ALEXA Montgomery-Smythe"
  "Alexandria Montgomery-Smythe", "Zoë M"            => "Zoë Montgomery-Smythe"
  "Alexandria Montgomery-Smythe", "Alexandria M"     => "Alexandria Montgomery-Smythe"
  "Alexandria Montgomery-Smythe", "Dr ALEXANDRIA M"  => "Dr Alexandria Montgomery-Smythe"
  "Alexandria Montgomery-Smythe", "ALEXANDRIA M Jr"  => "Alexandria Montgomery-Smythe Jr"
  "Alexandria Montgomery-Smythe", "ALEXANDRIA Jones" => "Alexandria Jones"
  "Alexandria Montgomery-Smythe", "Bo Lindqvist"     => "Bo Lindqvist"
  "Alexandria Montgomery-Smythe", ""                 => ""
  "Søren Andrés Holm", "S?REN Bo"                    => "Søren Bo Holm"
  "Søren Andrés Holm", "S?RENs ANDRES"               => "SøRENs Andrés Holm"
  "Søren Andrés Holm", "Sören ANDRES"                => "Sören Andrés Holm"
  "Søren Andrés Holm", "S?REN Andres"                => "Søren Andres Holm"
  "山田 太郎", "?? 花子"                             => "山田 花子"
}

test "only the present limit makes a field full" {
  earlier = name_book(12, is_plain: false)
  full = "Chris Williams"
  expect retyped_after(earlier, name_book(13, false), :name, full, "Maximilianus Willia")
    == "Maximilianus Williams"
  expect retyped_after(earlier, name_book(30, false), :name, full, "Maximilianus") == "Maximilianus"
}

test "an email that earlier limits cut keeps its domain" {
  earlier = short_book(:email, each(1..20), is_plain: each(true, false))
  full = "alexandria@example.com"
  shown = earlier.store_detail(:email, full)
  typed = "bo{shown[shown.cut('@').0.size..]}"
  expect retyped_after(earlier, Limits {}, :email, full, typed) == "bo@example.com"
}

test "typing in a field that earlier limits left empty replaces it all" {
  expect retyped_after(handset(), short_book(:email, 3, false), :email, "al@example.com", "bob")
    == "bob"
}

test "changing a word of a name that earlier limits cut leaves its other words" {
  earlier = name_book(each(1..22), is_plain: each(true, false))
  full = "Søren Andrés Holm Li"
  shown = earlier.store_detail(:name, full)
  at = each(0..shown.words().count())
  expect retyped_after(earlier, Limits {}, :name, full, with_word(shown, at, "Zoë"))
    == with_word(full, at, "Zoë")
}
