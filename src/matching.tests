import ./samples { contact_of, phones }

fn without_number(take contact: Contact, plain: Number) -> Contact {
  contact.begin_edit(2, 0, is_deleted: false)
  contact.set(:phone(plain), "")
  contact
}

fn deleted(take contact: Contact) -> Contact {
  contact.begin_edit(2, 0, is_deleted: true)
  contact
}

fn card(name: Str, numbers: [Str], email: Str = "") -> Card {
  Card { name, email, phones: phones(numbers) }
}

fn staff() -> Map<ContactId, Contact> {
  Map.of_pairs([
    ("moore", contact_of(card("Alex Moore", ["1-00", "1-01"], "Zoë@example.com"))),
    ("monty", without_number(contact_of(card("Alex Montgomery", ["1-00", "1-02"])), "102")),
    ("old_bo", deleted(contact_of(card("Bo Li", ["2-00", "2-01"])))),
    ("bo", contact_of(card("Bo Li", ["2-00"]))),
    ("older_bo", deleted(contact_of(card("Bo Lind", ["2-01"], "bo@example.com")))),
  ])
}

fn matched(name: Str, numbers: Str, email: Str) -> Text {
  Directory(staff()).matches(card(name, numbers.words().list(), email)).join(" ")
}

test matched {
  "ALEX MOO", "100", ""                  => "moore"
  "ALEX MO", "100", ""                   => "monty moore"
  "", "100", ""                          => "monty moore"
  "ALEX", "999 (101)", "zoë@example.com" => "moore"
  "ALEX", "102", ""                      => "monty"
  "ALEX", "", "ZOË@EXAMPLE.COM"          => "moore"
  "ALEX", "", "zoe@example.com"          => ""
  "ALEX", "", "zo?@example.com"          => ""
  "ALEX", "", "zoë@example"              => ""
  "Alex Montgomery", "", ""              => ""
  "MUM", "101", "zoë@example.com"        => ""
  "BO LI", "200 201", ""                 => "bo"
  "BO LI", "201", ""                     => "old_bo older_bo"
  "BO", "", "bo@example.com"             => "older_bo"
}

fn handset_cards() -> Map<ContactId, Card> {
  Map.of_pairs([
    ("s3", card("BO", ["201"])),
    ("s2", card("ALEX", ["101"])),
    ("s10", card("ALEX", ["100"])),
    ("s4", card("TAXI", ["300"])),
  ])
}

fn pairs(take list: List<(ContactId, ContactId?)>) -> Pairs { Map.of_pairs(list) }

fn mistake(given: Pairs) -> Text {
  _ = match_cards(handset_cards(), staff(), given) catch e { return e.message() }
  "none"
}

test "the pairs that are given stand, and the other cards are matched, in order of id" {
  expect match_cards(handset_cards(), staff(), pairs([("s3", "moore"), ("s10", none)])).into_list()
    == [("s10", none), ("s2", "moore"), ("s3", "moore"), ("s4", none)]
}

test "every card that matches several contacts is named, with its contacts" {
  expect mistake(Map()).ends_with(": s10 matches monty, moore; s3 matches old_bo, older_bo")
}

test "a pair has to name a card and a contact" {
  expect mistake(pairs([("moore", none)])) == `the book has no card "moore"`
  expect mistake(pairs([("s3", "s2")])) == `the other book's node has no contact "s2"`
}
