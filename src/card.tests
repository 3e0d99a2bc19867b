import ./samples { alex, phones }

test "a number is known by its plain form" {
  expect Phone.parse("+1 (555) 010-0.1/2")?.plain == "+1555010012"
  expect Phone.parse("555 0101 x12")?.plain == "5550101x12"
  expect Phone.parse(each("", "-", "home")) is none
}

test "differences finds changed, added, respelled and removed fields" {
  after = Card { ..alex(), email: "", phones: phones(["555-0199", "555 0102", "555-0103"]) }
  expect differences(alex(), after)
    == [:detail(:email), :phone("5550199"), :phone("5550102"), :phone("5550101")]
}

test "a number that only moved is no difference" {
  after = Card { ..alex(), phones: alex().phones.reversed() }
  expect differences(alex(), after).is_empty()
}

fn displaced(before: Str, after: Str) -> Text {
  displaced_numbers(
    Card { phones: phones(before.words().list()) },
    Card { phones: phones(after.words().list()) },
  ).join(" ")
}

test displaced {
  "1 2 3", "1 3"     => ""
  "1 2 3", "2 3 1"   => "1"
  "1 2 3", "3 4 1 2" => "4 1 2"
  "", "2 1"          => "2 1"
}
