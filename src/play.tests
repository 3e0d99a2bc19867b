import ./scenario { parse }

// Returns all that a scenario prints, and then its mistake if it has one.
fn output(text: Str) -> Text {
  var printed = ""
  play(parse(text), 1, piece => printed.add(piece)) catch e {
    printed.add("line {e.line}: {e.message}")
  }

  printed
}

// Plays the lines with a server, and a handset that isn't enrolled.
fn with_new_handset(lines: [Str]) -> Text {
  output("book server\nbook handset unenrolled\n{lines.join("\n")}")
}

test "an unenrolled book can be edited, but nothing is sent or owed to it or by it" {
  expect with_new_handset([
    "add server bo name=Bo",
    "add handset s1 name=Tax",
    "settle",
    "set handset s1 name=Taxi",
  ]) == """
    == Tick 1: in sync ==
    Messages: 0 sent, 0 lost, 0 duplicated

    Book server (no limits)
      node up, 0 writes, 0 crashes
      bo  name  Bo

    Book handset (no limits)
      not enrolled, 0 writes, 0 crashes
      s1  name  Taxi

    Edits lifted: 1
      tick 1  server  bo  card  added

    Echoes suppressed: 0

    """
}

test "an unenrolled book's ids are never reused, and it has no node to crash or restart" {
  expect with_new_handset(["add handset s1", "add server s1"])
    == "line 4: that contact id has been used already"
  command = each("crash handset", "crash handset before-write", "restart handset")
  expect with_new_handset([command]) == "line 3: the book isn't enrolled"
}

test "a wiped book is empty and unenrolled, and the report keeps its counts and lists" {
  scenario = """
    book server
    book handset name=12 email=0 phones=2 upper plain-numbers
    add server bo name="Bo Li" phone=555-0200
    settle
    wipe handset
    set server bo company=Northwind
    add handset s1 name=Taxi phone=555-0300
    run 5
    """
  expect output(scenario) == """
    == Tick 9: in sync ==
    Messages: 2 sent, 0 lost, 0 duplicated

    Book server (no limits)
      node up, 0 writes, 0 crashes
      bo  name     Bo Li
          company  Northwind
          phone    555-0200

    Book handset (name cut at 12, no email, 2 phones, upper case, plain numbers)
      not enrolled, 1 write, 0 crashes
      s1  name   TAXI
          phone  5550300

    Edits lifted: 2
      tick 1  server  bo  card     added
      tick 5  server  bo  company  added "Northwind"

    Echoes suppressed: 1
      tick 4  handset  bo  name   wrote "Bo Li", read "BO LI"
                           phone  wrote "555-0200", read "5550200"

    """
}

test "any book can be wiped but the last enrolled one, and its ids stay used" {
  expect with_new_handset(["wipe server"]) == "line 3: the last enrolled book can't be wiped"
  expect output("book a\nbook b\nwipe a\nwipe b") == "line 4: the last enrolled book can't be wiped"
  expect with_new_handset(["add handset s1", "wipe handset", "show cards", "add handset s1"])
    .ends_with("  no contacts\n\nline 6: that contact id has been used already")
}

test "an enrollment is printed at once, with texts that are safe to print" {
  expect with_new_handset([
    "add server bo name=Bo phone=1",
    "settle",
    "add handset s1 note='a\u{1b}b' phone=1",
    "enroll handset server",
  ])
    .starts_with(
      "Enrolled handset from server\n  s1 matched bo\n    added note \"a\u{fffd}b\"\n\n== Tick 1: still"
    )
}

test "a book is only enrolled once, and from one that's enrolled" {
  expect with_new_handset(["enroll server handset"]) == "line 3: the book is enrolled already"
  expect with_new_handset(["enroll handset handset"])
    == "line 3: the book to enroll from isn't enrolled"
  expect with_new_handset(["enroll handset server", "enroll handset server"])
    == "Enrolled handset from server\n\nline 4: the book is enrolled already"
}

test "a pair can't name a card that's gone, or a contact that the other node never saw" {
  expect with_new_handset(["add handset s1", "delete handset s1", "enroll handset server s1="])
    == `line 5: the book has no card "s1"`
  expect with_new_handset([
    "add handset s1",
    "add server bo",
    each("# The node hasn't looked yet.", "delete server bo\nsettle"),
    "enroll handset server s1=bo",
  ]).ends_with(`: the other book's node has no contact "bo"`)
}
