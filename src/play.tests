import ./scenario { parse }

// Returns all that a scenario prints, and then its mistake if it has one.
fn output(text: Str) -> Text {
  var printed = ""
  play(parse(text), 1, piece => printed.add(piece)) catch e {
    printed.add("line {e.line}: {e.message}")
  }

  printed
}

// Plays the lines with a server, and a handset that isn't enrolled.
fn with_new_handset(lines: [Str]) -> Text {
  output("book server\nbook handset unenrolled\n{lines.join("\n")}")
}

test "an unenrolled book can be edited, but nothing is sent or owed to it or by it" {
  expect with_new_handset([
    "add server bo name=Bo",
    "add handset s1 name=Tax",
    "settle",
    "set handset s1 name=Taxi",
  ]) == """
    == Tick 1: in sync ==
    Messages: 0 sent, 0 lost, 0 duplicated

    Book server (no limits)
      node up, 0 writes, 0 crashes
      bo  name  Bo

    Book handset (no limits)
      not enrolled, 0 writes, 0 crashes
      s1  name  Taxi

    Edits lifted: 1
      tick 1  server  bo  card  added

    Echoes suppressed: 0

    """
}

test "an unenrolled book's ids are never reused, and it has no node to crash or restart" {
  expect with_new_handset(["add handset s1", "add server s1"])
    == "line 4: that contact id has been used already"
  command = each("crash handset", "crash handset before-write", "restart handset")
  expect with_new_handset([command]) == "line 3: the book isn't enrolled"
}
