import ./scenario { parse }

// Returns all that a scenario prints, and then its mistake if it has one.
fn output(text: Str) -> Text {
  var printed = ""
  play(parse(text), 1, piece => printed.add(piece)) catch e {
    printed.add("line {e.line}: {e.message}")
  }

  printed
}

// Plays the lines with a server, and a handset that isn't enrolled.
fn with_new_handset(lines: [Str]) -> Text {
  output("book server\nbook handset unenrolled\n{lines.join("\n")}")
}

test "an unenrolled book can be edited, but nothing is sent or owed to it or by it" {
  expect with_new_handset([
    "add server bo name=Bo",
    "add handset s1 name=Tax",
    "settle",
    "set handset s1 name=Taxi",
  ]) == """
    == Tick 1: in sync ==
    Messages: 0 sent, 0 lost, 0 duplicated

    Book server (no limits)
      node up, 0 writes, 0 crashes
      bo  name  Bo

    Book handset (no limits)
      not enrolled, 0 writes, 0 crashes
      s1  name  Taxi

    Edits lifted: 1
      tick 1  server  bo  card  added

    Echoes suppressed: 0

    """
}

test "an unenrolled book's ids are never reused, and it has no node to crash or restart" {
  expect with_new_handset(["add handset s1", "add server s1"])
    == "line 4: that contact id has been used already"
  command = each("crash handset", "crash handset before-write", "restart handset")
  expect with_new_handset([command]) == "line 3: the book isn't enrolled"
}

test "a wiped book is empty and unenrolled, and the report keeps its counts and lists" {
  scenario = """
    book server
    book handset name=12 email=0 phones=2 upper plain-numbers
    add server bo name="Bo Li" phone=555-0200
    settle
    wipe handset
    set server bo company=Northwind
    add handset s1 name=Taxi phone=555-0300
    run 5
    """
  expect output(scenario) == """
    == Tick 9: in sync ==
    Messages: 2 sent, 0 lost, 0 duplicated

    Book server (no limits)
      node up, 0 writes, 0 crashes
      bo  name     Bo Li
          company  Northwind
          phone    555-0200

    Book handset (name cut at 12, no email, 2 phones, upper case, plain numbers)
      not enrolled, 1 write, 0 crashes
      s1  name   TAXI
          phone  5550300

    Edits lifted: 2
      tick 1  server  bo  card     added
      tick 5  server  bo  company  added "Northwind"

    Echoes suppressed: 1
      tick 4  handset  bo  name   wrote "Bo Li", read "BO LI"
                           phone  wrote "555-0200", read "5550200"

    """
}

test "any book can be wiped but the last enrolled one, and its ids stay used" {
  expect with_new_handset(["wipe server"]) == "line 3: the last enrolled book can't be wiped"
  expect output("book a\nbook b\nwipe a\nwipe b") == "line 4: the last enrolled book can't be wiped"
  expect with_new_handset(["add handset s1", "wipe handset", "show cards", "add handset s1"])
    .ends_with("  no contacts\n\nline 6: that contact id has been used already")
}

test "an enrollment is printed at once, with texts that are safe to print" {
  expect with_new_handset([
    "add server bo name=Bo phone=1",
    "settle",
    "add handset s1 note='a\u{1b}b' phone=1",
    "enroll handset server",
  ])
    .starts_with(
      "Enrolled handset from server\n  s1 matched bo\n    added note \"a\u{fffd}b\"\n\n== Tick 1: still"
    )
}

test "a book is only enrolled once, and from one that's enrolled" {
  expect with_new_handset(["enroll server handset"]) == "line 3: the book is enrolled already"
  expect with_new_handset(["enroll handset handset"])
    == "line 3: the book to enroll from isn't enrolled"
  expect with_new_handset(["enroll handset server", "enroll handset server"])
    == "Enrolled handset from server\n\nline 4: the book is enrolled already"
}

test "a pair can't name a card that's gone, or a contact that the other node never saw" {
  expect with_new_handset(["add handset s1", "delete handset s1", "enroll handset server s1="])
    == `line 5: the book has no card "s1"`
  expect with_new_handset([
    "add handset s1",
    "add server bo",
    each("# The node hasn't looked yet.", "delete server bo\nsettle"),
    "enroll handset server s1=bo",
  ]).ends_with(`: the other book's node has no contact "bo"`)
}

test "a damaged copy joins its contact, and a card that matches none is new" {
  scenario = """
    book server
    book handset name=12 email=0 phones=2 upper plain-numbers unenrolled
    add server alex name="Alexandria Montgomery-Smythe" company=Northwind email=alex@example.com phone=555-0101 phone=555-0102 phone=555-0103
    add server bo name="Bo Li" phone=555-0200
    add handset s1 name="ALEXANDRIA M" company="OLD CO" note="GATE 4" phone=5550102 phone=5550177
    add handset s2 name=TAXI phone=5550300
    settle
    enroll handset server
    settle
    show cards
    """
  expect output(scenario) == """
    Enrolled handset from server
      s1 matched alex
        dropped company "OLD CO"
        added note "GATE 4"
        added phone "5550177"
      s2 new

    Book server (no limits)
      alex  name     Alexandria Montgomery-Smythe
            company  Northwind
            email    alex@example.com
            note     GATE 4
            phone    555-0101
            phone    555-0102
            phone    555-0103
            phone    5550177
      bo    name     Bo Li
            phone    555-0200
      s2    name     TAXI
            phone    5550300

    Book handset (name cut at 12, no email, 2 phones, upper case, plain numbers)
      alex  name     ALEXANDRIA M
            company  NORTHWIND
            note     GATE 4
            phone    5550101
            phone    5550102
      bo    name     BO LI
            phone    5550200
      s2    name     TAXI
            phone    5550300

    """
}

test "several cards may match one contact, and a name alone matches none" {
  scenario = """
    book server
    book phone unenrolled
    add server anna name="Anna Wałęsa-Nowak" company="Société Générale" phone=555-0101
    add server jose name="José García" email=jose@example.com
    add server di name="Di Moss" phone=555-0400
    add phone s2 note="Desk 9" phone="555 0101" phone="555 0188"
    add phone s1 name="ANNA WA?ESA" company="SOCIETE G" note="Desk 12" phone=5550101
    add phone s3 name=Jose email=JOSE@EXAMPLE.COM phone=555-0300
    add phone s4 name="Di Moss"
    settle
    enroll phone server
    settle
    show cards
    """
  expect output(scenario) == """
    Enrolled phone from server
      s1 matched anna
        added note "Desk 12"
      s2 matched anna
        dropped note "Desk 9"
        added phone "555 0188"
      s3 matched jose
        added phone "555-0300"
      s4 new

    Book server (no limits)
      anna  name     Anna Wałęsa-Nowak
            company  Société Générale
            note     Desk 12
            phone    555-0101
            phone    555 0188
      di    name     Di Moss
            phone    555-0400
      jose  name     José García
            email    jose@example.com
            phone    555-0300
      s4    name     Di Moss

    Book phone (no limits)
      anna  name     Anna Wałęsa-Nowak
            company  Société Générale
            note     Desk 12
            phone    555-0101
            phone    555 0188
      di    name     Di Moss
            phone    555-0400
      jose  name     José García
            email    jose@example.com
            phone    555-0300
      s4    name     Di Moss

    """
}

test "old cards bring back nothing that people removed" {
  scenario = """
    book server
    book handset name=12 email=0 phones=2 upper plain-numbers unenrolled
    add server alex name="Alex Moore" note="On leave" phone=555-0101
    add server bo name="Bo Li" phone=555-0200
    add server cy name="Cy Young" phone=555-0300
    settle
    change-phone server alex 555-0101 555-0199
    set server alex note=
    delete server bo
    delete server cy
    add server cy2 name="Cy Young" phone=555-0300
    settle
    add handset s1 name="ALEX MOORE" note="ON LEAVE" phone=5550101
    add handset s2 name="BO LI" phone=5550200 phone=5550222
    add handset s3 name="CY YOUNG" phone=5550300
    enroll handset server
    settle
    show cards
    """
  expect output(scenario) == """
    Enrolled handset from server
      s1 matched alex
        dropped note "ON LEAVE"
        dropped phone "5550101"
      s2 deleted bo
      s3 matched cy2

    Book server (no limits)
      alex  name   Alex Moore
            phone  555-0199
      cy2   name   Cy Young
            phone  555-0300

    Book handset (name cut at 12, no email, 2 phones, upper case, plain numbers)
      alex  name   ALEX MOORE
            phone  5550199
      cy2   name   CY YOUNG
            phone  5550300

    """
}

test "an enrollment stops if any cards match several contacts, and names them all" {
  scenario = """
    book server
    book handset name=12 email=0 phones=2 upper plain-numbers unenrolled
    add server monty name="Alexandria Montgomery" phone=555-0000
    add server moore name="Alexandria Moore" phone=555-0000
    add handset s1 name="ALEXANDRIA M" phone=5550000 phone=5550177
    add handset s2 name="BO LI" phone=5550000
    add handset s3 name=MUM phone=5550188
    add handset s4 name=ALEX phone=5550000
    settle
    enroll handset server
    settle
    show cards
    """
  expect output(scenario)
    == "line 10: pair each card that matches several contacts, as CARD=ID or CARD=: "
      + "s1 matches monty, moore; s4 matches monty, moore"
}

test "a pair matches a card to a contact regardless, or to none" {
  scenario = """
    book server
    book handset name=12 email=0 phones=2 upper plain-numbers unenrolled
    add server monty name="Alexandria Montgomery" phone=555-0000
    add server moore name="Alexandria Moore" phone=555-0000
    add handset s1 name="ALEXANDRIA M" phone=5550000 phone=5550177
    add handset s2 name="BO LI" phone=5550000
    add handset s3 name=MUM phone=5550188
    add handset s4 name=ALEX phone=5550000
    settle
    enroll handset server s1=moore s3=monty s4=
    settle
    show cards
    """
  expect output(scenario) == """
    Enrolled handset from server
      s1 matched moore
        added phone "5550177"
      s2 new
      s3 matched monty
        dropped name "MUM"
        added phone "5550188"
      s4 new

    Book server (no limits)
      monty  name   Alexandria Montgomery
             phone  555-0000
             phone  5550188
      moore  name   Alexandria Moore
             phone  555-0000
             phone  5550177
      s2     name   BO LI
             phone  5550000
      s4     name   ALEX
             phone  5550000

    Book handset (name cut at 12, no email, 2 phones, upper case, plain numbers)
      monty  name   ALEXANDRIA M
             phone  5550000
             phone  5550188
      moore  name   ALEXANDRIA M
             phone  5550000
             phone  5550177
      s2     name   BO LI
             phone  5550000
      s4     name   ALEX
             phone  5550000

    """
}

test "what a card adds loses to earlier edits that the other node hadn't heard of" {
  scenario = """
    book server
    book laptop
    book handset name=12 email=0 phones=2 upper plain-numbers unenrolled
    add server alex name="Alex Moore" phone=555-0101
    add server bo name="Bo Li" phone=555-0200
    settle
    cut server laptop
    set server alex company=Northwind
    delete server bo
    run 10
    add handset s1 name="ALEX MOORE" company="OLD CO" note="GATE 4" phone=5550101
    add handset s2 name="BO LI" phone=5550200 phone=5550222
    enroll handset laptop
    mend server laptop
    settle
    show cards
    """
  expect output(scenario) == """
    Enrolled handset from laptop
      s1 matched alex
        added company "OLD CO"
        added note "GATE 4"
      s2 matched bo
        added phone "5550222"

    Book server (no limits)
      alex  name     Alex Moore
            company  Northwind
            note     GATE 4
            phone    555-0101

    Book laptop (no limits)
      alex  name     Alex Moore
            company  Northwind
            note     GATE 4
            phone    555-0101

    Book handset (name cut at 12, no email, 2 phones, upper case, plain numbers)
      alex  name     ALEX MOORE
            company  NORTHWIND
            note     GATE 4
            phone    5550101

    """
}

test "a handset that's emptied, wiped and enrolled again gets everything back" {
  scenario = """
    book server
    book handset name=12 email=0 phones=2 upper plain-numbers
    faults loss=30 duplicates=20 delay=4 crashes=10
    add server alex name="Alexandria Montgomery-Smythe" email=alex@example.com phone=555-0101 phone=555-0102 phone=555-0103
    settle
    crash handset
    delete handset alex
    wipe handset
    settle
    show cards
    enroll handset server
    settle
    change-phone handset alex 5550102 5550199
    settle
    show cards
    """
  expect output(scenario) == """
    Book server (no limits)
      alex  name   Alexandria Montgomery-Smythe
            email  alex@example.com
            phone  555-0101
            phone  555-0102
            phone  555-0103

    Book handset (name cut at 12, no email, 2 phones, upper case, plain numbers)
      no contacts

    Enrolled handset from server

    Book server (no limits)
      alex  name   Alexandria Montgomery-Smythe
            email  alex@example.com
            phone  555-0101
            phone  5550199
            phone  555-0103

    Book handset (name cut at 12, no email, 2 phones, upper case, plain numbers)
      alex  name   ALEXANDRIA M
            phone  5550101
            phone  5550199

    """
}

test "a refit brings nothing back, and the node then writes what the book has room for" {
  scenario = """
    book server
    book handset name=12 email=0 phones=2 upper plain-numbers
    add server alex 'name=Alexandria Montgomery-Smythe' email=alex@example.com phone=555-0101 phone=555-0102 phone=555-0103
    settle
    limits handset name=21 phones=3
    show cards
    settle
    show cards
    """
  expect output(scenario) == """
    Book server (no limits)
      alex  name   Alexandria Montgomery-Smythe
            email  alex@example.com
            phone  555-0101
            phone  555-0102
            phone  555-0103

    Book handset (name cut at 21, 3 phones)
      alex  name   ALEXANDRIA M
            phone  5550101
            phone  5550102

    Book server (no limits)
      alex  name   Alexandria Montgomery-Smythe
            email  alex@example.com
            phone  555-0101
            phone  555-0102
            phone  555-0103

    Book handset (name cut at 21, 3 phones)
      alex  name   Alexandria Montgomery
            email  alex@example.com
            phone  555-0101
            phone  555-0102
            phone  555-0103

    """
}

test "a book whose limits are all gone takes any edit" {
  scenario = """
    book server
    book handset name=12 email=0 phones=2 upper plain-numbers
    add server alex 'name=Alexandria Montgomery-Smythe' email=alex@example.com phone=555-0101 phone=555-0102 phone=555-0103
    settle
    limits handset
    settle
    set handset alex company="Ørsted A/S"
    add-phone handset alex 555-0104
    settle
    show cards
    """
  expect output(scenario) == """
    Book server (no limits)
      alex  name     Alexandria Montgomery-Smythe
            company  Ørsted A/S
            email    alex@example.com
            phone    555-0101
            phone    555-0102
            phone    555-0103
            phone    555-0104

    Book handset (no limits)
      alex  name     Alexandria Montgomery-Smythe
            company  Ørsted A/S
            email    alex@example.com
            phone    555-0101
            phone    555-0102
            phone    555-0103
            phone    555-0104

    """
}

test "a book with more room isn't rewritten until its node is up" {
  scenario = """
    book server
    book handset name=12 email=0 phones=2 upper plain-numbers
    add server alex 'name=Alexandria Montgomery-Smythe' email=alex@example.com phone=555-0101 phone=555-0102 phone=555-0103
    settle
    crash handset
    limits handset email=0 phones=2 upper plain-numbers
    settle
    show cards
    restart handset
    settle
    show cards
    """
  expect output(scenario) == """
    Book server (no limits)
      alex  name   Alexandria Montgomery-Smythe
            email  alex@example.com
            phone  555-0101
            phone  555-0102
            phone  555-0103

    Book handset (no email, 2 phones, upper case, plain numbers)
      alex  name   ALEXANDRIA M
            phone  5550101
            phone  5550102

    Book server (no limits)
      alex  name   Alexandria Montgomery-Smythe
            email  alex@example.com
            phone  555-0101
            phone  555-0102
            phone  555-0103

    Book handset (no email, 2 phones, upper case, plain numbers)
      alex  name   ALEXANDRIA MONTGOMERY-SMYTHE
            phone  5550101
            phone  5550102

    """
}

test "an unenrolled book refits its cards, which takes no time and no write" {
  scenario = """
    book server
    book spare unenrolled
    add spare s1 'name=Søren Andrés Holm' company=Nordisk 'note=Met in Århus' 'phone=+45 33 12 00 01' 'phone=+45 33 12 00 02'
    limits spare name=11 note=0 phones=1 upper ascii plain-numbers
    show cards
    limits spare
    show
    """
  expect output(scenario) == """
    Book server (no limits)
      no contacts

    Book spare (name cut at 11, no note, 1 phone, upper case, ASCII, plain numbers)
      s1  name     S?REN ANDRE
          company  NORDISK
          phone    +4533120001

    == Tick 0: in sync ==
    Messages: 0 sent, 0 lost, 0 duplicated

    Book server (no limits)
      node up, 0 writes, 0 crashes
      no contacts

    Book spare (no limits)
      not enrolled, 0 writes, 0 crashes
      s1  name     S?REN ANDRE
          company  NORDISK
          phone    +4533120001

    Edits lifted: 0

    Echoes suppressed: 0

    """
}

test "new limits cut what people type, and a wipe keeps them" {
  scenario = """
    book server
    book handset name=30
    limits handset name=8 phones=1 upper
    add handset bo name="Bo Lindqvist" phone=555-0200
    settle
    wipe handset
    show cards
    enroll handset server
    settle
    show cards
    """
  expect output(scenario) == """
    Book server (no limits)
      bo  name   BO LINDQ
          phone  555-0200

    Book handset (name cut at 8, 1 phone, upper case)
      no contacts

    Enrolled handset from server

    Book server (no limits)
      bo  name   BO LINDQ
          phone  555-0200

    Book handset (name cut at 8, 1 phone, upper case)
      bo  name   BO LINDQ
          phone  555-0200

    """
}

test "new limits refuse what people type, and have mistakes of their own" {
  start = "book server\nbook handset\n"
  expect output(
    "{start}add server bo name=Bo\nsettle\nlimits handset note=0\nset handset bo note=Driver"
  ) == "line 6: the book doesn't store that field"
  expect output("{start}limits handset name=20\nlimits handset name=20 unenrolled")
    == "line 4: there's no limit \"unenrolled\""
  expect output("{start}limits handset name=20\nlimits handset name=20 name=30")
    == "line 4: \"name\" is given twice"
}
