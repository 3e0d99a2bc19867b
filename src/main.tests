// These tests run the real main on a simulated machine.
import server/scenarios { CommandResult, run_command, start_command, write_file }

const handset: [u8] = embed "../examples/handset.txt"
const bad_day: [u8] = embed "../examples/bad-day.txt"

fn with_tool(scene: fn()) {
  scenarios.run(
    main,
    autostart: false,
    files: [("in", "book a\nadd a x name=Ann\nsettle\n")],
    scene,
  )
}

// Returns the lines of the last report that list the books' cards.
fn final_cards(output: Str) -> List<Text> {
  books = output.split_text("== Tick").list().last() else panic("a split has a part")
  lines = books.cut_text("Edits lifted").0.lines().filter(line => line.starts_with("  "))
  lines.filter(line => not line.contains("node ")).map(line => line.words().list().join(" "))
}

test "a number that's edited on a handset leaves the rest of the contact whole" with scenarios {
  with_tool(() => {
    result = run_command("", input: handset)
    expect result.exit_code == 0 and result.stderr == ""
    expect final_cards(result.stdout) == [
      "alex name Alexandria Montgomery-Smythe",
      "email alex@example.com",
      "phone 555-0101",
      "phone 5550199",
      "phone 555-0103",
      "alex name ALEXANDRIA M",
      "phone 5550101",
      "phone 5550199",
    ]
    expect result.stdout.contains(`wrote "Alexandria Montgomery-Smythe", read "ALEXANDRIA M"`)
  })
}

test "a scenario is read from a file, without its comments" with scenarios {
  scenario = """
    # The car keeps one number.
    book server
    book car name=8 email=0 phones=1 upper ascii plain-numbers

    add server zoe name="Zoë Núñez-Whitfield" email=zoe@example.com phone=555-0101 phone=555-0102
    settle
    change-phone car zoe 5550101 5550199  # a new mobile
    settle
    """
  stdout = """
    == Tick 8: in sync ==
    Messages: 4 sent, 0 lost, 0 duplicated

    Book server (no limits)
      node up, 1 write, 0 crashes
      zoe  name   Zoë Núñez-Whitfield
           email  zoe@example.com
           phone  5550199
           phone  555-0102

    Book car (name cut at 8, no email, 1 phone, upper case, ASCII, plain numbers)
      node up, 1 write, 0 crashes
      zoe  name   ZOE NUNE
           phone  5550199

    Edits lifted: 2
      tick 1  server  zoe  card   added
      tick 5  car     zoe  phone  added "5550199"
                           phone  removed "555-0101"

    Echoes suppressed: 2
      tick 4  car     zoe  name   wrote "Zoë Núñez-Whitfield", read "ZOE NUNE"
                           email  wrote "zoe@example.com", read nothing
                           phone  wrote "555-0101", read "5550101"
                           phone  wrote "555-0102", read nothing
      tick 8  server  zoe  card   written with no distortion

    """
  with_tool(() => {
    write_file("fleet/car.txt", scenario)
    expect run_command("fleet/car.txt") == CommandResult { exit_code: 0, stdout }
  })
}

test "each show reports what a node that's down is still owed" with scenarios {
  scenario = """
    book server
    book car email=0
    add server bo email=bo@example.com
    crash car
    settle
    show
    restart car
    settle
    """
  stdout = """
    == Tick 1: waiting for a node or a link ==
    Messages: 1 sent, 1 lost, 0 duplicated

    Book server (no limits)
      node up, 0 writes, 0 crashes, owes car 1 contact
      bo  email  bo@example.com

    Book car (no email)
      node down, 0 writes, 1 crash
      no contacts

    Edits lifted: 1
      tick 1  server  bo  card  added

    Echoes suppressed: 0

    == Tick 6: in sync ==
    Messages: 3 sent, 1 lost, 0 duplicated

    Book server (no limits)
      node up, 0 writes, 0 crashes
      bo  email  bo@example.com

    Book car (no email)
      node up, 1 write, 1 crash
      bo  (blank)

    Edits lifted: 1
      tick 1  server  bo  card  added

    Echoes suppressed: 1
      tick 6  car  bo  email  wrote "bo@example.com", read nothing

    """
  with_tool(() => {
    expect run_command("", input: scenario) == CommandResult { exit_code: 0, stdout }
  })
}

test "the edit that's noticed later wins across a cut link, and on a tie the later book's"
    with scenarios {
  scenario = """
    book server
    book laptop
    add server a name=Ann
    add server b name=Bo
    add server c name=Cy phone=555-0300
    add server d name=Di
    settle
    cut server laptop
    set laptop a name=Annie
    set server b name=Bob
    set laptop b name=Bobby
    delete laptop c
    set laptop d note=Driver
    run 1
    set server a name=Anna
    set server c note=Back
    delete server d
    run 1
    mend server laptop
    settle
    show cards
    """
  stdout = """
    Book server (no limits)
      a  name   Anna
      b  name   Bobby
      c  name   Cy
         note   Back
         phone  555-0300

    Book laptop (no limits)
      a  name   Anna
      b  name   Bobby
      c  name   Cy
         note   Back
         phone  555-0300

    """
  with_tool(() => {
    expect run_command("", input: scenario) == CommandResult { exit_code: 0, stdout }
  })
}

test "an edit on top of a write that was never read back is lifted" with scenarios {
  scenario = """
    book server
    book handset name=12
    add server a name="Alexandria Montgomery"
    crash handset after-write
    settle
    set handset a name="Alexa M"
    restart handset
    settle
    """
  stdout = """
    == Tick 7: in sync ==
    Messages: 4 sent, 0 lost, 0 duplicated

    Book server (no limits)
      node up, 1 write, 0 crashes
      a  name  Alexa Montgomery

    Book handset (name cut at 12)
      node up, 2 writes, 1 crash
      a  name  Alexa Montgo

    Edits lifted: 2
      tick 1  server   a  card  added
      tick 4  handset  a  name  changed "Alexandria Montgomery" to "Alexa Montgomery"

    Echoes suppressed: 3
      tick 4  handset  a  card  distorted, and edited before it was read
      tick 6  handset  a  name  wrote "Alexa Montgomery", read "Alexa Montgo"
      tick 7  server   a  card  written with no distortion

    """
  with_tool(() => {
    expect run_command("", input: scenario) == CommandResult { exit_code: 0, stdout }
  })
}

test "a number can be moved, changed to a hidden one and deleted with its card" with scenarios {
  scenario = """
    book server
    book handset phones=2
    add server a phone=101 phone=102 phone=103
    settle
    remove-phone handset a 101
    add-phone handset a 101
    settle
    show cards
    change-phone handset a 101 103
    settle
    delete handset a
    settle
    """
  stdout = """
    Book server (no limits)
      a  phone  102
         phone  101
         phone  103

    Book handset (2 phones)
      a  phone  102
         phone  101

    == Tick 16: in sync ==
    Messages: 8 sent, 0 lost, 0 duplicated

    Book server (no limits)
      node up, 3 writes, 0 crashes
      no contacts

    Book handset (2 phones)
      node up, 1 write, 0 crashes
      no contacts

    Edits lifted: 4
      tick 1   server   a  card   added
      tick 5   handset  a  phone  moved "101"
      tick 9   handset  a  phone  agreed on "103"
                           phone  removed "101"
      tick 13  handset  a  card   deleted

    Echoes suppressed: 4
      tick 4   handset  a  phone  wrote "103", read nothing
      tick 8   server   a  card   written with no distortion
      tick 12  server   a  card   written with no distortion
      tick 16  server   a  card   deleted by the node

    """
  with_tool(() => {
    expect run_command("", input: scenario) == CommandResult { exit_code: 0, stdout }
  })
}

test "edits in two books arrive around a cut link, under every fault" with scenarios {
  scenario = """
    book server
    book handset name=12 email=0 phones=2 upper plain-numbers
    book laptop
    faults loss=40 duplicates=30 delay=6 crashes=20
    cut server laptop
    add server alex name="Alexandria Montgomery-Smythe" email=alex@example.com phone=555-0101 phone=555-0102 phone=555-0103
    settle
    remove-phone handset alex 5550101
    set laptop alex company=Northwind
    settle
    show cards
    """
  stdout = """
    Book server (no limits)
      alex  name     Alexandria Montgomery-Smythe
            company  Northwind
            email    alex@example.com
            phone    555-0102
            phone    555-0103

    Book handset (name cut at 12, no email, 2 phones, upper case, plain numbers)
      alex  name     ALEXANDRIA M
            company  NORTHWIND
            phone    5550102
            phone    5550103

    Book laptop (no limits)
      alex  name     Alexandria Montgomery-Smythe
            company  Northwind
            email    alex@example.com
            phone    555-0102
            phone    555-0103

    """
  with_tool(() => {
    expect run_command("--seed 7", input: scenario) == CommandResult { exit_code: 0, stdout }
  })
}

test "what was shown before a mistake is still printed" with scenarios {
  scenario = """
    book server
    book handset phones=1
    add handset a phone=555-0101
    show
    add-phone handset a 555-0102
    """
  stdout = """
    == Tick 0: still syncing ==
    Messages: 0 sent, 0 lost, 0 duplicated

    Book server (no limits)
      node up, 0 writes, 0 crashes
      no contacts

    Book handset (1 phone)
      node up, 0 writes, 0 crashes
      a  phone  555-0101

    Edits lifted: 0

    Echoes suppressed: 0


    """
  with_tool(() => {
    stderr = "contacts: line 5: the book has no room for that many numbers\n"
    expect run_command("", input: scenario) == CommandResult { exit_code: 1, stdout, stderr }
  })
}

test "a bad day ends the same way with any seed" with scenarios {
  seed = each(1..=8)
  with_tool(() => {
    output = run_command("--seed {seed}", input: bad_day).stdout
    expect output.count("waiting for a node or a link ==") == 1 and output.count("in sync ==") == 1
    expect final_cards(output) == [
      "sam name Sam O'Neil",
      "note Ring after six, never on Sundays",
      "phone 555-0200",
      "zoe name Zoë Núñez-Whitfield",
      "company Café Crème",
      "phone +15550109999",
      "phone +1 (555) 010-0003",
      "sam name Sam O'Neil",
      "note Ring after six,",
      "phone 5550200",
      "zoe name Zoe Nunez-Wh",
      "company Cafe Creme",
      "phone +15550109999",
      "phone +15550100003",
      "sam name SAM O'NE",
      "phone 555-0200",
      "zoe name ZOE NUNE",
      "phone +15550109999",
    ]
  })
}

test "a seed repeats its run" with scenarios {
  with_tool(() => {
    first = run_command("--seed 5", input: bad_day)
    expect run_command("--seed 5", input: bad_day) == first
    expect run_command("--seed 6", input: bad_day) != first
  })
}

test "there's one report at the end, with or without a last show" with scenarios {
  with_tool(() => {
    expect run_command("in").stdout.count("== Tick") == 1
    expect run_command("", input: "book a\nadd a x name=Ann\nsettle\nshow") == run_command("in")
    expect run_command("", input: "book a\nrun 7").stdout.starts_with("== Tick 7: in sync ==")
  })
}

test "show cards prints just the books, and can end a scenario" with scenarios {
  with_tool(() => {
    start = "book a\nbook b upper\nadd a x name=Ann\nshow cards\nsettle\n"
    before = "Book a (no limits)\n  x  name  Ann\n\nBook b (upper case)\n  no contacts\n"
    after = "Book a (no limits)\n  x  name  Ann\n\nBook b (upper case)\n  x  name  ANN\n"
    expect run_command("", input: "{start}show cards").stdout == "{before}\n{after}"
    expect run_command("", input: start).stdout.starts_with("{before}\n== Tick 4: in sync ==")
  })
}

test "each mistake has its message and exit code" with scenarios {
  with_tool(() => {
    expect run_command("", input: "book a\nshow\nfly")
      == CommandResult { exit_code: 1, stderr: "contacts: line 3: there's no command \"fly\"\n" }
    expect run_command("", input: "book a\ndelete a x")
      == CommandResult { exit_code: 1, stderr: "contacts: line 2: the book has no such contact\n" }
    expect run_command("x")
      == CommandResult { exit_code: 2, stderr: "contacts: \"x\": no such file or folder\n" }
    expect run_command("", input: [0xff])
      == CommandResult { exit_code: 2, stderr: "contacts: the scenario isn't UTF-8\n" }
    expect run_command("--help").stdout.contains("usage")
  })
}

test "a reader that goes away ends the tool with 141" with scenarios {
  with_tool(() => {
    process = start_command("in")
    process.close_output()
    expect process.wait_for_exit(1m) == 141
  })
}
