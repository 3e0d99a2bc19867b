// These tests run the real main on a simulated machine.
import server/scenarios { CommandResult, run_command, start_command, write_file }

const handset: [u8] = embed "../examples/handset.txt"
const bad_day: [u8] = embed "../examples/bad-day.txt"

fn with_tool(scene: fn()) {
  scenarios.run(
    main,
    autostart: false,
    files: [("in", "book a\nadd a x name=Ann\nsettle\n")],
    scene,
  )
}

// Returns the lines of the last report that list the books' cards.
fn final_cards(output: Str) -> List<Text> {
  books = output.split_text("== Tick").list().last() else panic("a split has a part")
  lines = books.cut_text("Edits lifted").0.lines().filter(line => line.starts_with("  "))
  lines.filter(line => not line.contains("node ")).map(line => line.words().list().join(" "))
}

test "a number that's edited on a handset leaves the rest of the contact whole" with scenarios {
  with_tool(() => {
    result = run_command("", input: handset)
    expect result.exit_code == 0 and result.stderr == ""
    expect final_cards(result.stdout) == [
      "alex name Alexandria Montgomery-Smythe",
      "email alex@example.com",
      "phone 555-0101",
      "phone 5550199",
      "phone 555-0103",
      "alex name ALEXANDRIA M",
      "phone 5550101",
      "phone 5550199",
    ]
    expect result.stdout.contains(`wrote "Alexandria Montgomery-Smythe", read "ALEXANDRIA M"`)
  })
}

// Plays the scenario, and returns the books' cards and how often each book was written to.
fn cards_and_writes(lines: [Str]) -> (List<Text>, List<Int>) {
  result = run_command("", input: lines.join("\n"))
  expect result.exit_code == 0 and result.stdout.starts_with("== Tick 8: in sync ==")
  headings = result.stdout.lines().filter(line => line.starts_with("  node up, "))
  (final_cards(result.stdout), headings.filter_map(line => line.words().get(2)?.to_int()))
}

// The server adds a name, and someone types over it on a handset with that much room.
fn after_typing(room: Size, name: Str, typed: Str) -> (List<Text>, List<Int>) {
  cards_and_writes([
    "book server",
    "book handset name={room}",
    "add server c name=\"{name}\"",
    "settle",
    "set handset c name=\"{typed}\"",
    "settle",
  ])
}

test "correcting a first name on a handset keeps the surname" with scenarios {
  with_tool(() => {
    expect after_typing(12, "Chris Williams", "Christopher Willia")
      == (["c name Christopher Williams", "c name Christopher"], [1, 1])
    expect after_typing(8, "Katherine Nguyen", "Kate")
      == (["c name Kate Nguyen", "c name Kate Ngu"], [1, 2])
    expect after_typing(12, "Chris Lee", "Christopher Lee")
      == (["c name Christopher Lee", "c name Christopher"], [1, 1])
    expect after_typing(10, "Chris van der Meulen", "Christopher van ")
      == (["c name Christophe van der Meulen", "c name Christophe"], [1, 1])
    expect after_typing(12, "Alexandria Montgomery-Smythe", "Alexandrina Jones")
      == (["c name Alexandrina Montgomery-Smythe", "c name Alexandrina"], [1, 1])
  })
}

test "correcting a first name keeps a middle name that looks like the surname" with scenarios {
  with_tool(() => {
    expect after_typing(13, "Chris Wendy Williams", "Christopher Wendy W")
      == (["c name Christopher Wendy Williams", "c name Christopher W"], [1, 1])
  })
}

test "correcting a first name keeps a hidden surname that ends like the middle one" with scenarios {
  with_tool(() => {
    expect after_typing(13, "Ann Anderson Jefferson", "Amy Anderson ")
      == (["c name Amy Anderson Jefferson", "c name Amy Anderson"], [1, 2])
  })
}

test "a new surname that begins like the first name doesn't repeat the name" with scenarios {
  with_tool(() => {
    expect after_typing(9, "Michael Jones", "Michael Miller")
      == (["c name Michael M", "c name Michael M"], [1, 1])
    expect after_typing(12, "Mary Smith", "Mary Smith Miller")
      == (["c name Mary Smith M", "c name Mary Smith M"], [1, 1])
  })
}

test "a new name that fits isn't completed, though it ends as the old surname began"
    with scenarios {
  with_tool(() => {
    expect after_typing(12, "Robert Johnson", "Elton John")
      == (["c name Elton John", "c name Elton John"], [1, 1])
  })
}

test "typing out a hidden middle name keeps the surname" with scenarios {
  with_tool(() => {
    expect after_typing(17, "Mary Katherine Anne Nguyen", "Kate Anne")
      == (["c name Kate Anne Nguyen", "c name Kate Anne Nguyen"], [1, 2])
  })
}

test "a middle name that's changed while the node is down leaves the other words" with scenarios {
  with_tool(() => {
    (cards, writes) = cards_and_writes([
      "book server",
      "book handset name=12 upper ascii",
      "book car name=8",
      `add server c name="Zoë Jo Richardson Díaz"`,
      "settle",
      "crash handset",
      `set handset c name="ZOE JOANNAH RICHA"`,
      "restart handset",
      "settle",
    ])
    expect cards == ["c name Zoë JOANNAH Richardson Díaz", "c name ZOE JOANNAH", "c name Zoë JOAN"]
    expect writes == [1, 1, 2]
  })
}

test "a surname that was replaced doesn't come back after a crash" with scenarios {
  with_tool(() => {
    scenario = [
      "book server",
      "book handset name=12",
      `add server a name="Maria Garcia Lopez"`,
      "settle",
      `set handset a name="Bob Jones"`,
      "settle",
      "crash handset before-write",
      `set server a name="Robert Jones"`,
      "settle",
      `set handset a name="Bob Jonas"`,
      "restart handset",
      "settle",
    ]
    output = run_command("", input: scenario.join("\n")).stdout
    expect output.starts_with("== Tick 15: in sync ==")
    expect final_cards(output) == ["a name Bob Jonas", "a name Bob Jonas"]
  })
}

test "changing one of two words that an ASCII book shows alike keeps the other" with scenarios {
  with_tool(() => {
    (cards, _) = cards_and_writes([
      "book server",
      "book handset ascii",
      `add server c name="山田 太郎"`,
      "settle",
      `set handset c name="Yamada ??"`,
      "settle",
    ])
    expect cards == ["c name Yamada 太郎", "c name Yamada ??"]
  })
}

test "touching a word in an ASCII book doesn't spread its question marks" with scenarios {
  with_tool(() => {
    (cards, writes) = cards_and_writes([
      "book server",
      "book handset ascii",
      `add server a name="Anna Wałęsa" note="下午打电话"`,
      `add server b name="Sørn Muñoz" note="Ask Bjørn"`,
      `add server c name="José Lund" company="Bjørn Foods"`,
      "settle",
      `set handset a name="Anna Wa?esa-Nowak"`,
      `set handset a note="?????!"`,
      `set handset b name="S?ren Munoz"`,
      `set handset b note="Ask Bj?rn?"`,
      `set handset c name="Joseph Lund"`,
      `set handset c company="Torbj?rn Foods"`,
      "settle",
    ])
    expect cards == [
      "a name Anna Wałęsa-Nowak",
      "note 下午打电话!",
      "b name Søren Muñoz",
      "note Ask Bjørn?",
      "c name Joseph Lund",
      "company Torbjørn Foods",
      "a name Anna Wa?esa-Nowak",
      "note ?????!",
      "b name S?ren Munoz",
      "note Ask Bj?rn?",
      "c name Joseph Lund",
      "company Torbj?rn Foods",
    ]
    expect writes == [3, 3]
  })
}

test "a whole new name replaces the old one, and a company isn't changed by the word"
    with scenarios {
  with_tool(() => {
    (cards, writes) = cards_and_writes([
      "book server",
      "book handset name=12 company=10",
      `add server a name="Alexandria Montgomery-Smythe" company="Acme Holdings International"`,
      `add server b name="Maria Garcia Lopez" company="Acme Holdings International"`,
      "settle",
      "set handset a name=Reception",
      "set handset a company=Volkswagen",
      `set handset b name="Bob Jones"`,
      `set handset b company="Acme Ltd"`,
      "settle",
    ])
    expect cards == [
      "a name Reception",
      "company Volkswagen",
      "b name Bob Jones",
      "company Acme Ltd International",
      "a name Reception",
      "company Volkswagen",
      "b name Bob Jones",
      "company Acme Ltd I",
    ]
    expect writes == [2, 3]
  })
}

test "a company or a note neither repeats nor loses words" with scenarios {
  with_tool(() => {
    (cards, writes) = cards_and_writes([
      "book server",
      "book handset company=12 note=32 ascii",
      `add server a company="Новый Завод Урала" note="Met at the trade show in May."`,
      `add server b company="Fox & Sons"`,
      "settle",
      `set handset a company="Old ?????"`,
      `set handset a note="Met at the trade show in May. Manager of the west office"`,
      `set handset b company="Fox & Sons Supplies"`,
      "settle",
    ])
    expect cards == [
      "a company Old Завод Урала",
      "note Met at the trade show in May. Ma",
      "b company Fox & Sons S",
      "a company Old ????? ??",
      "note Met at the trade show in May. Ma",
      "b company Fox & Sons S",
    ]
    expect writes == [2, 3]
  })
}

test "changing an email before its @ keeps the domain" with scenarios {
  with_tool(() => {
    (cards, writes) = cards_and_writes([
      "book server",
      "book handset email=20",
      "add server a email=anna.lee@example.com",
      "add server b email=chris@northwind-traders.com",
      "add server c email=jo@montgomery.net",
      "settle",
      "set handset a email=anna.lee-montgomery@example.com",
      "set handset b email=christopher.williams@northwind-trad",
      "set handset c email=joanna.ed.montgomery@montgomery.net",
      "settle",
    ])
    expect cards == [
      "a email anna.lee-montgomery@example.com",
      "b email christopher.williams@northwind-traders.com",
      "c email joanna.ed.montgomery@montgomery.net",
      "a email anna.lee-montgomery@",
      "b email christopher.williams",
      "c email joanna.ed.montgomery",
    ]
    expect writes == [3, 3]
  })
}

test "correcting an email whose domain is out of sight keeps it" with scenarios {
  with_tool(() => {
    expect cards_and_writes([
      "book server",
      "book handset email=10",
      "add server a email=alexandria@example.com",
      "settle",
      "set handset a email=alexandra",
      "settle",
    ]) == (["a email alexandra@example.com", "a email alexandra@"], [1, 2])
  })
}

test "the part of an email that isn't changed keeps its case" with scenarios {
  with_tool(() => {
    (cards, writes) = cards_and_writes([
      "book server",
      "book handset email=20 upper",
      "add server a email=chris@northwind-traders.com",
      "add server b email=maria@northwind-traders.com",
      "add server c email=lee@northwind-traders.com",
      "settle",
      "set handset a email=KRIS@NORTHWIND-TRAD",
      "set handset b email=MARIA@POST.DK",
      "set handset c email=BOB@POST.DK",
      "settle",
    ])
    expect cards == [
      "a email KRIS@northwind-traders.com",
      "b email maria@POST.DK",
      "c email BOB@POST.DK",
      "a email KRIS@NORTHWIND-TRADE",
      "b email MARIA@POST.DK",
      "c email BOB@POST.DK",
    ]
    expect writes == [3, 4]
  })
}

test "a scenario is read from a file, without its comments" with scenarios {
  scenario = """
    # The car keeps one number.
    book server
    book car name=8 email=0 phones=1 upper ascii plain-numbers

    add server zoe name="Zoë Núñez-Whitfield" email=zoe@example.com phone=555-0101 phone=555-0102
    settle
    change-phone car zoe 5550101 5550199  # a new mobile
    settle
    """
  stdout = """
    == Tick 8: in sync ==
    Messages: 4 sent, 0 lost, 0 duplicated

    Book server (no limits)
      node up, 1 write, 0 crashes
      zoe  name   Zoë Núñez-Whitfield
           email  zoe@example.com
           phone  5550199
           phone  555-0102

    Book car (name cut at 8, no email, 1 phone, upper case, ASCII, plain numbers)
      node up, 1 write, 0 crashes
      zoe  name   ZOE NUNE
           phone  5550199

    Edits lifted: 2
      tick 1  server  zoe  card   added
      tick 5  car     zoe  phone  added "5550199"
                           phone  removed "555-0101"

    Echoes suppressed: 2
      tick 4  car     zoe  name   wrote "Zoë Núñez-Whitfield", read "ZOE NUNE"
                           email  wrote "zoe@example.com", read nothing
                           phone  wrote "555-0101", read "5550101"
                           phone  wrote "555-0102", read nothing
      tick 8  server  zoe  card   written with no distortion

    """
  with_tool(() => {
    write_file("fleet/car.txt", scenario)
    expect run_command("fleet/car.txt") == CommandResult { exit_code: 0, stdout }
  })
}

test "each show reports what a node that's down is still owed" with scenarios {
  scenario = """
    book server
    book car email=0
    add server bo email=bo@example.com
    crash car
    settle
    show
    restart car
    settle
    """
  stdout = """
    == Tick 1: waiting for a node or a link ==
    Messages: 1 sent, 1 lost, 0 duplicated

    Book server (no limits)
      node up, 0 writes, 0 crashes, owes car 1 contact
      bo  email  bo@example.com

    Book car (no email)
      node down, 0 writes, 1 crash
      no contacts

    Edits lifted: 1
      tick 1  server  bo  card  added

    Echoes suppressed: 0

    == Tick 6: in sync ==
    Messages: 3 sent, 1 lost, 0 duplicated

    Book server (no limits)
      node up, 0 writes, 0 crashes
      bo  email  bo@example.com

    Book car (no email)
      node up, 1 write, 1 crash
      bo  (blank)

    Edits lifted: 1
      tick 1  server  bo  card  added

    Echoes suppressed: 1
      tick 6  car  bo  email  wrote "bo@example.com", read nothing

    """
  with_tool(() => {
    expect run_command("", input: scenario) == CommandResult { exit_code: 0, stdout }
  })
}

test "the edit that's noticed later wins across a cut link, and on a tie the later book's"
    with scenarios {
  scenario = """
    book server
    book laptop
    add server a name=Ann
    add server b name=Bo
    add server c name=Cy phone=555-0300
    add server d name=Di
    settle
    cut server laptop
    set laptop a name=Annie
    set server b name=Bob
    set laptop b name=Bobby
    delete laptop c
    set laptop d note=Driver
    run 1
    set server a name=Anna
    set server c note=Back
    delete server d
    run 1
    mend server laptop
    settle
    show cards
    """
  stdout = """
    Book server (no limits)
      a  name   Anna
      b  name   Bobby
      c  name   Cy
         note   Back
         phone  555-0300

    Book laptop (no limits)
      a  name   Anna
      b  name   Bobby
      c  name   Cy
         note   Back
         phone  555-0300

    """
  with_tool(() => {
    expect run_command("", input: scenario) == CommandResult { exit_code: 0, stdout }
  })
}

test "an edit on top of a write that was never read back is lifted" with scenarios {
  scenario = """
    book server
    book handset name=12
    add server a name="Alexandria Montgomery"
    crash handset after-write
    settle
    set handset a name="Alexa M"
    restart handset
    settle
    """
  stdout = """
    == Tick 7: in sync ==
    Messages: 4 sent, 0 lost, 0 duplicated

    Book server (no limits)
      node up, 1 write, 0 crashes
      a  name  Alexa Montgomery

    Book handset (name cut at 12)
      node up, 2 writes, 1 crash
      a  name  Alexa Montgo

    Edits lifted: 2
      tick 1  server   a  card  added
      tick 4  handset  a  name  changed "Alexandria Montgomery" to "Alexa Montgomery"

    Echoes suppressed: 3
      tick 4  handset  a  card  distorted, and edited before it was read
      tick 6  handset  a  name  wrote "Alexa Montgomery", read "Alexa Montgo"
      tick 7  server   a  card  written with no distortion

    """
  with_tool(() => {
    expect run_command("", input: scenario) == CommandResult { exit_code: 0, stdout }
  })
}

test "a number can be moved, changed to a hidden one and deleted with its card" with scenarios {
  scenario = """
    book server
    book handset phones=2
    add server a phone=101 phone=102 phone=103
    settle
    remove-phone handset a 101
    add-phone handset a 101
    settle
    show cards
    change-phone handset a 101 103
    settle
    delete handset a
    settle
    """
  stdout = """
    Book server (no limits)
      a  phone  102
         phone  101
         phone  103

    Book handset (2 phones)
      a  phone  102
         phone  101

    == Tick 16: in sync ==
    Messages: 8 sent, 0 lost, 0 duplicated

    Book server (no limits)
      node up, 3 writes, 0 crashes
      no contacts

    Book handset (2 phones)
      node up, 1 write, 0 crashes
      no contacts

    Edits lifted: 4
      tick 1   server   a  card   added
      tick 5   handset  a  phone  moved "101"
      tick 9   handset  a  phone  agreed on "103"
                           phone  removed "101"
      tick 13  handset  a  card   deleted

    Echoes suppressed: 4
      tick 4   handset  a  phone  wrote "103", read nothing
      tick 8   server   a  card   written with no distortion
      tick 12  server   a  card   written with no distortion
      tick 16  server   a  card   deleted by the node

    """
  with_tool(() => {
    expect run_command("", input: scenario) == CommandResult { exit_code: 0, stdout }
  })
}

test "edits in two books arrive around a cut link, under every fault" with scenarios {
  scenario = """
    book server
    book handset name=12 email=0 phones=2 upper plain-numbers
    book laptop
    faults loss=40 duplicates=30 delay=6 crashes=20
    cut server laptop
    add server alex name="Alexandria Montgomery-Smythe" email=alex@example.com phone=555-0101 phone=555-0102 phone=555-0103
    settle
    remove-phone handset alex 5550101
    set laptop alex company=Northwind
    settle
    show cards
    """
  stdout = """
    Book server (no limits)
      alex  name     Alexandria Montgomery-Smythe
            company  Northwind
            email    alex@example.com
            phone    555-0102
            phone    555-0103

    Book handset (name cut at 12, no email, 2 phones, upper case, plain numbers)
      alex  name     ALEXANDRIA M
            company  NORTHWIND
            phone    5550102
            phone    5550103

    Book laptop (no limits)
      alex  name     Alexandria Montgomery-Smythe
            company  Northwind
            email    alex@example.com
            phone    555-0102
            phone    555-0103

    """
  with_tool(() => {
    expect run_command("--seed 7", input: scenario) == CommandResult { exit_code: 0, stdout }
  })
}

test "what was shown before a mistake is still printed" with scenarios {
  scenario = """
    book server
    book handset phones=1
    add handset a phone=555-0101
    show
    add-phone handset a 555-0102
    """
  stdout = """
    == Tick 0: still syncing ==
    Messages: 0 sent, 0 lost, 0 duplicated

    Book server (no limits)
      node up, 0 writes, 0 crashes
      no contacts

    Book handset (1 phone)
      node up, 0 writes, 0 crashes
      a  phone  555-0101

    Edits lifted: 0

    Echoes suppressed: 0


    """
  with_tool(() => {
    stderr = "contacts: line 5: the book has no room for that many numbers\n"
    expect run_command("", input: scenario) == CommandResult { exit_code: 1, stdout, stderr }
  })
}

test "a bad day ends the same way with any seed" with scenarios {
  seed = each(1..=8)
  with_tool(() => {
    output = run_command("--seed {seed}", input: bad_day).stdout
    expect output.count("waiting for a node or a link ==") == 1 and output.count("in sync ==") == 1
    expect final_cards(output) == [
      "sam name Sam O'Neil",
      "note Ring after six, never on Sundays",
      "phone 555-0200",
      "zoe name Zoë Núñez-Whitfield",
      "company Café Crème",
      "phone +15550109999",
      "phone +1 (555) 010-0003",
      "sam name Sam O'Neil",
      "note Ring after six,",
      "phone 5550200",
      "zoe name Zoe Nunez-Wh",
      "company Cafe Creme",
      "phone +15550109999",
      "phone +15550100003",
      "sam name SAM O'NE",
      "phone 555-0200",
      "zoe name ZOE NUNE",
      "phone +15550109999",
    ]
  })
}

test "a seed repeats its run" with scenarios {
  with_tool(() => {
    first = run_command("--seed 5", input: bad_day)
    expect run_command("--seed 5", input: bad_day) == first
    expect run_command("--seed 6", input: bad_day) != first
  })
}

test "there's one report at the end, with or without a last show" with scenarios {
  with_tool(() => {
    expect run_command("in").stdout.count("== Tick") == 1
    expect run_command("", input: "book a\nadd a x name=Ann\nsettle\nshow") == run_command("in")
    expect run_command("", input: "book a\nrun 7").stdout.starts_with("== Tick 7: in sync ==")
  })
}

test "show cards prints just the books, and can end a scenario" with scenarios {
  with_tool(() => {
    start = "book a\nbook b upper\nadd a x name=Ann\nshow cards\nsettle\n"
    before = "Book a (no limits)\n  x  name  Ann\n\nBook b (upper case)\n  no contacts\n"
    after = "Book a (no limits)\n  x  name  Ann\n\nBook b (upper case)\n  x  name  ANN\n"
    expect run_command("", input: "{start}show cards").stdout == "{before}\n{after}"
    expect run_command("", input: start).stdout.starts_with("{before}\n== Tick 4: in sync ==")
  })
}

test "each mistake has its message and exit code" with scenarios {
  with_tool(() => {
    expect run_command("", input: "book a\nshow\nfly")
      == CommandResult { exit_code: 1, stderr: "contacts: line 3: there's no command \"fly\"\n" }
    expect run_command("", input: "book a\ndelete a x")
      == CommandResult { exit_code: 1, stderr: "contacts: line 2: the book has no such contact\n" }
    expect run_command("x")
      == CommandResult { exit_code: 2, stderr: "contacts: \"x\": no such file or folder\n" }
    expect run_command("", input: [0xff])
      == CommandResult { exit_code: 2, stderr: "contacts: the scenario isn't UTF-8\n" }
    expect run_command("--help").stdout.contains("usage")
  })
}

test "a reader that goes away ends the tool with 141" with scenarios {
  with_tool(() => {
    process = start_command("in")
    process.close_output()
    expect process.wait_for_exit(1m) == 141
  })
}
