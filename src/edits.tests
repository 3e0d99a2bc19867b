// Scenarios in which people edit texts that their books have shortened or respelled. Each runs
// through the real main, and says when the run ends, what each book holds, and how often it was
// written to.
import server/scenarios { run_command }
import ./main

// Compares the report's heading and books, but not its messages, edits or echoes.
fn expect_books(scenario: Str, expected: Str) {
  scenarios.run(main.main, autostart: false, () => {
    result = run_command("", input: scenario)
    lines = result.stdout.cut_text("\nEdits lifted").0.lines()
    expect result.exit_code == 0
    expect lines.filter(line => not line.starts_with("Messages: ")).join("\n") == expected
  })
}

// The server adds a name, and someone types over it on a handset with that much room. Then the
// server has the `full` name and the handset has `shown`, after that many writes.
fn expect_renamed(room: Size, name: Str, typed: Str, full: Str, shown: Str, writes: Int) {
  scenario = """
    book server
    book handset name={room}
    add server c name="{name}"
    settle
    set handset c name="{typed}"
    settle
    """
  expect_books(scenario, """
    == Tick 8: in sync ==

    Book server (no limits)
      node up, 1 write, 0 crashes
      c  name  {full}

    Book handset (name cut at {room})
      node up, {writes.with_noun("write", "writes")}, 0 crashes
      c  name  {shown}
    """)
}

test "correcting a first name on a handset keeps the surname" with scenarios {
  expect_renamed(
    12,
    "Chris Williams",
    "Christopher Willia",
    "Christopher Williams",
    "Christopher ",
    writes: 1,
  )
  expect_renamed(8, "Katherine Nguyen", "Kate", "Kate Nguyen", "Kate Ngu", writes: 2)
  expect_renamed(12, "Chris Lee", "Christopher Lee", "Christopher Lee", "Christopher ", writes: 1)
  expect_renamed(
    10,
    "Chris van der Meulen",
    "Christopher van ",
    "Christophe van der Meulen",
    "Christophe",
    writes: 1,
  )
  expect_renamed(
    12,
    "Alexandria Montgomery-Smythe",
    "Alexandrina Jones",
    "Alexandrina Montgomery-Smythe",
    "Alexandrina ",
    writes: 1,
  )
}

test "correcting a first name keeps a middle name that looks like the surname" with scenarios {
  expect_renamed(
    13,
    "Chris Wendy Williams",
    "Christopher Wendy W",
    "Christopher Wendy Williams",
    "Christopher W",
    writes: 1,
  )
}

test "correcting a first name keeps a hidden surname that ends like the middle one" with scenarios {
  expect_renamed(
    13,
    "Ann Anderson Jefferson",
    "Amy Anderson ",
    "Amy Anderson Jefferson",
    "Amy Anderson ",
    writes: 2,
  )
}

test "a new surname that begins like the first name doesn't repeat the name" with scenarios {
  expect_renamed(9, "Michael Jones", "Michael Miller", "Michael M", "Michael M", writes: 1)
  expect_renamed(12, "Mary Smith", "Mary Smith Miller", "Mary Smith M", "Mary Smith M", writes: 1)
}

test "a new name that fits isn't completed, though it ends as the old surname began"
    with scenarios {
  expect_renamed(12, "Robert Johnson", "Elton John", "Elton John", "Elton John", writes: 1)
}

test "typing out a hidden middle name keeps the surname" with scenarios {
  expect_renamed(
    17,
    "Mary Katherine Anne Nguyen",
    "Kate Anne",
    "Kate Anne Nguyen",
    "Kate Anne Nguyen",
    writes: 2,
  )
}

test "a middle name that's changed while the node is down leaves the other words" with scenarios {
  scenario = """
    book server
    book handset name=12 upper ascii
    book car name=8
    add server c name="Zoë Jo Richardson Díaz"
    settle
    crash handset
    set handset c name="ZOE JOANNAH RICHA"
    restart handset
    settle
    """
  expect_books(scenario, """
    == Tick 8: in sync ==

    Book server (no limits)
      node up, 1 write, 0 crashes
      c  name  Zoë JOANNAH Richardson Díaz

    Book handset (name cut at 12, upper case, ASCII)
      node up, 1 write, 1 crash
      c  name  ZOE JOANNAH\u{20}

    Book car (name cut at 8)
      node up, 2 writes, 0 crashes
      c  name  Zoë JOAN
    """)
}

test "a surname that was replaced doesn't come back after a crash" with scenarios {
  scenario = """
    book server
    book handset name=12
    add server a name="Maria Garcia Lopez"
    settle
    set handset a name="Bob Jones"
    settle
    crash handset before-write
    set server a name="Robert Jones"
    settle
    set handset a name="Bob Jonas"
    restart handset
    settle
    """
  expect_books(scenario, """
    == Tick 15: in sync ==

    Book server (no limits)
      node up, 2 writes, 0 crashes
      a  name  Bob Jonas

    Book handset (name cut at 12)
      node up, 1 write, 1 crash
      a  name  Bob Jonas
    """)
}

test "changing one of two words that an ASCII book shows alike keeps the other" with scenarios {
  scenario = """
    book server
    book handset ascii
    add server c name="山田 太郎"
    settle
    set handset c name="Yamada ??"
    settle
    """
  expect_books(scenario, """
    == Tick 8: in sync ==

    Book server (no limits)
      node up, 1 write, 0 crashes
      c  name  Yamada 太郎

    Book handset (ASCII)
      node up, 1 write, 0 crashes
      c  name  Yamada ??
    """)
}

test "touching a word in an ASCII book doesn't spread its question marks" with scenarios {
  scenario = """
    book server
    book handset ascii
    add server a name="Anna Wałęsa" note="下午打电话"
    add server b name="Sørn Muñoz" note="Ask Bjørn"
    add server c name="José Lund" company="Bjørn Foods"
    settle
    set handset a name="Anna Wa?esa-Nowak"
    set handset a note="?????!"
    set handset b name="S?ren Munoz"
    set handset b note="Ask Bj?rn?"
    set handset c name="Joseph Lund"
    set handset c company="Torbj?rn Foods"
    settle
    """
  expect_books(scenario, """
    == Tick 8: in sync ==

    Book server (no limits)
      node up, 3 writes, 0 crashes
      a  name     Anna Wałęsa-Nowak
         note     下午打电话!
      b  name     Søren Muñoz
         note     Ask Bjørn?
      c  name     Joseph Lund
         company  Torbjørn Foods

    Book handset (ASCII)
      node up, 3 writes, 0 crashes
      a  name     Anna Wa?esa-Nowak
         note     ?????!
      b  name     S?ren Munoz
         note     Ask Bj?rn?
      c  name     Joseph Lund
         company  Torbj?rn Foods
    """)
}

test "a whole new name replaces the old one, and a company isn't changed by the word"
    with scenarios {
  scenario = """
    book server
    book handset name=12 company=10
    add server a name="Alexandria Montgomery-Smythe" company="Acme Holdings International"
    add server b name="Maria Garcia Lopez" company="Acme Holdings International"
    settle
    set handset a name=Reception
    set handset a company=Volkswagen
    set handset b name="Bob Jones"
    set handset b company="Acme Ltd"
    settle
    """
  expect_books(scenario, """
    == Tick 8: in sync ==

    Book server (no limits)
      node up, 2 writes, 0 crashes
      a  name     Reception
         company  Volkswagen
      b  name     Bob Jones
         company  Acme Ltd International

    Book handset (name cut at 12, company cut at 10)
      node up, 3 writes, 0 crashes
      a  name     Reception
         company  Volkswagen
      b  name     Bob Jones
         company  Acme Ltd I
    """)
}

test "a company or a note neither repeats nor loses words" with scenarios {
  scenario = """
    book server
    book handset company=12 note=32 ascii
    add server a company="Новый Завод Урала" note="Met at the trade show in May."
    add server b company="Fox & Sons"
    settle
    set handset a company="Old ?????"
    set handset a note="Met at the trade show in May. Manager of the west office"
    set handset b company="Fox & Sons Supplies"
    settle
    """
  expect_books(scenario, """
    == Tick 8: in sync ==

    Book server (no limits)
      node up, 2 writes, 0 crashes
      a  company  Old Завод Урала
         note     Met at the trade show in May. Ma
      b  company  Fox & Sons S

    Book handset (company cut at 12, note cut at 32, ASCII)
      node up, 3 writes, 0 crashes
      a  company  Old ????? ??
         note     Met at the trade show in May. Ma
      b  company  Fox & Sons S
    """)
}

test "changing an email before its @ keeps the domain" with scenarios {
  scenario = """
    book server
    book handset email=20
    add server a email=anna.lee@example.com
    add server b email=chris@northwind-traders.com
    add server c email=jo@montgomery.net
    settle
    set handset a email=anna.lee-montgomery@example.com
    set handset b email=christopher.williams@northwind-trad
    set handset c email=joanna.ed.montgomery@montgomery.net
    settle
    """
  expect_books(scenario, """
    == Tick 8: in sync ==

    Book server (no limits)
      node up, 3 writes, 0 crashes
      a  email  anna.lee-montgomery@example.com
      b  email  christopher.williams@northwind-traders.com
      c  email  joanna.ed.montgomery@montgomery.net

    Book handset (email cut at 20)
      node up, 3 writes, 0 crashes
      a  email  anna.lee-montgomery@
      b  email  christopher.williams
      c  email  joanna.ed.montgomery
    """)
}

test "correcting an email whose domain is out of sight keeps it" with scenarios {
  scenario = """
    book server
    book handset email=10
    add server a email=alexandria@example.com
    settle
    set handset a email=alexandra
    settle
    """
  expect_books(scenario, """
    == Tick 8: in sync ==

    Book server (no limits)
      node up, 1 write, 0 crashes
      a  email  alexandra@example.com

    Book handset (email cut at 10)
      node up, 2 writes, 0 crashes
      a  email  alexandra@
    """)
}

test "the part of an email that isn't changed keeps its case" with scenarios {
  scenario = """
    book server
    book handset email=20 upper
    add server a email=chris@northwind-traders.com
    add server b email=maria@northwind-traders.com
    add server c email=lee@northwind-traders.com
    settle
    set handset a email=KRIS@NORTHWIND-TRAD
    set handset b email=MARIA@POST.DK
    set handset c email=BOB@POST.DK
    settle
    """
  expect_books(scenario, """
    == Tick 8: in sync ==

    Book server (no limits)
      node up, 3 writes, 0 crashes
      a  email  KRIS@northwind-traders.com
      b  email  maria@POST.DK
      c  email  BOB@POST.DK

    Book handset (email cut at 20, upper case)
      node up, 4 writes, 0 crashes
      a  email  KRIS@NORTHWIND-TRADE
      b  email  MARIA@POST.DK
      c  email  BOB@POST.DK
    """)
}

test "one more character doesn't erase the word that it pushes off the card" with scenarios {
  scenario = """
    book server
    book handset company=10 note=16
    add server a note="Call after six never on Sundays"
    add server b note="Call after six never on Sundays"
    add server c company="Microsft Ireland Operations"
    add server d company="Acme Holdings International"
    add server e company="Acme Holdings International"
    settle
    set handset a note="Call after six, n"
    set handset b note="Call after five n"
    set handset c company="Microsoft I"
    set handset d company="Microsoft Corp"
    set handset e company="Volkswagen"
    settle
    """
  expect_books(scenario, """
    == Tick 8: in sync ==

    Book server (no limits)
      node up, 5 writes, 0 crashes
      a  note     Call after six, never on Sundays
      b  note     Call after five never on Sundays
      c  company  Microsoft Ireland Operations
      d  company  Microsoft Holdings International
      e  company  Volkswagen

    Book handset (company cut at 10, note cut at 16)
      node up, 5 writes, 0 crashes
      a  note     Call after six,\u{20}
      b  note     Call after five\u{20}
      c  company  Microsoft\u{20}
      d  company  Microsoft\u{20}
      e  company  Volkswagen
    """)
}

test "removing a word doesn't erase hidden ones" with scenarios {
  scenario = """
    book server
    book handset name=12 note=16
    add server a note="Not allergic to nuts, only to milk"
    add server b note="Please call the office before the driver leaves"
    add server c name="Dr Maria de la Cruz de Leon"
    settle
    set handset a note="Allergic to"
    set handset b note="call the"
    set handset c name="Maria de"
    settle
    """
  expect_books(scenario, """
    == Tick 8: in sync ==

    Book server (no limits)
      node up, 3 writes, 0 crashes
      a  note  Allergic to nuts, only to milk
      b  note  call the office before the driver leaves
      c  name  Maria de la Cruz de Leon

    Book handset (name cut at 12, note cut at 16)
      node up, 6 writes, 0 crashes
      a  note  Allergic to nuts
      b  note  call the office\u{20}
      c  name  Maria de la\u{20}
    """)
}

test "a Japanese space separates words" with scenarios {
  scenario = """
    book server
    book handset name=4
    add server a name="山田\u{3000}太郎"
    add server b name="山田\u{3000}太郎"
    settle
    set handset a name="佐々木\u{3000}太郎"
    set handset b name="佐藤\u{3000}太"
    settle
    """
  expect_books(scenario, """
    == Tick 8: in sync ==

    Book server (no limits)
      node up, 2 writes, 0 crashes
      a  name  佐々木\u{3000}太郎
      b  name  佐藤\u{3000}太郎

    Book handset (name cut at 4)
      node up, 2 writes, 0 crashes
      a  name  佐々木\u{3000}
      b  name  佐藤\u{3000}太
    """)
}

test "a no-break space separates words" with scenarios {
  scenario = """
    book server
    book handset name=12 upper
    add server a name="Chris\u{a0}Williams"
    add server b name="Chris\u{a0}McDonald"
    settle
    set handset a name="CHRISTOPHER\u{a0}WILLIA"
    set handset b name="KRIS\u{a0}MCDONA"
    settle
    """
  expect_books(scenario, """
    == Tick 8: in sync ==

    Book server (no limits)
      node up, 2 writes, 0 crashes
      a  name  CHRISTOPHER\u{a0}Williams
      b  name  KRIS\u{a0}McDonald

    Book handset (name cut at 12, upper case)
      node up, 3 writes, 0 crashes
      a  name  CHRISTOPHER\u{a0}
      b  name  KRIS\u{a0}MCDONAL
    """)
}

test "once ascii is lifted, new letters aren't taken for the card's question marks" with scenarios {
  scenario = """
    book server
    book handset name=12 ascii
    add server a name="Ольга Александрова"
    add server b name="Иван Петров"
    add server c name="山田 太郎"
    settle
    limits handset
    set handset a name="Ольга Попова"
    set handset b name="Олег ???? ??????"
    set handset c name="部長 ?? ??"
    settle
    """
  expect_books(scenario, """
    == Tick 8: in sync ==

    Book server (no limits)
      node up, 3 writes, 0 crashes
      a  name  Ольга Попова
      b  name  Олег Иван Петров
      c  name  部長 山田 太郎

    Book handset (no limits)
      node up, 5 writes, 0 crashes
      a  name  Ольга Попова
      b  name  Олег Иван Петров
      c  name  部長 山田 太郎
    """)
}

test "once ascii is lifted, a new first name that fills the field keeps the other words"
    with scenarios {
  scenario = """
    book server
    book handset name=9 ascii
    add server a name="Иван Иванович Петров"
    settle
    crash handset
    limits handset name=9
    run 10
    set handset a name="Станислав"
    restart handset
    settle
    """
  expect_books(scenario, """
    == Tick 18: in sync ==

    Book server (no limits)
      node up, 1 write, 0 crashes
      a  name  Станислав Иванович Петров

    Book handset (name cut at 9)
      node up, 1 write, 1 crash
      a  name  Станислав
    """)
}

test "once there's room, a cut word keeps its end when punctuation or words are added"
    with scenarios {
  scenario = """
    book server
    book handset name=12 note=12
    add server a note="Gate code 4471"
    add server b name="Chris Williams"
    add server c name="Chris Williams"
    add server d note="Gate code 4471"
    settle
    limits handset
    set handset a note="Gate code 44, ring twice"
    set handset b name="Chris Willia, PhD"
    set handset c name="Dr Chris Willia Jr"
    set handset d note="Gate code 4499"
    settle
    """
  expect_books(scenario, """
    == Tick 8: in sync ==

    Book server (no limits)
      node up, 4 writes, 0 crashes
      a  note  Gate code 4471, ring twice
      b  name  Chris Williams, PhD
      c  name  Dr Chris Williams Jr
      d  note  Gate code 4499

    Book handset (no limits)
      node up, 7 writes, 0 crashes
      a  note  Gate code 4471, ring twice
      b  name  Chris Williams, PhD
      c  name  Dr Chris Williams Jr
      d  note  Gate code 4499
    """)
}

test "once there's room, a cut word of question marks keeps its end" with scenarios {
  scenario = """
    book server
    book handset name=8 ascii
    add server a name="Müller 太郎"
    settle
    crash handset
    limits handset
    run 10
    set handset a name="Muller ?-山田"
    restart handset
    settle
    """
  expect_books(scenario, """
    == Tick 18: in sync ==

    Book server (no limits)
      node up, 1 write, 0 crashes
      a  name  Müller 太郎-山田

    Book handset (no limits)
      node up, 2 writes, 1 crash
      a  name  Müller 太郎-山田
    """)
}

test "an edit to a card that has grown longer than its full text doesn't stop the node"
    with scenarios {
  scenario = """
    book server
    book handset company=4 ascii upper
    add server a company="Bjørn\u{3000}山田-太郎\u{3000}Bjørn\u{3000}Müller\u{3000}??"
    settle
    limits handset
    set handset a company="BJ?R\u{3000}Wałęsa"
    limits handset company=12
    set handset a company="Wałęsa\u{3000}BJ?R\u{3000}Bjørn"
    settle
    """
  expect_books(scenario, """
    == Tick 8: in sync ==

    Book server (no limits)
      node up, 1 write, 0 crashes
      a  company  Wałęsa\u{3000}Bjørn\u{3000}山田-太郎\u{3000}Bjørn\u{3000}Müller\u{3000}??\u{3000}Wałęsa\u{3000}

    Book handset (company cut at 12)
      node up, 2 writes, 0 crashes
      a  company  Wałęsa\u{3000}Bjørn
    """)
}
