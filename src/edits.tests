// Scenarios in which people edit texts that their books have shortened or respelled. Each runs
// through the real main, and says when the run ends, what each book holds, and how often it was
// written to.
import server/scenarios { run_command }
import ./main

// Compares the report's heading and books, but not its messages, edits or echoes.
fn expect_books(scenario: Str, expected: Str) {
  scenarios.run(main.main, autostart: false, () => {
    result = run_command("", input: scenario)
    lines = result.stdout.cut_text("\nEdits lifted").0.lines()
    expect result.exit_code == 0
    expect lines.filter(line => not line.starts_with("Messages: ")).join("\n") == expected
  })
}

test "one more character doesn't erase the word that it pushes off the card" with scenarios {
  scenario = """
    book server
    book handset company=10 note=16
    add server a note="Call after six never on Sundays"
    add server b note="Call after six never on Sundays"
    add server c company="Microsft Ireland Operations"
    add server d company="Acme Holdings International"
    add server e company="Acme Holdings International"
    settle
    set handset a note="Call after six, n"
    set handset b note="Call after five n"
    set handset c company="Microsoft I"
    set handset d company="Microsoft Corp"
    set handset e company="Volkswagen"
    settle
    """
  expect_books(scenario, """
    == Tick 8: in sync ==

    Book server (no limits)
      node up, 5 writes, 0 crashes
      a  note     Call after six, never on Sundays
      b  note     Call after five never on Sundays
      c  company  Microsoft Ireland Operations
      d  company  Microsoft Holdings International
      e  company  Volkswagen

    Book handset (company cut at 10, note cut at 16)
      node up, 5 writes, 0 crashes
      a  note     Call after six,\u{20}
      b  note     Call after five\u{20}
      c  company  Microsoft\u{20}
      d  company  Microsoft\u{20}
      e  company  Volkswagen
    """)
}

test "removing a word doesn't erase hidden ones" with scenarios {
  scenario = """
    book server
    book handset name=12 note=16
    add server a note="Not allergic to nuts, only to milk"
    add server b note="Please call the office before the driver leaves"
    add server c name="Dr Maria de la Cruz de Leon"
    settle
    set handset a note="Allergic to"
    set handset b note="call the"
    set handset c name="Maria de"
    settle
    """
  expect_books(scenario, """
    == Tick 8: in sync ==

    Book server (no limits)
      node up, 3 writes, 0 crashes
      a  note  Allergic to nuts, only to milk
      b  note  call the office before the driver leaves
      c  name  Maria de la Cruz de Leon

    Book handset (name cut at 12, note cut at 16)
      node up, 6 writes, 0 crashes
      a  note  Allergic to nuts
      b  note  call the office\u{20}
      c  name  Maria de la\u{20}
    """)
}

test "a Japanese space separates words" with scenarios {
  scenario = """
    book server
    book handset name=4
    add server a name="山田\u{3000}太郎"
    add server b name="山田\u{3000}太郎"
    settle
    set handset a name="佐々木\u{3000}太郎"
    set handset b name="佐藤\u{3000}太"
    settle
    """
  expect_books(scenario, """
    == Tick 8: in sync ==

    Book server (no limits)
      node up, 2 writes, 0 crashes
      a  name  佐々木\u{3000}太郎
      b  name  佐藤\u{3000}太郎

    Book handset (name cut at 4)
      node up, 2 writes, 0 crashes
      a  name  佐々木\u{3000}
      b  name  佐藤\u{3000}太
    """)
}

test "a no-break space separates words" with scenarios {
  scenario = """
    book server
    book handset name=12 upper
    add server a name="Chris\u{a0}Williams"
    add server b name="Chris\u{a0}McDonald"
    settle
    set handset a name="CHRISTOPHER\u{a0}WILLIA"
    set handset b name="KRIS\u{a0}MCDONA"
    settle
    """
  expect_books(scenario, """
    == Tick 8: in sync ==

    Book server (no limits)
      node up, 2 writes, 0 crashes
      a  name  CHRISTOPHER\u{a0}Williams
      b  name  KRIS\u{a0}McDonald

    Book handset (name cut at 12, upper case)
      node up, 3 writes, 0 crashes
      a  name  CHRISTOPHER\u{a0}
      b  name  KRIS\u{a0}MCDONAL
    """)
}

test "once ascii is lifted, new letters aren't taken for the card's question marks" with scenarios {
  scenario = """
    book server
    book handset name=12 ascii
    add server a name="Ольга Александрова"
    add server b name="Иван Петров"
    add server c name="山田 太郎"
    settle
    limits handset
    set handset a name="Ольга Попова"
    set handset b name="Олег ???? ??????"
    set handset c name="部長 ?? ??"
    settle
    """
  expect_books(scenario, """
    == Tick 8: in sync ==

    Book server (no limits)
      node up, 3 writes, 0 crashes
      a  name  Ольга Попова
      b  name  Олег Иван Петров
      c  name  部長 山田 太郎

    Book handset (no limits)
      node up, 5 writes, 0 crashes
      a  name  Ольга Попова
      b  name  Олег Иван Петров
      c  name  部長 山田 太郎
    """)
}

test "once ascii is lifted, a new first name that fills the field keeps the other words"
    with scenarios {
  scenario = """
    book server
    book handset name=9 ascii
    add server a name="Иван Иванович Петров"
    settle
    crash handset
    limits handset name=9
    run 10
    set handset a name="Станислав"
    restart handset
    settle
    """
  expect_books(scenario, """
    == Tick 18: in sync ==

    Book server (no limits)
      node up, 1 write, 0 crashes
      a  name  Станислав Иванович Петров

    Book handset (name cut at 9)
      node up, 1 write, 1 crash
      a  name  Станислав
    """)
}

test "once there's room, a cut word keeps its end when punctuation or words are added"
    with scenarios {
  scenario = """
    book server
    book handset name=12 note=12
    add server a note="Gate code 4471"
    add server b name="Chris Williams"
    add server c name="Chris Williams"
    add server d note="Gate code 4471"
    settle
    limits handset
    set handset a note="Gate code 44, ring twice"
    set handset b name="Chris Willia, PhD"
    set handset c name="Dr Chris Willia Jr"
    set handset d note="Gate code 4499"
    settle
    """
  expect_books(scenario, """
    == Tick 8: in sync ==

    Book server (no limits)
      node up, 4 writes, 0 crashes
      a  note  Gate code 4471, ring twice
      b  name  Chris Williams, PhD
      c  name  Dr Chris Williams Jr
      d  note  Gate code 4499

    Book handset (no limits)
      node up, 7 writes, 0 crashes
      a  note  Gate code 4471, ring twice
      b  name  Chris Williams, PhD
      c  name  Dr Chris Williams Jr
      d  note  Gate code 4499
    """)
}

test "once there's room, a cut word of question marks keeps its end" with scenarios {
  scenario = """
    book server
    book handset name=8 ascii
    add server a name="Müller 太郎"
    settle
    crash handset
    limits handset
    run 10
    set handset a name="Muller ?-山田"
    restart handset
    settle
    """
  expect_books(scenario, """
    == Tick 18: in sync ==

    Book server (no limits)
      node up, 1 write, 0 crashes
      a  name  Müller 太郎-山田

    Book handset (no limits)
      node up, 2 writes, 1 crash
      a  name  Müller 太郎-山田
    """)
}
