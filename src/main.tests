// These tests run the real main on a simulated machine.
import server/scenarios { CommandResult, run_command, start_command }

const handset: [u8] = embed "../examples/handset.txt"
const bad_day: [u8] = embed "../examples/bad-day.txt"

fn with_tool(scene: fn()) {
  scenarios.run(
    main,
    autostart: false,
    files: [("in", "book a\nadd a x name=Ann\nsettle\n")],
    scene,
  )
}

// Returns the lines of the last report that list the books' cards.
fn final_cards(output: Str) -> List<Text> {
  books = output.split_text("== Tick").list().last() else panic("a split has a part")
  lines = books.cut_text("Edits lifted").0.lines().filter(line => line.starts_with("  "))
  lines.filter(line => not line.contains("node ")).map(line => line.words().list().join(" "))
}

test "a number that's edited on a handset leaves the rest of the contact whole" with scenarios {
  with_tool(() => {
    result = run_command("", input: handset)
    expect result.exit_code == 0 and result.stderr == ""
    expect final_cards(result.stdout) == [
      "alex name Alexandria Montgomery-Smythe",
      "email alex@example.com",
      "phone 555-0101",
      "phone 5550199",
      "phone 555-0103",
      "alex name ALEXANDRIA M",
      "phone 5550101",
      "phone 5550199",
    ]
    expect result.stdout.contains(`wrote "Alexandria Montgomery-Smythe", read "ALEXANDRIA M"`)
  })
}

test "a bad day ends the same way with any seed" with scenarios {
  seed = each(1..=8)
  with_tool(() => {
    output = run_command("--seed {seed}", input: bad_day).stdout
    expect output.count("waiting for a node or a link ==") == 1 and output.count("in sync ==") == 1
    expect final_cards(output) == [
      "sam name Sam O'Neil",
      "note Ring after six, never on Sundays",
      "phone 555-0200",
      "zoe name Zoë Núñez-Whitfield",
      "company Café Crème",
      "phone +15550109999",
      "phone +1 (555) 010-0003",
      "sam name Sam O'Neil",
      "note Ring after six,",
      "phone 5550200",
      "zoe name Zoe Nunez-Wh",
      "company Cafe Creme",
      "phone +15550109999",
      "phone +15550100003",
      "sam name SAM O'NE",
      "phone 555-0200",
      "zoe name ZOE NUNE",
      "phone +15550109999",
    ]
  })
}

test "a seed repeats its run" with scenarios {
  with_tool(() => {
    first = run_command("--seed 5", input: bad_day)
    expect run_command("--seed 5", input: bad_day) == first
    expect run_command("--seed 6", input: bad_day) != first
  })
}

test "there's one report at the end, with or without a last show" with scenarios {
  with_tool(() => {
    expect run_command("in").stdout.count("== Tick") == 1
    expect run_command("", input: "book a\nadd a x name=Ann\nsettle\nshow") == run_command("in")
    expect run_command("", input: "book a\nrun 7").stdout.starts_with("== Tick 7: in sync ==")
  })
}

test "each mistake has its message and exit code" with scenarios {
  with_tool(() => {
    expect run_command("", input: "book a\nshow\nfly")
      == CommandResult { exit_code: 1, stderr: "contacts: line 3: there's no command \"fly\"\n" }
    expect run_command("", input: "book a\ndelete a x")
      == CommandResult { exit_code: 1, stderr: "contacts: line 2: the book has no such contact\n" }
    expect run_command("x")
      == CommandResult { exit_code: 2, stderr: "contacts: \"x\": no such file or folder\n" }
    expect run_command("", input: [0xff])
      == CommandResult { exit_code: 2, stderr: "contacts: the scenario isn't UTF-8\n" }
    expect run_command("--help").stdout.contains("usage")
  })
}

test "a reader that goes away ends the tool with 141" with scenarios {
  with_tool(() => {
    process = start_command("in")
    process.close_output()
    expect process.wait_for_exit(1m) == 141
  })
}
