import ./samples { alex, handset, phone }

fn command(line: Str) -> Command { parse("book a\nbook b\n{line}").steps[0].command }

fn mistake(line: Str) -> Text {
  _ = parse("book a\nbook b\n{line}") catch e { return "{e.line}: {e.message}" }
  "none"
}

test "books declare their limits, and comments and blank lines are skipped" {
  text =
    "# Two books\n\nbook a\r\nbook b name=12 email=0 phones=2 upper ascii plain-numbers # old\nshow"
  expect parse(text) == Scenario {
    books: [Declaration { name: "a" }, Declaration { name: "b", limits: handset() }],
    steps: [Step { line: 5, command: :show }],
  }
}

test "a book may be declared unenrolled" {
  expect parse("book a\nbook b upper unenrolled\nbook unenrolled") == Scenario {
    books: [
      Declaration { name: "a" },
      Declaration { name: "b", limits: Limits { is_upper_case: true }, is_enrolled: false },
      Declaration { name: "unenrolled" },
    ],
  }
}

test "new limits are written as a book's are" {
  expect command("limits a") == :set_limits(0, Limits {})
  expect command("limits b name=12 email=0 phones=2 upper ascii plain-numbers")
    == :set_limits(1, handset())
}

test "a card is typed in one line" {
  line =
    `add b alex name="Alexandria Montgomery-Smythe" company=' Café Zoë ' email=alex@example.com`
  expect command("{line} phone=555-0101 phone=555-0102 phone=555-0103")
    == :apply(1, "alex", :add(alex()))
}

test command {
  "set a x note=a=b"                             => :apply(0, "x", :set(:note, "a=b"))
  "set a x name="                                => :apply(0, "x", :set(:name, ""))
  "add-phone a x '5 5'"                          => :apply(0, "x", :add_phone(phone("5 5")))
  "change-phone b x 1 2"                         => :apply(1, "x", :change_phone(phone("1"), phone("2")))
  "remove-phone b x 1"                           => :apply(1, "x", :remove_phone(phone("1")))
  "delete b x"                                   => :apply(1, "x", :delete)
  "faults loss=1 duplicates=2 delay=3 crashes=4" => :faults(Faults { loss: 1, duplicates: 2, delay: 3 }, 4)
  "faults"                                       => :faults(Faults { loss: 0, duplicates: 0, delay: 0 }, 0)
  "crash b"                                      => :crash(1, none)
  "crash b before-write"                         => :crash(1, :before_write)
  "crash b after-write"                          => :crash(1, :after_write)
  "restart b"                                    => :restart(1)
  "enroll b a s=x t="                            => :enroll(1, 0, Map.of_pairs([("s", some("x")), ("t", none)]))
  "wipe b"                                       => :wipe(1)
  "cut a b"                                      => :cut(0, 1)
  "mend b a"                                     => :mend(1, 0)
  "run 7"                                        => :run(7)
  "settle"                                       => :settle
  "show cards"                                   => :show_cards
}

test mistake {
  "sync"                 => "3: there's no command \"sync\""
  "set a x name=O'Neil"  => "3: a quote or a backslash is left open"
  "book"                 => "3: expected: book NAME [LIMIT...] [unenrolled]"
  "book a"               => "3: there's already a book \"a\""
  "show\nbook c"         => "4: every book has to be declared first"
  "book c lower"         => "3: there's no limit \"lower\""
  "book c name=-1"       => "3: name takes a number from 0 to 4294967295"
  "book c name=1 name=2" => "3: \"name\" is given twice"
  "book ''"              => "3: a book's name or a contact's id can't be empty or hold a control character"
  "delete c x"           => "3: there's no book \"c\""
  "add a x Ann"          => "3: expected KEY=VALUE, and not \"Ann\""
  "add a x phone=home"   => "3: the number \"home\" has no digit"
  "set a x phone=1"      => "3: expected name, company, email or note, and not \"phone\""
  "faults loss=100"      => "3: loss takes a percentage from 0 to 99"
  "faults fire=1"        => "3: there's no fault \"fire\""
  "cut a a"              => "3: expected: cut BOOK BOOK"
  "crash a later"        => "3: expected: crash BOOK [before-write|after-write]"
  "enroll a"             => "3: expected: enroll BOOK OTHER [CARD=ID...]"
  "enroll a b s"         => "3: expected KEY=VALUE, and not \"s\""
  "enroll a b s=x s="    => "3: \"s\" is given twice"
  "limits"               => "3: expected: limits BOOK [LIMIT...]"
  "limits c"             => "3: there's no book \"c\""
  "limits a lower"       => "3: there's no limit \"lower\""
  "limits a phones=x"    => "3: phones takes a number from 0 to 4294967295"
  "show books"           => "3: expected: show [cards]"
  "run 4294967296"       => "3: run takes a number from 0 to 4294967295"
}
