# Contacts Across Unequal Address Books

Syncs contacts among simulated address books that truncate, reformat or omit fields, without
spreading that damage. Each book declares its limits. Its sync node remembers what it wrote and
predicts what will be read back. What matches is an *echo*, and is suppressed. What differs is a
person's edit, which is lifted into the full contact and passed on over an unreliable network.

## Running it

Build it with `stet build`, and give it a scenario, in a file or on standard input:

    tmp/main examples/handset.txt
    tmp/main examples/bad-day.txt --seed 7

The first has a server and a limited handset, where someone changes a number:

    book server
    book handset name=12 email=0 phones=2 upper plain-numbers

    add server alex name="Alexandria Montgomery-Smythe" email=alex@example.com phone=555-0101 phone=555-0102 phone=555-0103
    settle
    change-phone handset alex 5550102 5550199
    settle

It prints each book, each edit and every suppressed echo:

    == Tick 8: in sync ==
    Messages: 4 sent, 0 lost, 0 duplicated

    Book server (no limits)
      node up, 1 write, 0 crashes
      alex  name   Alexandria Montgomery-Smythe
            email  alex@example.com
            phone  555-0101
            phone  5550199
            phone  555-0103

    Book handset (name cut at 12, no email, 2 phones, upper case, plain numbers)
      node up, 1 write, 0 crashes
      alex  name   ALEXANDRIA M
            phone  5550101
            phone  5550199

    Edits lifted: 2
      tick 1  server   alex  card   added
      tick 5  handset  alex  phone  added "5550199"
                             phone  removed "555-0102"

    Echoes suppressed: 2
      tick 4  handset  alex  name   wrote "Alexandria Montgomery-Smythe", read "ALEXANDRIA M"
                             email  wrote "alex@example.com", read nothing
                             phone  wrote "555-0101", read "5550101"
                             phone  wrote "555-0102", read "5550102"
                             phone  wrote "555-0103", read nothing
      tick 8  server   alex  card   written with no distortion

The same scenario and seed always give the same run, and nothing is saved between runs. The exit
code is 1 for a mistake in the scenario, 2 for a wrong option or unreadable input, and 3 for lost
output.

## Scenarios

Each line is one command. Words are quoted as in a shell, and `#` begins a comment. The books come
first. Time only passes in `run` and `settle`, so edits with neither between them are concurrent.

| Command | What it does |
|-|-|
| `book NAME [LIMIT...]` | Declares a book and its node |
| `add BOOK ID [FIELD=TEXT...]` | A person adds a contact, with `name`, `company`, `email`, `note` and any number of `phone` |
| `set BOOK ID FIELD=TEXT` | A person retypes the name, company, email or note, or clears it with no text |
| `add-phone BOOK ID NUMBER`, `change-phone BOOK ID OLD NEW`, `remove-phone BOOK ID NUMBER` | A person edits a number |
| `delete BOOK ID` | A person deletes a contact |
| `faults [loss=N] [duplicates=N] [crashes=N] [delay=N]` | Sets the chances, from 0 to 99 percent, that a message is lost or repeated and that a busy node crashes and comes back, and the most extra ticks that a message takes. Any that's left out is 0 |
| `crash BOOK [before-write\|after-write]` | Stops the book's node, now or at its next write. People can still edit the book |
| `restart BOOK` | Starts the node again from what it had saved |
| `cut BOOK BOOK`, `mend BOOK BOOK` | Breaks or restores the link between two nodes |
| `run TICKS` | Lets that much time pass |
| `settle` | Runs until every change has gone as far as it can |
| `show` | Prints the report, which is always printed at the end |

| Limit | The book |
|-|-|
| `name=N`, `company=N`, `email=N`, `note=N` | keeps the first N characters, and with 0 omits the field |
| `phones=N` | keeps the first N numbers |
| `upper` | writes texts in upper case |
| `ascii` | drops accents from texts, and writes `?` for other characters outside ASCII |
| `plain-numbers` | drops spaces and `( ) - . /` from numbers |

NOTES.md says how conflicts and edits to shortened texts are decided. 20,000 contacts reach five
books in about 7 seconds. A restart rereads every card, so frequent crashes slow a large run down,
and `settle` can take very long with every fault near 99 percent.

## What's proved, and what's only tested

Proved of one node and its book, for any limits, cards and saved state, in calls that return:

- A card that reads back as predicted changes nothing in the full contact. Otherwise only the fields
  that differ from the prediction change, and only a deleted card deletes a contact.
- Once the node has brought a card up to date, no edit changes a detail that the book omits or a
  number that stays off the card, and adding, changing or removing a number leaves the full name
  exactly as it was.
- The node writes only when that would change what the book shows. With no new edit or message, a
  write's echo causes no other write and nothing to pass on.
- A book refuses a write if its card is no longer what the node read.

It's also proved that merging copies of a contact gives the same fields in any order, and however
often one is repeated.

Only tested:

- That edits reach every book and the whole system goes quiet, despite crashes, cut links and lost,
  repeated or late messages. Random runs with two to four books are compared with a plain model.
- The value that an edit is lifted to, including the hidden part of a shortened text, and the order
  of numbers.
- Exactly how a book cuts and respells. The proofs take it that a book does what it declares.
- Reading scenarios, and the report.

## The code

A node's rules are in src/entry.stet (echoes and writes), lift.stet and restore.stet (edits),
contact.stet (merging) and node.stet (messages and restarts). promises.stet proves them together
with a book. book.stet, network.stet and world.stet are the simulation, and scenario.stet, play.stet
and report.stet are the command.
