# Reviews

## 2027-01-07, at c513979

Three bugs were found. Each puts a wrong text in every book, with no warning. They mostly come from
editing a card after `limits`, before its node has rewritten it. That's a couple of ticks, or as
long as the node is down.

### What was tried

- The examples and the ticket's cases, which all pass, and odd quoting, limits and characters.
- 5,000 random scenarios that mix edits, refits, crashes, lost messages, wipes and enrollments. None
  panicked or failed to settle, and the enrolled books agreed once their limits were lifted. In
  those without wipes, each write had one echo.
- About 330,000 edits to one word, to the end of a text or before an email's "@", each compared with
  what the person meant. They were made before a refit, after one, and without one.
- 100 books, a million idle ticks, 20,000 contacts owed to a node that's down, a note of 20,000
  words and a card with 999 numbers. Each took under 4 seconds.

### Bug 1: once `ascii` is lifted, typed letters are mixed up with the old text's

    book server
    book handset name=12 ascii
    add server c name="Ольга Александрова"
    settle
    limits handset
    set handset c name="Ольга Попова"
    settle
    show cards

The name should be "Ольга Попова". The book kept every letter that was typed, and the new surname
doesn't end in any part of the old one. NOTES.md says that a changed word keeps the spelling that
the book now allows. Both books get **"Ольга Поповандрова"**. Without `ascii` on the second line,
the answer is right.

The same happens in these, which each break a rule of NOTES.md:

| Limits, before and after | Full name | Typed | Should be | Is |
|-|-|-|-|-|
| `name=9 ascii`, `name=9` | Иван Иванович Петров | Станислав | Станислав Иванович Петров (rule 6) | Станислав Петров |
| `ascii`, none | Иван Петров | Олег ???? ?????? | Олег Иван Петров (untouched words get their spelling back) | Олег ???? Петров |
| `ascii`, none | 山田 太郎 | 部長 ?? ?? | 部長 山田 太郎 (the same) | 部長 太郎 ?? |

In the last two, the handset's question marks replace a name on the server, which is the damage that
SPEC.md rules out. "Dr ?? ??" rightly gives "Dr 山田 太郎".

### Bug 2: once there's room, adding punctuation after a cut word erases the rest of that word

    book server
    book handset note=12
    add server c note="Gate code 4471"
    settle
    limits handset
    set handset c note="Gate code 44, ring twice"
    settle
    show cards

The note should be "Gate code 4471, ring twice". The person only added to the end of what the card
showed, and NOTES.md says "Words that are added after a cut word leave it whole". Both books get
**"Gate code 44, ring twice"**, so the code is lost everywhere. Without the comma, it's kept.

With `name=12` lifted, "Chris Willia, PhD" and "Dr Chris Willia Jr" both cut "Williams" on the
server too. With `name=8 ascii` lifted, adding "-山田" to "Muller ?", which stands for
"Müller 太郎", gives "Müller ?-山田". That puts a question mark in place of a letter, against rule 8.

### Bug 3: hidden words that a person types out are then added a second time

    book server
    book handset name=12
    add server c name="Alexandria Mary Smith"
    settle
    limits handset
    set handset c name="Alexandria Mary Smith Jr"
    settle
    show cards

The name should be just as typed, since it's the whole old name and one more word. Both books get
**"Alexandria Mary Smith Jr Smith"**. NOTES.md's rule for "any other edit" keeps hidden words, but
no owner would want them twice. With a `settle` after `limits`, the answer is right.

- "Alexandria Mary Smith-Jones" gives "Alexandria Mary Smith-Jones Smith".
- With `note=14` lifted, retyping "Call before delivery or use side door" and adding ". Dog in yard"
  gives "Call before delivery or use side door. Dog in yard or use side door".
- It can happen without `limits`. With `name=12`, typing "Dr Lee ENT" over "Dr Alexander Lee" gives
  "Dr Lee ENT Lee".

### For the owner to decide

README.md or NOTES.md allows each of these. All were tried, and each could hurt a user.

- **An old edit beats a newer one if its node was down.** Crash the handset, and change a name
  there. Ten ticks later, change it on the server, and then restart the handset. Its older name
  wins. An older deletion likewise deletes a contact that has since been edited.
- **Typing in a field that a refit has just made available erases a text that the person never
  saw.** With `note=0` lifted, typing "Driver" replaces "Allergic to nuts" everywhere. Clearing a
  shortened text also clears its hidden part.
- **A shortened email can become an address that nobody has.** With `email=10`,
  "bob.jensen@post.dk" over "alexandria@example.com" gives "bob.jensen@example.com".
- **Editing a shortened name can lose a word, or keep a wrong one.** With `name=12`, adding Robert
  to "Chris Willia" loses Williams, and "Alexandrina Jones" keeps the old surname. With `name=9`,
  changing Jo to Jefferson loses Anderson. One matching initial is enough: with `name=10`, changing
  Mary to Jane in "Jean-Luc Mary Johnson" gives "Jean-Luc Johnson".
- **A retyped company can keep old words.** With `company=10`, "Acme Ltd" over "Acme Holdings
  International" gives "Acme Ltd International".
- **An edited word takes on the handset's damage.** "Christopher" arrives as "Christophe" with
  `name=10`, and adding an "s" to "Wałęsa" in an `ascii` book gives "Wałesas".
- **Enrolling can guess wrong.** A card "ALEX" that shares a switchboard number gives its note and
  mobile number to Alexandria Smith. If she was deleted, the card is thrown away. A card "Mum" with
  a deleted contact's number brings that person back as a new contact.
- **A wipe loses an edit that no other node has,** and nothing in the report says so.
