# Reviews

Bugs 3 and 7 are still open. The others have been fixed.

## 2027-01-07, at c513979

Three bugs were found. Each puts a wrong text in every book, with no warning. They mostly come from
editing a card after `limits`, before its node has rewritten it. That's a couple of ticks, or as
long as the node is down.

### What was tried

- The examples and the ticket's cases, which all pass, and odd quoting, limits and characters.
- 5,000 random scenarios that mix edits, refits, crashes, lost messages, wipes and enrollments. None
  panicked or failed to settle, and the enrolled books agreed once their limits were lifted. In
  those without wipes, each write had one echo.
- About 330,000 edits to one word, to the end of a text or before an email's "@", each compared with
  what the person meant. They were made before a refit, after one, and without one.
- 100 books, a million idle ticks, 20,000 contacts owed to a node that's down, a note of 20,000
  words and a card with 999 numbers. Each took under 4 seconds.

### Bug 1: once `ascii` is lifted, typed letters are mixed up with the old text's

    book server
    book handset name=12 ascii
    add server c name="Ольга Александрова"
    settle
    limits handset
    set handset c name="Ольга Попова"
    settle
    show cards

The name should be "Ольга Попова". The book kept every letter that was typed, and the new surname
doesn't end in any part of the old one. NOTES.md says that a changed word keeps the spelling that
the book now allows. Both books get **"Ольга Поповандрова"**. Without `ascii` on the second line,
the answer is right.

The same happens in these, which each break a rule of NOTES.md:

| Limits, before and after | Full name | Typed | Should be | Is |
|-|-|-|-|-|
| `name=9 ascii`, `name=9` | Иван Иванович Петров | Станислав | Станислав Иванович Петров (rule 6) | Станислав Петров |
| `ascii`, none | Иван Петров | Олег ???? ?????? | Олег Иван Петров (untouched words get their spelling back) | Олег ???? Петров |
| `ascii`, none | 山田 太郎 | 部長 ?? ?? | 部長 山田 太郎 (the same) | 部長 太郎 ?? |

In the last two, the handset's question marks replace a name on the server, which is the damage that
SPEC.md rules out. "Dr ?? ??" rightly gives "Dr 山田 太郎".

### Bug 2: once there's room, adding punctuation after a cut word erases the rest of that word

    book server
    book handset note=12
    add server c note="Gate code 4471"
    settle
    limits handset
    set handset c note="Gate code 44, ring twice"
    settle
    show cards

The note should be "Gate code 4471, ring twice". The person only added to the end of what the card
showed, and NOTES.md says "Words that are added after a cut word leave it whole". Both books get
**"Gate code 44, ring twice"**, so the code is lost everywhere. Without the comma, it's kept.

With `name=12` lifted, "Chris Willia, PhD" and "Dr Chris Willia Jr" both cut "Williams" on the
server too. With `name=8 ascii` lifted, adding "-山田" to "Muller ?", which stands for
"Müller 太郎", gives "Müller ?-山田". That puts a question mark in place of a letter, against rule 8.

### Bug 3: hidden words that a person types out are then added a second time

    book server
    book handset name=12
    add server c name="Alexandria Mary Smith"
    settle
    limits handset
    set handset c name="Alexandria Mary Smith Jr"
    settle
    show cards

The name should be just as typed, since it's the whole old name and one more word. Both books get
**"Alexandria Mary Smith Jr Smith"**. NOTES.md's rule for "any other edit" keeps hidden words, but
no owner would want them twice. With a `settle` after `limits`, the answer is right.

- "Alexandria Mary Smith-Jones" gives "Alexandria Mary Smith-Jones Smith".
- With `note=14` lifted, retyping "Call before delivery or use side door" and adding ". Dog in yard"
  gives "Call before delivery or use side door. Dog in yard or use side door".
- It can happen without `limits`. With `name=12`, typing "Dr Lee ENT" over "Dr Alexander Lee" gives
  "Dr Lee ENT Lee".

### For the owner to decide

README.md or NOTES.md allows each of these. All were tried, and each could hurt a user.

- **An old edit beats a newer one if its node was down.** Crash the handset, and change a name
  there. Ten ticks later, change it on the server, and then restart the handset. Its older name
  wins. An older deletion likewise deletes a contact that has since been edited.
- **Typing in a field that a refit has just made available erases a text that the person never
  saw.** With `note=0` lifted, typing "Driver" replaces "Allergic to nuts" everywhere. Clearing a
  shortened text also clears its hidden part.
- **A shortened email can become an address that nobody has.** With `email=10`,
  "bob.jensen@post.dk" over "alexandria@example.com" gives "bob.jensen@example.com".
- **Editing a shortened name can lose a word, or keep a wrong one.** With `name=12`, adding Robert
  to "Chris Willia" loses Williams, and "Alexandrina Jones" keeps the old surname. With `name=9`,
  changing Jo to Jefferson loses Anderson. One matching initial is enough: with `name=10`, changing
  Mary to Jane in "Jean-Luc Mary Johnson" gives "Jean-Luc Johnson".
- **A retyped company can keep old words.** With `company=10`, "Acme Ltd" over "Acme Holdings
  International" gives "Acme Ltd International".
- **An edited word takes on the handset's damage.** "Christopher" arrives as "Christophe" with
  `name=10`, and adding an "s" to "Wałęsa" in an `ascii` book gives "Wałesas".
- **Enrolling can guess wrong.** A card "ALEX" that shares a switchboard number gives its note and
  mobile number to Alexandria Smith. If she was deleted, the card is thrown away. A card "Mum" with
  a deleted contact's number brings that person back as a new contact.
- **A wipe loses an edit that no other node has,** and nothing in the report says so.

## 2027-01-07, second review, at 56ac542

Four more bugs were found, and none needs `limits`. Bugs 4 to 6 erase words from every book, with no
warning, after one small edit on a handset. The code hasn't changed, so bugs 1 to 3 are still open.

### What was tried

- Everyday edits to 16 names, companies and notes, at each cut from 6 to 30: removing, changing,
  joining and hyphenating words, adding a comma or a title, and correcting a letter.
- Spaces outside ASCII, Chinese, Japanese and Cyrillic texts, and emails that hold two addresses.
- 4,000 random scenarios of odd Unicode, such as stray accents, flags, joiners and control
  characters, with edits and refits. None panicked or failed to settle.
- The order of numbers after edits in two books, and enrolling damaged cards and from a stale node.
- CRLF, a link, a folder, a full disk, and the report piped back in. All were handled properly.
- 20,000 contacts with 5,000 edits settled one by one, with bad-day.txt's faults, or with
  `delay=1000`, and a number changed 3,000 times. Each took under 6 seconds. A long outage is slower,
  as the last item below says.

### Bug 4: removing a word from a shortened text can erase hidden words too

    book server
    book handset note=16
    add server c note="Not allergic to nuts, only to milk"
    settle
    set handset c note="Allergic to"
    settle
    show cards

The handset showed "Not allergic to ", and the person took out the "Not". The note should be
"Allergic to nuts, only to milk", since they never saw the rest. Both books get **"Allergic to
milk"**. README.md only warns of this where the card ends with a *new* word, and "to" was left alone.

It takes a cut just after a space, and a last word that comes again in the hidden part.

| Limit | Full text | Typed | Should be | Is |
|-|-|-|-|-|
| `note=16` | Please call the office before the driver leaves | call the | call the office before the driver leaves | call the driver leaves |
| `name=12` | Dr Maria de la Cruz de Leon | Maria de | Maria de la Cruz de Leon | Maria de Leon |

With `note=15` or `note=17`, removing "Please" gives the right answer.

### Bug 5: one more letter in a note or a company erases the word that it pushes off the card

    book server
    book handset note=16
    add server c note="Call after six never on Sundays"
    settle
    set handset c note="Call after six, n"
    settle
    show cards

The handset showed "Call after six n", and the person only added a comma. The note should be "Call
after six, never on Sundays". Both books get **"Call after six, on Sundays"**.

With `company=10`, correcting "Microsft I" to "Microsoft I" turns "Microsft Ireland Operations" into
**"Microsoft "** everywhere. That's the handset's cut spread back, which SPEC.md is meant to stop.

NOTES.md says that a text is completed if one word is new, the field is full, and the card goes on
after that word as the text did. Both cards go on with a space, which only the book's cut can leave
there. Its rule for "any other edit" would allow these answers, but no owner would want them. Both
edits come out right with one more character of room, or in a name.

### Bug 6: changing one word of a name erases the other, if the space between them isn't ASCII

The space in both names here is U+3000, the one that a Japanese keyboard types.

    book server
    book handset name=4
    add server c name="山田　太郎"
    settle
    set handset c name="佐々木　太郎"
    settle
    show cards

The name should be "佐々木　太郎", by rule 6 of NOTES.md, where "words are what spaces separate". It is
with an ASCII space. Here the server gets **"佐々木　"**, and the given name is gone from every book.

- Changing the card's "山田　太" to "佐藤　太" gives "佐藤　太", and loses the hidden 郎.
- A no-break space (U+00A0), as in text pasted from a web page, does the same. With one in "Chris
  Williams" and `name=12`, README.md's own example of changing Chris to Christopher loses Williams.
- With `upper` and either space, changing CHRIS to KRIS turns the untouched "McDonald" into
  "MCDONALD".

### Bug 7: a changed number loses its place if another book has just moved the one above it

    book server
    book handset phones=2
    add server c phone=101 phone=102 phone=103
    settle
    remove-phone server c 101
    add-phone server c 101
    run 1
    change-phone handset c 102 199
    settle
    show cards

The server has moved 101 to the end, so 102 is first. The order should be 199, 103, 101, since
NOTES.md says "A changed number takes the old one's place". It's **103, 101, 199**, so the number
that the person has just corrected drops off their handset. The server still has it.

`run 2` does the same, and `run 3` gives the right order. So does a plain `crash handset` before the
move, but after `crash handset before-write` it goes wrong for as long as the node is down.

### For the owner to decide

README.md or NOTES.md allows each of these, or is silent on it. All were tried, and none is in the
first review's list.

- **Swapping a first name and a surname repeats one.** With `name=12`, typing "Chris Williams" over
  "Williams, Chris" gives "Chris Williams, Chris". It happens even if both fit: "Johnny Smith" over
  "Smith Johnny" gives "Johnny Smith Johnny".
- **Hyphenating a surname repeats half of it.** With `name=13`, changing "Anne Smith Jo" to "Anne
  Smith-Jo" gives "Anne Smith-Jo Jones".
- **A text with no spaces loses all of its hidden part** when a change is within four characters of
  the cut. With `note=10`, changing 4471 to 4472 in "门禁密码4471，请在下午六点以后送货" leaves
  "门禁密码4472，请".
- **An `ascii` book turns a new character into the old one.** "Price £60" typed over "Price €50"
  gives "Price €60". "Иван Сидоров" over "Иван Петров" gives "Иван Петров?", and "Иван Ким" gives
  "Иван Пет".
- **A handset can undo a change that it could never have shown.** With `name=12` and the link cut,
  the server changes "Alexandria Smith" to "Alexandria Sorensen". The handset then changes
  "Alexandria S" to "Alexa S". Every book ends with "Alexa Smith".
- **Enrolling spreads a card's damage into an empty field.** A card from a book with `email=10` gives
  the contact the email "alexandria". A later card's whole "alexandria@example.com" is then dropped.
- **Numbers that look the same can count as two.** "555-0102" differs from the same digits with a
  non-breaking hyphen (U+2011), and `plain-numbers` keeps no-break spaces. A number in full-width
  digits is refused as having no digit.
- **A long outage is slow to simulate,** since every contact that's owed is sent again every two
  ticks. With 20,000 owed to a node that's down, `run 20000` sends 200 million messages and takes 80
  seconds. 5,000 edits, each with a `settle`, take 40. With the node up, each takes under a second.
