# Contacts Across Unequal Address Books

This program syncs contacts among simulated address books that truncate, reformat or omit fields,
without spreading that damage. It's for someone like a company's phone administrator, who finds that
handsets shorten names and drop third numbers, and then pass those changes back to the server.

Each book declares its limits, and has a sync *node* that remembers what it wrote and predicts what
will be read back. What matches is an *echo*, and is suppressed. What differs is a person's edit,
which is *lifted* into the full contact and passed on over an unreliable network.

## Running it

Build it, and give it a scenario, in a file or on standard input:

    stet build
    tmp/main examples/handset.txt

That scenario has a server and a limited handset, where someone changes a number:

    book server
    book handset name=12 email=0 phones=2 upper plain-numbers

    add server alex name="Alexandria Montgomery-Smythe" email=alex@example.com phone=555-0101 phone=555-0102 phone=555-0103
    settle
    change-phone handset alex 5550102 5550199
    settle

It prints each book, each edit and every suppressed echo:

    == Tick 8: in sync ==
    Messages: 4 sent, 0 lost, 0 duplicated

    Book server (no limits)
      node up, 1 write, 0 crashes
      alex  name   Alexandria Montgomery-Smythe
            email  alex@example.com
            phone  555-0101
            phone  5550199
            phone  555-0103

    Book handset (name cut at 12, no email, 2 phones, upper case, plain numbers)
      node up, 1 write, 0 crashes
      alex  name   ALEXANDRIA M
            phone  5550101
            phone  5550199

    Edits lifted: 2
      tick 1  server   alex  card   added
      tick 5  handset  alex  phone  added "5550199"
                             phone  removed "555-0102"

    Echoes suppressed: 2
      tick 4  handset  alex  name   wrote "Alexandria Montgomery-Smythe", read "ALEXANDRIA M"
                             email  wrote "alex@example.com", read nothing
                             phone  wrote "555-0101", read "5550101"
                             phone  wrote "555-0102", read "5550102"
                             phone  wrote "555-0103", read nothing
      tick 8  server   alex  card   written with no distortion

A second example takes three books through lost messages, crashes and a cut link:

    tmp/main examples/bad-day.txt --seed 7

The same scenario and seed always give the same run, and nothing is saved between runs. The exit
code is 1 for a mistake in the scenario, 2 for a wrong option or unreadable input, and 3 for lost
output.

## Scenarios

Each line is one command. Words are quoted as in a shell, and `#` begins a comment. Spaces at the
ends of a text are dropped, even in quotes. The books come first. Time only passes in `run` and
`settle`, so edits with neither between them are concurrent.

| Command | What it does |
|-|-|
| `book NAME [LIMIT...] [unenrolled]` | Declares a book and its node. An unenrolled book can be edited, but doesn't sync |
| `add BOOK ID [FIELD=TEXT...]` | A person adds a contact, with `name`, `company`, `email`, `note` and any number of `phone` |
| `set BOOK ID FIELD=TEXT` | A person retypes the name, company, email or note, or clears it with no text |
| `add-phone BOOK ID NUMBER`, `change-phone BOOK ID OLD NEW`, `remove-phone BOOK ID NUMBER` | A person edits a number |
| `delete BOOK ID` | A person deletes a contact |
| `faults [loss=N] [duplicates=N] [crashes=N] [delay=N]` | Sets the chances, from 0 to 99 percent, that a message is lost or repeated and that a busy node crashes and comes back, and the most extra ticks that a message takes. Any that's left out is 0 |
| `crash BOOK [before-write\|after-write]` | Stops the book's node, now or at its next write. People can still edit the book |
| `restart BOOK` | Starts the node again from what it had saved |
| `enroll BOOK OTHER [CARD=ID...]` | Starts an unenrolled book's node with the contacts that OTHER's node has saved, and matches the book's cards to them |
| `wipe BOOK` | Empties the book and leaves it unenrolled. Edits that no other node has received are lost |
| `limits BOOK [LIMIT...]` | Replaces all of the book's limits, as a firmware update might, and refits its cards |
| `cut BOOK BOOK`, `mend BOOK BOOK` | Breaks or restores the link between two nodes |
| `run TICKS` | Lets that much time pass |
| `settle` | Runs until every change has gone as far as it can |
| `show` | Prints the report. It's also printed at the end, unless the last command is a `show` |
| `show cards` | Prints just each book's cards |

| Limit | The book |
|-|-|
| `name=N`, `company=N`, `email=N`, `note=N` | keeps the first N characters, and with 0 omits the field |
| `phones=N` | keeps the first N numbers |
| `upper` | writes texts in upper case |
| `ascii` | drops accents from texts, and writes `?` for other characters outside ASCII |
| `plain-numbers` | drops spaces and `( ) - . /` from numbers |

## Editing a text that a book has shortened

Changing one word of a name changes only that word. With `name=12`, "Chris Williams" shows as "Chris
Willia". If you change Chris to Christopher, the surname drops off the card, but a book with room
gets "Christopher Williams". In the same way, changing an email before its "@" keeps its domain, and
removing words while you leave the last keeps the hidden ones. Words that you leave alone keep their
spelling, even if you add punctuation to them, as in "Wa?esa-Nowak". Any kind of space separates
words, such as a Japanese or a no-break one.

A node only sees what the book kept, so this is a guess, and [Limits](#limits) says where it goes
wrong. To replace a text exactly, edit it in a book that doesn't respell it, and has room for both
the old text and the new, with some to spare. NOTES.md has the exact rules, and says how conflicts
are decided.

## Enrolling a book that already holds cards

Declare the book `unenrolled`, or `wipe` it, and later `enroll` it from any enrolled book. That uses
what the other book's node has saved, so `settle` first if it should include the latest edits.

    enroll handset server s4=moore s5=

A card matches a contact if its name *fits*, and it has a number that the contact has or once had,
or the contact's whole email, ignoring case. A text fits if it's all of the contact's or its start,
ignoring case and accents, with each "?" standing for any one character. An empty text fits
anything. Deleted contacts count only if no live one matches. `s4=moore` matches that card
regardless, and `s5=` matches it to none. If any cards match several contacts, the scenario stops
and names them all, so that you can pair them.

    Enrolled handset from server
      s1 matched alex
        dropped company "OLD CO"
        added phone "5550177"
      s2 new
      s3 deleted bo

A matched card leaves the book, and the node writes the contact in its place. The card adds the
numbers that a live contact never had, and a text for each field that never had one. That loses to
any person's edit of the field, or deletion of the contact, whenever it was made. A text that's
neither added nor fits is dropped, and so is a number that a person had removed. A card that matches
none becomes a new contact.

Matching is a guess, so read what it prints. To correct a guess, pair that card and run the scenario
again.

## Changing a book's limits

    limits handset name=21 phones=3

The limits are written as in `book`, and any that's left out no longer applies. It takes no time,
and works on any book, enrolled or not, even if its node is down or cut off. The book at once
*refits* its cards: it respells and cuts their texts, and drops the fields and numbers that it has
no room for. That isn't a write or an edit, so the other books lose nothing. A wipe keeps the new
limits.

Refitting brings nothing back. If an enrolled book can now keep more, its node writes that once time
passes and it's up. What an unenrolled book drops is gone for good.

An edit that the node hasn't noticed yet still reaches the other books, even if the refit cuts it or
drops it. Until the node has rewritten a card, an edit to it is completed like any other to a
shortened text. So if a handset that has lost its limits still shows "ALEXANDRIA M", changing that
to "Alexa M" gives "Alexa Montgomery-Smythe". Once `ascii` is lifted, new letters arrive as typed,
and the question marks that you leave get their letters back, so "部長 ?? ??" gives "部長 山田 太郎".
Once there's room, a cut word of a name, company or note gets its hidden end back if you add a space
or punctuation straight after it. So "Gate code 44, ring twice" gives "Gate code 4471, ring twice".

## What's proved, and what's only tested

The proofs cover the code that the command runs, but don't say that a run ends. Below, a contact is
*in sync* when every enrolled node has the same copy of it, and each of their books is up to date
with that copy.

These are proved of all the enrolled books together, for any limits and changes to them, edits,
crashes, enrollments and wipes, and whichever messages are lost, repeated or late:

- Once a contact is in sync, a field that nobody types in or removes keeps its full value at every
  node, whatever else people do to the contact. So editing a number leaves the full name alone.
  Enrolling a book may fill a field that never had a value, but changes no other, and brings back
  none that was removed. This assumes that ids are never reused, which is only tested.
- When the books have settled, with no node down and no link cut, every contact is in sync. Each
  book has a card for it unless it's deleted, and the card lacks a field only if the book omits that
  field or is full of other numbers. It has no number that the contact lacks, and each text is the
  full one as the book's present limits cut and respell it.
- Once a contact is in sync, no node writes it to a book until a person edits it, or a book is
  enrolled or gets new limits.
- A node never counts a change as delivered to another node until that node really has it.
- Wiping a book changes no card in another book, and no other node's copy of a contact.
- New limits refit each of the book's cards at once, and count as no write. That step changes no
  other book, and no node's copy of a contact.

These are proved of one node and its book, between its enrollment and a wipe:

- A field that no person touches in this book changes only as other nodes' messages say. That holds
  even if people edit the rest of the card, or the limits change, while a write is waiting, lost in
  a crash or not yet read back.
- Messages give the same contact in any order, however often they're repeated. One with no news
  causes no write and no new update. Every update is acknowledged, and a node sends its latest copy
  to each node that still needs it whenever a send is due.
- A book refuses a write if the card has changed since the node read it.
- A book keeps its first numbers, as many as it has room for. It keeps the start of a text, and all
  of one whose size in bytes is within its limit. It respells a text only if it's declared to.

These are proved of the steps that handle a single card. That the node puts each card through them,
and keeps what they decide, is only tested.

- A card that reads back as predicted is no edit. On any other that's still there, each field that
  differs is recorded as an edit, which beats all that the node has heard of. No other field
  changes, except that a number that was moved takes its new place.
- A refit keeps the edits that the node hadn't noticed. Each is recorded in the same way, however
  little of it the book kept, unless a person has since typed back what was there.
- Reading a card empties a field only if a person who could see it cleared it, and deletes a contact
  only if the card was deleted. Once a card is up to date, no edit to it changes a field that the
  book omits, or a number that stays off the card.
- After an edit to a text, the node remembers the new full text as the one that the card stands for.
- The node decides to write only when that would change what the book shows. It records a write as
  undistorted only if the book kept every field just as it was written.
- When a card is matched in an enrollment, a live contact gains the card's value for each field that
  it never had, and nothing else. A deleted contact gains nothing.
- What a matched card adds loses to any person's edit of that field, whenever it was made, and has
  no effect on whether the contact is deleted.

**Nothing is proved about the words of a text that a person edits,** except that it's empty only if
they cleared it. A wrong guess at its hidden part reaches every book like any other edit.

The following are only tested:

- That a book accepts an edit, that the books do settle, and so that an edit ever arrives.
- Which of two edits wins, and whether a deletion does. Random runs with two to four books, under
  every fault, are compared with a plain model that knows the winner.
- That a corrected text keeps its hidden part, that changing one word of a name keeps the others,
  and that changing an email before its "@" keeps its domain. Names and emails are tried at every
  cut, including names whose words look alike, and in random runs under every fault, which also
  check that the books then stop writing.
- That untouched words get their case and accents back, that adding to a text that's shown whole
  gives it no words that nobody typed, and that adding to the end of a word never puts question
  marks in place of its letters.
- That removing words keeps the hidden ones, that every kind of space separates words, that new
  letters arrive as typed once `ascii` is lifted, and that a cut word gets its end back once there's
  room. These use drawn texts whose words repeat or look alike, most of them at every cut.
- The order of numbers, and so which of them a limited book shows. After edits in one book it's
  compared with the model. After edits in several at once, the runs only check that the books agree.
  Nor is it proved which numbers move on a card that's refitted with unnoticed edits.
- Which contact a card matches, which of its values are listed as dropped, that its numbers go last,
  and that a card that matches none becomes a contact.
- That a wipe empties its book, and that an edit which another node had received still arrives.
  Random runs with wipes and enrollments, under every fault, check that the books agree and stop
  writing, and that old cards change the winner of no edit, even one that's yet to be noticed.
- That new limits cause no write in any other book, and the value of an edit that's made just before
  or after them. Random runs change limits around edits, under every fault, and check the full
  contacts, that each book shows all that it can, and that the books stop writing.
- Just where a book cuts a text that's too long, and how it respells. The proofs take it that a book
  does what it declares, and that a node saves each step whole.
- Reading scenarios, and the report, including its lists of edits and echoes.

The program checks at run time, with a panic, that each number on a card is one that its contact
knows of. It checks some indexes and counters in the same way.

## Limits

### Guessing what an edit meant

An edit can lose hidden words:

- Clearing a shortened text clears its hidden part too.
- A text with no spaces can lose its hidden part, if you change it within four characters of the
  cut.
- An added word can look like a changed one, if it pushes the next off the card. Adding Robert to
  "Chris Willia" leaves "Chris Robert", and Williams is lost.
- If the card ends with a new word that looks like the old text, even by chance, the text is
  completed from there, and the words in between are lost or repeated. With `name=9`, changing Jo to
  Jefferson in "Jo Anderson" leaves just "Jefferson", since both end in "erson".
- If you reword the card and it has no fewer words, the text may go on from a later word that looks
  like its last. With `note=16`, "Is sensitive to" over "Not allergic to nuts, only to milk" gives
  "Is sensitive to milk".
- In a company or a note, a changed word needs room for the space after it. With `company=10`,
  correcting "Microsft Ireland Operations" keeps every word, but with `company=9` it leaves just
  "Microsoft".
- A note that really begins again with its first word can lose text, since no text is completed from
  a first word that's still in place.
- An `ascii` book shows a Japanese or a no-break space as "?", so the words on each side are one
  word there, and changing one can lose the other. So can changing a word beside a tab or a line
  break, in any book.

An edit can also keep or repeat words that you didn't want:

- A new name can look like one changed word. "Alexandrina Jones" typed over "Alexandria M" keeps the
  old surname, since the book kept none of "Jones".
- A retyped company or note can keep hidden words, or lose them. With `company=10`, typing "Acme
  Ltd" over "Acme Holdings International" gives "Acme Ltd International", and typing "Volkswagen"
  replaces it all. A wholly new company whose first word and space just fill the field keeps the old
  one's other words, so "Microsoft Corp" gives "Microsoft Holdings International".
- A new address that's cut before its "@" gets the old domain. With `email=10`, typing
  "bob.jensen@post.dk" over "alexandria@example.com" gives "bob.jensen@example.com". So does one
  that's cut where its domain still looks like the old one.
- Hidden words can be repeated when they're typed out, swapped or hyphenated. With `name=12`, "Dr
  Lee ENT" over "Dr Alexander Lee" gives "Dr Lee ENT Lee", and "Chris Williams" over "Williams,
  Chris" gives "Chris Williams, Chris".

A word that you edit takes on its book's damage:

- A word that the book cuts arrives cut. With `name=10`, Christopher arrives as "Christophe".
- A word that's edited in an `upper` or `ascii` book arrives as that book spells it, except for the
  question marks in what it still begins or ends with. So "S?ren" arrives as "Søren", but "Wa?esas"
  as "Wałesas". Where question marks stand side by side, or a word is split or joined, they may get
  the wrong characters or none.
- An `ascii` book can turn a new character into the old one, so "£60" typed over "€50" gives "€60".
  The same goes for a question mark that you type at the start or the end of a new word, so "Why?"
  over "山田" gives "Why田".
- If two words look alike in the book, as in "?? ??", and you remove one, or change one while adding
  or removing other words, the wrong one may be kept.

A card that has more room, and is yet to be rewritten, has some limits of its own:

- Typing in a field that the old limits left empty replaces the text that the other books have.
- A letter, a digit, a "?" or punctuation outside ASCII after a cut word makes a new word, as in
  "Gate code 4499", and doesn't bring its end back.
- The card has to have room before the edit. So one edit that both makes the room, by removing
  words, and adds to a cut word doesn't get its end back.
- A cut word of under four characters can be missed, if you add only a space after it and leave none
  of the words before it.
- A new text that has the cut word by chance can get its end, so "I'm away" over a cut "Microsoft
  Ireland" gives "Ireland'm away".

### Conflicts, numbers and wipes

- An edit counts from when its node notices it, so an older edit or deletion wins if its node was
  down.
- A handset's edit can undo another book's change to text that the handset hid, if it hasn't heard
  of that change yet.
- A changed number can go last, and so drop off a limited book, if another book has just moved the
  one above it.
- Numbers that look alike can count as two, as when one has a non-breaking hyphen. A number in
  full-width digits is refused.
- The report doesn't mention the edits that a wipe loses.

### Matching cards in an enrollment

Matching leaves a duplicate when:

- The card shares no number and no whole email with the contact. A name alone isn't enough. Nor is
  an email that was cut, lost its accents or has since changed, or a number with another prefix,
  such as +1 555 0101 for 555 0101.
- The card's name isn't the start of the contact's present one. That covers "Mum", "Moore, Alex", a
  name from before a change, one that's longer than the contact's, and "Walesa" for "Wałęsa".
- The other node hasn't heard of the contact yet, or of the name, number or email on the card.
- Two cards are the same new person, in one book, or in two that are enrolled before the second
  hears of the first.

A duplicate keeps all that's on its card, so it can show a person who was deleted, or a number that
was removed from the real contact.

It picks the wrong person when just one contact matches, and that's someone else:

- People share a number or an email, such as a switchboard's, or a number has passed from one to
  another, and the card's name is short, empty or mostly question marks. "ALEX" matches Alexandria.
- The card is of someone who was deleted, and a live contact matches it too.
- The card is of someone new, and a deleted contact matches it. Nothing on the card is then kept.

The wrong contact gains the card's new numbers and texts, and the rest of the card is lost.

Even the right contact can gain a card's damage. An enrolled card's cut email, such as "alexandria",
can fill a field that never had one.

### Size and speed

- 20,000 contacts reach five books in about 7 seconds. A whole run that refits 20,000 edited cards
  twice, and rewrites them, takes just over a second.
- A restart rereads every card, so frequent crashes slow a large run down, and `settle` can take
  very long with every fault near 99 percent.
- A long outage is slow to simulate, since all that's owed is sent again and again. With 20,000
  contacts owed to a node that's down, `run 20000` takes over a minute.
- Enrolling 5,000 cards among 20,000 contacts takes under a second, or about 2 if they all share a
  number. The message about cards that match several contacts has no limit: if each of those cards
  matched every contact, it would be 750 MB long, and take 17 seconds and 5 GB of memory.

## The code

A node's rules are in src/entry.stet (echoes and writes), lift.stet (edits), contact.stet (merging)
and node.stet (messages and restarts). Enrolling uses fit.stet and matching.stet to match cards, and
addition.stet for what they add. book.stet, network.stet and world.stet are the simulation, and
scenario.stet, play.stet and report.stet are the command.

restore.stet works out the full text of an edit, which typing.stet describes. It asks meaning.stet
which hidden words belong to it, cut_word.stet about a cut word that's been added to, and
respell.stet for case and accents. They compare texts by letters.stet and words.stet.

promises.stet states the promises for one node and its book, and world_promises.stet for all the
books. agreement.stet has the facts that each step of the world has to keep. Each module's tests are
beside it, model.tests has the random runs, and edits.tests has whole scenarios about edited texts.
