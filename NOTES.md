# Notes

## Open questions about the spec

- **Should a cut word get its end back if one edit both makes the room and adds to it?** It doesn't,
  since the ticket says "once there's room". With `note=12`, typing "code 44, ok" over "Gate code
  44" still loses the rest of "4471". The other choice would turn "Bob M. Jones", typed over
  "Alexandria M", into "Bob Montgomery-Smythe. Jones".

## Rules that must always hold

1. A field that one book can't store is never erased from another for that reason.
2. Editing a phone number on a limited handset leaves the full name exactly as it was. The same
   goes for every other field that the person didn't touch.
3. What a book does to a write, or to a card that it refits, is never taken for a person's edit.
4. A person's edit in an enrolled book reaches every enrolled book, whatever crashes and whichever
   messages are lost, repeated or late, unless a deletion or another edit to the same field beats
   it, or every node that had it is wiped.
5. Once people stop editing and changes arrive, every enrolled book shows the same contacts, as far
   as its present limits allow, and the books stop writing. That holds after any enrollments, wipes
   and changes of limits, under any faults.
6. Changing one word of a name in a book that shortens it never erases the name's other words from
   another book, and once that correction arrives, the books stop writing. The one exception is
   that completion comes first, even where the new word ends in the old text only by chance.
7. Adding words to the end of a text that a book shows whole never gives it words that nobody typed.
8. Adding to the end of a word never puts a book's question marks in place of that word's letters in
   another book.
9. Changing only the part of an email before its "@" never erases its domain from another book.
10. Enrolling a book never changes a value that a person gave a contact in another book, nor brings
    back one that a person removed from it. What a card adds loses to any person's edit of that
    field, or deletion of the contact, even an earlier one that the other node hadn't heard of.
11. Wiping a book erases nothing from any other.
12. Removing words from a card, while leaving its last, never erases a word that the card hid.
13. Once a book has more room, adding punctuation after a cut word never erases the rest of that
    word.

## Other rules

- When two people edit the same field before hearing of each other, the edit that a node noticed
  later wins, and on a tie, the one in the book that was declared later. Deleting a contact competes
  in the same way with any edit to it.
- A book declares its limits truthfully, refuses a write if the card has changed since the node read
  it, and counts the writes that it has taken for each card. It never says who changed what.
- A contact has the same id in every book, and an id is never used twice, even after a deletion.
  Cards that were added separately are only matched up as one person by `enroll`.
- Numbers that differ only in spaces and `( ) - . /` are the same number. A card has it once, and it
  needs a digit.
- A changed number takes the old one's place, and an added one follows the last one that the person
  could see. When a limited book frees a slot, the next hidden number appears in it.
- If a number is removed and typed again before the node looks, it has only moved. The new order
  reaches every book, but a move never beats an edit to that number elsewhere.
- A node only sees what a card ends up as. Edits that undo each other before it looks are no edit,
  and edits to a card that's deleted before it looks are lost with it.
- If two people change the same number to different ones at once, both new numbers are kept.
- A book cuts and respells what a person types, and that's all that its node sees. It refuses a
  field that it omits, or a number that it has no room for, which stops the scenario.
- Words are what spaces separate. That's any of Unicode's space separators, unless the book shows it
  as "?", and each stays the character that it is. An email's "@" separates words as a space does.
- Dropping just the space or the "@" at a cut leaves the full text as it was.
- If one word of a text is new, and the card goes on after it as the text did, the text is completed
  from that place, even where a later word looks the same. That takes a full field, or all the words
  that were in sight. In a full field, the space after the new word is enough, unless that word is
  or ends in the text's next or cut word, as when "Ann Marie Smith" becomes "Ann-Marie ".
- Otherwise, if the card has fewer words and still ends in its last, the text goes on from that
  word's own place, whatever repeats later. A full card that's more like an earlier place goes on
  from there. An email isn't completed so as to have no "@", or a second one.
- Otherwise a text is completed with its hidden part if it still ends in a word of the full text, or
  in four of its characters, at the cut, at the end of a hidden word, or anywhere if the field is
  full. It's never completed from one of its first words that's still in place on the card, and
  not at all if the card showed it whole and still begins with it. An email's card with no "@" is
  never completed from the domain, and one with an "@" only from the domain.
- Otherwise an edit to a name or an email changes one word if the card's last word is new, every
  word before it is unchanged, and either the field is full or the card has as many words as before.
  A word is new if it differs from the one that the card had at its position. The new word, as the
  book cut it, replaces the word at that position in the full text, and all the others stay exactly
  as they were, even if the old text fitted. The spaces before the new word are as typed, and those
  after it are the full text's, unless the book had room for both texts. An "@" that's typed after
  it is never dropped.
- Any other edit to a text keeps the wholly hidden words if any visible word was kept, and else
  replaces it all. In every edit, untouched words get their case and accents back.
- An email's domain is all that follows its first "@". It's kept, however many words change before
  it, if the card has as much of it as before, or the field is full and has the start of it or none.
- For giving case and accents back, and only for that, ASCII punctuation other than "?" also
  separates words. A word that's still changed is compared with the one whose place it took, as the
  card showed it, or with all of that one if it was completed. Each question mark in what it still
  begins with, and then in what it still ends with, gets back the character that it stood for. The
  rest arrives as the book spells it.
- If words were also added or removed beside a changed one, its place is counted from whichever side
  gives the two words most in common, apart from their last character.
- Words that a book shows alike are told apart by their places. Those that the text still begins or
  ends with are matched first. Between them, the ones that are gone are those whose places other
  words have taken, or else the last. A word that's added to isn't taken for a part of the addition.
- Typing what another book's value would look like here keeps that value's full spelling,
  unless only an enrolled card gave it.
- Deleting a card in any book deletes the contact everywhere. An edit that beats the deletion brings
  the whole contact back.
- Every write that a book takes is listed as one echo when it's read back, even if it wasn't
  distorted. A field that a person has edited since is left out. If that leaves no distortion to
  list, the echo says that the write was distorted and then edited.
- A contact with nothing that a book can store is a blank card there.
- A wipe loses the messages that are on their way to or from the book's node, and calls off a crash
  that's still to come. A write that the node hadn't read back is counted, but lists no echo. Cut
  links stay cut, and an unenrolled book can be wiped too.
- Every node learns of an enrollment or a wipe at once, even if it's down or cut off.
- In matching, a character is what a book counts as one. An accent is any mark on an ASCII
  character, or one of U+0300 to U+036F on another. So "ł" isn't "l", and "ß" isn't "ss".
- A card only adds a text to a field that has never had one. A later card's text is compared with
  what the earlier cards added.
- A card's numbers go after all that people have given the contact, even in edits that haven't
  arrived, and after those of earlier enrollments.
- When two enrollments add to the same field before hearing of each other, the earlier one wins.
- A new card is listed under "Edits lifted", at the tick of its enrollment. What a matched card adds
  is not.
- In `CARD=ID`, the card's id ends at the first "=". ID has to be a contact that the other node has
  saved, and may be a deleted one. A card that matches several deleted contacts, and no live one, is
  a mistake too.
- A book's node learns of new limits at once, even if it's down. It drops the writes that were
  waiting, and looks at every card again. A refit is listed neither as an edit nor as an echo.
- An edit from before a refit means what it did under the old limits, and arrives in full even if
  the refit cuts or drops it before it's noticed. A later one to the same text builds on that,
  unless it types back what the card had. They're only noticed, and so compete with others, when the
  node next looks.
- A write that the node hadn't read back before a refit is listed as the old limits distorted it.
- Until the node has rewritten a card, an edit to a text that earlier limits cut or respelled is
  completed and respelled as in a book that still had them. But only the present limit makes a field
  full, and a word that the person changes keeps the case and accents that the book now allows.
- On such a card, a character that the book now keeps, but used to show as "?", arrives as typed.
  It's only taken for one of the card's question marks if it's the very character that the mark
  stood for. A space that's shown as "?" separates words once it's been retyped.
- On a card that has room and is yet to be rewritten, a cut word of a name, company or note gets its
  hidden end back if a space, or ASCII punctuation other than "?", is added straight after it. Words
  may also be added, changed or removed before it, and it keeps its end through further edits. Any
  other character makes a new word, and an end that's typed out isn't added again. In an email, it
  takes a space, and no other change.
- If a cut word shows under four characters and a space is first added after it, it's only known in
  its old position, or if it was the card's only word, or if it follows another word of the card.
- Typing in a field that earlier limits left empty replaces all of the contact's text.
