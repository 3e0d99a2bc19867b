# Notes

## Rules that must always hold

1. Nothing is erased from a book because another book can't store it, or is wiped.
2. What a book does to a write, or to a card that it refits, is never taken for a person's edit. So
   editing a phone number on a limited handset leaves the full name exactly as it was, and the same
   goes for every other field that the person didn't touch.
3. A person's edit in an enrolled book reaches every enrolled book, whatever crashes and whichever
   messages are lost, repeated or late, unless a deletion or another edit to the same field beats
   it, or every node that had it is wiped.
4. Once people stop editing and changes arrive, every enrolled book shows the same contacts, as far
   as its present limits allow, and the books stop writing. That holds after any edits,
   enrollments, wipes and changes of limits, under any faults.
5. These edits to a shortened text never erase its other parts from another book:
   - Changing one word of a name keeps the other words. The one exception is that completion comes
     first, even where the new word ends in the old text only by chance.
   - Changing only the part of an email before its "@" keeps the domain.
   - Removing words from a card, while leaving its last, keeps the words that the card hid.
   - Once a book has more room, adding punctuation after a cut word keeps the rest of that word.
6. Adding words to the end of a text that a book shows whole never gives it words that nobody typed.
7. Adding to the end of a word never puts a book's question marks in place of that word's letters in
   another book.
8. Enrolling a book never changes a value that a person gave a contact in another book, nor brings
   back one that a person removed from it. What a card adds loses to any person's edit of that
   field, or deletion of the contact, even an earlier one that the other node hadn't heard of.

## Other rules

### Books, edits and echoes

- A contact has the same id in every book, and an id is never used twice, even after a deletion.
  Cards that were added separately are only matched up as one person by `enroll`.
- A book counts the writes that it has taken for each card, but never says who changed what. A
  contact with nothing that it can store is a blank card there.
- A book cuts and respells what a person types. It refuses a field that it omits, or a number that
  it has no room for, which stops the scenario.
- A node only sees what a card ends up as. Edits that undo each other before it looks are no edit,
  and edits to a card that's deleted before it looks are lost with it.
- When two people edit the same field before hearing of each other, the edit that a node noticed
  later wins, and on a tie, the one in the book that was declared later. Deleting a card deletes the
  contact everywhere, and competes in the same way with any edit to it. An edit that beats the
  deletion brings the whole contact back.
- Typing what another book's value would look like here keeps that value's full spelling, unless
  only an enrolled card gave it.
- Every write that a book takes is listed as one echo when it's read back, even if it wasn't
  distorted. A field that a person has edited since is left out. If that leaves no distortion to
  list, the echo says that the write was distorted and then edited.

### Numbers

- Numbers that differ only in spaces and `( ) - . /` are the same number. A card has it once, and it
  needs a digit.
- A changed number takes the old one's place, and an added one follows the last one that the person
  could see. When a limited book frees a slot, the next hidden number appears in it.
- If a number is removed and typed again before the node looks, it has only moved. The new order
  reaches every book, but a move never beats an edit to that number elsewhere.
- If two people change the same number to different ones at once, both new numbers are kept.

### What an edit to a shortened text means

Spaces separate words, and each stays the character that it is. An email's "@" separates them too. A
word is new if it differs from the one that the card had at its position. The first of these rules
that fits decides.

1. **A dropped separator.** Dropping just the space or the "@" at a cut leaves the full text as it
   was.
2. **A changed word that the old text follows.** If one word is new, and the card goes on after it
   as the text did, the text is completed from that place, even where a later word looks the same.
   That takes a full field, or all the words that were in sight. In a full field, the space after
   the new word is enough, unless that word is or ends in the text's next or cut word, as when "Ann
   Marie Smith" becomes "Ann-Marie ".
3. **Completion.** The text goes on from the earlier of these two places:
   - If the card has fewer words and still ends in its last, that word's own place, whatever repeats
     later. An email isn't completed so as to have no "@", or a second one.
   - The place that's most like the card's ending. The card has to end in a word of the full text,
     or in four of its characters, at the cut, at the end of a hidden word, or anywhere if the field
     is full. That's never one of the text's first words that's still in place on the card, and
     there's no such place if the card showed the text whole and still begins with it. For an email,
     it's in the domain if the card has an "@", and otherwise before it.
4. **A changed last word.** An edit to a name or an email changes one word if the card's last word
   is new, every word before it is unchanged, and either the field is full or the card has as many
   words as before. The new word replaces the one at that position in the full text, and all the
   others stay exactly as they were, even if the old text fitted. The spaces before the new word are
   as typed, and those after it are the full text's, unless the book had room for both texts. An "@"
   that's typed after it is never dropped.
5. **Any other edit** keeps the wholly hidden words if any visible word was kept, and else replaces
   it all.

Whichever rule decides, an email's domain, which is all that follows its first "@", is kept if the
card has as much of it as before, or the field is full and has the start of it or none.

A tab, a line break or a form feed is part of a word, and so is a space or an "@" that carries an
accent. They only separate words in asking whether any visible word was kept. At the end of a card,
the first three also count as spaces that can be dropped.

### Giving case and accents back

- For this alone, ASCII punctuation other than "?" also separates words.
- Words that a book shows alike are told apart by their places. Those that the text still begins or
  ends with are matched first. Between them, the ones that are gone are those whose places other
  words have taken, or else the last. A word that's added to isn't taken for a part of the addition.
- A changed word is compared with the one whose place it took, as the card showed it, or with all of
  that one if it was completed. Its start is compared first, and then its end. If words were also
  added or removed beside it, its place is counted from whichever side gives the two words most in
  common, apart from their last character.

### Enrolling and wiping

- Every node learns of an enrollment or a wipe at once, even if it's down or cut off.
- In matching, a character is what a book counts as one. An accent is any mark on an ASCII
  character, or one of U+0300 to U+036F on another. So "ł" isn't "l", and "ß" isn't "ss".
- In `CARD=ID`, the card's id ends at the first "=". ID has to be a contact that the other node has
  saved, and may be a deleted one. A card that matches several deleted contacts, and no live one, is
  a mistake too.
- The first card to fill a field wins. A later card's text is compared with what the earlier cards
  added, and of two enrollments that haven't heard of each other, the earlier one wins.
- A card's numbers go after all that people have given the contact, even in edits that haven't
  arrived, and after those of earlier enrollments.
- A new card is listed under "Edits lifted", at the tick of its enrollment. What a matched card adds
  is not.
- A wipe loses the messages that are on their way to or from the book's node, and calls off a crash
  that's still to come. A write that the node hadn't read back is counted, but lists no echo. Cut
  links stay cut, and an unenrolled book can be wiped too.

### New limits

- The book's node learns of them at once, drops the writes that were waiting, and looks at every
  card again. A refit lists no echo, and a write that the node hadn't read back is listed as the old
  limits distorted it.
- An edit from before a refit means what it did under the old limits. A later one to the same text
  builds on that, unless it types back what the card had. They're only noticed, and so compete with
  others, when the node next looks.
- On a card that's yet to be rewritten, only the present limit makes a field full, and a word that
  the person changes keeps the case and accents that the book now allows. A character that the book
  used to show as "?" is only taken for one of the card's question marks if it's the very character
  that the mark stood for. A space that's shown as "?" separates words once it's been retyped.
- A cut word gets its end back even if words are added, changed or removed before it, and keeps that
  end through further edits. An end that's typed out isn't added again. In an email, it takes a
  space after the word, and no other change.
- If a cut word shows under four characters and a space is first added after it, it's only known in
  its old position, or if it was the card's only word, or if it follows another word of the card.
