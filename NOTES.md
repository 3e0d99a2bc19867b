# Notes

## Open questions about the spec

- **What does an edit to a shortened text mean?** The spec says that it's lifted into the full
  contact, but not how. A correction keeps the part that the person couldn't see, and only clearing
  the text or typing another one replaces it all. Telling those apart is a guess, which leans toward
  keeping text. It still loses text if a correction pushes every old word off the card. With
  `name=12`, changing "Alexandria M" to "Alexandrina M" leaves "Alexandrina ", which can't be told
  from a whole new name, so the surname goes from every book. Should the hidden words stay whenever a
  full field begins as it did? That would be wrong for someone who typed "Alexandrina Jones".
- **Who wins when two people edit the same field before hearing of each other?** The edit that a
  node noticed later does, and on a tie, the one in the book that was declared later. Deleting a
  contact competes in the same way with any edit to it.
- **What may a node ask of its book?** A book declares its limits truthfully, refuses a write if the
  card has changed since the node read it, and counts the writes that it has taken for each card.
  It never says who changed what. Without the count, a write that was lost in a crash would look
  just like one that a person undid while the node was down.

## Rules that must always hold

1. A field that one book can't store is never erased from another for that reason.
2. Editing a phone number on a limited handset leaves the full name exactly as it was. The same
   goes for every other field that the person didn't touch.
3. What a book does to a write is never taken for a person's edit.
4. A person's edit reaches every book, whatever crashes and whichever messages are lost, repeated or
   late, unless a deletion or another edit to the same field beats it.
5. Once people stop editing and changes arrive, every book shows the same contacts, as far as its
   limits allow, and the books stop writing.

## Other rules

- A contact has the same id in every book, and an id is never used twice, even after a deletion.
  Cards that were added separately are never matched up as one person.
- Numbers that differ only in spaces and `( ) - . /` are the same number. A card has it once, and it
  needs a digit.
- A changed number takes the old one's place, and an added one follows the last one that the person
  could see. When a limited book frees a slot, the next hidden number appears in it.
- If a number is removed and typed again before the node looks, it has only moved. The new order
  reaches every book, but a move never beats an edit to that number elsewhere.
- A node only sees what a card ends up as. Edits that undo each other before it looks are no edit,
  and edits to a card that's deleted before it looks are lost with it.
- If two people change the same number to different ones at once, both new numbers are kept.
- A book cuts and respells what a person types, and that's all that its node sees. It refuses a
  field that it omits, or a number that it has no room for, which stops the scenario.
- An edited text keeps its hidden part if it still ends in a word of the full text, or in four of its
  characters, at the cut, at the end of a hidden word, or anywhere if the field is full. Otherwise it
  keeps the wholly hidden words if any visible word was kept. Untouched words get their case and
  accents back.
- Typing what another book's value would look like here keeps that value's full spelling.
- Deleting a card in any book deletes the contact everywhere. An edit that beats the deletion brings
  the whole contact back.
- Every write that a book takes is listed as one echo when it's read back, even if it wasn't
  distorted.
- A contact with nothing that a book can store is a blank card there.
