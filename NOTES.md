# Notes

## Open questions about the spec

- **What does an edit to a shortened text mean?** The spec says that it's lifted into the full
  contact, but not how. A correction keeps the part that the person couldn't see, and only clearing
  the text or typing another one replaces it all. Telling those apart is a guess, which leans toward
  keeping text.
- **Who wins when two people edit the same field before hearing of each other?** The edit that a
  node noticed later does, and on a tie, the one in the book that was declared later. Deleting a
  contact competes in the same way with any edit to it.
- **What may a node ask of its book?** A book declares its limits truthfully, refuses a write if the
  card has changed since the node read it, and counts the writes that it has taken for each card.
  It never says who changed what. Without the count, a write that was lost in a crash would look
  just like one that a person undid while the node was down.

## Rules that must always hold

1. A field that one book can't store is never erased from another for that reason.
2. Editing a phone number on a limited handset leaves the full name exactly as it was. The same
   goes for every other field that the person didn't touch.
3. What a book does to a write is never taken for a person's edit.
4. A person's edit reaches every book, whatever crashes and whichever messages are lost, repeated or
   late, unless another edit to the same field beats it.
5. Once people stop editing and changes arrive, every book shows the same contacts, as far as its
   limits allow, and the books stop writing.
