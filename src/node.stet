// The sync node that sits beside each book. Each method is one step, whose changes to `saved` reach
// the disk together. The writes and messages that a step asks for happen in later steps, so a crash
// can fall between any decision and its effect.
import ./addition { Verdict, add_card }
import ./agreement { has_added, has_dropped }
import ./book { Book, ContactId, Write }
import ./card { Card, Field }
import ./contact { Contact, Enrollment, NodeId, covering_is_transitive, only_news_changes_a_copy }
import ./entry { Echo, Entry, Pending, is_stored }
import ./lift { Lifted, value_on }
import ./limits { Limits }

// An update carries the sender's whole copy of a contact, and an acknowledgment repeats its
// revision.
pub data Message { from: NodeId, to: NodeId, id: ContactId, revision: Int, body: Body }
pub type Body = update(Contact) | acknowledgment

// What a node saves for one contact.
pub data Record {
  entry: Entry = Entry {},
  revision: Int = 0,        // How often this copy has changed.
  owed: List<NodeId> = [],  // The peers that aren't known to have this revision.
}

// What a scan found on one card.
pub data Finding { id: ContactId, echo: Echo?, lifted: Lifted? }

// All that a crash loses.
pub data Memory {
  to_check: Set<ContactId> = Set(),
  writes: Map<ContactId, Write> = Map(),
  acknowledgments: List<Message> = [],
  send_at: Map<ContactId, Int> = Map(),
}

pub type Node {
  pub readonly id: NodeId,
  pub readonly peers: List<NodeId>,
  pub readonly saved: Map<ContactId, Record> = Map(),
  pub readonly memory: Memory = Memory {},
}
  // Whatever a peer is owed is due to be sent, now or later, even after a crash.
  claim every id, record in @saved { record.owed.is_empty() or @memory.send_at.has(id) }
  claim every id, _ in @memory.send_at { @saved.has(id) }

  // A write is saved before it's made, so its echo can be predicted after a crash.
  claim every id, write in @memory.writes {
    write.id == id
      and @saved.get(id) is some(record)
      and record.entry.pending == Pending { card: write.card, writes_before: write.based_on.writes }
  }

  claim every message in @memory.acknowledgments {
    message.body is :acknowledgment and message.from == @id
  }

// A contact that the node hasn't heard of has a blank record.
pub spec fn Node.record(self, id: Str) -> Record { @saved.get(id) else Record {} }

pub spec fn Node.contact(self, id: Str) -> Contact { @record(id).entry.contact }

pub spec fn Node.owes(self, peer: NodeId, id: Str) -> Bool { @record(id).owed.has(peer) }

// Whether the message is an update with an edit that the node doesn't have.
pub spec fn Node.is_news(self, message: Message) -> Bool {
  message.body is :update(theirs) and not @contact(message.id).covers(theirs)
}

// Whether the message shows that its sender has the node's latest change.
pub spec fn Node.is_confirmed_by(self, message: Message) -> Bool {
  match message.body {
    :acknowledgment => message.revision == @record(message.id).revision
    :update(theirs) => theirs.covers(@contact(message.id))
  }
}

// Whether the node has seen the card as it is, and the card is up to date or its write is waiting.
pub spec fn Node.has_read(self, book: Book, id: Str) -> Bool {
  slot = book.read(id)
  @record(id).entry.prediction(slot, book.limits) == slot.card
    and @record(id).entry.view.draft is none
    and if @memory.writes.get(id) is some(write) {
      write.based_on == slot
    } else {
      is_stored(book.limits, slot.card, @contact(id))
    }
}

pub spec fn Node.is_up_to_date(self, book: Book, id: Str) -> Bool {
  @has_read(book, id) and not @memory.writes.has(id)
}

// Whether the node has read the card, or will at its next scan.
pub spec fn Node.keeps_track(self, book: Book, id: Str) -> Bool {
  book.has_changed(id) or @memory.to_check.has(id) or @has_read(book, id)
}

// Whether the field has no edit that the node has yet to notice. Deleting a card edits no field.
pub spec fn Node.expects(self, book: Book, id: Str, field: Field) -> Bool {
  slot = book.read(id)
  entry = @record(id).entry
  entry.view.drafted(field) is none
    and (slot.card is none
      or value_on(slot.card, field) == value_on(entry.prediction(slot, book.limits), field))
}

// Whether the two differ in nothing but their peers, and what they owe and send.
pub spec fn Node.has_same_copies(self, other: Node) -> Bool {
  identical(@memory.writes, other.memory.writes)
    and identical(@memory.to_check, other.memory.to_check)
    and every id: Text {
      identical(@record(id).entry, other.record(id).entry)
        and @record(id).revision == other.record(id).revision
    }
}

// Whether the node has the other's contacts, owes what it owes, and has done nothing yet.
pub spec fn Node.is_copy_of(self, other: Node) -> Bool {
  @memory.acknowledgments.is_empty()
    and every peer: NodeId {
      @peers.has(peer) == (other.peers.has(peer) or peer == other.id)
    }
    and every id: Text {
      identical(@contact(id), other.contact(id))
        and @record(id).owed == other.record(id).owed
        and @record(id).entry.view.draft is none
    }
}

// Whether the contact is as it was, or else has moved forward and is owed to every peer.
pub spec fn Record.follows(self, before: Record, peers: [NodeId]) -> Bool {
  if @revision == before.revision {
    identical(@entry.contact, before.entry.contact) and @owed == before.owed
  } else {
    @revision > before.revision and @entry.contact.covers(before.entry.contact) and @owed == peers
  }
}

pub fn Node.new(id: NodeId, take peers: List<NodeId>) -> Node {
  claim result.id == id and result.saved.is_empty() and result.memory == Memory {}
  claim result.peers == peers

  Node { id, peers }
}

// Returns a new peer that has this node's contacts, and has yet to write them. It owes the others
// what this node does, since this one may be wiped before it has passed that on.
pub fn Node.copy_for(self, id: NodeId, now: Int) -> Node {
  claim result.id == id and result.is_copy_of(self)

  var saved = Map<ContactId, Record>(), memory = Memory {}
  for each, record in @saved {
    invariant every done: Text {
      saved.has(done) == (@saved.has(done) and not _rest.has(done))
    }

    invariant every done, copied in saved {
      identical(copied.entry.contact, @contact(done))
        and copied.owed == @record(done).owed
        and copied.entry.view.draft is none
    }

    saved[each] = Record { entry: Entry { contact: record.entry.contact }, owed: record.owed }
    memory.send_at[each] = now
  }

  Node { id, peers: @peers + [@id], saved, memory }
}

// Starts syncing with a peer that was copied from `original`, and so lacks whatever that lacks.
pub fn Node.add_peer(edit self, peer: NodeId, original: NodeId) {
  claim has_added(old self, self, peer, original)

  @peers.push(peer)
  ids = @saved.keys()
  for at, id in ids {
    invariant every each: Text {
      every other: NodeId {
        @owes(other, each)
          == ((old self).owes(other, each)
            or (other == peer and ids[..at].has(each) and (old self).owes(original, each)))
      }
    }

    edit record = @saved[id]
    if record.owed.has(original) { record.owed.push(peer) }
  }
}

// Stops syncing with a peer, and owes it nothing more.
pub fn Node.drop_peer(edit self, peer: NodeId) {
  claim has_dropped(old self, self, peer)

  @peers.retain(other => other != peer)
  @memory.acknowledgments.retain(message => message.to != peer)
  ids = @saved.keys()
  for at, id in ids {
    invariant every each: Text {
      every other: NodeId {
        @owes(other, each)
          == ((old self).owes(other, each) and not (other == peer and ids[..at].has(each)))
      }
    }

    @saved[id].stop_owing(peer)
  }
}

pub fn Node.contacts(self) -> Map<ContactId, Contact> {
  var contacts = Map<ContactId, Contact>()
  for id, record in @saved {
    if record.entry.contact.is_known() { contacts[id] = record.entry.contact }
  }

  contacts
}

// Adds what a matched card has to offer to a saved contact, and owes that to every peer.
pub fn Node.absorb(
  edit self,
  id: Str,
  card: Card,
  enrollment: Enrollment,
  now: Int,
) -> List<Verdict> {
  claim @id == old @id and @peers == old @peers
  claim identical(@memory.acknowledgments, old @memory.acknowledgments)
  claim identical(@memory.writes, old @memory.writes)
  claim every each: Text { @record(each).follows((old self).record(each), @peers) }

  // The book is checked against any contact that changes.
  claim every each in old @memory.to_check { @memory.to_check.has(each) }
  claim every each: Text {
    @memory.to_check.has(each) or identical(@record(each), (old self).record(each))
  }

  // It only fills gaps.
  claim every each: Text {
    identical(@record(each).entry, Entry {
      ..(old self).record(each).entry,
      contact: @contact(each),
    }) and @contact(each).keeps_all_of((old self).contact(each))
  }

  edit record = @saved[id]
  verdicts = add_card(edit record.entry.contact, card, enrollment)
  if verdicts.any(verdict => verdict.is_added) {
    record.owe(@peers)
    @memory.send_at[id] = now
    @memory.to_check.add(id)
  }

  verdicts
}

// Starts again from what was saved. Any card may have changed, and any message may have been lost.
pub fn Node.restart(edit self, book: Book, now: Int) {
  claim @id == old @id and @peers == old @peers and identical(@saved, old @saved)
  claim @memory.acknowledgments.is_empty() and @memory.writes.is_empty()
  claim every id: Text { @keeps_track(book, id) }

  @memory = Memory { to_check: Set.of(@saved.keys() + book.slots.keys()) }
  for id, record in @saved {
    if not record.owed.is_empty() { @memory.send_at[id] = now }
  }
}

// Gives the book new limits. The node first saves what it needs to tell the refitted cards from
// edits. It changes no contact until its next scan, which looks at every card.
pub fn Node.refit(edit self, edit book: Book, limits: Limits) {
  claim @id == old @id and @peers == old @peers
  claim identical(@memory.acknowledgments, old @memory.acknowledgments)
  claim book.is_refit_of(old book, limits)
  claim every id: Text {
    identical(@record(id), Record { ..(old self).record(id), entry: @record(id).entry })
      and identical(@contact(id), (old self).contact(id))
  }

  claim every id: Text { @keeps_track(book, id) }

  // What the book does to a card never looks like an edit.
  claim every id: Text {
    every field: Field {
      if (old self).expects(old book, id, field) { @expects(book, id, field) }
    }
  }

  @memory.writes.clear()
  for id, slot in book.slots {
    invariant every each: Text {
      identical(@record(each), Record { ..(old self).record(each), entry: @record(each).entry })
        and identical(@contact(each), (old self).contact(each))
    }

    invariant every each: Text {
      entry = @record(each).entry
      if book.slots.has(each) and not _rest.has(each) {
        @saved.has(each)
          and entry.is_refit_of((old self).record(each).entry, book.read(each), book.limits, limits)
      } else {
        identical(entry, (old self).record(each).entry)
      }
    }

    @saved.get_or_insert(id, Record {}).entry.refit(slot, book.limits, limits)
  }

  book.refit(limits)
  @memory.to_check.extend(@saved.keys())
}

pub proof fn limits_do_nothing_to_no_card(node: Node, before: Book, after: Book, id: Str) {
  require before.read(id).card is none, after.read(id) == before.read(id)
  claim if node.has_read(before, id) { node.has_read(after, id) }
}

// Looks at each card that changed in the book or in the node.
pub fn Node.scan(edit self, edit book: Book, now: Int) -> List<Finding> {
  claim @id == old @id and @peers == old @peers
  claim identical(@memory.acknowledgments, old @memory.acknowledgments)
  claim identical(book.slots, old book.slots) and identical(book.limits, old book.limits)
  claim every id: Text { @record(id).follows((old self).record(id), @peers) }
  claim every id: Text {
    if (old self).keeps_track(old book, id) { @has_read(book, id) }
  }

  // A card that's up to date causes no change and no write.
  claim every id: Text {
    if (old self).is_up_to_date(old book, id) {
      @is_up_to_date(book, id) and identical(@contact(id), (old self).contact(id))
    }
  }

  // A field that nobody has edited is left alone.
  claim every id: Text {
    every field: Field {
      if (old self).expects(old book, id, field) {
        @expects(book, id, field)
          and @contact(id).last_edit(field) == (old self).contact(id).last_edit(field)
      }
    }
  }

  @memory.to_check.extend(book.take_changes())
  var findings = List<Finding>()
  ids = replace(edit @memory.to_check, Set()).into_list()
  for at, id in ids {
    invariant every each: Text { @record(each).follows((old self).record(each), @peers) }
    invariant every each: Text {
      if (old self).keeps_track(old book, each) { ids[at..].has(each) or @has_read(book, each) }
    }

    invariant every each: Text {
      if (old self).is_up_to_date(old book, each) {
        @is_up_to_date(book, each) and identical(@contact(each), (old self).contact(each))
      }
    }

    invariant every each: Text {
      every field: Field {
        if (old self).expects(old book, each, field) {
          @expects(book, each, field)
            and @contact(each).last_edit(field) == (old self).contact(each).last_edit(field)
        }
      }
    }

    spec before = self
    findings.push(@check(book, id, now))
    prove every each: Text { @record(each).follows((old self).record(each), @peers) } by {
      following_is_transitive(@record(each), before.record(each), (old self).record(each), @peers)
    }
  }

  findings
}

fn Node.check(edit self, book: Book, id: Str, now: Int) -> Finding {
  claim @id == old @id and @peers == old @peers
  claim identical(@memory.acknowledgments, old @memory.acknowledgments)
  claim every other: Text {
    other == id
      or (identical(@record(other), (old self).record(other))
        and @memory.writes.get(other) == (old @memory.writes).get(other))
  }

  claim @record(id).follows((old self).record(id), @peers)
  claim @has_read(book, id)
  claim if (old self).is_up_to_date(book, id) {
    @is_up_to_date(book, id) and identical(@contact(id), (old self).contact(id))
  }

  claim every field: Field {
    if (old self).expects(book, id, field) {
      @contact(id).last_edit(field) == (old self).contact(id).last_edit(field)
    }
  }

  edit record = @saved.get_or_insert(id, Record {})
  outcome = record.entry.sync(id, book.read(id), book.limits, now, @id)
  if outcome.lifted is not none {
    record.owe(@peers)
    @memory.send_at[id] = now
  }

  @memory.writes.swap_remove(id)
  if outcome.write is some(write) { @memory.writes[id] = write }
  Finding { id, echo: outcome.echo, lifted: outcome.lifted }
}

proof fn following_is_transitive(a: Record, b: Record, c: Record, peers: [NodeId]) {
  claim if a.follows(b, peers) and b.follows(c, peers) { a.follows(c, peers) }
}

fn Record.owe(edit self, peers: [NodeId]) {
  @revision += 1
  @owed = copy peers
}

pub fn Node.writes_waiting(self) -> Int { @memory.writes.size }

// Makes one waiting write. The book announces the card whether it takes the write or a person got
// there first, so the next scan deals with both.
pub fn Node.write_one(edit self, edit book: Book) {
  require @writes_waiting() > 0
  claim @id == old @id and @peers == old @peers and identical(@saved, old @saved)
  claim identical(@memory.acknowledgments, old @memory.acknowledgments)
  claim identical(book.limits, old book.limits)
  claim every id: Text {
    if (old self).keeps_track(old book, id) { @keeps_track(book, id) }
  }

  claim @writes_waiting() == (old self).writes_waiting() - 1
  claim every id: Text {
    if (old self).is_up_to_date(old book, id) {
      @is_up_to_date(book, id) and book.read(id) == (old book).read(id)
    }
  }

  // What the book does to a write never looks like an edit.
  claim every id: Text {
    every field: Field {
      if (old self).expects(old book, id, field) { @expects(book, id, field) }
    }
  }

  id = copy @memory.writes.key_at(@memory.writes.size - 1)
  _ = book.write(@memory.writes[id])
  @memory.writes.swap_remove(id)
}

pub fn Node.receive(edit self, message: Message, now: Int) {
  spec before = (old self).record(message.id)
  claim @id == old @id and @peers == old @peers
  claim identical(@memory.writes, old @memory.writes)

  // A message can only merge, and only into the contact that it names.
  claim every id: Text {
    id == message.id or identical(@record(id), (old self).record(id))
  }

  claim identical(@record(message.id).entry, Entry {
    ..before.entry,
    contact: @contact(message.id),
  })

  claim if message.body is :update(theirs) {
    @contact(message.id) == before.entry.contact.merged(theirs)
  }

  // News is a new revision, and the book is checked against it. Anything else changes no contact,
  // and gives the node nothing new to send or to write.
  claim if (old self).is_news(message) {
    @record(message.id).revision == before.revision + 1
      and @memory.send_at.get(message.id) == now
      and @memory.to_check.has(message.id)
      and every id in old @memory.to_check { @memory.to_check.has(id) }
  } else {
    identical(@contact(message.id), before.entry.contact)
      and @record(message.id).revision == before.revision
      and identical(@memory.send_at, old @memory.send_at)
      and identical(@memory.to_check, old @memory.to_check)
  }

  // Every peer is owed news. A peer stays owed until it shows that it has the latest change.
  claim every peer: NodeId {
    @owes(peer, message.id)
      == ((if (old self).is_news(message) { @peers.has(peer) } else { before.owed.has(peer) })
        and not (peer == message.from and (old self).is_confirmed_by(message)))
  }

  // Every update is acknowledged, even a repeat, and nothing else is.
  claim if message.body is :update(_) {
    @memory.acknowledgments == old @memory.acknowledgments + [message.acknowledgment(@id)]
  } else {
    @memory.acknowledgments == old @memory.acknowledgments
  }

  edit record = @saved.get_or_insert(message.id, Record {})
  match message.body {
    :acknowledgment => if message.revision == record.revision { record.stop_owing(message.from) }
    :update(theirs) => {
      merged = record.entry.contact.merged(theirs)
      proof only_news_changes_a_copy(record.entry.contact, theirs)
      sender_has_it_all = merged == theirs

      // News is passed on to everyone, since its author may be down or cut off from them.
      if merged != record.entry.contact {
        record.entry.contact = merged
        record.owe(@peers)
        @memory.send_at[message.id] = now
        @memory.to_check.add(message.id)
      }

      if sender_has_it_all { record.stop_owing(message.from) }
      @memory.acknowledgments.push(message.acknowledgment(@id))
    }
  }
}

pub fn Message.acknowledgment(self, from: NodeId) -> Message {
  Message { from, to: @from, id: @id, revision: @revision, body: :acknowledgment }
}

fn Record.stop_owing(edit self, peer: NodeId) { @owed.retain(other => other != peer) }

pub spec fn Node.is_owed_update(self, message: Message) -> Bool {
  message.from == @id
    and @owes(message.to, message.id)
    and message.revision == @record(message.id).revision
    and message.body is :update(sent)
    and identical(sent, @contact(message.id))
}

spec fn has_update(messages: [Message], peer: NodeId, id: Str) -> Bool {
  any message in messages {
    message.to == peer and message.id == id and message.body is :update(_)
  }
}

// Returns the messages that are due. An update is sent again each `retry_after` ticks until it's
// acknowledged.
pub fn Node.send(edit self, now: Int, retry_after: Int) -> List<Message> {
  claim @id == old @id and @peers == old @peers and identical(@saved, old @saved)
  claim identical(@memory.writes, old @memory.writes)
  claim identical(@memory.to_check, old @memory.to_check)
  claim @memory.acknowledgments.is_empty()
  claim (old @memory.acknowledgments).is_prefix_of(result)

  // An update only goes to a peer that's owed it, and has the latest copy.
  claim every message in result {
    (old @memory.acknowledgments).has(message) or @is_owed_update(message)
  }

  // Each peer that's owed a contact is sent it when that's due.
  claim every id, at in old @memory.send_at {
    at > now or every peer in @record(id).owed { has_update(result, peer, id) }
  }

  claim every id, at in @memory.send_at {
    at == now + retry_after or (old @memory.send_at).get(id) == at
  }

  var messages = replace(edit @memory.acknowledgments, [])
  due = @memory.send_at.filter_map((id, at) => if at <= now { some(id) } else { none })
  prove every id, at in @memory.send_at { at > now or due.has(id) }
  for index, id in due {
    invariant every done in due[..index] {
      every peer in @record(done).owed { has_update(messages, peer, done) }
    }

    record = @saved[id]
    for to in record.owed {
      body = Body.update(record.entry.contact)
      messages.push(Message { from: @id, to, id, revision: record.revision, body })
    }

    if record.owed.is_empty() {
      @memory.send_at.swap_remove(id)
    } else {
      @memory.send_at[id] = now + retry_after
    }
  }

  messages
}

// Counts the contacts whose latest revision the peer hasn't acknowledged.
pub fn Node.owed_to(self, peer: NodeId) -> Int {
  @saved.count((_, record) => record.owed.has(peer))
}

// Whether a running node owes the peer anything. This only looks at the contacts that are being
// sent.
pub fn Node.is_sending_to(self, peer: NodeId) -> Bool {
  claim result == any id: Text { @owes(peer, id) }

  @memory.send_at.any((id, _) => @saved[id].owed.has(peer))
}

// Whether the node has nothing to do but send updates.
pub fn Node.is_idle(self, book: Book) -> Bool {
  not book.has_changes()
    and @memory.to_check.is_empty()
    and @memory.writes.is_empty()
    and @memory.acknowledgments.is_empty()
}
