// The sync node that sits beside each book. Each method is one step, whose changes to `saved` reach
// the disk together. The writes and messages that a step asks for happen in later steps, so a crash
// can fall between any decision and its effect.
import ./book { Book, ContactId, Write }
import ./contact { Contact, NodeId }
import ./entry { Echo, Entry }
import ./lift { Lifted }

// An update carries the sender's whole copy of a contact, and an acknowledgment repeats its
// revision.
pub data Message { from: NodeId, to: NodeId, id: ContactId, revision: Int, body: Body }
pub type Body = update(Contact) | acknowledgment

// What a node saves for one contact.
pub data Record {
  entry: Entry = Entry {},
  revision: Int = 0,        // How often this copy has changed.
  owed: List<NodeId> = [],  // The peers that aren't known to have this revision.
}

// What a scan found on one card.
pub data Finding { id: ContactId, echo: Echo?, lifted: Lifted? }

// All that a crash loses.
data Memory {
  to_check: Set<ContactId> = Set(),
  writes: Map<ContactId, Write> = Map(),
  acknowledgments: List<Message> = [],
  send_at: Map<ContactId, Int> = Map(),
}

pub type Node {
  id: NodeId,
  peers: List<NodeId>,
  pub readonly saved: Map<ContactId, Record> = Map(),
  memory: Memory = Memory {},
}

pub fn Node.new(id: NodeId, node_count: Size) -> Node {
  var peers = List<NodeId>()
  for other in 0..node_count {
    if other != id { peers.push(other) }
  }

  Node { id, peers }
}

// Starts again from what was saved. Any card may have changed, and any message may have been lost.
pub fn Node.restart(edit self, book: Book, now: Int) {
  claim identical(@saved, old @saved)

  @memory = Memory { to_check: Set.of(@saved.keys() + book.slots.keys()) }
  for id, record in @saved {
    if not record.owed.is_empty() { @memory.send_at[id] = now }
  }
}

// Looks at each card that changed in the book or in the node.
pub fn Node.scan(edit self, edit book: Book, now: Int) -> List<Finding> {
  @memory.to_check.extend(book.take_changes())
  var findings = List<Finding>()
  for id in replace(edit @memory.to_check, Set()).into_list() {
    edit record = @saved.get_or_insert(id, Record {})
    outcome = record.entry.sync(id, book.read(id), book.limits, now, @id)
    if outcome.lifted is not none {
      record.owe(@peers)
      @memory.send_at[id] = now
    }

    @memory.writes.swap_remove(id)
    if outcome.write is some(write) { @memory.writes[id] = write }
    findings.push(Finding { id, echo: outcome.echo, lifted: outcome.lifted })
  }

  findings
}

fn Record.owe(edit self, peers: [NodeId]) {
  @revision += 1
  @owed = copy peers
}

pub fn Node.writes_waiting(self) -> Int { @memory.writes.size }

// Makes one waiting write. The book announces the card whether it takes the write or a person got
// there first, so the next scan deals with both.
pub fn Node.write_one(edit self, edit book: Book) {
  require @writes_waiting() > 0

  id = copy @memory.writes.key_at(@memory.writes.size - 1)
  _ = book.write(@memory.writes[id])
  @memory.writes.swap_remove(id)
}

pub fn Node.receive(edit self, message: Message, now: Int) {
  edit record = @saved.get_or_insert(message.id, Record {})
  match message.body {
    :acknowledgment => if message.revision == record.revision { record.settle(message.from) }
    :update(theirs) => {
      merged = record.entry.contact.merged(theirs)

      // News is passed on to everyone, since its author may be down or cut off from them.
      if merged != record.entry.contact {
        record.owe(@peers)
        @memory.send_at[message.id] = now
        @memory.to_check.add(message.id)
      }

      if merged == theirs { record.settle(message.from) }
      record.entry.contact = merged
      @memory.acknowledgments.push(Message {
        from: @id,
        to: message.from,
        id: message.id,
        revision: message.revision,
        body: :acknowledgment,
      })
    }
  }
}

fn Record.settle(edit self, peer: NodeId) { @owed.retain(other => other != peer) }

// Returns the messages that are due. An update is sent again each `retry_after` ticks until it's
// acknowledged.
pub fn Node.send(edit self, now: Int, retry_after: Int) -> List<Message> {
  var messages = replace(edit @memory.acknowledgments, [])
  due = @memory.send_at.filter_map((id, at) => if at <= now { some(id) } else { none })
  for id in due {
    record = @saved[id]
    for to in record.owed {
      body = Body.update(record.entry.contact)
      messages.push(Message { from: @id, to, id, revision: record.revision, body })
    }

    if record.owed.is_empty() {
      @memory.send_at.swap_remove(id)
    } else {
      @memory.send_at[id] = now + retry_after
    }
  }

  messages
}

// Counts the contacts whose latest revision the peer hasn't acknowledged.
pub fn Node.owed_to(self, peer: NodeId) -> Int {
  @saved.count((_, record) => record.owed.has(peer))
}

// Whether a running node owes the peer anything. This only looks at the contacts that are being
// sent.
pub fn Node.is_sending_to(self, peer: NodeId) -> Bool {
  @memory.send_at.any((id, _) => @saved[id].owed.has(peer))
}

// Whether the node has nothing to do but send updates.
pub fn Node.is_idle(self, book: Book) -> Bool {
  not book.has_changes()
    and @memory.to_check.is_empty()
    and @memory.writes.is_empty()
    and @memory.acknowledgments.is_empty()
}
