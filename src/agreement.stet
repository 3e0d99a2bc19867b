// Why the nodes agree once nothing is owed. These facts hold of the whole system after every step,
// whichever messages are lost, repeated or late.
import ./card { Field }
import ./contact { NodeId, Stamp, covering_is_transitive }
import ./node { Message, Node }
import ./world { Site }

pub spec fn is_enrolled(sites: [Site], at: Int) -> Bool {
  sites.get(at) is some(site) and site.is_enrolled()
}

pub spec fn keeps_enrollment(before: [Site], after: [Site]) -> Bool {
  after.size == before.size
    and every at in 0..after.size { after[at].is_enrolled() == before[at].is_enrolled() }
}

// An update has no more than its sender has, and all of that if it's of the latest revision. An
// acknowledgment of the latest revision comes from a node that has it.
pub spec fn is_truthful(sites: [Site], message: Message) -> Bool {
  if not is_enrolled(sites, message.from) or not is_enrolled(sites, message.to) { return false }
  sender = sites[message.from].node
  recipient = sites[message.to].node
  id = message.id
  match message.body {
    :update(sent) => sender.contact(id).covers(sent)
      and (message.revision < sender.record(id).revision
        or (message.revision == sender.record(id).revision and sent.covers(sender.contact(id))))
    :acknowledgment => message.revision < recipient.record(id).revision
      or (message.revision == recipient.record(id).revision
        and sender.contact(id).covers(recipient.contact(id)))
  }
}

// Each node knows its own position, and that the enrolled nodes are each other's peers.
pub spec fn are_introduced(sites: [Site]) -> Bool {
  every at, site in sites {
    site.node.id == at
      and every other: NodeId {
        site.node.peers.has(other)
          == (site.is_enrolled() and is_enrolled(sites, other) and other != at)
      }
      and every id: Text {
        every peer in site.node.record(id).owed { site.node.peers.has(peer) }
      }
  }
}

// A peer stays owed until it really has the latest change.
pub spec fn owe_what_is_missing(sites: [Site]) -> Bool {
  every a, ours in sites {
    every b, theirs in sites {
      every id: Text {
        a == b
          or not ours.is_enrolled()
          or not theirs.is_enrolled()
          or ours.node.owes(b, id)
          or theirs.node.contact(id).covers(ours.node.contact(id))
      }
    }
  }
}

pub spec fn acknowledge_truthfully(sites: [Site]) -> Bool {
  every site in sites {
    every message in site.node.memory.acknowledgments { is_truthful(sites, message) }
  }
}

pub spec fn are_consistent(sites: [Site]) -> Bool {
  are_introduced(sites) and owe_what_is_missing(sites) and acknowledge_truthfully(sites)
}

// Every enrolled node has the same copy of the contact, and its book's card is up to date with it.
pub spec fn is_in_sync(sites: [Site], id: Str) -> Bool {
  every site in sites {
    if site.is_enrolled() {
      site.node.is_up_to_date(site.book, id) and every other in sites {
        if other.is_enrolled() { site.node.contact(id).covers(other.node.contact(id)) }
      }
    }
  }
}

// Every enrolled node has this edit to the field, and no book has another that has yet to be
// noticed. An unenrolled book's cards have ids of their own.
pub spec fn all_hold(sites: [Site], id: Str, field: Field, latest: (Stamp, Text)?) -> Bool {
  every site in sites {
    if site.is_enrolled() {
      site.node.expects(site.book, id, field) and site.node.contact(id).last_edit(field) == latest
    } else {
      site.book.read(id).card is none
    }
  }
}

// The contact is still in sync, and no enrolled book has taken a write for it.
pub spec fn stays_quiet(before: [Site], after: [Site], id: Str) -> Bool {
  is_in_sync(after, id) and after.size == before.size and every at in 0..after.size {
    if after[at].is_enrolled() {
      before[at].is_enrolled() and after[at].book.read(id) == before[at].book.read(id)
    }
  }
}

pub spec fn keeps_field(before: [Site], after: [Site], id: Str, field: Field) -> Bool {
  every latest: (Stamp, Text)? {
    if all_hold(before, id, field, latest) { all_hold(after, id, field, latest) }
  }
}

// The same, for a field that has a value or has had one removed.
pub spec fn keeps_used_field(before: [Site], after: [Site], id: Str, field: Field) -> Bool {
  every latest: (Stamp, Text)? {
    if latest is not none and all_hold(before, id, field, latest) {
      all_hold(after, id, field, latest)
    }
  }
}

// What holds of every step that isn't a person's edit, an enrollment, a wipe or a change of limits.
pub spec fn invents_nothing(before: [Site], after: [Site]) -> Bool {
  keeps_enrollment(before, after) and every id: Text {
    (not is_in_sync(before, id) or stays_quiet(before, after, id))
      and every field: Field { keeps_field(before, after, id, field) }
  }
}

// Each copy is as it was, or has moved forward to a new revision.
spec fn has_grown(before: Node, after: Node) -> Bool {
  every id: Text {
    if after.record(id).revision == before.record(id).revision {
      identical(after.contact(id), before.contact(id))
    } else {
      after.record(id).revision > before.record(id).revision
        and after.contact(id).covers(before.contact(id))
    }
  }
}

proof fn message_stays_truthful(before: [Site], after: [Site], message: Message) {
  require keeps_enrollment(before, after)
  require every at in 0..before.size { has_grown(before[at].node, after[at].node) }
  require is_truthful(before, message)
  claim is_truthful(after, message)

  was = before[message.from].node.contact(message.id)
  has = after[message.from].node.contact(message.id)
  match message.body {
    :update(sent) => covering_is_transitive(has, was, sent)
    :acknowledgment => covering_is_transitive(has, was, before[message.to].node.contact(message.id))
  }
}

// Whatever could truthfully have been said still can be, so a message may be late or repeated.
pub spec fn keeps_messages_truthful(before: [Site], after: [Site]) -> Bool {
  every message: Message {
    if is_truthful(before, message) { is_truthful(after, message) }
  }
}

proof fn growth_keeps_messages_truthful(before: [Site], after: [Site]) {
  require keeps_enrollment(before, after)
  require every at in 0..before.size { has_grown(before[at].node, after[at].node) }
  claim keeps_messages_truthful(before, after)

  prove every message: Message {
    if is_truthful(before, message) { is_truthful(after, message) }
  } by {
    message_stays_truthful(before, after, message)
  }
}

// What any step does to a node, other than receiving a message.
pub spec fn has_worked_alone(before: Node, after: Node) -> Bool {
  after.id == before.id
    and after.peers == before.peers
    and (after.memory.acknowledgments.is_empty()
      or identical(after.memory.acknowledgments, before.memory.acknowledgments))
    and every id: Text { after.record(id).follows(before.record(id), before.peers) }
}

pub proof fn working_alone_is_safe(before: [Site], after: [Site]) {
  require are_consistent(before), keeps_enrollment(before, after)
  require every at in 0..before.size { has_worked_alone(before[at].node, after[at].node) }
  claim are_consistent(after)
  claim keeps_messages_truthful(before, after)

  growth_keeps_messages_truthful(before, after)
  prove every a in 0..after.size {
    every b in 0..after.size {
      every id: Text {
        a == b
          or not after[a].is_enrolled()
          or not after[b].is_enrolled()
          or after[a].node.owes(b, id)
          or after[b].node.contact(id).covers(after[a].node.contact(id))
      }
    }
  } by {
    covering_is_transitive(
      after[b].node.contact(id),
      before[b].node.contact(id),
      before[a].node.contact(id),
    )
  }
}

// What receiving a message does to a node's contacts, and to what it owes and acknowledges.
pub spec fn has_received(before: Node, after: Node, message: Message) -> Bool {
  id = message.id
  is_news = before.is_news(message)
  after.id == before.id
    and after.peers == before.peers
    and identical(after.memory.writes, before.memory.writes)
    and identical(after.record(id).entry.view, before.record(id).entry.view)
    and identical(after.record(id).entry.pending, before.record(id).entry.pending)
    and identical(after.record(id).entry.unlisted, before.record(id).entry.unlisted)
    and every other: Text {
      other == id or identical(after.record(other), before.record(other))
    }
    and if is_news and message.body is :update(theirs) {
      after.record(id).revision == before.record(id).revision + 1
        and after.contact(id).is_merge_of(before.contact(id), theirs)
    } else {
      after.record(id).revision == before.record(id).revision
        and identical(after.contact(id), before.contact(id))
    }
    and every peer: NodeId {
      after.owes(peer, id)
        == ((if is_news { after.peers.has(peer) } else { before.owes(peer, id) })
          and not (peer == message.from and before.is_confirmed_by(message)))
    }
    and every each in after.memory.acknowledgments {
      (any earlier in before.memory.acknowledgments { identical(earlier, each) })
        or (message.body is :update(_) and each == message.acknowledgment(after.id))
    }
}

pub proof fn receiving_is_safe(before: [Site], after: [Site], message: Message) {
  require are_consistent(before), is_truthful(before, message), keeps_enrollment(before, after)
  require every at in 0..before.size {
    at == message.to or identical(after[at].node, before[at].node)
  }

  require has_received(before[message.to].node, after[message.to].node, message)
  claim are_consistent(after)
  claim keeps_messages_truthful(before, after)

  id = message.id
  was = before[message.to].node.contact(id)
  has = after[message.to].node.contact(id)
  sender = before[message.from].node.contact(id)
  growth_keeps_messages_truthful(before, after)
  if message.body is :update(sent) {
    covering_is_transitive(has, sent, sender)
    prove if sent.covers(was) { sent.covers(has) }
    covering_is_transitive(sender, sent, has)
    prove is_truthful(after, message.acknowledgment(message.to))
  }

  prove every a in 0..after.size {
    every b in 0..after.size {
      every each: Text {
        a == b
          or not after[a].is_enrolled()
          or not after[b].is_enrolled()
          or after[a].node.owes(b, each)
          or after[b].node.contact(each).covers(after[a].node.contact(each))
      }
    }
  } by {
    covering_is_transitive(
      after[b].node.contact(each),
      before[b].node.contact(each),
      before[a].node.contact(each),
    )
  }
}

// What one site's step does to a card that's up to date, and to a field that nobody has edited.
pub spec fn is_steady(before: Site, after: Site, id: Str) -> Bool {
  (not before.node.is_up_to_date(before.book, id)
      or (after.node.is_up_to_date(after.book, id)
        and identical(after.node.contact(id), before.node.contact(id))
        and after.book.read(id) == before.book.read(id)))
    and every field: Field {
      if before.node.expects(before.book, id, field) {
        after.node.expects(after.book, id, field)
          and after.node.contact(id).last_edit(field) == before.node.contact(id).last_edit(field)
      }
    }
}

pub proof fn steady_step_invents_nothing(before: [Site], after: [Site], at: NodeId) {
  require keeps_enrollment(before, after), is_enrolled(before, at)
  require every other in 0..before.size { other == at or identical(after[other], before[other]) }
  require every id: Text { is_steady(before[at], after[at], id) }
  claim invents_nothing(before, after)
}

// An update has no more than its sender has, so it can't bring an edit that no node holds.
pub proof fn receiving_invents_nothing(before: [Site], after: [Site], message: Message) {
  require is_truthful(before, message), keeps_enrollment(before, after)
  require every at in 0..before.size { at == message.to or identical(after[at], before[at]) }
  require has_received(before[message.to].node, after[message.to].node, message)
  require identical(after[message.to].book, before[message.to].book)
  claim invents_nothing(before, after)

  id = message.id
  was = before[message.to].node
  has = after[message.to].node
  if message.body is :update(sent) {
    covering_is_transitive(was.contact(id), before[message.from].node.contact(id), sent)
  }

  prove if is_in_sync(before, id) { not was.is_news(message) }
  prove every each: Text {
    if is_in_sync(before, each) { identical(has.record(each).entry, was.record(each).entry) }
  }

  prove every each: Text {
    if is_in_sync(before, each) { has.is_up_to_date(after[message.to].book, each) }
  }

  prove every each: Text {
    if is_in_sync(before, each) { stays_quiet(before, after, each) }
  }

  prove every field: Field {
    if was.contact(id).last_edit(field) == before[message.from].node.contact(id).last_edit(field) {
      has.contact(id).last_edit(field) == was.contact(id).last_edit(field)
    }
  }
}

// The node's cards are up to date, and it owes nothing.
pub spec fn is_at_rest(sites: [Site], at: Int) -> Bool {
  site = sites.get(at) else return false
  every id: Text {
    site.node.is_up_to_date(site.book, id)
      and every other in 0..sites.size { other == at or not site.node.owes(other, id) }
  }
}

pub proof fn resting_nodes_are_in_sync(sites: [Site]) {
  require owe_what_is_missing(sites),
    every at in 0..sites.size {
      if is_enrolled(sites, at) { is_at_rest(sites, at) }
    }

  claim every id: Text { is_in_sync(sites, id) }
}

// What taking `peer` out of syncing does to another node.
pub spec fn has_dropped(before: Node, after: Node, peer: NodeId) -> Bool {
  after.id == before.id
    and every other: NodeId {
      after.peers.has(other) == (before.peers.has(other) and other != peer)
    }
    and every message in after.memory.acknowledgments {
      message.to != peer
        and any earlier in before.memory.acknowledgments { identical(earlier, message) }
    }
    and after.has_same_copies(before)
    and every id: Text {
      every other: NodeId {
        after.owes(other, id) == (before.owes(other, id) and other != peer)
      }
    }
}

// The site at `at` is unenrolled and blank, and the others have only stopped syncing with it.
pub spec fn has_left(before: [Site], after: [Site], at: NodeId) -> Bool {
  after.size == before.size and every other, site in after {
    if other == at {
      not site.is_enrolled()
        and site.book.slots.is_empty()
        and site.node.id == at
        and every peer: NodeId { not site.node.peers.has(peer) }
        and site.node.saved.is_empty()
        and site.node.memory.writes.is_empty()
        and site.node.memory.acknowledgments.is_empty()
    } else {
      site.is_enrolled() == before[other].is_enrolled()
        and identical(site.book, before[other].book)
        and has_dropped(before[other].node, site.node, at)
    }
  }
}

// No other book or copy of a contact changes, and what was in sync stays so.
pub spec fn erases_nothing(before: [Site], after: [Site], at: NodeId) -> Bool {
  after.size == before.size
    and every other, site in after {
      other == at
        or (site.is_enrolled() == before[other].is_enrolled()
          and identical(site.book, before[other].book)
          and site.node.has_same_copies(before[other].node))
    }
    and every id: Text {
      (not is_in_sync(before, id) or stays_quiet(before, after, id))
        and every field: Field { keeps_field(before, after, id, field) }
    }
}

pub proof fn leaving_is_safe(before: [Site], after: [Site], at: NodeId) {
  require are_consistent(before), has_left(before, after, at)
  claim are_consistent(after)
  claim erases_nothing(before, after, at)
  claim every message: Message {
    if is_truthful(before, message) and message.from != at and message.to != at {
      is_truthful(after, message)
    }
  }
}

// What another node does when `peer` starts as a copy of `original`.
pub spec fn has_added(before: Node, after: Node, peer: NodeId, original: NodeId) -> Bool {
  after.id == before.id
    and every other: NodeId {
      after.peers.has(other) == (before.peers.has(other) or other == peer)
    }
    and identical(after.memory.acknowledgments, before.memory.acknowledgments)
    and after.has_same_copies(before)
    and every id: Text {
      every other: NodeId {
        after.owes(other, id)
          == (before.owes(other, id) or (other == peer and before.owes(original, id)))
      }
    }
}

// The node at `at` has started as a copy of the one at `from`, and the others sync with it.
pub spec fn has_joined(before: [Site], after: [Site], at: NodeId, from: NodeId) -> Bool {
  after.size == before.size
    and at < before.size
    and is_enrolled(before, from)
    and not is_enrolled(before, at)
    and every other, site in after {
      was = before[other]
      identical(site.book, was.book)
        and site.is_enrolled() == (was.is_enrolled() or other == at)
        and if other == at {
          site.node.id == at and site.node.is_copy_of(before[from].node)
        } else if was.is_enrolled() {
          has_added(was.node, site.node, at, from)
        } else {
          identical(site.node, was.node)
        }
    }
}

pub proof fn joining_is_safe(before: [Site], after: [Site], at: NodeId, from: NodeId) {
  require are_consistent(before), has_joined(before, after, at, from)
  claim are_consistent(after)
  claim keeps_messages_truthful(before, after)
  claim every id: Text {
    every field: Field { keeps_field(before, after, id, field) }
  }
}
