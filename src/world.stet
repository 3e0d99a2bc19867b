// Runs the books, their nodes and the network, a tick at a time. The same seed gives the same run.
import random
import ./addition { Verdict }
import ./agreement {
  are_consistent, erases_nothing, has_added, has_dropped, is_enrolled, joining_is_safe,
  keeps_enrollment, keeps_used_field, leaving_is_safe, invents_nothing, is_at_rest, is_in_sync,
  is_truthful, keeps_field, keeps_messages_truthful, receiving_invents_nothing, receiving_is_safe,
  resting_nodes_are_in_sync, stays_quiet, steady_step_invents_nothing, working_alone_is_safe,
}
import ./book { Book, ContactId, Edit, Refusal }
import ./card { Card, Field }
import ./contact { NodeId }
import ./entry { Echo }
import ./lift { Lifted }
import ./limits { Limits }
import ./matching { Pairs, match_cards }
import ./network { Faults, Network, Percent, happens }
import ./node { Message, Node, limits_do_nothing_to_no_card }

// The longest that a node stays down after a crash that happened by chance.
const longest_reboot = 5

// People can still edit a book while its node is down. An unenrolled book's node is blank, and is
// nobody's peer.
pub type Power = up | down | rebooting(until: Int) | unenrolled

pub type CrashPoint = before_write | after_write

// A book as it is at the start.
pub data Declaration { name: Text, limits: Limits = Limits {}, is_enrolled: Bool = true }

pub data Site {
  name: Text,
  book: Book,
  node: Node,
  power: Power = :up,
  crash_point: CrashPoint? = none,  // Where the node will crash, the next time that it writes.
  crashes: Int = 0,
  wiped_writes: Int = 0,  // The writes that the book had taken when it was last wiped.
}

pub fn Site.is_enrolled(self) -> Bool { @power is not :unenrolled }

// Why a command can't be given to a book as things stand.
pub table Misuse     | message: Str {
  not_enrolled       | "the book isn't enrolled"
  already_enrolled   | "the book is enrolled already"
  other_not_enrolled | "the book to enroll from isn't enrolled"
  last_enrolled      | "the last enrolled book can't be wiped"
}

// What became of a card when its book was enrolled.
pub type Fate = new | deleted(ContactId) | matched(ContactId, List<Verdict>)

pub data Enrolled { site: NodeId, from: NodeId, cards: List<(ContactId, Fate)> }

pub data Event<T> { time: Int, site: NodeId, id: ContactId, what: T }

pub type World {
  pub readonly network: Network = Network(),
  pub crash_chance: Percent = 0,  // For each tick in which a node has work.
  pub readonly sites: List<Site>,
  pub readonly now: Int = 0,
  pub readonly echoes: List<Event<Echo>> = [],
  pub readonly edits: List<Event<Lifted>> = [],
  pub readonly enrollments: List<Enrolled> = [],
  used_ids: Set<ContactId> = Set(),
  rng: random.Rng,
}
  claim are_consistent(@sites)
  claim every message: Message {
    if @network.carries(message) { is_truthful(@sites, message) }
  }
  claim every site in @sites {
    every id: Text { site.node.keeps_track(site.book, id) }
  }

pub fn World.new(books: [Declaration], seed: Int) -> World {
  enrolled = enrolled_ids(books)
  var sites = List<Site>()
  for id, book in books {
    invariant sites.size == id
    invariant every at, site in sites {
      site.node.id == at
        and site.is_enrolled() == books[at].is_enrolled
        and site.node.saved.is_empty()
        and site.book.slots.is_empty()
        and site.node.memory.writes.is_empty()
        and site.node.memory.acknowledgments.is_empty()
        and every other: NodeId {
          site.node.peers.has(other) == (site.is_enrolled() and enrolled.has(other) and other != at)
        }
    }

    sites.push(Site {
      name: book.name,
      book: Book(book.limits),
      node: Node(id, if book.is_enrolled { enrolled.filter(other => other != id) } else { [] }),
      power: if book.is_enrolled { :up } else { :unenrolled },
    })
  }

  World { sites, rng: random.new(seed) }
}

fn enrolled_ids(books: [Declaration]) -> List<NodeId> {
  claim every id: NodeId { result.has(id) == (books.get(id)?.is_enrolled == true) }

  var ids = List<NodeId>()
  for id, book in books {
    if book.is_enrolled { ids.push(id) }
  }

  ids
}

// A person edits a book.
pub fn World.apply(edit self, at: NodeId, id: Str, change: Edit) {
  claim keeps_enrollment(old @sites, @sites)
  claim every other: Text {
    if other != id and is_in_sync(old @sites, other) { stays_quiet(old @sites, @sites, other) }
  }

  claim every each: Text {
    every field: Field {
      (each == id and change.touches(field)) or keeps_field(old @sites, @sites, each, field)
    }
  }

  if change is :add(_) and @used_ids.has(id) { fail Refusal.id_taken }
  @sites[at].book.apply(id, change)
  proof working_alone_is_safe(old @sites, @sites)
  @used_ids.add(id)
}

// Starts a book's node with the contacts that another node has saved, and deals with each card that
// the book already holds.
pub fn World.enroll(edit self, at: NodeId, from: NodeId, given: Pairs) {
  claim every id: Text {
    every field: Field { keeps_used_field(old @sites, @sites, id, field) }
  }

  if @sites[at].is_enrolled() { fail Misuse.already_enrolled }
  if not @sites[from].is_enrolled() { fail Misuse.other_not_enrolled }
  cards = @sites[at].book.cards()
  pairs = match_cards(cards, @sites[from].node.contacts(), given)
  @join(at, from)
  var fates = List<(ContactId, Fate)>()
  for id, contact in pairs {
    invariant is_enrolled(@sites, at)
    invariant every each: Text {
      every field: Field { keeps_used_field(old @sites, @sites, each, field) }
    }

    fate: Fate = if contact is some(matched) { @absorb(at, id, cards[id], matched) } else { :new }
    fates.push((id, fate))
  }

  // The cards that are left are lifted as any added card is.
  @scan(at)
  @enrollments.push(Enrolled { site: at, from, cards: fates })
}

fn World.join(edit self, at: NodeId, from: NodeId) {
  proved require at < @sites.size and not is_enrolled(@sites, at) and is_enrolled(@sites, from)
  claim is_enrolled(@sites, at)
  claim every id: Text {
    every field: Field { keeps_field(old @sites, @sites, id, field) }
  }

  node = @sites[from].node.copy_for(at, @now)
  for index in 0..@sites.size {
    invariant @sites.size == old @sites.size and every other, site in @sites {
      was = (old @sites)[other]
      identical(site, Site { ..was, node: site.node })
        and if other < index and was.is_enrolled() {
          has_added(was.node, site.node, at, from)
        } else {
          identical(site.node, was.node)
        }
    }

    if @sites[index].is_enrolled() { @sites[index].node.add_peer(at, original: from) }
  }

  edit site = @sites[at]
  site.node = node
  site.node.restart(site.book, @now)
  site.power = :up
  proof joining_is_safe(old @sites, @sites, at, from)
}

// The node has never read the card, so its leaving the book deletes no contact.
fn World.absorb(edit self, at: NodeId, id: Str, card: Card, contact: Str) -> Fate {
  proved require is_enrolled(@sites, at)
  claim keeps_enrollment(old @sites, @sites)
  claim every each: Text {
    every field: Field { keeps_used_field(old @sites, @sites, each, field) }
  }

  @apply(at, id, :delete)
  spec before = @sites
  edit node = @sites[at].node
  if node.saved[contact].entry.contact.is_deleted { return :deleted(contact) }
  verdicts = node.absorb(contact, card, @enrollments.size + 1, @now)
  proof working_alone_is_safe(before, @sites)
  :matched(contact, verdicts)
}

// Empties a book, and takes it out of syncing. Its messages go too, or a late acknowledgment could
// vouch for a copy that the node has forgotten.
pub fn World.wipe(edit self, at: NodeId) {
  claim erases_nothing(old @sites, @sites, at)

  if @sites[at].is_enrolled() and @sites.count(site => site.is_enrolled()) == 1 {
    fail Misuse.last_enrolled
  }

  @network.drop_messages_of(at)
  for index in 0..@sites.size {
    invariant @sites.size == old @sites.size and every other, site in @sites {
      was = (old @sites)[other]
      identical(site, Site { ..was, node: site.node })
        and if other < index {
          has_dropped(was.node, site.node, at)
        } else {
          identical(site.node, was.node)
        }
    }

    @sites[index].node.drop_peer(at)
  }

  edit site = @sites[at]
  site.wiped_writes = site.writes()
  site.book = Book(site.book.limits)
  site.node = Node(at, peers: [])
  site.power = :unenrolled
  site.crash_point = none
  proof leaving_is_safe(old @sites, @sites, at)
}

// Replaces a book's limits. Its node learns of that at once, even if it's down.
pub fn World.set_limits(edit self, at: NodeId, limits: Limits) {
  claim keeps_enrollment(old @sites, @sites)
  claim every id: Text {
    every field: Field { keeps_field(old @sites, @sites, id, field) }
  }

  // The book refits its cards. No other site changes, and nor does this node's copy of a contact.
  claim @sites[at].book.is_refit_of((old @sites)[at].book, limits)
  claim every other, site in @sites { other == at or identical(site, (old @sites)[other]) }
  claim every id: Text {
    identical(@sites[at].node.contact(id), (old @sites)[at].node.contact(id))
  }

  edit site = @sites[at]
  if site.is_enrolled() {
    site.node.refit(edit site.book, limits)
  } else {
    spec before = site.book
    site.book.refit(limits)
    prove every id: Text { site.node.keeps_track(site.book, id) } by {
      if not before.slots.has(id) {
        limits_do_nothing_to_no_card(site.node, before, site.book, id)
      }
    }
  }

  proof working_alone_is_safe(old @sites, @sites)
}

pub fn World.set_faults(edit self, faults: Faults) { @network.faults = faults }

pub fn World.cut(edit self, a: NodeId, b: NodeId) { @network.cut(a, b) }

pub fn World.mend(edit self, a: NodeId, b: NodeId) { @network.mend(a, b) }

// Stops a node until `restart`, either now or at its next write.
pub fn World.crash(edit self, at: NodeId, point: CrashPoint?) {
  claim invents_nothing(old @sites, @sites)

  if not @sites[at].is_enrolled() { fail Misuse.not_enrolled }
  if point is none { return @stop(at, :down) }
  @sites[at].crash_point = point
}

fn World.stop(edit self, at: NodeId, power: Power) {
  proved require is_enrolled(@sites, at) and power is not :unenrolled
  claim invents_nothing(old @sites, @sites)

  edit site = @sites[at]
  if site.power is :up { site.crashes += 1 }
  site.power = power
  proof working_alone_is_safe(old @sites, @sites)
}

// A node that's running loses its memory too. A crash that's still to come is called off.
pub fn World.restart(edit self, at: NodeId) {
  claim invents_nothing(old @sites, @sites)

  if not @sites[at].is_enrolled() { fail Misuse.not_enrolled }
  @start(at)
  @sites[at].crash_point = none
}

fn World.start(edit self, at: NodeId) {
  proved require is_enrolled(@sites, at)
  claim invents_nothing(old @sites, @sites)

  edit site = @sites[at]
  site.node.restart(site.book, @now)
  site.power = :up
}

pub fn World.tick(edit self) {
  claim invents_nothing(old @sites, @sites)

  @now += 1
  for at in 0..@sites.size {
    if @sites[at].power is :rebooting(until) and until <= @now { @start(at) }
  }

  var has_received = List.filled(@sites.size, false)
  messages = @network.deliver(@now, to => @sites[to].power is :up)
  for message in messages {
    invariant every each in messages { is_truthful(@sites, each) }

    @receive(message)
    has_received[message.to] = true
  }

  for at in 0..@sites.size {
    invariant invents_nothing(old @sites, @sites)

    if @sites[at].power is :up { @run_node(at, has_received[at]) }
  }
}

fn World.receive(edit self, message: Message) {
  proved require is_truthful(@sites, message)
  claim keeps_messages_truthful(old @sites, @sites)
  claim invents_nothing(old @sites, @sites)

  @sites[message.to].node.receive(message, @now)
  proof receiving_is_safe(old @sites, @sites, message)
  proof receiving_invents_nothing(old @sites, @sites, message)
}

// A node either scans or writes in one tick, so a person can edit between any two of those.
fn World.run_node(edit self, at: NodeId, has_received: Bool) {
  proved require is_enrolled(@sites, at)
  claim invents_nothing(old @sites, @sites)

  has_work = has_received or not @sites[at].node.is_idle(@sites[at].book)
  will_crash = has_work and happens(edit @rng, @crash_chance)
  if @sites[at].node.writes_waiting() > 0 { @write(at, will_crash) } else { @scan(at) }
  if @sites[at].power is not :up { return }
  if will_crash {
    until = @now + @rng.between(1, longest_reboot)
    return @stop(at, :rebooting(until))
  }

  @send(at)
}

fn World.send(edit self, at: NodeId) {
  proved require is_enrolled(@sites, at)
  claim invents_nothing(old @sites, @sites)

  // The reply to an update is back within a round trip, unless one of them was lost.
  messages = @sites[at].node.send(@now, retry_after: @network.round_trip())
  proof working_alone_is_safe(old @sites, @sites)
  prove every message in messages { is_truthful(@sites, message) }
  for message in take messages {
    invariant every each: Message {
      if @network.carries(each) { is_truthful(@sites, each) }
    }

    is_listening = @sites[message.to].power is :up
    @network.send(message, is_listening, @now, edit @rng)
  }
}

// A node that's about to crash makes only some of its writes.
fn World.write(edit self, at: NodeId, will_crash: Bool) {
  proved require is_enrolled(@sites, at)
  claim invents_nothing(old @sites, @sites)

  waiting = @sites[at].node.writes_waiting()
  count = match @sites[at].crash_point {
    some(:before_write) => 0
    some(:after_write) => 1
    none => if will_crash { @rng.between(0, waiting) } else { waiting }
  }

  for _ in 0..count {
    invariant invents_nothing(old @sites, @sites)

    @write_one(at)
  }

  spec written = @sites
  crash_point = @sites[at].crash_point.take()
  proof working_alone_is_safe(written, @sites)
  if crash_point is not none { @stop(at, :down) }
}

fn World.write_one(edit self, at: NodeId) {
  proved require is_enrolled(@sites, at)
  claim invents_nothing(old @sites, @sites)

  edit site = @sites[at]
  site.node.write_one(edit site.book)
  proof working_alone_is_safe(old @sites, @sites)
}

fn World.scan(edit self, at: NodeId) {
  proved require is_enrolled(@sites, at)
  claim invents_nothing(old @sites, @sites)

  edit site = @sites[at]
  findings = site.node.scan(edit site.book, @now)
  proof working_alone_is_safe(old @sites, @sites)
  proof steady_step_invents_nothing(old @sites, @sites, at)
  for finding in findings {
    if finding.echo is some(what) {
      @echoes.push(Event { time: @now, site: at, id: finding.id, what })
    }

    if finding.lifted is some(what) {
      @edits.push(Event { time: @now, site: at, id: finding.id, what })
    }
  }
}

// Whether no node has been left down, and no link between enrolled books is cut.
pub spec fn World.is_whole(self) -> Bool {
  every a, site in @sites {
    site.power is not :down and every b in 0..a {
      if site.is_enrolled() and @sites[b].is_enrolled() { @network.connects(a, b) }
    }
  }
}

// Whether nothing more can happen until someone edits a book, restarts a node or mends a link.
pub fn World.is_settled(self) -> Bool {
  claim if result and @is_whole() {
    every id: Text { is_in_sync(@sites, id) }
  }

  if not @network.is_empty() { return false }
  for at, site in @sites {
    invariant if @is_whole() {
      every done in 0..at {
        if is_enrolled(@sites, done) { is_at_rest(@sites, done) }
      }
    }

    if site.power is :down | :unenrolled { continue }
    if site.power is not :up or not site.node.is_idle(site.book) { return false }
    for other, peer in @sites {
      invariant if @is_whole() {
        every done in 0..other {
          done == at or every id: Text { not site.node.owes(done, id) }
        }
      }

      can_arrive = peer.power is not :down and @network.connects(at, other)
      if can_arrive and site.node.is_sending_to(other) { return false }
    }
  }

  prove if @is_whole() {
    every id: Text { is_in_sync(@sites, id) }
  } by {
    resting_nodes_are_in_sync(@sites)
  }

  true
}

pub fn World.run(edit self, ticks: Int) {
  claim invents_nothing(old @sites, @sites)

  for _ in 0..ticks { @tick() }
}

pub fn World.settle(edit self) {
  claim invents_nothing(old @sites, @sites)
  claim @is_settled()

  while not @is_settled() { @tick() }
}

// Counts the writes that a book has taken from its node.
pub fn Site.writes(self) -> Int {
  @wiped_writes + @book.slots.values().sum(slot => slot.writes)
}
