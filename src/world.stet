// Runs the books, their nodes and the network, a tick at a time. The same seed gives the same run.
import random
import ./book { Book, ContactId, Edit, Refusal }
import ./contact { NodeId }
import ./entry { Echo }
import ./lift { Lifted }
import ./limits { Limits }
import ./network { Network, Percent, happens }
import ./node { Node }

// The longest that a node stays down after a crash that happened by chance.
const longest_reboot = 5

// People can still edit a book while its node is down.
pub type Power = up | down | rebooting(until: Int)

pub type CrashPoint = before_write | after_write

pub data Site {
  name: Text,
  book: Book,
  node: Node,
  power: Power = :up,
  crash_point: CrashPoint? = none,  // Where the node will crash, the next time that it writes.
  crashes: Int = 0,
}

pub data Event<T> { time: Int, site: NodeId, id: ContactId, what: T }

pub type World {
  pub network: Network = Network(),
  pub crash_chance: Percent = 0,  // For each tick in which a node has work.
  pub readonly sites: List<Site>,
  pub readonly now: Int = 0,
  pub readonly echoes: List<Event<Echo>> = [],
  pub readonly edits: List<Event<Lifted>> = [],
  used_ids: Set<ContactId> = Set(),
  rng: random.Rng,
}

pub fn World.new(books: [(Text, Limits)], seed: Int) -> World {
  var sites = List<Site>()
  for id, (name, limits) in books {
    sites.push(Site { name, book: Book(limits), node: Node(id, books.size) })
  }

  World { sites, rng: random.new(seed) }
}

// A person edits a book.
pub fn World.apply(edit self, at: NodeId, id: Str, change: Edit) {
  if change is :add(_) and @used_ids.has(id) { fail Refusal.id_taken }
  @sites[at].book.apply(id, change)
  @used_ids.add(id)
}

// Stops a node until `restart`, either now or at its next write.
pub fn World.crash(edit self, at: NodeId, point: CrashPoint?) {
  edit site = @sites[at]
  if point is none { site.stop(:down) } else { site.crash_point = point }
}

fn Site.stop(edit self, power: Power) {
  if @power is :up { @crashes += 1 }
  @power = power
}

// A node that's running loses its memory too. A crash that's still to come is called off.
pub fn World.restart(edit self, at: NodeId) {
  @sites[at].crash_point = none
  @sites[at].start(@now)
}

fn Site.start(edit self, now: Int) {
  @node.restart(@book, now)
  @power = :up
}

pub fn World.tick(edit self) {
  @now += 1
  for edit site in @sites {
    if site.power is :rebooting(until) and until <= @now { site.start(@now) }
  }

  var has_received = List.filled(@sites.size, false)
  for message in @network.deliver(@now, to => @sites[to].power is :up) {
    @sites[message.to].node.receive(message, @now)
    has_received[message.to] = true
  }

  for at in 0..@sites.size {
    if @sites[at].power is :up { @run_node(at, has_received[at]) }
  }
}

// A node either scans or writes in one tick, so a person can edit between any two of those.
fn World.run_node(edit self, at: NodeId, has_received: Bool) {
  has_work = has_received or not @sites[at].node.is_idle(@sites[at].book)
  will_crash = has_work and happens(edit @rng, @crash_chance)
  if @sites[at].node.writes_waiting() > 0 { @write(at, will_crash) } else { @scan(at) }
  if @sites[at].power is not :up { return }
  if will_crash {
    until = @now + @rng.between(1, longest_reboot)
    return @sites[at].stop(:rebooting(until))
  }

  // The reply to an update is back within a round trip, unless one of them was lost.
  for message in take @sites[at].node.send(@now, retry_after: @network.round_trip()) {
    is_listening = @sites[message.to].power is :up
    @network.send(message, is_listening, @now, edit @rng)
  }
}

// A node that's about to crash makes only some of its writes.
fn World.write(edit self, at: NodeId, will_crash: Bool) {
  edit site = @sites[at]
  waiting = site.node.writes_waiting()
  count = match site.crash_point {
    some(:before_write) => 0
    some(:after_write) => 1
    none => if will_crash { @rng.between(0, waiting) } else { waiting }
  }

  for _ in 0..count { site.node.write_one(edit site.book) }
  if site.crash_point.take() is not none { site.stop(:down) }
}

fn World.scan(edit self, at: NodeId) {
  edit site = @sites[at]
  for finding in site.node.scan(edit site.book, @now) {
    if finding.echo is some(what) {
      @echoes.push(Event { time: @now, site: at, id: finding.id, what })
    }

    if finding.lifted is some(what) {
      @edits.push(Event { time: @now, site: at, id: finding.id, what })
    }
  }
}

// Whether nothing more can happen until someone edits a book, restarts a node or mends a link.
pub fn World.is_settled(self) -> Bool {
  if not @network.is_empty() { return false }
  for at, site in @sites {
    if site.power is :down { continue }
    if site.power is not :up or not site.node.is_idle(site.book) { return false }
    for other, peer in @sites {
      can_arrive = peer.power is not :down and @network.connects(at, other)
      if can_arrive and site.node.is_sending_to(other) { return false }
    }
  }

  true
}

pub fn World.settle(edit self) {
  while not @is_settled() { @tick() }
}

// Counts the writes that a book has taken from its node.
pub fn Site.writes(self) -> Int { @book.slots.values().sum(slot => slot.writes) }
