// A simulated network that loses, repeats, delays and reorders messages, and whose links can be
// cut.
import random
import ./contact { NodeId }
import ./node { Message }

// A fault that always happened would never let anything arrive. Cut a link for that.
pub type Percent = Int where 0 <= it <= 99

pub data Faults {
  loss: Percent = 0,
  duplicates: Percent = 0,
  delay: u32 = 0,  // Each message takes up to this many ticks more than the usual one.
}

pub type Network {
  pub faults: Faults = Faults {},
  pub readonly sent: Int = 0,
  pub readonly lost: Int = 0,
  pub readonly duplicated: Int = 0,
  cut_links: Set<(NodeId, NodeId)> = Set(),
  arriving_at: Map<Int, List<Message>> = Map(),
}

pub fn Network.new() -> Network { Network {} }

pub fn happens(edit rng: random.Rng, chance: Percent) -> Bool { rng.below(100) < chance }

fn link(a: NodeId, b: NodeId) -> (NodeId, NodeId) { (min(a, b), max(a, b)) }

pub fn Network.cut(edit self, a: NodeId, b: NodeId) { @cut_links.add(link(a, b)) }

pub fn Network.mend(edit self, a: NodeId, b: NodeId) { @cut_links.swap_remove(link(a, b)) }

pub fn Network.connects(self, a: NodeId, b: NodeId) -> Bool { not @cut_links.has(link(a, b)) }

pub fn Network.is_empty(self) -> Bool { @arriving_at.is_empty() }

// Whether the message is on its way.
pub spec fn Network.carries(self, message: Message) -> Bool {
  any _, messages in @arriving_at {
    any each in messages { identical(each, message) }
  }
}

// The most ticks that a message and its reply can take.
pub fn Network.round_trip(self) -> Int { 2 * (Int(@faults.delay) + 1) }

// `is_listening` says whether the recipient is running.
pub fn Network.send(
  edit self,
  take message: Message,
  is_listening: Bool,
  now: Int,
  edit rng: random.Rng,
) {
  claim every each: Message {
    if @carries(each) { (old self).carries(each) or identical(each, message) }
  }

  @sent += 1
  if not is_listening
      or not @connects(message.from, message.to)
      or happens(edit rng, @faults.loss) {
    @lost += 1
    return
  }

  if happens(edit rng, @faults.duplicates) {
    @duplicated += 1
    @schedule(message, now, edit rng)
  }

  @schedule(message, now, edit rng)
}

fn Network.schedule(edit self, take message: Message, now: Int, edit rng: random.Rng) {
  claim every each: Message {
    if @carries(each) { (old self).carries(each) or identical(each, message) }
  }

  at = now + 1 + rng.between(0, @faults.delay)
  @arriving_at.get_or_insert(at, []).push(message)
}

// Loses every message that's on its way to or from a node.
pub fn Network.drop_messages_of(edit self, node: NodeId) {
  claim every each: Message {
    if @carries(each) {
      (old self).carries(each) and each.from != node and each.to != node
    }
  }

  var left = Map<Int, List<Message>>()
  for at, messages in @arriving_at {
    kept = messages.filter(message => message.from != node and message.to != node)
    @lost += messages.size - kept.size
    if not kept.is_empty() { left[at] = kept }
  }

  @arriving_at = left
}

// Returns the messages that arrive at this tick. Call it for every tick.
pub fn Network.deliver(edit self, now: Int, is_listening: fn(NodeId) -> Bool) -> List<Message> {
  claim every each in result { (old self).carries(each) }
  claim every each: Message {
    if @carries(each) { (old self).carries(each) }
  }

  var messages = @arriving_at.swap_remove(now) else return []
  due = messages.size
  messages.retain(message => is_listening(message.to) and @connects(message.from, message.to))
  @lost += due - messages.size
  messages
}
