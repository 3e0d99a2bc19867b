fn numbered(revision: Int) -> Message {
  Message { from: 0, to: 1, id: "alex", revision, body: :acknowledgment }
}

// Sends messages 0 to 99 at once, and returns the numbers that arrive, in their order.
fn arrivals(edit network: Network) -> List<Int> {
  var rng = random.new(1), arrived = List<Int>()
  for number in 0..100 {
    network.send(numbered(number), is_listening: true, now: 0, rng: edit rng)
  }

  for now in 1..=network.round_trip() / 2 {
    arrived.extend(network.deliver(now, _ => true).map(message => message.revision))
  }

  expect network.is_empty()
  arrived
}

test "with no faults, every message arrives once and in order" {
  var network = Network()
  expect arrivals(edit network) == List.filled_by(100, number => number)
}

test "faults lose, repeat and reorder messages, and each is counted" {
  var network = Network { faults: Faults { loss: 30, duplicates: 30, delay: 5 } }
  arrived = arrivals(edit network)
  expect network.lost > 0 and network.duplicated > 0 and not arrived.is_sorted()
  expect arrived.size == 100 - network.lost + network.duplicated
}

test "a cut link carries nothing until it's mended" {
  var network = Network()
  network.cut(1, 0)
  expect arrivals(edit network).is_empty()
  network.mend(0, 1)
  expect arrivals(edit network).size == 100
}

test "a message on its way is lost if the link is cut or the recipient stops" {
  is_cut = each(true, false)
  var network = Network(), rng = random.new(1)
  network.send(numbered(0), is_listening: true, now: 0, rng: edit rng)
  if is_cut { network.cut(0, 1) }
  expect network.deliver(1, _ => is_cut).is_empty() and network.lost == 1
}

test "only the messages to and from a wiped node are dropped, and each is counted as lost" {
  node = each(0..3)
  var network = Network(), rng = random.new(1)
  network.send(numbered(0), is_listening: true, now: 0, rng: edit rng)
  network.drop_messages_of(node)
  expect network.is_empty() == (node != 2)
  expect network.lost == if node == 2 { 0 } else { 1 }
}
