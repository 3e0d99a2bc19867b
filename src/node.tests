import ./limits { Limits }
import ./samples { alex, alex_on_handset, handset }

// The first of three nodes, which has just lifted a new contact from its book.
fn author() -> (Node, Book) {
  var node = Node(0, peers: [1, 2]), book = Book(Limits {})
  book.apply("alex", :add(alex()))
  _ = node.scan(edit book, 1)
  (node, book)
}

fn recipients(messages: [Message]) -> List<NodeId> {
  messages.filter(message => message.body is :update(_)).map(message => message.to)
}

test "an update is sent again until it's acknowledged" {
  var first = author().0, second = Node(1, peers: [0, 2])
  updates = first.send(1, retry_after: 5)
  expect recipients(updates) == [1, 2]
  expect first.send(5, retry_after: 5).is_empty()
  second.receive(updates[0], 2)
  first.receive(second.send(2, retry_after: 5)[0], 3)
  expect recipients(first.send(6, retry_after: 5)) == [2]
}

test "news is passed on to the others once, and written to the book" {
  var first = author().0, second = Node(1, peers: [0, 2]), book = Book(handset())
  update = first.send(1, retry_after: 5)[0]
  second.receive(update, 2)
  expect recipients(second.send(2, retry_after: 5)) == [2]
  second.receive(update, 3)
  expect recipients(second.send(3, retry_after: 5)).is_empty()
  _ = second.scan(edit book, 3)
  second.write_one(edit book)
  expect book.read("alex").card == alex_on_handset()
}

test "a late acknowledgment doesn't cover a newer edit" {
  var both = author(), second = Node(1, peers: [0, 2])
  second.receive(both.0.send(1, retry_after: 5)[0], 2)
  both.1.apply("alex", :set(:note, "new"))
  _ = both.0.scan(edit both.1, 2)
  both.0.receive(second.send(2, retry_after: 5)[0], 3)
  expect both.0.owed_to(1) == 1
}

test "after a crash, a node sends what it owed and makes the write that it lost" {
  var first = author().0, second = Node(1, peers: [0, 2]), book = Book(handset())
  second.receive(first.send(1, retry_after: 5)[0], 2)
  _ = second.scan(edit book, 2)
  second.restart(book, 3)
  expect second.writes_waiting() == 0
  expect recipients(second.send(3, retry_after: 5)) == [2]
  expect second.scan(edit book, 3) == [Finding { id: "alex", echo: none, lifted: none }]
  expect second.writes_waiting() == 1
}

test "a scan drops a waiting write that's no longer wanted" {
  var first = author(), second = Node(1, peers: [0, 2]), book = Book(handset())
  second.receive(first.0.send(1, retry_after: 5)[0], 2)
  _ = second.scan(edit book, 2)
  first.1.apply("alex", :delete)
  _ = first.0.scan(edit first.1, 3)
  second.receive(first.0.send(3, retry_after: 5)[0], 4)
  _ = second.scan(edit book, 4)
  expect second.writes_waiting() == 0
}
