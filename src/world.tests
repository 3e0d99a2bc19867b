import ./card { Card }
import ./samples { alex, alex_on_handset, handset, phone, phones }

const server = 0
const mobile = 1
const laptop = 2

// Alex has been added on the server, and nothing has run yet.
fn office(seed: Int = 1) -> World {
  var world = World(
    [
      Declaration { name: "server" },
      Declaration { name: "mobile", limits: handset() },
      Declaration { name: "laptop" },
    ],
    seed,
  )
  world.apply(server, "alex", :add(alex()))
  world
}

fn World.alex(self, at: NodeId) -> Card? { @sites[at].book.read("alex").card }

fn World.change_second_number(edit self) {
  @apply(mobile, "alex", :change_phone(phone("5550102"), phone("5550199")))
}

fn with_changed_number() -> Card {
  Card { ..alex(), phones: phones(["555-0101", "5550199", "555-0103"]) }
}

test "a contact reaches each book in one write, and no damage comes back" {
  var world = office()
  world.settle()
  expect world.alex(server) == alex() and world.alex(laptop) == alex()
  expect world.alex(mobile) == alex_on_handset()
  expect world.sites.map(site => site.writes()) == [0, 1, 1]
  expect world.echoes.map(echo => echo.site) == [mobile, laptop]
  expect world.edits.size == 1
}

test "a number that's changed on the handset spreads, whatever fails" {
  var world = office(seed: each(0..50))
  world.set_faults(Faults { loss: 40, duplicates: 30, delay: 6 })
  world.crash_chance = 30
  world.settle()
  world.change_second_number()
  world.settle()
  expect world.alex(server) == with_changed_number() and world.alex(laptop) == with_changed_number()
  expect world.sites.map(site => site.writes()) == [1, 1, 2]
}

test "an edit that's made while the node is down in the middle of a write is kept" {
  point = each(CrashPoint.all)
  var world = office()
  world.settle()
  world.crash(mobile, point)
  world.apply(server, "alex", :set(:name, "Alexandra Montgomery"))
  world.settle()
  expect world.sites[mobile].power is :down
  expect world.alex(mobile)?.name
    == if point is :before_write { "ALEXANDRIA M" } else { "ALEXANDRA MO" }
  world.change_second_number()
  world.restart(mobile)
  world.settle()
  expect world.alex(laptop) == Card { ..with_changed_number(), name: "Alexandra Montgomery" }
  expect world.alex(mobile)?.name == "ALEXANDRA MO"
}

test "a correction made after a lost write doesn't bring back a hidden part that was replaced" {
  var world = office()
  world.settle()
  world.apply(server, "alex", :set(:name, "Alexandria Morgan"))
  world.settle()
  world.crash(mobile, :before_write)
  world.apply(server, "alex", :set(:name, "Alexandra Morgan"))
  world.settle()
  world.apply(mobile, "alex", :set(:name, "Alexa M"))
  world.restart(mobile)
  world.settle()
  expect world.alex(server)?.name == "ALEXA Morgan"
}

// Otherwise the crashes in the random runs would only be pauses.
test "a node that comes back by itself has lost the write that was waiting" {
  var world = office()
  while world.sites[mobile].node.writes_waiting() == 0 { world.tick() }
  world.stop(mobile, :rebooting(world.now + 1))
  world.tick()
  expect world.sites[mobile].power is :up and world.alex(mobile) is none
  world.settle()
  expect world.alex(mobile) == alex_on_handset()
}

test "a change goes around a cut link, by way of the handset, with nothing lost" {
  var world = office()
  world.cut(server, laptop)
  world.settle()
  expect world.alex(laptop) == alex()
}

test "people edit three books at once, and all their edits are kept" {
  var world = office()
  world.settle()
  world.apply(server, "alex", :set(:email, "am@example.com"))
  world.apply(laptop, "alex", :add_phone(phone("555-0104")))
  world.change_second_number()
  world.settle()
  numbers = phones(["555-0101", "5550199", "555-0103", "555-0104"])
  expect world.alex(server) == Card { ..alex(), email: "am@example.com", phones: numbers }
  expect world.alex(laptop) == world.alex(server)
}

test "the third number moves up when the handset frees a slot" {
  var world = office()
  world.settle()
  world.apply(mobile, "alex", :remove_phone(phone("5550101")))
  world.settle()
  expect world.alex(mobile)?.phones == phones(["5550102", "5550103"])
}

test "an id can't be used again, even where it hasn't arrived or has been deleted" {
  var world = office()
  expect world.apply(laptop, "alex", :add(Card {})) fails :id_taken
  world.apply(server, "alex", :delete)
  expect world.apply(server, "alex", :add(Card {})) fails :id_taken
}

test "an edit that one other node has received outlives the wiping of its book" {
  var world = office()
  world.settle()
  world.cut(mobile, server)
  world.change_second_number()
  world.run(2)
  world.wipe(mobile)
  world.settle()
  expect world.alex(server) == with_changed_number() and world.alex(laptop) == with_changed_number()
  expect world.alex(mobile) is none and world.sites[mobile].node.saved.is_empty()
}

test "wiping a book at any moment erases nothing from the others, and they owe it nothing" {
  var world = office(seed: each(0..10))
  world.set_faults(Faults { loss: 30, duplicates: 30, delay: 4 })
  world.crash_chance = 20
  world.run(each(0..15))
  world.wipe(mobile)
  world.settle()
  expect world.alex(server) == alex() and world.alex(laptop) == alex()
  expect world.alex(mobile) is none
  expect world.sites.all(site => site.node.owed_to(mobile) == 0)
}

test "books that start unenrolled are as if they'd been wiped" (is_enrolled: [Bool; 3]) {
  books = [Declaration { name: "server" }]
    + is_enrolled.map(each => Declaration { name: "mobile", limits: handset(), is_enrolled: each })
  var wiped = World(books.map(book => Declaration { ..book, is_enrolled: true }), seed: 1)
  for at, book in books {
    if not book.is_enrolled { wiped.wipe(at) }
  }

  expect World(books, seed: 1).sites == wiped.sites
}

// Alex is in sync on the server and the laptop. The handset is unenrolled, and has a copy of Alex
// with a note.
fn office_with_new_handset() -> World {
  var world = office()
  world.wipe(mobile)
  world.settle()
  world.apply(mobile, "s1", :add(Card { ..alex_on_handset(), note: "GATE 4" }))
  world
}

test "a matched card leaves at once, and the contact is written under its own id" {
  var world = office_with_new_handset()
  world.apply(mobile, "s2", :add(Card { name: "TAXI" }))
  world.enroll(mobile, server, Map())
  expect world.sites[mobile].book.cards().keys() == ["s2"]
  world.settle()
  expect world.alex(mobile) == Card { ..alex_on_handset(), note: "GATE 4" }
  expect world.sites[laptop].book.cards()
    == Map.of_pairs([("alex", Card { ..alex(), note: "GATE 4" }), ("s2", Card { name: "TAXI" })])
}

test "a book can be enrolled from a node that's down and cut off" {
  var world = office_with_new_handset()
  world.crash(server, none)
  world.cut(server, mobile)
  world.enroll(mobile, server, Map())
  world.settle()
  expect world.alex(mobile)?.name == "ALEXANDRIA M" and world.alex(laptop)?.note == "GATE 4"
}

test "an enrolled node is sent what the node that it was copied from lacked" {
  var world = office_with_new_handset()
  world.apply(mobile, "s1", :delete)
  world.crash(laptop, none)
  world.apply(server, "alex", :set(:name, "Lexi"))
  world.settle()
  world.enroll(mobile, laptop, Map())
  world.settle()
  expect world.alex(mobile)?.name == "LEXI"
}

test "an enrolled node passes on what it was given, if the node that gave it is wiped" {
  var world = office_with_new_handset()
  world.apply(mobile, "s1", :delete)
  world.cut(server, laptop)
  world.apply(server, "alex", :set(:name, "Lexi"))
  world.settle()
  world.enroll(mobile, server, Map())
  world.wipe(server)
  world.settle()
  expect world.alex(laptop)?.name == "Lexi"
}

test "a message from before a wipe doesn't stop the new node from being sent an edit" {
  var world = office(seed: each(0..20))
  world.settle()
  world.set_faults(Faults { delay: 3 })
  world.crash(laptop, none)
  world.apply(server, "alex", :set(:name, "Lexi"))
  world.run(each(1..8))
  world.wipe(mobile)
  world.enroll(mobile, laptop, Map())
  world.settle()
  expect world.alex(mobile)?.name == "LEXI"
}

test "a wipe calls off a crash that's still to come" {
  var world = office()
  world.crash(mobile, :before_write)
  world.wipe(mobile)
  world.enroll(mobile, laptop, Map())
  world.settle()
  expect world.alex(mobile) == alex_on_handset()
}

test "the later edit to a new contact wins, even if it was enrolled before the first tick" {
  var world = office()
  world.wipe(mobile)
  world.wipe(laptop)
  world.apply(laptop, "s1", :add(Card { name: "Taxi" }))
  world.enroll(laptop, server, Map())
  world.enroll(mobile, laptop, Map())
  world.cut(mobile, laptop)
  world.apply(laptop, "s1", :set(:name, "Earlier"))
  world.run(1)
  world.apply(mobile, "s1", :set(:name, "LATER"))
  world.settle()
  expect world.sites[server].book.read("s1").card?.name == "LATER"
}

test "stricter limits at any moment erase nothing from the other books" {
  var world = office(seed: each(0..10))
  world.set_faults(Faults { loss: 30, duplicates: 30, delay: 4 })
  world.crash_chance = 20
  world.run(each(0..15))
  world.set_limits(laptop, handset())
  world.settle()
  expect world.alex(server) == alex() and world.alex(laptop) == alex_on_handset()
  expect world.edits.size == 1 and world.sites.map(site => site.writes()) == [0, 1, 1]
  expect world.echoes.size == 2
}

test "a book with more room is rewritten once time passes, and no other is" {
  var world = office()
  world.settle()
  sent = world.network.sent
  world.set_limits(mobile, Limits {})
  expect world.alex(mobile) == alex_on_handset() and not world.is_settled()
  world.settle()
  expect world.alex(mobile) == alex() and world.sites.map(site => site.writes()) == [0, 2, 1]
  expect world.edits.size == 1 and world.network.sent == sent
}

test "limits that change while the node is down in the middle of a write are no edit" {
  var world = office()
  world.crash(mobile, each(CrashPoint.all))
  world.settle()
  world.set_limits(mobile, Limits { max_phones: 1 })
  world.set_limits(mobile, Limits {})
  world.restart(mobile)
  world.settle()
  expect world.alex(mobile) == alex() and world.edits.size == 1
  expect world.echoes.count(echo => echo.site == mobile) == world.sites[mobile].writes()
}

test "a contact that's added just before a refit reaches the other books whole" {
  var world = office()
  world.set_limits(server, handset())
  world.settle()
  expect world.alex(server) == alex_on_handset() and world.alex(laptop) == alex()
}

test "an edit that a refit drops waits for its node, and wins if it's noticed later" {
  var world = office()
  world.settle()
  world.crash(laptop, none)
  world.apply(laptop, "alex", :set(:email, "laptop@example.com"))
  world.set_limits(laptop, handset())
  world.apply(server, "alex", :set(:email, "server@example.com"))
  world.settle()
  expect world.alex(server)?.email == "server@example.com"
  world.restart(laptop)
  world.settle()
  expect world.alex(server) == Card { ..alex(), email: "laptop@example.com" }
}

test "a card that's deleted on either side of a refit is deleted everywhere" {
  var world = office()
  world.settle()
  is_before = each(true, false)
  if is_before { world.apply(mobile, "alex", :delete) }
  world.set_limits(mobile, Limits {})
  if not is_before { world.apply(mobile, "alex", :delete) }
  world.settle()
  expect world.sites.all(site => site.book.cards().is_empty())
}

test "editing a card that has yet to be rewritten erases nothing that it lacks" {
  var world = office()
  world.settle()
  world.set_limits(mobile, Limits {})
  world.run(each(0, 1))
  world.change_second_number()
  world.apply(mobile, "alex", :set(:name, "Alexa M"))
  world.settle()
  expect world.alex(server) == Card { ..with_changed_number(), name: "Alexa Montgomery-Smythe" }
  expect world.alex(mobile) == world.alex(server)
}

test "a hidden number that's typed and removed again before the node looks stays" {
  var world = office()
  world.settle()
  world.set_limits(mobile, Limits {})
  world.apply(mobile, "alex", :add_phone(phone("555-0103")))
  if each(true, false) { world.set_limits(mobile, Limits { max_phones: 3 }) }
  world.apply(mobile, "alex", :remove_phone(phone("555-0103")))
  world.settle()
  expect world.alex(server) == alex() and world.edits.size == 1
}
