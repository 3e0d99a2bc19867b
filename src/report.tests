import ./card { Card }
import ./samples { alex, handset, phone, phones }
import ./world { Declaration }

fn two_books() -> World {
  var world = World(
    [Declaration { name: "server" }, Declaration { name: "mobile", limits: handset() }],
    seed: 1,
  )
  world.apply(0, "alex", :add(alex()))
  world
}

test "the report shows each book, each edit and every echo" {
  var world = two_books()
  world.settle()
  world.apply(1, "alex", :change_phone(phone("5550102"), phone("5550199")))
  world.apply(1, "alex", :set(:company, "Cafe Zed"))
  world.settle()
  expect report(world) == """
    == Tick 8: in sync ==
    Messages: 4 sent, 0 lost, 0 duplicated

    Book server (no limits)
      node up, 1 write, 0 crashes
      alex  name     Alexandria Montgomery-Smythe
            company  Café ZED
            email    alex@example.com
            phone    555-0101
            phone    5550199
            phone    555-0103

    Book mobile (name cut at 12, no email, 2 phones, upper case, ASCII, plain numbers)
      node up, 1 write, 0 crashes
      alex  name     ALEXANDRIA M
            company  CAFE ZED
            phone    5550101
            phone    5550199

    Edits lifted: 2
      tick 1  server  alex  card     added
      tick 5  mobile  alex  company  changed "Café Zoë" to "Café ZED"
                            phone    added "5550199"
                            phone    removed "555-0102"

    Echoes suppressed: 2
      tick 4  mobile  alex  name     wrote "Alexandria Montgomery-Smythe", read "ALEXANDRIA M"
                            company  wrote "Café Zoë", read "CAFE ZOE"
                            email    wrote "alex@example.com", read nothing
                            phone    wrote "555-0101", read "5550101"
                            phone    wrote "555-0102", read "5550102"
                            phone    wrote "555-0103", read nothing
      tick 8  server  alex  card     written with no distortion

    """
}

test "the report says what's holding a change up" {
  var world = two_books()
  expect report(world).starts_with("== Tick 0: still syncing ==")
  world.crash(1, none)
  world.settle()
  text = report(world)
  expect text.starts_with("== Tick 1: waiting for a node or a link ==")
  expect text.contains("node up, 0 writes, 0 crashes, owes mobile 1 contact\n")
  expect text.contains("node down, 0 writes, 1 crash\n  no contacts\n")
}

test "a card with nothing that the book can store is still listed, until it's deleted" {
  var world = two_books()
  world.apply(0, "bo", :add(Card { email: "bo@example.com" }))
  world.settle()
  expect report(world).contains("  bo    (blank)\n")
  world.apply(0, "bo", :delete)
  world.settle()
  expect not report(world).contains("(blank)")
  expect report(world).contains("mobile  bo    card     deleted by the node\n")
}

test "typing a number that the handset had no room for doesn't add it again" {
  var world = two_books()
  world.settle()
  world.apply(1, "alex", :change_phone(phone("5550102"), phone("5550103")))
  world.settle()
  expect report(world).contains(`phone  agreed on "555-0103"`)
}

test "a number that's removed and typed again before the node looks moves down in every book" {
  var world = two_books()
  world.settle()
  world.apply(1, "alex", :remove_phone(phone("5550101")))
  world.apply(1, "alex", :add_phone(phone("5550101")))
  world.settle()
  expect world.sites[0].book.read("alex").card
    == Card { ..alex(), phones: phones(["555-0102", "555-0101", "555-0103"]) }
  expect world.sites[1].writes() == 1
  expect report(world).contains(`phone  moved "555-0101"`)
}

test "a write that was distorted, and edited before it was read back, isn't called undistorted" {
  var world = World(
    [Declaration { name: "server" }, Declaration { name: "mobile", limits: handset() }],
    seed: 1,
  )
  world.apply(0, "alex", :add(Card { name: "Alexandria Montgomery" }))
  world.crash(1, :after_write)
  world.settle()
  world.apply(1, "alex", :set(:name, "Alexa M"))
  world.restart(1)
  world.settle()
  expect report(world)
    .contains("tick 4  mobile  alex  card  distorted, and edited before it was read\n")
}

test "an edit to a number that another book has just removed says which number it was" {
  var world = two_books()
  world.settle()
  world.apply(0, "alex", :remove_phone(phone("555-0101")))
  world.tick()
  world.apply(1, "alex", :remove_phone(phone("5550101")))
  is_typed_again = each(true, false)
  if is_typed_again { world.apply(1, "alex", :add_phone(phone("5550101"))) }
  world.settle()
  expect report(world).contains(
    if is_typed_again {
      `moved "5550101", which is already removed`
    } else {
      `agreed on removing "5550101"`
    }
  )
}

test "every change to a number says which number it was" {
  (before, after) = (each("", "555-0101", "5550101"), each("", "555-0101", "5550101"))
  is_move = before == after and each(true, false)
  text = describe_change(Change { field: :phone("5550101"), before, after, is_move })
  expect text.replace("-", "").contains(`"5550101"`)
}
