// Shows each book, each edit that was lifted, and every echo that was suppressed.
import unicode
import ./addition { Verdict }
import ./card { Detail }
import ./entry { Distortion, Echo }
import ./lift { Change, Lifted }
import ./limits { Limits }
import ./world { Event, Site, World }

type Row = List<Text>

pub fn report(world: World) -> Text {
  network = world.network
  var text = "== Tick {world.now}: {status(world)} ==\n"
  text.add("Messages: {network.sent} sent, {network.lost} lost, {network.duplicated} duplicated\n")
  for site in world.sites { text.add("\n{book_section(world, site)}") }
  edits = world.edits.flat_map(event => event_rows(world, event, edit_lines(event.what)))
  text.add("\nEdits lifted: {world.edits.size}\n{indented_table(edits)}")
  echoes = world.echoes.flat_map(event => event_rows(world, event, echo_lines(event.what)))
  text.add("\nEchoes suppressed: {world.echoes.size}\n{indented_table(echoes)}")
  text
}

// Shows just the cards in each book.
pub fn cards_report(world: World) -> Text {
  world.sites.map(site => book_heading(site) + card_table(site)).join("\n")
}

// Says what became of each card in the latest enrollment.
pub fn enrollment_report(world: World) -> Text {
  latest = world.enrollments.last() else panic("a book has just been enrolled")
  var lines = List<Text>()
  for (card, fate) in latest.cards {
    match fate {
      :new => lines.push("{card} new")
      :deleted(contact) => lines.push("{card} deleted {contact}")
      :matched(contact, verdicts) => {
        lines.push("{card} matched {contact}")
        for verdict in verdicts { lines.push("  {describe_verdict(verdict)}") }
      }
    }
  }

  // The table has one column, and makes the texts safe to print.
  "Enrolled {world.sites[latest.site].name} from {world.sites[latest.from].name}\n"
    + indented_table(lines.map(each => [each]))
}

fn describe_verdict(verdict: Verdict) -> Text {
  "{if verdict.is_added { "added" } else { "dropped" }} {verdict.field.label()} \"{verdict.value}\""
}

fn status(world: World) -> Str {
  if not world.is_settled() { return "still syncing" }
  is_held_up =
    world.sites.any(site => site.power is :down or not unacknowledged(world, site).is_empty())
  if is_held_up { "waiting for a node or a link" } else { "in sync" }
}

fn unacknowledged(world: World, site: Site) -> List<Text> {
  var notes = List<Text>()
  for at, peer in world.sites {
    count = site.node.owed_to(at)
    if count > 0 {
      notes.push("owes {peer.name} {count.with_noun("contact", "contacts")}")
    }
  }

  notes
}

fn book_section(world: World, site: Site) -> Text {
  counts: List<Text> = [
    match site.power {
      :up => "node up"
      :down | :rebooting(_) => "node down"
      :unenrolled => "not enrolled"
    },
    site.writes().with_noun("write", "writes"),
    site.crashes.with_noun("crash", "crashes"),
  ]

  book_heading(site) + "  {(counts + unacknowledged(world, site)).join(", ")}\n" + card_table(site)
}

fn book_heading(site: Site) -> Text { "Book {site.name} ({describe(site.book.limits)})\n" }

fn card_table(site: Site) -> Text {
  var rows = List<Row>()
  for id in site.book.slots.keys().sorted() {
    card = site.book.slots[id].card else continue
    fields = card.fields().filter(field => card.value(field) != "")
    lines = fields.map(field => line(field.label(), card.value(field)))
    rows.append(under([id], if lines.is_empty() { [line("(blank)", "")] } else { lines }))
  }

  if rows.is_empty() { "  no contacts\n" } else { indented_table(rows) }
}

fn describe(limits: Limits) -> Text {
  var parts = List<Text>()
  for detail in Detail.all {
    room = limits.room.get(detail) else continue
    parts.push(if room == 0 { "no {detail.name}" } else { "{detail.name} cut at {room}" })
  }

  if limits.max_phones is some(most) { parts.push(most.with_noun("phone", "phones")) }
  if limits.is_upper_case { parts.push("upper case") }
  if limits.is_ascii { parts.push("ASCII") }
  if limits.has_plain_numbers { parts.push("plain numbers") }
  if parts.is_empty() { "no limits" } else { parts.join(", ") }
}

fn edit_lines(lifted: Lifted) -> List<Row> {
  match lifted {
    :added => [line("card", "added")]
    :deleted => [line("card", "deleted")]
    :changed(changes) => changes.map(change => line(change.field.label(), describe_change(change)))
  }
}

fn describe_change(change: Change) -> Text {
  if change.field is :phone(plain) and change.before == "" and change.after == "" {
    // Another book has removed the number, so the contact has no spelling for it.
    if change.is_move { return "moved \"{plain}\", which is already removed" }
    return "agreed on removing \"{plain}\""
  }

  if change.is_move { return "moved \"{change.after}\"" }
  if change.before == change.after { return "agreed on \"{change.after}\"" }
  if change.before == "" { return "added \"{change.after}\"" }
  if change.after == "" { return "removed \"{change.before}\"" }
  "changed \"{change.before}\" to \"{change.after}\""
}

fn echo_lines(echo: Echo) -> List<Row> {
  match echo {
    :of_deletion => [line("card", "deleted by the node")]
    :edited_over => [line("card", "distorted, and edited before it was read")]
    :of_card(distortions) if distortions.is_empty() => [line("card", "written with no distortion")]
    :of_card(distortions) => distortions.map(each => distortion_line(each))
  }
}

fn distortion_line(distortion: Distortion) -> Row {
  read = if distortion.read == "" { "nothing" } else { "\"{distortion.read}\"" }
  line(distortion.field.label(), "wrote \"{distortion.wrote}\", read {read}")
}

fn event_rows<T>(world: World, event: Event<T>, lines: [Row]) -> List<Row> {
  under(["tick {event.time}", world.sites[event.site].name, event.id], lines)
}

fn line(label: Str, text: Str) -> Row { [label, text] }

// Puts the heading's cells before the first line, and blank cells before the rest.
fn under(heading: Row, lines: [Row]) -> List<Row> {
  blank: Row = List.filled(heading.size, "")
  List.filled_by(lines.size, at => (if at == 0 { heading } else { blank }) + lines[at])
}

fn indented_table(rows: [Row]) -> Text {
  var text = ""
  for row in unicode.format_table(rows, []).lines() { text.add("  {row}\n") }
  text
}
