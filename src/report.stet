// Writes the docket for the clerk. All that a sender wrote goes through `format_table`, which
// replaces control characters, so that it can't add a line of its own or redraw the terminal.
import unicode
import zone
import ./docket { Docket, Filing, Hold }
import ./groups { Group }
import ./messages { Message }
import ./parcels { Parcel }

// One long cell would otherwise widen every row of its table.
const max_cell_columns = 40

pub fn render(export: [Message], arranged: Docket) -> Text {
  competing = groups.competing(arranged.queue)
  flags = review_flags(arranged.queue, competing, groups.held_parcels(export, arranged.held))
  sections = [
    queue_section(export, arranged.queue, flags),
    groups_section(export, arranged.queue, competing),
    held_section(export, arranged.queue, arranged.held),
  ]
  sections.join("\n")
}

// Returns the Review column's cell for each place in the queue.
fn review_flags(queue: [Filing], competing: [Group], held_parcels: Set<Text>) -> List<Text> {
  var flags = List.filled(queue.size, List<Text>())
  for index, group in competing {
    for place in group.places { flags[place].push("group {index + 1}") }
  }

  for place, filing in queue {
    if held_parcels.has(filing.parcel.normalized) { flags[place].push("see held") }
  }

  flags.map(cell => cell.join(", "))
}

fn queue_section(export: [Message], queue: [Filing], flags: [Text]) -> Text {
  heading = "RECORDING QUEUE: {queue.size.with_noun("filing", "filings")}\n"
  if queue.is_empty() { return heading }

  var rows: List<List<Text>> = [
    ["#", "Received (UTC)", "Message", "Parcel", "Review", "From", "Grantor"],
  ]
  for place, filing in queue {
    message = export[filing.index]
    rows.push([
      "{place + 1}",
      time_text(filing.received),
      "{filing.index + 1}",
      shortened(filing.parcel.written),
      flags[place],
      shortened(message.sender),
      message.details.grantors.join("; "),
    ])
  }

  heading + unicode.format_table(rows, [:right, :left, :right])
}

fn groups_section(export: [Message], queue: [Filing], competing: [Group]) -> Text {
  var text = "COMPETING CLAIMS, FLAGGED FOR REVIEW: {competing.size.with_noun("group", "groups")}\n"
  for index, group in competing {
    rows: List<List<Text>> = group.places.map(place => [
      "  #{place + 1}",
      time_text(queue[place].received),
      shortened(queue[place].parcel.written),
      export[queue[place].index].details.grantors.join("; "),
    ])
    text.add("Group {index + 1}: parcel {group.parcel}\n")
    text.add(unicode.format_table(rows, []))
  }

  text
}

fn held_section(export: [Message], queue: [Filing], held: [Hold]) -> Text {
  var first_places = Map<Text, Size>()
  for place, filing in reverse queue { first_places[filing.parcel.normalized] = place }

  var text = "HELD: {held.size.with_noun("message", "messages")}\n"
  for hold in held {
    message = export[hold.index]
    facts: List<List<Text>> = [
      ["  Reason:", reason_text(hold.reason)],
      ["  Received:", if message.stamp is :at(moment) { "{time_text(moment)} UTC" } else { "" }],
      ["  From:", message.sender],
      ["  Subject:", message.subject],
      [
        "  Parcel:",
        message.details.parcels.map(parcel => parcel_text(parcel, first_places)).join("; "),
      ],
      ["  Grantor:", message.details.grantors.join("; ")],
      ["  Not read:", message.unread_attachments.join("; ")],
    ]
    text.add("Message {hold.index + 1}\n")
    text.add(unicode.format_table(facts.filter(row => not row[1].is_empty()), []))
  }

  text
}

fn parcel_text(parcel: Parcel, first_places: Map<Text, Size>) -> Text {
  place = first_places.get(parcel.normalized) else return parcel.written
  "{parcel.written} (also claimed by #{place + 1})"
}

fn reason_text(reason: docket.Reason) -> Text {
  match reason {
    :no_stamp => "no Received stamp from the office's server"
    :unreadable_stamp => "the office's Received stamp can't be read"
    :damaged(why) => "the message is damaged: {why}"
    :unreadable_parcel(text) => "\"{text}\" can't be read as one parcel number"
    :no_parcel => "no parcel number was found"
    :several_parcels => "it names more than one parcel"
    :no_grantor => "no grantor was found"
  }
}

fn time_text(moment: Moment) -> Text { zone.format("%F %T", moment) }

fn shortened(cell: Str) -> Text { unicode.truncate(cell, max_cell_columns) }
