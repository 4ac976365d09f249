// Writes the docket for the clerk. All that a sender wrote goes through `format_table`, which
// replaces control characters, so that it can't add a line of its own or redraw the terminal.
import unicode
import ./docket { Docket, Filing, Hold, SetAside }
import ./groups { Flags, Group }
import ./messages { Message }
import ./parcels { Parcel }
import ./stamps { time_text }

// One long cell would otherwise widen every row of its table.
const max_cell_columns = 40

pub fn render(export: [Message], arranged: Docket) -> Text {
  // The queue's flags and the list of groups come from one review, of this docket.
  spec checked = groups.review(export, arranged)
  spec queued = queue_section(export, arranged.queue, checked.flags)
  spec grouped = groups_section(export, arranged.queue, checked.groups)
  claim result.starts_with("{queued}\n{grouped}\n")

  review = groups.review(export, arranged)
  var sections: List<Text> = [
    queue_section(export, arranged.queue, review.flags),
    groups_section(export, arranged.queue, review.groups),
    held_section(export, arranged.queue, arranged.held, review.may_name),
  ]
  if not arranged.set_aside.is_empty() {
    sections.push(set_aside_section(export, arranged.set_aside))
  }

  sections.join("\n")
}

fn queue_section(export: [Message], queue: [Filing], flags: [Flags]) -> Text {
  // The table has a row for each filing, in order, with that filing's own flags under "Review".
  claim if queue.size > 0 {
    any unicode.format_table(rows, _) returned text {
      result.ends_with(text)
        and rows.size == queue.size + 1
        and rows[0].get(4) == "Review"
        and every place, filing in queue { is_row_of(rows[place + 1], place, filing, flags[place]) }
    }
  }

  heading = "RECORDING QUEUE: {queue.size.with_noun("filing", "filings")}\n"
  if queue.is_empty() { return heading }

  var rows: List<List<Text>> = [
    ["#", "Received (UTC)", "Message", "Parcel", "Review", "From", "Grantor"],
  ]
  for place, filing in queue {
    invariant rows.size == place + 1 and rows[0].get(4) == "Review"
    invariant every i in 0..place { is_row_of(rows[i + 1], i, queue[i], flags[i]) }

    message = export[filing.index]
    rows.push([
      "{place + 1}",
      time_text(filing.received),
      "{filing.index + 1}",
      filing.parcels.map(parcel => shortened(parcel.written)).join("; "),
      flags_text(flags[place]),
      shortened(message.sender),
      message.details.grantors.join("; "),
    ])
  }

  heading + unicode.format_table(rows, [:right, :left, :right])
}

fn flags_text(flags: Flags) -> Text {
  spec numbered = flags.groups.map(index => "group {index + 1}")
  claim match (flags.is_named_by_held, flags.is_corrected) {
    (true, true) => result == (numbered + ["see held", "corrected"]).join(", ")
    (true, false) => result == (numbered + ["see held"]).join(", ")
    (false, true) => result == (numbered + ["corrected"]).join(", ")
    (false, false) => result == numbered.join(", ")
  }

  var words = flags.groups.map(index => "group {index + 1}")
  if flags.is_named_by_held { words.push("see held") }
  if flags.is_corrected { words.push("corrected") }
  words.join(", ")
}

fn groups_section(export: [Message], queue: [Filing], competing: [Group]) -> Text {
  // Each group is listed under the number that its flags have.
  claim every index, group in competing {
    result.contains(group_text(export, queue, index + 1, group))
  }

  var text = "COMPETING CLAIMS, FLAGGED FOR REVIEW: {competing.size.with_noun("group", "groups")}\n"
  for index, group in competing { text.add(group_text(export, queue, index + 1, group)) }
  text
}

fn group_text(export: [Message], queue: [Filing], number: Int, group: Group) -> Text {
  // Under its heading, a group has a row for each of its places in the queue.
  claim any unicode.format_table(rows, _) returned table_text {
    result == "Group {number}: parcel {shortened(group.parcel)}\n{table_text}"
      and rows.size == group.members.size
      and every i, member in group.members { rows[i].first() == "  #{member.place + 1}" }
  }

  rows: List<List<Text>> = group.members.map(member => [
    "  #{member.place + 1}",
    time_text(queue[member.place].received),
    shortened(member.written),
    export[queue[member.place].index].details.grantors.join("; "),
  ])
  "Group {number}: parcel {shortened(group.parcel)}\n{unicode.format_table(rows, [])}"
}

fn held_section(export: [Message], queue: [Filing], held: [Hold], may_name: [Set<Text>]) -> Text {
  var first_places = Map<Text, Size>()
  for place, filing in reverse queue {
    for parcel in filing.parcels { first_places[parcel.normalized] = place }
  }

  var text = "HELD: {held.size.with_noun("message", "messages")}\n"
  for at, hold in held {
    message = export[hold.index]
    facts: List<List<Text>> = [
      [
        "  Parcel:",
        message.details.parcels.map(parcel => parcel_text(parcel, first_places)).join("; "),
      ],
      ["  May name:", places_text(may_name[at], first_places)],
      ["  Grantor:", message.details.grantors.join("; ")],
      ["  Not read:", message.unread_attachments.join("; ")],
    ]
    text.add(message_text(hold.index, message, reason_text(hold.reason), facts))
  }

  text
}

fn set_aside_section(export: [Message], set_aside: [SetAside]) -> Text {
  var text = "SET ASIDE: {set_aside.size.with_noun("message", "messages")}\n"
  for aside in set_aside {
    text.add(message_text(aside.index, export[aside.index], aside.reason, []))
  }

  text
}

fn message_text(index: Size, message: Message, reason: Str, more_facts: [List<Text>]) -> Text {
  var facts: List<List<Text>> = [
    ["  Reason:", reason],
    ["  Received:", if message.stamp is :at(moment) { "{time_text(moment)} UTC" } else { "" }],
    ["  From:", message.sender],
    ["  Subject:", message.subject],
  ]
  facts.extend(more_facts)
  "Message {index + 1}\n{unicode.format_table(facts.filter(row => not row[1].is_empty()), [])}"
}

fn parcel_text(parcel: Parcel, first_places: Map<Text, Size>) -> Text {
  place = first_places.get(parcel.normalized) else return parcel.written
  "{parcel.written} (also claimed by #{place + 1})"
}

fn places_text(queued: Set<Text>, first_places: Map<Text, Size>) -> Text {
  var places = queued.map(number => first_places[number]).sorted()
  places.dedup()  // One filing can be the first for several of the parcels.
  places.map(place => "#{place + 1}").join(", ")
}

fn reason_text(reason: docket.Reason) -> Text {
  match reason {
    :no_stamp => "no Received stamp from the office's server"
    :unreadable_stamp => "the office's Received stamp can't be read"
    :damaged(damage) => "the message is damaged: {damage_text(damage)}"
    :refused(refusal) => match refusal.fault {
      :unreadable => "\"{refusal.value}\" can't be read as one parcel number"
      :wrong_format => "\"{refusal.value}\" doesn't fit the parcel format"
      :unpaired => "the cells \"{refusal.value}\" can't be paired line by line"
    }
    :no_parcel => "no parcel number was found"
    :several_parcels => "it names more than one parcel"
    :no_grantor => "no grantor was found"
  }
}

fn damage_text(damage: messages.Damage) -> Str {
  match damage {
    :joined => "another message may begin inside it"
    :cut_mid_line => "the export ends in the middle of a line"
    :malformed(problem) => problem
  }
}

// A table prints some characters that have no width as U+FFFD, so the cell is measured after that.
fn shortened(cell: Str) -> Text {
  if not cell.chars.any(c => c.is_unsafe_to_print()) {
    return unicode.truncate(cell, max_cell_columns)
  }

  printed = unicode.format_table([[cell]], [])
  unicode.truncate(printed.trim_suffix("\n"), max_cell_columns)
}

spec fn is_row_of(row: [Text], place: Size, filing: Filing, flags: Flags) -> Bool {
  row.size == 7
    and row[0] == "{place + 1}"
    and row[2] == "{filing.index + 1}"
    and row[4] == flags_text(flags)
}
