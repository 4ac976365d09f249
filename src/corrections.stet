// Reads the clerk's corrections, and applies them to the export.
import unicode
import ./details { Details }
import ./docket { Filing }
import ./messages { Message }
import ./parcels { Parcel, fits_formats }
import ./stamps { time_text }

// `line_number` is that of the entry's first line, and `received` is as the clerk wrote it.
pub data Entry { line_number: Int, received: Text, action: Action }
pub type Action = correct(Correction) | set_aside(reason: Text)
pub data Correction { parcels: List<Parcel>, grantors: List<Text> }

// The keys are positions in the export, counted from 1 as in the report.
pub type Entries = Map<Int, Entry>

pub data Mistake { line_number: Int, fault: Fault }

pub table Fault | message: LogLine {
  unknown_line  | "a line has to begin with Message:, Received:, Parcel:, Grantor: or Set aside:"
  no_value      | "the value has no letter or digit"
  outside_entry | "an entry has to begin with Message:"
  bad_position  | "Message: has to be a position in the export, such as 4"
  bad_parcel    | "the value can't be read as one parcel number"
  wrong_format  | "the number doesn't fit the parcel format"
  wrong_lines   | "an entry needs one Received:, and either one Set aside: or both Parcel: and Grantor:"
  second_entry  | "that message already has an entry"
  not_in_export | "that message isn't in the export"
  undated       | "that message has no readable stamp, so it can't have an entry"
  wrong_time    | "Received: isn't that message's time as the report prints it"
}

type Label = message | received | parcel | grantor | set_aside
data Line { number: Int, label: Label, value: Text }

table label_for(name: Str) -> Label? {
  "message"   => :message
  "received"  => :received
  "parcel"    => :parcel
  "grantor"   => :grantor
  "set aside" => :set_aside
  else        => none
}

pub fn parse(text: Str, formats: [parcels.Format] = []) -> Entries {
  claim if succeeds {
    every _, entry in result { entry.is_usable(formats) }
  }

  var entries = Entries()
  for lines in lines_by_entry(text) {
    first = lines[0]
    position = first.value.parse_digits(10) else fail first.mistake(:bad_position)
    if entries.has(position) { fail first.mistake(:second_entry) }
    entries[position] = entry_of(lines, formats)
  }

  entries
}

pub fn apply(take export: List<Message>, entries: Entries) -> List<Message> {
  // No message is added, lost or moved, and none has its time changed.
  claim if succeeds {
    result.size == (old export).size
      and every index, message in result { message.stamp == (old export)[index].stamp }
  }

  // An entry changes its own message and no other.
  claim if succeeds {
    every index, message in result {
      match entries.get(index + 1) {
        some(entry) => message == amended((old export)[index], entry)
        none => message == (old export)[index]
      }
    }
  }

  // The entries are accepted just when each names a dated message, and gives its time.
  claim succeeds == every position, entry in entries {
    1 <= position <= (old export).size
      and (old export)[position - 1].stamp is :at(moment)
      and (entry.received == time_text(moment) or entry.received == "{time_text(moment)} UTC")
  }

  for position, entry in entries {
    invariant every index, message in export {
      if entries.get(index + 1) is some(done) and not _rest.has(index + 1) {
        message == amended((old export)[index], done)
      } else {
        message == (old export)[index]
      }
    }

    if position < 1 or position > export.size { fail entry.mistake(:not_in_export) }
    :at(moment) = export[position - 1].stamp else fail entry.mistake(:undated)

    // Positions can shift between exports, and the entry would then change another's deed.
    time = time_text(moment)
    if entry.received != time and entry.received != "{time} UTC" { fail entry.mistake(:wrong_time) }
    export[position - 1] = amended(export[position - 1], entry)
  }

  export
}

// Whatever the entries say, two filings that stay queued keep their times and their order.
pub proof fn order_is_kept(export: List<Message>, entries: Entries) {
  claim if apply(export, entries) returns corrected {
    agree_on_order(docket.arrange(export).queue, docket.arrange(corrected).queue)
  }
}

// Nor does an undated message ever leave the held list.
pub proof fn undated_stay_held(export: List<Message>, entries: Entries) {
  claim if apply(export, entries) returns corrected {
    every index, message in export {
      message.stamp is :at(_) or docket.arrange(corrected).held.any(hold => hold.index == index)
    }
  }
}

// A message that has a correction is queued, with just the entry's parcels.
pub proof fn corrected_are_queued(export: List<Message>, entries: Entries, position: Int) {
  require every _, entry in entries { entry.is_usable([]) }

  claim if apply(export, entries) returns corrected {
    if entries.get(position)?.action is some(:correct(given)) {
      any filing in docket.arrange(corrected).queue {
        filing.index == position - 1 and filing.parcels == given.parcels
      }
    }
  }
}

fn amended(message: Message, entry: Entry) -> Message {
  // A correction replaces all that was read, including refused values and damage.
  claim match entry.action {
    :correct(given) => result.clerk_action is :corrected
      and result.details.parcels == given.parcels
      and result.details.grantors == given.grantors
      and result.details.refused.is_empty()
      and result.damage is none
    :set_aside(reason) => result.clerk_action == :set_aside(reason)
  }

  match entry.action {
    :correct(given) => Message {
      ..message,
      details: Details { parcels: given.parcels, grantors: given.grantors },
      damage: none,
      clerk_action: :corrected,
    }
    :set_aside(reason) => Message { ..message, clerk_action: :set_aside(reason) }
  }
}

fn lines_by_entry(text: Str) -> List<List<Line>> {
  var entries = List<List<Line>>()
  for index, written in text.lines() {
    if unicode.trim(written).is_empty() { continue }
    line = parse_line(index + 1, written)
    if line.label is :message { entries.push([]) }
    if entries.is_empty() { fail line.mistake(:outside_entry) }
    entries[entries.size - 1].push(line)
  }

  entries
}

fn parse_line(number: Int, written: Str) -> Line {
  unknown = Mistake { line_number: number, fault: :unknown_line }
  (name, some(value)) = unicode.trim(written).cut(':') else fail unknown
  label = label_for(name.lower_ascii()) else fail unknown
  line = Line { number, label, value: unicode.trim(value) }
  if not details.is_filled_in(value) { fail line.mistake(:no_value) }
  line
}

fn entry_of(lines: [Line], formats: [parcels.Format]) -> Entry {
  claim if succeeds { result.is_usable(formats) }

  var times = List<Text>(), reasons = List<Text>(), values = List<details.Field>()
  for line in lines {
    match line.label {
      :message => {}
      :received => times.push(line.value)
      :parcel => values.push((:parcel, parcel_on(line, formats).written))
      :grantor => values.push((:grantor, line.value))
      :set_aside => reasons.push(line.value)
    }
  }

  found = details.collect(values, formats)
  [received] = times else fail lines[0].mistake(:wrong_lines)
  action: Action = match reasons {
    [reason] if values.is_empty() => :set_aside(reason)
    [] if not found.parcels.is_empty() and not found.grantors.is_empty() =>
      :correct(Correction { parcels: found.parcels, grantors: found.grantors })
    else => fail lines[0].mistake(:wrong_lines)
  }

  Entry { line_number: lines[0].number, received, action }
}

fn parcel_on(line: Line, formats: [parcels.Format]) -> Parcel {
  parcel = details.parcel_in(line.value) else fail line.mistake(:bad_parcel)
  if not parcel.fits(formats) { fail line.mistake(:wrong_format) }
  parcel
}

fn Line.mistake(self, fault: Fault) -> Mistake { Mistake { line_number: @number, fault } }

fn Entry.mistake(self, fault: Fault) -> Mistake { Mistake { line_number: @line_number, fault } }

pub spec fn Entry.is_usable(self, formats: [parcels.Format]) -> Bool {
  :correct(given) = @action else return true
  given.parcels.size > 0
    and given.grantors.size > 0
    and every parcel in given.parcels { fits_formats(parcel.written, formats) }
}

spec fn agree_on_order(before: [Filing], after: [Filing]) -> Bool {
  every i in 0..before.size {
    every j in 0..before.size {
      every new_i in 0..after.size {
        every new_j in 0..after.size {
          if after[new_i].index == before[i].index and after[new_j].index == before[j].index {
            after[new_i].received == before[i].received and (i < j) == (new_i < new_j)
          }
        }
      }
    }
  }
}
