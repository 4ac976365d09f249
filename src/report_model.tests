// Compares the whole report with a simple model's, on generated exports. The model is written from
// the rules, and calls none of the program's code.
import server/scenarios
import ./helpers/command { flags_in, places_text, report_on, with_tool }
import ./helpers/exports { entry, mail }
import ./helpers/headers { arrival, delivery, local_stamp, scanner_stamp, stamp }

// There are few hours and lots, so that ties and rivals are common.
type Few = Int where 0 <= it <= 2
type OfficeStamp = absent | garbled | garbled_scan | hour(Few)

// A scan may end in any hour, since the clock can be set back.
data Scan { hour: Few, is_ipv6: Bool, scanner: ScannerStamp, is_delivered: Bool }
type ScannerStamp = left_out | own_name | office_name
type Scans = List<Scan> where it.size <= 3

type Flaw = damaged | second_lot | unreadable_lot | no_lot | no_grantor

// What the clerk's entry for a message says. It may repeat a lot.
type Fix = no_entry | give_lots(Few, MoreLots) | put_aside
type MoreLots = List<Few> where it.size <= 3

data Sample {
  office: OfficeStamp,
  shows_address: Bool,
  scans: Scans,
  zone_hours: Few,
  lot: Few,
  is_spaced: Bool,
  flaw: Flaw?,
  quoted_lot: Few?,
  date_day: Few,
  is_date_on_top: Bool,
  has_forgery: Bool,
  fix: Fix,
}

fn Sample.spelling(self, lot: Few) -> Text {
  if @is_spaced { "r 7 {lot}" } else { "R7-{lot}" }
}

fn Sample.lots(self) -> List<Few> {
  match @flaw {
    some(:no_lot) => []
    some(:second_lot) => [@lot, (@lot + 1) % 3]
    else => [@lot]
  }
}

fn Sample.refused_lots(self) -> List<Few> {
  if @flaw == :unreadable_lot { [0, 1] } else { [] }
}

fn scan_stamps(scan: Scan) -> Text {
  address = if scan.is_ipv6 { "IPv6:::1" } else { "127.0.0.1" }
  time = "0{5 + scan.hour}:00:00"
  delivered = if scan.is_delivered { delivery(time) } else { "" }
  delivered + local_stamp(time, address) + match scan.scanner {
    :left_out => ""
    :own_name => scanner_stamp(time, "localhost", address)
    :office_name => scanner_stamp(time, "mail.county.example", address)
  }
}

fn sample_mail(sample: Sample) -> Text {
  scans = sample.scans.map(scan_stamps).join("")
  from = if sample.shows_address { "from localhost (out.example [192.0.2.10]) " } else { "" }
  received = match sample.office {
    :absent => ""
    :garbled => scans + stamp("noon")
    :garbled_scan => scans + local_stamp("noon") + arrival("05:00:00")
    :hour(hour) => "{scans}Received: {from}by mail.county.example; "
      + "4 Jan 2027 {10 + hour + sample.zone_hours}:00:00 +0{sample.zone_hours}00\n"
  }

  // A stamp that a sender writes is always below the office's.
  forgery = if sample.has_forgery and sample.office is not :absent { stamp("01:00") } else { "" }
  date = "Date: {sample.date_day + 1} Jan 2027 00:00 +0000\n"
  var header = if sample.is_date_on_top {
    date + received + forgery
  } else {
    received + forgery + date
  }

  if sample.flaw == :damaged { header.add("Content-Transfer-Encoding: rot13\n") }

  var lines = sample.lots().map(lot => "Parcel: {sample.spelling(lot)}")
  if sample.flaw == :unreadable_lot { lines.push("Parcel: R7-0, R7-1") }
  if sample.flaw != :no_grantor { lines.push("Grantor: Ann Lee") }
  if sample.quoted_lot is some(lot) { lines.push("> Parcel: R7-{lot}\n> Grantor: Bo Ek") }
  mail(header, lines.join("\n"))
}

// An undated message can't have an entry.
fn Sample.entered(self) -> Fix {
  if @office is :hour(_) { @fix } else { :no_entry }
}

fn sample_entry(position: Int, sample: Sample) -> Text {
  :hour(hour) = sample.office else return ""
  lines = match sample.fix {
    :no_entry => return ""
    :give_lots(first, more) =>
      ([first] + more).map(lot => "Parcel: R.7.{lot}\nGrantor: Cy Oh").join("\n")
    :put_aside => "Set aside: junk {position}"
  }

  entry(position, "1{hour}:00:00", lines)
}

fn Sample.reason_held(self) -> Str? {
  if @entered() is not :no_entry { return none }
  match (@office, @flaw) {
    (:absent, _) => "no Received stamp from the office's server"
    (:garbled | :garbled_scan, _) => "the office's Received stamp can't be read"
    (_, some(:damaged)) => "the message is damaged: a part's Content-Transfer-Encoding isn't known"
    (_, some(:second_lot)) => "it names more than one parcel"
    (_, some(:unreadable_lot)) => `"R7-0, R7-1" can't be read as one parcel number`
    (_, some(:no_lot)) => "no parcel number was found"
    (_, some(:no_grantor)) => "no grantor was found"
    (_, none) => none
  }
}

data ModelRow { number: Int, time: Text, lots: List<Few>, sample: Sample }

fn ModelRow.is_corrected(self) -> Bool { @sample.entered() is :give_lots(_, _) }

fn ModelRow.grantor(self) -> Str {
  if @is_corrected() { "Cy Oh" } else { "Ann Lee" }
}

fn ModelRow.spelling(self, lot: Few) -> Text {
  if @is_corrected() { "R.7.{lot}" } else { @sample.spelling(lot) }
}

fn Sample.queued_lots(self) -> List<Few> {
  var lots = List<Few>()
  match @entered() {
    :no_entry => if @flaw is none { lots.push(@lot) }
    :give_lots(first, more) => for lot in [first] + more { lots.push_unique(lot) }
    :put_aside => {}
  }

  lots
}

fn model_queue(samples: [Sample]) -> List<ModelRow> {
  var rows = List<ModelRow>()
  for hour in 0..=2 {
    for index, sample in samples {
      lots = sample.queued_lots()
      if sample.office is :hour(h) and h == hour and not lots.is_empty() {
        rows.push(ModelRow { number: index + 1, time: "2027-01-04 1{hour}:00:00", lots, sample })
      }
    }
  }

  rows
}

fn contested_lots(queue: [ModelRow]) -> List<Few> {
  var lots = List<Few>()
  for row in queue {
    for lot in row.lots {
      if queue.count(other => other.lots.has(lot)) > 1 { lots.push_unique(lot) }
    }
  }

  lots
}

fn model_flags(samples: [Sample], row: ModelRow) -> Text {
  var flags = List<Text>()
  for at, lot in contested_lots(model_queue(samples)) {
    if row.lots.has(lot) { flags.push("group {at + 1}") }
  }

  held = samples.filter(sample => sample.reason_held() is not none)
  named = held.flat_map(sample => sample.lots() + sample.refused_lots())
  if row.lots.any(lot => named.has(lot)) { flags.push("see held") }
  if row.is_corrected() { flags.push("corrected") }
  flags.join(", ")
}

fn model_hold(number: Int, sample: Sample, reason: Str, queue: [ModelRow]) -> Text {
  var text = "Message {number}\nReason: {reason}\n"
  if sample.office is :hour(hour) { text.add("Received: 2027-01-04 1{hour}:00:00 UTC\n") }
  text.add("From: a@title.example\nSubject: Deed\n")
  named = sample.lots().map(lot => match queue.find_where(row => row.lots.has(lot)) {
    some(place) => "{sample.spelling(lot)} (also claimed by #{place + 1})"
    none => sample.spelling(lot)
  })

  if not named.is_empty() { text.add("Parcel: {named.join("; ")}\n") }
  places = sample.refused_lots().filter_map(lot => queue.find_where(row => row.lots.has(lot)))
  if not places.is_empty() {
    text.add("May name: {places_text(Set.of(places).keys().sorted())}\n")
  }

  if sample.flaw != :no_grantor { text.add("Grantor: Ann Lee\n") }
  text
}

fn model_set_aside(samples: [Sample]) -> Text {
  count = samples.count(sample => sample.entered() is :put_aside)
  if count == 0 { return "" }
  var text = "\nSET ASIDE: {count.with_noun("message", "messages")}\n"
  for index, sample in samples {
    if sample.fix is :put_aside and sample.office is :hour(hour) {
      text.add("Message {index + 1}\nReason: junk {index + 1}\n")
      text.add("Received: 2027-01-04 1{hour}:00:00 UTC\nFrom: a@title.example\nSubject: Deed\n")
    }
  }

  text
}

// The whole report, without its columns lined up.
fn model_report(samples: [Sample]) -> Text {
  queue = model_queue(samples)
  var text = "RECORDING QUEUE: {queue.size.with_noun("filing", "filings")}\n"
  if not queue.is_empty() {
    text.add("# Received (UTC) Message Parcel Review From Grantor\n")
  }

  for place, row in queue {
    text.add(
      "{place + 1} {row.time} {row.number} {row.lots.map(lot => row.spelling(lot)).join("; ")} "
    )
    text.add("{model_flags(samples, row)} a@title.example {row.grantor()}\n")
  }

  lots = contested_lots(queue)
  text.add("\nCOMPETING CLAIMS, FLAGGED FOR REVIEW: {lots.size.with_noun("group", "groups")}\n")
  for index, lot in lots {
    text.add("Group {index + 1}: parcel R7{lot}\n")
    for place, row in queue {
      if row.lots.has(lot) {
        text.add("#{place + 1} {row.time} {row.spelling(lot)} {row.grantor()}\n")
      }
    }
  }

  held_count = samples.count(sample => sample.reason_held() is not none)
  text.add("\nHELD: {held_count.with_noun("message", "messages")}\n")
  for index, sample in samples {
    if sample.reason_held() is some(reason) {
      text.add(model_hold(index + 1, sample, reason, queue))
    }
  }

  text + model_set_aside(samples)
}

fn unpadded(text: Str) -> List<Text> { text.lines().map(line => line.words().list().join(" ")) }

// Tries the export without the clerk's entries, and then with them, last message first.
fn expect_model(samples: [Sample]) {
  export = samples.map(sample_mail).join("")
  var entries = ""
  for index, sample in reverse samples { entries.add(sample_entry(index + 1, sample)) }
  with_tool(() => {
    expect_report(report_on(export), samples.map(sample => Sample { ..sample, fix: :no_entry }))
    expect_report(report_on(export, entries: entries), samples)
  })
}

fn expect_report(text: Str, samples: [Sample]) {
  expect unpadded(text) == unpadded(model_report(samples))

  flags = model_queue(samples).map(row => model_flags(samples, row))
  if not flags.is_empty() { expect flags_in(text) == flags }
}

test "the report matches a simple model" (samples: List<Sample>) with scenarios {
  expect_model(samples)
}

// Most drawn messages are held, so groups would otherwise be rare, and nearly always "see held".
test "the report matches the model when most filings are queued" (
  drawn: List<(Sample, Few)>,
  other: Sample,
  at: u8,
) with scenarios {
  var samples = drawn.map(((sample, hour)) => Sample { ..sample, office: :hour(hour), flaw: none })
  samples.insert(Int(at) % (samples.size + 1), other)
  expect_model(samples)
}
