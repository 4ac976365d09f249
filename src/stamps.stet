// Finds when the office's own mail server received a message.
part proofs/stamps

import zone
import extra/mime
import ./origins
import ./received_field { HostName, says_by_office, without_comments }

pub type Stamp = missing | unreadable | at(Moment)

// The report prints a time like this, in UTC, and a correction has to give it the same way.
pub fn time_text(moment: Moment) -> Text { zone.format("%F %T", moment) }

// Each server adds its stamp above the fields that it was sent, so the sender could have written
// any stamp below the one that took the message from outside. A lower one is only believed while
// those above it show that the message came from the server's own machine, as it does after a virus
// scan or when it's put in the mailbox.
pub fn find_stamp(fields: [mime.Field], servers: [HostName]) -> Stamp {
  // A stamp is only called missing if the office has none.
  claim (result is :missing) == not fields.any(field => is_office_stamp(field, servers))
  claim result == stamp_after(:missing, fields, servers)

  var stamp = Stamp.missing
  for at, field in fields {
    invariant stamp_after(stamp, fields[at..], servers) == stamp_after(:missing, fields, servers)

    if is_office_stamp(field, servers) {
      received = stamp_time(field.value, servers) else return :unreadable
      stamp = :at(received)
      if not is_from_own_machine(field, servers) { break }
    } else if stamp is not :missing and is_from_outside(field) {
      break
    }
  }

  stamp
}

fn is_received(field: mime.Field) -> Bool { field.name.equals_no_case_ascii("Received") }

fn is_from_own_machine(field: mime.Field, servers: [HostName]) -> Bool {
  origins.of_stamp(field.value, servers) is :own_machine
}

fn is_from_outside(field: mime.Field) -> Bool {
  is_received(field) and origins.by_address(field.value) is :outside
}

// This looks inside comments too. A stamp repeats names that the sender chose, and a parenthesis in
// one of those mustn't hide the real stamp so that a forged one is used.
fn is_office_stamp(field: mime.Field, servers: [HostName]) -> Bool {
  if not is_received(field) { return false }
  says_by_office(field.value, servers)
    or (without_comments(field.value) is some(plain) and says_by_office(plain, servers))
}

// The date is everything after the semicolon that ends the office's clause, so text that a sender
// got appended to the stamp can spoil the date, but can't replace it.
fn stamp_time(value: [u8], servers: [HostName]) -> Moment? {
  plain = try without_comments(value)
  clauses = plain.split(';').list()
  office_clause = try clauses.find_where(clause => says_by_office(clause, servers))
  [date] = clauses[office_clause + 1..] else return none
  received = try parse_date(try date.utf8())

  // A sender's text can come both before and after the real date, and so put it in a comment.
  if dates_written(value, servers).any(other => other != received) { return none }
  received
}

// Returns each date that follows a semicolon after the office's name, even in a comment or quotes.
fn dates_written(value: [u8], servers: [HostName]) -> List<Moment> {
  text = value.utf8_lossy()
  clauses = text.split(';').list()
  office_clause = clauses.find_where(clause => says_by_office(clause, servers)) else 0
  clauses[office_clause + 1..].filter_map(clause => leading_date(clause))
}

fn leading_date(clause: Str) -> Moment? {
  words = without_weekday(clause.cut('(').0).words().list()
  parse_date(words.first_items(5).join(" "))
}

// Accepts only RFC 5322's five words, after an optional weekday. The library also reads looser
// forms, such as a date with no time, and a guess mustn't decide who was first.
fn parse_date(text: Str) -> Moment? {
  [day, month, year, time, zone_name] = without_weekday(text).words().list() else return none
  if not time.has(':') { return none }
  zone.parse_email_date("{day} {month} {year} {time} {zone_name}")?.moment()
}

fn without_weekday(date: Str) -> Str {
  (first, some(rest)) = date.cut(',') else return date
  if first.trim().bytes.all(c => c.is_letter()) { rest } else { date }
}
