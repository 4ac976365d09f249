import time

const servers: List<HostName> = ["mail.county.example", "backup.county.example"]

pub const office =
  "Received: from a.example by mail.county.example; Mon, 4 Jan 2027 09:30:00 -0500\n"

pub const forged =
  "Received: from a.example by mail.county.example; Fri, 1 Jan 2027 00:00:00 +0000\n"

pub fn stamp_of(header: Str) -> Stamp {
  find_stamp(mime.Headers.parse("{header}\n").fields(), servers)
}

fn stamp_dated(date: Str) -> Stamp { stamp_of("Received: by mail.county.example; {date}\n") }

pub fn half_past_two() -> Stamp {
  :at(time.parse("2027-01-04T14:30:00Z") else panic("a valid time"))
}

test "reads the stamps that common servers write" {
  clauses = each(
    "from a.example (a.example [192.0.2.1])\r\n\tby mail.county.example (Postfix) with ESMTPS id 4F"
      + "\r\n\tfor <deeds@county.example>",
    "from [192.0.2.1] (helo=a.example)\n by mail.county.example with esmtps (TLS1.3)\n (Exim 4.96)"
      + " (envelope-from <a@a.example>) id 1r",
    "from a.example (192.0.2.1) by\n MAIL.County.example (10.0.0.1) with Microsoft SMTP Server"
      + " (version=TLS1_2; cipher=AES) id 15.1",
    "BY (a (nested) \\) comment) mail.county.example.",
    "by backup.county.example for <\"a;(b\"@county.example>",
  )
  expect stamp_of("received: {clauses};\n Mon, 4 Jan 2027 09:30:00 -0500\n") == half_past_two()
}

test "the same instant is the same stamp in any zone" {
  date = each(
    "Mon, 04 Jan 2027 14:30:00 +0000 (UTC)",
    "Tue,  5 Jan 2027 00:00:00 +0930",
    "4 Jan 2027 14:30 GMT",
    "4 Jan 27 09:30:00 EST",
    "4 Jan 2027 14:30:00 -0000 (envelope-from a@a.example; x)",
  )
  expect stamp_dated(date) == half_past_two()
}

test "a date that would need a guess is unreadable" {
  date = each(
    "",
    "yesterday",
    "4 Jan 2027",
    "4 Jan 2027 +0000",
    "4 Jan 2027 +05:30 GMT",
    "4 Jan 2027 14:30:00",
    "4 Jan 2027 14:30:00 (EST)",
    "4 Jan 2027 14:30:00 IST",
    "4 Jan 2027 2:30 PM",
    "30 Feb 2027 14:30:00 +0000",
    "4 Jan 2027 25:30:00 +0000",
  )
  expect stamp_dated(date) == :unreadable
}

test "another server's stamp is not the office's" {
  field = each(
    "Received: from mail.county.example by a.example",
    "Received: by mail.county.example.a.example",
    "Received: by email.county.example",
    "Received: by a.example for <deeds@mail.county.example>",
    "X-Received: by mail.county.example",
    "Date: by mail.county.example",
  )
  other = "{field}; Fri, 1 Jan 2027 00:00:00 +0000\n"
  expect stamp_of(other) == :missing
  expect stamp_of("{other}{office}") == half_past_two()
}

test "a forged stamp below the office's is ignored" {
  expect stamp_of("{office}{forged}") == half_past_two()
}

test "a forged stamp isn't used when the office's is unreadable" {
  spoiled = each(
    "by mail.county.example",
    "by mail.county.example; soon",
    "from ( by mail.county.example; 4 Jan 2027 14:30:00 +0000",
    "from ) by mail.county.example; 4 Jan 2027 14:30:00 +0000",
    "from \" by mail.county.example; 4 Jan 2027 14:30:00 +0000",
    "from ( by mail.county.example for <)@county.example>; 4 Jan 2027 14:30:00 +0000",
  )
  expect stamp_of("Received: {spoiled}\n{forged}") == :unreadable
}

test "the name that a sender greets the server with doesn't change the date" {
  greeting = each("by", "a by b", "a; 1 Jan 2027 00:00:00 +0000")
  expect stamp_of(
    "Received: from {greeting} by mail.county.example; 4 Jan 2027 14:30 GMT\n{forged}"
  ) == half_past_two()
}

test "a sender can't backdate the office's stamp by continuing its line" {
  continuation = each("+1400", "; 1 Jan 2027 00:00:00 +0000", ", 1 Jan 2027 00:00:00 +0000")
  expect stamp_dated("{each("", "Mon, ")}4 Jan 2027 14:30:00 GMT\n {continuation}") == :unreadable
}

test "a sender can't backdate the office's stamp by wrapping it in a comment" {
  written = "Received: from ( by mail.county.example; 4 Jan 2027 14:30:00 +0000\n"
  continuation = " ) by mail.county.example; 1 Jan 2020 00:00:00 +0000\n"
  expect stamp_of(written + continuation) == :unreadable
}

// Pieces of the text that a sender can get into the office's own stamp.
table Forgery | words: Str {
  nothing     | "a"
  clause      | "by mail.county.example"
  date        | "; 1 Jan 2020 00:00 GMT"
  whole       | "by mail.county.example; 1 Jan 2020 00:00 GMT"
  disguised   | "by (a) mail.county.example; (a) 1 Jan (a) 2020 00:00 GMT"
}

table Wrapper | start: Str | end: Str {
  bare        | ""         | ""
  comment     | "("        | ")"
  nested      | "(("       | "))"
  quotes      | `"`        | `"`
  escaped     | `(\`       | ")"
}

test "whatever a sender adds to the office's stamp, it has its own time or none" {
  wrapper = each(Wrapper.all)
  opening = "{each(Forgery.all).words} {wrapper.start}"
  closing = "{wrapper.end} {each(Forgery.all).words}"
  (greeting, recipient) = each((opening, "deeds"), ("a.example", opening))
  ending =
    each("", " (UTC)\n {closing}", "\n {closing}", "\n{closing}", " (envelope-from {closing})")
  stamp = stamp_of(
    "Received: from {greeting} by mail.county.example for <{recipient}@county.example>;\n"
      + " Mon, 4 Jan 2027 14:30:00 +0000{ending}\n{forged}"
  )
  expect stamp == half_past_two() or stamp == :unreadable
}

table Line  | text: Str {
  date      | "Date: Fri, 1 Jan 2027 00:00:00 +0000\n"
  lookalike | "DATE: by mail.county.example;\n 1 Jan 2027 00:00:00 +0000\n"
  relay     | "Received: by relay.example; 2 Jan 2027 00:00:00 +0000\n"
  subject   | "Subject: Deed\n"
}

// The proofs start from a header's fields, so this starts from its text.
test "Dates above and below the office's stamp don't change it" (
  above: List<Line>,
  below: List<Line>,
) {
  top = above.map(line => line.text).join("")
  bottom = below.map(line => line.text).join("")
  expect stamp_of("{top}{office}{bottom}{forged}") == half_past_two()
  expect stamp_of(top + bottom) == :missing
}
