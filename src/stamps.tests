import time
import ./helpers/headers { arrival, delivery, hop, local_stamp, scanner_stamp }

const servers: List<HostName> = ["mail.county.example", "backup.county.example"]
const office = "Received: from a.example by mail.county.example; Mon, 4 Jan 2027 09:30:00 -0500\n"
const forged = "Received: from a.example by mail.county.example; Fri, 1 Jan 2027 00:00:00 +0000\n"

// An outsider can have the name that a return from a scan has.
const outsider = "localhost (localhost [192.0.2.10])"

fn stamp_of(header: Str) -> Stamp {
  find_stamp(mime.Headers.parse("{header}\n").fields(), servers)
}

fn stamp_dated(date: Str) -> Stamp { stamp_of("Received: by mail.county.example; {date}\n") }

fn half_past_two() -> Stamp {
  :at(time.parse("2027-01-04T14:30:00Z") else panic("a valid time"))
}

test "reads the stamps that common servers write" {
  clauses = each(
    "from a.example (a.example [192.0.2.1])\r\n\tby mail.county.example (Postfix) with ESMTPS id 4F"
      + "\r\n\tfor <deeds@county.example>",
    "from [192.0.2.1] (helo=a.example)\n by mail.county.example with esmtps (TLS1.3)\n (Exim 4.96)"
      + " (envelope-from <a@a.example>) id 1r",
    "from a.example (192.0.2.1) by\n MAIL.County.example (10.0.0.1) with Microsoft SMTP Server"
      + " (version=TLS1_2; cipher=AES) id 15.1",
    "BY (a (nested) \\) comment) mail.county.example.",
    "by backup.county.example for <\"a;(b\"@county.example>",
  )
  expect stamp_of("received: {clauses};\n Mon, 4 Jan 2027 09:30:00 -0500\n") == half_past_two()
}

test "the same instant is the same stamp in any zone" {
  date = each(
    "Mon, 04 Jan 2027 14:30:00 +0000 (UTC)",
    "Tue,  5 Jan 2027 00:00:00 +0930",
    "4 Jan 2027 14:30 GMT",
    "4 Jan 27 09:30:00 EST",
    "4 Jan 2027 14:30:00 -0000 (envelope-from a@a.example; x)",
  )
  expect stamp_dated(date) == half_past_two()
}

test "a date that would need a guess is unreadable" {
  date = each(
    "",
    "yesterday",
    "4 Jan 2027",
    "4 Jan 2027 +0000",
    "4 Jan 2027 +05:30 GMT",
    "4 Jan 2027 14:30:00",
    "4 Jan 2027 14:30:00 (EST)",
    "4 Jan 2027 14:30:00 IST",
    "4 Jan 2027 2:30 PM",
    "30 Feb 2027 14:30:00 +0000",
    "4 Jan 2027 25:30:00 +0000",
  )
  expect stamp_dated(date) == :unreadable
}

test "another server's stamp is not the office's" {
  field = each(
    "Received: from mail.county.example by a.example",
    "Received: by mail.county.example.a.example",
    "Received: by email.county.example",
    "Received: by a.example for <deeds@mail.county.example>",
    "X-Received: by mail.county.example",
    "Date: by mail.county.example",
  )
  other = "{field}; Fri, 1 Jan 2027 00:00:00 +0000\n"
  expect stamp_of(other) == :missing
  expect stamp_of("{other}{office}") == half_past_two()
}

test "a forged stamp below the office's is ignored" {
  expect stamp_of("{office}{forged}") == half_past_two()
}

test "a forged stamp isn't used when the office's is unreadable" {
  spoiled = each(
    "by mail.county.example",
    "by mail.county.example; soon",
    "from ( by mail.county.example; 4 Jan 2027 14:30:00 +0000",
    "from ) by mail.county.example; 4 Jan 2027 14:30:00 +0000",
    "from \" by mail.county.example; 4 Jan 2027 14:30:00 +0000",
    "from ( by mail.county.example for <)@county.example>; 4 Jan 2027 14:30:00 +0000",
  )
  expect stamp_of("Received: {spoiled}\n{forged}") == :unreadable
}

test "the name that a sender greets the server with doesn't change the date" {
  greeting = each("by", "a by b", "a; 1 Jan 2027 00:00:00 +0000")
  expect stamp_of(
    "Received: from {greeting} by mail.county.example; 4 Jan 2027 14:30 GMT\n{forged}"
  ) == half_past_two()
}

test "a sender can't backdate the office's stamp by continuing its line" {
  continuation = each("+1400", "; 1 Jan 2027 00:00:00 +0000", ", 1 Jan 2027 00:00:00 +0000")
  expect stamp_dated("{each("", "Mon, ")}4 Jan 2027 14:30:00 GMT\n {continuation}") == :unreadable
}

test "a sender can't backdate the office's stamp by wrapping it in a comment" {
  written = "Received: from ( by mail.county.example; 4 Jan 2027 14:30:00 +0000\n"
  continuation = " ) by mail.county.example; 1 Jan 2020 00:00:00 +0000\n"
  expect stamp_of(written + continuation) == :unreadable
}

// Pieces of the text that a sender can get into the office's own stamp.
table Forgery | words: Str {
  nothing     | "a"
  clause      | "by mail.county.example"
  date        | "; 1 Jan 2020 00:00 GMT"
  whole       | "by mail.county.example; 1 Jan 2020 00:00 GMT"
  disguised   | "by (a) mail.county.example; (a) 1 Jan (a) 2020 00:00 GMT"
}

table Wrapper | start: Str | end: Str {
  bare        | ""         | ""
  comment     | "("        | ")"
  nested      | "(("       | "))"
  quotes      | `"`        | `"`
  escaped     | `(\`       | ")"
}

test "whatever a sender adds to the office's stamp, it has its own time or none" {
  wrapper = each(Wrapper.all)
  opening = "{each(Forgery.all).words} {wrapper.start}"
  closing = "{wrapper.end} {each(Forgery.all).words}"
  (greeting, recipient) = each((opening, "deeds"), ("a.example", opening))
  ending =
    each("", " (UTC)\n {closing}", "\n {closing}", "\n{closing}", " (envelope-from {closing})")
  stamp = stamp_of(
    "Received: from {greeting} by mail.county.example for <{recipient}@county.example>;\n"
      + " Mon, 4 Jan 2027 14:30:00 +0000{ending}\n{forged}"
  )
  expect stamp == half_past_two() or stamp == :unreadable
}

table Line  | text: Str {
  date      | "Date: Fri, 1 Jan 2027 00:00:00 +0000\n"
  lookalike | "DATE: by mail.county.example;\n 1 Jan 2027 00:00:00 +0000\n"
  relay     | "Received: by relay.example; 2 Jan 2027 00:00:00 +0000\n"
  subject   | "Subject: Deed\n"
}

// The proofs start from a header's fields, so this starts from its text.
test "Dates above and below the office's stamp don't change it" (
  above: List<Line>,
  below: List<Line>,
) {
  top = above.map(line => line.text).join("")
  bottom = below.map(line => line.text).join("")
  expect stamp_of("{top}{office}{bottom}{forged}") == half_past_two()
  expect stamp_of(top + bottom) == :missing
}

test "a scanned message is dated by its arrival, and not by a stamp below that" {
  address = each("127.0.0.1", "IPv6:::1")
  scanner = each(
    "",
    scanner_stamp("09:30:02", "localhost", address),
    scanner_stamp("noon", "localhost", address),
    scanner_stamp("09:30:02", "mail.county.example", address),
    "Received: by localhost\nX-Scanned: from a ([192.0.2.10]) by localhost\n",
  )
  scan = local_stamp(each("09:37", "09:00"), address) + scanner
  first =
    each(arrival("09:30", "localhost"), office, hop(outsider, "backup.county.example", "09:30"))
  below = each(
    "",
    forged,
    arrival("noon", "localhost"),
    local_stamp("08:05") + arrival("08:00", "localhost"),
  )
  expect stamp_of(scan.repeat(each(0..=3)) + first + below) == half_past_two()
}

test "a message from the server's own machine is dated by its first stamp" {
  first = each(
    local_stamp("09:30"),
    "Received: by mail.county.example (Postfix, from userid 0); 4 Jan 2027 14:30 GMT\n{forged}",
  )
  expect stamp_of(each("", local_stamp("09:37")) + first) == half_past_two()
}

test "the office's stamps have to be readable, from the top down to the arrival" {
  header = each(
    local_stamp("noon") + local_stamp("09:35") + arrival("09:30", "localhost"),
    local_stamp("09:37") + local_stamp("noon") + arrival("09:30", "localhost"),
    local_stamp("09:37") + local_stamp("09:35") + arrival("noon", "localhost"),
  )
  expect stamp_of(header + each("", forged)) == :unreadable
}

test "nothing counts below another program's stamp that took the message from outside" {
  webmail = hop(outsider, "webmail.example", "09:29")
  expect stamp_of(local_stamp("09:30") + webmail + each(forged, arrival("noon", "localhost")))
    == half_past_two()
}

test "a stamp above the office's topmost doesn't hide the arrival" {
  mailbox = hop("localhost (localhost [192.0.2.25])", "imap.example", "09:40")
  expect stamp_of(mailbox + local_stamp("09:37") + arrival("09:30", "localhost")) == half_past_two()
}

test "a sender's greeting can't make its arrival look like a return from a scan" {
  greeting = each(
    "localhost",
    "[127.0.0.1]",
    "localhost (localhost [127.0.0.1])",
    "localhost (localhost [127.0.0.1]) by mail.county.example",
  )
  greeted = "Received: from {greeting} (a.example [192.0.2.10]) by mail.county.example;"
    + " 4 Jan 2027 14:30 GMT\n"
  expect stamp_of(each("", local_stamp("09:37")) + greeted + forged) == half_past_two()
}

table OwnAddress | text: Str {
  ipv4           | "127.0.0.1"
  with_port      | "127.0.0.1:40312"
  short          | "IPv6:::1"
  untagged       | "::1"
  long           | "IPv6:0:0:0:0:0:0:0:1"
  padded         | "ipv6:0000:0000:0000:0000:0000:0000:0000:0001"
  mapped         | "IPv6:::ffff:127.0.0.1"
  long_mapped    | "0:0:0:0:0:FFFF:127.0.0.1"
  hex_mapped     | "IPv6:::ffff:7f00:1"
}

table Delivery | clauses: Str {
  plain        | "from mail.county.example by mail.county.example with LMTP id aB1"
  bare         | "BY Backup.county.example.\r\n\tWITH lmtp"
  commented    | "from a ([unix socket]) by mail.county.example (Dovecot) with LMTP for <by@a>"
  enveloped    | "from a by mail.county.example with LMTP id 1 (envelope-from <with@[192.0.2.1]>)"
  linked       | "from [127.0.0.1] by mail.county.example via socket with LMTP"
}

table Remark | text: Str {
  nothing    | ""
  sender     | " (EST) (envelope-from by@title.example)"
  scanner    | " (scanned by ClamAV with care)"
}

// What the office's own machine may do with a message that has arrived.
type Handling = scan(OwnAddress) | scan_with_stamp(OwnAddress) | delivery(Delivery)

fn handling_stamps(handling: Handling, time: Str, remark: Remark) -> Text {
  text = match handling {
    :scan(address) => local_stamp(time, address.text)
    :scan_with_stamp(address) =>
      local_stamp(time, address.text) + scanner_stamp(time, "localhost", address.text)
    :delivery(form) => "Received: {form.clauses}; 4 Jan 2027 {time} -0500\n"
  }

  text.replace("-0500", "-0500{remark.text}")
}

test "nothing that the office does with a message changes its time" (
  steps: List<(Handling, u8, Remark)>,
) {
  above = steps
    .map(((handling, hour, remark)) => {
      handling_stamps(handling, "{(Int(hour) % 24).zero_pad(2)}:15:00", remark)
    })
    .join("")
  expect stamp_of(above + each(arrival("09:30", "localhost"), office) + each("", forged))
    == half_past_two()
}

// Pieces of the text with which a sender may try to pass for a delivery.
table Pretense | words: Str {
  name         | "a"
  protocol     | " with LMTP "
  clause       | " by mail.county.example with LMTP "
  end          | ";"
  open         | "("
  close        | ")"
  quote        | `"`
}

test "nothing that a sender writes makes a stamp with no address pass for a delivery" {
  first = each(Pretense.all).words + each(Pretense.all).words
  second = each(Pretense.all).words + each(Pretense.all).words
  for protocol in ["", " with ESMTP"] {
    for clauses in [
      "from {first} by mail.county.example{protocol} for <{second}@county.example>",
      "from a by mail.county.example{protocol} for <{first}{second}@county.example>",
      "from a by mail.county.example (helo={first}{second}) with ESMTP",
      "from {first} by mail.county.example{protocol}",
    ] {
      for ending in ["", "\n {second}"] {
        stamp = stamp_of("Received: {clauses}; 4 Jan 2027 14:30:00 GMT{ending}\n{forged}")
        expect stamp == half_past_two() or stamp == :unreadable
      }
    }
  }
}

test "a stamp with no address is the arrival, unless it says \"with LMTP\"" {
  ending = each("with ESMTP", "with LMTPX", "(with LMTP)", "id LMTP", "with SpamAssassin")
  top = "Received: from localhost by mail.county.example {ending}; 4 Jan 2027 14:30 GMT\n"
  expect stamp_of(top + forged) == half_past_two()
}
