// A filing is dated by its arrival, and not by a scan, a delivery or a forged stamp. That's rule 1
// of NOTES.md. stamps.tests has the tests of reading one stamp.
import server/scenarios { run_command }
import ./helpers/command { office_option, report_on, times_in, with_tool }
import ./helpers/exports { filing, mail, rival }
import ./helpers/headers {
  arrival, delivery, forged_stamp, hop, local_stamp, scanned, scanner_stamp,
}
import ./stamps { forged, half_past_two, office, stamp_of }

// An outsider can have the name that a return from a scan has.
const outsider = "localhost (localhost [192.0.2.10])"

test "a slow scan doesn't put a deed behind its rival" with scenarios {
  senders_own = hop("desk (desk [198.51.100.7])", "out.example", "08:55:00")
  export = filing(scanned("09:02:00", "09:02:01", "09:02:03") + each("", arrival("08:00:00")))
    + filing(scanned("09:00:00", "09:00:02", "09:07:00") + senders_own)
  with_tool(() => {
    expect report_on(export) == """
      RECORDING QUEUE: 2 filings
      #  Received (UTC)       Message  Parcel  Review   From             Grantor
      1  2027-01-04 14:00:00        2  12-345  group 1  a@title.example  Ann Lee
      2  2027-01-04 14:02:00        1  12-345  group 1  a@title.example  Ann Lee

      COMPETING CLAIMS, FLAGGED FOR REVIEW: 1 group
      Group 1: parcel 12345
        #1  2027-01-04 14:00:00  12-345  Ann Lee
        #2  2027-01-04 14:02:00  12-345  Ann Lee

      HELD: 0 messages

      """
  })
}

test "a filing is dated by its arrival, however it was scanned" with scenarios {
  over_ipv6 = local_stamp("09:06:00", "IPv6:::1")
    + scanner_stamp("09:03:30", "mail.county.example", "IPv6:::1")
  second_scan = local_stamp("09:09:00") + scanner_stamp("09:07:01")
  export = filing(arrival("09:03:00"))
    + filing(local_stamp("09:04:00"))
    + filing(local_stamp("09:05:00") + arrival("09:02:00"))
    + filing(over_ipv6 + arrival("09:01:00"))
    + filing(second_scan + scanned("09:00:00", "09:00:02", "09:07:00"))
  with_tool(() => {
    expect report_on(export) == """
      RECORDING QUEUE: 5 filings
      #  Received (UTC)       Message  Parcel  Review   From             Grantor
      1  2027-01-04 14:00:00        5  12-345  group 1  a@title.example  Ann Lee
      2  2027-01-04 14:01:00        4  12-345  group 1  a@title.example  Ann Lee
      3  2027-01-04 14:02:00        3  12-345  group 1  a@title.example  Ann Lee
      4  2027-01-04 14:03:00        1  12-345  group 1  a@title.example  Ann Lee
      5  2027-01-04 14:04:00        2  12-345  group 1  a@title.example  Ann Lee

      COMPETING CLAIMS, FLAGGED FOR REVIEW: 1 group
      Group 1: parcel 12345
        #1  2027-01-04 14:00:00  12-345  Ann Lee
        #2  2027-01-04 14:01:00  12-345  Ann Lee
        #3  2027-01-04 14:02:00  12-345  Ann Lee
        #4  2027-01-04 14:03:00  12-345  Ann Lee
        #5  2027-01-04 14:04:00  12-345  Ann Lee

      HELD: 0 messages

      """
  })
}

test "a scan doesn't break a tie, and nor does a clock that's set back" with scenarios {
  export = filing(scanned("09:00:00", "09:00:02", "09:07:00"))
    + filing(scanned("09:00:00", "09:00:00", "09:00:01"))
    + filing(scanned("09:00:30", "08:59:40", "08:59:50"), "40-118")
  with_tool(() => {
    expect report_on(export) == """
      RECORDING QUEUE: 3 filings
      #  Received (UTC)       Message  Parcel  Review   From             Grantor
      1  2027-01-04 14:00:00        1  12-345  group 1  a@title.example  Ann Lee
      2  2027-01-04 14:00:00        2  12-345  group 1  a@title.example  Ann Lee
      3  2027-01-04 14:00:30        3  40-118           a@title.example  Ann Lee

      COMPETING CLAIMS, FLAGGED FOR REVIEW: 1 group
      Group 1: parcel 12345
        #1  2027-01-04 14:00:00  12-345  Ann Lee
        #2  2027-01-04 14:00:00  12-345  Ann Lee

      HELD: 0 messages

      """
  })
}

test "a scanned message is held if a stamp can't be read, or else with its arrival" with scenarios {
  export = filing(scanned("noon", "09:00:02", "09:07:00"))
    + filing(scanned("09:01:00", "09:01:02", "noon"))
    + filing(scanned("09:02:00", "09:02:01", "09:02:03"))
    + mail(scanned("09:00:00", "09:00:02", "09:07:00"), "Parcel: 40-118")
  with_tool(() => {
    expect report_on(export.replace("Mon, 4 Jan 2027 noon -0500", "(no date)")) == """
      RECORDING QUEUE: 1 filing
      #  Received (UTC)       Message  Parcel  Review    From             Grantor
      1  2027-01-04 14:02:00        3  12-345  see held  a@title.example  Ann Lee

      COMPETING CLAIMS, FLAGGED FOR REVIEW: 0 groups

      HELD: 3 messages
      Message 1
        Reason:   the office's Received stamp can't be read
        From:     a@title.example
        Subject:  Deed
        Parcel:   12-345 (also claimed by #1)
        Grantor:  Ann Lee
      Message 2
        Reason:   the office's Received stamp can't be read
        From:     a@title.example
        Subject:  Deed
        Parcel:   12-345 (also claimed by #1)
        Grantor:  Ann Lee
      Message 4
        Reason:    no grantor was found
        Received:  2027-01-04 14:00:00 UTC
        From:      a@title.example
        Subject:   Deed
        Parcel:    40-118

      """
  })
}

test "an outsider who greets the server as 127.0.0.1 doesn't jump the queue" with scenarios {
  webmail = "Received: from [192.0.2.10] by webmail.county.example with HTTP;"
    + " 4 Jan 2027 09:06:59 -0500\n"
  export = filing(
    hop("[192.0.2.10] (HELO [127.0.0.1])", "mail.county.example", "09:05:00") + forged_stamp
  )
    + filing(hop("192.0.2.10 (EHLO 127.0.0.1)", "mail.county.example", "09:06:00") + forged_stamp)
    + filing(local_stamp("09:07:00") + webmail + forged_stamp)
    + rival()
  with_tool(() => {
    expect times_in(report_on(export)) == ["14:02:00 4", "14:05:00 1", "14:06:00 2", "14:07:00 3"]
  })
}

test "neither delivery by LMTP nor a return over IPv6 makes a deed late" with scenarios {
  export = rival()
    + filing(delivery("09:07:01") + scanned("09:00:00", "09:00:02", "09:07:00"))
    + filing(local_stamp("09:08:00", "IPv6:0:0:0:0:0:0:0:1") + arrival("09:00:30"))
    + filing(local_stamp("09:09:00", "IPv6:::ffff:127.0.0.1") + arrival("09:01:00"))
  with_tool(() => {
    expect times_in(report_on(export)) == ["14:00:00 2", "14:00:30 3", "14:01:00 4", "14:02:00 1"]
  })
}

test "delivery by LMTP doesn't let a forged stamp count" with scenarios {
  from_outside = arrival("09:04:00").replace("(Postfix) with ESMTP", "with LMTP")
  export = filing(delivery("09:03:01") + arrival("09:03:00") + forged_stamp)
    + filing(from_outside + forged_stamp)
    + filing(hop("out.example", "mail.county.example", "09:05:00") + forged_stamp)
    + filing(delivery("09:06:00"))
    + rival()
  with_tool(() => {
    expect times_in(report_on(export))
      == ["14:02:00 5", "14:03:00 1", "14:04:00 2", "14:05:00 3", "14:06:00 4"]
  })
}

test "LMTPA isn't delivery, but a remark, a greeting or a backup server hides no arrival"
    with scenarios {
  by_lmtpa = delivery("09:07:01").replace("LMTP", "LMTPA")
  remarked = local_stamp("09:08:00").replace("-0500", "-0500 (scanned by ClamAV)")
  greeted = hop("unknown (HELO localhost) (127.0.0.1)", "mail.county.example", "09:09:00")
  export = filing(by_lmtpa + scanned("09:00:00", "09:00:02", "09:07:00"), "1-1")
    + filing(remarked + arrival("09:01:00"), "2-2")
    + filing(greeted + arrival("09:02:00"), "3-3")
    + filing(hop(outsider, "backup.county.example", "09:03:00") + forged_stamp, "4-4")
  with_tool(() => {
    expect run_command("{office_option} --server backup.county.example -", input: export).stdout
      == """
        RECORDING QUEUE: 4 filings
        #  Received (UTC)       Message  Parcel  Review  From             Grantor
        1  2027-01-04 14:01:00        2  2-2             a@title.example  Ann Lee
        2  2027-01-04 14:02:00        3  3-3             a@title.example  Ann Lee
        3  2027-01-04 14:03:00        4  4-4             a@title.example  Ann Lee
        4  2027-01-04 14:07:01        1  1-1             a@title.example  Ann Lee

        COMPETING CLAIMS, FLAGGED FOR REVIEW: 0 groups

        HELD: 0 messages

        """
  })
}

test "a scanned message is dated by its arrival, and not by a stamp below that" {
  address = each("127.0.0.1", "IPv6:::1")
  scanner = each(
    "",
    scanner_stamp("09:30:02", "localhost", address),
    scanner_stamp("noon", "localhost", address),
    scanner_stamp("09:30:02", "mail.county.example", address),
    "Received: by localhost\nX-Scanned: from a ([192.0.2.10]) by localhost\n",
  )
  scan = local_stamp(each("09:37", "09:00"), address) + scanner
  first =
    each(arrival("09:30", "localhost"), office, hop(outsider, "backup.county.example", "09:30"))
  below = each(
    "",
    forged,
    arrival("noon", "localhost"),
    local_stamp("08:05") + arrival("08:00", "localhost"),
  )
  expect stamp_of(scan.repeat(each(0..=3)) + first + below) == half_past_two()
}

test "a message from the server's own machine is dated by its first stamp" {
  first = each(
    local_stamp("09:30"),
    "Received: by mail.county.example (Postfix, from userid 0); 4 Jan 2027 14:30 GMT\n{forged}",
  )
  expect stamp_of(each("", local_stamp("09:37")) + first) == half_past_two()
}

test "the office's stamps have to be readable, from the top down to the arrival" {
  header = each(
    local_stamp("noon") + local_stamp("09:35") + arrival("09:30", "localhost"),
    local_stamp("09:37") + local_stamp("noon") + arrival("09:30", "localhost"),
    local_stamp("09:37") + local_stamp("09:35") + arrival("noon", "localhost"),
  )
  expect stamp_of(header + each("", forged)) == :unreadable
}

test "nothing counts below another program's stamp that took the message from outside" {
  webmail = hop(outsider, "webmail.example", "09:29")
  expect stamp_of(local_stamp("09:30") + webmail + each(forged, arrival("noon", "localhost")))
    == half_past_two()
}

test "a stamp above the office's topmost doesn't hide the arrival" {
  mailbox = hop("localhost (localhost [192.0.2.25])", "imap.example", "09:40")
  expect stamp_of(mailbox + local_stamp("09:37") + arrival("09:30", "localhost")) == half_past_two()
}

test "a sender's greeting can't make its arrival look like a return from a scan" {
  greeting = each(
    "localhost",
    "[127.0.0.1]",
    "localhost (localhost [127.0.0.1])",
    "localhost (localhost [127.0.0.1]) by mail.county.example",
  )
  greeted = "Received: from {greeting} (a.example [192.0.2.10]) by mail.county.example;"
    + " 4 Jan 2027 14:30 GMT\n"
  expect stamp_of(each("", local_stamp("09:37")) + greeted + forged) == half_past_two()
}

test "an address behind a form feed in a greeting doesn't cancel the real one" {
  greeting = "\u{c}192.0.2.99 (127.0.0.1)"
  greeted = hop("{greeting} (a.example [192.0.2.10])", "mail.county.example", "09:30")
  expect stamp_of(greeted + forged) == half_past_two()
}

table OwnAddress | text: Str {
  ipv4           | "127.0.0.1"
  with_port      | "127.0.0.1:40312"
  short          | "IPv6:::1"
  untagged       | "::1"
  long           | "IPv6:0:0:0:0:0:0:0:1"
  padded         | "ipv6:0000:0000:0000:0000:0000:0000:0000:0001"
  mapped         | "IPv6:::ffff:127.0.0.1"
  long_mapped    | "0:0:0:0:0:FFFF:127.0.0.1"
  hex_mapped     | "IPv6:::ffff:7f00:1"
}

table Delivery | clauses: Str {
  plain        | "from mail.county.example by mail.county.example with LMTP id aB1"
  bare         | "BY Backup.county.example.\r\n\tWITH lmtp"
  commented    | "from a ([unix socket]) by mail.county.example (Dovecot) with LMTP for <by@a>"
  enveloped    | "from a by mail.county.example with LMTP id 1 (envelope-from <with@[192.0.2.1]>)"
  linked       | "from [127.0.0.1] by mail.county.example via socket with LMTP"
}

table Remark | text: Str {
  nothing    | ""
  sender     | " (EST) (envelope-from by@title.example)"
  scanner    | " (scanned by ClamAV with care)"
}

// What the office's own machine may do with a message that has arrived.
type Handling = scan(OwnAddress) | scan_with_stamp(OwnAddress) | delivery(Delivery)

fn handling_stamps(handling: Handling, time: Str, remark: Remark) -> Text {
  text = match handling {
    :scan(address) => local_stamp(time, address.text)
    :scan_with_stamp(address) =>
      local_stamp(time, address.text) + scanner_stamp(time, "localhost", address.text)
    :delivery(form) => "Received: {form.clauses}; 4 Jan 2027 {time} -0500\n"
  }

  text.replace("-0500", "-0500{remark.text}")
}

test "nothing that the office does with a message changes its time" (
  steps: List<(Handling, u8, Remark)>,
) {
  above = steps
    .map(((handling, hour, remark)) => {
      handling_stamps(handling, "{(Int(hour) % 24).zero_pad(2)}:15:00", remark)
    })
    .join("")
  expect stamp_of(above + each(arrival("09:30", "localhost"), office) + each("", forged))
    == half_past_two()
}

// Pieces of the text with which a sender may try to pass for a delivery.
table Pretense | words: Str {
  name         | "a"
  protocol     | " with LMTP "
  clause       | " by mail.county.example with LMTP "
  end          | ";"
  open         | "("
  close        | ")"
  quote        | `"`
}

test "nothing that a sender writes makes a stamp with no address pass for a delivery" {
  first = each(Pretense.all).words + each(Pretense.all).words
  second = each(Pretense.all).words + each(Pretense.all).words
  for protocol in ["", " with ESMTP"] {
    for clauses in [
      "from {first} by mail.county.example{protocol} for <{second}@county.example>",
      "from a by mail.county.example{protocol} for <{first}{second}@county.example>",
      "from a by mail.county.example (helo={first}{second}) with ESMTP",
      "from {first} by mail.county.example{protocol}",
    ] {
      for ending in ["", "\n {second}"] {
        stamp = stamp_of("Received: {clauses}; 4 Jan 2027 14:30:00 GMT{ending}\n{forged}")
        expect stamp == half_past_two() or stamp == :unreadable
      }
    }
  }
}

test "a stamp with no address is the arrival, unless it says \"with LMTP\"" {
  ending = each(
    "with ESMTP",
    "with LMTPA",
    "with LMTPS",
    "with LMTPX",
    "(with LMTP)",
    "id LMTP",
    "with SpamAssassin",
  )
  top = "Received: from localhost by mail.county.example {ending}; 4 Jan 2027 14:30 GMT\n"
  expect stamp_of(top + forged) == half_past_two()
}
