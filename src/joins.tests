import codec
import server/scenarios
import ./helpers/bodies {
  Place, Width, carrying, expect_date_is_ignored, flow, html_deed, message_in, office_stamp,
  plain_deed,
}
import ./helpers/command { report_on, times_in, with_tool }
import ./helpers/exports { entry, filing, mail, rival, separator_line, typed_mail }
import ./helpers/headers { stamp }

const dated_separator = "From kim@cho.example Mon Jan  4 00:00:00 2027"
const join_reason = "the message is damaged: another message may begin inside it"

test "a message that has swallowed the next is held, and flags its rivals" with scenarios {
  swallowed = mail(stamp("09:01"), "Parcel: 12-345\nGrantor: Kim Cho")
  marked = mail(stamp("09:04"), "Parcel: 55-001\nGrantor: Kim Cho")
  export = "{filing(stamp("09:00"), "12-345").trim_end()}\nThanks{swallowed}"
    + "{filing(stamp("09:03"), "40-118")}\u{feff}{marked}"
    + "{filing(stamp("09:05"), "55-001")}>{separator_line}Subject: Earlier\n\n"
    + rival()
  with_tool(() => {
    expect report_on(export) == """
      RECORDING QUEUE: 2 filings
      #  Received (UTC)       Message  Parcel  Review    From             Grantor
      1  2027-01-04 14:02:00        4  12-345  see held  a@title.example  Ann Lee
      2  2027-01-04 14:05:00        3  55-001  see held  a@title.example  Ann Lee

      COMPETING CLAIMS, FLAGGED FOR REVIEW: 0 groups

      HELD: 2 messages
      Message 1
        Reason:    {join_reason}
        Received:  2027-01-04 14:00:00 UTC
        From:      a@title.example
        Subject:   Deed
        Parcel:    12-345 (also claimed by #1)
        Grantor:   Ann Lee; Kim Cho
      Message 2
        Reason:    {join_reason}
        Received:  2027-01-04 14:03:00 UTC
        From:      a@title.example
        Subject:   Deed
        Parcel:    40-118; 55-001 (also claimed by #2)
        Grantor:   Ann Lee; Kim Cho

      """
  })
}

table SeparatorForm | line: Str {
  usual             | "From kim@cho.example Mon Jan  4 00:00:00 2027"
  thunderbird       | "From - Mon Jan 04 00:00:00 2027"
  gmail             | "From 1799@xxx Mon Jan 04 00:00:00 +0000 2027"
  other_date        | "From MAILER-DAEMON Mon, 4 Jan 2027 09:00:00 -0500"
  only_address      | "From kim@cho.example"
  bare              | "From "
}

// A message in several parts, so that a cut can fall in any kind of line.
fn mail_in_parts() -> Text {
  body = "--b\nContent-Type: text/plain; format=flowed\n\nParcel: \n7\n"
    + "--b\nContent-Type: text/html\n\nGrantor: Al<blockquote type=cite>a\nb</blockquote>\n"
    + "--b\nContent-Transfer-Encoding: quoted-printable\n\nZo=C3=AB=\na\n"
    + "--b\nContent-Transfer-Encoding: base64\n\nYWJj\n--b--"
  typed_mail("09:00", "multipart/mixed; boundary=b", body)
}

test "wherever an export is cut and another is joined on, no message is lost unnoticed" (
  cut: u16,
  next: SeparatorForm,
  has_mark: Bool,
  has_crlf: Bool,
  lacks_last_newline: Bool,
) with scenarios {
  whole = mail_in_parts()
  shortest = separator_line.size + stamp("09:00").size
  first = whole[..shortest + Int(cut) % (whole.size - shortest + 1)]
  second = "{if has_mark { "\u{feff}" } else { "" }}{next.line}\nX-Status: A\n{stamp("09:01")}"
    + "\nParcel: 8\nGrantor: Kim Cho{if lacks_last_newline { "" } else { "\n" }}"
  with_tool(() => {
    text = report_on((first + second).replace("\n", if has_crlf { "\r\n" } else { "\n" }))
    if first.ends_with("\n") and not has_mark {
      expect text.contains("2027-01-04 14:01:00") and not text.contains(join_reason)
    } else {
      expect text.starts_with("RECORDING QUEUE: 0 filings\n")

      // A stray line just below the stamp spoils it, and that reason comes before any damage.
      why = if first[shortest..].has(':') {
        " {join_reason}"
      } else {
        "the office's Received stamp can't be read"
      }

      expect text.contains("Message 1\n  Reason:   {why}\n")
    }
  })
}

test "a line that only looks like a join doesn't hold its message" with scenarios {
  lines = each(
    "Thanks{dated_separator}",
    "Thanks{dated_separator}\n\nSubject: Deed",
    "Thanks{dated_separator}\nSee you: soon",
    "Thanks{dated_separator} was its first line\nSubject: Deed",
    "> Thanks{dated_separator}\nSubject: Deed",
    ">From Jo{dated_separator}\nSubject: Deed",
    "Sent From my phone\nSubject: Deed",
    "A deed From {each("", "- Ann Lee", "jo@parklaw.example")}\nSubject: Deed",
  )
  with_tool(() => {
    text = report_on(mail(stamp("09:00"), "Parcel: 1\nGrantor: Ann Lee\n{lines}"))
    expect text.starts_with("RECORDING QUEUE: 1 filing\n")
  })
}

test "a closed quotation, an only Date and prose hold no message, but an open quotation does"
    with scenarios {
  quoting = "<br>Grantor: Ann Lee<blockquote type=cite>Thanks{dated_separator}\nSubject: Old"
  export = typed_mail("09:00", "text/html", "Parcel: 1-1{quoting}</blockquote>")
    + filing(stamp("09:01") + "Date: 4 Jan 2027{dated_separator}\n", "2-2")
    + mail(stamp("09:02"), "A deed From kim@cho.example\nParcel: 3-3\nGrantor: Ann Lee")
    + typed_mail("09:03", "text/html", "Parcel: 4-4{quoting}")
  with_tool(() => {
    expect report_on(export) == """
      RECORDING QUEUE: 3 filings
      #  Received (UTC)       Message  Parcel  Review  From             Grantor
      1  2027-01-04 14:00:00        1  1-1             a@title.example  Ann Lee
      2  2027-01-04 14:01:00        2  2-2             a@title.example  Ann Lee
      3  2027-01-04 14:02:00        3  3-3             a@title.example  Ann Lee

      COMPETING CLAIMS, FLAGGED FOR REVIEW: 0 groups

      HELD: 1 message
      Message 4
        Reason:    the message is damaged: another message may begin inside it
        Received:  2027-01-04 14:03:00 UTC
        From:      a@title.example
        Subject:   Deed
        Parcel:    4-4
        Grantor:   Ann Lee

      """
  })
}

test "a join is still the reason if the export also ends in the middle of a line" with scenarios {
  swallowed = mail(stamp("09:01"), "Parcel: 40-118\nGrantor: Kim Cho")
  export = "{filing(stamp("09:00")).trim_end()}\nThanks{swallowed.trim_end()}"
  with_tool(() => {
    expect report_on(export) == """
      RECORDING QUEUE: 0 filings

      COMPETING CLAIMS, FLAGGED FOR REVIEW: 0 groups

      HELD: 1 message
      Message 1
        Reason:    the message is damaged: another message may begin inside it
        Received:  2027-01-04 14:00:00 UTC
        From:      a@title.example
        Subject:   Deed
        Parcel:    12-345; 40-118
        Grantor:   Ann Lee; Kim Cho

      """
  })
}

test "a typed separator makes no message, and the clerk can correct its own" with scenarios {
  export = "{filing(stamp("10:00"), "1")}Thanks{dated_separator}\n{stamp("01:00")}"
  with_tool(() => {
    expect report_on(export).contains("HELD: 1 message\nMessage 1\n  Reason:    {join_reason}\n")
    text = report_on(export, entries: entry(1, "15:00:00", "Parcel: 1\nGrantor: Ann Lee"))
    expect times_in(text) == ["15:00:00 1"]
  })
}

test "a separator in a quotation doesn't hold a message" {
  quoted = "As it said: {dated_separator}\n{each("Subject: Deed\n", office_stamp)}"
  encoded = "\nContent-Transfer-Encoding: quoted-printable"
  (content_type, text) = each(
    ("text/html", "{html_deed}<blockquote type=cite>{quoted}</blockquote>"),
    ("text/html{encoded}", "{html_deed}<blockquote type=3D\"cite\">\n{quoted}</blockquote>"),
    ("text/plain", " > As it said: {dated_separator}\n{plain_deed}"),
    ("text/plain{encoded}", "> As it =\nsaid: {dated_separator}\n{plain_deed}"),
  )
  expect message_in(carrying(text, content_type, each(Place.all)))
    == message_in("{office_stamp}\n{plain_deed}")
}

test "a separator holds a message if it's beside a quotation, or in one that's never closed" {
  joined = "Thanks{dated_separator}\n{office_stamp}"
  quotation = "<blockquote type=cite>{joined}</blockquote>"
  text = each(quotation + joined, joined + quotation, "<blockquote type=cite>{joined}")
  expect message_in(carrying(html_deed + text, "text/html", each(Place.all))).damage == :joined
}

test "a Date that ends in a separator doesn't hold a message, but a join in a Date does" {
  ending = each("From ", dated_separator, "4 Jan\n 2027{dated_separator}")
  expect_date_is_ignored(ending, each(false, true))

  joined =
    "{office_stamp}Date: 4 Ja{ending}\n{office_stamp}Date: 4 Jan 2027 09:00 -0500\n\n{plain_deed}"
  expect message_in(joined).damage == :joined
}

test "a join is noticed at every byte of a body, however the body is written" {
  header = each("", "Content-Type: text/html\n", "Content-Type: text/plain; format=flowed\n")
    + each("", "Content-Transfer-Encoding: quoted-printable\n")
  text = "Zo=C3=AB=\na \nb<blockquote type=cite>c</blockquote>"
  next = "{each(dated_separator, "From ")}\n{office_stamp}"
  for cut in 0..=text.size {
    mark = if cut == 0 or text[cut - 1] == '\n' { "\u{feff}" } else { "" }
    expect message_in("{office_stamp}{header}\n{text[..cut]}{mark}{next}").damage == :joined
  }
}

test "where flowed text was wrapped doesn't decide whether a separator holds it" (
  width: Width,
  has_delsp: Bool,
  place: Place,
) {
  (typed, is_held) = each(
    ("Thanks{dated_separator}", true),
    ("From Jo, with thanks {dated_separator}", true),
    ("Thanks{dated_separator} Note: that was its first line", false),
    (dated_separator, false),
  )
  content_type = "text/plain; format=flowed{if has_delsp { "; delsp=yes" } else { "" }}"
  sent = [typed, "Parcel: 12-345"].map(line => "{flow(line, width, has_delsp)}\n").join("")
  expect (message_in(carrying(sent, content_type, place)).damage is not none) == is_held
}

test "a separator that's only there once the text is decoded isn't a line of the export" {
  (encoding, encoded) = each(
    ("quoted-printable", "Thanks=46{dated_separator[1..]}\nSubject: Deed"),
    ("base64", codec.base64("Thanks{dated_separator}\nSubject: Deed")),
  )
  expect message_in("{office_stamp}Content-Transfer-Encoding: {encoding}\n\n{encoded}").damage
    is none
}
