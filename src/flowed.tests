import server/scenarios
import ./helpers/bodies {
  OwnLine, Place, Width, carrying, deed_details, flow, message_in, multipart, office_stamp,
  plain_deed,
}
import ./helpers/command { report_on, with_tool }
import ./helpers/exports { typed_mail }

test unwrap {
  "a \nb\nc", false    => "a b\nc\n"
  "a  \nb \nc", true   => "a bc\n"
  "a \n\nb", false     => "a \nb\n"
  "a \n \nb", false    => "a \nb\n"
  "a \n  \nb", false   => "a  b\n"
  "a \n > b", false    => "a > b\n"
  "a \n> b \nc", false => "a \nc\n"
  "a \n-- \nb", true   => "a\n-- \nb\n"
  "a ", false          => "a "
}

test "a grantor that was wrapped as flowed text is whole" with scenarios {
  body = "Parcel: 12-345\n"
    + "Grantor: John A. Smith and Mary B. Smith, Trustees of the Smith Family \n"
    + "Trust dated March 3, 1999\nGrantee: Bo Ek"
  export = typed_mail("09:00", "text/plain; charset=UTF-8; format=flowed", body)
  with_tool(() => {
    expect report_on(export) == """
      RECORDING QUEUE: 1 filing
      #  Received (UTC)       Message  Parcel  Review  From             Grantor
      1  2027-01-04 14:00:00        1  12-345          a@title.example  John A. Smith and Mary B. Smith, Trustees of the Smith Family Trust dated March 3, 1999

      COMPETING CLAIMS, FLAGGED FOR REVIEW: 0 groups

      HELD: 0 messages

      """
  })
}

test "a parcel that was wrapped as flowed text is grouped with its rival" with scenarios {
  wrapped = "Grantor: Ann Lee \n> Parcel: 9-9\nParcel: 12- \n345"
  export = typed_mail("09:00", "text/plain; format=flowed; delsp=yes", wrapped)
    + typed_mail("10:00", "text/plain", "Parcel: 12-345 \nGrantor: Sam Ruiz \nThank you")
  with_tool(() => {
    expect report_on(export) == """
      RECORDING QUEUE: 2 filings
      #  Received (UTC)       Message  Parcel  Review   From             Grantor
      1  2027-01-04 14:00:00        1  12-345  group 1  a@title.example  Ann Lee
      2  2027-01-04 15:00:00        2  12-345  group 1  a@title.example  Sam Ruiz

      COMPETING CLAIMS, FLAGGED FOR REVIEW: 1 group
      Group 1: parcel 12345
        #1  2027-01-04 14:00:00  12-345  Ann Lee
        #2  2027-01-04 15:00:00  12-345  Sam Ruiz

      HELD: 0 messages

      """
  })
}

// What a sender may type after a line's words. A wrap can put any of it at the start of a line.
table Tail      | words: Str {
  digits        | "-6"
  spaced_digits | " 7 8"
  wide_gap      | "   9"
  angle         | " > a"
  dashes        | " -- b"
  from          | " From c"
  label         | " Parcel: 5"
}

// A quoted line or a signature's separator can come after a line that ends in a space.
table Interruption | lines: Str {
  nothing          | "\n"
  blank_line       | " \n\n"
  quoted           | " \n> Parcel: 99\n"
  flowed_quote     | "\n>> Parcel: 99 \n"
  signature        | " \n-- \n"
}

data TypedLine { line: OwnLine, tails: List<Tail>, width: Width, after: Interruption }

test "flowed text reads as it was typed, wherever it was wrapped" (
  lines: List<TypedLine>,
  has_delsp: Bool,
  has_crlf: Bool,
  place: Place,
) {
  var sent = "", typed = ""
  for each in lines {
    words = each.line.words + each.tails.map(tail => tail.words).join("")
    sent.add(flow(words, each.width, has_delsp) + each.after.lines)
    typed.add("{words}\n")
  }

  content_type = "text/plain; format=flowed{if has_delsp { "; delsp=yes" } else { "" }}"
  text = carrying(sent, content_type, place).replace("\n", if has_crlf { "\r\n" } else { "\n" })
  expect message_in(text) == message_in("{office_stamp}\n{typed}")
}

test "only plain text that's marked as flowed is joined" {
  (content_type, grantor) = each(
    (`text/plain; Format="Flowed"`, "Ann Lee"),
    ("text/plain; format=flowed; delsp=no", "Ann Lee"),
    (`text/plain; DelSp="Yes"; FORMAT=FLOWED`, "AnnLee"),
    ("text/plain", "Ann"),
    ("text/plain; format=fixed; delsp=yes", "Ann"),
    ("text/html; format=flowed; delsp=yes", "Ann Lee"),
  )
  text = carrying("Grantor: Ann \nLee", content_type, each(Place.all))
  expect message_in(text).details.grantors == [grantor]
}

test "flowed text is joined after it's decoded" {
  (encoding, encoded) =
    each(("quoted-printable", "Grantor: Ann=20\nL=\nee"), ("base64", "R3JhbnRvcjogQW5uIA0KTGVl"))
  header = "Content-Type: text/plain; format=flowed\nContent-Transfer-Encoding: {encoding}\n"
  expect message_in("{office_stamp}{header}\n{encoded}").details.grantors == ["Ann Lee"]
}

test "a flowed line doesn't go on in the next part" {
  text = multipart("mixed", [
    "Content-Type: text/plain; format=flowed\n\nParcel: 12-345 ",
    "\n{plain_deed}",
  ])
  expect message_in(text).details == deed_details
}
