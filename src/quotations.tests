// What a message quotes, in plain text or in HTML, is ignored. That's rule 6 of NOTES.md.
import server/scenarios
import ./helpers/bodies {
  OwnLine, Place, attachment, carrying, deed_details, html_deed, message_in, multipart,
  office_stamp,
}
import ./helpers/command { report_on, with_tool }
import ./helpers/exports { filing, mail, typed_mail }
import ./helpers/headers { stamp }

// A reply in both plain text and HTML, with a deed for 12-345 quoted below its own words.
fn reply(time: Str, words: Str) -> Text {
  body = """
    --b
    Content-Type: text/plain

    {words}

    On Mon, Jan 4, 2027 Jo wrote:
    > Parcel: 12-345
    > Grantor: Ann Lee
    --b
    Content-Type: text/html

    <div>{words.replace("\n", "<br>")}</div>
    <div class="gmail_quote"><div>On Mon, Jan 4, 2027 Jo wrote:</div>
    <blockquote class="gmail_quote" style="margin:0">
    <div>Parcel: 12-345<br>Grantor: Ann Lee</div></blockquote></div>
    --b--
    """
  typed_mail(time, "multipart/alternative; boundary=b", body)
}

test "a reply that only quotes a deed is held, and doesn't flag it" with scenarios {
  export = filing(stamp("09:00"), "12-345") + reply("10:00", "Has this been recorded yet?")
  with_tool(() => {
    expect report_on(export) == """
      RECORDING QUEUE: 1 filing
      #  Received (UTC)       Message  Parcel  Review  From             Grantor
      1  2027-01-04 14:00:00        1  12-345          a@title.example  Ann Lee

      COMPETING CLAIMS, FLAGGED FOR REVIEW: 0 groups

      HELD: 1 message
      Message 2
        Reason:    no parcel number was found
        Received:  2027-01-04 15:00:00 UTC
        From:      a@title.example
        Subject:   Deed

      """
  })
}

test "a new deed that's sent as a reply keeps its place and its rival" with scenarios {
  export = filing(stamp("09:00"), "12-345")
    + reply("10:00", "Parcel: 40-118\nGrantor: Sam Ruiz")
    + mail(stamp("11:00"), "Parcel: 40 118\nGrantor: Sam Ruiz")
  with_tool(() => {
    expect report_on(export) == """
      RECORDING QUEUE: 3 filings
      #  Received (UTC)       Message  Parcel  Review   From             Grantor
      1  2027-01-04 14:00:00        1  12-345           a@title.example  Ann Lee
      2  2027-01-04 15:00:00        2  40-118  group 1  a@title.example  Sam Ruiz
      3  2027-01-04 16:00:00        3  40 118  group 1  a@title.example  Sam Ruiz

      COMPETING CLAIMS, FLAGGED FOR REVIEW: 1 group
      Group 1: parcel 40118
        #2  2027-01-04 15:00:00  40-118  Sam Ruiz
        #3  2027-01-04 16:00:00  40 118  Sam Ruiz

      HELD: 0 messages

      """
  })
}

test "a quotation runs to its own end tag, or else to the end" with scenarios {
  nested = `<BLOCKQUOTE TYPE="CITE"><blockquote>Parcel: 7-1</blockquote>`
    + "Parcel: 7-2<br>Grantor: Bo Ek</BLOCKQUOTE>Parcel: 7-3<br>Grantor: Ann Lee"
  unclosed = "<p>Parcel: 8-1</p><p>Grantor: Sam Ruiz</p>"
    + `<blockquote type="cite"><p>Parcel: 7-3</p><p>Grantor: Ann Lee</p>`
  export = typed_mail("10:00", "text/html", nested) + typed_mail("10:30", "text/html", unclosed)
  with_tool(() => {
    expect report_on(export) == """
      RECORDING QUEUE: 2 filings
      #  Received (UTC)       Message  Parcel  Review  From             Grantor
      1  2027-01-04 15:00:00        1  7-3             a@title.example  Ann Lee
      2  2027-01-04 15:30:00        2  8-1             a@title.example  Sam Ruiz

      COMPETING CLAIMS, FLAGGED FOR REVIEW: 0 groups

      HELD: 0 messages

      """
  })
}

test "an indented or forwarded filing is read" with scenarios {
  indented = `<p>Please record:</p><blockquote style="margin:0 0 0 40px">`
    + "Parcel: 12-345<br>Grantor: Ann Lee</blockquote>"
  forwarded = `<div class="gmail_quote">---------- Forwarded message ---------<br>`
    + "Parcel: 40-118<br>Grantor: Sam Ruiz</div>"
  export = typed_mail("10:00", "text/html", indented) + typed_mail("09:30", "text/html", forwarded)
  with_tool(() => {
    expect report_on(export) == """
      RECORDING QUEUE: 2 filings
      #  Received (UTC)       Message  Parcel  Review  From             Grantor
      1  2027-01-04 14:30:00        2  40-118          a@title.example  Sam Ruiz
      2  2027-01-04 15:00:00        1  12-345          a@title.example  Ann Lee

      COMPETING CLAIMS, FLAGGED FOR REVIEW: 0 groups

      HELD: 0 messages

      """
  })
}

// Markup that doesn't make a quotation.
table Layout  | start: Str                                | end: Str {
  bare        | ""                                        | "<br>"
  wrapped     | "<div>\n"                                 | "\n</div>"
  indent      | `<blockquote style="margin:0 40px">`      | "</blockquote>"
  other_type  | `<blockquote type="cited" cite="cite">`   | "</blockquote>"
  other_class | `<blockquote class="x_gmail_quote cite">` | "</blockquote>"
  other_case  | `<blockquote class="GMAIL_QUOTE">`        | "</blockquote>"
  forward     | `<div class="gmail_quote" type="cite">`   | "</div>"
  stray_end   | "</blockquote>"                           | "<br>"
  styled      | "<style>a<b\{}</style>"                   | "<br>"
}

table Mark     | start: Str {
  cite         | `<blockquote type="cite">`
  upper_cite   | "<BLOCKQUOTE CLASS=a TYPE=CiTe>"
  gmail        | `<blockquote class="gmail_quote">`
  among_others | "<blockquote type=a class='a\tgmail_quote\nb'>"
}

// Markup that would change how the rest is read, if its effect outlasted the quotation.
table Leftover | markup: Str {
  pre          | "<pre>"
  cell         | "<td>"
  drawing      | "<svg>"
  title        | "<svg><title/></svg>"
  outer_end    | "</div>"
  comment      | "<!-- </blockquote> -->"
}

type Quoted =
  | line(OwnLine)
  | leftover(Leftover)
  | indent(List<Quoted>)
  | quotation(Mark, List<Quoted>)

type Piece = own(OwnLine, Layout) | quotation(Mark, List<Quoted>)

fn quoted_html(contents: [Quoted]) -> Text {
  contents
    .map(quoted => match quoted {
      :line(line) => "{line.words}<br>"
      :leftover(leftover) => "{leftover.markup}"
      :indent(inner) => "<blockquote>{quoted_html(inner)}</blockquote>"
      :quotation(mark, inner) => "{mark.start}{quoted_html(inner)}</blockquote>"
    })
    .join("")
}

// The report is made from Messages alone, so equal ones are queued, held and flagged alike.
test "a reply reads as its own lines would alone" (
  pieces: List<Piece>,
  unclosed: (Mark, List<Quoted>)?,
  place: Place,
) {
  var source = "", own_lines = ""
  for piece in pieces {
    match piece {
      :own(line, layout) => {
        // A line break in the source is only a space, unless a <pre> is in effect.
        source.add("{layout.start}{line.words.replace(" ", "\n")}{layout.end}")
        own_lines.add("{line.words}\n")
      }
      :quotation(mark, contents) => source.add("{mark.start}{quoted_html(contents)}</blockquote>")
    }
  }

  if unclosed is some((mark, contents)) { source.add(mark.start + quoted_html(contents)) }
  expect message_in(carrying(source, "text/html", place))
    == message_in("{office_stamp}\n{own_lines}")
}

test "an unclosed quotation doesn't reach the next part" {
  reply = "Content-Type: text/html\n\n<blockquote type=cite>Parcel: 99"
  text = multipart("mixed", [reply, attachment("text/html", "sheet", "\n{html_deed}")])
  expect message_in(text).details == deed_details
}

// The proofs start from decoded text, so this goes from a message's bytes.
test "a plain reply reads as its own lines would alone, whatever it quotes" (
  pieces: List<(OwnLine, List<Text>)>,
  place: Place,
) {
  var sent = "", own_lines = ""
  for (line, quoted) in pieces {
    for words in quoted { sent.add(">{words.replace("\n", "\n>")}\n>{line.words}9 \n") }
    sent.add("{line.words}\n")
    own_lines.add("{line.words}\n")
  }

  format = each("fixed", "flowed", "flowed; delsp=yes")
  expect message_in(carrying(sent, "text/plain; charset=utf-8; format={format}", place))
    == message_in("{office_stamp}\n{own_lines}")
}
