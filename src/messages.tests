import ./helpers/bodies {
  OwnLine, Place, Width, attachment, carrying, deed_details, expect_date_is_ignored, flow,
  html_deed, message_in, multipart, office_stamp, plain_deed,
}

test "reads a plain message" {
  text = "{office_stamp}From: Al <al@title.example>\nSubject: =?utf-8?Q?Deed_=E2=84=96_1?=\n\n{plain_deed}"
  expect message_in(text.replace("\n", each("\n", "\r\n"))) == Message {
    stamp: :at(Moment.from_seconds(1_799_073_000)),
    details: deed_details,
    sender: "al@title.example",
    subject: "Deed № 1",
  }
}

test "reads an attached sheet in any encoding" {
  sheet = each(
    attachment("text/plain", "sheet", "\n{plain_deed}"),
    attachment("application/octet-stream", "SHEET.TXT", "\n{plain_deed}"),
    attachment(
      "text/plain; charset=utf-8",
      "sheet.txt",
      "Content-Transfer-Encoding: base64\n\nUGFyY2VsOiAxMi0zNDUKR3JhbnRvcjogWm/DqyBMZWUK",
    ),
    attachment(
      "text/plain; charset=iso-8859-1",
      "sheet.txt",
      "Content-Transfer-Encoding: quoted-printable\n\nParcel: 12-=\n345\nGrantor: Zo=EB Lee",
    ),
  )
  message = message_in(multipart("mixed", ["\nPlease record this.", sheet]))
  expect message.details == deed_details and message.damage is none
}

test "the body and the sheet can each give a part" {
  sheet = attachment("text/plain", "sheet.txt", "\nGrantor: Zoë Lee")
  expect message_in(multipart("mixed", ["\nParcel: 12-345", sheet])).details == deed_details
}

test "reads an HTML body or sheet" {
  text = each(
    "{office_stamp}Content-Type: text/html\n\n{html_deed}",
    multipart("alternative", [
      "\nPlease view this in HTML.",
      "Content-Type: text/html\n\n{html_deed}",
    ]),
    multipart("alternative", ["\n{plain_deed}", "Content-Type: text/html\n\n{html_deed}"]),
    multipart("mixed", ["\nHello", attachment("text/html", "sheet", "\n{html_deed}")]),
    multipart("mixed", [
      "\nHello",
      attachment("application/octet-stream", "a.htm", "\n{html_deed}"),
    ]),
  )
  expect message_in(text).details == deed_details
}

test "a body whose two versions disagree names both parcels" {
  text = multipart("alternative", ["\nParcel: 99", "Content-Type: text/html\n\n{html_deed}"])
  expect message_in(text).details.parcels.map(parcel => parcel.normalized) == ["99", "12345"]
}

test "the plain version is read, even if the HTML one has plain text in it" {
  rich = "Content-Type: multipart/mixed; boundary=c\n\n"
    + "--c\nContent-Type: text/html\n\n<p>Hello</p>\n--c\n\nSent from my phone\n--c--"
  expect message_in(multipart("alternative", ["\n{plain_deed}", rich])).details == deed_details
}

table Leaf | header: Str                                       | is_read: Bool {
  plain    | "Content-Type: text/plain\n"                      | true
  html     | "Content-Type: text/html\n"                       | true
  sheet    | "Content-Disposition: attachment; filename=sheet.txt\n" | true
  scan     | "Content-Type: application/pdf\n"                 | false
  forward  | "Content-Type: message/rfc822\n\nSubject: Deed\n" | false
}

type Container = alternative | mixed | related
type Tree = leaf(Leaf) | branch(Container, Tree, List<Tree>)

// Each leaf names a parcel of its own, and `readable` gets those that should be found.
fn tree_text(tree: Tree, edit count: Int, edit readable: Set<Text>) -> Text {
  count += 1
  number = count
  match tree {
    :leaf(leaf) => {
      if leaf.is_read { readable.add("{number}") }
      "{leaf.header}\nParcel: {number}"
    }
    :branch(container, first, others) => {
      var text = "Content-Type: multipart/{container.name}; boundary=b{number}x\n\n"
      for part in [first] + others {
        text.add("--b{number}x\n{tree_text(part, edit count, edit readable)}\n")
      }

      text + "--b{number}x--"
    }
  }
}

test "every plain or HTML part is read, however the parts nest" (tree: Tree) {
  var count = 0, readable = Set<Text>()
  message = message_in(office_stamp + tree_text(tree, edit count, edit readable))
  expect Set.of(message.details.parcels.map(parcel => parcel.normalized)) == readable
}

test "a file that's uuencoded in plain text is an attachment" {
  sheet = "begin 644 sheet.txt\n.4&%R8V5L.B`Q,BTS-#4`\n`\nend\n"
  scan = "begin 644 deed.pdf\n#86)C\n`\nend\n"
  message = message_in("{office_stamp}\n{sheet}{scan}Grantor: Zoë Lee\n")
  expect message.details == deed_details and message.damage is none
  expect message.unread_attachments == ["deed.pdf"]
}

test "a file in another format is named, and isn't read" {
  deed = attachment("application/pdf", "deed.pdf", "\nParcel: 99")
  message = message_in(multipart("mixed", ["\n{plain_deed}", deed]))
  expect message.details == deed_details and message.unread_attachments == ["deed.pdf"]
}

test "a stamp in the body or in an attached message doesn't count" {
  expect message_in("Subject: Deed\n\n{office_stamp}{plain_deed}").stamp == :missing
  forward = multipart("mixed", ["Content-Type: message/rfc822\n\n{office_stamp}\n{plain_deed}"])
  expect message_in(forward.trim_prefix(office_stamp)).stamp == :missing
}

test "text that may be incomplete is reported" {
  text = each(
    multipart("mixed", ["\n{plain_deed}"]).replace("--b--\n", ""),
    "{office_stamp}Content-Type: multipart/mixed; boundary=b\n\n{plain_deed}",
    "{office_stamp}Content-Transfer-Encoding: base64\n\nUGFyY2VsOiAxMi0zN!!",
    "{office_stamp}Content-Transfer-Encoding: rot13\n\n{plain_deed}",
  )
  expect message_in(text).damage is not none
}

test "any Date gives the same result" (date: Text, is_above_stamp: Bool) {
  expect_date_is_ignored(date.replace("\n", "\n "), is_above_stamp)
}

test "a backdated, malformed or huge Date changes nothing" {
  date = each("1 Jan 1990 00:00 +0000", "a\rb", "4 Jan\n2027", "(", "9".repeat(1 << 21))
  expect_date_is_ignored(date, each(false, true))
}

// Markup that doesn't make a quotation.
table Layout  | start: Str                                | end: Str {
  bare        | ""                                        | "<br>"
  wrapped     | "<div>\n"                                 | "\n</div>"
  indent      | `<blockquote style="margin:0 40px">`      | "</blockquote>"
  other_type  | `<blockquote type="cited" cite="cite">`   | "</blockquote>"
  other_class | `<blockquote class="x_gmail_quote cite">` | "</blockquote>"
  other_case  | `<blockquote class="GMAIL_QUOTE">`        | "</blockquote>"
  forward     | `<div class="gmail_quote" type="cite">`   | "</div>"
  stray_end   | "</blockquote>"                           | "<br>"
  styled      | "<style>a<b\{}</style>"                   | "<br>"
}

table Mark     | start: Str {
  cite         | `<blockquote type="cite">`
  upper_cite   | "<BLOCKQUOTE CLASS=a TYPE=CiTe>"
  gmail        | `<blockquote class="gmail_quote">`
  among_others | "<blockquote type=a class='a\tgmail_quote\nb'>"
}

// Markup that would change how the rest is read, if its effect outlasted the quotation.
table Leftover | markup: Str {
  pre          | "<pre>"
  cell         | "<td>"
  drawing      | "<svg>"
  title        | "<svg><title/></svg>"
  outer_end    | "</div>"
  comment      | "<!-- </blockquote> -->"
}

type Quoted =
  | line(OwnLine)
  | leftover(Leftover)
  | indent(List<Quoted>)
  | quotation(Mark, List<Quoted>)

type Piece = own(OwnLine, Layout) | quotation(Mark, List<Quoted>)

fn quoted_html(contents: [Quoted]) -> Text {
  contents
    .map(quoted => match quoted {
      :line(line) => "{line.words}<br>"
      :leftover(leftover) => "{leftover.markup}"
      :indent(inner) => "<blockquote>{quoted_html(inner)}</blockquote>"
      :quotation(mark, inner) => "{mark.start}{quoted_html(inner)}</blockquote>"
    })
    .join("")
}

// The report is made from Messages alone, so equal ones are queued, held and flagged alike.
test "a reply reads as its own lines would alone" (
  pieces: List<Piece>,
  unclosed: (Mark, List<Quoted>)?,
  place: Place,
) {
  var source = "", own_lines = ""
  for piece in pieces {
    match piece {
      :own(line, layout) => {
        // A line break in the source is only a space, unless a <pre> is in effect.
        source.add("{layout.start}{line.words.replace(" ", "\n")}{layout.end}")
        own_lines.add("{line.words}\n")
      }
      :quotation(mark, contents) => source.add("{mark.start}{quoted_html(contents)}</blockquote>")
    }
  }

  if unclosed is some((mark, contents)) { source.add(mark.start + quoted_html(contents)) }
  expect message_in(carrying(source, "text/html", place))
    == message_in("{office_stamp}\n{own_lines}")
}

test "an unclosed quotation doesn't reach the next part" {
  reply = "Content-Type: text/html\n\n<blockquote type=cite>Parcel: 99"
  text = multipart("mixed", [reply, attachment("text/html", "sheet", "\n{html_deed}")])
  expect message_in(text).details == deed_details
}

// What a sender may type after a line's words. A wrap can put any of it at the start of a line.
table Tail      | words: Str {
  digits        | "-6"
  spaced_digits | " 7 8"
  wide_gap      | "   9"
  angle         | " > a"
  dashes        | " -- b"
  from          | " From c"
  label         | " Parcel: 5"
}

// A quoted line or a signature's separator can come after a line that ends in a space.
table Interruption | lines: Str {
  nothing          | "\n"
  blank_line       | " \n\n"
  quoted           | " \n> Parcel: 99\n"
  flowed_quote     | "\n>> Parcel: 99 \n"
  signature        | " \n-- \n"
}

data TypedLine { line: OwnLine, tails: List<Tail>, width: Width, after: Interruption }

test "flowed text reads as it was typed, wherever it was wrapped" (
  lines: List<TypedLine>,
  has_delsp: Bool,
  has_crlf: Bool,
  place: Place,
) {
  var sent = "", typed = ""
  for each in lines {
    words = each.line.words + each.tails.map(tail => tail.words).join("")
    sent.add(flow(words, each.width, has_delsp) + each.after.lines)
    typed.add("{words}\n")
  }

  content_type = "text/plain; format=flowed{if has_delsp { "; delsp=yes" } else { "" }}"
  text = carrying(sent, content_type, place).replace("\n", if has_crlf { "\r\n" } else { "\n" })
  expect message_in(text) == message_in("{office_stamp}\n{typed}")
}

test "only plain text that's marked as flowed is joined" {
  (content_type, grantor) = each(
    (`text/plain; Format="Flowed"`, "Ann Lee"),
    ("text/plain; format=flowed; delsp=no", "Ann Lee"),
    (`text/plain; DelSp="Yes"; FORMAT=FLOWED`, "AnnLee"),
    ("text/plain", "Ann"),
    ("text/plain; format=fixed; delsp=yes", "Ann"),
    ("text/html; format=flowed; delsp=yes", "Ann Lee"),
  )
  text = carrying("Grantor: Ann \nLee", content_type, each(Place.all))
  expect message_in(text).details.grantors == [grantor]
}

test "flowed text is joined after it's decoded" {
  (encoding, encoded) =
    each(("quoted-printable", "Grantor: Ann=20\nL=\nee"), ("base64", "R3JhbnRvcjogQW5uIA0KTGVl"))
  header = "Content-Type: text/plain; format=flowed\nContent-Transfer-Encoding: {encoding}\n"
  expect message_in("{office_stamp}{header}\n{encoded}").details.grantors == ["Ann Lee"]
}

test "a flowed line doesn't go on in the next part" {
  text = multipart("mixed", [
    "Content-Type: text/plain; format=flowed\n\nParcel: 12-345 ",
    "\n{plain_deed}",
  ])
  expect message_in(text).details == deed_details
}

// The proofs start from decoded text, so this goes from a message's bytes.
test "a plain reply reads as its own lines would alone, whatever it quotes" (
  pieces: List<(OwnLine, List<Text>)>,
  place: Place,
) {
  var sent = "", own_lines = ""
  for (line, quoted) in pieces {
    for words in quoted { sent.add(">{words.replace("\n", "\n>")}\n>{line.words}9 \n") }
    sent.add("{line.words}\n")
    own_lines.add("{line.words}\n")
  }

  format = each("fixed", "flowed", "flowed; delsp=yes")
  expect message_in(carrying(sent, "text/plain; charset=utf-8; format={format}", place))
    == message_in("{office_stamp}\n{own_lines}")
}
