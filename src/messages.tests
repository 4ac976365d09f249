import ./helpers/bodies {
  attachment, deed_details, expect_date_is_ignored, html_deed, message_in, multipart, office_stamp,
  plain_deed,
}

test "reads a plain message" {
  text = "{office_stamp}From: Al <al@title.example>\nSubject: =?utf-8?Q?Deed_=E2=84=96_1?=\n\n{plain_deed}"
  expect message_in(text.replace("\n", each("\n", "\r\n"))) == Message {
    stamp: :at(Moment.from_seconds(1_799_073_000)),
    details: deed_details,
    sender: "al@title.example",
    subject: "Deed № 1",
  }
}

test "reads an attached sheet in any encoding" {
  sheet = each(
    attachment("text/plain", "sheet", "\n{plain_deed}"),
    attachment("application/octet-stream", "SHEET.TXT", "\n{plain_deed}"),
    attachment(
      "text/plain; charset=utf-8",
      "sheet.txt",
      "Content-Transfer-Encoding: base64\n\nUGFyY2VsOiAxMi0zNDUKR3JhbnRvcjogWm/DqyBMZWUK",
    ),
    attachment(
      "text/plain; charset=iso-8859-1",
      "sheet.txt",
      "Content-Transfer-Encoding: quoted-printable\n\nParcel: 12-=\n345\nGrantor: Zo=EB Lee",
    ),
  )
  message = message_in(multipart("mixed", ["\nPlease record this.", sheet]))
  expect message.details == deed_details and message.damage is none
}

test "the body and the sheet can each give a part" {
  sheet = attachment("text/plain", "sheet.txt", "\nGrantor: Zoë Lee")
  expect message_in(multipart("mixed", ["\nParcel: 12-345", sheet])).details == deed_details
}

test "reads an HTML body or sheet" {
  text = each(
    "{office_stamp}Content-Type: text/html\n\n{html_deed}",
    multipart("alternative", [
      "\nPlease view this in HTML.",
      "Content-Type: text/html\n\n{html_deed}",
    ]),
    multipart("alternative", ["\n{plain_deed}", "Content-Type: text/html\n\n{html_deed}"]),
    multipart("mixed", ["\nHello", attachment("text/html", "sheet", "\n{html_deed}")]),
    multipart("mixed", [
      "\nHello",
      attachment("application/octet-stream", "a.htm", "\n{html_deed}"),
    ]),
  )
  expect message_in(text).details == deed_details
}

test "a body whose two versions disagree names both parcels" {
  text = multipart("alternative", ["\nParcel: 99", "Content-Type: text/html\n\n{html_deed}"])
  expect message_in(text).details.parcels.map(parcel => parcel.normalized) == ["99", "12345"]
}

test "the plain version is read, even if the HTML one has plain text in it" {
  rich = "Content-Type: multipart/mixed; boundary=c\n\n"
    + "--c\nContent-Type: text/html\n\n<p>Hello</p>\n--c\n\nSent from my phone\n--c--"
  expect message_in(multipart("alternative", ["\n{plain_deed}", rich])).details == deed_details
}

table PartKind | header: Str                                       | is_read: Bool {
  plain        | "Content-Type: text/plain\n"                      | true
  html         | "Content-Type: text/html\n"                       | true
  sheet        | "Content-Disposition: attachment; filename=sheet.txt\n" | true
  scan         | "Content-Type: application/pdf\n"                 | false
  forward      | "Content-Type: message/rfc822\n\nSubject: Deed\n" | false
}

type Container = alternative | mixed | related
type Tree = leaf(PartKind) | branch(Container, Tree, List<Tree>)

// Each leaf names a parcel of its own, and `readable` gets those that should be found.
fn tree_text(tree: Tree, edit count: Int, edit readable: Set<Text>) -> Text {
  count += 1
  number = count
  match tree {
    :leaf(leaf) => {
      if leaf.is_read { readable.add("{number}") }
      "{leaf.header}\nParcel: {number}"
    }
    :branch(container, first, others) => {
      var text = "Content-Type: multipart/{container.name}; boundary=b{number}x\n\n"
      for part in [first] + others {
        text.add("--b{number}x\n{tree_text(part, edit count, edit readable)}\n")
      }

      text + "--b{number}x--"
    }
  }
}

test "every plain or HTML part is read, however the parts nest" (tree: Tree) {
  var count = 0, readable = Set<Text>()
  message = message_in(office_stamp + tree_text(tree, edit count, edit readable))
  expect Set.of(message.details.parcels.map(parcel => parcel.normalized)) == readable
}

test "a file that's uuencoded in plain text is an attachment" {
  sheet = "begin 644 sheet.txt\n.4&%R8V5L.B`Q,BTS-#4`\n`\nend\n"
  scan = "begin 644 deed.pdf\n#86)C\n`\nend\n"
  message = message_in("{office_stamp}\n{sheet}{scan}Grantor: Zoë Lee\n")
  expect message.details == deed_details and message.damage is none
  expect message.unread_attachments == ["deed.pdf"]
}

test "a file in another format is named, and isn't read" {
  deed = attachment("application/pdf", "deed.pdf", "\nParcel: 99")
  message = message_in(multipart("mixed", ["\n{plain_deed}", deed]))
  expect message.details == deed_details and message.unread_attachments == ["deed.pdf"]
}

test "a stamp in the body or in an attached message doesn't count" {
  expect message_in("Subject: Deed\n\n{office_stamp}{plain_deed}").stamp == :missing
  forward = multipart("mixed", ["Content-Type: message/rfc822\n\n{office_stamp}\n{plain_deed}"])
  expect message_in(forward.trim_prefix(office_stamp)).stamp == :missing
}

test "text that may be incomplete is reported" {
  text = each(
    multipart("mixed", ["\n{plain_deed}"]).replace("--b--\n", ""),
    "{office_stamp}Content-Type: multipart/mixed; boundary=b\n\n{plain_deed}",
    "{office_stamp}Content-Transfer-Encoding: base64\n\nUGFyY2VsOiAxMi0zN!!",
    "{office_stamp}Content-Transfer-Encoding: rot13\n\n{plain_deed}",
  )
  expect message_in(text).damage is not none
}

test "any Date gives the same result" (date: Text, is_above_stamp: Bool) {
  expect_date_is_ignored(date.replace("\n", "\n "), is_above_stamp)
}

test "a backdated, malformed or huge Date changes nothing" {
  date = each("1 Jan 1990 00:00 +0000", "a\rb", "4 Jan\n2027", "(", "9".repeat(1 << 21))
  expect_date_is_ignored(date, each(false, true))
}
