// Builds single messages and their parts, and reads them without running main.
import ../details { Details }
import ../messages { Message }
import ../parcels { Parcel }
import ./headers { stamp }

pub const office_stamp = stamp("09:30")

// The same deed in plain text and in HTML, and what's found in either.
pub const plain_deed = "Parcel: 12-345\nGrantor: Zoë Lee\n"
pub const html_deed = "<p>Parcel: <b>12-345</b></p><p>Grantor: Zo&euml; Lee</p>"

pub const deed_details = Details {
  parcels: [Parcel { written: "12-345", normalized: "12345" }],
  grantors: ["Zoë Lee"],
}

pub fn message_in(text: Str) -> Message { messages.parse(text, ["mail.county.example"]) }

pub fn details_in_html(source: Str) -> Details {
  message_in("{office_stamp}Content-Type: text/html\n\n{source}").details
}

pub fn multipart(kind: Str, parts: [Str]) -> Text {
  var text = "{office_stamp}Content-Type: multipart/{kind}; boundary=b\n\n"
  for part in parts { text.add("--b\n{part}\n") }
  text + "--b--\n"
}

pub fn attachment(content_type: Str, name: Str, rest: Str) -> Text {
  "Content-Type: {content_type}\nContent-Disposition: attachment; filename={name}\n{rest}"
}

pub type Place = whole_body | version | sheet

// Returns a message that has the text as its body, as one version of its body or as a sheet.
pub fn carrying(text: Str, content_type: Str, place: Place) -> Text {
  part = "Content-Type: {content_type}\n\n{text}"
  match place {
    :whole_body => office_stamp + part
    :version => multipart("alternative", ["\nHello", part])
    :sheet => multipart("mixed", ["\nHello", attachment(content_type, "sheet", "\n{text}")])
  }
}

// A line that a sender types.
pub table OwnLine | words: Str {
  first_lot       | "Parcel: 12-345"
  second_lot      | "APN: 40 118"
  two_lots        | "Parcel: 7, 8"
  first_owner     | "Grantor: Zoë Lee"
  second_owner    | "Grantor: Sam Ruiz"
  remark          | "Thank you"
}

pub type Width = Int where 1 <= it <= 30

// Wraps a line as RFC 3676 tells a sender to. With delsp, that can be in the middle of a word.
pub fn flow(typed: Str, width: Width, has_delsp: Bool) -> Text {
  var lines: List<Text> = [""]
  for c in typed.chars {
    last = lines.size - 1
    if lines[last].size >= width and (has_delsp or lines[last].ends_with(" ")) {
      if has_delsp { lines[last].push(' ') }
      lines.push("")
    }

    lines[lines.size - 1].push_char(c)
  }

  lines
    .map(line => {
      needs_stuffing = [" ", ">", "From ", "-- "].any(start => line.starts_with(start))
      if needs_stuffing { " {line}" } else { line }
    })
    .join("\n")
}

pub fn expect_date_is_ignored(date: Str, is_above_stamp: Bool) {
  header = if is_above_stamp {
    "Date: {date}\n{office_stamp}"
  } else {
    "{office_stamp}Date: {date}\n"
  }

  expect message_in("{header}To: a@b\n\n{plain_deed}")
    == message_in("{office_stamp}To: a@b\n\n{plain_deed}")
}
