// Builds the messages of an export, and the clerk's entries for them.
import ./headers { scanned, stamp }

pub const separator_line = "From a@title.example Fri Jan  1 00:00:00 2027\n"

pub fn mail(header: Str, body: Str) -> Text {
  "{separator_line}{header}From: a@title.example\nSubject: Deed\n\n{body}\n\n"
}

pub fn filing(header: Str, parcel: Str = "12-345") -> Text {
  mail(header, "Parcel: {parcel}\nGrantor: Ann Lee")
}

// A filing for 12-345 that arrived at 09:02.
pub fn rival() -> Text { filing(scanned("09:02:00", "09:02:01", "09:02:03")) }

pub fn typed_mail(time: Str, content_type: Str, body: Str) -> Text {
  mail("{stamp(time)}Content-Type: {content_type}\n", body)
}

pub fn entry(position: Int, time: Str, lines: Str) -> Text {
  "Message: {position}\nReceived: 2027-01-04 {time}\n{lines}\n\n"
}

// Each row is a list of cells, with " | " between them.
pub fn table_mail(time: Str, rows: [Str]) -> Text {
  lines = rows.map(row => "<tr><td>{row.replace(" | ", "</td><td>")}</td></tr>\n").join("")
  typed_mail(time, "text/html; charset=utf-8", "<table>\n{lines}</table>")
}
