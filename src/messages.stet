// Reads what the office needs to know from one mail message.
import system
import extra/mime
import ./details { Details }
import ./flowed
import ./html_text
import ./stamps { HostName, Stamp }

// There's no Date here, so nothing that comes later can depend on it.
// - `damage` says why some of the message's text may be missing.
// - `unread_attachments` names the files that are in formats we can't read.
pub data Message {
  stamp: Stamp,
  details: Details,
  sender: Text = "",
  subject: Text = "",
  damage: Text? = none,
  unread_attachments: List<Text> = [],
}

type Format = plain | html

pub fn parse(bytes: [u8], servers: [HostName]) -> Message {
  (root, problems) = mime.parse(bytes, mime.Limits { max_header_bytes: system.no_limit })

  // A stray header line is tolerated, or a malformed Date would take a filing out of the queue.
  var damage = problems.first_where(each => each is not :stray_line).map(each => "{each}")
  var texts = List<Text>()
  for part in readable_parts(root) {
    _ = part.decoded_body_strict() catch e { damage = "{e}" }
    texts.push(text_of(part))
  }

  Message {
    stamp: stamps.find_stamp(root.headers.fields(), servers),
    details: details.find(texts),
    sender: sender_of(root.headers),
    subject: root.headers.get_text("subject") else "",
    damage,
    unread_attachments: root.attachments().filter(part => format_of(part) is none).map(name_of),
  }
}

// Both versions of the body are read, so that a sender can't show the clerk one parcel in HTML and
// be queued under another in plain text.
fn readable_parts(root: mime.Part) -> List<mime.Part> {
  root.body_parts("text/plain")
    + root.body_parts("text/html").filter(part => format_of(part) == :html)
    + root.attachments().filter(part => format_of(part) is not none)
}

fn text_of(part: mime.Part) -> Text {
  text = part.text_lossy()
  if format_of(part) == :html { return html_text.extract(text) }
  if not is_marked(part, "format", "flowed") { return text }
  flowed.unwrap(text, has_delsp: is_marked(part, "delsp", "yes"))
}

fn is_marked(part: mime.Part, parameter: Str, value: Str) -> Bool {
  part.headers.param_lossy("content-type", parameter) is some(given)
    and given.equals_no_case_ascii(value)
}

// Some mail programs send every file as application/octet-stream.
fn format_of(part: mime.Part) -> Format? {
  name = name_of(part).lower_ascii()
  match (part.headers.content_type()[..], name.cut_last('.').1) {
    ("text/plain", _) | ("application/octet-stream", some("txt")) => :plain
    ("text/html", _) | ("application/octet-stream", some("html" | "htm")) => :html
    else => none
  }
}

fn name_of(part: mime.Part) -> Text { part.headers.file_name() else part.headers.content_type() }

fn sender_of(headers: mime.Headers) -> Text {
  mailboxes = mime.parse_mailboxes_lossy(headers.get("from") else [])
  mailboxes.map(mailbox => mailbox.address).join(", ")
}
