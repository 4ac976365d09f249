// Reads what the office needs to know from one mail message.
import system
import extra/mime
import ./details { Details }
import ./stamps { HostName, Stamp }

// There's no Date here, so nothing that comes later can depend on it.
// - `damage` says why some of the message's text may be missing.
// - `unread_attachments` names the files that are in formats we can't read.
pub data Message {
  stamp: Stamp,
  details: Details,
  sender: Text = "",
  subject: Text = "",
  damage: Text? = none,
  unread_attachments: List<Text> = [],
}

pub fn parse(bytes: [u8], servers: [HostName]) -> Message {
  (root, problems) = mime.parse(bytes, mime.Limits { max_header_bytes: system.no_limit })

  // A stray header line is tolerated, or a malformed Date would take a filing out of the queue.
  var damage = problems.first_where(each => each is not :stray_line).map(each => "{each}")
  var texts = List<Text>()
  for part in root.body_parts("text/plain") + root.attachments().filter(is_readable) {
    _ = part.decoded_body_strict() catch e { damage = "{e}" }
    texts.push(part.text_lossy())
  }

  Message {
    stamp: stamps.find_stamp(root.headers.fields(), servers),
    details: details.find(texts),
    sender: sender_of(root.headers),
    subject: root.headers.get_text("subject") else "",
    damage,
    unread_attachments: root.attachments().filter(part => not is_readable(part)).map(name_of),
  }
}

// Some mail programs send every file as application/octet-stream.
fn is_readable(part: mime.Part) -> Bool {
  match part.headers.content_type() {
    "text/plain" => true
    "application/octet-stream" => name_of(part).lower_ascii().ends_with(".txt")
    else => false
  }
}

fn name_of(part: mime.Part) -> Text { part.headers.file_name() else part.headers.content_type() }

fn sender_of(headers: mime.Headers) -> Text {
  mailboxes = mime.parse_mailboxes_lossy(headers.get("from") else [])
  mailboxes.map(mailbox => mailbox.address).join(", ")
}
