// Reads what the office needs to know from one mail message.
import system
import extra/mime
import ./details { Details, Refusal }
import ./flowed
import ./html_text
import ./joins
import ./parcels
import ./stamps { HostName, Stamp }

// There's no Date here, so nothing that comes later can depend on it.
// - `damage` says why some of the message's text may be missing.
// - `unread_attachments` names the files that are in formats we can't read.
pub data Message {
  stamp: Stamp,
  details: Details,
  sender: Text = "",
  subject: Text = "",
  damage: Text? = none,
  unread_attachments: List<Text> = [],
  clerk_action: ClerkAction = :untouched,
}

// If a message is `corrected`, its details are the clerk's. `set_aside` has the clerk's reason.
pub type ClerkAction = untouched | corrected | set_aside(Text)

type Format = plain | html

// What's been found in a message's parts so far. `joins` counts where another message may begin.
type Contents {
  texts: List<Text> = [],
  unpaired: List<Text> = [],
  unread: List<Text> = [],
  damage: Text?,
  joins: Int,
}

pub fn parse(bytes: [u8], servers: [HostName], parcel_formats: [parcels.Format] = []) -> Message {
  claim result.details.all_fit(parcel_formats)

  (root, problems) = mime.parse(bytes, mime.Limits { max_header_bytes: system.no_limit })

  // A stray header line is tolerated, or a malformed Date would take a filing out of the queue.
  damage = problems.first_where(each => each is not :stray_line).map(each => "{each}")
  var contents = Contents { damage, joins: joins.count_in_message(bytes, root.headers) }
  contents.add(root)

  var found = details.find(contents.texts, parcel_formats)
  for value in contents.unpaired { found.refused.push(Refusal { value, fault: :unpaired }) }

  Message {
    stamp: stamps.find_stamp(root.headers.fields(), servers),
    details: found,
    sender: sender_of(root.headers),
    subject: root.headers.get_text("subject") else "",
    damage: if contents.joins > 0 { joins.reason } else { contents.damage },
    unread_attachments: contents.unread,
  }
}

// Every version of the body is read, so that a sender can't show the clerk one parcel in HTML and
// be queued under another in plain text.
fn Contents.add(edit self, part: mime.Part) {
  if part.is_multipart and not part.parts.is_empty() {
    for inner in part.parts { @add(inner) }
    return
  }

  if format_of(part) is none {
    @unread.push(name_of(part))
    return
  }

  _ = part.decoded_body_strict() catch e { @damage = "{e}" }
  @joins += joins_in(part) - joins.count(part.body)
  if format_of(part) == :html {
    page = html_text.extract(part.text_lossy())
    @texts.push(page.text)
    @unpaired.extend(page.unpaired)
  } else {
    @texts.push(as_typed(part, part.text_lossy()))
  }

  // Plain text can have uuencoded files in it. They're looked for without the header, which the
  // library would copy for each one, and which a sender can make very long.
  if part.headers.content_type() == "text/plain" and part.headers.transfer_encoding() is :identity {
    bare = mime.Part { ..part, headers: mime.Headers.parse("\n") }
    for file in bare.attachments() { @add(file) }
  }
}

// Counts a part's joins again, so that neither a quotation nor a wrap decides whether it's held.
fn joins_in(part: mime.Part) -> Int {
  if part.headers.transfer_encoding() is not :identity | :quoted_printable {
    return joins.count(part.body)
  }

  if format_of(part) == :plain and is_marked(part, "format", "flowed") {
    // The blank line keeps a byte order mark that begins the body from being dropped.
    return joins.count_as_typed(part.body, as_typed(part, "\n{decoded_lines(part)}"))
  }

  if joins.count(part.body) == 0 { return 0 }
  text = decoded_lines(part)
  own_text = if format_of(part) == :html { html_text.without_closed_quotations(text) } else { text }
  joins.count_outside_quotations(part.body, own_text)
}

// A joined separator is in ASCII whatever the part's charset. Decoding mustn't take its "F" into an
// escape that was cut short, such as "=C", or drop the space that ends a bare one.
fn decoded_lines(part: mime.Part) -> Text {
  if part.headers.transfer_encoding() is :identity { return part.body.utf8_lossy() }
  body = part.body.replace("From ", "=46rom=20")
  mime.Part { ..part, body }.decoded_body_lossy().utf8_lossy()
}

fn as_typed(part: mime.Part, text: Str) -> Text {
  if not is_marked(part, "format", "flowed") { return text }
  flowed.unwrap(text, has_delsp: is_marked(part, "delsp", "yes"))
}

fn is_marked(part: mime.Part, parameter: Str, value: Str) -> Bool {
  part.headers.param_lossy("content-type", parameter) is some(given)
    and given.equals_no_case_ascii(value)
}

// Some mail programs send every file as application/octet-stream.
fn format_of(part: mime.Part) -> Format? {
  name = name_of(part).lower_ascii()
  match (part.headers.content_type()[..], name.cut_last('.').1) {
    ("text/plain", _) | ("application/octet-stream", some("txt")) => :plain
    ("text/html", _) | ("application/octet-stream", some("html" | "htm")) => :html
    else => none
  }
}

fn name_of(part: mime.Part) -> Text { part.headers.file_name() else part.headers.content_type() }

fn sender_of(headers: mime.Headers) -> Text {
  mailboxes = mime.parse_mailboxes_lossy(headers.get("from") else [])
  mailboxes.map(mailbox => mailbox.address).join(", ")
}
