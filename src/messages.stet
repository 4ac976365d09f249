// Reads what the office needs to know from one mail message.
import system
import extra/mime
import ./details { Details }
import ./flowed
import ./html_text
import ./joins
import ./parcels
import ./parts { Leaf }
import ./received_field { HostName }
import ./stamps { Stamp }

// There's no Date here, so nothing that comes later can depend on it.
// - `damage` says why some of the message's text may be missing.
// - `unread_attachments` names the files that are in formats we can't read.
pub data Message {
  stamp: Stamp,
  details: Details,
  sender: Text = "",
  subject: Text = "",
  damage: Damage? = none,
  unread_attachments: List<Text> = [],
  clerk_action: ClerkAction = :untouched,
}

// A `joined` message may have another inside it, and one that's `cut_mid_line` ends the export in
// the middle of a line. `malformed` has the mail library's words for the problem.
pub type Damage = joined | cut_mid_line | malformed(Text)

// If a message is `corrected`, its details are the clerk's. `set_aside` has the clerk's reason.
pub type ClerkAction = untouched | corrected | set_aside(Text)

// What's been found in a message's parts so far.
type Contents {
  texts: List<Text> = [],
  unpaired: List<Text> = [],
  unread: List<Text> = [],
  damage: Damage?,
}

pub fn parse(bytes: [u8], servers: [HostName], parcel_formats: [parcels.Format] = []) -> Message {
  claim result.details.all_fit(parcel_formats)

  (root, problems) = mime.parse(bytes, mime.Limits { max_header_bytes: system.no_limit })

  // A stray header line is tolerated, or a malformed Date would take a filing out of the queue.
  damage =
    problems.first_where(each => each is not :stray_line).map(each => Damage.malformed("{each}"))
  var contents = Contents { damage }

  // Every version of the body is read, so that a sender can't show the clerk one parcel in HTML and
  // be queued under another in plain text.
  leaves = parts.leaves_of(root)
  for leaf in leaves { contents.add(leaf) }
  if joins.is_suspected(bytes, root.headers, leaves) { contents.damage = :joined }

  Message {
    stamp: stamps.find_stamp(root.headers.fields(), servers),
    details: details.find(contents.texts, parcel_formats, contents.unpaired),
    sender: sender_of(root.headers),
    subject: root.headers.get_text("subject") else "",
    damage: contents.damage,
    unread_attachments: contents.unread,
  }
}

fn Contents.add(edit self, leaf: Leaf) {
  part = leaf.part
  format = leaf.format else {
    @unread.push(parts.name_of(part))
    return
  }

  _ = part.decoded_body_strict() catch e { @damage = :malformed("{e}") }
  match format {
    :plain => @texts.push(part.text_lossy())
    :flowed(has_delsp) => @texts.push(flowed.unwrap(part.text_lossy(), has_delsp))
    :html => {
      page = html_text.extract(part.text_lossy())
      @texts.push(page.text)
      @unpaired.extend(page.unpaired)
    }
  }

  // Plain text can have uuencoded files in it. They're looked for without the header, which the
  // library would copy for each one, and which a sender can make very long.
  if part.headers.content_type() == "text/plain" and part.headers.transfer_encoding() is :identity {
    bare = mime.Part { ..part, headers: mime.Headers.parse("\n") }
    for file in bare.attachments() { @add(Leaf(file)) }
  }
}

fn sender_of(headers: mime.Headers) -> Text {
  mailboxes = mime.parse_mailboxes_lossy(headers.get("from") else [])
  mailboxes.map(mailbox => mailbox.address).join(", ")
}
