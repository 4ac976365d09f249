// Notices where another message may begin inside one, as it does if two exports were joined and the
// first lacked its last newline. A sender could type the same, so a message is never split there.
//
// A join is a line that ends in a separator after other characters, and is followed by a header.
// One anywhere in a message holds it, with these exceptions. The rules are those of NOTES.md.
// - A join in the message's only Date doesn't, since a Date never moves a filing (rule 1).
// - Nor does a quoted one, since a quotation never decides whether a message is queued (rule 6).
// - Flowed text is judged as it was typed, since a wrap never changes the report (rule 7).
import extra/mbox
import extra/mime
import ./details
import ./flowed
import ./html_text
import ./parts { Leaf }

// The reader also takes a line such as "From jo@a.example" or "From - Ann" for a separator. Prose
// can end that way, so an `undated` one only counts if the header after it has a Received field.
type Separator = dated | undated

// `exported` is the whole message, from which the `headers` and the `leaves` were parsed.
pub fn is_suspected(exported: [u8], headers: mime.Headers, leaves: [Leaf]) -> Bool {
  texts = leaves.filter(leaf => is_written_out(leaf))
  if texts.any(leaf => is_in_text(leaf)) { return true }

  total = count(exported)
  if total == 0 { return false }

  // No exception covers the rest of the message, such as a PDF or a part's own header.
  is_in_rest = total > count(headers.raw) + texts.sum(leaf => count(leaf.part.body))
  is_in_rest or is_in_header(headers)
}

// Whether it's text whose lines are the export's own, as they aren't in Base64.
fn is_written_out(leaf: Leaf) -> Bool {
  leaf.format is not none and leaf.part.headers.transfer_encoding() is :identity | :quoted_printable
}

fn is_in_text(leaf: Leaf) -> Bool {
  if leaf.format is some(:flowed(has_delsp)) { return is_in_flowed_text(leaf.part, has_delsp) }

  // What only appears when the part is decoded isn't a line of the export.
  if count(leaf.part.body) == 0 { return false }

  // A quotation that's never closed is kept, or a message that was joined on there would be lost.
  text = decoded_lines(leaf.part)
  count(if leaf.format == :html { html_text.without_closed_quotations(text) } else { text }) > 0
}

fn is_in_flowed_text(part: mime.Part, has_delsp: Bool) -> Bool {
  // A bare "From " ends in a space, so unwrapping would run it into the header after it. An undated
  // separator therefore also counts as it was exported.
  if find(part.body, is_unescaped: true).has(:undated) { return true }

  // The blank line keeps a byte order mark that begins the body from being dropped.
  typed = flowed.unwrap("\n{decoded_lines(part)}", has_delsp)
  not find(typed, is_unescaped: false).is_empty()
}

// A joined separator is in ASCII whatever the part's charset. Decoding mustn't take its "F" into an
// escape that was cut short, such as "=C", or drop the space that ends a bare one.
fn decoded_lines(part: mime.Part) -> Text {
  if part.headers.transfer_encoding() is :identity { return part.body.utf8_lossy() }
  body = part.body.replace("From ", "=46rom=20")
  mime.Part { ..part, body }.decoded_body_lossy().utf8_lossy()
}

// A message that was joined on inside a Date would have brought a second one.
fn is_in_header(headers: mime.Headers) -> Bool {
  has_one_date = headers.fields().count(field => is_date(field.name)) == 1
  count(if has_one_date { with_empty_dates(headers.raw) } else { headers.raw }) > 0
}

fn with_empty_dates(header: [u8]) -> List<u8> {
  var emptied = List<u8>(), is_in_date = false
  for line in header.split('\n') {
    if field_name(line) is some(name) { is_in_date = is_date(name) }
    emptied.extend(if is_in_date { "Date:".bytes } else { line })
    emptied.push('\n')
  }

  emptied
}

fn is_date(name: [u8]) -> Bool { name.equals_no_case_ascii("Date") }

fn count(exported: [u8]) -> Int { find(exported, is_unescaped: true).size }

// Returns the separator of each join. If the bytes are as the reader unescaped them, a line that
// begins "From " had a ">" in the export, and so is quoted.
fn find(bytes: [u8], is_unescaped: Bool) -> List<Separator> {
  if not bytes.contains("From ") { return [] }
  var found = List<Separator>(), previous = bytes[..0], awaits_stamp = false
  for line in bytes.split('\n') {
    if field_name(line) is some(name) {
      match separator_ending(previous) {
        some(:dated) => found.push(:dated)
        some(:undated) => awaits_stamp = true
        none => {}
      }

      if awaits_stamp and name.equals_no_case_ascii("Received") {
        found.push(:undated)
        awaits_stamp = false
      }
    } else if line.trim().is_empty() {
      awaits_stamp = false
    }

    previous = if is_unescaped and line.starts_with("From ") { line[..0] } else { line }
  }

  found
}

fn field_name(line: [u8]) -> [u8]? {
  (name, some(_)) = line.cut(':') else return none
  if not name.is_empty() and name.all(c => c is '!'..='~') { name } else { none }
}

fn separator_ending(line: [u8]) -> Separator? {
  if line.is_empty() or not line[1..].contains("From ") { return none }
  text = line.utf8_lossy()
  if details.is_quoted(text) { return none }

  // Asking the reader keeps this in step with where it splits an export.
  ending = try text.split_text("From ").last()
  messages = mbox.parse("From \n\nFrom {ending}\n") catch _ { panic("it begins as an mbox does") }
  next = try messages.get(1)
  if next.received_at is none { :undated } else { :dated }
}
