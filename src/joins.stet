// Notices where another message may begin inside one, as it does if two exports were joined and the
// first lacked its last newline. A sender could type the same, so a message is never split there.
import extra/mbox
import extra/mime
import ./details

pub const reason = "another message may begin inside it"

// The reader also takes a line such as "From jo@a.example" or "From - Ann" for a separator. Prose
// can end that way, so an `undated` one only counts if the header after it has a Received field.
type Separator = dated | undated

pub fn count(exported: [u8]) -> Int { find(exported, is_unescaped: true).size }

// Counts for a whole message. A Date mustn't take a filing out of the queue, so it's left out if
// it's the header's only one. A message that was joined on there would have brought another.
pub fn count_in_message(exported: [u8], headers: mime.Headers) -> Int {
  total = count(exported)
  if total == 0 or headers.fields().count(field => is_date(field.name)) != 1 { return total }

  var others = List<u8>(), is_in_date = false
  for line in headers.raw.split('\n') {
    if field_name(line) is some(name) { is_in_date = is_date(name) }
    others.extend(if is_in_date { "Date:".bytes } else { line })
    others.push('\n')
  }

  total - count(headers.raw) + count(others)
}

fn is_date(name: [u8]) -> Bool { name.equals_no_case_ascii("Date") }

// Counts for a part whose text, without its quotations, is `own_text`. What only appears when it's
// decoded isn't a line of the export.
pub fn count_outside_quotations(exported: [u8], own_text: Str) -> Int {
  min(count(exported), count(own_text))
}

// Counts for flowed text as it was `typed`. That would join a bare "From " to the header after it.
pub fn count_as_typed(exported: [u8], typed: Str) -> Int {
  undated = find(exported, is_unescaped: true).count(separator => separator is :undated)
  max(find(typed, is_unescaped: false).size, undated)
}

// Returns each separator that ends a line after other characters, and is followed by a header. If
// the bytes are as the reader unescaped them, a line that begins "From " had a ">" in the export.
fn find(bytes: [u8], is_unescaped: Bool) -> List<Separator> {
  if not bytes.contains("From ") { return [] }
  var found = List<Separator>(), previous = bytes[..0], awaits_stamp = false
  for line in bytes.split('\n') {
    if field_name(line) is some(name) {
      match separator_ending(previous) {
        some(:dated) => found.push(:dated)
        some(:undated) => awaits_stamp = true
        none => {}
      }

      if awaits_stamp and name.equals_no_case_ascii("Received") {
        found.push(:undated)
        awaits_stamp = false
      }
    } else if line.trim().is_empty() {
      awaits_stamp = false
    }

    previous = if is_unescaped and line.starts_with("From ") { line[..0] } else { line }
  }

  found
}

fn field_name(line: [u8]) -> [u8]? {
  (name, some(_)) = line.cut(':') else return none
  if not name.is_empty() and name.all(c => c is '!'..='~') { name } else { none }
}

fn separator_ending(line: [u8]) -> Separator? {
  if line.is_empty() or not line[1..].contains("From ") { return none }
  text = line.utf8_lossy()
  if details.is_quoted(text) { return none }

  // Asking the reader keeps this in step with where it splits an export.
  ending = try text.split_text("From ").last()
  messages = mbox.parse("From \n\nFrom {ending}\n") catch _ { panic("it begins as an mbox does") }
  next = try messages.get(1)
  if next.received_at is none { :undated } else { :dated }
}
