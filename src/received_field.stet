// Reads the words of a Received field, for stamps.stet and origins.stet.

pub type HostName = Text where is_host_name(it), "must be a host name, such as mail.county.example"

const host_name_bytes = ascii_set_where(c => c.is_letter() or c.is_digit() or c is '-' | '.' | '_')

pub fn is_host_name(name: Str) -> Bool {
  not name.is_empty() and name.bytes.all(c => host_name_bytes.has(c))
}

// The office's name has to be a whole word. An address may also be in brackets, or follow an "@".
const word_breaks = ascii_set(" \t\r\n();")
const piece_breaks = ascii_set_where(c => word_breaks.has(c) or c is '[' | ']' | '@')

// Splits words finely enough that any address is a piece by itself.
pub fn pieces_of(text: Str) -> List<Str> {
  text.split_in(piece_breaks).filter(piece => not piece.is_empty())
}

pub fn says_by_office(value: [u8], servers: [HostName]) -> Bool {
  after_office(value, servers) is not none
}

// Returns what follows the first "by" and a name of the office's.
pub fn after_office(value: [u8], servers: [HostName]) -> [u8]? {
  var follows_by = false, start = 0
  for end in 0..=value.size {
    if value.get(end) is some(byte) and not word_breaks.has(byte) { continue }
    word = value[start..end]
    start = end + 1
    if word.is_empty() { continue }
    if follows_by and servers.any(server => is_same_host(word, server)) { return value[end..] }
    follows_by = word.equals_no_case_ascii("by")
  }

  none
}

fn is_same_host(a: [u8], b: Str) -> Bool {
  (a.strip_suffix(".") else a).equals_no_case_ascii(b.trim_suffix("."))
}

// Replaces each comment and quoted string with a space. Returns none if they don't balance.
pub fn without_comments(value: [u8]) -> List<u8>? {
  var plain = List<u8>(), depth = 0, is_quoted = false, is_escaped = false
  for byte in value {
    if is_escaped {
      is_escaped = false
    } else if byte == '\\' and (is_quoted or depth > 0) {
      is_escaped = true
    } else if is_quoted {
      is_quoted = byte != '"'
    } else if byte == '(' {
      depth += 1
      plain.push(' ')
    } else if byte == ')' {
      if depth == 0 { return none }
      depth -= 1
    } else if depth == 0 {
      is_quoted = byte == '"'
      plain.push(if is_quoted { ' ' } else { byte })
    }
  }

  if depth > 0 or is_quoted { none } else { plain }
}
