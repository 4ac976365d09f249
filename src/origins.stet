// Tells where a server got a message from, by what it put in its Received stamp.
import addr
import ./received_field { HostName, after_office, pieces_of, says_by_office, without_comments }

pub type Origin = own_machine | outside | unknown

// What the start of a stamp says. The server records its own address among `recorded`. A program on
// that machine may greet it with any address, so the stamp's first `excused` pieces, which end with
// such a greeting, are passed over.
data Opening { recorded: List<Str> = [], excused: Size = 0 }

// For a stamp of the office's. An address decides if there is one, and delivery by LMTP has none.
pub fn of_stamp(value: [u8], servers: [HostName]) -> Origin {
  origin = by_address(value)
  if origin is :unknown and says_with_lmtp(value, servers) { :own_machine } else { origin }
}

// The sender chooses the greeting, and may make it look like any part of a stamp. But the real
// address still comes before the last "by" ahead of the date, so one outside address there
// outweighs any number of local ones.
pub fn by_address(value: [u8]) -> Origin {
  text = value.utf8_lossy().lower_ascii()
  pieces = pieces_of(text.cut_last(';').0)
  if pieces.first() == "by" { return :unknown }
  last_by = pieces.find_last_where(piece => piece == "by") else pieces.size

  opening = opening_of(text)
  for at in opening.excused..last_by {
    if is_outside_address(pieces[at]) { return :outside }
  }

  if opening.recorded.any(is_own_address) { :own_machine } else { :unknown }
}

fn opening_of(text: Str) -> Opening {
  (start, some(rest)) = text.cut('(') else return Opening {}
  ["from", first] = start.words().list() else return Opening {}
  (comment, after) = rest.cut(')')
  remarks = pieces_of(comment)

  // As in "from [ADDRESS] (HELO GREETING)", "from NAME ([ADDRESS] helo=GREETING)" or
  // "from NAME (HELO GREETING) (ADDRESS)".
  if remarks.find_where(word => word is "helo" | "ehlo" | "lhlo" or word.has('=')) is some(mark) {
    var recorded = pieces_of(first) + remarks[..mark]
    if after?.trim_start().strip_prefix("(") is some(next) { recorded.push(next.cut(')').0) }
    return Opening { recorded }
  }

  // Only in "from GREETING (NAME [ADDRESS])" is the first word known to be the greeting.
  is_local = comment.words().list().first_items(2).any(word => pieces_of(word).any(is_own_address))
  Opening { recorded: remarks, excused: if is_local { pieces_of(start).size } else { 0 } }
}

// That's 127.0.0.1 or ::1, however it's spelled.
fn is_own_address(word: Str) -> Bool {
  address = addr.parse(word.trim_prefix("ipv6:")) else addr.parse_endpoint(word)?.address
  address?.unmapped() is some(:v4(0x7f00_0001) | :v6(0, 1))
}

// This is loose on purpose, since missing an address could let a forged stamp count.
fn is_outside_address(word: Str) -> Bool {
  is_ipv4 = word.count(".") == 3 and word.bytes.all(c => c.is_digit() or c is '.' | ':')
  is_time_of_day = word.count(":") == 2 and word.split(':').all(part => part.to_u64() is not none)
  (is_ipv4 or (word.count(":") >= 2 and not is_time_of_day)) and not is_own_address(word)
}

// A sender's greeting may repeat the office's clause, and what follows "for" is theirs too. So the
// stamp has to name the office once, and then give just one protocol, before any recipient.
fn says_with_lmtp(value: [u8], servers: [HostName]) -> Bool {
  rest = after_office(value, servers) else return false
  if says_by_office(rest, servers) { return false }
  plain = without_comments(rest.lower_ascii()) else return false
  words = plain.cut(';').0.words().list()
  at = words.find_where(word => word == "with" or word == "for") else return false
  words[at] == "with" and words.get(at + 1) == "lmtp" and words.count(word => word == "with") == 1
}
