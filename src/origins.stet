// Tells where a server got a message from, by the address that it put in its Received stamp.

pub type Origin = own_machine | outside | unknown

const word_breaks = ascii_set(" \t\r\n()[];@")

// A stamp begins "from GREETING (NAME [ADDRESS]) by SERVER". The sender chooses the greeting, and
// may make it look like all of that. But the real address still comes before the last "by", so one
// outside address there outweighs any number of local ones.
pub fn of_stamp(value: [u8]) -> Origin {
  text = value.utf8_lossy().lower_ascii()
  (opening, some(rest)) = text.cut('(') else return :unknown
  ["from", greeting] = opening.words().list() else return :unknown
  comment = words_in(rest.cut(')').0)

  // Exim may put the address first, as in "from [ADDRESS] (helo=GREETING)".
  is_address_first = comment.first() is some(word) and word.has('=')
  recorded = if is_address_first { words_in(greeting) } else { comment }

  words = words_in(rest)
  last_by = words.find_last_where(word => word == "by") else return :unknown
  if recorded.any(is_outside_address) or words[..last_by].any(is_outside_address) {
    return :outside
  }

  if recorded.any(is_own_address) { :own_machine } else { :unknown }
}

fn words_in(text: Str) -> List<Str> {
  text.split_in(word_breaks).filter(word => not word.is_empty())
}

fn is_own_address(word: Str) -> Bool { word is "127.0.0.1" | "ipv6:::1" | "::1" }

// This is loose on purpose, since missing an address could let a forged stamp count.
fn is_outside_address(word: Str) -> Bool {
  is_ipv4 = word.count(".") == 3 and word.bytes.all(c => c.is_digit() or c is '.' | ':')
  (is_ipv4 or word.count(":") >= 2) and not is_own_address(word)
}
