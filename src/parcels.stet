// Parcel numbers, and when two spellings name the same parcel.
import unicode

// `normalized` is the number's letters and digits, in upper case. It's what parcels are compared
// by.
pub data Parcel { written: Text, normalized: Text }

// The county's format for its numbers. A 9 stands for a digit, and an A for a letter.
pub type Format = Text
  where is_format(it), "must be like 99-999, with a 9 for each digit and an A for each letter"

const joining_words: List<Text> = ["NO", "OR", "TO"]

// Returns none for anything that may be more than one bare number, such as "12-345 and 12-346".
// That would normalize to a parcel of its own, and a competing claim would go unnoticed.
// A look-alike from another alphabet or a footnote's raised digit would too, so they're refused.
pub fn parse(written: Str) -> Parcel? {
  // A number is read as its letters and digits, in order, and as nothing else.
  claim if result is some(parcel) {
    parcel.written == written and parcel.normalized == symbols(characters(written))
  }

  claim (result is not none) == is_bare_number(characters(written))

  var normalized = "", word = ""
  spec var done = List<Char>()
  for each in written.chars {
    invariant done + characters(_rest) == characters(written)

    // `normalized` has the symbols of all that's been read, and `word` those since the last space.
    invariant normalized == symbols(done)
    invariant word == last_word(done)
    invariant every c in done { is_allowed(c) }
    invariant every i in 0..done.size {
      if done[i].is_space() { not is_word(last_word(done[..i])) }
    }

    spec done = done + [each]
    c = narrowed(each)
    if c is '0'..='9' | 'a'..='z' | 'A'..='Z' {
      normalized.push_char(c.upper_ascii())
      word.push_char(c.upper_ascii())
    } else if c.is_space() {
      if is_prose(word) { return none }
      word.clear()
    } else if not is_separator(c) {
      return none
    }
  }

  if is_prose(word) or not has_ascii_digit(normalized) { return none }
  Parcel { written, normalized }
}

pub fn is_format(text: Str) -> Bool {
  text.has('9') and text.bytes.all(c => c is '9' | 'A' | '-' | '.' | ' ')
}

// Any number will do if the clerk gave no format.
pub fn Parcel.fits(self, formats: [Format]) -> Bool {
  claim if parse(@written) == self { result == fits_formats(@written, formats) }

  formats.is_empty() or formats.any(format => {
    format.bytes.filter(c => c is '9' | 'A')
      == @normalized.bytes.map(c => if c.is_digit() { u8('9') } else { u8('A') })
  })
}

// Returns the letters and digits of any text, as a parcel's `normalized` has them.
pub fn normalize(text: Str) -> Text {
  claim result == symbols(characters(text))

  var normalized = ""
  spec var done = List<Char>()
  for each in text.chars {
    invariant done + characters(_rest) == characters(text) and normalized == symbols(done)

    spec done = done + [each]
    c = narrowed(each)
    if c is '0'..='9' | 'a'..='z' | 'A'..='Z' { normalized.push_char(c.upper_ascii()) }
  }

  normalized
}

// Returns the ASCII character for a full-width one. NFKC would also turn "¹" into "1".
fn narrowed(c: Char) -> Char {
  if c is '\u{ff01}'..='\u{ff5e}' { Char(u8(Int(c) - 0xfee0)) } else { c }
}

// Word processors turn a hyphen into one of the other dashes, or a minus sign.
fn is_separator(c: Char) -> Bool {
  c is '-' | '.' | '/' | '_' | ':' | '#' | '\u{2010}'..='\u{2015}' | '\u{2212}'
    or c is '\u{fe31}' | '\u{fe32}' | '\u{fe58}' | '\u{fe63}'
    or unicode.is_default_ignorable(c)
}

// One or two letters by themselves can be part of a number, as in "R 12 345".
fn is_prose(word: Str) -> Bool {
  not has_ascii_digit(word) and (word.size > 2 or joining_words.any(each => each == word))
}

fn has_ascii_digit(text: Str) -> Bool { text.bytes.any(c => c.is_digit()) }

pub fn has_digit(text: Str) -> Bool { text.chars.any(unicode.is_digit) }

spec fn characters(text: Str) -> [Char] { text.chars.remaining() }

// What a character adds to a parcel number: a digit, a capital letter or nothing.
spec fn symbol(c: Char) -> u8? {
  match c {
    '0'..='9' | 'A'..='Z' => u8(Int(c))
    'a'..='z' => u8(Int(c) - 'a' + 'A')
    '０'..='９' => u8(Int(c) - Int('０') + '0')
    'Ａ'..='Ｚ' => u8(Int(c) - Int('Ａ') + 'A')
    'ａ'..='ｚ' => u8(Int(c) - Int('ａ') + 'A')
    else => none
  }
}

spec fn symbols(spelling: [Char]) -> [u8] { spelling.filter_map(symbol) }

spec fn is_allowed(c: Char) -> Bool {
  symbol(c) is not none
    or c.is_space()
    or unicode.is_default_ignorable(c)
    or c is '.' | '/' | '_' | ':' | '#' | '．' | '\u{ff0f}' | '＿' | '：' | '＃'
    or c is '-' | '－' | '\u{2010}'..='\u{2015}' | '\u{2212}' | '\u{fe31}' | '\u{fe32}' | '\u{fe58}'
      | '\u{fe63}'
}

// The symbols that come after the last space.
spec fn last_word(spelling: [Char]) -> [u8] {
  last = spelling.last() else return []
  if last.is_space() { [] } else { last_word(spelling[..spelling.size - 1]) + symbols([last]) }
}

spec fn is_word(letters: [u8]) -> Bool {
  letters.all(c => c is not '0'..='9')
    and (letters.size > 2 or letters == "NO" or letters == "OR" or letters == "TO")
}

// It has a digit, only letters, digits and separators, and no word between its spaces.
spec fn is_bare_number(spelling: [Char]) -> Bool {
  symbols(spelling).any(c => c is '0'..='9')
    and spelling.all(is_allowed)
    and not is_word(last_word(spelling))
    and every i in 0..spelling.size {
      if spelling[i].is_space() { not is_word(last_word(spelling[..i])) }
    }
}

pub spec fn fits_formats(written: Str, formats: [Format]) -> Bool {
  formats.is_empty() or any format in formats {
    matches(symbols(characters(written)), format.bytes.filter(c => c is not '-' | '.' | ' '))
  }
}

spec fn matches(number: [u8], slots: [u8]) -> Bool {
  number.size == slots.size and every i in 0..slots.size {
    (slots[i] == '9' and number[i] is '0'..='9') or (slots[i] == 'A' and number[i] is 'A'..='Z')
  }
}

// Two numbers are the same parcel just when they have the same letters and digits, in order.
pub proof fn same_symbols_same_parcel(a: Str, b: Str) {
  claim if parse(a) is some(first) and parse(b) is some(second) {
    (first.normalized == second.normalized) == (symbols(characters(a)) == symbols(characters(b)))
  }
}

// Adding a separator anywhere keeps the parcel. Adding a letter or a digit, even a 0, never does.
pub proof fn one_more_character(a: Str, b: Str, before: [Char], added: Char, after: [Char]) {
  require characters(a) == before + after, characters(b) == before + [added] + after

  claim if parse(a) is some(first) and parse(b) is some(second) {
    (first.normalized == second.normalized) == (symbol(added) is none)
  }
}

// Changing a character's case or width, or one separator for another, keeps the parcel. Any other
// change of one character gives another.
pub proof fn one_other_character(a: Str, b: Str, before: [Char], x: Char, y: Char, after: [Char]) {
  require characters(a) == before + [x] + after, characters(b) == before + [y] + after

  claim if parse(a) is some(first) and parse(b) is some(second) {
    (first.normalized == second.normalized) == (symbol(x) == symbol(y))
  }
}
