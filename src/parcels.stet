// Parcel numbers, and when two spellings name the same parcel.
import unicode

// `normalized` is the number's letters and digits, in upper case. It's what parcels are compared
// by.
pub data Parcel { written: Text, normalized: Text }

const joining_words: List<Text> = ["NO", "OR", "TO"]

// Returns none for anything that may be more than one bare number, such as "12-345 and 12-346".
// That would normalize to a parcel of its own, and a competing claim would go unnoticed.
// A look-alike from another alphabet or a footnote's raised digit would too, so they're refused.
pub fn parse(written: Str) -> Parcel? {
  var normalized = "", word = ""
  for each in written.chars {
    c = narrowed(each)
    if c is '0'..='9' | 'a'..='z' | 'A'..='Z' {
      normalized.push_char(c.upper_ascii())
      word.push_char(c.upper_ascii())
    } else if c.is_space() {
      if is_prose(word) { return none }
      word.clear()
    } else if not is_separator(c) {
      return none
    }
  }

  if is_prose(word) or not has_ascii_digit(normalized) { return none }
  Parcel { written, normalized }
}

// Returns the ASCII character for a full-width one. NFKC would also turn "¹" into "1".
fn narrowed(c: Char) -> Char {
  if c is '\u{ff01}'..='\u{ff5e}' { Char(u8(Int(c) - 0xfee0)) } else { c }
}

// Word processors turn a hyphen into one of the other dashes, or a minus sign.
fn is_separator(c: Char) -> Bool {
  c is '-' | '.' | '/' | '_' | ':' | '#' | '\u{2010}'..='\u{2015}' | '\u{2212}'
    or c is '\u{fe31}' | '\u{fe32}' | '\u{fe58}' | '\u{fe63}'
    or unicode.is_default_ignorable(c)
}

// One or two letters by themselves can be part of a number, as in "R 12 345".
fn is_prose(word: Str) -> Bool {
  not has_ascii_digit(word) and (word.size > 2 or joining_words.any(each => each == word))
}

fn has_ascii_digit(text: Str) -> Bool { text.bytes.any(c => c.is_digit()) }

pub fn has_digit(text: Str) -> Bool { text.chars.any(unicode.is_digit) }
