// Parcel numbers, and when two spellings name the same parcel.
import unicode

// `normalized` is the number's letters and digits, in upper case. It's what parcels are compared
// by.
pub data Parcel { written: Text, normalized: Text }

const joining_words: List<Text> = ["NO", "OR", "TO"]

// Returns none for anything that may be more than one bare number, such as "12-345 and 12-346".
// That would normalize to a parcel of its own, and a competing claim would go unnoticed.
pub fn parse(written: Str) -> Parcel? {
  var normalized = ""
  for word in unicode.words(unicode.nfkc(written)) {
    kept = try letters_and_digits(word)
    if is_prose(kept) { return none }
    normalized.add(kept)
  }

  if not has_digit(normalized) { return none }
  Parcel { written, normalized }
}

// Returns none at a character that's neither a separator nor an ASCII letter or digit, so that a
// look-alike from another alphabet can't pass for a different parcel.
fn letters_and_digits(word: Str) -> Text? {
  var kept = ""
  for c in word.chars {
    if c is '0'..='9' | 'a'..='z' | 'A'..='Z' {
      kept.push_char(unicode.upper_char(c))
    } else if not is_separator(c) {
      return none
    }
  }

  kept
}

// Word processors turn a hyphen into one of the other dashes, or a minus sign.
fn is_separator(c: Char) -> Bool {
  c is '-' | '.' | '/' | '_' | ':' | '#' | '\u{2010}'..='\u{2015}' | '\u{2212}'
    or unicode.is_default_ignorable(c)
}

// One or two letters by themselves can be part of a number, as in "R 12 345".
fn is_prose(word: Str) -> Bool {
  not has_digit(word) and (word.size > 2 or joining_words.any(each => each == word))
}

pub fn has_digit(text: Str) -> Bool { text.chars.any(unicode.is_digit) }
