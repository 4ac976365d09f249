// Finds a filing's parcel number and grantor in lines such as "Parcel No.: 12-345".
import unicode
import ./parcels { Parcel }

// Each parcel and grantor is listed once, as it was first spelled.
pub data Details {
  parcels: List<Parcel> = [],
  unreadable_parcel: Text? = none,
  grantors: List<Text> = [],
}

type Label = parcel | grantor

table label_for(letters: Str) -> Label? {
  "parcel" or "parcelnumber" or "parcelno" or "parcelid" or "apn" => :parcel
  "grantor" or "grantors" or "grantorname" or "grantorsname" or "grantornames" => :grantor
  else => none
}

const label_ends = ascii_set(":\t")

pub fn find(texts: [Text]) -> Details {
  var found = Details {}, seen_parcels = Set<Text>(), seen_grantors = Set<Text>()
  for text in texts {
    for line in text.lines() {
      (label, value) = labeled_value(line) else continue
      match label {
        :parcel => if parcels.parse(value) is some(parcel) {
          if seen_parcels.add(parcel.normalized) { found.parcels.push(parcel) }
        } else if parcels.has_digit(value) {
          // Without a digit, it's only a remark such as "see the attached sheet".
          found.unreadable_parcel = value
        }
        :grantor => if is_filled_in(value) and seen_grantors.add(unicode.name_key(value)) {
          found.grantors.push(value)
        }
      }
    }
  }

  found
}

// A quoted line is from an earlier message, so it says nothing about this filing.
fn labeled_value(line: Str) -> (Label, Str)? {
  if unicode.trim(line).starts_with(">") { return none }
  (_bullet, rest) = unicode.split_prefix_where(line, c => not unicode.is_letter(c))
  end = try rest.find_in(label_ends)
  letters = rest[..end].bytes.filter(c => c.is_letter()).lower_ascii()
  label = try label_for(try letters.utf8())

  // Mail programs write bold text between asterisks.
  (label, unicode.trim_where(rest[end..], c => c.is_space() or c is ':' | '*' | '\u{a0}'))
}

// A form that was left blank has only a line, as in "Grantor: ______".
fn is_filled_in(value: Str) -> Bool {
  value.chars.any(c => unicode.is_letter(c) or unicode.is_digit(c))
}
