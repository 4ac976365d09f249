const start = "Message: 4\nReceived: 2027-01-04 14:00:00\n"
const whole = "{start}Parcel: 12-345\nGrantor: Ann Lee\n"
const parcel_a = Parcel { written: "12-345", normalized: "12345" }

fn mistake_in(text: Str, formats: [parcels.Format] = []) -> (Int, Fault)? {
  _ = parse(text, formats) catch e { return (e.line_number, e.fault) }
  none
}

fn correction_in(text: Str, formats: [parcels.Format] = []) -> Correction {
  :correct(given) = parse(text, formats)[4].action else panic("a correction")
  given
}

test "a file with no lines has no entries" {
  expect parse(each("", "\u{feff}", "\n \t\r\n\u{a0}")).is_empty()
}

test "case, order, blank lines, spaces, CRLF and a byte order mark don't matter" {
  text = each(
    whole,
    "\u{feff}  MESSAGE:4\r\n grantor:\tAnn Lee\u{a0}\r\n\r\nParcel:  12-345 \r\n"
      + "RECEIVED: 2027-01-04 14:00:00",
  )
  entry = Entry {
    line_number: 1,
    received: "2027-01-04 14:00:00",
    action: :correct(Correction { parcels: [parcel_a], grantors: ["Ann Lee"] }),
  }

  expect parse(text) == Map.of_pairs([(4, entry)])
}

test "repeats count once, and the rest keep their order" {
  given = correction_in("{whole}Parcel: 9\nParcel: 12 345\nGrantor: ANN LEE\nGrantor: Al: Jr.")
  expect given.parcels.map(parcel => parcel.written) == ["12-345", "9"]
  expect given.grantors == ["Ann Lee", "Al: Jr."]
}

test "an entry can set a message aside, in the clerk's words" {
  expect parse("{start} SET ASIDE:  junk: see *4* ")[4].action == :set_aside("junk: see *4*")
}

test "a line that's at fault is named" {
  (line, fault) = each(
    ("thanks", Fault.unknown_line),
    ("Parcel", Fault.unknown_line),
    ("APN: 7", Fault.unknown_line),
    ("> Parcel: 7", Fault.unknown_line),
    ("Grantor: ___", Fault.no_value),
    ("Set aside: ?", Fault.no_value),
    ("Message:", Fault.no_value),
    ("Message: four", Fault.bad_position),
    ("Message: -1", Fault.bad_position),
    ("Message: 99999999999999999999", Fault.bad_position),
    ("Message: 04", Fault.second_entry),
    ("Parcel: see the sheet", Fault.bad_parcel),
    ("Parcel: 12-345, 12-346", Fault.bad_parcel),
    ("Parcel: 12\t345", Fault.bad_parcel),
    ("Parcel: 12-345\tParcel: 12-346", Fault.bad_parcel),
    ("Parcel: 12-34", Fault.wrong_format),
  )
  expect mistake_in("{whole}\n{line}\n", ["99-999"]) == (6, fault)
  expect mistake_in("\nParcel: 1\n{whole}") == (2, :outside_entry)
}

test "an entry with lines missing or too many is named by its first line" {
  (times, numbers, names, reasons) = (each(0..=2), each(0..=2), each(0..=2), each(0..=2))
  lines = "Received: noon\n".repeat(times)
    + "Parcel: 1\n".repeat(numbers)
    + "Grantor: Al\n".repeat(names)
    + "Set aside: junk\n".repeat(reasons)
  is_right = times == 1
    and ((reasons == 0 and numbers > 0 and names > 0) or (reasons == 1 and numbers + names == 0))
  expect mistake_in("{whole}Message: 5\n{lines}") == if is_right { none } else { (5, :wrong_lines) }
}

table Piece | written: Str {
  digits    | "12"
  letter    | "r"
  word      | "and"
  hyphen    | "-"
  space     | " "
  tab       | "\t"
  colon     | ":"
  bold      | "*"
  footnote  | "¹"
  wide      | "３"
}

test "a parcel is accepted just when it would be in a message" (pieces: List<Piece>) {
  formats: List<parcels.Format> = each([], ["99", "A99", "99-99"])
  line = "Parcel: {pieces.map(piece => piece.written).join("")}"
  text = "{start}Grantor: Al\n{line}"
  match details.find([line], formats).parcels {
    [] => expect mistake_in(text, formats)?.0 == 4
    else => expect correction_in(text, formats).parcels == details.find([line], formats).parcels
  }
}
