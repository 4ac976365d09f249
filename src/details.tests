const parcel_a = Parcel { written: "12-345", normalized: "12345" }

fn unreadable(value: Str) -> Refusal { Refusal { value, fault: :unreadable } }

test "finds a parcel number under each of its labels" {
  line = each(
    "Parcel: 12-345",
    "PARCEL NUMBER :12-345 ",
    "Parcel No.: 12-345",
    "Parcel #: 12-345",
    "parcel id\t12-345",
    "  1.\tAPN:\u{a0}12-345\u{2003}",
    "-> Parcel: 12-345",
    "*Parcel:* *12-345*",
    "\u{feff}Parcel: 12-345",
  )
  expect find(["{line}\r\nThank you.\r\n"]) == Details { parcels: [parcel_a] }
}

test "finds a grantor under each of its labels" {
  label = each("Grantor", "GRANTOR(S)", "Grantor's name", "Grantor name", "- Grantor 1")
  expect find(["{label}: Zoë O'Neil, Jr."]) == Details { grantors: ["Zoë O'Neil, Jr."] }
}

test "a line with no label or no answer gives nothing, and nor does a quoted one" {
  line = each(
    "Grantee: Bo Park",
    "Adjoining parcel: 12-345",
    "This is about parcel 12-345.",
    "> Parcel: 12-345",
    ">>Grantor: Bo Park",
    " \t\u{a0}> Parcel: 12-345",
    "Parcel:",
    "Parcel: see the attached sheet",
    "Grantor: ______",
  )
  expect find([line]) == Details {}
}

test "what's repeated is listed once" {
  expect find([
    "Parcel: 12-345\nGrantor: Ann Lee",
    "APN: 12 345\nGrantor: ANN LEE\nGrantor: Bo Lee",
  ]) == Details { parcels: [parcel_a], grantors: ["Ann Lee", "Bo Lee"] }
}

test "every different parcel is kept" {
  expect find(["Parcel: 12-345", "Parcel: 9"]).parcels
    == [parcel_a, Parcel { written: "9", normalized: "9" }]
}

test "an unreadable number is kept, even beside a good one" {
  expect find(["Parcel: 7, 8\nParcel: 12-345"])
    == Details { parcels: [parcel_a], refused: [unreadable("7, 8")] }
}

test "what follows a parcel's number isn't taken for the number" {
  line = each("APN 12-345\t1/4/2027", "Parcel 12-345: 2.5 ac")
  expect find([line]) == Details { refused: [unreadable(line)] }
}

type Lot = Int where 100 <= it <= 999_999_999

test "a line that names a parcel never gives another" (lot: Lot, other: Lot) {
  label = each("Parcel", "Parcel No.", "APN", "Parcel 2")
  line = "{label}{each("", " ", " #")}{lot}{each(": ", " 1/4 10:", "\t")}{other}"
  expect find([line]) == Details { refused: [unreadable(line)] }
}

test "a label may count the parcels" {
  expect find([each("Parcel 1: 12-345", "APN #12\t12-345")]) == Details { parcels: [parcel_a] }
  expect find(["Parcel 12: please record"]) == Details {}
}

test "a parcel's label with three digits is refused, whatever follows it" (lot: Lot) {
  label = "{each("Parcel", "APNs", "Parcel No.")} {lot}"
  (ending, quoted) = each((": please record", ": please record"), (":", ""), ("\t___", "\t___"))
  expect find([label + ending]) == Details { refused: [unreadable(label + quoted)] }
}

test "a parcel's label with three digits is refused later in a row too" {
  (cells, value) = each(
    ("Parcel 12-345: also conveyed", "Parcel 12-345: also conveyed"),
    ("Grantee: Bo Ek\tAPN 12-345\t2.5 ac", "APN 12-345 | 2.5 ac"),
    ("Parcel: 7\tAPN 12-345: also", "7 | APN 12-345: also"),
  )
  expect find(["Grantor: Ann Lee\t{cells}"])
    == Details { refused: [unreadable(value)], grantors: ["Ann Lee"] }
  expect find(["Grantor\tAPN 12-345: also"])
    == Details { refused: [unreadable("APN 12-345: also")] }
}

test "a value that's refused without a format keeps its fault, even if its symbols fit" {
  (line, value) = each(("Parcel: 12,345", "12,345"), ("APN123: 45", "APN123: 45"))
  expect find([line], ["99-999", "AAA99999"]) == Details { refused: [unreadable(value)] }
}

// Each of these is a line with a place for a label, at the @.
table Use  | line: Str {
  one      | "@: 12-345"
  several  | "@: 12-345, 12-346"
  bulleted | "1. *@.:* 40 118"
  counted  | "@ 2\t7-1"
  numbered | "@ 12-345: 2.5 ac"
  remark   | "@: see the sheet"
  in_a_row | "Grantor\tAnn Lee\t@\t55"
  heading  | "Grantor\t@\tAddress"
  quoted   | "> @: 99"
}

test "a plural label reads as its singular does" (uses: List<Use>) {
  singular = each("Parcel", "Parcel Number", "Parcel No", "Parcel ID", "APN")
  plural = singular + each("s", "S", "(s)")
  text = uses.map(use => use.line).join("\n")
  var found = find([text.replace("@", plural)])

  // A label that has a long number in it is quoted as it was written.
  for edit refusal in found.refused { refusal.value = refusal.value.replace(plural, singular) }
  expect found == find([text.replace("@", singular)])
}

test "a label with no answer doesn't hide the rest of its row" {
  blank = each("Parcel 2", "APN:\t___", "Grantor 2: ____", "Grantor")
  expect find(["{blank}\tAPN: 12-345"]) == Details { parcels: [parcel_a] }
  expect find(["{blank}\tGrantor:\tAnn Lee"]) == Details { grantors: ["Ann Lee"] }
  expect find(["{blank}\tGrantor\tAddress"]) == Details {}
}
