import server/scenarios
import ./helpers/bodies { details_in_html, message_in, office_stamp }
import ./helpers/command { report_on, with_tool }
import ./helpers/exports { filing, mail, rival, table_mail }
import ./helpers/headers { stamp }

const parcel_a = Parcel { written: "12-345", normalized: "12345" }

fn unreadable(value: Str) -> Refusal { Refusal { value, fault: :unreadable } }

test "finds a parcel number under each of its labels" {
  line = each(
    "Parcel: 12-345",
    "PARCEL NUMBER :12-345 ",
    "Parcel No.: 12-345",
    "Parcel #: 12-345",
    "parcel id\t12-345",
    "  1.\tAPN:\u{a0}12-345\u{2003}",
    "-> Parcel: 12-345",
    "*Parcel:* *12-345*",
    "\u{feff}Parcel: 12-345",
  )
  expect find(["{line}\r\nThank you.\r\n"]) == Details { parcels: [parcel_a] }
}

test "finds a grantor under each of its labels" {
  label = each("Grantor", "GRANTOR(S)", "Grantor's name", "Grantor name", "- Grantor 1")
  expect find(["{label}: Zoë O'Neil, Jr."]) == Details { grantors: ["Zoë O'Neil, Jr."] }
}

test "a line with no label or no answer gives nothing, and nor does a quoted one" {
  line = each(
    "Grantee: Bo Park",
    "Adjoining parcel: 12-345",
    "This is about parcel 12-345.",
    "> Parcel: 12-345",
    ">>Grantor: Bo Park",
    " \t\u{a0}> Parcel: 12-345",
    "Parcel:",
    "Parcel: see the attached sheet",
    "Grantor: ______",
  )
  expect find([line]) == Details {}
}

test "what's repeated is listed once" {
  expect find([
    "Parcel: 12-345\nGrantor: Ann Lee",
    "APN: 12 345\nGrantor: ANN LEE\nGrantor: Bo Lee",
  ]) == Details { parcels: [parcel_a], grantors: ["Ann Lee", "Bo Lee"] }
}

test "every different parcel is kept" {
  expect find(["Parcel: 12-345", "Parcel: 9"]).parcels
    == [parcel_a, Parcel { written: "9", normalized: "9" }]
}

test "an unreadable number is kept, even beside a good one" {
  expect find(["Parcel: 7, 8\nParcel: 12-345"])
    == Details { parcels: [parcel_a], refused: [unreadable("7, 8")] }
}

test "cells that can't be paired are refused, after every other value" {
  expect find(["Parcel: 7, 8"], unpaired: ["Parcel: / Fee: | 1 / 2 / 3"]).refused
    == [unreadable("7, 8"), Refusal { value: "Parcel: / Fee: | 1 / 2 / 3", fault: :unpaired }]
}

test "what follows a parcel's number isn't taken for the number" {
  line = each("APN 12-345\t1/4/2027", "Parcel 12-345: 2.5 ac")
  expect find([line]) == Details { refused: [unreadable(line)] }
}

type Lot = Int where 100 <= it <= 999_999_999

test "a line that names a parcel never gives another" (lot: Lot, other: Lot) {
  label = each("Parcel", "Parcel No.", "APN", "Parcel 2")
  line = "{label}{each("", " ", " #")}{lot}{each(": ", " 1/4 10:", "\t")}{other}"
  expect find([line]) == Details { refused: [unreadable(line)] }
}

test "a label may count the parcels" {
  expect find([each("Parcel 1: 12-345", "APN #12\t12-345")]) == Details { parcels: [parcel_a] }
  expect find(["Parcel 12: please record"]) == Details {}
}

test "a parcel's label with three digits is refused, whatever follows it" (lot: Lot) {
  label = "{each("Parcel", "APNs", "Parcel No.")} {lot}"
  (ending, quoted) = each((": please record", ": please record"), (":", ""), ("\t___", "\t___"))
  expect find([label + ending]) == Details { refused: [unreadable(label + quoted)] }
}

test "a parcel's label with three digits is refused later in a row too" {
  (cells, value) = each(
    ("Parcel 12-345: also conveyed", "Parcel 12-345: also conveyed"),
    ("Grantee: Bo Ek\tAPN 12-345\t2.5 ac", "APN 12-345 | 2.5 ac"),
    ("Parcel: 7\tAPN 12-345: also", "7 | APN 12-345: also"),
  )
  expect find(["Grantor: Ann Lee\t{cells}"])
    == Details { refused: [unreadable(value)], grantors: ["Ann Lee"] }
  expect find(["Grantor\tAPN 12-345: also"])
    == Details { refused: [unreadable("APN 12-345: also")] }
}

test "a value that's refused without a format keeps its fault, even if its symbols fit" {
  (line, value) = each(("Parcel: 12,345", "12,345"), ("APN123: 45", "APN123: 45"))
  expect find([line], ["99-999", "AAA99999"]) == Details { refused: [unreadable(value)] }
}

// Each of these is a line with a place for a label, at the @.
table Use  | line: Str {
  one      | "@: 12-345"
  several  | "@: 12-345, 12-346"
  bulleted | "1. *@.:* 40 118"
  counted  | "@ 2\t7-1"
  numbered | "@ 12-345: 2.5 ac"
  remark   | "@: see the sheet"
  in_a_row | "Grantor\tAnn Lee\t@\t55"
  heading  | "Grantor\t@\tAddress"
  quoted   | "> @: 99"
}

test "a plural label reads as its singular does" (uses: List<Use>) {
  singular = each("Parcel", "Parcel Number", "Parcel No", "Parcel ID", "APN")
  plural = singular + each("s", "S", "(s)")
  text = uses.map(use => use.line).join("\n")
  var found = find([text.replace("@", plural)])

  // A label that has a long number in it is quoted as it was written.
  for edit refusal in found.refused { refusal.value = refusal.value.replace(plural, singular) }
  expect found == find([text.replace("@", singular)])
}

test "a label with no answer doesn't hide the rest of its row" {
  blank = each("Parcel 2", "APN:\t___", "Grantor 2: ____", "Grantor")
  expect find(["{blank}\tAPN: 12-345"]) == Details { parcels: [parcel_a] }
  expect find(["{blank}\tGrantor:\tAnn Lee"]) == Details { grantors: ["Ann Lee"] }
  expect find(["{blank}\tGrantor\tAddress"]) == Details {}
}

test "parcels under a plural label hold the message, and flag their rivals" with scenarios {
  export = filing(stamp("09:00"), "12-345\nParcels: 12-346, 12-347")
    + mail(stamp("10:00"), "APN(s): 12-346\nGrantor: Ann Lee")
    + mail(stamp("11:00"), "Parcel Nos.: 12-345\nGrantor: Ann Lee")
  with_tool(() => {
    expect report_on(export) == """
      RECORDING QUEUE: 2 filings
      #  Received (UTC)       Message  Parcel  Review    From             Grantor
      1  2027-01-04 15:00:00        2  12-346  see held  a@title.example  Ann Lee
      2  2027-01-04 16:00:00        3  12-345  see held  a@title.example  Ann Lee

      COMPETING CLAIMS, FLAGGED FOR REVIEW: 0 groups

      HELD: 1 message
      Message 1
        Reason:    "12-346, 12-347" can't be read as one parcel number
        Received:  2027-01-04 14:00:00 UTC
        From:      a@title.example
        Subject:   Deed
        Parcel:    12-345 (also claimed by #2)
        May name:  #1
        Grantor:   Ann Lee

      """
  })
}

test "a number in a parcel's label holds the message, and flags its rival" with scenarios {
  export = filing(stamp("09:00"), "12-344\nParcel 12-345: also conveyed")
    + filing(stamp("10:00"), "12-345")
  with_tool(() => {
    expect report_on(export) == """
      RECORDING QUEUE: 1 filing
      #  Received (UTC)       Message  Parcel  Review    From             Grantor
      1  2027-01-04 15:00:00        2  12-345  see held  a@title.example  Ann Lee

      COMPETING CLAIMS, FLAGGED FOR REVIEW: 0 groups

      HELD: 1 message
      Message 1
        Reason:    "Parcel 12-345: also conveyed" can't be read as one parcel number
        Received:  2027-01-04 14:00:00 UTC
        From:      a@title.example
        Subject:   Deed
        Parcel:    12-344
        May name:  #1
        Grantor:   Ann Lee

      """
  })
}

test "a label counts in a row that begins with other text" with scenarios {
  rows = ["Date: | 1/4/2027 | Parcel: | 12-345", "Acres: | 2.5 | Grantor: | Bo Ray"]
  lines = "Acres\t2.5\tParcel\t12-345\nDate\tGrantor\tAddress\nGrantor: Kim Cho\n"
    + "> Was\tParcel: 40-118"
  with_tool(() => {
    expect report_on(table_mail("09:00", rows) + mail(stamp("09:01"), lines) + rival()) == """
      RECORDING QUEUE: 3 filings
      #  Received (UTC)       Message  Parcel  Review   From             Grantor
      1  2027-01-04 14:00:00        1  12-345  group 1  a@title.example  Bo Ray
      2  2027-01-04 14:01:00        2  12-345  group 1  a@title.example  Kim Cho
      3  2027-01-04 14:02:00        3  12-345  group 1  a@title.example  Ann Lee

      COMPETING CLAIMS, FLAGGED FOR REVIEW: 1 group
      Group 1: parcel 12345
        #1  2027-01-04 14:00:00  12-345  Bo Ray
        #2  2027-01-04 14:01:00  12-345  Kim Cho
        #3  2027-01-04 14:02:00  12-345  Ann Lee

      HELD: 0 messages

      """
  })
}

test "a second parcel later in a row holds the message, and flags its rival" with scenarios {
  rows = ["Property | Parcel: 12-345<br>Parcel: 40-118", "Grantor: | Bo Ray"]
  with_tool(() => {
    expect report_on(table_mail("09:00", rows) + rival()) == """
      RECORDING QUEUE: 1 filing
      #  Received (UTC)       Message  Parcel  Review    From             Grantor
      1  2027-01-04 14:02:00        2  12-345  see held  a@title.example  Ann Lee

      COMPETING CLAIMS, FLAGGED FOR REVIEW: 0 groups

      HELD: 1 message
      Message 1
        Reason:    it names more than one parcel
        Received:  2027-01-04 14:00:00 UTC
        From:      a@title.example
        Subject:   Deed
        Parcel:    12-345 (also claimed by #1); 40-118
        Grantor:   Bo Ray

      """
  })
}

test "the next cell isn't part of a parcel's number" {
  source = each(
    "<table><tr><td>Parcel<td>12-345<td>1/4/2027</table>",
    "<table><tr><td><p>Parcel: 12-345</p></td><td><p>1/4/2027</p></td></tr></table>",
    "<dl><dt>Parcel</dt><dd>12-345</dd><dd>1/4/2027</dd></dl>",
  )
  expect details_in_html(source) == Details { refused: [unreadable("12-345 | 1/4/2027")] }
}

test "the grantee isn't listed as a grantor" {
  (cells, grantors): (Str, List<Text>) = each(
    ("<td>Grantor<td>Ann Lee<td>Grantee<td>Bo Park", ["Ann Lee"]),
    ("<td>Grantor:<td><td>Grantee:<td>Bo Park", []),
    ("<th>Grantor<th>Grantee", []),
  )
  expect details_in_html("<table><tr>{cells}</table>").grantors == grantors
}

table RowField | label: Str   | answer: Str {
  first_lot    | "Parcel"     | "12-345"
  second_lot   | "APN 2:"     | "40 118"
  two_lots     | "Parcel No." | "APN 12-345"
  first_owner  | "Grantor 1"  | "Zoë Lee"
  second_owner | "*Grantor:*" | "Sam Ruiz"
  buyer        | "Grantee(s)" | "Bo Park"
}

// A field has either two cells, or one with a colon in it.
test "fields in one row read as they would on lines of their own" (fields: List<(RowField, Bool)>) {
  var cells: List<Text> = ["Grantor", "Al Ek"], lines = "Grantor: Al Ek\n"
  for (field, is_one_cell) in fields {
    cells.append(
      if is_one_cell { ["{field.label}: {field.answer}"] } else { [field.label, field.answer] }
    )
    lines.add("{field.label}: {field.answer}\n")
  }

  separate = message_in("{office_stamp}\n{lines}").details
  expect details_in_html("<table><tr><td>{cells.join("<td>")}</table>") == separate
  expect message_in("{office_stamp}\n{cells.join("\t")}").details == separate
}

// Cells that give nothing themselves.
table Filler    | cells: Str {
  word          | "Property"
  number        | "1/4/2027"
  other_field   | "Date: 1/4/2027"
  empty         | ""
  buyer         | "Grantee:\tBo Park"
  heading       | "Date\tGrantor\tAddress"
  blank_parcel  | "Parcel 2\tGrantee"
  blank_grantor | "Grantee\tGrantor 2: ____\tGrantee"
  quoted        | "Note\t> Parcel: 99"
}

test "a field reads the same after any cells that give nothing" (fillers: List<Filler>) {
  field = each(
    "Parcel: 12-345",
    "APN\t12-345",
    "* Parcel No.:\t7, 8",
    "Parcel 12-345: also conveyed",
    "Grantor: Zoë Lee",
    "*Grantor 1:*\tZoë Lee\tParcel\t12-345\tGrantor\tSam Ruiz",
  )

  row = "Deed\t{fillers.map(filler => "{filler.cells}\t").join("")}{field}"
  alone = message_in("{office_stamp}\n{field}").details
  expect alone != Details {}
  expect message_in("{office_stamp}\n{row}").details == alone
  expect details_in_html("<table><tr><td>{row.replace("\t", "<td>")}</table>") == alone
}

test "a row of headings gives nothing, unless a label in it counts in any cell" (
  fields: List<RowField>,
) {
  start = each("<th>Parcel<th>Grantor", "<th>APN<th>Address<th>Grantor", "<th>Grantee<th>Address")
  headings = fields.map(field => "<th>{field.label}").join("")
  expect details_in_html("<table><tr>{start}{headings}<th>Fee 1</table>") == match fields.last() {
    some(:first_lot | :second_lot | :two_lots) => Details { refused: [unreadable("Fee 1")] }
    some(:second_owner) => Details { grantors: ["Fee 1"] }
    some(:first_owner | :buyer) | none => Details {}
  }
}

test "a parcel's number is never made from several cells" (numbers: List<u16>, last: u16) {
  cells = numbers.map(number => "<td>{number}").join("")
  found = details_in_html(
    "<table><tr><td>Parcel<td>7{cells}<td>{each("", "-", "____")}<td>{last}</table>"
  )
  expect found.parcels.is_empty() and not found.refused.is_empty()
}
