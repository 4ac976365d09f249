import server/scenarios
import ./details { Details }
import ./helpers/bodies { deed_details, details_in_html, html_deed }
import ./helpers/command { report_on, with_tool }
import ./helpers/exports { filing, rival, table_mail }
import ./helpers/headers { stamp }

test "cells with several lines are paired line by line" with scenarios {
  first = ["File no:<br>Parcel: | 27-004<br>12-345", "Grantee:<br>Grantor: | Bo Ray<br>Kim Cho"]
  second = ["Parcel:<br>Grantor:<br>File no: | 12-345<br>Bo Ray<br>27-005"]
  with_tool(() => {
    expect report_on(table_mail("09:00", first) + table_mail("09:01", second) + rival()) == """
      RECORDING QUEUE: 3 filings
      #  Received (UTC)       Message  Parcel  Review   From             Grantor
      1  2027-01-04 14:00:00        1  12-345  group 1  a@title.example  Kim Cho
      2  2027-01-04 14:01:00        2  12-345  group 1  a@title.example  Bo Ray
      3  2027-01-04 14:02:00        3  12-345  group 1  a@title.example  Ann Lee

      COMPETING CLAIMS, FLAGGED FOR REVIEW: 1 group
      Group 1: parcel 12345
        #1  2027-01-04 14:00:00  12-345  Kim Cho
        #2  2027-01-04 14:01:00  12-345  Bo Ray
        #3  2027-01-04 14:02:00  12-345  Ann Lee

      HELD: 0 messages

      """
  })
}

test "cells whose lines can't be paired hold the message, and flag its rival" with scenarios {
  rows = ["File no:<br>Parcel: | 27-004<br>(copy)<br>12-345", "Grantor: | Bo Ray"]
  with_tool(() => {
    expect report_on(table_mail("09:00", rows) + rival() + filing(stamp("09:03"), "40-118")) == """
      RECORDING QUEUE: 2 filings
      #  Received (UTC)       Message  Parcel  Review    From             Grantor
      1  2027-01-04 14:02:00        2  12-345  see held  a@title.example  Ann Lee
      2  2027-01-04 14:03:00        3  40-118            a@title.example  Ann Lee

      COMPETING CLAIMS, FLAGGED FOR REVIEW: 0 groups

      HELD: 1 message
      Message 1
        Reason:    the cells "File no: / Parcel: | 27-004 / (copy) / 12-345" can't be paired line by line
        Received:  2027-01-04 14:00:00 UTC
        From:      a@title.example
        Subject:   Deed
        May name:  #1
        Grantor:   Bo Ray

      """
  })
}

test "a blank line counts in pairing two cells, unless it's at the end" with scenarios {
  uneven = ["Parcel:<br>File no: | 12-345<br>(copy)<br>27-004", "Grantor: | Bo Ray"]
  with_blanks = ["Parcel:<br><br>Grantor: | 40-118<br>Suite 9<br>Kim Cho<br><br>"]
  export = table_mail("09:00", uneven) + table_mail("09:01", with_blanks) + rival()
  with_tool(() => {
    expect report_on(export) == """
      RECORDING QUEUE: 2 filings
      #  Received (UTC)       Message  Parcel  Review    From             Grantor
      1  2027-01-04 14:01:00        2  40-118            a@title.example  Kim Cho
      2  2027-01-04 14:02:00        3  12-345  see held  a@title.example  Ann Lee

      COMPETING CLAIMS, FLAGGED FOR REVIEW: 0 groups

      HELD: 1 message
      Message 1
        Reason:    the cells "Parcel: / File no: | 12-345 / (copy) / 27-004" can't be paired line by line
        Received:  2027-01-04 14:00:00 UTC
        From:      a@title.example
        Subject:   Deed
        May name:  #2
        Grantor:   Bo Ray

      """
  })
}

// One line of a cell of labels, and the line beside it.
table Entry    | label: Str   | answer: Str {
  file         | "File no:"   | "27-004"
  first_lot    | "Parcel:"    | "12-345"
  second_lot   | "<b>APN</b>" | "40 118"
  two_lots     | "Parcels:"   | "7, 8"
  blank_lot    | "Parcel 2:"  | ""
  buyer        | "Grantee:"   | "Bo Park"
  owner        | "Grantor:"   | "Zoë Lee"
  filled_label | "Parcel: 55" | ""
  second_line  | ""           | "Suite 9"
  gap          | ""           | ""
}

// The ways to write a cell's lines. `blank` is what shows a line that has nothing in it.
table Stacking | start: Str | between: Str      | end: Str   | blank: Str {
  breaks       | ""         | "<br>"            | "<br>"     | ""
  spaced       | "\n <p>"   | " <br/>\n "       | "</p>\n"   | "&nbsp;"
  paragraphs   | "<p>"      | "</p>\n<p>"       | "</p>"     | "&nbsp;"
  nested       | "<div><p>" | "</p></div><div>" | "</div>"   | "<br>"
  preformatted | "<pre>\n"  | "\n"              | "\n</pre>" | ""
  with_quotes  | ""         | "<br>&gt; 99<br>" | "<br>"     | ""
}

fn Stacking.cell(self, lines: [Str]) -> Text {
  inside = lines.map(line => if line.is_empty() { @blank } else { line }).join(@between)
  "<td>{@start}{inside}{@end}</td>"
}

test "two cells with several lines read as a row for each line would" (
  above: List<Entry>,
  below: List<Entry>,
  left: Stacking,
  right: Stacking,
) {
  entries = above + [each(Entry.first_lot, Entry.owner)] + below + [each(Entry.file, Entry.gap)]
  rows = entries.map(entry => "<tr><td>{entry.label}<td>{entry.answer}").join("")
  cells =
    left.cell(entries.map(entry => entry.label)) + right.cell(entries.map(entry => entry.answer))
  (before, after) = each(("", ""), ("<td>Property</td>", "<td>Date:<br>Fee:<td>1/4/2027<br>25"))
  expect details_in_html("<table><tr>{before}{cells}{after}</tr></table>")
    == details_in_html("<table>{rows}</table>")
}

test "if two cells' counts of lines differ, no answer is guessed and no number is lost" (
  left: Stacking,
  right: Stacking,
) {
  (label_count, answer_count) = each((2, 3), (3, 2), (2, 4), (4, 3))
  var labels = List<Str>.filled(label_count, "File no:")
  labels[each(0, 1)] = each("Parcel:", "APN", "Grantor:", "Grantor")
  numbers = ["27-004", "12-345", "40-118", "55-001"][..answer_count]
  found = details_in_html("<table><tr>{left.cell(labels)}{right.cell(numbers)}</table>")
  expect found.parcels.is_empty() and found.grantors.is_empty()
  expect numbers.all(number => found.refused.any(refusal => refusal.value.contains(number)))
}

test "cells with several lines that needn't be paired are read in order" {
  cells = each(
    "<td>Parcel: 12-345<br>Grantor: Zoë Lee<br>Thanks<td>Acme Title<br>14 Mill Rd",
    "<td>Parcel:<td>12-345<br>Grantor: Zoë Lee",
    "<td>Grantor: Zoë Lee<br>Parcel:<td>12-345<br>",
    "<td>Parcel: 12-345<br>Grantor: Zoë Lee<br>Grantee:<td>Bo Park<br>Suite 9",
    "<td><dl><dt>Parcel</dt><dd>12-345</dd><dt>Grantor</dt><dd>Zoë Lee</dl>Thanks<td>7<br>8",
    "<td>Date<td>Grantor<br>name<td>Address<br>of<br>record<tr><td>{html_deed}",
  )
  expect details_in_html("<table><tr>{cells}</table>") == deed_details
}

test "a row may have other cells around a pair" {
  cells = each(
    "<td>File no:<br>Parcel:<td>27-004<br>12-345<td>Grantee<br>Grantor<td>Bo Park<br>Zoë Lee",
    "<td>Parcel<br>Grantor<td>&nbsp;<td>:<br>:<td>12-345<br>Zoë Lee<br><br><td>1/4/2027",
    "<td>Parcel: 12-345<td>Grantor<br>Address<td>Zoë Lee<br>14 Mill Rd",
    "<td><table><tr><td>Logo</table>Parcel:<br>Grantor:<td>12-345<br>Zoë Lee",
    "<td>Parcel:<br>Fee:<td>12-345<br>Grantor:<td>Zoë Lee",
    "<td><pre>\n\n<b>Parcel</b>\nGrantor</pre><td>Suite 9<br>12-345<br>Zoë Lee",
  )
  expect details_in_html("<table><tr>{cells}{each("", "</table>")}") == deed_details
}

test "a second column of answers isn't lost" {
  found = details_in_html("<table><tr><td>Parcel:<br>Fee:<td>12-345<br>25<td>40-118<br>30</table>")
  expect found
    == Details { refused: [details.Refusal { value: "12-345 | 40-118", fault: :unreadable }] }
}
