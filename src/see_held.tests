// A queued filing says "see held" just when a held message names its parcel, or has its number in a
// refused value. That's rule 8 of NOTES.md.
import server/scenarios
import ./helpers/command { flags_in, may_name_cells, places_text, report_on, with_tool }
import ./helpers/exports { filing, mail, rival, table_mail, typed_mail }
import ./helpers/headers { stamp }
import ./helpers/numbers { Number, Symbol, number_text }

test "a filing is flagged when a held message names its parcel" with scenarios {
  export = filing(stamp("10:00"), "1")
    + filing(stamp("11:00"), "1")
    + filing(stamp("12:00"), "2")
    + filing(stamp("13:00"), "3")
    + filing(stamp("09:00"), "1\nParcel: 2\nParcel: 4")
  with_tool(() => {
    text = report_on(export)
    expect text.lines()[1..6] == [
      "#  Received (UTC)       Message  Parcel  Review             From             Grantor",
      "1  2027-01-04 15:00:00        1  1       group 1, see held  a@title.example  Ann Lee",
      "2  2027-01-04 16:00:00        2  1       group 1, see held  a@title.example  Ann Lee",
      "3  2027-01-04 17:00:00        3  2       see held           a@title.example  Ann Lee",
      "4  2027-01-04 18:00:00        4  3                          a@title.example  Ann Lee",
    ]
    expect text.contains("  1 (also claimed by #1); 2 (also claimed by #3); 4\n")
  })
}

test "a held message flags its parcel, whatever it's held for and wherever it is" with scenarios {
  held = each(
    mail("", "Parcel: r 12.345\nGrantor: Ann Lee"),
    filing(stamp("noon"), "R12345"),
    filing(stamp("11:00") + "Content-Transfer-Encoding: rot13\n", "R12-345"),
    filing(stamp("09:00"), "R12-345\nParcel: 6, 8"),
    filing(stamp("09:00"), "9\nParcel: R12-345"),
    mail(stamp("11:00"), "APN: R12-345"),
    typed_mail("09:00", "text/html", "<table><tr><th>Parcel<td>R12&ndash;345</table>"),
  )
  queued = filing(stamp("10:30"), "R12-345") + filing(stamp("10:00"), "7")
  export = each(held + queued, queued + held, held + queued + held)
  with_tool(() => {
    text = report_on(export)
    expect flags_in(text) == ["", "see held"]
    expect text.contains("345 (also claimed by #2)\n")
  })
}

test "a held message flags no parcel that it doesn't name" with scenarios {
  held = each(
    mail("", "Parcel: 012-345"),
    mail("", "Parcel: 12-34"),
    mail("", "Parcel: 12-345 A"),
    mail("", "Parcel: 12-344 and 12-346"),
    mail("", "Parcel: lot 12\nParcel: 345 (part)"),
    mail("", "Adjoining parcel: 12-345\nGrantor: Ann Lee"),
    mail("", "> Parcel: 12-345"),
    mail("Content-Type: application/pdf\n", "Parcel: 12-345"),
  )
  with_tool(() => {
    text = report_on(filing(stamp("10:00"), "12-345") + held)
    expect flags_in(text) == [""]
    expect text.contains("\nHELD: 1 message\n") and not text.contains("also claimed")
    expect not text.contains("May name")
  })
}

test "a number that's refused still flags its rival" with scenarios {
  export = filing(stamp("09:00"), "12-345 (lot 4)")
    + filing(stamp("10:00"), "12 345")
    + filing(stamp("11:00"), "12-346")
    + filing(stamp("12:00"), "ID 40-118")
  with_tool(() => {
    expect report_on(export) == """
      RECORDING QUEUE: 3 filings
      #  Received (UTC)       Message  Parcel     Review    From             Grantor
      1  2027-01-04 15:00:00        2  12 345     see held  a@title.example  Ann Lee
      2  2027-01-04 16:00:00        3  12-346               a@title.example  Ann Lee
      3  2027-01-04 17:00:00        4  ID 40-118            a@title.example  Ann Lee

      COMPETING CLAIMS, FLAGGED FOR REVIEW: 0 groups

      HELD: 1 message
      Message 1
        Reason:    "12-345 (lot 4)" can't be read as one parcel number
        Received:  2027-01-04 14:00:00 UTC
        From:      a@title.example
        Subject:   Deed
        May name:  #1
        Grantor:   Ann Lee

      """
  })
}

test "each refused value flags its rival, whatever its message is held for" with scenarios {
  lines = "Parcel: 7-1 (portion)\nParcel: 40-118\nParcel: part of r-55\n> Parcel: 12-345 (lot 4)"
  export = mail("", "{lines}\nGrantor: Ann Lee")
    + filing(stamp("10:00"), "R 55")
    + filing(stamp("11:00"), "12-345")
    + filing(stamp("12:00"), "7-1")
    + filing(stamp("13:00"), "40-118")
  with_tool(() => {
    expect report_on(export) == """
      RECORDING QUEUE: 4 filings
      #  Received (UTC)       Message  Parcel  Review    From             Grantor
      1  2027-01-04 15:00:00        2  R 55    see held  a@title.example  Ann Lee
      2  2027-01-04 16:00:00        3  12-345            a@title.example  Ann Lee
      3  2027-01-04 17:00:00        4  7-1     see held  a@title.example  Ann Lee
      4  2027-01-04 18:00:00        5  40-118  see held  a@title.example  Ann Lee

      COMPETING CLAIMS, FLAGGED FOR REVIEW: 0 groups

      HELD: 1 message
      Message 1
        Reason:    no Received stamp from the office's server
        From:      a@title.example
        Subject:   Deed
        Parcel:    40-118 (also claimed by #4)
        May name:  #1, #3
        Grantor:   Ann Lee

      """
  })
}

test "each kind of refused value flags its rival" with scenarios {
  held = each(
    filing(stamp("09:00"), "12-345 and 12-346"),
    filing(stamp("09:00"), "12-345¹"),
    filing(stamp("09:00"), "12-345\t1/4/2027"),
    filing(stamp("09:00") + "Content-Transfer-Encoding: rot13\n", "12-345 (lot 4)"),
    mail(stamp("09:00"), "APN 12-345: 2.5 ac"),
    typed_mail("09:00", "text/html", "Parcel: 12-<s>345</s>"),
  )
  with_tool(() => {
    text = report_on(filing(stamp("10:00"), "12-345") + held)
    expect flags_in(text) == ["see held"] and may_name_cells(text) == ["#1"]
  })
}

test "a raised digit, a second cell and a sheet with no grantor each flag the rival"
    with scenarios {
  sheets = "--b\n\nBoth sheets are attached.\n"
    + "--b\nContent-Type: text/plain; name=sheet.txt\nContent-Transfer-Encoding: base64\n\n"
    + "UGFyY2VsOiAxMi0zNDUK\n--b\nContent-Type: application/pdf; name=deed.pdf\n\n%PDF\n--b--"
  export = typed_mail("08:00", "text/html", "Parcel: 12-345<sup>1</sup><br>Grantor: Ann Lee")
    + table_mail("08:01", ["Parcel | 12-345 | 1/4/2027", "Grantor | Bo Ray"])
    + typed_mail("08:02", "multipart/mixed; boundary=b", sheets)
    + rival()
  with_tool(() => {
    expect report_on(export) == """
      RECORDING QUEUE: 1 filing
      #  Received (UTC)       Message  Parcel  Review    From             Grantor
      1  2027-01-04 14:02:00        4  12-345  see held  a@title.example  Ann Lee

      COMPETING CLAIMS, FLAGGED FOR REVIEW: 0 groups

      HELD: 3 messages
      Message 1
        Reason:    "12-345‸1" can't be read as one parcel number
        Received:  2027-01-04 13:00:00 UTC
        From:      a@title.example
        Subject:   Deed
        May name:  #1
        Grantor:   Ann Lee
      Message 2
        Reason:    "12-345 | 1/4/2027" can't be read as one parcel number
        Received:  2027-01-04 13:01:00 UTC
        From:      a@title.example
        Subject:   Deed
        May name:  #1
        Grantor:   Bo Ray
      Message 3
        Reason:    no grantor was found
        Received:  2027-01-04 13:02:00 UTC
        From:      a@title.example
        Subject:   Deed
        Parcel:    12-345 (also claimed by #1)
        Not read:  deed.pdf

      """
  })
}

table Noise | between: Str {
  nothing   | ""
  hyphen    | "-"
  brackets  | ") ("
  footnote  | "¹"
  accent    | "é"
}

data Typed { symbol: Symbol, is_plain: Bool, noise: Noise }
type Value = List<Typed> where it.size <= 8
type Values = List<Value> where it.size <= 3
data HeldSample { values: Values, has_stamp: Bool }

// The comma gets it refused.
fn value_line(value: [Typed]) -> Text {
  var line = "Parcel: ,"
  for typed in value {
    line.add(typed.noise.between)
    line.add(if typed.is_plain { typed.symbol.plain } else { typed.symbol.other })
  }

  line + "\n"
}

fn HeldSample.has(self, number: Str) -> Bool {
  @values.any(value => number_text(value.map(typed => typed.symbol)).contains(number))
}

test "a filing is flagged just when a refused value has its number" (
  drawn: List<Number>,
  held: List<HeldSample>,
) with scenarios {
  numbers = ["1"] + drawn.map(number_text).filter(number => number.has('1') or number.has('2'))
  var export = numbers.map(number => filing(stamp("10:00"), number)).join("")
  for sample in held {
    header = if sample.has_stamp { stamp("09:00") } else { "" }
    export.add(mail(header, sample.values.map(value => value_line(value)).join("")))
  }

  with_tool(() => {
    text = report_on(export)
    expect flags_in(text).map(cell => cell.ends_with("see held"))
      == numbers.map(number => held.any(sample => sample.has(number)))
    expect may_name_cells(text) == held.map(sample => {
      var places = List<Int>()
      for place, number in numbers {
        if sample.has(number) and not numbers[..place].has(number) { places.push(place) }
      }

      places_text(places)
    })
  })
}
