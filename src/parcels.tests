import server/scenarios { run_command }
import ./helpers/command { office_option, report_on, with_tool }
import ./helpers/exports { filing }
import ./helpers/headers { stamp }
import ./helpers/numbers { Number, Symbol, number_text }

test "spellings of one parcel normalize alike" {
  written = each(
    "R12-345-006",
    "r12345006",
    "R 12 345 006",
    "r-12.345/006.",
    "#R12:345_006",
    "R12\u{2013}345\u{2011}006",
    "R12\u{a0}345\u{200b}006",
    "R12\u{fe63}345\u{3000}006",
    "Ｒ１２－３４５－００６",
  )
  expect parse(written) == Parcel { written, normalized: "R12345006" }
}

test "zeros and letters tell parcels apart" {
  expect parse("12-345")?.normalized == "12345"
  expect parse("012-345")?.normalized == "012345"
  expect parse("12-345 a")?.normalized == "12345A"
}

test "anything but one bare number is refused" {
  written = each(
    "",
    "--",
    "A",
    "see the sheet",
    "12-345 and 12-346",
    "12-345 or 12-346",
    "12-345, 12-346",
    "12-345 (lot 4)",
    "No. 12-345",
    "12-3\u{41e}5",
    "12-345\u{1b}",
  )
  expect parse(written) is none
}

test "a sign that only looks like a letter or a digit is refused" {
  expect parse(each("12-345¹", "№12-345", "12-345™", "12-345ª", "12-34⑤")) is none
}

test "separators never change the parcel" (groups: List<(u16, u8)>) {
  separators = ["", "-", " ", ".", "/", " - "]
  var written = "1", digits = "1"
  for (number, choice) in groups {
    written.add("{separators[Int(choice) % separators.size]}{number}")
    digits.add("{number}")
  }

  expect parse(written)?.normalized == digits
}

test "a footnote's mark doesn't make a rival's parcel into another" with scenarios {
  with_tool(() => {
    text = report_on(filing(stamp("09:00"), "12-345¹") + filing(stamp("10:00"), "12-345"))
    expect text.starts_with("RECORDING QUEUE: 1 filing\n")
    expect text.contains("  \"12-345¹\" can't be read as one parcel number\n")
  })
}

test "text that doesn't fit the format is held, and flags its rival" with scenarios {
  value = each("No.12-345", "APN#12-345", "ID 12-345", "12-345 / 12-346")
  with_tool(() => {
    expect report_on(filing(stamp("09:00"), value) + filing(stamp("10:00"), "12-345"), ["99-999"])
      == """
        RECORDING QUEUE: 1 filing
        #  Received (UTC)       Message  Parcel  Review    From             Grantor
        1  2027-01-04 15:00:00        2  12-345  see held  a@title.example  Ann Lee

        COMPETING CLAIMS, FLAGGED FOR REVIEW: 0 groups

        HELD: 1 message
        Message 1
          Reason:    "{value}" doesn't fit the parcel format
          Received:  2027-01-04 14:00:00 UTC
          From:      a@title.example
          Subject:   Deed
          May name:  #1
          Grantor:   Ann Lee

        """
  })
}

test "a number may fit any of the formats" with scenarios {
  export = filing(stamp("09:00"), "12-345 / 12-346")
    + filing(stamp("11:00"), "12345")
    + filing(stamp("10:00"), "12.346")
    + filing(stamp("12:00"), "1-2345")
    + filing(stamp("13:00"), "r-12-34")
    + filing(stamp("14:00"), "12-34")
    + filing(stamp("15:00"), "12-34R")
  with_tool(() => {
    expect report_on(export, ["99-999", "A 99.99"]) == """
      RECORDING QUEUE: 4 filings
      #  Received (UTC)       Message  Parcel   Review             From             Grantor
      1  2027-01-04 15:00:00        3  12.346   see held           a@title.example  Ann Lee
      2  2027-01-04 16:00:00        2  12345    group 1, see held  a@title.example  Ann Lee
      3  2027-01-04 17:00:00        4  1-2345   group 1, see held  a@title.example  Ann Lee
      4  2027-01-04 18:00:00        5  r-12-34                     a@title.example  Ann Lee

      COMPETING CLAIMS, FLAGGED FOR REVIEW: 1 group
      Group 1: parcel 12345
        #2  2027-01-04 16:00:00  12345   Ann Lee
        #3  2027-01-04 17:00:00  1-2345  Ann Lee

      HELD: 3 messages
      Message 1
        Reason:    "12-345 / 12-346" doesn't fit the parcel format
        Received:  2027-01-04 14:00:00 UTC
        From:      a@title.example
        Subject:   Deed
        May name:  #1, #2
        Grantor:   Ann Lee
      Message 6
        Reason:    "12-34" doesn't fit the parcel format
        Received:  2027-01-04 19:00:00 UTC
        From:      a@title.example
        Subject:   Deed
        Grantor:   Ann Lee
      Message 7
        Reason:    "12-34R" doesn't fit the parcel format
        Received:  2027-01-04 20:00:00 UTC
        From:      a@title.example
        Subject:   Deed
        Grantor:   Ann Lee

      """
  })
}

test "a format needs a 9, and may only have As, hyphens, dots and spaces too" with scenarios {
  format = each("12-345", "", "A-AA", "-. ", "a99", "99/999", "99\t999", "９９", "99\u{2013}999")
  with_tool(() => {
    outcome = run_command("{office_option} --parcel-format 9 '--parcel-format={format}' in")
    expect outcome.exit_code == 2 and outcome.stdout == ""
    expect outcome.stderr.contains("--parcel-format") and outcome.stderr.contains("like 99-999")
  })
}

type Few = Int where 0 <= it <= 2
type Formats = List<(Number, Few)> where it.size <= 3
type Answers = List<Answer> where it.size <= 3
data Answer { number: Number, is_plain: Bool, separator: Few, is_readable: Bool }

fn shape_of(number: [Symbol]) -> List<Text> {
  number.map(symbol => if symbol is :one | :two { "9" } else { "A" })
}

fn Answer.text(self) -> Text {
  symbols = @number.map(symbol => if @is_plain { symbol.plain } else { symbol.other })
  symbols.join(["-", " / ", "#"][@separator]) + if @is_readable { "" } else { " (lot)" }
}

test "a number is refused just when it's unreadable or fits no format" (
  drawn: Formats,
  answers: Answers,
) with scenarios {
  usable = drawn.filter(((number, _)) => shape_of(number).has("9"))
  formats = usable.map(((number, gap)) => shape_of(number).join(["", "-", ". "][gap]))
  shapes = usable.map(((number, _)) => shape_of(number))

  var reason: Text? = none, accepted = Set<Text>()
  for answer in answers.filter(answer => shape_of(answer.number).has("9")) {
    if not answer.is_readable {
      reason = "\"{answer.text()}\" can't be read as one parcel number"
    } else if shapes.is_empty() or shapes.has(shape_of(answer.number)) {
      accepted.add(number_text(answer.number))
    } else {
      reason = "\"{answer.text()}\" doesn't fit the parcel format"
    }
  }

  export = filing(stamp("09:00"), answers.map(answer => answer.text()).join("\nParcel: "))
  with_tool(() => {
    text = report_on(export, formats)
    expect text.starts_with("RECORDING QUEUE: 1 filing\n")
      == (reason is none and accepted.size == 1)
    if reason is some(words) { expect text.contains("  Reason:    {words}\n") }
  })
}
