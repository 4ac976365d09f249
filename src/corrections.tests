import server/scenarios { run_command, write_file }
import ./helpers/command { office_option, report_on, run_on, with_tool }
import ./helpers/exports { entry, filing, mail, typed_mail }
import ./helpers/headers { arrival, local_stamp, scanned, stamp }

const start = "Message: 4\nReceived: 2027-01-04 14:00:00\n"
const whole = "{start}Parcel: 12-345\nGrantor: Ann Lee\n"
const parcel_a = Parcel { written: "12-345", normalized: "12345" }

fn mistake_in(text: Str, formats: [parcels.Format] = []) -> (Int, Fault)? {
  _ = parse(text, formats) catch e { return (e.line_number, e.fault) }
  none
}

fn correction_in(text: Str, formats: [parcels.Format] = []) -> Correction {
  :correct(given) = parse(text, formats)[4].action else panic("a correction")
  given
}

test "a file with no lines has no entries" {
  expect parse(each("", "\u{feff}", "\n \t\r\n\u{a0}")).is_empty()
}

test "case, order, blank lines, spaces, CRLF and a byte order mark don't matter" {
  text = each(
    whole,
    "\u{feff}  MESSAGE:4\r\n grantor:\tAnn Lee\u{a0}\r\n\r\nParcel:  12-345 \r\n"
      + "RECEIVED: 2027-01-04 14:00:00",
  )
  expected = Entry {
    line_number: 1,
    received: "2027-01-04 14:00:00",
    action: :correct(Correction { parcels: [parcel_a], grantors: ["Ann Lee"] }),
  }

  expect parse(text) == Map.of_pairs([(4, expected)])
}

test "repeats count once, and the rest keep their order" {
  given = correction_in("{whole}Parcel: 9\nParcel: 12 345\nGrantor: ANN LEE\nGrantor: Al: Jr.")
  expect given.parcels.map(parcel => parcel.written) == ["12-345", "9"]
  expect given.grantors == ["Ann Lee", "Al: Jr."]
}

test "an entry can set a message aside, in the clerk's words" {
  expect parse("{start} SET ASIDE:  junk: see *4* ")[4].action == :set_aside("junk: see *4*")
}

test "a line that's at fault is named" {
  (line, fault) = each(
    ("thanks", Fault.unknown_line),
    ("Parcel", Fault.unknown_line),
    ("APN: 7", Fault.unknown_line),
    ("> Parcel: 7", Fault.unknown_line),
    ("Grantor: ___", Fault.no_value),
    ("Set aside: ?", Fault.no_value),
    ("Message:", Fault.no_value),
    ("Message: four", Fault.bad_position),
    ("Message: -1", Fault.bad_position),
    ("Message: 99999999999999999999", Fault.bad_position),
    ("Message: 04", Fault.second_entry),
    ("Parcel: see the sheet", Fault.bad_parcel),
    ("Parcel: 12-345, 12-346", Fault.bad_parcel),
    ("Parcel: 12\t345", Fault.bad_parcel),
    ("Parcel: 12-345\tParcel: 12-346", Fault.bad_parcel),
    ("Parcel: 12-34", Fault.wrong_format),
  )
  expect mistake_in("{whole}\n{line}\n", ["99-999"]) == (6, fault)
  expect mistake_in("\nParcel: 1\n{whole}") == (2, :outside_entry)
}

test "an entry with lines missing or too many is named by its first line" {
  (times, numbers, names, reasons) = (each(0..=2), each(0..=2), each(0..=2), each(0..=2))
  lines = "Received: noon\n".repeat(times)
    + "Parcel: 1\n".repeat(numbers)
    + "Grantor: Al\n".repeat(names)
    + "Set aside: junk\n".repeat(reasons)
  is_right = times == 1
    and ((reasons == 0 and numbers > 0 and names > 0) or (reasons == 1 and numbers + names == 0))
  expect mistake_in("{whole}Message: 5\n{lines}") == if is_right { none } else { (5, :wrong_lines) }
}

table Piece | written: Str {
  digits    | "12"
  letter    | "r"
  word      | "and"
  hyphen    | "-"
  space     | " "
  tab       | "\t"
  colon     | ":"
  bold      | "*"
  footnote  | "¹"
  wide      | "３"
}

test "a parcel is accepted just when it would be in a message" (pieces: List<Piece>) {
  formats: List<parcels.Format> = each([], ["99", "A99", "99-99"])
  line = "Parcel: {pieces.map(piece => piece.written).join("")}"
  text = "{start}Grantor: Al\n{line}"
  match details.find([line], formats).parcels {
    [] => expect mistake_in(text, formats)?.0 == 4
    else => expect correction_in(text, formats).parcels == details.find([line], formats).parcels
  }
}

fn pdf_filing(time: Str) -> Text {
  body = "--b\n\nThe sheet is attached.\n"
    + "--b\nContent-Type: application/pdf; name=sheet.pdf\n\n%PDF\n--b--"
  typed_mail(time, "multipart/mixed; boundary=b", body)
}

test "a corrected message takes its place in the queue, and meets its rival" with scenarios {
  export = filing(stamp("10:00"), "12-345") + pdf_filing("09:00")
  with_tool(() => {
    expect report_on(export, entries: entry(2, "14:00:00", "Parcel: 12 345\nGrantor: Ann Lee"))
      == """
        RECORDING QUEUE: 2 filings
        #  Received (UTC)       Message  Parcel  Review              From             Grantor
        1  2027-01-04 14:00:00        2  12 345  group 1, corrected  a@title.example  Ann Lee
        2  2027-01-04 15:00:00        1  12-345  group 1             a@title.example  Ann Lee

        COMPETING CLAIMS, FLAGGED FOR REVIEW: 1 group
        Group 1: parcel 12345
          #1  2027-01-04 14:00:00  12 345  Ann Lee
          #2  2027-01-04 15:00:00  12-345  Ann Lee

        HELD: 0 messages

        """
  })
}

test "an entry can give a filing several parcels" with scenarios {
  export = filing(stamp("11:00"), "12-345")
    + mail(stamp("09:00"), "Parcels: 12-345 to 12-347\nGrantor: Ann Lee")
    + filing(stamp("10:00"), "12.346")
    + filing(stamp("12:00"), "12-346 and 12-347")
    + filing(stamp("13:00"), "40-118\nParcel: 12-347")
  lines = "Parcel: 12-346\nParcel: 12-345\nParcel: 12-347\nParcel: 12345\n"
    + "Grantor: Ann Lee\nGrantor: Bo Lee"
  with_tool(() => {
    expect report_on(export, ["99-999"], entries: entry(2, "14:00:00", lines)) == """
      RECORDING QUEUE: 3 filings
      #  Received (UTC)       Message  Parcel                  Review                                 From             Grantor
      1  2027-01-04 14:00:00        2  12-346; 12-345; 12-347  group 1, group 2, see held, corrected  a@title.example  Ann Lee; Bo Lee
      2  2027-01-04 15:00:00        3  12.346                  group 1, see held                      a@title.example  Ann Lee
      3  2027-01-04 16:00:00        1  12-345                  group 2                                a@title.example  Ann Lee

      COMPETING CLAIMS, FLAGGED FOR REVIEW: 2 groups
      Group 1: parcel 12346
        #1  2027-01-04 14:00:00  12-346  Ann Lee; Bo Lee
        #2  2027-01-04 15:00:00  12.346  Ann Lee
      Group 2: parcel 12345
        #1  2027-01-04 14:00:00  12-345  Ann Lee; Bo Lee
        #3  2027-01-04 16:00:00  12-345  Ann Lee

      HELD: 2 messages
      Message 4
        Reason:    "12-346 and 12-347" can't be read as one parcel number
        Received:  2027-01-04 17:00:00 UTC
        From:      a@title.example
        Subject:   Deed
        May name:  #1
        Grantor:   Ann Lee
      Message 5
        Reason:    it names more than one parcel
        Received:  2027-01-04 18:00:00 UTC
        From:      a@title.example
        Subject:   Deed
        Parcel:    40-118; 12-347 (also claimed by #1)
        Grantor:   Ann Lee

      """
  })
}

test "an entry replaces all that was read, whether the message was held or queued" with scenarios {
  damaged = "--b\n\nParcel: 40-118 (lot 4)\nGrantor: Ann"
  export = typed_mail("10:00", "multipart/mixed; boundary=b", damaged)
    + filing(stamp("10:00"), "40-118")
    + each(filing(stamp("10:00"), "40-118"), filing(stamp("10:00"), "40-118").trim_end() + " Jr")
  entries = "\u{feff}Message: 3\r\nReceived: 2027-01-04 15:00:00\r\nParcel: 40-181\r\n"
    + "Grantor: Kim Cho\r\n\r\n  MESSAGE: 1\r\n  grantor:  Ann M. Lee \r\n"
    + "  Received:  2027-01-04 15:00:00 UTC\r\n\r\nparcel: 40-181\r\n"
  with_tool(() => {
    expect report_on(export, entries: entries) == """
      RECORDING QUEUE: 3 filings
      #  Received (UTC)       Message  Parcel  Review              From             Grantor
      1  2027-01-04 15:00:00        1  40-181  group 1, corrected  a@title.example  Ann M. Lee
      2  2027-01-04 15:00:00        2  40-118                      a@title.example  Ann Lee
      3  2027-01-04 15:00:00        3  40-181  group 1, corrected  a@title.example  Kim Cho

      COMPETING CLAIMS, FLAGGED FOR REVIEW: 1 group
      Group 1: parcel 40181
        #1  2027-01-04 15:00:00  40-181  Ann M. Lee
        #3  2027-01-04 15:00:00  40-181  Kim Cho

      HELD: 0 messages

      """
  })
}

test "a message that's set aside is listed last, and flags nothing" with scenarios {
  export = filing(stamp("11:00"), "12-345")
    + filing(stamp("09:00"), "12-345")
    + mail(stamp("08:00"), "Parcel: 12-345 (who owns it?)")
  entries = entry(3, "13:00:00", "Set aside: not a filing")
    + entry(1, "16:00:00", "Set aside: duplicate of message 2")
  with_tool(() => {
    expect report_on(export, entries: entries) == """
      RECORDING QUEUE: 1 filing
      #  Received (UTC)       Message  Parcel  Review  From             Grantor
      1  2027-01-04 14:00:00        2  12-345          a@title.example  Ann Lee

      COMPETING CLAIMS, FLAGGED FOR REVIEW: 0 groups

      HELD: 0 messages

      SET ASIDE: 2 messages
      Message 1
        Reason:    duplicate of message 2
        Received:  2027-01-04 16:00:00 UTC
        From:      a@title.example
        Subject:   Deed
      Message 3
        Reason:    not a filing
        Received:  2027-01-04 13:00:00 UTC
        From:      a@title.example
        Subject:   Deed

      """
  })
}

test "an empty file of corrections changes nothing" with scenarios {
  export = filing(stamp("09:00"), "12-344\nParcel 12-345: also conveyed")
    + filing(stamp("10:00"), "12-345")
  with_tool(() => { expect report_on(export, entries: "") == report_on(export) })
}

test "a mistake in the corrections prints no report, and is named" with scenarios {
  export = filing(stamp("10:00"), "12-345")
    + pdf_filing("09:00")
    + mail("", "")
    + filing(stamp("noon"), "1")
  lines = "Parcel: 12-345\nGrantor: Ann Lee"
  good = entry(2, "14:00:00", lines)
  (entries, complaint) = each(
    (entry(1, "14:00:00", lines), "line 1: Received: isn't that message's time"),
    (good + entry(1, "15:00", lines), "line 6: Received: isn't that message's time"),
    (entry(1, "15:00:00 UTC UTC", lines), "line 1: Received: isn't that message's time"),
    (entry(3, "14:00:00", lines), "line 1: that message has no readable stamp"),
    (entry(3, "14:00:00", "Set aside: not a filing"), "line 1: that message has no readable stamp"),
    (entry(4, "14:00:00", lines), "line 1: that message has no readable stamp"),
    (entry(0, "15:00:00", lines), "line 1: that message isn't in the export"),
    (entry(5, "15:00:00", lines), "line 1: that message isn't in the export"),
    (good + good, "line 6: that message already has an entry"),
    (entry(2, "14:00:00", "Parcel: 12-34\nGrantor: Ann Lee"), "line 3: the number doesn't fit"),
  )
  with_tool(() => {
    outcome = run_on(export, ["99-999"], entries)
    expect outcome.exit_code == 2 and outcome.stdout == ""
    expect outcome.stderr.starts_with("deed-queue: \"fixes.txt\": {complaint}")
  })
}

test "a file of corrections that can't be read prints no report, and is named" with scenarios {
  name = each("absent.txt", "latin.txt")
  with_tool(() => {
    write_file("latin.txt", concat([entry(1, "14:00:00", "Parcel: 1"), "Grantor: Zo", [0xeb]]))
    outcome = run_command("{office_option} --corrections {name} in")
    expect outcome.exit_code == 2 and outcome.stdout == "" and outcome.stderr.contains(name)
  })
}

test "an entry has to give the time of its message's arrival" with scenarios {
  export = filing(scanned("09:02:00", "09:02:01", "09:02:03"))
    + mail(scanned("09:00:00", "09:00:02", "09:07:00"), "The sheet is attached.")
    + mail(local_stamp("09:11:00") + arrival("09:10:00"), "Who owns it?")
  lines = "Parcel: 12-345\nGrantor: Ann Lee"
  entries = entry(2, "14:00:00", lines) + entry(3, "14:10:00", "Set aside: not a filing")
  with_tool(() => {
    expect report_on(export, entries: entries) == """
      RECORDING QUEUE: 2 filings
      #  Received (UTC)       Message  Parcel  Review              From             Grantor
      1  2027-01-04 14:00:00        2  12-345  group 1, corrected  a@title.example  Ann Lee
      2  2027-01-04 14:02:00        1  12-345  group 1             a@title.example  Ann Lee

      COMPETING CLAIMS, FLAGGED FOR REVIEW: 1 group
      Group 1: parcel 12345
        #1  2027-01-04 14:00:00  12-345  Ann Lee
        #2  2027-01-04 14:02:00  12-345  Ann Lee

      HELD: 0 messages

      SET ASIDE: 1 message
      Message 3
        Reason:    not a filing
        Received:  2027-01-04 14:10:00 UTC
        From:      a@title.example
        Subject:   Deed

      """

    late = run_on(export, entries: entry(2, "14:07:00", lines))
    expect late.exit_code == 2 and late.stdout == ""
    expect late.stderr.contains("\"fixes.txt\": line 1: Received: isn't that message's time")
  })
}
