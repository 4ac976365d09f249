// These tests run the real main on a simulated machine.
import server/scenarios { run_command, start_command }
import ./helpers/command { flags_in, office_option, report_on, with_tool }
import ./helpers/exports { filing, mail, rival, separator_line }
import ./helpers/headers { stamp }
import ./helpers/numbers { Number, Symbol, number_text }

test "prints the queue in the order of the stamps" with scenarios {
  export = filing(stamp("10:00") + "Date: 1 Jan 2020 00:00 +0000\n{stamp("01:00")}", "1")
    + filing(stamp("09:00"), "22-3")
    + filing(stamp("09:00"), "4")
  with_tool(() => {
    expect report_on(export) == """
      RECORDING QUEUE: 3 filings
      #  Received (UTC)       Message  Parcel  Review  From             Grantor
      1  2027-01-04 14:00:00        2  22-3            a@title.example  Ann Lee
      2  2027-01-04 14:00:00        3  4               a@title.example  Ann Lee
      3  2027-01-04 15:00:00        1  1               a@title.example  Ann Lee

      COMPETING CLAIMS, FLAGGED FOR REVIEW: 0 groups

      HELD: 0 messages

      """
  })
}

test "prints what's known of each held message" with scenarios {
  export = mail("Date: 4 Jan 2027 09:00 -0500\n", "Parcel: 1\nGrantor: Ann Lee")
    + mail(stamp("09:00") + "Content-Type: application/pdf; name=deed.pdf\n", "%PDF")
  with_tool(() => {
    expect report_on(export) == """
      RECORDING QUEUE: 0 filings

      COMPETING CLAIMS, FLAGGED FOR REVIEW: 0 groups

      HELD: 2 messages
      Message 1
        Reason:   no Received stamp from the office's server
        From:     a@title.example
        Subject:  Deed
        Parcel:   1
        Grantor:  Ann Lee
      Message 2
        Reason:    no parcel number was found
        Received:  2027-01-04 14:00:00 UTC
        From:      a@title.example
        Subject:   Deed
        Not read:  deed.pdf

      """
  })
}

test "a held message's reason is given in words" with scenarios {
  (export, reason) = each(
    (filing(stamp("noon"), "1"), "the office's Received stamp can't be read"),
    (filing(stamp("09:00"), "1, 2"), "\"1, 2\" can't be read as one parcel number"),
    (filing(stamp("09:00"), "1\nParcel: 2"), "it names more than one parcel"),
    (mail(stamp("09:00"), "Parcel: 1"), "no grantor was found"),
    (
      filing(stamp("09:00") + "Content-Transfer-Encoding: rot13\n", "1"),
      "the message is damaged: a part's Content-Transfer-Encoding isn't known",
    ),
  )
  with_tool(() => { expect report_on(export).contains("  {reason}\n") })
}

test "a footnote's mark doesn't make a rival's parcel into another" with scenarios {
  with_tool(() => {
    text = report_on(filing(stamp("09:00"), "12-345¹") + filing(stamp("10:00"), "12-345"))
    expect text.starts_with("RECORDING QUEUE: 1 filing\n")
    expect text.contains("  \"12-345¹\" can't be read as one parcel number\n")
  })
}

test "text that doesn't fit the format is held, and flags its rival" with scenarios {
  value = each("No.12-345", "APN#12-345", "ID 12-345", "12-345 / 12-346")
  with_tool(() => {
    expect report_on(filing(stamp("09:00"), value) + filing(stamp("10:00"), "12-345"), ["99-999"])
      == """
        RECORDING QUEUE: 1 filing
        #  Received (UTC)       Message  Parcel  Review    From             Grantor
        1  2027-01-04 15:00:00        2  12-345  see held  a@title.example  Ann Lee

        COMPETING CLAIMS, FLAGGED FOR REVIEW: 0 groups

        HELD: 1 message
        Message 1
          Reason:    "{value}" doesn't fit the parcel format
          Received:  2027-01-04 14:00:00 UTC
          From:      a@title.example
          Subject:   Deed
          May name:  #1
          Grantor:   Ann Lee

        """
  })
}

test "a number may fit any of the formats" with scenarios {
  export = filing(stamp("09:00"), "12-345 / 12-346")
    + filing(stamp("11:00"), "12345")
    + filing(stamp("10:00"), "12.346")
    + filing(stamp("12:00"), "1-2345")
    + filing(stamp("13:00"), "r-12-34")
    + filing(stamp("14:00"), "12-34")
    + filing(stamp("15:00"), "12-34R")
  with_tool(() => {
    expect report_on(export, ["99-999", "A 99.99"]) == """
      RECORDING QUEUE: 4 filings
      #  Received (UTC)       Message  Parcel   Review             From             Grantor
      1  2027-01-04 15:00:00        3  12.346   see held           a@title.example  Ann Lee
      2  2027-01-04 16:00:00        2  12345    group 1, see held  a@title.example  Ann Lee
      3  2027-01-04 17:00:00        4  1-2345   group 1, see held  a@title.example  Ann Lee
      4  2027-01-04 18:00:00        5  r-12-34                     a@title.example  Ann Lee

      COMPETING CLAIMS, FLAGGED FOR REVIEW: 1 group
      Group 1: parcel 12345
        #2  2027-01-04 16:00:00  12345   Ann Lee
        #3  2027-01-04 17:00:00  1-2345  Ann Lee

      HELD: 3 messages
      Message 1
        Reason:    "12-345 / 12-346" doesn't fit the parcel format
        Received:  2027-01-04 14:00:00 UTC
        From:      a@title.example
        Subject:   Deed
        May name:  #1, #2
        Grantor:   Ann Lee
      Message 6
        Reason:    "12-34" doesn't fit the parcel format
        Received:  2027-01-04 19:00:00 UTC
        From:      a@title.example
        Subject:   Deed
        Grantor:   Ann Lee
      Message 7
        Reason:    "12-34R" doesn't fit the parcel format
        Received:  2027-01-04 20:00:00 UTC
        From:      a@title.example
        Subject:   Deed
        Grantor:   Ann Lee

      """
  })
}

test "a sender can't add a line to the report, or control the terminal" with scenarios {
  hostile = "Subject: =?utf-8?Q?a=0AMessage_9=1B[2J?=\n"
  export = mail(hostile, "") + mail(stamp("09:00"), "Parcel: 1\nGrantor: A\u{1b}[2J\rB")
  with_tool(() => {
    text = report_on(export)
    expect text.contains("a\u{fffd}Message 9\u{fffd}[2J\n")
    expect text.contains("A\u{fffd}[2J\u{fffd}B\n")
  })
}

test "a sender's Content-Length can't swallow the next filing" with scenarios {
  body = "Parcel: 1\nGrantor: Ann Lee\n\n"
  rival = filing(stamp("09:00"), "1")
  greedy = filing(stamp("10:00") + "Content-Length: {body.size + rival.size - 1}\n", "1")
  with_tool(() => {
    expect report_on(greedy + rival).starts_with("RECORDING QUEUE: 2 filings\n")
  })
}

test "where the export writes Content-Length, a body can't pose as a message" with scenarios {
  body = "Parcel: 1\nGrantor: Ann Lee\n\n{filing(stamp("01:00"), "1")}"
  export =
    mail(stamp("10:00") + "Content-Length: {body.size + 1}\n", body) + filing(stamp("09:00"), "1")
  with_tool(() => {
    text = run_command("{office_option} --trust-content-length -", input: export).stdout
    expect text.starts_with("RECORDING QUEUE: 2 filings\n")
    expect text.contains("\n1  2027-01-04 14:00:00        2  1 ")
  })
}

test "a filing that the export cuts short is held" with scenarios {
  export = filing(stamp("09:00"), "12-345")
    + separator_line
    + stamp("10:00")
    + "\nGrantor: Bo Ek\nParcel: 12-34"
  with_tool(() => {
    text = report_on(export)
    expect text.starts_with("RECORDING QUEUE: 1 filing\n")
    expect text.contains("  the message is damaged: the export ends in the middle of a line\n")
  })
}

test "wherever an export is cut, no filing is queued with part of a line" with scenarios {
  last = each("Grantor: Bo Ek\nParcel: 12-345\n", "Parcel: 12-345\r\nGrantor: Bo Ek\r\n")
  whole = "{separator_line}{stamp("10:00")}\n{last}"
  size = each(whole.size - last.size - 5..=whole.size)
  with_tool(() => {
    text = report_on(filing(stamp("09:00"), "12-345") + whole[..size])
    expect flags_in(text).size == if size == whole.size { 2 } else { 1 }
  })
}

test "an empty export has an empty queue" with scenarios {
  with_tool(() => {
    expect report_on("")
      == "RECORDING QUEUE: 0 filings\n\nCOMPETING CLAIMS, FLAGGED FOR REVIEW: 0 groups\n\nHELD: 0 messages\n"
  })
}

test "any of the named servers can date a filing" with scenarios {
  with_tool(() => {
    expect run_command("--server b.example in").stdout.contains("QUEUE: 0 filings\n")
    expect run_command("--server b.example {office_option} in").stdout.contains("QUEUE: 1 filing\n")
  })
}

test "a wrong command line or an unreadable export prints no queue" with scenarios {
  (arguments, complaint) = each(
    ("in", "--server"),
    ("--server 'a b' in", "must be a host name"),
    (office_option, "MAILBOX"),
    ("{office_option} absent", "no such file or folder"),
    ("{office_option} -", "mbox"),
  )
  with_tool(() => {
    outcome = run_command(arguments, input: "Subject: not a mailbox\n")
    expect outcome.exit_code == 2 and outcome.stdout == "" and outcome.stderr.contains(complaint)
  })
}

test "a format needs a 9, and may only have As, hyphens, dots and spaces too" with scenarios {
  format = each("12-345", "", "A-AA", "-. ", "a99", "99/999", "99\t999", "９９", "99\u{2013}999")
  with_tool(() => {
    outcome = run_command("{office_option} --parcel-format 9 '--parcel-format={format}' in")
    expect outcome.exit_code == 2 and outcome.stdout == ""
    expect outcome.stderr.contains("--parcel-format") and outcome.stderr.contains("like 99-999")
  })
}

test "a reader that goes away ends the tool with 141" with scenarios {
  with_tool(() => {
    process = start_command("{office_option} in")
    process.close_output()
    expect process.wait_for_exit(1m) == 141
  })
}

test "invisible or control characters don't widen the queue" with scenarios {
  export = filing(stamp("09:00"), "12-345{"\u{202c}".repeat(300)}")
    + filing(stamp("09:01"), "40-118").replace("From: a@title", "From: kim{"\u{1}".repeat(90)}@cho")
    + rival()
  parcel = "12-345{"\u{fffd}".repeat(33)}…"
  sender = "kim{"\u{fffd}".repeat(36)}…"
  with_tool(() => {
    expect report_on(export) == """
      RECORDING QUEUE: 3 filings
      #  Received (UTC)       Message  Parcel                                    Review   From                                      Grantor
      1  2027-01-04 14:00:00        1  {parcel}  group 1  a@title.example                           Ann Lee
      2  2027-01-04 14:01:00        2  40-118                                             {sender}  Ann Lee
      3  2027-01-04 14:02:00        3  12-345                                    group 1  a@title.example                           Ann Lee

      COMPETING CLAIMS, FLAGGED FOR REVIEW: 1 group
      Group 1: parcel 12345
        #1  2027-01-04 14:00:00  {parcel}  Ann Lee
        #3  2027-01-04 14:02:00  12-345                                    Ann Lee

      HELD: 0 messages

      """
  })
}

type Few = Int where 0 <= it <= 2
type Formats = List<(Number, Few)> where it.size <= 3
type Answers = List<Answer> where it.size <= 3
data Answer { number: Number, is_plain: Bool, separator: Few, is_readable: Bool }

fn shape_of(number: [Symbol]) -> List<Text> {
  number.map(symbol => if symbol is :one | :two { "9" } else { "A" })
}

fn Answer.text(self) -> Text {
  symbols = @number.map(symbol => if @is_plain { symbol.plain } else { symbol.other })
  symbols.join(["-", " / ", "#"][@separator]) + if @is_readable { "" } else { " (lot)" }
}

test "a number is refused just when it's unreadable or fits no format" (
  drawn: Formats,
  answers: Answers,
) with scenarios {
  usable = drawn.filter(((number, _)) => shape_of(number).has("9"))
  formats = usable.map(((number, gap)) => shape_of(number).join(["", "-", ". "][gap]))
  shapes = usable.map(((number, _)) => shape_of(number))

  var reason: Text? = none, accepted = Set<Text>()
  for answer in answers.filter(answer => shape_of(answer.number).has("9")) {
    if not answer.is_readable {
      reason = "\"{answer.text()}\" can't be read as one parcel number"
    } else if shapes.is_empty() or shapes.has(shape_of(answer.number)) {
      accepted.add(number_text(answer.number))
    } else {
      reason = "\"{answer.text()}\" doesn't fit the parcel format"
    }
  }

  export = filing(stamp("09:00"), answers.map(answer => answer.text()).join("\nParcel: "))
  with_tool(() => {
    text = report_on(export, formats)
    expect text.starts_with("RECORDING QUEUE: 1 filing\n")
      == (reason is none and accepted.size == 1)
    if reason is some(words) { expect text.contains("  Reason:    {words}\n") }
  })
}
