import server/scenarios
import ./details { Details }
import ./helpers/command { report_on, with_tool }
import ./helpers/exports { filing, mail, rival }
import ./helpers/headers { stamp }
import ./parcels

fn sent(minute: Int, lines: Str) -> Message {
  Message {
    stamp: :at(Moment.from_seconds(minute * 60)),
    details: details.find(["{lines}\nGrantor: Ann Lee"]),
  }
}

fn corrected(minute: Int, numbers: [Text]) -> Message {
  lines = numbers.map(number => "Parcel: {number}").join("\n")
  Message { ..sent(minute, lines), clerk_action: :corrected }
}

fn rendered(export: [Message]) -> Text { render(export, docket.arrange(export)) }

test "a filing with several parcels has one place, and is flagged for each" {
  export = [
    sent(1, "Parcel: 1-1"),
    corrected(2, ["22", "11", "33", "44"]),
    sent(3, "Parcel: 2.2"),
    sent(4, "Parcel: 44\nParcel: 22 or 33"),
  ]
  expect rendered(export) == """
    RECORDING QUEUE: 3 filings
    #  Received (UTC)       Message  Parcel          Review                                 From  Grantor
    1  1970-01-01 00:01:00        1  1-1             group 1                                      Ann Lee
    2  1970-01-01 00:02:00        2  22; 11; 33; 44  group 1, group 2, see held, corrected        Ann Lee
    3  1970-01-01 00:03:00        3  2.2             group 2, see held                            Ann Lee

    COMPETING CLAIMS, FLAGGED FOR REVIEW: 2 groups
    Group 1: parcel 11
      #1  1970-01-01 00:01:00  1-1  Ann Lee
      #2  1970-01-01 00:02:00  11   Ann Lee
    Group 2: parcel 22
      #2  1970-01-01 00:02:00  22   Ann Lee
      #3  1970-01-01 00:03:00  2.2  Ann Lee

    HELD: 1 message
    Message 4
      Reason:    "22 or 33" can't be read as one parcel number
      Received:  1970-01-01 00:04:00 UTC
      Parcel:    44 (also claimed by #2)
      May name:  #2
      Grantor:   Ann Lee

    """
}

test "each of a filing's parcels is shortened by itself" {
  text = rendered([corrected(1, ["1".repeat(41), "2".repeat(40), "3"])])
  expect text.contains("  {"1".repeat(39)}…; {"2".repeat(40)}; 3  corrected  ")
}

// Characters whose width changes when they're printed, or that change another's.
table Odd   | text: Str {
  digit     | "7"
  control   | "\u{1}"
  tab       | "\t"
  vertical  | "\u{b}"
  escape    | "\u{1b}[0m"
  direction | "\u{202c}"
  mark      | "\u{200e}"
  line      | "\u{2028}"
  invisible | "\u{200b}"
  wide      | "７"
  accent    | "\u{301}"
  heart     | "\u{2764}"
  emoji     | "\u{fe0f}"
  joiner    | "\u{200d}"
}

fn widest_line(spelling: Str) -> Int {
  parcel = Parcel { written: spelling, normalized: "1{parcels.normalize(spelling)}" }
  message = Message {
    stamp: :at(Moment.epoch()),
    details: Details { parcels: [parcel], grantors: ["Ann Lee"] },
    sender: spelling,
  }

  lines = rendered([message, message]).lines().map(line => unicode.display_width(line))
  lines.max() else panic("a report has lines")
}

// A row of the queue has both the parcel and the sender.
fn expect_narrow(spelling: Str) { expect widest_line(spelling) <= widest_line("x".repeat(40)) }

test "no parcel or sender takes more than 40 printed columns" (runs: List<(Odd, Odd, u8)>) {
  expect_narrow(runs.map(((a, b, count)) => "{a.text}{b.text}".repeat(Int(count))).join(""))
}

test "no text at all takes more than 40 printed columns as a parcel or a sender" (text: Text) {
  expect_narrow(text.repeat(50))
}

test "a long parcel is shortened in its group's heading" {
  message = sent(1, "Parcel: {"1".repeat(41)}")
  expect rendered([message, message]).contains("\nGroup 1: parcel {"1".repeat(39)}…\n")
}

test "what fits in 40 printed columns is left whole" {
  text = rendered([sent(1, "Parcel: {"1\u{200e}".repeat(39)}\u{202c}")])
  expect text.contains("  {"1".repeat(39)}\u{fffd}  ")
}

test "invisible or control characters don't widen the queue" with scenarios {
  export = filing(stamp("09:00"), "12-345{"\u{202c}".repeat(300)}")
    + filing(stamp("09:01"), "40-118").replace("From: a@title", "From: kim{"\u{1}".repeat(90)}@cho")
    + rival()
  parcel = "12-345{"\u{fffd}".repeat(33)}…"
  sender = "kim{"\u{fffd}".repeat(36)}…"
  with_tool(() => {
    expect report_on(export) == """
      RECORDING QUEUE: 3 filings
      #  Received (UTC)       Message  Parcel                                    Review   From                                      Grantor
      1  2027-01-04 14:00:00        1  {parcel}  group 1  a@title.example                           Ann Lee
      2  2027-01-04 14:01:00        2  40-118                                             {sender}  Ann Lee
      3  2027-01-04 14:02:00        3  12-345                                    group 1  a@title.example                           Ann Lee

      COMPETING CLAIMS, FLAGGED FOR REVIEW: 1 group
      Group 1: parcel 12345
        #1  2027-01-04 14:00:00  {parcel}  Ann Lee
        #3  2027-01-04 14:02:00  12-345                                    Ann Lee

      HELD: 0 messages

      """
  })
}

test "prints what's known of each held message" with scenarios {
  export = mail("Date: 4 Jan 2027 09:00 -0500\n", "Parcel: 1\nGrantor: Ann Lee")
    + mail(stamp("09:00") + "Content-Type: application/pdf; name=deed.pdf\n", "%PDF")
  with_tool(() => {
    expect report_on(export) == """
      RECORDING QUEUE: 0 filings

      COMPETING CLAIMS, FLAGGED FOR REVIEW: 0 groups

      HELD: 2 messages
      Message 1
        Reason:   no Received stamp from the office's server
        From:     a@title.example
        Subject:  Deed
        Parcel:   1
        Grantor:  Ann Lee
      Message 2
        Reason:    no parcel number was found
        Received:  2027-01-04 14:00:00 UTC
        From:      a@title.example
        Subject:   Deed
        Not read:  deed.pdf

      """
  })
}

test "a held message's reason is given in words" with scenarios {
  (export, reason) = each(
    (filing(stamp("noon"), "1"), "the office's Received stamp can't be read"),
    (filing(stamp("09:00"), "1, 2"), "\"1, 2\" can't be read as one parcel number"),
    (filing(stamp("09:00"), "1\nParcel: 2"), "it names more than one parcel"),
    (mail(stamp("09:00"), "Parcel: 1"), "no grantor was found"),
    (
      filing(stamp("09:00") + "Content-Transfer-Encoding: rot13\n", "1"),
      "the message is damaged: a part's Content-Transfer-Encoding isn't known",
    ),
  )
  with_tool(() => { expect report_on(export).contains("  {reason}\n") })
}

test "a sender can't add a line to the report, or control the terminal" with scenarios {
  hostile = "Subject: =?utf-8?Q?a=0AMessage_9=1B[2J?=\n"
  export = mail(hostile, "") + mail(stamp("09:00"), "Parcel: 1\nGrantor: A\u{1b}[2J\rB")
  with_tool(() => {
    text = report_on(export)
    expect text.contains("a\u{fffd}Message 9\u{fffd}[2J\n")
    expect text.contains("A\u{fffd}[2J\u{fffd}B\n")
  })
}
