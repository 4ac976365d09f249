import ./details { Details }

fn sent(minute: Int, lines: Str) -> Message {
  Message {
    stamp: :at(Moment.from_seconds(minute * 60)),
    details: details.find(["{lines}\nGrantor: Ann Lee"]),
  }
}

fn corrected(minute: Int, numbers: [Text]) -> Message {
  lines = numbers.map(number => "Parcel: {number}").join("\n")
  Message { ..sent(minute, lines), clerk_action: :corrected }
}

fn report_on(export: [Message]) -> Text { render(export, docket.arrange(export)) }

test "a filing with several parcels has one place, and is flagged for each" {
  export = [
    sent(1, "Parcel: 1-1"),
    corrected(2, ["22", "11", "33", "44"]),
    sent(3, "Parcel: 2.2"),
    sent(4, "Parcel: 44\nParcel: 22 or 33"),
  ]
  expect report_on(export) == """
    RECORDING QUEUE: 3 filings
    #  Received (UTC)       Message  Parcel          Review                                 From  Grantor
    1  1970-01-01 00:01:00        1  1-1             group 1                                      Ann Lee
    2  1970-01-01 00:02:00        2  22; 11; 33; 44  group 1, group 2, see held, corrected        Ann Lee
    3  1970-01-01 00:03:00        3  2.2             group 2, see held                            Ann Lee

    COMPETING CLAIMS, FLAGGED FOR REVIEW: 2 groups
    Group 1: parcel 11
      #1  1970-01-01 00:01:00  1-1  Ann Lee
      #2  1970-01-01 00:02:00  11   Ann Lee
    Group 2: parcel 22
      #2  1970-01-01 00:02:00  22   Ann Lee
      #3  1970-01-01 00:03:00  2.2  Ann Lee

    HELD: 1 message
    Message 4
      Reason:    "22 or 33" can't be read as one parcel number
      Received:  1970-01-01 00:04:00 UTC
      Parcel:    44 (also claimed by #2)
      May name:  #2
      Grantor:   Ann Lee

    """
}

test "each of a filing's parcels is shortened by itself" {
  text = report_on([corrected(1, ["1".repeat(41), "2".repeat(40), "3"])])
  expect text.contains("  {"1".repeat(39)}…; {"2".repeat(40)}; 3  corrected  ")
}
