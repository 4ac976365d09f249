import server/scenarios
import ./helpers/command { flags_in, report_on, with_tool }
import ./helpers/exports { filing, mail }
import ./helpers/headers { stamp }
import ./parcels

// A filing's parcels have semicolons between them.
fn groups_of(filings: [Str]) -> List<Group> {
  competing(filings.map(numbers => Filing {
    index: 0,
    received: Moment.epoch(),
    parcels: numbers.split(';').map(written => parcels.parse(written) else panic("a valid parcel")),
  }))
}

fn group(parcel: Str, members: [(Size, Str)]) -> Group {
  Group { parcel, members: members.map(((place, written)) => Member { place, written }) }
}

test "filings for one parcel are grouped, however it's spelled" {
  expect groups_of(["9-a", "12-345", "7", "12 345", "9A", "12.345"]) == [
    group("9A", [(0, "9-a"), (4, "9A")]),
    group("12345", [(1, "12-345"), (3, "12 345"), (5, "12.345")]),
  ]
}

test "a filing with no rival is in no group" {
  expect groups_of([]) == []
  expect groups_of(["1", "2", "01"]) == []
  expect groups_of(["1;2", "34;3-4"]) == []
}

test "a filing is in the group of each of its parcels that has a rival, in its own order" {
  expect groups_of(["3;2;1-1", "11", "3"])
    == [group("3", [(0, "3"), (2, "3")]), group("11", [(0, "1-1"), (1, "11")])]
}

test "flags the filings that compete for a parcel" with scenarios {
  export = filing(stamp("11:00"), "12 345")
    + filing(stamp("10:00"), "7")
    + filing(stamp("09:00"), "12-345")
  with_tool(() => {
    expect report_on(export) == """
      RECORDING QUEUE: 3 filings
      #  Received (UTC)       Message  Parcel  Review   From             Grantor
      1  2027-01-04 14:00:00        3  12-345  group 1  a@title.example  Ann Lee
      2  2027-01-04 15:00:00        2  7                a@title.example  Ann Lee
      3  2027-01-04 16:00:00        1  12 345  group 1  a@title.example  Ann Lee

      COMPETING CLAIMS, FLAGGED FOR REVIEW: 1 group
      Group 1: parcel 12345
        #1  2027-01-04 14:00:00  12-345  Ann Lee
        #3  2027-01-04 16:00:00  12 345  Ann Lee

      HELD: 0 messages

      """
  })
}

test "held messages for one parcel don't make a group" with scenarios {
  held = mail("", "Parcel: 1\nGrantor: Ann Lee")
  with_tool(() => {
    text = report_on(held + held + filing(stamp("10:00"), "2"))
    expect flags_in(text) == [""] and text.contains("REVIEW: 0 groups\n")
  })
}
