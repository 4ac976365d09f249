import ./parcels

// A filing's parcels have semicolons between them.
fn groups_of(filings: [Str]) -> List<Group> {
  competing(filings.map(numbers => Filing {
    index: 0,
    received: Moment.epoch(),
    parcels: numbers.split(';').map(written => parcels.parse(written) else panic("a valid parcel")),
  }))
}

fn group(parcel: Str, members: [(Size, Str)]) -> Group {
  Group { parcel, members: members.map(((place, written)) => Member { place, written }) }
}

test "filings for one parcel are grouped, however it's spelled" {
  expect groups_of(["9-a", "12-345", "7", "12 345", "9A", "12.345"]) == [
    group("9A", [(0, "9-a"), (4, "9A")]),
    group("12345", [(1, "12-345"), (3, "12 345"), (5, "12.345")]),
  ]
}

test "a filing with no rival is in no group" {
  expect groups_of([]) == []
  expect groups_of(["1", "2", "01"]) == []
  expect groups_of(["1;2", "34;3-4"]) == []
}

test "a filing is in the group of each of its parcels that has a rival, in its own order" {
  expect groups_of(["3;2;1-1", "11", "3"])
    == [group("3", [(0, "3"), (2, "3")]), group("11", [(0, "1-1"), (1, "11")])]
}
