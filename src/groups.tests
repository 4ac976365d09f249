import ./parcels

fn groups_of(numbers: [Str]) -> List<Group> {
  competing(numbers.map(written => Filing {
    index: 0,
    received: Moment.epoch(),
    parcel: parcels.parse(written) else panic("a valid parcel"),
  }))
}

test "filings for one parcel are grouped, however it's spelled" {
  expect groups_of(["9-a", "12-345", "7", "12 345", "9A", "12.345"])
    == [Group { parcel: "9A", places: [0, 4] }, Group { parcel: "12345", places: [1, 3, 5] }]
}

test "a filing with no rival is in no group" {
  expect groups_of([]) == []
  expect groups_of(["1", "2", "01"]) == []
}
