import server/scenarios
import ./details { Details }
import ./helpers/command { report_on, with_tool }
import ./helpers/exports { filing }
import ./helpers/headers { stamp }

fn parcel_named(written: Str) -> Parcel { parcels.parse(written) else panic("a valid parcel") }

fn filed(seconds: Int, parcel: Str = "1") -> Message {
  Message {
    stamp: :at(Moment.from_seconds(seconds)),
    details: Details { parcels: [parcel_named(parcel)], grantors: ["Ann Lee"] },
  }
}

fn order_of(export: [Message]) -> List<Size> { arrange(export).queue.map(filing => filing.index) }

test "the earliest stamp goes first, and ties keep the export's order" {
  expect order_of([filed(30), filed(10, "9"), filed(20), filed(10, "2")]) == [1, 3, 2, 0]
  expect order_of([filed(250_000_000_000), filed(0), filed(-5)]) == [2, 1, 0]
  expect order_of([]) == []
}

test "each flaw has its own reason" {
  good = filed(10)
  last = Refusal { value: "7", fault: :wrong_format }
  refused = [Refusal { value: "5, 6", fault: :unreadable }, last]
  two_parcels = [parcel_named("1"), parcel_named("2")]
  (message, reason) = each(
    (Message { stamp: :missing, details: Details {} }, Reason.no_stamp),
    (Message { ..good, stamp: :unreadable }, Reason.unreadable_stamp),
    (Message { ..good, damage: :malformed("cut short") }, Reason.damaged(:malformed("cut short"))),
    (Message { ..good, details: Details { ..good.details, refused } }, Reason.refused(last)),
    (Message { ..good, details: Details { ..good.details, parcels: [] } }, Reason.no_parcel),
    (
      Message { ..good, details: Details { ..good.details, parcels: two_parcels } },
      Reason.several_parcels,
    ),
    (Message { ..good, details: Details { ..good.details, grantors: [] } }, Reason.no_grantor),
  )
  expect order_of([good, message]) == [0]
  expect arrange([good, message]).held == [Hold { index: 1, reason }]
}

test "only a corrected message is queued with several parcels" {
  several = Details { parcels: [parcel_named("2"), parcel_named("1")], grantors: ["Ann Lee"] }
  as_sent = Message { ..filed(10), details: several }
  arranged = arrange([as_sent, Message { ..as_sent, clerk_action: :corrected }])
  expect arranged.queue.map(filing => (filing.index, filing.parcels)) == [(1, several.parcels)]
  expect arranged.held == [Hold { index: 0, reason: :several_parcels }]
}

test "an undated message is held, whatever the clerk did with it" {
  message = Message {
    ..filed(10),
    stamp: each(:missing, :unreadable),
    clerk_action: each(:corrected, :set_aside("junk")),
  }

  arranged = arrange([message])
  expect arranged.held.size == 1 and arranged.queue.is_empty() and arranged.set_aside.is_empty()
}

test "prints the queue in the order of the stamps" with scenarios {
  export = filing(stamp("10:00") + "Date: 1 Jan 2020 00:00 +0000\n{stamp("01:00")}", "1")
    + filing(stamp("09:00"), "22-3")
    + filing(stamp("09:00"), "4")
  with_tool(() => {
    expect report_on(export) == """
      RECORDING QUEUE: 3 filings
      #  Received (UTC)       Message  Parcel  Review  From             Grantor
      1  2027-01-04 14:00:00        2  22-3            a@title.example  Ann Lee
      2  2027-01-04 14:00:00        3  4               a@title.example  Ann Lee
      3  2027-01-04 15:00:00        1  1               a@title.example  Ann Lee

      COMPETING CLAIMS, FLAGGED FOR REVIEW: 0 groups

      HELD: 0 messages

      """
  })
}
