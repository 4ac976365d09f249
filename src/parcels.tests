test "spellings of one parcel normalize alike" {
  written = each(
    "R12-345-006",
    "r12345006",
    "R 12 345 006",
    "r-12.345/006.",
    "#R12:345_006",
    "R12\u{2013}345\u{2011}006",
    "R12\u{a0}345\u{200b}006",
    "R12\u{fe63}345\u{3000}006",
    "Ｒ１２－３４５－００６",
  )
  expect parse(written) == Parcel { written, normalized: "R12345006" }
}

test "zeros and letters tell parcels apart" {
  expect parse("12-345")?.normalized == "12345"
  expect parse("012-345")?.normalized == "012345"
  expect parse("12-345 a")?.normalized == "12345A"
}

test "anything but one bare number is refused" {
  written = each(
    "",
    "--",
    "A",
    "see the sheet",
    "12-345 and 12-346",
    "12-345 or 12-346",
    "12-345, 12-346",
    "12-345 (lot 4)",
    "No. 12-345",
    "12-3\u{41e}5",
    "12-345\u{1b}",
  )
  expect parse(written) is none
}

test "a sign that only looks like a letter or a digit is refused" {
  expect parse(each("12-345¹", "№12-345", "12-345™", "12-345ª", "12-34⑤")) is none
}

test "separators never change the parcel" (groups: List<(u16, u8)>) {
  separators = ["", "-", " ", ".", "/", " - "]
  var written = "1", digits = "1"
  for (number, choice) in groups {
    written.add("{separators[Int(choice) % separators.size]}{number}")
    digits.add("{number}")
  }

  expect parse(written)?.normalized == digits
}
