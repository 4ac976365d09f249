// With two digits, a size often has more numbers than symbols, and as often fewer.
type Short = List<Bool> where 1 <= it.size <= 4

fn digits(bits: [Bool]) -> Text {
  bits.map(bit => if bit { "1" } else { "0" }).join("")
}

test "finds what a search for each number would" (drawn: List<Short>, bits: List<Bool>) {
  all = drawn.map(number => digits(number))
  var numbers = Numbers.new()
  for number in all { numbers.add(number) }
  expect numbers.find_in(digits(bits))
    == Set.of(all.filter(number => digits(bits).contains(number)))
}
