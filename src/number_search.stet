// Finds which of many parcel numbers a text has in it.

// Normalized numbers, grouped by their sizes.
pub type Numbers { by_size: Map<Size, Set<Text>> = Map() }
  claim every size, numbers in @by_size {
    every number in numbers { number.size == size }
  }

pub fn Numbers.new() -> Numbers {
  claim every number: Text { not result.has(number) }

  Numbers {}
}

pub spec fn Numbers.has(self, number: Str) -> Bool {
  @by_size.get(number.size) is some(numbers) and numbers.has(number)
}

pub fn Numbers.add(edit self, added: Str) {
  claim every number: Text { @has(number) == ((old self).has(number) or number == added) }

  _ = @by_size.get_or_insert(added.size, Set()).add(added)
}

// Returns each number that comes in a row in `symbols`, even where it overlaps another.
pub fn Numbers.find_in(self, symbols: Str) -> Set<Text> {
  require symbols.is_ascii()

  claim every number: Text {
    result.has(number) == (@has(number) and symbols.contains(number))
  }

  var found = Set<Text>()
  for size, numbers in @by_size {
    invariant every number: Text {
      found.has(number)
        == (@has(number) and not _rest.has(number.size) and symbols.contains(number))
    }

    if size <= symbols.size { found.add_all(find_of_size(numbers, size, symbols)) }
  }

  found
}

// Searching for each number reads the text once for each, and looking up each stretch of it reads
// it `size` times. There can be a great many numbers, or a very long one, so this does the cheaper.
fn find_of_size(numbers: Set<Text>, size: Size, symbols: Str) -> Set<Text> {
  proved require size <= symbols.size and every number in numbers { number.size == size }

  claim every number: Text {
    result.has(number) == (numbers.has(number) and symbols.contains(number))
  }

  var found = Set<Text>()
  if numbers.size <= size {
    for number in numbers {
      if symbols.contains(number) { found.add(number) }
    }

    return found
  }

  for start in 0..symbols.size - size + 1 {
    invariant every number: Text {
      found.has(number)
        == (numbers.has(number) and any at in 0..start { appears_at(symbols, number, at) })
    }

    stretch = symbols[start..start + size]
    if numbers.has(stretch) { found.add(stretch) }
  }

  found
}
