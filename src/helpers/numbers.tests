// Draws parcel numbers.

// There are few symbols and they come in short runs, so that numbers often overlap and nest.
pub table Symbol | plain: Str | other: Str {
  one            | "1"        | "１"
  two            | "2"        | "２"
  letter         | "R"        | "r"
  wide           | "R"        | "ｒ"
}

pub type Number = List<Symbol> where it.size <= 3

pub fn number_text(symbols: [Symbol]) -> Text { symbols.map(symbol => symbol.plain).join("") }
