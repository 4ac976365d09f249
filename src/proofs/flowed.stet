// Rules 6 and 7 of NOTES.md, for flowed text.
part of flowed

// One line as a mail program sends it. `wrapped` goes on in the next line, and `ended` is where the
// sender ended a line. The program may stuff either with a space.
pub type SentLine =
  | wrapped(words: Text, is_stuffed: Bool)
  | ended(words: Text, is_stuffed: Bool)
  | quoted(words: Text)
  | signature

// What the sender typed, apart from quotations. Nothing in it shows where it was wrapped.
spec fn typed(sent: [SentLine]) -> [u8] {
  sent.flat_map(line => match line {
    :wrapped(words, _) => words.bytes
    :ended(words, _) => words.bytes + "\n"
    :quoted(_) => "".bytes
    :signature => "-- \n".bytes
  })
}

// Whether `line` is how RFC 3676 has a mail program write `sent`.
spec fn is_written_as(sent: SentLine, line: [u8], has_delsp: Bool) -> Bool {
  match sent {
    :wrapped(words, is_stuffed) => if has_delsp {
      is_sent_as(words.bytes + " ", line, is_stuffed)
    } else {
      words.ends_with(" ") and is_sent_as(words, line, is_stuffed)
    }
    :ended(words, is_stuffed) => not words.ends_with(" ") and is_sent_as(words, line, is_stuffed)
    :quoted(words) => line == ">".bytes + words.bytes
    :signature => line == "-- "
  }
}

spec fn is_sent_as(words: [u8], line: [u8], is_stuffed: Bool) -> Bool {
  if is_stuffed { return line == " ".bytes + words }
  line == words and not (words.starts_with(" ") or words.starts_with(">") or words == "-- ")
}

spec fn is_flowing_of(sent: [SentLine], lines: [Str], has_delsp: Bool) -> Bool {
  lines.size == sent.size
    and (every i in 0..sent.size { is_written_as(sent[i], lines[i], has_delsp) })
    and every i in 1..sent.size {
      if sent[i - 1] is :wrapped(_, _) { sent[i] is :wrapped(_, _) | :ended(_, _) }
    }
}

// Flowed text reads as it was typed, wherever it was wrapped, and with or without delsp.
pub proof fn reads_as_typed(sent: [SentLine], source: Str, has_delsp: Bool) {
  require is_flowing_of(sent, source.lines(), has_delsp)

  claim unwrap(source, has_delsp) == typed(sent)

  lines_read_as_typed(sent, source.lines(), has_delsp)
}

proof fn lines_read_as_typed(sent: [SentLine], lines: [Str], has_delsp: Bool) {
  require is_flowing_of(sent, lines, has_delsp)

  claim unwrapped(lines, has_delsp) == typed(sent)
  claim ends_flowed(lines) == (sent.last() is some(:wrapped(_, _)))

  if sent.size > 0 {
    lines_read_as_typed(sent[..sent.size - 1], lines[..lines.size - 1], has_delsp)
  }
}

// Any quoted lines can be replaced by any others, in any text at all. They can be added or removed
// too, except after a line that ends in a space, since a quotation ends that line.
pub proof fn quotation_is_ignored(
  a: Str,
  b: Str,
  before: [Str],
  quoted_a: [Str],
  quoted_b: [Str],
  after: [Str],
  has_delsp: Bool,
) {
  require a.lines() == before + quoted_a + after, b.lines() == before + quoted_b + after
  require every line in quoted_a + quoted_b { line.starts_with(">") }
  require if before.last() is some(line) and line.ends_with(" ") {
    quoted_a.size > 0 and quoted_b.size > 0
  }

  claim unwrap(a, has_delsp) == unwrap(b, has_delsp)

  quotation_adds_no_words(before, quoted_a, has_delsp)
  quotation_adds_no_words(before, quoted_b, has_delsp)
  same_start_same_end(before + quoted_a, before + quoted_b, after, has_delsp)
}

proof fn quotation_adds_no_words(before: [Str], quoted: [Str], has_delsp: Bool) {
  require every line in quoted { line.starts_with(">") }

  claim unwrapped(before + quoted, has_delsp)
    == unwrapped(before, has_delsp)
      + if quoted.size > 0 and ends_flowed(before) { "\n".bytes } else { "".bytes }
  claim ends_flowed(before + quoted) == (quoted.size == 0 and ends_flowed(before))

  if quoted.size > 0 {
    quotation_adds_no_words(before, quoted[..quoted.size - 1], has_delsp)
  }
}

proof fn same_start_same_end(a: [Str], b: [Str], after: [Str], has_delsp: Bool) {
  require unwrapped(a, has_delsp) == unwrapped(b, has_delsp), ends_flowed(a) == ends_flowed(b)

  claim unwrapped(a + after, has_delsp) == unwrapped(b + after, has_delsp)

  if after.size > 0 {
    same_start_same_end(a, b, after[..after.size - 1], has_delsp)
  }
}
