// Undoes the wrapping of plain text that's marked format=flowed (RFC 3676).
part proofs/flowed

const signature_separator = "-- "

// Quoted lines are left out, since nothing is read from them.
pub fn unwrap(source: Str, has_delsp: Bool) -> Text {
  claim result == unwrapped(source.lines(), has_delsp)

  var text = "", goes_on = false
  lines = source.lines()
  for at, line in lines {
    invariant text == unwrapped(lines[..at], has_delsp) and goes_on == ends_flowed(lines[..at])

    if line.starts_with(">") or line == signature_separator {
      if goes_on { text.push('\n') }
      if line == signature_separator { text.add("{line}\n") }
      goes_on = false
    } else {
      // The sender adds a space before any line that begins with a space, ">" or "From ".
      words = line.trim_prefix(" ")
      goes_on = words.ends_with(" ")
      text.add(if has_delsp { words.trim_suffix(" ") } else { words })
      if not goes_on { text.push('\n') }
    }
  }

  text
}

spec fn unwrapped(lines: [Str], has_delsp: Bool) -> [u8] {
  line = lines.last() else return []
  before = lines[..lines.size - 1]
  unwrapped(before, has_delsp) + added_by(line, ends_flowed(before), has_delsp)
}

spec fn added_by(line: [u8], follows_flowed: Bool, has_delsp: Bool) -> [u8] {
  line_break: [u8] = if follows_flowed { ['\n'] } else { [] }
  if line.starts_with(">") { return line_break }
  if line == "-- " { return line_break + line + ['\n'] }
  words = unstuffed(line)
  if not is_flowed(line) { return words + ['\n'] }
  if has_delsp { words[..words.size - 1] } else { words }
}

spec fn ends_flowed(lines: [Str]) -> Bool { lines.last() is some(line) and is_flowed(line) }

spec fn is_flowed(line: [u8]) -> Bool {
  not line.starts_with(">") and line != "-- " and unstuffed(line).ends_with(" ")
}

spec fn unstuffed(line: [u8]) -> [u8] {
  if line.starts_with(" ") { line[1..] } else { line }
}
