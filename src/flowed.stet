// Undoes the wrapping of plain text that's marked format=flowed (RFC 3676).

const signature_separator = "-- "

// Quoted lines are left as they were sent, since nothing is read from them.
pub fn unwrap(source: Str, has_delsp: Bool) -> Text {
  var text = "", goes_on = false
  for line in source.lines() {
    if line.starts_with(">") or line == signature_separator {
      if goes_on { text.push('\n') }
      text.add(line)
      goes_on = false
    } else {
      // The sender adds a space before any line that begins with a space, ">" or "From ".
      words = line.trim_prefix(" ")
      goes_on = words.ends_with(" ")
      text.add(if has_delsp { words.trim_suffix(" ") } else { words })
    }

    if not goes_on { text.push('\n') }
  }

  text
}
