// Turns an HTML body or filing sheet into lines of text.
import html

type Role = block | row | cell | preformatted | hidden | running_text

table role_of(tag: Str) -> Role {
  "p" or "div" or "br" or "hr" or "li" or "ol" or "ul" or "blockquote" => :block
  "h1" or "h2" or "h3" or "h4" or "h5" or "h6" or "dt" => :block
  "table" or "tr"                => :row
  "td" or "th" or "dd"           => :cell
  "pre"                          => :preformatted
  "script" or "style" or "title" => :hidden
  else                           => :running_text
}

// A line break waits for the next text, because a cell that begins first replaces it with a tab.
// That keeps a label beside its value when each cell holds a paragraph, as Word writes them.
type Gap = nothing | new_line | next_cell

// A table's row becomes one line, with a tab before each cell. A quotation is read as an empty
// block.
pub fn extract(source: Str) -> Text {
  var text = "", gap = Gap.nothing, is_hidden = false, is_preformatted = false
  var rest = source, tokens = html.tokenizer(source)
  while tokens.next() is some(token) {
    if token is :start(tag) and is_quotation(tag) {
      // A new tokenizer forgets whatever the quotation left open, such as an <svg>.
      rest = after_quotation(rest[tokens.position..])
      tokens = html.tokenizer(rest)
    }

    match token {
      :start(tag) => match role_of(tag.name) {
        :block => if gap is :nothing { gap = :new_line }
        :row => text.push('\n')
        :cell => gap = :next_cell
        :preformatted => {
          text.push('\n')
          is_preformatted = true
        }
        :hidden => is_hidden = true
        :running_text => {}
      }
      :end(name) => match role_of(name) {
        :block => if gap is :nothing { gap = :new_line }
        :row => text.push('\n')
        :preformatted => {
          text.push('\n')
          is_preformatted = false
        }
        :hidden => is_hidden = false
        :cell => if gap is :next_cell { gap = :new_line }  // The cell was blank.
        :running_text => {}
      }
      :text(words) => {
        if is_hidden or (words.is_blank() and gap is not :nothing) { continue }
        match replace(edit gap, :nothing) {
          :nothing => {}
          :new_line => text.push('\n')
          :next_cell => text.push('\t')
        }

        if is_preformatted { text.add(words) } else { add_collapsed(edit text, words) }
      }
      :comment(_) => {}
    }
  }

  text
}

// Any other blockquote is only an indent. Gmail also gives that class to the div around a forward.
fn is_quotation(tag: html.Tag) -> Bool {
  if tag.name != "blockquote" { return false }
  (tag.get("type") else "").equals_no_case_ascii("cite")
    or (tag.get("class") else "").words().has("gmail_quote")
}

// Given what follows a quotation's start tag, returns what follows its own end tag.
fn after_quotation(source: Str) -> Str {
  var tokens = html.tokenizer(source), depth = 1
  while tokens.next() is some(token) {
    if token is :start(tag) and tag.name == "blockquote" { depth += 1 }
    if token is :end(name) and name == "blockquote" { depth -= 1 }
    if depth == 0 { return source[tokens.position..] }
  }

  ""
}

// In HTML, any run of whitespace is shown as one space.
fn add_collapsed(edit text: Text, words: Str) {
  for c in words.chars {
    if c is not ' ' | '\t' | '\r' | '\n' {
      text.push_char(c)
    } else if not text.ends_with(" ") {
      text.push(' ')
    }
  }
}
