// Turns an HTML body or filing sheet into lines of text.
import html
import html/appearance

part proofs/html_text

type Role = block | row | cell | preformatted | hidden | running_text

table role_of(tag: Str) -> Role {
  "table" or "tr"                => :row
  "td" or "th" or "dd"           => :cell
  "pre"                          => :preformatted
  "script" or "style" or "title" => :hidden
  else                           => if appearance.separates_words(tag) { :block } else { :running_text }
}

// A line break waits for the next text, because a cell that begins first replaces it with a tab.
// That keeps a label beside its value when each cell holds a paragraph, as Word writes them.
type Gap = nothing | new_line | next_cell

// The text so far, and how more will be added to it.
type Page {
  text: Text = "",
  gap: Gap = :nothing,
  is_hidden: Bool = false,
  is_preformatted: Bool = false,
}

// A table's row becomes one line, with a tab before each cell. A quotation is read as an empty
// block.
pub fn extract(source: Str) -> Text {
  // The text is made from the tokens that are outside quotations, and from nothing else.
  claim page_of(own_tokens(tokens_read())) is some(page) and result == page.text
  claim last html.Tokenizer.next returned none

  var page = Page {}, depth = 0
  var rest = source, tokens = html.tokenizer(source)
  while tokens.next() is some(token) {
    invariant depth == depth_of(tokens_read())
    invariant page_of(own_tokens(tokens_read())) == page

    was_quoted = depth > 0
    if not was_quoted { page.add(token) }
    depth = depth_after(depth, token)
    if was_quoted != (depth > 0) {
      // A new tokenizer forgets whatever the quotation left open, such as an <svg>.
      rest = rest[tokens.position..]
      tokens = html.tokenizer(rest)
    }
  }

  page.text
}

fn Page.add(edit self, token: html.Token) {
  match token {
    :start(tag) => match role_of(tag.name) {
      :block => if @gap is :nothing { @gap = :new_line }
      :row => @text.push('\n')
      :cell => @gap = :next_cell
      :preformatted => {
        @text.push('\n')
        @is_preformatted = true
      }
      :hidden => @is_hidden = true
      :running_text => {}
    }
    :end(name) => match role_of(name) {
      :block => if @gap is :nothing { @gap = :new_line }
      :row => @text.push('\n')
      :preformatted => {
        @text.push('\n')
        @is_preformatted = false
      }
      :hidden => @is_hidden = false
      :cell => if @gap is :next_cell { @gap = :new_line }  // The cell was blank.
      :running_text => {}
    }
    :text(words) => {
      if @is_hidden or (words.is_blank() and @gap is not :nothing) { return }
      match replace(edit @gap, :nothing) {
        :nothing => {}
        :new_line => @text.push('\n')
        :next_cell => @text.push('\t')
      }

      if @is_preformatted { @text.add(words) } else { add_collapsed(edit @text, words) }
    }
    :comment(_) => {}
  }
}

// The depth counts the blockquotes that are open, from the outermost quotation in.
fn depth_after(depth: Int, token: html.Token) -> Int {
  match token {
    :start(tag) if is_quotation(tag) or (depth > 0 and tag.name == "blockquote") => depth + 1
    :end(name) if depth > 0 and name == "blockquote" => depth - 1
    else => depth
  }
}

// Any other blockquote is only an indent. Gmail also gives that class to the div around a forward.
fn is_quotation(tag: html.Tag) -> Bool {
  if tag.name != "blockquote" { return false }
  (tag.get("type") else "").equals_no_case_ascii("cite")
    or (tag.get("class") else "").words().has("gmail_quote")
}

// In HTML, any run of whitespace is shown as one space.
fn add_collapsed(edit text: Text, words: Str) {
  for c in words.chars {
    if c is not ' ' | '\t' | '\r' | '\n' {
      text.push_char(c)
    } else if not text.ends_with(" ") {
      text.push(' ')
    }
  }
}
