// Turns an HTML body or filing sheet into lines of text.
import html
import unicode
import html/appearance
import ./details { aside_mark }

part proofs/html_text

type Role = block | row | cell | preformatted | hidden | running_text

table role_of(tag: Str) -> Role {
  "table" or "tr"                => :row
  "td" or "th" or "dd"           => :cell
  "pre"                          => :preformatted
  "script" or "style" or "title" => :hidden
  else                           => if appearance.separates_words(tag) { :block } else { :running_text }
}

// A line break waits for the next text, because a cell that begins first replaces it with a tab.
// That keeps a label beside its value when each cell holds a paragraph, as Word writes them.
type Gap = nothing | new_line | next_cell

// The text so far, and how more will be added to it. `owes_mark` means that an aside has begun, and
// hasn't had a letter or a digit yet.
type Page {
  text: Text = "",
  gap: Gap = :nothing,
  is_hidden: Bool = false,
  is_preformatted: Bool = false,
  owes_mark: Bool = false,
}

// A table's row becomes one line, with a tab before each cell. A quotation is read as an empty
// block.
pub fn extract(source: Str) -> Text {
  // The text is made from the tokens that are outside quotations, and from nothing else.
  claim page_of(own_tokens(tokens_read())) is some(page) and result == page.text
  claim last html.Tokenizer.next returned none

  var page = Page {}, depth = 0
  var rest = source, tokens = html.tokenizer(source)
  while tokens.next() is some(token) {
    invariant depth == depth_of(tokens_read())
    invariant page_of(own_tokens(tokens_read())) == page

    was_quoted = depth > 0
    if not was_quoted { page.add(token) }
    depth = depth_after(depth, token)
    if was_quoted != (depth > 0) {
      // A new tokenizer forgets whatever the quotation left open, such as an <svg>.
      rest = rest[tokens.position..]
      tokens = html.tokenizer(rest)
    }
  }

  page.text
}

fn Page.add(edit self, token: html.Token) {
  if token is :start(tag) and is_aside(tag) { @owes_mark = true }
  if token is :end(_) { @owes_mark = false }

  match token {
    :start(tag) => match role_of(tag.name) {
      :block => if @gap is :nothing { @gap = :new_line }
      :row => @text.push('\n')
      :cell => @gap = :next_cell
      :preformatted => {
        @text.push('\n')
        @is_preformatted = true
      }
      :hidden => @is_hidden = true
      :running_text => {}
    }
    :end(name) => match role_of(name) {
      :block => if @gap is :nothing { @gap = :new_line }
      :row => @text.push('\n')
      :preformatted => {
        @text.push('\n')
        @is_preformatted = false
      }
      :hidden => @is_hidden = false
      :cell => if @gap is :next_cell { @gap = :new_line }  // The cell was blank.
      :running_text => {}
    }
    :text(words) => {
      if @is_hidden or (words.is_blank() and @gap is not :nothing) { return }
      match replace(edit @gap, :nothing) {
        :nothing => {}
        :new_line => @text.push('\n')
        :next_cell => @text.push('\t')
      }

      @add_words(words)
    }
    :comment(_) => {}
  }
}

fn Page.add_words(edit self, words: Str) {
  for c in words.chars {
    if @owes_mark and (unicode.is_letter(c) or unicode.is_digit(c)) {
      @text.add(aside_mark)
      @owes_mark = false
    }

    // Outside a <pre>, any run of whitespace is shown as one space.
    if @is_preformatted or c is not ' ' | '\t' | '\r' | '\n' {
      @text.push_char(c)
    } else if not @text.ends_with(" ") {
      @text.push(' ')
    }
  }
}

// An aside is text that's raised, lowered, struck out or hidden.
fn is_aside(tag: html.Tag) -> Bool {
  if tag.name[..] is "sup" | "sub" | "s" | "strike" | "del" | "template" { return true }
  if html.is_void(tag.name) { return false }
  style = appearance.read_style(tag.get("style") else "", tag.get("hidden"))
  style.position is not none or style.is_struck or style.is_invisible or style.is_displayed == false
}

// The depth counts the blockquotes that are open, from the outermost quotation in.
fn depth_after(depth: Int, token: html.Token) -> Int {
  match token {
    :start(tag) if is_quotation(tag) or (depth > 0 and tag.name == "blockquote") => depth + 1
    :end(name) if depth > 0 and name == "blockquote" => depth - 1
    else => depth
  }
}

// Any other blockquote is only an indent. Gmail also gives that class to the div around a forward.
fn is_quotation(tag: html.Tag) -> Bool {
  if tag.name != "blockquote" { return false }
  (tag.get("type") else "").equals_no_case_ascii("cite")
    or (tag.get("class") else "").words().has("gmail_quote")
}
