// Turns an HTML body or filing sheet into lines of text.
import html
import unicode
import html/appearance
import ./details { aside_mark }
import ./table_rows { Reading }

part proofs/html_text

type Role = block | line_break | row | cell | definition | preformatted | hidden | running_text

table role_of(tag: Str) -> Role {
  "br"                           => :line_break
  "table" or "tr"                => :row
  "td" or "th"                   => :cell
  "dd"                           => :definition
  "pre"                          => :preformatted
  "script" or "style" or "title" => :hidden
  else                           => if appearance.separates_words(tag) { :block } else { :running_text }
}

// A line break waits for the next text, because a cell that begins first replaces it with a tab.
// That keeps a label beside its value when each cell holds a paragraph, as Word writes them.
type Gap = nothing | new_line | next_cell

// The text so far, and how more will be added to it. `owes_mark` means that an aside has begun, and
// hasn't had a letter or a digit yet. For each cell of the row that's being read, `cells` has the
// offsets in `text` between which its lines are. What comes before the first cell counts as one.
// `has_line` means that the page shows another line after those, even if it's only a no-break
// space.
type Page {
  text: Text = "",
  unpaired: List<Text> = [],
  cells: List<List<Size>> = [[0]],
  has_line: Bool = false,
  gap: Gap = :nothing,
  is_hidden: Bool = false,
  is_preformatted: Bool = false,
  follows_pre_tag: Bool = false,
  owes_mark: Bool = false,
}

// A table's row becomes one line, with a tab before each cell, unless its cells' lines are paired.
// A quotation is read as an empty block.
pub fn extract(source: Str) -> Reading {
  // The text is made from the tokens that are outside quotations, and from nothing else.
  claim page_of(own_tokens(tokens_read())) is some(page) and result == finish(page)
  claim last html.Tokenizer.next returned none

  var page = Page {}, depth = 0
  var rest = source, tokens = html.tokenizer(source)
  while tokens.next() is some(token) {
    invariant depth == depth_of(tokens_read())
    invariant page_of(own_tokens(tokens_read())) == page

    was_quoted = depth > 0
    if not was_quoted { page.add(token) }
    depth = depth_after(depth, token)
    if was_quoted != (depth > 0) {
      // A new tokenizer forgets whatever the quotation left open, such as an <svg>.
      rest = rest[tokens.position..]
      tokens = html.tokenizer(rest)
    }
  }

  finish(page)
}

// Returns the source without the quotations that it closes.
pub fn without_closed_quotations(source: Str) -> Text {
  var kept = "", rest = source, tokens = html.tokenizer(source), depth = 0
  while tokens.next() is some(token) {
    was_quoted = depth > 0
    depth = depth_after(depth, token)
    if was_quoted != (depth > 0) {
      if not was_quoted { kept.add(rest[..tokens.position]) }
      rest = rest[tokens.position..]
      tokens = html.tokenizer(rest)
    }
  }

  kept + rest
}

fn finish(take page: Page) -> Reading {
  page.end_row()
  Reading { text: take page.text, unpaired: take page.unpaired }
}

fn Page.add(edit self, token: html.Token) {
  if token is :start(tag) and is_aside(tag) { @owes_mark = true }
  if token is :end(_) { @owes_mark = false }
  follows_pre_tag = replace(edit @follows_pre_tag, token is :start(tag) and tag.name == "pre")

  match token {
    :start(tag) => match role_of(tag.name) {
      :block => @end_block()
      :line_break => {
        @end_line()
        @end_block()
      }
      :row => @end_row()
      :cell => {
        @end_filled_line()
        @cells.push([@text.size])
        @gap = :next_cell
      }
      :definition => {
        @reopen_line()
        @gap = :next_cell
      }
      :preformatted => {
        @end_filled_line()
        @text.push('\n')
        @is_preformatted = true
      }
      :hidden => @is_hidden = true
      :running_text => {}
    }
    :end(name) => match role_of(name) {
      :block | :line_break => @end_block()
      :row => @end_row()
      :preformatted => {
        @end_filled_line()
        @text.push('\n')
        @is_preformatted = false
      }
      :hidden => @is_hidden = false
      :cell | :definition => if @gap is :next_cell { @gap = :new_line }  // The cell was blank.
      :running_text => {}
    }
    :text(words) => {
      if @is_hidden { return }
      if not words.trim().is_empty() and not @is_preformatted { @has_line = true }

      // A page doesn't show a line break that comes straight after <pre>.
      shown = if follows_pre_tag { words.trim_prefix("\n") } else { words }
      if shown.is_blank() and @gap is not :nothing {
        if @is_preformatted {
          for _ in 0..shown.count("\n") { @end_line() }
        }

        return
      }

      match replace(edit @gap, :nothing) {
        :nothing => {}
        :new_line => @text.push('\n')
        :next_cell => @text.push('\t')
      }

      @add_words(shown)
    }
    :comment(_) => {}
  }
}

fn Page.add_words(edit self, words: Str) {
  for c in words.chars {
    if @owes_mark and (unicode.is_letter(c) or unicode.is_digit(c)) {
      @text.add(aside_mark)
      @owes_mark = false
    }

    // Outside a <pre>, any run of whitespace is shown as one space.
    if @is_preformatted or c is not ' ' | '\t' | '\r' | '\n' {
      @text.push_char(c)
      if c == '\n' { @end_line() } else { @has_line = true }
    } else if not @text.ends_with(" ") {
      @text.push(' ')
    }
  }
}

fn Page.end_block(edit self) {
  @end_filled_line()
  if @gap is :nothing { @gap = :new_line }
}

fn Page.end_line(edit self) {
  @cells[@cells.size - 1].push(@text.size)
  @has_line = false
}

// Unlike a <br>, the edge of a block or a cell makes no line of its own.
fn Page.end_filled_line(edit self) {
  if @has_line { @end_line() }
}

// A definition goes on its term's line.
fn Page.reopen_line(edit self) {
  edit offsets = @cells[@cells.size - 1]
  if not @has_line and offsets.size > 1 {
    _ = offsets.pop()
    @has_line = true
  }
}

// The row was written with each cell running on into the next, so it's replaced if any are paired.
fn Page.end_row(edit self) {
  @end_filled_line()
  if @paired_row() is some(row) {
    @text.truncate(@cells[0][0])
    @text.add("\n{row.text}")
    @unpaired.extend(row.unpaired)
  }

  @text.push('\n')
  @cells = [[@text.size]]
}

fn Page.paired_row(self) -> Reading? {
  if @cells.count(offsets => offsets.size > 2) < 2 { return none }
  table_rows.pair_lines(@cells.map(offsets => {
    List.filled_by(offsets.size - 1, line => @text[offsets[line]..offsets[line + 1]].trim())
  }))
}

// An aside is text that's raised, lowered, struck out or hidden.
fn is_aside(tag: html.Tag) -> Bool {
  if tag.name[..] is "sup" | "sub" | "s" | "strike" | "del" | "template" { return true }
  if html.is_void(tag.name) { return false }
  style = appearance.read_style(tag.get("style") else "", tag.get("hidden"))
  style.position is not none or style.is_struck or style.is_invisible or style.is_displayed == false
}

// The depth counts the blockquotes that are open, from the outermost quotation in.
fn depth_after(depth: Int, token: html.Token) -> Int {
  match token {
    :start(tag) if is_quotation(tag) or (depth > 0 and tag.name == "blockquote") => depth + 1
    :end(name) if depth > 0 and name == "blockquote" => depth - 1
    else => depth
  }
}

// Any other blockquote is only an indent. Gmail also gives that class to the div around a forward.
fn is_quotation(tag: html.Tag) -> Bool {
  if tag.name != "blockquote" { return false }
  (tag.get("type") else "").equals_no_case_ascii("cite")
    or (tag.get("class") else "").words().has("gmail_quote")
}
