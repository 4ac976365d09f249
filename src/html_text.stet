// Turns an HTML body or filing sheet into lines of text.
import html
import unicode
import html/appearance
import ./details { aside_mark }
import ./layout { Layout }
import ./table_rows { Reading }

part proofs/html_text

type Role = block | line_break | row | cell | definition | preformatted | hidden | running_text

table role_of(tag: Str) -> Role {
  "br"                           => :line_break
  "table" or "tr"                => :row
  "td" or "th"                   => :cell
  "dd"                           => :definition
  "pre"                          => :preformatted
  "script" or "style" or "title" => :hidden
  else                           => if appearance.separates_words(tag) { :block } else { :running_text }
}

// Splits the source into tokens, and follows its quotations. The tokenizer began at `start`, and
// `depth` counts the blockquotes that are open, from the outermost quotation in.
type Reader { source: Str, start: Int = 0, tokens: html.Tokenizer, depth: Int = 0 }

// The layout so far, and what the open tags do to the next text. `owes_mark` means that an aside
// has begun, and hasn't had a letter or a digit yet.
type Page {
  layout: Layout = Layout(),
  is_hidden: Bool = false,
  is_preformatted: Bool = false,
  follows_pre_tag: Bool = false,
  owes_mark: Bool = false,
}

// A table's row becomes one line, with a tab before each cell, unless its cells' lines are paired.
// A quotation is read as an empty block.
pub fn extract(source: Str) -> Reading {
  // The text is made from the tokens that are outside quotations, and from nothing else.
  claim page_of(own_tokens(tokens_read())) is some(page) and result == finish(page)
  claim last html.Tokenizer.next returned none

  var page = Page {}, reader = Reader(source)
  while reader.tokens.next() is some(token) {
    invariant reader.depth == depth_of(tokens_read())
    invariant page_of(own_tokens(tokens_read())) == page

    if not reader.is_in_quotation() { page.add(token) }
    reader.follow(token)
  }

  finish(page)
}

// Returns the source without the quotations that it closes.
pub fn without_closed_quotations(source: Str) -> Text {
  var kept = "", copied_to = 0, reader = Reader(source)
  while reader.tokens.next() is some(token) {
    was_quoted = reader.is_in_quotation()
    reader.follow(token)
    if was_quoted == reader.is_in_quotation() { continue }
    if not was_quoted { kept.add(source[copied_to..reader.position()]) }
    copied_to = reader.position()
  }

  kept + source[copied_to..]
}

fn Reader.new(source: Str) -> Reader { Reader { source, tokens: html.tokenizer(source) } }

// This has to be given each token before the next is read.
inline fn Reader.follow(edit self, token: html.Token) {
  was_quoted = @is_in_quotation()
  @depth = depth_after(@depth, token)
  if was_quoted != @is_in_quotation() {
    // A new tokenizer forgets whatever the quotation left open, such as an <svg>.
    @start = @position()
    @tokens = html.tokenizer(@source[@start..])
  }
}

fn Reader.is_in_quotation(self) -> Bool { @depth > 0 }

fn Reader.position(self) -> Int { @start + @tokens.position }

fn finish(take page: Page) -> Reading { page.layout.finish() }

fn Page.add(edit self, token: html.Token) {
  match token {
    :start(tag) => @start_element(tag)
    :end(name) => @end_element(name)
    :text(words) => @add_text(words)
    :comment(_) => {}
  }

  @follows_pre_tag = token is :start(tag) and tag.name == "pre"
}

fn Page.start_element(edit self, tag: html.Tag) {
  if is_aside(tag) { @owes_mark = true }
  match role_of(tag.name) {
    :block => @layout.add_block_edge()
    :line_break => @layout.add_line_break()
    :row => @layout.end_row()
    :cell => @layout.begin_cell()
    :definition => @layout.begin_definition()
    :preformatted => {
      @layout.add_preformatted_edge()
      @is_preformatted = true
    }
    :hidden => @is_hidden = true
    :running_text => {}
  }
}

fn Page.end_element(edit self, name: Str) {
  @owes_mark = false
  match role_of(name) {
    :block | :line_break => @layout.add_block_edge()
    :row => @layout.end_row()
    :cell | :definition => @layout.end_cell()
    :preformatted => {
      @layout.add_preformatted_edge()
      @is_preformatted = false
    }
    :hidden => @is_hidden = false
    :running_text => {}
  }
}

fn Page.add_text(edit self, words: Str) {
  if @is_hidden { return }
  if @owes_mark and with_aside_mark(words) is some(marked) {
    @owes_mark = false
    @show(marked)
  } else {
    @show(words)
  }
}

fn Page.show(edit self, words: Str) {
  if @is_preformatted {
    // A page doesn't show a line break that comes straight after <pre>.
    @layout.add_preformatted(if @follows_pre_tag { words.trim_prefix("\n") } else { words })
  } else {
    @layout.add_words(words)
  }
}

// The mark goes before the first letter or digit. Returns none if there isn't one.
fn with_aside_mark(words: Str) -> Text? {
  (before, rest) =
    unicode.split_prefix_where(words, c => not unicode.is_letter(c) and not unicode.is_digit(c))
  if rest.is_empty() { none } else { "{before}{aside_mark}{rest}" }
}

// An aside is text that's raised, lowered, struck out or hidden.
fn is_aside(tag: html.Tag) -> Bool {
  if tag.name[..] is "sup" | "sub" | "s" | "strike" | "del" | "template" { return true }
  if tag.attributes.is_empty() or html.is_void(tag.name) { return false }
  style = appearance.read_style(tag.get("style") else "", tag.get("hidden"))
  style.position is not none or style.is_struck or style.is_invisible or style.is_displayed == false
}

fn depth_after(depth: Int, token: html.Token) -> Int {
  match token {
    :start(tag) if is_quotation(tag) or (depth > 0 and tag.name == "blockquote") => depth + 1
    :end(name) if depth > 0 and name == "blockquote" => depth - 1
    else => depth
  }
}

// Any other blockquote is only an indent. Gmail also gives that class to the div around a forward.
fn is_quotation(tag: html.Tag) -> Bool {
  if tag.name != "blockquote" { return false }
  (tag.get("type") else "").equals_no_case_ascii("cite")
    or (tag.get("class") else "").words().has("gmail_quote")
}
