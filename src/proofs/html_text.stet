// Rule 6 of NOTES.md, for HTML that has been split into tokens.
part of html_text

// All that `extract` has had from its tokenizers so far.
spec fn tokens_read() -> [html.Token] {
  html.Tokenizer.next.calls.filter_map(call => call.result else none)
}

spec fn depth_of(tokens: [html.Token]) -> Int {
  claim result >= 0

  token = tokens.last() else return 0
  depth = depth_of(tokens[..tokens.size - 1])
  if depth > 0 { depth + nesting(token) } else if opens_quotation(token) { 1 } else { 0 }
}

spec fn nesting(token: html.Token) -> Int {
  match token {
    :start(tag) if tag.name == "blockquote" => 1
    :end(name) if name == "blockquote" => -1
    else => 0
  }
}

spec fn opens_quotation(token: html.Token) -> Bool { token is :start(tag) and is_quotation(tag) }

spec fn own_tokens(tokens: [html.Token]) -> [html.Token] {
  token = tokens.last() else return []
  before = tokens[..tokens.size - 1]
  own_tokens(before) + if depth_of(before) == 0 { [token] } else { [] }
}

spec fn page_of(tokens: [html.Token]) -> Page? {
  token = tokens.last() else return Page {}
  with_token(try page_of(tokens[..tokens.size - 1]), token)
}

// The result is optional so that a proof needn't show that the page has room for the token.
fn with_token(take page: Page, token: html.Token) -> Page? {
  page.add(token)
  page
}

// Nothing between a quotation's start tag and its own end tag is read, and all that's after it is.
pub proof fn quotation_is_ignored(
  before: [html.Token],
  start: html.Token,
  quoted: [html.Token],
  end: html.Token,
  after: [html.Token],
) {
  require depth_of(before) == 0, opens_quotation(start), stays_open(quoted)
  require quoted.sum(nesting) == 0, nesting(end) == -1

  claim identical(
    own_tokens(before + [start] + quoted + [end] + after),
    own_tokens(before) + [start] + own_tokens(after),
  )

  unclosed_quotation_is_ignored(before, start, quoted)
  spec through_end = before + [start] + quoted + [end]
  reading_goes_on(through_end, after)
}

// A quotation that isn't closed runs to the end.
pub proof fn unclosed_quotation_is_ignored(
  before: [html.Token],
  start: html.Token,
  quoted: [html.Token],
) {
  require depth_of(before) == 0, opens_quotation(start), stays_open(quoted)

  claim identical(own_tokens(before + [start] + quoted), own_tokens(before) + [start])
  claim depth_of(before + [start] + quoted) == 1 + quoted.sum(nesting)

  if quoted.size > 0 {
    unclosed_quotation_is_ignored(before, start, quoted[..quoted.size - 1])
  }
}

// Where there's no quotation, every token is read.
pub proof fn own_words_are_read(tokens: [html.Token]) {
  require every token in tokens { not opens_quotation(token) }

  claim identical(own_tokens(tokens), tokens) and depth_of(tokens) == 0

  if tokens.size > 0 { own_words_are_read(tokens[..tokens.size - 1]) }
}

// At no point have more blockquotes ended than begun.
spec fn stays_open(quoted: [html.Token]) -> Bool {
  every n in 0..=quoted.size { quoted[..n].sum(nesting) >= 0 }
}

proof fn reading_goes_on(before: [html.Token], after: [html.Token]) {
  require depth_of(before) == 0

  claim identical(own_tokens(before + after), own_tokens(before) + own_tokens(after))
  claim depth_of(before + after) == depth_of(after)

  if after.size > 0 { reading_goes_on(before, after[..after.size - 1]) }
}
