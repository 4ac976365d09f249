fn lines_of(source: Str) -> List<Text> {
  extract(source).text.lines().filter(line => not line.is_blank()).map(line => copy line.trim())
}

test "blocks and breaks make lines" {
  source = each(
    "a b<br>c",
    "a b<hr>c",
    "<div>a\n   b</div>\n<div>c</div>",
    "<ul><li>a <i>b</i><li>c</ul>",
    "<pre>a b\nc</pre>",
    "a b<blockquote type=cite>x</blockquote>c",
    "\u{feff}a b<blockquote type=cite>\u{feff}é</blockquote>c",
    "<title>x</title><style>p \{}</style><p>a b<!-- x --><script>x</script></p>c",
  )
  expect lines_of(source) == ["a b", "c"]
}

// These are from the HTML standard's chapter on rendering, apart from tables and their cells.
const blocks = "address article aside blockquote center details dialog dir div dl fieldset "
  + "figcaption figure footer form h1 h2 h3 h4 h5 h6 header hgroup legend li listing main menu nav "
  + "ol p pre search section summary ul xmp"

test "whatever a browser shows as a block has lines of its own" {
  tag = each(blocks.words().list())
  expect lines_of("1<{tag}>2</{tag}>3") == ["1", "2", "3"]
}

test "markup inside a number doesn't split it" {
  expect lines_of("12<span>3</span>&#45;4&amp;") == ["123-4&"]
}

test "a row is one line" {
  source = each(
    "<table><tr><th>a</th><td>1</td></tr><tr><th>b</th><td>2</td></tr></table>",
    "<table><tr><td><p>a</p></td>\n<td>\n<p>1</p></td><tr><td>b<td>2</table>",
    "<dl><dt>a</dt><dd>1</dd><dt>b</dt><dd>2</dd></dl>",
  )
  expect lines_of(source) == ["a\t1", "b\t2"]
}

test "a cell that's only for layout keeps its lines" {
  expect lines_of("<table><tr><td>a<br>b<p>c</p></td></tr></table>d") == ["a", "b", "c", "d"]
}

table Answer   | markup: Str                             | words: Str {
  filled       | "1"                                     | "1"
  paragraph    | "<p>1</p>"                              | "1"
  blank        | ""                                      | ""
  spaces       | "\n <br>"                               | ""
  quoted       | "<blockquote type=cite>2</blockquote>"  | ""
  after_quoted | "<blockquote type=cite>2</blockquote>1" | "1"
}

table Form | start: Str    | label: Str | answer: Str | end: Str {
  grid     | "<table><tr>" | "th"       | "td"        | "</tr></table>"
  list     | "<dl>"        | "dt"       | "dd"        | "</dl>"
}

test "each label has a line, with its own answer and no more" (rows: List<(Form, Answer)>) {
  var source = "", lines = List<Text>()
  for (form, answer) in rows {
    source.add("{form.start}<{form.label}>a</{form.label}>")
    source.add("<{form.answer}>{answer.markup}</{form.answer}>{form.end}")
    lines.push("a\t{answer.words}".trim())
  }

  expect lines_of("{source}<p>b</p>") == lines + ["b"]
}
