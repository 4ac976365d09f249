import server/scenarios
import ./helpers/bodies { deed_details, details_in_html, message_in, office_stamp }
import ./helpers/command { report_on, with_tool }
import ./helpers/exports { filing, typed_mail }
import ./helpers/headers { stamp }

fn lines_of(source: Str) -> List<Text> {
  extract(source).text.lines().filter(line => not line.is_blank()).map(line => copy line.trim())
}

test "blocks and breaks make lines" {
  source = each(
    "a b<br>c",
    "a b<hr>c",
    "<div>a\n   b</div>\n<div>c</div>",
    "<ul><li>a <i>b</i><li>c</ul>",
    "<pre>a b\nc</pre>",
    "a b<blockquote type=cite>x</blockquote>c",
    "\u{feff}a b<blockquote type=cite>\u{feff}é</blockquote>c",
    "<title>x</title><style>p \{}</style><p>a b<!-- x --><script>x</script></p>c",
  )
  expect lines_of(source) == ["a b", "c"]
}

// These are from the HTML standard's chapter on rendering, apart from tables and their cells.
const blocks = "address article aside blockquote center details dialog dir div dl fieldset "
  + "figcaption figure footer form h1 h2 h3 h4 h5 h6 header hgroup legend li listing main menu nav "
  + "ol p pre search section summary ul xmp"

test "whatever a browser shows as a block has lines of its own" {
  tag = each(blocks.words().list())
  expect lines_of("1<{tag}>2</{tag}>3") == ["1", "2", "3"]
}

test "markup inside a number doesn't split it" {
  expect lines_of("12<span>3</span>&#45;4&amp;") == ["123-4&"]
}

test "a row is one line" {
  source = each(
    "<table><tr><th>a</th><td>1</td></tr><tr><th>b</th><td>2</td></tr></table>",
    "<table><tr><td><p>a</p></td>\n<td>\n<p>1</p></td><tr><td>b<td>2</table>",
    "<dl><dt>a</dt><dd>1</dd><dt>b</dt><dd>2</dd></dl>",
  )
  expect lines_of(source) == ["a\t1", "b\t2"]
}

test "a cell that's only for layout keeps its lines" {
  expect lines_of("<table><tr><td>a<br>b<p>c</p></td></tr></table>d") == ["a", "b", "c", "d"]
}

table Answer   | markup: Str                             | words: Str {
  filled       | "1"                                     | "1"
  paragraph    | "<p>1</p>"                              | "1"
  blank        | ""                                      | ""
  spaces       | "\n <br>"                               | ""
  quoted       | "<blockquote type=cite>2</blockquote>"  | ""
  after_quoted | "<blockquote type=cite>2</blockquote>1" | "1"
}

table Form | start: Str    | label: Str | answer: Str | end: Str {
  grid     | "<table><tr>" | "th"       | "td"        | "</tr></table>"
  list     | "<dl>"        | "dt"       | "dd"        | "</dl>"
}

test "each label has a line, with its own answer and no more" (rows: List<(Form, Answer)>) {
  var source = "", lines = List<Text>()
  for (form, answer) in rows {
    source.add("{form.start}<{form.label}>a</{form.label}>")
    source.add("<{form.answer}>{answer.markup}</{form.answer}>{form.end}")
    lines.push("a\t{answer.words}".trim())
  }

  expect lines_of("{source}<p>b</p>") == lines + ["b"]
}

test "a list's blank or quoted answer doesn't swallow the next label" {
  answer = each("", "<blockquote type=cite>Bo Ek</blockquote>")
  list = "<dl><dt>Grantor</dt><dd>{answer}</dd><dt>Parcel</dt><dd>12-345</dd>"
    + "<dt>Grantor</dt><dd>Zoë Lee</dd></dl>"
  expect message_in("{office_stamp}Content-Type: text/html\n\n{list}").details == deed_details
}

test "the next block isn't part of a parcel's number" {
  source = "<p>Grantor: Zoë Lee</p><section>Parcel: 12-345</section><footer>1/4/2027</footer>"
  expect details_in_html(source) == deed_details
}

// Markup whose text a reader wouldn't take for part of a number.
table Aside    | start: Str                                    | end: Str {
  raised       | "<sup>"                                       | "</sup>"
  lowered      | "<sub>"                                       | "</sub>"
  linked       | `<sup><a href="#note">`                       | "</a></sup>"
  deleted      | "<del>"                                       | "</del>"
  struck       | "<s>"                                         | "</s>"
  old_struck   | "<STRIKE>"                                    | "</STRIKE>"
  hidden       | "<span hidden>"                               | "</span>"
  template     | "<template>"                                  | "</template>"
  style_raised | `<span style="vertical-align:super">`         | "</span>"
  style_struck | `<span style="text-decoration:line-through">` | "</span>"
  undisplayed  | `<span style="display: none">`                | "</span>"
  invisible    | `<font style="visibility:hidden">`            | "</font>"
}

test "a raised, struck or hidden symbol is never read into a number" (aside: Aside, at: u8) {
  split = Int(at) % 7
  number = "12-345"[..split] + aside.start + each("1", "a", " 9") + aside.end + "12-345"[split..]
  found = details_in_html(each("Parcel: {number}", "<table><tr><td>Parcel<td><p>{number}</table>"))
  expect found.parcels.is_empty() and not found.refused.is_empty()
}

test "raised, struck or hidden text changes nothing outside a number" {
  aside = each(Aside.all)
  (start, end) = (aside.start, aside.end)
  source = each(
    "Parcel{start}*{end}: 12-345<br>Grantor: Zo{start}ë{end} Lee",
    "Parcel N{start}o{end}: 12-345{start}*{end}<br>Grantor{start}1{end}: {start}Zoë{end} Lee",
    "Parcel: {start}{end}12-345<br>{start}&gt; Parcel: 9{end}<br>Grantor: Zoë Lee",
    `Parcel: <img hidden><span style="vertical-align:baseline">12-345</span><br>Grantor: Zoë Lee`,
  )
  expect details_in_html(source) == deed_details
}

test "a mark that's raised by HTML doesn't make a rival's parcel into another" with scenarios {
  footnoted = typed_mail("09:00", "text/html", "Parcel: 12-345<sup>1</sup><br>Grantor: Ann Lee")
  with_tool(() => {
    text = report_on(footnoted + filing(stamp("10:00"), "12-345"))
    expect text.starts_with("RECORDING QUEUE: 1 filing\n")
    expect text.contains("  \"12-345‸1\" can't be read as one parcel number\n")
  })
}
