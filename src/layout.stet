// Lays out a page's words in lines and cells, and writes them out one table's row at a time. What's
// between two rows counts as a row too, and what's before a row's first cell counts as a cell.
import ./table_rows { Reading }

// `row` has the lines that the page shows in each cell so far, including blank ones. A row whose
// lines aren't paired reads as all of them run together, so each keeps the gap that came before it.
pub type Layout {
  written: Reading = Reading { text: "", unpaired: [] },
  row: List<List<Text>> = [],
  cursor: Cursor = :in_new_cell,
  gap: Gap = :nothing,
}

// Where the next words go. A line or a cell is only made once there's something to show in it.
type Cursor = in_last_line | in_new_line | in_new_cell

// What goes before the next words. It waits for them, because a cell that begins first replaces a
// line break with a tab. That keeps a label beside its value when each cell holds a paragraph, as
// Word writes them.
table Gap   | text: Str {
  nothing   | ""
  new_line  | "\n"
  next_cell | "\t"
}

const spaces = ascii_set(" \t\r\n")

pub fn Layout.new() -> Layout { Layout {} }

// Any run of whitespace is shown as one space.
pub fn Layout.add_words(edit self, words: Str) {
  if @is_part_of_gap(words) {
    // The page still shows a line for a no-break space.
    if not words.trim().is_empty() { @begin_line() }
    return
  }

  if not words.bytes.all(c => spaces.has(c)) { @begin_line() }
  gap = replace(edit @gap, :nothing)
  edit line = @last_line() else return
  line.add(gap.text)
  for c in words.chars {
    if c is not ' ' | '\t' | '\r' | '\n' {
      line.push_char(c)
    } else if not line.ends_with(" ") {
      line.push(' ')
    }
  }
}

// Whitespace is shown as it's written.
pub fn Layout.add_preformatted(edit self, words: Str) {
  if @is_part_of_gap(words) {
    for _ in 0..words.count("\n") { @add_line_break() }
    return
  }

  var rest = words
  while not rest.is_empty() {
    size = (rest.find('\n') else rest.size - 1) + 1
    gap = replace(edit @gap, :nothing)
    @begin_line()
    edit line = @last_line() else panic("a line was begun")
    line.add(gap.text)
    line.add(rest[..size])
    if line.ends_with("\n") { @end_line() }
    rest = rest[size..]
  }
}

// Unlike the edge of a block, a line break makes a line even if there's nothing in it.
pub fn Layout.add_line_break(edit self) {
  @begin_line()
  @add_block_edge()
}

pub fn Layout.add_block_edge(edit self) {
  @end_line()
  if @gap is :nothing { @gap = :new_line }
}

// This break isn't a gap, so no cell replaces it.
pub fn Layout.add_preformatted_edge(edit self) {
  if edit @last_line() is some(line) { line.push('\n') }
  @end_line()
}

pub fn Layout.begin_cell(edit self) {
  @cursor = :in_new_cell
  @gap = :next_cell
}

// A definition goes on its term's line.
pub fn Layout.begin_definition(edit self) {
  if @cursor is :in_new_line { @cursor = :in_last_line }
  @gap = :next_cell
}

// If a cell or a definition was blank, the words that follow it aren't its answer.
pub fn Layout.end_cell(edit self) {
  if @gap is :next_cell { @gap = :new_line }
}

pub fn Layout.end_row(edit self) {
  if @paired_row() is some(paired) {
    @written.text.add(paired.text)
    @written.unpaired.extend(paired.unpaired)
  } else {
    for cell in @row {
      for line in cell { @written.text.add(line) }
    }
  }

  @written.text.push('\n')
  @row.clear()
  @cursor = :in_new_cell
}

pub fn Layout.finish(take self) -> Reading {
  @end_row()
  take @written
}

fn Layout.paired_row(self) -> Reading? {
  if @row.count(cell => cell.size > 1) < 2 { return none }
  table_rows.pair_lines(@row.map(cell => cell.map(line => line.trim())))
}

fn Layout.is_part_of_gap(self, words: Str) -> Bool { @gap is not :nothing and words.is_blank() }

// Makes the line that the cursor is in, if it isn't there yet.
fn Layout.begin_line(edit self) {
  match replace(edit @cursor, :in_last_line) {
    :in_last_line => {}
    :in_new_line => @row[@row.size - 1].push("")
    :in_new_cell => @row.push([""])
  }
}

fn Layout.end_line(edit self) {
  if @cursor is :in_last_line { @cursor = :in_new_line }
}

fn Layout.last_line(self) -> edit Text? { (try @row.last()).last() }
