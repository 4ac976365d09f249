// Lays out a page's words in lines and cells, and writes them out one table's row at a time. What's
// between two rows counts as a row too, and what's before a row's first cell counts as a cell.
import ./table_rows { Reading }

// `written` has the rows that have ended. `lines` are those that the page shows in this row so far,
// including blank ones.
pub type Layout {
  written: Reading = Reading { text: "", unpaired: [] },
  lines: List<Line> = [],
  words: Text = "",
  cursor: Cursor = :in_new_cell,
  gap: Gap = :nothing,
}

// The `gap` before a line only counts if its row isn't paired. The line's text is in the layout's
// `words`, from `start` up to the next line, since a Text for each would make a tall cell slow.
type Line { begins_cell: Bool, gap: Gap = :nothing, start: Size }

// Where the next words go. A line or a cell is only made once there's something to show in it.
type Cursor = in_last_line | in_new_line | in_new_cell

// What goes before the next words. It waits for them, because a cell that begins first replaces a
// line break with a tab. That keeps a label beside its value when each cell holds a paragraph, as
// Word writes them.
table Gap   | text: Str {
  nothing   | ""
  new_line  | "\n"
  next_cell | "\t"
}

pub fn Layout.new() -> Layout { Layout {} }

// Any run of whitespace is shown as one space.
pub fn Layout.add_words(edit self, text: Str) {
  if @is_part_of_gap(text) {
    // The page still shows a line for a no-break space.
    if not text.trim().is_empty() { @begin_line() }
    return
  }

  if not text.chars.all(is_collapsible) { @begin_line() }
  var follows_space = @gap is :nothing and @words.ends_with(" ")
  @close_gap()
  for c in text.chars {
    if not is_collapsible(c) { @words.push_char(c) } else if not follows_space { @words.push(' ') }
    follows_space = is_collapsible(c)
  }
}

// Whitespace is shown as it's written.
pub fn Layout.add_preformatted(edit self, text: Str) {
  if @is_part_of_gap(text) {
    for _ in 0..text.count("\n") { @add_line_break() }
    return
  }

  for piece in text.split_inclusive('\n') {
    @begin_line()
    @close_gap()
    @words.add(piece)
    if piece.ends_with("\n") { @end_line() }
  }
}

// Unlike the edge of a block, a line break makes a line even if there's nothing in it.
pub fn Layout.add_line_break(edit self) {
  @begin_line()
  @add_block_edge()
}

pub fn Layout.add_block_edge(edit self) {
  @end_line()
  if @gap is :nothing { @gap = :new_line }
}

// This break isn't a gap, so no cell replaces it.
pub fn Layout.add_preformatted_edge(edit self) {
  @words.push('\n')
  @end_line()
}

pub fn Layout.begin_cell(edit self) {
  @cursor = :in_new_cell
  @gap = :next_cell
}

// A definition goes on its term's line.
pub fn Layout.begin_definition(edit self) {
  if @cursor is :in_new_line { @cursor = :in_last_line }
  @gap = :next_cell
}

// If a cell or a definition was blank, the words that follow it aren't its answer.
pub fn Layout.end_cell(edit self) {
  if @gap is :next_cell { @gap = :new_line }
}

pub fn Layout.end_row(edit self) {
  if @paired_row() is some(paired) {
    @written.text.add(paired.text)
    @written.unpaired.extend(paired.unpaired)
  } else {
    @write_run_together()
  }

  @written.text.push('\n')
  @lines.clear()
  @words.clear()
  @cursor = :in_new_cell
}

pub fn Layout.finish(take self) -> Reading {
  @end_row()
  take @written
}

fn Layout.write_run_together(edit self) {
  var done = 0
  for line in @lines {
    if line.gap is :nothing { continue }
    @written.text.add(@words[done..line.start])
    @written.text.add(line.gap.text)
    done = line.start
  }

  @written.text.add(@words[done..])
}

// Pairing takes two cells that each have a second line, which most rows don't.
fn Layout.paired_row(self) -> Reading? {
  var tall_cells = 0
  for at in 1..@lines.size {
    if @lines[at - 1].begins_cell and not @lines[at].begins_cell { tall_cells += 1 }
  }

  if tall_cells < 2 { return none }

  var cells = List<List<Str>>()
  for at, line in @lines {
    if line.begins_cell { cells.push([]) }
    end = @lines.get(at + 1)?.start else @words.size
    cells[cells.size - 1].push(@words[line.start..end].trim())
  }

  table_rows.pair_lines(cells)
}

fn is_collapsible(c: Char) -> Bool { c is ' ' | '\t' | '\r' | '\n' }

// Blank text between two blocks or cells, such as the source's indent, isn't kept.
fn Layout.is_part_of_gap(self, text: Str) -> Bool { @gap is not :nothing and text.is_blank() }

// Makes the line that the cursor is in, if it isn't there yet.
fn Layout.begin_line(edit self) {
  if @cursor is :in_last_line { return }
  @lines.push(Line { begins_cell: @cursor is :in_new_cell, start: @words.size })
  @cursor = :in_last_line
}

fn Layout.end_line(edit self) {
  if @cursor is :in_last_line { @cursor = :in_new_line }
}

// A gap can also fall inside a line, as it does between a term and its definition.
fn Layout.close_gap(edit self) {
  if edit @lines.last() is some(line) and line.start == @words.size {
    line.gap = @gap
  } else {
    @words.add(@gap.text)
  }

  @gap = :nothing
}
