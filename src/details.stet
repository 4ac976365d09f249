// Finds a filing's parcel number and grantor in lines such as "Parcel No.: 12-345".
import unicode
import ./parcels { Parcel, fits_formats }

// Each parcel and grantor is listed once, as it was first spelled. `refused` has every value of a
// parcel's label that holds the message, in order.
pub data Details {
  parcels: List<Parcel> = [],
  refused: List<Refusal> = [],
  grantors: List<Text> = [],
}

pub data Refusal { value: Text, fault: Fault }

// An `unpaired` value is two cells of a table, in which a label can't be matched with its answer.
pub type Fault = unreadable | wrong_format | unpaired

// - A `numbered_parcel` may have the parcel's number in its label, as in "APN 12-345: 2.5 ac".
// - Nothing is read from a `grantee`, or an `other`, which is a mere heading. Each only serves to
//   end the field before it.
// - `unpaired_cells` stands for all the labels in two cells whose lines can't be paired.
pub type Label = parcel | numbered_parcel | grantor | grantee | other | unpaired_cells

// A label, and its answer.
pub type Field = (Label, Text)

// The fields of a line so far. `has_answer` means that a parcel or a grantor had one, before the
// last.
type Row { fields: List<Field> = [], has_answer: Bool = false }

type Column = first | later

table label_for(letters: Str) -> Label? {
  "parcel" or "parcelnumber" or "parcelno" or "parcelid" or "apn" => :parcel
  "parcels" or "parcelnumbers" or "parcelnos" or "parcelids" or "apns" => :parcel
  "grantor" or "grantors" or "grantorname" or "grantorsname" or "grantornames" => :grantor
  "grantee" or "grantees" or "granteename" or "granteesname" or "granteenames" => :grantee
  else => none
}

const label_ends = ascii_set(":\t")

// No parcel number can have this in it, so one that's spread over several cells is refused.
const between_cells = " | "

// This goes before text that a page sets apart, such as a footnote's raised digit. No parcel number
// can have it either, but it's left out of names, where "1st" often has raised letters.
pub const aside_mark = "‸"

// `unpaired` quotes each two cells of a table whose lines should have been paired, and couldn't be.
// They come last, so that they give the reason ahead of any other refused value.
pub fn find(texts: [Text], formats: [parcels.Format] = [], unpaired: [Text] = []) -> Details {
  claim result.all_fit(formats)

  rows = texts.flat_map(text => rows_in(text))
  collect(all_fields(rows, unpaired), formats)
}

fn all_fields(rows: [Str], unpaired: [Text]) -> List<Field> {
  var fields = rows.flat_map(row => fields_in(row))
  for cells in unpaired { fields.push((:unpaired_cells, cells)) }
  fields
}

pub spec fn Details.all_fit(self, formats: [parcels.Format]) -> Bool {
  every parcel in @parcels { fits_formats(parcel.written, formats) }
}

// Quoted lines can be added, removed or changed anywhere, and the same details are found.
pub proof fn quoted_lines_are_ignored(
  a: [Text],
  b: [Text],
  formats: [parcels.Format],
  unpaired: [Text],
) {
  require a.size == b.size
  require every i in 0..a.size { own_lines(a[i].lines()) == own_lines(b[i].lines()) }

  claim find(a, formats, unpaired) == find(b, formats, unpaired)

  prove every i in 0..a.size { rows_in(a[i]) == rows_in(b[i]) } by {
    only_own_lines_have_labels(a[i].lines())
    only_own_lines_have_labels(b[i].lines())
  }

  prove a.map(text => rows_in(text)) == b.map(text => rows_in(text))
}

proof fn only_own_lines_have_labels(lines: [Str]) {
  claim own_lines(lines).filter_map(line => row_in(line)) == lines.filter_map(line => row_in(line))

  if lines.size > 0 { only_own_lines_have_labels(lines[..lines.size - 1]) }
}

spec fn own_lines(lines: [Str]) -> [Str] { lines.filter(line => not is_quoted(line)) }

pub fn collect(values: [Field], formats: [parcels.Format]) -> Details {
  claim result.all_fit(formats)

  // A number that fits is always kept, and the formats never refuse it.
  claim every (label, value) in values {
    if label is :parcel and parcels.parse(value) is some(parcel) and fits_formats(value, formats) {
      result.parcels.any(kept => kept.normalized == parcel.normalized)
    }
  }

  claim every refusal in result.refused {
    match refusal.fault {
      :wrong_format =>
        parcels.parse(refusal.value) is not none and not fits_formats(refusal.value, formats)
      :unreadable =>
        parcels.parse(refusal.value) is none or values.has((:numbered_parcel, refusal.value))
      :unpaired => values.has((:unpaired_cells, refusal.value))
    }
  }

  // No value with a digit is dropped: if it isn't kept as a number, it's kept as refused.
  claim every (label, value) in values {
    is_number = parcels.parse(value) is not none and fits_formats(value, formats)
    if label is :numbered_parcel | :unpaired_cells
        or (label is :parcel and parcels.has_digit(value) and not is_number) {
      result.refused.any(refusal => refusal.value == value)
    }
  }

  var found = Details {}, seen_parcels = Set<Text>(), seen_grantors = Set<Text>()
  for (label, value) in values {
    match label {
      :parcel => if parcels.parse(value) is some(parcel) {
        if not parcel.fits(formats) {
          found.refused.push(Refusal { value, fault: :wrong_format })
        } else if seen_parcels.add(parcel.normalized) {
          found.parcels.push(parcel)
        }
      } else if parcels.has_digit(value) {
        // Without a digit, it's only a remark such as "see the attached sheet".
        found.refused.push(Refusal { value, fault: :unreadable })
      }
      :numbered_parcel => found.refused.push(Refusal { value, fault: :unreadable })
      :unpaired_cells => found.refused.push(Refusal { value, fault: :unpaired })
      :grantor => {
        name = value.replace(aside_mark, "")
        if not name.is_empty() and seen_grantors.add(unicode.name_key(name)) {
          found.grantors.push(name)
        }
      }
      :grantee | :other => {}
    }
  }

  found
}

// Reads `value` as it would be read after "Parcel:" in a message, where it has to be the only
// field.
pub fn parcel_in(value: Str) -> Parcel? {
  var row = Row { fields: [(:parcel, "")] }
  for index, cell in value.split('\t') {
    if index == 0 { row.add_answer(cell) } else { row.add_cell(cell, :later) }
  }

  [(_, answer)] = row.fields else return none
  parcels.parse(answer)
}

// Whether a line that ends a cell leaves a parcel or a grantor to be answered in the next cell.
pub fn awaits_answer(line: Str) -> Bool {
  not is_quoted(line)
    and fields_in(without_bullet(line)).last() is some((:parcel | :grantor, value))
    and value.is_empty()
}

fn rows_in(text: Str) -> List<Str> { text.lines().filter_map(line => row_in(line)) }

// Returns the line without its bullet, if it may have fields. With no colon or tab it's only prose,
// and a quoted line is from an earlier message, so it says nothing about this filing.
fn row_in(line: Str) -> Str? {
  if line.find_in(label_ends) is none or is_quoted(line) { return none }
  row = without_bullet(line)
  if row.find_in(label_ends) is none { none } else { row }
}

// All that comes before the first letter counts as the bullet, even if it's several cells.
fn without_bullet(line: Str) -> Str {
  unicode.split_prefix_where(line, c => not unicode.is_letter(c)).1
}

// Tabs separate the cells.
fn fields_in(text: Str) -> List<Field> {
  var row = Row {}
  for index, cell in text.split('\t') {
    row.add_cell(cell, if index == 0 { :first } else { :later })

    // A line that begins this way is refused whole, as it was written.
    if index == 0 and row.last_label() == :numbered_parcel {
      return [(:numbered_parcel, trimmed(text))]
    }
  }

  take row.fields
}

// A cell that begins with a label starts a field, and any other adds to the answer before it.
fn Row.add_cell(edit self, cell: Str, column: Column) {
  (start, after_colon) = cell.cut(':')
  label = @label_in(start, column) else return @add_answer(cell)

  if @fields.last() is some((previous, value)) and is_answer(previous, value) { @has_answer = true }
  counts = column is :first or @has_answer or counts_in_any_cell(label, cell)
  @fields.push((if counts { label } else { :other }, ""))
  @add_answer(if label is :numbered_parcel { cell } else { after_colon else "" })
}

// `start` is a cell, up to any colon.
fn Row.label_in(self, start: Str, column: Column) -> Label? {
  label = try label_of(start)
  if not has_long_number(start) { return label }

  // After a parcel's label, a cell such as "APN 12-345" is part of its answer, and is refused as
  // that.
  if label is :parcel and @last_label() != :parcel { return :numbered_parcel }

  // A grantor's or a grantee's label can only have a long number where it begins the line.
  if column is :first { label } else { none }
}

fn Row.last_label(self) -> Label? { @fields.last()?.0 }

// What comes before the row's first label answers nothing.
fn Row.add_answer(edit self, answer: Str) {
  edit field = @fields.last() else return
  if not is_filled_in(answer) { return }
  if not field.1.is_empty() { field.1.add(between_cells) }
  field.1.add(trimmed(answer))
}

// Until a label has had an answer, this may be a row of headings, as in "Date | Grantor | Address".
fn counts_in_any_cell(label: Label, cell: Str) -> Bool {
  not is_quoted(cell) and match label {
    :parcel | :numbered_parcel => true
    :grantor => cell.has(':')
    :grantee | :other | :unpaired_cells => false
  }
}

fn is_answer(label: Label, value: Str) -> Bool {
  match label {
    :parcel => parcels.has_digit(value)
    :numbered_parcel | :grantor => not value.is_empty()
    :grantee | :other | :unpaired_cells => false
  }
}

// Mail programs write bold text between asterisks.
fn trimmed(value: Str) -> Str {
  unicode.trim_where(value, c => c.is_space() or c is ':' | '*' | '\u{a0}')
}

fn label_of(text: Str) -> Label? {
  letters = text.bytes.filter(c => c.is_letter()).lower_ascii()
  label_for(try letters.utf8())
}

// One or two digits only count the labels, as in "Parcel 1".
fn has_long_number(label: Str) -> Bool { label.chars.filter(unicode.is_digit).size > 2 }

pub fn is_quoted(line: Str) -> Bool {
  claim if line.starts_with(">") { result }
  claim if result { line.has('>') }

  for c in line.chars {
    if not c.is_space() { return c == '>' }
  }

  false
}

// A form that was left blank has only a line, as in "Grantor: ______".
pub fn is_filled_in(value: Str) -> Bool {
  value.chars.any(c => unicode.is_letter(c) or unicode.is_digit(c))
}
