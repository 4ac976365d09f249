// Pairs labels with their answers, in a table's row whose cells have several lines.
import unicode
import ./details

// The lines that a page shows in a cell, including blank ones.
type Cell = List<Str>

// `text` has a tab between the parts that are side by side. `unpaired` quotes each two cells that
// should have been paired, but whose counts of lines differ.
pub data Reading { text: Text, unpaired: List<Text> }

// How a cell is read with the next. If it runs on, its last line is beside the next one's first.
type Joint = runs_on | paired | unpaired | apart

// Returns none if there's nothing to pair, so that every cell runs on.
pub fn pair_lines(row: [Cell]) -> Reading? {
  cells = row
    .map(cell => cell.filter(line => not details.is_quoted(line)))
    .filter(cell => cell.any(line => details.is_filled_in(line)))
  joints = joints_between(cells)
  if joints.all(joint => joint is :runs_on) { return none }

  var reading = Reading { text: "", unpaired: [] }, lines = List<Text>()
  for at, cell in cells {
    lines.grow_to(cell.size, "")
    for index, line in cell { lines[index].add("{line}\t") }

    joint = joints.get(at) else :apart
    if joint is :paired { continue }
    if joint is :unpaired {
      reading.unpaired.push("{quoted(cell)} | {quoted(cells[at + 1])}")
    }

    reading.text.add(lines.filter(line => not is_blank(line)).join("\n"))
    if joint is not :runs_on { reading.text.push('\n') }
    lines.clear()
  }

  reading
}

fn joints_between(cells: [Cell]) -> List<Joint> {
  // `lead` is what runs on into the left cell's first line.
  var joints = List<Joint>(), lead = ""
  for at in 1..cells.size {
    joint = joint_between(lead, cells[at - 1], cells[at], joints.last() is some(:paired))
    if cells[at - 1].size > 1 or joint is not :runs_on { lead.clear() }
    if joint is :runs_on { lead.add("{cells[at - 1].last() else ""}\t") }
    joints.push(joint)
  }

  joints
}

fn joint_between(lead: Str, left: Cell, right: Cell, follows_pair: Bool) -> Joint {
  if left.size > 1 and awaits_answer(lead, left) {
    return if right.size == 1 {
      :runs_on
    } else if match_up(left, right) {
      :paired
    } else {
      :unpaired
    }
  }

  if not follows_pair { return :runs_on }

  // A further column adds to the answers, as it would in a row of one line, unless it has labels.
  has_labels = right.any(line => line.has(':')) or awaits_answer("", right)
  if match_up(left, right) and not has_labels { :paired } else { :apart }
}

fn awaits_answer(lead: Str, cell: Cell) -> Bool {
  details.awaits_answer("{lead}{cell[0]}") or cell[1..].any(line => details.awaits_answer(line))
}

// Blank lines at the end of the longer cell don't count.
fn match_up(left: Cell, right: Cell) -> Bool {
  shared = min(left.size, right.size)
  left[shared..].all(is_blank) and right[shared..].all(is_blank)
}

fn quoted(cell: Cell) -> Text { cell.filter(line => not is_blank(line)).join(" / ") }

fn is_blank(line: Str) -> Bool { unicode.trim(line).is_empty() }
