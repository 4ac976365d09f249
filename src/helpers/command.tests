// Runs the real main on a simulated machine, and reads its report.
import server/scenarios { CommandResult, run_command, write_file }
import ../main
import ./exports { filing }
import ./headers { stamp }

pub const office_option = "--server mail.county.example"

// The machine has a file named "in", with one filing.
pub fn with_tool(scene: fn()) {
  scenarios.run(main.main, autostart: false, files: [("in", filing(stamp("09:00"), "1"))], scene)
}

// Any `entries` are given as a file of corrections, named fixes.txt.
pub fn run_on(export: Str, formats: [Text] = [], entries: Str? = none) -> CommandResult {
  var options = formats.map(format => " --parcel-format '{format}'").join("")
  if entries is some(text) {
    write_file("fixes.txt", text)
    options.add(" --corrections fixes.txt")
  }

  run_command("{office_option}{options} -", input: export)
}

pub fn report_on(export: Str, formats: [Text] = [], entries: Str? = none) -> Text {
  outcome = run_on(export, formats, entries)
  expect outcome.exit_code == 0 and outcome.stderr == ""
  outcome.stdout
}

// Returns the Review cell of each row of the queue.
pub fn flags_in(text: Str) -> List<Text> {
  rows = text.cut_text("\n\n").0.lines()[1..]
  start = rows[0].find_bytes("Review") else panic("a Review column")
  end = rows[0].find_bytes("From") else panic("a From column")
  rows[1..].map(row => copy row[start..end].trim())
}

// Returns the time of day and the message of each row of the queue.
pub fn times_in(text: Str) -> List<Text> {
  text.cut_text("\n\n").0.lines()[2..].map(row => row.words().list()[2..4].join(" "))
}

// Returns the May name cell of each held message, which is empty if it has no such row.
pub fn may_name_cells(text: Str) -> List<Text> {
  text.split_text("\nMessage ").list()[1..].map(hold => {
    copy (hold.cut_text("  May name:").1 else "").cut('\n').0.trim()
  })
}

// Writes places in the queue, which count from 0, as the report does.
pub fn places_text(places: [Int]) -> Text { places.map(place => "#{place + 1}").join(", ") }
