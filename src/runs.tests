// Runs the real main on a simulated machine, and reads what it printed and wrote.
import time
import server/scenarios { CommandResult, move_clock, read_file, run_command, write_file }
import ./input { Files }
import ./journal { Stamp }
import ./journal_file { JournalFile }
import ./losses
import ./main
import ./matching
import ./model { check_reports, check_summary }
import ./networks { march }
import ./reports { Report }
import ./samples { hour }
import ./timing { Timing }
import ./update { Update }
import ./worlds { World }

pub const example_products: [u8] = embed "../example/products.csv"
pub const example_routes: [u8] = embed "../example/routes.csv"
pub const example_dispatches: [u8] = embed "../example/dispatches.csv"
pub const example_receipts: [u8] = embed "../example/receipts.csv"

pub const friday = "in --as-of 2025-03-07T18:00:00-06:00"
pub const next_week = "in --as-of {march(11, 0)}"

// The folder `in` starts with the example's files, and the clock is at 1 April 2025.
pub fn with_tool(scene: fn()) {
  files: [(Str, [u8]); 4] = [
    ("in/products.csv", example_products),
    ("in/routes.csv", example_routes),
    ("in/dispatches.csv", example_dispatches),
    ("in/receipts.csv", example_receipts),
  ]
  scenarios.run(main.main, autostart: false, files: files, () => {
    today = time.parse("2025-04-01T00:00:00Z") else panic("that's a time")
    move_clock(today - Clock.now())
    scene()
  })
}

// The cells of the summary's row for all routes.
pub fn totals(command: Str) -> Text {
  result = run_command(command)
  row = result.stdout.lines().first_where(line => line.starts_with("All routes"))
    else return result.stderr
  row.words().list()[2..].join(" ")
}

// The units at the wrong stop, as another variant, on the wrong transfer and unexplained.
pub fn findings(command: Str) -> Text {
  rows = run_command(command).stdout.lines()
  rows.last_items(4).map(row => Text(row.words().list().reversed()[1])).join(" ")
}

// A report's rows, without its header.
pub fn rows_of(name: Str) -> List<Text> {
  report = read_file("reports/{name}.csv") else panic("the report was written")
  report.lines()[1..].map(row => Text(row))
}

// Generated worlds

pub fn run_on(world: World) -> CommandResult {
  files = world.files()
  write_file("in/products.csv", files.products)
  write_file("in/routes.csv", files.routes)
  write_file("in/dispatches.csv", files.dispatches)
  write_file("in/receipts.csv", files.receipts)
  run_command(
    "in --as-of {hour(world.as_of)} --grace {world.grace}h --early {world.early}h --out out"
  )
}

// Compares all that the command writes and prints with the slow model.
pub fn check_command(world: World) {
  result = run_on(world)
  expect result.exit_code == 0

  var written = List<Report>()
  for name in ["entries.csv", "lines.csv", "losses.csv", "surpluses.csv"] {
    written.push(Report { name, contents: read_file("out/{name}") else "" })
  }

  check_reports(world, written)
  check_summary(result.stdout, written)
}

// What the command would write for a generated world. `files` stand in for the world's own, and
// `posted` is the text of a journal.
pub fn reports_for(world: World, files: Files? = none, posted: Text? = none) -> List<Report> {
  timing = Timing { as_of: hour(world.as_of), grace: world.grace * 1h, early: world.early * 1h }
  records = input.parse(files else world.files(), timing.as_of, now: hour(1_000))
  ledger = matching.reconcile(records.lines, records.receipts, timing)
  as_of = Stamp { typed: "{timing.as_of}", moment: timing.as_of }
  update = posted.map(text => {
    Update.new(JournalFile.parse("posted.csv", text), records.routes, ledger, as_of)
  })

  reports.all(ledger, losses.by_route(records.routes, ledger), update)
}

// Posting every morning

// Runs at 07:00 on a day of March, and writes to a folder such as day7.
pub fn morning(day: Int, journal: Str = "posted.csv") -> CommandResult {
  run_command("in --as-of {march(day, 7)} --posted {journal} --out day{day}")
}

// The entries, units and value in each row of the summary's third table.
pub fn to_post(result: CommandResult) -> Text {
  if result.exit_code != 0 { return result.stderr }
  lines = result.stdout.lines()
  header = lines.find_where(line => line.starts_with("To post")) else panic("there's such a table")
  lines[header + 1..header + 5].map(row => row.words().list().last_items(3).join(" ")).join("; ")
}

pub const nothing_to_post = "0 0 0.00; 0 0 0.00; 0 0 0.00; 0 0 0.00"

// The rows of that day's entries.csv, without their `as_of`.
pub fn entered_on(day: Int) -> List<Text> {
  report = read_file("day{day}/entries.csv") else panic("the report was written")
  report.lines()[1..].map(row => Text(row.trim_suffix(",{march(day, 7)}")))
}

// The exit code and the message of a run that writes nothing.
pub fn refusal(day: Int = 9) -> Text {
  result = morning(day)
  expect result.stdout == "" and read_file("day{day}/entries.csv") is none
  "{result.exit_code} {result.stderr.trim_prefix("transfers: ").trim()}"
}

// The summary's last line.
pub fn left_standing_line(count: Str) -> Text {
  "\nEntries left standing on routes outside the export: {count}\n"
}
