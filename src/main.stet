// transfers FOLDER --as-of TIME [--posted FILE] [--out FOLDER]
//
// Reconciles the goods sent and received between warehouses. Only this module reads or writes.
import cli
import file_trees
import io
import system
import ./csv_rows { Mistake }
import ./input
import ./journal { Stamp }
import ./journal_file { JournalFile }
import ./losses
import ./matching
import ./reports { Report }
import ./summary
import ./timing { Allowance, Grace, Timing }
import ./update { Update }

// Reconciles transfers between warehouses, and reports each route's true losses.
data Options {
  folder: cli.File,  // holds products.csv, routes.csv, dispatches.csv and receipts.csv
  as_of: Stamp,  // the time up to which the files are complete, as in 2025-03-07T18:00:00-06:00
  posted: cli.File?,  // the journal of all that's been posted, so that only changes are entered
  out: cli.File?,  // write the entries and reports to this new folder
  grace: Grace = 48h,  // how long a site has to enter a receipt
  early: Allowance = 1h,  // how long before the truck's arrival an ordinary receipt may be entered
}

Options is cli.Cli {
  folder as "FOLDER",
  as_of as "--as-of TIME",
  posted as "--posted FILE",
  out as "--out FOLDER",
  grace as "--grace DURATION",
  early as "--early DURATION"
}

// The ways that a run can fail. Each one holds the message for the user.
type Failure = bad_data(Text) | bad_option(Text) | read_failed(Text) | write_failed(Text)

fn bad_data(mistake: Mistake) -> Failure {
  :bad_data("{mistake.file}, line {mistake.line}: {mistake.message}")
}

fn read_records(folder: Path, as_of: Moment, now: Moment) -> input.Records {
  files = input.Files {
    products: io.read_text("{folder}/products.csv"),
    routes: io.read_text("{folder}/routes.csv"),
    dispatches: io.read_text("{folder}/dispatches.csv"),
    receipts: io.read_text("{folder}/receipts.csv"),
  } catch e {
    fail Failure.read_failed("{e}")
  }

  input.parse(files, as_of, now) catch e { fail bad_data(e) }
}

fn read_journal(path: Path, name: Str, as_of: Moment) -> JournalFile {
  // A run never goes back before one that has posted.
  claim if succeeds {
    every posting in result.journal.postings {
      if posting.as_of is some(made) { made.moment <= as_of }
    }
  }

  text = io.read_text(path) catch e { fail Failure.read_failed("{e}") }
  file = JournalFile.parse(name, text) catch e { fail bad_data(e) }
  if file.journal.latest() is some(latest) and as_of < latest.moment {
    fail Failure.bad_option(
      "--as-of is earlier than {latest} in {name}, so true losses could be reversed"
    )
  }

  file
}

// The folder appears whole or not at all. It never replaces files, which may be entries that have
// already been posted, or the input. Nor does it replace an empty folder, which would lose its
// group.
fn save_reports(folder: Path, files: [Report]) {
  found = io.stat(folder) catch e { fail Failure.write_failed("can't write the reports: {e}") }
  if found?.kind == :folder {
    fail Failure.write_failed(
      "can't write the reports: {folder}: it already exists (name a new folder inside it)"
    )
  }

  options = system.TreeOptions { max_total_bytes: Size.largest(), mode: 0o666 }
  file_trees.save_tree_with(folder, options, (edit tree) => {
    for file in files { tree.add_file(file.name, fill: add => add(file.contents)) }
  }) catch e {
    fail Failure.write_failed("can't write the reports: {e.operator_message()}")
  }
}

fn run(options: Options, now: Moment) {
  as_of = options.as_of.moment
  var posted: JournalFile? = none
  if options.posted is some(file) { posted = read_journal(file.path(), file.text(), as_of) }

  input.Records { routes, lines, receipts, later_lines, later_receipts } =
    take read_records(options.folder.path(), as_of, now)

  // A mistyped year would drop a row, so say how many were dropped.
  if later_lines + later_receipts > 0 {
    io.print_error(
      "transfers: left out {later_lines.with_noun("dispatch row", "dispatch rows")} and "
        + "{later_receipts.with_noun("receipt row", "receipt rows")} dated after --as-of"
    )
  }

  timing = Timing { as_of, grace: options.grace, early: options.early }
  ledger = matching.reconcile(lines, receipts, timing)
  totals = losses.by_route(routes, ledger)
  var update: Update? = none
  if take posted is some(file) {
    update = Update.new(file, routes, ledger, options.as_of) catch e { fail bad_data(e) }
  }

  if options.out is some(out) {
    save_reports(out.path(), reports.all(ledger, totals, update))
  }

  io.with_stdout(print => print(summary.text(ledger, totals, update))) catch e {
    fail Failure.write_failed("the summary is incomplete: {e}")
  }
}

// Prints the message on standard error, with any control characters escaped, and returns the code.
fn report_error(exit_code: u8, message: Str) -> u8 {
  io.report(exit_code, "transfers: {system.unquoted_line(message)}")
}

fn main() -> u8 {
  // Nothing falls due by a time that hasn't come yet.
  claim before matching.reconcile(_, _, timing) {
    any Clock.now returned now { timing.as_of <= now }
  }

  // No loss is held back by an arrival that's more than a day in the future.
  claim before matching.reconcile(lines, _, _) {
    any Clock.now returned now {
      every line in lines { line.route.is_logged_by(now + 24h) }
    }
  }

  options = cli.read<Options>("transfers") catch e { return cli.report(e) }
  now = Clock.now()
  if options.as_of.moment > now {
    return report_error(
      2,
      "--as-of is in the future, so goods that aren't yet due could be written off",
    )
  }

  run(options, now) catch failure {
    return match failure {
      :bad_data(message) => report_error(1, message)
      :bad_option(message) | :read_failed(message) => report_error(2, message)
      :write_failed(message) => report_error(3, message)
    }
  }

  0
}
