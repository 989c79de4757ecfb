// These tests run the real main on a simulated machine, on the files in example/.
import time
import server/scenarios {
  CommandResult, check_all_or_nothing, check_concurrent, move_clock, read_file, run_command,
  write_file,
}

const products: [u8] = embed "../example/products.csv"
const routes: [u8] = embed "../example/routes.csv"
const dispatches: [u8] = embed "../example/dispatches.csv"
const receipts: [u8] = embed "../example/receipts.csv"
const expected_summary: [u8] = embed "../test/expected/summary.txt"
const expected_reports = embed "../test/expected/reports/"

const friday = "in --as-of 2025-03-07T18:00:00-06:00"

fn with_tool(scene: fn()) {
  files: [(Str, [u8]); 4] = [
    ("in/products.csv", products),
    ("in/routes.csv", routes),
    ("in/dispatches.csv", dispatches),
    ("in/receipts.csv", receipts),
  ]
  scenarios.run(main, autostart: false, files: files, () => {
    today = time.parse("2025-04-01T00:00:00Z") else panic("that's a time")
    move_clock(today - Clock.now())
    scene()
  })
}

// The cells of the summary's row for all routes.
fn totals(command: Str) -> Text {
  result = run_command(command)
  row = result.stdout.lines().first_where(line => line.starts_with("All routes"))
    else return result.stderr
  row.words().list()[2..].join(" ")
}

test "the example's summary" with scenarios {
  with_tool(() => {
    expect run_command(friday) == CommandResult { stdout: expected_summary.utf8_lossy() }
  })
}

test "--grace and --early change the deadlines" with scenarios {
  with_tool(() => {
    // With four days to enter receipts, neither GDL's oil nor QRO's second coffee is overdue yet.
    expect totals("{friday} --grace 96h") == "1,168 950 0 218 0 0.00"

    write_file("in/receipts.csv", concat([
      receipts,
      "H-1,HMO,T-301,CAFE-500,120,2025-03-08T07:00:00-07:00",
    ]))
    sunday = "in --as-of 2025-03-09T00:00:00Z"
    expect totals(sunday) == "1,168 986 48 120 14 13,460.00"
    expect totals("{sunday} --early 2h") == "1,168 1,106 48 0 14 13,460.00"
  })
}

test "rows after --as-of are left out, with a warning" with scenarios {
  with_tool(() => {
    tuesday = "in --as-of 2025-03-04T08:15:00-06:00"
    expect totals(tuesday) == "1,048 938 0 110 0 0.00"
    expect run_command(tuesday).stderr
      == "transfers: left out 1 dispatch row and 2 receipt rows dated after --as-of\n"
  })
}

test "a time in the future can't write off goods that aren't yet due" with scenarios {
  with_tool(() => {
    expect run_command("in --as-of 2026-03-07T18:00:00-06:00") == CommandResult {
      exit_code: 2,
      stderr: "transfers: --as-of is in the future, so goods that aren't yet due could be written off\n",
    }
  })
}

test "each way to fail has its exit code" with scenarios {
  with_tool(() => {
    expect run_command("in").exit_code == 2
    expect run_command("{friday} --grace=-1h").exit_code == 2
    expect run_command("x --as-of 2025-03-07T18:00:00Z") == CommandResult {
      exit_code: 2,
      stderr: "transfers: \"x/products.csv\": no such file or folder\n",
    }

    write_file("in/products.csv", "sku,family,unit_cost\n")
    expect run_command(friday) == CommandResult {
      exit_code: 1,
      stderr: "transfers: dispatches.csv, line 2: product ACEITE-1L isn't in products.csv\n",
    }
  })
}

test "the example's reports" with scenarios {
  with_tool(() => {
    expect run_command("{friday} --out reports").exit_code == 0
    for (name, contents) in expected_reports {
      expect read_file("reports/{name}") == contents.utf8()
    }
  })
}

test "the reports never replace other files" with scenarios {
  with_tool(() => {
    expect run_command("{friday} --out in") == CommandResult {
      exit_code: 3,
      stderr: "transfers: can't write the reports: in: it already exists\n",
    }

    expect read_file("in/routes.csv") == routes.utf8() and read_file("in/entries.csv") is none
  })
}

test "what a clerk typed can't run as a formula" with scenarios {
  with_tool(() => {
    write_file("in/receipts.csv", concat([
      receipts,
      "X,MTY,\"=SUM(1,2)\",TV-50,1,2025-03-06T00:00:00Z",
    ]))
    _ = run_command("{friday} --out reports")
    expect read_file("reports/surpluses.csv")?.lines().last()
      == `"X","MTY","'=SUM(1,2)","TV-50","1","6499.00"`
  })
}

test "whatever fails, the reports are all there or none is" with scenarios {
  with_tool(() => check_all_or_nothing("{friday} --out reports"))
}

test "two runs at once never mix their reports" with scenarios {
  with_tool(
    () => check_concurrent("{friday} --out reports", "{friday} --grace 96h --out reports", busy: [
      "busy", "in progress",
    ])
  )
}
