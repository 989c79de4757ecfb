// The command as a whole, and its options. Each rule's own tests are in a file that's named for it
// or for its module. They're built with runs.tests, networks.tests, samples.tests and worlds.tests.
import server/scenarios { CommandResult, read_file, run_command, write_file }
import ./runs { check_command, example_receipts, friday, totals, with_tool }
import ./worlds { World }

const expected_summary: [u8] = embed "../test/expected/summary.txt"
const expected_reports = embed "../test/expected/reports/"

test "the example's summary" with scenarios {
  with_tool(() => {
    expect run_command(friday) == CommandResult { stdout: expected_summary.utf8_lossy() }
  })
}

test "the example's reports" with scenarios {
  with_tool(() => {
    expect run_command("{friday} --out reports").exit_code == 0
    for (name, contents) in expected_reports {
      expect read_file("reports/{name}") == contents.utf8()
    }
  })
}

test "what the command writes and prints agrees with the model" (seed: u64) with scenarios {
  world = each(World.new(seed), World.with_mixed_up_numbers(seed))
  with_tool(() => check_command(world))
}

test "what a clerk typed can't run as a formula" with scenarios {
  with_tool(() => {
    write_file("in/receipts.csv", concat([
      example_receipts,
      "X,MTY,\"=SUM(1,2)\",TV-50,1,2025-03-06T00:00:00Z",
    ]))
    _ = run_command("{friday} --out reports")
    expect read_file("reports/surpluses.csv")?.lines().last()
      == `"X","MTY","'=SUM(1,2)","TV-50","1","6499.00"`
  })
}

// Options and exit codes

test "--grace and --early change the deadlines" with scenarios {
  with_tool(() => {
    // With four days to enter receipts, neither GDL's oil nor QRO's second coffee is overdue yet.
    expect totals("{friday} --grace 96h") == "1,168 950 0 218 0 0.00"

    write_file("in/receipts.csv", concat([
      example_receipts,
      "H-1,HMO,T-301,CAFE-500,120,2025-03-08T07:00:00-07:00",
    ]))

    // That receipt is two hours ahead of the plan, which only matters until the truck is due.
    before_due = "in --as-of 2025-03-08T08:00:00-07:00"
    expect totals(before_due) == "1,168 986 48 120 14 13,460.00"
    expect totals("{before_due} --early 2h") == "1,168 1,106 48 0 14 13,460.00"
    expect totals("in --as-of 2025-03-09T00:00:00Z") == "1,168 1,106 48 0 14 13,460.00"
  })
}

test "--grace can be 90 days, and no more" with scenarios {
  with_tool(() => {
    expect run_command("{friday} --grace 2160h").exit_code == 0
    expect run_command("{friday} --grace 129601m") == CommandResult {
      exit_code: 2,
      stderr: "transfers: --grace: can't be over 90 days (see --help)\n",
    }
  })
}

test "--as-of has to be a time" with scenarios {
  with_tool(() => {
    expect run_command("in --as-of 2025-03-07") == CommandResult {
      exit_code: 2,
      stderr: "transfers: --as-of has to be a time, such as 2027-06-04T08:00:00Z (see --help)\n",
    }
  })
}

test "a time in the future can't write off goods that aren't yet due" with scenarios {
  with_tool(() => {
    expect run_command("in --as-of 2026-03-07T18:00:00-06:00") == CommandResult {
      exit_code: 2,
      stderr: "transfers: --as-of is in the future, so goods that aren't yet due could be written off\n",
    }
  })
}

test "each way to fail has its exit code" with scenarios {
  with_tool(() => {
    expect run_command("in").exit_code == 2
    expect run_command("{friday} --grace=-1h").exit_code == 2
    expect run_command("x --as-of 2025-03-07T18:00:00Z") == CommandResult {
      exit_code: 2,
      stderr: "transfers: \"x/products.csv\": no such file or folder\n",
    }

    write_file("in/products.csv", "sku,family,unit_cost\n")
    expect run_command(friday) == CommandResult {
      exit_code: 1,
      stderr: "transfers: dispatches.csv, line 2: product ACEITE-1L isn't in products.csv\n",
    }
  })
}
