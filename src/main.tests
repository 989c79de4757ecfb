// These tests run the real main on a simulated machine, on the files in example/.
import file_details
import server/scenarios {
  CommandResult, check_all_or_nothing, check_concurrent, read_file, run_command, write_file,
}
import ./model { check_reports, check_summary }
import ./networks {
  journal_of, leaves_cdmx, logged_at_gdl, march, oil_at_leon, oil_for_gdl, oil_for_leon,
  unlogged_at_leon, write_network,
}
import ./runs { example_receipts, example_routes, findings, friday, totals, with_tool }
import ./samples { hour }
import ./worlds { World }

const expected_summary: [u8] = embed "../test/expected/summary.txt"
const expected_reports = embed "../test/expected/reports/"

test "the example's summary" with scenarios {
  with_tool(() => {
    expect run_command(friday) == CommandResult { stdout: expected_summary.utf8_lossy() }
  })
}

fn run_on(world: World) -> CommandResult {
  files = world.files()
  write_file("in/products.csv", files.products)
  write_file("in/routes.csv", files.routes)
  write_file("in/dispatches.csv", files.dispatches)
  write_file("in/receipts.csv", files.receipts)
  run_command(
    "in --as-of {hour(world.as_of)} --grace {world.grace}h --early {world.early}h --out out"
  )
}

fn check_command(world: World) {
  result = run_on(world)
  expect result.exit_code == 0

  var written = List<Report>()
  for (name, _) in expected_reports {
    written.push(Report { name, contents: read_file("out/{name}") else "" })
  }

  check_reports(world, written)
  check_summary(result.stdout, written)
}

test "what the command writes and prints agrees with the model" (seed: u64) with scenarios {
  world = each(World.new(seed), World.with_mixed_up_numbers(seed))
  with_tool(() => check_command(world))
}

test "--grace and --early change the deadlines" with scenarios {
  with_tool(() => {
    // With four days to enter receipts, neither GDL's oil nor QRO's second coffee is overdue yet.
    expect totals("{friday} --grace 96h") == "1,168 950 0 218 0 0.00"

    write_file("in/receipts.csv", concat([
      example_receipts,
      "H-1,HMO,T-301,CAFE-500,120,2025-03-08T07:00:00-07:00",
    ]))

    // That receipt is two hours ahead of the plan, which only matters until the truck is due.
    before_due = "in --as-of 2025-03-08T08:00:00-07:00"
    expect totals(before_due) == "1,168 986 48 120 14 13,460.00"
    expect totals("{before_due} --early 2h") == "1,168 1,106 48 0 14 13,460.00"
    expect totals("in --as-of 2025-03-09T00:00:00Z") == "1,168 1,106 48 0 14 13,460.00"
  })
}

test "rows after --as-of are left out, with a warning" with scenarios {
  with_tool(() => {
    tuesday = "in --as-of 2025-03-04T08:15:00-06:00"
    expect totals(tuesday) == "1,048 938 0 110 0 0.00"
    expect run_command(tuesday).stderr
      == "transfers: left out 1 dispatch row and 2 receipt rows dated after --as-of\n"
  })
}

test "a dispatch that's left out doesn't keep a surplus from explaining anything" with scenarios {
  with_tool(() => {
    stops: List<Text> = [
      leaves_cdmx,
      "R1,3,LEON,{march(3, 15)},{march(3, 15)}",
      logged_at_gdl,
      "R2,1,CDMX,2025-03-10T05:00:00-06:00,",
      "R2,2,LEON,2025-03-10T15:00:00-06:00,",
    ]
    later = "T-1,R2,CDMX,LEON,OIL,100,2025-03-10T06:00:00-06:00"
    var sent: List<Text> = [oil_for_gdl]
    if each(false, true) { sent.push(later) }
    write_network(stops, sent, ["L-1,LEON,T-1,OIL,50,{march(3, 16)}"])
    expect totals(friday) == "50 0 50 0 0 0.00"
  })
}

test "a time in the future can't write off goods that aren't yet due" with scenarios {
  with_tool(() => {
    expect run_command("in --as-of 2026-03-07T18:00:00-06:00") == CommandResult {
      exit_code: 2,
      stderr: "transfers: --as-of is in the future, so goods that aren't yet due could be written off\n",
    }
  })
}

test "each way to fail has its exit code" with scenarios {
  with_tool(() => {
    expect run_command("in").exit_code == 2
    expect run_command("{friday} --grace=-1h").exit_code == 2
    expect run_command("x --as-of 2025-03-07T18:00:00Z") == CommandResult {
      exit_code: 2,
      stderr: "transfers: \"x/products.csv\": no such file or folder\n",
    }

    write_file("in/products.csv", "sku,family,unit_cost\n")
    expect run_command(friday) == CommandResult {
      exit_code: 1,
      stderr: "transfers: dispatches.csv, line 2: product ACEITE-1L isn't in products.csv\n",
    }
  })
}

test "the example's reports" with scenarios {
  with_tool(() => {
    expect run_command("{friday} --out reports").exit_code == 0
    for (name, contents) in expected_reports {
      expect read_file("reports/{name}") == contents.utf8()
    }
  })
}

test "the reports never replace other files" with scenarios {
  with_tool(() => {
    expect run_command("{friday} --out in") == CommandResult {
      exit_code: 3,
      stderr: "transfers: can't write the reports: in: it already exists (name a new folder "
        + "inside it)\n",
    }

    expect read_file("in/routes.csv") == example_routes.utf8()
      and read_file("in/entries.csv") is none
  })
}

test "what a clerk typed can't run as a formula" with scenarios {
  with_tool(() => {
    write_file("in/receipts.csv", concat([
      example_receipts,
      "X,MTY,\"=SUM(1,2)\",TV-50,1,2025-03-06T00:00:00Z",
    ]))
    _ = run_command("{friday} --out reports")
    expect read_file("reports/surpluses.csv")?.lines().last()
      == `"X","MTY","'=SUM(1,2)","TV-50","1","6499.00"`
  })
}

test "whatever fails, the reports are all there or none is" with scenarios {
  with_tool(() => check_all_or_nothing("{friday} --out reports"))
}

test "two runs at once never mix their reports" with scenarios {
  with_tool(
    () => check_concurrent("{friday} --out reports", "{friday} --grace 96h --out reports", busy: [
      "busy", "in progress",
    ])
  )
}

// Trucks that call at a site twice, or take their stops out of turn.

test "goods can be left at an earlier stop that the driver made after loading them" with scenarios {
  with_tool(() => {
    stops: List<Text> = ["R1,0,QRO,{march(3, 2)},{march(3, 10)}", leaves_cdmx, logged_at_gdl]
    write_network(stops, [oil_for_gdl], ["Q-1,QRO,T-2,OIL,50,{march(3, 11)}"])
    expect totals(friday) == "50 0 50 0 0 0.00"
    expect findings(friday) == "50 0 0 0"
  })
}

// A truck that takes goods from CDMX to LEON twice. Its first call there may not be logged.
fn two_runs(first_call: Str) -> List<Text> {
  [
    leaves_cdmx,
    "R1,2,LEON,{march(3, 8)},{first_call}",
    "R1,3,QRO,{march(3, 10)},{march(3, 10)}",
    "R1,4,GDL,{march(3, 12)},{march(3, 12)}",
    "R1,5,CDMX,{march(3, 15)},{march(3, 15)}",
    "R1,6,LEON,{march(3, 20)},{march(3, 20)}",
  ]
}

test "a surplus from before the truck went back for the goods hides no loss" with scenarios {
  with_tool(() => {
    write_network(
      two_runs(each(march(3, 8), "")),
      ["T-1,R1,CDMX,LEON,OIL,100,{march(3, 11)}"],
      ["G-1,GDL,,OIL,100,{march(3, 13)}"],
    )
    expect totals(friday) == "100 0 0 0 100 3,850.00"
    expect findings(friday) == "0 0 0 100"
  })
}

test "a receipt that's far ahead of the second run is for the truck that came" with scenarios {
  with_tool(() => {
    other_truck: List<Text> = [
      "R2,1,CDMX,{march(3, 5)},{march(3, 5)}",
      "R2,2,LEON,{march(3, 16)},{march(3, 16)}",
    ]
    write_network(
      two_runs(each(march(3, 8), "")) + other_truck,
      ["T-1,R1,CDMX,LEON,OIL,100,{march(3, 15)}", "T-2,R2,CDMX,LEON,OIL,100,{march(3, 6)}"],
      [oil_at_leon, "L-2,LEON,T-1,OIL,100,2025-03-06T09:00:00-06:00"],
    )
    expect totals(friday) == "200 200 0 0 0 0.00"
    expect findings(friday) == "0 0 100 0"
  })
}

// Files that have been through a spreadsheet or another system.

test "a no-break space after an id doesn't make it another id" with scenarios {
  with_tool(() => {
    pasted = "L-1,LEON\u{a0},T-1,OIL,100,{march(3, 16)}"
    write_network([leaves_cdmx, unlogged_at_leon], [oil_for_leon], [pasted])
    expect totals(friday) == "100 100 0 0 0 0.00"
  })
}

test "columns that aren't used may have the same name" with scenarios {
  with_tool(() => {
    write_network([leaves_cdmx, unlogged_at_leon], [oil_for_leon], [oil_at_leon])
    write_file("in/products.csv", "sku,name,family,name,unit_cost\nOIL,Aceite,,Abarrotes,38.50\n")
    expect totals(friday) == "100 100 0 0 0 0.00"
  })
}

// Arrivals that can't have happened yet.

test "an arrival with a mistyped year stops the run, and nothing is written" with scenarios {
  with_tool(() => {
    write_network(
      [leaves_cdmx, "R1,2,GDL,{march(3, 10)},2052-03-03T10:00:00-06:00"],
      ["T1,R1,CDMX,GDL,OIL,10,{march(3, 6)}"],
      ["G1,GDL,T1,OIL,8,{march(3, 11)}"],
    )
    expect run_command("in --as-of 2025-03-11T00:00:00-06:00 --out reports") == CommandResult {
      exit_code: 1,
      stderr: "transfers: routes.csv, line 3: arrived_at is more than 24 hours in the future\n",
    }

    expect read_file("reports/entries.csv") is none
  })
}

type HoursAhead = Int where -24 <= it <= 72

test "any stop may be logged up to a day ahead of the clock, and planned for any time" (
  seed: u64,
  row: u8,
  logged: HoursAhead,
  planned: u16,
) with scenarios {
  with_tool(() => {
    now = (Clock.now() - Moment.epoch()) / 1h
    var world = World.new(seed)
    at = Int(row) % world.visits.size
    world.visits[at].arrived = now + logged
    world.visits[at].due = now + planned
    if logged <= 24 {
      check_command(world)
    } else {
      result = run_on(world)
      expect result.exit_code == 1 and result.stdout == "" and read_file("out/lines.csv") is none
      expect result.stderr.starts_with("transfers: routes.csv, line {at + 2}: ")
    }
  })
}

test "--as-of has to be a time" with scenarios {
  with_tool(() => {
    expect run_command("in --as-of 2025-03-07") == CommandResult {
      exit_code: 2,
      stderr: "transfers: --as-of has to be a time, such as 2027-06-04T08:00:00Z (see --help)\n",
    }
  })
}

test "whatever fails, the new entries and their journal appear together" with scenarios {
  with_tool(() => {
    write_file("posted.csv", journal_of([]))
    check_all_or_nothing("{friday} --posted posted.csv --out reports")
  })
}

test "--grace can be 90 days, and no more" with scenarios {
  with_tool(() => {
    expect run_command("{friday} --grace 2160h").exit_code == 0
    expect run_command("{friday} --grace 129601m") == CommandResult {
      exit_code: 2,
      stderr: "transfers: --grace: can't be over 90 days (see --help)\n",
    }
  })
}

// Folders that are there already.

fn set_up_folder(path: Path, mode: Int, group: Int) {
  io.make_folders(path)
  file_details.chown(path, none, group)
  file_details.chmod(path, mode)
}

fn mode_and_group(path: Path) -> (Int, Int) {
  details = file_details.metadata(path, false) else panic("it's there")
  (details.mode, details.group)
}

test "the accountants' empty folder is refused, but not a new one inside it" with scenarios {
  with_tool(() => {
    set_up_folder("reports", 0o2770, 1234)
    result = run_command("{friday} --out reports")
    expect mode_and_group("reports") == (0o2770, 1234) and io.list_names("reports").is_empty()
    expect result == CommandResult {
      exit_code: 3,
      stderr: "transfers: can't write the reports: reports: it already exists (name a new folder "
        + "inside it)\n",
    }

    expect run_command("{friday} --out reports/friday").exit_code == 0
    expect mode_and_group("reports") == (0o2770, 1234)
  })
}

type Mode = Int where 0 <= it <= 0o7777

test "no run changes who may use a folder that was there" (mode: Mode, group: u16) with scenarios {
  out = each("shared", "shared/", "shared/.", "link", "link/", "shared/new", "link/new")
  with_tool(() => {
    set_up_folder("shared", mode, group)
    file_details.make_symlink("shared", "link")
    inode = io.stat("shared")?.inode
    _ = run_command("{friday} --out {out}")

    // A copy of the folder would lose its access list, so it has to be the same one.
    expect mode_and_group("shared") == (mode, group) and io.stat("shared")?.inode == inode
  })
}
