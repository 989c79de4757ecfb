import random
import time
import server/scenarios { CommandResult, read_file, run_command, write_file }
import ./csv_rows { Mistake }
import ./networks {
  leaves_cdmx, logged_at_gdl, march, oil_at_leon, oil_for_gdl, oil_for_leon, unlogged_at_leon,
  write_network,
}
import ./runs { check_command, findings, friday, run_on, totals, with_tool }
import ./samples { hour }
import ./worlds { World }

// Files that have these rows after their valid ones.
fn with_rows(
  products: Str = "",
  routes: Str = "",
  dispatches: Str = "",
  receipts: Str = "",
) -> Files {
  Files {
    products: "sku,family,unit_cost\nred,shirt,10.50\noil,,30\n{products}",
    routes: "route,stop,site,due_at,arrived_at\n"
      + "R1,20,B,2025-03-03T10:00:00Z,2025-03-03T05:00:00-06:00\n"
      + "R1,3,A,2025-03-03T06:00:00Z,\n{routes}",
    dispatches: "transfer,route,from,to,sku,quantity,dispatched_at\n"
      + "T1,R1,A,B,red,10,2025-03-03T06:00:00Z\n{dispatches}",
    receipts: "receipt,site,transfer,sku,quantity,received_at\n"
      + "G1,B,T1,red,9,2025-03-03T12:00:00Z\n{receipts}",
  }
}

fn records(files: Files) -> Records { parse(files, at(midnight), at(midnight)) }

fn at(text: Str) -> Moment { time.parse(text) else panic("that's a time") }

fn complaint(files: Files) -> Text {
  _ = records(files) catch e { return "{e.file}:{e.line}: {e.message}" }
  "none"
}

const noon = "2025-03-03T12:00:00Z"
const midnight = "2025-03-04T00:00:00Z"

test "stops go by their numbers, and times by their offsets" {
  line = records(with_rows()).lines[0]
  expect line.origin().site == "A" and line.origin().arrived_at is none
  expect line.destination().arrived_at == line.destination().due_at + 1h
}

test "a receipt may name no transfer, an unknown one or an unknown site" {
  receipts = records(with_rows(receipts: "G2,B, ,oil,1,{noon}\nG1,Z,T7,red,0,{noon}")).receipts
  expect receipts[0].route == "R1"
  expect receipts[1].transfer is none and receipts[1].route is none
  expect receipts[2].transfer == "T7" and receipts[2].route is none
}

test "a spreadsheet's habits are accepted" {
  products =
    "\u{feff}Name, Unit_Cost ,SKU,Family\r\n\"Playera, roja\", 10.5 , red ,\r\n,,,\r\n \r\n"
  expect records(Files { ..with_rows(), products }).lines[0].product.value
    == Product { sku: "red", family: none, unit_cost: 10.5 }
}

const spaces: List<Text> = ["", " ", "\t", "\n", "\u{a0}", "\u{200b}", "\u{202f}", "\u{3000}"]

// Rewrites each row of each file, including its header.
fn Files.map_rows(self, rewrite: fn(List<Text>) -> List<Text>) -> Files {
  texts = [@products, @routes, @dispatches, @receipts].map(text => {
    var out = csv.Writer.for_programs(',')
    for row in csv.rows(text, ',') { out.write_row(rewrite(row)) }
    out.take_text()
  })

  Files { products: texts[0], routes: texts[1], dispatches: texts[2], receipts: texts[3] }
}

test "no kind of space around a cell changes what's read" (seed: u64) {
  var rng = random.new(seed)
  files = with_rows(products: "aceite de maíz,,1", receipts: "G2,B,,aceite de maíz,1,{noon}")
  padded = files.map_rows(
    row => row.map(cell => "{spaces[rng.below(spaces.size)]}{cell}{spaces[rng.below(spaces.size)]}")
  )

  expect records(padded) == records(files)
  expect records(padded).receipts[1].product.sku == "aceite de maíz"
}

test "a no-break space after an id doesn't make it another id" with scenarios {
  with_tool(() => {
    pasted = "L-1,LEON\u{a0},T-1,OIL,100,{march(3, 16)}"
    write_network([leaves_cdmx, unlogged_at_leon], [oil_for_leon], [pasted])
    expect totals(friday) == "100 100 0 0 0 0.00"
  })
}

test "other columns change nothing, whatever they're called" (extras: List<(Bool, Bool)>) {
  wider = with_rows().map_rows(row => {
    var cells = copy row
    for (is_first, is_capital) in extras {
      cells.insert(if is_first { 0 } else { cells.size }, if is_capital { "Note" } else { "note" })
    }

    cells
  })

  expect records(wider) == records(with_rows())
}

test "columns that aren't used may have the same name" with scenarios {
  with_tool(() => {
    write_network([leaves_cdmx, unlogged_at_leon], [oil_for_leon], [oil_at_leon])
    write_file("in/products.csv", "sku,name,family,name,unit_cost\nOIL,Aceite,,Abarrotes,38.50\n")
    expect totals(friday) == "100 100 0 0 0 0.00"
  })
}

test "a column that's used can't be repeated" {
  products = "sku,family,unit_cost,{each("sku", " SKU")}\nred,,1,oil"
  expect complaint(Files { ..with_rows(), products })
    == "products.csv:1: two columns have the same name"
}

test "on a route that repeats its sites, a dispatch takes the next run" {
  lines = records(
    with_rows(
      routes: "R1,30,A,{noon},\nR1,40,B,{noon},\nR1,50,C,{noon},",
      dispatches: "T2,R1,A,B,red,1,{noon}\nT3,R1,A,C,red,1,2025-03-03T06:00:00Z",
    )
  ).lines
  expect lines.map(line => (Int(line.from), Int(line.to))) == [(0, 1), (2, 3), (2, 4)]
}

type Run = Int where 0 <= it < 4

test "goods go on the first run that the log doesn't show to be over" (
  is_logged: [Bool; 12],
  run: Run,
  is_before_loading: Bool,
) {
  // Each run calls at A, B and C, and each stop is made at the hour of its position.
  sites: List<Text> = ["A", "B", "C"]
  stops = List.filled_by(12, stop => {
    "R2,{stop},{sites[stop % 3]},{hour(stop)},{if is_logged[stop] { "{hour(stop)}" } else { "" }}"
  })

  sent = if is_before_loading { 3 * run - 1 } else { 3 * run }
  files = with_rows(routes: stops.join("\n"), dispatches: "T2,R2,A,B,red,1,{hour(sent)}")
  line = records(files).lines[1]

  last_seen = is_logged[..sent + 1].find_last_where(logged => logged) else 0
  expect line.to == line.from + 1 and last_seen < line.to <= last_seen + 3
}

test "an unlogged visit stays the dispatch's own unless the truck can take it on another run" {
  later = each("", "R2,4,B,{hour(4)},{hour(4)}", "R2,4,A,{hour(4)},\nR2,5,B,{hour(5)},{hour(2)}")
  stops = "R2,1,A,{hour(0)},\nR2,2,B,{hour(1)},\nR2,3,C,{hour(2)},{hour(2)}\n{later}"
  expect records(with_rows(routes: stops, dispatches: "T2,R2,A,B,red,1,{hour(3)}")).lines[1].to == 1
}

// A truck that takes goods from CDMX to LEON twice. Its first call there may not be logged.
fn two_runs(first_call: Str) -> List<Text> {
  [
    leaves_cdmx,
    "R1,2,LEON,{march(3, 8)},{first_call}",
    "R1,3,QRO,{march(3, 10)},{march(3, 10)}",
    "R1,4,GDL,{march(3, 12)},{march(3, 12)}",
    "R1,5,CDMX,{march(3, 15)},{march(3, 15)}",
    "R1,6,LEON,{march(3, 20)},{march(3, 20)}",
  ]
}

test "a surplus from before the truck went back for the goods hides no loss" with scenarios {
  with_tool(() => {
    write_network(
      two_runs(each(march(3, 8), "")),
      ["T-1,R1,CDMX,LEON,OIL,100,{march(3, 11)}"],
      ["G-1,GDL,,OIL,100,{march(3, 13)}"],
    )
    expect totals(friday) == "100 0 0 0 100 3,850.00"
    expect findings(friday) == "0 0 0 100"
  })
}

test "a receipt that's far ahead of the second run is for the truck that came" with scenarios {
  with_tool(() => {
    other_truck: List<Text> = [
      "R2,1,CDMX,{march(3, 5)},{march(3, 5)}",
      "R2,2,LEON,{march(3, 16)},{march(3, 16)}",
    ]
    write_network(
      two_runs(each(march(3, 8), "")) + other_truck,
      ["T-1,R1,CDMX,LEON,OIL,100,{march(3, 15)}", "T-2,R2,CDMX,LEON,OIL,100,{march(3, 6)}"],
      [oil_at_leon, "L-2,LEON,T-1,OIL,100,2025-03-06T09:00:00-06:00"],
    )
    expect totals(friday) == "200 200 0 0 0 0.00"
    expect findings(friday) == "0 0 100 0"
  })
}

test "a row at --as-of is kept, and a later one is only checked" {
  later = "2025-03-03T12:00:00.000001Z"
  stop = "R1,30,C,{later},"
  dispatches = "T2,R1,A,C,red,1,{noon}\nT3,R1,A,C,red,1,{later}"
  receipts = "G2,B,T3,red,1,{noon}\nG3,B,T1,red,1,{later}"
  kept = parse(
    with_rows(routes: stop, dispatches: dispatches, receipts: receipts),
    at(noon),
    at(midnight),
  )
  expect kept.lines.map(line => Text(line.transfer)) == ["T1", "T2"] and kept.later_lines == 1
  expect kept.receipts.map(got => Text(got.id)) == ["G1", "G2"] and kept.later_receipts == 1
  expect kept.receipts[1].route is none
  expect parse(with_rows(receipts: "G2,B,T1,tea,1,{later}"), at(noon), at(midnight)) fails Mistake {
    ..,
  }
}

test "rows after --as-of are left out, with a warning" with scenarios {
  with_tool(() => {
    tuesday = "in --as-of 2025-03-04T08:15:00-06:00"
    expect totals(tuesday) == "1,048 938 0 110 0 0.00"
    expect run_command(tuesday).stderr
      == "transfers: left out 1 dispatch row and 2 receipt rows dated after --as-of\n"
  })
}

test "a dispatch that's left out doesn't keep a surplus from explaining anything" with scenarios {
  with_tool(() => {
    stops: List<Text> = [
      leaves_cdmx,
      "R1,3,LEON,{march(3, 15)},{march(3, 15)}",
      logged_at_gdl,
      "R2,1,CDMX,2025-03-10T05:00:00-06:00,",
      "R2,2,LEON,2025-03-10T15:00:00-06:00,",
    ]
    later = "T-1,R2,CDMX,LEON,OIL,100,2025-03-10T06:00:00-06:00"
    var sent: List<Text> = [oil_for_gdl]
    if each(false, true) { sent.push(later) }
    write_network(stops, sent, ["L-1,LEON,T-1,OIL,50,{march(3, 16)}"])
    expect totals(friday) == "50 0 50 0 0 0.00"
  })
}

test "mistakes in products.csv and routes.csv" {
  expect complaint(with_rows(products: "red,,1")) == "products.csv:4: product red is listed twice"
  expect complaint(with_rows(products: "x,,-1")) == "products.csv:4: unit_cost can't be negative"
  expect complaint(with_rows(products: "x,,1.001"))
    == "products.csv:4: unit_cost must be a number with at most 2 decimal places"
  expect complaint(with_rows(products: " ,,1")) == "products.csv:4: sku can't be blank"
  expect complaint(with_rows(products: each("x,1", "x,,1,500")))
    == "products.csv:4: a row has a different number of cells than the header"
  expect complaint(Files { ..with_rows(), products: "" })
    == "products.csv:1: there's no column named sku"
  expect complaint(with_rows(routes: "R1,3,C,{noon},"))
    == "routes.csv:4: route R1 already has a stop 3"
  expect complaint(with_rows(routes: "R1,4,C,2025-03-03T12:00:00,"))
    == "routes.csv:4: due_at must be a date and time, such as 2026-01-02T03:04:05Z"
}

test "an arrival may be just 24 hours ahead of the clock, even on a route with no goods" {
  expect complaint(with_rows(routes: "R2,1,C,{noon},2025-03-04T18:00:00-06:00")) == "none"
  expect complaint(with_rows(routes: "R2,1,C,{noon},2025-03-05T00:00:00.000001Z"))
    == "routes.csv:4: arrived_at is more than 24 hours in the future"
}

test "an arrival with a mistyped year stops the run, and nothing is written" with scenarios {
  with_tool(() => {
    write_network(
      [leaves_cdmx, "R1,2,GDL,{march(3, 10)},2052-03-03T10:00:00-06:00"],
      ["T1,R1,CDMX,GDL,OIL,10,{march(3, 6)}"],
      ["G1,GDL,T1,OIL,8,{march(3, 11)}"],
    )
    expect run_command("in --as-of 2025-03-11T00:00:00-06:00 --out reports") == CommandResult {
      exit_code: 1,
      stderr: "transfers: routes.csv, line 3: arrived_at is more than 24 hours in the future\n",
    }

    expect read_file("reports/entries.csv") is none
  })
}

type HoursAhead = Int where -24 <= it <= 72

test "any stop may be logged up to a day ahead of the clock, and planned for any time" (
  seed: u64,
  row: u8,
  logged: HoursAhead,
  planned: u16,
) with scenarios {
  with_tool(() => {
    now = (Clock.now() - Moment.epoch()) / 1h
    var world = World.new(seed)
    at = Int(row) % world.visits.size
    world.visits[at].arrived = now + logged
    world.visits[at].due = now + planned
    if logged <= 24 {
      check_command(world)
    } else {
      result = run_on(world)
      expect result.exit_code == 1 and result.stdout == "" and read_file("out/lines.csv") is none
      expect result.stderr.starts_with("transfers: routes.csv, line {at + 2}: ")
    }
  })
}

test "a mistake's line counts blank rows and the lines inside cells" {
  products = "sku,family,unit_cost,name\n,,,\n\n\"red\n\",,1,\"two\nlines\"\noil,,x,\n"
  expect complaint(Files { ..with_rows(), products }).starts_with("products.csv:7: unit_cost ")
}

table BadDispatch | row: Str                   | message: Str {
  repeated        | "T1,R1,A,B,red,1"          | "transfer T1 already has product red"
  two_ways        | "T1,R1,B,A,oil,1"          | "transfer T1 has another route or site on an earlier line"
  no_route        | "T2,R2,A,B,red,1"          | "route R2 isn't in routes.csv"
  backward        | "T2,R1,B,A,red,1"          | "route R1 doesn't go from B to A"
  nowhere         | "T2,R1,A,A,red,1"          | "from and to are the same site"
  no_product      | "T2,R1,A,B,tea,1"          | "product tea isn't in products.csv"
  negative        | "T2,R1,A,B,red,-1"         | "quantity must be 0 to 4294967295"
  too_many        | "T2,R1,A,B,red,4294967296" | "quantity must be 0 to 4294967295"
}

test "mistakes in dispatches.csv" {
  bad = each(BadDispatch.all)
  expect complaint(with_rows(dispatches: "{bad.row},2025-03-03T06:00:00Z"))
    == "dispatches.csv:3: {bad.message}"
}

test "goods can't be dispatched after they arrive" {
  expect complaint(with_rows(dispatches: "T2,R1,A,B,red,1,{noon}"))
    == "dispatches.csv:3: route R1 reached B before this was dispatched"
}

test "mistakes in receipts.csv" {
  expect complaint(with_rows(receipts: "G1,B,T1,red,9,{noon}"))
    == "receipts.csv:3: receipt G1 at B already has product red"
  expect complaint(with_rows(receipts: "G2,B,T1,tea,9,{noon}"))
    == "receipts.csv:3: product tea isn't in products.csv"
  expect complaint(with_rows(products: "gold,,90000000000000000", receipts: "G2,B,,gold,2,{noon}"))
    == "receipts.csv:3: the file's total value is too large to count"
}
