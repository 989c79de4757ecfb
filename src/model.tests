// A slow model that calls none of the program's rules, and checks of the reports against it.
import csv
import ./reports { Report }
import ./worlds { Got, Sent, Visit, World }

pub type Row = Map<Text, Text>

pub fn rows(reports: [Report], name: Str) -> List<Row> {
  report = reports.first_where(report => report.name == name) else panic("there's such a report")
  cells = csv.rows(report.contents, ',')
  cells[1..].map(row => Map.of_pairs(List.filled_by(row.size, at => (cells[0][at], row[at]))))
}

pub fn cell(row: Row, name: Str) -> Text { row.get(name) else panic("there's such a column") }
fn units(row: Row, name: Str) -> Int { cell(row, name).to_int() else panic("it's a number") }

// The model

pub fn without_later_rows(world: World) -> World {
  World {
    ..world,
    sent: world.sent.filter(sent => sent.at <= world.as_of),
    got: world.got.filter(got => got.at <= world.as_of),
  }
}

table cost(sku: Str) -> Int {
  "red"  => 2
  "blue" => 3
  "oil"  => 5
  else   => 7
}

// The first visit to the destination, after one to the origin, that wasn't made before the
// dispatch. An unlogged visit counts as made if the truck was further on, and has another run.
fn unloading(world: World, sent: Sent) -> Visit {
  stops = world.stops(sent.route)
  visits = stops.filter(stop => {
    stop.site == sent.to
      and (stop.arrived else sent.at) >= sent.at
      and stops[..stop.number].any(earlier => earlier.site == sent.from)
  })

  last = visits.last() else panic("the route can carry the dispatch")
  last_loading = stops[..last.number].find_last_where(stop => stop.site == sent.from) else 0
  furthest = stops.find_last_where(stop => stop.arrived is some(at) and at <= sent.at) else 0
  visits.first_where(stop => stop.arrived is not none or stop.number >= min(furthest, last_loading))
    else panic("the last visit will do")
}

fn loading(world: World, sent: Sent) -> Visit {
  earlier = world.stops(sent.route).filter(stop => stop.site == sent.from)
  earlier.last_where(stop => stop.number < unloading(world, sent).number)
    else panic("the route can carry the dispatch")
}

// When the truck was logged at a site with these goods on board. If the loading was logged, the log
// gives the order of the stops.
fn arrivals_with(world: World, sent: Sent, site: Str) -> List<Int> {
  origin = loading(world, sent)
  var stops = world.stops(sent.route)
  if origin.arrived is not none {
    stops = stops.filter(stop => stop.arrived is not none).sorted_by(stop => stop.arrived else 0)
  }

  loaded = stops.find(origin) else panic("the origin is one of the stops")
  stops[loaded + 1..]
    .filter(stop => stop.site == site)
    .filter_map(stop => stop.arrived)
    .filter(arrived => sent.at <= arrived)
}

fn is_agreeing(world: World, sent: Sent, got: Got) -> Bool {
  if got.transfer != sent.transfer or got.site != sent.to or got.sku != sent.sku { return false }
  stop = unloading(world, sent)
  earliest = match stop.arrived {
    some(arrived) => arrived - world.early
    none if world.as_of >= stop.due => sent.at
    none => stop.due - world.early
  }

  had_come = arrivals_with(world, sent, sent.to).any(arrived => got.at >= arrived - world.early)
  got.at >= sent.at and (got.at >= earliest or had_come)
}

// The last hour at which a stop's receipts for these goods can still be on time.
fn deadline(world: World, sent: Sent, stop: Visit) -> Int {
  max(sent.at, max(stop.due, stop.arrived else stop.due)) + world.grace
}

fn explanation(world: World, sent: Sent, got: Got) -> Text? {
  arrivals = arrivals_with(world, sent, got.site).filter(arrived => arrived <= got.at)
  if arrivals.is_empty() { return none }

  is_named = got.transfer == sent.transfer
  if not is_named and arrivals.all(arrived => got.at > arrived + world.grace) { return none }
  if not is_named and world.as_of <= deadline(world, sent, unloading(world, sent)) { return none }

  is_other_truck = world.sent.any(s => s.transfer == got.transfer and s.route != sent.route)
  are_shirts = sent.sku is "red" | "blue" and got.sku is "red" | "blue"
  match (got.site == sent.to, got.sku == sent.sku) {
    (true, true) if not is_named => "wrong_transfer"
    (false, true) if not is_other_truck => "wrong_stop"
    (true, false) if are_shirts and not is_other_truck => "wrong_variant"
    else => none
  }
}

// What's left of each dispatch and each receipt after the agreeing matches.
fn leftovers(world: World) -> (List<Int>, List<Int>) {
  var short = world.sent.map(sent => sent.quantity), spare = world.got.map(got => got.quantity)
  for g in List.filled_by(spare.size, g => g).sorted_by(g => world.got[g].at) {
    for s, sent in world.sent {
      while short[s] > 0 and spare[g] > 0 and is_agreeing(world, sent, world.got[g]) {
        short[s] -= 1
        spare[g] -= 1
      }
    }
  }

  (short, spare)
}

// A unit that's short is traced to a surplus by steps, each of which has room for so many units.
type Step { from: Text, to: Text, room: Int, given_up: Int = 0 }

// A shortage leads to a surplus, or else to a receipt's agreeing units. Those leave a gap in their
// own dispatch, which only leads to a surplus.
fn possible_steps(world: World) -> List<Step> {
  (short, spare) = leftovers(world)
  var steps = List<Step>()
  for g, room in spare { steps.push(Step { from: "spare {g}", to: "end", room }) }
  for s, sent in world.sent {
    steps.push(Step { from: "start", to: "short {s}", room: short[s] })
    for g, got in world.got {
      agreeing = got.quantity - spare[g]
      if is_agreeing(world, sent, got) {
        steps.push(Step { from: "agreeing {g}", to: "gap {s}", room: agreeing, given_up: 1 })
      }

      reason = explanation(world, sent, got) else continue
      steps.push(Step { from: "short {s}", to: "spare {g}", room: spare[g] })
      if reason == "wrong_transfer" {
        steps.push(Step { from: "short {s}", to: "agreeing {g}", room: agreeing })
        steps.push(Step { from: "gap {s}", to: "spare {g}", room: spare[g] })
      }
    }
  }

  steps.filter(step => step.room > 0)
}

// For each place that can be reached, the fewest units given up on the way, and the last step.
fn cheapest_ways(steps: [Step]) -> Map<Text, (Int, Int?)> {
  var ways = Map<Text, (Int, Int?)>(), has_changed = true
  ways["start"] = (0, none)
  while has_changed {
    has_changed = false
    for index, step in steps {
      (so_far, _) = ways.get(step.from) else continue
      given_up = so_far + step.given_up
      if step.room > 0 and (ways.get(step.to) is not some(known) or given_up < known.0) {
        ways[step.to] = (given_up, index)
        has_changed = true
      }
    }
  }

  ways
}

// The most units that can be explained, and the fewest agreeing units that are given up to do it.
// It traces one unit at a time, which may take back the steps of earlier ones.
pub fn best_sharing(world: World) -> (Int, Int) {
  ahead = possible_steps(world)
  var steps =
    ahead + ahead.map(s => Step { from: s.to, to: s.from, room: 0, given_up: -s.given_up })
  var explained = 0, given_up = 0
  loop {
    ways = cheapest_ways(steps)
    if not ways.has("end") { return (explained, given_up) }
    explained += 1

    var place: Text = "end"
    while ways.get(place) is some((_, some(index))) {
      steps[index].room -= 1
      steps[(index + ahead.size) % steps.size].room += 1
      given_up += steps[index].given_up
      place = steps[index].from
    }
  }
}

// The checks

// Takes the corrections off the model's leftovers, and compares what remains with the reports.
fn check_outcomes(world: World, reports: [Report]) {
  (short_at_first, spare_at_first) = leftovers(world)
  var short = copy short_at_first, spare = copy spare_at_first
  var redirected = List.filled(short.size, 0), corrected = 0

  // Of the wrong transfers' units, those from each receipt, and each dispatch's from true
  // surpluses.
  var moved = List.filled(spare.size, 0), refills = List.filled(short.size, 0)
  var entered = Set<(Int, Int)>()
  for entry in rows(reports, "entries.csv") {
    if cell(entry, "reason") == "write_off" or cell(entry, "from_account") == "stock" { continue }
    s = world.sent.find_where(
      sent => sent.transfer == cell(entry, "from_transfer") and sent.sku == cell(entry, "sku")
    ) else panic("an entry is for a dispatch")
    g = world.got.find_where(got => got.id == cell(entry, "receipt")) else panic("and a receipt")
    expect explanation(world, world.sent[s], world.got[g]) == cell(entry, "reason")
    is_first_entry = entered.add((s, g))
    expect is_first_entry
    short[s] -= units(entry, "quantity")
    spare[g] -= units(entry, "quantity")
    corrected += units(entry, "quantity")
    if cell(entry, "reason") == "wrong_stop" { redirected[s] += units(entry, "quantity") }
    if cell(entry, "reason") == "wrong_transfer" {
      moved[g] += units(entry, "quantity")
      refills[s] += min(units(entry, "quantity"), spare_at_first[g])
    }
  }

  // What a receipt gave beyond its surplus comes off its own dispatch, and has to be refilled.
  var given_up = 0, givers = List<Int>()
  for g, got in world.got {
    if spare[g] >= 0 { continue }
    given = -replace(edit spare[g], 0)
    own = world.sent.find_where(sent => is_agreeing(world, sent, got))
      else panic("only an agreeing receipt has more to give than its surplus")
    expect given <= got.quantity - spare_at_first[g] and given <= min(moved[g], refills[own])
    refills[own] -= given
    short[own] += given
    given_up += given
    givers.push(own)
  }

  // No dispatch is short while its own receipt is used to explain another's shortage.
  expect givers.all(s => short[s] == 0)

  for s, left in short { expect 0 <= left <= short_at_first[s] - redirected[s] }
  expect (corrected - given_up, given_up) == best_sharing(world)

  var lines = List<List<Text>>()
  for s, sent in world.sent {
    is_over = world.stops(sent.route).all(stop => world.as_of > deadline(world, sent, stop))
    missing = if is_over { short[s] } else { 0 }
    received = sent.quantity - short[s] - redirected[s]
    outcome =
      "{received},{redirected[s]},{short[s] - missing},{missing},{missing * cost(sent.sku)}.00"
    row = "{sent.route},{sent.transfer},{sent.from},{sent.to},{sent.sku},{sent.quantity},{outcome}"
    lines.push(row.split(',').map(part => Text(part)))
  }

  expect rows(reports, "lines.csv").map(row => row.values()).sorted() == lines.sorted()
  for g, got in world.got {
    listed = rows(reports, "surpluses.csv").filter(row => cell(row, "receipt") == got.id)
    expect listed.sum(row => units(row, "surplus")) == spare[g]
  }
}

fn check_route_totals(world: World, reports: [Report]) {
  routes = rows(reports, "losses.csv")
  expect routes.map(route => cell(route, "route"))
    == Set.of(world.visits.map(visit => visit.route)).keys().sorted()
  for route in routes {
    lines = rows(reports, "lines.csv").filter(line => cell(line, "route") == cell(route, "route"))
    for name in ["dispatched", "received", "redirected", "in_transit", "missing", "loss"] {
      expect amount(route, name) == lines.sum(line => amount(line, name))
    }
  }
}

pub fn amount(row: Row, name: Str) -> Int {
  cell(row, name).replace(".", "").to_int() else panic("it's a number")
}

// Posts the dispatches, the receipts and the entries, and then takes off what the reports say is
// in transit, missing or unexplained. Outside the sites' stock, nothing may be left.
pub fn check_books(world: World, entries: [Row], reports: [Report]) {
  var books = Map<Text, Int>()
  for s in world.sent {
    books.get_or_insert("transit {s.to} {s.transfer} {s.sku}", 0) += s.quantity
  }

  for g in world.got {
    books.get_or_insert("transit {g.site} {g.transfer} {g.sku}", 0) -= g.quantity
  }

  for entry in entries {
    for (side, sign) in [("from", -1), ("to", 1)] {
      place_name =
        "{cell(entry, "{side}_site")} {cell(entry, "{side}_transfer")} {cell(entry, "sku")}"
      books.get_or_insert("{cell(entry, "{side}_account")} {place_name}", 0) += sign
        * units(entry, "quantity")
    }
  }

  for line in rows(reports, "lines.csv") {
    place_name = "{cell(line, "to")} {cell(line, "transfer")} {cell(line, "sku")}"
    books.get_or_insert("transit {place_name}", 0) -= units(line, "in_transit")
    books.get_or_insert("loss {place_name}", 0) -= units(line, "missing")
  }

  for row in rows(reports, "surpluses.csv") {
    place_name = "{cell(row, "site")} {cell(row, "transfer")} {cell(row, "sku")}"
    books.get_or_insert("transit {place_name}", 0) += units(row, "surplus")
  }

  for account, balance in books { expect balance == 0 or account.starts_with("stock") }
}

// Every amount is the product's cost times its units.
fn check_values(reports: [Report]) {
  for (name, count) in [("entries.csv", "quantity"), ("surpluses.csv", "surplus")] {
    for row in rows(reports, name) {
      expect cell(row, "value") == "{cost(cell(row, "sku")) * units(row, count)}.00"
    }
  }
}

pub fn check_reports(whole: World, reports: [Report]) {
  world = without_later_rows(whole)
  check_outcomes(world, reports)
  check_route_totals(world, reports)
  check_books(world, rows(reports, "entries.csv"), reports)
  check_values(reports)
}

// The summary has the routes' totals, and what the corrections and surpluses add up to.
pub fn check_summary(summary: Str, reports: [Report]) {
  routes = rows(reports, "losses.csv")
  var expected = routes.map(route => route.values().join(" "))
  counts = ["dispatched", "received", "redirected", "in_transit", "missing"]
  totals = List.filled_by(counts.size, at => "{routes.sum(route => units(route, counts[at]))}")
  expected.push("All routes {totals.join(" ")} {pesos(routes, "loss")}")

  for (title, reason) in [
    ("Unloaded at the wrong stop", "wrong_stop"),
    ("Booked as another variant", "wrong_variant"),
    ("Booked to the wrong transfer", "wrong_transfer"),
  ] {
    found = rows(reports, "entries.csv")
      .filter(row => cell(row, "reason") == reason and cell(row, "from_account") == "transit")
    expected.push("{title} {found.sum(row => units(row, "quantity"))} {pesos(found, "value")}")
  }

  spare = rows(reports, "surpluses.csv")
  spare_units = spare.sum(row => units(row, "surplus"))
  expected.push("Unexplained surplus {spare_units} {pesos(spare, "value")}")

  printed = summary.lines().filter(line => line.ends_with(".00"))
  expect printed.map(line => line.replace(",", "").words().list().join(" ")) == expected
}

// The model's costs are whole pesos.
fn pesos(listed: [Row], name: Str) -> Text { "{listed.sum(row => amount(row, name)) / 100}.00" }

// The situations in a world that the rules treat specially.
pub fn situations(world: World) -> List<Text> {
  var found = List<Text>()
  for sent in world.sent {
    stop = unloading(world, sent)
    calls = world.stops(sent.route).filter(visit => visit.site == sent.to)
    if stop != calls[0] { found.push("unloaded on a second visit") }
    if not calls.filter_map(visit => visit.arrived).is_sorted() { found.push("visits out of turn") }

    for got in world.got {
      does_agree = is_agreeing(world, sent, got)
      if got.transfer == sent.transfer and got.at <= world.as_of < sent.at {
        found.push("booked to a later dispatch")
      }

      if got.at > world.as_of or sent.at > world.as_of { continue }
      if does_agree and stop.arrived == got.at + world.early { found.push("just early enough") }
      if does_agree and stop.arrived is none and got.at < stop.due - world.early {
        found.push("ahead of the plan")
      }

      if got.site == sent.from and explanation(world, sent, got) is not none {
        found.push("back at its origin")
      }

      planned_later = world.stops(sent.route)[loading(world, sent).number + 1..]
      if planned_later.all(visit => visit.site != got.site)
          and explanation(world, sent, got) is not none {
        found.push("at an earlier stop, made after loading")
      }
    }
  }

  found
}
