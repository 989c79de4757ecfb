// Checks the reports, from CSV to CSV, against the slow model.
import ./model { best_sharing, cell, check_reports, rows, situations, without_later_rows }
import ./runs { reports_for }
import ./worlds { World }

test "the reports agree with the model, and the entries balance the books" (seed: u64) {
  world = each(World.new(seed), World.with_mixed_up_numbers(seed))
  check_reports(world, reports_for(world))
}

test "rows after --as-of might as well not be in the files" (seed: u64) {
  world = each(World.new(seed), World.with_mixed_up_numbers(seed))
  expect reports_for(world) == reports_for(without_later_rows(world))
}

test "the order of the input's rows doesn't matter" (seed: u64) {
  world = each(World.new(seed), World.with_mixed_up_numbers(seed))
  backward = World {
    ..world,
    visits: world.visits.reversed(),
    sent: world.sent.reversed(),
    got: world.got.reversed(),
  }

  expect reports_for(backward) == reports_for(world)
}

test "the generated worlds have plenty of every kind of entry" {
  var counts = Map<Text, Int>()
  for seed in 0..50 {
    for entry in rows(reports_for(World.new(u64(seed))), "entries.csv") {
      counts.increment(cell(entry, "reason"))
    }
  }

  expect counts.size == 4 and counts.all((_, count) => count >= 20)
}

test "and of every special situation" {
  var counts = Map<Text, Int>()
  for seed in 0..50 {
    for situation in situations(World.new(u64(seed))) { counts.increment(situation) }
  }

  expect counts.size == 7 and counts.all((_, count) => count >= 10)
}

test "in many of the worlds with mixed-up numbers, a receipt has to give up units" {
  mixed_up = List.filled_by(50, seed => without_later_rows(World.with_mixed_up_numbers(u64(seed))))
  expect mixed_up.count(world => best_sharing(world).1 > 0) >= 15
}
