import ./samples { as_of, hour, line, route }

test "goods are overdue only once the whole grace period has passed" {
  goods = line("T1", route("R1", [("A", 0, 0), ("B", 10, 10)]), 0, 1, "red", 5)
  expect not as_of(9).is_overdue(goods)
  expect not as_of(58).is_overdue(goods)
  expect Timing { ..as_of(58), as_of: hour(58) + 1us }.is_overdue(goods)
}

test "a late truck moves the deadline, and an early one doesn't" {
  late = line("T1", route("R1", [("A", 0, 0), ("B", 10, 30)]), 0, 1, "red", 5)
  expect not as_of(78).is_overdue(late) and as_of(79).is_overdue(late)

  early = line("T1", route("R1", [("A", 0, 0), ("B", 10, 2)]), 0, 1, "red", 5)
  expect not as_of(58).is_overdue(early) and as_of(59).is_overdue(early)
}

test "a truck that left after it was due still gets the grace period" {
  goods = line("T1", route("R1", [("A", 0, none), ("B", 10, none)]), 0, 1, "red", 5)
  delayed = Line { ..goods, dispatched_at: hour(100) }
  expect not as_of(148).may_write_off(delayed) and as_of(149).may_write_off(delayed)
}

test "nothing is written off while the truck has stops to make" {
  goods = line("T1", route("R1", [("A", 0, 0), ("B", 10, 10), ("C", 90, none)]), 0, 1, "red", 5)
  expect as_of(138).is_overdue(goods) and not as_of(138).may_write_off(goods)
  expect as_of(139).may_write_off(goods)
}
