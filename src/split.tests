const mixed = Split { covered: 40, charged: 30, held: 10, written_off: 20 }

test "more time is held" {
  expect Split {}.corrected_to(90) == Split { held: 90 }
  expect mixed.corrected_to(1440) == Split { ..mixed, held: 1350 }
}

test "the same time changes nothing" (split: Split) {
  expect split.corrected_to(split.total()) == split
}

test "less time comes from held, then written-off, then charged, then covered minutes" {
  expect mixed.corrected_to(95) == Split { ..mixed, held: 5 }
  expect mixed.corrected_to(75) == Split { covered: 40, charged: 30, written_off: 5 }
  expect mixed.corrected_to(45) == Split { covered: 40, charged: 5 }
  expect mixed.corrected_to(5) == Split { covered: 5 }
  expect mixed.corrected_to(0) == Split {}
}
