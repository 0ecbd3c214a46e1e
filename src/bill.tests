const day = Date.from_day_number(20_000)

fn bill_for(approved: split.Minutes, invoiced: Split, ceiling_cents: ceiling.Cents) -> Bill {
  of_line(
    [Entry { day, approved, invoiced }],
    Agreement { rate: 10_000, ceiling: ceiling_cents },
    day,
  )
}

test "a bill has only what has changed" {
  expect bill_for(90, Split {}, 10_000)
    == Bill { changes: [Change { charged: 60, held: 30 }], cents: 10_000, still_held: 30 }
  expect bill_for(90, Split { charged: 60, held: 30 }, 10_000)
    == Bill { changes: [Change {}], cents: 0, still_held: 30 }
  expect bill_for(30, Split { charged: 60, held: 30 }, 10_000)
    == Bill { changes: [Change { charged: -30, held: -30 }], cents: -5000, still_held: 0 }
}

test "three bills of 20 minutes add up to an hour's price" {
  cents = [0, 20, 40].map(charged => bill_for(charged + 20, Split { charged }, 10_000).cents)
  expect cents == [3333, 3334, 3333]
}

test "each change says why it's there" {
  expect kind_of(Change { charged: 60 }, false) == :work
  expect kind_of(Change { charged: 60 }, true) == :adjustment
  expect kind_of(Change { held: -10 }, true) == :adjustment
  expect kind_of(Change { covered: 10, charged: -10 }, true) == :adjustment
  expect kind_of(Change { charged: 10, held: -10 }, true) == :held_over
}
