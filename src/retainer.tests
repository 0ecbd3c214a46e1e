import time { Date }

fn term(from_month: Str, minutes: Block) -> Term {
  Term { from_month: YearMonth.parse(from_month) else panic("that's a month"), minutes }
}

fn covered(entries: [(Str, Split)], terms: [Term]) -> List<Split> {
  var work = entries.map(((day, split)) => {
    Work { day: Date.parse(day) else panic("that's a date"), split }
  })

  cover(edit work, terms)
  work.map(each => each.split)
}

test "a month's block is that of the latest term to have begun" {
  terms = [term("2027-03", 0), term("2026-12", 600), term("2027-02", 300)]
  months = ["2026-11", "2026-12", "2027-01", "2027-02", "2027-03", "9999-12"]
  expect months.map(month => Int(block_in(terms, term(month, 0).from_month)))
    == [0, 600, 600, 300, 0, 0]
}

test "each month has its own block, and nothing rolls over" {
  entries = [
    ("2027-01-31", Split { held: 30 }),
    ("2027-02-01", Split { held: 60 }),
    ("2027-02-28", Split { held: 60 }),
    ("2028-02-01", Split { held: 60 }),
  ]
  expect covered(entries, [term("2027-01", 100)]) == [
    Split { covered: 30 },
    Split { covered: 60 },
    Split { covered: 40, held: 20 },
    Split { covered: 60 },
  ]
}

test "covered time keeps its place when older time turns up" {
  entries = [("2027-01-05", Split { held: 60 }), ("2027-01-20", Split { covered: 90 })]
  expect covered(entries, [term("2027-01", 100)])
    == [Split { covered: 10, held: 50 }, Split { covered: 90 }]
}

test "spare room takes charged time, and leaves what was written off" {
  entries = [("2027-01-05", Split { charged: 30, held: 30, written_off: 30 })]
  expect covered(entries, [term("2027-01", 40)])
    == [Split { covered: 40, held: 20, written_off: 30 }]
  expect covered(entries, [term("2027-01", 100)]) == [Split { covered: 60, written_off: 30 }]
}
