import ./model { LineModel, Sheet }

fn day_of(n: Int) -> Date {
  Date.of(2027, 1, 30)?.plus_days(n) else panic("that's a date")
}

fn splits(entries: [Entry], agreed: Agreement, through: Int) -> List<Split> {
  allocate(entries, agreed, day_of(through)).map(each => each.split)
}

fn new_entry(day: Int, approved: Minutes) -> Entry {
  Entry { day: day_of(day), approved, invoiced: Split {} }
}

test "one run can cover, charge, hold and write off" {
  retainer = [Term { from_month: day_of(0).year_month(), minutes: 60 }]
  agreed = Agreement { rate: 6000, ceiling: 3000, retainer, hold_days: 10 }
  expect splits([new_entry(0, 120), new_entry(1, 45)], agreed, 10)
    == [Split { covered: 60, charged: 30, written_off: 30 }, Split { held: 45 }]
}

test "time that fits is charged however old it is" {
  agreed = Agreement { rate: 6000, ceiling: 6000, hold_days: 0 }
  expect splits([new_entry(0, 60)], agreed, 1_000_000) == [Split { charged: 60 }]
}

test "charged time keeps its place when older time turns up" {
  charged = Entry { day: day_of(5), approved: 60, invoiced: Split { charged: 60 } }
  expect splits([new_entry(0, 60), charged], Agreement { rate: 6000, ceiling: 7000 }, 5)
    == [Split { charged: 10, held: 50 }, Split { charged: 60 }]
}

test "covered time isn't charged when older time turns up, even with no block left" {
  covered = Entry { day: day_of(1), approved: 60, invoiced: Split { covered: 60 } }
  for minutes in [60, 0] {
    retainer = [Term { from_month: day_of(0).year_month(), minutes }]
    expect splits([new_entry(0, 60), covered], Agreement { rate: 6000, retainer }, 1)
      == [Split { charged: 60 }, Split { covered: 60 }]
  }
}

// The model found this, when each entry's price was rounded by itself.
test "a second run doesn't charge what the first one held" {
  agreed = Agreement { rate: 4, ceiling: 0, hold_days: 1 }
  var entries = [new_entry(0, 8), new_entry(4, 1)]
  first = splits(entries, agreed, 4)
  expect first == [Split { charged: 7, written_off: 1 }, Split { held: 1 }]
  for at, split in first { entries[at].invoiced = split }
  expect splits(entries, agreed, 4) == first
}

// ## Against the model

type Few = Int where 0 <= it <= 12
type Day = Int where 0 <= it <= 4
type Step = log(Day, Few) | correct(Few, Few) | raise(u8) | grow_retainer(Day) | hold(Day?) | run

test "runs agree with the model" (rate_over_one: u16, block: Few, steps: List<Step>) {
  rate = Int(rate_over_one) + 1
  var line = LineModel { rate, ceiling: 0, terms: [block, none] }, entries = List<Entry>()
  for step in steps.first_items(60) + [Step.run] {
    match step {
      :log(day, minutes) => {
        entries.insert(line.log(Sheet { day, approved: minutes }), new_entry(day, minutes))
      }
      :correct(which, minutes) => if not entries.is_empty() {
        line.sheets[which % entries.size].approved = minutes
        entries[which % entries.size].approved = minutes
      }
      :raise(amount) => line.ceiling = (line.ceiling else 0) + Int(amount) * rate / 600
      :grow_retainer(minutes) => line.terms[0] = line.block(0) + minutes
      :hold(days) => line.hold_days = days.map(n => Int(n))
      :run => {
        line.run(4)
        agreed = Agreement {
          rate,
          ceiling: line.ceiling.map(cents => Cents(cents)),
          retainer: [Term { from_month: day_of(0).year_month(), minutes: line.block(0) }],
          hold_days: line.hold_days.map(n => Days(n)),
        }

        decided = splits(entries, agreed, 4)
        for at, sheet in line.sheets {
          expect decided[at] == Split {
            covered: sheet.count(:covered),
            charged: sheet.count(:charged),
            held: sheet.count(:held),
            written_off: sheet.count(:written_off),
          }

          entries[at].invoiced = decided[at]
        }

        expect splits(entries, agreed, 4) == decided  // A second run finds nothing to do.
      }
    }
  }
}
