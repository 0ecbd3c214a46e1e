// What's proved of two runs together, and the lemmas about sums that the proofs need.
part of allocation

// No minute is billed twice: once a run's decision is saved, the same run decides just the same.
// Nothing calls this. It's here to be proved.
pub fn a_repeat_changes_nothing(entries: [Entry], agreed: Agreement, through: Date) -> Bool {
  require every i in 1..entries.size { entries[i - 1].day <= entries[i].day }
  claim result

  first = allocate(entries, agreed, through)
  saved = List.filled_by(entries.size, at => Entry { ..entries[at], invoiced: first[at].split })
  second = allocate(saved, agreed, through)

  // No part can shrink, and one that grew would pass the block or the ceiling that stopped it.
  prove every i in 0..first.size { second[i].split.covered == first[i].split.covered } by {
    covers_more(first, second, first[i].day.year_month())
  }

  proof charges_no_more(first, second)
  second == first
}

proof fn charges_no_more(a: [Work], b: [Work]) {
  require a.size == b.size, every i in 0..a.size { a[i].split.charged <= b[i].split.charged }
  claim charged_in(a) <= charged_in(b)
  claim every i in 0..a.size {
    if a[i].split.charged < b[i].split.charged { charged_in(a) < charged_in(b) }
  }

  if a.size > 0 { charges_no_more(a[..a.size - 1], b[..b.size - 1]) }
}

proof fn covers_the_same(a: [Work], b: [Work]) {
  require a.size == b.size
  require every i in 0..a.size {
    a[i].day == b[i].day and a[i].split.covered == b[i].split.covered
  }

  claim every month: YearMonth { covered_in(a, month) == covered_in(b, month) }

  if a.size > 0 { covers_the_same(a[..a.size - 1], b[..b.size - 1]) }
}

proof fn covers_more(a: [Work], b: [Work], month: YearMonth) {
  require a.size == b.size
  require every i in 0..a.size {
    a[i].day == b[i].day and a[i].split.covered <= b[i].split.covered
  }

  claim covered_in(a, month) <= covered_in(b, month)
  claim every i in 0..a.size {
    if a[i].day.year_month() == month and a[i].split.covered < b[i].split.covered {
      covered_in(a, month) < covered_in(b, month)
    }
  }

  if a.size > 0 { covers_more(a[..a.size - 1], b[..b.size - 1], month) }
}
