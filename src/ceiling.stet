// What time costs, and how much of it may be charged under a line's ceiling.
import time { Date }
import ./split { Split }

pub type Rate = Int where 1 <= it <= 100_000_000  // cents an hour
pub type Cents = Int where 0 <= it <= 1_000_000_000_000

// One timesheet entry, as billing sees it.
pub data Work { day: Date, split: Split }

// Pass all of a line's charged minutes. Rounding that total, and not each entry or invoice, keeps
// errors from adding up, and makes every entry's minutes the same size against the ceiling.
pub fn price(rate: Rate, minutes: Size) -> Int {
  // It's the nearest cent, and a half goes up.
  claim -30 < result * 60 - rate * minutes <= 30
  claim result == cost(rate, minutes)

  (rate * minutes + 30) / 60
}

pub spec fn cost(rate: Int, minutes: Int) -> Int { (rate * minutes + 30) / 60 }

pub spec fn charged_in(work: [Work]) -> Int { work.sum(each => each.split.charged) }

// Returns the most minutes that cost no more than `ceiling`.
pub fn affordable(rate: Rate, ceiling: Cents) -> Size {
  claim every minutes: Size { (minutes <= result) == (cost(rate, minutes) <= ceiling) }

  (ceiling * 60 + 29) / rate
}

// Charges held time from the front of `work`, until `most` minutes are charged in all.
pub fn charge(edit work: List<Work>, most: Size?) {
  claim work.size == (old work).size
  claim every i in 0..work.size { only_charges((old work)[i], work[i]) }
  claim if most is some(limit) { charged_in(work) <= max(limit, charged_in(old work)) }

  // Time only stays held at the limit, and nothing after it is charged.
  claim every each in work {
    if each.split.held > 0 { most is some(limit) and charged_in(work) >= limit }
  }

  claim every i in 0..work.size {
    every j in i + 1..work.size {
      if work[i].split.held > 0 { work[j] == (old work)[j] }
    }
  }

  var charged: Int = work.sum(each => Int(each.split.charged))
  for at in 0..work.size {
    invariant charged == charged_in(work)
    invariant every i in 0..at { work[i].split.held == 0 }
    invariant every i in at..work.size { work[i] == (old work)[i] }

    split = work[at].split
    freed = if most is some(limit) { min(split.held, max(limit - charged, 0)) } else { split.held }
    work[at].split = Split { ..split, charged: split.charged + freed, held: split.held - freed }
    charged += freed
    if freed < split.held { return }
  }
}

pub spec fn only_charges(before: Work, after: Work) -> Bool {
  after.day == before.day
    and after.split.covered == before.split.covered
    and after.split.written_off == before.split.written_off
    and after.split.charged >= before.split.charged
    and after.split.charged + after.split.held == before.split.charged + before.split.held
}
