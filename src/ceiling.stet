// What time costs, and how much of it may be charged under a line's ceiling.
import time { Date }
import ./split { Minutes, Split }

pub type Rate = Int where 1 <= it <= 100_000_000  // cents an hour
pub type Cents = Int where 0 <= it <= 1_000_000_000_000

// One timesheet entry, as billing sees it.
pub data Work { day: Date, split: Split }

// Each entry is rounded by itself, so taking one back refunds just what it cost.
pub fn price(rate: Rate, minutes: Minutes) -> Cents {
  // It's the nearest cent, and a half goes up.
  claim -30 < result * 60 - rate * minutes <= 30

  (rate * minutes + 30) / 60
}

// What all of the charged time costs.
pub spec fn cost_of(work: [Work], rate: Rate) -> Int {
  work.sum(each => price(rate, each.split.charged))
}

// Returns the most minutes, up to `wanted`, that cost no more than `budget`.
fn affordable(rate: Rate, wanted: Minutes, budget: Size) -> Minutes {
  claim result <= wanted and price(rate, result) <= budget
  claim if result < wanted { price(rate, result + 1) > budget }

  min(wanted, (budget * 60 + 29) / rate)
}

// Charges held time from the front of `work`, and stops at the first minute that doesn't fit.
pub fn charge(edit work: List<Work>, rate: Rate, ceiling: Cents?) {
  claim work.size == (old work).size
  claim every i in 0..work.size { only_charges((old work)[i], work[i]) }
  claim if ceiling is some(most) and cost_of(old work, rate) <= most { cost_of(work, rate) <= most }

  // Nothing is charged past time that stays held.
  claim every i in 0..work.size {
    every j in i + 1..work.size {
      if work[i].split.held > 0 { work[j] == (old work)[j] }
    }
  }

  // Time only stays held if the ceiling has less room than a minute's price.
  claim every each in work {
    if each.split.held > 0 {
      ceiling is some(most) and (most - cost_of(work, rate)) * 60 < rate
    }
  }

  var cost = work.sum(each => price(rate, each.split.charged))
  for at in 0..work.size {
    invariant cost == cost_of(work, rate)
    invariant every i in 0..at { work[i].split.held == 0 }
    invariant every i in at..work.size { work[i] == (old work)[i] }

    split = work[at].split
    wanted = split.charged + split.held
    others = cost - price(rate, split.charged)
    var charged = wanted
    if ceiling is some(most) {
      if cost > most { return }
      charged = affordable(rate, wanted, most - others)
    }

    work[at].split = Split { ..split, charged, held: wanted - charged }
    cost = others + price(rate, charged)
    if charged < wanted { return }
  }
}

pub spec fn only_charges(before: Work, after: Work) -> Bool {
  after.day == before.day
    and after.split.covered == before.split.covered
    and after.split.written_off == before.split.written_off
    and after.split.charged >= before.split.charged
    and after.split.charged + after.split.held == before.split.charged + before.split.held
}
