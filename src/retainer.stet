// What a line's monthly retainer costs, and which time it covers.
import json { Json }
import sql { Row }
import time { YearMonth }
import ./ceiling { Cents, Work }
import ./split { Split }

pub type Block = Int where 0 <= it <= 100_000_000  // minutes a month

// The retainer has this size and price in `from_month`, and each month after it until the next
// term.
pub data Term is Json, Row { from_month: YearMonth, minutes: Block, fee_cents: Cents = 0 }

pub fn block_in(terms: [Term], month: YearMonth) -> Block {
  claim if every term in terms { term.from_month > month } {
    result == 0
  } else {
    any term in terms { term.minutes == result and is_in_force(term, terms, month) }
  }

  term_in(terms, month)?.minutes else 0
}

pub fn fee_in(terms: [Term], month: YearMonth) -> Cents {
  claim if every term in terms { term.from_month > month } {
    result == 0
  } else {
    any term in terms { term.fee_cents == result and is_in_force(term, terms, month) }
  }

  term_in(terms, month)?.fee_cents else 0
}

// Whether a term of 0 minutes is in force. None is before the first term.
pub fn is_paused_in(terms: [Term], month: YearMonth) -> Bool {
  term_in(terms, month) is some(term) and term.minutes == 0
}

fn term_in(terms: [Term], month: YearMonth) -> Term? {
  terms.filter(term => term.from_month <= month).max_by(term => term.from_month)
}

spec fn is_in_force(term: Term, terms: [Term], month: YearMonth) -> Bool {
  term.from_month <= month and every other in terms {
    other.from_month <= term.from_month or other.from_month > month
  }
}

pub spec fn covered_in(work: [Work], month: YearMonth) -> Int {
  work.sum(each => if each.day.year_month() == month { each.split.covered } else { 0 })
}

fn covered_by_month(work: [Work]) -> Map<YearMonth, Int> {
  claim every month: YearMonth { (result.get(month) else 0) == covered_in(work, month) }

  var covered = Map<YearMonth, Int>()
  for at, each in work {
    invariant every month: YearMonth {
      (covered.get(month) else 0) == covered_in(work[..at], month)
    }

    covered.get_or_insert(each.day.year_month(), 0) += each.split.covered
  }

  covered
}

// Spends what's left of each month's block, from the front of `work`. That reaches time which was
// already charged, if a correction or a larger retainer has since made room for it.
pub fn cover(edit work: List<Work>, terms: [Term]) {
  claim work.size == (old work).size
  claim every i in 0..work.size { only_covers((old work)[i], work[i]) }
  claim every month: YearMonth {
    covered_in(work, month) <= max(block_in(terms, month), covered_in(old work, month))
  }

  claim every each in work {
    if each.split.charged + each.split.held > 0 { is_spent(work, terms, each.day.year_month()) }
  }

  // A month's block goes to its earliest entries.
  claim every i in 0..work.size {
    every j in i + 1..work.size {
      if is_passed_over(work[i], work[j]) { work[j] == (old work)[j] }
    }
  }

  var covered = covered_by_month(work)
  for at in 0..work.size {
    invariant every month: YearMonth { (covered.get(month) else 0) == covered_in(work, month) }
    invariant every month: YearMonth {
      covered_in(work, month) <= max(block_in(terms, month), covered_in(old work, month))
    }

    invariant every i in 0..at {
      if work[i].split.charged + work[i].split.held > 0 {
        (covered.get(work[i].day.year_month()) else 0) >= block_in(terms, work[i].day.year_month())
      }
    }

    invariant every i in at..work.size { work[i] == (old work)[i] }
    invariant every i in 0..at {
      every j in i + 1..at {
        if is_passed_over(work[i], work[j]) { work[j] == (old work)[j] }
      }
    }

    (month, split) = (work[at].day.year_month(), work[at].split)
    used = covered.get(month) else 0
    room = block_in(terms, month) - used
    if room <= 0 { continue }
    from_charged = min(split.charged, room)
    from_held = min(split.held, room - from_charged)
    work[at].split = Split {
      covered: split.covered + from_charged + from_held,
      charged: split.charged - from_charged,
      held: split.held - from_held,
      written_off: split.written_off,
    }

    covered[month] = used + from_charged + from_held
  }
}

pub spec fn is_spent(work: [Work], terms: [Term], month: YearMonth) -> Bool {
  covered_in(work, month) >= block_in(terms, month)
}

// Whether covering `later` would jump time of `earlier`'s that the same block could have covered.
spec fn is_passed_over(earlier: Work, later: Work) -> Bool {
  earlier.day.year_month() == later.day.year_month()
    and earlier.split.charged + earlier.split.held > 0
}

pub spec fn only_covers(before: Work, after: Work) -> Bool {
  after.day == before.day
    and after.split.total() == before.split.total()
    and after.split.charged <= before.split.charged
    and after.split.held <= before.split.held
    and after.split.written_off == before.split.written_off
    and (after.split.held == before.split.held or after.split.charged == 0)
}
