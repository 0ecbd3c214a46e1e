// What one line's retainer fees add to an invoice: for each month that's due, the difference
// between the agreed fee and all that the earlier invoices billed for it.
import json { Json }
import sql { Row }
import time { Date, YearMonth }
import ./retainer { Term, fee_in }

// Why a line's month is on an invoice.
pub type Kind =
  | fee         // It's on no earlier invoice.
  | adjustment  // Its fee has changed since it was billed.

pub Kind is Json, Row

pub data Difference { month: YearMonth, cents: Int, kind: Kind }

// `billed` has the sum for each month that's on an earlier invoice, even if that's 0.
pub fn of_line(terms: [Term], billed: Map<YearMonth, Int>, through: Date) -> List<Difference> {
  // Each due month that hasn't been billed at just its fee is listed, once and in order.
  claim every month: YearMonth {
    if is_due(month, through) and (billed.get(month) else 0) != fee_in(terms, month) {
      any each in result { each.month == month }
    }
  }

  claim every i in 0..result.size {
    every j in i + 1..result.size { result[i].month < result[j].month }
  }

  // Nothing else is, and each difference brings its month to the agreed fee.
  claim every each in result {
    is_due(each.month, through)
      and each.cents != 0
      and (billed.get(each.month) else 0) + each.cents == fee_in(terms, each.month)
      and (each.kind is :adjustment) == billed.has(each.month)
  }

  // The firm never gives back more than it billed, or charges for a month before any fee was
  // agreed.
  claim every each in result { each.cents >= -(billed.get(each.month) else 0) }
  claim every each in result {
    if each.kind is :fee {
      any term in terms {
        term.from_month <= each.month and term.fee_cents == each.cents
      }
    }
  }

  starts = terms.filter(term => term.fee_cents > 0).map(term => term.from_month)
  first = (starts + billed.keys()).min() else return []
  due_from(first, through).filter_map(month => {
    cents = fee_in(terms, month) - (billed.get(month) else 0)
    if cents == 0 { return none }
    some(Difference { month, cents, kind: if billed.has(month) { :adjustment } else { :fee } })
  })
}

// Lists the months that are due, from `first` on.
pub fn due_from(first: YearMonth, through: Date) -> List<YearMonth> {
  claim every month: YearMonth {
    result.has(month) == (first <= month and is_due(month, through))
  }

  claim every i in 0..result.size {
    every j in i + 1..result.size { result[i] < result[j] }
  }

  end = first_not_due(through)
  var months = List<YearMonth>(), month = first
  while month < end {
    invariant first <= month
    invariant every other: YearMonth {
      months.has(other) == (first <= other and other < month and other < end)
    }

    months.push(month)
    month = month_after(month)
  }

  months
}

// A fee is paid in advance, so a month is due from the last day of the one before.
pub fn first_not_due(through: Date) -> YearMonth {
  claim every other: YearMonth { (other < result) == is_due(other, through) }

  month = through.year_month()
  month_after(if through == month.last_day() { month_after(month) } else { month })
}

fn month_after(month: YearMonth) -> YearMonth {
  month.plus_months(1) else panic("only days that have begun are billed")
}

// Whether `through` has reached the last day of the month before.
spec fn is_due(month: YearMonth, through: Date) -> Bool {
  ahead = (month.year - through.year) * 12 + month.month - through.month
  ahead <= 0 or (ahead == 1 and through.day == time.days_in_month(through.year, through.month))
}
