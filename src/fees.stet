// What one line's retainer fees add to an invoice: for each month that's due, the difference
// between the agreed fee and all that the earlier invoices billed for it.
import json { Json }
import sql { Row }
import time { Date, YearMonth }
import ./retainer { Term, fee_in }

// Why a line's month is on an invoice.
pub type Kind =
  | fee         // It's on no earlier invoice.
  | adjustment  // Its fee has changed since it was billed.

pub Kind is Json, Row

pub data Difference { month: YearMonth, cents: Int, kind: Kind }

// `billed` has the sum for each month that's on an earlier invoice, even if that's 0.
pub fn of_line(terms: [Term], billed: Map<YearMonth, Int>, through: Date) -> List<Difference> {
  starts = terms.filter(term => term.fee_cents > 0).map(term => term.from_month)
  first = (starts + billed.keys()).min() else return []
  due_from(first, through).filter_map(month => {
    cents = fee_in(terms, month) - (billed.get(month) else 0)
    if cents == 0 { return none }
    some(Difference { month, cents, kind: if billed.has(month) { :adjustment } else { :fee } })
  })
}

// Lists the months that are due, from `first` on.
pub fn due_from(first: YearMonth, through: Date) -> List<YearMonth> {
  end = first_not_due(through)
  var months = List<YearMonth>(), month = first
  while month < end {
    months.push(month)
    month = month_after(month)
  }

  months
}

// A fee is paid in advance, so a month is due from the last day of the one before.
pub fn first_not_due(through: Date) -> YearMonth {
  month = through.year_month()
  month_after(if through == month.last_day() { month_after(month) } else { month })
}

fn month_after(month: YearMonth) -> YearMonth {
  month.plus_months(1) else panic("only days that have begun are billed")
}
