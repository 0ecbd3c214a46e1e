// Two marks on each retainer term tell `GET /unbilled` where to look, so that its cost doesn't grow
// with what has been billed. No run relies on them, and only this file reads or writes them.
//
// - `may_owe_credit` is true until the term is known to have no room for time that was charged.
// - `fee_settled_before` is a month. Each of the term's months before it is known to have been
//   billed at just its fee. It's null until any is.
//
// Setting a term always inserts a new row, which gets true and null from the table's defaults. So
// even a build that doesn't know of the marks can't hide anything from the list.
//
// If you add another way to make room in a month, it has to set `may_owe_credit`. If you change a
// term's fee in place, or give it more months, set `fee_settled_before` to null.
import sql { Row }
import time { Date, YearMonth }
import server/db { Tx }
import server/http { Staff }
import ./access { Login, RetainerTerms }
import ./calendar
import ./clients { Lock }
import ./drafts
import ./fees
import ./retainer { Term, block_in }
import ./retainer_terms { BilledMonth }

// ## Writing them

// The run looked at every line with a retainer. It covered all the charged time that it could, and
// billed every fee that's due.
pub fn update_after_run(lock: Lock, edit tx: Tx, through: Date) {
  rows = access.locked_retainer_terms(lock)
  mark_no_credit_owed(edit tx, rows)
  mark_fees_settled(edit tx, rows, fees.first_not_due(through))
}

// If a new term leaves nothing to bill, there may never be another run to update its marks. `terms`
// are all that the line now has.
pub fn update_after_new_term(
  partner: Staff<Login>,
  lock: Lock,
  edit tx: Tx,
  line_id: Int,
  terms: [Term],
  billed: [BilledMonth],
) {
  rows = access.locked_retainer_terms(lock).where("line_id = {line_id}")
  if not billed.any(each => each.charged > 0 and each.covered < block_in(terms, each.month)) {
    mark_no_credit_owed(edit tx, rows)
  }

  today = calendar.latest_day()
  owed = drafts.unbilled_fees(partner, edit tx, line_id, terms, today)
  mark_fees_settled(edit tx, rows, owed.first()?.month else fees.first_not_due(today))
}

type TermRows = sql.Writable<RetainerTerms, sql.Everyone>

fn mark_no_credit_owed(edit tx: Tx, rows: TermRows) {
  tx.execute("update {rows} set may_owe_credit = false where may_owe_credit")
}

fn mark_fees_settled(edit tx: Tx, rows: TermRows, before: YearMonth) {
  tx.execute("""
    update {rows} set fee_settled_before = {before} where fee_settled_before is distinct from {before}
    """)
}

// ## Reading them

// One or more whole months of a line.
pub data Span is Row { line_id: Int, starts: Date, ends: Date }

// A run leaves no room in a month that has charged time. Only a correction to covered time or a
// change to the retainer can make some, and a correction needs no mark, since its entry shows it.
pub fn spans_that_may_owe_credit(partner: Staff<Login>) -> sql.Rows<Span> {
  """
    select line_id, date_trunc('month', day::timestamp)::date as starts,
      date_trunc('month', day + interval '1 month')::date as ends
    from {access.entries(partner)} where is_unbilled and approved_minutes < covered
    union
    select line_id, to_date(min(from_month), 'YYYY-MM'), date 'infinity'
    from {access.retainer_terms(partner)} where may_owe_credit group by line_id
    """
}

// A term's months that are due and may not have been billed at its fee. They're those from `starts`
// and before `ends`, so there may be none.
pub data FeeSpan is Row { line_id: Int, fee_cents: Int, starts: YearMonth, ends: YearMonth }

pub fn spans_that_may_owe_fees(
  partner: Staff<Login>,
  first_not_due: YearMonth,
) -> sql.Rows<FeeSpan> {
  """
    select line_id, fee_cents, greatest(from_month, fee_settled_before) as starts,
      least(lead(from_month) over (partition by line_id order by from_month), {first_not_due}) as ends
    from {access.retainer_terms(partner)}
    """
}
