// What a client got for their money: a line's retainer, month by month.
import json { Json }
import sql { Row }
import time { YearMonth }
import server/db { Page, Tx }
import server/http { Staff }
import server/verbs { Verbs }
import ./access { Login }
import ./calendar
import ./ceiling { Cents }
import ./fees
import ./lines
import ./requests { Paging }
import ./retainer { Block }
import ./retainer_terms

pub fn add_routes(edit router: http.Router<Login>) {
  router.query("GET /lines/:id/months", list_months)
}

data Month is Json {
  month: YearMonth,
  minutes: Block,
  covered_minutes: Int,  // as invoiced
  fee_cents: Cents,
  fee_billed_cents: Int,
}

data Invoiced is Row { month: YearMonth, covered_minutes: Int, fee_cents: Int }

fn list_months(partner: Staff<Login>, edit tx: Tx, id: Int, paging: Paging) -> Page<Month> {
  _ = lines.find(partner, edit tx, id)
  terms = retainer_terms.of_line(partner, edit tx, id)
  due = terms.first().map(first => fees.due_from(first.from_month, calendar.latest_day())) else []
  rows: sql.Rows<Invoiced> = """
    select month, sum(covered) as covered_minutes, sum(cents)::bigint as fee_cents
    from (
      select unnest({due}::text[]) as month, true as is_due, 0 as covered, 0 as cents
      union all
      select to_char(day, 'YYYY-MM'), false, covered, 0 from {access.entries(partner)}
      where line_id = {id} and covered > 0
      union all
      select month, false, 0, cents from {access.invoice_fees(partner)} where line_id = {id}) amount
    group by month having bool_or(is_due)
    """
  page = tx.page<Invoiced>(rows, "month", paging.page())
  items = page.items.map(invoiced => Month {
    month: invoiced.month,
    minutes: retainer.block_in(terms, invoiced.month),
    covered_minutes: invoiced.covered_minutes,
    fee_cents: retainer.fee_in(terms, invoiced.month),
    fee_billed_cents: invoiced.fee_cents,
  })

  Page { items, next: page.next }
}
