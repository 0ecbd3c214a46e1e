// Works out what a client's next invoice would say, and saves nothing.
import json { Json }
import sql { Row }
import time { Date, YearMonth }
import server/db { Tx }
import server/http { Staff }
import ./access { Login }
import ./allocation { Agreement, Days }
import ./bill { Change, Kind }
import ./ceiling { Cents, Rate }
import ./fees { Difference }
import ./retainer { Term }
import ./retainer_terms
import ./split { Minutes, Split }

// For the routes that draft, since that reads the whole history of each line that's open. Showing
// an invoice has them too, so that whatever a run can issue can be read again.
pub const limits = http.Options { time_limit: 5m, cpu: 5s, memory: 1 << 30 }

// One line's time on an invoice.
pub data Subtotal is Json, Row {
  line_id: Int,
  work_order: Text,
  title: Text,
  rate_cents: Rate,
  minutes: Change,
  cents: Int,
  still_held: Int,
}

// One entry's part of an invoice.
pub data Item is Json, Row {
  entry_id: Int,
  line_id: Int,
  day: Date,
  consultant: Text,
  kind: Kind,
  first_invoice_id: Int?,  // the earlier invoice that this follows on from
  minutes: Change,
}

// What an invoice bills for one month of a line's retainer.
pub data Fee is Json, Row {
  line_id: Int,
  work_order: Text,
  title: Text,
  month: YearMonth,
  cents: Int,
  kind: fees.Kind,
}

// A reply leaves `fees` or `awaiting_review` out if there are none.
pub fn none_if_empty<T>(take all: List<T>) -> List<T>? {
  if all.is_empty() { none } else { all }
}

// What an invoice saves of one line's time.
pub data LineTime { subtotal: Subtotal, items: List<Item> }

pub data Draft {
  lines: List<LineTime> = [],       // each that has time to bill, or time that stays held
  fees: List<Fee> = [],             // by line and then month
  awaiting_review: List<Int> = [],  // the entries that stop a run, in order of id
}

pub fn Draft.total_cents(self) -> Int {
  @lines.sum(line => line.subtotal.cents) + @fees.sum(fee => fee.cents)
}

// An entry whose correction would lower its time, and awaits review. The rest may have been logged
// again elsewhere, so billing it as it stands could charge that twice or write it off.
const is_being_lowered: Sql = "status = 'pending' and minutes < approved_minutes"

pub fn for_client(partner: Staff<Login>, edit tx: Tx, client_id: Int, through: Date) -> Draft {
  var draft = Draft {}
  for line in open_lines(partner, edit tx, client_id) {
    terms = retainer_terms.of_line(partner, edit tx, line.id)
    rows = billable_entries(partner, edit tx, line.id, through)
    draft.awaiting_review.extend(rows.filter(row => row.is_being_lowered).map(row => row.id))
    worked = time_on(line, terms, rows, through)
    if not worked.items.is_empty() or worked.subtotal.still_held > 0 { draft.lines.push(worked) }
    for owed in unbilled_fees(partner, edit tx, line.id, terms, through) {
      draft.fees.push(Fee {
        line_id: line.id,
        work_order: line.work_order,
        title: line.title,
        month: owed.month,
        cents: owed.cents,
        kind: owed.kind,
      })
    }
  }

  draft.awaiting_review.sort()
  draft
}

data OpenLine is Row {
  id: Int,
  work_order: Text,
  title: Text,
  rate_cents: Rate,
  ceiling_cents: Cents?,
  hold_days: Days?,
}

// A line is open, and a run has to look at it, if it has any of these:
// - an entry with time that's held, or that was approved or corrected since it was last billed
// - a retainer, which may have a fee due, or room for time that was charged
// - an entry that's being lowered, which stops the run even if the line has nothing to bill
fn open_lines(partner: Staff<Login>, edit tx: Tx, client_id: Int) -> List<OpenLine> {
  tx.all<OpenLine>("""
    select line.id, work_order.title as work_order, line.title, rate_cents, ceiling_cents, hold_days
    from {access.lines(partner)} join {access.work_orders(partner)} on work_order.id = line.work_order_id
    where work_order.client_id = {client_id} and (
      exists (select 1 from {access.entries(partner)} where entry.line_id = line.id and is_unbilled)
      or exists (select 1 from {access.retainer_terms(partner)} where retainer_term.line_id = line.id)
      or exists (select 1 from {access.entries(partner)} where entry.line_id = line.id and ({is_being_lowered})))
    order by line.id
    """)
}

data Billable is Row {
  id: Int,
  day: Date,
  consultant: Text,
  approved_minutes: Minutes,
  invoiced: Split,
  first_invoice_id: Int?,
  is_being_lowered: Bool,
}

fn billable_entries(
  partner: Staff<Login>,
  edit tx: Tx,
  line_id: Int,
  through: Date,
) -> List<Billable> {
  // The ceiling and the retainer are measured against these, so they include every entry that was
  // ever invoiced. None of those is after `through`, which never goes back. Reviews don't wait for
  // a run, so one statement reads both the minutes and whether they're being lowered.
  tx.all<Billable>("""
    select entry.id, day, account.name as consultant, approved_minutes,
      covered, charged, held, written_off, first_invoice_id, ({is_being_lowered}) as is_being_lowered
    from {access.entries(partner)} join {access.accounts(partner)} on account.id = entry.consultant_id
    where line_id = {line_id} and day <= {through}
      and (approved_minutes > 0 or first_invoice_id is not null)
    order by day, entry.id
    """)
}

fn time_on(line: OpenLine, terms: [Term], rows: [Billable], through: Date) -> LineTime {
  agreed = Agreement {
    rate: line.rate_cents,
    ceiling: line.ceiling_cents,
    retainer: terms,
    hold_days: line.hold_days,
  }

  entries = rows.map(row => {
    allocation.Entry { day: row.day, approved: row.approved_minutes, invoiced: row.invoiced }
  })

  billed = bill.of_line(entries, agreed, through)

  var items = List<Item>()
  for at, row in rows {
    minutes = billed.changes[at]
    if minutes == Change {} { continue }
    items.push(Item {
      entry_id: row.id,
      line_id: line.id,
      day: row.day,
      consultant: row.consultant,
      kind: bill.kind_of(minutes, row.first_invoice_id is not none),
      first_invoice_id: row.first_invoice_id,
      minutes,
    })
  }

  subtotal = Subtotal {
    line_id: line.id,
    work_order: line.work_order,
    title: line.title,
    rate_cents: line.rate_cents,
    minutes: bill.sum(billed.changes),
    cents: billed.cents,
    still_held: billed.still_held,
  }

  LineTime { subtotal, items }
}

data BilledFee is Row { month: YearMonth, cents: Int }

// What a run through this day would bill or give back in fees, on a line with these terms.
pub fn unbilled_fees(
  partner: Staff<Login>,
  edit tx: Tx,
  line_id: Int,
  terms: [Term],
  through: Date,
) -> List<Difference> {
  if terms.is_empty() { return [] }  // A term is only ever removed by another.
  billed = tx.all<BilledFee>("""
    select month, sum(cents)::bigint as cents from {access.invoice_fees(partner)}
    where line_id = {line_id} group by month
    """)
  fees.of_line(terms, Map.of(billed, each => (each.month, each.cents)), through)
}
