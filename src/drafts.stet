// Works out what a client's next invoice would say, and saves nothing.
import json { Json }
import sql { Row }
import time { Date, YearMonth }
import server/db { Tx }
import server/http { Staff }
import ./access { Login }
import ./allocation { Agreement, Days }
import ./bill { Change, Kind }
import ./ceiling { Cents, Rate }
import ./fees { Difference }
import ./retainer { Term }
import ./retainer_terms
import ./split { Minutes, Split }

// For the routes that draft, since that reads the whole history of each line that's open. Showing
// an invoice has them too, so that whatever a run can issue can be read again.
pub const limits = http.Options { time_limit: 5m, cpu: 5s, memory: 1 << 30 }

// One line's time on an invoice.
pub data Subtotal is Json, Row {
  line_id: Int,
  work_order: Text,
  title: Text,
  rate_cents: Rate,
  minutes: Change,
  cents: Int,
  still_held: Int,
}

// One entry's part of an invoice.
pub data Item is Json, Row {
  entry_id: Int,
  line_id: Int,
  day: Date,
  consultant: Text,
  kind: Kind,
  first_invoice_id: Int?,  // the earlier invoice that this follows on from
  minutes: Change,
}

// What an invoice bills for one month of a line's retainer.
pub data Fee is Json, Row {
  line_id: Int,
  work_order: Text,
  title: Text,
  month: YearMonth,
  cents: Int,
  kind: fees.Kind,
}

// A reply leaves `fees` or `awaiting_review` out if there are none.
pub fn shown<T>(take all: List<T>) -> List<T>? {
  if all.is_empty() { none } else { all }
}

pub data LineTime { subtotal: Subtotal, items: List<Item>, awaiting_review: List<Int> }

pub data Draft {
  lines: List<LineTime> = [],       // each that has time to bill, or time that stays held
  fees: List<Fee> = [],             // by line and then month
  awaiting_review: List<Int> = [],  // the entries that stop a run, in order of id
}

pub fn Draft.total_cents(self) -> Int {
  @lines.sum(line => line.subtotal.cents) + @fees.sum(fee => fee.cents)
}

data OpenLine is Row {
  id: Int,
  work_order: Text,
  title: Text,
  rate_cents: Rate,
  ceiling_cents: Cents?,
  hold_days: Days?,
}

// An entry whose correction would lower its time, and awaits review. The rest may have been logged
// again elsewhere, so billing it as it stands could charge that twice or write it off.
const is_being_lowered: Sql = "status = 'pending' and minutes < approved_minutes"

pub fn for_client(partner: Staff<Login>, edit tx: Tx, client_id: Int, through: Date) -> Draft {
  // A line with a retainer may have a fee due, or room for time that was charged.
  open_lines = tx.all<OpenLine>("""
    select line.id, work_order.title as work_order, line.title, rate_cents, ceiling_cents, hold_days
    from {access.lines(partner)} join {access.work_orders(partner)} on work_order.id = line.work_order_id
    where work_order.client_id = {client_id} and (
      exists (select 1 from {access.entries(partner)} where entry.line_id = line.id and is_unbilled)
      or exists (select 1 from {access.retainer_terms(partner)} where retainer_term.line_id = line.id)
      or exists (select 1 from {access.entries(partner)} where entry.line_id = line.id and ({is_being_lowered})))
    order by line.id
    """)

  var draft = Draft {}
  for line in open_lines {
    terms = retainer_terms.of_line(partner, edit tx, line.id)
    worked = time_on(partner, edit tx, line, terms, through)
    draft.awaiting_review.extend(worked.awaiting_review)
    if not worked.items.is_empty() or worked.subtotal.still_held > 0 { draft.lines.push(worked) }
    for owed in unbilled_fees(partner, edit tx, line.id, terms, through) {
      draft.fees.push(Fee {
        line_id: line.id,
        work_order: line.work_order,
        title: line.title,
        month: owed.month,
        cents: owed.cents,
        kind: owed.kind,
      })
    }
  }

  draft.awaiting_review.sort()
  draft
}

data Billable is Row {
  id: Int,
  day: Date,
  consultant: Text,
  approved_minutes: Minutes,
  invoiced: Split,
  first_invoice_id: Int?,
  is_being_lowered: Bool,
}

fn time_on(
  partner: Staff<Login>,
  edit tx: Tx,
  line: OpenLine,
  terms: [Term],
  through: Date,
) -> LineTime {
  // The ceiling and the retainer are measured against these, so they include every entry that was
  // ever invoiced. None of those is after `through`, which never goes back. Reviews don't wait for
  // a run, so one statement reads both the minutes and whether they're being lowered.
  rows = tx.all<Billable>("""
    select entry.id, day, account.name as consultant, approved_minutes,
      covered, charged, held, written_off, first_invoice_id, ({is_being_lowered}) as is_being_lowered
    from {access.entries(partner)} join {access.accounts(partner)} on account.id = entry.consultant_id
    where line_id = {line.id} and day <= {through}
      and (approved_minutes > 0 or first_invoice_id is not null)
    order by day, entry.id
    """)
  agreed = Agreement {
    rate: line.rate_cents,
    ceiling: line.ceiling_cents,
    retainer: terms,
    hold_days: line.hold_days,
  }

  entries = rows.map(row => {
    allocation.Entry { day: row.day, approved: row.approved_minutes, invoiced: row.invoiced }
  })

  billed = bill.of_line(entries, agreed, through)

  var items = List<Item>()
  for at, row in rows {
    minutes = billed.changes[at]
    if minutes == Change {} { continue }
    items.push(Item {
      entry_id: row.id,
      line_id: line.id,
      day: row.day,
      consultant: row.consultant,
      kind: bill.kind_of(minutes, row.first_invoice_id is not none),
      first_invoice_id: row.first_invoice_id,
      minutes,
    })
  }

  subtotal = Subtotal {
    line_id: line.id,
    work_order: line.work_order,
    title: line.title,
    rate_cents: line.rate_cents,
    minutes: bill.sum(billed.changes),
    cents: billed.cents,
    still_held: billed.still_held,
  }

  awaiting_review = rows.filter(row => row.is_being_lowered).map(row => row.id)
  LineTime { subtotal, items, awaiting_review }
}

data BilledFee is Row { month: YearMonth, cents: Int }

pub fn unbilled_fees(
  partner: Staff<Login>,
  edit tx: Tx,
  line_id: Int,
  terms: [Term],
  through: Date,
) -> List<Difference> {
  if terms.is_empty() { return [] }  // A term is only ever removed by another.
  billed = tx.all<BilledFee>("""
    select month, sum(cents)::bigint as cents from {access.invoice_fees(partner)}
    where line_id = {line_id} group by month
    """)
  fees.of_line(terms, Map.of(billed, each => (each.month, each.cents)), through)
}
