// What partners see of the work and the fees that haven't been billed.
import json { Json }
import sql { Row }
import time { Date, YearMonth }
import server/db { Page, Tx }
import server/http { Staff }
import server/verbs { Verbs }
import ./access { Login }
import ./calendar
import ./clients
import ./drafts { Fee, Subtotal }
import ./fees
import ./invoices
import ./marks
import ./requests { Paging }

pub fn add_routes(edit router: http.Router<Login>) {
  router.query("GET /unbilled", by_client)
  router.with(drafts.limits, group => group.query("GET /clients/:id/unbilled", preview))
}

// The cents are at the lines' rates. Held time is valued before any retainer or ceiling, which the
// preview applies.
data Unbilled is Json, Row {
  client_id: Int,
  client: Text,
  oldest_day: Date,
  pending_minutes: Int,  // what approving every pending entry would add
  held_minutes: Int,     // approved, but not yet covered, charged or written off
  held_cents: Int,
  credit_cents: Int,  // charged, but since removed by a correction or now within a retainer
  fee_cents: Int,     // what a run through the latest day would bill in fees
}

// Clients with nothing outstanding are left out. The held and credited minutes are those that
// `Split.corrected_to` would give, worked out here so that the entries stay in the database.
fn by_client(partner: Staff<Login>, edit tx: Tx, paging: Paging) -> Page<Unbilled> {
  // Postgres overestimates this query, and would spend half a second compiling it each time.
  _ = tx.one<Text>("select set_config('jit', 'off', true)")

  owed = fees_owed(partner, fees.first_not_due(calendar.latest_day()))
  rows: sql.Rows<Unbilled> = """
    select client.id as client_id, client.name as client, min(open.day) as oldest_day,
      sum(open.pending) as pending_minutes, sum(open.held) as held_minutes,
      round(sum(open.held * rate_cents) / 60)::bigint as held_cents,
      round(sum(open.credited * rate_cents) / 60)::bigint as credit_cents,
      sum(open.fee)::bigint as fee_cents
    from (
      select line_id, day,
        case when status = 'pending' then minutes - approved_minutes else 0 end as pending,
        greatest(approved_minutes - covered - charged - written_off, 0) as held,
        charged - least(charged, greatest(approved_minutes - covered, 0)) as credited, 0 as fee
      from {access.entries(partner)} where is_unbilled or status = 'pending'
      union all
      select line_id, day, 0, 0, minutes, 0 from {coverable(partner)} coverable
      union all
      select line_id, day, 0, 0, 0, cents from {owed} owed) open
    join {access.lines(partner)} on line.id = open.line_id
    join {access.work_orders(partner)} on work_order.id = line.work_order_id
    join {access.clients(partner)} on client.id = work_order.client_id
    group by client.id, client.name
    """
  tx.page<Unbilled>(rows, "client_id", paging.page())
}

// The charged minutes of one line's month that its block has room for, and the oldest day on which
// that month has any. Both go by what approved corrections leave, and not by held time.
data Coverable is Row { line_id: Int, day: Date, minutes: Int }

// A month may be in two spans, and `distinct` counts it once.
fn coverable(partner: Staff<Login>) -> sql.Rows<Coverable> {
  """
    select distinct span.line_id, used.day,
      least(block.minutes - used.covered, used.charged) as minutes
    from {marks.spans_that_may_owe_credit(partner)} span
    cross join lateral (
      select sum(least(covered, approved_minutes)) as covered,
        sum(least(charged, greatest(approved_minutes - covered, 0))) as charged,
        min(day) filter (where charged > 0 and approved_minutes > covered) as day
      from {access.entries(partner)}
      where entry.line_id = span.line_id and (covered > 0 or charged > 0)
        and day >= span.starts and day < span.ends
      group by date_trunc('month', day::timestamp)) used
    cross join lateral (
      select minutes from {access.retainer_terms(partner)}
      where retainer_term.line_id = span.line_id and from_month <= to_char(used.day, 'YYYY-MM')
      order by from_month desc limit 1) block
    where used.day is not null and used.covered < block.minutes
    """
}

// A month's fee less what has been billed for it, if that isn't 0. `day` is the month's first.
data FeeOwed is Row { line_id: Int, day: Date, cents: Int }

// These are the differences that `fees.of_line` would give, found without reading settled months.
fn fees_owed(partner: Staff<Login>, first_not_due: YearMonth) -> sql.Rows<FeeOwed> {
  """
    select term.line_id, owed.day, owed.cents
    from {marks.spans_that_may_owe_fees(partner, first_not_due)} term
    cross join lateral (
      select amount.day, sum(amount.cents)::bigint as cents
      from (
        select first_day::date as day, term.fee_cents as cents
        from generate_series(to_date(term.starts, 'YYYY-MM')::timestamp,
          to_date(term.ends, 'YYYY-MM') - interval '1 month', interval '1 month') first_day
        where term.fee_cents > 0
        union all
        select to_date(month, 'YYYY-MM'), -cents from {access.invoice_fees(partner)}
        where invoice_fee.line_id = term.line_id and month >= term.starts and month < term.ends) amount
      group by amount.day having sum(amount.cents) <> 0) owed
    where term.starts < term.ends
    """
}

data Preview is Json {
  through: Date,
  total_cents: Int,
  lines: List<Subtotal>,
  fees: List<Fee>?,
  awaiting_review: List<Int>?,  // A run is refused until these entries have been reviewed.
}

data PlannedRun is http.Query { through: Date? = none }

// Shows what a billing run would do. By default, that's one that takes all of the approved time.
fn preview(partner: Staff<Login>, edit tx: Tx, id: Int, run: PlannedRun) -> Preview {
  _ = clients.find(partner, edit tx, id)
  through = run.through else calendar.latest_day()
  invoices.check_through(through, invoices.last_issued(partner, edit tx, id))
  draft = drafts.for_client(partner, edit tx, id, through)
  lines = draft.lines.map(line => line.subtotal)
  Preview {
    through,
    total_cents: draft.total_cents(),
    lines,
    fees: drafts.none_if_empty(draft.fees),
    awaiting_review: drafts.none_if_empty(draft.awaiting_review),
  }
}
