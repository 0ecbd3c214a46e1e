// What partners see of the work that hasn't been billed.
import json { Json }
import sql { Row }
import time { Date }
import server/db { Page, Tx }
import server/http { Staff }
import server/verbs { Verbs }
import ./access { Login }
import ./accounts { Paging }
import ./clients
import ./drafts { Subtotal }
import ./entries

pub fn add_routes(edit router: http.Router<Login>) {
  router.read("GET /unbilled", by_client)
  router.with(drafts.limits, group => group.query("GET /clients/:id/unbilled", preview))
}

// The cents are at the lines' rates, before any retainer or ceiling. The preview applies those.
data Unbilled is Json, Row {
  client_id: Int,
  client: Text,
  oldest_day: Date,
  pending_minutes: Int,  // what approving every pending entry would add
  held_minutes: Int,     // approved, but not yet covered, charged or written off
  held_cents: Int,
  credit_cents: Int,  // charged, and since corrected away or left room for in a retainer
}

// Clients with nothing outstanding are left out. The held and credited minutes are those that
// `Split.corrected_to` would give, worked out here so that the entries stay in the database.
fn by_client(partner: Staff<Login>, paging: Paging) -> Page<Unbilled> {
  rows: sql.Rows<Unbilled> = """
    select client.id as client_id, client.name as client, min(open.day) as oldest_day,
      sum(open.pending) as pending_minutes, sum(open.held) as held_minutes,
      round(sum(open.held * rate_cents) / 60)::bigint as held_cents,
      round(sum(open.credited * rate_cents) / 60)::bigint as credit_cents
    from (
      select line_id, day,
        case when status = 'pending' then minutes - approved_minutes else 0 end as pending,
        greatest(approved_minutes - covered - charged - written_off, 0) as held,
        charged - least(charged, greatest(approved_minutes - covered, 0)) as credited
      from {access.entries(partner)} where is_unbilled or status = 'pending'
      union all
      select line_id, day, 0, 0, minutes from {coverable(partner)} coverable) open
    join {access.lines(partner)} on line.id = open.line_id
    join {access.work_orders(partner)} on work_order.id = line.work_order_id
    join {access.clients(partner)} on client.id = work_order.client_id
    group by client.id, client.name
    """
  db.page<Unbilled>(rows, "client_id", paging.page())
}

// The charged minutes of one line's month that its block has room for, and the oldest day on which
// that month has any. Both go by what approved corrections leave, and not by held time.
data Coverable is Row { line_id: Int, day: Date, minutes: Int }

fn coverable(partner: Staff<Login>) -> sql.Rows<Coverable> {
  """
    select month.line_id, used.day, least(block.minutes - used.covered, used.charged) as minutes
    from {months_to_check(partner)} month
    cross join lateral (
      select minutes from {access.retainer_terms(partner)}
      where retainer_term.line_id = month.line_id
        and from_month <= to_char(month.first_day, 'YYYY-MM')
      order by from_month desc limit 1) block
    cross join lateral (
      select sum(least(covered, approved_minutes)) as covered,
        sum(least(charged, greatest(approved_minutes - covered, 0))) as charged,
        min(day) filter (where charged > 0 and approved_minutes > covered) as day
      from {access.entries(partner)}
      where entry.line_id = month.line_id and (covered > 0 or charged > 0)
        and day >= month.first_day and day < (month.first_day + interval '1 month')::date) used
    where used.covered < block.minutes and used.day is not null
    """
}

data LineMonth is Row { line_id: Int, first_day: Date }

fn months_to_check(partner: Staff<Login>) -> sql.Rows<LineMonth> {
  """
    select distinct line_id, date_trunc('month', day::timestamp)::date as first_day
    from {access.entries(partner)} where charged > 0
    """
}

data Preview is Json { through: Date, total_cents: Int, lines: List<Subtotal> }

// Shows what a billing run would do if it took all of the approved time.
fn preview(partner: Staff<Login>, edit tx: Tx, id: Int) -> Preview {
  _ = clients.find(partner, edit tx, id)
  through = entries.latest_day()
  lines = drafts.for_client(partner, edit tx, id, through).map(draft => draft.subtotal)
  Preview { through, total_cents: lines.sum(line => line.cents), lines }
}
