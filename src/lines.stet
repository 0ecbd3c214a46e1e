// The lines of a work order, and what was agreed for each: its rate, ceiling and retainer.
import error
import json { Json }
import sql { Row }
import server/db { Page, Tx }
import server/http { Created, SignedIn, Staff }
import server/row
import server/row_ids { Id }
import server/verbs { Verbs }
import ./access { LineTitle, Lines }
import ./accounts { Name, Paging }
import ./allocation { Days }
import ./ceiling { Cents, Rate }
import ./retainer { Term }
import ./work_orders

pub fn add_routes(edit router: http.Router<Text>) {
  router.change("POST /work-orders/:id/lines", add_line)
  router.query("GET /work-orders/:id/lines", list_lines)
  router.query("GET /lines/:id", show_line)
}

pub data Line is Row {
  id: Id<Lines>,
  work_order_id: Int,
  title: Text,
  rate_cents: Rate,
  ceiling_cents: Cents?,
  hold_days: Days?,
}

data LineReply {
  id: Id<Lines>,
  work_order_id: Int,
  title: Text,
  rate_cents: Rate,
  ceiling_cents: Cents?,
  hold_days: Days?,
  retainer: List<Term>,
}

LineReply is Json { writes_null = true }
LineReply is row_ids.Searchable { skip retainer }

fn find(partner: Staff<Text>, edit tx: Tx, id: Int) -> Line {
  tx.find<Line>(access.lines(partner), id) else fail error.not_found("There's no such line.")
}

pub fn retainer_of(partner: Staff<Text>, edit tx: Tx, line_id: Int) -> List<Term> {
  tx.all<Term>("""
    select from_month, minutes from {access.retainer_terms(partner)}
    where line_id = {line_id} order by from_month
    """)
}

fn show_line(partner: Staff<Text>, edit tx: Tx, id: Int) -> LineReply {
  Line { id: line_id, work_order_id, title, rate_cents, ceiling_cents, hold_days } =
    find(partner, edit tx, id)
  retainer = retainer_of(partner, edit tx, id)
  LineReply { id: line_id, work_order_id, title, rate_cents, ceiling_cents, hold_days, retainer }
}

data NewLine is Json {
  title: Name,
  rate_cents: Rate,
  ceiling_cents: Cents? = none,
  retainer: Term? = none,
  hold_days: Days? = none,
}

fn add_line(partner: Staff<Text>, edit tx: Tx, id: Int, new: NewLine) -> Created<LineReply> {
  work_orders.check_exists(edit tx, id)
  if new.ceiling_cents is none and new.retainer is none {
    fail error.bad_request("A line needs a ceiling, a retainer or both.", code: "no_ceiling")
  }

  line_id = row.required(tx.execute_one<Int>("""
    insert into {access.lines(partner)} (work_order_id, title, rate_cents, ceiling_cents, hold_days)
    values ({id}, {new.title}, {new.rate_cents}, {new.ceiling_cents}, {new.hold_days}) returning id
    """))
  if new.retainer is some(term) { save_term(partner, edit tx, line_id, term) }
  Created(show_line(partner, edit tx, line_id))
}

fn save_term(partner: Staff<Text>, edit tx: Tx, line_id: Int, term: Term) {
  tx.execute("""
    insert into {access.retainer_terms(partner)} (line_id, from_month, minutes)
    values ({line_id}, {term.from_month}, {term.minutes})
    on conflict (line_id, from_month) do update set minutes = excluded.minutes
    """)
}

fn list_lines(_: SignedIn<Text>, edit tx: Tx, id: Int, paging: Paging) -> Page<LineTitle> {
  work_orders.check_exists(edit tx, id)
  tx.page<LineTitle>(access.line_titles().where("work_order_id = {id}"), "id", paging.page())
}
