// The lines of a work order, and what was agreed for each: its rate, ceiling and retainer.
import error
import format
import json { Json }
import sql { Row }
import server/db { Page, Tx }
import server/http { Created, SignedIn, Staff }
import server/row
import server/row_ids { Id }
import server/verbs { Verbs }
import ./access { LineTitle, Lines, Login }
import ./allocation { Days }
import ./ceiling { Cents, Rate }
import ./clients { Lock }
import ./requests { Name, Paging }
import ./retainer { Term }
import ./retainer_terms { NewTerm }
import ./work_orders

pub fn add_routes(edit router: http.Router<Login>) {
  router.change("POST /work-orders/:id/lines", add_line)
  router.query("GET /work-orders/:id/lines", list_lines)
  router.query("GET /lines/:id", show_line)
  router.change("PUT /lines/:id/ceiling", set_ceiling)
  router.change("PUT /lines/:id/hold", set_hold)
  router.change("PUT /lines/:id/retainer", set_retainer)
}

pub data Line is Row {
  id: Id<Lines>,
  work_order_id: Int,
  title: Text,
  rate_cents: Rate,
  ceiling_cents: Cents?,
  hold_days: Days?,
}

pub Line is Json { writes_null = true }

data LineReply is Json { line: format.Flat<Line>, retainer: List<Term>, billed_cents: Int }
LineReply is row_ids.Searchable { skip retainer }

pub fn find(partner: Staff<Login>, edit tx: Tx, id: Int) -> Line {
  tx.find<Line>(access.lines(partner), id) else fail error.not_found("There's no such line.")
}

fn show_line(partner: Staff<Login>, edit tx: Tx, id: Int) -> LineReply {
  LineReply {
    line: format.Flat(find(partner, edit tx, id)),
    retainer: retainer_terms.of_line(partner, edit tx, id),
    billed_cents: billed_on(partner, edit tx, id),
  }
}

fn billed_on(partner: Staff<Login>, edit tx: Tx, line_id: Int) -> Int {
  row.required(tx.one<Int>("""
    select coalesce(sum(cents), 0)::bigint from {access.invoice_lines(partner)} where line_id = {line_id}
    """))
}

data NewLine is Json {
  title: Name,
  rate_cents: Rate,
  ceiling_cents: Cents? = none,
  retainer: NewTerm? = none,
  hold_days: Days? = none,
}

fn add_line(partner: Staff<Login>, edit tx: Tx, id: Int, new: NewLine) -> Created<LineReply> {
  lock = clients.lock(partner, edit tx, work_orders.find(edit tx, id).client_id)
  if new.ceiling_cents is none and new.retainer is none {
    fail error.bad_request("A line needs a ceiling, a retainer or both.", code: "no_ceiling")
  }

  line_id = row.required(tx.execute_one<Int>("""
    insert into {access.locked_lines(lock)} (work_order_id, title, rate_cents, ceiling_cents, hold_days)
    values ({id}, {new.title}, {new.rate_cents}, {new.ceiling_cents}, {new.hold_days}) returning id
    """))
  if new.retainer is some(term) { retainer_terms.set_first(lock, edit tx, line_id, term) }
  Created(show_line(partner, edit tx, line_id))
}

fn list_lines(_: SignedIn<Login>, edit tx: Tx, id: Int, paging: Paging) -> Page<LineTitle> {
  _ = work_orders.find(edit tx, id)
  tx.page<LineTitle>(access.line_titles().where("work_order_id = {id}"), "id", paging.page())
}

// ## Changing what was agreed
// None of these moves any time. The next billing run does that.

fn lock_client_of(partner: Staff<Login>, edit tx: Tx, line_id: Int) -> Lock {
  line = find(partner, edit tx, line_id)
  clients.lock(partner, edit tx, work_orders.find(edit tx, line.work_order_id).client_id)
}

data NewCeiling is Json { cents: Cents }

fn set_ceiling(partner: Staff<Login>, edit tx: Tx, id: Int, new: NewCeiling) -> LineReply {
  lock = lock_client_of(partner, edit tx, id)
  if new.cents < billed_on(partner, edit tx, id) {
    fail error.conflict("More than that has already been billed.", code: "below_billed")
  }

  tx.must_change(
    "update {access.locked_lines(lock)} set ceiling_cents = {new.cents} where id = {id}"
  )
  show_line(partner, edit tx, id)
}

// With null, time is held for ever.
data NewHold is Json { days: Days?? }

fn set_hold(partner: Staff<Login>, edit tx: Tx, id: Int, new: NewHold) -> LineReply {
  days = error.check_field("days", new.days, "is needed")
  lock = lock_client_of(partner, edit tx, id)
  tx.must_change("update {access.locked_lines(lock)} set hold_days = {days} where id = {id}")
  show_line(partner, edit tx, id)
}

fn set_retainer(partner: Staff<Login>, edit tx: Tx, id: Int, new: NewTerm) -> LineReply {
  lock = lock_client_of(partner, edit tx, id)
  retainer_terms.set(partner, lock, edit tx, id, new)
  show_line(partner, edit tx, id)
}
