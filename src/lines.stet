// The lines of a work order, and what was agreed for each: its rate, ceiling and retainer.
import error
import format
import json { Json }
import sql { Row }
import time { YearMonth }
import server/db { Page, Tx }
import server/http { Created, SignedIn, Staff }
import server/row
import server/row_ids { Id }
import server/verbs { Verbs }
import ./access { LineTitle, Lines, Login }
import ./allocation { Days }
import ./calendar
import ./ceiling { Cents, Rate }
import ./clients { Lock }
import ./marks
import ./requests { Name, Paging }
import ./retainer { Block, Term }
import ./work_orders

pub fn add_routes(edit router: http.Router<Login>) {
  router.change("POST /work-orders/:id/lines", add_line)
  router.query("GET /work-orders/:id/lines", list_lines)
  router.query("GET /lines/:id", show_line)
  router.change("PUT /lines/:id/ceiling", set_ceiling)
  router.change("PUT /lines/:id/hold", set_hold)
  router.change("PUT /lines/:id/retainer", set_retainer)
}

pub data Line is Row {
  id: Id<Lines>,
  work_order_id: Int,
  title: Text,
  rate_cents: Rate,
  ceiling_cents: Cents?,
  hold_days: Days?,
}

pub Line is Json { writes_null = true }

data LineReply is Json { line: format.Flat<Line>, retainer: List<Term>, billed_cents: Int }
LineReply is row_ids.Searchable { skip retainer }

pub fn find(partner: Staff<Login>, edit tx: Tx, id: Int) -> Line {
  tx.find<Line>(access.lines(partner), id) else fail error.not_found("There's no such line.")
}

pub fn retainer_of(partner: Staff<Login>, edit tx: Tx, line_id: Int) -> List<Term> {
  tx.all<Term>("""
    select from_month, minutes, fee_cents from {access.retainer_terms(partner)}
    where line_id = {line_id} order by from_month
    """)
}

fn show_line(partner: Staff<Login>, edit tx: Tx, id: Int) -> LineReply {
  LineReply {
    line: format.Flat(find(partner, edit tx, id)),
    retainer: retainer_of(partner, edit tx, id),
    billed_cents: billed_on(partner, edit tx, id),
  }
}

fn billed_on(partner: Staff<Login>, edit tx: Tx, line_id: Int) -> Int {
  row.required(tx.one<Int>("""
    select coalesce(sum(cents), 0)::bigint from {access.invoice_lines(partner)} where line_id = {line_id}
    """))
}

data NewTerm is Json { from_month: YearMonth, minutes: Block, fee_cents: Cents? = none }
  where (@fee_cents else 0) == 0 or (@minutes > 0 and @from_month.year >= calendar.earliest_year),
    "can't have a fee with 0 minutes, or from before 2000-01"

// A fee that's left out is the one that the month had under the `earlier` terms.
fn NewTerm.priced(self, earlier: [Term]) -> Term {
  inherited: Cents = if @minutes == 0 { 0 } else { retainer.fee_in(earlier, @from_month) }
  Term { from_month: @from_month, minutes: @minutes, fee_cents: @fee_cents else inherited }
}

data NewLine is Json {
  title: Name,
  rate_cents: Rate,
  ceiling_cents: Cents? = none,
  retainer: NewTerm? = none,
  hold_days: Days? = none,
}

fn add_line(partner: Staff<Login>, edit tx: Tx, id: Int, new: NewLine) -> Created<LineReply> {
  lock = clients.lock(partner, edit tx, work_orders.find(edit tx, id).client_id)
  if new.ceiling_cents is none and new.retainer is none {
    fail error.bad_request("A line needs a ceiling, a retainer or both.", code: "no_ceiling")
  }

  line_id = row.required(tx.execute_one<Int>("""
    insert into {access.locked_lines(lock)} (work_order_id, title, rate_cents, ceiling_cents, hold_days)
    values ({id}, {new.title}, {new.rate_cents}, {new.ceiling_cents}, {new.hold_days}) returning id
    """))
  if new.retainer is some(term) { save_term(lock, edit tx, line_id, term.priced([])) }
  Created(show_line(partner, edit tx, line_id))
}

// A term of 0 minutes ends the retainer, so it also removes any renewal that was planned.
fn save_term(lock: Lock, edit tx: Tx, line_id: Int, term: Term) {
  terms = access.locked_retainer_terms(lock)
  tx.execute("""
    delete from {terms} where line_id = {line_id}
      and (from_month = {term.from_month} or ({term.minutes == 0} and from_month > {term.from_month}))
    """)
  tx.execute("""
    insert into {terms} (line_id, from_month, minutes, fee_cents)
    values ({line_id}, {term.from_month}, {term.minutes}, {term.fee_cents})
    """)
}

fn list_lines(_: SignedIn<Login>, edit tx: Tx, id: Int, paging: Paging) -> Page<LineTitle> {
  _ = work_orders.find(edit tx, id)
  tx.page<LineTitle>(access.line_titles().where("work_order_id = {id}"), "id", paging.page())
}

// ## Changing what was agreed
// None of these moves any time. The next billing run does that.

fn lock_client_of(partner: Staff<Login>, edit tx: Tx, line_id: Int) -> Lock {
  line = find(partner, edit tx, line_id)
  clients.lock(partner, edit tx, work_orders.find(edit tx, line.work_order_id).client_id)
}

data NewCeiling is Json { cents: Cents }

fn set_ceiling(partner: Staff<Login>, edit tx: Tx, id: Int, new: NewCeiling) -> LineReply {
  lock = lock_client_of(partner, edit tx, id)
  if new.cents < billed_on(partner, edit tx, id) {
    fail error.conflict("More than that has already been billed.", code: "below_billed")
  }

  tx.must_change(
    "update {access.locked_lines(lock)} set ceiling_cents = {new.cents} where id = {id}"
  )
  show_line(partner, edit tx, id)
}

// With null, time is held for ever.
data NewHold is Json { days: Days?? }

fn set_hold(partner: Staff<Login>, edit tx: Tx, id: Int, new: NewHold) -> LineReply {
  days = error.check_field("days", new.days, "is needed")
  lock = lock_client_of(partner, edit tx, id)
  tx.must_change("update {access.locked_lines(lock)} set hold_days = {days} where id = {id}")
  show_line(partner, edit tx, id)
}

pub data BilledMonth is Row { month: YearMonth, covered: Int, charged: Int }

fn BilledMonth.block(self, terms: [Term]) -> Int { retainer.block_in(terms, @month) }

// Whether the line has a fee in any term or on any invoice, or had one until a pause removed it.
fn has_had_fee(partner: Staff<Login>, edit tx: Tx, line_id: Int) -> Bool {
  row.required(tx.one<Bool>("""
    select pause_removed_fee
      or exists (select 1 from {access.retainer_terms(partner)} where line_id = line.id and fee_cents > 0)
      or exists (select 1 from {access.invoice_fees(partner)} where line_id = line.id)
    from {access.lines(partner)} where id = {line_id}
    """))
}

fn set_retainer(partner: Staff<Login>, edit tx: Tx, id: Int, new: NewTerm) -> LineReply {
  lock = lock_client_of(partner, edit tx, id)
  earlier = retainer_of(partner, edit tx, id)
  is_restart = new.minutes > 0 and retainer.is_paused_in(earlier, new.from_month)
  if is_restart and new.fee_cents is none and has_had_fee(partner, edit tx, id) {
    fail error.conflict("Restarting this retainer needs a `fee_cents`.", code: "fee_needed")
  }

  if new.minutes == 0
      and earlier.any(term => term.from_month >= new.from_month and term.fee_cents > 0) {
    tx.execute("update {access.locked_lines(lock)} set pause_removed_fee = true where id = {id}")
  }

  save_term(lock, edit tx, id, new.priced(earlier))
  line = show_line(partner, edit tx, id)
  months = tx.all<BilledMonth>("""
    select to_char(day, 'YYYY-MM') as month, sum(covered) as covered, sum(charged) as charged
    from {access.entries(partner)} where line_id = {id} and (covered > 0 or charged > 0) group by 1
    """)
  if months.any(each => each.covered > each.block(line.retainer)) {
    fail error.conflict("More than that has already been covered.", code: "below_covered")
  }

  marks.update_after_new_term(partner, lock, edit tx, id, line.retainer, months)
  line
}
