// Reads and sets the terms of a line's retainer. A term of 0 minutes is a pause.
import error
import json { Json }
import sql { Row }
import time { YearMonth }
import server/db { Tx }
import server/http { Staff }
import server/row
import ./access { Login }
import ./calendar
import ./ceiling { Cents }
import ./clients { Lock }
import ./marks
import ./retainer { Block, Term }

pub fn of_line(partner: Staff<Login>, edit tx: Tx, line_id: Int) -> List<Term> {
  tx.all<Term>("""
    select from_month, minutes, fee_cents from {access.retainer_terms(partner)}
    where line_id = {line_id} order by from_month
    """)
}

pub data NewTerm is Json { from_month: YearMonth, minutes: Block, fee_cents: Cents? = none }
  where (@fee_cents else 0) == 0 or (@minutes > 0 and @from_month.year >= calendar.earliest_year),
    "can't have a fee with 0 minutes, or from before 2000-01"

fn NewTerm.is_pause(self) -> Bool { @minutes == 0 }

// A fee that's left out is the one that the month had under the `earlier` terms.
fn NewTerm.priced(self, earlier: [Term]) -> Term {
  inherited: Cents = if @is_pause() { 0 } else { retainer.fee_in(earlier, @from_month) }
  Term { from_month: @from_month, minutes: @minutes, fee_cents: @fee_cents else inherited }
}

// A pause ends the retainer, so it also replaces any renewal that was planned.
fn NewTerm.replaces(self, term: Term) -> Bool {
  if @is_pause() { term.from_month >= @from_month } else { term.from_month == @from_month }
}

// For a line that has just been added, and so has no other term and nothing billed.
pub fn set_first(lock: Lock, edit tx: Tx, line_id: Int, new: NewTerm) {
  insert(lock, edit tx, line_id, new.priced([]))
}

pub fn set(partner: Staff<Login>, lock: Lock, edit tx: Tx, line_id: Int, new: NewTerm) {
  earlier = of_line(partner, edit tx, line_id)
  check_restart_has_fee(partner, edit tx, line_id, earlier, new)

  term = new.priced(earlier)
  terms = earlier.filter(each => not new.replaces(each)) + [term]
  billed = billed_months(partner, edit tx, line_id)
  if billed.any(each => each.covered > retainer.block_in(terms, each.month)) {
    fail error.conflict("More than that has already been covered.", code: "below_covered")
  }

  replaced = earlier.filter(each => new.replaces(each))
  if new.is_pause() { remember_any_fee(lock, edit tx, line_id, replaced) }
  delete(lock, edit tx, line_id, replaced)
  insert(lock, edit tx, line_id, term)
  marks.update_after_new_term(partner, lock, edit tx, line_id, terms, billed)
}

// The minutes that invoices have covered and charged in one of a line's months.
pub data BilledMonth is Row { month: YearMonth, covered: Int, charged: Int }

fn billed_months(partner: Staff<Login>, edit tx: Tx, line_id: Int) -> List<BilledMonth> {
  tx.all<BilledMonth>("""
    select to_char(day, 'YYYY-MM') as month, sum(covered) as covered, sum(charged) as charged
    from {access.entries(partner)} where line_id = {line_id} and (covered > 0 or charged > 0) group by 1
    """)
}

fn insert(lock: Lock, edit tx: Tx, line_id: Int, term: Term) {
  tx.execute("""
    insert into {access.locked_retainer_terms(lock)} (line_id, from_month, minutes, fee_cents)
    values ({line_id}, {term.from_month}, {term.minutes}, {term.fee_cents})
    """)
}

// `terms` are consecutive, and in order.
fn delete(lock: Lock, edit tx: Tx, line_id: Int, terms: [Term]) {
  if terms.is_empty() { return }
  (first, last) = (terms[0], terms[terms.size - 1])
  tx.execute("""
    delete from {access.locked_retainer_terms(lock)}
    where line_id = {line_id} and from_month between {first.from_month} and {last.from_month}
    """)
}

// ## Restarting after a pause
// A restart that left out its fee would take the pause's, which is 0.

fn check_restart_has_fee(
  partner: Staff<Login>,
  edit tx: Tx,
  line_id: Int,
  earlier: [Term],
  new: NewTerm,
) {
  is_restart = not new.is_pause() and retainer.is_paused_in(earlier, new.from_month)
  if is_restart and new.fee_cents is none and has_had_fee(partner, edit tx, line_id) {
    fail error.conflict("Restarting this retainer needs a `fee_cents`.", code: "fee_needed")
  }
}

// Whether the line has a fee in any term or on any invoice, or had one until a pause removed it.
fn has_had_fee(partner: Staff<Login>, edit tx: Tx, line_id: Int) -> Bool {
  row.required(tx.one<Bool>("""
    select pause_removed_fee
      or exists (select 1 from {access.retainer_terms(partner)} where line_id = line.id and fee_cents > 0)
      or exists (select 1 from {access.invoice_fees(partner)} where line_id = line.id)
    from {access.lines(partner)} where id = {line_id}
    """))
}

// The terms that a pause removes may be the only sign that the line had a fee.
fn remember_any_fee(lock: Lock, edit tx: Tx, line_id: Int, removed: [Term]) {
  if removed.any(term => term.fee_cents > 0) {
    tx.execute(
      "update {access.locked_lines(lock)} set pause_removed_fee = true where id = {line_id}"
    )
  }
}
