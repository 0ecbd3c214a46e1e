// Billing runs, and the invoices that they issue. An invoice keeps its own copy of all that it
// shows, so no later change to a client, a line or an entry can reach it.
import error
import format
import json { Json }
import sql { Row }
import time { Date }
import server/db { Page, Tx }
import server/http { Created, Staff }
import server/row
import server/row_ids { Id }
import server/verbs { Verbs }
import ./access { Invoices, Login }
import ./calendar
import ./clients { Lock }
import ./drafts { Draft, Fee, Item, LineTime, Subtotal }
import ./marks
import ./requests { Paging }

pub fn add_routes(edit router: http.Router<Login>) {
  router.with(drafts.limits, group => group.change("POST /clients/:id/invoices", run_billing))
  router.query("GET /clients/:id/invoices", list_invoices)
  router.with(drafts.limits, group => group.query("GET /invoices/:id", show_invoice))
  router.query("GET /invoices/:id/items", list_items)
}

pub data Heading is Json, Row {
  id: Id<Invoices>,
  client_id: Int,
  client: Text,
  number: Int,  // 1, 2, 3 and so on, for each client
  through: Date,
  issued_at: Moment,
  total_cents: Int,
  item_count: Int,
}

data Invoice is Json { heading: format.Flat<Heading>, lines: List<Subtotal>, fees: List<Fee>? }

Invoice is row_ids.Searchable {
  skip lines
  skip fees
}

// ## A billing run

data Run is Json { through: Date }

fn run_billing(
  partner: Staff<Login>,
  edit tx: Tx,
  id: Int,
  run: Run,
  request: http.Request,
) -> Created<Invoice> {
  // What's billed is worked out under the lock, and not only saved under it.
  claim before drafts.for_client(_, _, client_id, _) { clients.lock(id: client_id) returned _ }

  requests.check_has_no_query(request)
  lock = clients.lock(partner, edit tx, id)
  last = last_issued(partner, edit tx, id)
  check_through(run.through, last)

  var draft = drafts.for_client(partner, edit tx, id, run.through)
  draft.lines.retain(line => not line.items.is_empty())  // Time that only stays held isn't billed.
  check_can_issue(draft)

  number = (last?.number else 0) + 1
  invoice_id = save_invoice(lock, edit tx, number, run.through, draft)
  marks.update_after_run(lock, edit tx, run.through)
  Created(show_invoice(partner, edit tx, invoice_id))
}

pub fn last_issued(partner: Staff<Login>, edit tx: Tx, client_id: Int) -> Heading? {
  tx.one<Heading>("""
    select * from {access.invoices(partner)} where client_id = {client_id} order by number desc limit 1
    """)
}

// Fails if the invoice that follows `last` can't be through this day.
pub fn check_through(through: Date, last: Heading?) {
  calendar.check_has_begun(through)
  if last is some(previous) and through < previous.through {
    fail error.conflict("The last invoice already goes past that day.", code: "through_too_early")
  }
}

fn check_can_issue(draft: Draft) {
  if not draft.awaiting_review.is_empty() {
    fail error.conflict(
      "A correction that lowers this client's time awaits review. The preview lists its entry.",
      code: "correction_pending",
    )
  }

  if draft.lines.is_empty() and draft.fees.is_empty() {
    fail error.conflict("There's nothing to bill.", code: "nothing_to_bill")
  }
}

// ## Saving an invoice

data SubtotalRow is Row { invoice_id: Int, subtotal: Subtotal }
data ItemRow is Row { invoice_id: Int, item: Item }
data FeeRow is Row { invoice_id: Int, fee: Fee }

// Returns the invoice's id.
fn save_invoice(lock: Lock, edit tx: Tx, number: Int, through: Date, draft: Draft) -> Int {
  item_count = draft.lines.sum(line => line.items.size)
  invoice_id = row.required(tx.execute_one<Int>("""
    insert into {access.locked_invoices(lock)}
      (client_id, client, number, through, total_cents, item_count, fee_count)
    values ({lock.client_id}, {lock.client_name}, {number}, {through}, {draft.total_cents()},
      {item_count}, {draft.fees.size})
    returning id
    """))
  save_time(lock, edit tx, invoice_id, draft.lines)
  fees = draft.fees.map(fee => FeeRow { invoice_id, fee })
  _ = tx.insert_all(access.locked_invoice_fees(lock), fees)
  invoice_id
}

fn save_time(lock: Lock, edit tx: Tx, invoice_id: Int, billed: [LineTime]) {
  (lines, items) = (access.locked_invoice_lines(lock), access.locked_invoice_items(lock))
  _ = tx.insert_all(lines, billed.map(line => SubtotalRow { invoice_id, subtotal: line.subtotal }))
  _ = tx.insert_all(items, billed.flat_map(line => line.items.map(item => ItemRow {
    invoice_id,
    item,
  })))

  // Each entry moves by just what the invoice says of it. Postgres's statistics have never seen
  // this invoice, so it may look for each item in either of two indexes. The line and the day
  // complete the key of the second, or it would go through the whole invoice for each entry.
  tx.execute("""
    update {access.locked_entries(lock)}
    set first_invoice_id = coalesce(first_invoice_id, {invoice_id}),
      (covered, charged, held, written_off) = (
        select entry.covered + item.covered, entry.charged + item.charged,
          entry.held + item.held, entry.written_off + item.written_off
        from {items} item
        where item.invoice_id = {invoice_id} and item.entry_id = entry.id
          and item.line_id = entry.line_id and item.day = entry.day)
    where id in (select item.entry_id from {items} item where item.invoice_id = {invoice_id})
    """)
}

// ## Reading invoices

fn find(partner: Staff<Login>, edit tx: Tx, id: Int) -> Heading {
  tx.find<Heading>(access.invoices(partner), id)
    else fail error.not_found("There's no such invoice.")
}

fn show_invoice(partner: Staff<Login>, edit tx: Tx, id: Int) -> Invoice {
  heading = find(partner, edit tx, id)
  lines = tx.all<Subtotal>(
    "select * from {access.invoice_lines(partner)} where invoice_id = {id} order by line_id"
  )
  billed_fees = tx.all<Fee>(
    "select * from {access.invoice_fees(partner)} where invoice_id = {id} order by line_id, month"
  )
  Invoice { heading: format.Flat(heading), lines, fees: drafts.none_if_empty(billed_fees) }
}

fn list_invoices(partner: Staff<Login>, edit tx: Tx, id: Int, paging: Paging) -> Page<Heading> {
  _ = clients.find(partner, edit tx, id)
  tx.page<Heading>(access.invoices(partner).where("client_id = {id}"), "number", paging.page())
}

fn list_items(partner: Staff<Login>, edit tx: Tx, id: Int, paging: Paging) -> Page<Item> {
  _ = find(partner, edit tx, id)
  items = access.invoice_items(partner).where("invoice_id = {id}")
  tx.page<Item>(items, "line_id, day, entry_id", paging.page())
}
