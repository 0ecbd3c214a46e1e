// Who is calling, and which rows they may reach. A statement takes each table from one of these
// functions, so a handler can't forget the check.

import error
import json { Json }
import keys
import sql { Row }
import time { Date }
import server/auth
import server/db { Tx }
import server/http { MaybeStaff, Staff }
import server/row_ids
import server/tables
import ./clients { Lock }
import ./work_orders { WorkOrder }

// ## Callers
// A handler that takes a Staff is for partners alone.

// Who signed in, and with what. ADMIN_TOKEN has no hash, since it isn't stored.
pub type Login { account_id: Int, token_hash: [u8; 32]? }

// Anyone who's signed in. Leading is per work order, and isn't a role.
pub type User = MaybeStaff<Login>

pub fn account_id(user: User) -> Int { user.caller.id.account_id }

// In order of rank, since the library knows a role by its number.
pub type Role = consultant | partner
pub Role is Json
pub Role is Row

// The first migration adds this account, which is a partner.
pub const admin_id = 1

data TokenOwner is Row { id: Int, role: Role }

// The admin's token is a setting. Every other is stored, as its hash.
pub fn sign_in(request: http.SignInRequest, admin_token: keys.Key) -> auth.SignIn<Login> {
  proof = auth.verify_key("ADMIN_TOKEN", request.bearer(), admin_token) catch e {
    return auth.key_unavailable(e)
  }

  if proof is not none {
    admin = Login { account_id: admin_id, token_hash: none }
    return auth.by_proof_lookup_with_id(proof, _ => :found(admin, Int(Role.partner)), name_of)
  }

  auth.by_hash_with_id(request.bearer(), hash => {
    owner = Accounts.whole().find_by_token<TokenOwner>("token_hash", hash) else return :unknown
    :found(Login { account_id: owner.id, token_hash: hash }, Int(owner.role))
  }, name_of)
}

// The library keeps a caller's idempotency keys under this, so they outlast a token.
fn name_of(login: Login) -> Text { "{login.account_id}" }

// ## Tables
// The lines, their terms and the invoices can only be written through a function that takes a
// client's Lock, and it reaches that client's rows alone.

pub type Accounts {}

Accounts is tables.OfMember {
  name = "account"
  member_column = "id"
}

pub fn accounts(partner: Staff<Login>) -> sql.Rows<Accounts> {
  Accounts.whole().for_staff(partner).read_only()
}

// Whoever writes these can let people in. So this fails if the partner's own token has been
// replaced since they signed in, and otherwise keeps it from being replaced until the commit.
pub fn locked_accounts(partner: Staff<Login>, edit tx: Tx) -> sql.Writable<Accounts, sql.Everyone> {
  rows = Accounts.whole().for_staff(partner)
  if partner.id.token_hash is some(hash) {
    _ = tx.one<Int>("select id from {rows} where token_hash = {hash} for no key update")
      else fail error.new(401, "Your token has been replaced.", code: "token_replaced")
  }

  rows
}

pub type Clients {}
Clients is tables.Shared { name = "client" }

pub Clients is row_ids.Table {
  Key = Int
  fn column() -> row_ids.Column { Clients.whole().ids_in("id") }
}

pub fn clients(_: Staff<Login>) -> sql.Writable<Clients, sql.Everyone> { Clients.rows() }

// Everyone may see whom the firm works for.
pub fn listed_clients() -> sql.Rows<Clients> { Clients.rows().read_only() }

pub type WorkOrders {}

WorkOrders is tables.Shared {
  name = "work_order"
  fixed = ["client_id"]
}

pub WorkOrders is row_ids.Table {
  Key = Int
  fn column() -> row_ids.Column { WorkOrders.whole().ids_in("id") }
}

pub fn work_orders(_: Staff<Login>) -> sql.Writable<WorkOrders, sql.Everyone> { WorkOrders.rows() }
pub fn listed_work_orders() -> sql.Rows<WorkOrders> { WorkOrders.rows().read_only() }

pub type Lines {}

Lines is tables.Shared {
  name = "line"
  fixed = ["work_order_id", "rate_cents"]
}

pub Lines is row_ids.Table {
  Key = Int
  fn column() -> row_ids.Column { Lines.whole().ids_in("id") }
}

pub fn lines(_: Staff<Login>) -> sql.Rows<Lines> { Lines.rows().read_only() }

pub fn locked_lines(lock: Lock) -> sql.Writable<Lines, sql.Everyone> {
  Lines.rows().restrict_to("""
    work_order_id in (
      select work_order.id from {WorkOrders.rows()} where work_order.client_id = {lock.client_id})
    """)
}

// Everyone may see what there is to log time against, but not its price.
pub data LineTitle is Json, Row { id: Int, work_order_id: Int, title: Text }

pub fn line_titles() -> sql.Rows<LineTitle> {
  "select id, work_order_id, title from {Lines.rows()}"
}

pub type RetainerTerms {}
RetainerTerms is tables.Shared { name = "retainer_term" }

pub fn retainer_terms(_: Staff<Login>) -> sql.Rows<RetainerTerms> {
  RetainerTerms.rows().read_only()
}

pub fn locked_retainer_terms(lock: Lock) -> sql.Writable<RetainerTerms, sql.Everyone> {
  RetainerTerms.rows().restrict_to("line_id in (select line.id from {locked_lines(lock)})")
}

pub type Entries {}

Entries is tables.Shared {
  name = "entry"
  fixed = ["line_id", "consultant_id", "day"]
}

pub Entries is row_ids.Table {
  Key = Int
  fn column() -> row_ids.Column { Entries.whole().ids_in("id") }
}

pub fn entries(_: Staff<Login>) -> sql.Rows<Entries> { Entries.rows().read_only() }

pub fn locked_entries(lock: Lock) -> sql.Writable<Entries, sql.Everyone> {
  Entries.rows().where("line_id in (select line.id from {locked_lines(lock)})")
}

// A partner sees every entry, and others see their own and those on the work orders that they lead.
pub fn visible_entries(user: User) -> sql.Rows<Entries> {
  if user.staff is not none { return Entries.rows().read_only() }
  me = account_id(user)
  Entries.rows().where_any(["consultant_id = {me}", is_led_by(me)]).read_only()
}

fn is_led_by(lead_id: Int) -> sql.Where<Entries> {
  """
    line_id in (
      select line.id from {Lines.rows()} join {WorkOrders.rows()} on work_order.id = line.work_order_id
      where work_order.lead_id = {lead_id})
    """
}

// Everyone logs their own time, and nobody else's.
pub fn own_entries(user: User) -> sql.Writable<Entries, sql.Everyone> {
  Entries.rows().restrict_to("consultant_id = {account_id(user)}")
}

// A partner may correct anyone's, since its consultant may have left.
pub fn correctable_entries(user: User) -> sql.Writable<Entries, sql.Everyone> {
  if user.staff is not none { Entries.rows() } else { own_entries(user) }
}

// One person's day, on every line. Whoever may log or correct their time may see all of it.
// This waits for others who are adding to that day, and makes later ones wait until the commit. A
// day has no row to lock, and locking the account's would hold up a change of its token.
pub fn locked_day(edit tx: Tx, consultant_id: Int, day: Date) -> sql.Rows<Entries> {
  key = "day {day} of {consultant_id}"
  tx.execute("select pg_advisory_xact_lock(hashtextextended({key}, 0))")
  Entries.rows().where("consultant_id = {consultant_id} and day = {day}").read_only()
}

// Nobody reviews their own time, not even a partner.
pub fn reviewable_entries(user: User) -> sql.Writable<Entries, sql.Everyone> {
  me = account_id(user)
  others = Entries.rows().where("consultant_id <> {me}")
  if user.staff is not none { others } else { others.where(is_led_by(me)) }
}

// For copying what this transaction has saved into the history, and never for showing. It mustn't
// ask again who may see them, or a lead who has just been replaced could leave a review with no
// record.
pub fn just_saved_entries(which: sql.Where<Entries>) -> sql.Rows<Entries> {
  Entries.rows().where(which).read_only()
}

pub fn check_may_review(user: User, order: WorkOrder) {
  if user.staff is none and order.lead_id != account_id(user) {
    fail error.forbidden("You don't lead that work order.")
  }
}

pub type Invoices {}
Invoices is tables.Shared { name = "invoice" }

pub Invoices is row_ids.Table {
  Key = Int
  fn column() -> row_ids.Column { Invoices.whole().ids_in("id") }
}

pub type InvoiceLines {}
InvoiceLines is tables.Shared { name = "invoice_line" }

pub type InvoiceItems {}
InvoiceItems is tables.Shared { name = "invoice_item" }

pub type InvoiceFees {}
InvoiceFees is tables.Shared { name = "invoice_fee" }

pub fn invoices(_: Staff<Login>) -> sql.Rows<Invoices> { Invoices.rows().read_only() }
pub fn invoice_lines(_: Staff<Login>) -> sql.Rows<InvoiceLines> { InvoiceLines.rows().read_only() }
pub fn invoice_items(_: Staff<Login>) -> sql.Rows<InvoiceItems> { InvoiceItems.rows().read_only() }
pub fn invoice_fees(_: Staff<Login>) -> sql.Rows<InvoiceFees> { InvoiceFees.rows().read_only() }

pub fn locked_invoices(lock: Lock) -> sql.Writable<Invoices, sql.Everyone> {
  Invoices.rows().restrict_to("client_id = {lock.client_id}")
}

pub fn locked_invoice_lines(lock: Lock) -> sql.Writable<InvoiceLines, sql.Everyone> {
  InvoiceLines.rows().restrict_to("line_id in (select line.id from {locked_lines(lock)})")
}

pub fn locked_invoice_fees(lock: Lock) -> sql.Writable<InvoiceFees, sql.Everyone> {
  InvoiceFees.rows().restrict_to("line_id in (select line.id from {locked_lines(lock)})")
}

// An item has to refer to one of its invoice's lines, so it's the same client's.
pub fn locked_invoice_items(_: Lock) -> sql.Writable<InvoiceItems, sql.Everyone> {
  InvoiceItems.rows()
}

pub type EntryEvents {}
EntryEvents is tables.Shared { name = "entry_event" }

// Whoever sees an entry sees its history.
pub fn entry_events(user: User) -> sql.Writable<EntryEvents, sql.Everyone> {
  EntryEvents.rows()
    .where("exists (select 1 from {visible_entries(user)} where entry.id = entry_event.entry_id)")
}
