// Timesheet entries: one consultant's time on one line, on one day.
import error
import format
import json { Json }
import sql { Row }
import time { Date }
import server/db { Page, Tx }
import server/http { Created }
import server/row
import server/row_ids { Id }
import server/verbs { Verbs }
import ./access { Entries, LineTitle, Login, User }
import ./calendar
import ./requests { Paging }
import ./split { Minutes, Split }

pub fn add_routes(edit router: http.Router<Login>) {
  router.change("POST /entries", log_time)
  router.read("GET /entries", list_entries)
  router.query("GET /entries/:id", show_entry)
  router.query("GET /entries/:id/history", list_history)
}

pub type Status = pending | approved | rejected
pub Status is Json, Row

// `minutes`, `note` and `status` are those of the latest version, which may not be approved yet.
pub data Entry is Json, Row {
  id: Id<Entries>,
  line_id: Int,
  consultant_id: Int,
  day: Date,
  version: Int,
  minutes: Minutes,
  note: Text,
  status: Status,
  approved_minutes: Minutes,
  invoiced: Split,  // what its invoices add up to
}

// `split` always adds up to the approved minutes. It differs from `invoiced` from when time is
// approved until the next billing run.
pub data EntryReply is Json { entry: format.Flat<Entry>, split: Split }

pub fn Entry.reply(self) -> EntryReply {
  EntryReply { entry: format.Flat(self), split: @invoiced.corrected_to(@approved_minutes) }
}

pub type Note = Text where it.char_count() <= 1000

type Worked = Minutes where it >= 1
data NewEntry is Json { line_id: Int, day: Date, minutes: Worked, note: Note = "" }

fn log_time(user: User, edit tx: Tx, new: NewEntry) -> Created<EntryReply> {
  calendar.check_has_begun(new.day)
  calendar.check_is_not_too_early(new.day)
  line = tx.find<LineTitle>(access.line_titles(), new.line_id)
    else fail error.not_found("There's no such line.")
  entry = row.required(tx.execute_one<Entry>("""
    insert into {access.own_entries(user)} (line_id, consultant_id, day, minutes, note)
    values ({line.id}, {access.account_id(user)}, {new.day}, {new.minutes}, {new.note}) returning *
    """))
  check_day_has_room(edit tx, entry, counted_before: 0)
  record(user, edit tx, "id = {entry.id}")
  Created(entry.reply())
}

pub fn find(user: User, edit tx: Tx, id: Int) -> Entry {
  tx.find<Entry>(access.visible_entries(user), id)
    else fail error.not_found("There's no such entry.")
}

fn show_entry(user: User, edit tx: Tx, id: Int) -> EntryReply { find(user, edit tx, id).reply() }

pub data Filter is http.Query {
  work_order_id: Int? = none,
  line_id: Int? = none,
  consultant_id: Int? = none,
  status: Status? = none,
  from: Date? = none,
  through: Date? = none,
}

pub fn Filter.condition(self) -> sql.Where<Entries> {
  var wanted: sql.Where<Entries> = "true"
  if @line_id is some(id) { wanted = "{wanted} and line_id = {id}" }
  if @consultant_id is some(id) { wanted = "{wanted} and consultant_id = {id}" }
  if @status is some(status) { wanted = "{wanted} and status = {status}" }
  if @from is some(day) { wanted = "{wanted} and day >= {day}" }
  if @through is some(day) { wanted = "{wanted} and day <= {day}" }
  if @work_order_id is some(id) {
    wanted = """
      {wanted}
      and line_id in (select line.id from {access.line_titles()} line where line.work_order_id = {id})
      """
  }

  wanted
}

fn list_entries(user: User, filter: Filter, paging: Paging) -> Page<EntryReply> {
  page = db.page<Entry>(access.visible_entries(user).where(filter.condition()), "id", paging.page())
  Page { items: page.items.map(entry => entry.reply()), next: page.next }
}

// ## A person's day

const minutes_in_day = 24 * 60

// What the entry adds to its consultant's day, which is the most that a review could leave it with.
pub fn Entry.counted(self) -> Minutes {
  if @status is :pending { max(@minutes, @approved_minutes) } else { @approved_minutes }
}

// Call this once the entry is saved, so that anything else that's wrong with it is refused first.
// Failing undoes the save. Stored days may already be too long, so only a rise is refused.
pub fn check_day_has_room(edit tx: Tx, entry: Entry, counted_before: Minutes) {
  if entry.counted() <= counted_before { return }
  whole_day = access.locked_day(edit tx, entry.consultant_id, entry.day)
  total = row.required(tx.one<Int>("""
    select coalesce(sum(greatest(approved_minutes, case when status = 'pending' then minutes end)), 0)
    from {whole_day}
    """))
  if total > minutes_in_day {
    fail error.conflict("One person's day has at most 1,440 minutes.", code: "day_full")
  }
}

// ## History

// Adds these entries to their history as they've just been saved, and says that the user did it.
// Their notes stay in the database, since a whole backlog's might not fit in memory. This takes a
// condition because Postgres keeps its plan for one id, but makes a new one for each list of ids.
pub fn record(user: User, edit tx: Tx, which: sql.Where<Entries>) {
  tx.execute("""
    insert into {access.entry_events(user)} (entry_id, account_id, version, status, minutes, note)
    select id, {access.account_id(user)}, version, status, minutes, note
    from {access.just_saved_entries(which)}
    """)
}

data Event is Json, Row {
  id: Int,
  account_id: Int,
  at: Moment,
  version: Int,
  status: Status,
  minutes: Minutes,
  note: Text,
}

fn list_history(user: User, edit tx: Tx, id: Int, paging: Paging) -> Page<Event> {
  _ = find(user, edit tx, id)
  tx.page<Event>(access.entry_events(user).where("entry_id = {id}"), "id", paging.page())
}
