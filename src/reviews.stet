// Approving, rejecting and correcting entries. A correction is a new version of its entry, and the
// approved minutes stay as they were until that version is approved.
import error
import json { Json }
import sql { Row }
import time { Date }
import server/db { Tx }
import server/http
import server/row
import server/verbs { Verbs }
import ./access { Entries, Login, User }
import ./entries { Entry, EntryReply, Note }
import ./requests
import ./split { Minutes }
import ./work_orders

pub fn add_routes(edit router: http.Router<Login>) {
  router.change("POST /entries/:id/approve", approve)
  router.change("POST /entries/:id/reject", reject)
  router.change("POST /entries/:id/corrections", correct)
  router.with(backlog_limits, group => group.change("POST /work-orders/:id/approve", approve_all))
}

// A backlog may be as large as a billing run, and takes about as long.
const backlog_limits = http.Options { time_limit: 5m, cpu: 5s }

// Naming the version keeps a lead from approving a correction that they haven't seen.
data Review is Json { version: Int }

fn approve(user: User, edit tx: Tx, id: Int, review: Review) -> EntryReply {
  change(user, edit tx, access.reviewable_entries(user), id, entry => approved(entry, review))
}

fn reject(user: User, edit tx: Tx, id: Int, review: Review) -> EntryReply {
  change(user, edit tx, access.reviewable_entries(user), id, entry => rejected(entry, review))
}

// Neither kind of review adds to a day, so a full one never refuses it.
fn approved(entry: Entry, review: Review) -> Entry {
  claim if succeeds {
    result.approved_minutes <= result.counted() <= entry.counted()
  }

  check_awaits(entry, review)
  Entry { ..entry, status: :approved, approved_minutes: entry.minutes }
}

fn rejected(entry: Entry, review: Review) -> Entry {
  claim if succeeds {
    result.approved_minutes <= result.counted() <= entry.counted()
  }

  check_awaits(entry, review)
  Entry { ..entry, status: :rejected }
}

fn check_awaits(entry: Entry, review: Review) {
  if entry.version != review.version {
    fail error.conflict("That isn't the entry's latest version.", code: "stale_version")
  }

  if entry.status is not :pending {
    fail error.conflict("That version has already been reviewed.", code: "already_reviewed")
  }
}

// With 0 minutes, it withdraws the entry. Without a note, it keeps the last one.
data Correction is Json { minutes: Minutes, note: Note? = none }

fn correct(user: User, edit tx: Tx, id: Int, correction: Correction) -> EntryReply {
  change(user, edit tx, access.correctable_entries(user), id, entry => {
    note: Text = correction.note else entry.note
    Entry {
      ..entry,
      version: entry.version + 1,
      minutes: correction.minutes,
      note,
      status: :pending,
    }
  })
}

// Locks the entry, and saves what `changed` makes of it. One that the user can't see gets 404, and
// one that isn't among the `permitted` gets 403.
fn change(
  user: User,
  edit tx: Tx,
  permitted: sql.Writable<Entries, sql.Everyone>,
  id: Int,
  changed: fn(Entry) -> Entry fails error.Error,
) -> EntryReply {
  _ = entries.find(user, edit tx, id)
  before = tx.find_for_update<Entry>(permitted, id)
    else fail error.forbidden("You may not do that to this entry.")
  after = changed(before)
  tx.save(permitted, before, after)
  entries.check_day_has_room(edit tx, after, before.counted())
  entries.record(user, edit tx, "id = {id}")
  after.reply()
}

// ## A work order's entries at once

type Total = Int where it >= 0

// Naming the minutes keeps a lead from approving time that was logged since they looked.
data Selection is Json {
  through: Date,
  from: Date? = none,
  consultant_id: Int? = none,
  minutes: Total? = none,
}

fn Selection.check_days(self) {
  if @from is some(day) and day > @through {
    fail error.bad_request("`from` is after `through`.", code: "from_after_through")
  }
}

fn Selection.check_minutes(self, approved_minutes: Int) {
  if @minutes is some(expected) and approved_minutes != expected {
    fail error.conflict("That isn't how many minutes this would approve.", code: "minutes_differ")
  }
}

// The work order's selected entries that await review, at any version.
fn Selection.pending_on(self, work_order_id: Int) -> sql.Where<Entries> {
  filter = entries.Filter {
    work_order_id,
    consultant_id: @consultant_id,
    from: @from,
    through: @through,
  }

  "status = 'pending' and {filter.condition()}"
}

data Tally is Json { approved: Int, minutes: Int, still_pending: Int }

// Callers can tell the order of these refusals, so keep it.
fn approve_all(
  user: User,
  edit tx: Tx,
  id: Int,
  selection: Selection,
  request: http.Request,
) -> Tally {
  requests.check_has_no_query(request)
  access.check_may_review(user, work_orders.find(edit tx, id))
  selection.check_days()

  pending = selection.pending_on(id)
  done = approve_first_versions(user, edit tx, pending)
  tally = Tally {
    approved: done.size,
    minutes: done.sum(entry => entry.minutes),
    still_pending: count_visible(user, edit tx, pending),
  }

  // Failing here undoes the approvals. If the lead has been replaced, the tally may have missed the
  // team's entries, so that comes first. The minutes are those that were saved, since a sum that
  // was read beforehand could be stale.
  access.check_may_review(user, work_orders.find(edit tx, id))
  selection.check_minutes(tally.minutes)
  tally
}

data Approved is Row { id: Int, minutes: Minutes }

// Approves those of the `pending` entries that are at version 1, apart from the user's own.
fn approve_first_versions(user: User, edit tx: Tx, pending: sql.Where<Entries>) -> List<Approved> {
  first_versions = access.reviewable_entries(user).where(pending).where("version = 1")

  // If another call has an entry, this waits for it and then tests the entry again. So it skips one
  // that was just reviewed or corrected. Locking in order of id keeps two of these from a deadlock.
  done = tx.execute_all<Approved>("""
    update {access.reviewable_entries(user)} set status = 'approved', approved_minutes = minutes
    where id in (select id from {first_versions} order by id for no key update)
    returning id, minutes
    """)
  entries.record(user, edit tx, "id = any({done.map(entry => entry.id)})")
  done
}

fn count_visible(user: User, edit tx: Tx, which: sql.Where<Entries>) -> Int {
  row.required(tx.one<Int>("select count(*) from {access.visible_entries(user).where(which)}"))
}
