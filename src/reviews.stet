// Approving, rejecting and correcting entries. A correction is a new version of its entry, and the
// approved minutes stay as they were until that version is approved.
import error
import json { Json }
import sql
import server/db { Tx }
import server/http
import server/verbs { Verbs }
import ./access { Entries, Login, User }
import ./entries { Entry, EntryReply, Note }
import ./split { Minutes }

pub fn add_routes(edit router: http.Router<Login>) {
  router.change("POST /entries/:id/approve", approve)
  router.change("POST /entries/:id/reject", reject)
  router.change("POST /entries/:id/corrections", correct)
}

// Naming the version keeps a lead from approving a correction that they haven't seen.
data Review is Json { version: Int }

fn approve(user: User, edit tx: Tx, id: Int, review: Review) -> EntryReply {
  change(user, edit tx, access.reviewable_entries(user), id, entry => approved(entry, review))
}

fn reject(user: User, edit tx: Tx, id: Int, review: Review) -> EntryReply {
  change(user, edit tx, access.reviewable_entries(user), id, entry => rejected(entry, review))
}

// Neither kind of review adds to a day, so a full one never refuses it.
fn approved(entry: Entry, review: Review) -> Entry {
  claim if succeeds {
    result.approved_minutes <= result.counted() <= entry.counted()
  }

  check_awaits(entry, review)
  Entry { ..entry, status: :approved, approved_minutes: entry.minutes }
}

fn rejected(entry: Entry, review: Review) -> Entry {
  claim if succeeds {
    result.approved_minutes <= result.counted() <= entry.counted()
  }

  check_awaits(entry, review)
  Entry { ..entry, status: :rejected }
}

fn check_awaits(entry: Entry, review: Review) {
  if entry.version != review.version {
    fail error.conflict("That isn't the entry's latest version.", code: "stale_version")
  }

  if entry.status is not :pending {
    fail error.conflict("That version has already been reviewed.", code: "already_reviewed")
  }
}

// With 0 minutes, it withdraws the entry. Without a note, it keeps the last one.
data Correction is Json { minutes: Minutes, note: Note? = none }

fn correct(user: User, edit tx: Tx, id: Int, correction: Correction) -> EntryReply {
  change(user, edit tx, access.correctable_entries(user), id, entry => {
    note: Text = correction.note else entry.note
    Entry {
      ..entry,
      version: entry.version + 1,
      minutes: correction.minutes,
      note,
      status: :pending,
    }
  })
}

// Locks the entry, and saves what `changed` makes of it. One that the user can't see gets 404, and
// one that isn't among the `permitted` gets 403.
fn change(
  user: User,
  edit tx: Tx,
  permitted: sql.Writable<Entries, sql.Everyone>,
  id: Int,
  changed: fn(Entry) -> Entry fails error.Error,
) -> EntryReply {
  _ = entries.find(user, edit tx, id)
  before = tx.find_for_update<Entry>(permitted, id)
    else fail error.forbidden("You may not do that to this entry.")
  after = changed(before)
  tx.save(permitted, before, after)
  entries.check_day_has_room(edit tx, after, before.counted())
  entries.record(user, edit tx, after)
}
