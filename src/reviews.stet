// Approving, rejecting and correcting entries. A correction is a new version of its entry, and the
// approved minutes stay as they were until that version is approved.
import error
import json { Json }
import server/db { Tx }
import server/http
import server/verbs { Verbs }
import ./access { User }
import ./entries { Entry, EntryReply, Note }
import ./split { Minutes }

pub fn add_routes(edit router: http.Router<Text>) {
  router.change("POST /entries/:id/approve", approve)
  router.change("POST /entries/:id/reject", reject)
  router.change("POST /entries/:id/corrections", correct)
}

// Naming the version keeps a lead from approving a correction that they haven't seen.
data Review is Json { version: Int }

fn approve(user: User, edit tx: Tx, id: Int, review: Review) -> EntryReply {
  entry = awaiting_review(user, edit tx, id, review)
  changed = tx.execute_one<Entry>("""
    update {access.reviewable_entries(user)} set status = 'approved', approved_minutes = {entry.minutes}
    where id = {id} returning *
    """)
  entries.record(user, edit tx, permitted(changed))
}

fn reject(user: User, edit tx: Tx, id: Int, review: Review) -> EntryReply {
  _ = awaiting_review(user, edit tx, id, review)
  changed = tx.execute_one<Entry>("""
    update {access.reviewable_entries(user)} set status = 'rejected' where id = {id} returning *
    """)
  entries.record(user, edit tx, permitted(changed))
}

fn awaiting_review(user: User, edit tx: Tx, id: Int, review: Review) -> Entry {
  entry = entries.find(user, edit tx, id)
  if entry.version != review.version {
    fail error.conflict("That isn't the entry's latest version.", code: "stale_version")
  }

  if entry.status is not :pending {
    fail error.conflict("That version has already been reviewed.", code: "already_reviewed")
  }

  entry
}

// With 0 minutes, it withdraws the entry. Without a note, it keeps the last one.
data Correction is Json { minutes: Minutes, note: Note? = none }

fn correct(user: User, edit tx: Tx, id: Int, correction: Correction) -> EntryReply {
  entry = entries.find(user, edit tx, id)
  note: Text = correction.note else entry.note
  changed = tx.execute_one<Entry>("""
    update {access.correctable_entries(user)}
    set version = version + 1, minutes = {correction.minutes}, note = {note}, status = 'pending'
    where id = {id} returning *
    """)
  entries.record(user, edit tx, permitted(changed))
}

// The caller can see the entry, so if no row changed, it's not one of those that they may change.
fn permitted(take changed: Entry?) -> Entry {
  changed else fail error.forbidden("You may not do that to this entry.")
}
