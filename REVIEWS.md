# Reviews

## 2027-01-07, at d46c440
**No bug found.**

### What was tried
All of it was over HTTP, on the built server and Postgres. Large backlogs were loaded by SQL.
- 400 random histories of a client with two lines, against a new minute-by-minute model: corrections, both kinds of approval, ceilings, retainers, fees, write-offs, previews and `GET /unbilled`. All 2,441 invoices agreed, and none changed afterwards.
- 24 callers at once for 90 s, who logged, corrected, approved, billed, and changed leads and terms. In 58,000 calls there was no 5xx and no deadlock, and every client's invoices added up.
- Killing the server during an approval and a run of 10,000 entries. Nothing was half done, and the retry did it once.
- Strangers, repeated keys, years 0000 and 9999, odd text, unknown fields, bad page cursors, the highest fees, and changing or emptying invoices and history by SQL.
- 5,000 entries with missing or stale table statistics (at most 2 s to approve or bill), and 200,000 (45 s to approve, 57 s to bill).

### For the owner to decide
Each of these was seen. They're deliberate, or follow from rules that are, but could hurt someone. Rates are 6,000 an hour.
1. **Moved time can be billed twice until its correction is reviewed.** A consultant moves 60 billed minutes to another day as NOTES.md says, by correcting them to 0 and logging them again. Approving the work order takes the new entry and leaves the correction, so the next run bills another 6,000. The reply's `still_pending` of 1 warns the lead, but the run and its preview don't warn the partner. Should they?
2. **One partner can raise a bill alone.** A partner corrected a consultant's 60 minutes to 1,440 and approved that, and the run billed 144,000. A partner also issued the lead's token, and approved their own time with it. The history then names the lead, so rule 7 holds of accounts and not of people.
3. **A mistyped year is billed.** 120 minutes on `0026-11-03` went through a work order's approval with no `from`. They missed a retainer of 600 minutes from 2026-01, and were charged 12,000. A fee from `2016-11`, meant for `2026-11`, billed 122 months. Both can be undone on a later invoice. Should there be an earliest day?
4. **A line with no ceiling has no limit once its retainer ends.** Ten hours in the month after were charged in full, though a line can't be made with neither.
5. **A new fee can be undone by a planned term.** With a fee of 9,000, set 120 minutes from 2027-01 with no fee, and then a fee of 12,000 from 2026-11. January goes back to 9,000.
6. **Written-off time can be charged after all.** With 60 of an entry's 120 minutes written off, correct it to 60, run, correct it back, and raise the ceiling. Those 60 are charged.
7. **The caller's own time isn't approved with its work order,** though the ticket says "whoever logged it". NOTES.md asks this already.
8. **An `idempotency-key` has two exceptions that README.md doesn't give.** `POST /accounts/:id/token` ignores it, so a repeat ends the token that the first call returned. And a key is stored for just 24 hours.
9. **Large calls hold up other clients' timesheets.** The longest wait was 6 s behind 30 approvals of 5,000 entries, 19 s behind one of 200,000, and 12 s behind its run. None failed.
10. **A build from before there were fees still starts on today's database.** It changed a term's minutes and lost its fee, and the next run gave back 18,000. Only README.md's warning prevents that.
