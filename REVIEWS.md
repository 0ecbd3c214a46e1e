# Reviews

The owner has answered the questions in both reviews of 2027-01-07, and NOTES.md has the rules. The program changed for 1 and the entry's year in 3 of the first review, and for 1, 2, 4, 5 and 7 of the second. The rest stand as built.

## 2027-01-07, at d46c440
**No bug found.**

### What was tried
All of it was over HTTP, on the built server and Postgres. Large backlogs were loaded by SQL.
- 400 random histories of a client with two lines, against a new minute-by-minute model: corrections, both kinds of approval, ceilings, retainers, fees, write-offs, previews and `GET /unbilled`. All 2,441 invoices agreed, and none changed afterwards.
- 24 callers at once for 90 s, who logged, corrected, approved, billed, and changed leads and terms. In 58,000 calls there was no 5xx and no deadlock, and every client's invoices added up.
- Killing the server during an approval and a run of 10,000 entries. Nothing was half done, and the retry did it once.
- Strangers, repeated keys, years 0000 and 9999, odd text, unknown fields, bad page cursors, the highest fees, and changing or emptying invoices and history by SQL.
- 5,000 entries with missing or stale table statistics (at most 2 s to approve or bill), and 200,000 (45 s to approve, 57 s to bill).

### For the owner to decide
Each of these was seen. They're deliberate, or follow from rules that are, but could hurt someone. Rates are 6,000 an hour.
1. **Moved time can be billed twice until its correction is reviewed.** A consultant moves 60 billed minutes to another day as NOTES.md says, by correcting them to 0 and logging them again. Approving the work order takes the new entry and leaves the correction, so the next run bills another 6,000. The reply's `still_pending` of 1 warns the lead, but the run and its preview don't warn the partner. Should they?
2. **One partner can raise a bill alone.** A partner corrected a consultant's 60 minutes to 1,440 and approved that, and the run billed 144,000. A partner also issued the lead's token, and approved their own time with it. The history then names the lead, so rule 7 holds of accounts and not of people.
3. **A mistyped year is billed.** 120 minutes on `0026-11-03` went through a work order's approval with no `from`. They missed a retainer of 600 minutes from 2026-01, and were charged 12,000. A fee from `2016-11`, meant for `2026-11`, billed 122 months. Both can be undone on a later invoice. Should there be an earliest day?
4. **A line with no ceiling has no limit once its retainer ends.** Ten hours in the month after were charged in full, though a line can't be made with neither.
5. **A new fee can be undone by a planned term.** With a fee of 9,000, set 120 minutes from 2027-01 with no fee, and then a fee of 12,000 from 2026-11. January goes back to 9,000.
6. **Written-off time can be charged after all.** With 60 of an entry's 120 minutes written off, correct it to 60, run, correct it back, and raise the ceiling. Those 60 are charged.
7. **The caller's own time isn't approved with its work order,** though the ticket says "whoever logged it". NOTES.md asks this already.
8. **An `idempotency-key` has two exceptions that README.md doesn't give.** `POST /accounts/:id/token` ignores it, so a repeat ends the token that the first call returned. And a key is stored for just 24 hours.
9. **Large calls hold up other clients' timesheets.** The longest wait was 6 s behind 30 approvals of 5,000 entries, 19 s behind one of 200,000, and 12 s behind its run. None failed.
10. **A build from before there were fees still starts on today's database.** It changed a term's minutes and lost its fee, and the next run gave back 18,000. Only README.md's warning prevents that.

## 2027-01-07, second review, at ba454ec
**No bug found.**

### What was tried
This looked where the review above didn't. It was over HTTP, on the built server and Postgres 15. Most large tables were loaded by SQL.
- Upgrading one database through three earlier builds to this one, with 3,000 random steps on each. No invoice changed, and on the last two builds `GET /unbilled` agreed with the previews. Then `pg_dump` and a restore, which kept the same entries and invoices.
- Five copies starting at once on an empty database, and kills during the first start.
- Cutting 960 database connections while eight callers logged, approved and billed, and retried with keys. Each of 11,051 entries was stored and approved once, and the invoices added up.
- README.md's commands as written, every list at 1, 2 and 7 items a page, odd numbers, dates and names, and looking for tokens in the log.
- Slow query plans on connections that were already in use: 105 random firms, with backlogs of up to 12,000 entries. No call took over 3.5 s.
- A client with 3,000 lines (1 s a run), each role's lists in a firm of a million entries (0.13 s at most), and a line with two million old entries (3 s a run).

### For the owner to decide
Each of these was seen, and is deliberate or follows from a rule that is. The ten above still stand. Rates are 6,000 an hour.
1. **Moved time can be lost for good.** This is the first item above, on a full line. With a ceiling of 6,000 and `hold_days` of 30, bill 60 minutes on 2026-10-05. Correct them to 0, log them on 2026-10-06, and approve the work order. A run through 2026-11-30 writes off the new entry, since the old one still fills the ceiling. Once the correction is approved, the next run gives back 6,000. So the approved hour is never paid for, though the whole ceiling is free. Should a run write off time on a line with a correction that awaits review?
2. **Pausing a retainer for a month gives back every later fee.** A line had 9,000 a month from 2026-01 and 12,000 from 2026-07, billed through 2027-01. A partner set 0 minutes from 2026-03, and then 60 minutes from 2026-04 with no `fee_cents`. The first call removed July's term, and the second took a fee of 0. The next run credited 120,000, where 9,000 was meant. The replies do show the terms, and setting them again would mend it.
3. **A retainer that's mistyped too large can't be set back after a run.** With 600 minutes worked, changing a block of 60 to 600 credited 54,000. Setting it back to 60 got 409 `below_covered`.
4. **Approving a work order takes time that the lead never saw.** The lead listed one entry of 60 minutes. Someone else then logged 1,440 within the same days, and the lead's call approved both, for a bill of 150,000. Only the reply's numbers show it, and a lead can't take an approval back. Should the call be able to name the count or the minutes that it expects?
5. **A run can see a later approval and miss an earlier one,** since it reads its lines one after another. During a run, the lead approved a correction to 0 on the first line, and then the same 60 minutes on the last. That invoice charged 6,000 for the new entry, with no credit for the old one until the next invoice. It needs both approvals to fall within the run's reading.
6. **`pending_minutes` can hide waiting work.** A pending correction from 120 to 0 shows as -120 in `GET /unbilled`. With another person's 120 pending too, the client is listed with 0 in every total.
7. **An unknown name in a query is ignored,** though one in a body gets 400. `POST /work-orders/6/approve?consultant_id=999` approved another consultant's time. `GET /entries?work_order_id=1` listed every work order's entries, and there's no such filter, so a lead has to go line by line to read just what one approval will take.
8. **One client can be added several times.** `Acme`, `acme` and `Acme ` were all accepted, and so was a name of one space. No route renames or removes a client.
