# Notes

## Rules that must always hold
Each holds even if calls are repeated, or arrive at once.
1. Every approved minute is covered, charged, held or written off, and only one of these. No minute is billed twice, and time that isn't approved is never billed.
2. Billing never passes a line's ceiling, and raising a ceiling frees the oldest held time first.
3. A client isn't charged for time that their retainer could cover. It covers a month's oldest time first, and never more than its block. What it has covered is never charged later, unless a correction removed it.
4. An issued invoice never changes. A correction is an adjustment on the next one.
5. After a run, a line's invoiced fees equal the agreed fee for each due month, and nothing for any other. Fees never change how a minute is billed.
6. Restarting a retainer never drops its fee to 0 unless the partner says so.
7. No invoice is issued while a correction that would lower its client's time up to `through` awaits review. One that's sent while the run is under way may wait for the next invoice.
8. If nothing changes in between, a run that isn't refused has the total and the fees of the preview with the same `through`.
9. A client whose next run would take back charged time is in `GET /unbilled`. If they have no held time and that run isn't refused, `credit_cents` is what it credits, but for rounding.
10. By any route, only the work order's lead or a partner approves time, and nobody approves their own. Each approval is in its entry's history, with the caller's account, and no version is reviewed twice.
11. A work order's approval never approves a correction. If it names its `minutes`, it approves just that many or nothing.
12. Nothing that's logged or corrected takes a person's day above 1,440 minutes.
13. An account has one token at a time. One that has been replaced can't add an account or issue a token, even by a request that was already under way.

## Other rules
These are the ones that neither SPEC.md nor README.md gives.

**Accounts**
- To shut someone out, replace their token and keep the new one from them. Their other requests that are under way may still finish.
- Partners are trusted with tokens. One can issue a token for any added account, and so could sign in as them.
- Only partners see money. A consultant or a lead sees how an entry was billed, in minutes, so held time tells them that the line has reached its ceiling.

**Timesheets**
- Anyone may log time on any line. A new entry has 1 to 1,440 minutes, and a note has at most 1,000 characters.
- A day has begun once it has begun somewhere in the world.
- A person's day is the sum of their entries for it, on all lines and clients, whoever corrected them. Each counts for its approved minutes, or for those of a version that awaits review if that's more. A rejected version counts for nothing.
- Only a call that raises that sum gets `day_full`, so a day that was stored too long can still be reviewed, billed and cut. Any other refusal comes first, and a refused call changes nothing.
- Until a correction is approved, or if it's rejected, the last approved minutes stand. A partner may approve their own correction of someone else's entry.
- Minutes that a correction removes come from the entry's held time, then written-off, then charged, then covered. If they come back after a run they're new time, so ones that were written off or covered can then be charged.

**Reviews**
- A review of one entry names the version that was read, and gets 409 if there's a newer one or it has been reviewed.
- A lead who is replaced while their review is under way is refused, whether it's of one entry or of a work order.
- A work order's approval selects entries as `GET /entries` does, with both days included. Its `through` may be in the future, and it has no limit on the number of entries. If it fails, it approves nothing.
- Its refusals come in this order: `unexpected_query`, 404 for no such work order, 403 for a caller who may not review it, 400 for a `from` after `through`, and `minutes_differ`.
- Its `minutes` is a whole number from 0. Only the total is compared, so other entries that add up to the same pass.
- It replies 200, even with nothing to approve. `approved` and `minutes` are what it approved, and `still_pending` counts the selected entries that then await review, at any version.

**Clients and lines**
- Two clients can't have the same name, but names that differ only in case or spaces are different. A client can't be renamed or removed.
- A name or a title has 1 to 100 characters. A rate is from 1 to 100,000,000 cents, and `hold_days` is at most 100,000.
- A rate never changes, so a new rate needs a new line. All amounts are in one currency, with no tax.
- Only charged time counts toward a ceiling, which can be lowered as far as what's been billed.
- Lines don't share a retainer, and unused minutes don't roll over. Work draws on the block of the calendar month in which it was done.
- A line may have no limit. One with no ceiling is charged in full in any month without a retainer, and a new line's retainer may be 0 minutes.
- A change to a ceiling, a retainer or `hold_days` takes effect at the next run, and one that's refused changes nothing. It waits for a run that has begun for that client, and so does a new line.

**Fees**
- A term's `fee_cents` is from 0 to 1,000,000,000,000. A fee above 0 gets 400 in a pause, or in a term from before 2000-01.
- If it's left out or null, the term takes the fee that its `from_month` had until then, or 0 if there was none or the term is a pause. It only does that when it's set.
- A restart is a term with minutes whose `from_month` has a pause in force. For `fee_needed`, a line has had a fee if there's one in any term or on any invoice, or a pause removed one, even the line's only one. The line can't know of a fee that was removed by a build from before `fee_needed`.
- A month is due in full, however little time is used. Fees count in `total_cents`, and are never held or written off. `lines`, items, `item_count`, `billed_cents` and `credit_cents` are about time alone.
- For each line and due month, a run bills the fee less what earlier invoices billed for it. An invoice or a preview lists those differences in `fees`, by line and then month, and leaves `fees` out if there are none.
- A line's months go from its first term to the last month that's due on the latest day that has begun. So there are none while its first term isn't yet due.

**Billing**
- "Oldest" goes by the day worked, and then by which was logged first. Older time that's approved late doesn't displace time that was already covered or charged.
- If a correction or a larger retainer makes room in a month, charged time that it then covers is credited. Written-off time never takes that room.
- Held time's age is counted to the run's `through`.
- `through` has to have begun, and can't be before that of the client's last invoice, even one that only has fees.
- A run's refusals come in this order: `unexpected_query`, 404 for no such client, those of `through`, `correction_pending`, and 409 `nothing_to_bill` if it would change nothing. A refused run changes nothing.
- Any change is enough to issue an invoice, so one that only covers, holds or writes off time, or whose fees cancel out, is for 0. A credit has a negative total.
- A line's running total is rounded to the nearest cent, half up. So the same minutes may differ by a cent between invoices, and an item has minutes but no price.
- Invoices are numbered from 1 for each client, with no gaps.
- An item's kind is `work` the first time that its entry appears, `held_over` when its held time is settled, and `adjustment` when it was corrected or credited.

**Previews and unbilled work**
- A preview's `through` is the latest day that has begun, unless it's given. It refuses the same days as a run, but gets 200 with nothing to bill.
- It isn't refused for a pending correction, and answers from the approved minutes. Its `awaiting_review` is in ascending order of id, and is left out if it's empty.
- `GET /unbilled` values held time at its line's rate, before any retainer or ceiling.
- It lists each client for whom a run through the latest day, if it isn't refused, would bill any difference in fees, and its `fee_cents` is their sum.
- Its `pending_minutes` is what approving all of the pending entries would add. A correction that lowers time counts against it, so it can be 0 or less while entries await review.
- Its `credit_cents` has the charged minutes that approved corrections removed. For each line and month, it also has the block's unused minutes or the charged minutes, whichever is smaller once those corrections are made. Held time plays no part, though a run may give it the room instead. The sum is rounded once for the client.
- Its `oldest_day` counts pending, held and corrected entries, the oldest entry with charged time in each month that's owed such a credit, and the first day of each month with a fee to bill or adjust.
