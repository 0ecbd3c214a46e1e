# Notes

## Rules that must always hold
1. Every approved minute is covered, charged, held or written off, and only one of these. Time that isn't approved is never billed.
2. Billing never passes a line's ceiling.
3. Raising a ceiling frees the oldest held time first.
4. A client isn't charged for time that their retainer could cover, and a retainer never covers more than its block.
5. An issued invoice never changes. A correction is an adjustment on the next one.
6. No minute is billed twice, even if a run is repeated, or two start at once.
7. Only the work order's lead or a partner approves time, and nobody approves their own, by any route.
8. A retainer covers a month's oldest time first, and what it has covered is never charged later, unless a correction removed it.
9. An account has one token at a time. One that has been replaced can't add an account or issue a token, even by a request that was already under way.
10. A client whose next run would take back charged time is in `GET /unbilled`. If they have no held time and that run isn't refused, `credit_cents` is what it credits, but for rounding.
11. Nothing that's logged or corrected takes a person's day above 1,440 minutes, even when calls arrive at once.
12. After a run, a line's invoiced fees equal the agreed fee for each due month, and nothing for any other, even if runs are repeated or arrive at once.
13. Fees never change how a minute is billed, or an issued invoice.
14. If nothing changes in between, a run that isn't refused has the total and the fees of the preview with the same `through`.
15. An entry that's approved with the rest of its work order has that approval in its history, with the caller's account, and is billed like any other approved time.
16. No version is reviewed twice, and approving a work order's time never approves a correction, even when calls arrive at once.
17. No invoice is issued while a correction that would lower its client's time up to `through` awaits review. One that's sent while the run is under way may wait for the next invoice.
18. Restarting a retainer never drops its fee to 0 unless the partner says so.
19. A work order's approval that names its `minutes` approves just that many or nothing, even when calls arrive at once.

## Other rules
**Accounts**
- To shut someone out, replace their token and keep the new one from them. Their other requests that are under way may still finish.
- Partners are trusted with tokens. One can issue a token for any added account, and so could sign in as them.
- An `idempotency-key` is kept for 24 hours. `POST /accounts/:id/token` ignores it, so a repeat ends the token that the first call returned.

**Timesheets**
- Anyone with an account may log time on any line, and sees the names of all clients, work orders and lines. Only partners see money.
- A consultant or a lead sees how an entry was billed, in minutes. They never see a price, but held time tells them that the line has reached its ceiling.
- Any account can lead a work order.
- An entry has 1 to 1,440 minutes, on a day that has begun somewhere in the world.
- A new entry before 2000-01-01 gets 400 `day_too_early`. One that's already stored can be corrected, reviewed and billed, and filters and runs take earlier days.
- A person's day is the sum of their entries for it, on all lines and clients. Each counts for its approved minutes, or for those of a version that awaits review if that's more. A rejected version counts for nothing.
- A new entry or a correction gets 409 `day_full`, and changes nothing, if it raises that sum and leaves it above 1,440. Any other refusal comes first. A partner's correction counts toward the day of the entry's consultant.
- Reviews and billing runs are never refused for a full day. A day that was stored with more than 1,440 minutes keeps its entries, which can be reviewed, billed and corrected downward.
- A correction changes the minutes and the note. To move time to another line or day, correct it to 0 and log it again.
- A correction counts once it's approved. Until then, or if it's rejected, the last approved minutes stand.
- A partner may approve their own correction of someone else's entry. Its history shows that.
- A review of one entry names the version that was read, and gets 409 if there's a newer one or it has been reviewed. If its lead is replaced while it's under way, it's refused.
- Minutes that a correction removes come from the entry's held time, then written-off, then charged, then covered.
- Removed minutes that come back after a run are new time. So ones that were written off or covered can then be charged.

**Approving a work order's time**
- It's for the work order's lead or a partner. Anyone else gets 403, and a work order that doesn't exist gets 404. If the lead is replaced while their call is under way, it's refused.
- `through`, `from` and `consultant_id` select entries on its lines as in `GET /entries`, with both days included. `through` is required and may be in the future. A `from` after it gets 400.
- It approves each selected entry that's pending at version 1, except the caller's own. Later versions and rejected entries are left alone, even a correction of an entry that was never approved.
- It replies 200, even with nothing to approve. `approved` and `minutes` are what this call approved, and `still_pending` counts the selected entries that then await review, at any version.
- If `minutes` is given, a whole number from 0, and the reply's would be any other number, it gets 409 `minutes_differ`. Any other refusal comes first. It only compares the total, so other entries that add up to the same pass.
- A call that fails approves nothing. There's no limit on the number of entries.

**Clients and lines**
- Two clients can't have the same name, but names that differ only in case or spaces are different. A client can't be renamed or removed.
- A line needs a ceiling, a retainer or both. Time beyond a retainer is charged at the line's rate, up to its ceiling if it has one.
- A ceiling is in money, for the line's whole life. Time that a retainer covers doesn't count toward it.
- Lines don't share a retainer, and unused hours don't roll over. Each line has its own block for each calendar month, and work draws on the month in which it was done.
- A line may have no limit. One with no ceiling is charged in full in any month without a retainer, and a new line's retainer may be 0 minutes.
- A rate never changes, so a new rate needs a new line. All amounts are in one currency, with no tax.
- A ceiling can be lowered as far as what's been billed, and a month's retainer as far as what it has covered.
- A term of 0 minutes ends the retainer, and removes every later term. If that would leave invoiced covered time without its block, it gets 409 `below_covered` and changes nothing. A term that's set afterwards starts the retainer again.
- A change to a ceiling, a retainer or `hold_days` takes effect at the next run. It waits for a run that has begun for that client, and so does a new line.

**Fees**
- A term's `fee_cents`, from 0 to 1,000,000,000,000, is the price of each month for which it's in force. A fee above 0 gets 400 in a term of 0 minutes, or in one from before 2000-01.
- If it's left out or null, the term takes the fee that its `from_month` had until then. That's 0 if there was none, or if the term has 0 minutes.
- But a term with minutes and no fee gets 409 `fee_needed`, and changes nothing, if the term in force in its `from_month` has 0 minutes and the line has a fee in any term or on any invoice, or had one that a term of 0 minutes removed.
- A term takes its fee once, when it's set, so a new fee doesn't carry into later terms. A renewal that was stored before there were fees stays at 0 until it's set again.
- A month is due in full, however little time is used, once `through` reaches the last day of the month before.
- For each line and due month, a run bills the fee less what earlier invoices billed for it. Any difference is enough to issue an invoice, even if they add up to 0.
- An invoice or a preview lists those differences in `fees`, by line and then month, and leaves `fees` out if there are none. The kind is `fee` the first time that a line's month appears, and `adjustment` after that.
- Fees count in `total_cents`. They don't count toward a ceiling, and are never held or written off. `lines`, items, `item_count`, `billed_cents` and `credit_cents` are about time alone.
- The default day is the latest that has begun somewhere in the world. `GET /unbilled` lists each client for whom a run through that day, if it isn't refused, would bill any difference, and its `fee_cents` is their sum.
- A line's months go from its first term to the last month that's due on the default day. So there are none while its first term isn't yet due.

**Billing**
- An approved minute is held until a run has seen it.
- "Oldest" goes by the day worked, and then by which was logged first. Older time that's approved late doesn't displace time that was already covered or charged.
- If a correction or a larger retainer makes room in a month, it goes to that month's oldest charged or held time. Charged time that it covers is credited.
- Time is written off when it doesn't fit under the ceiling and is as old as the line's `hold_days`. A line without that holds its time for ever.
- Held time's age is counted to the run's `through`. Written-off time doesn't come back when a ceiling or a retainer grows.
- `through` has to have begun somewhere in the world, and can't be before that of the client's last invoice, even one that only has fees. A preview refuses the same days, but gets 200 with nothing to bill.
- A run gets 409 `correction_pending`, and changes nothing, if one of its client's entries on or before `through` awaits review with fewer minutes than are approved for it. No other pending time stops it. The refusals of `through` come first, and `nothing_to_bill` after.
- A preview isn't refused for those entries. It answers from the approved minutes, and lists their ids, ascending, in `awaiting_review`, which is left out if there are none.
- A run that changes nothing gets 409, and issues no invoice. One that only covers, holds or writes off issues an invoice for 0, and a credit has a negative total.
- A line's running total is rounded to the nearest cent, half up. So the same minutes may differ by a cent between invoices, and an item has minutes but no price.
- Invoices are numbered from 1 for each client, with no gaps.
- An item's kind is `work` the first time that its entry appears, `held_over` when its held time is settled, and `adjustment` when it was corrected or credited.
- `GET /unbilled` values held time at its line's rate, before any retainer or ceiling.
- Its `pending_minutes` is what approving all of the pending entries would add. A correction that lowers time counts against it, so it can be 0 or less while entries await review.
- Its `credit_cents` has the charged minutes that approved corrections removed. For each line and month, it also has the block's unused minutes or the charged minutes, whichever is smaller once those corrections are made. Held time plays no part, though a run may give it the room instead. The sum is rounded once for the client.
- Its `oldest_day` counts pending, held and corrected entries, the oldest entry with charged time in each month that's owed such a credit, and the first day of each month with a fee to bill or adjust.
