# Timesheets into invoices

A consulting firm's billing service: an HTTP API on Postgres 14 or later, written in Stet. Consultants log time on the lines of a client's work order, and its lead approves it. A billing run covers that time from the line's monthly retainer, charges it up to the line's ceiling, and holds the rest or writes it off. It also bills each retainer's monthly fee, in advance. Each invoice is the difference from the earlier ones, so a correction becomes an adjustment on the next. NOTES.md has the rules.

## Running it
Build it with `stet release`. It makes its own tables, and any number of copies can share a database. HOST and PORT move it from 127.0.0.1:8080.

    export DATABASE_URL=postgres://localhost/billing ADMIN_TOKEN=$(openssl rand -hex 16)
    out/main &

ADMIN_TOKEN signs in as account 1, a partner. This bills three hours against a one-hour retainer and a ceiling of 150.00, and then corrects them to an hour and a half:

    call() { curl -s -X "$2" "127.0.0.1:8080$3" -H "Authorization: Bearer $1" --json "${4:-}"; echo; }
    call $ADMIN_TOKEN POST /accounts '{"name": "Ann", "role": "consultant"}'
    ANN=$(call $ADMIN_TOKEN POST /accounts/2/token | cut -d '"' -f 4)
    call $ADMIN_TOKEN POST /clients '{"name": "Acme"}'
    call $ADMIN_TOKEN POST /work-orders '{"client_id": 1, "title": "Audit", "lead_id": 1}'
    call $ADMIN_TOKEN POST /work-orders/1/lines '{"title": "Advice", "rate_cents": 10000,
      "ceiling_cents": 15000, "retainer": {"from_month": "2026-01", "minutes": 60}}'

    call $ANN POST /entries '{"line_id": 1, "day": "2026-11-03", "minutes": 180}'
    call $ADMIN_TOKEN POST /entries/1/approve '{"version": 1}'
    call $ADMIN_TOKEN GET /unbilled
    call $ADMIN_TOKEN POST /clients/1/invoices '{"through": "2026-11-30"}'  # 60 covered, 90 charged, 30 held

    call $ANN POST /entries/1/corrections '{"minutes": 90}'
    call $ADMIN_TOKEN POST /entries/1/approve '{"version": 2}'
    call $ADMIN_TOKEN POST /clients/1/invoices '{"through": "2026-12-31"}'  # a credit of 100.00

## Starting to bill fees
A run bills every due month that no invoice has billed, however old, and can't know what was paid by hand. Terms from before there were fees have a fee of 0, so leave those for paid months as they are. Set a term **from the first month that hasn't been paid**, with the minutes that the month already has. If the client has paid for August:

    call $ADMIN_TOKEN PUT /lines/1/retainer '{"from_month": "2026-09", "minutes": 60, "fee_cents": 9000}'
    call $ADMIN_TOKEN GET /clients/1/unbilled  # Its fees begin with 2026-09.

- A run through August 31 or later then bills September.
- A fee only lasts until the line's next term. If the reply shows later terms that have minutes, set each again with its fee.
- Check the preview before the first run. If a fee starts too early, set that term again with a `fee_cents` of 0, since one that's left out is kept. The next run gives back any that was billed.

## Pausing a retainer
A term of 0 minutes stops the retainer and its fee. It also removes every later term, so **read those first, and set each again** after the pause. This skips December:

    call $ADMIN_TOKEN GET /lines/1  # Note any terms after 2026-12.
    call $ADMIN_TOKEN PUT /lines/1/retainer '{"from_month": "2026-12", "minutes": 0}'
    call $ADMIN_TOKEN PUT /lines/1/retainer '{"from_month": "2027-01", "minutes": 60, "fee_cents": 9000}'

If the line has had a fee, the term that restarts it needs `fee_cents`, even if that's 0, or it gets 409 `fee_needed`. The pause gets 409 `below_covered` if an invoice has covered time in its month or a later one.

## Routes
Money is in cents, and a rate is for an hour. A list has `items` and `next`, and takes `?after=` and `?limit=`. A write that's repeated with the same `idempotency-key` header is only done once. A `?` marks an optional field.

`POST /work-orders/:id/approve` and `POST /clients/:id/invoices` get 400 `unexpected_query`, and change nothing, if there's anything after a `?` in the address. **Every other route ignores a name there that it doesn't know,** so a mistyped filter narrows nothing.

| Who | Route | Body or query |
|-|-|-|
| Anyone signed in | `GET /clients`, `/work-orders`, `/work-orders/:id/lines` | `client_id?`, for work orders |
| | `POST /entries` | `line_id`, `day`, `minutes`, `note?`. It gets 409 `day_full` if the person's day would pass 1,440 minutes, and so does a correction. A day before 2000-01-01 gets 400 `day_too_early`. A later wrong year, such as 2016 for 2026, isn't caught unless the day hasn't begun |
| Its consultant, its lead or a partner | `GET /entries`, `/entries/:id`, `/entries/:id/history` | `work_order_id?`, `line_id?`, `consultant_id?`, `status?`, `from?`, `through?`, for the list |
| Its consultant or a partner | `POST /entries/:id/corrections` | `minutes`, `note?` |
| Its lead or a partner | `POST /entries/:id/approve`, `/entries/:id/reject` | `version` |
| | `POST /work-orders/:id/approve` | `through`, `from?`, `consultant_id?`, `minutes?`. Approves those of its entries that are pending at version 1, but not the caller's own. Returns `approved`, `minutes` and `still_pending`. Send the `minutes` that you read of those entries, and it gets 409 `minutes_differ` if it would approve any other number |
| A partner | `GET`, `POST /accounts` | `name`, `role` (`consultant` or `partner`) |
| | `POST /accounts/:id/token` | Returns a new token, which ends the last. Account 1 gets 409: change ADMIN_TOKEN and restart |
| | `POST /clients` | `name` |
| | `POST /work-orders` | `client_id`, `title`, `lead_id` |
| | `PUT /work-orders/:id/lead` | `lead_id` |
| | `POST /work-orders/:id/lines` | `title`, `rate_cents`, `ceiling_cents?`, `retainer?` (a term, as below), `hold_days?` |
| | `GET /lines/:id` | |
| | `GET /lines/:id/months` | Each due month's `minutes`, `covered_minutes`, `fee_cents` and `fee_billed_cents` |
| | `PUT /lines/:id/ceiling` | `cents` |
| | `PUT /lines/:id/retainer` | A term: `from_month`, with `minutes` and `fee_cents?` for that month and later ones, up to the next term. With 0 minutes, it removes every later term, and a restart may need `fee_cents` |
| | `PUT /lines/:id/hold` | `days`, or null to hold for ever |
| | `GET /unbilled` | Totals by client, with any credit that they're owed, and `fee_cents` |
| | `GET /clients/:id/unbilled` | `through?`. A preview of a run through that day, or the latest that has begun. `awaiting_review` lists any entries that would stop it |
| | `POST /clients/:id/invoices` | `through`, the last day of work to bill. A month's last day also bills the next month's fee. It gets 409 `correction_pending` while a correction that lowers time up to that day awaits review |
| | `GET /clients/:id/invoices`, `/invoices/:id`, `/invoices/:id/items` | |

## What's checked
**Proved,** of how a run works out one line's time (src/bill.stet and src/allocation.stet):
- Each approved minute is covered, charged, held or written off, and only one of these, after a correction and after a run. The line's `still_held` is the sum of its held minutes.
- The line's bills add up to the price of its charged time, to the nearest cent. If it was within its ceiling, it still is.
- The retainer is used first. A run only charges, holds or writes off time once that month's block is used up, and never covers more than the block.
- What's left of a month's block goes to that month's oldest charged or held time.
- A run only holds or writes off time if charging one more minute would pass the ceiling.
- What's left under the ceiling goes to the oldest held time, so raising it frees that time first.
- Time that doesn't fit under the ceiling is written off once it's `hold_days` old, and no sooner.
- Unless a correction removes it, covered time stays covered, written-off time stays written off, and charged time stays charged or becomes covered.
- Repeating a run on its own result bills no more time.

And of how it works out one line's fees (src/fees.stet):
- A run brings each due month to the fee of the term that's in force, and bills no other month. A month is due from the last day of the one before.
- It lists each month that has something to bill or give back, once and in order. That's an adjustment if the month was billed before, and otherwise a fee.
- It never gives back more than was billed for a month, or bills a month from before the line's first term.

These proofs are of the calculation alone. Its inputs are only tested: which entries are approved and up to `through`, which of a day's entries is oldest, the terms, and what earlier invoices billed. So are putting the lines together into an invoice, saving it and sending it. The database checks some of that too, as below.

Two smaller things are proved:
- A run takes its client's lock before it works out the invoice.
- Approving or rejecting a single entry never raises what it counts for in its consultant's day. That doesn't cover approving a work order's time. How much an entry counts for, adding up the day, and refusing what doesn't fit are only tested.

**Checked by the compiler:** code can only write a line, its terms or an invoice with the value that `clients.lock` returns, and an account through the function that checks the caller's token again. That their locks make others wait is only tested.

**Checked at run time:** that the calculation gets its entries in order of day. At each commit, whichever route or program writes, the database checks that:
- No invoice is changed, added to or deleted. Its total is the sum of its lines and fees, and each entry agrees with its invoices.
- A line's cents are the price of its charged time, and within its ceiling. Each month's covered time is within its retainer.
- Each month in a new invoice's fees is due, and adds up to its agreed fee with the earlier invoices.
- An entry's approved minutes are those of the last approval in its history, and an invoice only brings it to a total that was approved.
- Each review is by the work order's lead or a partner, and not by the entry's consultant. No version is reviewed twice. History is never changed or deleted. It trusts the server to name the real caller.
- Account 1 has no stored token.

**Only tested:**
- Loading the right entries and terms, the order of one day's entries, saving the result, an item's kind, the preview and the unbilled totals. Both the calculation and the whole server are compared with a minute-by-minute model.
- That a run is refused while a correction that lowers its time awaits review, even if reviews arrive during it. That time which is moved, by correcting it and then logging it again, is paid for once.
- That `GET /unbilled` lists each client whose next run would take back charged time, with that run's credit if they have no held time, and that its cost doesn't grow with billed time.
- Which fees a term may have or inherits, that one of 0 minutes removes later ones, and that a restart never drops a fee to 0 unasked.
- Loading and saving fees, and that a run, its preview, `GET /unbilled` and a line's months all agree with a model of them. That fees change nothing about how time is billed, and that the list's cost doesn't grow with billed fees.
- That nothing takes a person's day above 1,440 minutes, even when calls arrive at once. The server checks this and the database doesn't, so a copy of an older build can still pass the limit.
- Which entries a work order's approval takes, and its reply, both against a model. That it never approves a correction, or other than the `minutes` that it names, even when calls arrive at once, and that one that fails approves nothing.
- Which days take a new entry, and that a query stops a run or a work order's approval.
- Who may do what, and that nothing sent to others depends on a line's prices or fees, or on what an entry says. They can tell from the ids that an entry exists.
- That a replaced token lets nobody in, and that a run's cost grows in step with its entries.
- Races, crashes and retries. Each simulated race tries only a few orders, so the scripts in test/ also race two copies of the built server, and stop requests at held locks. They need Python and psql.

A run takes about a second for every 3,000 to 5,000 entries that it bills, and has been tried with 150,000. It's stopped after five minutes, so bill a far larger backlog a few months at a time. While a very large run commits, timesheets can wait a few seconds, even those for other clients. Many runs sent at once can make timesheets wait longer, until those runs finish, so send a few at a time.

Approving a work order's time takes about a second for 5,000 entries, and a minute for 200,000. It too is stopped after five minutes. Other people's timesheets can wait while it commits, which is about a third of that time, so approve a very large backlog a few months at a time.

`GET /unbilled` takes a few milliseconds with a million billed entries. While a larger retainer has a credit waiting, the list also reads that line's billed entries from then on, at two or three seconds a million.

With twelve years of billed fees and yearly terms on 400 lines, that list takes about 20 ms, and 100 ms if none of those fees has been billed. A run takes about a second for every 10,000 fees that it bills, and has been tried with 160,000.

Stop every copy of a build from before there were fees before you set one. It would show invoices without their fees, and a term that it set would lose its fee.
