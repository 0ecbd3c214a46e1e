# Timesheets into invoices

This is a billing service for a consulting firm. It turns the hours that consultants have worked into invoices, under each client's retainers and ceilings. It's an HTTP API that's written in Stet and keeps its data in Postgres.

## How billing works
A client has work orders, and a work order has lines. Consultants log their time on a line as timesheet entries, and the work order's lead approves them. Any account can be a lead. Partners set up the accounts, clients, work orders and lines, and they do the billing.

Each line has an hourly rate, and a retainer, a ceiling or both. A **retainer** is a block of minutes for each month, for which the client may pay a monthly fee in advance. It's agreed in **terms**, each of which gives the block and the fee from one month until the next term. A **ceiling** is the most that the line's time may cost over its whole life.

A partner starts a **billing run** for one client, and gives it the last day of work to bill, which is called `through`. The run issues an invoice, and leaves each approved minute up to that day in one of four states:
- **Covered** time is paid for by that month's retainer, so it costs nothing more.
- **Charged** time is what the retainer didn't cover. It's billed at the line's rate, up to the ceiling.
- **Held** time isn't billed yet, because it doesn't fit under the ceiling. A later run charges it if the ceiling is raised. Approved time also shows as held until a run has seen it.
- **Written-off** time didn't fit under the ceiling either, and is as old as the line's `hold_days`. It isn't billed, even if the ceiling is raised. A line without `hold_days` holds its time for ever.

The run also bills each retainer's fee for every month that's due. A month is due once `through` reaches the last day of the month before.

An invoice never changes. To change an entry's minutes or its note, send a **correction**, which counts once it's approved. The next invoice then has the difference as an adjustment.

NOTES.md has the rules that must always hold, and the finer ones that this page leaves out.

## Trying it
You need Stet, Postgres 14 or later, and curl 7.82 or later. Run these commands in one shell, from this folder. They start the service on a trial database, with its log in trial.log, and define `call`, which sends a request with someone's token.

    stet build
    export ADMIN_TOKEN=$(openssl rand -hex 16)
    DATA=$(mktemp -d) kit/bin/with-database tmp/main > trial.log 2>&1 &
    curl -s --retry 60 --retry-delay 1 --retry-connrefused 127.0.0.1:8080/healthz; echo
    call() { curl -s -X "$2" "127.0.0.1:8080$3" -H "Authorization: Bearer $1" --json "${4:-}"; echo; }

ADMIN_TOKEN signs in as account 1, who is a partner. Add a consultant, a client, a work order and a line. Money is in cents, so this line costs 100.00 an hour, with a ceiling of 150.00 and a retainer of an hour a month.

    call $ADMIN_TOKEN POST /accounts '{"name": "Ann", "role": "consultant"}'
    ANN=$(call $ADMIN_TOKEN POST /accounts/2/token | cut -d '"' -f 4)
    call $ADMIN_TOKEN POST /clients '{"name": "Acme"}'
    call $ADMIN_TOKEN POST /work-orders '{"client_id": 1, "title": "Audit", "lead_id": 1}'
    call $ADMIN_TOKEN POST /work-orders/1/lines '{"title": "Advice", "rate_cents": 10000,
      "ceiling_cents": 15000, "retainer": {"from_month": "2026-01", "minutes": 60}}'

Ann logs three hours, and the lead approves them. The partner looks at what's unbilled, and runs billing. The invoice is for 150.00, with 60 minutes covered, 90 charged and 30 held.

    call $ANN POST /entries '{"line_id": 1, "day": "2026-11-03", "minutes": 180}'
    call $ADMIN_TOKEN POST /entries/1/approve '{"version": 1}'
    call $ADMIN_TOKEN GET /unbilled
    call $ADMIN_TOKEN POST /clients/1/invoices '{"through": "2026-11-30"}'

Ann then corrects the entry to an hour and a half. Once that's approved, the next invoice is a credit of 100.00.

    call $ANN POST /entries/1/corrections '{"minutes": 90}'
    call $ADMIN_TOKEN POST /entries/1/approve '{"version": 2}'
    call $ADMIN_TOKEN POST /clients/1/invoices '{"through": "2026-12-31"}'

The commands in the next section go on from here. When you're done, stop the service with `kill $!`.

## Other jobs
### Approving a work order's time at once
`POST /work-orders/:id/approve` approves the work order's pending entries up to a day. It leaves out the caller's own entries, and any that have been corrected.

List the entries first, with `GET /entries?work_order_id=1&status=pending`, and send the total of those that it will approve as `minutes`. If the call would approve any other number of minutes, it gets 409 `minutes_differ` and approves nothing.

### Moving time to another line or day
Correct the entry to 0 minutes, and then log the time again. **Send the correction first.** While a correction that lowers time up to `through` awaits review, a run gets 409 `correction_pending`, and its preview lists the entry in `awaiting_review`. Until the correction is sent, nothing stops a run, so the new entry could be charged a second time or written off.

### Starting to bill a fee
A run bills every due month that no invoice has billed, however old, and it can't know what was paid by hand. So set a term with the fee **from the first month that hasn't been paid**, and give it the minutes that the month already has. Terms from before there were fees have a fee of 0, so leave those for paid months as they are.

If the client has paid for August, this starts the fee in September. The second call previews the next run, whose fees begin with 2026-09.

    call $ADMIN_TOKEN PUT /lines/1/retainer '{"from_month": "2026-09", "minutes": 60, "fee_cents": 9000}'
    call $ADMIN_TOKEN GET /clients/1/unbilled

A fee only lasts until the line's next term. If the reply shows later terms that have minutes, set each of them again with its fee.

Check the preview before the first run. If a fee starts too early, set that term again with a `fee_cents` of 0, since a fee that's left out is kept. The next run gives back any that was billed.

### Pausing a retainer
A term of 0 minutes is a pause, which stops the retainer and its fee. It also removes every later term, so **read those first, and set each again** afterwards. This reads the line's terms, and then skips December.

    call $ADMIN_TOKEN GET /lines/1
    call $ADMIN_TOKEN PUT /lines/1/retainer '{"from_month": "2026-12", "minutes": 0}'
    call $ADMIN_TOKEN PUT /lines/1/retainer '{"from_month": "2027-01", "minutes": 60, "fee_cents": 9000}'

If the line has had a fee, the term that restarts it needs `fee_cents`, even if that's 0, or it gets 409 `fee_needed`. The pause itself gets 409 `below_covered` if invoices have covered time in its month or a later one.

### Setting back a block that was too large
A block can't be made smaller than the time that it has covered in any of its months. So if you mistype 600 minutes for 60, and a run then covers more than 60, setting it back gets 409 `below_covered`. Take the time out, and then put it back:
1. In each month in which it covered more, correct the entries down to 60 minutes in all, and approve the corrections.
2. Run billing, which takes the removed minutes out of the block.
3. Set the block to 60.
4. Correct the entries back to their real minutes, and approve those corrections.
5. Run billing again, which charges the time that the block doesn't cover.

## Running it for a firm
`stet release` checks the program, which takes several minutes, and writes it to out/main. Start that with DATABASE_URL set to a Postgres database, and ADMIN_TOKEN to a secret of at least 16 bytes. It makes its own tables, and any number of copies can share a database. It listens on 127.0.0.1:8080, unless you set HOST or PORT.

Account 1 can't be given another token, and asking for one gets 409. To replace its token, change ADMIN_TOKEN and restart.

### Upgrading
**Stop every copy of the older build before you start a newer one.** An older build still runs on the upgraded database, but it doesn't make the newer checks. It could overfill a person's day, or bill time whose correction awaits review. One from before there were fees would show invoices without their fees, and a term that it set would lose its fee.

### How long large calls take
- A run takes about a second for every 3,000 to 5,000 entries that it bills, and has been tried with 150,000. It takes about a second for every 10,000 fees, and has been tried with 160,000.
- Approving a work order's time takes about a second for 5,000 entries, and a minute for 200,000.
- Both are stopped after five minutes, so work through a very large backlog a few months at a time.
- Timesheets can wait while either of them commits, even those for other clients. That's a few seconds for a very large run, and about a third of an approval's time. Many runs at once can make timesheets wait until they finish, so send a few at a time.
- `GET /unbilled` takes a few milliseconds with a million billed entries. While a larger retainer has a credit waiting, it also reads that line's billed entries from then on, at two or three seconds a million. With twelve years of fees and yearly terms on 400 lines, it takes about 20 ms, or 100 ms if none of those fees has been billed.

## Routes
Send a token in the header `Authorization: Bearer`. A write's fields go in a JSON body, and a read's go in the query. A `?` marks one that's optional. A list has `items`, and takes `limit`. If there are more, it also has `next`, which you send back as `after`.

| Who may call it | Route | What it does | Fields |
|-|-|-|-|
| Anyone signed in | `GET /clients` | Lists the clients | |
| | `GET /work-orders` | Lists the work orders | `client_id?` |
| | `GET /work-orders/:id/lines` | Lists its lines, without their prices | |
| | `POST /entries` | Logs the caller's time | `line_id`, `day`, `minutes`, `note?` |
| The entry's consultant, its lead or a partner | `GET /entries` | Lists the entries | `work_order_id?`, `line_id?`, `consultant_id?`, `status?`, `from?`, `through?` |
| | `GET /entries/:id` | Shows an entry | |
| | `GET /entries/:id/history` | Lists its versions and reviews | |
| The entry's consultant or a partner | `POST /entries/:id/corrections` | Corrects an entry | `minutes`, `note?` |
| The work order's lead or a partner | `POST /entries/:id/approve` | Approves an entry | `version` |
| | `POST /entries/:id/reject` | Rejects an entry | `version` |
| | `POST /work-orders/:id/approve` | Approves many entries | `through`, `from?`, `consultant_id?`, `minutes?` |
| A partner | `GET /accounts` | Lists the accounts | |
| | `POST /accounts` | Adds an account | `name`, `role` (`consultant` or `partner`) |
| | `POST /accounts/:id/token` | Replaces its token | |
| | `POST /clients` | Adds a client | `name` |
| | `POST /work-orders` | Adds a work order | `client_id`, `title`, `lead_id` |
| | `PUT /work-orders/:id/lead` | Replaces its lead | `lead_id` |
| | `POST /work-orders/:id/lines` | Adds a line | `title`, `rate_cents`, `ceiling_cents?`, `retainer?` (a term), `hold_days?` |
| | `GET /lines/:id` | Shows a line and its terms | |
| | `GET /lines/:id/months` | Lists each month's block and fee, and what was covered and billed | |
| | `PUT /lines/:id/ceiling` | Sets its ceiling | `cents` |
| | `PUT /lines/:id/retainer` | Sets a term | `from_month`, `minutes`, `fee_cents?` |
| | `PUT /lines/:id/hold` | Sets its `hold_days` | `days`, which may be null |
| | `GET /unbilled` | Lists each client's unbilled time, credit and fees | |
| | `GET /clients/:id/unbilled` | Previews a run | `through?` |
| | `POST /clients/:id/invoices` | Runs billing | `through` |
| | `GET /clients/:id/invoices` | Lists the client's invoices | |
| | `GET /invoices/:id` | Shows an invoice | |
| | `GET /invoices/:id/items` | Lists the entries on it | |

### What to watch for
- A write that's repeated with the same `idempotency-key` header is only done once, and a different request with that key gets 409. **A key lasts 24 hours,** so a later repeat is done again.
- **`POST /accounts/:id/token` ignores that key,** so a repeat ends the token that the first call returned.
- A run and a work order's approval get 400 `unexpected_query`, and change nothing, if there's anything after a `?` in the address. **Every other route ignores a name there that it doesn't know,** so a mistyped filter narrows nothing.
- A new entry before 2000-01-01 gets 400 `day_too_early`, and one whose day hasn't begun gets 400 too. Any other wrong year, such as 2016 for 2026, isn't caught.
- A new entry or a correction gets 409 `day_full` if it would take a person's day above 1,440 minutes.

## What's proved, and what's only tested
A proof holds for every input, while a test tries some. `stet prove` checks the proofs, and `stet test --scripts` runs the tests, some of which need Python and psql.

### Proved
These are proved of how a run works out one line's time, in src/bill.stet and src/allocation.stet:
- Each approved minute is covered, charged, held or written off, and only one of these, after a correction and after a run. The line's `still_held` is the sum of its held minutes.
- The line's bills add up to the price of its charged time, to the nearest cent. If it was within its ceiling, it still is.
- The retainer is used first. A run only charges, holds or writes off time once that month's block is used up, and never covers more than the block.
- What's left of a month's block goes to that month's oldest charged or held time.
- A run only holds or writes off time if charging one more minute would pass the ceiling.
- What's left under the ceiling goes to the oldest held time, so raising it frees that time first.
- Time that doesn't fit under the ceiling is written off once it's `hold_days` old, and no sooner.
- Unless a correction removes it, covered time stays covered, written-off time stays written off, and charged time stays charged or becomes covered.
- Repeating a run on its own result bills no more time.

These are proved of how it works out one line's fees, in src/fees.stet:
- A run brings each due month to the fee of the term that's in force, and bills no other month.
- It lists each month that has something to bill or give back, once and in order. That's an adjustment if the month was billed before, and otherwise a fee.
- It never gives back more than was billed for a month, or bills a month from before the line's first term.

Those proofs are of the calculation alone. What goes into it, and what's done with its result, are only tested.

Two smaller things are proved:
- A run takes its client's lock before it works out the invoice.
- Approving or rejecting a single entry never raises what it counts for in its consultant's day. That doesn't cover approving a work order's time.

The compiler also checks that code can only write a line, its terms or an invoice with the value that `clients.lock` returns, and an account through the function that checks the caller's token again.

### Checked as it runs
The calculation checks on every call that its entries are in order of day. The database checks these at each commit, whichever route or program writes:
- No invoice is changed, added to or deleted. Its total is the sum of its lines and fees, and each entry agrees with its invoices.
- A line's cents are the price of its charged time, and within its ceiling. Each month's covered time is within its retainer.
- Each month in a new invoice's fees is due, and adds up to its agreed fee with the earlier invoices.
- An entry's approved minutes are those of the last approval in its history, and an invoice only brings it to a total that was approved.
- Each review is by the work order's lead or a partner, and not by the entry's consultant. No version is reviewed twice, and history is never changed or deleted. The database trusts the server to name the real caller.
- Account 1 has no stored token.

### Only tested
- A run loads the right entries, terms and earlier invoices, takes one day's entries in the order they were logged, and gives each item the right kind. It puts the lines together, saves the invoice and sends it. The calculation and the whole server, with its previews and unbilled totals, are both compared with a minute-by-minute model.
- A run is refused while a correction that lowers its time awaits review, even if reviews arrive during it. Time that's moved by correcting it and then logging it again is paid for once.
- `GET /unbilled` lists each client whose next run would take back charged time, with that run's credit if they have no held time.
- A term has or inherits the right fee, a pause removes later terms, and a restart never drops a fee to 0 unasked.
- Fees are loaded and saved correctly, and change nothing about how time is billed. A run, its preview, `GET /unbilled` and a line's months are all compared with a model of them.
- A person's day is added up correctly, and nothing takes it above 1,440 minutes, even when calls arrive at once. The server checks this, and the database doesn't.
- A work order's approval takes the same entries as a model does, and gives the same reply. It never approves a correction, or other than the `minutes` that it names, even when calls arrive at once. One that fails approves nothing.
- Only the allowed days take a new entry, and a query stops a run or a work order's approval.
- Each route lets in only those who may call it, and a replaced token lets nobody in. Nothing that's sent to others depends on a line's prices or fees, or on what an entry says, though they can tell from the ids that an entry exists.
- A run's cost grows in step with its entries, and that of `GET /unbilled` doesn't grow with billed time or fees.
- Locks make others wait, and the rules hold through races, crashes and retries. Each simulated race tries only a few orders, so the scripts in test/ also race two copies of the built server, and stop requests at held locks.
