// Tests of the whole server.
import random
import sql
import tasks
import server/db
import server/scenarios { Reply }
import server/test_db
import ./model { FeeModel }
import ./scenes/helpers/calls {
  LineBody, Project, Term, add_person, add_project, capped_at, correct, free_retainer,
  is_all_billed, listed_fees, paid_retainer, partner, review, set_retainer, terms_of,
}
import ./scenes/helpers/replies { fees_of, has_fees, is_refused, list_at, parts, rows_at, tally }
import ./scenes/helpers/setups { Team, add_team, days, open_connections, stored_project }

with main

// ## Fees

test "a fee has to be in range, in a term that has minutes and is from 2000 or later" {
  with_server(() => {
    acme = add_project()
    line = acme.add_line(paid_retainer)
    for (from_month, minutes, fee_cents) in [
      ("2026-01", 600, -1),
      ("2026-01", 600, 1_000_000_000_001),
      ("2026-01", 0, 1),
      ("1999-12", 600, 1),
    ] {
      expect set_retainer(line, from_month, minutes, fee_cents).status() == 400
      retainer = Term { from_month, minutes, fee_cents }
      expect acme.post_line(LineBody { retainer }).status() == 400
    }

    expect terms_of(line) == ["2026-01 600 150000"]
    expect partner().get("/work-orders/{acme.order}/lines").int_at("items.size") == 1
    expect set_retainer(line, "2000-01", 1, fee_cents: 1_000_000_000_000).status() == 200
    expect set_retainer(line, "1999-12", 600, fee_cents: 0).status() == 200
    expect set_retainer(line, "2026-02", 0, fee_cents: 0).status() == 200
  })
}

test "a term without a fee takes the one that its month had" {
  with_server(() => {
    line = add_project().add_line(paid_retainer)
    _ = set_retainer(line, "2026-07", 1200, fee_cents: 280_000)
    _ = set_retainer(line, "2026-05", 600, fee_cents: 0)
    for month in ["2025-12", "2026-03", "2026-06", "2026-07"] { _ = set_retainer(line, month, 720) }
    _ = set_retainer(line, "2026-09", 0)
    _ = set_retainer(line, "2026-01", 600, fee_cents: 1)
    expect terms_of(line) == [
      "2025-12 720 0",
      "2026-01 600 1",
      "2026-03 720 150000",
      "2026-05 600 0",
      "2026-06 720 0",
      "2026-07 720 280000",
      "2026-09 0 0",
    ]
  })
}

test "a term of 0 minutes removes its line's later terms, unless they have covered time" {
  with_server(() => {
    acme = add_project()
    (line, other) = (acme.add_line(paid_retainer), acme.add_line(paid_retainer))
    for each in [line, other] { _ = set_retainer(each, "2026-07", 1200, fee_cents: 280_000) }
    _ = set_retainer(line, "2026-03", 720)
    _ = acme.work(line, "2026-03-02", 60)
    expect acme.bill("2026-03-31").status() == 201

    expect is_refused(set_retainer(line, "2026-02", 0), 409, "below_covered")
    expect terms_of(line) == ["2026-01 600 150000", "2026-03 720 150000", "2026-07 1200 280000"]
    expect set_retainer(line, "2026-04", 0).status() == 200
    expect terms_of(line) == ["2026-01 600 150000", "2026-03 720 150000", "2026-04 0 0"]
    expect terms_of(other) == ["2026-01 600 150000", "2026-07 1200 280000"]

    _ = set_retainer(line, "2026-08", 60, fee_cents: 0)
    expect terms_of(line)[2..] == ["2026-04 0 0", "2026-08 60 0"]
  })
}

test "a fee is billed in advance, once, however little time is used" {
  with_server(() => {
    acme = add_project()
    _ = acme.add_line(paid_retainer)
    expect is_refused(acme.bill("2025-12-30"), 409, "nothing_to_bill")
    first = acme.bill("2025-12-31")
    expect first.int_at("total_cents") == 150_000
    expect first.json_at("lines") == "[]" and first.int_at("item_count") == 0
    expect first.json_at("fees")
      == `[{"line_id":1,"work_order":"Audit","title":"Advice",`
        + `"month":"2026-01","cents":150000,"kind":"fee"}]`
    expect is_refused(acme.bill("2026-01-30"), 409, "nothing_to_bill")

    second = acme.bill("2026-03-31")
    expect second.int_at("total_cents") == 450_000
    expect fees_of(second) == ["2026-02 fee 150000", "2026-03 fee 150000", "2026-04 fee 150000"]
    preview = acme.preview("2026-03-31")
    expect preview.status() == 200 and preview.int_at("total_cents") == 0 and not has_fees(preview)
  })
}

test "fees don't count toward a ceiling" {
  with_server(() => {
    acme = add_project()
    line = acme.add_line(LineBody { ..paid_retainer, ceiling_cents: 50_000 })
    _ = acme.work(line, "2026-01-12", 900)
    _ = acme.work(line, "2026-02-02", 60)
    for reply in [acme.preview("2026-01-31"), acme.bill("2026-01-31")] {
      expect reply.int_at("total_cents") == 350_000 and reply.text_at("through") == "2026-01-31"
      expect fees_of(reply) == ["2026-01 fee 150000", "2026-02 fee 150000"]
      expect parts(reply, "lines.0.minutes") == [600, 150, 150, 0]
      expect reply.int_at("lines.0.cents") == 50_000
    }

    expect partner().get("/lines/{line}").int_at("billed_cents") == 50_000
  })
}

test "a changed fee is an adjustment on the next invoice, and the last one stays as it was" {
  with_server(() => {
    acme = add_project()
    line = acme.add_line(paid_retainer)
    _ = acme.work(line, "2026-01-12", 900)
    first = acme.bill("2026-01-31")
    expect first.int_at("total_cents") == 400_000

    _ = set_retainer(line, "2026-01", 900, fee_cents: 210_000)
    second = acme.bill("2026-02-28")
    expect second.int_at("total_cents") == 230_000 and second.int_at("lines.0.cents") == -100_000
    expect fees_of(second)
      == ["2026-01 adjustment 60000", "2026-02 adjustment 60000", "2026-03 fee 210000"]
    expect partner().get("/invoices/{first.int_at("id")}").body == first.body
  })
}

test "a client who leaves gets back what they paid in advance, and isn't billed for a renewal" {
  with_server(() => {
    acme = add_project()
    line = acme.add_line(paid_retainer)
    _ = set_retainer(line, "2026-07", 1200, fee_cents: 280_000)
    expect acme.bill("2026-04-30").int_at("total_cents") == 750_000
    _ = set_retainer(line, "2026-05", 0)
    expect terms_of(line) == ["2026-01 600 150000", "2026-05 0 0"]
    expect listed_fees() == ["-150000 0 2026-05-01"]

    _ = acme.work(line, "2026-08-03", 480)
    last = acme.bill("2026-08-31")
    expect last.int_at("total_cents") == 10_000 and last.int_at("lines.0.cents") == 160_000
    expect fees_of(last) == ["2026-05 adjustment -150000"] and is_all_billed()
  })
}

test "a pause only gives back its own month's fee" {
  with_server(() => {
    acme = add_project()
    retainer = Term { from_month: "2026-01", minutes: 60, fee_cents: 9000 }
    line = acme.add_line(LineBody { ceiling_cents: 1_000_000, retainer })
    _ = set_retainer(line, "2026-07", 60, fee_cents: 12_000)
    expect acme.bill("2026-12-31").int_at("total_cents") == 138_000

    expect set_retainer(line, "2026-03", 0).status() == 200
    expect is_refused(set_retainer(line, "2026-04", 60), 409, "fee_needed")
    expect terms_of(line) == ["2026-01 60 9000", "2026-03 0 0"]
    expect set_retainer(line, "2026-04", 60, fee_cents: 9000).status() == 200
    expect set_retainer(line, "2026-07", 60, fee_cents: 12_000).status() == 200
    expect acme.bill("2026-12-31").int_at("total_cents") == -9000

    expect set_retainer(line, "2026-01", 0).int_at("retainer.size") == 1
    null_fee = `{"from_month":"2026-02","minutes":60,"fee_cents":null}`
    expect is_refused(partner().put("/lines/{line}/retainer", null_fee), 409, "fee_needed")
    expect set_retainer(line, "2026-02", 60, fee_cents: 0).status() == 200

    free = acme.add_line(free_retainer)
    expect set_retainer(free, "2027-02", 0).status() == 200
    expect set_retainer(free, "2027-03", 60).status() == 200
    expect terms_of(free) == ["2027-01 100 0", "2027-02 0 0", "2027-03 60 0"]
  })
}

test "putting off a retainer's start doesn't drop a fee that was never invoiced" {
  with_server(() => {
    line = add_project().add_line(paid_retainer)
    expect set_retainer(line, "2026-01", 0).int_at("retainer.size") == 1
    expect is_refused(set_retainer(line, "2026-02", 600), 409, "fee_needed")
    expect terms_of(line) == ["2026-01 0 0"]
  })
}

test "a restart needs a fee if the line's only one is on an invoice, even one that was given back" {
  with_server(() => {
    acme = add_project()
    (billed, unbilled_line) = (acme.add_line(paid_retainer), acme.add_line(paid_retainer))
    _ = set_retainer(unbilled_line, "2026-01", 600, fee_cents: 0)
    expect acme.bill("2025-12-31").int_at("total_cents") == 150_000
    _ = set_retainer(billed, "2026-01", 600, fee_cents: 0)
    expect acme.bill("2025-12-31").int_at("total_cents") == -150_000

    for line in [billed, unbilled_line] { expect set_retainer(line, "2026-01", 0).status() == 200 }
    expect is_refused(set_retainer(billed, "2026-01", 600), 409, "fee_needed")
    expect set_retainer(unbilled_line, "2026-01", 600).status() == 200
  })
}

test "adjustments that add up to 0 are still invoiced" {
  with_server(() => {
    acme = add_project()
    line = acme.add_line(paid_retainer)
    _ = set_retainer(line, "2026-03", 0)
    expect acme.bill("2026-02-28").int_at("total_cents") == 300_000
    _ = set_retainer(line, "2026-01", 600, fee_cents: 140_000)
    _ = set_retainer(line, "2026-02", 600, fee_cents: 160_000)
    expect listed_fees() == ["0 0 2026-01-01"]

    again = acme.bill("2026-02-28")
    expect again.status() == 201 and again.int_at("total_cents") == 0
    expect fees_of(again) == ["2026-01 adjustment -10000", "2026-02 adjustment 10000"]
  })
}

test "a client is listed again when the next month falls due" {
  with_server(() => {
    acme = add_project()
    _ = acme.add_line(paid_retainer)
    expect listed_fees() == ["{15 * 150_000} 0 2026-01-01"]
    expect acme.bill("2027-01-31").status() == 201 and listed_fees() == ["150000 0 2027-03-01"]
    expect acme.bill("2027-02-28").status() == 201 and is_all_billed()

    scenarios.move_clock(29 * 24h)
    expect is_all_billed()
    scenarios.move_clock(1h)  // It's now March 31 in Kiribati.
    expect listed_fees() == ["150000 0 2027-04-01"]
    expect fees_of(acme.preview()) == ["2027-04 fee 150000"]
  })
}

fn months_in(page: Reply) -> List<Text> {
  rows_at(page, "items", ["month", "minutes", "covered_minutes", "fee_cents", "fee_billed_cents"])
}

test "a partner sees what each of a line's months gave and cost" {
  with_server(() => {
    acme = add_project()
    line = acme.add_line(paid_retainer)
    expect set_retainer(line, "2026-03", 720).int_at("retainer.1.fee_cents") == 150_000
    entry = acme.work(line, "2026-03-02", 60)
    expect acme.bill("2026-03-31").int_at("total_cents") == 600_000
    expect is_refused(set_retainer(line, "2026-02", 0), 409, "below_covered")
    expect terms_of(line) == ["2026-01 600 150000", "2026-03 720 150000"]
    expect set_retainer(line, "2026-04", 0).status() == 200
    acme.amend(entry, 30)  // This isn't invoiced yet.

    expect months_in(partner().get("/lines/{line}/months"))[..5] == [
      "2026-01 600 0 150000 150000",
      "2026-02 600 0 150000 150000",
      "2026-03 720 60 150000 150000",
      "2026-04 0 0 0 150000",
      "2026-05 0 0 0 0",
    ]
    expect acme.lead.api.get("/lines/{line}/months").status() == 403
    expect partner().get("/lines/9/months").status() == 404
  })
}

test "a line's months are paged, from its first term to the last that's due" {
  with_server(() => {
    line = add_project().add_line(capped_at(5000))
    path = "/lines/{line}/months"
    expect partner().get(path).body == `{"items":[]}`
    _ = set_retainer(line, "2027-04", 60, fee_cents: 5)
    expect partner().get(path).body == `{"items":[]}`

    _ = set_retainer(line, "2027-01", 30, fee_cents: 2)
    first = partner().get("{path}?limit=2")
    expect months_in(first) == ["2027-01 30 0 2 0", "2027-02 30 0 2 0"]
    rest = "{path}?after={first.text_at("next")}"
    expect months_in(partner().get(rest)) == ["2027-03 30 0 2 0"]
    scenarios.move_clock(30 * 24h)
    expect months_in(partner().get(rest)) == ["2027-03 30 0 2 0", "2027-04 60 0 5 0"]

    _ = set_retainer(line, "0000-01", 10)
    expect months_in(partner().get("{path}?limit=1")) == ["0000-01 10 0 0 0"]
  })
}

// ## The database's own rules

// Returns why the database refused these statements, when they're sent past the server.
fn refusal_of(statements: [sql.Statement]) -> Text {
  with db.Pool = db.new_pool(), db.Db = test_db.of_scene() {
    db.transaction(tx => {
      for statement in statements { tx.execute(statement) }
    }) catch e {
      return "{e.detail()}"
    }
  }

  "it was saved"
}

test "the database keeps an invoice as it is, and a line under its ceiling" {
  with_server(() => {
    acme = add_project()
    line = acme.add_line(capped_at(5000))
    _ = acme.add_line(capped_at(5000))
    _ = acme.work(line, "2027-02-01", 60)
    _ = acme.ann.log(line, "2027-02-02", 60)
    expect acme.bill().status() == 201

    expect refusal_of(["update invoice set client = 'Bolt'"]).contains("invoice_is_final")
    expect refusal_of(["update invoice_line set title = ''"]).contains("invoice_line_is_final")
    expect refusal_of(["update invoice_item set kind = 'held_over'"]).contains("item_is_final")
    expect refusal_of([
      "update entry set charged = 0, held = 0, first_invoice_id = null",
      "delete from invoice_item",
      "delete from invoice_line",
      "delete from invoice",
    ]).contains("_is_kept")
    expect refusal_of([
      "insert into invoice_item values (1, 2, 1, '2027-02-02', '', 'work', null, 0, 0, 0, 0)",
    ]).contains("invoice_is_whole")
    expect refusal_of(["insert into invoice_line values (1, 2, '', '', 1, 0, 0, 0, 0, 0, 0)"])
      .contains("invoice_line_adds_up")
    expect refusal_of(["update entry set charged = 0 where id = 1"]).contains("entry_matches")
    expect refusal_of(["update line set rate_cents = 1"]).contains("rate_is_final")
    expect refusal_of(["update line set ceiling_cents = 4999"]).contains("within_ceiling")
    expect refusal_of(["update line set ceiling_cents = 5000"]) == "it was saved"
  })
}

test "the database keeps an invoice's fees as they are" {
  with_server(() => {
    acme = add_project()
    _ = acme.add_line(paid_retainer)
    expect acme.bill("2025-12-31").status() == 201

    expect refusal_of(["update invoice_fee set title = ''"]).contains("invoice_fee_is_final")
    expect refusal_of([
      "delete from invoice_fee",
      "insert into invoice_fee values (1, 1, '', '', '2026-01', 150000, 'fee')",
    ]).contains("invoice_fee_is_kept")
    expect refusal_of([
      "insert into invoice_fee values (1, 1, '', '', '2026-02', 1, 'fee')",
      "insert into invoice_fee values (1, 1, '', '', '2026-03', -1, 'fee')",
    ]).contains("invoice_is_whole")
    expect refusal_of(["insert into invoice values (9, 1, '', 9, '2026-01-30', now(), 0, 0, 0)"])
      .contains("invoice_is_whole")
    expect refusal_of([
      "insert into invoice values (9, 1, '', 9, '2026-01-31', now(), 0, 0, 1)",
      "insert into invoice_fee values (9, 1, '', '', '2026-02', 150000, 'fee')",
    ]).contains("invoice_is_whole")
  })
}

// Returns why the database refused a second invoice with this fee, as a faulty run might issue.
fn refusal_of_fee(through: Str, month: Str, cents: Int) -> Text {
  refusal_of([
    "insert into invoice values (9, 1, '', 2, {through}::text::date, now(), {cents}, 0, 1)",
    "insert into invoice_fee values (9, 1, '', '', {month}, {cents}, 'fee')",
  ])
}

test "the database only lets a month be billed once it's due, and at its agreed fee" {
  with_server(() => {
    acme = add_project()
    _ = acme.add_line(paid_retainer)
    expect acme.bill("2025-12-31").status() == 201
    for refusal in [
      refusal_of_fee("2026-01-31", "2026-01", 150_000),
      refusal_of_fee("2026-01-31", "2025-12", 150_000),
      refusal_of_fee("2026-01-30", "2026-02", 150_000),
      refusal_of_fee("2026-01-31", "2026-02", 149_999),
    ] {
      expect refusal.contains("of_agreed_fees")
    }

    expect refusal_of_fee("2026-01-31", "2026-02", 150_000) == "it was saved"
  })
}

test "the database stores no token for ADMIN_TOKEN's account" {
  with_server(() => {
    expect refusal_of(["update account set token_hash = 'x'"]).contains("admin_has_no_token")
  })
}

// Returns why the database refused an invoice that adds these minutes to a new entry, as a faulty
// run might.
fn refusal_of_run(entry: Int, covered: Int, charged: Int, cents: Int) -> Text {
  refusal_of([
    """
      insert into invoice (id, client_id, client, number, through, total_cents, item_count)
      values (100 + {entry}, 1, '', 100 + {entry}, '2027-02-28', {cents}, 1)
      """,
    """
      insert into invoice_line
      values (100 + {entry}, 1, '', '', 6000, {covered}, {charged}, 0, 0, {cents}, 0)
      """,
    """
      insert into invoice_item
      select 100 + id, id, 1, day, '', 'work', null, {covered}, {charged}, 0, 0
      from entry where id = {entry}
      """,
    "update entry set covered = {covered}, charged = {charged} where id = {entry}",
  ])
}

test "the database keeps each month within its retainer, and charges at the line's rate" {
  with_server(() => {
    acme = add_project()
    line = acme.add_line(free_retainer)
    _ = acme.work(line, "2027-01-31", 90)
    _ = acme.work(line, "2027-02-01", 70)
    expect parts(acme.bill(), "lines.0.minutes") == [160, 0, 0, 0]

    for refusal in [
      refusal_of(["update retainer_term set minutes = 89"]),
      refusal_of(["update retainer_term set from_month = '2027-02'"]),
      refusal_of(["insert into retainer_term values (1, '2027-02', 69)"]),
      refusal_of(["delete from retainer_term"]),
    ] {
      expect refusal.contains("within_retainer")
    }

    expect refusal_of(["update entry set day = '2027-02-02'"]).contains("entry_id_fkey")
    expect refusal_of(["insert into retainer_term values (1, '2027-02', 70)"]) == "it was saved"

    (december, january) = (acme.work(line, "2026-12-31", 20), acme.work(line, "2027-01-01", 20))
    expect refusal_of_run(december, 1, 19, 1900).contains("within_retainer")
    expect refusal_of_run(january, 11, 9, 900).contains("within_retainer")
    expect refusal_of_run(january, 10, 10, 999).contains("at_its_rate")
    expect refusal_of_run(january, 10, 10, 1001).contains("at_its_rate")
    expect refusal_of_run(january, 10, 10, 1000) == "it was saved"
  })
}

// Returns why the database refused to have this account approve an entry, as a faulty route might.
fn refusal_of_approval(entry: Int, account: Int) -> Text {
  refusal_of([
    "update entry set status = 'approved', approved_minutes = minutes where id = {entry}",
    """
      insert into entry_event (entry_id, account_id, version, status, minutes, note)
      select id, {account}, version, status, minutes, note from entry where id = {entry}
      """,
  ])
}

test "the database only counts time that its lead or a partner approved, and never their own" {
  with_server(() => {
    (acme, bolt, pat) = (add_project(), add_project("Bolt"), add_person("pat", "partner"))
    line = acme.add_line(capped_at(100_000))
    ids = [acme.ann, acme.lead, pat].map(person => person.log(line, "2027-02-01", 60).int_at("id"))
    expect refusal_of(["update entry set approved_minutes = 60"]).contains("last_approval")
    expect refusal_of_run(ids[0], 0, 60, 6000).contains("of_approved_time")
    expect refusal_of_approval(ids[1], acme.lead.id).contains("reviewed_by_another")
    expect refusal_of_approval(ids[2], pat.id).contains("reviewed_by_another")
    expect refusal_of_approval(ids[0], bolt.lead.id).contains("You don't lead")
    expect refusal_of_approval(ids[0], acme.lead.id) == "it was saved"
    expect refusal_of_approval(ids[1], pat.id) == "it was saved"

    expect refusal_of(["update entry set consultant_id = {pat.id}"]).contains("by_another")
    expect refusal_of(["update entry_event set note = 'x'"]).contains("event_is_final")
    expect refusal_of(["delete from entry_event where status = 'pending'"])
      .contains("event_is_kept")
    expect refusal_of_run(ids[0], 0, 61, 6100).contains("of_approved_time")
    expect refusal_of_run(ids[0], 0, 59, 5900).contains("of_approved_time")
    expect refusal_of_run(ids[0], 0, 60, 6000) == "it was saved"

    acme.amend(ids[0], 30)
    expect refusal_of(["update entry set approved_minutes = 60 where id = {ids[0]}"])
      .contains("last_approval")
  })
}

test "the database lets no version be reviewed twice" {
  with_server(() => {
    Team { project: acme, entries: ids, .. } = add_team()
    expect review(acme.lead.api, ids[3], "reject").status() == 200
    expect tally(acme.approve_all(acme.lead.api)) == [3, 270, 0]
    for id in [ids[0], ids[3]] { expect refusal_of_approval(id, 1).contains("reviewed_once") }

    expect correct(acme.ann.api, ids[0], 150).status() == 200
    expect refusal_of_approval(ids[0], 1) == "it was saved"
  })
}

// ## Data from earlier releases

// The retainer stopped for May and June. Its hour in July was covered, and invoiced.
const paused_retainer: Sql = """
  do $$ begin
  insert into line (work_order_id, title, rate_cents) values (1, 'Advice', 20000);
  insert into retainer_term values (1, '2026-01', 600), (1, '2026-05', 0), (1, '2026-07', 1200);
  insert into invoice (client_id, client, number, through, issued_at, total_cents, item_count)
  values (1, 'Acme', 1, '2026-07-31', '2026-08-01T09:00:00Z', 0, 1);
  insert into invoice_line values (1, 1, 'Audit', 'Advice', 20000, 60, 0, 0, 0, 0, 0);
  insert into entry (line_id, consultant_id, day, minutes, note, status, approved_minutes, covered,
    first_invoice_id)
  values (1, 2, '2026-07-06', 60, '', 'approved', 60, 60, 1);
  insert into entry_event (entry_id, account_id, version, status, minutes, note)
  values (1, 1, 1, 'approved', 60, '');
  insert into invoice_item values (1, 1, 1, '2026-07-06', 'Ann', 'work', null, 60, 0, 0, 0);
  end $$
  """

test "a retainer from before there were fees has none, until one is set" {
  with_upgraded_server(paused_retainer, () => {
    expect terms_of(1) == ["2026-01 600 0", "2026-05 0 0", "2026-07 1200 0"] and is_all_billed()
    expect partner().get("/invoices/1").body
      == [
        `{"id":1,"client_id":1,"client":"Acme","number":1,"through":"2026-07-31",`,
        `"issued_at":"2026-08-01T09:00:00.000Z","total_cents":0,"item_count":1,`,
        `"lines":[{"line_id":1,"work_order":"Audit","title":"Advice","rate_cents":20000,`,
        `"minutes":{"covered":60,"charged":0,"held":0,"written_off":0},"cents":0,"still_held":0}]}`,
      ].join("")

    _ = set_retainer(1, "2026-09", 1200, fee_cents: 280_000)
    invoice = stored_project().bill("2026-08-31")
    expect invoice.int_at("total_cents") == 280_000 and fees_of(invoice) == ["2026-09 fee 280000"]
  })
}

// ## Races and failures

test "ten runs at once bill each fee once" {
  set_time_limit(5m)
  with_server(() => {
    acme = add_project()
    _ = acme.add_line(paid_retainer)
    replies = tasks.map_index(10, _ => acme.bill("2026-01-31"))
    expect replies.count(reply => reply.status() == 201) == 1
    expect replies.count(reply => is_refused(reply, 409, "nothing_to_bill")) == 9
    expect test_db.rows("select total_cents from invoice") == [["300000"]]
  })
}

test "a fee that changes during a run is billed by it, or listed after it" {
  with_server(() => {
    acme = add_project()
    line = acme.add_line(paid_retainer)
    replies = simulate(only: [], () => {
      tasks.map_index(2, i => if i == 0 { acme.bill() } else { set_retainer(line, "2027-03", 0) })
    })

    outcome = (replies[0].int_at("total_cents"), listed_fees().join(""))
    expect outcome is (2_100_000, "") | (2_250_000, "-150000 0 2027-03-01")
  })
}

test "a term that races a pause keeps the fee, or is refused" {
  with_server(() => {
    line = add_project().add_line(paid_retainer)
    open_connections(2, _ => partner().get("/lines/{line}"))
    replies = simulate(only: [], () => {
      tasks.map_index(2, i => set_retainer(line, "2026-03", if i == 0 { 720 } else { 0 }))
    })

    expect is_refused(replies[0], 409, "fee_needed")
      or replies[0].int_at("retainer.1.fee_cents") == 150_000
    expect terms_of(line) == ["2026-01 600 150000", "2026-03 0 0"]
  })
}

// ## Against the model
// This covers what the proofs don't: which entries and terms a run loads, and what's saved and
// shown.

// All but the last are due on the scene's first day.
const fee_months: List<Text> = [
  "2026-10", "2026-11", "2026-12", "2027-01", "2027-02", "2027-03", "2027-04",
]

data OwedFee { line: Int, month: Int, kind: Text, cents: Int }

// The fees that the model has left to bill for its first `due` months, by line and then month.
fn owed_fees(models: Map<Int, FeeModel>, due: Int) -> List<OwedFee> {
  var owed = List<OwedFee>()
  for line, each in models {
    for month in 0..due {
      kind = if each.billed.has(month) { "adjustment" } else { "fee" }
      if each.owed(month) != 0 {
        owed.push(OwedFee { line, month, kind, cents: each.owed(month) })
      }
    }
  }

  owed
}

// Previews and runs billing on the server and in the model, and expects the same fees.
fn Project.bill_fees(self, edit models: Map<Int, FeeModel>, through: Str, due: Int) {
  (preview, invoice, owed) = (@preview(through), @bill(through), owed_fees(models, due))
  if owed.is_empty() {
    expect preview.int_at("total_cents") == 0 and not has_fees(preview)
    expect is_refused(invoice, 409, "nothing_to_bill")
    return
  }

  for reply in [preview, invoice] {
    expect reply.int_at("total_cents") == owed.sum(fee => fee.cents)
    expect rows_at(reply, "fees", ["line_id", "month", "kind", "cents"])
      == owed.map(fee => "{fee.line} {fee_months[fee.month]} {fee.kind} {fee.cents}")
  }

  for fee in owed {
    models[fee.line].billed.get_or_insert(fee.month, 0) += fee.cents
  }
}

test "the server's fees agree with the model" (seed: u64) {
  set_time_limit(5m)
  with_server(() => {
    acme = add_project()
    var rng = random.new(seed)
    var models = Map.of([1, 2], _ => (acme.add_line(capped_at(0)), FeeModel {}))
    for (through, due) in [
      ("2026-09-30", 1),
      ("2026-11-29", 2),
      ("2026-12-31", 4),
      ("2026-12-31", 4),
      ("2027-02-27", 5),
      ("2027-02-28", 6),
      ("2027-03-01", 6),
    ] {
      for step in 0..4 {
        if step == 3 {
          acme.bill_fees(edit models, through, due)
        } else {
          (line, month, minutes) = (models.keys()[rng.below(2)], rng.below(7), rng.below(4))
          fee = if minutes == 0 or rng.below(4) == 0 { none } else { some(rng.below(4) * 100) }
          reply = set_retainer(line, fee_months[month], minutes, fee)
          if models[line].set_term(month, minutes, fee) {
            expect reply.int_at("retainer.size") == models[line].terms.size
          } else {
            expect is_refused(reply, 409, "fee_needed")
          }
        }

        owed = owed_fees(models, 6)
        expect listed_fees().first() == owed
          .map(fee => fee.month)
          .min()
          .map(oldest => { "{owed.sum(fee => fee.cents)} 0 {fee_months[oldest]}-01" })
      }
    }

    for line, each in models {
      expect rows_at(partner().get("/lines/{line}/months"), "items", [
        "month", "fee_cents", "fee_billed_cents",
      ])
        == List.filled_by(
          6,
          at => "{fee_months[at]} {each.fee(at)} {each.fee(at)}",
        )[(each.terms.keys().min() else 6)..]
    }
  })
}

// A due month's minutes and fee, or none if it's before the line's first term.
fn agreed_for(line: Int, month: Str) -> (Int, Int)? {
  months = list_at(partner().get("/lines/{line}/months"), "items")
  agreed = try months.first_where(each => each.text_at("month") == month)
  (agreed.int_at("minutes"), agreed.int_at("fee_cents"))
}

// This knows no rule for refusing a term. The partner never asks for a fee of 0.
test "once a line has been given a fee, a month that was paused never comes back free" (seed: u64) {
  set_time_limit(5m)
  with_server(() => {
    acme = add_project()
    var rng = random.new(seed)
    for _ in 0..5 {
      line = acme.add_line(capped_at(0))
      var is_priced = false
      for _ in 0..8 {
        month = fee_months[rng.below(4)]
        match rng.below(8) {
          0 => expect acme.bill().status() is 201 | 409
          1..=2 => {
            expect set_retainer(line, month, 60, fee_cents: 9000).status() == 200
            is_priced = true
          }
          3..=4 => expect set_retainer(line, month, 0).status() == 200
          else => {
            was_paused = agreed_for(line, month) is some((0, _))
            status = set_retainer(line, month, 60).status()
            expect if was_paused and is_priced {
              agreed_for(line, month) != (60, 0)
            } else {
              status == 200
            }
          }
        }
      }
    }
  })
}

test "two lines that differ only in their fees bill their time alike" (seed: u64) {
  set_time_limit(5m)
  with_server(() => {
    acme = add_project()
    lines = [1, 2].map(_ => acme.add_line(LineBody { ceiling_cents: 3000, hold_days: 2 }))
    var rng = random.new(seed)
    for through in days {
      (month, block) = ("2027-0{1 + rng.below(2)}", rng.below(30))
      expect set_retainer(lines[0], month, block, fee_cents: block * 1000).status()
        == set_retainer(lines[1], month, block, fee_cents: 0).status()
      (day, minutes) = (days[rng.below(days.size)], 1 + rng.below(40))
      for line in lines { _ = acme.work(line, day, minutes) }
      expect acme.bill(through).status() is 201 | 409

      billed = lines.map(line => {
        page = partner().get("/entries?line_id={line}")
        splits = list_at(page, "items").map(entry => parts(entry, "invoiced"))
        (splits, partner().get("/lines/{line}").int_at("billed_cents"))
      })

      expect billed[0] == billed[1]
    }
  })
}
