// The rules that the database keeps by itself, tried with statements that go past the server.
import sql
import server/db
import server/test_db
import ../main { with_server }
import ./helpers/calls {
  add_person, add_project, capped_at, correct, free_retainer, paid_retainer, review,
}
import ./helpers/replies { parts, tally }
import ./helpers/setups { Team, add_team }

with main

// Returns why the database refused these statements, when they're sent past the server.
fn refusal_of(statements: [sql.Statement]) -> Text {
  with db.Pool = db.new_pool(), db.Db = test_db.of_scene() {
    db.transaction(tx => {
      for statement in statements { tx.execute(statement) }
    }) catch e {
      return "{e.detail()}"
    }
  }

  "it was saved"
}

test "the database keeps an invoice as it is, and a line under its ceiling" {
  with_server(() => {
    acme = add_project()
    line = acme.add_line(capped_at(5000))
    _ = acme.add_line(capped_at(5000))
    _ = acme.work(line, "2027-02-01", 60)
    _ = acme.ann.log(line, "2027-02-02", 60)
    expect acme.bill().status() == 201

    expect refusal_of(["update invoice set client = 'Bolt'"]).contains("invoice_is_final")
    expect refusal_of(["update invoice_line set title = ''"]).contains("invoice_line_is_final")
    expect refusal_of(["update invoice_item set kind = 'held_over'"]).contains("item_is_final")
    expect refusal_of([
      "update entry set charged = 0, held = 0, first_invoice_id = null",
      "delete from invoice_item",
      "delete from invoice_line",
      "delete from invoice",
    ]).contains("_is_kept")
    expect refusal_of([
      "insert into invoice_item values (1, 2, 1, '2027-02-02', '', 'work', null, 0, 0, 0, 0)",
    ]).contains("invoice_is_whole")
    expect refusal_of(["insert into invoice_line values (1, 2, '', '', 1, 0, 0, 0, 0, 0, 0)"])
      .contains("invoice_line_adds_up")
    expect refusal_of(["update entry set charged = 0 where id = 1"]).contains("entry_matches")
    expect refusal_of(["update line set rate_cents = 1"]).contains("rate_is_final")
    expect refusal_of(["update line set ceiling_cents = 4999"]).contains("within_ceiling")
    expect refusal_of(["update line set ceiling_cents = 5000"]) == "it was saved"
  })
}

test "the database keeps an invoice's fees as they are" {
  with_server(() => {
    acme = add_project()
    _ = acme.add_line(paid_retainer)
    expect acme.bill("2025-12-31").status() == 201

    expect refusal_of(["update invoice_fee set title = ''"]).contains("invoice_fee_is_final")
    expect refusal_of([
      "delete from invoice_fee",
      "insert into invoice_fee values (1, 1, '', '', '2026-01', 150000, 'fee')",
    ]).contains("invoice_fee_is_kept")
    expect refusal_of([
      "insert into invoice_fee values (1, 1, '', '', '2026-02', 1, 'fee')",
      "insert into invoice_fee values (1, 1, '', '', '2026-03', -1, 'fee')",
    ]).contains("invoice_is_whole")
    expect refusal_of(["insert into invoice values (9, 1, '', 9, '2026-01-30', now(), 0, 0, 0)"])
      .contains("invoice_is_whole")
    expect refusal_of([
      "insert into invoice values (9, 1, '', 9, '2026-01-31', now(), 0, 0, 1)",
      "insert into invoice_fee values (9, 1, '', '', '2026-02', 150000, 'fee')",
    ]).contains("invoice_is_whole")
  })
}

// Returns why the database refused a second invoice with this fee, as a faulty run might issue.
fn refusal_of_fee(through: Str, month: Str, cents: Int) -> Text {
  refusal_of([
    "insert into invoice values (9, 1, '', 2, {through}::text::date, now(), {cents}, 0, 1)",
    "insert into invoice_fee values (9, 1, '', '', {month}, {cents}, 'fee')",
  ])
}

test "the database only lets a month be billed once it's due, and at its agreed fee" {
  with_server(() => {
    acme = add_project()
    _ = acme.add_line(paid_retainer)
    expect acme.bill("2025-12-31").status() == 201
    for refusal in [
      refusal_of_fee("2026-01-31", "2026-01", 150_000),
      refusal_of_fee("2026-01-31", "2025-12", 150_000),
      refusal_of_fee("2026-01-30", "2026-02", 150_000),
      refusal_of_fee("2026-01-31", "2026-02", 149_999),
    ] {
      expect refusal.contains("of_agreed_fees")
    }

    expect refusal_of_fee("2026-01-31", "2026-02", 150_000) == "it was saved"
  })
}

test "the database stores no token for ADMIN_TOKEN's account" {
  with_server(() => {
    expect refusal_of(["update account set token_hash = 'x'"]).contains("admin_has_no_token")
  })
}

// Returns why the database refused an invoice that adds these minutes to a new entry, as a faulty
// run might.
fn refusal_of_run(entry: Int, covered: Int, charged: Int, cents: Int) -> Text {
  refusal_of([
    """
      insert into invoice (id, client_id, client, number, through, total_cents, item_count)
      values (100 + {entry}, 1, '', 100 + {entry}, '2027-02-28', {cents}, 1)
      """,
    """
      insert into invoice_line
      values (100 + {entry}, 1, '', '', 6000, {covered}, {charged}, 0, 0, {cents}, 0)
      """,
    """
      insert into invoice_item
      select 100 + id, id, 1, day, '', 'work', null, {covered}, {charged}, 0, 0
      from entry where id = {entry}
      """,
    "update entry set covered = {covered}, charged = {charged} where id = {entry}",
  ])
}

test "the database keeps each month within its retainer, and charges at the line's rate" {
  with_server(() => {
    acme = add_project()
    line = acme.add_line(free_retainer)
    _ = acme.work(line, "2027-01-31", 90)
    _ = acme.work(line, "2027-02-01", 70)
    expect parts(acme.bill(), "lines.0.minutes") == [160, 0, 0, 0]

    for refusal in [
      refusal_of(["update retainer_term set minutes = 89"]),
      refusal_of(["update retainer_term set from_month = '2027-02'"]),
      refusal_of(["insert into retainer_term values (1, '2027-02', 69)"]),
      refusal_of(["delete from retainer_term"]),
    ] {
      expect refusal.contains("within_retainer")
    }

    expect refusal_of(["update entry set day = '2027-02-02'"]).contains("entry_id_fkey")
    expect refusal_of(["insert into retainer_term values (1, '2027-02', 70)"]) == "it was saved"

    (december, january) = (acme.work(line, "2026-12-31", 20), acme.work(line, "2027-01-01", 20))
    expect refusal_of_run(december, 1, 19, 1900).contains("within_retainer")
    expect refusal_of_run(january, 11, 9, 900).contains("within_retainer")
    expect refusal_of_run(january, 10, 10, 999).contains("at_its_rate")
    expect refusal_of_run(january, 10, 10, 1001).contains("at_its_rate")
    expect refusal_of_run(january, 10, 10, 1000) == "it was saved"
  })
}

// Returns why the database refused to have this account approve an entry, as a faulty route might.
fn refusal_of_approval(entry: Int, account: Int) -> Text {
  refusal_of([
    "update entry set status = 'approved', approved_minutes = minutes where id = {entry}",
    """
      insert into entry_event (entry_id, account_id, version, status, minutes, note)
      select id, {account}, version, status, minutes, note from entry where id = {entry}
      """,
  ])
}

test "the database only counts time that its lead or a partner approved, and never their own" {
  with_server(() => {
    (acme, bolt, pat) = (add_project(), add_project("Bolt"), add_person("pat", "partner"))
    line = acme.add_line(capped_at(100_000))
    ids = [acme.ann, acme.lead, pat].map(person => person.log(line, "2027-02-01", 60).int_at("id"))
    expect refusal_of(["update entry set approved_minutes = 60"]).contains("last_approval")
    expect refusal_of_run(ids[0], 0, 60, 6000).contains("of_approved_time")
    expect refusal_of_approval(ids[1], acme.lead.id).contains("reviewed_by_another")
    expect refusal_of_approval(ids[2], pat.id).contains("reviewed_by_another")
    expect refusal_of_approval(ids[0], bolt.lead.id).contains("You don't lead")
    expect refusal_of_approval(ids[0], acme.lead.id) == "it was saved"
    expect refusal_of_approval(ids[1], pat.id) == "it was saved"

    expect refusal_of(["update entry set consultant_id = {pat.id}"]).contains("by_another")
    expect refusal_of(["update entry_event set note = 'x'"]).contains("event_is_final")
    expect refusal_of(["delete from entry_event where status = 'pending'"])
      .contains("event_is_kept")
    expect refusal_of_run(ids[0], 0, 61, 6100).contains("of_approved_time")
    expect refusal_of_run(ids[0], 0, 59, 5900).contains("of_approved_time")
    expect refusal_of_run(ids[0], 0, 60, 6000) == "it was saved"

    acme.amend(ids[0], 30)
    expect refusal_of(["update entry set approved_minutes = 60 where id = {ids[0]}"])
      .contains("last_approval")
  })
}

test "the database lets no version be reviewed twice" {
  with_server(() => {
    Team { project: acme, entries: ids, .. } = add_team()
    expect review(acme.lead.api, ids[3], "reject").status() == 200
    expect tally(acme.approve_all(acme.lead.api)) == [3, 270, 0]
    for id in [ids[0], ids[3]] { expect refusal_of_approval(id, 1).contains("reviewed_once") }

    expect correct(acme.ann.api, ids[0], 150).status() == 200
    expect refusal_of_approval(ids[0], 1) == "it was saved"
  })
}
