// The time and the credits in `GET /unbilled`. Its fees are in fees.tests.
import sql
import tasks
import server/test_db
import ../main { with_server, with_upgraded_server }
import ./helpers/calls {
  LineBody, Term, add_project, capped_at, correct, free_retainer, is_all_billed, items_of, listed,
  oldest_unbilled_day, partner, review, set_retainer, split_of, unbilled,
}
import ./helpers/replies { parts }
import ./helpers/setups { add_invoiced_line }

with main

test "partners see unbilled work by client" {
  with_server(() => {
    (acme, bolt) = (add_project(), add_project("Bolt"))
    (line, retained) = (acme.add_line(capped_at(5000)), bolt.add_line(free_retainer))
    _ = acme.work(line, "2027-02-01", 80)
    _ = acme.ann.log(line, "2027-01-20", 15)
    entry = bolt.work(retained, "2027-02-01", 130)
    expect unbilled(0) == [acme.client, 15, 80, 8000, 0]
    expect unbilled(1) == [bolt.client, 0, 130, 13_000, 0]
    first = partner().get("/unbilled?limit=1")
    expect first.text_at("items.0.oldest_day") == "2027-01-20"
    expect partner().get("/unbilled?after={first.text_at("next")}").text_at("items.0.client")
      == "Bolt"

    expect acme.bill().status() == 201 and bolt.bill().status() == 201
    expect unbilled(0) == [acme.client, 15, 30, 3000, 0]
    expect partner().get("/unbilled").int_at("items.size") == 1
    expect acme.preview().int_at("lines.0.still_held") == 30

    bolt.amend(entry, 90)
    _ = correct(bolt.ann.api, entry, 85)
    expect unbilled(1) == [bolt.client, -5, 0, 0, 3000]
    expect bolt.preview().int_at("total_cents") == -3000
  })
}

test "rejected time isn't unbilled work" {
  with_server(() => {
    acme = add_project()
    line = acme.add_line(capped_at(5000))
    _ = review(acme.lead.api, acme.ann.log(line, "2027-01-04", 60).int_at("id"), "reject")
    expect partner().get("/unbilled").int_at("items.size") == 0

    entry = acme.work(line, "2027-02-01", 30)
    _ = correct(acme.ann.api, entry, 45)
    expect unbilled(0) == [acme.client, 15, 30, 3000, 0]
    _ = review(acme.lead.api, entry, "reject", 2)
    expect unbilled(0) == [acme.client, 0, 30, 3000, 0]
  })
}

// The totals are worked out in SQL, and an entry's split in Stet, so this holds them to one answer.
test "unbilled totals follow a correction down through each part of an entry" {
  with_server(() => {
    acme = add_project()
    retainer = Term { from_month: "2027-01", minutes: 40 }
    line = acme.add_line(LineBody { ceiling_cents: 3000, hold_days: 0, retainer })
    entry = acme.work(line, "2027-02-01", 90)
    expect parts(acme.bill(), "lines.0.minutes") == [40, 30, 0, 20]
    expect partner().get("/unbilled").int_at("items.size") == 0

    for (approved, held, credited) in [
      (100, 10, 0),
      (91, 1, 0),
      (89, 0, 0),
      (70, 0, 0),
      (69, 0, 1),
      (40, 0, 30),
      (39, 0, 30),
      (0, 0, 30),
    ] {
      acme.amend(entry, approved)
      expect unbilled(0) == [acme.client, 0, held, held * 100, credited * 100]
      expect split_of(entry)[1..3] == [30 - credited, held]
    }
  })
}

// ## Credits from room in a retainer

test "a client who is only owed a credit from a larger retainer is listed" {
  with_server(() => {
    acme = add_project()
    (line, _, _) = add_invoiced_line(acme)
    expect set_retainer(line, "2026-04", 1200).status() == 200 and is_all_billed()
    expect set_retainer(line, "2026-03", 720).status() == 200 and not is_all_billed()
    expect unbilled(0) == [acme.client, 0, 0, 0, 40_000] and oldest_unbilled_day() == "2026-03-09"
    expect acme.bill("2026-04-30").int_at("total_cents") == -40_000 and is_all_billed()
  })
}

test "the room that a correction leaves in a retainer is a credit, once it's approved" {
  with_server(() => {
    acme = add_project()
    (_, first, _) = add_invoiced_line(acme)
    _ = correct(acme.ann.api, first, 540)
    expect unbilled(0) == [acme.client, -60, 0, 0, 0]
    _ = review(acme.lead.api, first, "approve", 2)
    expect unbilled(0) == [acme.client, 0, 0, 0, 20_000] and oldest_unbilled_day() == "2026-03-02"
    expect acme.bill("2026-04-30").int_at("total_cents") == -20_000
  })
}

test "charged minutes that were removed aren't credited again as covered" {
  with_server(() => {
    acme = add_project()
    (line, _, second) = add_invoiced_line(acme)
    _ = set_retainer(line, "2026-03", 1200)
    acme.amend(second, 240)
    expect unbilled(0) == [acme.client, 0, 0, 0, 100_000]
    expect acme.bill("2026-04-30").int_at("total_cents") == -100_000
  })
}

test "held time plays no part in a credit, though the run may give it the room" {
  with_server(() => {
    acme = add_project()
    (line, _, _) = add_invoiced_line(acme)
    _ = set_retainer(line, "2026-03", 720)
    late = acme.work(line, "2026-03-05", 120)
    expect unbilled(0) == [acme.client, 0, 120, 40_000, 40_000]
    expect oldest_unbilled_day() == "2026-03-05"
    invoice = acme.bill("2026-04-30")
    expect invoice.int_at("total_cents") == 0
    expect items_of(invoice) == ["{late} work [120, 0, 0, 0]"]
  })
}

test "a credit stays listed until it's given, or its room is taken away" {
  with_server(() => {
    (acme, bolt) = (add_project(), add_project("Bolt"))
    (line, _, _) = add_invoiced_line(acme)
    for month in ["0000-01", "2026-01", "2026-04", "9999-12"] {
      expect set_retainer(line, month, 720).status() == 200
    }

    _ = bolt.work(bolt.add_line(free_retainer), "2027-02-01", 10)
    expect bolt.bill().status() == 201 and acme.bill("2026-01-31").status() == 409
    expect unbilled(0) == [acme.client, 0, 0, 0, 40_000]
    expect set_retainer(line, "2026-03", 600).status() == 200 and is_all_billed()
  })
}

// ## Races

test "a retainer that grows during a run is credited by it, or listed after it" {
  with_server(() => {
    acme = add_project()
    (line, _, _) = add_invoiced_line(acme)
    _ = acme.work(line, "2026-04-01", 60)
    replies = simulate(only: [], () => {
      tasks.map_index(2, i => if i == 0 { acme.bill() } else { set_retainer(line, "2026-03", 720) })
    })

    listed = if is_all_billed() { 0 } else { unbilled(0)[4] }
    expect (replies[0].int_at("total_cents"), listed) is (-40_000, 0) | (0, 40_000)
  })
}

// ## Data from earlier releases

// Each of three lines covered 600 minutes of March and charged 300. Since then, the retainers of
// the second and the third have grown, but only the third's for that month.
const grown_retainers: Sql = """
  do $$ begin
  insert into line (work_order_id, title, rate_cents) select 1, '', 6000 from generate_series(1, 3);
  insert into retainer_term values (1, '2026-01', 600), (2, '2026-01', 900), (2, '2026-02', 600),
    (2, '2026-04', 900), (3, '2026-01', 600), (3, '2026-03', 720);
  insert into invoice (client_id, client, number, through, total_cents, item_count)
  values (1, 'Acme', 1, '2026-03-31', 90000, 3);
  insert into invoice_line select 1, id, '', '', 6000, 600, 300, 0, 0, 30000, 0 from line;
  insert into entry (line_id, consultant_id, day, minutes, note, status, approved_minutes, covered,
    charged, first_invoice_id)
  select id, 2, date '2026-03-01' + id::int, 900, '', 'approved', 900, 600, 300, 1 from line;
  insert into entry_event (entry_id, account_id, version, status, minutes, note)
  select id, 1, 1, status, minutes, '' from entry;
  insert into invoice_item select 1, id, line_id, day, '', 'work', null, 600, 300, 0, 0 from entry;
  end $$
  """

test "a credit that was owed before an upgrade is listed, and only its term stays marked" {
  with_upgraded_server(grown_retainers, () => {
    expect unbilled(0) == [1, 0, 0, 0, 12_000] and oldest_unbilled_day() == "2026-03-04"
    expect test_db.rows("select line_id, from_month from retainer_term where may_owe_credit")
      == [["3", "2026-03"]]
  })
}
