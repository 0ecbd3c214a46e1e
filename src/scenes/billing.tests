// Billing runs, their previews and their invoices.
import tasks
import server/test_db
import ../main { with_server }
import ./helpers/calls {
  LineBody, add_project, capped_at, correct, free_retainer, items_of, paid_retainer, partner,
  review, set_ceiling, split_of,
}
import ./helpers/replies { is_refused, parts, rows_at }

with main

test "a preview has the client's approved time, line by line" {
  with_server(() => {
    (acme, bolt) = (add_project(), add_project("Bolt"))
    (capped, retained) = (acme.add_line(capped_at(5000)), acme.add_line(free_retainer))
    _ = acme.add_line(free_retainer)
    _ = acme.work(capped, "2027-02-01", 80)
    _ = acme.work(retained, "2027-03-01", 130)
    _ = acme.ann.log(retained, "2027-02-02", 60)
    _ = bolt.work(bolt.add_line(capped_at(5000)), "2027-02-01", 10)

    preview = acme.preview()
    expect preview.int_at("total_cents") == 8000 and preview.int_at("lines.size") == 2
    expect parts(preview, "lines.0.minutes") == [0, 50, 30, 0]
    expect parts(preview, "lines.1.minutes") == [100, 30, 0, 0]
    expect partner().get("/clients/9/unbilled").status() == 404
  })
}

test "a preview refuses the days that a run would" {
  with_server(() => {
    acme = add_project()
    _ = acme.add_line(paid_retainer)
    expect acme.preview("0000-01-01").status() == 400 and acme.bill("0000-01-01").status() == 400
    expect acme.bill("2026-01-31").status() == 201
    expect is_refused(acme.preview("2026-01-30"), 409, "through_too_early")
    expect is_refused(acme.preview("2099-01-01"), 400, "future_day")
    for (day, status) in [("2026-01-30", 409), ("2099-01-01", 400), ("9999-12-31", 400)] {
      (preview, run) = (acme.preview(day), acme.bill(day))
      expect preview.status() == status and run.status() == status and preview.body == run.body
    }

    // This isn't a day at all, which the library words differently for a query and for a body.
    for reply in [acme.preview("2026-02-30"), acme.bill("2026-02-30")] {
      expect reply.status() == 400 and reply.text_at("field") == "through"
    }
  })
}

test "a run bills approved time up to its day, once" {
  with_server(() => {
    (acme, bolt) = (add_project(), add_project("Bolt"))
    line = acme.add_line(capped_at(9000))
    (february, january) = (acme.work(line, "2027-02-01", 60), acme.work(line, "2027-01-31", 60))
    _ = acme.ann.log(line, "2027-01-04", 60)
    _ = review(acme.lead.api, acme.ann.log(line, "2027-01-05", 60).int_at("id"), "reject")
    _ = bolt.work(bolt.add_line(capped_at(9000)), "2027-01-04", 10)

    first = acme.bill("2027-01-31")
    expect first.status() == 201 and first.text_at("client") == "Acme"
    expect first.int_at("total_cents") == 6000
      and items_of(first) == ["{january} work [0, 60, 0, 0]"]
    expect is_refused(acme.bill("2027-01-31"), 409, "nothing_to_bill")
    expect is_refused(acme.bill("2027-01-30"), 409, "through_too_early")
    expect is_refused(acme.bill("2027-03-02"), 400, "future_day")

    second = acme.bill()
    expect second.int_at("total_cents") == 3000 and second.int_at("number") == 2
    expect items_of(second) == ["{february} work [0, 30, 30, 0]"]
    expect is_refused(acme.bill(), 409, "nothing_to_bill")
    expect bolt.bill().int_at("number") == 1
    expect partner().get("/clients/{acme.client}/invoices").int_at("items.size") == 2
  })
}

test "an invoice says what was done, by whom and at what rate" {
  with_server(() => {
    acme = add_project()
    line = acme.add_line(LineBody { rate_cents: 9000, ceiling_cents: 100_000 })
    _ = acme.work(line, "2027-02-01", 60)
    invoice = acme.bill()
    expect invoice.text_at("through") == "2027-02-28" and invoice.int_at("item_count") == 1
    expect invoice.text_at("lines.0.work_order") == "Audit"
    expect invoice.text_at("lines.0.title") == "Advice"
    expect invoice.int_at("lines.0.rate_cents") == 9000 and invoice.int_at("lines.0.cents") == 9000

    items = partner().get("/invoices/{invoice.int_at("id")}/items")
    expect items.text_at("items.0.consultant") == "Acme's Ann"
    expect items.text_at("items.0.day") == "2027-02-01"
  })
}

// ## Adjustments

test "a correction is an adjustment on the next invoice, and the last one stays as it was" {
  with_server(() => {
    acme = add_project()
    entry = acme.work(acme.add_line(capped_at(100_000)), "2027-02-01", 60)
    expect split_of(entry) == [0, 0, 60, 0]
    first = acme.bill()
    path = "/invoices/{first.int_at("id")}"
    items = partner().get("{path}/items").body

    _ = correct(acme.ann.api, entry, 65)
    expect is_refused(acme.bill(), 409, "nothing_to_bill")
    _ = correct(acme.ann.api, entry, 5)
    expect is_refused(acme.bill(), 409, "correction_pending")
    acme.amend(entry, 45)
    expect split_of(entry) == [0, 45, 0, 0]
    credit = acme.bill()
    expect credit.int_at("total_cents") == -1500
    expect items_of(credit) == ["{entry} adjustment [0, -15, 0, 0]"]

    acme.amend(entry, 0)
    expect acme.bill().int_at("total_cents") == -4500
    acme.amend(entry, 70)
    last = acme.bill()
    expect items_of(last) == ["{entry} adjustment [0, 70, 0, 0]"]
    expect partner().get("/invoices/{last.int_at("id")}/items").int_at("items.0.first_invoice_id")
      == first.int_at("id")

    expect partner().get(path).body == first.body and partner().get("{path}/items").body == items
  })
}

test "a correction that's undone before the run bills nothing" {
  with_server(() => {
    acme = add_project()
    entry = acme.work(acme.add_line(capped_at(5000)), "2027-02-01", 60)
    expect acme.bill().status() == 201
    acme.amend(entry, 0)
    acme.amend(entry, 60)
    expect split_of(entry) == [0, 50, 10, 0]
    expect is_refused(acme.bill(), 409, "nothing_to_bill")
  })
}

test "the room that a correction leaves goes to other entries" {
  with_server(() => {
    acme = add_project()
    lines = [acme.add_line(capped_at(10_000)), acme.add_line(free_retainer)]
    early = lines.map(line => acme.work(line, "2027-02-01", 100))
    late = lines.map(line => acme.work(line, "2027-02-02", 60))
    expect acme.bill().int_at("total_cents") == 16_000

    for entry in early { acme.amend(entry, 80) }
    second = acme.bill()
    expect second.int_at("lines.0.cents") == 0 and second.int_at("lines.1.cents") == -2000
    expect items_of(second) == [
      "{early[0]} adjustment [0, -20, 0, 0]",
      "{late[0]} held_over [0, 20, -20, 0]",
      "{early[1]} adjustment [-20, 0, 0, 0]",
      "{late[1]} adjustment [20, -20, 0, 0]",
    ]
  })
}

test "written-off time that's removed and comes back is new time, and invoices are paged" {
  with_server(() => {
    acme = add_project()
    line = acme.add_line(LineBody { ceiling_cents: 6000, hold_days: 0 })
    entry = acme.work(line, "2026-11-03", 120)
    first = acme.bill("2026-11-30")
    expect first.int_at("total_cents") == 6000 and parts(first, "lines.0.minutes") == [0, 60, 0, 60]

    acme.amend(entry, 60)
    second = acme.bill("2026-11-30")
    expect second.int_at("total_cents") == 0 and parts(second, "lines.0.minutes") == [0, 0, 0, -60]

    acme.amend(entry, 120)
    expect set_ceiling(line, 12_000).status() == 200
    expect acme.bill("2026-11-30").int_at("total_cents") == 6000

    path = "/clients/{acme.client}/invoices?limit=2"
    page = partner().get(path)
    expect rows_at(page, "items", ["number"]) == ["1", "2"]
    last = partner().get("{path}&after={page.text_at("next")}")
    expect rows_at(last, "items", ["number"]) == ["3"] and not last.body.contains(`"next"`)
  })
}

// ## Races and failures

test "two runs at once issue one invoice" {
  with_server(() => {
    acme = add_project()
    _ = acme.work(acme.add_line(capped_at(100_000)), "2027-02-01", 60)
    statuses = simulate(only: [], () => tasks.map_index(2, _ => acme.bill().status()))
    expect statuses.sorted() == [201, 409]
    expect test_db.rows("select total_cents from invoice") == [["6000"]]
  })
}

test "whatever fails during a run, its retry gets the one invoice" {
  set_time_limit(5m)
  with_server(() => {
    acme = add_project()
    entry = acme.work(acme.add_line(capped_at(5000)), "2027-02-01", 60)
    retrying = partner().with_header("idempotency-key", "february")
    _ = simulate(() => acme.bill(api: retrying))
    expect acme.bill(api: retrying).int_at("total_cents") == 5000
    expect test_db.rows("select number from invoice") == [["1"]]
    expect split_of(entry) == [0, 50, 10, 0]
  })
}
