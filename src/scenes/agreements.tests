// Changing a line's ceiling, its `hold_days` or its block, and how the next run then bills its
// time.
import tasks
import ../main { with_server }
import ./helpers/calls {
  LineBody, Term, add_project, capped_at, free_retainer, items_of, partner, set_ceiling, set_hold,
  set_retainer, split_of,
}
import ./helpers/replies { is_refused, parts }

with main

test "raising a ceiling frees the oldest held time first" {
  with_server(() => {
    acme = add_project()
    line = acme.add_line(capped_at(0))
    (newest, oldest) = (acme.work(line, "2027-02-03", 60), acme.work(line, "2026-12-31", 60))
    (tied, tied_later) = (acme.work(line, "2027-02-02", 60), acme.work(line, "2027-02-02", 60))
    expect acme.bill().int_at("lines.0.still_held") == 240

    expect set_ceiling(line, 9099).int_at("ceiling_cents") == 9099
    expect items_of(acme.bill())
      == ["{oldest} held_over [0, 60, -60, 0]", "{tied} held_over [0, 30, -30, 0]"]
    expect split_of(tied_later) == [0, 0, 60, 0] and split_of(newest) == [0, 0, 60, 0]

    expect is_refused(set_ceiling(line, 8999), 409, "below_billed")
    expect set_ceiling(line, 9000).int_at("billed_cents") == 9000
    expect set_ceiling(9, 9000).status() == 404
  })
}

test "held time is written off once it's too old, and a higher ceiling doesn't bring it back" {
  with_server(() => {
    acme = add_project()
    line = acme.add_line(LineBody { ceiling_cents: 1000, hold_days: 30 })
    (older, newer) = (acme.work(line, "2027-01-01", 60), acme.work(line, "2027-01-20", 60))
    expect parts(acme.bill("2027-01-30"), "lines.0.minutes") == [0, 10, 110, 0]
    expect items_of(acme.bill("2027-01-31")) == ["{older} held_over [0, 0, -50, 50]"]

    expect partner().put("/lines/{line}/hold", `{}`).status() == 400
    expect set_hold(9, 1).status() == 404
    expect set_hold(line, none).status() == 200
    expect set_ceiling(line, 3000).status() == 200
    expect items_of(acme.bill()) == ["{newer} held_over [0, 20, -20, 0]"]

    expect set_hold(line, 0).status() == 200
    expect items_of(acme.bill()) == ["{newer} held_over [0, 0, -40, 40]"]
  })
}

test "a retainer can grow or end, but not take back what it has covered" {
  with_server(() => {
    acme = add_project()
    line = acme.add_line(free_retainer)
    (january, february) = (acme.work(line, "2027-01-31", 130), acme.work(line, "2027-02-01", 70))
    expect parts(acme.bill(), "lines.0.minutes") == [170, 30, 0, 0]

    expect is_refused(set_retainer(line, "2027-02", 69), 409, "below_covered")
    expect set_retainer(line, "2027-01", 120).int_at("retainer.size") == 1
    expect set_retainer(line, "2027-03", 0).int_at("retainer.size") == 2
    expect items_of(acme.bill()) == ["{january} adjustment [20, -20, 0, 0]"]

    march = acme.work(line, "2027-03-01", 10)
    expect items_of(acme.bill("2027-03-01")) == ["{march} work [0, 10, 0, 0]"]
    expect split_of(february) == [70, 0, 0, 0]
  })
}

test "a block that was mistyped too large is set back by taking its covered time away first" {
  with_server(() => {
    acme = add_project()
    retainer = Term { from_month: "2026-01", minutes: 60 }
    line = acme.add_line(LineBody { ceiling_cents: 1_000_000, retainer })
    entry = acme.work(line, "2026-11-03", 600)
    expect acme.bill("2026-11-30").int_at("total_cents") == 54_000
    expect set_retainer(line, "2026-01", 600).status() == 200
    expect acme.bill("2026-11-30").int_at("total_cents") == -54_000
    expect is_refused(set_retainer(line, "2026-01", 60), 409, "below_covered")

    acme.amend(entry, 60)
    expect acme.bill("2026-11-30").int_at("total_cents") == 0
    expect set_retainer(line, "2026-01", 60).status() == 200
    acme.amend(entry, 600)
    expect acme.bill("2026-11-30").int_at("total_cents") == 54_000
  })
}

// ## Races

test "a run that races a lower ceiling stays under whichever ceiling stands" {
  with_server(() => {
    acme = add_project()
    line = acme.add_line(capped_at(6000))
    _ = acme.work(line, "2027-02-01", 60)
    replies = simulate(only: [], () => {
      tasks.map_index(2, i => if i == 0 { acme.bill() } else { set_ceiling(line, 1000) })
    })

    outcome = (replies[0].int_at("total_cents"), replies[1].status())
    expect outcome is (6000, 409) | (1000, 200)
  })
}

test "a run that races a smaller retainer stays within whichever retainer stands" {
  with_server(() => {
    acme = add_project()
    line = acme.add_line(free_retainer)
    _ = acme.work(line, "2027-02-01", 60)
    replies = simulate(only: [], () => {
      tasks.map_index(2, i => if i == 0 { acme.bill() } else { set_retainer(line, "2027-01", 10) })
    })

    expect (replies[0].int_at("lines.0.minutes.covered"), replies[1].status()) is (60, 409)
      | (10, 200)
  })
}

test "once a partner is told that time is held for ever, no run writes it off" {
  with_server(() => {
    acme = add_project()
    line = acme.add_line(LineBody { ceiling_cents: 0, hold_days: 0 })
    _ = acme.work(line, "2027-02-01", 60)
    replies = simulate(only: [], () => tasks.map_index(2, i => {
      if i == 0 { return acme.bill() }
      expect set_hold(line, none).status() == 200
      partner().get("/clients/{acme.client}/invoices")
    }))

    if replies[0].int_at("lines.0.minutes.written_off") > 0 {
      expect replies[1].int_at("items.size") == 1
    }
  })
}
