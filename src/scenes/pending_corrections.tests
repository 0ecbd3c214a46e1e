// A run is refused while a correction that lowers its time awaits review, so that time which is
// moved is paid for once.
import random
import tasks
import ../main { with_server }
import ./helpers/calls {
  LineBody, Project, add_project, capped_at, correct, partner, review, split_of,
}
import ./helpers/replies { awaiting_in, is_refused, tally }
import ./helpers/setups { days, open_connections }

with main

// Bills an hour of October, and returns its entry, which now has a correction to 0 that's pending.
fn Project.withdraw_billed_hour(self, line: Int) -> Int {
  entry = @work(line, "2026-10-05", 60)
  expect @bill("2026-10-31").int_at("total_cents") == 6000
  expect correct(@ann.api, entry, 0).status() == 200
  entry
}

test "an hour that's moved on a full line isn't written off" {
  with_server(() => {
    acme = add_project()
    line = acme.add_line(LineBody { ceiling_cents: 6000, hold_days: 30 })
    first = acme.withdraw_billed_hour(line)
    moved = acme.ann.log(line, "2026-10-06", 60).int_at("id")
    expect tally(acme.approve_all(acme.lead.api)) == [1, 60, 1]

    expect is_refused(acme.bill("2026-11-30"), 409, "correction_pending")
    expect is_refused(acme.bill("2026-10-30"), 409, "through_too_early")
    expect is_refused(acme.bill("2099-01-01"), 400, "future_day")
    expect awaiting_in(acme.preview("2026-11-30")) == [first]

    expect review(acme.lead.api, first, "approve", 2).status() == 200
    expect awaiting_in(acme.preview("2026-11-30")) == []
    invoice = acme.bill("2026-11-30")
    expect invoice.int_at("number") == 2 and invoice.int_at("total_cents") == 0
    expect split_of(moved) == [0, 60, 0, 0]
    expect partner().get("/lines/{line}").int_at("billed_cents") == 6000
  })
}

test "an hour that's moved isn't charged again unless its correction is rejected" {
  with_server(() => {
    acme = add_project()
    line = acme.add_line(capped_at(1_000_000))
    first = acme.withdraw_billed_hour(line)
    expect is_refused(acme.bill("2026-11-30"), 409, "correction_pending")

    _ = acme.work(line, "2026-10-06", 60)
    expect is_refused(acme.bill("2026-11-30"), 409, "correction_pending")
    expect acme.preview("2026-11-30").int_at("total_cents") == 6000
    expect review(acme.lead.api, first, "reject", 2).status() == 200
    expect acme.bill("2026-11-30").int_at("total_cents") == 6000
  })
}

test "only a correction that lowers the client's time up to a run's day stops it" {
  with_server(() => {
    (acme, bolt) = (add_project(), add_project("Bolt"))
    line = acme.add_line(capped_at(1_000_000))
    for (day, minutes) in [("2026-11-02", 90), ("2026-11-03", 60), ("2026-12-01", 0)] {
      expect correct(acme.ann.api, acme.work(line, day, 60), minutes).status() == 200
    }

    unreviewed = acme.ann.log(line, "2026-11-04", 60).int_at("id")
    expect correct(acme.ann.api, unreviewed, 30).status() == 200
    others = bolt.work(bolt.add_line(capped_at(1_000_000)), "2026-11-02", 60)
    expect correct(bolt.ann.api, others, 0).status() == 200

    expect acme.bill("2026-11-30").int_at("total_cents") == 12_000
    expect is_refused(acme.bill("2026-12-01"), 409, "correction_pending")
  })
}

test "a preview lists the entries that stop a run by id, whatever their lines and days" {
  with_server(() => {
    acme = add_project()
    lines = [acme.add_line(capped_at(1_000_000)), acme.add_sibling().add_line(capped_at(1_000_000))]
    ids = [(1, "2026-11-03"), (0, "2026-11-30"), (0, "2026-11-02")].map(
      ((at, day)) => acme.work(lines[at], day, 60)
    )
    for id in ids { expect correct(acme.ann.api, id, 59).status() == 200 }
    expect awaiting_in(acme.preview("2026-11-30")) == ids
    expect awaiting_in(acme.preview("2026-11-29")) == [ids[0], ids[2]]
  })
}

// ## Races

test "a correction that's approved during a run is on that invoice or the next" {
  with_server(() => {
    acme = add_project()
    line = acme.add_line(capped_at(100_000))
    entry = acme.work(line, "2027-02-01", 60)
    minutes = each(45, 75)
    _ = correct(acme.ann.api, entry, minutes)
    replies = simulate(only: [], () => {
      tasks.map_index(2, i => if i == 0 {
        acme.bill()
      } else {
        review(acme.lead.api, entry, "approve", 2)
      })
    })

    expect replies[1].status() == 200
    if is_refused(replies[0], 409, "correction_pending") {
      expect minutes == 45 and acme.bill().status() == 201
    } else {
      outcome = (minutes, replies[0].int_at("total_cents"), acme.bill().status())
      expect outcome is (45, 4500, 409) | (75, 6000, 201) | (75, 7500, 409)
    }

    expect partner().get("/lines/{line}").int_at("billed_cents") == minutes * 100
  })
}

test "a run that races the approvals of a moved hour doesn't charge it twice" {
  set_time_limit(5m)
  with_server(() => {
    acme = add_project()
    lines = [1, 2].map(_ => acme.add_line(capped_at(1_000_000)))
    first = acme.withdraw_billed_hour(lines[each(0, 1)])
    moved = acme.ann.log(lines[each(0, 1)], "2026-10-06", 60).int_at("id")
    approvals = each([(first, 2), (moved, 1)], [(moved, 1), (first, 2)])
    open_connections(2, _ => acme.preview("2026-11-30"))
    _ = simulate(only: [], () => tasks.map_index(2, i => if i == 0 {
      expect acme.bill("2026-11-30").status() is 201 | 409
    } else {
      for (id, version) in approvals {
        expect review(partner(), id, "approve", version).status() == 200
      }
    }))

    expect acme.invoiced_cents() <= 6000
    expect acme.bill("2026-11-30").status() is 201 | 409
    expect acme.invoiced_cents() == 6000
  })
}

// ## Random moves

fn approve_if_pending(entry: Int) {
  now = partner().get("/entries/{entry}")
  if now.text_at("status") != "pending" { return }
  expect review(partner(), entry, "approve", now.int_at("version")).status() == 200
}

// This knows no rule for refusing a run. The first line only has room for the three hours, and
// writes off at once whatever doesn't fit.
test "however three hours are moved, they cost three hours and never more" (seed: u64) {
  set_time_limit(5m)
  with_server(() => {
    acme = add_project()
    orders = [copy acme, acme.add_sibling()]
    full = acme.add_line(LineBody { ceiling_cents: 18_000, hold_days: 0 })
    lines = [full, full, orders[1].add_line(capped_at(1_000_000))]
    var rng = random.new(seed)
    var worked = Map.of([0, 1, 2], at => (acme.work(full, days[at], 60), 60))
    expect acme.bill(days[2]).int_at("total_cents") == 18_000
    for step in 0..24 {
      id = worked.keys()[rng.below(worked.size)]
      match rng.below(4) {
        0 => if worked[id] > 0 {
          moved = min(worked[id], 1 + rng.below(120))
          worked[id] -= moved
          expect correct(acme.ann.api, id, worked[id]).status() == 200
          worked[acme.ann.log(lines[rng.below(3)], days[rng.below(5)], moved).int_at("id")] = moved
        }
        1 => approve_if_pending(id)
        else => _ = tally(orders[rng.below(2)].approve_all(acme.lead.api, days[4]))
      }

      expect acme.bill(days[2 + step / 8]).status() is 201 | 409
      expect acme.invoiced_cents() <= 18_000
    }

    for id, _ in worked { approve_if_pending(id) }
    expect acme.bill(days[4]).status() is 201 | 409
    expect acme.invoiced_cents() == 18_000
  })
}
