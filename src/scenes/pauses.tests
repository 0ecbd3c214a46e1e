// Pausing or ending a retainer with a term of 0 minutes, and restarting it.
import random
import tasks
import ../main { with_server }
import ./helpers/calls {
  LineBody, Term, add_project, capped_at, free_retainer, is_all_billed, listed_fees, paid_retainer,
  partner, set_retainer, terms_of,
}
import ./helpers/replies { fees_of, is_refused, list_at }
import ./helpers/setups { fee_months, open_connections }

with main

test "a term of 0 minutes removes its line's later terms, unless they have covered time" {
  with_server(() => {
    acme = add_project()
    (line, other) = (acme.add_line(paid_retainer), acme.add_line(paid_retainer))
    for each in [line, other] { _ = set_retainer(each, "2026-07", 1200, fee_cents: 280_000) }
    _ = set_retainer(line, "2026-03", 720)
    _ = acme.work(line, "2026-03-02", 60)
    expect acme.bill("2026-03-31").status() == 201

    expect is_refused(set_retainer(line, "2026-02", 0), 409, "below_covered")
    expect terms_of(line) == ["2026-01 600 150000", "2026-03 720 150000", "2026-07 1200 280000"]
    expect set_retainer(line, "2026-04", 0).status() == 200
    expect terms_of(line) == ["2026-01 600 150000", "2026-03 720 150000", "2026-04 0 0"]
    expect terms_of(other) == ["2026-01 600 150000", "2026-07 1200 280000"]

    _ = set_retainer(line, "2026-08", 60, fee_cents: 0)
    expect terms_of(line)[2..] == ["2026-04 0 0", "2026-08 60 0"]
  })
}

test "a client who leaves gets back what they paid in advance, and isn't billed for a renewal" {
  with_server(() => {
    acme = add_project()
    line = acme.add_line(paid_retainer)
    _ = set_retainer(line, "2026-07", 1200, fee_cents: 280_000)
    expect acme.bill("2026-04-30").int_at("total_cents") == 750_000
    _ = set_retainer(line, "2026-05", 0)
    expect terms_of(line) == ["2026-01 600 150000", "2026-05 0 0"]
    expect listed_fees() == ["-150000 0 2026-05-01"]

    _ = acme.work(line, "2026-08-03", 480)
    last = acme.bill("2026-08-31")
    expect last.int_at("total_cents") == 10_000 and last.int_at("lines.0.cents") == 160_000
    expect fees_of(last) == ["2026-05 adjustment -150000"] and is_all_billed()
  })
}

test "a pause only gives back its own month's fee" {
  with_server(() => {
    acme = add_project()
    retainer = Term { from_month: "2026-01", minutes: 60, fee_cents: 9000 }
    line = acme.add_line(LineBody { ceiling_cents: 1_000_000, retainer })
    _ = set_retainer(line, "2026-07", 60, fee_cents: 12_000)
    expect acme.bill("2026-12-31").int_at("total_cents") == 138_000

    expect set_retainer(line, "2026-03", 0).status() == 200
    expect is_refused(set_retainer(line, "2026-04", 60), 409, "fee_needed")
    expect terms_of(line) == ["2026-01 60 9000", "2026-03 0 0"]
    expect set_retainer(line, "2026-04", 60, fee_cents: 9000).status() == 200
    expect set_retainer(line, "2026-07", 60, fee_cents: 12_000).status() == 200
    expect acme.bill("2026-12-31").int_at("total_cents") == -9000

    expect set_retainer(line, "2026-01", 0).int_at("retainer.size") == 1
    null_fee = `{"from_month":"2026-02","minutes":60,"fee_cents":null}`
    expect is_refused(partner().put("/lines/{line}/retainer", null_fee), 409, "fee_needed")
    expect set_retainer(line, "2026-02", 60, fee_cents: 0).status() == 200

    free = acme.add_line(free_retainer)
    expect set_retainer(free, "2027-02", 0).status() == 200
    expect set_retainer(free, "2027-03", 60).status() == 200
    expect terms_of(free) == ["2027-01 100 0", "2027-02 0 0", "2027-03 60 0"]
  })
}

test "putting off a retainer's start doesn't drop a fee that was never invoiced" {
  with_server(() => {
    line = add_project().add_line(paid_retainer)
    expect set_retainer(line, "2026-01", 0).int_at("retainer.size") == 1
    expect is_refused(set_retainer(line, "2026-02", 600), 409, "fee_needed")
    expect terms_of(line) == ["2026-01 0 0"]
  })
}

test "a restart needs a fee if the line's only one is on an invoice, even one that was given back" {
  with_server(() => {
    acme = add_project()
    (billed, unbilled_line) = (acme.add_line(paid_retainer), acme.add_line(paid_retainer))
    _ = set_retainer(unbilled_line, "2026-01", 600, fee_cents: 0)
    expect acme.bill("2025-12-31").int_at("total_cents") == 150_000
    _ = set_retainer(billed, "2026-01", 600, fee_cents: 0)
    expect acme.bill("2025-12-31").int_at("total_cents") == -150_000

    for line in [billed, unbilled_line] { expect set_retainer(line, "2026-01", 0).status() == 200 }
    expect is_refused(set_retainer(billed, "2026-01", 600), 409, "fee_needed")
    expect set_retainer(unbilled_line, "2026-01", 600).status() == 200
  })
}

test "a pause that's refused removes no fee, so a later restart needs none" {
  with_server(() => {
    acme = add_project()
    retainer = Term { from_month: "2026-01", minutes: 60 }
    line = acme.add_line(LineBody { ceiling_cents: 1_000_000, retainer })
    expect set_retainer(line, "2026-07", 60, fee_cents: 9000).status() == 200
    _ = acme.work(line, "2026-02-02", 60)
    expect acme.bill("2026-02-28").int_at("total_cents") == 0
    expect is_refused(set_retainer(line, "2026-02", 0), 409, "below_covered")

    expect set_retainer(line, "2026-07", 60, fee_cents: 0).status() == 200
    expect set_retainer(line, "2026-04", 0).status() == 200
    expect set_retainer(line, "2026-05", 60).status() == 200
    expect terms_of(line) == ["2026-01 60 0", "2026-04 0 0", "2026-05 60 0"]
  })
}

// ## Races

test "a term that races a pause keeps the fee, or is refused" {
  with_server(() => {
    line = add_project().add_line(paid_retainer)
    open_connections(2, _ => partner().get("/lines/{line}"))
    replies = simulate(only: [], () => {
      tasks.map_index(2, i => set_retainer(line, "2026-03", if i == 0 { 720 } else { 0 }))
    })

    expect is_refused(replies[0], 409, "fee_needed")
      or replies[0].int_at("retainer.1.fee_cents") == 150_000
    expect terms_of(line) == ["2026-01 600 150000", "2026-03 0 0"]
  })
}

// ## Random terms

// A due month's minutes and fee, or none if it's before the line's first term.
fn agreed_for(line: Int, month: Str) -> (Int, Int)? {
  months = list_at(partner().get("/lines/{line}/months"), "items")
  agreed = try months.first_where(each => each.text_at("month") == month)
  (agreed.int_at("minutes"), agreed.int_at("fee_cents"))
}

// This knows no rule for refusing a term. The partner never asks for a fee of 0.
test "once a line has been given a fee, a month that was paused never comes back free" (seed: u64) {
  set_time_limit(5m)
  with_server(() => {
    acme = add_project()
    var rng = random.new(seed)
    for _ in 0..5 {
      line = acme.add_line(capped_at(0))
      var is_priced = false
      for _ in 0..8 {
        month = fee_months[rng.below(4)]
        match rng.below(8) {
          0 => expect acme.bill().status() is 201 | 409
          1..=2 => {
            expect set_retainer(line, month, 60, fee_cents: 9000).status() == 200
            is_priced = true
          }
          3..=4 => expect set_retainer(line, month, 0).status() == 200
          else => {
            was_paused = agreed_for(line, month) is some((0, _))
            status = set_retainer(line, month, 60).status()
            expect if was_paused and is_priced {
              agreed_for(line, month) != (60, 0)
            } else {
              status == 200
            }
          }
        }
      }
    }
  })
}
