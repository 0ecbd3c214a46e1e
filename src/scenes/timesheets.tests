// Logging time, and who sees it.
import random
import sql
import server/scenarios
import ../main { with_server, with_upgraded_server }
import ./helpers/calls { Person, add_project, capped_at, partner }
import ./helpers/replies { is_refused, rows_at, tally }
import ./helpers/setups { stored_project }

with main

test "time is logged on a real line, on a day that has begun" {
  with_server(() => {
    acme = add_project()
    line = acme.add_line(capped_at(5000))
    logged = acme.ann.log(line, "2027-03-01", 1440)
    expect logged.text_at("status") == "pending" and logged.int_at("approved_minutes") == 0
    expect acme.ann.log(9, "2027-03-01", 60).status() == 404
    for minutes in [-1, 0, 1441] {
      expect acme.ann.log(line, "2027-03-01", minutes).status() == 400
    }

    for day in ["2027-03-02", "9999-12-31", "2027-02-29", "0000-01-01"] {
      expect acme.ann.log(line, day, 60).status() == 400
    }

    scenarios.wait(1h)  // It's now March 2 in Kiribati.
    expect acme.ann.log(line, "2027-03-02", 60).status() == 201
  })
}

test "time can't be logged before 2000" {
  with_server(() => {
    acme = add_project()
    line = acme.add_line(capped_at(1_000_000))
    for day in ["0026-11-03", "1999-12-31"] {
      expect is_refused(acme.ann.log(line, day, 120), 400, "day_too_early")
    }

    expect partner().get("/entries").int_at("items.size") == 0
    expect acme.ann.log(line, "2000-01-01", 120).status() == 201
    expect acme.ann.api.get("/entries?from=0001-01-01").int_at("items.size") == 1
  })
}

test "an entry is stored if its day is from 2000 to today, and not otherwise" (seed: u64) {
  set_time_limit(5m)
  with_server(() => {
    acme = add_project()
    line = acme.add_line(capped_at(5000))
    var rng = random.new(seed), stored = List<Text>()
    for _ in 0..20 {
      year = [rng.below(100), rng.below(10_000), 1990 + rng.below(40)][rng.below(3)]
      day = "{year.zero_pad(4)}-{(1 + rng.below(12)).zero_pad(2)}-{(1 + rng.below(28)).zero_pad(2)}"
      reply = acme.ann.log(line, day, 1)
      if year < 2000 {
        expect is_refused(reply, 400, "day_too_early")
      } else if day > "2027-03-01" {
        expect is_refused(reply, 400, "future_day")
      } else {
        stored.push(day)
      }
    }

    expect rows_at(partner().get("/entries"), "items", ["day"]) == stored
  })
}

test "a note has at most 1,000 characters" {
  with_server(() => {
    acme = add_project()
    line = acme.add_line(capped_at(1_000_000))
    expect acme.ann.log(line, "2026-11-03", 60, note: "é".repeat(1000)).status() == 201
    expect acme.ann.log(line, "2026-11-03", 60, note: "é".repeat(1001)).status() == 400
  })
}

test "an entry is seen by its consultant, its lead and partners" {
  with_server(() => {
    (acme, bolt) = (add_project(), add_project("Bolt"))
    line = acme.add_line(capped_at(5000))
    id = acme.ann.log(line, "2027-02-01", 60).int_at("id")
    _ = bolt.ann.log(line, "2027-02-03", 30)
    for api in [acme.ann.api, acme.lead.api, partner()] {
      expect api.get("/entries/{id}").status() == 200
    }

    for api in [bolt.ann.api, bolt.lead.api] { expect api.get("/entries/{id}").status() == 404 }
    expect acme.ann.api.get("/entries").int_at("items.size") == 1
    expect bolt.lead.api.get("/entries").int_at("items.size") == 0
    for (query, count) in [
      ("status=pending&line_id={line}", 2),
      ("status=approved", 0),
      ("line_id=9", 0),
      ("consultant_id={bolt.ann.id}", 1),
      ("from=2027-02-03", 1),
      ("through=2027-02-01", 1),
    ] {
      expect acme.lead.api.get("/entries?{query}").int_at("items.size") == count
    }
  })
}

// ## Retries

test "a retry doesn't log time twice" {
  with_server(() => {
    acme = add_project()
    line = acme.add_line(capped_at(5000))
    ann = Person { ..acme.ann, api: acme.ann.api.with_header("idempotency-key", "monday") }
    _ = simulate(only: [:lost_reply], () => ann.log(line, "2027-02-01", 60))
    expect ann.log(line, "2027-02-01", 60).status() == 201
    expect partner().get("/entries").int_at("items.size") == 1
  })
}

test "a key that has been used can't log other time" {
  with_server(() => {
    acme = add_project()
    line = acme.add_line(capped_at(1_000_000))
    ann = Person { ..acme.ann, api: acme.ann.api.with_header("idempotency-key", "monday") }
    expect ann.log(line, "2026-11-03", 60).status() == 201
    expect ann.log(line, "2026-11-03", 90).status() == 409
    expect rows_at(partner().get("/entries"), "items", ["minutes"]) == ["60"]
  })
}

// ## Data from earlier releases

// Ann has 120 minutes pending in the year 26.
const mistyped_year: Sql = """
  do $$ begin
  insert into line (work_order_id, title, rate_cents, ceiling_cents) values (1, '', 6000, 1000000);
  insert into entry (line_id, consultant_id, day, minutes, note) values (1, 2, '0026-11-03', 120, '');
  insert into entry_event (entry_id, account_id, version, status, minutes, note)
  select id, 2, 1, status, minutes, '' from entry;
  end $$
  """

test "an entry that was stored before 2000 can be reviewed, billed and corrected" {
  with_upgraded_server(mistyped_year, () => {
    acme = stored_project()
    expect tally(acme.approve_all(partner(), "0026-11-30")) == [1, 120, 0]
    expect acme.bill("0026-11-30").int_at("total_cents") == 12_000
    acme.amend(1, 0)
    expect acme.bill("2026-11-30").int_at("total_cents") == -12_000
  })
}
