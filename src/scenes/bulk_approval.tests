// Approving a work order's time in one call.
import random
import tasks
import server/scenarios { anonymous }
import server/test_db
import ../main { with_server }
import ./helpers/calls {
  Project, add_person, add_project, capped_at, correct, history_of, items_of, listed, partner,
  review, status_of,
}
import ./helpers/replies { is_refused, rows_at, tally }
import ./helpers/setups { Team, add_team, days, open_connections }

with main

test "a lead approves a week's time in one call, which is in each history and is billed" {
  with_server(() => {
    Team { project: acme, bob, entries: ids, .. } = add_team()
    (ann, lead) = (acme.ann, acme.lead)
    expect tally(acme.approve_all(lead.api, "2026-11-06", from: "2026-11-02")) == [3, 210, 0]
    expect tally(acme.approve_all(lead.api, "2026-11-06", from: "2026-11-02")) == [0, 0, 0]
    expect ids.map(status_of) == ["approved", "approved", "pending", "approved"]
    expect ids.map(history_of) == [
      ["{ann.id} pending 1 120", "{lead.id} approved 1 120"],
      ["{ann.id} pending 1 60", "{lead.id} approved 1 60"],
      ["{ann.id} pending 1 90"],
      ["{bob.id} pending 1 30", "{lead.id} approved 1 30"],
    ]
    expect acme.bill("2026-11-30").int_at("total_cents") == 42_000
  })
}

test "a partner approves one consultant's time" {
  with_server(() => {
    Team { project: acme, entries: ids, .. } = add_team()
    expect tally(acme.approve_all(partner(), consultant: acme.ann.id)) == [3, 270, 0]
    expect tally(acme.approve_all(partner(), consultant: 999)) == [0, 0, 0]
    expect status_of(ids[3]) == "pending"
    expect rows_at(partner().get("/unbilled"), "items", ["pending_minutes", "held_minutes"])
      == ["30 270"]
  })
}

test "approving a work order's time leaves corrections and rejected entries alone" {
  with_server(() => {
    Team { project: acme, entries: ids, .. } = add_team()
    expect review(acme.lead.api, ids[0], "approve").status() == 200
    expect review(acme.lead.api, ids[3], "reject").status() == 200
    expect correct(acme.ann.api, ids[0], 150).status() == 200
    expect correct(acme.ann.api, ids[1], 45).status() == 200
    expect tally(acme.approve_all(acme.lead.api)) == [1, 90, 2]
    expect ids.map(status_of) == ["pending", "pending", "approved", "rejected"]

    invoice = acme.bill("2026-11-30")
    expect invoice.int_at("total_cents") == 42_000
    expect items_of(invoice) == ["{ids[0]} work [0, 120, 0, 0]", "{ids[2]} work [0, 90, 0, 0]"]
  })
}

test "approving a work order's time leaves its lead's other work orders alone" {
  with_server(() => {
    Team { project: acme, entries: ids, .. } = add_team()
    other =
      acme.ann.log(acme.add_sibling().add_line(capped_at(5000)), "2026-11-04", 45).int_at("id")
    expect tally(acme.approve_all(acme.lead.api, "2099-01-01")) == [4, 300, 0]
    expect status_of(other) == "pending"
    expect is_refused(review(acme.lead.api, ids[3], "approve"), 409, "already_reviewed")
  })
}

test "a work order's time is only approved by its lead or a partner, for days that make sense" {
  with_server(() => {
    Team { project: acme, entries: ids, .. } = add_team()
    lead = acme.lead.api
    expect acme.approve_all(add_project("Bolt").lead.api).status() == 403
    expect acme.approve_all(acme.ann.api).status() == 403
    expect acme.approve_all(anonymous()).status() == 401
    for api in [lead, partner(), acme.ann.api] {
      expect Project { ..acme, order: 999 }.approve_all(api).status() == 404
    }

    expect lead.post("/work-orders/{acme.order}/approve", `{}`).status() == 400
    expect acme.approve_all(lead, "2026-11-06", from: "2026-11-07").status() == 400
    expect acme.approve_all(lead, "2026-11-31").status() == 400
    expect acme.approve_all(lead, from: "0000-01-01").status()
      == lead.get("/entries?from=0000-01-01").status()
    expect ids.map(status_of).all(status => status == "pending")

    expect tally(acme.approve_all(lead, "2026-11-06", from: "2026-11-06")) == [1, 60, 0]
    expect tally(acme.approve_all(lead, "9999-12-31", from: "0001-01-01")) == [3, 240, 0]
  })
}

test "the caller's own time stays pending, for someone else to approve" {
  with_server(() => {
    Team { project: acme, line, .. } = add_team()
    pat = add_person("pat", "partner")
    (leads, pats) = (acme.lead.log(line, "2026-11-04", 7), pat.log(line, "2026-11-04", 11))
    expect tally(acme.approve_all(pat.api, consultant: pat.id)) == [0, 0, 1]
    expect tally(acme.approve_all(acme.lead.api)) == [5, 311, 1]
    expect status_of(leads.int_at("id")) == "pending" and status_of(pats.int_at("id")) == "approved"
    expect tally(acme.approve_all(pat.api)) == [1, 7, 0]
  })
}

// ## Naming the minutes

test "a lead lists one work order's time, and approves no more than they saw" {
  with_server(() => {
    (acme, bob) = (add_project(), add_person("bob"))
    (ann, lead, line) = (acme.ann, acme.lead, acme.add_line(capped_at(1_000_000)))
    _ = ann.log(line, "2026-11-03", 60)
    _ = ann.log(acme.add_sibling().add_line(capped_at(1_000_000)), "2026-11-03", 45)
    _ = lead.log(line, "2026-11-03", 30)
    expect [lead, ann, bob].map(each => listed(each.api, "work_order_id={acme.order}", "minutes"))
      == [[60, 30], [60], []]

    _ = bob.log(line, "2026-11-04", 1440)
    for minutes in [60, 1530, 0] {
      expect is_refused(acme.approve_all(lead.api, minutes: minutes), 409, "minutes_differ")
    }

    expect acme.approve_all(lead.api, minutes: -1).status() == 400
    expect listed(partner(), "status=pending", "minutes") == [60, 45, 30, 1440]
    expect tally(acme.approve_all(lead.api, minutes: 1500)) == [2, 1500, 1]
    expect tally(acme.approve_all(lead.api, minutes: 0)) == [0, 0, 1]
  })
}

test "any other refusal comes before that of the minutes, and null names none" {
  with_server(() => {
    acme = add_team().project
    (lead, path) = (acme.lead.api, "/work-orders/{acme.order}/approve")
    expect acme.approve_all(acme.ann.api, minutes: 1).status() == 403
    expect Project { ..acme, order: 999 }.approve_all(lead, minutes: 1).status() == 404
    expect acme.approve_all(lead, from: "2026-12-01", minutes: 1).status() == 400
    expect lead.post(path, `{"through":"2026-11-30","minutes":299.5}`).status() == 400
    expect is_refused(acme.approve_all(lead, minutes: Int.max_value()), 409, "minutes_differ")
    expect tally(lead.post(path, `{"through":"2026-11-30","minutes":null}`)) == [4, 300, 0]
  })
}

// ## Races and failures

test "ten calls at once approve each of a work order's entries once" {
  with_server(() => {
    Team { project: acme, entries: ids, .. } = add_team()
    callers = [copy acme.lead.api, partner()]
    tallies = tasks.map_index(10, i => tally(acme.approve_all(callers[i % 2])))
    expect [0, 1, 2].map(at => tallies.sum(each => each[at])) == [4, 300, 0]
    expect ids.all(id => status_of(id) == "approved" and history_of(id).size == 2)
  })
}

test "a work order's approval that races a correction and a rejection overrides neither" {
  set_time_limit(5m)
  with_server(() => {
    Team { project: acme, bob, entries: ids, .. } = add_team()
    (ann, lead) = (acme.ann, acme.lead)
    open_connections(3, _ => acme.approve_all(lead.api, "2026-01-01"))
    replies = simulate(only: [], () => tasks.map_index(3, i => match i {
      0 => acme.approve_all(lead.api)
      1 => correct(ann.api, ids[0], 600)
      else => review(partner(), ids[3], "reject")
    }))

    corrected_first = ["{ann.id} pending 1 120", "{ann.id} pending 2 600"]
    approved_first = [
      "{ann.id} pending 1 120",
      "{lead.id} approved 1 120",
      "{ann.id} pending 2 600",
    ]
    is_in_time = history_of(ids[0]) == approved_first
    expect is_in_time or history_of(ids[0]) == corrected_first

    is_rejected = replies[2].status() == 200
    expect is_rejected or is_refused(replies[2], 409, "already_reviewed")
    verdict = if is_rejected { "1 rejected 1 30" } else { "{lead.id} approved 1 30" }
    expect history_of(ids[3]) == ["{bob.id} pending 1 30", verdict]

    minutes = [if is_in_time { 120 } else { 0 }, 60, 90, if is_rejected { 0 } else { 30 }]
    expect ids.map(id => partner().get("/entries/{id}").int_at("approved_minutes")) == minutes
    expect tally(replies[0])[..2] == [minutes.count(each => each > 0), minutes.sum()]
  })
}

test "whatever races an approval that names its minutes, it approves just those or nothing" {
  set_time_limit(5m)
  with_server(() => {
    Team { project: acme, bob, line, entries: ids } = add_team()
    rival = each("log", "correct", "reject", "approve")
    open_connections(2, _ => acme.approve_all(acme.lead.api, "2026-01-01"))
    replies = simulate(only: [], () => tasks.map_index(2, i => {
      if i == 0 { return acme.approve_all(acme.lead.api, minutes: 300) }
      match rival {
        "log" => bob.log(line, "2026-11-04", 1440)
        "correct" => correct(bob.api, ids[3], 600)
        "reject" => review(partner(), ids[3], "reject")
        else => acme.approve_all(partner(), consultant: bob.id, minutes: 30)
      }
    }))

    approved = test_db.rows("""
      select coalesce(sum(minutes), 0) from entry_event where account_id = 2 and status = 'approved'
      """)
    if is_refused(replies[0], 409, "minutes_differ") {
      expect approved == [["0"]] and replies[1].status() is 200 | 201
    } else {
      expect approved == [["300"]] and tally(replies[0])[..2] == [4, 300]
    }
  })
}

test "a lead who is replaced during their call approves all of it in time, or is refused" {
  set_time_limit(5m)
  with_server(() => {
    acme = add_team().project
    open_connections(2, _ => acme.approve_all(acme.lead.api, "2026-01-01"))
    replies = simulate(only: [], () => tasks.map_index(2, i => {
      if i == 0 { return acme.approve_all(acme.lead.api) }
      expect acme.set_lead(1).status() == 200
      partner().get("/entries?status=approved")
    }))

    approved = partner().get("/entries?status=approved").int_at("items.size")
    expect approved == replies[1].int_at("items.size")
    expect (replies[0].status(), approved) is (200, 4) | (403 | 409, 0)
  })
}

test "whatever fails while a work order's time is approved, it's all approved or none is" {
  set_time_limit(5m)
  with_server(() => {
    Team { project: acme, entries: ids, .. } = add_team()
    retrying = acme.lead.api.with_header("idempotency-key", "november")
    _ = simulate(() => acme.approve_all(retrying))
    expect test_db.rows("select count(distinct status) from entry") == [["1"]]
    expect tally(acme.approve_all(retrying)) == [4, 300, 0]
    expect ids.all(id => history_of(id).size == 2)
  })
}

// ## Against a model

// An entry, with each event of its history as `history_of` has it.
data Filed {
  order: Int,
  consultant: Int,
  day: Int,
  minutes: Int,
  version: Int = 1,
  is_pending: Bool = true,
  history: List<Text> = [],
}

fn Filed.note(edit self, account: Int, status: Str) {
  @is_pending = status == "pending"
  @history.push("{account} {status} {@version} {@minutes}")
}

test "a work order's approval takes just the entries that a model does" (seed: u64) {
  set_time_limit(5m)
  with_server(() => {
    acme = add_project()
    orders = [copy acme, acme.add_sibling()]
    lines = [0, 0, 1].map(at => (orders[at].order, orders[at].add_line(capped_at(5000))))
    people = [copy acme.lead, add_person("pat", "partner"), copy acme.ann]
    var rng = random.new(seed), filed = Map<Int, Filed>()
    for step in 0..40 {
      (person, day, minutes) = (people[rng.below(3)], rng.below(days.size), rng.below(30) + 1)
      if step < 5 or rng.below(2) == 0 {
        (order, line) = lines[rng.below(lines.size)]
        id = person.log(line, days[day], minutes).int_at("id")
        filed[id] = Filed { order, consultant: person.id, day, minutes }
        filed[id].note(person.id, "pending")
      } else if rng.below(3) == 0 {
        id = filed.keys()[rng.below(filed.size)]
        edit entry = filed[id]
        if entry.is_pending and rng.below(2) == 0 {
          expect review(partner(), id, "reject", entry.version).status() == 200
          entry.note(1, "rejected")
        } else {
          entry.version = correct(partner(), id, minutes).int_at("version")
          entry.minutes = minutes
          entry.note(1, "pending")
        }
      } else {
        (project, caller) = (orders[rng.below(2)], people[rng.below(2)])
        from = if rng.below(2) == 0 { some(rng.below(day + 1)) } else { none }
        consultant = if rng.below(3) == 0 { some(person.id) } else { none }
        var query = "work_order_id={project.order}&status=pending&through={days[day]}"
        if from is some(at) { query += "&from={days[at]}" }
        if consultant is some(id) { query += "&consultant_id={id}" }
        var expected: List<Int> = [0, 0, 0], selected = List<Int>()
        for entry_id, edit entry in filed {
          if entry.order != project.order or not entry.is_pending { continue }
          if entry.day > day or entry.day < (from else 0) { continue }
          if consultant is some(id) and id != entry.consultant { continue }
          selected.push(entry_id)
          if entry.version == 1 and entry.consultant != caller.id {
            entry.note(caller.id, "approved")
            expected[0] += 1
            expected[1] += entry.minutes
          } else {
            expected[2] += 1
          }
        }

        expect listed(caller.api, query, "id") == selected
        expect listed(acme.ann.api, query, "id")
          == selected.filter(id => filed[id].consultant == acme.ann.id)

        // Naming any other minutes approves nothing, so the next call still has it all to do.
        (first_day, wrong) = (from.map(at => days[at][..]), rng.below(expected[1] * 2 + 2))
        if wrong != expected[1] {
          refused = project.approve_all(caller.api, days[day], first_day, consultant, wrong)
          expect is_refused(refused, 409, "minutes_differ")
        }

        named = if rng.below(2) == 0 { some(expected[1]) } else { none }
        expect tally(project.approve_all(caller.api, days[day], first_day, consultant, named))
          == expected
      }
    }

    for id, entry in filed { expect history_of(id) == entry.history }
  })
}
