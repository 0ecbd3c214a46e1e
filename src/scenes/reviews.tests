// Approving, rejecting and correcting one entry, and its history.
import tasks
import ../main { with_server }
import ./helpers/calls { add_person, add_project, capped_at, correct, partner, review }
import ./helpers/replies { is_refused, rows_at, tally }

with main

test "only the current lead or a partner reviews, and never their own time" {
  with_server(() => {
    (acme, bolt, pat) = (add_project(), add_project("Bolt"), add_person("pat", "partner"))
    line = acme.add_line(capped_at(5000))
    ids = [acme.ann, acme.lead, pat].map(person => person.log(line, "2027-02-01", 60).int_at("id"))
    for verdict in ["approve", "reject"] {
      expect review(acme.ann.api, ids[0], verdict).status() == 403
      expect review(acme.lead.api, ids[1], verdict).status() == 403
      expect review(pat.api, ids[2], verdict).status() == 403
      expect review(bolt.lead.api, ids[0], verdict).status() == 404
    }

    expect review(pat.api, ids[1], "approve").int_at("approved_minutes") == 60
    expect review(acme.lead.api, ids[2], "reject").int_at("approved_minutes") == 0

    expect acme.set_lead(bolt.lead.id).status() == 200
    expect review(acme.lead.api, ids[0], "approve").status() == 404
    expect review(bolt.lead.api, ids[0], "approve").status() == 200
  })
}

test "a correction only counts once that version is approved" {
  with_server(() => {
    acme = add_project()
    (ann, lead) = (acme.ann.api, acme.lead.api)
    id = acme.ann.log(acme.add_line(capped_at(5000)), "2027-02-01", 60).int_at("id")
    expect review(lead, id, "approve").status() == 200
    expect is_refused(review(lead, id, "reject"), 409, "already_reviewed")

    expect correct(lead, id, 90).status() == 403
    expect correct(add_person("bo").api, id, 90).status() == 404
    corrected = correct(ann, id, 90, note: "and a call")
    expect corrected.int_at("version") == 2 and corrected.int_at("approved_minutes") == 60
    expect is_refused(review(lead, id, "approve", 1), 409, "stale_version")
    expect review(lead, id, "reject", 2).int_at("approved_minutes") == 60

    expect correct(partner(), id, 0).text_at("note") == "and a call"
    expect review(lead, id, "approve", 3).int_at("approved_minutes") == 0
  })
}

test "an entry's history has each version, and who reviewed it" {
  with_server(() => {
    acme = add_project()
    id = acme.work(acme.add_line(capped_at(5000)), "2027-02-01", 60)
    _ = correct(acme.ann.api, id, 90)
    _ = review(partner(), id, "reject", 2)

    history = acme.ann.api.get("/entries/{id}/history")
    events = rows_at(history, "items", ["account_id", "status", "minutes"])
    (ann, lead) = (acme.ann.id, acme.lead.id)
    expect events == ["{ann} pending 60", "{lead} approved 60", "{ann} pending 90", "1 rejected 90"]
    expect add_person("bo").api.get("/entries/{id}/history").status() == 404
  })
}

test "a partner may approve their own correction, and the history has each version's note" {
  with_server(() => {
    (acme, pat) = (add_project(), add_person("pat", "partner"))
    line = acme.add_line(capped_at(1_000_000))
    id = acme.ann.log(line, "2026-11-03", 60, note: "draft").int_at("id")
    expect tally(acme.approve_all(acme.lead.api)) == [1, 60, 0]
    expect correct(pat.api, id, 90, note: "final").status() == 200
    expect review(pat.api, id, "approve", 2).status() == 200

    expect rows_at(partner().get("/entries/{id}/history"), "items", ["account_id", "note"])
      == ["{acme.ann.id} draft", "{acme.lead.id} draft", "{pat.id} final", "{pat.id} final"]
    expect acme.bill("2026-11-30").int_at("total_cents") == 9000
  })
}

// ## Races

test "an approval that races a correction doesn't approve the new minutes" {
  with_server(() => {
    acme = add_project()
    id = acme.ann.log(acme.add_line(capped_at(5000)), "2027-02-01", 60).int_at("id")
    statuses = simulate(only: [], () => tasks.map_index(2, i => {
      if i == 0 { return review(acme.lead.api, id, "approve").status() }
      correct(acme.ann.api, id, 600).status()
    }))

    entry = partner().get("/entries/{id}")
    expect entry.text_at("status") == "pending" and entry.int_at("minutes") == 600
    expect (statuses[0], entry.int_at("approved_minutes")) is (200, 60) | (409, 0)
  })
}

test "once a partner is told that the lead has changed, the last lead approves nothing" {
  with_server(() => {
    acme = add_project()
    id = acme.ann.log(acme.add_line(capped_at(5000)), "2027-02-01", 60).int_at("id")
    replies = simulate(only: [], () => tasks.map_index(2, i => {
      if i == 0 { return review(acme.lead.api, id, "approve") }
      expect acme.set_lead(1).status() == 200
      partner().get("/entries/{id}")
    }))

    approved = partner().get("/entries/{id}").int_at("approved_minutes")
    expect approved == replies[1].int_at("approved_minutes")
    expect (replies[0].status(), approved) is (200, 60) | (403 | 404 | 409, 0)
  })
}
