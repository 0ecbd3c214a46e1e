// A query in the address stops a call that can't be taken back, and others ignore what they don't
// know.
import random
import ../main { with_server }
import ./helpers/calls { Project, add_project, capped_at, listed, partner, review, status_of }
import ./helpers/replies { is_refused, tally }
import ./helpers/setups { Team, add_team }

with main

test "a filter in the address isn't ignored by a work order's approval or a run" {
  with_server(() => {
    acme = add_project()
    entry = acme.ann.log(acme.add_line(capped_at(1_000_000)), "2026-11-03", 60).int_at("id")
    (lead, body) = (acme.lead.api, `{"through":"2026-11-30"}`)
    expect lead.post("/work-orders/{acme.order}/approve?consultant_id=999", body).status() == 400
    expect status_of(entry) == "pending"
    expect tally(acme.approve_all(lead)) == [1, 60, 0]

    path = "/clients/{acme.client}/invoices"
    expect partner().post("{path}?preview=true", body).status() == 400
    expect partner().get(path).int_at("items.size") == 0
    invoice = acme.bill("2026-11-30")
    expect invoice.int_at("number") == 1 and invoice.int_at("total_cents") == 6000
  })
}

test "a query is refused before the caller, the days or the client are looked at" {
  with_server(() => {
    acme = add_project()
    (approval, backward) =
      ("/work-orders/{acme.order}/approve", `{"from":"2026-12-01","through":"2026-11-30"}`)
    expect is_refused(acme.ann.api.post("{approval}?x=1", backward), 400, "unexpected_query")
    expect acme.ann.api.post(approval, backward).status() == 403
    expect is_refused(acme.lead.api.post(approval, backward), 400, "from_after_through")

    run = partner().post("/clients/999/invoices?x=1", `{"through":"2099-01-01"}`)
    expect is_refused(run, 400, "unexpected_query")
    unknown = Project { ..acme, client: 999 }
    expect unknown.bill("2099-01-01").status() == 404
    expect unknown.preview("2099-01-01").status() == 404
  })
}

// Some queries have no name or no value, and some can't be decoded.
const query_parts: List<Text> = [
  "through", "minutes", "limit", "x", "0", "2026-11-30", "=", "&", ";", "?", "+", "%20", "%ff", "%",
]

test "whatever follows the ? of an approval or a run, nothing is done" (seed: u64) {
  set_time_limit(5m)
  with_server(() => {
    Team { project: acme, entries: ids, .. } = add_team()
    expect review(acme.lead.api, ids[0], "approve").status() == 200
    paths = ["/work-orders/{acme.order}/approve", "/clients/{acme.client}/invoices"]
    body = `{"through":"2026-11-30"}`
    var rng = random.new(seed)
    for size in 1..=6 {
      query = List.filled_by(size, _ => copy query_parts[rng.below(query_parts.size)]).join("")
      for path in paths {
        expect partner().post("{path}?{query}", body).status() == 400
      }
    }

    // It's all still to do, and a ? with nothing after it is no query.
    expect tally(partner().post("{paths[0]}?", body)) == [3, 180, 0]
    invoice = partner().post("{paths[1]}?", body)
    expect invoice.int_at("number") == 1 and invoice.int_at("total_cents") == 60_000
  })
}

test "other routes ignore a name in the query that they don't know" {
  with_server(() => {
    Team { project: acme, entries: ids, .. } = add_team()
    expect listed(partner(), "client_id=999", "id") == ids
    expect partner().post("/entries/{ids[0]}/approve?x=1", `{"version":1}`).status() == 200
    expect partner().get("/clients/{acme.client}/invoices?preview=true").status() == 200
  })
}
