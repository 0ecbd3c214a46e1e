// Who may call each route, and what the replies give away.
import server/access_test { Customer }
import server/scenarios { anonymous }
import server/two_worlds
import ../main { with_server }
import ./helpers/calls {
  LineBody, add_project, capped_at, correct, free_retainer, partner, review, set_retainer,
}

with main

fn set_up_project(name: Str) -> Customer {
  project = add_project(name)
  line = project.add_line(free_retainer)
  ids = [1, 2, 3].map(n => {
    project.ann.log(line, "2027-02-01", 120, note: "{name}'s note {n}").int_at("id")
  })

  _ = review(project.lead.api, ids[0], "approve")
  _ = review(project.lead.api, ids[1], "reject")
  _ = project.bill()
  project.amend(ids[0], 150)
  Customer {
    people: [project.lead.api, project.ann.api],
    staff: [partner()],
    staff_only: [
      "/accounts/*",
      "POST /clients",
      "/clients/:id/*",
      "POST /work-orders",
      "POST /work-orders/:id/lines",
      "/work-orders/:id/lead",
      "/lines/*",
      "/invoices/*",
      "/unbilled",
    ],
  }
}

// This finds each route by itself. It fails if one project's people can see or change another's
// entries, or if anyone but a partner gets through a partner's route.
test "each route keeps projects apart" {
  set_time_limit(5m)
  access_test.run(with_server, set_up_project, [
    // Anyone in the firm may log time on any line, so they can all find them.
    :shared("GET /clients"),
    :shared("GET /work-orders"),
    :shared("GET /work-orders/:id/lines"),
    :shared_input("POST /entries", "line_id"),
  ])
}

// Both lines have room for 50 minutes, since an entry's split does show how much was held.
test "nothing that a consultant or a lead is sent depends on a line's prices" {
  set_time_limit(5m)
  two_worlds.run(with_server, worlds => {
    acme = add_project()
    line = worlds
      .secretly_either(
        owner: partner(),
        outsiders: [acme.ann.api, acme.lead.api, anonymous()],
        () => acme.post_line(LineBody { rate_cents: 6000, ceiling_cents: 5000 }),
        () => acme.post_line(LineBody { rate_cents: 18_000, ceiling_cents: 15_000 }),
      )
      .int_at("id")
    entry = acme.work(line, "2027-02-01", 60)
    expect acme.bill().status() == 201
    acme.amend(entry, 40)
    _ = correct(acme.ann.api, entry, 70)

    // A partner would be refused this ceiling in only one of the worlds.
    for api in [acme.ann.api, acme.lead.api, anonymous()] {
      _ = api.put("/lines/{line}/ceiling", `{"cents":10000}`)
      _ = api.put("/lines/{line}/retainer", `{"from_month":"2027-01","minutes":1}`)
    }
  })
}

test "nothing that a consultant or a lead is sent depends on a retainer's fee" {
  set_time_limit(5m)
  two_worlds.run(with_server, worlds => {
    acme = add_project()
    line = acme.add_line(free_retainer)
    _ = worlds.secretly_either(
      owner: partner(),
      outsiders: [acme.ann.api, acme.lead.api, anonymous()],
      () => set_retainer(line, "2027-01", 100, fee_cents: 0),
      () => set_retainer(line, "2027-01", 100, fee_cents: 150_000),
    )
    _ = acme.work(line, "2027-02-01", 160)
    expect acme.bill().status() == 201
  })
}

// Ids are counted, so others can tell that there is an entry, but not what it says.
test "nothing that others are sent depends on what an entry says" {
  set_time_limit(5m)
  two_worlds.run(with_server, worlds => {
    (acme, bolt) = (add_project(), add_project("Bolt"))
    line = acme.add_line(capped_at(5000))
    entry = worlds
      .secretly_either(
        owner: acme.ann.api,
        outsiders: [bolt.ann.api, bolt.lead.api, anonymous()],
        () => acme.ann.log(line, "2027-02-01", 60, note: "a merger"),
        () => acme.ann.log(line, "2027-01-04", 45, note: "a lawsuit"),
      )
      .int_at("id")
    _ = bolt.ann.log(line, "2027-02-01", 30)
    expect review(bolt.lead.api, entry, "approve").status() == 404
    expect correct(bolt.ann.api, entry, 5).status() == 404
    worlds.also_get(["/entries?limit=1", "/entries?from=2027-02-01"])
  })
}
