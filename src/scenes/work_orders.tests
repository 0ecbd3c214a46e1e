// Adding and listing clients, work orders and lines.
import ../main { with_server }
import ./helpers/calls {
  LineBody, Term, add_person, add_project, capped_at, free_retainer, listed, partner,
}
import ./helpers/replies { is_refused }

with main

test "a partner adds clients, each with its own name" {
  with_server(() => {
    expect add_person("ann").api.post("/clients", `{"name":"Acme"}`).status() == 403
    expect partner().post("/clients", `{"name":"Acme"}`).text_at("name") == "Acme"
    expect is_refused(partner().post("/clients", `{"name":"Acme"}`), 409, "name_taken")
    expect partner().post("/clients", `{"name":""}`).status() == 400
  })
}

test "a work order needs a real client and lead, and everyone can list them" {
  with_server(() => {
    (acme, bolt) = (add_project(), add_project("Bolt"))
    expect partner().post("/work-orders", `{"client_id":9,"title":"A","lead_id":1}`).status() == 404
    expect partner().post("/work-orders", `{"client_id":1,"title":"A","lead_id":9}`).status() == 404
    expect bolt.set_lead(9).status() == 404
    expect bolt.set_lead(1).status() == 200

    listed = acme.ann.api.get("/work-orders?client_id={bolt.client}")
    expect listed.int_at("items.size") == 1 and listed.int_at("items.0.lead_id") == 1
    expect acme.ann.api.get("/clients").text_at("items.1.name") == "Bolt"
    expect partner().get("/accounts").text_at("items.1.name") == "Acme's lead"
    expect acme.ann.api.get("/accounts").status() == 403
  })
}

test "a line has a ceiling or a retainer, and only partners see its price" {
  with_server(() => {
    acme = add_project()
    (capped, retained) = (acme.add_line(capped_at(5000)), acme.add_line(free_retainer))
    expect is_refused(acme.post_line(LineBody {}), 400, "no_ceiling")
    expect acme.post_line(capped_at(-1)).status() == 400
    no_such_month = Term { from_month: "2027-13", minutes: 1 }
    expect acme.post_line(LineBody { retainer: no_such_month }).status() == 400

    expect partner().get("/lines/{capped}").int_at("ceiling_cents") == 5000
    expect partner().get("/lines/{retained}").json_at("retainer")
      == `[{"from_month":"2027-01","minutes":100,"fee_cents":0}]`
    expect acme.lead.api.get("/lines/{capped}").status() == 403
    listed = acme.ann.api.get("/work-orders/{acme.order}/lines")
    expect listed.int_at("items.size") == 2 and not listed.contains("cents")
    expect acme.ann.api.get("/work-orders/9/lines").status() == 404
  })
}

test "a line shows null for a ceiling or a hold that it doesn't have" {
  with_server(() => {
    added = add_project().post_line(free_retainer)
    for reply in [added, partner().get("/lines/{added.int_at("id")}")] {
      expect reply.body
        == `{"id":1,"work_order_id":1,"title":"Advice","rate_cents":6000,`
          + `"ceiling_cents":null,"hold_days":null,`
          + `"retainer":[{"from_month":"2027-01","minutes":100,"fee_cents":0}],"billed_cents":0}`
    }
  })
}

test "a line's title, rate and hold may reach their limits, and not pass them" {
  with_server(() => {
    acme = add_project()
    largest = LineBody {
      title: "é".repeat(100),
      rate_cents: 100_000_000,
      ceiling_cents: 1_000_000,
      hold_days: 100_000,
    }

    expect acme.post_line(largest).status() == 201
    for line in [
      LineBody { ..largest, title: "é".repeat(101) },
      LineBody { ..largest, rate_cents: 100_000_001 },
      LineBody { ..largest, hold_days: 100_001 },
      LineBody { ..largest, rate_cents: 0 },
    ] {
      expect acme.post_line(line).status() == 400
    }
  })
}
