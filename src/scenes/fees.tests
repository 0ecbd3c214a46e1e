// A retainer's monthly fees: setting them, billing them and listing them.
import random
import sql
import tasks
import server/scenarios { Reply }
import server/test_db
import ../main { with_server, with_upgraded_server }
import ../model { FeeModel }
import ./helpers/calls {
  LineBody, Project, Term, add_project, capped_at, is_all_billed, listed_fees, paid_retainer,
  partner, set_retainer, terms_of,
}
import ./helpers/replies { fees_of, has_fees, is_refused, list_at, parts, rows_at }
import ./helpers/setups { days, fee_months, stored_project }

with main

test "a fee has to be in range, in a term that has minutes and is from 2000 or later" {
  with_server(() => {
    acme = add_project()
    line = acme.add_line(paid_retainer)
    for (from_month, minutes, fee_cents) in [
      ("2026-01", 600, -1),
      ("2026-01", 600, 1_000_000_000_001),
      ("2026-01", 0, 1),
      ("1999-12", 600, 1),
    ] {
      expect set_retainer(line, from_month, minutes, fee_cents).status() == 400
      retainer = Term { from_month, minutes, fee_cents }
      expect acme.post_line(LineBody { retainer }).status() == 400
    }

    expect terms_of(line) == ["2026-01 600 150000"]
    expect partner().get("/work-orders/{acme.order}/lines").int_at("items.size") == 1
    expect set_retainer(line, "2000-01", 1, fee_cents: 1_000_000_000_000).status() == 200
    expect set_retainer(line, "1999-12", 600, fee_cents: 0).status() == 200
    expect set_retainer(line, "2026-02", 0, fee_cents: 0).status() == 200
  })
}

test "a term without a fee takes the one that its month had" {
  with_server(() => {
    line = add_project().add_line(paid_retainer)
    _ = set_retainer(line, "2026-07", 1200, fee_cents: 280_000)
    _ = set_retainer(line, "2026-05", 600, fee_cents: 0)
    for month in ["2025-12", "2026-03", "2026-06", "2026-07"] { _ = set_retainer(line, month, 720) }
    _ = set_retainer(line, "2026-09", 0)
    _ = set_retainer(line, "2026-01", 600, fee_cents: 1)
    expect terms_of(line) == [
      "2025-12 720 0",
      "2026-01 600 1",
      "2026-03 720 150000",
      "2026-05 600 0",
      "2026-06 720 0",
      "2026-07 720 280000",
      "2026-09 0 0",
    ]
  })
}

test "a fee is billed in advance, once, however little time is used" {
  with_server(() => {
    acme = add_project()
    _ = acme.add_line(paid_retainer)
    expect is_refused(acme.bill("2025-12-30"), 409, "nothing_to_bill")
    first = acme.bill("2025-12-31")
    expect first.int_at("total_cents") == 150_000
    expect first.json_at("lines") == "[]" and first.int_at("item_count") == 0
    expect first.json_at("fees")
      == `[{"line_id":1,"work_order":"Audit","title":"Advice",`
        + `"month":"2026-01","cents":150000,"kind":"fee"}]`
    expect is_refused(acme.bill("2026-01-30"), 409, "nothing_to_bill")

    second = acme.bill("2026-03-31")
    expect second.int_at("total_cents") == 450_000
    expect fees_of(second) == ["2026-02 fee 150000", "2026-03 fee 150000", "2026-04 fee 150000"]
    preview = acme.preview("2026-03-31")
    expect preview.status() == 200 and preview.int_at("total_cents") == 0 and not has_fees(preview)
  })
}

test "fees don't count toward a ceiling" {
  with_server(() => {
    acme = add_project()
    line = acme.add_line(LineBody { ..paid_retainer, ceiling_cents: 50_000 })
    _ = acme.work(line, "2026-01-12", 900)
    _ = acme.work(line, "2026-02-02", 60)
    for reply in [acme.preview("2026-01-31"), acme.bill("2026-01-31")] {
      expect reply.int_at("total_cents") == 350_000 and reply.text_at("through") == "2026-01-31"
      expect fees_of(reply) == ["2026-01 fee 150000", "2026-02 fee 150000"]
      expect parts(reply, "lines.0.minutes") == [600, 150, 150, 0]
      expect reply.int_at("lines.0.cents") == 50_000
    }

    expect partner().get("/lines/{line}").int_at("billed_cents") == 50_000
  })
}

test "a changed fee is an adjustment on the next invoice, and the last one stays as it was" {
  with_server(() => {
    acme = add_project()
    line = acme.add_line(paid_retainer)
    _ = acme.work(line, "2026-01-12", 900)
    first = acme.bill("2026-01-31")
    expect first.int_at("total_cents") == 400_000

    _ = set_retainer(line, "2026-01", 900, fee_cents: 210_000)
    second = acme.bill("2026-02-28")
    expect second.int_at("total_cents") == 230_000 and second.int_at("lines.0.cents") == -100_000
    expect fees_of(second)
      == ["2026-01 adjustment 60000", "2026-02 adjustment 60000", "2026-03 fee 210000"]
    expect partner().get("/invoices/{first.int_at("id")}").body == first.body
  })
}

test "adjustments that add up to 0 are still invoiced" {
  with_server(() => {
    acme = add_project()
    line = acme.add_line(paid_retainer)
    _ = set_retainer(line, "2026-03", 0)
    expect acme.bill("2026-02-28").int_at("total_cents") == 300_000
    _ = set_retainer(line, "2026-01", 600, fee_cents: 140_000)
    _ = set_retainer(line, "2026-02", 600, fee_cents: 160_000)
    expect listed_fees() == ["0 0 2026-01-01"]

    again = acme.bill("2026-02-28")
    expect again.status() == 201 and again.int_at("total_cents") == 0
    expect fees_of(again) == ["2026-01 adjustment -10000", "2026-02 adjustment 10000"]
  })
}

test "a client is listed again when the next month falls due" {
  with_server(() => {
    acme = add_project()
    _ = acme.add_line(paid_retainer)
    expect listed_fees() == ["{15 * 150_000} 0 2026-01-01"]
    expect acme.bill("2027-01-31").status() == 201 and listed_fees() == ["150000 0 2027-03-01"]
    expect acme.bill("2027-02-28").status() == 201 and is_all_billed()

    scenarios.move_clock(29 * 24h)
    expect is_all_billed()
    scenarios.move_clock(1h)  // It's now March 31 in Kiribati.
    expect listed_fees() == ["150000 0 2027-04-01"]
    expect fees_of(acme.preview()) == ["2027-04 fee 150000"]
  })
}

// ## A line's months

fn months_in(page: Reply) -> List<Text> {
  rows_at(page, "items", ["month", "minutes", "covered_minutes", "fee_cents", "fee_billed_cents"])
}

test "a partner sees what each of a line's months gave and cost" {
  with_server(() => {
    acme = add_project()
    line = acme.add_line(paid_retainer)
    expect set_retainer(line, "2026-03", 720).int_at("retainer.1.fee_cents") == 150_000
    entry = acme.work(line, "2026-03-02", 60)
    expect acme.bill("2026-03-31").int_at("total_cents") == 600_000
    expect is_refused(set_retainer(line, "2026-02", 0), 409, "below_covered")
    expect terms_of(line) == ["2026-01 600 150000", "2026-03 720 150000"]
    expect set_retainer(line, "2026-04", 0).status() == 200
    acme.amend(entry, 30)  // This isn't invoiced yet.

    expect months_in(partner().get("/lines/{line}/months"))[..5] == [
      "2026-01 600 0 150000 150000",
      "2026-02 600 0 150000 150000",
      "2026-03 720 60 150000 150000",
      "2026-04 0 0 0 150000",
      "2026-05 0 0 0 0",
    ]
    expect acme.lead.api.get("/lines/{line}/months").status() == 403
    expect partner().get("/lines/9/months").status() == 404
  })
}

test "a line's months are paged, from its first term to the last that's due" {
  with_server(() => {
    line = add_project().add_line(capped_at(5000))
    path = "/lines/{line}/months"
    expect partner().get(path).body == `{"items":[]}`
    _ = set_retainer(line, "2027-04", 60, fee_cents: 5)
    expect partner().get(path).body == `{"items":[]}`

    _ = set_retainer(line, "2027-01", 30, fee_cents: 2)
    first = partner().get("{path}?limit=2")
    expect months_in(first) == ["2027-01 30 0 2 0", "2027-02 30 0 2 0"]
    rest = "{path}?after={first.text_at("next")}"
    expect months_in(partner().get(rest)) == ["2027-03 30 0 2 0"]
    scenarios.move_clock(30 * 24h)
    expect months_in(partner().get(rest)) == ["2027-03 30 0 2 0", "2027-04 60 0 5 0"]

    _ = set_retainer(line, "0000-01", 10)
    expect months_in(partner().get("{path}?limit=1")) == ["0000-01 10 0 0 0"]
  })
}

// ## Races

test "ten runs at once bill each fee once" {
  set_time_limit(5m)
  with_server(() => {
    acme = add_project()
    _ = acme.add_line(paid_retainer)
    replies = tasks.map_index(10, _ => acme.bill("2026-01-31"))
    expect replies.count(reply => reply.status() == 201) == 1
    expect replies.count(reply => is_refused(reply, 409, "nothing_to_bill")) == 9
    expect test_db.rows("select total_cents from invoice") == [["300000"]]
  })
}

test "a fee that changes during a run is billed by it, or listed after it" {
  with_server(() => {
    acme = add_project()
    line = acme.add_line(paid_retainer)
    replies = simulate(only: [], () => {
      tasks.map_index(2, i => if i == 0 { acme.bill() } else { set_retainer(line, "2027-03", 0) })
    })

    outcome = (replies[0].int_at("total_cents"), listed_fees().join(""))
    expect outcome is (2_100_000, "") | (2_250_000, "-150000 0 2027-03-01")
  })
}

// ## Data from earlier releases

// The retainer stopped for May and June. Its hour in July was covered, and invoiced.
const paused_retainer: Sql = """
  do $$ begin
  insert into line (work_order_id, title, rate_cents) values (1, 'Advice', 20000);
  insert into retainer_term values (1, '2026-01', 600), (1, '2026-05', 0), (1, '2026-07', 1200);
  insert into invoice (client_id, client, number, through, issued_at, total_cents, item_count)
  values (1, 'Acme', 1, '2026-07-31', '2026-08-01T09:00:00Z', 0, 1);
  insert into invoice_line values (1, 1, 'Audit', 'Advice', 20000, 60, 0, 0, 0, 0, 0);
  insert into entry (line_id, consultant_id, day, minutes, note, status, approved_minutes, covered,
    first_invoice_id)
  values (1, 2, '2026-07-06', 60, '', 'approved', 60, 60, 1);
  insert into entry_event (entry_id, account_id, version, status, minutes, note)
  values (1, 1, 1, 'approved', 60, '');
  insert into invoice_item values (1, 1, 1, '2026-07-06', 'Ann', 'work', null, 60, 0, 0, 0);
  end $$
  """

test "a retainer from before there were fees has none, until one is set" {
  with_upgraded_server(paused_retainer, () => {
    expect terms_of(1) == ["2026-01 600 0", "2026-05 0 0", "2026-07 1200 0"] and is_all_billed()
    expect partner().get("/invoices/1").body
      == [
        `{"id":1,"client_id":1,"client":"Acme","number":1,"through":"2026-07-31",`,
        `"issued_at":"2026-08-01T09:00:00.000Z","total_cents":0,"item_count":1,`,
        `"lines":[{"line_id":1,"work_order":"Audit","title":"Advice","rate_cents":20000,`,
        `"minutes":{"covered":60,"charged":0,"held":0,"written_off":0},"cents":0,"still_held":0}]}`,
      ].join("")

    _ = set_retainer(1, "2026-09", 1200, fee_cents: 280_000)
    invoice = stored_project().bill("2026-08-31")
    expect invoice.int_at("total_cents") == 280_000 and fees_of(invoice) == ["2026-09 fee 280000"]
  })
}

// ## Against a model

data OwedFee { line: Int, month: Int, kind: Text, cents: Int }

// The fees that the model has left to bill for its first `due` months, by line and then month.
fn owed_fees(models: Map<Int, FeeModel>, due: Int) -> List<OwedFee> {
  var owed = List<OwedFee>()
  for line, each in models {
    for month in 0..due {
      kind = if each.billed.has(month) { "adjustment" } else { "fee" }
      if each.owed(month) != 0 {
        owed.push(OwedFee { line, month, kind, cents: each.owed(month) })
      }
    }
  }

  owed
}

// Previews and runs billing on the server and in the model, and expects the same fees.
fn Project.bill_fees(self, edit models: Map<Int, FeeModel>, through: Str, due: Int) {
  (preview, invoice, owed) = (@preview(through), @bill(through), owed_fees(models, due))
  if owed.is_empty() {
    expect preview.int_at("total_cents") == 0 and not has_fees(preview)
    expect is_refused(invoice, 409, "nothing_to_bill")
    return
  }

  for reply in [preview, invoice] {
    expect reply.int_at("total_cents") == owed.sum(fee => fee.cents)
    expect rows_at(reply, "fees", ["line_id", "month", "kind", "cents"])
      == owed.map(fee => "{fee.line} {fee_months[fee.month]} {fee.kind} {fee.cents}")
  }

  for fee in owed {
    models[fee.line].billed.get_or_insert(fee.month, 0) += fee.cents
  }
}

test "the server's fees agree with the model" (seed: u64) {
  set_time_limit(5m)
  with_server(() => {
    acme = add_project()
    var rng = random.new(seed)
    var models = Map.of([1, 2], _ => (acme.add_line(capped_at(0)), FeeModel {}))
    for (through, due) in [
      ("2026-09-30", 1),
      ("2026-11-29", 2),
      ("2026-12-31", 4),
      ("2026-12-31", 4),
      ("2027-02-27", 5),
      ("2027-02-28", 6),
      ("2027-03-01", 6),
    ] {
      for step in 0..4 {
        if step == 3 {
          acme.bill_fees(edit models, through, due)
        } else {
          (line, month, minutes) = (models.keys()[rng.below(2)], rng.below(7), rng.below(4))
          fee = if minutes == 0 or rng.below(4) == 0 { none } else { some(rng.below(4) * 100) }
          reply = set_retainer(line, fee_months[month], minutes, fee)
          if models[line].set_term(month, minutes, fee) {
            expect reply.int_at("retainer.size") == models[line].terms.size
          } else {
            expect is_refused(reply, 409, "fee_needed")
          }
        }

        owed = owed_fees(models, 6)
        expect listed_fees().first() == owed
          .map(fee => fee.month)
          .min()
          .map(oldest => { "{owed.sum(fee => fee.cents)} 0 {fee_months[oldest]}-01" })
      }
    }

    for line, each in models {
      expect rows_at(partner().get("/lines/{line}/months"), "items", [
        "month", "fee_cents", "fee_billed_cents",
      ])
        == List.filled_by(
          6,
          at => "{fee_months[at]} {each.fee(at)} {each.fee(at)}",
        )[(each.terms.keys().min() else 6)..]
    }
  })
}

test "two lines that differ only in their fees bill their time alike" (seed: u64) {
  set_time_limit(5m)
  with_server(() => {
    acme = add_project()
    lines = [1, 2].map(_ => acme.add_line(LineBody { ceiling_cents: 3000, hold_days: 2 }))
    var rng = random.new(seed)
    for through in days {
      (month, block) = ("2027-0{1 + rng.below(2)}", rng.below(30))
      expect set_retainer(lines[0], month, block, fee_cents: block * 1000).status()
        == set_retainer(lines[1], month, block, fee_cents: 0).status()
      (day, minutes) = (days[rng.below(days.size)], 1 + rng.below(40))
      for line in lines { _ = acme.work(line, day, minutes) }
      expect acme.bill(through).status() is 201 | 409

      billed = lines.map(line => {
        page = partner().get("/entries?line_id={line}")
        splits = list_at(page, "items").map(entry => parts(entry, "invoiced"))
        (splits, partner().get("/lines/{line}").int_at("billed_cents"))
      })

      expect billed[0] == billed[1]
    }
  })
}
