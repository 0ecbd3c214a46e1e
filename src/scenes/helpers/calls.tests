// Calls the server. A helper that isn't given a caller calls as the admin, who is a partner.
import json { Json }
import server/scenarios { Reply, TestClient, as_user }
import ../../main { admin_token }
import ./replies { list_at, parts, rows_at, totals_in }

// ## People

pub fn with_token(name: Str, token: Str) -> TestClient {
  as_user(name).with_header("authorization", "Bearer {token}")
}

pub fn partner() -> TestClient { with_token("admin", admin_token) }

pub data Person { id: Int, api: TestClient }

pub fn admin() -> Person { Person { id: 1, api: partner() } }

// Gives the account a new token.
pub fn sign_in_as(name: Str, id: Int) -> Person {
  Person { id, api: with_token(name, partner().post("/accounts/{id}/token", "").text_at("token")) }
}

pub fn add_person(name: Str, role: Str = "consultant") -> Person {
  body = json.object().put("name", name).put("role", role).finish()
  sign_in_as(name, partner().post("/accounts", body).int_at("id"))
}

// ## Work orders and lines

// A work order, with its client, its lead and a consultant.
pub data Project { client: Int, order: Int, lead: Person, ann: Person }

pub fn add_project(name: Str = "Acme") -> Project {
  (lead, ann) = (add_person("{name}'s lead"), add_person("{name}'s Ann"))
  client = partner().post("/clients", json.object().put("name", name).finish()).int_at("id")
  body = json.object().put("client_id", client).put("title", "Audit").put("lead_id", lead.id)
  Project { client, order: partner().post("/work-orders", body.finish()).int_at("id"), lead, ann }
}

// Adds a work order with the same client and lead.
pub fn Project.add_sibling(self) -> Project {
  body = json.object().put("client_id", @client).put("title", "Tax").put("lead_id", @lead.id)
  Project { ..self, order: partner().post("/work-orders", body.finish()).int_at("id") }
}

pub fn Project.set_lead(self, lead_id: Int) -> Reply {
  partner().put("/work-orders/{@order}/lead", json.object().put("lead_id", lead_id).finish())
}

// These two are bodies as a client sends them. They have no limits, so that a test can send a bad
// one.
pub data Term is Json { from_month: Text, minutes: Int, fee_cents: Int? = none }

pub data LineBody is Json {
  title: Text = "Advice",
  rate_cents: Int = 6000,  // so a minute costs 100 cents
  ceiling_cents: Int? = none,
  retainer: Term? = none,
  hold_days: Int? = none,
}

pub fn capped_at(cents: Int) -> LineBody { LineBody { ceiling_cents: cents } }

pub const free_retainer = LineBody { retainer: Term { from_month: "2027-01", minutes: 100 } }

pub const paid_retainer = LineBody {
  rate_cents: 20_000,
  retainer: Term { from_month: "2026-01", minutes: 600, fee_cents: 150_000 },
}

pub fn Project.post_line(self, line: LineBody) -> Reply {
  partner().post("/work-orders/{@order}/lines", json.encode(line))
}

// Returns the line's id.
pub fn Project.add_line(self, line: LineBody) -> Int { @post_line(line).int_at("id") }

pub fn set_ceiling(line: Int, cents: Int) -> Reply {
  partner().put("/lines/{line}/ceiling", json.object().put("cents", cents).finish())
}

// With none, time is held for ever.
pub fn set_hold(line: Int, days: Int?) -> Reply {
  partner().put("/lines/{line}/hold", `{"days":` + json.encode(days) + "}")
}

pub fn set_retainer(line: Int, from_month: Str, minutes: Int, fee_cents: Int? = none) -> Reply {
  partner().put("/lines/{line}/retainer", json.encode(Term { from_month, minutes, fee_cents }))
}

pub fn terms_of(line: Int) -> List<Text> {
  rows_at(partner().get("/lines/{line}"), "retainer", ["from_month", "minutes", "fee_cents"])
}

// ## Timesheets

pub fn Person.log(self, line: Int, day: Str, minutes: Int, note: Str? = none) -> Reply {
  var body = json.object().put("line_id", line).put("day", day).put("minutes", minutes)
  if note is some(text) { body = body.put("note", text) }
  @api.post("/entries", body.finish())
}

// `verdict` is "approve" or "reject".
pub fn review(api: TestClient, entry: Int, verdict: Str, version: Int = 1) -> Reply {
  api.post("/entries/{entry}/{verdict}", json.object().put("version", version).finish())
}

pub fn correct(api: TestClient, entry: Int, minutes: Int, note: Str? = none) -> Reply {
  var body = json.object().put("minutes", minutes)
  if note is some(text) { body = body.put("note", text) }
  api.post("/entries/{entry}/corrections", body.finish())
}

pub fn Project.approve_all(
  self,
  api: TestClient,
  through: Str = "2026-11-30",
  from: Str? = none,
  consultant: Int? = none,
  minutes: Int? = none,
) -> Reply {
  var body = json.object().put("through", through)
  if from is some(day) { body = body.put("from", day) }
  if consultant is some(id) { body = body.put("consultant_id", id) }
  if minutes is some(seen) { body = body.put("minutes", seen) }
  api.post("/work-orders/{@order}/approve", body.finish())
}

// Logs time and approves it, and returns the entry's id.
pub fn Project.work(self, line: Int, day: Str, minutes: Int) -> Int {
  id = @ann.log(line, day, minutes).int_at("id")
  expect review(@lead.api, id, "approve").status() == 200
  id
}

// Corrects an entry, and approves the correction.
pub fn Project.amend(self, entry: Int, minutes: Int) {
  version = correct(@ann.api, entry, minutes).int_at("version")
  expect review(@lead.api, entry, "approve", version).status() == 200
}

pub fn status_of(entry: Int) -> Text { partner().get("/entries/{entry}").text_at("status") }

pub fn split_of(entry: Int) -> List<Int> { parts(partner().get("/entries/{entry}"), "split") }

pub fn history_of(entry: Int) -> List<Text> {
  fields: [Str] = ["account_id", "status", "version", "minutes"]
  rows_at(partner().get("/entries/{entry}/history"), "items", fields)
}

// A field of each entry that the caller is shown for this query.
pub fn listed(api: TestClient, query: Str, field: Str) -> List<Int> {
  list_at(api.get("/entries?{query}"), "items").map(entry => entry.int_at(field))
}

// ## Billing

pub fn Project.preview(self, through: Str? = none) -> Reply {
  query = through.map(day => "?through={day}") else ""
  partner().get("/clients/{@client}/unbilled{query}")
}

pub fn Project.bill(self, through: Str = "2027-02-28", api: TestClient = partner()) -> Reply {
  api.post("/clients/{@client}/invoices", json.object().put("through", through).finish())
}

// Each of an invoice's items, as its entry, its kind and its four parts.
pub fn items_of(invoice: Reply) -> List<Text> {
  page = partner().get("/invoices/{invoice.int_at("id")}/items")
  list_at(page, "items").map(item => {
    "{item.int_at("entry_id")} {item.text_at("kind")} {parts(item, "minutes")}"
  })
}

pub fn Project.invoiced_cents(self) -> Int {
  page = partner().get("/clients/{@client}/invoices")
  list_at(page, "items").sum(invoice => invoice.int_at("total_cents"))
}

// The id and totals of the client at this place in `GET /unbilled`.
pub fn unbilled(index: Int) -> List<Int> {
  totals_in(list_at(partner().get("/unbilled"), "items")[index])
}

pub fn is_all_billed() -> Bool { partner().get("/unbilled").int_at("items.size") == 0 }

pub fn oldest_unbilled_day() -> Text { partner().get("/unbilled").text_at("items.0.oldest_day") }

// The fees, the credit and the oldest day of each client in `GET /unbilled`.
pub fn listed_fees() -> List<Text> {
  rows_at(partner().get("/unbilled"), "items", ["fee_cents", "credit_cents", "oldest_day"])
}
