// These tests run the real server beside an empty database, on a simulated network and a clock that
// starts on 2027-03-01.
import json
import keys { FakeKeys }
import server/db { Schema }
import server/scenarios { Reply, TestClient, anonymous, as_user }
import server/test_db

with scenarios

const admin_token: Str = "the admin's token for tests"

// The test database accepts any client, so its password is empty.
with Keys, KeyChecks =
  FakeKeys.with_keys([("DATABASE_URL", "".bytes), ("ADMIN_TOKEN", admin_token.bytes)])

fn with_server(scene: fn()) { test_db.run(main, database.Migrations.steps, scene) }

fn with_token(name: Str, token: Str) -> TestClient {
  as_user(name).with_header("authorization", "Bearer {token}")
}

fn partner() -> TestClient { with_token("admin", admin_token) }

data Person { id: Int, api: TestClient }

fn add_person(name: Str, role: Str = "consultant") -> Person {
  body = json.object().put("name", name).put("role", role).finish()
  id = partner().post("/accounts", body).int_at("id")
  Person { id, api: with_token(name, partner().post("/accounts/{id}/token", "").text_at("token")) }
}

// ## Accounts and clients

test "only partners hand out tokens, and a new token ends the last one" {
  with_server(() => {
    (ann, pat) = (add_person("ann"), add_person("pat", "partner"))
    expect anonymous().post("/accounts/{ann.id}/token", "").status() == 401
    expect ann.api.post("/accounts/{ann.id}/token", "").status() == 403
    expect pat.api.post("/accounts/{ann.id}/token", "").status() == 201
    expect ann.api.post("/accounts/{ann.id}/token", "").status() == 401
  })
}

test "a partner adds clients, each with its own name" {
  with_server(() => {
    expect add_person("ann").api.post("/clients", `{"name":"Acme"}`).status() == 403
    expect partner().post("/clients", `{"name":"Acme"}`).text_at("name") == "Acme"
    expect partner().post("/clients", `{"name":"Acme"}`).text_at("code") == "name_taken"
    expect partner().post("/clients", `{"name":""}`).status() == 400
  })
}
