// Accounts and their tokens.
import tasks
import server/scenarios { anonymous }
import ../main { with_server }
import ./helpers/calls { add_person, admin, partner, with_token }
import ./helpers/replies { is_refused }

with main

test "only partners hand out tokens, and a new token ends the last one" {
  with_server(() => {
    (ann, pat) = (add_person("ann"), add_person("pat", "partner"))
    expect anonymous().post("/accounts/{ann.id}/token", "").status() == 401
    expect ann.api.post("/accounts/{ann.id}/token", "").status() == 403
    expect pat.api.post("/accounts/{ann.id}/token", "").status() == 201
    expect ann.api.post("/accounts/{ann.id}/token", "").status() == 401
  })
}

test "a call can't end ADMIN_TOKEN, so its account gets no other token" {
  with_server(() => {
    pat = add_person("pat", "partner")
    expect pat.api.post("/accounts/1/token", "").status() == 409
    expect is_refused(partner().post("/accounts/1/token", ""), 409, "admin_token")
  })
}

test "asking for a token twice with one key ends the first token" {
  with_server(() => {
    ann = add_person("ann")
    retrying = partner().with_header("idempotency-key", "for Ann")
    tokens = [1, 2].map(_ => retrying.post("/accounts/{ann.id}/token", "").text_at("token"))
    expect tokens.map(token => with_token("ann", token).get("/clients").status()) == [401, 200]
  })
}

// ## Races

test "a partner who is renewing their own token can still be shut out" {
  with_server(() => {
    pat = add_person("pat", "partner")
    path = "/accounts/{pat.id}/token"
    statuses = tasks.map_index(2, i => {
      if i == 0 {
        return pat.api.with_slow_body(200ms).post(path, `{}`).status()
      }

      scenarios.wait(50ms)
      partner().post(path, "").status()
    })

    expect statuses == [401, 201]
  })
}

type Who = Int where 0 <= it <= 3  // 0 is the admin

type Grant = token_for(Who) | new_account

// Every call signs in at once, with its partner's first token, and then they arrive one by one.
test "a token that has been ended lets nobody in" (calls: [(Who, Grant); 5]) {
  with_server(() => {
    partners = [
      admin(),
      add_person("pat", "partner"),
      add_person("quinn", "partner"),
      add_person("ray", "partner"),
    ]
    replies = tasks.map_index(calls.size, i => {
      (caller, grant) = calls[i]
      api = partners[caller].api.with_slow_body(100ms * (i + 1))
      match grant {
        :token_for(who) => api.post("/accounts/{partners[who].id}/token", `{}`)
        :new_account => api.post("/accounts", `{"name":"Sam","role":"partner"}`)
      }
    })

    var tokens = partners.map(each => List.filled(1, each.api))  // each partner's, oldest first
    for i, (caller, grant) in calls {
      status = if tokens[caller].size > 1 {
        401
      } else if grant is :token_for(0) {
        409
      } else {
        201
      }

      expect replies[i].status() == status
      if grant is :token_for(who) and status == 201 {
        tokens[who].push(with_token("renewed", replies[i].text_at("token")))
      }
    }

    for issued in tokens {
      for at, api in issued {
        expect api.get("/clients").status() == if at == issued.size - 1 { 200 } else { 401 }
      }
    }
  })
}

test "whichever of two calls for a token comes first, the other partner's stands" {
  with_server(() => {
    pat = add_person("pat", "partner")
    callers = [partner(), copy pat.api]
    replies = simulate(only: [], () => {
      tasks.map_index(2, i => callers[i].post("/accounts/{pat.id}/token", ""))
    })

    expect with_token("pat", replies[0].text_at("token")).get("/clients").status() == 200
  })
}
