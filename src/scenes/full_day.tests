// A person's day has at most 1,440 minutes.
import random
import sql
import tasks
import server/test_db
import ../main { with_server, with_upgraded_server }
import ./helpers/calls { add_person, add_project, capped_at, correct, partner, review }
import ./helpers/replies { is_refused }
import ./helpers/setups { open_connections, stored_project }

with main

test "a person's day has at most 1,440 minutes, across all clients" {
  with_server(() => {
    (acme, bolt) = (add_project(), add_project("Bolt"))
    (ann, bob) = (acme.ann, bolt.ann)
    (line, other) = (acme.add_line(capped_at(5000)), bolt.add_line(capped_at(5000)))
    expect ann.log(line, "2026-03-02", 900).status() == 201
    second = ann.log(other, "2026-03-02", 540).int_at("id")
    expect is_refused(ann.log(line, "2026-03-02", 1), 409, "day_full")
    expect partner().get("/entries").int_at("items.size") == 2
    expect ann.log(line, "2026-03-03", 1440).status() == 201
    expect bob.log(line, "2026-03-02", 1440).status() == 201

    expect review(bolt.lead.api, second, "reject").status() == 200
    expect ann.log(other, "2026-03-02", 540).status() == 201
    expect is_refused(correct(ann.api, second, 1), 409, "day_full")
  })
}

test "a correction counts toward its consultant's day, and only makes room once it's approved" {
  with_server(() => {
    acme = add_project()
    line = acme.add_line(capped_at(5000))
    (long, short) = (acme.work(line, "2026-03-02", 900), acme.work(line, "2026-03-02", 540))
    paths = ["/entries/{short}", "/entries/{short}/history"]
    before = paths.map(path => partner().get(path).body)
    expect is_refused(correct(partner(), short, 541), 409, "day_full")
    expect paths.map(path => partner().get(path).body) == before

    expect correct(acme.ann.api, long, 600).status() == 200
    expect is_refused(acme.ann.log(line, "2026-03-02", 300), 409, "day_full")
    expect review(acme.lead.api, long, "approve", 2).status() == 200
    expect acme.ann.log(line, "2026-03-02", 300).status() == 201
  })
}

test "any other refusal comes before that of a full day" {
  with_server(() => {
    acme = add_project()
    (ann, line) = (acme.ann, acme.add_line(capped_at(5000)))
    (id, _) = (acme.work(line, "2026-03-02", 900), acme.work(line, "2026-03-02", 540))
    expect ann.log(9, "2026-03-02", 1).status() == 404
    expect ann.log(line, "2026-03-02", 1441).status() == 400
    expect correct(ann.api, id, 1441).status() == 400
    expect correct(acme.lead.api, id, 901).status() == 403
    expect correct(add_person("bo").api, id, 901).status() == 404

    // This note is only refused when it's saved.
    for (path, body) in [
      ("/entries", `{"line_id":1,"day":"2026-03-02","minutes":1,"note":"\u0000"}`),
      ("/entries/1/corrections", `{"minutes":901,"note":"\u0000"}`),
    ] {
      expect ann.api.post(path, body).status() == 400
    }
  })
}

// ## Races

test "of ten entries of 480 minutes that are sent at once, three fit in the day" {
  set_time_limit(5m)
  with_server(() => {
    ann = add_person("ann")
    lines = List.filled_by(10, i => add_project("Client {i}").add_line(capped_at(5000)))
    replies = tasks.map_index(10, i => ann.log(lines[i], "2026-03-02", 480))
    expect replies.count(reply => reply.status() == 201) == 3
    expect replies.count(reply => is_refused(reply, 409, "day_full")) == 7
  })
}

test "two people's corrections at once can't both have a day's last room" {
  set_time_limit(5m)
  with_server(() => {
    acme = add_project()
    line = acme.add_line(capped_at(5000))
    ids = [1, 2].map(_ => acme.work(line, "2026-03-02", 600))
    callers = [copy acme.ann.api, add_person("pat", "partner").api]
    open_connections(2, i => correct(callers[i], ids[i], 600))
    replies = simulate(only: [], () => tasks.map_index(2, i => correct(callers[i], ids[i], 840)))
    expect replies.count(reply => is_refused(reply, 409, "day_full")) == 1
    expect test_db.rows("select sum(minutes) from entry") == [["1440"]]
  })
}

// ## Data from earlier releases

// Ann has two approved entries of 1,440 minutes and a pending one of 60, all on one day.
const long_day: Sql = """
  do $$ begin
  insert into line (work_order_id, title, rate_cents, ceiling_cents) values (1, '', 6000, 1000000);
  insert into entry (line_id, consultant_id, day, minutes, note, status, approved_minutes)
  values (1, 2, '2026-03-02', 1440, '', 'approved', 1440),
    (1, 2, '2026-03-02', 1440, '', 'approved', 1440), (1, 2, '2026-03-02', 60, '', 'pending', 0);
  insert into entry_event (entry_id, account_id, version, status, minutes, note)
  select id, 1, 1, status, minutes, '' from entry;
  end $$
  """

test "a day that was already too long can be reviewed, billed and cut, but not added to" {
  with_upgraded_server(long_day, () => {
    acme = stored_project()
    ann = acme.ann
    expect review(partner(), 3, "approve").status() == 200
    expect acme.bill("2026-03-31").int_at("total_cents") == 294_000
    expect correct(ann.api, 1, 1000).status() == 200
    expect is_refused(ann.log(1, "2026-03-02", 1), 409, "day_full")

    // Until the cut is approved, going back on it doesn't raise the day's sum.
    expect correct(ann.api, 1, 1440).status() == 200
    expect is_refused(correct(ann.api, 3, 61), 409, "day_full")
  })
}

// ## Against a model

data Logged { day: Int, approved: Int = 0, awaiting: Int? = none }

fn day_sum(logged: Map<Int, Logged>, day: Int) -> Int {
  logged.values()
    .filter(each => each.day == day)
    .sum(each => max(each.approved, each.awaiting else 0))
}

// Day 2 begins too long, and day 3 begins empty.
test "a day refuses just what would raise it above 1,440 minutes" (seed: u64) {
  set_time_limit(5m)
  with_upgraded_server(long_day, () => {
    ann = stored_project().ann
    var rng = random.new(seed)
    var logged = Map.of_pairs([
      (1, Logged { day: 2, approved: 1440 }),
      (2, Logged { day: 2, approved: 1440 }),
      (3, Logged { day: 2, awaiting: 60 }),
    ])
    for _ in 0..40 {
      (id, minutes) = (logged.keys()[rng.below(logged.size)], rng.below(4) * 360 + rng.below(2))
      var next = copy logged, day = logged[id].day
      reply = if logged[id].awaiting is some(awaiting) and rng.below(2) == 0 {
        verdict = ["approve", "approve", "reject"][rng.below(3)]
        if verdict == "approve" { next[id].approved = awaiting }
        next[id].awaiting = none
        review(partner(), id, verdict, ann.api.get("/entries/{id}").int_at("version"))
      } else if minutes == 0 or rng.below(3) > 0 {
        next[id].awaiting = minutes
        correct(if rng.below(2) == 0 { ann.api } else { partner() }, id, minutes)
      } else {
        day = 2 + rng.below(2)
        added = ann.log(1, "2026-03-0{day}", minutes)
        next[if added.status() == 201 { added.int_at("id") } else { 0 }] = Logged {
          day,
          awaiting: minutes,
        }

        added
      }

      if day_sum(next, day) > max(day_sum(logged, day), 1440) {
        expect is_refused(reply, 409, "day_full")
      } else {
        expect reply.status() is 200 | 201
        logged = next
      }
    }

    // However the day's sum is worked out, approving all that's left mustn't bill over 24 hours.
    for id, each in logged {
      if each.awaiting is none { continue }
      version = ann.api.get("/entries/{id}").int_at("version")
      expect review(partner(), id, "approve", version).status() == 200
    }

    expect test_db.rows("select day from entry group by day having sum(approved_minutes) > 1440")
      .all(row => row == ["2026-03-02"])
  })
}
