// What the tests of several subjects begin with.
import tasks
import server/scenarios { Reply }
import ./calls {
  LineBody, Person, Project, Term, add_person, add_project, admin, is_all_billed, sign_in_as,
}

// The days that tests draw from. The model knows each by its place here.
pub const days: List<Text> = ["2027-01-30", "2027-01-31", "2027-02-01", "2027-02-02", "2027-02-03"]

// All but the last are due on the scene's first day.
pub const fee_months: List<Text> = [
  "2026-10", "2026-11", "2026-12", "2027-01", "2027-02", "2027-03", "2027-04",
]

// Ann and Bob have logged four entries on two lines, and all are pending.
pub data Team { project: Project, bob: Person, line: Int, entries: List<Int> }

pub fn add_team() -> Team {
  (project, bob) = (add_project(), add_person("bob"))
  lines =
    [1, 2].map(_ => project.add_line(LineBody { rate_cents: 12_000, ceiling_cents: 1_000_000 }))
  logged = [
    project.ann.log(lines[0], "2026-11-02", 120),
    project.ann.log(lines[1], "2026-11-06", 60),
    project.ann.log(lines[0], "2026-11-09", 90),
    bob.log(lines[0], "2026-11-03", 30),
  ]
  Team { project, bob, line: lines[0], entries: logged.map(reply => reply.int_at("id")) }
}

// Returns a line whose retainer covered a first entry of 600 minutes, and which charged a second of
// 300, with those entries.
pub fn add_invoiced_line(project: Project) -> (Int, Int, Int) {
  retainer = Term { from_month: "2026-01", minutes: 600 }
  line = project.add_line(LineBody { rate_cents: 20_000, retainer })
  (first, second) = (project.work(line, "2026-03-02", 600), project.work(line, "2026-03-09", 300))
  expect project.bill("2026-03-31").int_at("total_cents") == 100_000 and is_all_billed()
  (line, first, second)
}

// The project that `with_upgraded_server` has stored.
pub fn stored_project() -> Project {
  Project { client: 1, order: 1, lead: admin(), ann: sign_in_as("ann", 2) }
}

// Call this before a race, with a call that leaves the race's outcome open. Making it `count` times
// at once gives the server a connection to the database for each racer, so that none gets ahead
// while another connects.
pub fn open_connections(count: Size, call: concurrent fn(Int) -> Reply) {
  _ = tasks.map_index(count, i => call(i))
}
