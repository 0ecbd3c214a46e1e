// Reads a reply that a test already has. None of these calls the server.
import server/scenarios { Reply }

pub fn is_refused(reply: Reply, status: Int, code: Str) -> Bool {
  reply.status() == status and reply.text_at("code") == code
}

// Each item of the list at `path`, to be read as if it were a reply's whole body.
pub fn list_at(reply: Reply, path: Str) -> List<Reply> {
  List.filled_by(Size(reply.int_at("{path}.size")), i => {
    Reply { ..reply, body: reply.json_at("{path}.{i}") }
  })
}

// Each item of the list at `path`, as these fields with spaces between them.
pub fn rows_at(reply: Reply, path: Str, fields: [Str]) -> List<Text> {
  list_at(reply, path).map(item => fields.map(field => item.text_at(field)).join(" "))
}

// The minutes at `path` that are covered, charged, held and written off.
pub fn parts(reply: Reply, path: Str) -> List<Int> {
  ["covered", "charged", "held", "written_off"].map(part => reply.int_at("{path}.{part}"))
}

// The three numbers that a work order's approval replies with.
pub fn tally(reply: Reply) -> List<Int> {
  expect reply.status() == 200
  ["approved", "minutes", "still_pending"].map(field => reply.int_at(field))
}

// The preview's `awaiting_review`, which is never sent empty.
pub fn awaiting_in(preview: Reply) -> List<Int> {
  expect preview.status() == 200
  if not preview.body.contains("awaiting_review") { return [] }
  ids = list_at(preview, "awaiting_review").map(id => id.int_at(""))
  expect not ids.is_empty()
  ids
}

pub fn fees_of(reply: Reply) -> List<Text> { rows_at(reply, "fees", ["month", "kind", "cents"]) }

pub fn has_fees(reply: Reply) -> Bool { reply.body.contains(`"fees"`) }

// One client's id and totals, from an item of `GET /unbilled`.
pub fn totals_in(item: Reply) -> List<Int> {
  fields = ["client_id", "pending_minutes", "held_minutes", "held_cents", "credit_cents"]
  fields.map(field => item.int_at(field))
}
