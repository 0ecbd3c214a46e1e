// What partners see of the work that hasn't been billed.
import json { Json }
import time { Date }
import server/db { Tx }
import server/http { Staff }
import server/verbs { Verbs }
import ./clients
import ./drafts { Subtotal }
import ./entries

pub fn add_routes(edit router: http.Router<Text>) {
  router.with(drafts.limits, group => group.query("GET /clients/:id/unbilled", preview))
}

data Preview is Json { through: Date, total_cents: Int, lines: List<Subtotal> }

// Shows what a billing run would do if it took all of the approved time.
fn preview(partner: Staff<Text>, edit tx: Tx, id: Int) -> Preview {
  _ = clients.find(partner, edit tx, id)
  through = entries.latest_day()
  lines = drafts.for_client(partner, edit tx, id, through).map(draft => draft.subtotal)
  Preview { through, total_cents: lines.sum(line => line.cents), lines }
}
