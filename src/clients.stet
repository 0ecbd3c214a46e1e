// The firm's clients.
import error
import json { Json }
import sql { Row }
import server/db { Page, Tx }
import server/http { Created, SignedIn, Staff }
import server/row_ids { Id }
import server/verbs { Verbs }
import ./access { Clients, Login }
import ./requests { Name, Paging }

pub fn add_routes(edit router: http.Router<Login>) {
  router.change("POST /clients", add_client)
  router.read("GET /clients", list_clients)
}

pub data Client is Json, Row { id: Id<Clients>, name: Text }
data NewClient is Json { name: Name }

fn add_client(partner: Staff<Login>, edit tx: Tx, new: NewClient) -> Created<Client> {
  added = tx.execute_one<Client>("""
    insert into {access.clients(partner)} (name) values ({new.name})
    on conflict (name) do nothing returning *
    """)
  Created(added else fail error.conflict("Another client has that name.", code: "name_taken"))
}

fn list_clients(_: SignedIn<Login>, paging: Paging) -> Page<Client> {
  db.page<Client>(access.listed_clients(), "id", paging.page())
}

pub fn find(partner: Staff<Login>, edit tx: Tx, id: Int) -> Client {
  tx.find<Client>(access.clients(partner), id) else fail error.not_found("There's no such client.")
}

// Shows that a partner's transaction has locked this client. Only `lock` makes one.
pub check Lock { pub client_id: Int, pub client_name: Text }

// Billing runs and changes to a line's terms take this first, so a client's go one at a time.
// Timesheets don't need it: an approval that a run didn't see is simply on the next invoice.
pub fn lock(partner: Staff<Login>, edit tx: Tx, id: Int) -> Lock {
  client = tx.find_for_update<Client>(access.clients(partner), id)
    else fail error.not_found("There's no such client.")
  Lock { client_id: id, client_name: client.name }
}
