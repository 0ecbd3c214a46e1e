// The firm's clients.
import error
import json { Json }
import sql { Row }
import server/db { Tx }
import server/http { Created, Staff }
import server/row_ids { Id }
import server/verbs { Verbs }
import ./access { Clients }
import ./accounts { Name }

pub fn add_routes(edit router: http.Router<Text>) { router.change("POST /clients", add_client) }

pub data Client is Json, Row { id: Id<Clients>, name: Text }
data NewClient is Json { name: Name }

fn add_client(partner: Staff<Text>, edit tx: Tx, new: NewClient) -> Created<Client> {
  added = tx.execute_one<Client>("""
    insert into {access.clients(partner)} (name) values ({new.name})
    on conflict (name) do nothing returning *
    """)
  Created(added else fail error.conflict("Another client has that name.", code: "name_taken"))
}
