// Partners add accounts, and hand out their tokens.
import error
import json { Json }
import sql { Row }
import server/auth
import server/db { Page, Tx }
import server/http { Created, Staff }
import server/row
import server/verbs { Verbs }
import ./access { Login, Role }
import ./requests { Name, Paging }

pub fn add_routes(edit router: http.Router<Login>) {
  router.change("POST /accounts", add_account)
  router.read("GET /accounts", list_accounts)

  // A token is never stored, so a retry can't be sent the same one. It gets a new one.
  router.change("POST /accounts/:id/token", replace_token, key: :ignored)
}

data NewAccount is Json { name: Name, role: Role }
data Added is Json, Row { id: Int }

fn add_account(partner: Staff<Login>, edit tx: Tx, new: NewAccount) -> Created<Added> {
  accounts = access.locked_accounts(partner, edit tx)
  Created(row.required(tx.execute_one<Added>("""
    insert into {accounts} (name, role) values ({new.name}, {new.role}) returning *
    """)))
}

// The account's last token stops working. `must_change` fails with 404 if no row matches.
fn replace_token(partner: Staff<Login>, edit tx: Tx, id: Int) -> http.Response {
  accounts = access.locked_accounts(partner, edit tx)
  if id == access.admin_id {
    fail error.conflict("That account's token is the ADMIN_TOKEN setting.", code: "admin_token")
  }

  token = auth.new_token()
  tx.must_change("update {accounts} set token_hash = {token.hash} where id = {id}")
  http.json_with_token(201, "token", token)
}

pub data Account is Json, Row { id: Int, name: Text, role: Role }

fn list_accounts(partner: Staff<Login>, paging: Paging) -> Page<Account> {
  db.page<Account>(access.accounts(partner), "id", paging.page())
}

pub fn find(partner: Staff<Login>, edit tx: Tx, id: Int) -> Account {
  tx.find<Account>(access.accounts(partner), id)
    else fail error.not_found("There's no such account.")
}
