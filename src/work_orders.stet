// A client's work orders, each with the lead who approves its time.
import error
import json { Json }
import sql { Row }
import server/db { Page, Tx }
import server/http { Created, SignedIn, Staff }
import server/row
import server/row_ids { Id }
import server/verbs { Verbs }
import ./access { Login, WorkOrders }
import ./accounts
import ./clients
import ./requests { Name, Paging }

pub fn add_routes(edit router: http.Router<Login>) {
  router.change("POST /work-orders", add_work_order)
  router.read("GET /work-orders", list_work_orders)
  router.change("PUT /work-orders/:id/lead", set_lead)
}

pub data WorkOrder is Json, Row { id: Id<WorkOrders>, client_id: Int, title: Text, lead_id: Int }
data NewWorkOrder is Json { client_id: Int, title: Name, lead_id: Int }

fn add_work_order(partner: Staff<Login>, edit tx: Tx, new: NewWorkOrder) -> Created<WorkOrder> {
  _ = clients.find(partner, edit tx, new.client_id)
  _ = accounts.find(partner, edit tx, new.lead_id)
  Created(row.required(tx.execute_one<WorkOrder>("""
    insert into {access.work_orders(partner)} (client_id, title, lead_id)
    values ({new.client_id}, {new.title}, {new.lead_id}) returning *
    """)))
}

data Filter is http.Query { client_id: Int? = none }

fn list_work_orders(_: SignedIn<Login>, filter: Filter, paging: Paging) -> Page<WorkOrder> {
  var rows = access.listed_work_orders()
  if filter.client_id is some(client_id) { rows = rows.where("client_id = {client_id}") }
  db.page<WorkOrder>(rows, "id", paging.page())
}

data NewLead is Json { lead_id: Int }

fn set_lead(partner: Staff<Login>, edit tx: Tx, id: Int, new: NewLead) -> WorkOrder {
  _ = accounts.find(partner, edit tx, new.lead_id)
  error.found(tx.execute_one<WorkOrder>("""
    update {access.work_orders(partner)} set lead_id = {new.lead_id} where id = {id} returning *
    """))
}

pub fn find(edit tx: Tx, id: Int) -> WorkOrder {
  tx.find<WorkOrder>(access.listed_work_orders(), id)
    else fail error.not_found("There's no such work order.")
}
