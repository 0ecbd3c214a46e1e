// The tables, and the rules that the database keeps whichever route or program writes to it.
import server/db
import server/idempotency_sql

pub type Migrations {}

// At startup the server runs any of these that it hasn't run before. To change a table, add a step
// at the end, and never edit one that has run.
pub Migrations is db.Schema {
  steps = [
    db.app_id("9ff589ea6337130a"),
    idempotency_sql.create_table,
    db.step(
      "create_account",
      """
        create table account (
          id bigserial primary key,
          name text not null,
          role text not null,
          token_hash bytea unique);
        insert into account (name, role) values ('admin', 'partner')
        """,
    ),
    db.step(
      "create_client",
      "create table client (id bigserial primary key, name text not null unique)",
    ),
    db.step(
      "create_work_order",
      """
        create table work_order (
          id bigserial primary key,
          client_id bigint not null references client,
          title text not null,
          lead_id bigint not null references account);
        create index work_order_by_client on work_order (client_id, id);
        create index work_order_by_lead on work_order (lead_id)
        """,
    ),
  ]
}
