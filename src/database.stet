// The tables, and the rules that the database keeps whichever route or program writes to it.
import server/db
import server/db_rules
import server/idempotency_sql

pub type Migrations {}

// At startup the server runs any of these that it hasn't run before. To change a table, add a step
// at the end, and never edit one that has run.
pub Migrations is db.Schema {
  steps = [
    db.app_id("9ff589ea6337130a"),
    idempotency_sql.create_table,
    db.step(
      "create_account",
      """
        create table account (
          id bigserial primary key,
          name text not null,
          role text not null,
          token_hash bytea unique);
        insert into account (name, role) values ('admin', 'partner')
        """,
    ),
    db.step(
      "create_client",
      "create table client (id bigserial primary key, name text not null unique)",
    ),
    db.step(
      "create_work_order",
      """
        create table work_order (
          id bigserial primary key,
          client_id bigint not null references client,
          title text not null,
          lead_id bigint not null references account);
        create index work_order_by_client on work_order (client_id, id);
        create index work_order_by_lead on work_order (lead_id)
        """,
    ),
    db.step(
      "create_line",
      """
        create table line (
          id bigserial primary key,
          work_order_id bigint not null references work_order,
          title text not null,
          rate_cents bigint not null check (rate_cents > 0),
          ceiling_cents bigint check (ceiling_cents >= 0),
          hold_days integer check (hold_days >= 0));
        create index line_by_work_order on line (work_order_id, id);
        create table retainer_term (
          line_id bigint not null references line,
          from_month text not null,
          minutes integer not null check (minutes >= 0),
          primary key (line_id, from_month))
        """,
    ),
    // A refund is worked out at the line's rate, so that has to be the rate that was charged.
    db_rules.on_update("rate_is_final", "line", "new.rate_cents = old.rate_cents"),
    db.step(
      "create_entry",
      """
        create table entry (
          id bigserial primary key,
          line_id bigint not null references line,
          consultant_id bigint not null references account,
          day date not null,
          version bigint not null default 1,
          minutes integer not null check (minutes between 0 and 1440),
          note text not null,
          status text not null default 'pending' check (status in ('pending', 'approved', 'rejected')),
          approved_minutes integer not null default 0 check (approved_minutes between 0 and 1440));
        create index entry_by_line on entry (line_id, id);
        create index entry_by_consultant on entry (consultant_id, id);
        create index entry_pending on entry (id) where status = 'pending'
        """,
    ),
    // These four parts are what the entry's invoices add up to, so only a billing run moves them.
    db.step(
      "add_invoiced_minutes",
      """
        alter table entry
          add column covered integer not null default 0 check (covered >= 0),
          add column charged integer not null default 0 check (charged >= 0),
          add column held integer not null default 0 check (held >= 0),
          add column written_off integer not null default 0 check (written_off >= 0),
          add column first_invoice_id bigint,
          add column is_unbilled boolean not null generated always as (
            held > 0 or approved_minutes <> covered + charged + held + written_off) stored;
        create index entry_unbilled on entry (line_id) where is_unbilled
        """,
    ),
    db.step(
      "create_invoice",
      """
        create table invoice (
          id bigserial primary key,
          client_id bigint not null references client,
          client text not null,
          number bigint not null,
          through date not null,
          issued_at timestamptz not null default now(),
          total_cents bigint not null,
          item_count bigint not null,
          unique (client_id, number));
        create table invoice_line (
          invoice_id bigint not null references invoice,
          line_id bigint not null references line,
          work_order text not null,
          title text not null,
          rate_cents bigint not null,
          covered bigint not null,
          charged bigint not null,
          held bigint not null,
          written_off bigint not null,
          cents bigint not null,
          still_held bigint not null,
          primary key (invoice_id, line_id));
        create index invoice_line_by_line on invoice_line (line_id);
        create table invoice_item (
          invoice_id bigint not null,
          entry_id bigint not null references entry,
          line_id bigint not null,
          day date not null,
          consultant text not null,
          kind text not null,
          first_invoice_id bigint references invoice,
          covered integer not null,
          charged integer not null,
          held integer not null,
          written_off integer not null,
          primary key (entry_id, invoice_id),
          foreign key (invoice_id, line_id) references invoice_line);
        create index invoice_item_in_order on invoice_item (invoice_id, line_id, day, entry_id);
        alter table entry add foreign key (first_invoice_id) references invoice
        """,
    ),
    db_rules.on_update("invoice_is_final", "invoice", "false"),
    db_rules.on_delete("invoice_is_kept", "invoice", "false"),
    db_rules.on_update("invoice_line_is_final", "invoice_line", "false"),
    db_rules.on_delete("invoice_line_is_kept", "invoice_line", "false"),
    db_rules.on_update("invoice_item_is_final", "invoice_item", "false"),
    db_rules.on_delete("invoice_item_is_kept", "invoice_item", "false"),
    // Since an invoice's count is final and each line has an item, nothing can be added to it
    // later.
    db_rules.always(
      "invoice_is_whole",
      "invoice",
      """
        item_count = (select count(*) from invoice_item where invoice_id = invoice.id)
        and total_cents = (select sum(cents) from invoice_line where invoice_id = invoice.id)
        """,
    ),
    db_rules.always(
      "invoice_line_adds_up",
      "invoice_line",
      """
        (select sum(item.covered) = invoice_line.covered and sum(item.charged) = invoice_line.charged
            and sum(item.held) = invoice_line.held and sum(item.written_off) = invoice_line.written_off
          from invoice_item item
          where item.invoice_id = invoice_line.invoice_id and item.line_id = invoice_line.line_id)
        """,
    ),
    db_rules.always(
      "entry_matches_invoices",
      "entry",
      """
        (select coalesce(sum(item.covered), 0) = entry.covered
            and coalesce(sum(item.charged), 0) = entry.charged
            and coalesce(sum(item.held), 0) = entry.held
            and coalesce(sum(item.written_off), 0) = entry.written_off
          from invoice_item item where item.entry_id = entry.id)
        """,
    ),
    db_rules.always(
      "line_is_within_ceiling",
      "line",
      """
        ceiling_cents is null
        or ceiling_cents >= (select coalesce(sum(cents), 0) from invoice_line where line_id = line.id)
        """,
    ),
    db.step(
      "create_entry_event",
      """
        create table entry_event (
          id bigserial primary key,
          entry_id bigint not null references entry,
          account_id bigint not null references account,
          at timestamptz not null default now(),
          version bigint not null,
          status text not null,
          minutes integer not null,
          note text not null);
        create index entry_event_by_entry on entry_event (entry_id, id)
        """,
    ),
    // The retainer's rule reads items and not entries, so that timesheets never wait for it. This
    // holds an item to its entry's line and day.
    db.step(
      "index_entry_with_day",
      "create unique index concurrently if not exists entry_with_day on entry (id, line_id, day)",
    ),
    db.step(
      "tie_item_to_entry",
      """
        alter table invoice_item drop constraint invoice_item_entry_id_fkey,
          add constraint invoice_item_entry_id_fkey foreign key (entry_id, line_id, day)
            references entry (id, line_id, day)
        """,
    ),
    db.step(
      "index_covered_items",
      """
        create index concurrently if not exists invoice_item_covered on invoice_item (line_id)
        where covered <> 0
        """,
    ),
    db_rules.always(
      "line_is_within_retainer",
      "line",
      """
        not exists (
          select 1
          from (
            select to_char(item.day, 'YYYY-MM') as month, sum(item.covered) as minutes
            from invoice_item item where item.line_id = line.id and item.covered <> 0 group by 1) used
          where used.minutes > coalesce((
            select term.minutes from retainer_term term
            where term.line_id = line.id and term.from_month <= used.month
            order by term.from_month desc limit 1), 0))
        """,
    ),
    // The ceiling's rule goes by the cents, so they have to be the price of what was charged.
    db_rules.always(
      "line_is_billed_at_its_rate",
      "line",
      """
        (select coalesce(sum(cents) = div(sum(charged) * line.rate_cents + 30, 60), true)
          from invoice_line where line_id = line.id)
        """,
    ),
    // An entry's history says who approved it, so these rules tie the entry to that.
    db_rules.on_update("entry_event_is_final", "entry_event", "false"),
    db_rules.on_delete("entry_event_is_kept", "entry_event", "false"),
    db_rules.always(
      "entry_matches_last_approval",
      "entry",
      """
        approved_minutes = coalesce((
          select event.minutes from entry_event event
          where event.entry_id = entry.id and event.status = 'approved'
          order by event.id desc limit 1), 0)
        """,
    ),
    db_rules.always(
      "entry_is_reviewed_by_another",
      "entry",
      """
        not exists (
          select 1 from entry_event event
          where event.entry_id = entry.id and event.status <> 'pending'
            and event.account_id = entry.consultant_id)
        """,
    ),
    // A request can break this one, if the lead is replaced while it's under way.
    db_rules.on_insert(
      "reviewer_is_lead_or_partner",
      "entry_event",
      """
        new.status = 'pending'
        or exists (select 1 from account where account.id = new.account_id and account.role = 'partner')
        or exists (
          select 1 from entry
          join line on line.id = entry.line_id
          join work_order on work_order.id = line.work_order_id
          where entry.id = new.entry_id and work_order.lead_id = new.account_id)
        """,
      message: "You don't lead that work order any more.",
    ),
    // It needn't be the last approval, since another may have come during the run. Checking once
    // for each invoice is quicker than a rule on each entry.
    db_rules.on_insert(
      "invoice_is_of_approved_time",
      "invoice",
      """
        not exists (
          select 1 from invoice_item item join entry on entry.id = item.entry_id
          where item.invoice_id = new.id and not exists (
            select 1 from entry_event event
            where event.entry_id = entry.id and event.status = 'approved'
              and event.minutes = entry.covered + entry.charged + entry.held + entry.written_off))
        """,
    ),
    // ADMIN_TOKEN signs in as this account, and an account has one token at a time.
    db.step(
      "admin_has_no_token",
      """
        update account set token_hash = null where id = 1;
        alter table account add constraint admin_has_no_token check (id <> 1 or token_hash is null)
        """,
    ),
    // src/marks.stet explains this column.
    db.step(
      "add_may_owe_credit",
      """
        alter table retainer_term add column may_owe_credit boolean not null default false;
        alter table retainer_term alter column may_owe_credit set default true
        """,
    ),
    db.step(
      "mark_terms_with_room",
      """
        update retainer_term set may_owe_credit = true
        where (line_id, from_month) in (
          select used.line_id, block.from_month
          from (
            select line_id, to_char(day, 'YYYY-MM') as month, sum(covered) as minutes
            from entry group by 1, 2 having sum(charged) > 0) used
          cross join lateral (
            select term.from_month, term.minutes from retainer_term term
            where term.line_id = used.line_id and term.from_month <= used.month
            order by term.from_month desc limit 1) block
          where used.minutes < block.minutes)
        """,
    ),
    db.step(
      "index_billed_entries",
      """
        create index concurrently if not exists entry_billed on entry (line_id, day)
        where (covered > 0 or charged > 0)
        """,
    ),
    db.step(
      "index_entry_by_day",
      "create index concurrently if not exists entry_by_day on entry (consultant_id, day)",
    ),
    db.step(
      "add_term_fee",
      """
        alter table retainer_term
          add column fee_cents bigint not null default 0 check (fee_cents >= 0),
          add constraint term_may_have_fee check (fee_cents = 0 or (minutes > 0 and from_month >= '2000-01'))
        """,
    ),
    db.step("add_fee_count", "alter table invoice add column fee_count bigint not null default 0"),
    db.step(
      "create_invoice_fee",
      """
        create table invoice_fee (
          invoice_id bigint not null references invoice,
          line_id bigint not null references line,
          work_order text not null,
          title text not null,
          month text not null,
          cents bigint not null check (cents <> 0),
          kind text not null,
          primary key (line_id, month, invoice_id));
        create index invoice_fee_by_invoice on invoice_fee (invoice_id)
        """,
    ),
    db_rules.on_update("invoice_fee_is_final", "invoice_fee", "false"),
    db_rules.on_delete("invoice_fee_is_kept", "invoice_fee", "false"),
    // Without their count, fees that cancel out could be added to an invoice later.
    db_rules.always(
      "invoice_is_whole_with_fees",
      "invoice",
      """
        item_count + fee_count > 0
        and item_count = (select count(*) from invoice_item where invoice_id = invoice.id)
        and fee_count = (select count(*) from invoice_fee where invoice_id = invoice.id)
        and total_cents = (select coalesce(sum(cents), 0) from invoice_line where invoice_id = invoice.id)
          + (select coalesce(sum(cents), 0) from invoice_fee where invoice_id = invoice.id)
        """,
    ),
    db_rules.drop("invoice_is_whole"),
    // src/marks.stet explains this column.
    db.step(
      "add_fee_settled_before",
      "alter table retainer_term add column fee_settled_before text",
    ),
    // Each month on a new invoice is due, and comes to its agreed fee with the earlier invoices.
    db_rules.on_insert(
      "invoice_is_of_agreed_fees",
      "invoice",
      """
        not exists (
          select 1
          from (
            select fee.line_id, fee.month, sum(fee.cents) as cents from invoice_fee fee
            where fee.line_id in (select line_id from invoice_fee where invoice_id = new.id)
            group by fee.line_id, fee.month having bool_or(fee.invoice_id = new.id)) billed
          where billed.month > to_char(new.through + 1, 'YYYY-MM') or billed.cents <> coalesce((
            select term.fee_cents from retainer_term term
            where term.line_id = billed.line_id and term.from_month <= billed.month
            order by term.from_month desc limit 1), 0))
        """,
    ),
    db.step(
      "version_is_reviewed_once",
      """
        create unique index concurrently if not exists version_is_reviewed_once
        on entry_event (entry_id, version) where status <> 'pending'
        """,
    ),
    // So that a run reads neither a closed line's history nor the firm's backlog to find these.
    db.step(
      "index_lowered_entries",
      """
        create index concurrently if not exists entry_being_lowered on entry (line_id)
        where status = 'pending' and minutes < approved_minutes
        """,
    ),
    // A term of 0 minutes can remove a fee that no invoice has, and a restart has to know of it.
    db.step(
      "add_pause_removed_fee",
      "alter table line add column pause_removed_fee boolean not null default false",
    ),
  ]
}
