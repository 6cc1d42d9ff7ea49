// The tables.
import server/db
import server/db_rules
import server/idempotency_sql

pub type Migrations {}

// At startup the server runs any of these that it hasn't run before. To change a table, add a step
// at the end, and never edit one that has run.
pub Migrations is db.Schema {
  steps = [
    // Another app has another id, so neither starts on the other's database.
    db.app_id("4cb3e51fd84b7625"),
    idempotency_sql.create_table,
    db.step(
      "create_account",
      """
        create table account (
          id bigserial primary key,
          name text not null,
          role text not null,
          token_hash bytea unique);
        insert into account (name, role) values ('admin', 'admin')
        """,
    ),
    db.step("create_product", "create table product (name text primary key)"),
    db.step(
      "create_line",
      """
        create table line (id bigserial primary key, name text not null unique);
        create table terminal (
          id bigserial primary key,
          line_id bigint not null references line,
          name text not null,
          liters bigint not null,
          meters bigint not null,
          mix_liters bigint not null);
        create index terminal_by_line on terminal (line_id, id);
        create table batch (
          id bigserial primary key,
          line_id bigint not null references line,
          shipper_id bigint not null references account,
          product text not null references product,
          opening_liters bigint not null);
        create index batch_by_line on batch (line_id, id);
        create index batch_by_shipper on batch (shipper_id, id);
        create table snapshot (
          line_id bigint not null references line,
          at timestamptz not null,
          fill jsonb not null,
          primary key (line_id, at))
        """,
    ),
    db.step(
      "create_tank",
      """
        alter table account
          add terminal_id bigint references terminal,
          add constraint operator_has_terminal check ((role = 'operator') = (terminal_id is not null));
        create table tank (
          id bigserial primary key,
          terminal_id bigint not null references terminal,
          name text not null,
          product text references product,
          mixtures jsonb not null,
          capacity bigint not null,
          level bigint not null default 0 check (level >= 0));
        create index tank_by_terminal on tank (terminal_id, id);
        create table adjustment (
          id bigserial primary key,
          tank_id bigint not null references tank,
          liters bigint not null,
          made_by bigint not null references account,
          made_at timestamptz not null default now())
        """,
    ),
    db.step(
      "create_reading",
      """
        create table reading (
          id bigserial primary key,
          line_id bigint not null references line,
          at timestamptz not null,
          batch_id bigint references batch,
          liters bigint not null,
          recorded_by bigint not null references account);
        create index reading_by_line on reading (line_id, id);
        create index reading_by_batch on reading (batch_id);
        create table delivery (
          id bigserial primary key,
          reading_id bigint not null references reading,
          tank_id bigint not null references tank,
          batch_id bigint not null references batch,
          mixed_with text[] not null,
          liters bigint not null check (liters > 0));
        create index delivery_by_reading on delivery (reading_id);
        create index delivery_by_batch on delivery (batch_id)
        """,
    ),
    db.step("void_reading", "alter table reading add voided_by bigint references account"),
    db_rules.always(
      "reading_balances",
      "reading",
      "liters = (select coalesce(sum(liters), 0) from delivery where reading_id = reading.id)",
    ),
    db.step(
      "create_plan",
      """
        create table plan (line_id bigint primary key references line, body jsonb not null)
        """,
    ),
    // A rule that looked this up in `reading` would be checked again for each of its deliveries.
    db.step("void_delivery", "alter table delivery add is_voided boolean not null default false"),
    db.step(
      "fill_void_delivery",
      """
        update delivery set is_voided = true
        where reading_id in (select id from reading where voided_by is not null)
        """,
    ),
    db_rules.always(
      "reading_voids_deliveries",
      "reading",
      """
        not exists (
          select 1 from delivery
          where reading_id = reading.id and is_voided <> (reading.voided_by is not null))
        """,
    ),
    db.step(
      "index_delivery_by_tank",
      """
        create index concurrently if not exists delivery_by_tank
        on delivery (tank_id) include (liters) where not is_voided
        """,
    ),
    db.step(
      "index_adjustment_by_tank",
      """
        create index concurrently if not exists adjustment_by_tank
        on adjustment (tank_id) include (liters)
        """,
    ),
    db_rules.always(
      "tank_adds_up",
      "tank",
      """
        level = (select coalesce(sum(liters), 0) from adjustment where tank_id = tank.id)
          + (select coalesce(sum(liters), 0) from delivery where tank_id = tank.id and not is_voided)
        """,
    ),
    // The next two say that what was pumped of each batch is in its line or was delivered. This one
    // looks only at the batches in the line, so that it doesn't slow as others pile up. Those fill
    // it, and every reading balances, so the others are owed nothing in all. `batch_not_overdrawn`
    // then leaves each of them at nothing.
    db_rules.always(
      "line_adds_up",
      "line",
      """
        (select coalesce(sum(opening_liters), 0) from batch where line_id = line.id) = (
          select sum(held.liters)
          from (
            select (parcel -> 'batch' ->> 'id')::bigint as id,
              sum((parcel ->> 'liters')::bigint) as liters
            from jsonb_path_query(
              (select fill from snapshot where line_id = line.id order by at desc limit 1),
              '$.sections[*].parcels[*]') parcel
            group by 1) held
          having bool_and(held.liters is not distinct from (
            select batch.opening_liters
              + (select coalesce(sum(liters), 0) from reading
                 where line_id = line.id and batch_id = batch.id and voided_by is null)
              - (select coalesce(sum(delivery.liters), 0)
                 from delivery join reading on reading.id = delivery.reading_id
                 where reading.line_id = line.id and delivery.batch_id = batch.id
                   and not delivery.is_voided)
            from batch where batch.line_id = line.id and batch.id = held.id)))
        """,
    ),
    db_rules.always(
      "batch_not_overdrawn",
      "batch",
      """
        (select coalesce(sum(liters), 0) from delivery where batch_id = batch.id and not is_voided)
          <= opening_liters + (
            select coalesce(sum(liters), 0) from reading
            where batch_id = batch.id and voided_by is null)
        """,
    ),
    // This is only for a new delivery, since a tank's product and mixtures may change later.
    db_rules.on_insert(
      "delivery_fits_tank",
      "delivery",
      """
        exists (
          select 1 from tank
            join terminal on terminal.id = tank.terminal_id
            join reading on reading.line_id = terminal.line_id
            join batch on batch.line_id = terminal.line_id
          where tank.id = new.tank_id and reading.id = new.reading_id and batch.id = new.batch_id
            and case
              when cardinality(new.mixed_with) = 0 then tank.product = batch.product
              else tank.mixtures @> jsonb_build_array(new.mixed_with || batch.product)
            end)
        """,
    ),
    // What the tank was for at the time. It's '' for a tank with no product, and null in older
    // rows.
    db.step("delivery_tank_product", "alter table delivery add tank_product text").ignorable(),
    db.step(
      "terminal_margin",
      """
        alter table terminal
          add before_liters bigint not null default 0 check (before_liters between 0 and liters),
          add after_liters bigint not null default 0 check (after_liters between 0 and liters)
        """,
    ),
    db.step("delivery_margin", "alter table delivery add is_margin boolean not null default false"),
    db_rules.on_insert(
      "delivery_fits_tank_2",
      "delivery",
      """
        exists (
          select 1 from tank
            join terminal on terminal.id = tank.terminal_id
            join reading on reading.line_id = terminal.line_id
            join batch on batch.line_id = terminal.line_id
          where tank.id = new.tank_id and reading.id = new.reading_id and batch.id = new.batch_id
            and not (new.is_margin and cardinality(new.mixed_with) > 0)
            and case
              when cardinality(new.mixed_with) = 0 and not new.is_margin then tank.product = batch.product
              else tank.mixtures @> jsonb_build_array(new.mixed_with || batch.product)
            end)
        """,
    ),
    db_rules.drop("delivery_fits_tank"),
  ]
}
