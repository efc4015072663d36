// The tables, and the rules that the database keeps whichever route or program writes to it.
import server/db
import server/idempotency_sql

pub type Migrations {}

// At startup the server runs any of these that it hasn't run before. To change a table, add a step
// at the end, and never edit one that has run.
pub Migrations is db.Schema {
  steps = [
    // Another app has another id, so neither starts on the other's database.
    db.app_id("e3b867e182858104"),
    idempotency_sql.create_table,
    db.step(
      "create_item",
      """
        create table item (
          id bigserial primary key,
          name text not null unique,
          carton_size bigint not null check (carton_size > 0))
        """,
    ),

    // A place asks the office in `office_id`. `above` has that office and all those over it.
    db.step(
      "create_place",
      """
        create table place (
          id bigserial primary key,
          name text not null,
          kind text not null check (kind in ('site', 'office')),
          office_id bigint references place check (office_id < id),
          above bigint[] not null,
          token_hash bytea unique,
          constraint site_has_office check (kind = 'office' or office_id is not null));
        create index place_by_above on place using gin (above)
        """,
    ),

    // A need is a site's original request.
    db.step(
      "create_need",
      """
        create table need (
          id bigserial primary key,
          site_id bigint not null references place,
          item_id bigint not null references item,
          urgency text not null check (urgency in ('routine', 'urgent', 'critical')),
          quantity bigint not null check (quantity > 0),
          received bigint not null default 0,
          is_withdrawn boolean not null default false,
          unmet bigint not null
            generated always as (case when is_withdrawn then 0 else quantity - received end) stored,
          constraint never_too_much check (received between 0 and quantity));
        create index need_by_site on need (site_id, item_id)
        """,
    ),
  ]
}
