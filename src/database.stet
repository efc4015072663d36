// The tables, and the rules that the database keeps whichever route or program writes to it.
import server/db
import server/db_rules
import server/idempotency_sql

pub type Migrations {}

// At startup the server runs any of these that it hasn't run before. To change a table, add a step
// at the end, and never edit one that has run.
pub Migrations is db.Schema {
  steps = [
    // Another app has another id, so neither starts on the other's database.
    db.app_id("e3b867e182858104"),
    idempotency_sql.create_table,
    db.step(
      "create_item",
      """
        create table item (
          id bigserial primary key,
          name text not null unique,
          carton_size bigint not null check (carton_size > 0))
        """,
    ),

    // A place asks the office in `office_id`. `above` has that office and all those over it.
    db.step(
      "create_place",
      """
        create table place (
          id bigserial primary key,
          name text not null,
          kind text not null check (kind in ('site', 'office')),
          office_id bigint references place check (office_id < id),
          above bigint[] not null,
          token_hash bytea unique,
          constraint site_has_office check (kind = 'office' or office_id is not null));
        create index place_by_above on place using gin (above)
        """,
    ),

    // A need is a site's original request.
    db.step(
      "create_need",
      """
        create table need (
          id bigserial primary key,
          site_id bigint not null references place,
          item_id bigint not null references item,
          urgency text not null check (urgency in ('routine', 'urgent', 'critical')),
          quantity bigint not null check (quantity > 0),
          received bigint not null default 0,
          is_withdrawn boolean not null default false,
          unmet bigint not null
            generated always as (case when is_withdrawn then 0 else quantity - received end) stored,
          constraint never_too_much check (received between 0 and quantity));
        create index need_by_site on need (site_id, item_id)
        """,
    ),

    // A combined request has a line for each need and each lower request (a part) that it rolled
    // together. Lines are history. What holds a need or a part now is one column of its own row,
    // `request_id` or `parent_id`, so it can't be in two at once.
    db.step(
      "create_request",
      """
        create table request (
          id bigserial primary key,
          office_id bigint not null references place,
          item_id bigint not null references item,
          parent_id bigint references request check (parent_id > id),
          combined bigint not null,
          from_stock bigint not null check (from_stock >= 0),
          carton_size bigint not null check (carton_size > 0),
          asked bigint not null check (asked % carton_size = 0),
          rounding bigint not null check (rounding between 0 and asked),
          unmet bigint not null check (unmet >= 0),
          lines_in_all bigint not null,
          is_closed boolean not null default false,
          status text not null generated always as
            (case when is_closed then 'closed' when unmet = 0 then 'filled' else 'open' end) stored,
          constraint closed_is_loose check (parent_id is null or not is_closed));
        create index request_by_office on request (office_id, item_id);
        create index request_by_parent on request (parent_id);
        create index place_by_office on place (office_id);

        alter table need add column request_id bigint references request;
        create index need_by_request on need (request_id);

        create table line (
          id bigserial primary key,
          request_id bigint not null references request,
          place_id bigint not null references place,
          need_id bigint references need,
          part_id bigint references request,
          quantity bigint not null check (quantity > 0),
          check ((need_id is null) <> (part_id is null)),
          unique (need_id, request_id),
          unique (part_id, request_id));
        create index line_by_request on line (request_id, id)
        """,
    ),
    db_rules.always(
      "held_until_closed",
      "line",
      """
        exists (select 1 from request where request.id = line.request_id and request.is_closed)
          <> (exists (select 1 from need
                      where need.id = line.need_id and need.request_id = line.request_id)
            or exists (select 1 from request part
                       where part.id = line.part_id and part.parent_id = line.request_id))
        """,
    ),
    db_rules.always(
      "unmet_adds_up",
      "request",
      """
        is_closed or unmet =
          (select coalesce(sum(need.unmet), 0) from need where need.request_id = request.id)
          + (select coalesce(sum(part.unmet), 0) from request part where part.parent_id = request.id)
        """,
    ),

    // A shipment is goods that an office shares among one of its requests' needs. Each office on
    // the way has a distribution list, whose entries are the handovers.
    db.step(
      "create_shipment",
      """
        create table shipment (
          id bigserial primary key,
          request_id bigint not null references request,
          office_id bigint not null references place,
          item_id bigint not null references item,
          source text not null check (source in ('delivery', 'stock')),
          quantity bigint not null check (quantity > 0),
          distributed bigint not null check (distributed >= 0),
          left_over bigint not null check (left_over >= 0),
          recorded_at timestamptz not null default now(),
          constraint nothing_is_lost check (distributed + left_over = quantity));
        create index shipment_by_request on shipment (request_id, id);
        create index shipment_by_office on shipment (office_id, id);

        create table distribution_list (
          id bigserial primary key,
          shipment_id bigint not null references shipment,
          office_id bigint not null references place,
          item_id bigint not null references item,
          units bigint not null,
          unique (shipment_id, office_id));
        create index distribution_list_by_office on distribution_list (office_id, id);

        create table handover (
          id bigserial primary key,
          shipment_id bigint not null,
          office_id bigint not null,
          to_id bigint not null references place,
          need_id bigint references need,
          part_id bigint references request,
          units bigint not null check (units >= 0),
          still_unmet bigint not null check (still_unmet >= 0),
          check ((need_id is null) <> (part_id is null)),
          foreign key (shipment_id, office_id) references distribution_list (shipment_id, office_id),
          unique (need_id, shipment_id),
          unique (part_id, shipment_id));
        create index handover_by_office on handover (shipment_id, office_id);
        create index handover_by_recipient on handover (shipment_id, to_id)
        """,
    ),
    db_rules.always(
      "sites_get_what_is_distributed",
      "shipment",
      """
        distributed = (select coalesce(sum(units), 0) from handover
                       where handover.shipment_id = shipment.id and handover.need_id is not null)
        """,
    ),
    db_rules.always(
      "office_passes_on_what_it_gets",
      "distribution_list",
      """
        units = (select coalesce(sum(given.units), 0) from handover given
                 where given.shipment_id = distribution_list.shipment_id
                   and given.office_id = distribution_list.office_id)
        and units = (select coalesce(sum(got.units), 0) from handover got
                     where got.shipment_id = distribution_list.shipment_id
                       and got.to_id = distribution_list.office_id)
          + (select coalesce(sum(shipment.distributed), 0) from shipment
             where shipment.id = distribution_list.shipment_id
               and shipment.office_id = distribution_list.office_id)
        """,
    ),
    db_rules.always(
      "received_adds_up",
      "need",
      "received = (select coalesce(sum(units), 0) from handover where handover.need_id = need.id)",
    ),

    // `never_too_much` goes by a need's quantity. This goes by what it still lacks, which
    // is nothing once it's withdrawn, and can't be raised to make room.
    db_rules.on_update(
      "need_gets_only_what_it_lacks",
      "need",
      "new.received - old.received <= old.unmet and new.unmet <= old.unmet",
    ),

    // A handover goes to the place that asked, from the office whose request holds that need or
    // part. That request is the shipment's own, or has a handover too, and so on up to the top.
    //
    // This isn't one of db_rules, because no one key ties these tables together, and every write
    // to any of them would then have to take turns. It fails with the same code as those do.
    //
    // Postgres keeps the plans that it made while the tables were small, and runs them for each of
    // 20,000 rows. So scans are off, and each lookup is worded so that only one index fits it.
    db.step(
      "handover_follows_the_links",
      """
        create function check_handover() returns trigger language plpgsql
        set enable_seqscan = off as $$
        declare
          holder_id bigint;
        begin
          if new.need_id is not null then
            select case when site_id = new.to_id and unmet = new.still_unmet and not is_withdrawn
              then request_id end into holder_id from need where id = new.need_id;
          else
            select case when office_id = new.to_id and unmet = new.still_unmet
              then parent_id end into holder_id from request where id = new.part_id;
          end if;

          if (select office_id from request where id = holder_id) = new.office_id
            and (exists (select 1 from handover where (part_id, shipment_id)
                         between (holder_id, new.shipment_id) and (holder_id, new.shipment_id))
              or (select request_id from shipment where id = new.shipment_id) = holder_id)
          then
            return null;
          end if;

          raise using errcode = '23R01', constraint = 'handover_follows_the_links';
        end $$;
        create constraint trigger handover_follows_the_links after insert on handover
          deferrable initially deferred for each row execute function check_handover()
        """,
    ),
    db_rules.on_update("handover_is_final", "handover", "false"),

    // What's delivered for a request that's held by a higher one is counted up there.
    db_rules.on_insert(
      "shipment_fits_its_request",
      "shipment",
      """
        exists (
          select 1 from request
          where request.id = new.request_id and not request.is_closed
            and request.office_id = new.office_id and request.item_id = new.item_id
            and (new.source = 'stock' or request.parent_id is null)
            and (new.left_over = 0 or (new.source = 'delivery' and request.unmet = 0)))
        """,
    ),

    // The hash of the idempotency key that a shipment was sent with, if it had one.
    db.step(
      "shipment_counts_once",
      """
        alter table shipment add column key_hash bytea;
        create unique index shipment_counts_once on shipment (office_id, key_hash)
        """,
    ),

    // A need keeps what it first asked for. The trigger comes before the fill, so that no need is
    // missed if an older build is still adding them.
    db.step(
      "add_first_asked",
      """
        alter table need add column first_quantity bigint, add column first_urgency text;
        create function keep_first_asked() returns trigger language plpgsql as $$
        begin
          new.first_quantity = new.quantity;
          new.first_urgency = new.urgency;
          return new;
        end $$;
        create trigger keep_first_asked before insert on need
          for each row execute function keep_first_asked()
        """,
    ),
    db.step(
      "fill_first_asked",
      "update need set first_quantity = quantity, first_urgency = urgency where first_quantity is null",
    ),
    db.step(
      "require_first_asked",
      "alter table need alter first_quantity set not null, alter first_urgency set not null",
    ),

    // How a need was sent. Both are null for one that an older build stored.
    db.step(
      "need_counts_once",
      """
        alter table need add column is_additional boolean, add column key_hash bytea,
          add constraint additional_need_has_a_key check (key_hash is not null or not is_additional);
        create unique index need_counts_once on need (site_id, key_hash)
        """,
    ),

    // `shipment_counts_once` can't know a repeat that has no key.
    db_rules.on_insert("shipment_has_a_key", "shipment", "new.key_hash is not null"),

    // A consignment is one place's part of a shipment. The database adds them as the shipment is
    // committed, so that none is missed if an older build is still recording shipments.
    db.step(
      "create_consignment",
      """
        create table consignment (
          id bigserial primary key,
          shipment_id bigint not null references shipment,
          place_id bigint not null references place,
          item_id bigint not null,
          units bigint not null check (units > 0),
          due bigint not null,
          is_confirmed boolean not null default false,
          constraint never_more_due check (due between 0 and units),
          unique (shipment_id, place_id));
        create index consignment_by_place on consignment (place_id, id);

        create function consign(goods shipment) returns void language sql
        set enable_seqscan = off as $$
          insert into consignment (shipment_id, place_id, item_id, units, due)
          select goods.id, place_id, goods.item_id, units, units
          from (select goods.office_id, goods.quantity
                union all
                select to_id, sum(units) from handover
                where shipment_id = goods.id and units > 0 group by to_id) sent (place_id, units)
          order by place_id
        $$;
        create function consign_new_shipment() returns trigger language plpgsql as $$
        begin
          perform consign(new);
          return null;
        end $$;
        create constraint trigger consign_new_shipment after insert on shipment
          deferrable initially deferred for each row execute function consign_new_shipment()
        """,
    ),
    db.step(
      "consign_old_shipments",
      """
        select consign(shipment) from shipment
        where not exists (select 1 from consignment where shipment_id = shipment.id) order by id
        """,
    ),

    // What receipts have taken back is `missing`. A shipment's `distributed` and `left_over` fall
    // by that much, but lists and handovers keep their `units`.
    db.step(
      "add_shipment_missing",
      """
        alter table shipment add column missing bigint not null default 0,
          drop constraint nothing_is_lost,
          add constraint nothing_is_lost check (distributed + left_over + missing = quantity)
        """,
    ),
    db.step(
      "add_list_missing",
      "alter table distribution_list add column missing bigint not null default 0",
    ),
    db.step(
      "add_handover_missing",
      """
        alter table handover add column missing bigint not null default 0,
          add constraint loses_only_what_it_got check (missing between 0 and units)
        """,
    ),
    db_rules.on_insert("shipment_starts_whole", "shipment", "new.missing = 0"),
    db_rules.on_update(
      "shipment_only_loses",
      "shipment",
      """
        new.quantity = old.quantity
          and new.distributed <= old.distributed and new.left_over <= old.left_over
        """,
    ),

    // Each of these five takes over from a rule that allowed for no losses.
    db_rules.always(
      "sites_hold_what_is_distributed",
      "shipment",
      """
        (select shipment.distributed = coalesce(sum(handover.units - handover.missing), 0)
           and shipment.missing >= coalesce(sum(handover.missing), 0)
         from handover where handover.shipment_id = shipment.id and handover.need_id is not null)
        """,
    ),
    db_rules.drop("sites_get_what_is_distributed"),
    db_rules.always(
      "office_passes_on_what_it_has",
      "distribution_list",
      """
        (units, missing) =
          (select coalesce(sum(given.units), 0), coalesce(sum(given.missing), 0) from handover given
           where given.shipment_id = distribution_list.shipment_id
             and given.office_id = distribution_list.office_id)
        and units - missing = (select coalesce(sum(got.units - got.missing), 0) from handover got
                               where got.shipment_id = distribution_list.shipment_id
                                 and got.to_id = distribution_list.office_id)
          + (select coalesce(sum(shipment.distributed), 0) from shipment
             where shipment.id = distribution_list.shipment_id
               and shipment.office_id = distribution_list.office_id)
        """,
    ),
    db_rules.drop("office_passes_on_what_it_gets"),
    db_rules.always(
      "received_adds_up_after_losses",
      "need",
      """
        received =
          (select coalesce(sum(units - missing), 0) from handover where handover.need_id = need.id)
        """,
    ),
    db_rules.drop("received_adds_up"),
    db_rules.on_update(
      "need_gets_no_more_than_it_lacks",
      "need",
      """
        new.received - old.received <= old.unmet and new.quantity <= old.quantity
          and (new.is_withdrawn or not old.is_withdrawn)
        """,
    ),
    db_rules.drop("need_gets_only_what_it_lacks"),
    db_rules.on_update(
      "handover_only_loses",
      "handover",
      """
        new.missing > old.missing
          and (new.id, new.shipment_id, new.office_id, new.to_id, new.need_id, new.part_id,
               new.units, new.still_unmet)
            is not distinct from (old.id, old.shipment_id, old.office_id, old.to_id, old.need_id,
               old.part_id, old.units, old.still_unmet)
        """,
    ),
    db_rules.drop("handover_is_final"),

    // A shipment only loses, so this need only be checked as a receipt is saved. As one of db_rules
    // it would also run for each new handover, which adds a second to the largest delivery.
    db.step(
      "nobody_holds_more_than_arrived",
      """
        create function check_receipt() returns trigger language plpgsql
        set enable_seqscan = off as $$
        begin
          if new.due >= (select coalesce(sum(units - missing), 0) from handover
                         where shipment_id = new.shipment_id and to_id = new.place_id)
            + (select case when office_id = new.place_id then distributed + left_over else 0 end
               from shipment where id = new.shipment_id)
          then
            return null;
          end if;

          raise using errcode = '23R01', constraint = 'nobody_holds_more_than_arrived';
        end $$;
        create constraint trigger nobody_holds_more_than_arrived after update on consignment
          deferrable initially deferred for each row when (new.is_confirmed)
          execute function check_receipt()
        """,
    ),
    db_rules.on_update(
      "receipt_is_never_raised",
      "consignment",
      "new.due <= old.due and (new.is_confirmed or not old.is_confirmed)",
    ),

    // A row that refers to a place locks its keys until the commit, and such locks can overlap for
    // ever. Postgres takes any unique column for a key, unless its index is partial.
    db.step(
      "token_is_not_a_key",
      """
        alter table place drop constraint place_token_hash_key;
        create unique index place_token_hash_key on place (token_hash) where token_hash is not null
        """,
    ),

    // Postgres picks an index by what earlier shipments were like. Any that has `shipment_id` can
    // look as good as the right one, and each line's check then reads the whole shipment. But it
    // can't use one that `is not null` unless a lookup names that column, so now only one fits
    // each.
    db.step(
      "index_handover_from_office",
      """
        create index concurrently if not exists handover_from_office
        on handover (shipment_id, office_id) where office_id is not null
        """,
    ),
    db.step(
      "index_handover_to_place",
      """
        create index concurrently if not exists handover_to_place
        on handover (shipment_id, to_id) where to_id is not null
        """,
    ),
    db.step(
      "index_handover_for_need",
      """
        create unique index concurrently if not exists handover_for_need
        on handover (need_id, shipment_id) where need_id is not null
        """,
    ),
    db.step(
      "index_handover_for_part",
      """
        create unique index concurrently if not exists handover_for_part
        on handover (part_id, shipment_id) where part_id is not null
        """,
    ),

    // This is for what does read a whole shipment: `consign`, `sites_hold_what_is_distributed` and
    // a receipt.
    db.step(
      "index_handover_by_shipment",
      """
        create index concurrently if not exists handover_by_shipment
        on handover (shipment_id)
        where shipment_id is not null and (units > 0 or need_id is not null)
        """,
    ),

    // `check_handover` is as it was, but with a lookup that `handover_for_part` fits.
    db.step(
      "use_new_handover_indexes",
      """
        drop index handover_by_office, handover_by_recipient;
        alter table handover drop constraint handover_need_id_shipment_id_key,
          drop constraint handover_part_id_shipment_id_key;

        create or replace function check_handover() returns trigger language plpgsql
        set enable_seqscan = off as $$
        declare
          holder_id bigint;
        begin
          if new.need_id is not null then
            select case when site_id = new.to_id and unmet = new.still_unmet and not is_withdrawn
              then request_id end into holder_id from need where id = new.need_id;
          else
            select case when office_id = new.to_id and unmet = new.still_unmet
              then parent_id end into holder_id from request where id = new.part_id;
          end if;

          if (select office_id from request where id = holder_id) = new.office_id
            and (exists (select 1 from handover
                         where part_id = holder_id and shipment_id = new.shipment_id)
              or (select request_id from shipment where id = new.shipment_id) = holder_id)
          then
            return null;
          end if;

          raise using errcode = '23R01', constraint = 'handover_follows_the_links';
        end $$
        """,
    ),

    // A check of one line may look for it among all of its request's. These let it find it there
    // without reading the others.
    db.step(
      "index_need_in_request",
      "create index concurrently if not exists need_in_request on need (request_id, id)",
    ),
    db.step(
      "index_request_in_parent",
      "create index concurrently if not exists request_in_parent on request (parent_id, id)",
    ),
    db.step(
      "index_line_in_request",
      "create index concurrently if not exists line_in_request on line (request_id, need_id, part_id)",
    ),
    db.step("drop_need_by_request", "drop index concurrently if exists need_by_request"),
    db.step("drop_request_by_parent", "drop index concurrently if exists request_by_parent"),
    db.step("drop_line_by_request", "drop index concurrently if exists line_by_request"),
  ]
}
