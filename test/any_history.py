#!/usr/bin/env python3
"""Whatever Postgres has seen before, a large write reads only a few rows for each of its lines.

Each history leaves it with other statistics, and then it gets a request that's wide in every way.
Rows are counted, since a plan that's too slow at the real size shows in those at a fraction of it.
"""
import time

from service import ADMIN, add_place, get, post, running, skip_without_psql, sql
from trees import add_districts

skip_without_psql()

TABLES = ["place", "need", "request", "line", "shipment", "distribution_list", "handover",
          "consignment"]
WIDE = [{"districts": 500}, {"districts": 1, "sites": 500}, {"districts": 1, "needs": 500},
        {"districts": 1, "requests": 500}]

# How many districts there were, of what shape, and how many deliveries each recorded itself.
HISTORIES = {
    "nothing": (0, {}, 0),
    "one small delivery": (1, {}, 1),
    "many small deliveries": (1, {}, 60),
    "one delivery from each of many offices": (60, {}, 1),
    "one delivery to many sites": (1, {"sites": 300}, 1),
    "one delivery to many needs of a site": (1, {"needs": 300}, 1),
}


def token_for(request_id):
    office_id = get(ADMIN, f"/requests/{request_id}")["office_id"]
    return post(ADMIN, f"/places/{office_id}/token")["token"]


def live_through(districts, shape, deliveries):
    for request_id in add_districts(add_place("office", "office")[0], item_id, districts, **shape):
        district = token_for(request_id)
        for _ in range(deliveries):
            post(district, f"/requests/{request_id}/deliveries", quantity=1)
    sql(f"vacuum analyze {', '.join(TABLES)}")


def add_wide_region():
    """Returns its request."""
    region_id, region = add_place("region", "office")
    parts = []
    for shape in WIDE:
        office_id, office = add_place("office", "office", region_id)
        request_ids = add_districts(office_id, item_id, **shape)
        parts.append(post(office, "/requests", item_id=item_id, request_ids=request_ids)["id"])
    return post(region, "/requests", item_id=item_id, request_ids=parts)


def send_to_wide_requests(verb, order):
    for request_id in sql(f"select id from request where lines_in_all >= 500 order by id {order}"):
        post(token_for(request_id), f"/requests/{request_id}/{verb}")


def deliver_and_lose_half(whole):
    region = token_for(whole["id"])
    shipment = post(region, f"/requests/{whole['id']}/deliveries", quantity=whole["unmet"] // 2)
    own = get(region, f"/consignments?shipment_id={shipment['id']}&limit=1")["items"][0]
    post(region, f"/consignments/{own['id']}/receipt", arrived=shipment["quantity"] // 2)


def rows_read():
    """Counts them by index and by table. A connection reports its own as it ends."""
    while sql("""select pid from pg_stat_activity where datname = current_database()
                 and backend_type = 'client backend' and pid <> pg_backend_pid()"""):
        time.sleep(0.1)
    rows = sql("""select indexrelname, idx_tup_read from pg_stat_user_indexes
                  union all select relname, seq_tup_read from pg_stat_user_tables""")
    return {name: int(count) for name, count in (row.split("|") for row in rows)}


for history, plan in HISTORIES.items():
    sql("drop owned by current_user")
    with running():
        sql(";".join(f"alter table {table} set (autovacuum_enabled = off)" for table in TABLES))
        item_id = post(ADMIN, "/items", name="blanket", carton_size=12)["id"]
        live_through(*plan)
        whole = add_wide_region()

    before = rows_read()
    with running():
        send_to_wide_requests("close", "desc")
        send_to_wide_requests("reopen", "asc")  # It saves what combining does.
        deliver_and_lose_half(whole)

    per_line = {name: (count - before[name]) // whole["lines_in_all"]
                for name, count in rows_read().items()}
    # Postgres may rightly scan a table that has only a few hundred rows, such as the 500 offices' lists.
    too_many = {name: count for name, count in per_line.items()
                if count > (600 if name in TABLES else 50)}
    assert not too_many, f"after {history}, rows read for each line: {too_many}"
