#!/usr/bin/env python3
"""A delivery through 9,990 districts, and its receipt, on a database that has seen only small ones."""
import time

from service import ADMIN, add_place, get, post, running, skip_without_psql, sql
from trees import add_region

skip_without_psql()


def deliver_small(times):
    for _ in range(times):
        post(office, f"/requests/{small}/deliveries", quantity=1)


def timed(what, path, **body):
    """A call that takes 30 s gets 503, and fails the script."""
    start = time.monotonic()
    reply = post(region, path, **body)
    print(f"{what}: {time.monotonic() - start:.2f} s", flush=True)
    return reply


def received():
    return list(map(int, sql(f"select received from need where id > {need_id} order by id")))


with running():
    item_id = post(ADMIN, "/items", name="blanket", carton_size=12)["id"]
    office_id, office = add_place("office", "office")
    _, site = add_place("site", "site", office_id)
    need_id = post(site, "/needs", item_id=item_id, quantity=10**6, urgency="urgent")["id"]
    small = post(office, "/requests", item_id=item_id, need_ids=[need_id])["id"]
    deliver_small(300)

    region, whole = add_region(item_id, offices=5, districts=1998)
    assert whole["lines_in_all"] == 19_985
    # Postgres would do this by itself within a minute or so.
    sql("analyze place, need, request, line, shipment, distribution_list, handover, consignment")
    deliver_small(40)

    shipment = timed("the delivery", f"/requests/{whole['id']}/deliveries", quantity=200_000)
    assert received() == [21] * 200 + [20] * 9790
    own = get(region, f"/consignments?shipment_id={shipment['id']}&limit=1")["items"][0]
    timed("its receipt", f"/consignments/{own['id']}/receipt", arrived=99_900)
    assert received() == [10] * 9990
