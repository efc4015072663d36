#!/usr/bin/env python3
"""The largest shipments are recorded while other offices go on working, and nobody is refused."""
import concurrent.futures
import threading
import time

from service import ADMIN, add_place, post, running, skip_without_psql, sql

skip_without_psql()


def add_district(region_id, item_id):
    """Returns the id of its request. Its sites are inserted directly, since that's much quicker."""
    district_id, district = add_place("district", "office", region_id)
    need_ids = sql(f"""
        with site as (
          insert into place (name, kind, office_id, above)
          select 'site', 'site', {district_id}, array[{region_id}, {district_id}]
          from generate_series(1, 1999) returning id)
        insert into need (site_id, item_id, urgency, quantity)
        select id, {item_id}, 'urgent', 1000 from site returning id""")
    return post(district, "/requests", item_id=item_id, need_ids=list(map(int, need_ids)))["id"]


def keep_busy(region_id, item_id, is_over):
    """Takes one small need after another from asking to delivery, in a district of its own."""
    district_id, district = add_place("busy district", "office", region_id)
    _, site = add_place("busy site", "site", district_id)
    while not is_over.wait(0.2):
        need_id = post(site, "/needs", item_id=item_id, quantity=10, urgency="urgent")["id"]
        request_id = post(district, "/requests", item_id=item_id, need_ids=[need_id])["id"]
        assert post(district, f"/requests/{request_id}/deliveries", quantity=12)["left_over"] == 2


with running():
    item_id = post(ADMIN, "/items", name="blanket", carton_size=12)["id"]
    region_id, region = add_place("region", "office")
    elsewhere_id, _ = add_place("another region", "office")
    parts = [add_district(region_id, item_id) for _ in range(10)]
    whole = post(region, "/requests", item_id=item_id, request_ids=parts)["id"]
    sql("analyze place, need, request, line")

    is_over = threading.Event()
    with concurrent.futures.ThreadPoolExecutor(4) as pool:
        clerks = [pool.submit(keep_busy, office_id, item_id, is_over)
                  for office_id in [region_id] + [elsewhere_id] * 3]
        try:
            for kind in ["deliveries", "stock-fills", "deliveries"]:
                start = time.monotonic()
                shipment = post(region, f"/requests/{whole}/{kind}", quantity=10**6)
                assert shipment["distributed"] == 10**6
                print(f"{kind}: {time.monotonic() - start:.2f} s", flush=True)
        finally:
            is_over.set()

    for clerk in clerks:
        clerk.result()
