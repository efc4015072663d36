#!/usr/bin/env python3
"""The largest delivery and its receipt come after Postgres has planned for a handful of rows."""
import time

from service import ADMIN, add_place, get, post, running, skip_without_psql, sql

skip_without_psql()


def add_district(region_id, item_id, size):
    """Returns the id of its request. The needs are inserted directly, since that's much quicker."""
    district_id, district = add_place("district", "office", region_id)
    site_id, _ = add_place("site", "site", district_id)
    need_ids = sql(f"""
        insert into need (site_id, item_id, urgency, quantity)
        select {site_id}, {item_id}, 'urgent', 1000 from generate_series(1, {size}) returning id""")
    return post(district, "/requests", item_id=item_id, need_ids=list(map(int, need_ids)))["id"]


def confirm_half(token, shipment):
    own = get(token, f"/consignments?shipment_id={shipment['id']}")["items"][0]
    post(token, f"/consignments/{own['id']}/receipt", arrived=shipment["quantity"] // 2)


with running():
    item_id = post(ADMIN, "/items", name="blanket", carton_size=12)["id"]
    region_id, region = add_place("region", "office")
    parts = [add_district(region_id, item_id, 1999) for _ in range(10)]
    small = post(region, "/requests", item_id=item_id,
                 request_ids=[add_district(region_id, item_id, 2)])["id"]
    for turn in range(25):
        if turn == 5:
            sql("""vacuum analyze
                place, need, request, line, shipment, distribution_list, handover, consignment""")
        confirm_half(region, post(region, f"/requests/{small}/deliveries", quantity=20))

    # A statement that reads every handover for each row takes minutes, and the request gets a 503.
    large = post(region, "/requests", item_id=item_id, request_ids=parts)["id"]
    for _ in range(2):
        start = time.monotonic()
        shipment = post(region, f"/requests/{large}/deliveries", quantity=10**6)
        assert shipment["distributed"] == 10**6
        print(f"a delivery: {time.monotonic() - start:.2f} s")

    start = time.monotonic()
    confirm_half(region, shipment)
    print(f"a receipt: {time.monotonic() - start:.2f} s")
