#!/usr/bin/env python3
"""Receipts for the largest delivery: 20,000 lines, each need near the limit and at its own site."""
import time

from service import ADMIN, add_place, get, post, running, skip_without_psql, sql

skip_without_psql()


def timed(what, token, path, **body):
    """Returns the reply, and how long it took."""
    start = time.monotonic()
    reply = post(token, path, **body)
    seconds = time.monotonic() - start
    print(f"{what}: {seconds:.2f} s", flush=True)
    return reply, seconds


def add_district(region_id, item_id):
    """Returns its token and its request. Its sites are inserted directly, which is much quicker."""
    district_id, district = add_place("district", "office", region_id)
    need_ids = sql(f"""
        with site as (
          insert into place (name, kind, office_id, above)
          select 'site', 'site', {district_id}, array[{region_id}, {district_id}]
          from generate_series(1, 1999) returning id)
        insert into need (site_id, item_id, urgency, quantity)
        select id, {item_id}, 'urgent', 1000000000 - id from site returning id""")
    return district, post(district, "/requests", item_id=item_id, need_ids=list(map(int, need_ids)))


def confirm_half(what, token):
    """Returns how many units are missing, and how long the receipt took."""
    [own] = get(token, "/consignments?limit=1")["items"]
    path = f"/consignments/{own['id']}/receipt"
    reply, seconds = timed(what, token, path, arrived=own["due"] // 2)
    return own["due"] - reply["due"], seconds


with running():
    item_id = post(ADMIN, "/items", name="tablet", carton_size=12)["id"]
    region_id, region = add_place("region", "office")
    districts = [add_district(region_id, item_id) for _ in range(10)]
    whole = post(region, "/requests", item_id=item_id,
                 request_ids=[request["id"] for _, request in districts])
    assert whole["lines_in_all"] == 20_000

    quantity = whole["unmet"] - 10**9
    _, delivering = timed("the delivery", region, f"/requests/{whole['id']}/deliveries",
                          quantity=quantity)
    missing, correcting = confirm_half("the region's receipt", region)
    assert correcting < 4 * delivering  # It's about as long, but other scripts run too.
    [spread] = sql("""
        select max(unmet::numeric / quantity) - min(unmet::numeric / quantity) from need""")
    assert float(spread) < 2e-9

    owed = whole["asked"] - (quantity - missing)
    missing += confirm_half("a district's", districts[0][0])[0]
    [site_id] = sql("select max(id) from place")
    missing += confirm_half("a site's", post(ADMIN, f"/places/{site_id}/token")["token"])[0]
    [shipment] = get(region, "/shipments")["items"]
    assert (shipment["distributed"], shipment["missing"]) == (quantity - missing, missing)
    assert get(region, f"/requests/{whole['id']}")["unmet"] == 10**9 + missing
    [short] = get(region, "/requests?is_under_ordered=true")["items"]
    assert (short["id"], short["under_ordered"]) == (whole["id"], 10**9 + missing - owed)
