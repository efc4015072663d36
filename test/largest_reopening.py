#!/usr/bin/env python3
"""Reopens a request of 20,000 lines, with as many of its own as are allowed, and times that."""
import time

from service import ADMIN, add_place, get, post, running, skip_without_psql, sql

skip_without_psql()


def timed(what, token, path, **body):
    """Returns the reply, and how long it took."""
    start = time.monotonic()
    reply = post(token, path, **body)
    seconds = time.monotonic() - start
    print(f"{what}: {seconds:.2f} s", flush=True)
    return reply, seconds


def add_needs(site_id, count):
    """Returns their ids. They're inserted directly, since that's much quicker."""
    return list(map(int, sql(f"""
        insert into need (site_id, item_id, urgency, quantity)
        select {site_id}, {item_id}, 'urgent', 1000000000 from generate_series(1, {count})
        returning id""")))


def combine(token, **ids):
    return f"/requests/{post(token, '/requests', item_id=item_id, **ids)['id']}"


def close_and_reopen(token, path):
    """Returns how long reopening took."""
    before = get(token, path)
    post(token, f"{path}/close")
    _, seconds = timed(f"reopening {before['lines_in_all']} lines", token, f"{path}/reopen")
    assert get(token, path) == before
    return seconds


with running():
    item_id = post(ADMIN, "/items", name="tablet", carton_size=12)["id"]
    region_id, region = add_place("region", "office")
    district_id, district = add_place("district", "office", region_id)
    site_id, _ = add_place("site", "site", district_id)
    clinic_id, _ = add_place("clinic", "site", region_id)

    need_ids = add_needs(site_id, 18_000)
    parts = [post(district, "/requests", item_id=item_id, need_ids=need_ids[at:at + 18])["id"]
             for at in range(0, 18_000, 18)]
    whole = combine(region, request_ids=parts, need_ids=add_needs(clinic_id, 1000))
    assert get(region, whole)["lines_in_all"] == 20_000

    reopening = close_and_reopen(region, whole)
    shipment, delivering = timed("its delivery", region, f"{whole}/deliveries", quantity=10**12)
    assert shipment["distributed"] == 10**12
    assert max(reopening, close_and_reopen(region, whole)) <= delivering
