#!/usr/bin/env python3
"""Two copies of the server take receipts from every level, while stock is handed out as well."""
import concurrent.futures
import random

from service import ADMIN, PORT, add_place, get_all, post, running, send, skip_without_psql, sql

skip_without_psql()


def combine(token, **ids):
    return post(token, "/requests", item_id=item_id, **ids)["id"]


with running(PORT), running(PORT + 1):
    item_id = post(ADMIN, "/items", name="blanket", carton_size=1)["id"]
    region_id, region = add_place("region", "office")
    tokens, districts = {region_id: region}, []
    for _ in range(4):
        district_id, district = add_place("district", "office", region_id)
        sites = dict(add_place("site", "site", district_id) for _ in range(2))
        tokens |= {district_id: district, **sites}
        need_ids = [post(site, "/needs", item_id=item_id, quantity=1000, urgency="urgent")["id"]
                    for site in sites.values()]
        part_id = combine(district, need_ids=need_ids)
        post(district, f"/requests/{part_id}/deliveries", quantity=600)
        post(district, f"/requests/{part_id}/close")
        districts.append((district, [combine(district, need_ids=[one]) for one in need_ids]))

    # A district's first delivery is now under both of the region's requests, which half of the
    # districts reach in the other order.
    wholes = [combine(region, request_ids=[parts[(turn + at) % 2]
                                           for at, (_, parts) in enumerate(districts)])
              for turn in range(2)]
    for whole_id in wholes:
        post(region, f"/requests/{whole_id}/deliveries", quantity=1200)

    consignments = get_all(region, "/consignments")
    calls = []
    for percent in range(95, 45, -5):
        batch = [(tokens[one["place_id"]], f"/consignments/{one['id']}/receipt",
                  {"arrived": one["units"] * percent // 100}) for one in consignments]
        batch += [(token, f"/requests/{part_id}/stock-fills", {"quantity": 3})
                  for token, parts in districts for part_id in parts]
        random.Random(percent).shuffle(batch)
        calls += batch

    with concurrent.futures.ThreadPoolExecutor(8) as pool:
        sent = [pool.submit(send, token, "POST", path, body, PORT + turn % 2)
                for turn, (token, path, body) in enumerate(calls)]
    confirmed = {}
    for status, reply in (one.result() for one in sent):
        assert status < 300 or reply["code"] in ("more_than_due", "already_confirmed"), reply
        if status == 200:
            confirmed[reply["id"]] = min(reply["due"], confirmed.get(reply["id"], reply["due"]))

    needs, shipments = get_all(region, "/needs"), get_all(region, "/shipments")
    consignments = get_all(region, "/consignments")
    assert {one["id"]: one["due"] for one in consignments if one["is_confirmed"]} == confirmed
    for need in needs:
        due = [one["due"] for one in consignments if one["place_id"] == need["site_id"]]
        assert need["received"] == sum(due)

    # Which receipts are refused depends on their order, so more than half may have been lost.
    missing = sum(one["missing"] for one in shipments)
    assert missing >= 4800 // 2
    assert sum(need["received"] for need in needs) + missing == 4800 + 80 * 3
    unmet = {request["id"]: request["unmet"] for request in get_all(region, "/requests")}
    assert sum(unmet[whole_id] for whole_id in wholes) == sum(need["unmet"] for need in needs)

# The server would hide a deadlock, by running that write again.
assert sql("select deadlocks from pg_stat_database where datname = current_database()") == ["0"]
