#!/usr/bin/env python3
"""Two copies of the server share a database, and clerks act on the same needs at the same time."""
import concurrent.futures

from service import ADMIN, PORT, add_place, get_all, post, running, send


def at_once(calls):
    """Sends each (token, path, body) to one copy or the other, and returns what was created."""
    with concurrent.futures.ThreadPoolExecutor(8) as pool:
        sent = [pool.submit(send, token, "POST", path, body, PORT + turn % 2)
                for turn, (token, path, body) in enumerate(calls)]
    replies = [one.result() for one in sent]
    for (_, path, _), (status, reply) in zip(calls, replies):
        assert status in (200 if path.endswith("/change") else 201, 409), reply
    return [reply for status, reply in replies if status == 201]


with running(PORT), running(PORT + 1):
    item_id = post(ADMIN, "/items", name="blanket", carton_size=12)["id"]
    region_id, region = add_place("region", "office")
    parts = []
    for number in range(4):
        district_id, district = add_place(f"district {number}", "office", region_id)
        _, site = add_place(f"site {number}", "site", district_id)
        need_id = post(site, "/needs", item_id=item_id, quantity=100, urgency="urgent")["id"]
        [part] = at_once([(district, "/requests", {"item_id": item_id, "need_ids": [need_id]})] * 6)
        parts.append((district, part["id"]))

    combining = {"item_id": item_id, "request_ids": [part_id for _, part_id in parts]}
    [whole] = at_once([(region, "/requests", combining)] * 6)

    delivery = (region, f"/requests/{whole['id']}/deliveries", {"quantity": 41})
    fills = [(token, f"/requests/{part_id}/stock-fills", {"quantity": 7}) for token, part_id in parts]
    shipments = at_once(([delivery] + fills) * 10)
    assert sum(shipment["source"] == "delivery" for shipment in shipments) == 10
    assert sum(shipment["distributed"] for shipment in shipments) == 400
    assert [need["received"] for need in get_all(region, "/needs")] == [100] * 4

    # Sites lower their needs as deliveries arrive. There's more than enough, even if none succeeds.
    district_id, district = add_place("busy district", "office", region_id)
    sites = [add_place(f"busy site {number}", "site", district_id)[1] for number in range(4)]
    need_ids = [post(site, "/needs", item_id=item_id, quantity=100, urgency="urgent")["id"]
                for site in sites]
    part_id = post(district, "/requests", item_id=item_id, need_ids=need_ids)["id"]
    whole_id = post(region, "/requests", item_id=item_id, request_ids=[part_id])["id"]
    calls = []
    for quantity in range(95, 45, -5):
        calls.append((region, f"/requests/{whole_id}/deliveries", {"quantity": 41}))
        calls += [(site, f"/needs/{need_id}/change", {"quantity": quantity})
                  for site, need_id in zip(sites, need_ids)]
    shipments = at_once(calls)
    needs = get_all(district, "/needs")
    assert len(shipments) == 10 and all(need["received"] == need["quantity"] for need in needs)
    assert sum(one["distributed"] for one in shipments) == sum(need["quantity"] for need in needs)
    assert all(request["unmet"] == 0 for request in get_all(region, "/requests"))
