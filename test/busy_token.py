#!/usr/bin/env python3
"""The admin replaces tokens while an office's token sends deliveries as fast as it can."""
import concurrent.futures
import threading
import time

from service import ADMIN, add_place, get_all, post, running, send


def add_request(name):
    """Returns the id of the office's request for a new item, which all of its sites need."""
    item_id = post(ADMIN, "/items", name=name, carton_size=12)["id"]
    need_ids = [post(site, "/needs", item_id=item_id, quantity=1000, urgency="urgent")["id"]
                for _, site in sites]
    return post(office, "/requests", item_id=item_id, need_ids=need_ids)["id"]


def keep_delivering(request_id):
    """Returns the ids of the shipments that it recorded before it was turned away."""
    recorded = []
    while not is_over.is_set():
        status, reply = send(office, "POST", f"/requests/{request_id}/deliveries", {"quantity": 1})
        if status == 401:
            break
        assert status == 201, reply
        recorded.append(reply["id"])
    return recorded


def replace(place_id, old_token):
    start = time.monotonic()
    token = post(ADMIN, f"/places/{place_id}/token")["token"]
    seconds = time.monotonic() - start
    print(f"replacing a token: {seconds:.2f} s", flush=True)
    assert seconds < 5
    assert send(old_token, "GET", "/items")[0] == 401
    return token


with running(), concurrent.futures.ThreadPoolExecutor(8) as pool:
    office_id, office = add_place("office", "office")
    sites = [add_place("site", "site", office_id) for _ in range(100)]
    request_ids = list(pool.map(add_request, "abcdefgh"))

    is_over = threading.Event()
    callers = [pool.submit(keep_delivering, request_id) for request_id in request_ids]
    try:
        time.sleep(2)
        replace(*sites[0])
        new_token = replace(office_id, office)
    except BaseException:
        is_over.set()
        raise

    recorded = sorted(id for caller in callers for id in caller.result())
    assert recorded and [one["id"] for one in get_all(new_token, "/shipments")] == recorded
