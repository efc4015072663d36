#!/usr/bin/env python3
"""Takes the largest request that's allowed through every route: 20,000 lines of the most units."""
import concurrent.futures
import time

from service import ADMIN, add_place, get, get_all, post, running, send

MOST = 1_000_000_000
SIZES = [2000] * 9 + [1990]  # With a line for each district, that's 20,000.
SITE_TOKENS = {}


def timed(what, call):
    start = time.monotonic()
    result = call()
    print(f"{what}: {time.monotonic() - start:.2f} s", flush=True)
    return result


def add_district(region_id, item_id, size):
    """Returns its token and the ids of its needs."""
    district_id, district = add_place("district", "office", region_id)
    site_id, site = add_place("site", "site", district_id)
    SITE_TOKENS[site_id] = site
    need = {"item_id": item_id, "urgency": "urgent", "is_additional": True}
    return district, [post(site, "/needs", quantity=MOST - n, **need)["id"] for n in range(size)]


with running():
    item_id = post(ADMIN, "/items", name="tablet", carton_size=1_000_000)["id"]
    region_id, region = add_place("region", "office")
    with concurrent.futures.ThreadPoolExecutor(4) as pool:
        *districts, spare = timed("asking", lambda: list(
            pool.map(lambda size: add_district(region_id, item_id, size), SIZES + [1])))

    too_many = {"item_id": item_id, "need_ids": districts[0][1] + spare[1]}
    assert send(districts[0][0], "POST", "/requests", too_many)[0] == 400

    *parts, spare_part = timed("combining needs", lambda: [
        post(token, "/requests", item_id=item_id, need_ids=ids)["id"]
        for token, ids in districts + [spare]])
    too_many = {"item_id": item_id, "request_ids": parts + [spare_part]}
    assert send(region, "POST", "/requests", too_many)[0] == 409

    whole = timed("combining requests, with stock", lambda: post(
        region, "/requests", item_id=item_id, request_ids=parts, from_stock=MOST))
    assert whole["lines_in_all"] == 20_000
    path = f"/requests/{whole['id']}"

    half = whole["unmet"] // 2
    short = timed("a short delivery", lambda: post(region, f"{path}/deliveries", quantity=half))
    assert (short["distributed"], short["left_over"]) == (half, 0)
    needs = timed("tracing", lambda: get_all(region, f"{path}/needs"))
    assert sum(need["received"] for need in needs) == MOST + half
    fractions = [need["unmet"] / need["quantity"] for need in needs]
    assert max(fractions) - min(fractions) < 2 / MOST

    headings = get(region, f"/distribution-lists?shipment_id={short['id']}")["items"]
    lists = timed("reading the lists", lambda: [
        get(region, f"/distribution-lists/{heading['id']}") for heading in headings])
    assert sum(len(one["entries"]) for one in lists) == 20_000
    assert len(timed("reading lines", lambda: get(region, f"/requests/{parts[0]}"))["lines"]) == 2000

    need = needs[0]
    changed = timed("changing a need", lambda: post(
        SITE_TOKENS[need["site_id"]], f"/needs/{need['id']}/change",
        quantity=need["received"] + 1, urgency="critical"))
    assert changed["unmet"] == 1
    given_up = need["unmet"] - 1

    rest = timed("the rest", lambda: post(region, f"{path}/deliveries", quantity=10**14))
    assert rest["distributed"] == whole["unmet"] - half - given_up == 10**14 - rest["left_over"]
    timed("closing", lambda: [
        post(region, f"{path}/close"), post(districts[0][0], f"/requests/{parts[0]}/close")])
    reopened = timed("reopening", lambda: [
        post(districts[0][0], f"/requests/{parts[0]}/reopen"), post(region, f"{path}/reopen")])
    assert [request["status"] for request in reopened] == ["filled", "filled"]
