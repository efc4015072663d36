"""Builds large requests for the scripts beside this file, mostly in SQL, which is much quicker."""
from service import add_place, post, sql


def add_districts(office_id, item_id, districts, sites=1, needs=1, requests=1):
    """Each district has so many sites, each with so many needs for 100 in each of so many requests.
    Returns the ids of those requests."""
    size = sites * needs
    return list(map(int, sql(f"""
        with district as (
          insert into place (name, kind, office_id, above)
          select 'district', 'office', id, above || id from place, generate_series(1, {districts})
          where id = {office_id} returning *),
        site as (
          insert into place (name, kind, office_id, above)
          select 'site', 'site', id, above || id from district, generate_series(1, {sites})
          order by id returning *),
        part as (
          insert into request (office_id, item_id, combined, from_stock, carton_size, asked,
            rounding, unmet, lines_in_all)
          select id, {item_id}, {100 * size}, 0, 1, {100 * size}, 0, {100 * size}, {size}
          from district, generate_series(1, {requests}) order by id returning *),
        held as (
          insert into need (site_id, item_id, urgency, quantity, request_id)
          select site.id, {item_id}, 'urgent', 100, part.id
          from site join part using (office_id), generate_series(1, {needs})
          order by site.id returning *),
        lines as (
          insert into line (request_id, place_id, need_id, quantity)
          select request_id, site_id, id, quantity from held)
        select id from part order by id""")))


def add_region(item_id, offices, **shape):
    """Returns its token and its request, which holds all that its offices' districts ask for."""
    region_id, region = add_place("region", "office")
    parts = []
    for _ in range(offices):
        office_id, office = add_place("office", "office", region_id)
        request_ids = add_districts(office_id, item_id, **shape)
        parts.append(post(office, "/requests", item_id=item_id, request_ids=request_ids)["id"])
    return region, post(region, "/requests", item_id=item_id, request_ids=parts)
