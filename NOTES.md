# Notes

## Open questions about the spec
- Should every route refuse a query name that it doesn't have? The ticket asks that only of lists,
  so the others still ignore their query. `POST /needs/1/withdraw?quantity=5` withdraws all of it.

## Rules that must always hold
1. Every unit of a shipment is received, left over or missing, exactly once, even when receipts are
   repeated or come at once with other writes. Each office passes on exactly what it was handed,
   less what's missing.
2. No site gets more than it still needs, even if it changes its need as a shipment comes.
3. Rounding up to cartons never earns anyone a larger share, and nor does lowering a need's quantity.
4. Nothing is requested twice: a need belongs to only one open combined request, and its shortfall
   stays there. Changing a need never puts anything on order a second time. What a site still lacks
   after a loss is open again, in one request at most.
5. When a shipment is shared out, nobody is passed over for a need that's less urgent, or just as
   urgent and better supplied, and nothing is left over while someone in the request is short.
6. A delivery, any use of stock or an additional need counts once, however often and however late
   it's sent again.
7. A place sees only its own records and those of the places under it, and acts only for itself.
8. What a place has confirmed is never taken back from above.
9. If nothing else has happened since, correcting a shipment to N leaves every site with what a
   shipment of N would have given it.
10. Closing a request and reopening it straight away leaves everything as it was.
11. Reopening never changes what any site has received.
12. Nothing that a token's holder does can stop the admin from ending that token.
13. Whatever a site still lacks is waiting to be combined, still to come, or shown as
    `under_ordered`. That figure is 0 unless a receipt has reported a loss.
14. A call that's refused for its body or its query changes nothing.

## Other rules
- Urgency comes strictly first: a need gets nothing until every more urgent one in the same request
  is met.
- The unmet fraction is each need's, and not its site's. It's what the need still lacks over its
  present quantity.
- A site's second need for an item that it's still short of gets 409 `already_asked`, unless it's
  marked `is_additional`.
- A repeat of a need with its key gets 201 with that need: as first answered for a day, and then as
  it now stands. That key with another item, quantity, urgency or `is_additional` than was first
  asked gets 409 `key_reused`. Needs that were stored before keys were kept have only their first day.
- A need's urgency may go up or down, even after combining. Later shipments go by it, and earlier
  lists stay as they are.
- A need's quantity may stay or go down, but not below what it has received (409 `already_received`).
  More is an additional need (409 `more_than_asked`), even if it was first asked for. The units given
  up count as withdrawn, in every request that holds the need.
- A withdrawn need can't be changed (409 `withdrawn`), but one that's met can.
- An office combines only what's still unmet, from the places that ask it directly. A place's office
  never changes.
- Rounding is carried upward: a region adds up what its districts asked for, rounding included, and
  rounds again.
- A lower request counts for its `unmet` plus its `rounding`, even if a loss has made that more than
  it asked. `asked` and `from_stock` record the moment of combining, and later stock fills are
  shipments.
- While a request is held by a higher one, it can't be closed or take a delivery (409
  `already_combined`), since those goods are counted above. Its office can still fill it from stock.
- A shortfall can be combined again only once its request is closed.
- A closed request holds nothing, so its `needs` are empty. Its `lines` still say what it combined.
- A reopened request holds all that's on its lines again, even what's met or withdrawn, and nothing
  else. Its `unmet` is what those sites need now. Its other figures stay, and no stock is used again.
- Only a closed request can be reopened (409 `not_closed`). It's refused while another request holds
  anything on its lines (409 `already_combined`), or else while a lower request on them is closed
  (409 `lower_request_closed`). It's refused whole, even if that line lacks nothing, since a receipt
  can make it short again.
- Stock is shared by the same rule as a delivery, and can't be more than the sites still need (409
  `more_than_needed`). The service keeps no inventory.
- A delivery may be more than was asked for, even to a filled request. What's left over stays with
  the office that recorded it. A closed request takes no goods (409 `closed`).
- A repeat of a shipment with its key gets it as first answered for a day, and then as it now
  stands, and restores nothing. That key with another shipment gets 409 `key_reused`. After a day, a
  repeat of combining with stock gets a 409.
- A shipment that was stored before keys were kept counts once only for its first day. If it's sent
  again after that, it counts again, despite rule 6.
- For its first day, a key's repeat has to have the same body, byte for byte, or gets 409 `key_reused`.
- Units count as received once they're on a list, until a receipt takes them back.
- A place can send a receipt at any time, even after closing. It can repeat or lower it, but never
  raise it (409 `more_than_due`).
- A receipt takes units back until the sites at or under the place hold no more of that shipment
  than arrived. So a loss that's already reported lower down isn't counted again, even if it was
  another.
- The recording office's receipt counts what's left over too, and takes that first. A lower place's
  loss isn't made good from it.
- Each unit comes off the least urgent need, then the one with the smallest unmet fraction once it
  has lost that unit, then the newest. Needs are judged as they now stand, and a withdrawn one as if
  it weren't. None loses more than it holds of that shipment.
- A receipt takes nothing at or under a lower place that's confirmed, and gets 409
  `already_confirmed` if the rest isn't enough.
- What a need loses is unmet again in every request that holds it now, or else it's waiting. A
  withdrawn need stays withdrawn. Closed requests and other shipments don't change.
- An entry's `missing` goes by the needs that it served then, whichever request holds them now.
- A distribution list has an entry for each need or request that was short, even if it gets nothing.
  An office whose sites lacked nothing gets no list, unless it recorded the shipment.
- While a place's write is being saved, those over it and under it wait to write about the same item.
  For the largest shipment, or a receipt for it, that's a few seconds.
- A crowd of writers waiting behind the largest shipment, or its receipts, can hold up other regions
  for a few seconds, even for reads. It doesn't hold up replacing a token.
- A need is for at most 10^9 units, a carton 10^6 and a shipment 10^14. A request has at most 2,000
  lines of its own, and 20,000 with those under it (409 `too_many_lines`).
- A body of over 64 KiB gets 413, even on a route that takes none.
- There are no quotas. A site can add any number of needs, and an office any number of shipments.
- An admin sets up the places and the items, and each site and office has one token.
- Calls that were under way when their token was replaced may still finish. That includes any that
  were waiting for their turn, which they do for up to 30 s. Later ones get 401.
- Ids are counted for all places together, so a new one tells how many records there are. A share of
  a short delivery also tells a little of what the others in the same request need.
