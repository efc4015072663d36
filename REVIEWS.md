# Reviews
Each is as it was written. Since then the bug and gaps 1, 11 and 12 have been dealt with, and the
owner has settled 8 as built. The others stay as they are, and NOTES.md admits 7, 13 and 14.

## 2027-01-09, at 9499805: no bug found

### What was tried, on the built program and Postgres
- 18,000 random writes of every kind, on 200 trees of up to six offices, against a new model that
  shares and takes back one unit at a time. Every refusal, need, request, consignment and entry
  agreed, and each place's lists had only its own records and those under it.
- 24 callers at once on two copies, one of which was killed five times, with retries. Each of the
  3,275 shipments counted once and the totals added up. There was no deadlock and no 5xx.
- Strangers, other places' ids, replaced tokens, odd names and numbers, keys that were reused or
  whose day's record was gone, and the README's example.
- About 20,000 lines through 500, 1,000 and 10,000 districts, also on stale plans and 30 deliveries
  in a row. A delivery took 4 to 7 s, and a receipt for half of it 4 to 10 s. A chain of 3,000
  offices took 2 s and 4 s. Longer chains weren't tried.

### For the owner to decide
Each of these was seen. The documents allow it, but it could hurt someone. The worst come first.
Sites A and B ask district D, which asks region R. Needs are urgent, and cartons hold 12.

1. **Stock that's lost isn't ordered, and isn't listed as waiting.** A asks for 40. D combines it
   with `from_stock` 28, and R combines that, so both ask for 12. A's receipt says that 0 came. Both
   requests now have `unmet` 40 and `asked` 12, nothing is waiting anywhere, and A's new need gets
   409 `already_asked`. Someone has to notice, then close both and combine again. Should a request
   show that it orders too little?
2. **A site can move ahead by withdrawing and asking again.** A and B each have 30 of 60. A withdraws
   and asks for 30, which needs no `is_additional`. D combines that, and R combines both requests.
   Of R's delivery of 16, A gets 15 and B 1, where each would have had 8. D has also asked for A's
   30 twice. Should the new need count what the withdrawn one received?
3. **A site can also move ahead by raising its urgency,** with no office's consent. A asks for 40 and
   B for 20, and D delivers 60. A, whose need is met, changes it to `critical`. D's receipt for 40
   then takes all 20 from B. Should a loss go by the urgency at the time of the shipment?
4. **A mistaken receipt can't be put right.** A gets 40 and types 4. Its receipt for 40 gets 409
   `more_than_due`, and 36 stay missing for good. The other way round, if A confirms 40 when only 30
   reached D, D's receipt gets 409 `already_confirmed` and the request stays `filled`, until A lowers
   its own. Should an office or the admin be able to correct one?
5. **Two losses can count as one.** D delivers 40 to A and 20 to B. A reports 30, and D then reports
   that 50 reached it. Only 10 are missing, even if A's were lost after D's. B is on record as having
   all 20 until it sends a receipt too.
6. **Asking again before sending the receipt orders twice.** A's 40 are on a list but never come. It
   asks for 40 again, which is accepted since the first need counts as met, and D combines that. A's
   receipt for 0 then leaves 40 unmet in each of two open requests. Should that be flagged?
7. **The largest shipment can hold up every region.** While R's was being saved, 40 of its sites
   sent a need for that item. They took all the database connections, so a site in another region
   waited 5.7 s, even to read. NOTES.md names only the places over and under R as waiting. Of eight
   such deliveries sent at once, three got 503 after 30 s, and weren't saved.
8. **One line that has moved on stops a reopening** (the open question in NOTES.md). D closes a
   request for A and B, and combines and fills A's need anew. Reopening gets 409 `already_combined`,
   so the first order can't take a truck for B until the filled request is closed.
9. **A late copy of a close undoes a reopening,** if it has no key. Close, reopen and the same close
   again leave the request closed, and its needs free to be ordered again. Should closing need a key?

The README's warning about tiny needs is accurate: 100 needs for one each got 99 of 100 units.

## 2027-01-09, at 3ba8792: one bug

### Bug: a place's token can't be replaced while its holder keeps sending deliveries
- **Input.** Office D has 100 sites, and each asks for 1,000 of each of 8 items. D combines them
  into one request for each item. Eight callers with D's token, one for each request, send
  deliveries of 1, each with a new key and as soon as the last is answered. Meanwhile the admin
  sends `POST /places/D/token`.
- **The right answer** is 201 once the writes under way have ended, and then 401 for the old token.
  README.md says that this "ends its last", and it's the admin's only way to stop a stolen token.
- **What it did.** The admin waited 30 s and got 503, and the old token still worked. It recorded
  2,632 more deliveries in that time, so whoever has it can stay in and go on making up shipments.
  The server wasn't overloaded: each delivery took about 0.1 s, and the admin added an item in
  0.03 s. Once the callers stopped, replacing the token worked at once.
- **Also seen.** Replacing the token of one of D's sites fails in the same way. So did two tries in
  a row with 4 callers and 500 sites, 6 and 200, or 12 and 50. With 12 and 20 it got through after
  9 s, and with 3 and 500 after 2 s. A site that only sends needs couldn't hold up its own.

### What else was tried, on the built program and Postgres, with nothing wrong
- Upgrades from the builds at 983e310 and 573c981, with 120,000 entries stored, while the old copy
  took deliveries. Each took 3 s and every shipment got its consignments. Receipts and reopening
  worked on the old records. The older of the two then answers 500 to deliveries, and saves nothing.
- The largest delivery, with the caller hanging up at five moments and the database's connections
  cut at four. Each retry counted once. After a dump and a restore, the records were the same, and
  a repeat, a delivery and a receipt all worked.
- 1,000 sites' receipts for one shipment, 12 at a time, as its list was read 34,000 times. The
  list's `missing` always matched its entries.
- Combining, closing, reopening and reading 20,000 lines, each need from a site of its own, in 10,
  100 and 2,000 districts, on new statistics and stale ones. None took over about a second.
- Odd keys, query strings, cursors and JSON. A chain of 10,000 offices still hasn't been tried.

### For the owner to decide
Each of these was seen, and is in addition to those above.

10. **A site can dodge its part of a loss by confirming first.** A and B each ask for 40, and D
    delivers 60. D's receipt for 30 would leave each with 15. If A has already confirmed its 30,
    which it may do before anything has come, A keeps 30 and B gets nothing. Should a receipt have
    to wait for the one above it, or be open to challenge?
11. **Withdrawing ignores its body.** A needs 40, and sends `{"quantity": 5}` to `/withdraw` to give
    up 5. It gets 200 and all 40 are withdrawn for good. Closing with `need_ids` likewise closes the
    whole request. Routes that take a body refuse an unknown field. Should these refuse one too?
12. **A filter that a list doesn't have is ignored.** `/needs?request_id=7`, `/shipments?item_id=7`
    and `/consignments?item_id=7` answer 200 with everything that the caller may see.
13. **A delivery from before shipments kept their keys can count twice.** One of 12 was recorded by
    the build at 983e310, and sent again after an upgrade, once its day's record had been deleted
    by hand. A then had 24. NOTES.md makes this exception to rule 6 only for needs.
14. **Many small receipts can hold up every region,** as the largest shipment does in 7. Sites' short
    receipts for a shipment of 20,000 lines were saved at about 20 a second in all. With 100 being
    sent at once, a site in another region waited 2.9 s to read.
