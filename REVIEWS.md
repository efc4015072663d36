# Reviews

## 2027-01-09, at 9499805: no bug found

### What was tried, on the built program and Postgres
- 18,000 random writes of every kind, on 200 trees of up to six offices, against a new model that
  shares and takes back one unit at a time. Every refusal, need, request, consignment and entry
  agreed, and each place's lists had only its own records and those under it.
- 24 callers at once on two copies, one of which was killed five times, with retries. Each of the
  3,275 shipments counted once and the totals added up. There was no deadlock and no 5xx.
- Strangers, other places' ids, replaced tokens, odd names and numbers, keys that were reused or
  whose day's record was gone, and the README's example.
- About 20,000 lines through 500, 1,000 and 10,000 districts, also on stale plans and 30 deliveries
  in a row. A delivery took 4 to 7 s, and a receipt for half of it 4 to 10 s. A chain of 3,000
  offices took 2 s and 4 s. Longer chains weren't tried.

### For the owner to decide
Each of these was seen. The documents allow it, but it could hurt someone. The worst come first.
Sites A and B ask district D, which asks region R. Needs are urgent, and cartons hold 12.

1. **Stock that's lost isn't ordered, and isn't listed as waiting.** A asks for 40. D combines it
   with `from_stock` 28, and R combines that, so both ask for 12. A's receipt says that 0 came. Both
   requests now have `unmet` 40 and `asked` 12, nothing is waiting anywhere, and A's new need gets
   409 `already_asked`. Someone has to notice, then close both and combine again. Should a request
   show that it orders too little?
2. **A site can move ahead by withdrawing and asking again.** A and B each have 30 of 60. A withdraws
   and asks for 30, which needs no `is_additional`. D combines that, and R combines both requests.
   Of R's delivery of 16, A gets 15 and B 1, where each would have had 8. D has also asked for A's
   30 twice. Should the new need count what the withdrawn one received?
3. **A site can also move ahead by raising its urgency,** with no office's consent. A asks for 40 and
   B for 20, and D delivers 60. A, whose need is met, changes it to `critical`. D's receipt for 40
   then takes all 20 from B. Should a loss go by the urgency at the time of the shipment?
4. **A mistaken receipt can't be put right.** A gets 40 and types 4. Its receipt for 40 gets 409
   `more_than_due`, and 36 stay missing for good. The other way round, if A confirms 40 when only 30
   reached D, D's receipt gets 409 `already_confirmed` and the request stays `filled`, until A lowers
   its own. Should an office or the admin be able to correct one?
5. **Two losses can count as one.** D delivers 40 to A and 20 to B. A reports 30, and D then reports
   that 50 reached it. Only 10 are missing, even if A's were lost after D's. B is on record as having
   all 20 until it sends a receipt too.
6. **Asking again before sending the receipt orders twice.** A's 40 are on a list but never come. It
   asks for 40 again, which is accepted since the first need counts as met, and D combines that. A's
   receipt for 0 then leaves 40 unmet in each of two open requests. Should that be flagged?
7. **The largest shipment can hold up every region.** While R's was being saved, 40 of its sites
   sent a need for that item. They took all the database connections, so a site in another region
   waited 5.7 s, even to read. NOTES.md names only the places over and under R as waiting. Of eight
   such deliveries sent at once, three got 503 after 30 s, and weren't saved.
8. **One line that has moved on stops a reopening** (the open question in NOTES.md). D closes a
   request for A and B, and combines and fills A's need anew. Reopening gets 409 `already_combined`,
   so the first order can't take a truck for B until the filled request is closed.
9. **A late copy of a close undoes a reopening,** if it has no key. Close, reopen and the same close
   again leave the request closed, and its needs free to be ordered again. Should closing need a key?

The README's warning about tiny needs is accurate: 100 needs for one each got 99 of 100 units.
