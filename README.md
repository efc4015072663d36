# Short Shipments Shared Down

An HTTP service on Postgres that follows relief requests up through the offices that combine them,
and shares a short delivery back down to the sites that first asked.

A **site** records a **need**. An **office** combines its sites' needs and its lower offices'
requests into one **request**, less what it fills from stock and rounded up to full cartons. A
delivery or a stock fill is a **shipment**, and every office on its way gets a **distribution
list**. Each unit goes to the most urgent need that's still short, then to the one with the largest
unmet fraction, and then to the oldest. The shortfall stays in the same request for the next delivery.

Each place that a shipment should reach has a **consignment**, and can send a **receipt** for how
many units really came. The rest are taken back from the needs under it, in the opposite order to
sharing. They're then **missing** from the shipment, and unmet again.

**An office that combines needs has to watch for many tiny ones,** since they get more than one large
one. Of 100 units, a site with 100 needs for one each gets 99, and a site with an older need for 100
gets 1. The service doesn't stop that.

## Running it
Postgres 14 or later has to be installed. This builds the server and runs it on a development
database, at http://127.0.0.1:8080:

    export ADMIN_TOKEN=$(openssl rand -hex 16)
    stet run

`stet release` builds it for production, where `DATABASE_URL` names the database, and `HOST`, `PORT`
and `HOSTS` say where it listens and which names it answers to. Several copies can share a database.

With an empty database, in a shell that has the same `ADMIN_TOKEN`:

```sh
get() { curl -s "127.0.0.1:8080$2" -H "Authorization: Bearer $1"; echo; }
post() {
  curl -s "127.0.0.1:8080$2" -H "Authorization: Bearer $1" --json "$3" \
    -H "Idempotency-Key: $(openssl rand -hex 16)"; echo
}
token() { post "$ADMIN_TOKEN" "/places/$1/token" "" | cut -d'"' -f4; }

post "$ADMIN_TOKEN" /items '{"name": "blanket", "carton_size": 12}'
post "$ADMIN_TOKEN" /places '{"name": "Region", "kind": "office"}'
post "$ADMIN_TOKEN" /places '{"name": "North", "kind": "office", "office_id": 1}'
post "$ADMIN_TOKEN" /places '{"name": "School", "kind": "site", "office_id": 2}'
post "$ADMIN_TOKEN" /places '{"name": "Gym", "kind": "site", "office_id": 2}'
region=$(token 1) north=$(token 2) school=$(token 3) gym=$(token 4)

post "$school" /needs '{"item_id": 1, "quantity": 40, "urgency": "urgent"}'
post "$gym" /needs '{"item_id": 1, "quantity": 10, "urgency": "urgent"}'
post "$north" /requests '{"item_id": 1, "need_ids": [1, 2], "from_stock": 5}'    # asks for 48
post "$region" /requests '{"item_id": 1, "request_ids": [1], "carton_size": 50}' # asks for 50
post "$region" /requests/2/deliveries '{"quantity": 30}'
get "$north" '/distribution-lists?shipment_id=2'  # North's is list 3
get "$north" /distribution-lists/3                # 24 to the school, and 6 to the gym
```

### Correcting a shipment
Say that only 20 of those 30 reach North:

```sh
get "$north" '/consignments?shipment_id=2&place_id=2'    # North's is 5, with 30 due
post "$north" /consignments/5/receipt '{"arrived": 20}'
get "$north" /distribution-lists/3  # 8 of the school's are missing, and 2 of the gym's
get "$region" /requests/2           # unmet has risen from 15 to 25
```

An office hands on each entry's `units` less its `missing`. If it typed too large a quantity, it
sends a receipt for its own consignment in the same way.

A receipt can be repeated or lowered, but never raised. So **if goods turn up late, or more come
than are `due`,** an office records them as a stock fill, and a site lowers its need by that many.
If that would leave a quantity of 0, the site withdraws the need. A lower place's loss isn't made
good from what was left over, but the office can send that as a stock fill too.

### Getting goods that nobody has ordered
An order never grows, and nothing is ordered automatically. So after a loss, the sites can need more
than will come. Every request shows that as `under_ordered`:
- What's **still to come** is its `asked`, less what has arrived of its own deliveries. A delivery
  counts for its `quantity`, or for what the recording office's own receipt says. Stock doesn't count.
- `under_ordered` is its `unmet` less what's still to come. Neither is ever below 0.
- It's 0 while the request is closed or held by another, so a loss shows on the request at the top.

An office should look at `GET /requests?is_under_ordered=true`, and get those units in one of these ways:
- Send them as a stock fill, from its stock or from what was left over.
- Ask its supplier for more, and record that as a delivery, which may be more than was asked for.
- Have the office above combine the request, which then counts for all that's `unmet`.
- Close the request, and combine what it held again. The new one asks for all that's unmet, including
  what was still to come. So it replaces the first order, and the supplier has to be told that.

**Where the rule stops.** A figure of 0 doesn't promise that the goods will come.
- It only knows of a loss from a receipt, and nothing of what a supplier will really send. What the
  recording office's own receipt says didn't arrive counts as still to come, so it has to chase that.
- It only counts a request's own deliveries. Once a higher request is closed, a lower one's whole
  `asked` can count as still to come, even if it came through the higher one and was lost. That
  request is listed as waiting, and the office above has to combine it again.
- It doesn't count what was left over, or goods that were asked for outside the service, until
  they're recorded as a shipment.

### Reopening a request
If an office closed the wrong request, or the supplier sends another truck after all, it reopens the
request. Combining the same needs anew would make a second order, which the supplier doesn't know.

```sh
post "$region" /requests/2/close ""
post "$region" /requests/2/reopen ""  # it still asks for 50, and 25 are unmet
post "$region" /requests/2/deliveries '{"quantity": 20}'
```

Its `unmet` is what its sites need now, and no stock is used again. So that nothing is on order
twice, it's refused with 409 if anything on its lines has moved on:
- `already_combined`: another request holds one of them. Close that one first, or keep it instead.
- `lower_request_closed`: a lower request has been closed. Its own office has to reopen it first.

So requests are closed from the top down, and reopened from the bottom up.

## Routes
| Route | Who | What it does |
|-|-|-|
| `POST /items` | admin | Adds an item: `name`, `carton_size` |
| `POST /places` | admin | Adds a `site` or an `office`: `name`, `kind`, and the `office_id` that it asks |
| `POST /places/:id/token` | admin | Gives the place a new token, which ends its last |
| `POST /needs` | site | `item_id`, `quantity`, `urgency` (`routine`, `urgent` or `critical`), and `is_additional` if it's on top of an unmet one |
| `POST /needs/:id/change` | site | Sets a new `urgency`, a lower total `quantity` or both. The need keeps its id, its age, what it has received and its request |
| `POST /needs/:id/withdraw` | site | Gives up what's still unmet |
| `POST /requests` | office | Combines `need_ids` and `request_ids` of one `item_id`. `from_stock` and `carton_size` are optional |
| `POST /requests/:id/deliveries` | office | Shares out a `quantity` that has arrived |
| `POST /requests/:id/stock-fills` | office | Shares out a `quantity` of its own stock |
| `POST /requests/:id/close` | office | Expects no more, and frees what the request held to be combined again |
| `POST /requests/:id/reopen` | office | Undoes a close. The request keeps its id and its order, and holds what's on its lines again |
| `POST /consignments/:id/receipt` | its place | Says how many units `arrived`, from 0 up to its `due` |
| `GET /items`, `/places` | all | |
| `GET /needs`, `/needs/:id` | all | Filters: `item_id`, `site_id`, `waiting_at` |
| `GET /requests`, `/requests/:id` | all | Filters: `item_id`, `office_id`, `status`, `waiting_at`, `is_under_ordered`. By id, it has its `lines` |
| `GET /requests/:id/needs` | all | The original needs that it holds, however far down |
| `GET /shipments` | all | Filter: `request_id` |
| `GET /distribution-lists`, `/distribution-lists/:id` | all | Filters: `shipment_id`, `office_id`. By id, it has its `entries` |
| `GET /consignments` | all | Filters: `shipment_id`, `place_id`, `is_confirmed` |

A place sees its own records and those of the places under it, and the admin sees all.
`waiting_at=OFFICE_ID` lists what that office could combine now. A list has up to 200 `items`, and
its `next` goes in `after`. `limit` asks for fewer. Any other name that isn't one of that list's
filters gets 400 `unknown_name`, with the name in `field`. `GET /healthz` needs no token.

Withdrawing, closing, reopening and replacing a token take no body, an empty one or `{}`. Any other
gets 400, and so does a field that another write doesn't have. To give up part of a need, change its
`quantity`.

These calls need an `Idempotency-Key` header, or get 400 `key_required`: a delivery, a stock fill,
combining with `from_stock` above 0, and a need with `is_additional`. A retry has to send the same
key and body, however much later, and the place can't use that key for another shipment or need. Any
other need that's sent with a key also counts once for good. The other writes accept a key too, and
remember it for a day.

A need's `first_quantity` and `first_urgency` are as it was first asked.

In a request, `combined` is what the office was asked for, and `asked` is what it ordered.
`rounding` is the part of that order which no site needed, and `unmet` is what the sites need now.

A shipment's `distributed`, `left_over` and `missing` add up to its `quantity`. Lists and entries
keep their first figures, and show what's `missing` beside them. A consignment's `units` are as
first listed. Its `due` is that less what offices above have taken back, and once it `is_confirmed`,
what arrived.

## What's proved, and what isn't
**Proved, of a shipment,** from the rows that were read for it to the lists that are to be saved
(src/allotment.stet, which builds on src/sharing.stet and src/handovers.stet):
- What the sites are handed and what's left over add up exactly to the shipment.
- No need gets more than it still lacks, and nothing is left over while one is short. No unit goes
  to one need while another comes before it by the rule above.
- Each need and each lower request that was short has an entry, for the place that asked, on the
  list of the office that holds it. Nothing else has one. A list's total is the sum of its entries.
- Each lower office passes on exactly what it's handed, both in all and for each of its requests.
  The office that records the shipment passes on exactly what's distributed.
- Rounding changes nobody's share: every entry and every list is the same whatever the requests'
  carton sizes, and whatever they combined, asked for or added as rounding.
- A need whose quantity is lowered gets no more of the shipment than it would have, if its urgency
  and the other needs are the same.

**Proved, of a receipt,** from what each need holds to what each loses (src/losses.stet):
- Just enough is taken back that no more is held than arrived, and what's left over goes first.
- No need loses more than it holds of the shipment. No unit comes off one need while another should
  lose one first, by the rule in NOTES.md.
- A need at or under a lower place that has confirmed loses nothing. The receipt gets
  `already_confirmed` just when such needs hold more than arrived. Finding them is only tested.
- If the office that recorded a shipment corrects it to N before anything else happens, each need
  keeps what a shipment of N would have given it, and as much is left over. A lower place's receipt
  doesn't share the whole shipment again.
- A need whose quantity is lowered keeps no more than it would have, if all else is the same.

These aren't proved: picking out what each need holds, refusing more than is `due`, and counting a
loss in the lists, the consignments and the requests.

**Proved, of changing a need** (src/changing.stet): the new quantity is refused if it's above the
present one or below what was received, or if the need is withdrawn, and not otherwise. Saving the
change, and taking what's given up off the requests, are only tested.

**Proved, of reopening** (src/reopening.stet): a request's lines stop it from reopening if another
request holds one of them, or if one is a closed request, and not otherwise. Finding those lines,
adding up what's unmet and saving that aren't proved.

**Proved, of an order** (src/cartons.stet): it's the fewest full cartons that cover what was combined
less the stock, or nothing if the stock met every need. It covers what the sites still need at the
time of combining. It doesn't grow afterward, so if a receipt shows that stock was lost, `unmet` can
be more than `asked`. That `under_ordered` then shows it is only tested.

**Where the proofs stop.** They don't see any SQL, so they don't say that the right rows are read,
oldest first, or that the result is saved as it is. Nor do they cover adding up the totals that an
order is given. They're about calculations that finish: rows that don't fit together, such as a need
whose request wasn't read, cause a panic, and then nothing is saved.

**Checked by the database at every commit,** whoever writes (src/database.stet):
- A shipment adds up to what sites hold, what's left over and what's missing, and each office passes
  on exactly what it gets, less what's missing. Its quantity never changes, and no loss is undone.
- No need receives more than it still lacks, and one that's withdrawn gets nothing. What it has
  received is the sum of its entries, less what's missing from them.
- No place holds more of a shipment than it has confirmed, and no receipt is raised or unconfirmed.
  The database adds each shipment's consignments itself.
- A new entry is for a need or a request that the shipment's request holds, however far down. It goes
  from the office that holds it to the place that asked, and afterward only its `missing` can rise.
- A new shipment is for its office's own request, which isn't closed. Something is left over only
  from a delivery, and only if the request is filled.
- An office has only one shipment under each key, and a site only one need. A new shipment has a key,
  and so does a need that's marked as additional.
- A need or a request is directly in only one request that isn't closed, and such a request's `unmet`
  is the sum of theirs. It holds all that's on its lines, and no request that's closed.

**Only tested:**
- That a valid request is accepted, and that the server reads and saves the right rows, which the
  order of the shares depends on. It's compared with a plain model, on three levels of offices and
  two items, down to each entry of each list. Fixed examples go five levels deep, and a generated
  test compares what sites get with and without rounding.
- That a delivery, any use of stock or a need that's sent again with its key counts once, through
  crashes, lost replies and races, or years later.
- That a receipt reads and saves the right rows. The model sends receipts at any point in a run, and
  compares every consignment and entry. Others are sent twice, through faults, from every level at
  once, and for a delivery that an older build recorded.
- That changing a need puts nothing on order again. The model changes needs at any point in a run.
- That closing and reopening straight away leaves everything as it was, and that reopening changes
  nothing that a site has received. The model reopens requests after any other steps. Others are
  reopened through faults, as their needs change, and after an older build closed them.
- That whatever a site lacks is waiting, still to come or shown as `under_ordered`, and that this is
  0 until something is lost. The model checks both after every step, as well as the figure itself.
- What's listed as waiting, and when a site may ask again.
- Who may see and do what, both between regions and within one. Two servers that differ in one
  district's records give another district the same replies, apart from the ids of new records.
- That the admin can replace any token while any kind of write is under way, even with a crowd
  waiting behind it.
- That each write refuses a body that it doesn't take, and changes nothing, and that each list
  refuses a name that it doesn't have.
- That two writes at once end as they would one after the other, and that neither has to start
  again. Each pair of kinds is tried.
- Real size. Scripts race two real copies, and run the largest request, whose delivery takes about
  five seconds, even while other offices work or if Postgres made its plans for small tables. A
  receipt for half of it takes about as long, and reopening it takes under a second. One goes through
  9,990 districts after only small deliveries. After six other histories, a wide request is checked
  to read only a few rows for each line.
