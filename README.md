# A Group Order Arrives Short

An HTTP service on Postgres that follows one keyboard group order from the factory to its members.
Inspectors grade each installment. The service gives the parts to paid orders in payment sequence,
sets parts aside for early payers whose other parts are still coming, and holds back replacements
according to the damage so far. Regional volunteers record forwarding, and the organizer sees what
the factory owes and when extras can be sold. NOTES.md has the exact rules.

Each database holds one group order, and the organizer makes the accounts. The service handles no
money, so the payment sequence is the one in which the organizer records the payments. A shipment's
parts join the stock together, when its last lot is graded, and grading a lot again corrects it. A
parcel that's taken back or repacked is deleted, so its id gets 404.

## Running it
Build it with `stet build`, and give it an empty database on Postgres 14 or later. It creates its
own tables, and listens on 127.0.0.1:8080 unless HOST and PORT say otherwise. Several copies can
share a database.

    export ORGANIZER_TOKEN=$(openssl rand -hex 16)
    DATABASE_URL=postgres://localhost/group_order tmp/main &

Then, as the organizer, order a case, record its payment, and grade a shipment that arrives short:

    api() { curl -s -H "Authorization: Bearer $ORGANIZER_TOKEN" "127.0.0.1:8080$@"; echo; }
    api /regions --json '{"name": "Europe"}'
    api /parts --json '{"name": "case", "ordered": 12}'
    api /orders --json '{"region_id": 1, "address": "1 Key Street", "accepts_blemishes": false,
      "accepts_splits": false, "lines": [{"part_id": 1, "quantity": 1}]}'
    api /orders/1/payment -X POST
    api /shipments --json '{"reference": "first", "lines": [{"part_id": 1, "quantity": 10}]}'
    api /shipments/1/grades/1 -X PUT --json '{"good": 7, "blemished": 2, "damaged": 1}'
    api /parcels     # The order has a parcel with one good case.
    api /overview    # The factory owes 5, the reserve is 1, and 5 good cases are extras.

**After an upgrade to this version, volunteers have to list their parcels again,** and check each
label against its order's address. Its first start gives every unsent parcel a new id, because an
earlier version may have packed it for an old address. Stop the earlier version first, since that start
took about 12 s for 300 parcels of 200 parts, and gives up if it keeps holding up another copy.

## Routes
Every route but `GET /healthz` needs a bearer token. The organizer may do whatever an inspector or a
volunteer may, and any account may place orders. A `?` marks a field that can be left out.

**An organizer can sign in as any member, by issuing a token for that account,** which ends the
member's own token. They can then do whatever the member can, such as agree to blemishes or change
the address. The same goes for an inspector's account, so the rules below are about accounts, and
don't hold back an organizer who uses someone else's.

| Route | Who | Body, or what it shows |
|-|-|-|
| `GET`, `POST /accounts` | organizer | `name`, `role` (member, volunteer, inspector or organizer), and a volunteer's `region_id` |
| `POST /accounts/:id/token` | organizer | Returns a new token, and ends the last one. Account 1 gets 409, since its token is ORGANIZER_TOKEN |
| `GET /regions`, `GET /parts` | anyone | The catalog |
| `POST /regions` | organizer | `name` |
| `POST /parts`, `PUT /parts/:id` | organizer | `name`, how many are `ordered` from the factory, and `is_delayed?`, which starts as false and which a PUT leaves alone unless it's sent |
| `POST /orders` | anyone | `region_id`, `address`, `accepts_blemishes`, `accepts_splits`, `lines` of `part_id` and `quantity` |
| `GET /orders`, `GET /orders/:id` | its member or volunteers | Its status, its `paid_position`, and `is_due` while it's waiting for its own lines. Each line has how many are `waiting`, and how many of those are `set_aside`, or `uncovered` by what's coming |
| `PATCH /orders/:id` | only its member | `address?`, `accepts_blemishes?`, `accepts_splits?`. A new address gives its unsent parcels new ids |
| `POST /orders/:id/payment` | organizer | Puts it at the back of the queue |
| `POST /orders/:id/cancellation` | organizer, or its member until it's paid | |
| `GET`, `POST /shipments` | inspector | The factory's `reference`, and `lines` of `part_id` and `quantity`. A reference that's recorded gets 409, whatever the case of A to Z or the white space at either end. Any other difference makes another shipment |
| `GET`, `DELETE /shipments/:id` | inspector | It can be deleted until it's all graded |
| `PUT /shipments/:id/grades/:part_id` | inspector | `good`, `blemished?`, `damaged?`, `missing?`, which add up to the quantity |
| `GET /parcels`, `GET /parcels/:id` | its member or volunteers | Filter by `order_id`, or by `status` (allocated, forwarded or arrived) |
| `POST /parcels/:id/forwarding` | its volunteers | `tracking`. Record it before posting the parcel, in case that has been taken back or its address has changed |
| `PUT /parcels/:id/forwarding` | its volunteers | `tracking`. Fixes that and nothing else, even after an arrival. An unsent parcel gets 409 `not_forwarded` |
| `DELETE /parcels/:id/forwarding` | its volunteers | **Undo only when the box is in hand,** since its parts may go to someone else. Makes it unsent again, or gets 409 `not_forwarded`, `already_arrived` or `has_report`. If its order has changed meanwhile, it may be repacked or taken back, so list the order's parcels afterward |
| `POST /parcels/:id/arrival` | its member or volunteers | |
| `POST /parcels/:id/damage-reports` | only its member | `part_id`, `quantity`, `description` |
| `GET /damage-reports` | its member or volunteers, or an inspector | Filter by `status` (open, approved or rejected) |
| `POST /damage-reports/:id/decision` | inspector | `is_approved`. Whoever placed the order gets 403 |
| `GET /overview` | organizer | `extras_blocked_by`, and each part's `factory_owes`, `set_aside`, `reserve`, `shortfall` and `extras` |
| `GET`, `POST /extras` | organizer | `part_id`, `good?`, `blemished?` |

A list has up to 100 `items`, and a `next` to send as `?after=`. A refusal has an `error`, and a 409
also has a `code`. To retry a write safely, send it with an `Idempotency-Key` header.

## What's proved, and what's tested
The proofs are about the counts and the queue that the code is given, and about calls that return,
so not counts that overflow. **None of them sees what a SQL statement does.** Counting the parts,
putting the queue in payment sequence, handing both to the proved code and saving its answer are only
tested, or checked by the database.

**Proved,** for one allocation of any stock to any queue (src/allocation.stet, src/forecast.stet and
src/plan.stet). Here a part counts as given whether it's packed or set aside. NOTES.md explains *due*,
*finished* and the *forecast*.
- Nobody is given a blemished part without having agreed to it.
- No part is given twice, and nobody gets more than they're waiting for.
- An order is completed exactly when those ahead of it left enough, counting a reserve only if it may
  draw on that. So it's passed only if it can't be completed.
- A member who refuses splits gets a parcel only if it has all that they're waiting for. Replacements
  are the exception, and go as parts turn up.
- An order that accepts splits, or is due, is given all that's left for it.
- An order is due exactly if the forecast completes it, and `uncovered` is what it lacks at its turn
  there. Only a due order that refuses splits and isn't completed has anything set aside.
- While a due order lacks a part after its turn, nobody behind it is given one that it would accept,
  except as a replacement.
- A part's reserve goes only to replacements, or to the first order to get any of it once it's finished.
- Later orders never get reserves that would have completed an earlier one, except as replacements.
- Once every part is finished, the first order that the stock could complete is completed, unless one
  ahead of it has just been given something. If nothing is coming and there's nothing to pack, then
  nothing is set aside, and no order waits that the stock could complete.
- While a blemished part is left, a member who accepts those takes no good one that's needed by the
  reserve, or by a later member who refuses blemishes.

**Proved,** for dividing one part among the unsent parcels when its grade is corrected
(src/correction.stet):
- A correction is refused exactly if a grade loses more than the stock and the unsent parcels have.
- No part is given twice, no parcel grows, and nobody is switched to a blemish that they refuse.
- Parcels are left short of no more parts than the grades lost, less what their stock bore. Members who
  accept blemishes are left short of no more than are gone altogether. A parcel that can't be split
  keeps all of the part or none, and counts as short of one.
- Behind a short parcel that can be split, no parcel keeps a part that its member would accept. Behind
  one that goes back in stock, they keep fewer of those than it held.
- The stock that's held back from the first parcel that the loss reaches goes to no parcel.
- Up to the first that's left short, a parcel is whole if there was enough for it, and it changes only
  if the parcels have too few of its own grades.

It's only tested that what's held back is the reserve and what's set aside for earlier payers, that
each later parcel keeps to its own such count, that the three sources are used in turn, and that a
parcel keeps its other parts.

**Proved,** for any counts (src/supply.stet and src/shortfall_proof.stet):
- The reserve is the least whole number that covers the open reports, and the expected damage to the
  parts that are on the way or could be sent. The stock may hold fewer than that.
- A part is finished exactly when none is owed, uninspected, on the way or in an open report.
- The factory owes what was ordered, less what was graded good or is still to be inspected. What's
  coming is what awaits inspection, and what's owed unless the part is delayed.
- Extras are offered only when no paid order is waiting and every part's reserve is covered. What's
  offered is then all that can go while leaving the reserve covered.
- A release passes its check exactly if no paid order is waiting, the parts are in stock and every
  reserve is still covered afterward. An order isn't waiting once it's packed, but it can be again
  after the release, as when its member stops accepting blemishes.
- The shortfall is the fewest good parts that cover every paid order and the reserve, at today's
  damage rate. If that many of each part come, all good, and nothing else changes, the allocation
  completes every order and replacement and leaves the reserve covered. That supposes that the counts
  agree with the queue, and that no report was approved for a part that was never in stock.

**Proved,** for every route (src/main.stet): a write releases extras at most once, and only if the
release passes that check on the stock as that same write last counted it.

**Checked by the database before each commit,** whichever route made it (src/database.stet):
- No unsent parcel has a blemish that its member refuses.
- Unless its member accepts splits, an order has at most one unsent parcel besides replacements, and
  that brings it up to as many parts as were ordered.
- No more parts are given out or released than were graded in fully inspected shipments.
- Nobody gets more than they paid for plus their approved replacements.
- No shipment is added with another's reference, whatever the case of A to Z or the white space at
  either end.
- An address doesn't change while a parcel that was packed earlier is still unsent, and one that was
  on its way at the time is never recorded as forwarded again.
- A report is never decided by the account that placed its order.
- When extras are released, no paid order or replacement is waiting, and every reserve is covered.
- A release and a payment's place in the sequence never change. While a parcel is forwarded or has
  arrived, it isn't deleted, and its lines aren't added to or changed.
- A parcel that has arrived, or has a damage report, never becomes unsent.

**Only tested:** that the queue is in payment sequence with replacements first; that the saved parcels
keep to that sequence and to the reserve; finding, deleting and repacking the parcels that are taken
back or readdressed, including after an undone forwarding; that spare good parts go to the earliest
payers; that a write leaves nothing more to pack; showing what's due, set aside and uncovered; that
parts in an approved report aren't on the way; that fixing the tracking changes nothing else;
repacking after an upgrade; who may see and do what, such as undo a forwarding; and callers who act at
the same time.
- Generated histories (src/main.tests) have three members and two parts. After each write, every
  parcel, what each order has waiting, set aside and uncovered, whether it's due, and the overview's
  figures have to match books that the test keeps itself (src/books.tests). Each history ends by
  delivering the shortfall.
- The histories also check that a new address moves no part and ends each unsent parcel's id, and that
  once a run is over no order waits that the stock could complete, even if a parcel was lost. They fix
  the tracking and undo forwardings after new addresses, changes of mind and cancellations, and no
  canceled order may then have an unsent parcel besides replacements.
- Two scenes are played with different addresses, orders or tracking, and strangers have to get the
  same replies. Strangers can still tell how many orders there are from the ids, and how much those
  ahead of them want of a part from their own wait and their `uncovered`.
- Each write is sent with a token that's replaced while it's under way, and has to get 401.
- src/upgrade.tests starts the server on an earlier build's stalled orders, parcels and doubled
  shipments. It tries the old id of each kind of parcel, from each of four earlier schemas.
- test/full_size.py takes 300 members through two copies of the built server.
  test/early_payers.py sets parts aside for 300, and reads an order in under half a second.
  test/largest_allocation.py allocates all 200 parts to 300 members with one grade, undoes
  the forwarding of such a parcel, and corrects a grade that changes nearly all of them.

All writes take turns, and each recounts the stock. On four cores, a grade that allocates
to all 300 members took about 0.5 s. It took about 3 s for 2,000 members, and 6 to 10 s for 300 who each
ordered all 200 parts, where a correction that changed every parcel took 14 s. With 900 such members a
grade takes about as long as a request's limit of 30 s. Past that it gets 503 and saves nothing, so a
run of that size has to be recorded as several smaller shipments.

Reading a waiting order, or the overview, works out an allocation without taking a turn. That took
0.03 s with 300 members who each wait for 10 parts, and 0.2 to 0.4 s if each waits for all 200.
