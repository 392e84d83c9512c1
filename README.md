# A Group Order Arrives Short

Hundreds of keyboard hobbyists pool their money for one factory run, which arrives in installments
with some parts flawed. This HTTP service follows that run from the factory to its members, and
divides the parts fairly. It keeps its data in Postgres, with one group order in each database.

## How it works
1. The organizer lists the parts that were ordered from the factory, and makes everyone's account.
2. A member places an order, and says whether they accept *blemishes*, which are cosmetic flaws, and
   *splits*, which means getting the order in several parcels.
3. The organizer records the payment, which puts the order at the back of the queue. The service
   itself handles no money.
4. An inspector records each shipment, and grades each part in it as good, blemished, damaged or
   missing. The shipment joins the stock once all of it is graded. Grading a part again corrects it.
5. After every change, the service *allocates*: it goes down the queue and packs the stock into parcels.
6. A volunteer of the order's region forwards each parcel, and someone records its arrival. A member
   can report parts as damaged or lost, and gets replacements if an inspector approves.
7. Once every paid order and the reserve are covered, the organizer can release the *extras* for sale.

An order that can't be completed is passed, but two things keep stock from later orders. The *reserve*
is the good parts that are held back for replacements, according to the damage so far. It opens to one
order at a time once a part is *finished*, which means that none is still owed, uninspected, on the way
or in an open report. And an order is *due* if the stock and the parts that are still coming would
complete it in its turn. If its member refuses splits, the parts that are here are *set aside* for it.

NOTES.md has the exact rules, and AGENTS.md says how to work on the code.

## An order from payment to arrival
Run this in the project's folder. `stet run` starts a Postgres of its own for trying things out, and
keeps its data between runs. The ids below suppose that this is the first run.

    export ORGANIZER_TOKEN=$(openssl rand -hex 16)
    stet run &
    until curl -sf -o /dev/null 127.0.0.1:8080/healthz; do sleep 1; done

    call() { curl -s -H "Authorization: Bearer $1" "127.0.0.1:8080$2" "${@:3}"; echo; }
    organizer() { call "$ORGANIZER_TOKEN" "$@"; }

    # The organizer orders 12 cases, and adds a member and a volunteer.
    organizer /regions --json '{"name": "Europe"}'
    organizer /parts --json '{"name": "case", "ordered": 12}'
    organizer /accounts --json '{"name": "Ann", "role": "member"}'
    organizer /accounts --json '{"name": "Vera", "role": "volunteer", "region_id": 1}'
    ann=$(organizer /accounts/2/token -X POST | cut -d '"' -f 4)
    vera=$(organizer /accounts/3/token -X POST | cut -d '"' -f 4)

    # Ann orders a case, and pays for it.
    call "$ann" /orders --json '{"region_id": 1, "address": "1 Key Street", "accepts_blemishes": false,
      "accepts_splits": false, "lines": [{"part_id": 1, "quantity": 1}]}'
    organizer /orders/1/payment -X POST

    # Only 10 cases come, and 3 of them are flawed.
    organizer /shipments --json '{"reference": "first", "lines": [{"part_id": 1, "quantity": 10}]}'
    organizer /shipments/1/grades/1 -X PUT --json '{"good": 7, "blemished": 2, "damaged": 1}'
    organizer /overview    # The factory owes 5, the reserve is 1, and 5 good cases are extras.

    # Vera forwards Ann's parcel, and Ann says that it has come.
    call "$vera" '/parcels?status=allocated'    # Parcel 1 has one good case.
    call "$vera" /parcels/1/forwarding --json '{"tracking": "RR123"}'
    call "$ann" /parcels/1/arrival -X POST
    call "$ann" /parcels/1    # Its status is "arrived".

    kill %%    # This stops the service.

## Running it for real
`stet build` writes the program to tmp/main. Start it with DATABASE_URL naming an empty database on
Postgres 14 or later, and with a secret of at least 16 bytes in ORGANIZER_TOKEN. It creates its own
tables, and listens on 127.0.0.1:8080 unless HOST and PORT say otherwise. Several copies can share a
database.

**An organizer can sign in as any member, by issuing a token for that account,** which ends the
member's own token. They can then do whatever the member can, such as agree to blemishes or change
the address. The same goes for an inspector's account. So the rules are about accounts, and don't hold
back an organizer who uses someone else's.

**If you upgrade from a build that lacks the migration `repack_unsent_parcels` in src/database.stet,
volunteers have to list their parcels again,** and check each label against its order's address. The
first start gives every unsent parcel a new id with the same parts, because such a build may have
packed it for an old address. Stop the earlier build first. That start took about 12 s for 300 parcels
of 200 parts, and it gives up if it keeps holding up another copy.

All writes take turns, and each recounts the stock. On four cores, a grade that allocates to 300
members took about 0.5 s, and about 3 s for 2,000. If 300 members each order all 200 parts, it took 6
to 10 s, and a correction that changed every parcel took 14 s. With 900 such members a grade takes
about as long as a request's limit of 30 s. Past that it gets 503 and saves nothing, so a run of that
size has to be recorded as several smaller shipments. Reading a waiting order or the overview doesn't
take a turn. It took 0.03 s with 300 members who each wait for 10 parts, and up to 0.4 s for all 200.

## Routes
Every route but `GET /healthz` needs a bearer token. The organizer may do whatever an inspector or a
volunteer may, and any account may place orders. A `?` marks a field that can be left out.

| Route | Who | Body, or what it shows |
|-|-|-|
| `GET`, `POST /accounts` | organizer | `name`, `role` (member, volunteer, inspector or organizer), and a volunteer's `region_id` |
| `POST /accounts/:id/token` | organizer | Returns a new token, and ends the last one. Account 1 gets 409, since its token is ORGANIZER_TOKEN |
| `GET /regions`, `GET /parts` | anyone | The catalog |
| `POST /regions` | organizer | `name` |
| `POST /parts`, `PUT /parts/:id` | organizer | `name`, how many are `ordered` from the factory, and `is_delayed?`, which starts as false and which a PUT leaves alone unless it's sent |
| `POST /orders` | anyone | `region_id`, `address`, `accepts_blemishes`, `accepts_splits`, `lines` of `part_id` and `quantity` |
| `GET /orders`, `GET /orders/:id` | its member or volunteers | Its status, its `paid_position`, and `is_due` while it's waiting for its own lines. Each line has how many are `waiting`, and how many of those are `set_aside`, or `uncovered` by what's coming |
| `PATCH /orders/:id` | only its member | `address?`, `accepts_blemishes?`, `accepts_splits?`. A new address gives its unsent parcels new ids |
| `POST /orders/:id/payment` | organizer | Puts it at the back of the queue |
| `POST /orders/:id/cancellation` | organizer, or its member until it's paid | |
| `GET`, `POST /shipments` | inspector | The factory's `reference`, and `lines` of `part_id` and `quantity`. A reference that's recorded gets 409, whatever the case of A to Z or the white space at either end. Any other difference makes another shipment |
| `GET`, `DELETE /shipments/:id` | inspector | It can be deleted until it's all graded |
| `PUT /shipments/:id/grades/:part_id` | inspector | `good`, `blemished?`, `damaged?`, `missing?`, which add up to the quantity |
| `GET /parcels`, `GET /parcels/:id` | its member or volunteers | Filter by `order_id`, or by `status` (allocated, forwarded or arrived) |
| `POST /parcels/:id/forwarding` | its volunteers | `tracking`. Record it before posting the parcel, in case that has been taken back or its address has changed |
| `PUT /parcels/:id/forwarding` | its volunteers | `tracking`. Fixes that and nothing else, even after an arrival. An unsent parcel gets 409 `not_forwarded` |
| `DELETE /parcels/:id/forwarding` | its volunteers | **Undo only when the box is in hand,** since its parts may go to someone else. Makes it unsent again, or gets 409 `not_forwarded`, `already_arrived` or `has_report`. If its order has changed meanwhile, it may be repacked or taken back, so list the order's parcels afterward |
| `POST /parcels/:id/arrival` | its member or volunteers | |
| `POST /parcels/:id/damage-reports` | only its member | `part_id`, `quantity`, `description` |
| `GET /damage-reports` | its member or volunteers, or an inspector | Filter by `status` (open, approved or rejected) |
| `POST /damage-reports/:id/decision` | inspector | `is_approved`. Whoever placed the order gets 403 |
| `GET /overview` | organizer | `extras_blocked_by`, and each part's `factory_owes`, `set_aside`, `reserve`, `shortfall` and `extras` |
| `GET`, `POST /extras` | organizer | `part_id`, `good?`, `blemished?` |

A list has `items`, and a `next` to send as `?after=` if there are more. Send `?limit=`, from 1 to
100, to say how many items a page may have. Without it, a page has up to 100. A refusal has an
`error`, and a 409 also has a `code`. To retry a write safely, send it with an `Idempotency-Key` header.

An unsent parcel's contents never change. If they have to, or its order gets a new address, it's
deleted and its id gets 404, so list the order's parcels again to see what has taken its place.

## What's proved, and what's only tested
`stet prove` checks the proofs, and `stet test --scripts` runs the tests. The proofs cover the code
that decides, for any counts and any queue that it's given, unless a count overflows. **None of them
sees what a SQL statement does.**

**These are proved of each allocation,** in src/allocation.stet, src/forecast.stet and src/plan.stet.
A part counts as given whether it's packed or set aside.
- Nobody is given a blemish that they refuse, or more than they're waiting for. No part is given twice.
- An order is passed only if those ahead of it left too few parts that it may have. If it accepts
  splits or is due, it's given as many as are left for it.
- Apart from replacements, a member who refuses splits gets a parcel only if it completes their order.
- Only a due order has parts set aside. While it lacks a part, no later order is given one that it
  would accept, except as a replacement. What's due and `uncovered` is worked out as NOTES.md says.
- The reserve goes only to replacements, or to the first order to get a finished part. No later order
  gets a reserve that would have completed an earlier one, except as a replacement.
- Once every part is finished and nothing is left to pack, no order waits that the stock could complete.
- While a blemished part is left, a member who accepts those takes no good one that's needed by the
  reserve, or by a later member who refuses them.

**These are proved of dividing one part among the unsent parcels when its grade is corrected,** in
src/correction.stet.
- A correction is refused exactly if a grade loses more than the stock and the unsent parcels have.
- No part is given twice, no parcel grows, and nobody is switched to a blemish that they refuse.
- Parcels are left short of no more parts than are gone from their grades. One that can't be split
  keeps all of the part or none, and counts as short of one.
- No parcel is left short while later ones keep enough to fill it, in grades that its member accepts.
  Up to the first that's short, each is made whole if there's enough for it, and changes only if the
  parcels have too few of its own grades.

**These are proved of the overview and the extras,** in src/supply.stet and src/main.stet.
- The reserve is the least whole number that covers the open reports and the expected damage, though
  the stock may hold fewer. The factory owes what was ordered and isn't graded good or awaiting a grade.
- The `shortfall` is the fewest good parts that cover every paid order and the reserve at today's damage
  rate. If they come and nothing else changes, every order is completed. That supposes that the counts
  agree with the queue, and that no report was approved for a part that was never in stock.
- Whichever route releases extras, that same write has counted the stock, and by that count no paid
  order is waiting and every reserve stays covered. An order can be waiting again afterward, as when
  its member stops accepting blemishes.

**The database checks some rules again before each commit,** such as those on consent and on giving a
part once. The top of src/database.stet lists them.

**Everything else is only tested.** That includes counting the parts, putting the queue in payment
sequence with replacements first, saving and showing what the proved code decides, and giving spare
good parts to the earliest payers. It includes which stock a correction may use and in what sequence,
and that a corrected parcel keeps its other parts. It also includes taking parcels back, new addresses,
undoing, fixing the tracking, upgrades, who may see and do what, and callers who act at the same time.
- src/main.tests plays generated histories of three members and two parts. After each write, the
  parcels, the orders and the overview have to match books that the test keeps itself.
- src/access.tests checks that strangers can't tell an order's parts, address or tracking. They can
  still tell how many orders there are from the ids, and how much those ahead of them want of a part
  from their own wait and their `uncovered`.
- src/upgrade.tests starts the service on the rows of four earlier builds, and the scripts in test/
  take 300 members and 200 parts through two copies of the built program.
