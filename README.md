# A Group Order Arrives Short

An HTTP service on Postgres that follows one keyboard group order from the factory to its members.
Inspectors grade each installment. The service gives the parts to paid orders in payment sequence,
and holds back replacements according to the damage so far. Regional volunteers record forwarding,
and the organizer sees what the factory owes and when extras can be sold. NOTES.md has the exact
rules, and the questions that the brief left open.

## Running it
Build it with `stet build`, and give it an empty database on Postgres 14 or later. It creates its
own tables, and listens on 127.0.0.1:8080 unless HOST and PORT say otherwise. Several copies can
share a database.

    export ORGANIZER_TOKEN=$(openssl rand -hex 16)
    DATABASE_URL=postgres://localhost/group_order tmp/main &

Then, as the organizer, order a case, record its payment, and grade a shipment that arrives short:

    api() { curl -s -H "Authorization: Bearer $ORGANIZER_TOKEN" "127.0.0.1:8080$@"; echo; }
    api /regions --json '{"name": "Europe"}'
    api /parts --json '{"name": "case", "ordered": 12}'
    api /orders --json '{"region_id": 1, "address": "1 Key Street", "accepts_blemishes": false,
      "accepts_splits": false, "lines": [{"part_id": 1, "quantity": 1}]}'
    api /orders/1/payment -X POST
    api /shipments --json '{"reference": "first", "lines": [{"part_id": 1, "quantity": 10}]}'
    api /shipments/1/grades/1 -X PUT --json '{"good": 7, "blemished": 2, "damaged": 1}'
    api /parcels     # The order has a parcel with one good case.
    api /overview    # The factory owes 5, the reserve is 1, and 5 good cases are extras.

## Routes
Every route but `GET /healthz` needs a bearer token. The organizer may do whatever an inspector or a
volunteer may, and any account may place orders. A `?` marks a field that can be left out.

| Route | Who | Body, or what it shows |
|-|-|-|
| `GET`, `POST /accounts` | organizer | `name`, `role` (member, volunteer, inspector or organizer), and a volunteer's `region_id` |
| `POST /accounts/:id/token` | organizer | Returns a new token, and ends the last one |
| `GET /regions`, `GET /parts` | anyone | The catalog |
| `POST /regions` | organizer | `name` |
| `POST /parts`, `PUT /parts/:id` | organizer | `name`, and how many are `ordered` from the factory |
| `POST /orders` | anyone | `region_id`, `address`, `accepts_blemishes`, `accepts_splits`, `lines` of `part_id` and `quantity` |
| `GET /orders`, `GET /orders/:id` | its member or volunteers | Its status, its `paid_position`, and what it's waiting for |
| `PATCH /orders/:id` | only its member | `address?`, `accepts_blemishes?`, `accepts_splits?` |
| `POST /orders/:id/payment` | organizer | Puts it at the back of the queue |
| `POST /orders/:id/cancellation` | organizer, or its member until it's paid | |
| `GET`, `POST /shipments` | inspector | The factory's `reference`, and `lines` of `part_id` and `quantity` |
| `GET`, `DELETE /shipments/:id` | inspector | It can be deleted until it's all graded |
| `PUT /shipments/:id/grades/:part_id` | inspector | `good`, `blemished?`, `damaged?`, `missing?`, which add up to the quantity |
| `GET /parcels`, `GET /parcels/:id` | its member or volunteers | Filter by `order_id`, or by `status` (allocated, forwarded or arrived) |
| `POST /parcels/:id/forwarding` | its volunteers | `tracking`. Record it before posting the parcel, in case that has been taken back |
| `POST /parcels/:id/arrival` | its member or volunteers | |
| `POST /parcels/:id/damage-reports` | only its member | `part_id`, `quantity`, `description` |
| `GET /damage-reports` | its member or volunteers, or an inspector | Filter by `status` (open, approved or rejected) |
| `POST /damage-reports/:id/decision` | inspector | `is_approved` |
| `GET /overview` | organizer | `extras_blocked_by`, and each part's `factory_owes`, `reserve`, `shortfall` and `extras` |
| `GET`, `POST /extras` | organizer | `part_id`, `good?`, `blemished?` |

A list has up to 100 `items`, and a `next` to send as `?after=`. A refusal has an `error`, and a 409
also has a `code`. To retry a write safely, send it with an `Idempotency-Key` header.

## What's proved, and what's tested
**Proved,** for any stock and any queue that the allocation is given (src/allocation.stet):
- Nobody is given a blemished part without having agreed to it.
- An order is completed exactly when those ahead of it left enough outside the reserve. So it's
  passed only if it can't be completed.
- Nobody gets more than they're waiting for, or just some of it without having agreed to a split.
  Those who agreed get all that's left for them.
- No part is given twice, and only a replacement takes from the reserve that the allocation is given.

**Proved,** for any counts that don't overflow (src/supply.stet):
- The reserve is the least whole number that covers the open reports and the expected damage. It's
  waived only for the last order, as NOTES.md describes.
- No extras are offered unless no paid order is waiting and every part's reserve is covered. What's
  offered is then all that can go while leaving the reserve covered.
- The factory owes what was ordered, less what was graded good or is still to be inspected.

**Checked by the database before each commit:** no unsent parcel has a blemish that its member
refuses, no more parts are given out than were graded, nobody gets more than they paid for plus their
approved replacements, and a forwarded parcel isn't deleted.

**Only tested:** the SQL that counts the parts, sorts the queue and saves the parcels; that a release
is held to the extras on offer; taking parcels back; the fair division of grades over a whole queue;
the shortfall; who may see and do what; and callers who act at the same time. Generated histories are
checked against the test's own books after every step. test/full_size.py takes 300 members through two
copies of the built server.

Writes that bear on the stock take turns, and each recounts it. On four cores, a grade that allocates
to all 300 members took 0.3 s. It took about 5 s for 2,000 members, or for 300 who each ordered all
200 parts. Ten times that much in one allocation would probably exceed a request's limit of 30 s.
