# Notes

## Rules that must always hold
1. I never get a blemished part unless I agreed to it, and I can change my mind until it's posted.
2. Someone who paid after me is served first only if my order can't be completed, not counting parts
   that are set aside for an earlier payer. While my order is due, a later payer is given a part that
   I'd accept only as a replacement, or if all that I need of it is already packed or set aside for me.
3. Extras aren't released until every paid order and the reserve are covered, in whole parts.
4. No part is promised twice, and nobody gets more than they paid for.
5. My order comes in one parcel, unless I agreed to a split.
6. Parts held back as replacements go to no ordinary order, except the first that is given a
   finished part or has it set aside.
7. Only I, my region's volunteers and the organizer see my order and my address.
8. Once my token is replaced, the old one saves nothing, even by a request that had already begun.
9. Once all that the factory owes has come and been graded, every report is decided, and every parcel
   has arrived or is wholly covered by approved reports, no paid order waits that the stock could
   complete. So setting aside strands nobody.
10. Nobody decides a report on an order of their own, not even an organizer. They may file and see it.
11. A parcel packed before I changed my address can't be recorded as forwarded afterward, whichever
    version packed it.
12. Only my region's volunteers and the organizer can undo my parcel's forwarding, or fix its tracking.
    Fixing the tracking moves no part.
13. A parcel that has arrived, or that I've reported on, never becomes unsent.
14. A correction takes only the parts that are gone, unless that leaves my parcel short and I refuse
    splits. Rules 2 and 6 apply to making my parcel up only as "Correcting a grade" says.

## Other rules

### Orders and shipments
- A payment can't be backdated, and neither a payment nor a cancellation can be undone.
- An order's parts and region can't be changed, and nor can an account's role.
- A shipment's reference is shown as it was typed. If an earlier version recorded one shipment twice,
  both are kept.
- The factory owes a remake of a blemished part, even if a member took it.
- The limits are 200 parts, 20 orders for each account (counting canceled ones), and 1,000,000 for a
  quantity. A request may compute for 1 s without waiting.

### Allocating
- Parts are allocated as soon as any change allows it, and when the service starts. A parcel isn't
  taken back for an earlier order, to set its parts aside, or because the reserve has grown.
- Approved replacements go ahead of all waiting orders, in payment sequence among themselves. They
  follow the member's choice about blemishes, and go as parts turn up, whatever was said about splits.
- An order that accepts splits may take parts that would complete a later one.
- A member who accepts blemishes gets a blemished part only when the good ones are gone, or are needed
  by the reserve and by paid members who refuse blemishes. Spare good parts go to the earliest payers.

### Setting parts aside
- A part's *coming* count is what awaits inspection, plus what the factory owes unless the part is
  delayed.
- The *forecast* is an allocation in which all that's coming is in stock and good, there's no reserve,
  and nothing is set aside. A paid order that's waiting for any of its own lines is *due* if the
  forecast completes it. A line's `uncovered` is how many of its `waiting` aren't there at the order's
  turn in the forecast, in a grade that the member accepts.
- A due order that refuses splits and can't yet be completed gets no parcel, and has *set aside* what
  it would be given if it accepted them. For everyone behind it, those parts count as given. No other
  order has anything set aside.
- Each allocation works out afresh what's set aside. Those parts are still stock, so replacements, a
  grown reserve and a corrected grade can take them. An order and the overview show what an allocation
  that started now would work out. If an allocation itself leaves an order no longer due, what was set
  aside for that order is allocated at once.

### The reserve
- A part's reserve is its damage rate times the parts at risk, rounded up, plus the whole quantity of
  each open report. It's kept in good parts. The rate is the parts graded damaged, plus the members'
  approved reports, over all the parts graded. A blemish isn't damage. At risk are the parts that are
  on the way, and those in stock that paid orders wait for and would accept.
- A part is *on the way* from when it's packed until someone records its parcel's arrival, or a report
  on that part is approved.
- A part is *finished* when, as an allocation starts, the factory owes none of it, none awaits
  inspection, none is on the way, and no report on it is open. Going down the queue, the first order
  to be given any of it, as a replacement or not, or to have any set aside, may draw on its reserve.
  It takes only what it needs, after the good parts outside the reserve and any blemished ones that
  it accepts. An order that refuses splits, isn't due and still can't be completed takes nothing, and
  the chance passes to the next. Everyone after that first order keeps to the reserve, until the part
  is finished again.
- An order that's first by its replacement may also draw for the rest of what it's waiting for. By
  rule 2 it may not if an earlier payer needs that reserve, and either is due or would be completed by
  the finished parts' reserves. A due order doesn't need it if all that it wants of that part is set
  aside. Those parts stay in stock and may then make up the reserve, so the due order's `set_aside` can
  fall until the later parcels arrive.

### Damage reports
- A member may report damage at any time after a parcel is forwarded, even once it has arrived, for no
  more parts than it held. That includes a canceled order's parcel, and parts whose report was rejected.
- An inspector sees every damage report, with its order's id, part, quantity and description, but not
  the order, its member or its address.

### Changing an order, and undoing a forwarding
A parcel that's *taken back* is deleted, and its parts return to stock. One that's *repacked* is
replaced by one with a new id and the same parts and grades, so no part moves to or from anyone else.

- These apply to an order's unsent parcels as soon as it changes, and to a forwarded parcel as soon as
  that's undone. The undo then gets 204, even if it ends the parcel's id.
  - If the member refuses blemishes, each parcel that has one is taken back (rule 1). They keep their
    place and wait for new stock, even if a later payer's unsent parcel has a good part.
  - If the member refuses splits, the parcels are *merged* into one if they complete the order, and
    otherwise taken back (rule 5). The member keeps their place, and replacements stay.
  - If the order is canceled, the parcels are taken back (rule 4). Replacements stay, and are still owed.
  - If the address has changed since a parcel was packed, even if it was changed back, that parcel is
    repacked (rule 11). That includes replacements.
- A forwarding can be undone at any time, a replacement's too, whoever recorded it. The parcel is then
  unsent like any other, with the same id, `allocated_at` and lines unless one of those four applies.
- Old data can't tell who moved. So an undo also repacks a parcel that was forwarded before undoing
  existed, or packed by a version that didn't repack for a new address.

### Correcting a grade
- A grade's stock bears its loss first, and then the unsent parcels, from the latest payers first and
  replacements last. If that isn't enough, the correction is refused.
- Going down the queue, a parcel that's left short is *made up*, in a grade that its member accepts,
  from these in turn:
  - Parts that the correction moves to the other grade, even if the reserve or an earlier payer wants
    them. They aren't being given anew, so rules 2 and 6 don't reach them.
  - Stock, except what was the reserve, or set aside for an earlier payer, just before the correction.
    A replacement may take those too. Rules 2 and 6 go by that same moment, so a correction doesn't win
    back the reserve or what was set aside, and a parcel may get stock that an earlier payer needs only
    because of the correction.
  - Later unsent parcels, from the end of the queue.
- If it's still short, a replacement, or a parcel whose member accepts splits, keeps what's left and
  all its other parts, and is deleted if it's empty. Any other is taken back whole. It then takes
  nothing from later parcels, and what goes back with it makes none of them up.
- A parcel that a correction changes gets a new id, and the rest keep theirs.

### Extras and the shortfall
- A shortage of any one part holds back the extras of all parts. Unpaid orders hold back nothing.
- Released extras never return to stock, even if someone pays afterward.
- The overview's `shortfall` is how many more good parts would cover all paid orders and their reserve,
  at today's damage rate. Good parts lower that rate, so fewer may turn out to be enough. If it's more
  than the factory owes and has waiting for inspection, the organizer has to order more.
