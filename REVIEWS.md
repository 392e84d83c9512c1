# Reviews

## 2027-01-09, at d46b6c9
One bug was found. All of this was run on the built server, with Postgres.

### Bug: a corrected grade takes back parts that aren't gone
NOTES.md says "A correction only takes back the parts that are gone, and doesn't win back the
reserve", and that a parcel isn't taken back "for an earlier order… or because the reserve has grown".
The program does both, even when the correction only turns a blemished part into a good one. Each
correction below gets 204, with no warning. Members pay in the sequence named, and refuse blemishes
and splits unless it says otherwise. Each example starts afresh.

**a. Good news about her case costs the first payer her parcel, and a later payer keeps his.**
- Input: 10 cases and 10 plates are ordered from the factory. Ann, who accepts blemishes, pays for a
  case and a plate. Bob pays for a plate. A shipment has 1 blemished case and 2 good plates, so each
  has a parcel. A second shipment has 1 damaged plate. The case's lot is graded again as `{"good": 1}`.
- Right: Ann has a parcel with the good case and her plate. No part is gone, and no plate was regraded.
- Seen: Ann has no parcel, and her plate is in stock as the reserve. She waits for the factory, while
  Bob's plate can be forwarded. Putting the old grade back doesn't return her parcel.

**b. The same correction gives a member's other part to another order.**
- Input: 10 of each are ordered, and the plates are delayed. Ann pays for 2 plates. Bob, who accepts
  blemishes, pays for a case and a plate. A shipment has 1 blemished case and 1 good plate, which are
  packed for Bob. A second has 1 good plate. The case's lot is graded again as `{"good": 1}`.
- Right: Bob has a parcel with the good case and his plate, since it isn't taken back for an earlier
  order.
- Seen: Ann has a parcel with both plates. Bob has none and isn't due, and his case sits in stock.

**c. Ten parts are gone, and the member loses nineteen.**
- Input: 100 switches are ordered. Ann, who accepts splits, pays for 100, and 100 come good. The lot
  is graded again as `{"good": 90, "damaged": 10}`.
- Right: her parcel has 90. With ten such orders of 10 each, the program does leave all 90 packed.
- Seen: her parcel has 81, and 9 are in stock as the reserve.

### For the owner to decide
These follow README.md and NOTES.md as they're written, but each could hurt someone.
1. **Should a lost parcel stay on the way for good?** Of 3 cases, Ann's is lost, her report is
   approved and her replacement arrives. Bob then pays, and waits with the last case in stock and
   nothing owed. He was served only once the lost parcel was falsely recorded as arrived.
2. **Should a remake that never comes hold up the last order?** With 3 cases ordered, 2 good and 1
   damaged, Bob waits with his case in stock after Ann's has arrived. Marking the part as delayed
   doesn't help. Lowering `ordered` does, but then the overview no longer shows the factory's debt.
3. **Should extras be sold while a member can still refuse a blemish?** Ann's unsent parcel has a
   blemished case, and the only good one is released. She then refuses blemishes, as rule 1 allows,
   and waits for a case that nobody owes.
4. **Should a refunded order get a replacement ahead of paid ones?** Ann's order is canceled after
   forwarding. She then reports damage, it's approved, and she gets the next case while Bob waits.
5. **Should an organizer be able to agree to a blemish for a member?** With a token issued for Ann's
   account, the organizer did, and a blemished case was packed for her. Her own token just gets 401.
6. **May a member learn what others ordered?** Ann pays for 7 of 10 cases and accepts splits. Bob
   pays for 10, and his `uncovered` is 7.

### What else was tried, with nothing wrong
- Over 500 random histories, of about 45,000 writes, with up to four parts. After each write that
  succeeded, the parts added up, consent and rule 12 held, what was set aside matched the overview, and
  nothing more could be packed. No refusal changed anything, and nothing got a 500. Each history ended
  by checking rule 9 or delivering the shortfall.
- Strangers, the wrong region and no token, on eleven routes. An undo sent again with its
  `Idempotency-Key`, after a new forwarding and after a restart.
- 120 races on two copies, of an undo against an arrival, a report, an undo, a new address or a
  cancellation.
- Killing the server during a large allocation, which saved nothing, and worked when sent again.
- NUL, emoji, lone surrogates and overlong text, misspelled and doubled fields, and huge ids.
- 300 orders of all 200 parts, where a grade took 9 s and a correction 10 s. With 900 they took 26
  and 27 s, which is near the limit of 30 s, as README.md says.

Upgrading from an earlier build wasn't tried.
