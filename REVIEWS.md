# Reviews
The bugs that these two reviews report have been fixed, and the owner has settled their questions.
NOTES.md has the rules as they are today.

## 2027-01-09, second review, at a731956
One small new bug was found. The first review's bug, below, is still there and matters more. All of
this was run on the built server, with Postgres. Each example starts afresh, and members pay in the
sequence named and refuse blemishes and splits unless it says otherwise.

### More on the first review's bug: it also costs members whose own parts are fine
- Input: 10 cases and 10 plates are ordered. Ann, who accepts blemishes, pays for a case. Bob pays for
  a case and a plate. A shipment has 1 good case, 1 blemished case and 1 good plate, so each has a
  parcel. A second has 5 good cases and 1 damaged plate. The first lot of cases is graded again as
  `{"good": 1, "damaged": 1}`.
- Right: both still have a parcel. Only Ann's case is gone, five good ones are in stock, and a
  correction "doesn't win back the reserve".
- Seen: Ann has a good case, and Bob has no parcel. His plate is now the reserve, so he waits for the
  factory.

### Bug: after an upgrade, an unsent parcel can still go to an old address
This only affects a database that was used before 1a43753, which began repacking for a new address.
- Input: on the build at 3043318, Ann pays for a case, 1 comes, and she changes her address. Today's
  build is started on that database, and her parcel is recorded as forwarded under the id that it had.
- Right: 404, by rule 11. For a parcel that an earlier build forwarded, NOTES.md already says that it
  may have an old label and that rule 11 outranks keeping its id.
- Seen: 204, with no warning.

### For the owner to decide
These follow README.md and NOTES.md as they're written, but each could hurt someone.
1. **Should fixing a tracking number be able to give a posted part away?** An undo is the only way to
   fix one. Ann's blemished case is posted, and she then refuses blemishes. The undo gets 204 and
   deletes her parcel, so forwarding it again gets 404. The case that's in the post is packed for
   Bob, who accepts blemishes, and Ann is owed another.
2. **Should the reserve end when a box arrives, before its member has checked it?** Of 10 cases
   ordered, 10 good and 2 damaged come. A volunteer records Ann's as arrived, and the other 9 are
   released. Her report is then approved, with none in stock and none owed.
3. **Should a correction cost the first payer, while a later one keeps an unsent parcel?** Ann pays for
   a case and a plate, and Bob for a case. Of 2 cases, hers is set aside and his is packed. One is
   regraded as missing, and it's hers that goes, so she's still waiting when her plate comes.
4. **Should a later payment hold up an earlier order?** Of 200 switches ordered, 99 good and 10 damaged
   come. Alone, Ann gets her 90. If Bob has also paid for 90, the reserve is 10 and not 9, and nobody
   gets any.
5. **Should refusing a blemish cost a member her other parts?** Ann's unsent parcel has a blemished
   case and a plate. Then 5 good cases and a damaged plate come, and she refuses blemishes. Her plate
   becomes the reserve, so she waits while Bob, who paid later, keeps his.
6. **May a rejected report be filed again and again?** Ann reports all her 90 switches, that's
   rejected, and she reports them again. While it's open, Bob waits for 90 with 110 in stock.
7. **Should a payment or a cancellation be final?** If either is recorded on the wrong order, nothing
   undoes it. A member whose order is canceled by mistake has to order again, at the back of the queue.
8. **Is "Box 7" with a line break after it another shipment?** It is today, as it is with a tab or a
   no-break space, any of which can come with pasted text. One box of 5 cases was counted as 10.

### What else was tried, with nothing wrong
- 40 upgrades, from five earlier builds, each with a random history before and after. No saved value
  changed, and nothing got a 500. If the build at 48dcf0a is left running beside today's, it answers
  500 to a new address for an order with a forwarded parcel, and saves nothing.
- About 41,000 reads of orders, parcels and the overview, during about 9,000 writes on two copies.
  None showed half of a write.
- Cutting the link to Postgres 176 times, during 300 writes that were retried with their
  `Idempotency-Key`. Each was saved once. Also one key on two accounts, on two routes, and after a new
  token.
- Another caller's `next`, bad paging and filters, and the example in README.md.
- A run of 400 members and 13 installments, through the routes alone, where no call took over 0.5 s.
  With 30,000 parcels, those timed took under 0.5 s. A grade that served 5,000 orders took 3 s.
- A large shipment after a small one, when Postgres has planned for small tables. For 300 orders of
  all 200 parts, with other runs on the machine, the grade took up to 15 s and a correction 20 s.

## 2027-01-09, at d46b6c9
One bug was found. All of this was run on the built server, with Postgres.

### Bug: a corrected grade takes back parts that aren't gone
NOTES.md says "A correction only takes back the parts that are gone, and doesn't win back the
reserve", and that a parcel isn't taken back "for an earlier order… or because the reserve has grown".
The program does both, even when the correction only turns a blemished part into a good one. Each
correction below gets 204, with no warning. Members pay in the sequence named, and refuse blemishes
and splits unless it says otherwise. Each example starts afresh.

**a. Good news about her case costs the first payer her parcel, and a later payer keeps his.**
- Input: 10 cases and 10 plates are ordered from the factory. Ann, who accepts blemishes, pays for a
  case and a plate. Bob pays for a plate. A shipment has 1 blemished case and 2 good plates, so each
  has a parcel. A second shipment has 1 damaged plate. The case's lot is graded again as `{"good": 1}`.
- Right: Ann has a parcel with the good case and her plate. No part is gone, and no plate was regraded.
- Seen: Ann has no parcel, and her plate is in stock as the reserve. She waits for the factory, while
  Bob's plate can be forwarded. Putting the old grade back doesn't return her parcel.

**b. The same correction gives a member's other part to another order.**
- Input: 10 of each are ordered, and the plates are delayed. Ann pays for 2 plates. Bob, who accepts
  blemishes, pays for a case and a plate. A shipment has 1 blemished case and 1 good plate, which are
  packed for Bob. A second has 1 good plate. The case's lot is graded again as `{"good": 1}`.
- Right: Bob has a parcel with the good case and his plate, since it isn't taken back for an earlier
  order.
- Seen: Ann has a parcel with both plates. Bob has none and isn't due, and his case sits in stock.

**c. Ten parts are gone, and the member loses nineteen.**
- Input: 100 switches are ordered. Ann, who accepts splits, pays for 100, and 100 come good. The lot
  is graded again as `{"good": 90, "damaged": 10}`.
- Right: her parcel has 90. With ten such orders of 10 each, the program does leave all 90 packed.
- Seen: her parcel has 81, and 9 are in stock as the reserve.

### For the owner to decide
These follow README.md and NOTES.md as they're written, but each could hurt someone.
1. **Should a lost parcel stay on the way for good?** Of 3 cases, Ann's is lost, her report is
   approved and her replacement arrives. Bob then pays, and waits with the last case in stock and
   nothing owed. He was served only once the lost parcel was falsely recorded as arrived.
2. **Should a remake that never comes hold up the last order?** With 3 cases ordered, 2 good and 1
   damaged, Bob waits with his case in stock after Ann's has arrived. Marking the part as delayed
   doesn't help. Lowering `ordered` does, but then the overview no longer shows the factory's debt.
3. **Should extras be sold while a member can still refuse a blemish?** Ann's unsent parcel has a
   blemished case, and the only good one is released. She then refuses blemishes, as rule 1 allows,
   and waits for a case that nobody owes.
4. **Should a refunded order get a replacement ahead of paid ones?** Ann's order is canceled after
   forwarding. She then reports damage, it's approved, and she gets the next case while Bob waits.
5. **Should an organizer be able to agree to a blemish for a member?** With a token issued for Ann's
   account, the organizer did, and a blemished case was packed for her. Her own token just gets 401.
6. **May a member learn what others ordered?** Ann pays for 7 of 10 cases and accepts splits. Bob
   pays for 10, and his `uncovered` is 7.

### What else was tried, with nothing wrong
- Over 500 random histories, of about 45,000 writes, with up to four parts. After each write that
  succeeded, the parts added up, consent and rule 12 held, what was set aside matched the overview, and
  nothing more could be packed. No refusal changed anything, and nothing got a 500. Each history ended
  by checking rule 9 or delivering the shortfall.
- Strangers, the wrong region and no token, on eleven routes. An undo sent again with its
  `Idempotency-Key`, after a new forwarding and after a restart.
- 120 races on two copies, of an undo against an arrival, a report, an undo, a new address or a
  cancellation.
- Killing the server during a large allocation, which saved nothing, and worked when sent again.
- NUL, emoji, lone surrogates and overlong text, misspelled and doubled fields, and huge ids.
- 300 orders of all 200 parts, where a grade took 9 s and a correction 10 s. With 900 they took 26
  and 27 s, which is near the limit of 30 s, as README.md says.

Upgrading from an earlier build wasn't tried.
