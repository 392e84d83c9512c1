stet 55 sha384:26ddffcae810c9e652173bd82c143449b901fbec22662ef3d37be99e9c436ea6b13803723d2f2c6d0cbd96cded67af8a

// All that this program may access. If its code needs more, stet check says what to add.
limits src/main.stet
  may listen on ($HOST or 127.0.0.1):($PORT or 8080)
  may connect to $DATABASE_URL

  // One file says which rows a statement can reach. Plain SQL can reach any (stet doc POSTGRES).
  only src/access may use server/tables
  only src/turns may use src/access.take_turn, src/access.take_own_turn
  only src/stock may use src/access.every_order, src/access.every_order_line
  only src/stock may use src/access.every_parcel, src/access.every_parcel_line, src/access.every_report

  // These reach everyone's orders and parcels, so no file with routes may use them.
  only src/prospects, src/regrading, src/turns may use src/stock.plan_now
  only src/regrading, src/turns, src/unsent may use src/packing.stet

  nobody may use db.unchecked
