// The organizer sees what the factory owes, and releases extras for sale once that's safe.
import error
import json { Json }
import sql { Row }
import server/db { Page, Tx }
import server/http { Created }
import server/row
import server/verbs { Verbs }
import ./access { Organizer, Turn }
import ./allocation { Units }
import ./api { Added, Count, Paging }
import ./prospects
import ./stock
import ./supply { ExtrasBlock, ReleaseRefusal }
import ./turns

pub fn add_routes(edit router: access.Router) {
  router.query("GET /overview", show_overview)
  router.read("GET /extras", list_releases)
  router.change("POST /extras", release_extras)
}

data Graded is Json { good: Int, blemished: Int, damaged: Int }

data PartView is Json {
  part_id: Int,
  name: Text,
  ordered: Int,
  uninspected: Int,
  graded: Graded,
  factory_owes: Int,
  in_stock: Units,
  set_aside: Int,  // These are still in stock.
  on_the_way: Int,
  waiting: Int,
  reserve: Int,
  shortfall: Int,
  extras: Units,
}

data Overview { extras_blocked_by: ExtrasBlock?, parts: List<PartView> }
Overview is Json { writes_null = true }

fn show_overview(_: Organizer, edit tx: Tx) -> Overview {
  supplies = stock.supplies(edit tx)
  set_aside = prospects.total_set_aside(edit tx, supplies)
  parts = List.filled_by(supplies.size, at => {
    part = supplies[at]
    PartView {
      part_id: part.part_id,
      name: part.name,
      ordered: part.ordered,
      uninspected: part.uninspected,
      graded: Graded {
        good: part.graded_good,
        blemished: part.graded_blemished,
        damaged: part.graded_damaged,
      },
      factory_owes: part.factory_owes(),
      in_stock: Units { good: part.good, blemished: part.blemished },
      set_aside: set_aside[at],
      on_the_way: part.on_the_way,
      waiting: part.waiting,
      reserve: part.reserve(),
      shortfall: part.shortfall(),
      extras: supply.extras(supplies, at),
    }
  })

  Overview { extras_blocked_by: supply.extras_block(supplies), parts }
}

data Release is Json, Row { id: Int, part_id: Int, good: Int, blemished: Int, released_at: Moment }

fn list_releases(_: Organizer, paging: Paging) -> Page<Release> {
  db.page<Release>(access.releases(), "id", paging.page())
}

data NewRelease is Json { part_id: Int, good: Count = 0, blemished: Count = 0 }

// The parts leave the stock for good.
fn release_extras(organizer: Organizer, edit outer: Tx, new: NewRelease) -> Created<Added> {
  error.check(new.good + new.blemished > 0, "Release at least one part.")
  turns.change(edit outer, http.caller_of_staff(organizer), (tx, turn) => {
    supplies = stock.supplies(edit tx)
    at = error.check_field(
      "part_id",
      supplies.find_where(part => part.part_id == new.part_id),
      "isn't a part",
    )
    units = Units { good: new.good, blemished: new.blemished }
    if supply.release_refusal(supplies, at, units) is some(refusal) { fail conflict_for(refusal) }
    Created(save_release(edit tx, turn, new.part_id, units))
  })
}

// main.stet has the claims about when this is called.
fn save_release(edit tx: Tx, turn: Turn, part_id: Int, units: Units) -> Added {
  row.required(tx.execute_one<Added>("""
    insert into {turn.releases()} (part_id, good, blemished)
    values ({part_id}, {units.good}, {units.blemished}) returning id
    """))
}

fn conflict_for(refusal: ReleaseRefusal) -> error.Error {
  match refusal {
    :blocked(:orders_waiting) =>
      error.conflict("Paid orders are still waiting.", code: "orders_waiting")
    :blocked(:reserve_short) => error.conflict("The reserve isn't covered.", code: "reserve_short")
    :not_enough_extras =>
      error.conflict("There aren't that many extras.", code: "not_enough_extras")
  }
}
