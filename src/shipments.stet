// The factory's shipments, and how the inspectors grade them. A lot is all of one part in one
// shipment.
import error
import format
import json { Json }
import sql { Row }
import server/db { Page, Tx }
import server/http { Created }
import server/row
import server/verbs { Verbs }
import ./access { Inspector }
import ./allocation { Units }
import ./api { Added, Count, Lines, Name, Paging }
import ./catalog
import ./regrading
import ./turns

pub fn add_routes(edit router: access.Router) {
  router.query("GET /shipments", list_shipments)
  router.query("GET /shipments/:id", show_shipment)
  router.change("POST /shipments", receive_shipment)
  router.change("DELETE /shipments/:id", remove_shipment)
  router.change("PUT /shipments/:id/grades/:part_id", grade_lot)
}

data Shipment is Json, Row { id: Int, reference: Text, received_at: Moment, is_inspected: Bool }

// The counts are 0 until the lot has an inspector.
data Lot is Json, Row {
  shipment_id: Int,
  part_id: Int,
  quantity: Int,
  inspector_id: Int? = none,
  good: Int = 0,
  blemished: Int = 0,
  damaged: Int = 0,
  missing: Int = 0,
}

data ShipmentView is Json { shipment: format.Flat<Shipment>, lines: List<Lot> }

fn views_of(edit tx: Tx, shipments: [Shipment]) -> List<ShipmentView> {
  ids = shipments.map(shipment => shipment.id)
  lots =
    tx.all<Lot>("select * from {access.lots()} where shipment_id = any({ids}) order by part_id")
  shipments.map(shipment => {
    ShipmentView {
      shipment: format.Flat(shipment),
      lines: lots.filter(lot => lot.shipment_id == shipment.id),
    }
  })
}

fn list_shipments(_: Inspector, edit tx: Tx, paging: Paging) -> Page<ShipmentView> {
  page = tx.page<Shipment>(access.shipments(), "id", paging.page())
  Page { items: views_of(edit tx, page.items), next: page.next }
}

fn show_shipment(_: Inspector, edit tx: Tx, id: Int) -> ShipmentView {
  views_of(edit tx, [error.found(tx.find<Shipment>(access.shipments(), id))])[0]
}

// `reference` is the factory's name for it, so two people can't both record the same shipment.
data NewShipment is Json { reference: Name, lines: Lines }

// Unicode's White_Space characters.
const white_space: Str = "\t\n\u{b}\u{c}\r \u{85}\u{a0}\u{1680}\u{2000}\u{2001}\u{2002}\u{2003}\u{2004}\u{2005}\u{2006}\u{2007}\u{2008}\u{2009}\u{200a}\u{2028}\u{2029}\u{202f}\u{205f}\u{3000}"

// Ignores white space at either end, and the case of A to Z, which is all that the collation "C"
// lowers.
fn is_recorded(edit tx: Tx, reference: Str) -> Bool {
  twin = tx.one<Int>("""
    select id from {access.shipments()}
    where lower(btrim(reference, {white_space}) collate "C")
      = lower(btrim({reference}, {white_space}) collate "C")
    limit 1
    """)

  twin is not none
}

fn receive_shipment(inspector: Inspector, edit outer: Tx, new: NewShipment) -> Created<Added> {
  turns.change(edit outer, inspector.caller, (tx, turn) => {
    catalog.check_lines(edit tx, new.lines)
    if is_recorded(edit tx, new.reference) {
      fail error.conflict("That shipment is recorded.", code: "already_recorded")
    }

    added = row.required(
      tx.execute_one<Added>(
        "insert into {turn.shipments()} (reference) values ({new.reference}) returning id"
      )
    )

    lots = new.lines.map(line => Lot {
      shipment_id: added.id,
      part_id: line.part_id,
      quantity: line.quantity,
    })

    _ = tx.insert_all(turn.lots(), lots)
    Created(added)
  })
}

// For one that was recorded by mistake.
fn remove_shipment(inspector: Inspector, edit outer: Tx, id: Int) {
  turns.change(edit outer, inspector.caller, (tx, turn) => {
    if error.found(tx.find<Shipment>(access.shipments(), id)).is_inspected {
      fail error.conflict(
        "Its parts are in stock. Correct their grades instead.",
        code: "inspected",
      )
    }

    tx.must_change("delete from {turn.shipments()} where id = {id}")
  })
}

// `missing` parts were on the packing list, and not in the box.
data Grades is Json { good: Count, blemished: Count = 0, damaged: Count = 0, missing: Count = 0 }

// A shipment joins the stock all at once, with its last lot. Otherwise the lot that happened to be
// graded first would go to later orders, while an earlier one's other parts sat on the bench.
fn grade_lot(inspector: Inspector, edit outer: Tx, id: Int, part_id: Int, grades: Grades) {
  turns.change(edit outer, inspector.caller, (tx, turn) => {
    lot = error.found(
      tx.one<Lot>("select * from {access.lots()} where shipment_id = {id} and part_id = {part_id}")
    )
    if grades.good + grades.blemished + grades.damaged + grades.missing != lot.quantity {
      fail error.bad_request(
        "The grades have to add up to the lot's quantity.",
        code: "wrong_total",
      )
    }

    // A correction may remove parts that have been allocated.
    if error.found(tx.find<Shipment>(access.shipments(), id)).is_inspected {
      before = Units { good: lot.good, blemished: lot.blemished }
      after = Units { good: grades.good, blemished: grades.blemished }
      regrading.regrade(edit tx, turn, part_id, before, after)
    }

    tx.must_change("""
      update {turn.lots()}
      set inspector_id = {access.id_of(inspector.caller)}, good = {grades.good}, blemished = {grades.blemished},
        damaged = {grades.damaged}, missing = {grades.missing}
      where shipment_id = {id} and part_id = {part_id}
      """)

    tx.execute("""
      update {turn.shipments()} set is_inspected = true
      where id = {id} and not exists (
        select 1 from {access.lots()} where lot.shipment_id = {id} and lot.inspector_id is null)
      """)
  })
}
