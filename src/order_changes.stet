// Members change their minds, and orders are canceled. Either may put parcels back in stock.
import json { Json }
import server/db { Tx }
import server/verbs { Verbs }
import ./access { User }
import ./orders { Address, Order }
import ./turns
import ./unsent

pub fn add_routes(edit router: access.Router) {
  router.change("PATCH /orders/:id", change_order)
  router.change("POST /orders/:id/cancellation", cancel_order)
}

data Changes { address: Address?, accepts_blemishes: Bool?, accepts_splits: Bool? }
Changes is Json { null_is_none = false }

// Nobody can agree on a member's behalf, not even the organizer. The order keeps its place.
fn change_order(user: User, edit outer: Tx, id: Int, changes: Changes) {
  turns.change(edit outer, user, (tx, turn) => {
    order = orders.find(edit tx, user, id)
    access.check_is_member(user, order.member_id)

    changed = Order {
      ..order,
      address: changes.address else order.address,
      accepts_blemishes: changes.accepts_blemishes else order.accepts_blemishes,
      accepts_splits: changes.accepts_splits else order.accepts_splits,
    }

    tx.must_change("""
      update {turn.own_orders(user)}
      set address = {changed.address}, accepts_blemishes = {changed.accepts_blemishes},
        accepts_splits = {changed.accepts_splits}
      where id = {id}
      """)

    unsent.follow_change(edit tx, turn, changed, has_moved: changed.address != order.address)
  })
}

// What has been forwarded stays with the member, and the rest is no longer owed.
fn cancel_order(user: User, edit outer: Tx, id: Int) {
  turns.change(edit outer, user, (tx, turn) => {
    order = orders.find(edit tx, user, id)
    access.check_may_cancel(user, order.member_id, is_paid: order.paid_position is not none)
    order.check_not_canceled()
    tx.must_change("update {turn.orders()} set canceled_at = now() where id = {id}")
    unsent.take_back(edit tx, turn, id)
  })
}
