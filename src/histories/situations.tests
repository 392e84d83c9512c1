// Spots the situations that come up in a history, from the books before and after a step. Nothing
// here checks a rule.
import ../harness { case, plate }
import ./books { Books, Order, Parcel, Repair, SetAside, all_in, good_in, lines_for, parts }

// What the histories have to reach, or their checks would pass without meaning much.
pub type Situation =
  | served_before_an_earlier_id
  | order_passed
  | part_of_a_split
  | part_of_a_replacement
  | replacement_went_first
  | first_order_took_reserve
  | first_order_left_some_reserve
  | first_order_was_owed_a_replacement
  | first_order_left_others_waiting
  | first_order_gave_way
  | first_order_gave_way_to_a_due_one
  | set_aside_held_up_another
  | set_aside_took_reserve
  | set_aside_a_blemish
  | allocated_twice
  | merged
  | moved_several_parcels
  | moved_a_replacement
  | correction_took_back
  | correction_took_replacement
  | correction_left_replacement
  | correction_split
  | correction_moved_a_part
  | correction_used_stock
  | correction_changed_grade
  | correction_spared_a_later_parcel
  | correction_refused
  | released
  | undone
  | undo_repacked
  | undo_repacked_a_replacement
  | undo_took_back_a_blemish
  | undo_took_back_a_split
  | undo_took_back_a_canceled_parcel
  | undo_merged

pub fn of_allocation(after: Books, before: Books, set_aside: SetAside) -> List<Situation> {
  after.of_new_parcels(before) + after.of_set_aside(before, set_aside)
}

fn Books.of_new_parcels(self, before: Books) -> List<Situation> {
  var found = List<Situation>()
  queue = @queue()
  for parcel in @packed_since(before) {
    at = queue.find_where(order => order.id == parcel.order_id) else panic("it was paid for")
    for line in parcel.lines {
      part = line.part_id
      is_passing = queue[..at].any(order => @missing(order, part) > 0)
      if parcel.is_replacement {
        if is_passing { found.push(:replacement_went_first) }
        if @missing(queue[at], part, true) > 0 { found.push(:part_of_a_replacement) }
        if is_passing
            and before.is_finished(part)
            and @good(part) > 0
            and queue[at].wish.splits
            and @missing(queue[at], part) > 0 {
          found.push(:first_order_gave_way)
        }

        continue
      }

      if is_passing { found.push(:order_passed) }
      if @missing(queue[at], part) > 0 { found.push(:part_of_a_split) }
      if queue.any(order => order.id < parcel.order_id and @missing(order, part) > 0)
          and not is_passing {
        found.push(:served_before_an_earlier_id)
      }

      if line.good > 0 and @good(part) < @reserve(part) {
        if before.missing(queue[at], part, true) > 0 {
          found.push(:first_order_was_owed_a_replacement)
        }

        if @waiting(part) > 0 { found.push(:first_order_left_others_waiting) }

        found.push(
          if @good(part) == 0 { :first_order_took_reserve } else { :first_order_left_some_reserve }
        )
      }
    }
  }

  found
}

fn Books.of_set_aside(self, before: Books, set_aside: SetAside) -> List<Situation> {
  var found = List<Situation>()
  lines = lines_for(set_aside, @orders)
  if lines.any(line => line.blemished > 0) { found.push(:set_aside_a_blemish) }
  if parts.any(part => good_in(lines, part) > max(@good(part) - @reserve(part), 0)) {
    found.push(:set_aside_took_reserve)
  }

  due = before.due_orders()
  queue = @queue()
  for at, order in queue {
    if @is_waiting(order) and @could_complete(order, []) { found.push(:set_aside_held_up_another) }

    is_replaced = before.missing(order, case, true) > @missing(order, case, true)
    if is_replaced
        and before.is_finished(case)
        and order.wish.splits
        and @missing(order, case) > 0
        and @good(case) > 0
        and queue[..at].any(
          earlier => due.has(earlier.id) and @missing(earlier, plate) > @good(plate)
        ) {
      found.push(:first_order_gave_way_to_a_due_one)
    }
  }

  found
}

// `after` has followed the order's choices, and nothing else.
pub fn of_choices(after: Books, before: Books, order: Order) -> List<Situation> {
  (had, has) = (before.unsent_at(order, false), after.unsent_at(order, false))
  if had.size > 1 and has.size == 1 and has[0].id == 0 { [:merged] } else { [] }
}

pub fn of_new_address(before: Books, order: Order) -> List<Situation> {
  var found = List<Situation>()
  unsent = before.parcels.filter(parcel => parcel.is_unsent_for(order))
  if unsent.size > 1 { found.push(:moved_several_parcels) }
  if unsent.any(parcel => parcel.is_replacement) { found.push(:moved_a_replacement) }
  found
}

pub fn of_undo(after: Books, before: Books, order: Order, parcel: Parcel) -> List<Situation> {
  var found = List<Situation>()
  if before.outdated.has(parcel.id) {
    found.push(if parcel.is_replacement { :undo_repacked_a_replacement } else { :undo_repacked })
  }

  found.push(
    if after.parcels.size == before.parcels.size {
      :undone
    } else if after.parts_packed() == before.parts_packed() {
      :undo_merged
    } else if order.is_canceled {
      :undo_took_back_a_canceled_parcel
    } else if order.wish.splits {
      :undo_took_back_a_blemish
    } else {
      :undo_took_back_a_split
    }
  )

  found
}

fn Books.parts_packed(self) -> Int { @lines(_ => true).sum(line => line.good + line.blemished) }

pub fn of_correction(after: Books, before: Books, repairs: [Repair]) -> List<Situation> {
  var found = repairs.flat_map(repair => of_repair(repair))
  if after.parcels.size < before.parcels.size
      and after.parcels.any(parcel => parcel.is_replacement and parcel.status == :allocated) {
    found.push(:correction_left_replacement)
  }

  found
}

fn of_repair(repair: Repair) -> List<Situation> {
  Repair { parcel, line, .. } = repair
  var found = List<Situation>()
  if repair.from_moved > 0 { found.push(:correction_moved_a_part) }
  if repair.from_stock > 0 { found.push(:correction_used_stock) }
  if repair.is_taken_back {
    found.push(:correction_took_back)
    if repair.from_later > 0 { found.push(:correction_spared_a_later_parcel) }
    return found
  }

  if repair.from_later > 0 { found.push(:correction_changed_grade) }
  if line.good + line.blemished < all_in(parcel.lines, line.part_id) {
    found.push(if parcel.is_replacement { :correction_took_replacement } else { :correction_split })
  }

  found
}
