// The lemmas that carry `center_all`'s invariants from one slot to the next.

part of wafer

// Each finished wafer came from further down. So the one that began in this slot is still there,
// and none of them has been put with it.
proof fn next_wafer_is_untouched(
  before: Ledger,
  now: Ledger,
  reject_slots: [Int],
  placements: [Placement],
  slot: Size,
) {
  require slot < before.slot_count()
    and before.slot(slot) is :single
    and now.mapped == before.mapped
  require has_moved_no_other(before, now, reject_slots, placements) and is_recorded(now, placements)
  require every one in placements {
    one.slot < slot and before.wafers.get(one.wafer) == Wafer { location: :slot(one.slot) }
  }

  claim now.wafer_at(:slot(slot)) is some(number) and now.wafers[number] == before.wafers[number]
  claim every one in placements { one.final_slot() != slot }
}

// If the reject slots were all free, a flawed wafer takes the next one, and any other takes none.
proof fn fills_the_next_slot(
  before: Ledger,
  so_far: Ledger,
  now: Ledger,
  reject_slots: [Int],
  placements: [Placement],
  next: Placement,
) {
  require next.slot < before.slot_count() and before.slot(next.slot) is :single
  require so_far.mapped == before.mapped and only_moved_from(so_far, now, :slot(next.slot))
  require so_far.wafer_at(:slot(next.slot)) == next.wafer
  require now.wafers[next.wafer] == Wafer { location: :slot(next.final_slot()) }
  require if next.outcome is :flawed(_) {
    is_first_choice(so_far, next.slot, reject_slots, next.final_slot())
  } else {
    next.final_slot() == next.slot
  }

  claim if are_free(before, reject_slots)
      and is_in_order(placements, reject_slots)
      and are_filled(so_far, reject_slots, flawed(placements).size) {
    is_in_order(placements + [next], reject_slots)
      and are_filled(now, reject_slots, flawed(placements + [next]).size)
  }
}

// A batch that stops at a slot has taken the first of the single slots.
proof fn singles_below_come_first(slots: [Slot], end: Int) {
  require 0 <= end <= slots.size

  claim singles_below(slots, end).is_prefix_of(singles_of(slots))

  prove range_list(0, slots.size) == range_list(0, end) + range_list(end, slots.size)
}
