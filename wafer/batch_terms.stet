// The terms that a batch's claims are stated in. None of this is compiled.

part of wafer

spec fn has_slots(ledger: Ledger, slots: [Int]) -> Bool {
  every slot in slots { 0 <= slot < ledger.slot_count() }
}

spec fn has_run_smoothly() -> Bool {
  not Robot.check_vacuum returned :lost and every Robot.run(_) returned answer { answer is :done }
}

spec fn slots_of(placements: [Placement]) -> [Int] { placements.map(one => Int(one.slot)) }

spec fn singles_below(slots: [Slot], end: Int) -> [Int] {
  range_list(0, end).filter(slot => slots.get(slot) == :single)
}

proof fn singles_below_come_first(slots: [Slot], end: Int) {
  require 0 <= end <= slots.size

  claim singles_below(slots, end).is_prefix_of(singles_below(slots, slots.size))

  prove range_list(0, slots.size) == range_list(0, end) + range_list(end, slots.size)
}

// Each placement names the wafer that the ledger has in its slot, and has that slot's outcome.
spec fn is_true_account(ledger: Ledger, notch: Angle, placements: [Placement]) -> Bool {
  every placement in placements {
    ledger.wafers.get(placement.wafer) == Wafer { location: :slot(placement.slot) }
      and (if placement.outcome is :centered(correction) { has_notch_at(correction, notch) })
      and any Driver.center_from(_, slot, wanted, _) returned made {
        slot == placement.slot and wanted == notch and made == placement
      }
  }
}

spec fn is_recorded(ledger: Ledger, placements: [Placement]) -> Bool {
  every one in placements {
    ledger.wafers.get(one.wafer) == Wafer { location: :slot(one.final_slot()) }
  }
}

// The slot can take a wafer that has been picked from `own`.
spec fn has_room(ledger: Ledger, own: Int, slot: Int) -> Bool {
  0 <= slot < ledger.slot_count() and (slot == own or ledger.slot(slot) is :empty)
}

// The wafer went to the first of the slots that has room, or back to its own if none has.
spec fn is_first_choice(ledger: Ledger, own: Int, slots: [Int], chosen: Int) -> Bool {
  chosen == (slots.first_where(slot => has_room(ledger, own, slot)) else own)
}

// The slots are all empty, and none is listed twice.
spec fn are_free(ledger: Ledger, slots: [Int]) -> Bool {
  every n, slot in slots {
    0 <= slot < ledger.slot_count()
      and ledger.slot(slot) is :empty
      and every earlier in 0..n { slots[earlier] != slot }
  }
}

spec fn flawed(placements: [Placement]) -> [Placement] {
  placements.filter(one => one.outcome is :flawed(_))
}

// The nth flawed wafer is in the nth reject slot, or back in its own once the list is used up.
spec fn is_in_order(placements: [Placement], reject_slots: [Int]) -> Bool {
  every n, one in flawed(placements) { one.final_slot() == (reject_slots.get(n) else one.slot) }
}
