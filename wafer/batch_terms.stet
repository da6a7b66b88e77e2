// The terms that a batch's claims are stated in. None of this is compiled.

part of wafer

// What the placements say.

// Each placement says what was done to its own slot's wafer, and the record has that wafer where it
// ended up. If the reject slots were all free, they've been filled one by one.
spec fn is_true_account(
  before: Ledger,
  after: Ledger,
  notch: Angle,
  reject_slots: [Int],
  placements: [Placement],
) -> Bool {
  is_what_was_done(before, notch, placements)
    and is_recorded(after, placements)
    and if are_free(before, reject_slots) { is_in_order(placements, reject_slots) }
}

// Each placement names the wafer that the ledger has in its slot, and has that slot's outcome.
spec fn is_what_was_done(ledger: Ledger, notch: Angle, placements: [Placement]) -> Bool {
  every placement in placements {
    ledger.wafers.get(placement.wafer) == Wafer { location: :slot(placement.slot) }
      and (if placement.outcome is :centered(correction) { has_notch_at(correction, notch) })
      and any Driver.center_and_put_away(_, slot, wanted, _) returned made {
        slot == placement.slot and wanted == notch and made == placement
      }
  }
}

spec fn is_recorded(ledger: Ledger, placements: [Placement]) -> Bool {
  every one in placements {
    ledger.wafers.get(one.wafer) == Wafer { location: :slot(one.final_slot()) }
  }
}

// A wafer with no placement has the entry that it had. With no reject slots, they all do.
spec fn has_moved_no_other(
  before: Ledger,
  after: Ledger,
  reject_slots: [Int],
  placements: [Placement],
) -> Bool {
  after.wafers.size == before.wafers.size
    and (if reject_slots.is_empty() { after.wafers == before.wafers })
    and every number, wafer in after.wafers {
      wafer == before.wafers[number] or placements.any(one => one.wafer == number)
    }
}

// How far the batch has got.

// The map is as it began, nothing has gone wrong, and the arm is empty.
spec fn is_ready_for_next(before: Ledger, now: Ledger) -> Bool {
  now.mapped == before.mapped
    and has_run_smoothly()
    and not now.wafers.any(wafer => wafer.is_uncertain)
    and is_vacant(now, :arm)
}

spec fn has_run_smoothly() -> Bool {
  not Robot.check_vacuum returned :lost and every Robot.run(_) returned answer { answer is :done }
}

// There's a placement for each single slot below `end`, and they're just those that were made.
spec fn has_finished_below(slots: [Slot], end: Int, placements: [Placement]) -> Bool {
  slots_of(placements) == singles_below(slots, end)
    and (every one in placements { one.slot < end })
    and Driver.center_and_put_away.calls.size == placements.size
    and every Driver.center_and_put_away(_, _, _, _) returned made { placements.has(made) }
}

// The slot holds a wafer that this batch has already put away.
spec fn has_finished_wafer(ledger: Ledger, slot: Size) -> Bool {
  any Driver.center_and_put_away(_, _, _, _) returned earlier {
    ledger.wafers.get(earlier.wafer)?.location == :slot(slot)
  }
}

spec fn slots_of(placements: [Placement]) -> [Int] { placements.map(one => Int(one.slot)) }

spec fn singles_of(slots: [Slot]) -> [Int] { singles_below(slots, slots.size) }

spec fn singles_below(slots: [Slot], end: Int) -> [Int] {
  range_list(0, end).filter(slot => slots.get(slot) == :single)
}

// Where flawed wafers go.

spec fn has_slots(ledger: Ledger, slots: [Int]) -> Bool {
  every slot in slots { 0 <= slot < ledger.slot_count() }
}

// The slot can take a wafer that has been picked from `own`.
spec fn has_room(ledger: Ledger, own: Int, slot: Int) -> Bool {
  0 <= slot < ledger.slot_count() and (slot == own or ledger.slot(slot) is :empty)
}

// The wafer went to the first of the slots that has room, or back to its own if none has.
spec fn is_first_choice(ledger: Ledger, own: Int, slots: [Int], chosen: Int) -> Bool {
  chosen == (slots.first_where(slot => has_room(ledger, own, slot)) else own)
}

// The slots are all empty, and none is listed twice.
spec fn are_free(ledger: Ledger, slots: [Int]) -> Bool {
  every n, slot in slots {
    0 <= slot < ledger.slot_count()
      and ledger.slot(slot) is :empty
      and every earlier in 0..n { slots[earlier] != slot }
  }
}

spec fn flawed(placements: [Placement]) -> [Placement] {
  placements.filter(one => one.outcome is :flawed(_))
}

// The nth flawed wafer is in the nth reject slot, or back in its own once the list is used up.
spec fn is_in_order(placements: [Placement], reject_slots: [Int]) -> Bool {
  every n, one in flawed(placements) { one.final_slot() == (reject_slots.get(n) else one.slot) }
}

// Just the first `count` of the slots have a wafer.
spec fn are_filled(ledger: Ledger, slots: [Int], count: Int) -> Bool {
  every n, slot in slots { is_vacant(ledger, :slot(slot)) == (n >= count) }
}
