// Centers a whole cassette in one call, and sets its flawed wafers aside.

part of wafer

// A wafer that wasn't centered has been neither turned nor shifted.
pub type Outcome = centered(Correction) | flawed(Flaw) | no_grip

pub data Placement {
  wafer: Size,
  slot: Size,  // where the wafer came from
  outcome: Outcome,
  moved_to: Size? = none,  // where it was set aside, unless it ended up in its own slot
}

// Where the wafer ended up.
pub fn Placement.final_slot(self) -> Size { @moved_to else @slot }

// The slots are as the batch found them. There's a placement for each one that's single, from the
// bottom up.
pub data Report { slots: List<Slot>, placements: List<Placement> }

// A fault cut `center_all` short, after it had finished these placements.
pub data Interrupted { fault: Fault, placements: List<Placement> }

Interrupted is Shown {
  fn text(self) -> Text {
    "{@fault}, after {@placements.size.with_noun("wafer", "wafers")}"
  }
}

// Centers each wafer that's alone and flat in its slot, and puts it back there. A flawed one goes
// to the first of the reject slots that's empty, if any is.
pub fn Driver.center_all(edit self, notch: Angle, reject_slots: [Int] = []) -> Report
    fails Refusal | Interrupted uses Robot {
  claim never uses Robot except [Driver.pick, Driver.center, Driver.place]
  claim (fails Refusal(_))
    == ((old self).is_halted()
      or not has_slots(old @ledger, reject_slots)
      or not is_vacant(old @ledger, :arm))
  claim (fails Refusal.no_such_slot)
    == (not (old self).is_halted() and not has_slots(old @ledger, reject_slots))
  claim if fails Refusal(_) { Robot.run never called }
  claim if fails Interrupted(_) {
    @is_halted()
  } else if fails or reject_slots.is_empty() {
    @ledger.wafers == old @ledger.wafers
  }

  claim if succeeds { result.slots == (old @ledger).slots() }
  claim if succeeds {
    slots_of(result.placements) == singles_below(result.slots, result.slots.size)
  }

  claim if fails Interrupted(stopped) {
    slots = (old @ledger).slots()
    slots_of(stopped.placements).is_prefix_of(singles_below(slots, slots.size))
  }

  // Each placement says what was done to its own slot's wafer, and none that was finished is lost.
  claim if succeeds { is_true_account(old @ledger, notch, result.placements) }
  claim if fails Interrupted(stopped) { is_true_account(old @ledger, notch, stopped.placements) }
  claim if succeeds { Driver.center_from.calls.size == result.placements.size }
  claim if fails Interrupted(stopped) {
    Driver.center_from.calls.size == stopped.placements.size + 1
  }

  // The record has each finished wafer where its placement says, and the batch moves no other.
  claim if succeeds { is_recorded(@ledger, result.placements) }
  claim if fails Interrupted(stopped) { is_recorded(@ledger, stopped.placements) }
  claim if succeeds {
    every number, wafer in @ledger.wafers {
      wafer == (old @ledger).wafers[number] or result.placements.any(one => one.wafer == number)
    }
  }

  // No wafer is taken up twice, wherever it has been moved to.
  claim never uses Robot except [Driver.center_from]
  claim before Driver.center_from(driver, slot, _, _) {
    every Driver.center_from(_, _, _, _) returned earlier {
      driver.ledger.wafers.get(earlier.wafer)?.location != :slot(slot)
    }
  }

  // Each wafer is offered the whole list. If its slots are all free, they're filled one by one.
  claim before Driver.center_from(_, _, _, offered) { offered == reject_slots }
  claim if succeeds and are_free(old @ledger, reject_slots) {
    is_in_order(result.placements, reject_slots)
  }

  claim if fails Interrupted(stopped) and are_free(old @ledger, reject_slots) {
    is_in_order(stopped.placements, reject_slots)
  }

  if @is_halted() { fail Refusal.halted }
  if reject_slots.any(slot => not @has_slot(slot)) { fail Refusal.no_such_slot }
  if @ledger.wafer_at(:arm) is not none { fail Refusal.arm_full }

  // Going by this map, and not the live record, keeps the batch from coming back to a wafer that it
  // has moved further up.
  slots = @ledger.slots()
  var placements = List<Placement>()
  for slot, contents in slots {
    invariant @ledger.mapped == old @ledger.mapped
    invariant if reject_slots.is_empty() { @ledger.wafers == old @ledger.wafers }
    invariant has_run_smoothly()

    // There's a placement for each single slot so far.
    invariant slots_of(placements) == singles_below(slots, slot)
    invariant Driver.center_from.calls.size == placements.size

    // Each says what was done to its own wafer.
    invariant is_true_account(old @ledger, notch, placements)
    invariant is_recorded(@ledger, placements)

    // The wafers that are still to come are where they began, and so are those that are left out.
    invariant @ledger.wafers.size == (old @ledger).wafers.size and @setup == old @setup
    invariant not @is_halted() and is_vacant(@ledger, :arm)
    invariant every one in placements { one.slot < slot }
    invariant every number, wafer in @ledger.wafers {
      wafer == (old @ledger).wafers[number] or placements.any(one => one.wafer == number)
    }

    invariant every Driver.center_from(_, _, _, _) returned made { placements.has(made) }

    // As many of the reject slots are filled as there have been flawed wafers.
    invariant if are_free(old @ledger, reject_slots) {
      is_in_order(placements, reject_slots) and every n, listed in reject_slots {
        is_vacant(@ledger, :slot(listed)) == (n >= flawed(placements).size)
      }
    }

    if contents is not :single { continue }
    placement = @center_from(slot, notch, reject_slots) catch Fault(fault) {
      proof singles_below_come_first(slots, slot)
      fail Interrupted { fault, placements }
    }

    placements.push(placement)
  }

  Report { slots, placements }
}

fn Driver.center_from(edit self, slot: Size, notch: Angle, reject_slots: [Int]) -> Placement {
  proved require not @is_halted() and is_vacant(@ledger, :arm)
  proved require slot < @ledger.slot_count() and @ledger.slot(slot) is :single
  proved require has_slots(@ledger, reject_slots)

  claim never fails Refusal(_)
  claim @setup == old @setup and @ledger.mapped == old @ledger.mapped
  claim if fails { @is_halted() }
  claim if succeeds { has_run_smoothly() }

  // Only this slot's wafer is moved, and it's placed and recorded where the placement says.
  claim only_moved_from(old @ledger, @ledger, :slot(slot))
  claim if succeeds {
    result.slot == slot
      and (old @ledger).wafer_at(:slot(slot)) == result.wafer
      and @ledger.wafers[result.wafer] == Wafer { location: :slot(result.final_slot()) }
      and (result.outcome is :no_grip or Driver.place(_, result.final_slot()) returned _)
  }

  claim if succeeds { result.moved_to != slot }
  claim if succeeds and result.outcome is :flawed(_) {
    is_first_choice(old @ledger, slot, reject_slots, result.final_slot())
  } else if succeeds {
    result.final_slot() == slot
  }

  // The outcome is that of this slot's wafer, which goes to the aligner once if it seals.
  claim before Driver.pick(_, from) { from == slot }
  claim before Driver.center(_, wanted) { wanted == notch }
  claim Driver.center.calls.size <= 1
  claim if succeeds {
    match result.outcome {
      :centered(correction) => Driver.center returned correction and has_notch_at(correction, notch)
      :flawed(flaw) => any Driver.center(_, _) failed Flaw(found) { found == flaw }
      :no_grip => Driver.pick failed Refusal.no_grip and Driver.center never called
    }
  }

  wafer = @ledger.wafer_at(:slot(slot)) else panic("a single slot has a wafer")
  _ = @pick(slot) catch Refusal.no_grip { return Placement { wafer, slot, outcome: :no_grip } }
  prove @ledger.wafer_at(:arm) == wafer and only_changed(old @ledger.wafers, @ledger.wafers, wafer)
  outcome = Outcome.centered(@center(notch)) catch Flaw(flaw) { Outcome.flawed(flaw) }

  // Only this wafer has left the cassette, so its slot is the only one that has become empty.
  prove @ledger.wafer_at(:arm) == wafer and only_changed(old @ledger.wafers, @ledger.wafers, wafer)
  prove every listed in reject_slots {
    (@ledger.slot(listed) is :empty) == has_room(old @ledger, slot, listed)
  }

  to = if outcome is :flawed(_) { first_empty(@ledger, reject_slots) else slot } else { slot }
  prove if outcome is :flawed(_) { is_first_choice(old @ledger, slot, reject_slots, to) }
  prove not @is_halted() and has_room(old @ledger, slot, to) and @ledger.slot(to) is :empty
  prove every number, was in old @ledger.wafers {
    was.location == :slot(slot) or (@ledger.wafers[number] == was and was.location is not :arm)
  }

  @place(to)
  Placement { wafer, slot, outcome, moved_to: if to == slot { none } else { to } }
}

// A slot that has taken a flawed wafer is no longer empty, so this works its way along the list. It
// also passes over one that's blocked, or that was occupied to begin with.
fn first_empty(ledger: Ledger, slots: [Int]) -> Size? {
  proved require has_slots(ledger, slots)

  Size(try slots.first_where(slot => ledger.slot(slot) is :empty))
}
