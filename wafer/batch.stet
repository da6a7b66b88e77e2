// Centers a whole cassette in one call, and sets its flawed wafers aside.

part of wafer

// A wafer that wasn't centered has been neither turned nor shifted.
pub type Outcome = centered(Correction) | flawed(Flaw) | no_grip

pub data Placement {
  wafer: Size,
  slot: Size,  // where the wafer came from
  outcome: Outcome,
  moved_to: Size? = none,  // where it was set aside, unless it ended up in its own slot
}

// Where the wafer ended up.
pub fn Placement.final_slot(self) -> Size { @moved_to else @slot }

// The slots are as the batch found them. There's a placement for each one that's single, from the
// bottom up.
pub data Report { slots: List<Slot>, placements: List<Placement> }

// A fault cut `center_all` short, after it had finished these placements.
pub data Interrupted { fault: Fault, placements: List<Placement> }

Interrupted is Shown {
  fn text(self) -> Text {
    "{@fault}, after {@placements.size.with_noun("wafer", "wafers")}"
  }
}

// Centers each wafer that's alone and flat in its slot, and puts it back there. A flawed one goes
// to the first of the reject slots that's empty, if any is.
pub fn Driver.center_all(edit self, notch: Angle, reject_slots: [Int] = []) -> Report
    fails Refusal | Interrupted uses Robot {
  // A batch is only refused for a reason that's true, and then nothing has moved.
  spec has_every_slot = has_slots(old @ledger, reject_slots)
  claim (fails Refusal(_))
    == ((old self).is_halted() or not has_every_slot or not is_vacant(old @ledger, :arm))
  claim (fails Refusal.no_such_slot) == (not (old self).is_halted() and not has_every_slot)
  claim if fails Refusal(_) {
    Robot.run never called and @ledger.wafers == old @ledger.wafers
  }

  // All of the work is done a wafer at a time. Each is offered the whole list, and none is taken up
  // twice, wherever it has been moved to.
  claim never uses Robot except [Driver.center_and_put_away]
  claim before Driver.center_and_put_away(driver, slot, _, offered) {
    offered == reject_slots and not has_finished_wafer(driver.ledger, slot)
  }

  // However the batch ends, its placements are true, and none that was finished is lost.
  spec finished = if succeeds {
    result.placements
  } else if fails Interrupted(stopped) {
    stopped.placements
  } else {
    []
  }

  claim is_true_account(old @ledger, @ledger, notch, reject_slots, finished)
  claim Driver.center_and_put_away.calls.size
    == finished.size + if fails Interrupted(_) { 1 } else { 0 }

  // It takes the single slots in order, and only stops short of the last if it's halted.
  spec singles = singles_of((old @ledger).slots())
  claim if fails Interrupted(stopped) {
    @is_halted() and slots_of(stopped.placements).is_prefix_of(singles)
  }

  claim if succeeds {
    result.slots == (old @ledger).slots()
      and slots_of(result.placements) == singles
      and has_moved_no_other(old @ledger, @ledger, reject_slots, result.placements)
  }

  if @is_halted() { fail Refusal.halted }
  if reject_slots.any(slot => not @has_slot(slot)) { fail Refusal.no_such_slot }
  if @ledger.wafer_at(:arm) is not none { fail Refusal.arm_full }

  // Going by this map, and not the live record, keeps the batch from coming back to a wafer that it
  // has moved further up.
  slots = @ledger.slots()
  var placements = List<Placement>()
  for slot, contents in slots {
    invariant @setup == old @setup and is_ready_for_next(old @ledger, @ledger)
    invariant has_finished_below(slots, slot, placements)
    invariant is_true_account(old @ledger, @ledger, notch, reject_slots, placements)
    invariant has_moved_no_other(old @ledger, @ledger, reject_slots, placements)
    invariant if are_free(old @ledger, reject_slots) {
      are_filled(@ledger, reject_slots, flawed(placements).size)
    }

    if contents is not :single { continue }
    spec so_far = @ledger
    proof next_wafer_is_untouched(old @ledger, so_far, reject_slots, placements, slot)
    placement = @center_and_put_away(slot, notch, reject_slots) catch Fault(fault) {
      proof singles_below_come_first(slots, slot)
      fail Interrupted { fault, placements }
    }

    proof fills_the_next_slot(old @ledger, so_far, @ledger, reject_slots, placements, placement)
    placements.push(placement)
  }

  Report { slots, placements }
}

// Picks one slot's wafer and centers it. It then puts the wafer back, or if it's flawed, sets it
// aside in the first of the reject slots that's empty.
fn Driver.center_and_put_away(
  edit self,
  slot: Size,
  notch: Angle,
  reject_slots: [Int],
) -> Placement {
  proved require not @is_halted() and is_vacant(@ledger, :arm)
  proved require slot < @ledger.slot_count() and @ledger.slot(slot) is :single
  proved require has_slots(@ledger, reject_slots)

  claim never uses Robot except [Driver.pick, Driver.center, Driver.place]
  claim never fails Refusal(_)
  claim @setup == old @setup and @ledger.mapped == old @ledger.mapped
  claim if fails { @is_halted() }
  claim if succeeds { has_run_smoothly() }

  // Only this slot's wafer is moved, and it's placed and recorded where the placement says.
  claim only_moved_from(old @ledger, @ledger, :slot(slot))
  claim if succeeds {
    result.slot == slot
      and (old @ledger).wafer_at(:slot(slot)) == result.wafer
      and @ledger.wafers[result.wafer] == Wafer { location: :slot(result.final_slot()) }
      and (result.outcome is :no_grip or Driver.place(_, result.final_slot()) returned _)
  }

  claim if succeeds { result.moved_to != slot }
  claim if succeeds and result.outcome is :flawed(_) {
    is_first_choice(old @ledger, slot, reject_slots, result.final_slot())
  } else if succeeds {
    result.final_slot() == slot
  }

  // The outcome is that of this slot's wafer, which goes to the aligner once if it seals.
  claim before Driver.pick(_, from) { from == slot }
  claim before Driver.center(_, wanted) { wanted == notch }
  claim Driver.center.calls.size <= 1
  claim if succeeds {
    match result.outcome {
      :centered(correction) => Driver.center returned correction and has_notch_at(correction, notch)
      :flawed(flaw) => any Driver.center(_, _) failed Flaw(found) { found == flaw }
      :no_grip => Driver.pick failed Refusal.no_grip and Driver.center never called
    }
  }

  wafer = @ledger.wafer_at(:slot(slot)) else panic("a single slot has a wafer")
  _ = @pick(slot) catch Refusal.no_grip { return Placement { wafer, slot, outcome: :no_grip } }
  prove @ledger.wafer_at(:arm) == wafer and only_changed(old @ledger.wafers, @ledger.wafers, wafer)
  outcome = Outcome.centered(@center(notch)) catch Flaw(flaw) { Outcome.flawed(flaw) }

  // Only this wafer has left the cassette, so its slot is the only one that has become empty.
  prove @ledger.wafer_at(:arm) == wafer and only_changed(old @ledger.wafers, @ledger.wafers, wafer)
  prove every listed in reject_slots {
    (@ledger.slot(listed) is :empty) == has_room(old @ledger, slot, listed)
  }

  to = if outcome is :flawed(_) { first_empty(@ledger, reject_slots) else slot } else { slot }
  prove if outcome is :flawed(_) { is_first_choice(old @ledger, slot, reject_slots, to) }
  prove not @is_halted() and has_room(old @ledger, slot, to) and @ledger.slot(to) is :empty
  prove every number, was in old @ledger.wafers {
    was.location == :slot(slot) or (@ledger.wafers[number] == was and was.location is not :arm)
  }

  @place(to)
  Placement { wafer, slot, outcome, moved_to: if to == slot { none } else { to } }
}

// A slot that has taken a flawed wafer is no longer empty, so this works its way along the list. It
// also passes over one that's blocked, or that was occupied to begin with.
fn first_empty(ledger: Ledger, slots: [Int]) -> Size? {
  proved require has_slots(ledger, slots)

  Size(try slots.first_where(slot => ledger.slot(slot) is :empty))
}
