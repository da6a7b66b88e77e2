// Ends the halt that follows a fault.

part of wafer

// What a person did with the uncertain wafer.
pub type Found = in_slot(Int) | removed

// Ends a halt, once a person has taken the uncertain wafer off the robot. It sweeps the cassette
// again, and only takes their word if every slot then agrees with the record.
pub fn Driver.recover(edit self, found: Found) fails Refusal | Fault | BadSweep uses Robot {
  claim before Robot.run(command) { command is :retract and is_bare(:blade) }
  claim before Robot.sweep(from, to) {
    layout = (old @setup).layout
    is_cleared() and from == layout.sweep_start() and to == layout.sweep_end()
  }

  claim if fails { @ledger.wafers == old @ledger.wafers }
  claim if succeeds {
    not @is_halted() and is_put_right(old @ledger, @ledger, found)
  }

  // The halt only ends if the new sweep shows just what the record then says.
  claim if succeeds {
    last Robot.sweep returned :swept(sweep)
      and @setup.layout.shadows(sweep) returns shadows
      and agrees(@ledger, @setup.layout, shadows)
  }

  // It's only refused for a reason that's true.
  claim if fails Refusal(reason) {
    match reason {
      :not_halted => not @is_halted()
      :cassette_changed => last Robot.sweep returned :swept(sweep)
        and @setup.layout.shadows(sweep) returns shadows
        and every told: Ledger {
          not (is_put_right(@ledger, told, found) and agrees(told, @setup.layout, shadows))
        }
      else => found is :in_slot(slot) and not is_free_for_the_lost_wafer(@ledger, slot)
    }
  }

  number = @ledger.uncertain_wafer() else fail Refusal.not_halted
  var expected = copy @ledger
  expected.record(number, at_rest(:removed))
  if found is :in_slot(slot) {
    to = @usable_slot(slot)
    if expected.wafer_at(:slot(to)) is not none { fail Refusal.slot_occupied }
    expected.record(number, at_rest(:slot(to)))
  }

  if moves.map(@setup.layout) != expected.readings() { fail Refusal.cassette_changed }
  @ledger = expected
}

// The terms of its claims.

// The uncertain wafer is now where the person said, and nothing else in the record has changed.
spec fn is_put_right(before: Ledger, after: Ledger, found: Found) -> Bool {
  before.uncertain_wafer() is some(number)
    and after.mapped == before.mapped
    and only_changed(before.wafers, after.wafers, number)
    and not after.wafers[number].is_uncertain
    and match found {
      :in_slot(slot) => after.wafers[number].location is :slot(at) and at == slot
      :removed => after.wafers[number].location is :removed
    }
}

spec fn is_free_for_the_lost_wafer(ledger: Ledger, slot: Int) -> Bool {
  0 <= slot < ledger.slot_count()
    and not ledger.mapped[slot].is_blocked()
    and every wafer in ledger.wafers { wafer.is_uncertain or wafer.location != :slot(slot) }
}

// The record has each slot as the beam showed it, with as many wafers.
spec fn agrees(ledger: Ledger, layout: Layout, shadows: [Shadow]) -> Bool {
  ledger.slot_count() == layout.slot_count and every slot in 0..layout.slot_count {
    reading = layout.read_slot(shadows, slot)
    ledger.slot(slot) == reading.slot and ledger.count_at(:slot(slot)) == reading.wafer_count
  }
}
