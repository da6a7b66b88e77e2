// Drives a wafer handling robot: maps a cassette, and picks, centers and places its wafers.
//
// Each move marks its wafer uncertain before anything stirs, and clears the mark last. So whatever
// cuts a move short leaves the mark, and while it's there, the driver refuses to move.

pub module

// This file has the single moves, and the parts have `center_all` and `recover`.
part wafer/batch, wafer/batch_terms, wafer/batch_proofs, wafer/recovery

import ./cassette { BadSweep, Layout, Shadow, Slot }
import ./centering { Angle, Correction, Flaw, Offset, Shape }
import ./interlocks { is_bare, is_cleared, is_parked, is_safe }
import ./ledger { Ledger, Location, Wafer, only_changed }
import ./moves
import ./profile { SampleCount }
import ./robot { Command, Robot }

pub type Fault = moves.Fault

pub data Setup {
  layout: Layout = Layout {},
  shape: Shape = Shape {},
  samples_per_turn: SampleCount = 7_200,
}

// A request that wasn't carried out. Every wafer is where it was, and the driver can go on.
pub type Refusal =
  | halted
  | no_such_slot
  | slot_blocked
  | slot_empty
  | slot_occupied
  | arm_full
  | arm_empty
  | no_grip
  | not_halted
  | cassette_changed

Refusal is Shown {
  fn text(self) -> Text {
    match self {
      :halted => "a wafer's location is uncertain, so the robot is halted"
      :no_such_slot => "the cassette has no such slot"
      :slot_blocked => "the slot is doubled, slanted or unclear"
      :slot_empty => "the slot is empty"
      :slot_occupied => "the slot is occupied"
      :arm_full => "the arm already has a wafer"
      :arm_empty => "the arm has no wafer"
      :no_grip => "the wafer wouldn't seal, so it was left in its slot"
      :not_halted => "no wafer's location is uncertain"
      :cassette_changed => "the cassette doesn't match the record"
    }
  }
}

// A Driver is for one load of one cassette. It can't be copied, since a copy's record would go
// stale.
pub unique type Driver { pub readonly setup: Setup, pub readonly ledger: Ledger }
  // Only the wafer that was being moved can be uncertain.
  claim @ledger.wafers.count(wafer => wafer.is_uncertain) <= 1

  // A wafer is only left on the aligner by a move that was cut short.
  claim every wafer in @ledger.wafers { wafer.location is not :aligner or wafer.is_uncertain }

  claim every pub method {
    // The arm never enters a slot that the beam showed to be doubled, slanted or unclear.
    before Robot.run(command) {
      if command is :reach(:slot(slot), _, _) {
        slot < (old @ledger).mapped.size and not (old @ledger).mapped[slot].is_blocked()
      }
    }
  }

  // No step of a move comes before it's safe. `center_all` only moves by way of the other methods.
  claim every pub method except [center_all] {
    before Robot.run(command) { is_safe(command) }
  }
  claim every pub method except [center_all] { @is_halted() or is_parked() }

  // The setup and the map stay as they began, and no wafer is added to the record or dropped.
  claim every pub method {
    @setup == old @setup and @ledger.mapped == old @ledger.mapped
  }
  claim every pub method { @ledger.wafers.size == old @ledger.wafers.size }

  // Losing vacuum leaves a wafer uncertain, and then nothing moves, in this call or a later one.
  claim every pub method {
    if Robot.check_vacuum returned :lost { @is_halted() }
  }
  claim every pub method {
    before Robot.run(_) { not Robot.check_vacuum returned :lost }
  }
  claim every pub method except [recover] {
    if (old self).is_halted() { Robot.run never called and @is_halted() }
  }

  // The same goes for a command that the robot didn't finish.
  claim every pub method {
    if any Robot.run(_) returned answer { answer is not :done } { @is_halted() }
  }
  claim every pub method {
    before Robot.run(_) {
      every Robot.run(_) returned answer { answer is :done }
    }
  }

// Maps the cassette. Start a new Driver whenever someone has had a hand in it.
pub fn Driver.start(setup: Setup = Setup {}) -> Driver fails BadSweep | Fault uses Robot {
  claim before Robot.run(command) { command is :retract and is_bare(:blade) }
  claim before Robot.sweep(from, to) {
    is_cleared() and from == setup.layout.sweep_start() and to == setup.layout.sweep_end()
  }

  claim if succeeds { is_parked() }

  // The record starts as just what the sweep showed.
  claim if succeeds {
    result.ledger.slot_count() == setup.layout.slot_count and not result.is_halted()
  }

  claim if succeeds {
    last Robot.sweep returned :swept(sweep) and every slot in 0..setup.layout.slot_count {
      reading = setup.layout.read_slot(setup.layout.shadows(sweep), slot)
      result.ledger.mapped[slot] == reading.slot
        and result.ledger.count_at(:slot(slot)) == reading.wafer_count
    }
  }

  Driver { setup, ledger: Ledger.new(moves.map(setup.layout)) }
}

pub fn Driver.is_halted(self) -> Bool {
  claim result == @ledger.wafers.any(wafer => wafer.is_uncertain)

  @ledger.uncertain_wafer() is not none
}

// Takes a slot's wafer onto the arm, and returns its number in the ledger.
pub fn Driver.pick(edit self, slot: Int) -> Size fails Refusal | Fault uses Robot {
  spec may_pick = not (old self).is_halted()
    and is_vacant(old @ledger, :arm)
    and 0 <= slot < (old @ledger).slot_count()
    and (old @ledger).slot(slot) is :single

  claim (Robot.run called) == may_pick
  claim before Robot.run(command) {
    if command is :reach(station, level, _) {
      may_pick and station == :slot(slot) and level is :under
    }
  }

  // The blade only comes out with a wafer that has sealed, and that's checked again afterward.
  claim before Robot.run(command) {
    if command is :retract {
      last Robot.grip(:blade) returned :held or Robot.run(:lower) returned :done
    }
  }

  claim if succeeds {
    after Robot.run(_) returned _ { Robot.check_vacuum(:blade) returned :held }
  }

  claim if succeeds {
    only_changed(old @ledger.wafers, @ledger.wafers, result)
      and (old @ledger).wafers[result] == Wafer { location: :slot(slot) }
      and @ledger.wafers[result] == Wafer { location: :arm }
  }

  claim if succeeds {
    commands() == [:reach(:slot(slot), :under, Offset {}), :lift, :retract]
  }

  claim (fails Refusal(_)) == (not may_pick or fails Refusal.no_grip)
  claim (fails Refusal.no_grip) == (Robot.grip(:blade) returned :open and not fails Fault(_))
  claim if fails Refusal(_) { @ledger.wafers == old @ledger.wafers }
  claim if fails Fault(_) { @is_halted() }
  claim if fails Fault(_) {
    last_seen: Location = if Robot.grip(:blade) returned :held { :arm } else { :slot(slot) }
    is_marked(old @ledger, @ledger, :slot(slot), last_seen)
  }

  if @is_halted() { fail Refusal.halted }
  from = @usable_slot(slot)
  if @ledger.wafer_at(:arm) is not none { fail Refusal.arm_full }
  number = @ledger.wafer_at(:slot(from)) else fail Refusal.slot_empty

  @ledger.record(number, in_transit(:slot(from)))
  if not moves.lift_from(from) {
    @ledger.record(number, at_rest(:slot(from)))
    fail Refusal.no_grip
  }

  @ledger.record(number, in_transit(:arm))
  moves.withdraw_with_wafer()
  @ledger.record(number, at_rest(:arm))
  number
}

// Puts the arm's wafer in an empty slot.
pub fn Driver.place(edit self, slot: Int) fails Refusal | Fault uses Robot {
  spec may_place = not (old self).is_halted()
    and not is_vacant(old @ledger, :arm)
    and 0 <= slot < (old @ledger).slot_count()
    and (old @ledger).slot(slot) is :empty

  claim (fails Refusal(_)) == not may_place
  claim only_moved_from(old @ledger, @ledger, :arm)
  claim before Robot.run(command) {
    if command is :reach(station, level, _) {
      may_place
        and station == :slot(slot)
        and level is :over
        and last Robot.check_vacuum(:blade) returned :held
    }
  }

  claim if succeeds {
    (old @ledger).wafer_at(:arm) is some(number)
      and only_changed(old @ledger.wafers, @ledger.wafers, number)
      and @ledger.wafers[number] == Wafer { location: :slot(slot) }
  }

  claim if succeeds {
    commands() == [:reach(:slot(slot), :over, Offset {}), :release(:blade), :lower, :retract]
  }

  claim if fails Refusal(_) {
    @ledger.wafers == old @ledger.wafers and Robot.run never called
  }

  claim if fails Fault(_) { @is_halted() }
  claim if fails Fault(_) {
    last_seen: Location = if Robot.grip(:blade) returned :open { :slot(slot) } else { :arm }
    is_marked(old @ledger, @ledger, :arm, last_seen)
  }

  if @is_halted() { fail Refusal.halted }
  to = @usable_slot(slot)
  number = @ledger.wafer_at(:arm) else fail Refusal.arm_empty
  if @ledger.wafer_at(:slot(to)) is not none { fail Refusal.slot_occupied }

  @ledger.record(number, in_transit(:arm))
  moves.set_down(:slot(to))
  @ledger.record(number, in_transit(:slot(to)))
  moves.withdraw_empty()
  @ledger.record(number, at_rest(:slot(to)))
}

// Spins the arm's wafer once on the aligner, and takes it back centered on the blade, with its
// notch or its primary flat in the given direction. A wafer with a Flaw is taken back as it was.
pub fn Driver.center(edit self, notch: Angle) -> Correction fails Refusal | Fault | Flaw
    uses Robot {
  claim (fails Refusal(_)) == ((old self).is_halted() or is_vacant(old @ledger, :arm))
  claim before Robot.run(command) {
    if command is :reach(station, _, _) { station is :aligner and is_vacant(old @ledger, :aligner) }
  }

  claim if not fails Fault(_) {
    after Robot.run(_) returned _ { Robot.check_vacuum(:blade) returned :held }
  }

  claim before Robot.run(command) {
    command is not :spin(_) or every Robot.run(earlier) returned _ { earlier is not :spin(_) }
  }

  claim if succeeds { Robot.run(:spin(@setup.samples_per_turn)) returned :done }
  claim if succeeds { has_notch_at(result, notch) }
  claim if succeeds { centering.is_as_described(result.fit, @setup.shape) }
  claim if succeeds {
    Robot.run(:turn(result.turn)) returned :done
      and Robot.run(:reach(:aligner, :under, result.shift)) returned :done
  }

  // The correction or the flaw is what the fit made of that spin's samples.
  claim before centering.fit(profile, shape) {
    shape == (old @setup).shape and last moves.scan returned scanned and scanned == profile
  }

  claim if succeeds {
    last centering.fit returned fit and result == fit.correction(notch)
  }

  claim if fails Flaw(flaw) {
    any centering.fit(_, _) failed found { found == flaw }
  }

  // The wafer is set down once, with no shift. It's only turned once, between the fit and being
  // picked up, and a flawed one is neither turned nor shifted.
  claim before Robot.run(command) {
    match command {
      :reach(_, :over, shift) => shift == Offset {} and Robot.run never called
      :spin(count) => count == (old @setup).samples_per_turn
      :turn(_) =>
        centering.fit returned _ and last Robot.run(latest) returned _ and latest is :spin(_)
      :reach(_, :under, _) => last Robot.run(latest) returned _ and latest is :spin(_) | :turn(_)
      else => true
    }
  }

  claim if succeeds or fails Flaw(_) {
    Robot.run(:lower) returned :done and Robot.run(:lift) returned :done
  }

  claim if fails Flaw(_) {
    Robot.run(:reach(:aligner, :under, Offset {})) returned :done
  }

  claim if fails Fault(_) { @is_halted() }
  claim if fails Fault(_) {
    is_off_arm = Robot.grip(:blade) returned :open and not Robot.grip(:blade) returned :held
    is_marked(old @ledger, @ledger, :arm, if is_off_arm { :aligner } else { :arm })
  } else {
    @ledger.wafers == old @ledger.wafers
  }

  if @is_halted() { fail Refusal.halted }
  number = @ledger.wafer_at(:arm) else fail Refusal.arm_empty

  @ledger.record(number, in_transit(:arm))
  moves.set_down(:aligner)
  @ledger.record(number, in_transit(:aligner))
  profile = moves.scan(@setup.samples_per_turn)
  fit = centering.fit(profile, @setup.shape) catch flaw {
    take_from_aligner(edit @ledger, number, Offset {})
    fail flaw
  }

  correction = fit.correction(notch)
  moves.turn_chuck(correction.turn)
  take_from_aligner(edit @ledger, number, correction.shift)
  correction
}

inline fn take_from_aligner(edit ledger: Ledger, number: Size, shift: Offset) {
  moves.lift_from_aligner(shift)
  ledger.record(number, in_transit(:arm))
  moves.withdraw_with_wafer()
  ledger.record(number, at_rest(:arm))
}

fn Driver.has_slot(self, slot: Int) -> Bool { 0 <= slot < @ledger.slot_count() }

fn Driver.usable_slot(self, slot: Int) -> Size {
  if not @has_slot(slot) { fail Refusal.no_such_slot }
  if @ledger.mapped[slot].is_blocked() { fail Refusal.slot_blocked }
  slot
}

fn in_transit(location: Location) -> Wafer { Wafer { location, is_uncertain: true } }
fn at_rest(location: Location) -> Wafer { Wafer { location } }

// The terms of the moves' claims.

spec fn is_vacant(ledger: Ledger, location: Location) -> Bool {
  every wafer in ledger.wafers { wafer.location != location }
}

// Each wafer that was anywhere else has the entry that it had.
spec fn only_moved_from(before: Ledger, after: Ledger, from: Location) -> Bool {
  after.wafers.size == before.wafers.size
    and every number, was in before.wafers { was.location == from or after.wafers[number] == was }
}

// The wafer that was at `from` is now uncertain, and no other wafer's entry has changed.
spec fn is_marked(before: Ledger, after: Ledger, from: Location, last_seen: Location) -> Bool {
  before.wafer_at(from) is some(number)
    and only_changed(before.wafers, after.wafers, number)
    and after.wafers[number] == Wafer { location: last_seen, is_uncertain: true }
}

spec fn has_notch_at(correction: Correction, notch: Angle) -> Bool {
  (correction.fit.notch + correction.turn) % 360_000 == notch
}

// What the robot has been told to do in this call, in order.
spec fn commands() -> [Command] { Robot.run.calls.map(call => call.args.command) }
