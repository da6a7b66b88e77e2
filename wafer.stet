// Drives a wafer handling robot: maps a cassette, and picks, centers and places its wafers.
//
// Each move marks its wafer uncertain before anything stirs, and clears the mark last. So whatever
// cuts a move short leaves the mark, and while it's there, the driver refuses to move.

pub module

import ./cassette { BadSweep, Layout, Shadow, Slot }
import ./centering { Angle, Correction, Flaw, Offset, Shape }
import ./interlocks { is_bare, is_cleared, is_parked, is_safe }
import ./ledger { Ledger, Location, Wafer, only_changed }
import ./moves
import ./profile { SampleCount }
import ./robot { Command, Robot }

pub type Fault = moves.Fault

pub data Setup {
  layout: Layout = Layout {},
  shape: Shape = Shape {},
  samples_per_turn: SampleCount = 7_200,
}

// A request that wasn't carried out. Every wafer is where it was, and the driver can go on.
pub type Refusal =
  | halted
  | no_such_slot
  | slot_blocked
  | slot_empty
  | slot_occupied
  | arm_full
  | arm_empty
  | no_grip
  | not_halted
  | cassette_changed

Refusal is Shown {
  fn text(self) -> Text {
    match self {
      :halted => "a wafer's location is uncertain, so the robot is halted"
      :no_such_slot => "the cassette has no such slot"
      :slot_blocked => "the slot is doubled, slanted or unclear"
      :slot_empty => "the slot is empty"
      :slot_occupied => "the slot is occupied"
      :arm_full => "the arm already has a wafer"
      :arm_empty => "the arm has no wafer"
      :no_grip => "the wafer wouldn't seal, so it was left in its slot"
      :not_halted => "no wafer's location is uncertain"
      :cassette_changed => "the cassette doesn't match the record"
    }
  }
}

// A wafer that wasn't centered has been neither turned nor shifted.
pub type Outcome = centered(Correction) | flawed(Flaw) | no_grip

pub data Placement {
  wafer: Size,
  slot: Size,  // where the wafer came from
  outcome: Outcome,
  moved_to: Size? = none,  // where it was set aside, unless it ended up in its own slot
}

// Where the wafer ended up.
pub fn Placement.final_slot(self) -> Size { @moved_to else @slot }

// The slots are as the batch found them. There's a placement for each one that's single, from the
// bottom up.
pub data Report { slots: List<Slot>, placements: List<Placement> }

// A fault cut `center_all` short, after it had finished these placements.
pub data Interrupted { fault: Fault, placements: List<Placement> }

Interrupted is Shown {
  fn text(self) -> Text {
    "{@fault}, after {@placements.size.with_noun("wafer", "wafers")}"
  }
}

// A Driver is for one load of one cassette. It can't be copied, since a copy's record would go
// stale.
pub unique type Driver { pub readonly setup: Setup, pub readonly ledger: Ledger }
  // Only the wafer that was being moved can be uncertain.
  claim @ledger.wafers.count(wafer => wafer.is_uncertain) <= 1

  // A wafer is only left on the aligner by a move that was cut short.
  claim every wafer in @ledger.wafers { wafer.location is not :aligner or wafer.is_uncertain }

  claim every pub method {
    // The arm never enters a slot that the beam showed to be doubled, slanted or unclear.
    before Robot.run(command) {
      if command is :reach(:slot(slot), _, _) {
        slot < (old @ledger).mapped.size and not (old @ledger).mapped[slot].is_blocked()
      }
    }
  }

  // No step of a move comes before it's safe. `center_all` only moves by way of the other methods.
  claim every pub method except [center_all] {
    before Robot.run(command) { is_safe(command) }
  }
  claim every pub method except [center_all] { @is_halted() or is_parked() }

  // The setup and the map stay as they began, and no wafer is added to the record or dropped.
  claim every pub method {
    @setup == old @setup and @ledger.mapped == old @ledger.mapped
  }
  claim every pub method { @ledger.wafers.size == old @ledger.wafers.size }

  // Losing vacuum leaves a wafer uncertain, and then nothing moves, in this call or a later one.
  claim every pub method {
    if Robot.check_vacuum returned :lost { @is_halted() }
  }
  claim every pub method {
    before Robot.run(_) { not Robot.check_vacuum returned :lost }
  }
  claim every pub method except [recover] {
    if (old self).is_halted() { Robot.run never called and @is_halted() }
  }

  // The same goes for a command that the robot didn't finish.
  claim every pub method {
    if any Robot.run(_) returned answer { answer is not :done } { @is_halted() }
  }
  claim every pub method {
    before Robot.run(_) {
      every Robot.run(_) returned answer { answer is :done }
    }
  }

// Maps the cassette. Start a new Driver whenever someone has had a hand in it.
pub fn Driver.start(setup: Setup = Setup {}) -> Driver fails BadSweep | Fault uses Robot {
  claim before Robot.run(command) { command is :retract and is_bare(:blade) }
  claim before Robot.sweep(from, to) {
    is_cleared() and from == setup.layout.sweep_start() and to == setup.layout.sweep_end()
  }

  claim if succeeds { is_parked() }

  // The record starts as just what the sweep showed.
  claim if succeeds {
    result.ledger.slot_count() == setup.layout.slot_count and not result.is_halted()
  }

  claim if succeeds {
    last Robot.sweep returned :swept(sweep) and every slot in 0..setup.layout.slot_count {
      reading = setup.layout.read_slot(setup.layout.shadows(sweep), slot)
      result.ledger.mapped[slot] == reading.slot
        and result.ledger.count_at(:slot(slot)) == reading.wafer_count
    }
  }

  Driver { setup, ledger: Ledger.new(moves.map(setup.layout)) }
}

pub fn Driver.is_halted(self) -> Bool {
  claim result == @ledger.wafers.any(wafer => wafer.is_uncertain)

  @ledger.uncertain_wafer() is not none
}

// Takes a slot's wafer onto the arm, and returns its number in the ledger.
pub fn Driver.pick(edit self, slot: Int) -> Size fails Refusal | Fault uses Robot {
  spec may_pick = not (old self).is_halted()
    and is_vacant(old @ledger, :arm)
    and 0 <= slot < (old @ledger).slot_count()
    and (old @ledger).slot(slot) is :single

  claim (Robot.run called) == may_pick
  claim before Robot.run(command) {
    if command is :reach(station, level, _) {
      may_pick and station == :slot(slot) and level is :under
    }
  }

  // The blade only comes out with a wafer that has sealed, and that's checked again afterward.
  claim before Robot.run(command) {
    if command is :retract {
      last Robot.grip(:blade) returned :held or Robot.run(:lower) returned :done
    }
  }

  claim if succeeds {
    after Robot.run(_) returned _ { Robot.check_vacuum(:blade) returned :held }
  }

  claim if succeeds {
    only_changed(old @ledger.wafers, @ledger.wafers, result)
      and (old @ledger).wafers[result] == Wafer { location: :slot(slot) }
      and @ledger.wafers[result] == Wafer { location: :arm }
  }

  claim if succeeds {
    commands() == [:reach(:slot(slot), :under, Offset {}), :lift, :retract]
  }

  claim (fails Refusal(_)) == (not may_pick or fails Refusal.no_grip)
  claim (fails Refusal.no_grip) == (Robot.grip(:blade) returned :open and not fails Fault(_))
  claim if fails Refusal(_) { @ledger.wafers == old @ledger.wafers }
  claim if fails Fault(_) { @is_halted() }
  claim if fails Fault(_) {
    last_seen: Location = if Robot.grip(:blade) returned :held { :arm } else { :slot(slot) }
    is_marked(old @ledger, @ledger, :slot(slot), last_seen)
  }

  if @is_halted() { fail Refusal.halted }
  from = @usable_slot(slot)
  if @ledger.wafer_at(:arm) is not none { fail Refusal.arm_full }
  number = @ledger.wafer_at(:slot(from)) else fail Refusal.slot_empty

  @ledger.record(number, in_transit(:slot(from)))
  if not moves.lift_from(from) {
    @ledger.record(number, at_rest(:slot(from)))
    fail Refusal.no_grip
  }

  @ledger.record(number, in_transit(:arm))
  moves.withdraw_with_wafer()
  @ledger.record(number, at_rest(:arm))
  number
}

// Puts the arm's wafer in an empty slot.
pub fn Driver.place(edit self, slot: Int) fails Refusal | Fault uses Robot {
  spec may_place = not (old self).is_halted()
    and not is_vacant(old @ledger, :arm)
    and 0 <= slot < (old @ledger).slot_count()
    and (old @ledger).slot(slot) is :empty

  claim (fails Refusal(_)) == not may_place
  claim only_moved_from(old @ledger, @ledger, :arm)
  claim before Robot.run(command) {
    if command is :reach(station, level, _) {
      may_place
        and station == :slot(slot)
        and level is :over
        and last Robot.check_vacuum(:blade) returned :held
    }
  }

  claim if succeeds {
    (old @ledger).wafer_at(:arm) is some(number)
      and only_changed(old @ledger.wafers, @ledger.wafers, number)
      and @ledger.wafers[number] == Wafer { location: :slot(slot) }
  }

  claim if succeeds {
    commands() == [:reach(:slot(slot), :over, Offset {}), :release(:blade), :lower, :retract]
  }

  claim if fails Refusal(_) {
    @ledger.wafers == old @ledger.wafers and Robot.run never called
  }

  claim if fails Fault(_) { @is_halted() }
  claim if fails Fault(_) {
    last_seen: Location = if Robot.grip(:blade) returned :open { :slot(slot) } else { :arm }
    is_marked(old @ledger, @ledger, :arm, last_seen)
  }

  if @is_halted() { fail Refusal.halted }
  to = @usable_slot(slot)
  number = @ledger.wafer_at(:arm) else fail Refusal.arm_empty
  if @ledger.wafer_at(:slot(to)) is not none { fail Refusal.slot_occupied }

  @ledger.record(number, in_transit(:arm))
  moves.set_down(:slot(to))
  @ledger.record(number, in_transit(:slot(to)))
  moves.withdraw_empty()
  @ledger.record(number, at_rest(:slot(to)))
}

// Spins the arm's wafer once on the aligner, and takes it back centered on the blade, with its
// notch or its primary flat in the given direction. A wafer with a Flaw is taken back as it was.
pub fn Driver.center(edit self, notch: Angle) -> Correction fails Refusal | Fault | Flaw
    uses Robot {
  claim (fails Refusal(_)) == ((old self).is_halted() or is_vacant(old @ledger, :arm))
  claim before Robot.run(command) {
    if command is :reach(station, _, _) { station is :aligner and is_vacant(old @ledger, :aligner) }
  }

  claim if not fails Fault(_) {
    after Robot.run(_) returned _ { Robot.check_vacuum(:blade) returned :held }
  }

  claim before Robot.run(command) {
    command is not :spin(_) or every Robot.run(earlier) returned _ { earlier is not :spin(_) }
  }

  claim if succeeds { Robot.run(:spin(@setup.samples_per_turn)) returned :done }
  claim if succeeds { has_notch_at(result, notch) }
  claim if succeeds { centering.is_as_described(result.fit, @setup.shape) }
  claim if succeeds {
    Robot.run(:turn(result.turn)) returned :done
      and Robot.run(:reach(:aligner, :under, result.shift)) returned :done
  }

  // The correction or the flaw is what the fit made of that spin's samples.
  claim before centering.fit(profile, shape) {
    shape == (old @setup).shape and last moves.scan returned scanned and scanned == profile
  }

  claim if succeeds {
    last centering.fit returned fit and result == fit.correction(notch)
  }

  claim if fails Flaw(flaw) {
    any centering.fit(_, _) failed found { found == flaw }
  }

  // The wafer is set down once, with no shift. It's only turned once, between the fit and being
  // picked up, and a flawed one is neither turned nor shifted.
  claim before Robot.run(command) {
    match command {
      :reach(_, :over, shift) => shift == Offset {} and Robot.run never called
      :spin(count) => count == (old @setup).samples_per_turn
      :turn(_) =>
        centering.fit returned _ and last Robot.run(latest) returned _ and latest is :spin(_)
      :reach(_, :under, _) => last Robot.run(latest) returned _ and latest is :spin(_) | :turn(_)
      else => true
    }
  }

  claim if succeeds or fails Flaw(_) {
    Robot.run(:lower) returned :done and Robot.run(:lift) returned :done
  }

  claim if fails Flaw(_) {
    Robot.run(:reach(:aligner, :under, Offset {})) returned :done
  }

  claim if fails Fault(_) { @is_halted() }
  claim if fails Fault(_) {
    is_off_arm = Robot.grip(:blade) returned :open and not Robot.grip(:blade) returned :held
    is_marked(old @ledger, @ledger, :arm, if is_off_arm { :aligner } else { :arm })
  } else {
    @ledger.wafers == old @ledger.wafers
  }

  if @is_halted() { fail Refusal.halted }
  number = @ledger.wafer_at(:arm) else fail Refusal.arm_empty

  @ledger.record(number, in_transit(:arm))
  moves.set_down(:aligner)
  @ledger.record(number, in_transit(:aligner))
  profile = moves.scan(@setup.samples_per_turn)
  fit = centering.fit(profile, @setup.shape) catch flaw {
    take_from_aligner(edit @ledger, number, Offset {})
    fail flaw
  }

  correction = fit.correction(notch)
  moves.turn_chuck(correction.turn)
  take_from_aligner(edit @ledger, number, correction.shift)
  correction
}

inline fn take_from_aligner(edit ledger: Ledger, number: Size, shift: Offset) {
  moves.lift_from_aligner(shift)
  ledger.record(number, in_transit(:arm))
  moves.withdraw_with_wafer()
  ledger.record(number, at_rest(:arm))
}

// Centers each wafer that's alone and flat in its slot, and puts it back there. A flawed one goes
// to the first of the reject slots that's empty, if any is.
pub fn Driver.center_all(edit self, notch: Angle, reject_slots: [Int] = []) -> Report
    fails Refusal | Interrupted uses Robot {
  claim never uses Robot except [Driver.pick, Driver.center, Driver.place]
  claim (fails Refusal(_))
    == ((old self).is_halted()
      or not has_slots(old @ledger, reject_slots)
      or not is_vacant(old @ledger, :arm))
  claim (fails Refusal.no_such_slot)
    == (not (old self).is_halted() and not has_slots(old @ledger, reject_slots))
  claim if fails Refusal(_) { Robot.run never called }
  claim if fails Interrupted(_) {
    @is_halted()
  } else if fails or reject_slots.is_empty() {
    @ledger.wafers == old @ledger.wafers
  }

  claim if succeeds { result.slots == (old @ledger).slots() }
  claim if succeeds {
    slots_of(result.placements) == singles_below(result.slots, result.slots.size)
  }

  claim if fails Interrupted(stopped) {
    slots = (old @ledger).slots()
    slots_of(stopped.placements).is_prefix_of(singles_below(slots, slots.size))
  }

  // Each placement says what was done to its own slot's wafer, and none that was finished is lost.
  claim if succeeds { is_true_account(old @ledger, notch, result.placements) }
  claim if fails Interrupted(stopped) { is_true_account(old @ledger, notch, stopped.placements) }
  claim if succeeds { Driver.center_from.calls.size == result.placements.size }
  claim if fails Interrupted(stopped) {
    Driver.center_from.calls.size == stopped.placements.size + 1
  }

  // The record has each finished wafer where its placement says, and the batch moves no other.
  claim if succeeds { is_recorded(@ledger, result.placements) }
  claim if fails Interrupted(stopped) { is_recorded(@ledger, stopped.placements) }
  claim if succeeds {
    every number, wafer in @ledger.wafers {
      wafer == (old @ledger).wafers[number] or result.placements.any(one => one.wafer == number)
    }
  }

  // No wafer is taken up twice, wherever it has been moved to.
  claim never uses Robot except [Driver.center_from]
  claim before Driver.center_from(driver, slot, _, _) {
    every Driver.center_from(_, _, _, _) returned earlier {
      driver.ledger.wafers.get(earlier.wafer)?.location != :slot(slot)
    }
  }

  // Each wafer is offered the whole list. If its slots are all free, they're filled one by one.
  claim before Driver.center_from(_, _, _, offered) { offered == reject_slots }
  claim if succeeds and are_free(old @ledger, reject_slots) {
    is_in_order(result.placements, reject_slots)
  }

  claim if fails Interrupted(stopped) and are_free(old @ledger, reject_slots) {
    is_in_order(stopped.placements, reject_slots)
  }

  if @is_halted() { fail Refusal.halted }
  if reject_slots.any(slot => not @has_slot(slot)) { fail Refusal.no_such_slot }
  if @ledger.wafer_at(:arm) is not none { fail Refusal.arm_full }

  // Going by this map, and not the live record, keeps the batch from coming back to a wafer that it
  // has moved further up.
  slots = @ledger.slots()
  var placements = List<Placement>()
  for slot, contents in slots {
    invariant @ledger.mapped == old @ledger.mapped
    invariant if reject_slots.is_empty() { @ledger.wafers == old @ledger.wafers }
    invariant has_run_smoothly()

    // There's a placement for each single slot so far.
    invariant slots_of(placements) == singles_below(slots, slot)
    invariant Driver.center_from.calls.size == placements.size

    // Each says what was done to its own wafer.
    invariant is_true_account(old @ledger, notch, placements)
    invariant is_recorded(@ledger, placements)

    // The wafers that are still to come are where they began, and so are those that are left out.
    invariant @ledger.wafers.size == (old @ledger).wafers.size and @setup == old @setup
    invariant not @is_halted() and is_vacant(@ledger, :arm)
    invariant every one in placements { one.slot < slot }
    invariant every number, wafer in @ledger.wafers {
      wafer == (old @ledger).wafers[number] or placements.any(one => one.wafer == number)
    }

    invariant every Driver.center_from(_, _, _, _) returned made { placements.has(made) }

    // As many of the reject slots are filled as there have been flawed wafers.
    invariant if are_free(old @ledger, reject_slots) {
      is_in_order(placements, reject_slots) and every n, listed in reject_slots {
        is_vacant(@ledger, :slot(listed)) == (n >= flawed(placements).size)
      }
    }

    if contents is not :single { continue }
    placement = @center_from(slot, notch, reject_slots) catch Fault(fault) {
      proof singles_below_come_first(slots, slot)
      fail Interrupted { fault, placements }
    }

    placements.push(placement)
  }

  Report { slots, placements }
}

fn Driver.center_from(edit self, slot: Size, notch: Angle, reject_slots: [Int]) -> Placement {
  proved require not @is_halted() and is_vacant(@ledger, :arm)
  proved require slot < @ledger.slot_count() and @ledger.slot(slot) is :single
  proved require has_slots(@ledger, reject_slots)

  claim never fails Refusal(_)
  claim @setup == old @setup and @ledger.mapped == old @ledger.mapped
  claim if fails { @is_halted() }
  claim if succeeds { has_run_smoothly() }

  // Only this slot's wafer is moved, and it's placed and recorded where the placement says.
  claim only_moved_from(old @ledger, @ledger, :slot(slot))
  claim if succeeds {
    result.slot == slot
      and (old @ledger).wafer_at(:slot(slot)) == result.wafer
      and @ledger.wafers[result.wafer] == Wafer { location: :slot(result.final_slot()) }
      and (result.outcome is :no_grip or Driver.place(_, result.final_slot()) returned _)
  }

  claim if succeeds { result.moved_to != slot }
  claim if succeeds and result.outcome is :flawed(_) {
    is_first_choice(old @ledger, slot, reject_slots, result.final_slot())
  } else if succeeds {
    result.final_slot() == slot
  }

  // The outcome is that of this slot's wafer, which goes to the aligner once if it seals.
  claim before Driver.pick(_, from) { from == slot }
  claim before Driver.center(_, wanted) { wanted == notch }
  claim Driver.center.calls.size <= 1
  claim if succeeds {
    match result.outcome {
      :centered(correction) => Driver.center returned correction and has_notch_at(correction, notch)
      :flawed(flaw) => any Driver.center(_, _) failed Flaw(found) { found == flaw }
      :no_grip => Driver.pick failed Refusal.no_grip and Driver.center never called
    }
  }

  wafer = @ledger.wafer_at(:slot(slot)) else panic("a single slot has a wafer")
  _ = @pick(slot) catch Refusal.no_grip { return Placement { wafer, slot, outcome: :no_grip } }
  prove @ledger.wafer_at(:arm) == wafer and only_changed(old @ledger.wafers, @ledger.wafers, wafer)
  outcome = Outcome.centered(@center(notch)) catch Flaw(flaw) { Outcome.flawed(flaw) }

  // Only this wafer has left the cassette, so its slot is the only one that has become empty.
  prove @ledger.wafer_at(:arm) == wafer and only_changed(old @ledger.wafers, @ledger.wafers, wafer)
  prove every listed in reject_slots {
    (@ledger.slot(listed) is :empty) == has_room(old @ledger, slot, listed)
  }

  to = if outcome is :flawed(_) { first_empty(@ledger, reject_slots) else slot } else { slot }
  prove if outcome is :flawed(_) { is_first_choice(old @ledger, slot, reject_slots, to) }
  prove not @is_halted() and has_room(old @ledger, slot, to) and @ledger.slot(to) is :empty
  prove every number, was in old @ledger.wafers {
    was.location == :slot(slot) or (@ledger.wafers[number] == was and was.location is not :arm)
  }

  @place(to)
  Placement { wafer, slot, outcome, moved_to: if to == slot { none } else { to } }
}

// A slot that has taken a flawed wafer is no longer empty, so this works its way along the list. It
// also passes over one that's blocked, or that was occupied to begin with.
fn first_empty(ledger: Ledger, slots: [Int]) -> Size? {
  proved require has_slots(ledger, slots)

  Size(try slots.first_where(slot => ledger.slot(slot) is :empty))
}

// What a person did with the uncertain wafer.
pub type Found = in_slot(Int) | removed

// Ends a halt, once a person has taken the uncertain wafer off the robot. It sweeps the cassette
// again, and only takes their word if every slot then agrees with the record.
pub fn Driver.recover(edit self, found: Found) fails Refusal | Fault | BadSweep uses Robot {
  claim before Robot.run(command) { command is :retract and is_bare(:blade) }
  claim before Robot.sweep(from, to) {
    layout = (old @setup).layout
    is_cleared() and from == layout.sweep_start() and to == layout.sweep_end()
  }

  claim if fails { @ledger.wafers == old @ledger.wafers }
  claim if succeeds {
    not @is_halted() and is_put_right(old @ledger, @ledger, found)
  }

  // The halt only ends if the new sweep shows just what the record then says.
  claim if succeeds {
    last Robot.sweep returned :swept(sweep)
      and @setup.layout.shadows(sweep) returns shadows
      and agrees(@ledger, @setup.layout, shadows)
  }

  // It's only refused for a reason that's true.
  claim if fails Refusal(reason) {
    match reason {
      :not_halted => not @is_halted()
      :cassette_changed => last Robot.sweep returned :swept(sweep)
        and @setup.layout.shadows(sweep) returns shadows
        and every told: Ledger {
          not (is_put_right(@ledger, told, found) and agrees(told, @setup.layout, shadows))
        }
      else => found is :in_slot(slot) and not is_free_for_the_lost_wafer(@ledger, slot)
    }
  }

  number = @ledger.uncertain_wafer() else fail Refusal.not_halted
  var expected = copy @ledger
  expected.record(number, at_rest(:removed))
  if found is :in_slot(slot) {
    to = @usable_slot(slot)
    if expected.wafer_at(:slot(to)) is not none { fail Refusal.slot_occupied }
    expected.record(number, at_rest(:slot(to)))
  }

  if moves.map(@setup.layout) != expected.readings() { fail Refusal.cassette_changed }
  @ledger = expected
}

fn Driver.has_slot(self, slot: Int) -> Bool { 0 <= slot < @ledger.slot_count() }

fn Driver.usable_slot(self, slot: Int) -> Size {
  if not @has_slot(slot) { fail Refusal.no_such_slot }
  if @ledger.mapped[slot].is_blocked() { fail Refusal.slot_blocked }
  slot
}

fn in_transit(location: Location) -> Wafer { Wafer { location, is_uncertain: true } }
fn at_rest(location: Location) -> Wafer { Wafer { location } }

spec fn is_vacant(ledger: Ledger, location: Location) -> Bool {
  every wafer in ledger.wafers { wafer.location != location }
}

spec fn has_slots(ledger: Ledger, slots: [Int]) -> Bool {
  every slot in slots { 0 <= slot < ledger.slot_count() }
}

// Each wafer that was anywhere else has the entry that it had.
spec fn only_moved_from(before: Ledger, after: Ledger, from: Location) -> Bool {
  after.wafers.size == before.wafers.size
    and every number, was in before.wafers { was.location == from or after.wafers[number] == was }
}

// The wafer that was at `from` is now uncertain, and no other wafer's entry has changed.
spec fn is_marked(before: Ledger, after: Ledger, from: Location, last_seen: Location) -> Bool {
  before.wafer_at(from) is some(number)
    and only_changed(before.wafers, after.wafers, number)
    and after.wafers[number] == Wafer { location: last_seen, is_uncertain: true }
}

// The uncertain wafer is now where the person said, and nothing else in the record has changed.
spec fn is_put_right(before: Ledger, after: Ledger, found: Found) -> Bool {
  before.uncertain_wafer() is some(number)
    and after.mapped == before.mapped
    and only_changed(before.wafers, after.wafers, number)
    and not after.wafers[number].is_uncertain
    and match found {
      :in_slot(slot) => after.wafers[number].location is :slot(at) and at == slot
      :removed => after.wafers[number].location is :removed
    }
}

spec fn is_free_for_the_lost_wafer(ledger: Ledger, slot: Int) -> Bool {
  0 <= slot < ledger.slot_count()
    and not ledger.mapped[slot].is_blocked()
    and every wafer in ledger.wafers { wafer.is_uncertain or wafer.location != :slot(slot) }
}

// The record has each slot as the beam showed it, with as many wafers.
spec fn agrees(ledger: Ledger, layout: Layout, shadows: [Shadow]) -> Bool {
  ledger.slot_count() == layout.slot_count and every slot in 0..layout.slot_count {
    reading = layout.read_slot(shadows, slot)
    ledger.slot(slot) == reading.slot and ledger.count_at(:slot(slot)) == reading.wafer_count
  }
}

spec fn has_notch_at(correction: Correction, notch: Angle) -> Bool {
  (correction.fit.notch + correction.turn) % 360_000 == notch
}

spec fn slots_of(placements: [Placement]) -> [Int] { placements.map(one => Int(one.slot)) }

spec fn singles_below(slots: [Slot], end: Int) -> [Int] {
  range_list(0, end).filter(slot => slots.get(slot) == :single)
}

proof fn singles_below_come_first(slots: [Slot], end: Int) {
  require 0 <= end <= slots.size

  claim singles_below(slots, end).is_prefix_of(singles_below(slots, slots.size))

  prove range_list(0, slots.size) == range_list(0, end) + range_list(end, slots.size)
}

// Each placement names the wafer that the ledger has in its slot, and has that slot's outcome.
spec fn is_true_account(ledger: Ledger, notch: Angle, placements: [Placement]) -> Bool {
  every placement in placements {
    ledger.wafers.get(placement.wafer) == Wafer { location: :slot(placement.slot) }
      and (if placement.outcome is :centered(correction) { has_notch_at(correction, notch) })
      and any Driver.center_from(_, slot, wanted, _) returned made {
        slot == placement.slot and wanted == notch and made == placement
      }
  }
}

spec fn is_recorded(ledger: Ledger, placements: [Placement]) -> Bool {
  every one in placements {
    ledger.wafers.get(one.wafer) == Wafer { location: :slot(one.final_slot()) }
  }
}

// The slot can take a wafer that has been picked from `own`.
spec fn has_room(ledger: Ledger, own: Int, slot: Int) -> Bool {
  0 <= slot < ledger.slot_count() and (slot == own or ledger.slot(slot) is :empty)
}

// The wafer went to the first of the slots that has room, or back to its own if none has.
spec fn is_first_choice(ledger: Ledger, own: Int, slots: [Int], chosen: Int) -> Bool {
  chosen == (slots.first_where(slot => has_room(ledger, own, slot)) else own)
}

// The slots are all empty, and none is listed twice.
spec fn are_free(ledger: Ledger, slots: [Int]) -> Bool {
  every n, slot in slots {
    0 <= slot < ledger.slot_count()
      and ledger.slot(slot) is :empty
      and every earlier in 0..n { slots[earlier] != slot }
  }
}

spec fn flawed(placements: [Placement]) -> [Placement] {
  placements.filter(one => one.outcome is :flawed(_))
}

// The nth flawed wafer is in the nth reject slot, or back in its own once the list is used up.
spec fn is_in_order(placements: [Placement], reject_slots: [Int]) -> Bool {
  every n, one in flawed(placements) { one.final_slot() == (reject_slots.get(n) else one.slot) }
}

spec fn has_run_smoothly() -> Bool {
  not Robot.check_vacuum returned :lost and every Robot.run(_) returned answer { answer is :done }
}

// What the robot has been told to do in this call, in order.
spec fn commands() -> [Command] { Robot.run.calls.map(call => call.args.command) }
