// The robot's sequences of moves. They stop at the first thing that goes wrong, and leave it to the
// driver to decide whether a move is allowed and to record it.

import ./cassette { Layout, Reading }
import ./centering { Angle, Offset }
import ./profile { Profile, SampleCount }
import ./robot { Command, Holder, Robot, Station }

// Something that went wrong in the machine.
pub type Fault =
  | hardware  // the robot reported a fault, or the wait for it was interrupted
  | vacuum_lost
  | not_released  // the wafer was still on the blade after it was set down
  | bad_spin      // the samples didn't add up to one turn, so the chuck's angle is in doubt
  | not_empty     // there's a wafer on the blade or the chuck, where none should be

Fault is Shown {
  fn text(self) -> Text {
    match self {
      :hardware => "the robot didn't complete a command"
      :vacuum_lost => "vacuum was lost"
      :not_released => "the wafer didn't leave the blade"
      :bad_spin => "the spin gave the wrong number of samples"
      :not_empty => "there's a wafer on the blade or the chuck"
    }
  }
}

fn run(command: Command) {
  if Robot.run(command) is not :done { fail Fault.hardware }
}

fn grip(holder: Holder) -> Bool {
  match Robot.grip(holder) {
    :held => true
    :open => false
    :fault | :timed_out | :canceled | :malformed => fail Fault.hardware
  }
}

fn check_vacuum(holder: Holder) {
  match Robot.check_vacuum(holder) {
    :held => {}
    :lost => fail Fault.vacuum_lost
    :fault | :timed_out | :canceled | :malformed => fail Fault.hardware
  }
}

// Sweeps the cassette, once vacuum has shown that the robot holds no wafer. If it does hold one,
// the vacuum is left on, so that it doesn't fall.
pub fn map(layout: Layout) -> List<Reading> {
  if grip(:blade) { fail Fault.not_empty }
  run(:retract)
  if grip(:chuck) { fail Fault.not_empty }

  :swept(sweep) = Robot.sweep(layout.sweep_start(), layout.sweep_end()) else fail Fault.hardware
  shadows = layout.shadows(sweep)
  List.filled_by(layout.slot_count, slot => layout.read_slot(shadows, slot))
}

// Lifts a slot's wafer and grips it. If it won't seal, this puts it back and returns false.
pub fn lift_from(slot: Size) -> Bool {
  run(:reach(:slot(slot), :under, Offset {}))
  run(:lift)
  if grip(:blade) { return true }
  run(:lower)
  run(:retract)
  false
}

pub fn withdraw_with_wafer() {
  run(:retract)
  check_vacuum(:blade)
}

// Leaves the blade extended, under the wafer that it was carrying.
pub fn set_down(station: Station) {
  // The seal may have broken while the arm stood still.
  check_vacuum(:blade)
  run(:reach(station, :over, Offset {}))
  check_vacuum(:blade)
  run(:release(:blade))
  run(:lower)
  if grip(:blade) { fail Fault.not_released }
}

pub fn withdraw_empty() { run(:retract) }

// Follows `set_down`. It hands the wafer over to the chuck, and measures it in one turn.
pub fn scan(sample_count: SampleCount) -> Profile {
  claim if succeeds { result.is_complete() and result.sample_count == sample_count }

  // Each chunk that the sensor gives is added once, as it arrives, and only the empty one that ends
  // the spin is left out.
  claim before Profile.add(_, samples) {
    last Robot.read_edge returned :samples(chunk)
      and chunk == samples
      and Robot.read_edge.calls.size == Profile.add.calls.size + 1
  }

  claim if succeeds {
    last Robot.read_edge returned :samples([])
      and Robot.read_edge.calls.size == Profile.add.calls.size + 1
  }

  claim if succeeds {
    any Profile.add(filled, _) returned _ { filled == result }
  }

  if not grip(:chuck) { fail Fault.vacuum_lost }
  run(:retract)
  check_vacuum(:chuck)
  run(:spin(sample_count))

  var profile = Profile.new(sample_count)
  loop {
    decreases profile.sample_count - profile.received

    :samples(samples) = Robot.read_edge() else fail Fault.hardware
    if samples.is_empty() { break }
    profile.add(samples) catch _ { fail Fault.bad_spin }
  }

  check_vacuum(:chuck)
  if not profile.is_complete() { fail Fault.bad_spin }
  profile
}

pub fn turn_chuck(angle: Angle) {
  run(:turn(angle))
  check_vacuum(:chuck)
}

pub fn lift_from_aligner(shift: Offset) {
  run(:reach(:aligner, :under, shift))
  check_vacuum(:chuck)
  run(:release(:chuck))
  run(:lift)
  if not grip(:blade) { fail Fault.vacuum_lost }
}
