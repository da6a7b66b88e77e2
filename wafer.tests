import ./disk { Chip, Disk }
import ./simulator { Simulator, Trouble }

// Slot 0 is single, 1 empty, 2 doubled, 3 and 4 slanted, 5 single and 6 has a warped wafer.
fn loaded() -> Simulator {
  var robot = Simulator.new([
    simulator.Wafer { place: :slot(0), disk: Disk { x: 1_200.0, y: -800.0, notch: 33.0 } },
    simulator.Wafer { place: :slot(2) },
    simulator.Wafer { place: :slot(2) },
    simulator.Wafer { place: :across(3) },
    simulator.Wafer { place: :slot(5), disk: Disk { x: -2_500.0, y: 300.0, notch: 270.0 } },
    simulator.Wafer { place: :slot(6), is_warped: true },
  ])
  robot.beam_noise = 15.0
  robot.edge_noise = 3.0
  robot
}

with Robot = loaded()

test "starting maps the cassette" {
  ledger = Driver.start().ledger
  expect ledger.slots()[..8]
    == [:single, :empty, :doubled, :slanted, :slanted, :single, :single, :empty]
  expect ledger.slot_count() == 25 and ledger.wafers.size == 6
}

test "the driver doesn't start with a wafer on the robot, or without a good sweep" {
  Robot.wafers[0].place = each<simulator.Place>(:blade, :chuck)
  expect Driver.start() fails Fault.not_empty

  Robot.wafers[0].place = :slot(0)
  Robot.cause(:stall, each(0..4))
  expect Driver.start() fails Fault.hardware

  Robot.sweep.answer_next(:swept(cassette.Sweep { starts_broken: true, edges: [] }))
  expect Driver.start() fails BadSweep.starts_broken
}

test "a wafer is moved from one slot to another" {
  var driver = Driver.start()
  expect driver.pick(5) == 4
  expect driver.ledger.wafers[4] == Wafer { location: :arm } and Robot.wafers[4].place == :blade

  driver.place(24)
  expect driver.ledger.wafers[4] == Wafer { location: :slot(24) }
  expect Robot.wafers[4].place == :slot(24)
  expect driver.ledger.slot(5) == :empty and driver.ledger.slot(24) == :single
}

test "a pick that isn't safe is refused, and nothing moves" {
  var driver = Driver.start()
  calls = Robot.call_count
  expect driver.pick(each(2, 3, 4)) fails Refusal.slot_blocked
  expect driver.pick(each(-1, 25)) fails Refusal.no_such_slot
  expect driver.pick(1) fails Refusal.slot_empty
  expect driver.place(1) fails Refusal.arm_empty
  expect Robot.call_count == calls
}

test "a placement that isn't safe is refused, and nothing moves" {
  var driver = Driver.start()
  _ = driver.pick(0)
  calls = Robot.call_count
  expect driver.place(each(2, 3, 4)) fails Refusal.slot_blocked
  expect driver.place(each(-1, 25)) fails Refusal.no_such_slot
  expect driver.place(5) fails Refusal.slot_occupied
  expect driver.pick(5) fails Refusal.arm_full
  expect Robot.call_count == calls
}

test "a wafer that won't seal is left in its slot" {
  var driver = Driver.start()
  expect driver.pick(6) fails Refusal.no_grip
  expect driver.ledger.wafers[5] == Wafer { location: :slot(6) }
  expect Robot.wafers[5].place == :slot(6)
  expect driver.pick(0) == 0
}

test "losing vacuum on the way out marks the wafer, and halts the robot" {
  var driver = Driver.start()
  Robot.cause(each<Trouble>(:leak, :slip), 3)
  expect driver.pick(0) fails Fault.vacuum_lost
  expect driver.ledger.wafers[0] == Wafer { location: :arm, is_uncertain: true }

  calls = Robot.call_count
  expect driver.place(0) fails Refusal.halted
  expect driver.pick(5) fails Refusal.halted
  expect Robot.call_count == calls
}

test "losing vacuum while waiting or on the way in marks the wafer" {
  var driver = Driver.start()
  _ = driver.pick(0)
  Robot.cause(each<Trouble>(:leak, :slip), each(0, 1, 2))
  expect driver.place(1) fails Fault.vacuum_lost
  expect driver.ledger.wafers[0] == Wafer { location: :arm, is_uncertain: true }
}

test "a wafer that stays on the blade isn't recorded in the slot" {
  var driver = Driver.start()
  _ = driver.pick(0)
  Robot.cause(:cling, 0)
  expect driver.place(1) fails Fault.not_released
  expect driver.ledger.wafers[0] == Wafer { location: :arm, is_uncertain: true }
}

test "an interrupted wait halts the robot" {
  var driver = Driver.start()
  Robot.run.answer_next(each(:timed_out, :canceled, :malformed))
  expect driver.pick(0) fails Fault.hardware
  expect driver.is_halted()
}

// Whether a wafer is really within 2 micrometers of center, and its notch within 0.03 degrees.
fn is_aligned(disk: Disk, notch: Angle) -> Bool {
  turn = (disk.notch - F64(notch) / 1_000.0).floor_mod(360.0)
  disk.x.hypot(disk.y) < 2.0 and min(turn, 360.0 - turn) < 0.03
}

test "one spin centers a wafer and turns its notch" {
  notch = each(0, 33_000, 180_000, 359_999)
  var driver = Driver.start()
  _ = driver.pick(0)
  correction = driver.center(notch)
  expect driver.ledger.wafers[0] == Wafer { location: :arm }
  expect (correction.fit.offset.x - 1_200).abs() <= 1 and (correction.fit.offset.y + 800).abs() <= 1
  expect Robot.run.calls.count(call => call.args.command is :spin(_)) == 1

  driver.place(1)
  expect Robot.wafers[0].place == :slot(1) and is_aligned(Robot.wafers[0].disk, notch)
}

test "a flawed wafer comes back on the arm as it was" {
  disk = Disk { x: 6_000.0, notch: 12.0 }
  Robot.wafers[0].disk = disk
  var driver = Driver.start()
  expect driver.center(0) fails Refusal.arm_empty
  _ = driver.pick(0)
  expect driver.center(0) fails Flaw.too_far_off
  expect driver.ledger.wafers[0] == Wafer { location: :arm }
  driver.place(0)
  expect Robot.wafers[0].disk == disk
}

test "a wafer with a chip beside its notch goes back neither turned nor shifted" {
  chip = each(Chip { from_notch: 2.0 }, Chip { from_notch: 1.2, width: 3_000.0 })
  disk = Disk { notch: 30.5, chip }
  Robot.wafers = [simulator.Wafer { place: :slot(0), disk }]
  Robot.edge_noise = 0.0
  var driver = Driver.start()
  report = driver.center_all(90_000)
  expect report.placements == [Placement { wafer: 0, slot: 0, outcome: :flawed(:bad_edge) }]
  expect Robot.wafers == [simulator.Wafer { place: :slot(0), disk }]
  expect driver.ledger.wafers == [Wafer { location: :slot(0) }]
}

test "losing vacuum during the spin marks the wafer, at the aligner" {
  var driver = Driver.start()
  _ = driver.pick(0)
  Robot.cause(each<Trouble>(:leak, :slip), each(8..19))
  expect driver.center(0) fails Fault.vacuum_lost
  expect driver.ledger.wafers[0] == Wafer { location: :aligner, is_uncertain: true }
  expect driver.center(0) fails Refusal.halted
}

test "a wafer isn't spun if the chuck's seal broke while the blade withdrew" {
  var driver = Driver.start()
  _ = driver.pick(0)
  Robot.cause(:slip, 7)  // This call pulls the blade back, after the chuck has gripped.
  expect driver.center(0) fails Fault.vacuum_lost
  expect Robot.wafers[0].place == :chuck
  expect Robot.run.calls.last()?.args.command == :retract
  expect driver.ledger.wafers[0] == Wafer { location: :aligner, is_uncertain: true }
}

test "a chuck that won't seal halts the robot" {
  var driver = Driver.start()
  _ = driver.pick(0)
  Robot.wafers[0].is_warped = true
  expect driver.center(0) fails Fault.vacuum_lost
  expect driver.ledger.wafers[0] == Wafer { location: :aligner, is_uncertain: true }
}

// A robot whose blade never seals.
type CrackedBlade {}

CrackedBlade is Robot {
  forward run, sweep, check_vacuum, read_edge

  fn grip(self, holder: robot.Holder) -> Robot.grip {
    if holder is :blade { :open } else { Robot.grip(holder) }
  }
}

test "a wafer that won't seal on the blade isn't carried out of the aligner" {
  var driver = Driver.start()
  _ = driver.pick(0)
  with Robot = CrackedBlade {} { expect driver.center(0) fails Fault.vacuum_lost }
  expect driver.ledger.wafers[0] == Wafer { location: :aligner, is_uncertain: true }
  expect Robot.run.calls.last()?.args.command == :lift
}

test "a spin with the wrong number of samples isn't fitted" {
  var driver = Driver.start()
  _ = driver.pick(0)
  Robot.cause(each<Trouble>(:lost_sample, :extra_sample), 0)
  expect driver.center(0) fails Fault.bad_spin
  expect driver.ledger.wafers[0] == Wafer { location: :aligner, is_uncertain: true }
}

test "every good wafer is centered, and the rest are left as they were" {
  Robot.wafers.push(simulator.Wafer { place: :slot(24), disk: Disk { x: 90.0, notch_depth: 0.0 } })
  before = copy Robot.wafers
  var driver = Driver.start()
  report = driver.center_all(90_000)

  expect report.slots[..7] == [:single, :empty, :doubled, :slanted, :slanted, :single, :single]
  expect report.placements.map(one => (one.wafer, one.slot)) == [(0, 0), (4, 5), (5, 6), (6, 24)]
  expect report.placements[..2].all(placement => placement.outcome is :centered(_))
  expect report.placements[2].outcome == :no_grip
  expect report.placements[3].outcome == :flawed(:no_notch)
  for number, wafer in Robot.wafers {
    expect wafer.place == before[number].place
    expect if number is 0 | 4 { is_aligned(wafer.disk, 90_000) } else { wafer == before[number] }
  }
}

test "an empty cassette has no placements" {
  Robot.wafers.clear()
  var driver = Driver.start()
  expect driver.center_all(0) == Report { slots: List.filled(25, Slot.empty), placements: [] }
}

test "a batch doesn't start with a wafer on the arm" {
  var driver = Driver.start()
  _ = driver.pick(5)
  expect driver.center_all(0) fails Refusal.arm_full
}

// A batch calls the robot this often for each wafer that it centers, and the first few of those
// reach in, lift the wafer and grip it.
const calls_for_a_wafer = 41
const calls_to_grip = 3

test "a fault in a batch still reports the wafers that were finished" {
  var driver = Driver.start()
  Robot.cause(:slip, calls_for_a_wafer + calls_to_grip)
  expect driver.center_all(0) fails Interrupted { fault: :vacuum_lost, placements: [_] }
  expect driver.ledger.uncertain_wafer() == 4
  expect driver.center_all(0) fails Refusal.halted
}

test "a halt ends when the wafer is put in a free slot, or taken away" {
  var driver = Driver.start()
  expect driver.recover(:removed) fails Refusal.not_halted
  Robot.cause(:slip, 3)
  expect driver.pick(0) fails Fault.vacuum_lost

  (found, place, location) = each<(Found, simulator.Place, Location)>(
    (:in_slot(0), :slot(0), :slot(0)),
    (:in_slot(9), :slot(9), :slot(9)),
    (:removed, :floor, :removed),
  )
  Robot.wafers[0].place = place
  driver.recover(found)
  expect driver.ledger.wafers[0] == Wafer { location }
  expect driver.pick(5) == 4
}

test "a halt doesn't end on a word that the sensors contradict" {
  var driver = Driver.start()
  Robot.cause(:leak, 3)
  expect driver.pick(0) fails Fault.vacuum_lost
  expect driver.recover(:in_slot(0)) fails Fault.not_empty

  Robot.wafers[0].place = :slot(1)
  expect driver.recover(each<Found>(:in_slot(0), :removed)) fails Refusal.cassette_changed
  expect driver.recover(:in_slot(2)) fails Refusal.slot_blocked
  expect driver.recover(:in_slot(5)) fails Refusal.slot_occupied
  expect driver.recover(:in_slot(25)) fails Refusal.no_such_slot

  // The wafer is where they say, but they've knocked another one askew.
  Robot.wafers[4].place = :across(7)
  expect driver.recover(:in_slot(1)) fails Refusal.cassette_changed
  expect driver.ledger.wafers[0] == Wafer { location: :arm, is_uncertain: true }
}

test "a halt doesn't end if the wafer was put on a pair, where only the count gives it away" {
  var driver = Driver.start()
  Robot.cause(:slip, 3)
  expect driver.pick(0) fails Fault.vacuum_lost

  Robot.wafers[0].place = :slot(2)
  expect driver.recover(:removed) fails Refusal.cassette_changed
}

const six = Setup { layout: Layout { slot_count: 6 } }

// That cassette, with a good wafer for each time that a slot is listed.
fn six_with(slots: [Size]) -> Simulator {
  var robot = Simulator.new(slots.map(slot => simulator.Wafer { place: :slot(slot) }))
  robot.layout = six.layout
  robot
}

test "a missing or blocked slot is named before the arm, and an empty or occupied one after"
    with Robot = six_with([0, 2, 2]) {
  var driver = Driver.start(six)
  var calls = Robot.call_count
  expect driver.place(0) fails Refusal.arm_empty
  expect Robot.call_count == calls

  _ = driver.pick(0)
  calls = Robot.call_count
  expect driver.pick(2) fails Refusal.slot_blocked
  expect driver.pick(1) fails Refusal.arm_full
  expect driver.center_all(0, [6]) fails Refusal.no_such_slot
  expect driver.center_all(0, [5]) fails Refusal.arm_full
  expect Robot.call_count == calls
}

test "a halt is named before a missing slot, and outlasts a bad sweep"
    with Robot = six_with([0, 2, 2]) {
  var driver = Driver.start(six)
  _ = driver.pick(0)
  Robot.cause(:leak, 0)
  expect driver.place(0) fails Fault.vacuum_lost
  expect driver.center_all(0, [6]) fails Refusal.halted
  expect driver.pick(6) fails Refusal.halted

  Robot.wafers[0].place = :slot(0)
  Robot.sweep.answer_next(:swept(cassette.Sweep { edges: [44_000] }))
  expect driver.recover(:in_slot(0)) fails BadSweep.ends_broken
  expect driver.ledger.wafers[0] == Wafer { location: :arm, is_uncertain: true }

  driver.recover(:in_slot(0))
  expect not driver.is_halted() and driver.ledger.wafers[0] == Wafer { location: :slot(0) }
}

test "an interrupted batch is shown with its fault, and how many wafers it finished"
    with Robot = six_with([0, 1, 2]) {
  (finished, shown) =
    each<(Size, Str)>((1, "vacuum was lost, after 1 wafer"), (2, "vacuum was lost, after 2 wafers"))
  var driver = Driver.start(six)
  Robot.cause(:leak, finished * calls_for_a_wafer + calls_to_grip)
  expect driver.center_all(0) fails Interrupted(stopped) and "{stopped}" == shown
}
