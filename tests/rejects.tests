// Runs batches with reject slots, and looks at where the simulator's wafers really end up.

import wafer { Driver, Interrupted, Placement, Refusal, Setup }
import ../cassette { Layout, Slot }
import ../centering { Offset }
import ../disk { Disk }
import ../ledger
import ../robot { Command, Robot }
import ../simulator { Simulator, Trouble, Wafer }

const off_center = Disk { x: 5_500.0, notch: 12.0 }

fn good(slot: Size) -> Wafer { Wafer { place: :slot(slot) } }

fn notchless(slot: Size) -> Wafer {
  Wafer { place: :slot(slot), disk: Disk { notch_depth: 0.0 } }
}

with Robot =
  Simulator.new([good(0), notchless(1), good(2), Wafer { place: :slot(3), disk: off_center }])

fn singles(slots: [Int]) -> List<Slot> {
  List.filled_by(25, slot => if slots.has(slot) { Slot.single } else { Slot.empty })
}

// Each wafer's number, the slot that it came from, and the one where it ended up.
fn routes(placements: [Placement]) -> List<(Size, Size, Size)> {
  placements.map(one => (one.wafer, one.slot, one.final_slot()))
}

fn spin_count() -> Int { Robot.run.calls.count(call => call.args.command is :spin(_)) }

// Wafer n is in `slots[n]`, both really and in the record.
fn expect_wafers_in(driver: Driver, slots: [Size]) {
  expect driver.ledger.wafers == slots.map(slot => ledger.Wafer { location: :slot(slot) })
  for number, slot in slots { expect Robot.wafers[number].place == :slot(slot) }
}

test "flawed wafers fill the reject slots in order, and aren't spun again" {
  var driver = Driver.start()
  report = driver.center_all(90_000, [24, 23])
  expect report.placements.map(one => one.outcome)
    is [:centered(_), :flawed(:no_notch), :centered(_), :flawed(:too_far_off)]
  expect routes(report.placements) == [(0, 0, 0), (1, 1, 24), (2, 2, 2), (3, 3, 23)]
  expect report.placements.map(one => one.moved_to) == [none, 24, none, 23]
  expect spin_count() == 4
  expect report.slots == singles([0, 1, 2, 3])
  expect driver.ledger.slots() == singles([0, 2, 23, 24])
  expect_wafers_in(driver, [0, 24, 2, 23])
  expect Robot.wafers[3].disk == off_center
}

test "a wafer that was set aside keeps its number, and can be put back" {
  var driver = Driver.start()
  _ = driver.center_all(90_000, [24, 23])
  expect driver.pick(24) == 1
  driver.place(1)
  expect_wafers_in(driver, [0, 1, 2, 23])
}

test "once the reject slots are used up, a flawed wafer goes back to its own" {
  var driver = Driver.start()
  expect routes(driver.center_all(90_000, [24]).placements)
    == [(0, 0, 0), (1, 1, 24), (2, 2, 2), (3, 3, 3)]
  expect_wafers_in(driver, [0, 24, 2, 3])
}

// The commands that take a wafer from one slot to another, by way of the aligner.
fn trip(from: Size, to: Size, turns: [Command]) -> List<Command> {
  var commands: List<Command> = [:reach(:slot(from), :under, Offset {}), :lift, :retract]
  commands.extend([:reach(:aligner, :over, Offset {}), :release(:blade), :lower, :retract])
  commands.push(:spin(7_200))
  commands.extend(turns)
  commands.extend([:reach(:aligner, :under, Offset {}), :release(:chuck), :lift, :retract])
  commands.extend([:reach(:slot(to), :over, Offset {}), :release(:blade), :lower, :retract])
  commands
}

// The first command is the one that `start` gave.
fn batch_commands() -> List<Command> { Robot.run.calls[1..].map(call => call.args.command) }

test "with no reject slots, each wafer goes straight back to its own" {
  var driver = Driver.start()
  report = if each(false, true) { driver.center_all(90_000, []) } else { driver.center_all(90_000) }
  expect routes(report.placements) == [(0, 0, 0), (1, 1, 1), (2, 2, 2), (3, 3, 3)]
  expect_wafers_in(driver, [0, 1, 2, 3])
  expect batch_commands()
    == trip(0, 0, [:turn(90_000)]) + trip(1, 1, []) + trip(2, 2, [:turn(90_000)]) + trip(3, 3, [])
}

test "a flawed wafer goes straight from the aligner to its reject slot" {
  Robot.wafers = [notchless(1)]
  var driver = Driver.start()
  _ = driver.center_all(90_000, [24])
  expect batch_commands() == trip(1, 24, [])
}

test "a wafer that won't seal, or is centered, uses up no reject slot" {
  Robot.wafers = [Wafer { place: :slot(5), is_warped: true }, notchless(6), good(7)]
  var driver = Driver.start()
  placements = driver.center_all(90_000, [0, 1]).placements
  expect placements.map(one => one.outcome) is [:no_grip, :flawed(:no_notch), :centered(_)]
  expect routes(placements) == [(0, 5, 5), (1, 6, 0), (2, 7, 7)]
  expect_wafers_in(driver, [5, 0, 7])
  expect driver.ledger.slot(1) == :empty
}

test "a reject slot that the cassette doesn't have is refused before anything moves" {
  if each(false, true) { Robot.wafers = [good(0), good(1), good(2), good(3)] }
  var driver = Driver.start()
  calls = Robot.call_count
  reject_slots = each<List<Int>>([24, 25], [-1], [24, 23, Int.max_value()], [Int.min_value()])
  expect driver.center_all(90_000, reject_slots) fails Refusal.no_such_slot
  expect Robot.call_count == calls
  expect_wafers_in(driver, [0, 1, 2, 3])
}

test "losing vacuum on the way into a reject slot keeps the earlier placements" {
  var driver = Driver.start()

  // The first three wafers take 121 calls, and the fourth goes into its slot 33 later.
  Robot.cause(each<Trouble>(:leak, :slip), 154)
  expect driver.center_all(90_000, [24, 23]) fails Interrupted {
    fault: :vacuum_lost,
    placements: [
      Placement { wafer: 0, slot: 0, outcome: :centered(_), moved_to: none },
      Placement { wafer: 1, slot: 1, outcome: :flawed(:no_notch), moved_to: some(24) },
      Placement { wafer: 2, slot: 2, outcome: :centered(_), moved_to: none },
    ],
  }

  expect Robot.run.calls.last()?.args.command == :reach(:slot(23), :over, Offset {})
  expect driver.ledger.wafers[3] == ledger.Wafer { location: :arm, is_uncertain: true }
  expect driver.ledger.wafers[1] == ledger.Wafer { location: :slot(24) }

  Robot.wafers[3].place = :slot(23)
  driver.recover(:in_slot(23))
  expect not driver.is_halted()
  expect_wafers_in(driver, [0, 24, 2, 23])
}

test "a reject slot that's occupied, blocked or already filled is passed over" {
  Robot.wafers = [good(0), notchless(1), good(2), notchless(3), good(6), good(6)]
  Robot.wafers.extend([Wafer { place: :across(9) }, Wafer { place: :slot(13), rise: -600.0 }])
  var driver = Driver.start()
  expect [6, 9, 10, 12].map(slot => driver.ledger.slot(slot))
    == [:doubled, :slanted, :slanted, :unclear]

  unusable = each(0, 2, 6, 9, 10, 12)
  expect routes(driver.center_all(90_000, [unusable, 24, 24, unusable, 23]).placements)
    == [(0, 0, 0), (1, 1, 24), (2, 2, 2), (3, 3, 23)]
  expect Robot.wafers[1].place == :slot(24) and Robot.wafers[3].place == :slot(23)
}

test "a good wafer in a reject slot is centered, and stays there" {
  Robot.layout = Layout { slot_count: 6 }
  Robot.wafers = [notchless(1), notchless(2), good(5)]
  var driver = Driver.start(Setup { layout: Robot.layout })
  placements = driver.center_all(90_000, [5, 4]).placements
  expect placements.map(one => one.outcome)
    is [:flawed(:no_notch), :flawed(:no_notch), :centered(_)]
  expect routes(placements) == [(0, 1, 4), (1, 2, 2), (2, 5, 5)]
  expect_wafers_in(driver, [4, 2, 5])
}

test "a flawed wafer goes back to its own slot if no reject slot is empty" {
  var driver = Driver.start()
  _ = driver.center_all(90_000, [0, 2])
  expect_wafers_in(driver, [0, 1, 2, 3])
}

test "a slot that a flawed wafer has left can take the next one" {
  var driver = Driver.start()
  _ = driver.center_all(90_000, each<List<Int>>([24, 1], [24, 1, 23]))
  expect_wafers_in(driver, [0, 24, 2, 1])
}

test "a flawed wafer's own slot can be its reject slot" {
  var driver = Driver.start()
  placements = driver.center_all(90_000, [1, 24]).placements
  expect placements[1] == Placement { wafer: 1, slot: 1, outcome: :flawed(:no_notch) }
  expect_wafers_in(driver, [0, 1, 2, 24])
}

test "each batch starts from the beginning of its own list" {
  var driver = Driver.start()
  _ = driver.center_all(90_000, [24, 23])
  expect routes(driver.center_all(90_000, [10, 11]).placements)
    == [(0, 0, 0), (2, 2, 2), (3, 23, 10), (1, 24, 11)]
  expect_wafers_in(driver, [0, 11, 2, 10])
}

test "a second batch with the same list leaves what was set aside where it is" {
  var driver = Driver.start()
  for _ in 0..2 { _ = driver.center_all(90_000, [24, 23]) }
  expect spin_count() == 8
  expect_wafers_in(driver, [0, 24, 2, 23])
}
