// Runs the driver through every kind of trouble, and compares its record with where the simulator's
// wafers really are. The simulator itself panics at any move that would break a wafer.

import random
import wafer { Driver, Fault, Interrupted, Refusal, Setup }
import ../cassette { Layout, Slot }
import ../disk { Disk }
import ../ledger { Location }
import ../robot { Robot }
import ../simulator { Place, Simulator, Trouble, Wafer }

const setup = Setup { layout: Layout { slot_count: 6 }, samples_per_turn: 1_440 }

type SeatError = Int where -500 <= it <= 500

// Much further from its seat than this, a wafer is taken for a slant.
type Rise = Int where -2_400 <= it <= 2_400

type Load = nothing | good(SeatError) | bowed(Rise) | flawed | warped | pair(SeatError) | slant

fn Load.rise(self) -> Int {
  match self {
    :good(rise) | :pair(rise) => rise
    :bowed(rise) => rise
    :nothing | :flawed | :warped | :slant => 0
  }
}

// A wafer that's higher than this is in the way of the slot above.
const highest_clear_rise = 1_575

fn Load.is_near_a_limit(self) -> Bool {
  [-500, 500, highest_clear_rise].any(limit => (@rise() - limit).abs() < 100)
}

// The wafers are listed from the bottom up, so each has the number that the driver will give it.
fn simulator_with(loads: [Load], seed: Int = 0) -> Simulator {
  var rng = random.new(seed), wafers = List<Wafer>()
  for slot, load in loads {
    disk = Disk { x: 4_000.0 * rng.float(), notch: 360.0 * rng.float() }.turned(360.0 * rng.float())
    rise = F64(load.rise())
    match load {
      :nothing => {}
      :good(_) | :bowed(_) => wafers.push(Wafer { place: :slot(slot), disk, rise })
      :flawed => wafers.push(Wafer { place: :slot(slot), disk: Disk { ..disk, notch_depth: 0.0 } })
      :warped => wafers.push(Wafer { place: :slot(slot), disk, is_warped: true })
      :pair(_) => wafers.grow_by(2, Wafer { place: :slot(slot), disk, rise })
      :slant => wafers.push(Wafer { place: :across(slot), disk })
    }
  }

  var simulator = Simulator.new(wafers, seed)
  simulator.layout = setup.layout

  // Noise could tip a wafer that's near a limit either way, and then no answer would be wrong.
  simulator.beam_noise = if loads.any(load => load.is_near_a_limit()) { 0.0 } else { 15.0 }
  simulator
}

fn true_location(place: Place) -> Location {
  match place {
    :slot(slot) | :across(slot) => :slot(slot)
    :blade => :arm
    :chuck => :aligner
    :floor => :removed
  }
}

fn expect_true_record(driver: Driver, simulator: Simulator) {
  expect driver.ledger.wafers.size == simulator.wafers.size
  for number, entry in driver.ledger.wafers {
    expect entry.is_uncertain or entry.location == true_location(simulator.wafers[number].place)
  }
}

// Runs a batch, which a fault may cut short, and checks what it says of each wafer that it
// finished.
fn run_batch(edit driver: Driver, edit simulator: Simulator, reject_slots: [Int]) {
  before = copy simulator.wafers
  placements = with Robot = edit simulator {
    driver.center_all(0, reject_slots).placements catch Interrupted(stopped) { stopped.placements }
  }

  for one in placements {
    expect before[one.wafer].place == :slot(one.slot)
    expect simulator.wafers[one.wafer].place == :slot(one.final_slot())
    expect driver.ledger.wafers[one.wafer] == ledger.Wafer { location: :slot(one.final_slot()) }
  }
}

// A person finds the uncertain wafer, and puts it in a free slot unless it has fallen.
fn put_right(edit driver: Driver, edit simulator: Simulator) {
  number = driver.ledger.uncertain_wafer() else return
  var found: wafer.Found = :removed
  match simulator.wafers[number].place {
    :floor => {}
    :slot(slot) => found = :in_slot(slot)
    :across(_) => panic("a slanted wafer was touched")
    :blade | :chuck => {
      free = match driver.ledger.wafers[number].location {
        :slot(own) => own
        else => driver.ledger.slots().find(:empty) else panic("the wafer left a slot empty")
      }

      simulator.wafers[number].place = :slot(free)
      found = :in_slot(free)
    }
  }

  // Trouble that's still to come may strike the recovery too, and then they try again.
  while driver.is_halted() {
    with Robot = edit simulator {
      driver.recover(found) catch Fault.hardware {}
    }
  }
}

const batch: [Load; 6] = [:good(-300), :pair(250), :flawed, :warped, :slant, :nothing]
const calls_in_batch = 73

// The same without the slant, which leaves room to set the flawed wafer aside.
const batch_with_room: [Load; 6] = [:good(-300), :pair(250), :flawed, :warped, :nothing, :nothing]

test "the batches below take as many calls as are tried" {
  (loads, reject_slots) = each<([Load; 6], List<Int>)>((batch, []), (batch_with_room, [5]))
  var simulator = simulator_with(loads)
  var driver = with Robot = edit simulator { Driver.start(setup) }
  calls_before = simulator.call_count
  run_batch(edit driver, edit simulator, reject_slots)
  expect simulator.call_count - calls_before == calls_in_batch
}

fn expect_recovery(loads: [Load], reject_slots: [Int], trouble: Trouble, call: Size) {
  var simulator = simulator_with(loads)
  var driver = with Robot = edit simulator { Driver.start(setup) }
  simulator.cause(trouble, call)
  run_batch(edit driver, edit simulator, reject_slots)
  expect_true_record(driver, simulator)
  if trouble is :stall | :lost_reply { expect driver.is_halted() }

  put_right(edit driver, edit simulator)
  expect_true_record(driver, simulator)
}

test "any trouble at any call of a batch leaves a true record, and can be put right" {
  set_time_limit(120s)
  expect_recovery(batch, [], each(Trouble.all), each(0..calls_in_batch))
}

test "the same goes for a batch that sets a wafer aside" {
  set_time_limit(120s)
  expect_recovery(batch_with_room, [5], each(Trouble.all), each(0..calls_in_batch))
}

type SlotNumber = Int where -1 <= it <= 6
type Delay = Int where 0 <= it < 40

type Step =
  | pick(SlotNumber)
  | center
  | place(SlotNumber)
  | center_all
  | set_aside(SlotNumber, SlotNumber)
  | cause(Trouble, Delay)
  | help

type Steps = List<Step> where it.size <= 40

test "whatever is asked and whatever goes wrong, the record is true" (
  loads: [Load; 5],
  steps: Steps,
  seed: u16,
) {
  var simulator = simulator_with(loads, seed)
  var driver = with Robot = edit simulator { Driver.start(setup) }
  for step in steps {
    match step {
      :pick(slot) => with Robot = edit simulator {
        _ = driver.pick(slot) catch _ {}
      }
      :center => with Robot = edit simulator {
        _ = driver.center(0) catch _ {}
      }
      :place(slot) => with Robot = edit simulator {
        driver.place(slot) catch _ {}
      }
      :center_all => run_batch(edit driver, edit simulator, []) catch Refusal(_) {}
      :set_aside(first, second) => run_batch(edit driver, edit simulator, [
        first,
        second,
      ]) catch Refusal(_) {}
      :cause(trouble, delay) => simulator.cause(trouble, delay)
      :help => put_right(edit driver, edit simulator)
    }

    expect_true_record(driver, simulator)
  }
}

// What a slot should be called, going by how it and its neighbors were loaded.
fn plain_slot(loads: [Load], slot: Int) -> Slot {
  (below, own, above) = (load_at(loads, slot - 1), load_at(loads, slot), load_at(loads, slot + 1))
  if own is :slant or below is :slant { return :slanted }
  if own is :pair(_) { return :doubled }
  if own.rise().abs() > 500 or above.rise() < -500 or below.rise() > highest_clear_rise {
    return :unclear
  }

  if own is :nothing { :empty } else { :single }
}

fn load_at(loads: [Load], slot: Int) -> Load { loads.get(slot) else :nothing }

// Where each slot's wafer should end up.
fn plain_ends(loads: [Load], reject_slots: [Int]) -> List<Size> {
  var ends = List.filled_by(6, slot => Size(slot))
  var is_free = List.filled_by(6, slot => plain_slot(loads, slot) is :empty)
  for slot, load in loads {
    if load is not :flawed or plain_slot(loads, slot) is not :single { continue }
    is_free[slot] = true
    ends[slot] = reject_slots.filter(listed => is_free[listed]).first() else slot
    is_free[ends[slot]] = false
  }

  ends
}

fn expect_batch(loads: [Load], seed: Int, reject_slots: [Int] = []) {
  var simulator = simulator_with(loads, seed)
  before = copy simulator.wafers
  var driver = with Robot = edit simulator { Driver.start(setup) }
  expect_true_record(driver, simulator)
  report = with Robot = edit simulator {
    made = driver.center_all(123_456, reject_slots)
    expect Robot.run.calls.count(call => call.args.command is :spin(_))
      == made.placements.count(one => one.outcome is not :no_grip)
    made
  }

  expect_true_record(driver, simulator)
  expect report.slots == List.filled_by(6, slot => plain_slot(loads, slot))
  expect report.placements.size == report.slots.count(slot => slot is :single)

  ends = plain_ends(loads, reject_slots)
  for number, was in before {
    now = simulator.wafers[number]
    placement = report.placements.first_where(one => one.wafer == number)
    if was.place is :slot(slot) and plain_slot(loads, slot) is :single {
      expect placement?.slot == slot and placement?.final_slot() == ends[slot]
      outcome = placement?.outcome
      match loads[slot] {
        :flawed => expect outcome == :flawed(:no_notch)
          and now == Wafer { ..was, place: :slot(ends[slot]) }
        :warped => expect outcome == :no_grip and now == was
        else => {
          expect outcome is some(:centered(_)) and now.place == was.place
          expect now.disk.x.hypot(now.disk.y) < 2.0 and now.disk.notch.is_near(123.456, 0.02)
        }
      }
    } else {
      expect placement is none and now == was
    }
  }
}

test "with no trouble, every wafer that can be centered is" (loads: [Load; 5], seed: u16) {
  expect_batch(loads, seed)
}

type RejectSlot = Int where 0 <= it < 6

test "with no trouble, each flawed wafer is set aside if there's room" (
  loads: [Load; 5],
  reject_slots: List<RejectSlot>,
  seed: u16,
) {
  expect_batch(loads, seed, reject_slots.map(slot => Int(slot)))
}

// Drawn loads seldom have several flawed wafers in reach of an empty slot.
test "every list of three reject slots is safe for three flawed wafers" {
  set_time_limit(120s)
  expect_batch([:flawed, :nothing, :flawed, :good(0), :flawed], 0, [
    each(0..6),
    each(0..6),
    each(0..6),
  ])
}

test "a high or low wafer blocks just the slots that it's in the way of" {
  rise = each<Rise>(-2_400, -501, -500, 500, 501, 1_575, 1_576, 2_400)
  neighbor = each<Load>(:nothing, :good(0), :pair(0), :slant)
  expect_batch([neighbor, :bowed(rise), neighbor], 0)
}
