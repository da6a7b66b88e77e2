// Runs the driver through every kind of trouble, and compares its record with where the simulator's
// wafers really are. The simulator itself panics at any move that would break a wafer.

import random
import wafer { Driver, Fault, Interrupted, Setup }
import ../cassette { Layout }
import ../disk { Disk }
import ../ledger { Location }
import ../robot { Robot }
import ../simulator { Place, Simulator, Trouble, Wafer }

const setup = Setup { layout: Layout { slot_count: 6 }, samples_per_turn: 1_440 }

type Load = nothing | good | flawed | warped | pair | slant

// The wafers are listed from the bottom up, so each has the number that the driver will give it.
fn simulator_with(loads: [Load], seed: Int = 0) -> Simulator {
  var rng = random.new(seed), wafers = List<Wafer>()
  for slot, load in loads {
    disk = Disk { x: 4_000.0 * rng.float(), notch: 360.0 * rng.float() }.turned(360.0 * rng.float())
    match load {
      :nothing => {}
      :good => wafers.push(Wafer { place: :slot(slot), disk })
      :flawed => wafers.push(Wafer { place: :slot(slot), disk: Disk { ..disk, notch_depth: 0.0 } })
      :warped => wafers.push(Wafer { place: :slot(slot), disk, is_warped: true })
      :pair => wafers.grow_by(2, Wafer { place: :slot(slot), disk })
      :slant => wafers.push(Wafer { place: :across(slot), disk })
    }
  }

  var simulator = Simulator.new(wafers, seed)
  simulator.layout = setup.layout
  simulator.beam_noise = 15.0
  simulator
}

fn true_location(place: Place) -> Location {
  match place {
    :slot(slot) | :across(slot) => :slot(slot)
    :blade => :arm
    :chuck => :aligner
    :floor => :removed
  }
}

fn expect_true_record(driver: Driver, simulator: Simulator) {
  expect driver.ledger.wafers.size == simulator.wafers.size
  for number, entry in driver.ledger.wafers {
    expect entry.is_uncertain or entry.location == true_location(simulator.wafers[number].place)
  }
}

// A person finds the uncertain wafer, and puts it in a free slot unless it has fallen.
fn put_right(edit driver: Driver, edit simulator: Simulator) {
  number = driver.ledger.uncertain_wafer() else return
  var found: wafer.Found = :removed
  match simulator.wafers[number].place {
    :floor => {}
    :slot(slot) => found = :in_slot(slot)
    :across(_) => panic("a slanted wafer was touched")
    :blade | :chuck => {
      free = match driver.ledger.wafers[number].location {
        :slot(own) => own
        else => driver.ledger.slots().find(:empty) else panic("the wafer left a slot empty")
      }

      simulator.wafers[number].place = :slot(free)
      found = :in_slot(free)
    }
  }

  // Trouble that's still to come may strike the recovery too, and then they try again.
  while driver.is_halted() {
    with Robot = edit simulator {
      driver.recover(found) catch Fault.hardware {}
    }
  }
}

const batch: [Load; 6] = [:good, :pair, :flawed, :warped, :slant, :nothing]
const calls_in_batch = 71

test "the batch below takes as many calls as are tried" {
  var simulator = simulator_with(batch)
  var driver = with Robot = edit simulator { Driver.start(setup) }
  calls_before = simulator.call_count
  _ = with Robot = edit simulator { driver.center_all(0) }
  expect simulator.call_count - calls_before == calls_in_batch
}

test "any trouble at any call of a batch leaves a true record, and can be put right" {
  set_time_limit(120s)
  var simulator = simulator_with(batch)
  var driver = with Robot = edit simulator { Driver.start(setup) }
  trouble = each(Trouble.all)
  simulator.cause(trouble, each(0..calls_in_batch))

  with Robot = edit simulator {
    _ = driver.center_all(0) catch Interrupted(_) {}
  }

  expect_true_record(driver, simulator)
  if trouble is :stall | :lost_reply { expect driver.is_halted() }

  put_right(edit driver, edit simulator)
  expect_true_record(driver, simulator)
}

type SlotNumber = Int where -1 <= it <= 6
type Delay = Int where 0 <= it < 40

type Step =
  | pick(SlotNumber)
  | center
  | place(SlotNumber)
  | center_all
  | cause(Trouble, Delay)
  | help

type Steps = List<Step> where it.size <= 40

test "whatever is asked and whatever goes wrong, the record is true" (
  loads: [Load; 5],
  steps: Steps,
  seed: u16,
) {
  var simulator = simulator_with(loads, seed)
  var driver = with Robot = edit simulator { Driver.start(setup) }
  for step in steps {
    match step {
      :pick(slot) => with Robot = edit simulator {
        _ = driver.pick(slot) catch _ {}
      }
      :center => with Robot = edit simulator {
        _ = driver.center(0) catch _ {}
      }
      :place(slot) => with Robot = edit simulator {
        driver.place(slot) catch _ {}
      }
      :center_all => with Robot = edit simulator {
        _ = driver.center_all(0) catch _ {}
      }
      :cause(trouble, delay) => simulator.cause(trouble, delay)
      :help => put_right(edit driver, edit simulator)
    }

    expect_true_record(driver, simulator)
  }
}

test "with no trouble, every wafer that can be centered is" (loads: [Load; 5], seed: u16) {
  var simulator = simulator_with(loads, seed)
  before = copy simulator.wafers
  with Robot = edit simulator {
    var driver = Driver.start(setup)
    _ = driver.center_all(123_456)
  }

  for number, was in before {
    now = simulator.wafers[number]
    if was.place is :slot(slot)
        and loads[slot] is :good
        and (slot == 0 or loads[slot - 1] is not :slant) {
      expect now.place == was.place
      expect now.disk.x.hypot(now.disk.y) < 2.0 and now.disk.notch.is_near(123.456, 0.02)
    } else {
      expect now == was
    }
  }
}
