// Runs wafers with flats through the driver, and looks at where the simulator's really end up.

import wafer { Driver, Interrupted, Outcome, Setup }
import ../cassette { Layout }
import ../centering { Correction, Offset, Shape }
import ../disk { Disk, Flat }
import ../ledger
import ../robot { Robot }
import ../simulator { Simulator, Trouble, Wafer }

const layout = Layout { slot_count: 6, pitch: 4_760, thickness: 525, thickness_tolerance: 100 }
const setup = Setup { layout, shape: Shape.with_flats_100mm() }

// A 100 mm wafer that's off center, with its primary at 33 degrees.
fn small(secondary_at: F64?) -> Disk {
  var flats: List<Flat> = [Flat { length: 32_500.0 }]
  if secondary_at is some(from_notch) { flats.push(Flat { from_notch, length: 18_000.0 }) }
  Disk {
    x: 1_200.0,
    y: -800.0,
    notch: 33.0,
    notch_depth: 0.0,
    radius: 50_000.0,
    thickness: 525.0,
    flats,
  }
}

// Each disk is in the slot that's beside it.
fn loaded(disks: [(Size, Disk)]) -> Simulator {
  var simulator = Simulator.new(disks.map(((slot, disk)) => Wafer { place: :slot(slot), disk }))
  simulator.layout = layout
  simulator.nominal_radius = 50_000.0
  simulator.edge_noise = 5.0
  simulator
}

fn is_near(found: Offset, x: Int, y: Int) -> Bool {
  F64(found.x - x).hypot(F64(found.y - y)) <= 5.0
}

fn is_aligned(disk: Disk) -> Bool {
  disk.x.hypot(disk.y) <= 5.0 and disk.notch.is_near(90.0, 0.03)
}

test "a wafer with flats is centered, and then needs no more"
    with Robot = loaded([(0, small(90.0))]) {
  var driver = Driver.start(setup)
  _ = driver.pick(0)
  Correction { fit, turn, shift } = driver.center(90_000)
  expect is_near(fit.offset, 1_200, -800) and (fit.radius - 50_000).abs() <= 5
  expect (fit.notch - 33_000).abs() <= 30
  flats = fit.flats else never
  secondary = flats.secondary else never
  expect (flats.primary_length - 32_500).abs() <= 200 and (secondary.length - 18_000).abs() <= 200
  expect (secondary.from_primary - 90_000).abs() <= 100
  expect (turn - 57_000).abs() <= 30 and is_near(shift, 1_325, 571)
  expect is_aligned(Robot.wafers[0].disk)

  again = driver.center(90_000).fit
  expect is_near(again.offset, 0, 0) and (again.notch - 90_000).abs() <= 30
}

test "the primary is the longer flat, though the secondary is nearer to the axis"
    with Robot = loaded([]) {
  flats: List<Flat> = [Flat { length: 30_500.0 }, Flat { from_notch: 180.0, length: 19_500.0 }]
  disk = Disk { ..small(none), x: 4_900.0, y: 0.0, notch: 0.0, flats }
  Robot.wafers.push(Wafer { place: :slot(0), disk })
  var driver = Driver.start(setup)
  _ = driver.pick(0)
  correction = driver.center(90_000)
  expect (correction.turn - 90_000).abs() <= 30 and is_near(correction.shift, 0, 4_900)
  expect is_aligned(Robot.wafers[0].disk)
}

test "a wafer of the wrong kind goes back as it was, and the batch goes on"
    with Robot = loaded([]) {
  wrong = Wafer { place: :slot(0), disk: small(each<F64?>(84.0, 96.0, 270.0, none)) }
  Robot.wafers = [wrong, Wafer { place: :slot(1), disk: small(each(86.0, 94.0)) }]
  var driver = Driver.start(Setup { layout, shape: Shape.with_flats_100mm(:secondary_at(90_000)) })
  outcomes = driver.center_all(90_000).placements.map(one => one.outcome)
  expect outcomes is [:flawed(:wrong_kind), :centered(_)]
  expect Robot.wafers[0] == wrong and is_aligned(Robot.wafers[1].disk)
}

test "flawed wafers with flats are set aside, and aren't spun again" with Robot = loaded([]) {
  disks = [small(270.0), small(90.0), Disk { ..small(none), flats: [] }]
  Robot.wafers = List.filled_by(3, slot => Wafer { place: :slot(slot), disk: disks[slot] })
  var driver = Driver.start(Setup { layout, shape: Shape.with_flats_100mm(:secondary_at(90_000)) })
  placements = driver.center_all(90_000, [4, 5]).placements
  expect placements.map(one => (one.wafer, one.outcome, one.slot, one.final_slot())) is [
    (0, :flawed(:wrong_kind), 0, 4),
    (1, :centered(_), 1, 1),
    (2, :flawed(:no_primary_flat), 2, 5),
  ]

  expect Robot.run.calls.count(call => call.args.command is :spin(_)) == 3
  expect driver.ledger.wafers == [4, 1, 5].map(slot => ledger.Wafer { location: :slot(Size(slot)) })
  expect Robot.wafers[0] == Wafer { place: :slot(4), disk: disks[0] }
  expect Robot.wafers[1].place == :slot(1) and is_aligned(Robot.wafers[1].disk)
  expect Robot.wafers[2] == Wafer { place: :slot(5), disk: disks[2] }
}

fn mixed() -> Simulator {
  loaded([
    (0, small(90.0)),
    (1, small(90.0)),
    (1, small(90.0)),
    (2, Disk { ..small(none), flats: [] }),
    (3, small(none)),
    (4, Disk { ..small(90.0), x: 5_500.0, y: 0.0 }),
    (5, Disk { ..small(90.0), radius: 49_000.0 }),
  ])
}

test "a mixed cassette is sorted out in one batch" with Robot = mixed() {
  before = copy Robot.wafers
  var driver = Driver.start(setup)
  report = driver.center_all(90_000)
  expect report.slots == [:single, :doubled, :single, :single, :single, :single]
  expect report.placements.map(one => (one.slot, one.outcome)) is [
    (0, :centered(_)),
    (2, :flawed(:no_primary_flat)),
    (3, :centered(_)),
    (4, :flawed(:too_far_off)),
    (5, :flawed(:wrong_size)),
  ]

  expect not Robot.run.calls.any(call => call.args.command is :reach(:slot(1), _, _))
  expect Robot.run.calls.count(call => call.args.command is :spin(_)) == 5
  expect driver.ledger.wafers
    == [0, 1, 1, 2, 3, 4, 5].map(slot => ledger.Wafer { location: :slot(Size(slot)) })
  for number, now in Robot.wafers {
    expect now.place == before[number].place
    expect if number is 0 | 4 { is_aligned(now.disk) } else { now == before[number] }
  }
}

test "losing vacuum during the spin marks a wafer with flats too" with Robot = mixed() {
  var driver = Driver.start(setup)

  // The pick takes 5 calls, setting the wafer on the aligner 6 and starting the spin 4. Vacuum is
  // lost once two chunks of its samples have been read.
  Robot.cause(each<Trouble>(:leak, :slip), 5 + 6 + 4 + 2)
  expect driver.center_all(90_000) fails Interrupted { fault: :vacuum_lost, placements: [] }
  expect Robot.run.calls.last()?.args.command == :spin(7_200)
  expect driver.ledger.wafers[0] == ledger.Wafer { location: :aligner, is_uncertain: true }
}
