import sim
import tasks

fn loaded() -> Simulator {
  Simulator.new([
    Wafer { place: :slot(0), disk: Disk { x: 500.0, notch: 90.0 } },
    Wafer { place: :slot(1) },
    Wafer { place: :slot(1) },
    Wafer { place: :across(2) },
  ])
}

fn run_all(commands: [Command]) {
  for command in commands { expect Robot.run(command) is :done }
}

fn pick_first() {
  run_all([:reach(:slot(0), :under, Offset {}), :lift])
  expect Robot.grip(:blade) is :held
}

test "the beam sees a flat wafer, a pair and a slanted one" with Robot = loaded() {
  expect Robot.sweep(40_000, 90_000)
    == :swept(Sweep { edges: [44_000, 44_775, 54_000, 55_550, 68_000, 70_775] })
  expect Robot.sweep(44_500, 55_000)
    == :swept(Sweep { starts_broken: true, edges: [44_775, 54_000] })
}

test "the beam sees a wafer or a pair that sits high or low" with Robot = loaded() {
  Robot.wafers[0].rise = 2_000.0
  Robot.wafers[1].rise = -300.0
  expect Robot.sweep(40_000, 60_000) == :swept(Sweep { edges: [46_000, 46_775, 53_700, 55_250] })
}

test "the beam sees its own share of a slanted wafer's rise" with Robot = loaded() {
  Robot.wafers = [Wafer { place: :across(0), climb: 3 }]
  expect Robot.sweep(40_000, 90_000) == :swept(Sweep { edges: [56_000, 62_775] })
  Robot.layout.beam_span = 100
  expect Robot.sweep(40_000, 90_000) == :swept(Sweep { edges: [44_000, 74_775] })
}

test "a wafer keeps its offset from the blade to the chuck, and turns with it"
    with Robot = loaded() {
  pick_first()
  run_all([
    :retract,
    :reach(:aligner, :over, Offset { x: 100 }),
    :release(:blade),
    :lower,
    :retract,
  ])
  expect Robot.grip(:chuck) is :held
  run_all([:turn(90_000), :spin(1_440)])

  :samples(samples) = Robot.read_edge() else panic("no samples")
  expect samples.size == 1_024 and samples[360] == 600

  // The offset moves the notch from 180 degrees.
  expect samples.find_min_by(sample => sample) == 719
  expect Robot.read_edge() is :samples(rest) and rest.size == 416
  expect Robot.read_edge() == :samples([])
}

test "a wafer that slips falls on the floor" with Robot = loaded() {
  Robot.cause(:slip, 3)
  pick_first()
  run_all([:retract])
  expect Robot.check_vacuum(:blade) is :lost
  expect Robot.wafers[0].place == :floor
}

test "a move that would break a wafer panics" {
  fetch: Command = :reach(:slot(0), :under, Offset {})
  commands = each<List<Command>>(
    [:reach(:slot(1), :under, Offset {})],
    [:reach(:slot(2), :under, Offset {})],
    [:reach(:slot(3), :over, Offset {})],
    [:reach(:slot(0), :over, Offset {})],
    [fetch, :lift, :retract],
    [fetch, fetch],
    [:reach(:slot(25), :under, Offset {})],
    [:lift],
    [:lower],
    [:reach(:aligner, :under, Offset {}), :turn(0)],
  )

  expect_only_last_panics(loaded(), commands)
}

test "the arm hits a steep slant in any slot from one of its sides to the other" {
  simulator = Simulator.new([Wafer { place: :across(1), climb: 3 }])
  obey_all(simulator, [:reach(:slot(each<Size>(0, 5)), :under, Offset {})])
  expect_only_last_panics(simulator, [:reach(:slot(each<Size>(1, 2, 3, 4)), :under, Offset {})])
}

fn expect_only_last_panics(simulator: Simulator, commands: [Command]) {
  tasks.isolated(() => obey_all(simulator, commands[..commands.size - 1]))
  sim.allow_panics(1)
  expect tasks.isolated(() => obey_all(simulator, commands)) fails tasks.StopReport { .. }
}

fn obey_all(take simulator: Simulator, commands: [Command]) {
  for command in commands { simulator.obey(command) }
}

test "moving a wafer against its vacuum, or without it, panics" {
  at_aligner: Command = :reach(:aligner, :under, Offset {})
  (place, vacuum, commands) = each<(Place, Vacuum, List<Command>)>(
    (:chuck, :off, [:spin(1_440)]),
    (:chuck, :sealed, [:release(:chuck), :turn(0)]),
    (:chuck, :sealed, [at_aligner, :lift]),
    (:blade, :sealed, [:reach(:aligner, :over, Offset {}), :lower]),
    (:blade, :sealed, [at_aligner]),
  )

  var simulator = Simulator.new([Wafer { place }])
  simulator.vacuums[Int(if place is :chuck { Holder.chuck } else { :blade })] = vacuum
  expect_only_last_panics(simulator, commands)
}

test "the arm clears a wafer that's within its tolerance, and hits one that's beyond it" {
  // The wafer is in slot 1.
  (slot, cleared, hit) = each<(Size, F64, F64)>(
    (0, -500.0, -502.0),
    (1, -500.0, -502.0),
    (1, 500.0, 502.0),
    (2, 1_575.0, 1_577.0),
  )

  commands: List<Command> = [:reach(:slot(slot), :under, Offset {})]
  obey_all(Simulator.new([Wafer { place: :slot(1), rise: cleared }]), commands)
  expect_only_last_panics(Simulator.new([Wafer { place: :slot(1), rise: hit }]), commands)
}
