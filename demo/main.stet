// Maps and centers a carelessly loaded cassette on the simulator, and then drops a wafer and
// recovers.
import wafer { Driver, Fault, Outcome, Setup }
import ../cassette { Layout }
import ../disk { Disk }
import ../robot { Robot }
import ../simulator { Simulator, Wafer }

const layout = Layout { slot_count: 10 }

fn loaded_by_hand() -> Simulator {
  var simulator = Simulator.new([
    Wafer { place: :slot(0), disk: Disk { x: 1_200.0, y: -800.0, notch: 33.0 } },
    Wafer { place: :slot(1), disk: Disk { x: -2_450.0, y: 310.0, notch: 359.9 } },
    Wafer { place: :slot(3) },
    Wafer { place: :slot(3) },
    Wafer { place: :across(4) },
    Wafer { place: :slot(6), disk: Disk { notch_depth: 0.0 } },
    Wafer { place: :slot(7), is_warped: true },
    Wafer { place: :slot(9), disk: Disk { x: 75.0, y: 3_900.0, notch: 201.25 } },
  ])
  simulator.layout = layout
  simulator.beam_noise = 15.0
  simulator.edge_noise = 3.0
  simulator
}

fn degrees(angle: Int) -> Text { (F64(angle) / 1_000.0).to_fixed(2) }

fn describe(outcome: Outcome) -> Text {
  match outcome {
    :centered(correction) => {
      (offset, notch) = (correction.fit.offset, degrees(correction.fit.notch))
      "centered: it was off by ({offset.x}, {offset.y}) µm, with its notch at {notch}°"
    }
    :flawed(flaw) => "put back: {flaw}"
    :no_grip => "left alone: it wouldn't seal"
  }
}

fn main() {
  var simulator = loaded_by_hand()
  var driver = with Robot = edit simulator { Driver.start(Setup { layout }) }
  report = with Robot = edit simulator { driver.center_all(90_000) }

  for slot, contents in reverse report.slots {
    placement = report.placements.first_where(one => one.slot == slot)
    note = placement.map(one => describe(one.outcome)) else ""
    Console.print("slot {slot}  {contents.name.pad_end(8)} {note}".trim_end())
  }

  disk = simulator.wafers[0].disk
  miss = disk.x.hypot(disk.y).to_fixed(1)
  Console.print(
    "\nWafer 0 is really {miss} µm off center, with its notch at {disk.notch.to_fixed(2)}°."
  )

  simulator.cause(:leak, 3)
  with Robot = edit simulator {
    _ = driver.pick(0) catch Fault(fault) { Console.print("\nPicking it again failed: {fault}.") }
  }

  Console.print("The record says {driver.ledger.wafers[0]}.")

  simulator.wafers[0].place = :slot(2)
  with Robot = edit simulator { driver.recover(:in_slot(2)) }
  Console.print("Someone put it in slot 2, and a sweep agreed: {driver.ledger.wafers[0]}.")
}
