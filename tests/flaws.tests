// Runs damaged and sound wafers through the driver where notches are expected, and looks at which
// flaw each is given.

import wafer { Driver, Outcome, Setup }
import ../centering { Shape }
import ../disk { Chip, Disk, Flat }
import ../robot { Robot }
import ../simulator { Simulator, Wafer }
import ./scans { Scan }

// Runs a batch of one wafer, which has to come back neither turned nor shifted.
fn outcome_of(disk: Disk, nominal: u32 = 150_000) -> Outcome {
  var simulator = Simulator.new([Wafer { place: :slot(0), disk }])
  simulator.nominal_radius = F64(nominal)
  report = with Robot = edit simulator {
    var driver = Driver.start(Setup { shape: Shape { radius: nominal } })
    driver.center_all(90_000)
  }

  expect simulator.wafers == [Wafer { place: :slot(0), disk }]
  report.placements[0].outcome
}

fn chip(width: F64, depth: F64) -> Chip { Chip { from_notch: 90.0, width, depth } }

test "a wafer with a piece broken out isn't too far off center" {
  expect outcome_of(Disk { y: -4_000.0, chip: chip(30_000.0, 20_000.0) }) == :flawed(:bad_edge)
}

test "a wafer with a piece broken out isn't the wrong size" {
  expect outcome_of(Disk { chip: chip(40_000.0, 30_000.0) }) == :flawed(:bad_edge)
  small = Disk { radius: 50_000.0, chip: chip(20_000.0, 10_000.0) }
  expect outcome_of(small, 50_000) == :flawed(:bad_edge)
}

test "a wafer with flats isn't the wrong size" {
  flats: List<Flat> = [Flat { length: 57_500.0 }, Flat { from_notch: 90.0, length: 37_500.0 }]
  expect outcome_of(Disk { radius: 75_000.0, notch_depth: 0.0, flats }, 75_000)
    == :flawed(:bad_edge)
}

test "a wafer with a speck beside its notch isn't said to have no notch" {
  var samples = Scan {}.samples(Disk { notch: 90.5 })
  for k in 1_840..=1_847 { samples[k] += 1_000 }
  expect Scan {}.fit_samples(samples) fails :bad_edge
}

test "a sound wafer is too far off center, the wrong size or has no notch" {
  expect outcome_of(Disk { x: each(5_500.0, 20_000.0) }) == :flawed(:too_far_off)
  expect outcome_of(Disk { radius: 149_000.0 }) == :flawed(:wrong_size)
  expect outcome_of(Disk { radius: 140_000.0, x: 4_000.0 }) == :flawed(:wrong_size)
  expect outcome_of(Disk { notch_depth: 0.0 }) == :flawed(:no_notch)
}
