// Each part's tests are beside it, in centering/.

import random
import ./disk { Disk }
import ./profile { Sample }
import ./tests/scans { Scan }

test "nonsense from the sensor is refused, whatever the shape" (shape: Shape, levels: [Sample; 3]) {
  // Three level stretches never have a dip that's as narrow as a notch, or as straight as a flat.
  expect Scan { shape }.fit_samples(List.filled_by(1_440, k => levels[k / 480])) fails _
}

test "an offset turns with the chuck" {
  expect Offset { x: 1_000, y: 200 }.turned(90_000) == Offset { x: -200, y: 1_000 }
  expect Offset { x: 1_000 }.turned(330_000) == Offset { x: 866, y: -500 }
}

// The notched wafers that the tests of notch.stet and flaws.stet both use.

// A scan of a notched wafer of this nominal radius.
fn scan_for(radius: F64, count: Size = 7_200) -> Scan {
  Scan { shape: Shape { radius: u32(rounded(radius)) }, count }
}

// A wafer that's this far off center, toward this many degrees from its notch.
fn off_center(distance: F64, toward: F64, notch: F64) -> Disk {
  Disk { ..Disk { x: distance }.turned(notch + toward), notch }
}

// A wafer of one of the standard sizes, lying anyhow, and a scan of it with no noise.
data Trial { disk: Disk, scan: Scan }

fn random_trial(edit rng: random.Rng, fewest_samples: Size = 1_440) -> Trial {
  radius = rng.choice([50_000.0, 100_000.0, 150_000.0, 225_000.0]) else never
  distance = rng.choice([0.0, 4_900.0, 4_900.0 * rng.float()]) else never
  disk = Disk { ..off_center(distance, 360.0 * rng.float(), 360.0 * rng.float()), radius }
  count = rng.choice([fewest_samples, 7_200, rng.between(fewest_samples, 15_000)]) else never
  Trial { disk, scan: scan_for(radius, Size(count)) }
}

// The angle that a gap of this width takes out of the edge.
fn Trial.degrees_of(self, width: F64) -> F64 { 2.0 * (width / 2.0 / @disk.radius).asin() / degree }
