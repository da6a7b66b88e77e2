// The helpers that the tests of centering share. They sample a simulated wafer, fit it and measure
// the error, with no robot.

import random
import ../centering { Angle, Fit, Shape }
import ../disk { Disk }
import ../profile { Profile, Sample, highest_sample, lowest_sample }

// How a wafer is measured. The noise is a standard deviation, and the same seed repeats it.
pub data Scan { shape: Shape = Shape {}, count: Size = 7_200, noise: F64 = 0.0, seed: Int = 0 }

// The same scan, with noise that's drawn afresh.
pub fn Scan.with_noise(self, noise: F64, edit rng: random.Rng) -> Scan {
  Scan { ..self, noise, seed: rng.below(1 << 32) }
}

// Where a disk's edge is in each sample's direction, even if that's beyond the sensor's range.
pub fn Scan.edge(self, disk: Disk) -> List<F64> {
  List.filled_by(@count, k => disk.edge_distance(F64(k) * 360.0 / F64(@count)) - F64(@shape.radius))
}

// What the sensor reads along that edge.
pub fn Scan.sense(self, edge: [F64]) -> List<Sample> {
  var rng = random.new(@seed)
  edge.map(exact => {
    reading = exact + @noise * rng.normal()
    Sample(reading.round().to_int_clamped(lowest_sample, highest_sample))
  })
}

pub fn Scan.samples(self, disk: Disk) -> List<Sample> { @sense(@edge(disk)) }

pub fn profile_of(samples: [Sample]) -> Profile {
  var profile = Profile.new(samples.size)
  profile.add(samples)
  profile
}

pub fn Scan.fit_samples(self, samples: [Sample]) -> Fit {
  centering.fit(profile_of(samples), @shape)
}

pub fn Scan.fit(self, disk: Disk) -> Fit { @fit_samples(@samples(disk)) }

pub fn offset_error(found: Fit, disk: Disk) -> F64 {
  (F64(found.offset.x) - disk.x).hypot(F64(found.offset.y) - disk.y)
}

pub fn notch_error(found: Fit, disk: Disk) -> F64 { degrees_between(found.notch, disk.notch) }

pub fn degrees_between(angle: Angle, degrees: F64) -> F64 {
  ((F64(angle) / 1_000.0 - degrees + 180.0).floor_mod(360.0) - 180.0).abs()
}

// Most draws are at one end of the range or the other.
pub fn drawn(edit rng: random.Rng, low: F64, high: F64) -> F64 {
  rng.choice([low, high, low + (high - low) * rng.float()]) else never
}
