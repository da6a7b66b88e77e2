import random
import ../disk { Chip, Disk }
import ../profile { Sample }
import ../tests/scans { Scan, drawn, notch_error, offset_error, profile_of }

fn random_disk(edit rng: random.Rng, radius: F64 = 150_000.0) -> Disk {
  Disk { x: 4_990.0 * rng.float().sqrt(), notch: 360.0 * rng.float(), radius }.turned(
    360.0 * rng.float()
  )
}

test "a wafer is found to a micrometer, and its notch to 0.005 degrees" (seed: u32, extra: u8) {
  var rng = random.new(seed)
  radius = rng.choice([50_000.0, 100_000.0, 150_000.0, 225_000.0]) else never
  disk = random_disk(edit rng, radius + F64(rng.between(-200, 200)))
  found = scan_for(radius, 7_200 + Int(extra)).fit(disk)
  expect offset_error(found, disk) < 1.0
  expect notch_error(found, disk) < 0.005
  expect (F64(found.radius) - disk.radius).abs() <= 1.0
}

test "noise of 5 micrometers costs little" (seed: u32) {
  var rng = random.new(seed)
  disk = random_disk(edit rng)
  found = Scan {}.with_noise(5.0, edit rng).fit(disk)
  expect offset_error(found, disk) < 1.5
  expect notch_error(found, disk) < 0.03
}

test "a notch is found where the turn starts and ends, and between two sectors" {
  disk = Disk { x: each(0.0, -3_000.0), notch: each(0.0, 0.001, 0.3, 359.7, 359.999, 90.0, 90.5) }
  found = Scan { count: each<Size>(1_440, 2_048) }.fit(disk)
  expect offset_error(found, disk) < 1.0
  expect notch_error(found, disk) < 0.02
}

test "a deeper notch doesn't move the center" (seed: u32) {
  var rng = random.new(seed)
  disk = random_disk(edit rng)
  shallow = Scan {}.fit(Disk { ..disk, notch_depth: 700.0 })
  deep = Scan {}.fit(Disk { ..disk, notch_depth: 1_700.0 })

  // Left in, the deep notch would move the center by 6 micrometers.
  expect offset_error(shallow, disk) < 1.0 and offset_error(deep, disk) < 1.0
  expect deep.radius == 150_000
}

// The plain version keeps every sample. It fits them all, drops those well under that fit, and fits
// the rest again, each time by refining one coefficient after another.
fn plain_offset(samples: [Sample]) -> (F64, F64) {
  rays = List.filled_by(samples.size, k => {
    angle = tau * F64(k) / F64(samples.size)
    (angle.cos(), angle.sin(), F64(samples[k]))
  })

  var growth = 0.0, x = 0.0, y = 0.0
  for round in 0..6 {
    var sum = 0.0, by_cos = 0.0, by_sin = 0.0
    for (cos, sin, sample) in rays {
      edge = x * cos + y * sin + ((150_000.0 + growth).powi(2) - (y * cos - x * sin).powi(2)).sqrt()
      error = 150_000.0 + sample - edge
      if round >= 2 and error < -50.0 { continue }
      (sum, by_cos, by_sin) = (sum + error, by_cos + error * cos, by_sin + error * sin)
    }

    count = F64(rays.size)
    (growth, x, y) = (growth + sum / count, x + 2.0 * by_cos / count, y + 2.0 * by_sin / count)
  }

  (x, y)
}

test "the offset agrees with a plain fit of every sample" (seed: u32) {
  var rng = random.new(seed)
  disk = random_disk(edit rng)
  samples = Scan { count: 2_048 }.with_noise(8.0, edit rng).samples(disk)
  (x, y) = plain_offset(samples)
  expect offset_error(Scan {}.fit_samples(samples), Disk { x, y }) < 1.0
}

test "an oval wafer's notch is still found" {
  disk = Disk { x: 2_000.0, y: 500.0, notch: each(0.1, 22.9, 45.0, 90.9) }
  var samples = Scan {}.samples(disk)
  for k, edit sample in samples {
    sample += Sample(rounded(40.0 * (F64(k) / 10.0 * degree).cos()))
  }

  expect notch_error(Scan {}.fit_samples(samples), disk) < 0.005
}

test "a glitch isn't taken for the notch" {
  var samples = Scan {}.samples(Disk { notch_depth: 0.0 })
  samples[1_234] = -1_000
  expect Scan {}.fit_samples(samples) fails :no_notch
}

test "a chip or a speck is refused, even close to the notch" {
  // The notch is at sample 1,810, and its window runs from 1,760 to 1,859.
  var samples = Scan {}.samples(Disk { notch: 90.5 })
  samples[each(0, 1_765, 1_855, 1_860, 7_199)] = each(-300, 300)
  expect Scan {}.fit_samples(samples) fails :bad_edge
}

test "a wafer with two notches is refused" {
  (one, other) =
    (Scan {}.samples(Disk { notch: 10.0 }), Scan {}.samples(Disk { notch: each(13.0, 190.0) }))
  expect Scan {}.fit_samples(List.filled_by(7_200, k => min(one[k], other[k]))) fails :bad_edge
}

test "a wafer with a flat is refused" {
  // This flat is 57.5 mm long, and faces along the x axis.
  samples = List.filled_by(7_200, k => {
    cos = (F64(k) / 20.0 * degree).cos()
    Sample(if cos > 0.9 { min(0, rounded(147_219.0 / cos) - 150_000) } else { 0 })
  })

  expect Scan {}.fit_samples(samples) fails :bad_edge
}

test "a step in the edge isn't taken for the notch" {
  shape = Shape { radius: 174, notch_width: 2, notch_depth: 11, roundness: 5, max_offset: 4 }
  levels: [Sample; 3] = [18, 16, 24]
  expect Scan { shape }.fit_samples(List.filled_by(1_440, k => levels[k / 480])) fails :no_notch
}

type Notched = Shape where it.flats is none

test "the window reaches as far as a notch is wide, and under a sector more" (shape: Notched) {
  expect shape.notch_degrees() <= F64(shape.notch_reach()) < shape.notch_degrees() + 1.000_01
}

test "a notch is refused if ripples draw the window off it" {
  // The ripples are within `roundness`, but outweigh this faint notch, so the window ends at 93
  // degrees. The sample there is still in the notch.
  var samples = Scan {}.samples(Disk { notch: 92.8, notch_depth: 560.0 })
  expect samples[93 * 20] == -36
  for sector in [90, 91, 95] {
    for k in 0..20 { samples[sector * 20 + k] -= 90 }
  }

  expect Scan {}.fit_samples(samples) fails :bad_edge
}

type NotchDepth = Int where 520 <= it <= 1_700
type Ripple = Int where -90 <= it <= 90

test "no sample of the notch is fitted, whatever ripples are beside it" (
  seed: u32,
  depth: NotchDepth,
  ripples: [Ripple; 11],
) {
  var rng = random.new(seed)
  disk = Disk { ..random_disk(edit rng), notch_depth: F64(depth) }
  scan = Scan { count: 2_880 }
  (notched, whole) = (scan.samples(disk), scan.samples(Disk { ..disk, notch_depth: 0.0 }))
  in_notch = List.filled_by(2_880, k => k).filter(k => notched[k] != whole[k])

  var samples = notched
  for i, ripple in ripples {
    sector = (in_notch[0] / 8 - 5 + i).floor_mod(360)
    for edit sample in samples[8 * sector..8 * sector + 8] { sample += Sample(ripple) }
  }

  profile = profile_of(samples)
  _ = fit(profile, Shape {}) catch :bad_edge | :no_notch | :too_far_off { return }
  window = find_notch(points_of(profile), Shape {})
  for k in in_notch {
    expect (k / 8 - window.first()).floor_mod(360) <= 2 * window.reach
  }
}

test "a faint notch is still found on a smooth wafer, at any size and offset" (seed: u32) {
  var rng = random.new(seed)
  radius = rng.choice([50_000.0, 100_000.0, 150_000.0, 225_000.0]) else never
  disk = Disk { ..random_disk(edit rng, radius), notch_depth: 700.0 }
  found = scan_for(radius).fit(disk)
  expect offset_error(found, disk) < 1.0 and notch_error(found, disk) < 0.03
}

test "a chip 1.2 degrees from the notch is a bad edge, however the wafer lies" {
  chip = Chip { from_notch: each(-1.2, 1.2) }
  notch = each(0.0, 0.3, 30.5, 180.75, 359.0)
  disk = off_center(each(0.0, 4_000.0), each(0.0, 90.0, 180.0, 270.0), notch)
  expect Scan {}.fit(Disk { ..disk, chip }) fails :bad_edge
}

test "a chip that's only just deeper than `roundness` is a bad edge beside the notch too" {
  chip = Chip { from_notch: each(-1.1, 1.1), depth: 130.0 }
  disk = off_center(4_000.0, each(0.0, 90.0, 270.0), each(0.0, 0.25, 0.5, 0.75))
  expect Scan {}.fit(Disk { ..disk, chip }) fails :bad_edge
}

test "a shallow, standard or deep notch is found far off center, with noise or without" {
  lying = off_center(4_900.0, each(0.0, 90.0, 180.0, 270.0), each(0.0, 30.5, 359.2))
  disk = Disk { ..lying, notch_depth: each(600.0, 1_000.0, 1_700.0) }
  found = Scan { noise: each(0.0, 10.0), seed: 1 }.fit(disk)
  expect offset_error(found, disk) < 1.5 and notch_error(found, disk) < 0.06
}

test "a wafer with a chip half a degree clear of its notch is always a bad edge" (seed: u32) {
  var rng = random.new(seed)
  trial = random_trial(edit rng)
  notch_depth = drawn(edit rng, 900.0, 1_700.0)

  // A chip that's narrower than this can fall between two samples.
  narrowest = 1.15 * trial.disk.radius * tau / F64(trial.scan.count)
  (width, depth) = (drawn(edit rng, narrowest, 3_500.0), drawn(edit rng, 250.0, 1_900.0))
  clear = drawn(edit rng, 0.5, 2.0)
  apart = clear + (trial.degrees_of(2.0 * notch_depth) + trial.degrees_of(width)) / 2.0
  for from_notch in [-apart, apart] {
    chip = Chip { from_notch, width, depth }
    expect trial.scan.fit(Disk { ..trial.disk, notch_depth, chip }) fails :bad_edge
  }
}

// Fits the wafer with a level dip for its notch. That's as wide at any depth, so unlike a V it
// leaves the driver no margin.
fn Trial.fit_level_dip(self, width: F64) -> Fit {
  whole = Disk { ..@disk, notch_depth: 0.0 }
  var samples = @scan.samples(whole)
  for k, edit sample in samples {
    ray = Direction.of(F64(k) * tau / F64(@scan.count))
    distance = whole.radius + F64(sample)
    point =
      Disk { x: distance * ray.cos - whole.x, y: distance * ray.sin - whole.y }.turned(-whole.notch)
    if point.y.atan2(point.x).abs() * whole.radius < width / 2.0 { sample -= 1_000 }
  }

  @scan.fit_samples(samples)
}

test "a dip that's half a degree wider than the widest notch is always a bad edge" (seed: u32) {
  var rng = random.new(seed)

  // With fewer, the samples themselves can be over a quarter of a degree apart on the wafer.
  trial = random_trial(edit rng, 1_600)
  width = 3_500.0 + drawn(edit rng, 0.5, 1.0) * degree * trial.disk.radius
  expect trial.fit_level_dip(width) fails :bad_edge
}

test "a notch that's as wide as allowed is always found" (seed: u32) {
  var rng = random.new(seed)
  trial = random_trial(edit rng)
  for found in [
    trial.fit_level_dip(3_500.0),
    trial.scan.fit(Disk { ..trial.disk, notch_depth: 1_750.0 }),
  ] {
    // A level dip's ends can be anywhere between two samples, which adds up to half their spacing.
    expect notch_error(found, trial.disk) < 0.05 + 0.55 * 360.0 / F64(trial.scan.count)
    expect offset_error(found, trial.disk) < 1.0
  }
}

test "noise on a notch's wall doesn't make two dips of it" {
  // On each wall, one sample is just within `roundness`, and the next one out is just beyond it.
  scan = scan_for(50_000.0, each<Size>(3_599, 5_399, 9_168, 14_580))
  disk = Disk { notch: 30.0 + F64(each(0..20)) / 20.0, radius: 50_000.0 }
  var samples = scan.samples(disk)
  first = samples.find_where(sample => sample < -100) else never
  last = samples.find_last_where(sample => sample < -100) else never
  (samples[first - 1], samples[first], samples[last], samples[last + 1]) = (-105, -95, -95, -105)
  expect notch_error(scan.fit_samples(samples), disk) < 0.03
}

test "a sound wafer is found through 10 micrometers of noise, at any size and sample count" (
  seed: u32,
) {
  var rng = random.new(seed)
  trial = random_trial(edit rng)
  disk = Disk { ..trial.disk, notch_depth: drawn(edit rng, 1_100.0, 1_700.0) }
  found = trial.scan.with_noise(10.0, edit rng).fit(disk)
  expect offset_error(found, disk) < 3.0 and notch_error(found, disk) < 0.2
}

// These hold the limits that README.md gives.

test "a chip that passes for part of a standard notch turns it by under 0.8 degrees" (seed: u32) {
  var rng = random.new(seed)
  chip = Chip {
    from_notch: 3.0 * rng.float() - 1.5,
    width: 4_000.0 * rng.float(),
    depth: drawn(edit rng, 200.0, 2_100.0),
  }

  disk = Disk { ..random_disk(edit rng), chip }
  found = Scan {}.fit(disk) catch :bad_edge { return }
  expect notch_error(found, disk) < 0.8 and offset_error(found, disk) < 1.0
}

test "a deep chip that all but touches the notch turns it by nearly that much" {
  chip = Chip { from_notch: -0.98, width: 1_580.0, depth: 2_000.0 }
  disk = Disk { x: 4_900.0, notch: 30.18, chip }
  expect 0.7 < notch_error(Scan {}.fit(disk), disk) < 0.8
}

test "on a wafer with no notch, a lone chip passes for one" {
  disk = Disk { notch_depth: 0.0, chip: Chip { from_notch: 200.0 } }
  expect Scan {}.fit(disk).notch == 200_000
}

// How far out a sound wafer's notch is, through 5 micrometers of noise.
fn noisy_notch_error(edit rng: random.Rng, disk: Disk, count: Size, shape: Shape) -> F64 {
  notch_error(Scan { shape, count }.with_noise(5.0, edit rng).fit(disk), disk)
}

test "a wide `notch_width` costs no more accuracy than was measured, and a fifth" (seed: u32) {
  var rng = random.new(seed)
  rows: List<(u16, F64, F64)> = [
    (3_500, 0.05, 0.02),
    (10_000, 0.12, 0.06),
    (20_000, 0.3, 0.14),
    (37_500, 1.0, 0.36),
  ]
  for (notch_width, coarse, fine) in rows {
    (disk, shape) = (random_disk(edit rng), Shape { notch_width })
    expect noisy_notch_error(edit rng, disk, 1_440, shape) < 1.2 * coarse
    expect noisy_notch_error(edit rng, disk, 7_200, shape) < 1.2 * fine
  }
}

test "at the widest `notch_width`, some sound wafers' notches are half a degree out" {
  var rng = random.new(1), worst = 0.0
  for _ in 0..500 {
    disk = random_disk(edit rng)
    worst = max(worst, noisy_notch_error(edit rng, disk, 1_440, Shape { notch_width: 37_500 }))
  }

  expect worst > 0.5
}

test "a notch of the least depth that was measured is always found" (seed: u32) {
  var rng = random.new(seed)
  rows: List<(u32, F64, F64)> = [
    (50_000, 670.0, 580.0),
    (75_000, 720.0, 600.0),
    (100_000, 780.0, 610.0),
    (150_000, 880.0, 640.0),
    (225_000, 1_050.0, 670.0),
  ]
  for (radius, coarse, fine) in rows {
    (disk, shape) = (random_disk(edit rng, F64(radius)), Shape { radius })
    expect noisy_notch_error(edit rng, Disk { ..disk, notch_depth: coarse }, 1_440, shape) < 0.15
    expect noisy_notch_error(edit rng, Disk { ..disk, notch_depth: fine }, 7_200, shape) < 0.1
  }
}

test "with 1,440 samples, a shallower notch is refused if its tip is midway between two" {
  disk = Disk { notch: 30.0, notch_depth: each(700.0, 800.0) }
  expect Scan { count: 1_440 }.fit(disk).notch == 30_000
  expect Scan { count: 1_440 }.fit(Disk { ..disk, notch: 30.125 }) fails :no_notch
}
