// Tests which flaw a notched wafer is given.

import random
import ../disk { Chip, Disk, Flat }
import ../tests/scans { Scan, drawn }

test "a wafer that's too far off, the wrong size or has no notch is refused" {
  expect Scan {}.fit(Disk { x: 3_000.0, y: 3_990.0 }).offset == Offset { x: 3_000, y: 3_990 }
  expect Scan {}.fit(Disk { x: 3_000.0, y: 4_010.0 }) fails :too_far_off
  expect Scan {}.fit(Disk { radius: each(149_400.0, 150_600.0) }) fails :wrong_size
  expect Scan {}.fit(Disk { x: 4_000.0, notch_depth: each(0.0, 400.0) }) fails :no_notch
  expect Scan {}.fit(Disk { notch_depth: 2_300.0 }) fails :bad_edge
}

// The sensor reads to 32,767 either way, and this leaves room for noise.
fn is_in_range(edge: [F64]) -> Bool { edge.all(reading => reading.abs() < 32_730.0) }

// Returns the flaw that's named for an edge that's read with 5 micrometers of noise.
fn Trial.flaw_of(self, edge: [F64], edit rng: random.Rng) -> Flaw? {
  noisy = @scan.with_noise(5.0, edit rng)
  _ = noisy.fit_samples(noisy.sense(edge)) catch Flaw(flaw) { return flaw }
  none
}

// The trial's wafer, 10 micrometers or more to either side of each limit. Half of them are good.
fn Trial.any_wafer(self, edit rng: random.Rng, farthest: F64) -> Disk {
  var x = drawn(edit rng, 0.0, 4_990.0), growth = drawn(edit rng, 0.0, 490.0)
  var notch_depth = drawn(edit rng, 1_100.0, 1_700.0)
  if rng.below(5) == 0 { x = drawn(edit rng, 5_010.0, farthest) }
  if rng.below(5) == 0 { growth = drawn(edit rng, 510.0, farthest / 2.0) }
  if rng.below(5) == 0 { notch_depth = rng.choice([0.0, 400.0]) else never }
  radius = @disk.radius + if rng.below(2) == 0 { growth } else { -growth }
  Disk { x, notch: @disk.notch, notch_depth, radius }.turned(360.0 * rng.float())
}

// The flaws that a wafer has besides any damage, in the order that they're looked for.
fn Trial.flaws_of(self, disk: Disk) -> List<Flaw> {
  var flaws = List<Flaw>()
  if disk.x.hypot(disk.y) > 5_000.0 { flaws.push(:too_far_off) }
  if (disk.radius - @disk.radius).abs() > 500.0 { flaws.push(:wrong_size) }
  if disk.notch_depth < 500.0 { flaws.push(:no_notch) }
  flaws
}

test "a sound wafer is given the flaw that it has, even far off center" (seed: u32) {
  var rng = random.new(seed)
  trial = random_trial(edit rng)
  disk = trial.any_wafer(edit rng, 0.6 * min(trial.disk.radius, 75_000.0))
  var edge = trial.scan.edge(disk)

  // An oval has no pull on the center. Any more would be beyond the roundness, with the noise.
  (height, axis) = (drawn(edit rng, 0.0, 60.0), tau * rng.float())
  for k, edit reading in edge {
    reading += height * (2.0 * F64(k) * tau / F64(edge.size) + axis).cos()
  }

  if is_in_range(edge) {
    expect trial.flaw_of(edge, edit rng) == trial.flaws_of(disk).first()
  } else {
    expect trial.flaw_of(edge, edit rng) is some(:too_far_off | :wrong_size)
  }
}

// Adds a chip, a speck or a flat, which the samples can't miss. Half of them are near the notch.
fn Trial.damage(self, edit edge: [F64], disk: Disk, edit rng: random.Rng) {
  reach = rng.choice([180.0, @degrees_of(7_000.0)]) else never
  from_notch = reach * (2.0 * rng.float() - 1.0)
  width = drawn(edit rng, 1_500.0, rng.choice([5_000.0, 0.8 * disk.radius]) else never)
  depth = drawn(edit rng, 300.0, rng.choice([1_500.0, 15_000.0]) else never)
  (whole, chip) = (Disk { ..disk, notch_depth: 0.0 }, Chip { from_notch, width, depth })
  flat = Flat { from_notch, length: drawn(edit rng, 0.25, 1.0) * disk.radius }

  kind = rng.below(3)
  rim = @scan.edge(whole)
  cut = @scan.edge(if kind == 0 { Disk { ..whole, flats: [flat] } } else { Disk { ..whole, chip } })
  for k, edit reading in edge {
    if cut[k] >= rim[k] { continue }

    // A speck stands out just where the chip would be missing.
    reading = if kind == 1 { rim[k] + depth } else { min(reading, cut[k]) }
  }
}

test "a damaged wafer is only given a flaw that it has" (seed: u32) {
  var rng = random.new(seed)
  trial = random_trial(edit rng)
  for _ in 0..4 {
    disk = trial.any_wafer(edit rng, 10_000.0)
    var edge = trial.scan.edge(disk)
    for _ in 0..rng.between(1, 3) { trial.damage(edit edge, disk, edit rng) }
    if not is_in_range(edge) { continue }

    // A chip can pass for the notch or a part of it, so there may be no flaw.
    flaw = trial.flaw_of(edge, edit rng) else continue
    expect flaw is :bad_edge or trial.flaws_of(disk).has(flaw)
  }
}

test "a sound wafer is too far off center, even if its notch overflows the window" {
  disk = Disk { x: -30_000.0, notch_depth: 1_750.0, radius: 40_000.0 }
  expect scan_for(disk.radius).fit(disk) fails :too_far_off
}

test "a wafer with little round edge left is a bad edge" {
  (count, length) = (each(4..=8), each(100_000.0, 140_000.0))
  flats = List.filled_by(count, n => Flat { from_notch: 360.0 * F64(n) / F64(count), length })
  expect Scan {}.fit(Disk { flats }) fails :bad_edge
}

test "a sound wafer on the very limit of its offset or its size is never a bad edge" (seed: u32) {
  var rng = random.new(seed)
  trial = random_trial(edit rng)
  radius = trial.disk.radius
  for (x, growth, flaw) in [(5_000.0, 0.0, Flaw.too_far_off), (0.0, 500.0, :wrong_size)] {
    disk = Disk { x, notch: trial.disk.notch, notch_depth: 1_100.0, radius: radius + growth }
    named = trial.flaw_of(trial.scan.edge(disk), edit rng)
    expect named is none or named == flaw
  }
}

test "a chip is a bad edge even beside a notch that the samples nearly miss" {
  disk = Disk { notch: 137.125, notch_depth: 950.0, radius: 225_000.0 }
  scan = scan_for(disk.radius, 1_440)
  expect scan.fit(disk) fails :no_notch
  chipped = Disk { ..disk, chip: Chip { from_notch: 1.0, depth: 250.0 } }
  expect scan.fit(chipped) fails :bad_edge
}

test "a wide chip is a bad edge even where it runs into a notch that the samples miss" {
  disk = Disk { notch: 30.125, notch_depth: 700.0 }
  expect Scan { count: 1_440 }.fit(disk) fails :no_notch
  chip = Chip { from_notch: 0.5, width: 5_000.0, depth: 300.0 }
  expect Scan { count: 1_440 }.fit(Disk { ..disk, chip }) fails :bad_edge
}

test "dirt that fills the notch without standing out leaves a wafer with no notch" {
  expect Scan {}.fit_samples(
    Scan {}.samples(Disk {}).map(sample => max(sample, -300))
  ) fails :no_notch
}
