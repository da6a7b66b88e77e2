import random
import sim
import tasks
import ../disk { Chip, Disk, Flat }
import ../profile { Sample }
import ../tests/scans { Scan, degrees_between, drawn, notch_error, offset_error, profile_of }

fn flats_of(primary: (u32, u32), secondary: (u32, u32)) -> Flats {
  Flats {
    primary: FlatLength { nominal: primary.0, tolerance: primary.1 },
    secondary: FlatLength { nominal: secondary.0, tolerance: secondary.1 },
  }
}

test "every secondary has to be shorter than every primary" {
  expect not flats_of((30_000, 5_000), (22_000, 3_000)).suit(50_000, 100)
  expect flats_of((30_000, 5_000), (22_000, 2_999)).suit(50_000, 100)
  expect not flats_of((18_000, 2_000), (32_500, 2_500)).suit(50_000, 100)
}

test "the longest primary may be as long as the radius" {
  expect not flats_of((49_000, each<u32>(1_001, 2_000)), (18_000, 2_000)).suit(50_000, 100)
  expect flats_of((49_000, 1_000), (18_000, 2_000)).suit(50_000, 100)
}

test "the shortest secondary has to be more than twice as deep as the roundness" {
  expect not flats_of((32_500, 2_500), (10_000, 2_000)).suit(50_000, 100)

  // A flat of 28 mm is exactly 2 mm deep.
  expect not flats_of((40_000, 0), (28_000, 0)).suit(50_000, 1_000)
  expect flats_of((40_000, 0), (28_001, 0)).suit(50_000, 1_000)

  // The tolerance is more than the length, or the roundness is nearly the radius.
  expect not flats_of((32_500, 2_500), (1_000, 20_000)).suit(50_000, 100)
  expect not flats_of((32_500, 2_500), (18_000, 2_000)).suit(50_000, 49_999)
}

test "a shape can't be made with flats that don't suit it" {
  flats = each(
    flats_of((30_000, 5_000), (22_000, 3_000)),
    flats_of((49_000, 2_000), (18_000, 2_000)),
    flats_of((32_500, 2_500), (10_000, 2_000)),
  )

  sim.allow_panics(1)
  expect tasks.isolated(() => Shape { radius: 50_000, flats }) fails tasks.StopReport { .. }
}

const one_inch_flats = flats_of((8_000, 500), (6_000, 500))

test "flats only suit a 1 inch wafer if its largest offset is within a fifth of its radius" {
  expect not one_inch_flats.suit(12_700, 100)
  expect not one_inch_flats.suit(12_700, 100, 2_541)
  expect one_inch_flats.suit(12_700, 100, 2_540)

  sim.allow_panics(1)
  expect tasks.isolated(() => Shape {
    radius: 12_700,
    max_offset: 2_541,
    flats: one_inch_flats,
  }) fails tasks.StopReport { .. }
}

test "a 1 inch wafer with flats is measured" {
  shape = Shape { radius: 12_700, max_offset: 2_540, flats: one_inch_flats }
  flats: List<Flat> = [Flat { length: 8_000.0 }, Flat { from_notch: 90.0, length: 6_000.0 }]
  disk = Disk { x: 500.0, notch: 33.0, notch_depth: 0.0, radius: 12_700.0, flats }
  expect_measured(noisy_scan(shape).fit(disk), disk)
}

test "the notch's sizes don't limit a shape with flats" {
  expect Shape { ..Shape.with_flats_150mm(), roundness: 600, notch_width: 0 }.roundness == 600
}

// The ready-made sizes, with the nominal lengths of their flats.
table Standard | radius: F64 | primary: F64 | secondary: F64 {
  small        | 50_000.0    | 32_500.0     | 18_000.0
  large        | 75_000.0    | 57_500.0     | 37_500.0
}

fn Standard.shape(self) -> Shape {
  match self {
    :small => Shape.with_flats_100mm()
    :large => Shape.with_flats_150mm()
  }
}

// A wafer that's on center, with its primary at 33 degrees.
fn Standard.disk(self, secondary_at: F64?) -> Disk {
  var flats: List<Flat> = [Flat { length: @primary }]
  if secondary_at is some(from_notch) { flats.push(Flat { from_notch, length: @secondary }) }
  Disk { notch: 33.0, notch_depth: 0.0, radius: @radius, flats }
}

// A 100 mm wafer that's off center, with these flats. Each is a direction and a length.
fn cut_with(flats: [(F64, F64)]) -> Disk {
  cuts = flats.map(((from_notch, length)) => Flat { from_notch, length })
  Disk { ..Standard.small.disk(none), x: 1_200.0, y: -800.0, flats: cuts }
}

// The margins below are for 5 micrometers of noise.
fn noisy_scan(shape: Shape = Shape.with_flats_100mm()) -> Scan { Scan { shape, noise: 5.0 } }

// These are the margins that the owner needs. The disk's first flat is its primary.
fn expect_measured(found: Fit, disk: Disk) {
  expect offset_error(found, disk) <= 5.0
  expect F64(found.radius).is_near(disk.radius, 5.0)
  expect notch_error(found, disk) <= 0.03

  flats = found.flats else never
  expect F64(flats.primary_length).is_near(disk.flats[0].length, 200.0)
  expect (flats.secondary is not none) == (disk.flats.size == 2)
  if flats.secondary is some(secondary) {
    expect F64(secondary.length).is_near(disk.flats[1].length, 200.0)
    expect degrees_between(secondary.from_primary, disk.flats[1].from_notch) <= 0.1
  }
}

test "both sizes are measured, wherever the secondary is and however they lie" {
  size = each(Standard.all)
  whole = size.disk(each<F64?>(none, 45.0, 90.0, 135.0, 180.0, 270.0))
  scan = Scan { ..noisy_scan(size.shape()), count: each<Size>(1_440, 7_200) }
  for toward in [0.0, 100.0, 225.0] {
    for notch in [0.0, 211.4, 359.9] {
      disk = Disk { ..Disk { ..whole, x: 4_900.0 }.turned(toward), notch }
      expect_measured(scan.fit(disk), disk)
    }
  }
}

test "a lone flat has to be as long as a primary" {
  good = cut_with([(0.0, each(30_300.0, 34_700.0))])
  expect_measured(noisy_scan().fit(good), good)
  expect noisy_scan().fit(cut_with([(0.0, each(29_700.0, 35_300.0))])) fails :bad_edge
  expect noisy_scan().fit(cut_with([(0.0, 18_000.0)])) fails :no_primary_flat
  expect noisy_scan().fit(cut_with([])) fails :no_primary_flat
}

test "any other set of flats is a bad edge" {
  (primary, secondary) = (32_500.0, 18_000.0)
  flats = each<List<(F64, F64)>>(
    [(0.0, primary), (180.0, primary)],
    [(0.0, primary), (90.0, 25_000.0)],
    [(0.0, primary), (90.0, secondary), (180.0, secondary)],
    [(0.0, secondary), (90.0, secondary)],
    [(0.0, primary), (90.0, 7_000.0)],
    [(0.0, 7_000.0)],
  )

  expect noisy_scan().fit(cut_with(flats)) fails :bad_edge
}

test "a notch is a bad edge, with flats or without" {
  notch = each(0.0, 33.0, 211.5)
  flats = each<List<(F64, F64)>>([(100.0, 32_500.0), (190.0, 18_000.0)], [(100.0, 32_500.0)], [])
  expect noisy_scan().fit(Disk { ..cut_with(flats), notch, notch_depth: 1_000.0 }) fails :bad_edge
}

test "described as notched, a wafer with flats is refused" {
  disk = cut_with([(0.0, 32_500.0), (90.0, 18_000.0)])
  expect noisy_scan(Shape { radius: 50_000 }).fit(disk) fails :bad_edge
}

// The angle from a flat's middle to its end.
fn half_angle_of(length: F64, radius: F64) -> F64 { (length / 2.0 / radius).asin() / degree }

fn length_for(edit rng: random.Rng, allowed: FlatLength, margin: F64) -> F64 {
  drawn(edit rng, F64(allowed.shortest()) + margin, F64(allowed.longest()) - margin)
}

// Any good wafer of this shape, lying anyhow, that's just outside the margins of every limit.
fn good_disk(edit rng: random.Rng, shape: Shape) -> Disk {
  described = shape.flats else never
  tolerance = F64(shape.radius_tolerance) - 5.0
  radius = F64(shape.radius) + drawn(edit rng, -tolerance, tolerance)
  var flats: List<Flat> = [Flat { length: length_for(edit rng, described.primary, 200.0) }]
  if rng.below(4) > 0 {
    length = length_for(edit rng, described.secondary, 200.0)
    nearest = 5.0 + half_angle_of(flats[0].length, radius) + half_angle_of(length, radius)
    flats.push(Flat { from_notch: drawn(edit rng, nearest, 360.0 - nearest), length })
  }

  x = drawn(edit rng, 0.0, F64(shape.max_offset) - 5.0)
  disk = Disk { x, notch: 360.0 * rng.float(), notch_depth: 0.0, radius, flats }
  disk.turned(360.0 * rng.float())
}

fn any_scan(edit rng: random.Rng, shape: Shape) -> Scan {
  count = rng.choice([1_440, 7_200, rng.between(1_440, 15_000)]) else never
  Scan { shape, count: Size(count) }.with_noise(5.0, edit rng)
}

test "any good wafer of a ready-made size is measured within the margins" (
  size: Standard,
  seed: u32,
) {
  var rng = random.new(seed)
  disk = good_disk(edit rng, size.shape())
  expect_measured(any_scan(edit rng, size.shape()).fit(disk), disk)
}

// Any description that's allowed, for a wafer of 25 to 300 mm that's within the sensor's range.
// Many have the longest primary, the shortest secondary or the largest offset that they may.
fn any_shape(edit rng: random.Rng) -> Shape {
  radius = drawn(edit rng, 12_500.0, 150_000.0)
  roundness = drawn(edit rng, 10.0, radius / 50.0).round()
  shortest = 4.0 * (roundness * (radius - roundness)).sqrt() + 2.0
  secondary = drawn(edit rng, shortest + 250.0, radius - 760.0)
  primary = drawn(edit rng, secondary + 505.0, radius - 252.0)
  Shape {
    radius: u32(rounded(radius)),
    roundness: u16(rounded(roundness)),
    max_offset: u16(rounded(drawn(edit rng, 1_000.0, min(radius / 5.0 - 1.0, 11_000.0)))),
    flats: flats_of((u32(rounded(primary)), 250), (u32(rounded(secondary)), 250)),
  }
}

test "a smooth wafer is measured as well for any other description" (seed: u32) {
  var rng = random.new(seed)
  shape = any_shape(edit rng)
  disk = good_disk(edit rng, shape)
  expect_measured(Scan { ..any_scan(edit rng, shape), noise: 0.0 }.fit(disk), disk)
}

test "flats that run into each other are a bad edge, and nearer ones are never mismeasured" {
  // The flats meet at 29.3 degrees.
  apart = F64(each(22..36))
  disk = cut_with([(0.0, 32_500.0), (each(apart, -apart), 18_000.0)])
  found = noisy_scan().fit(disk) catch :bad_edge {
    expect apart < 34.3
    return
  }

  expect apart > 29.3
  expect_measured(found, disk)
}

test "a wafer that's too far off or the wrong size is refused for that" {
  size = each(Standard.all)
  (disk, scan) = (size.disk(each<F64?>(none, 90.0)), noisy_scan(size.shape()))

  // At 35 mm, some of the edge is beyond the sensor's range.
  for x in [5_010.0, -5_500.0, 20_000.0, -35_000.0] {
    expect scan.fit(Disk { ..disk, x }) fails :too_far_off
  }

  for growth in [510.0, -510.0, -1_000.0, 25_000.0, 75_000.0] {
    expect scan.fit(Disk { ..disk, y: 4_900.0, radius: size.radius + growth }) fails :wrong_size
  }
}

test "a chipped wafer is a bad edge, even if it's too far off center as well" {
  scan = expecting(:secondary_at(90_000))
  disk = Disk { ..Standard.small.disk(90.0), x: 5_500.0 }
  expect scan.fit(disk) fails :too_far_off
  chip = Chip { from_notch: 200.0, width: 1_000.0, depth: 500.0 }
  expect scan.fit(Disk { ..disk, chip }) fails :bad_edge
}

// Moves the edge out by `height`, over a stretch that's this far counterclockwise from the primary.
fn raise(edit samples: [Sample], disk: Disk, from_primary: F64, width: F64, height: Sample) {
  to = Direction.of((disk.notch + from_primary) * degree)
  count = F64(samples.size)
  for k, edit sample in samples {
    (from_axis, distance) = (Direction.of(F64(k) * tau / count), disk.radius + F64(sample))
    (x, y) = (distance * from_axis.cos - disk.x, distance * from_axis.sin - disk.y)
    if x * to.cos + y * to.sin > 0.0 and (y * to.cos - x * to.sin).abs() <= width / 2.0 {
      sample += height
    }
  }
}

test "a chip is a bad edge on the round edge, on either flat and across their ends" {
  size = each(Standard.all)
  (long, short) =
    (half_angle_of(size.primary, size.radius), half_angle_of(size.secondary, size.radius))
  from_notch = each(200.0, 0.0, -long, long, 90.0, 90.0 - short, 90.0 + short)
  chipped = Disk { ..size.disk(90.0), chip: Chip { from_notch, depth: 500.0 } }
  for (x, y) in [(0.0, 0.0), (4_900.0, 0.0), (0.0, 4_900.0), (-3_460.0, -3_460.0)] {
    expect noisy_scan(size.shape()).fit(Disk { ..chipped, x, y }) fails :bad_edge
  }
}

test "a speck on the middle of the primary is a bad edge" {
  size = each(Standard.all)
  scan = noisy_scan(size.shape())
  disk = Disk {
    ..Disk { ..size.disk(90.0), x: each(0.0, 4_900.0) }.turned(each(0.0, 135.0)),
    notch: 33.0,
  }

  var samples = scan.samples(disk)
  raise(edit samples, disk, 0.0, 1_000.0, 500)
  expect scan.fit_samples(samples) fails :bad_edge
}

test "a chip or a speck anywhere on a good wafer is a bad edge, and no other flaw" (
  size: Standard,
  seed: u32,
) {
  var rng = random.new(seed)
  scan = any_scan(edit rng, size.shape())
  disk = good_disk(edit rng, size.shape())

  // Half of them are on a flat, or just beyond its end.
  flat = rng.choice(disk.flats) else never
  half = half_angle_of(flat.length, disk.radius) + 1.0
  at = if rng.below(2) == 0 {
    360.0 * rng.float()
  } else {
    flat.from_notch + half * (2.0 * rng.float() - 1.0)
  }

  (width, depth) = (drawn(edit rng, 1_000.0, 5_000.0), drawn(edit rng, 250.0, 5_000.0))
  for height in [-depth, depth] {
    var samples = scan.samples(disk)
    raise(edit samples, disk, at, width, Sample(rounded(height)))
    expect scan.fit_samples(samples) fails :bad_edge
  }
}

test "an oval wafer is centered if it's within the roundness, and is otherwise a bad edge" {
  disk = Disk { ..Standard.small.disk(90.0), x: 4_900.0, y: 0.0 }
  (height, axis) = (each(40.0, 300.0), each(0.0, 30.0, 75.0, 140.0))
  var samples = noisy_scan().samples(disk)
  for k, edit sample in samples {
    sample += Sample(rounded(height * (2.0 * (F64(k) / 20.0 - axis) * degree).cos()))
  }

  if height < 100.0 {
    expect notch_error(noisy_scan().fit_samples(samples), disk) < 0.15
  } else {
    expect noisy_scan().fit_samples(samples) fails :bad_edge
  }
}

test "nonsense from the sensor is refused" (size: Standard, levels: [Sample; 3], seed: u32) {
  var rng = random.new(seed)
  scan = noisy_scan(size.shape())
  expect scan.fit_samples(List.filled_by(1_440, k => levels[k / 480])) fails _
  expect scan.fit_samples(List.filled_by(1_440, _ => Sample.wrap(rng.next()))) fails _
}

test "a sound wafer that's any distance too far off center is refused for that" (
  size: Standard,
  seed: u32,
) {
  var rng = random.new(seed)
  (scan, disk) = (any_scan(edit rng, size.shape()), good_disk(edit rng, size.shape()))
  far = Disk { ..disk, x: drawn(edit rng, 5_005.0, 40_000.0), y: 0.0 }
  expect scan.fit(far.turned(360.0 * rng.float())) fails :too_far_off
}

fn expecting(kind: Kind) -> Scan { noisy_scan(Shape.with_flats_100mm(kind)) }

test "a secondary has to be within 5 degrees of where it's expected" {
  scan = expecting(:secondary_at(90_000))
  good = Standard.small.disk(each(85.1, 86.0, 94.0, 94.9))
  expect_measured(scan.fit(good), good)

  // At 270 degrees, the wafer is face down.
  wrong = Standard.small.disk(each<F64?>(84.0, 84.9, 95.1, 96.0, 270.0, none))
  expect scan.fit(wrong) fails :wrong_kind
}

test "a secondary is the wrong kind where none is expected" {
  good = Standard.small.disk(none)
  expect_measured(expecting(:no_secondary).fit(good), good)
  expect expecting(:no_secondary).fit(Standard.small.disk(180.0)) fails :wrong_kind
}

test "only a wafer that's otherwise good is the wrong kind" {
  scan = expecting(each<Kind>(:no_secondary, :secondary_at(180_000)))
  expect scan.fit(cut_with([(0.0, 18_000.0)])) fails :no_primary_flat
  expect scan.fit(cut_with([(0.0, 32_500.0), (90.0, 25_000.0)])) fails :bad_edge
}

test "the shallowest secondary that's allowed is never taken for none" (seed: u32) {
  var rng = random.new(seed)
  shape = any_shape(edit rng)
  flats = shape.flats else never
  shortest = Flat {
    from_notch: 80.0 + 200.0 * rng.float(),
    length: F64(flats.secondary.shortest()),
  }

  good = good_disk(edit rng, shape)
  scan = any_scan(edit rng, Shape { ..shape, flats: Flats { ..flats, expected: :no_secondary } })

  // The disk's margins are for 5 micrometers of noise. At the very limit of its length, its
  // secondary may be a bad edge.
  disk = Disk { ..good, flats: [good.flats[0], shortest] }
  noise = min(5.0, F64(shape.roundness) / 10.0)
  expect Scan { ..scan, noise }.fit(disk) fails :wrong_kind | :bad_edge
}

fn expect_flats_left_out(seed: u32) {
  var rng = random.new(seed)
  shape =
    rng.choice([Standard.small.shape(), Standard.large.shape(), any_shape(edit rng)]) else never
  scan = Scan { ..any_scan(edit rng, shape), noise: 0.0 }
  disk = good_disk(edit rng, shape)
  (cut, whole) = (scan.samples(disk), scan.samples(Disk { ..disk, flats: [] }))

  // Each degree is in or out by up to 0.7 of the roundness, which can hide a flat's end. More than
  // a millimeter could leave the sensor's range.
  height = min(0.7 * F64(shape.roundness), 1_000.0)
  ripples = List.filled_by(360, _ => drawn(edit rng, -height, height))
  profile = profile_of(List.filled_by(cut.size, k => {
    Sample(cut[k] + rounded(ripples[k * 360 / cut.size]))
  }))

  // These ripples tilt the lines, so about a third of the wafers are refused.
  spots = spots_of(profile, F64(shape.radius))
  outline = trace_outline(profile, spots, rough_circle(spots, shape), shape)
  if not outline.is_followed(profile, shape) { return }
  chosen = clear_of(outline.lines, profile, shape)
  for k in 0..cut.size { expect cut[k] == whole[k] or not chosen[k * 360 / cut.size] }
}

test "no sample of either flat is fitted, however uneven the edge is at their ends" (seed: u32) {
  expect_flats_left_out(seed)
}

test "a flat's last sample is left out where ripples tilt its line away from it" {
  expect_flats_left_out(2_823_794_081)
}

// These hold the limits that README.md gives.

test "a flat goes unseen if it's within the roundness, and is a bad edge a little beyond" (
  size: Standard,
  seed: u32,
) {
  var rng = random.new(seed)
  (scan, good) = (any_scan(edit rng, size.shape()), good_disk(edit rng, size.shape()))
  from_notch = 40.0 + 280.0 * rng.float()
  (unseen, seen) = if size is :small { (5_000.0, 6_800.0) } else { (6_000.0, 8_300.0) }
  faint = Disk { ..good, flats: [good.flats[0], Flat { from_notch, length: unseen }] }
  expect scan.fit(faint).flats is some(found) and found.secondary is none
  longer = Disk { ..good, flats: [good.flats[0], Flat { from_notch, length: seen }] }
  expect scan.fit(longer) fails :bad_edge
}

test "a chip or a speck of one sample is a bad edge, if it's large enough" (
  size: Standard,
  seed: u32,
) {
  var rng = random.new(seed)
  (scan, disk) = (any_scan(edit rng, size.shape()), good_disk(edit rng, size.shape()))
  var samples = scan.samples(disk)

  // They're hardest to see where a flat is steepest, which is near its ends.
  whole = scan.samples(Disk { ..disk, flats: [] })
  near_ends = List.filled_by(samples.size, k => k).filter(k => 0 < whole[k] - samples[k] < 1_200)
  at = rng.choice(near_ends) else never
  samples[at] += each<Sample>(-260, 850)
  expect scan.fit_samples(samples) fails :bad_edge
}

test "a wide, shallow chip that passes for part of a flat turns it by under half a degree" {
  disk = cut_with([(0.0, 32_500.0)])
  var samples = noisy_scan().samples(disk)
  raise(edit samples, disk, 9.5, 17_000.0, -150)
  expect 0.35 < notch_error(noisy_scan().fit_samples(samples), disk) < 0.5
}
