import random
import sim
import tasks
import ./disk { Disk, Flat }
import ./profile { Sample }

fn flats_of(primary: (u32, u32), secondary: (u32, u32)) -> Flats {
  Flats {
    primary: FlatLength { nominal: primary.0, tolerance: primary.1 },
    secondary: FlatLength { nominal: secondary.0, tolerance: secondary.1 },
  }
}

test "every secondary has to be shorter than every primary" {
  expect not flats_of((30_000, 5_000), (22_000, 3_000)).suit(50_000, 100)
  expect flats_of((30_000, 5_000), (22_000, 2_999)).suit(50_000, 100)
  expect not flats_of((18_000, 2_000), (32_500, 2_500)).suit(50_000, 100)
}

test "the longest primary may be as long as the radius" {
  expect not flats_of((49_000, each<u32>(1_001, 2_000)), (18_000, 2_000)).suit(50_000, 100)
  expect flats_of((49_000, 1_000), (18_000, 2_000)).suit(50_000, 100)
}

test "the shortest secondary has to be more than twice as deep as the roundness" {
  expect not flats_of((32_500, 2_500), (10_000, 2_000)).suit(50_000, 100)

  // A flat of 28 mm is exactly 2 mm deep.
  expect not flats_of((40_000, 0), (28_000, 0)).suit(50_000, 1_000)
  expect flats_of((40_000, 0), (28_001, 0)).suit(50_000, 1_000)

  // The tolerance is more than the length, or the roundness is nearly the radius.
  expect not flats_of((32_500, 2_500), (1_000, 20_000)).suit(50_000, 100)
  expect not flats_of((32_500, 2_500), (18_000, 2_000)).suit(50_000, 49_999)
}

test "a shape can't be made with flats that don't suit it" {
  flats = each(
    flats_of((30_000, 5_000), (22_000, 3_000)),
    flats_of((49_000, 2_000), (18_000, 2_000)),
    flats_of((32_500, 2_500), (10_000, 2_000)),
  )

  sim.allow_panics(1)
  expect tasks.isolated(() => Shape { radius: 50_000, flats }) fails tasks.StopReport { .. }
}

test "the notch's sizes don't limit a shape with flats" {
  expect Shape { ..Shape.with_flats_150mm(), roundness: 600, notch_width: 0 }.roundness == 600
}

// The ready-made sizes, with the nominal lengths of their flats.
table Standard | radius: F64 | primary: F64 | secondary: F64 {
  small        | 50_000.0    | 32_500.0     | 18_000.0
  large        | 75_000.0    | 57_500.0     | 37_500.0
}

fn Standard.shape(self) -> Shape {
  match self {
    :small => Shape.with_flats_100mm()
    :large => Shape.with_flats_150mm()
  }
}

// A wafer that's on center, with its primary at 33 degrees.
fn Standard.disk(self, secondary_at: F64?) -> Disk {
  var flats: List<Flat> = [Flat { length: @primary }]
  if secondary_at is some(from_notch) { flats.push(Flat { from_notch, length: @secondary }) }
  Disk { notch: 33.0, notch_depth: 0.0, radius: @radius, flats }
}

// A 100 mm wafer that's off center, with these flats. Each is a direction and a length.
fn cut_with(flats: [(F64, F64)]) -> Disk {
  cuts = flats.map(((from_notch, length)) => Flat { from_notch, length })
  Disk { ..Standard.small.disk(none), x: 1_200.0, y: -800.0, flats: cuts }
}

// How a wafer is measured. The noise is a standard deviation.
data Scan {
  shape: Shape = Shape.with_flats_100mm(),
  count: Size = 7_200,
  noise: F64 = 5.0,
  seed: Int = 0,
}

fn Scan.samples(self, disk: Disk) -> List<Sample> {
  var rng = random.new(@seed)
  List.filled_by(@count, k => {
    reading = disk.edge_distance(F64(k) * 360.0 / F64(@count)) - F64(@shape.radius)
    Sample((reading + @noise * rng.normal()).round().to_int_clamped(-32_768, 32_767))
  })
}

fn Scan.fit_samples(self, samples: [Sample]) -> Fit {
  var profile = Profile.new(samples.size)
  profile.add(samples)
  fit(profile, @shape)
}

fn Scan.fit(self, disk: Disk) -> Fit { @fit_samples(@samples(disk)) }

fn degrees_between(found: Angle, wanted: F64) -> F64 {
  ((F64(found) / 1_000.0 - wanted + 180.0).floor_mod(360.0) - 180.0).abs()
}

// These are the margins that the owner needs. The disk's first flat is its primary.
fn expect_measured(found: Fit, disk: Disk) {
  expect (F64(found.offset.x) - disk.x).hypot(F64(found.offset.y) - disk.y) <= 5.0
  expect F64(found.radius).is_near(disk.radius, 5.0)
  expect degrees_between(found.notch, disk.notch) <= 0.03

  flats = found.flats else never
  expect F64(flats.primary_length).is_near(disk.flats[0].length, 200.0)
  expect (flats.secondary is not none) == (disk.flats.size == 2)
  if flats.secondary is some(secondary) {
    expect F64(secondary.length).is_near(disk.flats[1].length, 200.0)
    expect degrees_between(secondary.from_primary, disk.flats[1].from_notch) <= 0.1
  }
}

test "both sizes are measured, wherever the secondary is and however they lie" {
  size = each(Standard.all)
  whole = size.disk(each<F64?>(none, 45.0, 90.0, 135.0, 180.0, 270.0))
  scan = Scan { shape: size.shape(), count: each<Size>(1_440, 7_200) }
  for toward in [0.0, 100.0, 225.0] {
    for notch in [0.0, 211.4, 359.9] {
      disk = Disk { ..Disk { ..whole, x: 4_900.0 }.turned(toward), notch }
      expect_measured(scan.fit(disk), disk)
    }
  }
}

test "a lone flat has to be as long as a primary" {
  good = cut_with([(0.0, each(30_300.0, 34_700.0))])
  expect_measured(Scan {}.fit(good), good)
  expect Scan {}.fit(cut_with([(0.0, each(29_700.0, 35_300.0))])) fails :bad_edge
  expect Scan {}.fit(cut_with([(0.0, 18_000.0)])) fails :no_primary_flat
  expect Scan {}.fit(cut_with([])) fails :no_primary_flat
}

test "any other set of flats is a bad edge" {
  (primary, secondary) = (32_500.0, 18_000.0)
  flats = each<List<(F64, F64)>>(
    [(0.0, primary), (180.0, primary)],
    [(0.0, primary), (90.0, 25_000.0)],
    [(0.0, primary), (90.0, secondary), (180.0, secondary)],
    [(0.0, secondary), (90.0, secondary)],
    [(0.0, primary), (90.0, 7_000.0)],
    [(0.0, 7_000.0)],
  )

  expect Scan {}.fit(cut_with(flats)) fails :bad_edge
}

test "a notch is a bad edge, with flats or without" {
  notch = each(0.0, 33.0, 211.5)
  flats = each<List<(F64, F64)>>([(100.0, 32_500.0), (190.0, 18_000.0)], [(100.0, 32_500.0)], [])
  expect Scan {}.fit(Disk { ..cut_with(flats), notch, notch_depth: 1_000.0 }) fails :bad_edge
}

test "described as notched, a wafer with flats is refused" {
  disk = cut_with([(0.0, 32_500.0), (90.0, 18_000.0)])
  expect Scan { shape: Shape { radius: 50_000 } }.fit(disk) fails :bad_edge
}
