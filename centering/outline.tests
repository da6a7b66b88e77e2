import random
import ../disk { Disk, Flat }
import ../profile { Sample }
import ../tests/scans { Scan, profile_of }

// A scan of a 100 mm wafer, with no noise.
fn clean_scan(count: Size = 1_440) -> Scan { Scan { shape: Shape { radius: 50_000 }, count } }

// A 100 mm wafer that lies anyhow, up to this far off center.
fn lying_anyhow(edit rng: random.Rng, farthest: F64, flats: [Flat]) -> Disk {
  disk = Disk { notch: 360.0 * rng.float(), notch_depth: 0.0, radius: 50_000.0, flats }
  Disk { ..disk, x: farthest * rng.float().sqrt() }.turned(360.0 * rng.float())
}

fn circle_error(circle: Circle, disk: Disk) -> F64 {
  max((circle.x - disk.x).hypot(circle.y - disk.y), (circle.radius() - disk.radius).abs())
}

test "a round wafer's spots are on its edge" (seed: u32, extra: u8) {
  var rng = random.new(seed)
  disk = lying_anyhow(edit rng, 10_000.0, [])
  circle = Circle { x: disk.x, y: disk.y, growth: 0.0, nominal: 50_000.0 }
  for pair in spots_of(profile_of(clean_scan(1_440 + Int(extra)).samples(disk)), 50_000.0) {
    expect pair.all(spot => circle.depth_of(spot).abs() < 1.0)
  }
}

test "the rough circle is found past the two longest flats, at the largest offset" (seed: u32) {
  var rng = random.new(seed)
  second = Flat { from_notch: 65.0 + 230.0 * rng.float(), length: 50_000.0 }
  disk = lying_anyhow(edit rng, 10_000.0, [Flat { length: 50_000.0 }, second])
  rough = rough_circle(spots_of(profile_of(clean_scan().samples(disk)), 50_000.0), Shape {
    radius: 50_000,
  })

  expect circle_error(rough, disk) < 5.0
}

test "the rough circle is found past four flats" (seed: u32) {
  var rng = random.new(seed)
  flats = List.filled_by(4, _ => Flat { from_notch: 360.0 * rng.float(), length: 32_500.0 })
  disk = lying_anyhow(edit rng, 5_000.0, flats)
  rough = rough_circle(spots_of(profile_of(clean_scan().samples(disk)), 50_000.0), Shape {
    radius: 50_000,
  })

  expect circle_error(rough, disk) < 5.0
}

fn outline_of(profile: Profile) -> Outline {
  (spots, shape) = (spots_of(profile, 50_000.0), Shape { radius: 50_000 })
  trace_outline(profile, spots, rough_circle(spots, shape), shape)
}

// A long flat, and one from the shortest that's allowed to nearly as long, 5 degrees clear or more.
fn two_flats(edit rng: random.Rng) -> List<Flat> {
  (long, short) = (30_000.0 + 20_000.0 * rng.float(), 9_000.0 + 20_000.0 * rng.float())
  nearest = 5.0 + ((long / 100_000.0).asin() + (short / 100_000.0).asin()) / degree
  from_notch = rng.choice([nearest, nearest + (360.0 - 2.0 * nearest) * rng.float()]) else never
  [Flat { length: long }, Flat { from_notch, length: short }]
}

test "a line is found for each flat, and the circle for the rest" (seed: u32, extra: u8) {
  var rng = random.new(seed)
  disk = lying_anyhow(edit rng, 10_000.0, two_flats(edit rng).first_items(rng.below(3)))
  outline = outline_of(profile_of(clean_scan(1_440 + Int(extra)).samples(disk)))
  expect circle_error(outline.circle, disk) < 0.5
  expect outline.lines.count(line => line is not none) == disk.flats.size
  for number, flat in disk.flats {
    line = outline.lines[number] else never
    wanted = Direction.of((disk.notch + flat.from_notch) * degree)
    expect (line.normal.cos - wanted.cos).hypot(line.normal.sin - wanted.sin) < 0.01 * degree
    expect line.length(outline.circle).is_near(flat.length, 20.0)
  }
}

test "a sound edge follows its outline to 3 micrometers, at its corners too" (seed: u32) {
  var rng = random.new(seed)
  disk = lying_anyhow(edit rng, 10_000.0, two_flats(edit rng))
  profile = profile_of(clean_scan(Size(rng.between(1_440, 9_000))).samples(disk))
  expect outline_of(profile).is_followed(profile, Shape { radius: 50_000, roundness: 3 })
}

test "an edge doesn't follow its outline if a fifth of a degree or so is too low or too high" (
  seed: u32,
) {
  var rng = random.new(seed)
  var samples = clean_scan(7_200).samples(lying_anyhow(edit rng, 10_000.0, two_flats(edit rng)))

  // Seven samples always cover a strip. They can draw a short flat's line 20 micrometers their way.
  (start, change) = (rng.below(7_200), each<Sample>(-130, 130))
  for k in start..start + 7 { samples[k % 7_200] += change }
  profile = profile_of(samples)
  expect not outline_of(profile).is_followed(profile, Shape { radius: 50_000 })
}

test "an edge doesn't follow its outline if one sample stands out of a flat's middle" {
  flats: List<Flat> = [Flat { length: 32_500.0 }]
  var samples = clean_scan(7_200).samples(Disk { notch_depth: 0.0, radius: 50_000.0, flats })
  samples[each(0, 1, 7_199)] += 115
  profile = profile_of(samples)
  expect not outline_of(profile).is_followed(profile, Shape { radius: 50_000 })
}
