// Traces the outline of a wafer with flats, which is a circle that's cut by up to two lines.
// Lengths are in micrometers, and positions are from the chuck's axis.
//
// Flats can take up two fifths of the turn, so they can't be found as a notch is, against their
// neighbors. A rough circle is found first, as the one that most of the edge agrees with.

part of centering

import arrays

// A place on the edge.
data Spot { x: F64, y: F64 }

// Two spots stand for each sector's samples. They have the same mean, spread and slope.
type Spots = [[Spot; 2]; sector_count]

fn spots_of(profile: Profile, nominal: F64) -> Spots {
  var spots = [[Spot { x: 0.0, y: 0.0 }; 2]; sector_count]
  for sector in 0..sector_count { spots[sector] = spots_in(profile, sector, nominal) }
  spots
}

fn spots_in(profile: Profile, sector: Int, nominal: F64) -> [Spot; 2] {
  // Positions are counted in samples.
  start = profile.start_of(sector)
  size = F64(profile.start_of(sector + 1) - start)
  (middle, spread) = ((size - 1.0) / 2.0, ((size * size - 1.0) / 12.0).sqrt())

  totals = profile.sectors[sector]
  mean = F64(totals.sum) / size
  rise = (F64(totals.moment) / size - mean * middle) / spread
  arrays.map([-1.0, 1.0], side => {
    to = ray(profile, sector, F64(start) + middle + side * spread)
    distance = nominal + mean + side * rise
    Spot { x: distance * to.cos, y: distance * to.sin }
  })
}

// The direction of one of a sector's samples. It's within half a degree of the sector's middle, so
// a short series does in place of sin and cos.
inline fn ray(profile: Profile, sector: Int, sample: F64) -> Direction {
  slip = sample * (tau / F64(profile.sample_count)) - (F64(sector) + 0.5) * degree
  (cos, sin) = (1.0 - 0.5 * slip * slip, slip - slip * slip * slip * (1.0 / 6.0))
  middle = sector_middles[sector]
  Direction { cos: middle.cos * cos - middle.sin * sin, sin: middle.sin * cos + middle.cos * sin }
}

// Totals of some spots, from which a shape is fitted by least squares. Here z is x² + y².
data Sums {
  count: F64 = 0.0,
  x: F64 = 0.0,
  y: F64 = 0.0,
  z: F64 = 0.0,
  xx: F64 = 0.0,
  xy: F64 = 0.0,
  yy: F64 = 0.0,
  xz: F64 = 0.0,
  yz: F64 = 0.0,
}

inline fn Sums.add(edit self, spot: Spot) {
  Spot { x, y } = spot
  z = x * x + y * y
  (@count, @x, @y, @z) = (@count + 1.0, @x + x, @y + y, @z + z)
  (@xx, @xy, @yy) = (@xx + x * x, @xy + x * y, @yy + y * y)
  (@xz, @yz) = (@xz + x * z, @yz + y * z)
}

// The sums of x², xy and y², with the means taken out.
fn Sums.scatter(self) -> (F64, F64, F64) {
  (@xx - @x * @x / @count, @xy - @x * @y / @count, @yy - @y * @y / @count)
}

// On a circle, z is linear in x and y, so this is exact at any offset. It's not a number unless
// the spots settle a circle.
fn Sums.circle(self, nominal: F64) -> Circle {
  (xx, xy, yy) = @scatter()
  (xz, yz) = (@xz - @x * @z / @count, @yz - @y * @z / @count)
  divisor = 2.0 * (xx * yy - xy * xy)
  (x, y) = ((xz * yy - yz * xy) / divisor, (yz * xx - xz * xy) / divisor)
  radius = ((@z - 2.0 * (x * @x + y * @y)) / @count + x * x + y * y).sqrt()
  Circle { x, y, growth: radius - nominal, nominal }
}

inline fn Circle.radius(self) -> F64 { @nominal + @growth }

// How far a spot is inside the circle.
inline fn Circle.depth_of(self, spot: Spot) -> F64 {
  (x, y) = (spot.x - @x, spot.y - @y)
  @radius() - (x * x + y * y).sqrt()
}

// Which sectors go into a fit.
type Chosen = [Bool; sector_count]

fn fit_chosen(spots: Spots, chosen: Chosen, nominal: F64) -> Circle {
  var sums = Sums {}
  for sector in 0..sector_count {
    if chosen[sector] {
      sums.add(spots[sector][0])
      sums.add(spots[sector][1])
    }
  }

  sums.circle(nominal)
}

// Finds the round part of the edge, however it's cut or damaged. It tries circles through three
// spots that are a quarter turn apart. Two flats always leave 16 degrees' worth of those whole.
fn rough_circle(spots: Spots, shape: Shape) -> Circle {
  nominal = F64(shape.radius)
  var best = Circle { x: 0.0, y: 0.0, growth: 0.0, nominal }, least = F64.infinity()
  for first in 0..sector_count by 5 {
    var sums = Sums {}
    for step in [0, 90, 180] { sums.add(spots[wrapped(first + step)][0]) }
    circle = sums.circle(nominal)

    // With roots, many small misses count for more than a few large ones.
    var misses = 0.0
    for sector in 0..sector_count by 4 { misses += circle.depth_of(spots[sector][0]).abs().sqrt() }
    if misses < least { (best, least) = (circle, misses) }
  }

  // Those three spots may be off by the roundness, and so may any other. The second round drops
  // more of the flats' ends.
  for slack in [2.0 * F64(shape.roundness), F64(shape.roundness)] {
    chosen = arrays.map(spots, pair => pair.all(spot => best.depth_of(spot).abs() <= slack))
    best = fit_chosen(spots, chosen, nominal)
  }

  best
}
