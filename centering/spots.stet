// Turns a profile into spots on the wafer's edge, and fits circles to them. Unlike the sinusoid
// that a notched wafer is fitted with, these circles are exact at any offset, but they take longer.
// They serve for wafers with flats, and for telling damage from other flaws.

part of centering

// Two spots stand for each sector's samples. They have the same mean, spread and slope.
type Spots = [[Spot; 2]; sector_count]

fn spots_of(profile: Profile, nominal: F64) -> Spots {
  claim never panics
  claim every sector in 0..sector_count {
    identical(result[sector], spots_in(profile, sector, nominal))
  }

  var spots = [[Spot { x: 0.0, y: 0.0 }; 2]; sector_count]
  for sector in 0..sector_count { spots[sector] = spots_in(profile, sector, nominal) }
  spots
}

fn spots_in(profile: Profile, sector: Int, nominal: F64) -> [Spot; 2] {
  proved require 0 <= sector < sector_count

  claim never panics

  // Positions are counted in samples.
  start = profile.start_of(sector)
  size = F64(profile.start_of(sector + 1) - start)
  (middle, spread) = ((size - 1.0) / 2.0, ((size * size - 1.0) / 12.0).sqrt())

  totals = profile.sectors[sector]
  mean = F64(totals.sum) / size
  rise = (F64(totals.moment) / size - mean * middle) / spread
  [
    ray(profile, sector, F64(start) + middle - spread).spot_at(nominal + mean - rise),
    ray(profile, sector, F64(start) + middle + spread).spot_at(nominal + mean + rise),
  ]
}

// Totals of some spots, from which a shape is fitted by least squares. Here z is x² + y².
data Sums {
  count: F64 = 0.0,
  x: F64 = 0.0,
  y: F64 = 0.0,
  z: F64 = 0.0,
  xx: F64 = 0.0,
  xy: F64 = 0.0,
  yy: F64 = 0.0,
  xz: F64 = 0.0,
  yz: F64 = 0.0,
}

inline fn Sums.add(edit self, spot: Spot) {
  Spot { x, y } = spot
  z = x * x + y * y
  (@count, @x, @y, @z) = (@count + 1.0, @x + x, @y + y, @z + z)
  (@xx, @xy, @yy) = (@xx + x * x, @xy + x * y, @yy + y * y)
  (@xz, @yz) = (@xz + x * z, @yz + y * z)
}

// The sums of x², xy and y², with the means taken out.
fn Sums.scatter(self) -> (F64, F64, F64) {
  (@xx - @x * @x / @count, @xy - @x * @y / @count, @yy - @y * @y / @count)
}

// On a circle, z is linear in x and y, so this is exact at any offset. It's not a number unless
// the spots settle a circle.
fn Sums.circle(self, nominal: F64) -> Circle {
  (xx, xy, yy) = @scatter()
  (xz, yz) = (@xz - @x * @z / @count, @yz - @y * @z / @count)
  divisor = 2.0 * (xx * yy - xy * xy)
  (x, y) = ((xz * yy - yz * xy) / divisor, (yz * xx - xz * xy) / divisor)
  radius = ((@z - 2.0 * (x * @x + y * @y)) / @count + x * x + y * y).sqrt()
  Circle { x, y, growth: radius - nominal, nominal }
}

// Which sectors go into a fit.
type Chosen = [Bool; sector_count]

fn fit_chosen(spots: Spots, chosen: Chosen, nominal: F64) -> Circle {
  var sums = Sums {}
  for sector in 0..sector_count {
    if chosen[sector] {
      sums.add(spots[sector][0])
      sums.add(spots[sector][1])
    }
  }

  sums.circle(nominal)
}

// How many of the chosen sectors have a spot that isn't within this slack of the circle.
fn count_strays(spots: Spots, chosen: Chosen, circle: Circle, slack: F64) -> Int {
  var count = 0
  for sector, pair in spots {
    if chosen[sector] and not pair.all(spot => circle.depth_of(spot).abs() <= slack) { count += 1 }
  }

  count
}

// Finds the round part of the edge, however it's cut or damaged. It tries circles through three
// spots that are a quarter turn apart. Two flats always leave 16 degrees' worth of those whole.
fn rough_circle(spots: Spots, shape: Shape) -> Circle {
  nominal = F64(shape.radius)
  var best = Circle { x: 0.0, y: 0.0, growth: 0.0, nominal }, least = F64.infinity()
  for first in 0..sector_count by 5 {
    var sums = Sums {}
    for step in [0, 90, 180] { sums.add(spots[wrapped(first + step)][0]) }
    circle = sums.circle(nominal)

    // With roots, many small misses count for more than a few large ones.
    var misses = 0.0
    for sector in 0..sector_count by 4 { misses += circle.depth_of(spots[sector][0]).abs().sqrt() }
    if misses < least { (best, least) = (circle, misses) }
  }

  // Those three spots may be off by the roundness, and so may any other. The second round drops
  // more of the flats' ends.
  for slack in [2.0 * F64(shape.roundness), F64(shape.roundness)] {
    var chosen = [false; sector_count]
    for sector, pair in spots {
      chosen[sector] = pair.all(spot => best.depth_of(spot).abs() <= slack)
    }

    best = fit_chosen(spots, chosen, nominal)
  }

  best
}

// Whatever the other sectors hold, the fit is the same to the last bit.
proof fn only_chosen_are_fitted(a: Spots, b: Spots, chosen: Chosen, nominal: F64) {
  require every sector in 0..sector_count {
    if chosen[sector] { identical(a[sector], b[sector]) }
  }

  claim identical(fit_chosen(a, chosen, nominal), fit_chosen(b, chosen, nominal))
}
