// Traces the outline of a wafer with flats, which is a circle that's cut by up to two lines.
// Lengths are in micrometers, and positions are from the chuck's axis.
//
// Flats can take up two fifths of the turn, so they can't be found as a notch is, against their
// neighbors. A rough circle is found first, as the one that most of the edge agrees with. A line is
// fitted to each of the two deepest cuts in that, and then the circle is fitted again to the
// sectors that are clear of both lines.

part of centering

data Outline { circle: Circle, lines: Lines }
type Lines = [Line?; 2]

fn trace_outline(profile: Profile, spots: Spots, rough: Circle, shape: Shape) -> Outline {
  first = find_line(spots, clear_of([none, none], profile, shape), rough, shape)
  second = find_line(spots, clear_of([first, none], profile, shape), rough, shape)
  lines = [first, second]
  Outline { circle: fit_chosen(spots, clear_of(lines, profile, shape), F64(shape.radius)), lines }
}

// A place on the edge.
data Spot { x: F64, y: F64 }

// Two spots stand for each sector's samples. They have the same mean, spread and slope.
type Spots = [[Spot; 2]; sector_count]

fn spots_of(profile: Profile, nominal: F64) -> Spots {
  claim never panics
  claim every sector in 0..sector_count {
    identical(result[sector], spots_in(profile, sector, nominal))
  }

  var spots = [[Spot { x: 0.0, y: 0.0 }; 2]; sector_count]
  for sector in 0..sector_count { spots[sector] = spots_in(profile, sector, nominal) }
  spots
}

fn spots_in(profile: Profile, sector: Int, nominal: F64) -> [Spot; 2] {
  proved require 0 <= sector < sector_count

  claim never panics

  // Positions are counted in samples.
  start = profile.start_of(sector)
  size = F64(profile.start_of(sector + 1) - start)
  (middle, spread) = ((size - 1.0) / 2.0, ((size * size - 1.0) / 12.0).sqrt())

  totals = profile.sectors[sector]
  mean = F64(totals.sum) / size
  rise = (F64(totals.moment) / size - mean * middle) / spread
  [
    ray(profile, sector, F64(start) + middle - spread).spot_at(nominal + mean - rise),
    ray(profile, sector, F64(start) + middle + spread).spot_at(nominal + mean + rise),
  ]
}

inline fn Direction.spot_at(self, distance: F64) -> Spot {
  Spot { x: distance * @cos, y: distance * @sin }
}

// The direction of one of a sector's samples. It's within half a degree of the sector's middle, so
// a short series does in place of sin and cos.
inline fn ray(profile: Profile, sector: Int, sample: F64) -> Direction {
  slip = sample * (tau / F64(profile.sample_count)) - (F64(sector) + 0.5) * degree
  (cos, sin) = (1.0 - 0.5 * slip * slip, slip - slip * slip * slip * (1.0 / 6.0))
  middle = sector_middles[sector]
  Direction { cos: middle.cos * cos - middle.sin * sin, sin: middle.sin * cos + middle.cos * sin }
}

// Totals of some spots, from which a shape is fitted by least squares. Here z is x² + y².
data Sums {
  count: F64 = 0.0,
  x: F64 = 0.0,
  y: F64 = 0.0,
  z: F64 = 0.0,
  xx: F64 = 0.0,
  xy: F64 = 0.0,
  yy: F64 = 0.0,
  xz: F64 = 0.0,
  yz: F64 = 0.0,
}

inline fn Sums.add(edit self, spot: Spot) {
  Spot { x, y } = spot
  z = x * x + y * y
  (@count, @x, @y, @z) = (@count + 1.0, @x + x, @y + y, @z + z)
  (@xx, @xy, @yy) = (@xx + x * x, @xy + x * y, @yy + y * y)
  (@xz, @yz) = (@xz + x * z, @yz + y * z)
}

// The sums of x², xy and y², with the means taken out.
fn Sums.scatter(self) -> (F64, F64, F64) {
  (@xx - @x * @x / @count, @xy - @x * @y / @count, @yy - @y * @y / @count)
}

// On a circle, z is linear in x and y, so this is exact at any offset. It's not a number unless
// the spots settle a circle.
fn Sums.circle(self, nominal: F64) -> Circle {
  (xx, xy, yy) = @scatter()
  (xz, yz) = (@xz - @x * @z / @count, @yz - @y * @z / @count)
  divisor = 2.0 * (xx * yy - xy * xy)
  (x, y) = ((xz * yy - yz * xy) / divisor, (yz * xx - xz * xy) / divisor)
  radius = ((@z - 2.0 * (x * @x + y * @y)) / @count + x * x + y * y).sqrt()
  Circle { x, y, growth: radius - nominal, nominal }
}

// Returns the line that's nearest to the spots, with its normal on the same side as the guess's.
fn Sums.line(self, guess: Line) -> Line {
  (xx, xy, yy) = @scatter()
  across = Direction.of((-2.0 * xy).atan2(yy - xx) / 2.0)
  side = 1.0.copysign(across.dot(guess.normal))
  normal = Direction { cos: side * across.cos, sin: side * across.sin }
  Line { normal, distance: (@x * normal.cos + @y * normal.sin) / @count }
}

inline fn Circle.radius(self) -> F64 { @nominal + @growth }

// How far a spot is inside the circle.
inline fn Circle.depth_of(self, spot: Spot) -> F64 {
  (x, y) = (spot.x - @x, spot.y - @y)
  @radius() - (x * x + y * y).sqrt()
}

// Which sectors go into a fit.
type Chosen = [Bool; sector_count]

fn fit_chosen(spots: Spots, chosen: Chosen, nominal: F64) -> Circle {
  var sums = Sums {}
  for sector in 0..sector_count {
    if chosen[sector] {
      sums.add(spots[sector][0])
      sums.add(spots[sector][1])
    }
  }

  sums.circle(nominal)
}

// How many of the chosen sectors have a spot that isn't within this slack of the circle.
fn Circle.strays(self, spots: Spots, chosen: Chosen, slack: F64) -> Int {
  var count = 0
  for sector, pair in spots {
    if chosen[sector] and not pair.all(spot => @depth_of(spot).abs() <= slack) { count += 1 }
  }

  count
}

// Finds the round part of the edge, however it's cut or damaged. It tries circles through three
// spots that are a quarter turn apart. Two flats always leave 16 degrees' worth of those whole.
fn rough_circle(spots: Spots, shape: Shape) -> Circle {
  nominal = F64(shape.radius)
  var best = Circle { x: 0.0, y: 0.0, growth: 0.0, nominal }, least = F64.infinity()
  for first in 0..sector_count by 5 {
    var sums = Sums {}
    for step in [0, 90, 180] { sums.add(spots[wrapped(first + step)][0]) }
    circle = sums.circle(nominal)

    // With roots, many small misses count for more than a few large ones.
    var misses = 0.0
    for sector in 0..sector_count by 4 { misses += circle.depth_of(spots[sector][0]).abs().sqrt() }
    if misses < least { (best, least) = (circle, misses) }
  }

  // Those three spots may be off by the roundness, and so may any other. The second round drops
  // more of the flats' ends.
  for slack in [2.0 * F64(shape.roundness), F64(shape.roundness)] {
    var chosen = [false; sector_count]
    for sector, pair in spots {
      chosen[sector] = pair.all(spot => best.depth_of(spot).abs() <= slack)
    }

    best = fit_chosen(spots, chosen, nominal)
  }

  best
}

// The line of a flat. Its normal points out of the wafer, and its distance is from the axis.
data Line { normal: Direction, distance: F64 }

// How long a flat the line cuts from the circle.
fn Line.length(self, circle: Circle) -> F64 {
  from_center = @distance - circle.along(@normal)
  2.0 * max(0.0, circle.radius() * circle.radius() - from_center * from_center).sqrt()
}

// Half of the angle that this flat takes out of the circle, in radians.
fn Line.half_angle(self, circle: Circle) -> F64 {
  (@length(circle) / 2.0).atan2(@distance - circle.along(@normal))
}

inline fn Direction.dot(self, other: Direction) -> F64 { @cos * other.cos + @sin * other.sin }

// Fits a line to the deepest cut in the chosen sectors, if there's one that could be a flat.
fn find_line(spots: Spots, chosen: Chosen, circle: Circle, shape: Shape) -> Line? {
  // A sound edge is within the roundness, and an allowed flat is more than twice as deep.
  var deepest: Spot? = none, depth = 1.5 * F64(shape.roundness)
  for sector, pair in spots {
    if not chosen[sector] { continue }
    for spot in pair {
      if circle.depth_of(spot) > depth { (deepest, depth) = (spot, circle.depth_of(spot)) }
    }
  }

  spot = try deepest
  normal = Direction.of((spot.y - circle.y).atan2(spot.x - circle.x))
  var line = Line { normal, distance: spot.x * normal.cos + spot.y * normal.sin }

  // On an uneven flat, the deepest spot can be far from the middle. Each round squares the error.
  for _ in 0..5 { line = line.refitted(spots, circle) }
  line
}

// Fits the line again, to the spots between its ends.
fn Line.refitted(self, spots: Spots, circle: Circle) -> Line {
  // The last degree may be in a sector that's partly round, but a short flat can't spare as much.
  half = @length(circle) / 2.0
  reach = half - min(circle.radius() * degree, half / 4.0)

  var sums = Sums {}
  for pair in spots {
    for spot in pair {
      (x, y) = (spot.x - circle.x, spot.y - circle.y)
      is_facing = x * @normal.cos + y * @normal.sin > 0.0
      if is_facing and (y * @normal.cos - x * @normal.sin).abs() < reach { sums.add(spot) }
    }
  }

  if sums.count < 2.0 { self } else { sums.line(self) }
}

// Chooses the sectors whose samples all fall short of the lines by more than twice the roundness,
// since a flat's sample can be off by that once, and so can its line. How deep a sample is plays no
// part, so a flat's shallow ends can't slip into the fit.
fn clear_of(lines: Lines, profile: Profile, shape: Shape) -> Chosen {
  claim every sector in 0..sector_count {
    result[sector] == every found in lines {
      if found is some(line) {
        stops_short(line, shape, sector, profile.sectors[sector].highest)
      }
    }
  }

  var chosen = [false; sector_count]
  for sector in 0..sector_count {
    furthest = F64(Int(shape.radius) + profile.sectors[sector].highest + 2 * Int(shape.roundness))
    chosen[sector] = lines.all(line => line?.is_beyond(furthest, sector) else true)
  }

  chosen
}

// Whether every ray of the sector runs further than this before it meets the line.
inline fn Line.is_beyond(self, furthest: F64, sector: Int) -> Bool {
  to = sector_middles[sector]
  sin = to.sin * @normal.cos - to.cos * @normal.sin
  furthest * (to.dot(@normal) + sin.abs() * (degree / 2.0)) < @distance
}

// Whether the edge keeps within the roundness of the outline, all the way around.
fn Outline.is_followed(self, profile: Profile, shape: Shape) -> Bool {
  for sector in 0..sector_count {
    if not @is_followed_in(sector, profile, F64(shape.roundness)) { return false }
  }

  true
}

// Toward a flat's end the edge moves by several roundnesses in a degree, so this goes by strips. A
// chip makes a strip's lowest sample too low, and a speck that covers the strip makes it too high.
// A narrower speck only shows in the sector's highest.
fn Outline.is_followed_in(self, sector: Int, profile: Profile, roundness: F64) -> Bool {
  strips = profile.strips()
  var highest = F64.min_value()
  for place in 0..strips.per_sector {
    strip = sector * strips.per_sector + place
    (start, end) = (strips.start_of(strip), strips.start_of(strip + 1))
    if start == end { continue }
    span = @span(ray(profile, sector, F64(start)), ray(profile, sector, F64(end - 1)))
    if not F64(profile.lows[sector][place]).is_near(span.lowest, roundness) { return false }
    highest = max(highest, span.highest)
  }

  F64(profile.sectors[sector].highest) <= highest + roundness
}

data Span { lowest: F64, highest: F64 }

// The range of the samples that the outline would give between two rays that are close together.
// The circle and the lines are taken one by one, since a corner can lie between the rays.
fn Outline.span(self, first: Direction, last: Direction) -> Span {
  (one, other) = (@circle.reach(first), @circle.reach(last))
  var lowest = min(one, other), highest = max(one, other)
  for found in @lines {
    line = found else continue
    (start, end) = (line.reach(first), line.reach(last))
    (lowest, highest) = (min(lowest, min(start, end)), min(highest, max(start, end)))
  }

  Span { lowest: lowest - @circle.nominal, highest: highest - @circle.nominal }
}

// How far a ray from the axis runs before it meets the circle, or the line.
inline fn Circle.reach(self, to: Direction) -> F64 {
  @along(to) + (@radius() * @radius() - @across(to) * @across(to)).sqrt()
}

inline fn Line.reach(self, to: Direction) -> F64 {
  cos = to.dot(@normal)
  if cos > 0.0 { @distance / cos } else { F64.infinity() }
}

// Whatever the other sectors hold, the fit is the same to the last bit.
proof fn only_chosen_are_fitted(a: Spots, b: Spots, chosen: Chosen, nominal: F64) {
  require every sector in 0..sector_count {
    if chosen[sector] { identical(a[sector], b[sector]) }
  }

  claim identical(fit_chosen(a, chosen, nominal), fit_chosen(b, chosen, nominal))
}

// This sample, and twice the roundness more, would be inside the line anywhere in the sector.
spec fn stops_short(line: Line, shape: Shape, sector: Int, sample: Int) -> Bool {
  0 <= sector < 360 and line.is_beyond(F64(shape.radius + sample + 2 * shape.roundness), sector)
}
