// Fits a notched wafer. Lengths are in micrometers.
//
// An off-center wafer's edge traces a sinusoid. The notch is found first, as the one sector that
// dips below its neighbors, and the sinusoid is fitted by least squares to the sectors away from
// it. The notch's direction is then the centroid of what's missing from under that curve, which
// has to be one narrow dip.

part of centering

fn fit_notched(profile: Profile, shape: Shape) -> Fit fails Flaw {
  require profile.is_complete() and shape.flats is none

  // The offset and the radius are those of the circle that's fitted outside the window, and every
  // sample there lies on that circle.
  spec all = points_of(profile)
  spec set_aside = find_notch(all, shape)
  spec fitted = fit_circle(all, set_aside, F64(shape.radius))
  claim if succeeds {
    result.offset.x == rounded(fitted.x)
      and result.offset.y == rounded(fitted.y)
      and result.radius == shape.radius + rounded(fitted.growth)
  }

  claim if succeeds {
    every sector in 0..sector_count {
      is_in(set_aside, sector) or is_on(fitted, shape, profile.sectors[sector], all[sector])
    }
  }

  // The window holds all of the notch, down to its shallow ends. Here the notch is any arc that's
  // no wider than one, and that accounts for every sector with a sample off the circle.
  claim if succeeds {
    every arc: Arc {
      is_notch = could_be_notch(shape, arc.size) and every sector in 0..sector_count {
        touches(arc, sector) or is_on(fitted, shape, profile.sectors[sector], all[sector])
      }

      if is_notch {
        every sector in 0..sector_count { is_in(set_aside, sector) or not touches(arc, sector) }
      }
    }
  }

  // What dips inside the window is all one notch.
  spec measured = Edge { profile, points: all, circle: fitted, shape }
  claim if succeeds { is_unbroken(measured, set_aside) }
  claim if succeeds {
    measured.measure_notch(set_aside) returns toward
      and is_within(measured, set_aside, measured.widest_notch(toward))
  }

  points = points_of(profile)
  window = find_notch(points, shape)
  circle = fit_circle(points, window, F64(shape.radius))
  if shape.limit_broken_by(circle) is some(limit) {
    fail flaw_behind_limit(limit, profile, window, shape)
  }

  // A chip or a speck outside the window would spoil the fit, and could be taken for the notch.
  edge = Edge { profile, points, circle, shape }
  for sector in window.last() + 1..window.first() + sector_count {
    invariant every at in 0..sector_count {
      is_checked = window.last() < at < sector
        or window.last() < at + 360 < sector
        or window.last() < at - 360 < sector
      if is_checked { is_on(circle, shape, profile.sectors[at], points[at]) }
    }

    if not edge.is_round(sector) { fail :bad_edge }
  }

  // A chip in the window would be measured as part of the notch, and turn it.
  width = edge.measure_dip(window)
  notch = edge.measure_notch(window) catch :no_notch {
    fail flaw_behind_missing_notch(edge, window, width)
  }

  if width > edge.widest_notch(notch) { fail :bad_edge }

  // Ripples can outweigh a faint notch. The window is then around them, and may cut the notch off.
  if edge.is_round(window.middle) { fail :bad_edge }

  Fit {
    offset: Offset { x: i32(rounded(circle.x)), y: i32(rounded(circle.y)) },
    notch: edge.notch_from_center(notch),
    radius: shape.radius + rounded(circle.growth),
  }
}

// A sector's mean sample, and the mean of its samples' directions.
data Point { mean: F64, direction: Direction }
type Points = [Point; sector_count]

fn points_of(profile: Profile) -> Points {
  claim never panics
  claim every sector in 0..sector_count { identical(result[sector], point_of(profile, sector)) }

  var points = [Point { mean: 0.0, direction: sector_middles[0] }; sector_count]
  for sector in 0..sector_count { points[sector] = point_of(profile, sector) }
  points
}

inline fn point_of(profile: Profile, sector: Int) -> Point {
  (start, end) = (profile.start_of(sector), profile.start_of(sector + 1))
  direction = middle_ray(profile, sector, start, end)
  Point { mean: F64(profile.sectors[sector].sum) / F64(end - start), direction }
}

// The sectors that may hold notch samples: `middle`, and `reach` more on each side of it.
data Window { middle: Int, reach: Int } where 0 <= middle < sector_count, 0 <= reach <= 45

// These run past 0 or 359 if the window takes in the start of the turn.
fn Window.first(self) -> Int { @middle - @reach }
fn Window.last(self) -> Int { @middle + @reach }

// The same in strips, of which a sector has at most ten.
type Strip = Int where -450 <= it < 4_050

fn Window.first_strip(self, strips: Strips) -> Strip { @first() * strips.per_sector }
fn Window.last_strip(self, strips: Strips) -> Strip { (@last() + 1) * strips.per_sector - 1 }

// The widest angle that a notch can cover, which is when it's at its nearest to the axis.
fn Shape.notch_degrees(self) -> F64 { F64(@notch_width) / F64(@radius - @max_offset) / degree }

// The same angle in whole sectors. It's worked out in integers, so no rounding can leave it short.
fn Shape.notch_reach(self) -> Int {
  proved require @flats is none

  claim never panics
  claim 0 <= result <= 45
  claim every size: Int {
    if could_be_notch(self, size) { size <= 1_000 * result }
  }

  (Int(@notch_width) * 180_000_000).ceil_div(Int(@radius - @max_offset) * pi_in_millionths)
}

const pi_in_millionths = 3_141_592  // Rounding it down can only widen the window.

// The deepest sector holds some of the notch, so all of it is within a notch's width of that one.
// No threshold decides which samples are the notch's, so its shallow ends can't slip into the fit.
fn find_notch(points: Points, shape: Shape) -> Window {
  proved require shape.flats is none

  claim never panics
  claim result.reach == shape.notch_reach()

  reach = shape.notch_reach()

  // With this weight, the dip is the same all the way around a sinusoid of any size.
  gap = reach + 1
  weight = 2.0 * (F64(gap) * degree).cos()
  var middle = 0, deepest = F64.min_value()
  for sector, point in points {
    dip = points[wrapped(sector - gap)].mean
      + points[wrapped(sector + gap)].mean
      - weight * point.mean
    if dip > deepest { (middle, deepest) = (sector, dip) }
  }

  Window { middle, reach }
}

// The first round fits a plain sinusoid. The second takes out the sag that this one predicts, which
// would otherwise move the center by some micrometers, because of the gap at the notch.
fn fit_circle(points: Points, window: Window, nominal: F64) -> Circle {
  claim never panics

  sinusoid = fit_sinusoid(points, window, Circle { x: 0.0, y: 0.0, growth: 0.0, nominal })
  fit_sinusoid(points, window, sinusoid)
}

// Solves mean + sag = growth + x cos + y sin by least squares, over the sectors outside the window.
fn fit_sinusoid(points: Points, window: Window, guess: Circle) -> Circle {
  var c = 0.0, s = 0.0, r = 0.0, cc = 0.0, cs = 0.0, ss = 0.0, rc = 0.0, rs = 0.0
  for step in window.reach + 1..sector_count - window.reach {
    point = points[wrapped(window.middle + step)]
    Direction { cos, sin } = point.direction
    value = point.mean + guess.sag(point.direction)
    (c, s, r) = (c + cos, s + sin, r + value)
    (cc, cs, ss) = (cc + cos * cos, cs + cos * sin, ss + sin * sin)
    (rc, rs) = (rc + value * cos, rs + value * sin)
  }

  // Taking out the means leaves two equations, in x and y.
  count = F64(sector_count - 2 * window.reach - 1)
  (cc, cs, ss) = (cc - c * c / count, cs - c * s / count, ss - s * s / count)
  (rc, rs) = (rc - r * c / count, rs - r * s / count)
  determinant = cc * ss - cs * cs
  x = (rc * ss - rs * cs) / determinant
  y = (rs * cc - rc * cs) / determinant
  Circle { ..guess, x, y, growth: (r - x * c - y * s) / count }
}

// A measured edge, beside the circle that was fitted to it.
data Edge { profile: read Profile, points: read Points, circle: Circle, shape: Shape }

// Whether all of a sector's samples are on the circle, or no more than this much further inside it.
inline fn Edge.is_round(self, at: Int, allowed_depth: F64 = 0.0) -> Bool {
  claim if allowed_depth == 0.0 {
    result == is_on(@circle, @shape, @profile.sectors[wrapped(at)], @points[wrapped(at)])
  }

  (sector, to) = (@profile.sectors[wrapped(at)], @points[wrapped(at)].direction)
  rim = @circle.sample(to)
  slack = F64(@shape.roundness) + @circle.slope(to).abs() * (degree / 2.0)
  not (F64(sector.highest) > rim + slack or F64(sector.lowest) < rim - slack - allowed_depth)
}

// Whether the window is round, but for a dip in the sectors from `first` to `last` that's no deeper
// than a notch may be.
inline fn Edge.is_round_but_for_notch(self, window: Window, first: Int, last: Int) -> Bool {
  for at in window.first()..=window.last() {
    allowed_depth = if first <= at <= last { 2.0 * F64(@shape.notch_depth) } else { 0.0 }
    if not @is_round(at, allowed_depth) { return false }
  }

  true
}

// Returns the direction of the notch from the chuck's axis, in degrees. It's measured twice, the
// second time without the sectors that the first showed to hold nothing but noise.
fn Edge.measure_notch(self, window: Window) -> F64 fails Flaw {
  rough = @centroid(window, window.first(), window.last())
  half_width = @shape.notch_degrees() / 2.0
  first = max(window.first(), rounded((rough - half_width).floor()))
  last = min(window.last(), rounded((rough + half_width).floor()))
  if not @is_round_but_for_notch(window, first, last) { fail :bad_edge }
  @centroid(window, first, last)
}

// Returns the centroid, in degrees, of what's missing from the sectors from `first` to `last`.
fn Edge.centroid(self, window: Window, first: Int, last: Int) -> F64 fails Flaw {
  // No wafer is quite round, so the area is taken from a line between the window's two neighbors.
  (before, after) = (window.first() - 1, window.last() + 1)
  tilt = (@excess(after) - @excess(before)) / F64(after - before)

  // A notch has to dip below both of them, or a step in the edge could pass for one.
  lower_side = min(@excess(before), @excess(after))

  // Positions are counted in samples, from the start of the first sector.
  spacing = tau / F64(@profile.sample_count)
  var missing = 0.0, moment = 0.0, position = 0.0, depth = 0.0
  for unwrapped in first..=last {
    at = wrapped(unwrapped)
    (sector, to) = (@profile.sectors[at], @points[at].direction)
    size = F64(@profile.start_of(at + 1) - @profile.start_of(at))
    rim = @circle.sample(to) + @excess(before) + tilt * F64(unwrapped - before)
    rim_slope = @circle.slope(to) * spacing + tilt / size
    rim_moment = rim * size * (size - 1.0) / 2.0 + rim_slope * size * (size * size - 1.0) / 12.0

    missing_here = rim * size - F64(sector.sum)
    missing += missing_here
    moment += rim_moment - F64(sector.moment) + position * missing_here
    position += size
    depth = max(depth, @circle.sample(to) + lower_side - F64(sector.lowest))
  }

  // The depth rules out a broad, shallow dent, and the area rules out a glitch. A right-angled V
  // has an area of its depth squared.
  least_depth = F64(@shape.notch_depth) / 2.0
  area = missing * spacing * @circle.nominal
  if depth < least_depth or area < least_depth * least_depth { fail :no_notch }

  sample = F64(@profile.start_of(wrapped(first))) + moment / missing
  sample * spacing / degree + F64(first - wrapped(first))
}

// Returns how many samples apart the ends of the window's dip are, at the least, since it may only
// just reach into its first and last strips. A second dip is a chip.
fn Edge.measure_dip(self, window: Window) -> Int fails Flaw {
  claim succeeds == is_unbroken(self, window)
  claim if succeeds { is_within(self, window, result) }

  strips = @profile.strips()
  var ends: (Int, Int)? = none
  for strip in window.first_strip(strips)..window.last_strip(strips) + 1 {
    invariant every done in window.first_strip(strips)..strip {
      if @dips(strips, done) { ends is some((first, last)) and first <= done <= last }
    }

    invariant if ends is some((first, last)) {
      window.first_strip(strips) <= first <= last < strip and @dips(strips, last)
    }

    invariant every one in window.first_strip(strips)..strip {
      every other in one + 1..strip { not is_break(self, one, other) }
    }

    if not @dips(strips, strip) { continue }
    if ends is some((_, last)) and could_hide_a_gap(strips, last, strip) {
      prove is_break(self, last, strip)
      fail :bad_edge
    }

    ends = (ends?.0 else strip, strip)
  }

  (first, last) = ends else return 0
  prove every strip in first..=last {
    strips.start_of(strip) <= strips.start_of(last)
      and strips.start_of(first + 1) <= strips.start_of(strip + 1)
  }

  strips.start_of(last) - (strips.start_of(first + 1) - 1)
}

// Whether a sample of one strip and a sample of a later one can be two fifths of a degree apart.
// That's what half a degree of the edge can shrink to, seen from a distant axis. A smaller gap is
// overlooked, since noise on a notch's wall can make one.
fn could_hide_a_gap(strips: Strips, one: Int, later: Int) -> Bool {
  5 * sector_count * (strips.start_of(later + 1) - 1 - strips.start_of(one))
    >= 2 * strips.sample_count
}

// How many samples apart a notch's ends can be, if it's this many degrees around from the x axis.
// The samples are further apart where the edge is further from the chuck's axis, or slopes.
fn Edge.widest_notch(self, degrees: F64) -> Int {
  to = Direction.of(degrees * degree)
  per_radian = (@circle.nominal + @circle.sample(to)).hypot(@circle.slope(to))
  rounded((F64(@shape.notch_width) / per_radian * F64(@profile.sample_count) / tau).floor())
}

// Whether a strip has a sample that's more than `roundness` inside the circle, wherever in the
// strip that sample was.
fn Edge.dips(self, strips: Strips, strip: Strip) -> Bool {
  claim never panics

  sector = strip.floor_div(strips.per_sector).floor_mod(sector_count)
  place = strip.floor_mod(strips.per_sector)
  to = @points[sector].direction
  rim_slope = @circle.slope(to) * tau / F64(@profile.sample_count)

  // Positions are counted in samples, from the sector's middle.
  middle = F64(
    strips.start_of(strip - place) + strips.start_of(strip - place + strips.per_sector) - 1
  ) / 2.0
  (first, last) =
    (F64(strips.start_of(strip)) - middle, F64(strips.start_of(strip + 1) - 1) - middle)
  lowest_rim = @circle.sample(to) + min(rim_slope * first, rim_slope * last)
  F64(@profile.lows[sector][place]) < lowest_rim - F64(@shape.roundness)
}

// How far a sector's mean is beyond the circle.
fn Edge.excess(self, at: Int) -> F64 {
  point = @points[wrapped(at)]
  point.mean - @circle.sample(point.direction)
}

// The axis and the wafer's center see the notch in directions that differ by up to some degrees.
fn Edge.notch_from_center(self, from_axis: F64) -> Angle {
  to = Direction.of(from_axis * degree)

  // This is to the V's centroid.
  distance = @circle.nominal + @circle.sample(to) - F64(@shape.notch_depth) / 3.0
  angle_toward(distance * to.cos - @circle.x, distance * to.sin - @circle.y)
}
