// Finds a wafer's offset and notch from the profile of one turn. Lengths are in micrometers.
//
// An off-center wafer's edge traces a sinusoid. The notch is found first, as the one sector that
// dips below its neighbors, and the sinusoid is fitted by least squares to the sectors away from
// it. The notch's direction is then the centroid of what's missing from under that curve, which
// has to be one narrow dip. Wafers with flats are fitted another way, in centering/flats.stet.

pub module

part centering/geometry, centering/spots, centering/flats, centering/outline

import math { tau }
import ./profile { Profile, Sector, Strips, sector_count }

// In thousandths of a degree, counterclockwise from the x axis.
pub type Angle = Int where 0 <= it < 360_000

pub data Offset { x: i32 = 0, y: i32 = 0 }

// What a good wafer looks like. The defaults are for one of 300 mm with a standard notch.
//
// The `where` keeps a stray sample from passing for the notch. It also keeps the notch and the
// offset small beside the wafer, since otherwise the edge is no longer a sinusoid. A wafer with
// `flats` has no notch, so the notch's sizes then play no part.
//
// A wider `notch_width` makes the notch's direction less accurate, by as much as README.md gives.
// That also gives the least depth that's always found, which is well over half of `notch_depth`,
// since a notch's tip can fall between two samples.
pub data Shape {
  radius: u32 = 150_000,
  radius_tolerance: u16 = 500,
  notch_width: u16 = 3_500,  // the widest that a notch may be, however deep it is
  notch_depth: u16 = 1_000,  // the usual depth; the deepest sample has to be half to twice this
  roundness: u16 = 100,  // how far any other sample may stray from the circle, noise included
  max_offset: u16 = default_max_offset,  // the most that the arm can correct
  flats: Flats? = none,
}
  where match flats {
    none => is_small_offset(max_offset, radius)
      and 2 * Int(roundness) < notch_depth
      and 0 < 4 * Int(notch_width) <= radius
    some(described) => described.suit(radius, roundness, max_offset)
  }

const default_max_offset: u16 = 5_000

inline fn is_small_offset(max_offset: u16, radius: u32) -> Bool { 5 * Int(max_offset) <= radius }

pub data Fit {
  offset: Offset,  // of the wafer's center from the chuck's axis
  notch: Angle,    // or the primary flat's direction, seen from the wafer's center
  radius: Int,
  flats: FoundFlats? = none,  // none for a notched wafer
}

// Why a wafer couldn't be centered.
pub type Flaw = too_far_off | wrong_size | no_notch | bad_edge | no_primary_flat | wrong_kind

Flaw is Shown {
  fn text(self) -> Text {
    match self {
      :too_far_off => "the wafer is too far off center"
      :wrong_size => "the wafer is the wrong size"
      :no_notch => "the wafer has no notch"
      :bad_edge => "the wafer's edge is chipped, dirty or out of round"
      :no_primary_flat => "the wafer has no primary flat"
      :wrong_kind => "the wafer is the wrong kind, or is face down"
    }
  }
}

pub fn fit(profile: Profile, shape: Shape) -> Fit fails Flaw {
  require profile.is_complete()

  claim never allocates
  claim if succeeds { is_as_described(result, shape) }
  claim if succeeds {
    match shape.flats {
      none => fit_notched(profile, shape) returns found and result == found
      some(flats) => fit_with_flats(profile, shape, flats) returns found and result == found
    }
  }

  match shape.flats {
    none => fit_notched(profile, shape)
    some(flats) => fit_with_flats(profile, shape, flats)
  }
}

fn fit_notched(profile: Profile, shape: Shape) -> Fit fails Flaw {
  require profile.is_complete() and shape.flats is none

  // The offset and the radius are those of the circle that's fitted outside the window, and every
  // sample there lies on that circle.
  spec all = points_of(profile)
  spec set_aside = find_notch(all, shape)
  spec fitted = fit_circle(all, set_aside, F64(shape.radius))
  claim if succeeds {
    result.offset.x == rounded(fitted.x)
      and result.offset.y == rounded(fitted.y)
      and result.radius == shape.radius + rounded(fitted.growth)
  }

  claim if succeeds {
    every sector in 0..sector_count {
      is_in(set_aside, sector) or is_on(fitted, shape, profile.sectors[sector], all[sector])
    }
  }

  // The window holds all of the notch, down to its shallow ends. Here the notch is any arc that's
  // no wider than one, and that accounts for every sector with a sample off the circle.
  claim if succeeds {
    every arc: Arc {
      is_notch = could_be_notch(shape, arc.size) and every sector in 0..sector_count {
        touches(arc, sector) or is_on(fitted, shape, profile.sectors[sector], all[sector])
      }

      if is_notch {
        every sector in 0..sector_count { is_in(set_aside, sector) or not touches(arc, sector) }
      }
    }
  }

  // What dips inside the window is all one notch.
  spec measured = Edge { profile, points: all, circle: fitted, shape }
  claim if succeeds { is_unbroken(measured, set_aside) }
  claim if succeeds {
    measured.measure_notch(set_aside) returns toward
      and is_within(measured, set_aside, measured.widest_notch(toward))
  }

  points = points_of(profile)
  window = find_notch(points, shape)
  circle = fit_circle(points, window, F64(shape.radius))
  circle.check_limits(shape) catch flaw { fail confirmed(flaw, profile, window, shape) }

  edge = Edge { profile, points, circle, shape }
  for sector in window.last() + 1..window.first() + sector_count {
    invariant every at in 0..sector_count {
      is_checked = window.last() < at < sector
        or window.last() < at + 360 < sector
        or window.last() < at - 360 < sector
      if is_checked { is_on(circle, shape, profile.sectors[at], points[at]) }
    }

    edge.check(sector)
  }

  // A chip in the window would be measured as part of the notch, and turn it.
  width = edge.measure_dip(window)
  notch = edge.measure_notch(window) catch :no_notch {
    // Damage can hide a notch, as a speck does by making up for what's missing.
    fail if edge.is_damaged_in(window, width) { Flaw.bad_edge } else { Flaw.no_notch }
  }

  if width > edge.widest_notch(notch) { fail :bad_edge }

  // Ripples can outweigh a faint notch. The window is then around them, and may cut the notch off.
  if edge.is_round(window.middle) { fail :bad_edge }

  Fit {
    offset: Offset { x: i32(rounded(circle.x)), y: i32(rounded(circle.y)) },
    notch: circle.direction_from_center(notch, F64(shape.notch_depth)),
    radius: shape.radius + rounded(circle.growth),
  }
}

// Returns the flaw to name when the circle that's fitted outside the window is beyond a limit. A
// chip or a flat can pull it there, so it's only believed if that part of the edge is round.
fn confirmed(flaw: Flaw, profile: Profile, window: Window, shape: Shape) -> Flaw {
  if leaves_the_range(profile) { return flaw }

  // This fit is exact, since a sound wafer that's far off or very small traces no sinusoid.
  (nominal, roundness) = (F64(shape.radius), F64(shape.roundness))
  spots = spots_of(profile, nominal)
  var fitted = [true; sector_count]
  for at in window.first()..=window.last() { fitted[wrapped(at)] = false }
  exact = fit_chosen(spots, fitted, nominal)
  if count_strays(spots, fitted, exact, roundness) == 0 { return flaw }

  // Such a wafer's notch can also be outside the window. So a circle that most of the edge is on is
  // believed too, since damage elsewhere doesn't pull that one.
  rough = rough_circle(spots, shape)
  if count_strays(spots, fitted, rough, 2.0 * roundness) > sector_count / 4 { return :bad_edge }
  rough.check_limits(shape) catch found { return found }
  :bad_edge
}

// A sound edge looks damaged where it's beyond what the sensor can read.
fn leaves_the_range(profile: Profile) -> Bool {
  profile.sectors.any(sector => sector.lowest == -32_768 or sector.highest == 32_767)
}

// The chuck turns counterclockwise by `turn`, and the blade then picks the wafer up `shift` away
// from the chuck's axis, which is where the turn has left its center.
pub data Correction { fit: Fit, turn: Angle, shift: Offset }

pub fn Fit.correction(self, wanted_notch: Angle) -> Correction {
  claim (@notch + result.turn) % 360_000 == wanted_notch
  claim result.fit == self and result.shift == @offset.turned(result.turn)

  turn = (wanted_notch - @notch).floor_mod(360_000)
  Correction { fit: self, turn, shift: @offset.turned(turn) }
}

fn Offset.turned(self, angle: Angle) -> Offset {
  to = Direction.of(F64(angle) * (degree / 1_000.0))
  (x, y) = (F64(@x), F64(@y))
  Offset { x: i32(rounded(x * to.cos - y * to.sin)), y: i32(rounded(x * to.sin + y * to.cos)) }
}

// A sector's mean sample, and the mean of its samples' directions.
data Point { mean: F64, direction: Direction }
type Points = [Point; sector_count]

fn points_of(profile: Profile) -> Points {
  claim never panics
  claim every sector in 0..sector_count { identical(result[sector], point_of(profile, sector)) }

  var points = [Point { mean: 0.0, direction: sector_middles[0] }; sector_count]
  for sector in 0..sector_count { points[sector] = point_of(profile, sector) }
  points
}

inline fn point_of(profile: Profile, sector: Int) -> Point {
  (start, end) = (profile.start_of(sector), profile.start_of(sector + 1))

  // The samples' middle is within a quarter of a degree of the sector's, so a short series turns
  // the one into the other, with no call of sin or cos.
  slip =
    F64(start + end - 1) * (0.5 * tau / F64(profile.sample_count)) - (F64(sector) + 0.5) * degree
  slip_cos = 1.0 - 0.5 * slip * slip
  middle = sector_middles[sector]
  Point {
    mean: F64(profile.sectors[sector].sum) / F64(end - start),
    direction: Direction {
      cos: middle.cos * slip_cos - middle.sin * slip,
      sin: middle.sin * slip_cos + middle.cos * slip,
    },
  }
}

// The sectors that may hold notch samples: `middle`, and `reach` more on each side of it.
data Window { middle: Int, reach: Int } where 0 <= middle < sector_count, 0 <= reach <= 45

// These run past 0 or 359 if the window takes in the start of the turn.
fn Window.first(self) -> Int { @middle - @reach }
fn Window.last(self) -> Int { @middle + @reach }

// The same in strips, of which a sector has at most ten.
type Strip = Int where -450 <= it < 4_050

fn Window.first_strip(self, strips: Strips) -> Strip { @first() * strips.per_sector }
fn Window.last_strip(self, strips: Strips) -> Strip { (@last() + 1) * strips.per_sector - 1 }

// The widest angle that a notch can cover, which is when it's at its nearest to the axis.
fn Shape.notch_degrees(self) -> F64 { F64(@notch_width) / F64(@radius - @max_offset) / degree }

// The same angle in whole sectors. It's worked out in integers, so no rounding can leave it short.
fn Shape.notch_reach(self) -> Int {
  proved require @flats is none

  claim never panics
  claim 0 <= result <= 45
  claim every size: Int {
    if could_be_notch(self, size) { size <= 1_000 * result }
  }

  (Int(@notch_width) * 180_000_000).ceil_div(Int(@radius - @max_offset) * pi_in_millionths)
}

const pi_in_millionths = 3_141_592  // Rounding it down can only widen the window.

// The deepest sector holds some of the notch, so all of it is within a notch's width of that one.
// No threshold decides which samples are the notch's, so its shallow ends can't slip into the fit.
fn find_notch(points: Points, shape: Shape) -> Window {
  proved require shape.flats is none

  claim never panics
  claim result.reach == shape.notch_reach()

  reach = shape.notch_reach()

  // With this weight, the dip is the same all the way around a sinusoid of any size.
  gap = reach + 1
  weight = 2.0 * (F64(gap) * degree).cos()
  var middle = 0, deepest = F64.min_value()
  for sector, point in points {
    dip = points[wrapped(sector - gap)].mean
      + points[wrapped(sector + gap)].mean
      - weight * point.mean
    if dip > deepest { (middle, deepest) = (sector, dip) }
  }

  Window { middle, reach }
}

// The first round fits a plain sinusoid. The second takes out the sag that this one predicts, which
// would otherwise move the center by some micrometers, because of the gap at the notch.
fn fit_circle(points: Points, window: Window, nominal: F64) -> Circle {
  claim never panics

  sinusoid = fit_sinusoid(points, window, Circle { x: 0.0, y: 0.0, growth: 0.0, nominal })
  fit_sinusoid(points, window, sinusoid)
}

// Solves mean + sag = growth + x cos + y sin by least squares, over the sectors outside the window.
fn fit_sinusoid(points: Points, window: Window, guess: Circle) -> Circle {
  var c = 0.0, s = 0.0, r = 0.0, cc = 0.0, cs = 0.0, ss = 0.0, rc = 0.0, rs = 0.0
  for step in window.reach + 1..sector_count - window.reach {
    point = points[wrapped(window.middle + step)]
    Direction { cos, sin } = point.direction
    value = point.mean + guess.sag(point.direction)
    (c, s, r) = (c + cos, s + sin, r + value)
    (cc, cs, ss) = (cc + cos * cos, cs + cos * sin, ss + sin * sin)
    (rc, rs) = (rc + value * cos, rs + value * sin)
  }

  // Taking out the means leaves two equations, in x and y.
  count = F64(sector_count - 2 * window.reach - 1)
  (cc, cs, ss) = (cc - c * c / count, cs - c * s / count, ss - s * s / count)
  (rc, rs) = (rc - r * c / count, rs - r * s / count)
  determinant = cc * ss - cs * cs
  x = (rc * ss - rs * cs) / determinant
  y = (rs * cc - rc * cs) / determinant
  Circle { ..guess, x, y, growth: (r - x * c - y * s) / count }
}

// A measured edge, beside the circle that was fitted to it.
data Edge { profile: read Profile, points: read Points, circle: Circle, shape: Shape }

// Refuses a sector that has a sample off the circle, since a chip or a speck would spoil the fit,
// and could be taken for the notch.
inline fn Edge.check(self, at: Int, allowed_depth: F64 = 0.0) fails Flaw {
  if not @is_round(at, allowed_depth) { fail :bad_edge }
}

inline fn Edge.is_round(self, at: Int, allowed_depth: F64 = 0.0) -> Bool {
  claim if allowed_depth == 0.0 {
    result == is_on(@circle, @shape, @profile.sectors[wrapped(at)], @points[wrapped(at)])
  }

  (sector, to) = (@profile.sectors[wrapped(at)], @points[wrapped(at)].direction)
  rim = @circle.sample(to)
  slack = F64(@shape.roundness) + @circle.slope(to).abs() * (degree / 2.0)
  not (F64(sector.highest) > rim + slack or F64(sector.lowest) < rim - slack - allowed_depth)
}

// Whether the window has a speck, or its dip, of this width, is too deep or too wide for a notch.
fn Edge.is_damaged_in(self, window: Window, width: Int) -> Bool {
  for at in window.first()..=window.last() {
    if not @is_round(at, 2.0 * F64(@shape.notch_depth)) { return true }
  }

  width > @widest_notch(F64(window.middle) + 0.5)
}

// Returns the direction of the notch from the chuck's axis, in degrees. It's measured twice, the
// second time without the sectors that the first showed to hold nothing but noise.
fn Edge.measure_notch(self, window: Window) -> F64 fails Flaw {
  rough = @centroid(window, window.first(), window.last())
  half_width = @shape.notch_degrees() / 2.0
  first = max(window.first(), rounded((rough - half_width).floor()))
  last = min(window.last(), rounded((rough + half_width).floor()))
  for at in window.first()..=window.last() {
    @check(at, if first <= at <= last { 2.0 * F64(@shape.notch_depth) } else { 0.0 })
  }

  @centroid(window, first, last)
}

// Returns the centroid, in degrees, of what's missing from the sectors from `first` to `last`.
fn Edge.centroid(self, window: Window, first: Int, last: Int) -> F64 fails Flaw {
  // No wafer is quite round, so the area is taken from a line between the window's two neighbors.
  (before, after) = (window.first() - 1, window.last() + 1)
  tilt = (@excess(after) - @excess(before)) / F64(after - before)

  // A notch has to dip below both of them, or a step in the edge could pass for one.
  lower_side = min(@excess(before), @excess(after))

  // Positions are counted in samples, from the start of the first sector.
  spacing = tau / F64(@profile.sample_count)
  var missing = 0.0, moment = 0.0, position = 0.0, depth = 0.0
  for unwrapped in first..=last {
    at = wrapped(unwrapped)
    (sector, to) = (@profile.sectors[at], @points[at].direction)
    size = F64(@profile.start_of(at + 1) - @profile.start_of(at))
    rim = @circle.sample(to) + @excess(before) + tilt * F64(unwrapped - before)
    rim_slope = @circle.slope(to) * spacing + tilt / size
    rim_moment = rim * size * (size - 1.0) / 2.0 + rim_slope * size * (size * size - 1.0) / 12.0

    missing_here = rim * size - F64(sector.sum)
    missing += missing_here
    moment += rim_moment - F64(sector.moment) + position * missing_here
    position += size
    depth = max(depth, @circle.sample(to) + lower_side - F64(sector.lowest))
  }

  // The depth rules out a broad, shallow dent, and the area rules out a glitch. A right-angled V
  // has an area of its depth squared.
  least_depth = F64(@shape.notch_depth) / 2.0
  area = missing * spacing * @circle.nominal
  if depth < least_depth or area < least_depth * least_depth { fail :no_notch }

  sample = F64(@profile.start_of(wrapped(first))) + moment / missing
  sample * spacing / degree + F64(first - wrapped(first))
}

// Returns how many samples apart the ends of the window's dip are, at the least, since it may only
// just reach into its first and last strips. A second dip is a chip.
fn Edge.measure_dip(self, window: Window) -> Int fails Flaw {
  claim succeeds == is_unbroken(self, window)
  claim if succeeds { is_within(self, window, result) }

  strips = @profile.strips()
  var ends: (Int, Int)? = none
  for strip in window.first_strip(strips)..window.last_strip(strips) + 1 {
    invariant every done in window.first_strip(strips)..strip {
      if @dips(strips, done) { ends is some((first, last)) and first <= done <= last }
    }

    invariant if ends is some((first, last)) {
      window.first_strip(strips) <= first <= last < strip and @dips(strips, last)
    }

    invariant every one in window.first_strip(strips)..strip {
      every other in one + 1..strip { not is_break(self, one, other) }
    }

    if not @dips(strips, strip) { continue }
    if ends is some((_, last)) and could_hide_a_gap(strips, last, strip) {
      prove is_break(self, last, strip)
      fail :bad_edge
    }

    ends = (ends?.0 else strip, strip)
  }

  (first, last) = ends else return 0
  prove every strip in first..=last {
    strips.start_of(strip) <= strips.start_of(last)
      and strips.start_of(first + 1) <= strips.start_of(strip + 1)
  }

  strips.start_of(last) - (strips.start_of(first + 1) - 1)
}

// Whether a sample of one strip and a sample of a later one can be two fifths of a degree apart.
// That's what half a degree of the edge can shrink to, seen from a distant axis. A smaller gap is
// overlooked, since noise on a notch's wall can make one.
fn could_hide_a_gap(strips: Strips, one: Int, later: Int) -> Bool {
  5 * sector_count * (strips.start_of(later + 1) - 1 - strips.start_of(one))
    >= 2 * strips.sample_count
}

// How many samples apart a notch's ends can be, if it's this many degrees around from the x axis.
// The samples are further apart where the edge is further from the chuck's axis, or slopes.
fn Edge.widest_notch(self, degrees: F64) -> Int {
  to = Direction.of(degrees * degree)
  per_radian = (@circle.nominal + @circle.sample(to)).hypot(@circle.slope(to))
  rounded((F64(@shape.notch_width) / per_radian * F64(@profile.sample_count) / tau).floor())
}

// Whether a strip has a sample that's more than `roundness` inside the circle, wherever in the
// strip that sample was.
fn Edge.dips(self, strips: Strips, strip: Strip) -> Bool {
  claim never panics

  sector = strip.floor_div(strips.per_sector).floor_mod(sector_count)
  place = strip.floor_mod(strips.per_sector)
  to = @points[sector].direction
  rim_slope = @circle.slope(to) * tau / F64(@profile.sample_count)

  // Positions are counted in samples, from the sector's middle.
  middle = F64(
    strips.start_of(strip - place) + strips.start_of(strip - place + strips.per_sector) - 1
  ) / 2.0
  (first, last) =
    (F64(strips.start_of(strip)) - middle, F64(strips.start_of(strip + 1) - 1) - middle)
  lowest_rim = @circle.sample(to) + min(rim_slope * first, rim_slope * last)
  F64(@profile.lows[sector][place]) < lowest_rim - F64(@shape.roundness)
}

// How far a sector's mean is beyond the circle.
fn Edge.excess(self, at: Int) -> F64 {
  point = @points[wrapped(at)]
  point.mean - @circle.sample(point.direction)
}

// Whatever the sectors in the window hold, the fit is the same to the last bit.
pub proof fn notch_is_left_out(a: Points, b: Points, window: Window, nominal: F64) {
  require every sector in 0..sector_count {
    is_in(window, sector) or identical(a[sector], b[sector])
  }

  claim identical(fit_circle(a, window, nominal), fit_circle(b, window, nominal))
}

// Two turns that set aside the same sectors, and agree on the others, give the same center.
pub proof fn fit_ignores_window(a: Profile, b: Profile, shape: Shape, window: Window) {
  require shape.flats is none
  require a.is_complete() and b.is_complete() and a.sample_count == b.sample_count
  require window == find_notch(points_of(a), shape) and window == find_notch(points_of(b), shape)
  require every sector in 0..sector_count {
    is_in(window, sector) or a.sectors[sector] == b.sectors[sector]
  }

  claim if fit(a, shape) returns one and fit(b, shape) returns other {
    one.offset == other.offset and one.radius == other.radius
  }

  notch_is_left_out(points_of(a), points_of(b), window, F64(shape.radius))
}

// A stretch of the edge, seen from the chuck's axis. It runs counterclockwise, and includes its
// ends.
data Arc { from: Angle, size: Angle }

spec fn touches(arc: Arc, sector: Int) -> Bool {
  end = arc.from + arc.size
  (arc.from / 1_000 <= sector <= end / 1_000) or sector + 360 <= end / 1_000
}

// An arc of this many thousandths of a degree is no wider than a notch, on a wafer that's as far
// off center as it may be. Pi is rounded down, which only lets in more arcs.
spec fn could_be_notch(shape: Shape, size: Int) -> Bool {
  size * 3_141_592 * (shape.radius - shape.max_offset) <= shape.notch_width * 180_000 * 1_000_000
}

// No sample of the sector is further from the circle than `roundness` and what the edge moves in
// half a degree.
spec fn is_on(circle: Circle, shape: Shape, sector: Sector, point: Point) -> Bool {
  opaque
  rim = circle.sample(point.direction)
  slack = F64(shape.roundness) + circle.slope(point.direction).abs() * (degree / 2.0)
  not (F64(sector.lowest) < rim - slack or F64(sector.highest) > rim + slack)
}

spec fn is_unbroken(edge: Edge, window: Window) -> Bool {
  strips = edge.profile.strips()
  every one in window.first_strip(strips)..=window.last_strip(strips) {
    every other in one + 1..=window.last_strip(strips) { not is_break(edge, one, other) }
  }
}

// Both strips dip, none between them does, and their furthest samples are 0.4 degrees apart or
// more.
spec fn is_break(edge: Edge, one: Strip, other: Strip) -> Bool {
  strips = edge.profile.strips()
  edge.dips(strips, one)
    and edge.dips(strips, other)
    and (every between in one + 1..other { not edge.dips(strips, between) })
    and 900 * (strips.start_of(other + 1) - 1 - strips.start_of(one)) >= strips.sample_count
}

// Any two strips of the window that dip have samples that are no further apart than this.
spec fn is_within(edge: Edge, window: Window, width: Int) -> Bool {
  strips = edge.profile.strips()
  every one in window.first_strip(strips)..=window.last_strip(strips) {
    every other in one + 1..=window.last_strip(strips) {
      if edge.dips(strips, one) and edge.dips(strips, other) {
        strips.start_of(other) - strips.start_of(one + 1) < width
      }
    }
  }
}

spec fn is_in(window: Window, sector: Int) -> Bool {
  window.middle - window.reach <= sector <= window.middle + window.reach
    or sector - 360 >= window.middle - window.reach
    or sector + 360 <= window.middle + window.reach
}
