// Wafers that have flats in place of a notch. Lengths are in micrometers.

part of centering

// How long a flat may be, straight from end to end.
pub data FlatLength { nominal: u32, tolerance: u32 }

fn FlatLength.shortest(self) -> Int { Int(@nominal) - @tolerance }
fn FlatLength.longest(self) -> Int { Int(@nominal) + @tolerance }
fn FlatLength.allows(self, length: Int) -> Bool { @shortest() <= length <= @longest() }

// The kind of wafer that's expected, which only its secondary shows. That's `secondary_at` an angle
// if it's within 5 degrees of being that far counterclockwise from the primary.
pub type Kind = anything | no_secondary | secondary_at(Angle)

// A good wafer has one primary, and one secondary or none.
pub data Flats { primary: FlatLength, secondary: FlatLength, expected: Kind = :anything }

// Whether a Shape can be made with these flats and limits. The offset has to be small beside the
// wafer, length alone has to tell the flats apart, and a secondary has to stand out from an uneven
// edge.
pub fn Flats.suit(self, radius: u32, roundness: u16, max_offset: u16 = default_max_offset) -> Bool {
  claim never panics

  // Half of the shortest secondary has to be longer than half of a chord that's just twice as deep
  // as the roundness.
  (shortest, depth) = (i128(@secondary.shortest()), 2 * i128(roundness))
  is_small_offset(max_offset, radius)
    and @secondary.longest() < @primary.shortest()
    and @primary.longest() <= radius
    and shortest > 0
    and depth < radius
    and shortest * shortest > 4 * depth * (2 * i128(radius) - depth)
}

// A description that the check allows can be made, whatever its other limits are, and the check
// allows every one that can. A Shape that would panic as it's made counts as a false claim.
pub proof fn suit_is_exact(
  flats: Flats,
  radius: u32,
  roundness: u16,
  max_offset: u16,
  other: Shape,
) {
  claim if flats.suit(radius, roundness, max_offset) {
    Shape { ..other, radius, roundness, max_offset, flats }.flats == flats
  }

  claim if other.flats is some(described) {
    described.suit(other.radius, other.roundness, other.max_offset)
  }
}

// The two usual sizes. Their other limits are the defaults.
pub fn Shape.with_flats_100mm(expected: Kind = :anything) -> Shape {
  primary = FlatLength { nominal: 32_500, tolerance: 2_500 }
  secondary = FlatLength { nominal: 18_000, tolerance: 2_000 }
  Shape { radius: 50_000, flats: Flats { primary, secondary, expected } }
}

pub fn Shape.with_flats_150mm(expected: Kind = :anything) -> Shape {
  primary = FlatLength { nominal: 57_500, tolerance: 2_500 }
  secondary = FlatLength { nominal: 37_500, tolerance: 2_500 }
  Shape { radius: 75_000, flats: Flats { primary, secondary, expected } }
}

// What a wafer was found to have. The primary's direction is its Fit's `notch`.
pub data FoundFlats { primary_length: Int, secondary: Secondary? }

// `from_primary` is counterclockwise.
pub data Secondary { length: Int, from_primary: Angle }

fn fit_with_flats(profile: Profile, shape: Shape, flats: Flats) -> Fit fails Flaw {
  proved require shape.flats == flats

  claim if succeeds { is_as_described(result, shape) }

  // The offset and the radius are those of the circle that's fitted clear of the flats' lines, and
  // the whole edge follows that circle and those lines.
  spec traced = outline_for(profile, shape)
  spec nominal = F64(shape.radius)
  spec fitted =
    fit_chosen(spots_of(profile, nominal), clear_of(traced.lines, profile, shape), nominal)
  claim if succeeds {
    result.offset.x == rounded(fitted.x)
      and result.offset.y == rounded(fitted.y)
      and result.radius == shape.radius + rounded(fitted.growth)
  }

  claim if succeeds { traced.is_followed(profile, shape) }

  // The direction that's reported is that of the flat whose length is reported as the primary's,
  // and no flat is left out.
  claim if succeeds {
    result.flats is some(found)
      and are_named(
        traced.cut(0),
        traced.cut(1),
        Cut { direction: result.notch, length: found.primary_length },
        found.secondary,
      )
  }

  spots = spots_of(profile, F64(shape.radius))
  rough = rough_circle(spots, shape)
  outline = trace_outline(profile, spots, rough, shape)
  if not outline.is_followed(profile, shape) { fail flaw_behind_bad_outline(profile, rough, shape) }

  circle = outline.circle
  if shape.limit_broken_by(circle) is some(limit) { fail limit }
  if outline.are_flats_crowded() { fail :bad_edge }
  (primary, secondary) = flats.identify(outline.cut(0), outline.cut(1))
  if not flats.expected.allows(secondary) { fail :wrong_kind }
  Fit {
    offset: Offset { x: i32(rounded(circle.x)), y: i32(rounded(circle.y)) },
    notch: primary.direction,
    radius: shape.radius + rounded(circle.growth),
    flats: FoundFlats { primary_length: primary.length, secondary },
  }
}

// A measured flat, which could still be either or neither.
data Cut { direction: Angle, length: Int }

fn Outline.cut(self, number: Int) -> Cut? {
  line = try @lines[number]
  Cut {
    direction: angle_toward(line.normal.cos, line.normal.sin),
    length: rounded(line.length(@circle)),
  }
}

// Flats that run into each other are shorter than their lines, and each spoils the other's. The
// limit is half of the 5 degrees of round edge that a good wafer has, to allow for unevenness.
fn Outline.are_flats_crowded(self) -> Bool {
  [some(one), some(other)] = @lines else return false
  apart = one.normal.dot(other.normal).clamp(-1.0, 1.0).acos()
  apart - one.half_angle(@circle) - other.half_angle(@circle) < 2.5 * degree
}

// Returns the primary and the secondary, going by their lengths alone.
fn Flats.identify(self, one: Cut?, other: Cut?) -> (Cut, Secondary?) fails Flaw {
  proved require @secondary.longest() < @primary.shortest()

  spec primaries = count_of(@primary, one) + count_of(@primary, other)
  spec secondaries = count_of(@secondary, one) + count_of(@secondary, other)
  spec cuts = [one, other].count(cut => cut is not none)
  spec is_sound = primaries <= 1 and secondaries <= 1 and primaries + secondaries == cuts
  claim succeeds == (is_sound and primaries == 1)
  claim (fails :no_primary_flat) == (is_sound and primaries == 0)
  claim (fails :bad_edge) == not is_sound
  claim if succeeds {
    are_named(one, other, result.0, result.1)
      and is_as_long(@primary, result.0.length)
      and if result.1 is some(found) { is_as_long(@secondary, found.length) }
  }

  var primary: Cut? = none, secondary: Cut? = none
  for found in [one, other] {
    cut = found else continue
    if primary is none and @primary.allows(cut.length) {
      primary = cut
    } else if secondary is none and @secondary.allows(cut.length) {
      secondary = cut
    } else {
      fail :bad_edge
    }
  }

  long = primary else fail :no_primary_flat
  short = secondary else return (long, none)
  from_primary = (short.direction - long.direction).floor_mod(360_000)
  (long, Secondary { length: short.length, from_primary })
}

fn Kind.allows(self, secondary: Secondary?) -> Bool {
  claim result == is_of_kind(self, secondary)

  match self {
    :anything => true
    :no_secondary => secondary is none
    :secondary_at(wanted) => secondary is some(found)
      and (found.from_primary - wanted + 5_000).floor_mod(360_000) <= 10_000
  }
}

// The wafer has flats just if it should. Its primary is as long as a primary, and longer than any
// secondary, and it's of the expected kind.
pub spec fn is_as_described(fit: Fit, shape: Shape) -> Bool {
  flats = shape.flats else return fit.flats is none
  fit.flats is some(found)
    and is_as_long(flats.primary, found.primary_length)
    and found.primary_length > flats.secondary.nominal + flats.secondary.tolerance
    and (if found.secondary is some(secondary) { is_as_long(flats.secondary, secondary.length) })
    and is_of_kind(flats.expected, found.secondary)
}

spec fn is_as_long(allowed: FlatLength, length: Int) -> Bool {
  (length - allowed.nominal).abs() <= allowed.tolerance
}

spec fn count_of(allowed: FlatLength, cut: Cut?) -> Int {
  if cut is some(found) and is_as_long(allowed, found.length) { 1 } else { 0 }
}

spec fn is_of_kind(kind: Kind, secondary: Secondary?) -> Bool {
  match kind {
    :anything => true
    :no_secondary => secondary is none
    :secondary_at(wanted) =>
      secondary is some(found) and not 5_000 < (found.from_primary - wanted).abs() < 355_000
  }
}

// One of the two cuts is the primary. The other is the secondary, or there's neither.
spec fn are_named(one: Cut?, other: Cut?, primary: Cut, secondary: Secondary?) -> Bool {
  (one == primary and is_secondary(other, primary, secondary))
    or (other == primary and is_secondary(one, primary, secondary))
}

spec fn is_secondary(cut: Cut?, primary: Cut, secondary: Secondary?) -> Bool {
  found = secondary else return cut is none
  cut is some(seen)
    and seen.length == found.length
    and seen.direction == (primary.direction + found.from_primary) % 360_000
}

spec fn outline_for(profile: Profile, shape: Shape) -> Outline {
  spots = spots_of(profile, F64(shape.radius))
  trace_outline(profile, spots, rough_circle(spots, shape), shape)
}

// Two turns that set aside the same sectors, and agree on the others, give the same center.
pub proof fn fit_ignores_flats(a: Profile, b: Profile, shape: Shape, chosen: Chosen) {
  require shape.flats is not none
  require a.is_complete() and b.is_complete() and a.sample_count == b.sample_count
  require chosen == clear_of(outline_for(a, shape).lines, a, shape)
  require chosen == clear_of(outline_for(b, shape).lines, b, shape)
  require every sector in 0..sector_count {
    if chosen[sector] { a.sectors[sector] == b.sectors[sector] }
  }

  claim if fit(a, shape) returns one and fit(b, shape) returns other {
    one.offset == other.offset and one.radius == other.radius
  }

  nominal = F64(shape.radius)
  only_chosen_are_fitted(spots_of(a, nominal), spots_of(b, nominal), chosen, nominal)
}
