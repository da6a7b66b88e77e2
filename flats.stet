// Wafers that have flats in place of a notch. Lengths are in micrometers.

part of centering

// How long a flat may be, straight from end to end.
pub data FlatLength { nominal: u32, tolerance: u32 }

fn FlatLength.shortest(self) -> Int { Int(@nominal) - @tolerance }
fn FlatLength.longest(self) -> Int { Int(@nominal) + @tolerance }
fn FlatLength.allows(self, length: Int) -> Bool { @shortest() <= length <= @longest() }

// The kind of wafer that's expected, which only its secondary shows. That's `secondary_at` an angle
// if it's within 5 degrees of being that far counterclockwise from the primary.
pub type Kind = anything | no_secondary | secondary_at(Angle)

// A good wafer has one primary, and one secondary or none.
pub data Flats { primary: FlatLength, secondary: FlatLength, expected: Kind = :anything }

// Whether a wafer of this radius may be described as having these flats. Length alone has to tell
// the two apart, and a secondary has to stand out from an uneven edge.
pub fn Flats.suit(self, radius: u32, roundness: u16) -> Bool {
  claim never panics

  // Half of the shortest secondary has to be longer than half of a chord that's just twice as deep
  // as the roundness.
  (shortest, depth) = (i128(@secondary.shortest()), 2 * i128(roundness))
  @secondary.longest() < @primary.shortest()
    and @primary.longest() <= radius
    and shortest > 0
    and depth < radius
    and shortest * shortest > 4 * depth * (2 * i128(radius) - depth)
}

// The two usual sizes. Their other limits are the defaults.
pub fn Shape.with_flats_100mm(expected: Kind = :anything) -> Shape {
  primary = FlatLength { nominal: 32_500, tolerance: 2_500 }
  secondary = FlatLength { nominal: 18_000, tolerance: 2_000 }
  Shape { radius: 50_000, flats: Flats { primary, secondary, expected } }
}

pub fn Shape.with_flats_150mm(expected: Kind = :anything) -> Shape {
  primary = FlatLength { nominal: 57_500, tolerance: 2_500 }
  secondary = FlatLength { nominal: 37_500, tolerance: 2_500 }
  Shape { radius: 75_000, flats: Flats { primary, secondary, expected } }
}

// What a wafer was found to have. The primary's direction is its Fit's `notch`.
pub data FoundFlats { primary_length: Int, secondary: Secondary? }

// `from_primary` is counterclockwise.
pub data Secondary { length: Int, from_primary: Angle }

fn fit_with_flats(profile: Profile, shape: Shape, flats: Flats) -> Fit fails Flaw {
  spots = spots_of(profile, F64(shape.radius))
  rough = rough_circle(spots, shape)
  outline = trace_outline(profile, spots, rough, shape)
  if not outline.is_followed(profile, shape) {
    // A bad edge has no sure center or size. But a sound one looks bad if it leaves the sensor's
    // range, and the rest of it then shows why.
    if profile.sectors.any(sector => sector.lowest == -32_768 or sector.highest == 32_767) {
      rough.check_limits(shape)
    }

    fail :bad_edge
  }

  circle = outline.circle
  circle.check_limits(shape)
  if outline.are_flats_crowded() { fail :bad_edge }
  (primary, secondary) = flats.identify(outline.cut(0), outline.cut(1))
  if not flats.expected.allows(secondary) { fail :wrong_kind }
  Fit {
    offset: Offset { x: i32(rounded(circle.x)), y: i32(rounded(circle.y)) },
    notch: primary.direction,
    radius: shape.radius + rounded(circle.growth),
    flats: FoundFlats { primary_length: primary.length, secondary },
  }
}

// A measured flat, which could still be either or neither.
data Cut { direction: Angle, length: Int }

fn Outline.cut(self, number: Int) -> Cut? {
  line = try @lines[number]
  Cut {
    direction: angle_toward(line.normal.cos, line.normal.sin),
    length: rounded(line.length(@circle)),
  }
}

// Flats that run into each other are shorter than their lines, and each spoils the other's. The
// limit is half of the 5 degrees of round edge that a good wafer has, to allow for unevenness.
fn Outline.are_flats_crowded(self) -> Bool {
  [some(one), some(other)] = @lines else return false
  apart = one.normal.dot(other.normal).clamp(-1.0, 1.0).acos()
  apart - one.half_angle(@circle) - other.half_angle(@circle) < 2.5 * degree
}

// Returns the primary and the secondary, going by their lengths alone.
fn Flats.identify(self, one: Cut?, other: Cut?) -> (Cut, Secondary?) fails Flaw {
  var primary: Cut? = none, secondary: Cut? = none
  for found in [one, other] {
    cut = found else continue
    if primary is none and @primary.allows(cut.length) {
      primary = cut
    } else if secondary is none and @secondary.allows(cut.length) {
      secondary = cut
    } else {
      fail :bad_edge
    }
  }

  long = primary else fail :no_primary_flat
  short = secondary else return (long, none)
  from_primary = (short.direction - long.direction).floor_mod(360_000)
  (long, Secondary { length: short.length, from_primary })
}

fn Kind.allows(self, secondary: Secondary?) -> Bool {
  match self {
    :anything => true
    :no_secondary => secondary is none
    :secondary_at(wanted) => secondary is some(found)
      and (found.from_primary - wanted + 5_000).floor_mod(360_000) <= 10_000
  }
}
