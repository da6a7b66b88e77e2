// The directions and circles that every fit works with. Lengths are in micrometers, and positions
// are from the chuck's axis.

part of centering

const degree = tau / 360.0

fn rounded(x: F64) -> Int {
  x.round().to_int() else panic("a fit of 16-bit samples is finite")
}

fn angle_toward(x: F64, y: F64) -> Angle {
  rounded(y.atan2(x) / degree * 1_000.0).floor_mod(360_000)
}

// Brings a sector's number back into range, from up to a turn beyond it on either side.
inline fn wrapped(sector: Int) -> Int {
  if sector < 0 {
    sector + sector_count
  } else if sector >= sector_count {
    sector - sector_count
  } else {
    sector
  }
}

data Direction { cos: F64, sin: F64 }

fn Direction.of(radians: F64) -> Direction { Direction { cos: radians.cos(), sin: radians.sin() } }

inline fn Direction.dot(self, other: Direction) -> F64 { @cos * other.cos + @sin * other.sin }

inline fn Direction.turned(self, turn: Direction) -> Direction {
  Direction { cos: @cos * turn.cos - @sin * turn.sin, sin: @sin * turn.cos + @cos * turn.sin }
}

const sector_middles: List<Direction> =
  List.filled_by(sector_count, sector => Direction.of((F64(sector) + 0.5) * degree))

// The direction of one of a sector's samples. It's within half a degree of the sector's middle, so
// a short series turns the one into the other, with no call of sin or cos.
inline fn ray(profile: Profile, sector: Int, sample: F64) -> Direction {
  slip = sample * (tau / F64(profile.sample_count)) - (F64(sector) + 0.5) * degree
  turn = Direction { cos: 1.0 - 0.5 * slip * slip, sin: slip - slip * slip * slip * (1.0 / 6.0) }
  sector_middles[sector].turned(turn)
}

// The direction of the middle of a sector's samples, from `start` up to `end`. That's within a
// quarter of a degree of the sector's middle, so this series has a term fewer than `ray`'s. They're
// kept apart because the longer one would slow every notched fit, and swapping either for the other
// changes the last bits of a fit, which can tip an answer as it's rounded.
inline fn middle_ray(profile: Profile, sector: Int, start: Int, end: Int) -> Direction {
  slip =
    F64(start + end - 1) * (0.5 * tau / F64(profile.sample_count)) - (F64(sector) + 0.5) * degree
  sector_middles[sector].turned(Direction { cos: 1.0 - 0.5 * slip * slip, sin: slip })
}

// A place on the edge.
data Spot { x: F64, y: F64 }

inline fn Direction.spot_at(self, distance: F64) -> Spot {
  Spot { x: distance * @cos, y: distance * @sin }
}

// A wafer whose center is at (x, y), and whose radius is `growth` more than the nominal one.
data Circle { x: F64, y: F64, growth: F64, nominal: F64 }

inline fn Circle.radius(self) -> F64 { @nominal + @growth }

inline fn Circle.along(self, to: Direction) -> F64 { @x * to.cos + @y * to.sin }
inline fn Circle.across(self, to: Direction) -> F64 { @y * to.cos - @x * to.sin }

// How far a spot is inside the circle.
inline fn Circle.depth_of(self, spot: Spot) -> F64 {
  (x, y) = (spot.x - @x, spot.y - @y)
  @radius() - (x * x + y * y).sqrt()
}

// How far a ray from the axis runs before it meets the circle.
inline fn Circle.reach(self, to: Direction) -> F64 {
  @along(to) + (@radius() * @radius() - @across(to) * @across(to)).sqrt()
}

// How far the edge falls short of the sinusoid, where the ray misses the wafer's center. These are
// the first two terms of r - sqrt(r² - across²).
inline fn Circle.sag(self, to: Direction) -> F64 {
  share = @across(to) * (1.0 / @nominal)
  squared = share * share
  @nominal * squared * (0.5 + 0.125 * squared)
}

// The sample that a perfect wafer would give, and how fast that changes for each radian.
inline fn Circle.sample(self, to: Direction) -> F64 { @growth + @along(to) - @sag(to) }

inline fn Circle.slope(self, to: Direction) -> F64 {
  @across(to) * (1.0 + @along(to) * (1.0 / @nominal))
}
