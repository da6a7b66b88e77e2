// Traces the outline of a wafer with flats, which is a circle that's cut by up to two lines.
// Lengths are in micrometers, and positions are from the chuck's axis.
//
// Flats can take up two fifths of the turn, so they can't be found as a notch is, against their
// neighbors. A rough circle is found first, as the one that most of the edge agrees with. A line is
// fitted to each of the two deepest cuts in that, and then the circle is fitted again to the
// sectors that are clear of both lines.

part of centering

data Outline { circle: Circle, lines: Lines }
type Lines = [Line?; 2]

fn trace_outline(profile: Profile, spots: Spots, rough: Circle, shape: Shape) -> Outline {
  first = find_line(spots, clear_of([none, none], profile, shape), rough, shape)
  second = find_line(spots, clear_of([first, none], profile, shape), rough, shape)
  lines = [first, second]
  Outline { circle: fit_chosen(spots, clear_of(lines, profile, shape), F64(shape.radius)), lines }
}

// The line of a flat. Its normal points out of the wafer, and its distance is from the axis.
data Line { normal: Direction, distance: F64 }

// How long a flat the line cuts from the circle.
fn Line.length(self, circle: Circle) -> F64 {
  from_center = @distance - circle.along(@normal)
  2.0 * max(0.0, circle.radius() * circle.radius() - from_center * from_center).sqrt()
}

// Half of the angle that this flat takes out of the circle, in radians.
fn Line.half_angle(self, circle: Circle) -> F64 {
  (@length(circle) / 2.0).atan2(@distance - circle.along(@normal))
}

// Fits a line to the deepest cut in the chosen sectors, if there's one that could be a flat.
fn find_line(spots: Spots, chosen: Chosen, circle: Circle, shape: Shape) -> Line? {
  // A sound edge is within the roundness, and an allowed flat is more than twice as deep.
  var deepest: Spot? = none, depth = 1.5 * F64(shape.roundness)
  for sector, pair in spots {
    if not chosen[sector] { continue }
    for spot in pair {
      if circle.depth_of(spot) > depth { (deepest, depth) = (spot, circle.depth_of(spot)) }
    }
  }

  spot = try deepest
  normal = Direction.of((spot.y - circle.y).atan2(spot.x - circle.x))
  var line = Line { normal, distance: spot.x * normal.cos + spot.y * normal.sin }

  // On an uneven flat, the deepest spot can be far from the middle. Each round squares the error.
  for _ in 0..5 { line = line.refitted(spots, circle) }
  line
}

// Fits the line again, to the spots between its ends.
fn Line.refitted(self, spots: Spots, circle: Circle) -> Line {
  // The last degree may be in a sector that's partly round, but a short flat can't spare as much.
  half = @length(circle) / 2.0
  reach = half - min(circle.radius() * degree, half / 4.0)

  var sums = Sums {}
  for pair in spots {
    for spot in pair {
      (x, y) = (spot.x - circle.x, spot.y - circle.y)
      is_facing = x * @normal.cos + y * @normal.sin > 0.0
      if is_facing and (y * @normal.cos - x * @normal.sin).abs() < reach { sums.add(spot) }
    }
  }

  if sums.count < 2.0 { self } else { @fitted_to(sums) }
}

// Returns the line that's nearest to some spots, with its normal on the same side as this one's.
fn Line.fitted_to(self, sums: Sums) -> Line {
  (xx, xy, yy) = sums.scatter()
  across = Direction.of((-2.0 * xy).atan2(yy - xx) / 2.0)
  side = 1.0.copysign(across.dot(@normal))
  normal = Direction { cos: side * across.cos, sin: side * across.sin }
  Line { normal, distance: (sums.x * normal.cos + sums.y * normal.sin) / sums.count }
}

// Chooses the sectors whose samples all fall short of the lines by more than twice the roundness,
// since a flat's sample can be off by that once, and so can its line. How deep a sample is plays no
// part, so a flat's shallow ends can't slip into the fit.
fn clear_of(lines: Lines, profile: Profile, shape: Shape) -> Chosen {
  claim every sector in 0..sector_count {
    result[sector] == every found in lines {
      if found is some(line) {
        stops_short(line, shape, sector, profile.sectors[sector].highest)
      }
    }
  }

  var chosen = [false; sector_count]
  for sector in 0..sector_count {
    furthest = F64(Int(shape.radius) + profile.sectors[sector].highest + 2 * Int(shape.roundness))
    chosen[sector] = lines.all(line => line?.is_beyond(furthest, sector) else true)
  }

  chosen
}

// Whether every ray of the sector runs further than this before it meets the line.
inline fn Line.is_beyond(self, furthest: F64, sector: Int) -> Bool {
  to = sector_middles[sector]
  sin = to.sin * @normal.cos - to.cos * @normal.sin
  furthest * (to.dot(@normal) + sin.abs() * (degree / 2.0)) < @distance
}

// Whether the edge keeps within the roundness of the outline, all the way around.
fn Outline.is_followed(self, profile: Profile, shape: Shape) -> Bool {
  for sector in 0..sector_count {
    if not @is_followed_in(sector, profile, F64(shape.roundness)) { return false }
  }

  true
}

// Toward a flat's end the edge moves by several roundnesses in a degree, so this goes by strips. A
// chip makes a strip's lowest sample too low, and a speck that covers the strip makes it too high.
// A narrower speck only shows in the sector's highest.
fn Outline.is_followed_in(self, sector: Int, profile: Profile, roundness: F64) -> Bool {
  strips = profile.strips()
  var highest = F64.min_value()
  for place in 0..strips.per_sector {
    strip = sector * strips.per_sector + place
    (start, end) = (strips.start_of(strip), strips.start_of(strip + 1))
    if start == end { continue }
    span = @span(ray(profile, sector, F64(start)), ray(profile, sector, F64(end - 1)))
    if not F64(profile.lows[sector][place]).is_near(span.lowest, roundness) { return false }
    highest = max(highest, span.highest)
  }

  F64(profile.sectors[sector].highest) <= highest + roundness
}

data Span { lowest: F64, highest: F64 }

// The range of the samples that the outline would give between two rays that are close together.
// The circle and the lines are taken one by one, since a corner can lie between the rays.
fn Outline.span(self, first: Direction, last: Direction) -> Span {
  (one, other) = (@circle.reach(first), @circle.reach(last))
  var lowest = min(one, other), highest = max(one, other)
  for found in @lines {
    line = found else continue
    (start, end) = (line.reach(first), line.reach(last))
    (lowest, highest) = (min(lowest, min(start, end)), min(highest, max(start, end)))
  }

  Span { lowest: lowest - @circle.nominal, highest: highest - @circle.nominal }
}

// How far a ray from the axis runs before it meets the line.
inline fn Line.reach(self, to: Direction) -> F64 {
  cos = to.dot(@normal)
  if cos > 0.0 { @distance / cos } else { F64.infinity() }
}

// This sample, and twice the roundness more, would be inside the line anywhere in the sector.
spec fn stops_short(line: Line, shape: Shape, sector: Int, sample: Int) -> Bool {
  0 <= sector < 360 and line.is_beyond(F64(shape.radius + sample + 2 * shape.roundness), sector)
}
