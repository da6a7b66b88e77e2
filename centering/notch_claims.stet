// The terms that notch.stet's claims are stated in, and the proofs that the notch is left out of
// the fit. None of this is compiled.

part of centering

spec fn is_in(window: Window, sector: Int) -> Bool {
  window.middle - window.reach <= sector <= window.middle + window.reach
    or sector - 360 >= window.middle - window.reach
    or sector + 360 <= window.middle + window.reach
}

// No sample of the sector is further from the circle than `roundness` and what the edge moves in
// half a degree.
spec fn is_on(circle: Circle, shape: Shape, sector: Sector, point: Point) -> Bool {
  opaque
  rim = circle.sample(point.direction)
  slack = F64(shape.roundness) + circle.slope(point.direction).abs() * (degree / 2.0)
  not (F64(sector.lowest) < rim - slack or F64(sector.highest) > rim + slack)
}

// A stretch of the edge, seen from the chuck's axis. It runs counterclockwise, and includes its
// ends.
data Arc { from: Angle, size: Angle }

spec fn touches(arc: Arc, sector: Int) -> Bool {
  end = arc.from + arc.size
  (arc.from / 1_000 <= sector <= end / 1_000) or sector + 360 <= end / 1_000
}

// An arc of this many thousandths of a degree is no wider than a notch, on a wafer that's as far
// off center as it may be. Pi is rounded down, which only lets in more arcs.
spec fn could_be_notch(shape: Shape, size: Int) -> Bool {
  size * 3_141_592 * (shape.radius - shape.max_offset) <= shape.notch_width * 180_000 * 1_000_000
}

spec fn is_unbroken(edge: Edge, window: Window) -> Bool {
  strips = edge.profile.strips()
  every one in window.first_strip(strips)..=window.last_strip(strips) {
    every other in one + 1..=window.last_strip(strips) { not is_break(edge, one, other) }
  }
}

// Both strips dip, none between them does, and their furthest samples are 0.4 degrees apart or
// more.
spec fn is_break(edge: Edge, one: Strip, other: Strip) -> Bool {
  strips = edge.profile.strips()
  edge.dips(strips, one)
    and edge.dips(strips, other)
    and (every between in one + 1..other { not edge.dips(strips, between) })
    and 900 * (strips.start_of(other + 1) - 1 - strips.start_of(one)) >= strips.sample_count
}

// Any two strips of the window that dip have samples that are no further apart than this.
spec fn is_within(edge: Edge, window: Window, width: Int) -> Bool {
  strips = edge.profile.strips()
  every one in window.first_strip(strips)..=window.last_strip(strips) {
    every other in one + 1..=window.last_strip(strips) {
      if edge.dips(strips, one) and edge.dips(strips, other) {
        strips.start_of(other) - strips.start_of(one + 1) < width
      }
    }
  }
}

// Whatever the sectors in the window hold, the fit is the same to the last bit.
pub proof fn notch_is_left_out(a: Points, b: Points, window: Window, nominal: F64) {
  require every sector in 0..sector_count {
    is_in(window, sector) or identical(a[sector], b[sector])
  }

  claim identical(fit_circle(a, window, nominal), fit_circle(b, window, nominal))
}

// Two turns that set aside the same sectors, and agree on the others, give the same center.
pub proof fn fit_ignores_window(a: Profile, b: Profile, shape: Shape, window: Window) {
  require shape.flats is none
  require a.is_complete() and b.is_complete() and a.sample_count == b.sample_count
  require window == find_notch(points_of(a), shape) and window == find_notch(points_of(b), shape)
  require every sector in 0..sector_count {
    is_in(window, sector) or a.sectors[sector] == b.sectors[sector]
  }

  claim if fit(a, shape) returns one and fit(b, shape) returns other {
    one.offset == other.offset and one.radius == other.radius
  }

  notch_is_left_out(points_of(a), points_of(b), window, F64(shape.radius))
}
