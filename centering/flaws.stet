// Names the flaw of a wafer that a fit has refused.

part of centering

// Returns the flaw to name when the circle that's fitted outside the window is beyond a limit. A
// chip or a flat can pull it there, so it's only believed if that part of the edge is round.
fn confirmed(flaw: Flaw, profile: Profile, window: Window, shape: Shape) -> Flaw {
  if leaves_the_range(profile) { return flaw }

  // This fit is exact, since a sound wafer that's far off or very small traces no sinusoid.
  (nominal, roundness) = (F64(shape.radius), F64(shape.roundness))
  spots = spots_of(profile, nominal)
  var fitted = [true; sector_count]
  for at in window.first()..=window.last() { fitted[wrapped(at)] = false }
  exact = fit_chosen(spots, fitted, nominal)
  if count_strays(spots, fitted, exact, roundness) == 0 { return flaw }

  // Such a wafer's notch can also be outside the window. So a circle that most of the edge is on is
  // believed too, since damage elsewhere doesn't pull that one.
  rough = rough_circle(spots, shape)
  if count_strays(spots, fitted, rough, 2.0 * roundness) > sector_count / 4 { return :bad_edge }
  rough.check_limits(shape) catch found { return found }
  :bad_edge
}

// Whether the window has a speck, or its dip, of this width, is too deep or too wide for a notch.
fn Edge.is_damaged_in(self, window: Window, width: Int) -> Bool {
  for at in window.first()..=window.last() {
    if not @is_round(at, 2.0 * F64(@shape.notch_depth)) { return true }
  }

  width > @widest_notch(F64(window.middle) + 0.5)
}

// A sound edge looks damaged where it's beyond what the sensor can read.
fn leaves_the_range(profile: Profile) -> Bool {
  profile.sectors.any(sector => sector.lowest == -32_768 or sector.highest == 32_767)
}
