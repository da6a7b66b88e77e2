// Chooses which flaw to name, once a fit has refused a wafer. Nothing here can get one centered.
//
// Damage can pass for other flaws. A chip or a flat can pull the fitted circle past a limit, and a
// speck can hide the notch. So each way of being refused has a function here, which looks at the
// edge again and returns either the flaw that the wafer seemed to have, or `bad_edge`.

part of centering

// Returns the limit that a wafer with this circle is beyond, if any.
inline fn Shape.limit_broken_by(self, circle: Circle) -> Flaw? {
  if circle.x.hypot(circle.y) > F64(@max_offset) { return :too_far_off }
  if circle.growth.abs() > F64(@radius_tolerance) { return :wrong_size }
  none
}

// A notched wafer's circle, fitted outside the window, is beyond this limit. That's only believed
// if that part of the edge is round.
fn flaw_behind_limit(limit: Flaw, profile: Profile, window: Window, shape: Shape) -> Flaw {
  if leaves_the_range(profile) { return limit }

  // This fit is exact, since a sound wafer that's far off or very small traces no sinusoid.
  (nominal, roundness) = (F64(shape.radius), F64(shape.roundness))
  spots = spots_of(profile, nominal)
  var outside = [true; sector_count]
  for at in window.first()..=window.last() { outside[wrapped(at)] = false }
  exact = fit_chosen(spots, outside, nominal)
  if count_strays(spots, outside, exact, roundness) == 0 { return limit }

  // Such a wafer's notch can also be outside the window. So a circle that most of the edge is on is
  // believed too, since damage elsewhere doesn't pull that one.
  rough = rough_circle(spots, shape)
  if count_strays(spots, outside, rough, 2.0 * roundness) > sector_count / 4 { return :bad_edge }
  shape.limit_broken_by(rough) else :bad_edge
}

// Too little is missing from the window for a notch. That's only believed if the window has no
// speck to make up for one, and its dip, of this width, is neither too deep nor too wide. With no
// notch to go by, the dip may be anywhere in the window.
fn flaw_behind_missing_notch(edge: Edge, window: Window, width: Int) -> Flaw {
  is_sound = edge.is_round_but_for_notch(window, window.first(), window.last())
    and width <= edge.widest_notch(F64(window.middle) + 0.5)
  if is_sound { :no_notch } else { :bad_edge }
}

// The edge of a wafer with flats doesn't follow its outline, so it has no sure center or size. But
// if it only left the sensor's range, the rough circle through the rest of it shows why.
fn flaw_behind_bad_outline(profile: Profile, rough: Circle, shape: Shape) -> Flaw {
  if not leaves_the_range(profile) { return :bad_edge }
  shape.limit_broken_by(rough) else :bad_edge
}

// A sound edge looks damaged where it's beyond what the sensor can read.
fn leaves_the_range(profile: Profile) -> Bool {
  profile.sectors.any(sector => sector.lowest == lowest_sample or sector.highest == highest_sample)
}
