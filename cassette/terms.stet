// The terms that the map's claims are stated in. They only take from the code what its own claims
// pin down, so one slip can't change both. A term with the name of one of Layout's methods is
// that method's rule, stated a second time on purpose.

part of cassette

spec fn seat_of(layout: Layout, slot: Int) -> Int { layout.first_seat + slot * layout.pitch }

spec fn is_swept(layout: Layout, shadow: Shadow) -> Bool {
  layout.sweep_start() <= shadow.bottom and shadow.top <= layout.sweep_end()
}

// Which slots a shadow is in the way of.

// The shadow is in the space that the arm needs, or the wafer that cast it could be.
spec fn is_in_the_way(layout: Layout, shadow: Shadow, slot: Int) -> Bool {
  blocks_with_any_beam(layout, shadow, slot)
    or (is_between_sides(layout, shadow, slot)
      and (is_slant(layout, shadow) or is_thick(layout, shadow)))
}

// The shadow is in the way for a reason that doesn't depend on the beam's span.
spec fn blocks_with_any_beam(layout: Layout, shadow: Shadow, slot: Int) -> Bool {
  overlaps(layout, shadow, slot)
    or could_slant_through(layout, shadow, slot - 1)
    or could_slant_through(layout, shadow, slot + 1)
}

// The shadow is in the gap below the slot, the slot itself or the gap above.
spec fn overlaps(layout: Layout, shadow: Shadow, slot: Int) -> Bool {
  thickest_pair = 2 * (layout.thickness + layout.thickness_tolerance)
  shadow.top > seat_of(layout, slot) - layout.pitch + layout.seat_tolerance + thickest_pair
    and shadow.bottom < seat_of(layout, slot) + layout.pitch - layout.seat_tolerance
}

// The shadow could be the middle part of a wafer that has one side in the slot below this one, and
// one in the slot above. It's more than a pair, and is centered where a seated wafer would be.
// Unless it rests on the seat, as a stack does, that may be out by up to a quarter of the pitch.
spec fn could_slant_through(layout: Layout, shadow: Shadow, slot: Int) -> Bool {
  seat = seat_of(layout, slot)
  twice_off = (shadow.bottom + shadow.top - 2 * seat - layout.thickness).abs()
  rests_on_seat = (shadow.bottom - seat).abs() <= layout.seat_tolerance
  0 <= slot < layout.slot_count
    and shadow.top - shadow.bottom > 2 * (layout.thickness + layout.thickness_tolerance)
    and (twice_off <= 2 * layout.seat_tolerance
      or (2 * twice_off < layout.pitch and not rests_on_seat))
}

// The sides of the thinnest wafer that could cast the shadow come within half a pitch of this
// slot's seat, or pass it. Heights are scaled here, so that no fraction is lost.
spec fn is_between_sides(layout: Layout, shadow: Shadow, slot: Int) -> Bool {
  opaque
  thinnest = layout.thickness - layout.thickness_tolerance
  scale = 2 * layout.beam_span
  unseen = (shadow.top - shadow.bottom - thinnest) * (100 - layout.beam_span)
  seat = scale * seat_of(layout, slot)
  scale * shadow.bottom - unseen <= seat + layout.beam_span * layout.pitch
    and scale * (shadow.top - thinnest) + unseen >= seat - layout.beam_span * layout.pitch
}

// What a shadow could be.

// A shadow is a slant if it could hide a wafer, can't be one or two on a seat, and is out of place
// or more than a pair. The seats are taken to go on past both ends of the cassette.
spec fn is_slant(layout: Layout, shadow: Shadow) -> Bool {
  size = shadow.top - shadow.bottom
  thickest = layout.thickness + layout.thickness_tolerance
  is_seated = any slot: Int {
    (shadow.bottom - seat_of(layout, slot)).abs() <= layout.seat_tolerance
  }

  is_between_seats = every slot: Int {
    4 * (shadow.bottom + (size - layout.thickness) / 2 - seat_of(layout, slot)).abs()
      >= layout.pitch
  }

  size >= layout.thickness - layout.thickness_tolerance
    and if is_seated {
      size > 2 * thickest and (is_between_seats or size >= layout.pitch)
    } else {
      size > 2 * thickest or is_between_seats
    }
}

// The shadow is thicker than any one wafer, and has room for the thinnest with the beam's share of
// the pitch.
spec fn is_thick(layout: Layout, shadow: Shadow) -> Bool {
  size = shadow.top - shadow.bottom
  size - layout.thickness > layout.thickness_tolerance
    and 100 * size
      >= 100 * (layout.thickness - layout.thickness_tolerance) + layout.beam_span * layout.pitch
}

// The shadow covers the middle of a wafer that has one side in this slot and one in the next, above
// or below. Heights are doubled here, so that no half is lost.
spec fn covers_halfway_to_a_neighbor(layout: Layout, shadow: Shadow, slot: Int) -> Bool {
  middle = 2 * seat_of(layout, slot) + layout.thickness
  2 * shadow.bottom <= middle + layout.pitch <= 2 * shadow.top
    or 2 * shadow.bottom <= middle - layout.pitch <= 2 * shadow.top
}

spec fn lies_flat(layout: Layout, shadow: Shadow, slot: Int) -> Bool {
  -layout.seat_tolerance <= shadow.bottom - seat_of(layout, slot) <= layout.seat_tolerance
    and layout.thickness - layout.thickness_tolerance
      <= shadow.top - shadow.bottom
      <= layout.thickness + layout.thickness_tolerance
}

// The shadow rests on this slot's seat, and is at least as thick as two of the thinnest wafers.
spec fn is_seated_stack(layout: Layout, shadow: Shadow, slot: Int) -> Bool {
  -layout.seat_tolerance <= shadow.bottom - seat_of(layout, slot) <= layout.seat_tolerance
    and shadow.top - shadow.bottom >= 2 * (layout.thickness - layout.thickness_tolerance)
}

// The shadow is as thick as one wafer, and is near this slot's seat.
spec fn is_wafer_in(layout: Layout, shadow: Shadow, slot: Int) -> Bool {
  could_be(layout, shadow, 1) and is_within_a_quarter_pitch(layout, shadow, slot)
}

// The shadow is as thick as two wafers, and is on this slot's seat or near it.
spec fn is_pair_in(layout: Layout, shadow: Shadow, slot: Int) -> Bool {
  could_be(layout, shadow, 2)
    and (is_seated_stack(layout, shadow, slot) or is_within_a_quarter_pitch(layout, shadow, slot))
}

// Both faces of the shadow are less than a quarter of the pitch above or below where one wafer's
// would be on this slot's seat.
spec fn is_within_a_quarter_pitch(layout: Layout, shadow: Shadow, slot: Int) -> Bool {
  4 * (shadow.bottom - seat_of(layout, slot)).abs() < layout.pitch
    and 4 * (shadow.top - layout.thickness - seat_of(layout, slot)).abs() < layout.pitch
}

// How many wafers a shadow counts as, and in which slot.

// That many wafers, each within its tolerance, could make a stack as thick as the shadow.
spec fn could_be(layout: Layout, shadow: Shadow, count: Int) -> Bool {
  count * (layout.thickness - layout.thickness_tolerance)
    <= shadow.top - shadow.bottom
    <= count * (layout.thickness + layout.thickness_tolerance)
}

// Of the counts that could be, or of all counts if none could, this one is the nearest to the
// shadow's thickness, or the greater on a tie.
spec fn is_best_count(layout: Layout, shadow: Shadow, count: Int) -> Bool {
  size = shadow.top - shadow.bottom
  every other: Int {
    miss = (size - count * layout.thickness).abs()
    other_miss = (size - other * layout.thickness).abs()
    if could_be(layout, shadow, count) == could_be(layout, shadow, other) {
      miss < other_miss or (miss == other_miss and count >= other)
    } else {
      could_be(layout, shadow, count)
    }
  }
}

// How many of a shadow's wafers belong in this slot.
spec fn share(layout: Layout, shadow: Shadow, slot: Int) -> Int {
  opaque
  belongs = if is_slant(layout, shadow) {
    is_lowest_blocked(layout, shadow, slot)
  } else {
    is_nearest(layout, shadow, slot)
  }

  if belongs { layout.wafers_in(shadow) } else { 0 }
}

spec fn is_lowest_blocked(layout: Layout, shadow: Shadow, slot: Int) -> Bool {
  is_in_the_way(layout, shadow, slot)
    and every lower in 0..slot { not is_in_the_way(layout, shadow, lower) }
}

// No seat of the cassette is nearer to the shadow's underside, and no lower one is as near.
spec fn is_nearest(layout: Layout, shadow: Shadow, slot: Int) -> Bool {
  distance = (shadow.bottom - seat_of(layout, slot)).abs()
  every other in 0..layout.slot_count {
    to_other = (shadow.bottom - seat_of(layout, other)).abs()
    distance < to_other or (distance == to_other and slot <= other)
  }
}
