// Proves that a slanted wafer's slots are blocked, from one of its sides to the other. There are
// three proofs of that. Each covers cases that the other two leave out.
//
// - `slant_blocks_from_side_to_side` holds in any cassette, wherever the wafer's sides are. But it
//   assumes that the shadow is a slant or thick. Only this one says when a slot is `slanted`.
// - `no_slant_is_entered` holds whatever the shadow is taken for. But it assumes that both sides
//   are on their seats, and that the shadow is the wafer's alone.
// - `no_slant_is_entered_whatever_it_rests_on` lets other wafers lift the sides and lengthen the
//   shadow. But it assumes tighter tolerances than the second does.

part of cassette

// For the claims, a slanted wafer as it really lies, with the height of its underside at each side.
pub data Slant { lower: Height, upper: Height, thickness: Length } where lower <= upper

// The wafer is of an allowed thickness, and the shadow has the same middle, and takes in the beam's
// share of its rise.
spec fn could_cast(layout: Layout, wafer: Slant, shadow: Shadow) -> Bool {
  (wafer.thickness - layout.thickness).abs() <= layout.thickness_tolerance
    and shadow.bottom + shadow.top == wafer.lower + wafer.upper + wafer.thickness
    and 100 * (shadow.top - shadow.bottom - wafer.thickness)
      >= layout.beam_span * (wafer.upper - wafer.lower)
}

// The wafer is of an allowed thickness, and the shadow covers the part of it that the beam crosses.
// Other wafers may have made the shadow longer, at either end. Heights are scaled here too.
spec fn takes_in(layout: Layout, shadow: Shadow, wafer: Slant) -> Bool {
  middle = 100 * (wafer.lower + wafer.upper)
  seen = layout.beam_span * (wafer.upper - wafer.lower)
  (wafer.thickness - layout.thickness).abs() <= layout.thickness_tolerance
    and 200 * shadow.bottom <= middle - seen
    and 200 * (shadow.top - wafer.thickness) >= middle + seen
}

// No seat of the cassette is nearer to a side at this height. On a tie, that's true of both slots.
spec fn holds(layout: Layout, slot: Int, side: Int) -> Bool {
  0 <= slot < layout.slot_count and every other in 0..layout.slot_count {
    (side - seat_of(layout, slot)).abs() <= (side - seat_of(layout, other)).abs()
  }
}

// Whichever wafer cast a slant's shadow, each slot from one of its sides to the other is slanted.
// Any other thick shadow blocks those slots too.
pub proof fn slant_blocks_from_side_to_side(
  layout: Layout,
  shadows: [Shadow],
  shadow: Shadow,
  wafer: Slant,
  lowest: Int,
  highest: Int,
) {
  require shadows.has(shadow) and is_swept(layout, shadow)
  require is_slant(layout, shadow) or is_thick(layout, shadow)
  require could_cast(layout, wafer, shadow)
  require holds(layout, lowest, wafer.lower) and holds(layout, highest, wafer.upper)

  claim every slot in lowest..=highest {
    if layout.read_slot(shadows, slot) returns reading {
      if is_slant(layout, shadow) { reading.slot is :slanted } else { reading.slot.is_blocked() }
    }
  }

  prove every slot in lowest..=highest { is_in_the_way(layout, shadow, slot) } by {
    prove slot == layout.slot_count - 1
        or 2 * wafer.lower <= 2 * seat_of(layout, slot) + layout.pitch by {
      prove seat_of(layout, lowest + 1) == seat_of(layout, lowest) + layout.pitch
    }

    prove slot == 0 or 2 * wafer.upper >= 2 * seat_of(layout, slot) - layout.pitch by {
      prove seat_of(layout, highest - 1) == seat_of(layout, highest) - layout.pitch
    }

    sides_are_spanned(layout, shadow, wafer, slot)
  }
}

// If a wafer rests on the seats of two slots, the sweep sees it, and the arm stays out of those
// slots and all between them, whatever its shadow is taken for. With a looser `seat_tolerance`, a
// wafer that's across two slots could look like one or two that lie flat.
pub proof fn no_slant_is_entered(
  layout: Layout,
  shadows: [Shadow],
  shadow: Shadow,
  wafer: Slant,
  lowest: Int,
  highest: Int,
) {
  require 4 * layout.seat_tolerance + 2 * layout.thickness <= layout.pitch
  require 0 <= lowest < highest < layout.slot_count
  require (wafer.lower - seat_of(layout, lowest)).abs() <= layout.seat_tolerance
  require (wafer.upper - seat_of(layout, highest)).abs() <= layout.seat_tolerance
  require shadows.has(shadow) and could_cast(layout, wafer, shadow)

  claim if shadow.bottom >= wafer.lower { is_swept(layout, shadow) }
  claim every slot in lowest..=highest {
    if layout.read_slot(shadows, slot) returns reading { reading.slot.is_blocked() }
  }

  shadow_shows_a_slant(layout, shadow, wafer, lowest, highest)
  prove every slot in lowest..=highest {
    is_in_the_way(layout, shadow, slot) and not lies_flat(layout, shadow, slot)
  } by {
    sides_are_spanned(layout, shadow, wafer, slot)
  }
}

// The same goes for a slant that other wafers hold up off its seats, and whose shadow runs into
// theirs. If it climbs a whole pitch, its sides can be anywhere in their slots. A gentler one's can
// be up to half a pitch above the lowest that their seats may be.
pub proof fn no_slant_is_entered_whatever_it_rests_on(
  layout: Layout,
  shadows: [Shadow],
  shadow: Shadow,
  wafer: Slant,
  lowest: Int,
  highest: Int,
) {
  require 4 * (layout.seat_tolerance + layout.thickness) <= layout.pitch
  require 20 * layout.thickness_tolerance < layout.pitch
  require 0 <= lowest < highest < layout.slot_count
  require shadows.has(shadow) and takes_in(layout, shadow, wafer)
  require every rise in [
    wafer.lower - seat_of(layout, lowest),
    wafer.upper - seat_of(layout, highest),
  ] {
    if wafer.upper - wafer.lower >= layout.pitch {
      2 * rise.abs() <= layout.pitch
    } else {
      0 <= 2 * (rise + layout.seat_tolerance) <= layout.pitch
    }
  }

  claim every slot in lowest..=highest {
    if layout.read_slot(shadows, slot) returns reading { reading.slot.is_blocked() }
  }

  prove every slot in lowest..=highest {
    is_in_the_way(layout, shadow, slot) and not lies_flat(layout, shadow, slot)
  } by {
    sides_are_spanned(layout, shadow, wafer, slot)
  }
}

// The shadow could hide a wafer that has one side in this slot and one in the slot above. It covers
// that wafer's middle, and its own middle is within half a thickness of it.
spec fn is_cross_slotted(layout: Layout, shadow: Shadow, lower: Int) -> Bool {
  middle = 2 * seat_of(layout, lower) + layout.thickness + layout.pitch
  shadow.top - shadow.bottom >= layout.thickness - layout.thickness_tolerance
    and 2 * shadow.bottom <= middle <= 2 * shadow.top
    and (shadow.bottom + shadow.top - middle).abs() <= layout.thickness
}

// However much of a cross-slotted wafer the beam crosses, it's a slant in the way of both its
// slots.
pub proof fn cross_slotted_is_slant(layout: Layout, shadow: Shadow, lower: Int) {
  require is_cross_slotted(layout, shadow, lower)

  claim is_slant(layout, shadow)
  claim is_in_the_way(layout, shadow, lower) and is_in_the_way(layout, shadow, lower + 1)
}

// A wafer that's thicker than the thinnest, or less steep than the shadow allows, reaches less far.
proof fn sides_are_spanned(layout: Layout, shadow: Shadow, wafer: Slant, slot: Int) {
  require takes_in(layout, shadow, wafer)

  claim if 2 * wafer.lower - layout.pitch
      <= 2 * seat_of(layout, slot)
      <= 2 * wafer.upper + layout.pitch {
    is_between_sides(layout, shadow, slot)
  }
}

// The middle of a wafer that rests on two seats is on a seat, or halfway between two.
proof fn shadow_shows_a_slant(
  layout: Layout,
  shadow: Shadow,
  wafer: Slant,
  lowest: Int,
  highest: Int,
) {
  require 4 * layout.seat_tolerance + 2 * layout.thickness <= layout.pitch
  require (wafer.lower - seat_of(layout, lowest)).abs() <= layout.seat_tolerance
  require (wafer.upper - seat_of(layout, highest)).abs() <= layout.seat_tolerance
  require lowest < highest and could_cast(layout, wafer, shadow)

  spec middle = lowest + (highest - lowest) / 2
  claim if (highest - lowest) % 2 == 0 {
    is_thick(layout, shadow)
  } else {
    is_slant(layout, shadow)
  }

  prove seat_of(layout, lowest) + seat_of(layout, highest)
    == 2 * seat_of(layout, middle) + (highest - lowest) % 2 * layout.pitch
}
