// Proves that each wafer is counted once, in the slot where it belongs.

part of cassette

// Whether a flat wafer sits high or low, it's no slant, and it counts once in its own slot and
// never in another. Here the heights alone say what a flat wafer is.
pub proof fn counts_once(layout: Layout, shadow: Shadow, own: Int, slot: Int) {
  require 0 <= own < layout.slot_count and 0 <= slot < layout.slot_count
  require is_wafer_in(layout, shadow, own)

  claim not is_slant(layout, shadow)
  claim share(layout, shadow, slot) == if slot == own { 1 } else { 0 }
}

// Nor is a pair a slant, and it too counts in its own slot and never in another.
pub proof fn pair_counts_twice(layout: Layout, shadow: Shadow, own: Int, slot: Int) {
  require 0 <= own < layout.slot_count and 0 <= slot < layout.slot_count
  require is_pair_in(layout, shadow, own)

  spec count = share(layout, shadow, slot)
  claim not is_slant(layout, shadow)
  claim if slot == own {
    count == 2 or (count == 3 and could_be(layout, shadow, 3))
  } else {
    count == 0
  }
}

// No share is negative, so a pair's wafers are counted whatever else is there.
proof fn pair_adds_two(layout: Layout, shadows: [Shadow], slot: Int) {
  require 0 <= slot < layout.slot_count

  spec total = shadows.sum(shadow => share(layout, shadow, slot))
  claim every shadow in shadows {
    if is_pair_in(layout, shadow, slot) { total >= 2 }
  }

  claim if shadows.size == 1 and is_pair_in(layout, shadows[0], slot) {
    total == 2 or could_be(layout, shadows[0], 3)
  }

  prove every shadow in shadows {
    if is_pair_in(layout, shadow, slot) { share(layout, shadow, slot) >= 2 }
  }
}

// A wafer is always in the way of the slot where it belongs, so the other shadows add nothing.
proof fn only_shadows_in_the_way_count(layout: Layout, shadows: [Shadow], slot: Int) {
  require 0 <= slot < layout.slot_count and shadows.all(shadow => is_swept(layout, shadow))

  spec seen = shadows.filter(shadow => is_in_the_way(layout, shadow, slot))
  claim shadows.sum(shadow => share(layout, shadow, slot))
    == seen.sum(shadow => share(layout, shadow, slot))

  prove every shadow in shadows {
    is_in_the_way(layout, shadow, slot) or share(layout, shadow, slot) == 0
  } by {
    neighbors_decide(layout, shadow, slot)
  }
}

// The seats rise, so only a slot's two neighbors can take a shadow from it.
proof fn neighbors_decide(layout: Layout, shadow: Shadow, slot: Int) {
  require 0 <= slot < layout.slot_count

  claim is_nearest(layout, shadow, slot) == layout.has_nearest_seat(slot, shadow.bottom)
  claim is_lowest_blocked(layout, shadow, slot)
    == (is_in_the_way(layout, shadow, slot)
      and (slot == 0 or not is_in_the_way(layout, shadow, slot - 1)))
  claim if lies_flat(layout, shadow, slot) { share(layout, shadow, slot) == 1 }
  claim if is_swept(layout, shadow) and not is_in_the_way(layout, shadow, slot) {
    share(layout, shadow, slot) == 0
  }

  prove seat_of(layout, slot - 1) == seat_of(layout, slot) - layout.pitch
  prove seat_of(layout, slot + 1) == seat_of(layout, slot) + layout.pitch
}
