// Works out what each slot of a cassette holds, from the heights at which a rising beam was broken
// and restored. Heights are in micrometers, and slots are numbered from 0 at the bottom.

pub module

// A reading of the arm's 32-bit height counter.
pub type Height = i32
pub type Length = Int where 0 <= it < 1 << 31

// How much of a wafer the beam crosses, as a percentage of its width. The beam crosses the middle,
// and so sees that share of a slanted wafer's rise.
pub type BeamSpan = Int where 10 <= it <= 100

// The defaults are for a cassette of 25 wafers of 300 mm.
//
// The `where` keeps one wafer from passing for none or for two, leaves a gap above a doubled pair
// for the blade and for telling a slant, and makes the whole sweep fit the counter.
pub data Layout {
  slot_count: Length = 25,
  first_seat: Height = 44_000,   // the height of the underside of a wafer in slot 0
  pitch: Length = 10_000,        // from one seat to the next
  thickness: Length = 775,       // of one wafer's shadow
  seat_tolerance: Length = 500,  // how far a good wafer may be above or below its seat
  thickness_tolerance: Length = 150,
  beam_span: BeamSpan = 20,
}
  where slot_count >= 1
    and 3 * thickness_tolerance < thickness
    and 2 * seat_tolerance + 3 * thickness + 4 * thickness_tolerance < pitch
    and Int(first_seat) - pitch >= -(1 << 31)
    and Int(first_seat) + slot_count * pitch < 1 << 31

pub type Slot = empty | single | doubled | slanted | unclear

// The arm stays out of such a slot until a person has put it right.
pub fn Slot.is_blocked(self) -> Bool {
  claim result == (self is not :empty and self is not :single)

  match self {
    :empty | :single => false
    :doubled | :slanted | :unclear => true
  }
}

// What the beam's latch recorded. The edges are in turn where it was broken and where it came back.
pub data Sweep { starts_broken: Bool = false, edges: List<Height> }

pub type BadSweep = starts_broken | ends_broken | out_of_order | out_of_range

BadSweep is Shown {
  fn text(self) -> Text {
    match self {
      :starts_broken => "the beam was already broken below the first slot"
      :ends_broken => "the beam was still broken above the last slot"
      :out_of_order => "the latched heights don't rise"
      :out_of_range => "a latched height is outside the sweep"
    }
  }
}

// A stretch of the sweep over which the beam was broken.
pub data Shadow { bottom: Height, top: Height } where bottom <= top

// Pairs up a sweep's edges. A sweep that makes no sense is refused whole, since one missing edge
// turns every wafer above it into a gap, and a dead beam would make every slot look empty.
pub fn Layout.shadows(self, sweep: Sweep) -> List<Shadow> fails BadSweep {
  claim succeeds
    == (not sweep.starts_broken
      and sweep.edges.size % 2 == 0
      and sweep.edges.is_sorted()
      and sweep.edges.all(edge => @sweep_start() <= edge <= @sweep_end()))
  claim if succeeds {
    result.size * 2 == sweep.edges.size and every i, shadow in result {
      shadow.bottom == sweep.edges[2 * i] and shadow.top == sweep.edges[2 * i + 1]
    }
  }

  edges = sweep.edges
  if sweep.starts_broken { fail :starts_broken }
  if edges.size % 2 != 0 { fail :ends_broken }
  if not edges.is_sorted() { fail :out_of_order }
  if edges.any(edge => edge < @sweep_start() or edge > @sweep_end()) { fail :out_of_range }
  List.filled_by(edges.size / 2, i => Shadow { bottom: edges[2 * i], top: edges[2 * i + 1] })
}

// The sweep takes in every shadow that's close to a slot. A slant can block a slot from further
// off, but its shadow is between its sides, and so inside the cassette.
pub fn Layout.sweep_start(self) -> Height {
  claim every shadow: Shadow {
    if is_close(self, shadow, 0) { shadow.top > result }
  }

  Height(@floor(0))
}

pub fn Layout.sweep_end(self) -> Height {
  claim every shadow: Shadow {
    if is_close(self, shadow, @slot_count - 1) { shadow.bottom < result }
  }

  Height(@ceiling(@slot_count - 1))
}

pub fn Layout.seat(self, slot: Int) -> Int { Int(@first_seat) + slot * @pitch }

// To work a slot, the arm needs the gaps below and above it. They reach from the top of a doubled
// pair in the slot below to the underside of a wafer in the slot above.
fn Layout.floor(self, slot: Int) -> Int {
  @seat(slot - 1) + @seat_tolerance + 2 * (@thickness + @thickness_tolerance)
}

fn Layout.ceiling(self, slot: Int) -> Int { @seat(slot + 1) - @seat_tolerance }

inline fn Layout.is_in_the_way(self, shadow: Shadow, slot: Int) -> Bool {
  claim result == intrudes(self, shadow, slot)

  (shadow.top > @floor(slot) and shadow.bottom < @ceiling(slot))
    or @may_slant_through(shadow, slot - 1)
    or @may_slant_through(shadow, slot + 1)
    or (@is_between_sides(shadow, slot) and (@is_thick(shadow) or @is_slanted(shadow)))
}

// A shadow this thick could hide a wafer that climbs a whole pitch. That wafer may rest on another,
// so where the shadow lies proves nothing. If it passes for a pair or a stack, it's recorded as
// that, but the arm has to stay clear of both.
fn Layout.is_thick(self, shadow: Shadow) -> Bool {
  claim result == could_be_steep(self, shadow)

  shadow.size() > @thickness + @thickness_tolerance
    and 100 * (shadow.size() - @thinnest()) >= @beam_span * @pitch
}

// If one wafer cast the shadow, this slot could hold a side of it, or lie between its sides. The
// thinnest wafer would be the steepest, and reach the furthest both ways. A slot takes in half a
// pitch on each side of its seat, ends included, so that a tie goes to the outer slot.
inline fn Layout.is_between_sides(self, shadow: Shadow, slot: Int) -> Bool {
  claim result == spans(self, shadow, slot)

  twice_to_middle = (Int(shadow.bottom) + shadow.top - @thinnest() - 2 * @seat(slot)).abs()
  @beam_span * (twice_to_middle - @pitch) <= 100 * (shadow.size() - @thinnest())
}

// The beam only crosses part of a wafer. So one that has its sides in the slots below and above
// this one casts a thick shadow around this seat, which needn't reach either of them.
fn Layout.may_slant_through(self, shadow: Shadow, slot: Int) -> Bool {
  if not @is_thicker_than_a_pair(shadow) or not 0 <= slot < @slot_count { return false }

  rise = Int(shadow.bottom) - @seat(slot)
  twice_off_center = (2 * rise + shadow.size() - @thickness).abs()
  twice_off_center <= 2 * @seat_tolerance
    or (rise.abs() > @seat_tolerance and 2 * twice_off_center < @pitch)
}

// What the beam showed of one slot. A slanted wafer is counted in the lowest slot that it blocks,
// and any other in the slot whose seat is nearest to its shadow's underside.
pub data Reading { slot: Slot, wafer_count: Size }
  where (slot is not :empty or wafer_count == 0) and (slot is not :single or wafer_count == 1)

pub fn Layout.read_slot(self, shadows: [Shadow], slot: Int) -> Reading {
  require 0 <= slot < @slot_count

  // A slot is only usable if its space is clear, or has nothing but one wafer that lies flat.
  spec seen = shadows.filter(shadow => intrudes(self, shadow, slot))
  claim (result.slot is :empty) == (seen.size == 0)
  claim (result.slot is :single) == (seen.size == 1 and lies_flat(self, seen[0], slot))

  // Whatever the tolerances, the two things that would break wafers always block the slot.
  claim if shadows.any(shadow => is_pair(self, shadow, slot)) { result.slot.is_blocked() }
  claim if shadows.any(shadow => is_across(self, shadow, slot)) { result.slot.is_blocked() }

  // So does a wafer that could have a side in it and slant right through the next slot, however far
  // from this one its shadow ends.
  claim every middle in 0..@slot_count {
    if (slot - middle).abs() <= 1 and shadows.any(shadow => is_through(self, shadow, middle)) {
      result.slot.is_blocked()
    }
  }

  // Each wafer that the sweep saw is counted in the slot where it belongs, and in no other.
  claim if shadows.all(shadow => is_swept(self, shadow)) {
    result.wafer_count == shadows.sum(shadow => share(self, shadow, slot))
  } by {
    only_intruders_count(self, shadows, slot)
    if seen.size == 1 { neighbors_decide(self, seen[0], slot) }
  }

  // A slot is only doubled for wafers of its own, and only slanted for a slant that's in its way.
  spec has_slant = seen.any(shadow => is_slant(self, shadow))
  claim (result.slot is :doubled) == (result.wafer_count >= 2 and not has_slant)
  claim (result.slot is :slanted) == has_slant

  // Whether a pair sits high or low, it's doubled, unless a slant is there too. By itself it's
  // recorded as two wafers, if the tolerance tells it from three.
  claim if shadows.any(shadow => is_pair_in(self, shadow, slot)) {
    result.wafer_count >= 2 and (result.slot is :doubled or has_slant)
  }

  claim if seen.size == 1 and is_pair_in(self, seen[0], slot) {
    result.slot is :doubled and (result.wafer_count == 2 or could_be(self, seen[0], 3))
  }

  near = shadows.filter(shadow => @is_in_the_way(shadow, slot))
  if near.is_empty() { return Reading { slot: :empty, wafer_count: 0 } }
  if near.size == 1 and @is_flat(near[0], slot) { return Reading { slot: :single, wafer_count: 1 } }

  wafer_count = near.sum(shadow => @wafers_for(shadow, slot))
  prove wafer_count == near.sum(shadow => share(self, shadow, slot)) by {
    sum_same(near, shadow => @wafers_for(shadow, slot), shadow => share(self, shadow, slot))
  }

  prove near == seen
  proof pair_adds_two(self, seen, slot)
  prove every shadow in shadows {
    if is_pair_in(self, shadow, slot) { seen.has(shadow) }
  }

  if near.any(shadow => @is_slanted(shadow)) { return Reading { slot: :slanted, wafer_count } }
  Reading { slot: if wafer_count >= 2 { :doubled } else { :unclear }, wafer_count }
}

// How many of a shadow's wafers are counted in a slot that it's in the way of.
fn Layout.wafers_for(self, shadow: Shadow, slot: Int) -> Int {
  proved require 0 <= slot < @slot_count and intrudes(self, shadow, slot)
  claim result == share(self, shadow, slot) by { neighbors_decide(self, shadow, slot) }

  is_own = if @is_slanted(shadow) {
    slot == 0 or not @is_in_the_way(shadow, slot - 1)
  } else {
    @has_nearest_seat(slot, shadow.bottom)
  }

  if is_own { @wafers_in(shadow) } else { 0 }
}

// A slot reaches halfway to each of its neighbors' seats, and a tie goes to the lower one.
fn Layout.has_nearest_seat(self, slot: Int, height: Height) -> Bool {
  rise = Int(height) - @seat(slot)
  (slot == 0 or 2 * rise > -@pitch) and (slot == @slot_count - 1 or 2 * rise <= @pitch)
}

fn Shadow.size(self) -> Int { Int(@top) - @bottom }

fn Layout.thinnest(self) -> Int { @thickness - @thickness_tolerance }

// Where the underside of one wafer would be, if it were centered in the shadow.
fn Layout.underside_at_middle(self, shadow: Shadow) -> Int {
  Int(shadow.bottom) + (shadow.size() - @thickness) / 2
}

fn Layout.is_thicker_than_a_pair(self, shadow: Shadow) -> Bool {
  shadow.size() > 2 * (@thickness + @thickness_tolerance)
}

fn Layout.is_flat(self, shadow: Shadow, slot: Int) -> Bool {
  (Int(shadow.bottom) - @seat(slot)).abs() <= @seat_tolerance
    and (shadow.size() - @thickness).abs() <= @thickness_tolerance
}

// A wafer with its sides in different slots casts a shadow that's between seats, or too thick for a
// pair, or both. A tall stack is too thick as well, but it starts at a seat.
fn Layout.is_slanted(self, shadow: Shadow) -> Bool {
  claim result == is_slant(self, shadow)

  if shadow.size() < @thinnest() { return false }

  // Where the seats are close together, even a seated pair can reach a quarter of the way up.
  is_seated = @distance_to_a_seat(shadow.bottom) <= @seat_tolerance
  if is_seated and not @is_thicker_than_a_pair(shadow) { return false }

  @distance_to_a_seat(@underside_at_middle(shadow)) * 4 >= @pitch
    or (@is_thicker_than_a_pair(shadow) and not is_seated)
    or shadow.size() >= @pitch
}

fn Layout.distance_to_a_seat(self, height: Int) -> Int {
  claim every slot: Int { result <= (height - seat_of(self, slot)).abs() }
  claim any slot: Int { result == (height - seat_of(self, slot)).abs() }

  above = (height - @first_seat).floor_mod(@pitch)
  spec below = (height - @first_seat).floor_div(@pitch)
  prove height - seat_of(self, below) == above
  prove seat_of(self, below + 1) - height == @pitch - above
  min(above, @pitch - above)
}

// A speck that's under half as thick as a wafer counts as none.
fn Layout.wafers_in(self, shadow: Shadow) -> Int {
  claim if is_slant(self, shadow) { result == 1 } else { is_best_count(self, shadow, result) }

  if @is_slanted(shadow) { return 1 }
  nearest = (shadow.size() + @thickness / 2) / @thickness

  // The tolerances add up, so a stack of thin wafers can be nearer in size to one with a wafer
  // fewer.
  is_thin_stack = shadow.size() > nearest * (@thickness + @thickness_tolerance)
    and shadow.size() >= (nearest + 1) * (@thickness - @thickness_tolerance)
  if is_thin_stack { nearest + 1 } else { nearest }
}

// The claims' own terms. They only take from the code what its own claims pin down, so one slip
// can't change both.

spec fn seat_of(layout: Layout, slot: Int) -> Int { layout.first_seat + slot * layout.pitch }

// The shadow is in the space that the arm needs, or the wafer that cast it could be.
spec fn intrudes(layout: Layout, shadow: Shadow, slot: Int) -> Bool {
  is_close(layout, shadow, slot)
    or (spans(layout, shadow, slot)
      and (is_slant(layout, shadow) or could_be_steep(layout, shadow)))
}

// The shadow is thicker than any one wafer, and has room for the thinnest with the beam's share of
// the pitch.
spec fn could_be_steep(layout: Layout, shadow: Shadow) -> Bool {
  size = shadow.top - shadow.bottom
  size - layout.thickness > layout.thickness_tolerance
    and 100 * size
      >= 100 * (layout.thickness - layout.thickness_tolerance) + layout.beam_span * layout.pitch
}

// The sides of the thinnest wafer that could cast the shadow come within half a pitch of this
// slot's seat, or pass it. Heights are scaled here, so that no fraction is lost.
spec fn spans(layout: Layout, shadow: Shadow, slot: Int) -> Bool {
  opaque
  thinnest = layout.thickness - layout.thickness_tolerance
  scale = 2 * layout.beam_span
  unseen = (shadow.top - shadow.bottom - thinnest) * (100 - layout.beam_span)
  seat = scale * seat_of(layout, slot)
  scale * shadow.bottom - unseen <= seat + layout.beam_span * layout.pitch
    and scale * (shadow.top - thinnest) + unseen >= seat - layout.beam_span * layout.pitch
}

// The shadow is near enough to block the slot, whatever the beam's span.
spec fn is_close(layout: Layout, shadow: Shadow, slot: Int) -> Bool {
  overlaps(layout, shadow, slot)
    or is_through(layout, shadow, slot - 1)
    or is_through(layout, shadow, slot + 1)
}

spec fn overlaps(layout: Layout, shadow: Shadow, slot: Int) -> Bool {
  thickest_pair = 2 * (layout.thickness + layout.thickness_tolerance)
  shadow.top > seat_of(layout, slot) - layout.pitch + layout.seat_tolerance + thickest_pair
    and shadow.bottom < seat_of(layout, slot) + layout.pitch - layout.seat_tolerance
}

spec fn lies_flat(layout: Layout, shadow: Shadow, slot: Int) -> Bool {
  -layout.seat_tolerance <= shadow.bottom - seat_of(layout, slot) <= layout.seat_tolerance
    and layout.thickness - layout.thickness_tolerance
      <= shadow.top - shadow.bottom
      <= layout.thickness + layout.thickness_tolerance
}

// The shadow rests on this slot's seat, and is at least as thick as two of the thinnest wafers.
spec fn is_pair(layout: Layout, shadow: Shadow, slot: Int) -> Bool {
  -layout.seat_tolerance <= shadow.bottom - seat_of(layout, slot) <= layout.seat_tolerance
    and shadow.top - shadow.bottom >= 2 * (layout.thickness - layout.thickness_tolerance)
}

// That many wafers, each within its tolerance, could make a stack as thick as the shadow.
spec fn could_be(layout: Layout, shadow: Shadow, count: Int) -> Bool {
  count * (layout.thickness - layout.thickness_tolerance)
    <= shadow.top - shadow.bottom
    <= count * (layout.thickness + layout.thickness_tolerance)
}

// Of the counts that could be, or of all counts if none could, this one is the nearest to the
// shadow's thickness, or the greater on a tie.
spec fn is_best_count(layout: Layout, shadow: Shadow, count: Int) -> Bool {
  size = shadow.top - shadow.bottom
  every other: Int {
    miss = (size - count * layout.thickness).abs()
    other_miss = (size - other * layout.thickness).abs()
    if could_be(layout, shadow, count) == could_be(layout, shadow, other) {
      miss < other_miss or (miss == other_miss and count >= other)
    } else {
      could_be(layout, shadow, count)
    }
  }
}

// The shadow is as thick as two wafers, and is on this slot's seat or near it.
spec fn is_pair_in(layout: Layout, shadow: Shadow, slot: Int) -> Bool {
  could_be(layout, shadow, 2) and (is_pair(layout, shadow, slot) or is_near(layout, shadow, slot))
}

// The shadow covers the middle of a wafer that has one side in this slot and one in the next, above
// or below. Heights are doubled here, so that no half is lost.
spec fn is_across(layout: Layout, shadow: Shadow, slot: Int) -> Bool {
  middle = 2 * seat_of(layout, slot) + layout.thickness
  2 * shadow.bottom <= middle + layout.pitch <= 2 * shadow.top
    or 2 * shadow.bottom <= middle - layout.pitch <= 2 * shadow.top
}

// The shadow could be the middle part of a wafer that has one side in the slot below this one, and
// one in the slot above. It's too thick for a pair, and is centered where a seated wafer would be.
// Unless it rests on the seat, as a stack does, that may be out by up to a quarter of the pitch.
spec fn is_through(layout: Layout, shadow: Shadow, slot: Int) -> Bool {
  seat = seat_of(layout, slot)
  twice_off = (shadow.bottom + shadow.top - 2 * seat - layout.thickness).abs()
  rests_on_seat = (shadow.bottom - seat).abs() <= layout.seat_tolerance
  0 <= slot < layout.slot_count
    and shadow.top - shadow.bottom > 2 * (layout.thickness + layout.thickness_tolerance)
    and (twice_off <= 2 * layout.seat_tolerance
      or (2 * twice_off < layout.pitch and not rests_on_seat))
}

// A shadow is a slant if it could hide a wafer, can't be one or two on a seat, and is out of place
// or too thick for a pair. The seats are taken to go on past both ends of the cassette.
spec fn is_slant(layout: Layout, shadow: Shadow) -> Bool {
  size = shadow.top - shadow.bottom
  thickest = layout.thickness + layout.thickness_tolerance
  is_seated = any slot: Int {
    (shadow.bottom - seat_of(layout, slot)).abs() <= layout.seat_tolerance
  }

  is_between_seats = every slot: Int {
    4 * (shadow.bottom + (size - layout.thickness) / 2 - seat_of(layout, slot)).abs()
      >= layout.pitch
  }

  size >= layout.thickness - layout.thickness_tolerance
    and if is_seated {
      size > 2 * thickest and (is_between_seats or size >= layout.pitch)
    } else {
      size > 2 * thickest or is_between_seats
    }
}

// The shadow could hide a wafer that has one side in this slot and one in the slot above. It covers
// that wafer's middle, and its own middle is within half a thickness of it.
spec fn is_cross_slotted(layout: Layout, shadow: Shadow, lower: Int) -> Bool {
  middle = 2 * seat_of(layout, lower) + layout.thickness + layout.pitch
  shadow.top - shadow.bottom >= layout.thickness - layout.thickness_tolerance
    and 2 * shadow.bottom <= middle <= 2 * shadow.top
    and (shadow.bottom + shadow.top - middle).abs() <= layout.thickness
}

spec fn is_swept(layout: Layout, shadow: Shadow) -> Bool {
  layout.sweep_start() <= shadow.bottom and shadow.top <= layout.sweep_end()
}

// How many of a shadow's wafers belong in this slot.
spec fn share(layout: Layout, shadow: Shadow, slot: Int) -> Int {
  opaque
  belongs = if is_slant(layout, shadow) {
    is_lowest_blocked(layout, shadow, slot)
  } else {
    is_nearest(layout, shadow, slot)
  }

  if belongs { layout.wafers_in(shadow) } else { 0 }
}

spec fn is_lowest_blocked(layout: Layout, shadow: Shadow, slot: Int) -> Bool {
  intrudes(layout, shadow, slot) and every lower in 0..slot { not intrudes(layout, shadow, lower) }
}

// No seat of the cassette is nearer to the shadow's underside, and no lower one is as near.
spec fn is_nearest(layout: Layout, shadow: Shadow, slot: Int) -> Bool {
  distance = (shadow.bottom - seat_of(layout, slot)).abs()
  every other in 0..layout.slot_count {
    to_other = (shadow.bottom - seat_of(layout, other)).abs()
    distance < to_other or (distance == to_other and slot <= other)
  }
}

spec fn is_wafer_in(layout: Layout, shadow: Shadow, slot: Int) -> Bool {
  could_be(layout, shadow, 1) and is_near(layout, shadow, slot)
}

// Both faces of the shadow are less than a quarter of the pitch above or below where one wafer's
// would be on this slot's seat.
spec fn is_near(layout: Layout, shadow: Shadow, slot: Int) -> Bool {
  4 * (shadow.bottom - seat_of(layout, slot)).abs() < layout.pitch
    and 4 * (shadow.top - layout.thickness - seat_of(layout, slot)).abs() < layout.pitch
}

// Whether a flat wafer sits high or low, it's no slant, and it counts once in its own slot and
// never in another. Here the heights alone say what a flat wafer is.
pub proof fn counts_once(layout: Layout, shadow: Shadow, own: Int, slot: Int) {
  require 0 <= own < layout.slot_count and 0 <= slot < layout.slot_count
  require is_wafer_in(layout, shadow, own)

  claim not is_slant(layout, shadow)
  claim share(layout, shadow, slot) == if slot == own { 1 } else { 0 }
}

// Nor is a pair a slant, and it too counts in its own slot and never in another.
pub proof fn pair_counts_twice(layout: Layout, shadow: Shadow, own: Int, slot: Int) {
  require 0 <= own < layout.slot_count and 0 <= slot < layout.slot_count
  require is_pair_in(layout, shadow, own)

  spec count = share(layout, shadow, slot)
  claim not is_slant(layout, shadow)
  claim if slot == own {
    count == 2 or (count == 3 and could_be(layout, shadow, 3))
  } else {
    count == 0
  }
}

// However much of a cross-slotted wafer the beam crosses, it's a slant in the way of both its
// slots.
pub proof fn cross_slotted_is_slant(layout: Layout, shadow: Shadow, lower: Int) {
  require is_cross_slotted(layout, shadow, lower)

  claim is_slant(layout, shadow)
  claim intrudes(layout, shadow, lower) and intrudes(layout, shadow, lower + 1)
}

// For the claims, a slanted wafer as it really lies, with the height of its underside at each side.
pub data Slant { lower: Height, upper: Height, thickness: Length } where lower <= upper

// The wafer is of an allowed thickness, and the shadow has the same middle, and takes in the beam's
// share of its rise.
spec fn could_cast(layout: Layout, wafer: Slant, shadow: Shadow) -> Bool {
  (wafer.thickness - layout.thickness).abs() <= layout.thickness_tolerance
    and shadow.bottom + shadow.top == wafer.lower + wafer.upper + wafer.thickness
    and 100 * (shadow.top - shadow.bottom - wafer.thickness)
      >= layout.beam_span * (wafer.upper - wafer.lower)
}

// The wafer is of an allowed thickness, and the shadow covers the part of it that the beam crosses.
// Other wafers may have made the shadow longer, at either end. Heights are scaled here too.
spec fn takes_in(layout: Layout, shadow: Shadow, wafer: Slant) -> Bool {
  middle = 100 * (wafer.lower + wafer.upper)
  seen = layout.beam_span * (wafer.upper - wafer.lower)
  (wafer.thickness - layout.thickness).abs() <= layout.thickness_tolerance
    and 200 * shadow.bottom <= middle - seen
    and 200 * (shadow.top - wafer.thickness) >= middle + seen
}

// No seat of the cassette is nearer to a side at this height. On a tie, that's true of both slots.
spec fn holds(layout: Layout, slot: Int, side: Int) -> Bool {
  0 <= slot < layout.slot_count and every other in 0..layout.slot_count {
    (side - seat_of(layout, slot)).abs() <= (side - seat_of(layout, other)).abs()
  }
}

// Whichever wafer cast a slant's shadow, each slot from one of its sides to the other is slanted.
// Any other thick shadow blocks those slots too.
pub proof fn slant_blocks_from_side_to_side(
  layout: Layout,
  shadows: [Shadow],
  shadow: Shadow,
  wafer: Slant,
  lowest: Int,
  highest: Int,
) {
  require shadows.has(shadow) and is_swept(layout, shadow)
  require is_slant(layout, shadow) or could_be_steep(layout, shadow)
  require could_cast(layout, wafer, shadow)
  require holds(layout, lowest, wafer.lower) and holds(layout, highest, wafer.upper)

  claim every slot in lowest..=highest {
    if layout.read_slot(shadows, slot) returns reading {
      if is_slant(layout, shadow) { reading.slot is :slanted } else { reading.slot.is_blocked() }
    }
  }

  prove every slot in lowest..=highest { intrudes(layout, shadow, slot) } by {
    prove slot == layout.slot_count - 1
        or 2 * wafer.lower <= 2 * seat_of(layout, slot) + layout.pitch by {
      prove seat_of(layout, lowest + 1) == seat_of(layout, lowest) + layout.pitch
    }

    prove slot == 0 or 2 * wafer.upper >= 2 * seat_of(layout, slot) - layout.pitch by {
      prove seat_of(layout, highest - 1) == seat_of(layout, highest) - layout.pitch
    }

    sides_are_spanned(layout, shadow, wafer, slot)
  }
}

// If a wafer rests on the seats of two slots, the sweep sees it, and the arm stays out of those
// slots and all between them, whatever its shadow is taken for. With a looser `seat_tolerance`, a
// wafer that's across two slots could look like one or two that lie flat.
pub proof fn no_slant_is_entered(
  layout: Layout,
  shadows: [Shadow],
  shadow: Shadow,
  wafer: Slant,
  lowest: Int,
  highest: Int,
) {
  require 4 * layout.seat_tolerance + 2 * layout.thickness <= layout.pitch
  require 0 <= lowest < highest < layout.slot_count
  require (wafer.lower - seat_of(layout, lowest)).abs() <= layout.seat_tolerance
  require (wafer.upper - seat_of(layout, highest)).abs() <= layout.seat_tolerance
  require shadows.has(shadow) and could_cast(layout, wafer, shadow)

  claim if shadow.bottom >= wafer.lower { is_swept(layout, shadow) }
  claim every slot in lowest..=highest {
    if layout.read_slot(shadows, slot) returns reading { reading.slot.is_blocked() }
  }

  shadow_shows_a_slant(layout, shadow, wafer, lowest, highest)
  prove every slot in lowest..=highest {
    intrudes(layout, shadow, slot) and not lies_flat(layout, shadow, slot)
  } by {
    sides_are_spanned(layout, shadow, wafer, slot)
  }
}

// The same goes for a slant that other wafers hold up off its seats, and whose shadow runs into
// theirs. If it climbs a whole pitch, its sides can be anywhere in their slots. A gentler one's can
// be up to half a pitch above the lowest that their seats may be.
pub proof fn no_slant_is_entered_whatever_it_rests_on(
  layout: Layout,
  shadows: [Shadow],
  shadow: Shadow,
  wafer: Slant,
  lowest: Int,
  highest: Int,
) {
  require 4 * (layout.seat_tolerance + layout.thickness) <= layout.pitch
  require 20 * layout.thickness_tolerance < layout.pitch
  require 0 <= lowest < highest < layout.slot_count
  require shadows.has(shadow) and takes_in(layout, shadow, wafer)
  require every rise in [
    wafer.lower - seat_of(layout, lowest),
    wafer.upper - seat_of(layout, highest),
  ] {
    if wafer.upper - wafer.lower >= layout.pitch {
      2 * rise.abs() <= layout.pitch
    } else {
      0 <= 2 * (rise + layout.seat_tolerance) <= layout.pitch
    }
  }

  claim every slot in lowest..=highest {
    if layout.read_slot(shadows, slot) returns reading { reading.slot.is_blocked() }
  }

  prove every slot in lowest..=highest {
    intrudes(layout, shadow, slot) and not lies_flat(layout, shadow, slot)
  } by {
    sides_are_spanned(layout, shadow, wafer, slot)
  }
}

// A wafer that's thicker than the thinnest, or less steep than the shadow allows, reaches less far.
proof fn sides_are_spanned(layout: Layout, shadow: Shadow, wafer: Slant, slot: Int) {
  require takes_in(layout, shadow, wafer)

  claim if 2 * wafer.lower - layout.pitch
      <= 2 * seat_of(layout, slot)
      <= 2 * wafer.upper + layout.pitch {
    spans(layout, shadow, slot)
  }
}

// The middle of a wafer that rests on two seats is on a seat, or halfway between two.
proof fn shadow_shows_a_slant(
  layout: Layout,
  shadow: Shadow,
  wafer: Slant,
  lowest: Int,
  highest: Int,
) {
  require 4 * layout.seat_tolerance + 2 * layout.thickness <= layout.pitch
  require (wafer.lower - seat_of(layout, lowest)).abs() <= layout.seat_tolerance
  require (wafer.upper - seat_of(layout, highest)).abs() <= layout.seat_tolerance
  require lowest < highest and could_cast(layout, wafer, shadow)

  spec middle = lowest + (highest - lowest) / 2
  claim if (highest - lowest) % 2 == 0 {
    could_be_steep(layout, shadow)
  } else {
    is_slant(layout, shadow)
  }

  prove seat_of(layout, lowest) + seat_of(layout, highest)
    == 2 * seat_of(layout, middle) + (highest - lowest) % 2 * layout.pitch
}

// No share is negative, so a pair's wafers are counted whatever else is there.
proof fn pair_adds_two(layout: Layout, shadows: [Shadow], slot: Int) {
  require 0 <= slot < layout.slot_count

  spec total = shadows.sum(shadow => share(layout, shadow, slot))
  claim every shadow in shadows {
    if is_pair_in(layout, shadow, slot) { total >= 2 }
  }

  claim if shadows.size == 1 and is_pair_in(layout, shadows[0], slot) {
    total == 2 or could_be(layout, shadows[0], 3)
  }

  prove every shadow in shadows {
    if is_pair_in(layout, shadow, slot) { share(layout, shadow, slot) >= 2 }
  }
}

// A wafer is always in the way of the slot where it belongs, so the other shadows add nothing.
proof fn only_intruders_count(layout: Layout, shadows: [Shadow], slot: Int) {
  require 0 <= slot < layout.slot_count and shadows.all(shadow => is_swept(layout, shadow))

  spec seen = shadows.filter(shadow => intrudes(layout, shadow, slot))
  claim shadows.sum(shadow => share(layout, shadow, slot))
    == seen.sum(shadow => share(layout, shadow, slot))

  prove every shadow in shadows {
    intrudes(layout, shadow, slot) or share(layout, shadow, slot) == 0
  } by {
    neighbors_decide(layout, shadow, slot)
  }
}

// The seats rise, so only a slot's two neighbors can take a shadow from it.
proof fn neighbors_decide(layout: Layout, shadow: Shadow, slot: Int) {
  require 0 <= slot < layout.slot_count

  claim is_nearest(layout, shadow, slot) == layout.has_nearest_seat(slot, shadow.bottom)
  claim is_lowest_blocked(layout, shadow, slot)
    == (intrudes(layout, shadow, slot) and (slot == 0 or not intrudes(layout, shadow, slot - 1)))
  claim if lies_flat(layout, shadow, slot) { share(layout, shadow, slot) == 1 }
  claim if is_swept(layout, shadow) and not intrudes(layout, shadow, slot) {
    share(layout, shadow, slot) == 0
  }

  prove seat_of(layout, slot - 1) == seat_of(layout, slot) - layout.pitch
  prove seat_of(layout, slot + 1) == seat_of(layout, slot) + layout.pitch
}
