// Works out what each slot of a cassette holds, from the heights at which a rising beam was broken
// and restored. Heights are in micrometers, and slots are numbered from 0 at the bottom.
//
// `shadows` pairs up a sweep's heights, and `read_slot` judges a slot by the shadows in its way.

pub module

// The claims' terms, and the proofs. None of that is compiled.
part cassette/terms, cassette/count_proofs, cassette/slant_proofs

// A reading of the arm's 32-bit height counter.
pub type Height = i32
pub type Length = Int where 0 <= it < 1 << 31

// How much of a wafer the beam crosses, as a percentage of its width. The beam crosses the middle,
// and so sees that share of a slanted wafer's rise.
pub type BeamSpan = Int where 10 <= it <= 100

// The defaults are for a cassette of 25 wafers of 300 mm.
//
// The `where` keeps one wafer from passing for none or for two, leaves a gap above a doubled pair
// for the blade and for telling a slant, and makes the whole sweep fit the counter.
pub data Layout {
  slot_count: Length = 25,
  first_seat: Height = 44_000,   // the height of the underside of a wafer in slot 0
  pitch: Length = 10_000,        // from one seat to the next
  thickness: Length = 775,       // of one wafer's shadow
  seat_tolerance: Length = 500,  // how far a good wafer may be above or below its seat
  thickness_tolerance: Length = 150,
  beam_span: BeamSpan = 20,
}
  where slot_count >= 1
    and 3 * thickness_tolerance < thickness
    and 2 * seat_tolerance + 3 * thickness + 4 * thickness_tolerance < pitch
    and Int(first_seat) - pitch >= -(1 << 31)
    and Int(first_seat) + slot_count * pitch < 1 << 31

pub type Slot = empty | single | doubled | slanted | unclear

// The arm stays out of such a slot until a person has put it right.
pub fn Slot.is_blocked(self) -> Bool {
  claim result == (self is not :empty and self is not :single)

  match self {
    :empty | :single => false
    :doubled | :slanted | :unclear => true
  }
}

// What the beam's latch recorded. The edges are in turn where it was broken and where it came back.
pub data Sweep { starts_broken: Bool = false, edges: List<Height> }

pub type BadSweep = starts_broken | ends_broken | out_of_order | out_of_range

BadSweep is Shown {
  fn text(self) -> Text {
    match self {
      :starts_broken => "the beam was already broken below the first slot"
      :ends_broken => "the beam was still broken above the last slot"
      :out_of_order => "the latched heights don't rise"
      :out_of_range => "a latched height is outside the sweep"
    }
  }
}

// A stretch of the sweep over which the beam was broken.
pub data Shadow { bottom: Height, top: Height } where bottom <= top

// Pairs up a sweep's edges. A sweep that makes no sense is refused whole, since one missing edge
// turns every wafer above it into a gap, and a dead beam would make every slot look empty.
pub fn Layout.shadows(self, sweep: Sweep) -> List<Shadow> fails BadSweep {
  claim succeeds
    == (not sweep.starts_broken
      and sweep.edges.size % 2 == 0
      and sweep.edges.is_sorted()
      and sweep.edges.all(edge => @sweep_start() <= edge <= @sweep_end()))
  claim if succeeds {
    result.size * 2 == sweep.edges.size and every i, shadow in result {
      shadow.bottom == sweep.edges[2 * i] and shadow.top == sweep.edges[2 * i + 1]
    }
  }

  edges = sweep.edges
  if sweep.starts_broken { fail :starts_broken }
  if edges.size % 2 != 0 { fail :ends_broken }
  if not edges.is_sorted() { fail :out_of_order }
  if edges.any(edge => edge < @sweep_start() or edge > @sweep_end()) { fail :out_of_range }
  List.filled_by(edges.size / 2, i => Shadow { bottom: edges[2 * i], top: edges[2 * i + 1] })
}

// The sweep takes in every shadow that blocks a slot with any beam. A slant can block a slot from
// further off, but its shadow is between its sides, and so inside the cassette.
pub fn Layout.sweep_start(self) -> Height {
  claim every shadow: Shadow {
    if blocks_with_any_beam(self, shadow, 0) { shadow.top > result }
  }

  Height(@floor(0))
}

pub fn Layout.sweep_end(self) -> Height {
  claim every shadow: Shadow {
    if blocks_with_any_beam(self, shadow, @slot_count - 1) { shadow.bottom < result }
  }

  Height(@ceiling(@slot_count - 1))
}

pub fn Layout.seat(self, slot: Int) -> Int { Int(@first_seat) + slot * @pitch }

// To work a slot, the arm needs the gaps below and above it. They reach from the top of a doubled
// pair in the slot below to the underside of a wafer in the slot above.
fn Layout.floor(self, slot: Int) -> Int {
  @seat(slot - 1) + @seat_tolerance + 2 * (@thickness + @thickness_tolerance)
}

fn Layout.ceiling(self, slot: Int) -> Int { @seat(slot + 1) - @seat_tolerance }

// What the beam showed of one slot. A slanted wafer is counted in the lowest slot that it blocks,
// and any other in the slot whose seat is nearest to its shadow's underside.
pub data Reading { slot: Slot, wafer_count: Size }
  where (slot is not :empty or wafer_count == 0) and (slot is not :single or wafer_count == 1)

pub fn Layout.read_slot(self, shadows: [Shadow], slot: Int) -> Reading {
  require 0 <= slot < @slot_count

  // A slot is only usable if its space is clear, or has nothing but one wafer that lies flat.
  spec seen = shadows.filter(shadow => is_in_the_way(self, shadow, slot))
  claim (result.slot is :empty) == (seen.size == 0)
  claim (result.slot is :single) == (seen.size == 1 and lies_flat(self, seen[0], slot))

  // Whatever the tolerances, the two things that would break wafers always block the slot.
  claim if shadows.any(shadow => is_seated_stack(self, shadow, slot)) { result.slot.is_blocked() }
  claim if shadows.any(shadow => covers_halfway_to_a_neighbor(self, shadow, slot)) {
    result.slot.is_blocked()
  }

  // So does a wafer that could have a side in it and slant right through the next slot, however far
  // from this one its shadow ends.
  claim every middle in 0..@slot_count {
    if (slot - middle).abs() <= 1
        and shadows.any(shadow => could_slant_through(self, shadow, middle)) {
      result.slot.is_blocked()
    }
  }

  // Each wafer that the sweep saw is counted in the slot where it belongs, and in no other.
  claim if shadows.all(shadow => is_swept(self, shadow)) {
    result.wafer_count == shadows.sum(shadow => share(self, shadow, slot))
  } by {
    only_shadows_in_the_way_count(self, shadows, slot)
    if seen.size == 1 { neighbors_decide(self, seen[0], slot) }
  }

  // A slot is only doubled for wafers of its own, and only slanted for a slant that's in its way.
  spec has_slant = seen.any(shadow => is_slant(self, shadow))
  claim (result.slot is :doubled) == (result.wafer_count >= 2 and not has_slant)
  claim (result.slot is :slanted) == has_slant

  // Whether a pair sits high or low, it's doubled, unless a slant is there too. By itself it's
  // recorded as two wafers, if the tolerance tells it from three.
  claim if shadows.any(shadow => is_pair_in(self, shadow, slot)) {
    result.wafer_count >= 2 and (result.slot is :doubled or has_slant)
  }

  claim if seen.size == 1 and is_pair_in(self, seen[0], slot) {
    result.slot is :doubled and (result.wafer_count == 2 or could_be(self, seen[0], 3))
  }

  near = shadows.filter(shadow => @is_in_the_way(shadow, slot))
  if near.is_empty() { return Reading { slot: :empty, wafer_count: 0 } }
  if near.size == 1 and @lies_flat(near[0], slot) {
    return Reading { slot: :single, wafer_count: 1 }
  }

  wafer_count = near.sum(shadow => @wafers_for(shadow, slot))
  prove wafer_count == near.sum(shadow => share(self, shadow, slot)) by {
    sum_same(near, shadow => @wafers_for(shadow, slot), shadow => share(self, shadow, slot))
  }

  prove near == seen
  proof pair_adds_two(self, seen, slot)
  prove every shadow in shadows {
    if is_pair_in(self, shadow, slot) { seen.has(shadow) }
  }

  if near.any(shadow => @is_slant(shadow)) { return Reading { slot: :slanted, wafer_count } }
  Reading { slot: if wafer_count >= 2 { :doubled } else { :unclear }, wafer_count }
}

// Which slots a shadow is in the way of.

// The beam only crosses the middle of a wafer, so a slant's sides can be far from its shadow.
// That's why a shadow can be in the way of a slot that it doesn't overlap, for either of two
// reasons.
inline fn Layout.is_in_the_way(self, shadow: Shadow, slot: Int) -> Bool {
  claim result == is_in_the_way(self, shadow, slot)

  @overlaps(shadow, slot)
    or @could_slant_through_a_neighbor(shadow, slot)
    or @could_slant_over(shadow, slot)
}

inline fn Layout.overlaps(self, shadow: Shadow, slot: Int) -> Bool {
  shadow.top > @floor(slot) and shadow.bottom < @ceiling(slot)
}

// This is the main rule for slants. It works out from `beam_span` how far the wafer could reach.
inline fn Layout.could_slant_over(self, shadow: Shadow, slot: Int) -> Bool {
  @is_between_sides(shadow, slot) and (@is_thick(shadow) or @is_slant(shadow))
}

// If one wafer cast the shadow, this slot could hold a side of it, or lie between its sides. The
// thinnest wafer would be the steepest, and reach the furthest both ways. A slot takes in half a
// pitch on each side of its seat, ends included, so that a tie goes to the outer slot.
inline fn Layout.is_between_sides(self, shadow: Shadow, slot: Int) -> Bool {
  claim result == is_between_sides(self, shadow, slot)

  twice_to_middle = (Int(shadow.bottom) + shadow.top - @thinnest() - 2 * @seat(slot)).abs()
  @beam_span * (twice_to_middle - @pitch) <= 100 * (shadow.size() - @thinnest())
}

// This rule doesn't go by `beam_span`, so it still helps if the beam is narrower than that says.
// What it adds to the main rule is a shadow that's more than a pair and centered on a neighbor's
// seat, but too thin to be thick, or to reach this slot by the beam's share. With the defaults, a
// stack of three that sits 275 to 500 micrometers low is one.
inline fn Layout.could_slant_through_a_neighbor(self, shadow: Shadow, slot: Int) -> Bool {
  @could_slant_through(shadow, slot - 1) or @could_slant_through(shadow, slot + 1)
}

// A wafer that has its sides in the slots below and above this one casts a shadow that's centered
// where a seated wafer's would be.
fn Layout.could_slant_through(self, shadow: Shadow, slot: Int) -> Bool {
  if not @is_more_than_a_pair(shadow) or not 0 <= slot < @slot_count { return false }

  rise = Int(shadow.bottom) - @seat(slot)
  twice_off_center = (2 * rise + shadow.size() - @thickness).abs()
  twice_off_center <= 2 * @seat_tolerance
    or (rise.abs() > @seat_tolerance and 2 * twice_off_center < @pitch)
}

// What a shadow could be.

fn Shadow.size(self) -> Int { Int(@top) - @bottom }

fn Layout.thinnest(self) -> Int { @thickness - @thickness_tolerance }

fn Layout.lies_flat(self, shadow: Shadow, slot: Int) -> Bool {
  (Int(shadow.bottom) - @seat(slot)).abs() <= @seat_tolerance
    and (shadow.size() - @thickness).abs() <= @thickness_tolerance
}

fn Layout.is_more_than_a_pair(self, shadow: Shadow) -> Bool {
  shadow.size() > 2 * (@thickness + @thickness_tolerance)
}

// A shadow this thick could hide a wafer that climbs a whole pitch. That wafer may rest on another,
// so where the shadow lies proves nothing. If it passes for a pair or a stack, it's recorded as
// that, but the arm has to stay clear of both.
fn Layout.is_thick(self, shadow: Shadow) -> Bool {
  claim result == is_thick(self, shadow)

  shadow.size() > @thickness + @thickness_tolerance
    and 100 * (shadow.size() - @thinnest()) >= @beam_span * @pitch
}

// A wafer with its sides in different slots casts a shadow that's between seats, or more than a
// pair, or both. A tall stack is more than a pair as well, but it starts at a seat.
fn Layout.is_slant(self, shadow: Shadow) -> Bool {
  claim result == is_slant(self, shadow)

  if shadow.size() < @thinnest() { return false }

  // Where the seats are close together, even a seated pair can reach a quarter of the way up.
  is_seated = @distance_to_a_seat(shadow.bottom) <= @seat_tolerance
  if is_seated and not @is_more_than_a_pair(shadow) { return false }

  @distance_to_a_seat(@underside_at_middle(shadow)) * 4 >= @pitch
    or (@is_more_than_a_pair(shadow) and not is_seated)
    or shadow.size() >= @pitch
}

// Where the underside of one wafer would be, if it were centered in the shadow.
fn Layout.underside_at_middle(self, shadow: Shadow) -> Int {
  Int(shadow.bottom) + (shadow.size() - @thickness) / 2
}

fn Layout.distance_to_a_seat(self, height: Int) -> Int {
  claim every slot: Int { result <= (height - seat_of(self, slot)).abs() }
  claim any slot: Int { result == (height - seat_of(self, slot)).abs() }

  above = (height - @first_seat).floor_mod(@pitch)
  spec below = (height - @first_seat).floor_div(@pitch)
  prove height - seat_of(self, below) == above
  prove seat_of(self, below + 1) - height == @pitch - above
  min(above, @pitch - above)
}

// How many wafers a shadow counts as, and in which slot.

// How many of a shadow's wafers are counted in a slot that it's in the way of.
fn Layout.wafers_for(self, shadow: Shadow, slot: Int) -> Int {
  proved require 0 <= slot < @slot_count and is_in_the_way(self, shadow, slot)
  claim result == share(self, shadow, slot) by { neighbors_decide(self, shadow, slot) }

  is_own = if @is_slant(shadow) {
    slot == 0 or not @is_in_the_way(shadow, slot - 1)
  } else {
    @has_nearest_seat(slot, shadow.bottom)
  }

  if is_own { @wafers_in(shadow) } else { 0 }
}

// A slot reaches halfway to each of its neighbors' seats, and a tie goes to the lower one.
fn Layout.has_nearest_seat(self, slot: Int, height: Height) -> Bool {
  rise = Int(height) - @seat(slot)
  (slot == 0 or 2 * rise > -@pitch) and (slot == @slot_count - 1 or 2 * rise <= @pitch)
}

// A speck that's under half as thick as a wafer counts as none.
fn Layout.wafers_in(self, shadow: Shadow) -> Int {
  claim if is_slant(self, shadow) { result == 1 } else { is_best_count(self, shadow, result) }

  if @is_slant(shadow) { return 1 }
  nearest = (shadow.size() + @thickness / 2) / @thickness

  // The tolerances add up, so a stack of thin wafers can be nearer in size to one with a wafer
  // fewer.
  is_thin_stack = shadow.size() > nearest * (@thickness + @thickness_tolerance)
    and shadow.size() >= (nearest + 1) * (@thickness - @thickness_tolerance)
  if is_thin_stack { nearest + 1 } else { nearest }
}
