// Tests the classifier by itself. tests/map.tests has what the driver makes of its readings.

import random

// Four slots, whose seats are at 10, 20, 30 and 40 mm.
const layout = Layout { slot_count: 4, first_seat: 10_000 }

fn readings(edges: [Height], beam_span: BeamSpan) -> List<Reading> {
  shadows = layout.shadows(Sweep { edges })
  List.filled_by(4, slot => Layout { ..layout, beam_span }.read_slot(shadows, slot))
}

fn slots(edges: [Height], beam_span: BeamSpan = 20) -> List<Slot> {
  readings(edges, beam_span).map(reading => reading.slot)
}

fn counts(edges: [Height], beam_span: BeamSpan = 20) -> List<Size> {
  readings(edges, beam_span).map(reading => reading.wafer_count)
}

// Reads a stack of this thickness, in a cassette that has nothing else.
fn read_stack(other: Layout, slot: Int, rise: Int, size: Int) -> Reading {
  bottom = Int(other.first_seat) + slot * other.pitch + rise
  other.read_slot([Shadow { bottom: Height(bottom), top: Height(bottom + size) }], slot)
}

// Sweeps, and what any shadow counts as.

test "a sweep that makes no sense is refused" {
  expect layout.shadows(Sweep { starts_broken: true, edges: [] }) fails :starts_broken
  expect slots([10_000]) fails :ends_broken
  expect slots([10_775, 10_000]) fails :out_of_order
  expect slots([2_349, 10_000]) fails :out_of_range
  expect slots([40_000, 49_501]) fails :out_of_range
}

test "a speck blocks the slots that it's in the way of, but isn't a wafer" {
  expect slots([25_000, 25_040]) == [:empty, :unclear, :unclear, :empty]
  expect counts([25_000, 25_040]) == [0, 0, 0, 0]
  expect slots([20_000, 20_000])[1] == :unclear
}

test "no shadow that's as thick as a wafer goes uncounted" (heights: List<u16>) {
  var edges = heights.map(height => Height(2_350 + Int(height) % 47_151)).sorted()
  edges.truncate(edges.size / 2 * 2)
  thick = layout.shadows(Sweep { edges }).count(shadow => shadow.top - shadow.bottom >= 625)
  expect counts(edges).sum() >= thick
}

// Single wafers that lie flat.

test "flat wafers are single, and the other slots are empty" {
  expect slots([]) == [:empty, :empty, :empty, :empty]
  expect slots([10_000, 10_775, 40_000, 40_775]) == [:single, :empty, :empty, :single]
  expect counts([10_000, 10_775, 40_000, 40_775]) == [1, 0, 0, 1]
}

test "the tolerances include their ends, and nothing beyond" {
  expect slots([19_500, 20_125])[1] == :single
  expect slots([20_500, 21_425])[1] == :single
  expect slots([19_499, 20_274]) == [:unclear, :unclear, :empty, :empty]
  expect slots([20_501, 21_276]) == [:empty, :unclear, :empty, :empty]
  expect slots([20_000, 20_624])[1] == :unclear
  expect slots([20_000, 20_926])[1] == :unclear
}

test "any layout reads back the wafers that were seated in it" (other: Layout, filled: [Bool; 5]) {
  count = min(other.slot_count, 5)
  var edges = List<Height>()
  for slot in 0..count {
    seat = Int(other.first_seat) + slot * other.pitch
    if filled[slot] { edges.extend([Height(seat), Height(seat + other.thickness)]) }
  }

  shadows = other.shadows(Sweep { edges })
  for slot in 0..count {
    expect other.read_slot(shadows, slot).slot == if filled[slot] { Slot.single } else { :empty }
  }
}

// These shadows are too thin for a slant and too thick for a speck, so they can be anywhere.
test "a wafer that's midway between two seats is counted in the lower slot" {
  expect counts([24_999, 25_499]) == [0, 1, 0, 0]
  expect counts([25_000, 25_500]) == [0, 1, 0, 0]
  expect counts([25_001, 25_501]) == [0, 0, 1, 0]
}

test "a wafer beyond the first or last seat is counted in the slot at that end" {
  expect counts([2_350, 3_125]) == [1, 0, 0, 0]
  expect counts([48_725, 49_500]) == [0, 0, 0, 1]
}

test "a flat wafer is counted in its own slot until it's far enough off to be a slant" {
  expect counts([17_501, 18_276]) == [0, 1, 0, 0]
  expect counts([22_499, 23_274]) == [0, 1, 0, 0]
  expect slots([17_500, 18_275]) == [:slanted, :slanted, :empty, :empty]
  expect counts([17_500, 18_275]) == [1, 0, 0, 0]
}

test "a low wafer whose bow thickens its shadow is counted in its own slot" {
  edges: List<Height> = [10_000, 10_775, 19_400, 20_400]
  expect slots(edges) == [:unclear, :unclear, :empty, :empty]
  expect counts(edges) == [1, 1, 0, 0]
}

test "one allowed wafer's shadow is never thick, however loose the tolerance" {
  // The thinnest wafer and the beam's share of the pitch come to 1,001.
  loose = Layout { pitch: 4_760, thickness_tolerance: 250, beam_span: 10 }
  (top, own, above) =
    each<(Height, Slot, Slot)>((45_025, :single, :empty), (45_026, :unclear, :unclear))
  shadows = [Shadow { bottom: 44_000, top }]
  expect loose.read_slot(shadows, 0) == Reading { slot: own, wafer_count: 1 }
  expect loose.read_slot(shadows, 1) == Reading { slot: above, wafer_count: 0 }
}

// Pairs and taller stacks.

test "two wafers in a slot are doubled, even if light gets between them" {
  edges = each<List<Height>>([20_000, 21_550], [20_000, 20_775, 20_800, 21_575])
  expect slots(edges) == [:empty, :doubled, :empty, :empty]
  expect counts(edges) == [0, 2, 0, 0]
}

test "a seated pair is doubled in any layout" (other: Layout, high: Bool, thick: [Bool; 2]) {
  rise = if high { Int(other.seat_tolerance) } else { -other.seat_tolerance }
  size = thick.sum(
    is_thick => other.thickness + other.thickness_tolerance * if is_thick { 1 } else { -1 }
  )
  reading = read_stack(other, 0, rise, size)
  expect reading.slot == :doubled
  if size < 3 * (other.thickness - other.thickness_tolerance) { expect reading.wafer_count == 2 }
}

test "a pair that's beyond the seat's tolerance is still doubled, in its own slot" {
  expect slots([19_400, 20_950]) == [:unclear, :doubled, :empty, :empty]
  expect counts([19_400, 20_950]) == [0, 2, 0, 0]
  expect slots([20_600, 22_150]) == [:empty, :doubled, :empty, :empty]
  expect counts([20_600, 22_150]) == [0, 2, 0, 0]
}

test "a pair at the top of a wide seat tolerance isn't taken for a slant" {
  close = Layout { pitch: 4_760, thickness: 525, seat_tolerance: 900, thickness_tolerance: 100 }
  expect read_stack(close, 1, 900, 1_250) == Reading { slot: :doubled, wafer_count: 2 }
}

test "two wafers that are thinner than allowed can pass for one" {
  expect [925, 926, 1_162, 1_163].map(size => read_stack(layout, 1, 0, size)) == [
    Reading { slot: :single, wafer_count: 1 },
    Reading { slot: :unclear, wafer_count: 1 },
    Reading { slot: :unclear, wafer_count: 1 },
    Reading { slot: :doubled, wafer_count: 2 },
  ]
}

test "a stack that's taller than a pair is in the way of the slot above, if it sits high" {
  expect slots([20_025, 22_350]) == [:empty, :doubled, :empty, :empty]
  expect slots([20_026, 22_351]) == [:empty, :doubled, :unclear, :empty]

  edges: List<Height> = [20_100, 22_425, 30_000, 30_775]
  expect slots(edges) == [:empty, :doubled, :unclear, :empty]
  expect counts(edges) == [0, 3, 1, 0]
}

test "a taller stack that's beyond the seat's tolerance is taken for a slant" {
  expect slots([19_400, 21_725]) == [:slanted, :slanted, :slanted, :empty]
  expect counts([19_400, 21_725]) == [1, 0, 0, 0]
}

test "a stack of thin wafers isn't counted short" {
  loose = Layout { thickness_tolerance: 250 }
  expect read_stack(loose, 1, 0, 2 * 525) == Reading { slot: :doubled, wafer_count: 2 }
  expect read_stack(layout, 1, 0, 3 * 625) == Reading { slot: :doubled, wafer_count: 3 }
}

test "a stack is counted by its nearest thickness, unless only the next count up can account for it" {
  expect [1_850, 1_874, 1_875, 2_712, 2_713].map(size => read_stack(layout, 1, 0, size).wafer_count)
    == [2, 2, 3, 3, 4]
}

// How far a wafer can be from its seat, at any thickness that's allowed, and not be a slant.
type Sag = Int where -2_424 <= it <= 2_424
type SeatError = Int where -500 <= it <= 500
type Thickness = Int where 625 <= it <= 925
type StackSize = Int where 2 <= it <= 5

// The same for a pair, whose top comes nearer to the slot above.
type PairSag = Int where -2_499 <= it <= 1_424

type Load =
  | nothing
  | flat(Sag, Thickness)
  | pair(PairSag, Thickness, Thickness)
  | stack(SeatError, StackSize)

test "each slot is counted as it was loaded, and is only doubled if it has a stack" (
  loads: [Load; 4],
) {
  var edges = List<Height>(), loaded = List<Size>()
  for slot, load in loads {
    (offset, size, count): (Int, Int, Size) = match load {
      :nothing => (0, 0, 0)
      :flat(sag, thickness) => (sag, thickness, 1)
      :pair(sag, lower, upper) => (sag, lower + upper, 2)
      :stack(error, count) => (error, count * 775, count)
    }

    bottom = 10_000 + slot * 10_000 + offset
    if count > 0 { edges.extend([Height(bottom), Height(bottom + size)]) }
    loaded.push(count)
  }

  expect counts(edges) == loaded
  for slot, contents in slots(edges) {
    expect (contents is :doubled) == (loaded[slot] >= 2) and contents is not :slanted
  }
}

// One slanted wafer.

test "a slanted wafer blocks both of its slots, however much of it the beam crosses" {
  (rise, span) =
    each<(Height, BeamSpan)>((0, 10), (1_000, 10), (2_000, 20), (9_400, 94), (10_000, 100))
  edges: List<Height> = [10_000, 10_775, 25_000 - rise / 2, 25_775 + rise / 2, 40_000, 40_775]
  expect slots(edges, span) == [:single, :slanted, :slanted, :single]
  expect counts(edges, span) == [1, 1, 0, 1]
}

test "a side that's midway between two seats is in the outer slot" {
  // The thinnest wafer that could cast this shadow has its sides at 15,000 and 35,000.
  expect slots([23_000, 27_625]) == [:slanted, :slanted, :slanted, :slanted]
  expect counts([23_000, 27_625]) == [1, 0, 0, 0]
  expect slots([23_001, 27_626]) == [:empty, :slanted, :slanted, :slanted]
  expect counts([23_001, 27_626]) == [0, 1, 0, 0]
  expect slots([22_999, 27_624]) == [:slanted, :slanted, :slanted, :empty]
}

test "a slant whose sides would be beyond the cassette blocks it to both ends" {
  expect slots([20_000, 31_000], 10) == [:slanted, :slanted, :slanted, :slanted]
  expect counts([20_000, 31_000], 10) == [1, 0, 0, 0]
}

test "a wafer that slants over three slots isn't taken for a pair in the middle one" {
  expect slots([18_000, 22_775]) == [:slanted, :slanted, :slanted, :empty]
  expect counts([18_000, 22_775]) == [1, 0, 0, 0]
}

test "a wafer that slants over three slots blocks the top one, though its shadow doesn't reach it" {
  expect slots([18_500, 22_275]) == [:slanted, :slanted, :slanted, :empty]
  expect counts([18_500, 22_275]) == [1, 0, 0, 0]
}

test "a slant that a narrow beam takes for a stack or a pair still blocks the slots of its sides" {
  // A wafer of 925 has its sides at 10,500 and 30,500. A stack of four could cast the same shadow.
  expect slots([19_500, 22_425], 10) == [:unclear, :doubled, :unclear, :empty]
  expect counts([19_500, 22_425], 10) == [0, 4, 0, 0]

  // It's thick for a beam of 20% too, and a wider one shows that it can't reach the slot below.
  expect slots([19_500, 22_425], 20) == [:unclear, :doubled, :unclear, :empty]
  expect slots([19_500, 22_425], 21) == [:empty, :doubled, :unclear, :empty]

  // A wafer of 575 has its sides at 44,500 and 56,200. So could a pair.
  close = Layout { pitch: 6_350, thickness: 725, beam_span: 10 }
  shadows = [Shadow { bottom: 49_765, top: 51_510 }]
  expect List.filled_by(4, slot => close.read_slot(shadows, slot).slot)
    == [:unclear, :doubled, :unclear, :empty]
}

test "a slant over three slots only passes for a pair in a close cassette, with a narrow beam" {
  (pitch, thickness, widest) = each((10_000, 775, 6), (6_350, 725, 10), (4_760, 525, 11))
  beam_span = each(10..=14)
  other = Layout { pitch, thickness, beam_span }

  // The thinnest wafer, with each side as near to the other as it can rest, casts the least shadow.
  seen = 2 * (pitch - 500) * beam_span / 100
  reading = read_stack(other, 1, -seen / 2, seen + thickness - 150)
  expect (reading == Reading { slot: :doubled, wafer_count: 2 }) == (beam_span <= widest)
}

type SlotsClimbed = Int where 1 <= it <= 2
type Percent = Int where 20 <= it <= 100
type ErrorPercent = Int where -100 <= it <= 100

test "a slanted wafer blocks every slot from one of its sides to the other" (
  climbed: SlotsClimbed,
  beam_span: Percent,
  error: ErrorPercent,
) {
  other = each(
    layout,
    Layout { ..layout, pitch: 6_350, thickness: 725 },
    Layout { ..layout, pitch: 4_760, thickness: 525, thickness_tolerance: 100 },
    Layout { ..layout, pitch: 4_760, thickness: 525, seat_tolerance: 1_000 },
  )
  lowest = each(0, 1)

  // The beam crosses the middle part of the wafer, whose sides are within tolerance of their seats.
  low_side = other.seat(lowest) + other.seat_tolerance * error / 100
  rise = climbed * other.pitch
  unseen = rise * (100 - beam_span) / 200
  shadow = Shadow {
    bottom: Height(low_side + unseen),
    top: Height(low_side + rise - unseen + other.thickness),
  }

  for slot in lowest..=lowest + climbed { expect other.read_slot([shadow], slot).slot.is_blocked() }
}

type Climb = Int where 1 <= it <= 7

test "a wafer that rests in two slots blocks just those and the ones between, with any beam" (
  climb: Climb,
  beam_span: BeamSpan,
  errors: [ErrorPercent; 3],
) {
  other = each(
    Layout { slot_count: 10, beam_span },
    Layout { slot_count: 10, beam_span, pitch: 6_350, thickness: 725 },
    Layout { slot_count: 10, beam_span, pitch: 4_760, thickness: 525, thickness_tolerance: 100 },
  )
  lowest = each(0, 2)

  lower = other.seat(lowest) + other.seat_tolerance * errors[0] / 100
  upper = other.seat(lowest + climb) + other.seat_tolerance * errors[1] / 100
  thickness = other.thickness + other.thickness_tolerance * errors[2] / 100
  unseen = (upper - lower) * (100 - beam_span) / 200
  shadows =
    other.shadows(Sweep { edges: [Height(lower + unseen), Height(upper - unseen + thickness)] })
  for slot in 0..10 {
    expect other.read_slot(shadows, slot).slot.is_blocked() == (lowest <= slot <= lowest + climb)
  }
}

// Slants among other wafers.

test "a flat wafer that shares its slot with a slanted one is blocked, and still counted" {
  edges: List<Height> = [20_000, 20_775, 24_000, 26_775, 34_000, 36_775]
  expect slots(edges) == [:empty, :slanted, :slanted, :slanted]
  expect counts(edges) == [0, 2, 1, 0]
}

test "two slanted wafers that lie together count as one" {
  expect counts([24_000, 27_550]) == [0, 1, 0, 0]
}

// A wafer as it really lies. Each pair is for its left side and its right.
data Lying { slots: [Int; 2], undersides: [Int; 2], thickness: Int }

// Most draws are at one end of the range or the other.
fn within(edit rng: random.Rng, tolerance: Int) -> Int {
  rng.choice([-tolerance, tolerance, rng.between(-tolerance, tolerance)]) else never
}

// Loads wafers from the bottom up, flat or slanting either way. Each side comes down on its seat,
// or on the wafer before if that's higher.
fn any_load(edit rng: random.Rng, other: Layout) -> List<Lying> {
  seats = List.filled_by(
    other.slot_count,
    slot => other.seat(slot) + within(edit rng, other.seat_tolerance),
  )
  var load = List<Lying>(), slots = [1, 1], tops = [Int.min_value(); 2]
  for _ in 0..rng.between(2, 6) {
    thickness = other.thickness + within(edit rng, other.thickness_tolerance)
    var undersides = [0, 0]
    for side in 0..2 {
      slots[side] += rng.choice([0, 0, 0, 1, 2, rng.below(5)]) else never
      undersides[side] = max(tops[side], seats.get(slots[side]) else return load)
      tops[side] = undersides[side] + thickness
    }

    // Nothing fits in a slot that's already full.
    if [0, 1].any(side => tops[side] > other.seat(slots[side] + 1) - other.seat_tolerance) { break }

    load.push(Lying { slots, undersides, thickness })
  }

  load
}

// The beam crosses the middle of each wafer, and sees shadows that touch as one.
fn sweep_of(other: Layout, load: [Lying]) -> Sweep {
  var edges = List<Height>()
  for Lying { undersides: [left, right], thickness, .. } in load {
    unseen = (left - right).abs() * (100 - other.beam_span) / 200
    (bottom, top) = (min(left, right) + unseen, max(left, right) - unseen + thickness)
    if edges.last() is some(last) and bottom <= last {
      edges[edges.size - 1] = Height(top)
    } else {
      edges.extend([Height(bottom), Height(top)])
    }
  }

  Sweep { edges }
}

fn expect_slants_blocked(other: Layout, load: [Lying]) {
  shadows = other.shadows(sweep_of(other, load))
  for Lying { slots: [left, right], .. } in load {
    if left == right { continue }
    for slot in min(left, right)..=max(left, right) {
      expect other.read_slot(shadows, slot).slot.is_blocked()
    }
  }
}

test "however wafers lie on each other, each slant blocks every slot from one side to the other" (
  beam_span: BeamSpan,
  seed: u32,
) {
  var rng = random.new(seed)
  small = Layout { pitch: 4_760, thickness: 525, thickness_tolerance: 100 }
  for cassette in [Layout {}, Layout { pitch: 6_350, thickness: 725 }, small] {
    for span in [10, 20, beam_span] {
      other = Layout { ..cassette, slot_count: 12, beam_span: span }
      for _ in 0..50 { expect_slants_blocked(other, any_load(edit rng, other)) }
    }
  }
}
