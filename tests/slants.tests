// Maps cassettes in which a slanted wafer lies on another wafer, so that their shadows may run
// together. A simulated slant always rests on its seats, so the heights are given here.

import random
import wafer { Driver, Placement, Refusal, Setup }
import ../cassette { BeamSpan, Height, Layout, Slot, Sweep }
import ../disk { Disk }
import ../robot { Robot }
import ../simulator { Simulator, Wafer }

const standard = Layout { slot_count: 6 }
const narrow_beam = Layout { ..standard, beam_span: 10 }
const small = Layout { ..standard, pitch: 4_760, thickness: 525, thickness_tolerance: 100 }

with Robot = Simulator.new([])

fn start_with(layout: Layout, edges: [Height]) -> Driver {
  Robot.sweep.answer_next(:swept(Sweep { edges }))
  Driver.start(Setup { layout })
}

// The slots above the named ones are empty.
fn expect_map(layout: Layout, edges: [Height], slots: [Slot]) {
  expect start_with(layout, edges).ledger.slots() == slots + List.filled(6 - slots.size, Slot.empty)
}

test "a flat wafer isn't lifted from under a slant that rests on it" {
  Robot.layout = small
  Robot.wafers = [Wafer { place: :slot(1) }, Wafer { place: :across(1), climb: 2 }]
  var driver = start_with(small, [49_060, 49_585, 53_183, 55_507])
  expect driver.ledger.slots() == [:empty, :unclear, :doubled, :unclear, :empty, :empty]

  calls = Robot.call_count
  expect driver.pick(1) fails Refusal.slot_blocked
  expect driver.center_all(90_000).placements == []
  expect Robot.call_count == calls
}

test "a flawed wafer isn't set aside under two wafers that slant together" {
  Robot.layout = small
  Robot.wafers = List.filled(2, Wafer { place: :across(1), climb: 2 })
  Robot.wafers.push(Wafer { place: :slot(5), disk: Disk { notch_depth: 0.0 } })
  var driver = start_with(small, [53_048, 56_002, 67_800, 68_325])
  expect driver.ledger.slots() == [:empty, :unclear, :doubled, :unclear, :empty, :single]
  expect driver.center_all(90_000, [1]).placements
    is [Placement { slot: 5, outcome: :flawed(:no_notch), moved_to: none, .. }]
  expect Robot.wafers[2].place == :slot(5)
}

test "with a narrow beam, a slant that lies on another wafer blocks the slots of both its sides" {
  expect_map(narrow_beam, [54_200, 54_975, 63_626, 66_324], [:empty, :unclear, :doubled, :unclear])

  // A slant from slot 1 to 3 lies on one from 1 to 2, and a third wafer lies on it in slot 3.
  edges: List<Height> = [58_611, 60_473, 63_586, 66_342, 74_491, 75_352]
  expect_map(narrow_beam, edges, [:empty, :slanted, :slanted, :unclear])
}

test "a shadow is thick from the thinnest wafer and the beam's share of the pitch" {
  expect_map(narrow_beam, [54_000, 55_624], [:empty, :doubled])
  expect_map(narrow_beam, [54_000, 55_625], [:empty, :doubled, :unclear])
}

test "with the default beam, a seated pair or three wafers of 775 block only their own slot" {
  expect_map(standard, [54_500, 56_350], [:empty, :doubled])
  expect_map(standard, [54_000, 56_325], [:empty, :doubled])
  expect_map(small, [48_760, 50_010], [:empty, :doubled])
}

// A wafer as it really lies. Each pair is for its left side and its right.
data Lying { slots: [Int; 2], undersides: [Int; 2], thickness: Int }

// Most draws are at one end of the range or the other.
fn within(edit rng: random.Rng, tolerance: Int) -> Int {
  rng.choice([-tolerance, tolerance, rng.between(-tolerance, tolerance)]) else never
}

// Loads wafers from the bottom up, flat or slanting either way. Each side comes down on its seat,
// or on the wafer before if that's higher.
fn any_load(edit rng: random.Rng, layout: Layout) -> List<Lying> {
  seats = List.filled_by(
    layout.slot_count,
    slot => layout.seat(slot) + within(edit rng, layout.seat_tolerance),
  )
  var load = List<Lying>(), slots = [1, 1], tops = [Int.min_value(); 2]
  for _ in 0..rng.between(2, 6) {
    thickness = layout.thickness + within(edit rng, layout.thickness_tolerance)
    var undersides = [0, 0]
    for side in 0..2 {
      slots[side] += rng.choice([0, 0, 0, 1, 2, rng.below(5)]) else never
      undersides[side] = max(tops[side], seats.get(slots[side]) else return load)
      tops[side] = undersides[side] + thickness
    }

    // Nothing fits in a slot that's already full.
    if [0, 1].any(side => tops[side] > layout.seat(slots[side] + 1) - layout.seat_tolerance) {
      break
    }

    load.push(Lying { slots, undersides, thickness })
  }

  load
}

// The beam crosses the middle of each wafer, and sees shadows that touch as one.
fn sweep_of(layout: Layout, load: [Lying]) -> Sweep {
  var edges = List<Height>()
  for Lying { undersides: [left, right], thickness, .. } in load {
    unseen = (left - right).abs() * (100 - layout.beam_span) / 200
    (bottom, top) = (min(left, right) + unseen, max(left, right) - unseen + thickness)
    if edges.last() is some(last) and bottom <= last {
      edges[edges.size - 1] = Height(top)
    } else {
      edges.extend([Height(bottom), Height(top)])
    }
  }

  Sweep { edges }
}

fn expect_slants_blocked(layout: Layout, load: [Lying]) {
  shadows = layout.shadows(sweep_of(layout, load))
  for Lying { slots: [left, right], .. } in load {
    if left == right { continue }
    for slot in min(left, right)..=max(left, right) {
      expect layout.read_slot(shadows, slot).slot.is_blocked()
    }
  }
}

test "however wafers lie on each other, each slant blocks every slot from one side to the other" (
  beam_span: BeamSpan,
  seed: u32,
) {
  var rng = random.new(seed)
  for cassette in [standard, Layout { pitch: 6_350, thickness: 725 }, small] {
    for span in [10, 20, beam_span] {
      layout = Layout { ..cassette, slot_count: 12, beam_span: span }
      for _ in 0..50 { expect_slants_blocked(layout, any_load(edit rng, layout)) }
    }
  }
}
