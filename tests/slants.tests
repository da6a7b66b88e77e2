// Maps cassettes in which a slanted wafer lies on another wafer, so that their shadows may run
// together. A simulated slant always rests on its seats, so the heights are given here.

import wafer { Driver, Placement, Refusal, Setup }
import ../cassette { Height, Layout, Slot, Sweep }
import ../disk { Disk }
import ../robot { Robot }
import ../simulator { Simulator, Wafer }

const standard = Layout { slot_count: 6 }
const narrow_beam = Layout { ..standard, beam_span: 10 }
const small = Layout { ..standard, pitch: 4_760, thickness: 525, thickness_tolerance: 100 }

with Robot = Simulator.new([])

fn start_with(layout: Layout, edges: [Height]) -> Driver {
  Robot.sweep.answer_next(:swept(Sweep { edges }))
  Driver.start(Setup { layout })
}

// The slots above the named ones are empty.
fn expect_map(layout: Layout, edges: [Height], slots: [Slot]) {
  expect start_with(layout, edges).ledger.slots() == slots + List.filled(6 - slots.size, Slot.empty)
}

test "a flat wafer isn't lifted from under a slant that rests on it" {
  Robot.layout = small
  Robot.wafers = [Wafer { place: :slot(1) }, Wafer { place: :across(1), climb: 2 }]
  var driver = start_with(small, [49_060, 49_585, 53_183, 55_507])
  expect driver.ledger.slots() == [:empty, :unclear, :doubled, :unclear, :empty, :empty]

  calls = Robot.call_count
  expect driver.pick(1) fails Refusal.slot_blocked
  expect driver.center_all(90_000).placements == []
  expect Robot.call_count == calls
}

test "a flawed wafer isn't set aside under two wafers that slant together" {
  Robot.layout = small
  Robot.wafers = List.filled(2, Wafer { place: :across(1), climb: 2 })
  Robot.wafers.push(Wafer { place: :slot(5), disk: Disk { notch_depth: 0.0 } })
  var driver = start_with(small, [53_048, 56_002, 67_800, 68_325])
  expect driver.ledger.slots() == [:empty, :unclear, :doubled, :unclear, :empty, :single]
  expect driver.center_all(90_000, [1]).placements
    is [Placement { slot: 5, outcome: :flawed(:no_notch), moved_to: none, .. }]
  expect Robot.wafers[2].place == :slot(5)
}

test "with a narrow beam, a slant that lies on another wafer blocks the slots of both its sides" {
  expect_map(narrow_beam, [54_200, 54_975, 63_626, 66_324], [:empty, :unclear, :doubled, :unclear])

  // A slant from slot 1 to 3 lies on one from 1 to 2, and a third wafer lies on it in slot 3.
  edges: List<Height> = [58_611, 60_473, 63_586, 66_342, 74_491, 75_352]
  expect_map(narrow_beam, edges, [:empty, :slanted, :slanted, :unclear])
}

test "a shadow is thick from the thinnest wafer and the beam's share of the pitch" {
  expect_map(narrow_beam, [54_000, 55_624], [:empty, :doubled])
  expect_map(narrow_beam, [54_000, 55_625], [:empty, :doubled, :unclear])
}

test "with the default beam, a seated pair or three wafers of 775 block only their own slot" {
  expect_map(standard, [54_500, 56_350], [:empty, :doubled])
  expect_map(standard, [54_000, 56_325], [:empty, :doubled])
  expect_map(small, [48_760, 50_010], [:empty, :doubled])
}
