// Starts the driver on given heights, and looks at its map, its record and what it then refuses.
// cassette.tests has the tests of the classifier by itself.

import wafer { Driver, Fault, Placement, Refusal, Setup }
import ../cassette { Height, Layout, Slot, Sweep }
import ../disk { Disk }
import ../ledger
import ../robot { Robot }
import ../simulator { Simulator, Wafer }

const standard = Layout { slot_count: 6 }
const narrow_beam = Layout { ..standard, beam_span: 10 }
const small = Layout { ..standard, pitch: 4_760, thickness: 525, thickness_tolerance: 100 }

with Robot = Simulator.new([])

fn latch_next(edges: [Height]) { Robot.sweep.answer_next(:swept(Sweep { edges })) }

fn start_with(layout: Layout, edges: [Height]) -> Driver {
  latch_next(edges)
  Driver.start(Setup { layout })
}

// The slots above the named ones are empty. Wafer n is certain, and in slot `homes[n]`.
fn expect_record(driver: Driver, slots: [Slot], homes: [Size]) {
  above = List.filled(driver.setup.layout.slot_count - slots.size, Slot.empty)
  expect driver.ledger.slots() == slots + above
  expect driver.ledger.wafers == homes.map(slot => ledger.Wafer { location: :slot(slot) })
}

fn expect_map(layout: Layout, edges: [Height], slots: [Slot], homes: [Size]) {
  expect_record(start_with(layout, edges), slots, homes)
}

// Wafers that sit high or low.

// There's a wafer in each of slots 0, 1 and 2, and the middle one is 0.6 mm low.
const one_bowed: List<Height> = [44_000, 44_775, 53_400, 54_175, 64_000, 64_775]

test "a low wafer is recorded in its own slot, and the slot below is unclear" {
  expect_map(Layout {}, one_bowed, [:unclear, :unclear, :single], [0, 1, 2])
  expect_map(Layout {}, [53_400, 54_175], [:unclear, :unclear], [1])
  expect_map(Layout {}, [44_000, 45_550, 53_400, 54_175], [:doubled, :unclear], [0, 0, 1])
  expect_map(Layout {}, [48_000, 50_775, 63_400, 64_175], [:slanted, :slanted, :unclear], [0, 2])
}

test "a wafer is in the same slot on either side of the seat's tolerance" {
  expect_map(Layout {}, [44_000, 44_775, 53_500, 54_275], [:single, :single], [0, 1])
  expect_map(Layout {}, [44_000, 44_775, 53_499, 54_274], [:unclear, :unclear], [0, 1])
}

test "a high wafer is recorded in its own slot, and the slot above is unclear" {
  expect_map(
    Layout {},
    [44_000, 44_775, 56_000, 56_775, 64_000, 64_775],
    [:single, :unclear, :unclear],
    [0, 1, 2],
  )
}

test "a cassette that sits low has each wafer recorded in its own slot" {
  edges = List.filled_by(50, i => Height(43_400 + i / 2 * 10_000 + i % 2 * 775))
  expect_map(Layout {}, edges, List.filled(25, Slot.unclear), List.filled_by(25, n => Size(n)))
}

test "a cassette that sits low has both wafers of a pair recorded in their own slot" {
  expect_map(
    Layout {},
    [43_400, 44_175, 53_400, 54_950, 63_400, 64_175],
    [:unclear, :doubled, :unclear],
    [0, 1, 1, 2],
  )
}

test "a halt ends in a cassette that has a low wafer" {
  Robot.wafers = List.filled_by(3, slot => Wafer { place: :slot(slot) })
  var driver = start_with(Layout {}, one_bowed)
  Robot.cause(:slip, 3)
  expect driver.pick(2) fails Fault.vacuum_lost

  Robot.wafers[2].place = :slot(2)
  latch_next(one_bowed)
  driver.recover(:in_slot(2))
  expect_record(driver, [:unclear, :unclear, :single], [0, 1, 2])
}

// Stacks.

test "with the default beam, a seated pair or three wafers of 775 block only their own slot" {
  expect_map(standard, [54_500, 56_350], [:empty, :doubled], [1, 1])
  expect_map(standard, [54_000, 56_325], [:empty, :doubled], [1, 1, 1])
  expect_map(small, [48_760, 50_010], [:empty, :doubled], [1, 1])
}

test "a stack of three that sits a little low is in the way of both its neighbors" {
  expect_map(standard, [53_725, 56_050], [:unclear, :doubled, :unclear], [1, 1, 1])
  expect_map(standard, [53_726, 56_051], [:empty, :doubled], [1, 1, 1])
}

test "in the 100 mm cassette, a seated stack of three is in the way of the slot above" {
  expect_map(small, [53_520, 55_095], [:empty, :empty, :doubled, :unclear], [2, 2, 2])
}

test "a shadow is thick from the thinnest wafer and the beam's share of the pitch" {
  expect_map(narrow_beam, [54_000, 55_624], [:empty, :doubled], [1, 1])
  expect_map(narrow_beam, [54_000, 55_625], [:empty, :doubled, :unclear], [1, 1])
}

// Slants that rest on their seats.

test "a gentle slant blocks only its own slots" {
  expect_map(standard, [58_000, 60_775], [:empty, :slanted, :slanted], [1])
}

test "a wafer that slants over five slots blocks them all, and is recorded in the lowest" {
  expect_map(standard, [60_000, 68_775], List.filled(5, Slot.slanted), [0])
}

test "the same shadow is a gentler slant if the beam crosses more of the wafer" {
  wide = Layout { ..standard, beam_span: 60 }
  expect_map(wide, [56_000, 62_775], [:empty, :slanted, :slanted], [1])
}

test "nothing is placed in a slot that holds the high side of a steep slant" {
  // In this cassette of 200 mm wafers, one has its sides in slots 2 and 4. The beam crosses a fifth
  // of it, as the simulator's does.
  layout = Layout { pitch: 6_350, thickness: 725 }
  Robot.layout = layout
  Robot.wafers = [Wafer { place: :slot(0) }]
  var driver = start_with(layout, [44_000, 44_725, 61_780, 65_045])
  _ = driver.pick(0)
  expect driver.place(each(2, 3, 4)) fails Refusal.slot_blocked
}

test "nothing is placed in a slot that a wafer slants over, though its shadow is far from it" {
  Robot.layout = standard
  Robot.wafers = [Wafer { place: :across(0), climb: 3 }, Wafer { place: :slot(5) }]
  var driver = Driver.start(Setup { layout: standard })
  expect Robot.sweep.calls[0].result == :swept(Sweep { edges: [56_000, 62_775, 94_000, 94_775] })
  expect_record(driver, [:slanted, :slanted, :slanted, :slanted, :empty, :single], [0, 5])

  _ = driver.pick(5)
  calls = Robot.call_count
  expect driver.place(each(0, 3)) fails Refusal.slot_blocked
  expect Robot.call_count == calls
  driver.place(4)
  expect Robot.wafers[1].place == :slot(4)
}

// Slants that lie on other wafers, which the simulator's never do.

test "a flat wafer isn't lifted from under a slant that rests on it" {
  Robot.layout = small
  Robot.wafers = [Wafer { place: :slot(1) }, Wafer { place: :across(1), climb: 2 }]
  var driver = start_with(small, [49_060, 49_585, 53_183, 55_507])
  expect driver.ledger.slots() == [:empty, :unclear, :doubled, :unclear, :empty, :empty]

  calls = Robot.call_count
  expect driver.pick(1) fails Refusal.slot_blocked
  expect driver.center_all(90_000).placements == []
  expect Robot.call_count == calls
}

test "a flawed wafer isn't set aside under two wafers that slant together" {
  Robot.layout = small
  Robot.wafers = List.filled(2, Wafer { place: :across(1), climb: 2 })
  Robot.wafers.push(Wafer { place: :slot(5), disk: Disk { notch_depth: 0.0 } })
  var driver = start_with(small, [53_048, 56_002, 67_800, 68_325])
  expect driver.ledger.slots() == [:empty, :unclear, :doubled, :unclear, :empty, :single]
  expect driver.center_all(90_000, [1]).placements
    is [Placement { slot: 5, outcome: :flawed(:no_notch), moved_to: none, .. }]
  expect Robot.wafers[2].place == :slot(5)
}

test "with a narrow beam, a slant that lies on another wafer blocks the slots of both its sides" {
  expect_map(
    narrow_beam,
    [54_200, 54_975, 63_626, 66_324],
    [:empty, :unclear, :doubled, :unclear],
    [1, 2, 2, 2],
  )

  // A slant from slot 1 to 3 lies on one from 1 to 2, and a third wafer lies on it in slot 3.
  edges: List<Height> = [58_611, 60_473, 63_586, 66_342, 74_491, 75_352]
  expect_map(narrow_beam, edges, [:empty, :slanted, :slanted, :unclear], [1, 2, 2, 2, 2, 3])
}
