// Records where each wafer is. A wafer's number is its position in `wafers`, and never changes.

pub module

import ./cassette { Reading, Slot }

// A wafer is `removed` once a person has taken it away.
pub type Location = slot(Size) | arm | aligner | removed

// If a wafer is uncertain, its location is the last one that was confirmed.
pub data Wafer { location: Location, is_uncertain: Bool = false }

// Each wafer has one entry with one location. What a usable slot holds is worked out from those
// entries, so there's no second record that could disagree with them.
pub type Ledger { pub readonly mapped: List<Slot>, pub readonly wafers: List<Wafer> }
  // Two wafers are only ever in one place if the beam found them so, or both have been taken away.
  claim every i, one in @wafers {
    every j, other in @wafers {
      i == j or one.location != other.location or is_shared(@mapped, one.location)
    }
  }

spec fn is_shared(mapped: [Slot], location: Location) -> Bool {
  location is :removed
    or (location is :slot(slot) and slot < mapped.size and mapped[slot].is_blocked())
}

// Numbers the wafers from the bottom of the cassette.
pub fn Ledger.new(readings: [Reading]) -> Ledger {
  claim result.mapped == readings.map(reading => reading.slot)
  claim every slot, reading in readings { result.slot(slot) == reading.slot }
  claim every slot, reading in readings { result.count_at(:slot(slot)) == reading.wafer_count }
  claim every wafer in result.wafers {
    not wafer.is_uncertain and wafer.location is :slot(slot) and slot < readings.size
  }

  var wafers = List<Wafer>()
  for slot, reading in readings {
    invariant every wafer in wafers {
      not wafer.is_uncertain and wafer.location is :slot(at) and at < slot
    }

    invariant every at in 0..slot {
      wafers.count(wafer => wafer.location == :slot(at)) == readings[at].wafer_count
    }

    wafers.grow_by(reading.wafer_count, Wafer { location: :slot(slot) })
  }

  Ledger { mapped: readings.map(reading => reading.slot), wafers }
}

pub fn Ledger.slot_count(self) -> Size { @mapped.size }

// What a slot holds now.
pub fn Ledger.slot(self, slot: Size) -> Slot {
  require slot < @mapped.size

  claim if @mapped[slot].is_blocked() { result == @mapped[slot] }
  claim (result is :empty)
    == (not @mapped[slot].is_blocked() and every wafer in @wafers { wafer.location != :slot(slot) })

  if @mapped[slot].is_blocked() { return @mapped[slot] }
  if @wafer_at(:slot(slot)) is none { :empty } else { :single }
}

pub fn Ledger.slots(self) -> List<Slot> { List.filled_by(@slot_count(), slot => @slot(slot)) }

// What a sweep should show now.
internal fn Ledger.readings(self) -> List<Reading> {
  List.filled_by(@slot_count(), slot => Reading {
    slot: @slot(slot),
    wafer_count: @count_at(:slot(slot)),
  })
}

// The number of the first wafer at a location.
pub fn Ledger.wafer_at(self, location: Location) -> Size? {
  claim (result is none) == every wafer in @wafers { wafer.location != location }
  claim if result is some(number) {
    number < @wafers.size and @wafers[number].location == location
  }

  @wafers.find_where(wafer => wafer.location == location)
}

pub fn Ledger.count_at(self, location: Location) -> Size {
  @wafers.count(wafer => wafer.location == location)
}

pub fn Ledger.uncertain_wafer(self) -> Size? { @wafers.find_where(wafer => wafer.is_uncertain) }

internal fn Ledger.record(edit self, number: Size, wafer: Wafer) {
  require number < @wafers.size
  proved require wafer.location is :removed
    or every i, other in @wafers { i == number or other.location != wafer.location }

  claim @mapped == old @mapped and only_changed(old @wafers, @wafers, number)
  claim @wafers[number] == wafer

  @wafers[number] = wafer
}

// No wafer was added or dropped, and all but this one have the entry that they had.
pub spec fn only_changed(before: [Wafer], after: [Wafer], number: Int) -> Bool {
  after.size == before.size and every i, wafer in before { i == number or after[i] == wafer }
}
