fn sample() -> Ledger {
  Ledger.new([
    Reading { slot: :single, wafer_count: 1 },
    Reading { slot: :empty, wafer_count: 0 },
    Reading { slot: :doubled, wafer_count: 2 },
    Reading { slot: :slanted, wafer_count: 1 },
    Reading { slot: :slanted, wafer_count: 0 },
  ])
}

test "every wafer that the beam saw has an entry, even in a blocked slot" {
  ledger = sample()
  expect ledger.wafers.map(wafer => wafer.location) == [:slot(0), :slot(2), :slot(2), :slot(3)]
  expect ledger.slots() == [:single, :empty, :doubled, :slanted, :slanted]
  expect ledger.uncertain_wafer() is none
}

test "the slots follow the wafers" {
  var ledger = sample()
  ledger.record(0, Wafer { location: :arm, is_uncertain: true })
  expect ledger.slots()[..2] == [:empty, :empty]
  expect ledger.wafer_at(:arm) == 0 and ledger.uncertain_wafer() == 0

  ledger.record(0, Wafer { location: :slot(1) })
  expect ledger.slots()[..2] == [:empty, :single]
  expect ledger.wafer_at(:arm) is none and ledger.uncertain_wafer() is none
}
