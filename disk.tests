// Whether a point, in the holder's frame, is where the chip was taken from.
fn is_in_chip(disk: Disk, chip: Chip, x: F64, y: F64) -> Bool {
  point = Disk { x: x - disk.x, y: y - disk.y }.turned(-disk.notch - chip.from_notch)
  point.x >= disk.radius - chip.depth and point.y.abs() <= chip.width / 2.0
}

test "a ray leaves a chipped wafer where it first meets the chip, or else at the rim" {
  chip = Chip { from_notch: 10.0 }
  whole = Disk { x: each(0.0, 4_000.0), y: each(0.0, -3_000.0), notch: 20.0 }
  var hits = 0
  for step in 2_700..3_300 {
    degrees = F64(step) / 100.0
    (sin, cos) = (degrees.to_radians().sin(), degrees.to_radians().cos())
    (edge, rim) = (Disk { ..whole, chip }.edge_distance(degrees), whole.edge_distance(degrees))
    expect not is_in_chip(whole, chip, (edge - 0.1) * cos, (edge - 0.1) * sin)
    if edge == rim { continue }
    expect is_in_chip(whole, chip, (edge + 0.1) * cos, (edge + 0.1) * sin)
    hits += 1
  }

  // A millimeter is 0.38 degrees.
  expect 37 <= hits <= 41
}
