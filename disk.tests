// Whether a point, in the holder's frame, is where the chip was taken from.
fn is_in_chip(disk: Disk, chip: Chip, x: F64, y: F64) -> Bool {
  point = Disk { x: x - disk.x, y: y - disk.y }.turned(-disk.notch - chip.from_notch)
  point.x >= disk.radius - chip.depth and point.y.abs() <= chip.width / 2.0
}

test "a ray leaves a chipped wafer where it first meets the chip, or else at the rim" {
  chip = Chip { from_notch: 10.0 }
  whole = Disk { x: each(0.0, 4_000.0), y: each(0.0, -3_000.0), notch: 20.0 }
  var hits = 0
  for step in 2_700..3_300 {
    degrees = F64(step) / 100.0
    (sin, cos) = (degrees.to_radians().sin(), degrees.to_radians().cos())
    (edge, rim) = (Disk { ..whole, chip }.edge_distance(degrees), whole.edge_distance(degrees))
    expect not is_in_chip(whole, chip, (edge - 0.1) * cos, (edge - 0.1) * sin)
    if edge == rim { continue }
    expect is_in_chip(whole, chip, (edge + 0.1) * cos, (edge + 0.1) * sin)
    hits += 1
  }

  // A millimeter is 0.38 degrees.
  expect 37 <= hits <= 41
}

test "a flat runs straight from end to end, square to its direction from the wafer's center" {
  // This flat is 40 mm from the center, and faces along the y axis.
  flats: List<Flat> = [Flat { from_notch: 60.0, length: 60_000.0 }]
  disk = Disk {
    x: each(0.0, 4_000.0),
    y: -3_000.0,
    notch: 30.0,
    notch_depth: 0.0,
    radius: 50_000.0,
    flats,
  }

  for step in 0..720 {
    degrees = F64(step) / 2.0
    edge = disk.edge_distance(degrees)
    (x, y) =
      (edge * degrees.to_radians().cos() - disk.x, edge * degrees.to_radians().sin() - disk.y)
    if y > 0.0 and x.abs() < 30_000.0 {
      expect y.is_near(40_000.0, 0.001)
    } else {
      expect x.hypot(y).is_near(50_000.0, 0.001)
    }
  }
}

test "a chip in a flat is as deep as it says, from the flat" {
  disk = Disk {
    notch: 30.0,
    notch_depth: 0.0,
    radius: 50_000.0,
    chip: Chip { from_notch: 60.0, depth: 500.0 },
    flats: [Flat { from_notch: 60.0, length: 60_000.0 }],
  }

  expect disk.edge_distance(90.0).is_near(39_500.0, 0.001)
  expect disk.turned(10.0).edge_distance(100.0).is_near(39_500.0, 0.001)
}
