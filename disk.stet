// The exact shape of a simulated wafer. It shares no arithmetic with the fit that it tests.

pub module

// Lengths are in micrometers, and angles in degrees counterclockwise from the x axis. The wafer's
// center is at (x, y) from the center of whatever holds it.
pub data Disk {
  x: F64 = 0.0,
  y: F64 = 0.0,
  notch: F64 = 0.0,            // the notch's direction, seen from the wafer's center
  notch_depth: F64 = 1_000.0,  // of a right-angled V, or 0 for no notch
  radius: F64 = 150_000.0,
  thickness: F64 = 775.0,
  chip: Chip? = none,
  flats: List<Flat> = [],
}

// A straight cut across the edge, which faces `from_notch` degrees counterclockwise from the notch.
// For a wafer with flats alone, set `notch_depth` to 0, and let `notch` be the primary's direction.
pub data Flat { from_notch: F64 = 0.0, length: F64 }

// A piece with square sides that's missing from the edge. Its middle is `from_notch` degrees
// counterclockwise from the notch, seen from the wafer's center. Its depth is from the edge as it
// would have been there.
pub data Chip { from_notch: F64, width: F64 = 1_000.0, depth: F64 = 1_000.0 }

// Returns the disk after its holder has turned counterclockwise.
pub fn Disk.turned(self, degrees: F64) -> Disk {
  (sin, cos) = (degrees.to_radians().sin(), degrees.to_radians().cos())
  Disk {
    ..self,
    x: @x * cos - @y * sin,
    y: @x * sin + @y * cos,
    notch: (@notch + degrees).floor_mod(360.0),
  }
}

// How far a ray from the holder's center runs before it leaves the wafer.
pub fn Disk.edge_distance(self, degrees: F64) -> F64 {
  // This turns the ray onto the x axis.
  seen = @turned(-degrees)
  min(seen.x_of_rim(), min(seen.x_of_notch(), seen.x_of_chip()))
}

// Where the x axis would leave the wafer if it had no notch or chip.
fn Disk.x_of_rim(self) -> F64 {
  var rim = @x + (@radius * @radius - @y * @y).sqrt()
  for flat in @flats {
    angle = (@notch + flat.from_notch).to_radians()
    if angle.cos() <= 0.0 { continue }
    from_center = (@radius * @radius - flat.length * flat.length / 4.0).sqrt()
    rim = min(rim, @x + (from_center + @y * angle.sin()) / angle.cos())
  }

  rim
}

// Where the x axis enters the notch, which is once it has crossed the lines of both walls.
fn Disk.x_of_notch(self) -> F64 {
  notch = @notch.to_radians()
  if @notch_depth <= 0.0 or notch.cos() < 0.9 { return F64.infinity() }
  tip_x = @x + (@radius - @notch_depth) * notch.cos()
  tip_y = @y + (@radius - @notch_depth) * notch.sin()
  left_wall = tip_x + tip_y * (@notch + 45.0).to_radians().tan()
  right_wall = tip_x + tip_y * (@notch - 45.0).to_radians().tan()
  max(left_wall, right_wall)
}

// Where the x axis enters the chip, through its floor or through a wall that it's heading for.
fn Disk.x_of_chip(self) -> F64 {
  chip = @chip else return F64.infinity()
  angle = (@notch + chip.from_notch).to_radians()
  (sin, cos) = (angle.sin(), angle.cos())
  if cos < 0.9 { return F64.infinity() }

  edge = Disk { ..self, x: 0.0, y: 0.0, notch: -chip.from_notch }.x_of_rim()
  floor = @x + (edge - chip.depth + @y * sin) / cos
  aside = (floor - @x) * sin + @y * cos
  to_wall = aside.abs() - chip.width / 2.0
  if to_wall <= 0.0 { return floor }
  if aside * sin < 0.0 { floor + to_wall / sin.abs() } else { F64.infinity() }
}
