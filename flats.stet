// Wafers that have flats in place of a notch. Lengths are in micrometers.

part of centering

// How long a flat may be, straight from end to end.
pub data FlatLength { nominal: u32, tolerance: u32 }

fn FlatLength.shortest(self) -> Int { Int(@nominal) - @tolerance }
fn FlatLength.longest(self) -> Int { Int(@nominal) + @tolerance }

// A good wafer has one primary, and one secondary or none.
pub data Flats { primary: FlatLength, secondary: FlatLength }

// Whether a wafer of this radius may be described as having these flats. Length alone has to tell
// the two apart, and a secondary has to stand out from an uneven edge.
pub fn Flats.suit(self, radius: u32, roundness: u16) -> Bool {
  claim never panics

  // Half of the shortest secondary has to be longer than half of a chord that's just twice as deep
  // as the roundness.
  (shortest, depth) = (i128(@secondary.shortest()), 2 * i128(roundness))
  @secondary.longest() < @primary.shortest()
    and @primary.longest() <= radius
    and shortest > 0
    and depth < radius
    and shortest * shortest > 4 * depth * (2 * i128(radius) - depth)
}
