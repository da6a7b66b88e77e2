// Finds a wafer's offset, and its notch or its flats, from the profile of one turn. Lengths are in
// micrometers. This file has the types and calls that a user needs, and the parts do the work.

pub module

// What every fit works with.
part centering/geometry, centering/spots

// The fit of a notched wafer, and of one with flats.
part centering/notch, centering/notch_claims
part centering/flats, centering/outline

// Which flaw a refused wafer is given.
part centering/flaws

import math { tau }
import ./profile { Profile, Sector, Strips, highest_sample, lowest_sample, sector_count }

// In thousandths of a degree, counterclockwise from the x axis.
pub type Angle = Int where 0 <= it < 360_000

pub data Offset { x: i32 = 0, y: i32 = 0 }

// What a good wafer looks like. The defaults are for one of 300 mm with a standard notch.
//
// The `where` keeps a stray sample from passing for the notch. It also keeps the notch and the
// offset small beside the wafer, since otherwise the edge is no longer a sinusoid. A wafer with
// `flats` has no notch, so the notch's sizes then play no part.
//
// A wider `notch_width` makes the notch's direction less accurate, by as much as README.md gives.
// That also gives the least depth that's always found, which is well over half of `notch_depth`,
// since a notch's tip can fall between two samples.
pub data Shape {
  radius: u32 = 150_000,
  radius_tolerance: u16 = 500,
  notch_width: u16 = 3_500,  // the widest that a notch may be, however deep it is
  notch_depth: u16 = 1_000,  // the usual depth; the deepest sample has to be half to twice this
  roundness: u16 = 100,  // how far any other sample may stray from the circle, noise included
  max_offset: u16 = default_max_offset,  // the most that the arm can correct
  flats: Flats? = none,
}
  where match flats {
    none => is_small_offset(max_offset, radius)
      and 2 * Int(roundness) < notch_depth
      and 0 < 4 * Int(notch_width) <= radius
    some(described) => described.suit(radius, roundness, max_offset)
  }

const default_max_offset: u16 = 5_000

inline fn is_small_offset(max_offset: u16, radius: u32) -> Bool { 5 * Int(max_offset) <= radius }

pub data Fit {
  offset: Offset,  // of the wafer's center from the chuck's axis
  notch: Angle,    // or the primary flat's direction, seen from the wafer's center
  radius: Int,
  flats: FoundFlats? = none,  // none for a notched wafer
}

// Why a wafer couldn't be centered.
pub type Flaw = too_far_off | wrong_size | no_notch | bad_edge | no_primary_flat | wrong_kind

Flaw is Shown {
  fn text(self) -> Text {
    match self {
      :too_far_off => "the wafer is too far off center"
      :wrong_size => "the wafer is the wrong size"
      :no_notch => "the wafer has no notch"
      :bad_edge => "the wafer's edge is chipped, dirty or out of round"
      :no_primary_flat => "the wafer has no primary flat"
      :wrong_kind => "the wafer is the wrong kind, or is face down"
    }
  }
}

pub fn fit(profile: Profile, shape: Shape) -> Fit fails Flaw {
  require profile.is_complete()

  claim never allocates
  claim if succeeds { is_as_described(result, shape) }
  claim if succeeds {
    match shape.flats {
      none => fit_notched(profile, shape) returns found and result == found
      some(flats) => fit_with_flats(profile, shape, flats) returns found and result == found
    }
  }

  match shape.flats {
    none => fit_notched(profile, shape)
    some(flats) => fit_with_flats(profile, shape, flats)
  }
}

// The chuck turns counterclockwise by `turn`, and the blade then picks the wafer up `shift` away
// from the chuck's axis, which is where the turn has left its center.
pub data Correction { fit: Fit, turn: Angle, shift: Offset }

pub fn Fit.correction(self, wanted_notch: Angle) -> Correction {
  claim (@notch + result.turn) % 360_000 == wanted_notch
  claim result.fit == self and result.shift == @offset.turned(result.turn)

  turn = (wanted_notch - @notch).floor_mod(360_000)
  Correction { fit: self, turn, shift: @offset.turned(turn) }
}

fn Offset.turned(self, angle: Angle) -> Offset {
  to = Direction.of(F64(angle) * (degree / 1_000.0))
  (x, y) = (F64(@x), F64(@y))
  Offset { x: i32(rounded(x * to.cos - y * to.sin)), y: i32(rounded(x * to.sin + y * to.cos)) }
}
