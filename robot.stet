// The hardware that the driver commands: an arm with a vacuum blade and a mapping beam, and an
// aligner with a vacuum chuck and an edge sensor. Provide this port for your machine, or use the
// simulator.
//
// The arm and the aligner share one frame. Its x axis points from the chuck's axis to the edge
// sensor, and its y axis is a quarter turn counterclockwise from that, seen from above.

pub module

import ./cassette { Height, Sweep }
import ./centering { Angle, Offset }
import ./profile { Sample, SampleCount }

pub type Station = slot(Size) | aligner
pub type Holder = blade | chuck

// The blade goes in under a station's seat to pick, and over it to place.
pub type Level = under | over

pub type Command =
  | reach(Station, Level, Offset)  // extends the blade's center to this offset from the station's
  | lift                           // raises the blade from under the seat to over it
  | lower
  | retract            // does nothing if the blade is already back
  | release(Holder)    // turns the vacuum off
  | spin(SampleCount)  // starts one clockwise turn of the chuck, sampling the edge
  | turn(Angle)        // turns the chuck counterclockwise

// Every operation but a spin returns once the hardware has finished. How long that may take depends
// on the machine, so the provider keeps the time, and answers `fault` if it runs out.
pub port Robot {
  run(command: Command) within forever -> done | fault

  // Raises the beam past the slots, with the blade retracted.
  sweep(from: Height, to: Height) within forever -> swept(Sweep) | fault

  // Turns the vacuum on and waits for a seal. If none forms, it turns the vacuum off again.
  grip(holder: Holder) within forever -> held | open | fault

  // Answers `held` only if the seal has been unbroken since the grip.
  check_vacuum(holder: Holder) within forever -> held | lost | fault

  // Waits for more of the spin's samples. Once all have been read and the chuck has stopped, where
  // it started, this returns an empty list. A fault can leave samples unread, so each spin has to
  // drop any that are left from the one before.
  read_edge() within forever -> samples(List<Sample>) | fault
}
