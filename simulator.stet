// A simulated robot, which provides the Robot port. It knows where each wafer really is, and panics
// at any command that would damage one.

pub module

import random
import ./cassette { Height, Layout, Sweep }
import ./centering { Offset }
import ./disk { Disk }
import ./profile { Sample, highest_sample, lowest_sample }
import ./robot { Command, Holder, Level, Robot, Station }

// A wafer that's `across` a slot has its lower side there, and its upper side `climb` slots higher.
pub type Place = slot(Size) | across(Size) | blade | chuck | floor

pub data Wafer {
  place: Place,
  disk: Disk = Disk {},
  is_warped: Bool = false,  // A warped wafer never seals.

  // How far above its seat it lies in any slot, in micrometers, or below if this is negative. A
  // stack lies where the first of its wafers would.
  rise: F64 = 0.0,

  climb: Climb = 1,  // This only matters while it's `across` a slot.
}

pub type Climb = Size where it >= 1

pub type Trouble =
  | stall         // the call answers `fault`, having done nothing
  | lost_reply    // the call answers `fault`, having done its work
  | leak          // whatever is gripped loses its seal
  | slip          // the same, and the wafer falls when it's next moved
  | cling         // the wafer stays on the blade when that's next lowered
  | lost_sample   // the edge sensor drops its next sample
  | extra_sample  // the edge sensor repeats its next sample

type Vacuum = off | sealed | leaking | slipping
data Reach { station: Station, shift: Offset }

// The samples of the current spin that have been read.
data Spin { count: Size = 0, read: Size = 0 }

pub type Simulator {
  // Change these to load the cassette, or to move a wafer by hand.
  pub wafers: List<Wafer> = [],

  pub layout: Layout = Layout {},
  pub nominal_radius: F64 = 150_000.0,  // where the edge sensor reads 0
  pub edge_noise: F64 = 0.0,            // standard deviations, in micrometers
  pub beam_noise: F64 = 0.0,

  pub readonly call_count: Size = 0,  // of the port, so far

  troubles: Map<Int, Trouble> = Map(),  // by the number of the call
  rng: random.Rng,
  reach: Reach? = none,
  level: Level = :under,
  vacuums: [Vacuum; 2] = [:off; 2],
  spin: Spin = Spin {},
  pending: Trouble? = none,  // one that's waiting for the call that it affects
}

// The seed sets the sensors' noise.
pub fn Simulator.new(take wafers: List<Wafer>, seed: Int = 0) -> Simulator {
  Simulator { wafers, rng: random.new(seed) }
}

// Makes something go wrong at a later call of the port. The next one is 0.
pub fn Simulator.cause(edit self, trouble: Trouble, calls_from_now: Size) {
  @troubles[@call_count + calls_from_now] = trouble
}

pub Simulator is Robot {
  fn run(edit self, command: Command) -> Robot.run {
    trouble = @next_trouble()
    if trouble == :stall { return :fault }
    @obey(command)
    if trouble == :lost_reply { :fault } else { :done }
  }

  fn sweep(edit self, from: Height, to: Height) -> Robot.sweep {
    if @next_trouble() is some(:stall | :lost_reply) { return :fault }
    if @reach is not none { panic("the beam swept with the blade extended") }
    if @find(:blade) is not none { panic("the beam swept with a wafer on the blade") }
    :swept(@latch(from, to))
  }

  fn grip(edit self, holder: Holder) -> Robot.grip {
    trouble = @next_trouble()
    if trouble == :stall { return :fault }
    seals = @find(place_on(holder)) is some(at) and not @wafers[at].is_warped
    @vacuums[Int(holder)] = if seals { :sealed } else { :off }
    if trouble == :lost_reply { :fault } else if seals { :held } else { :open }
  }

  fn check_vacuum(edit self, holder: Holder) -> Robot.check_vacuum {
    if @next_trouble() is some(:stall | :lost_reply) { return :fault }
    is_held = @vacuums[Int(holder)] is :sealed and @find(place_on(holder)) is not none
    if is_held { :held } else { :lost }
  }

  fn read_edge(edit self) -> Robot.read_edge {
    if @next_trouble() is some(:stall | :lost_reply) { return :fault }
    @shake(:chuck)
    size = min(fifo_size, @spin.count - @spin.read)
    var samples = List<Sample>()
    disk = @find(:chuck).map(at => @wafers[at].disk)
    for k in @spin.read..@spin.read + size { samples.push(@sample(disk, k)) }
    @spin.read += size

    if size > 0 and @pending is some(:lost_sample | :extra_sample) {
      if @pending.take() == :lost_sample {
        samples.remove(0)
      } else {
        samples.insert(0, samples[0])
      }
    }

    :samples(samples)
  }
}

const fifo_size = 1_024

fn Simulator.next_trouble(edit self) -> Trouble? {
  @call_count += 1
  trouble = try @troubles.get(@call_count - 1)
  match trouble {
    :stall | :lost_reply => {}
    :cling | :lost_sample | :extra_sample => @pending = trouble
    :leak | :slip => for edit vacuum in @vacuums {
      if vacuum is :sealed {
        vacuum = if trouble is :leak { :leaking } else { :slipping }
      }
    }
  }

  trouble
}

fn Simulator.obey(edit self, command: Command) {
  match command {
    :reach(station, level, shift) => {
      @check_reach(station, level)
      @shake(:blade)
      (@reach, @level) = (Reach { station, shift }, level)
    }
    :lift => {
      Reach { station, shift } = @reach else panic("the blade was lifted outside a station")
      if station is :aligner and @vacuums[Int(Holder.chuck)] is not :off {
        panic("a wafer was lifted while the chuck held it")
      }

      @level = :over
      @hand_over(place_in(station), :blade, -shift.x, -shift.y)
    }
    :lower => {
      Reach { station, shift } = @reach else panic("the blade was lowered outside a station")
      if @vacuums[Int(Holder.blade)] is not :off { panic("a wafer was set down while it was held") }
      @level = :under

      // A warped wafer never clings. It would read just like an empty blade, so no driver could
      // tell.
      if @pending == :cling and @find(:blade) is some(at) and not @wafers[at].is_warped {
        @pending = none
      } else {
        @hand_over(:blade, place_in(station), shift.x, shift.y)
      }
    }
    :retract => if @reach.take() is not none { @shake(:blade) }
    :release(holder) => @vacuums[Int(holder)] = :off
    :spin(count) => {
      @start_chuck()
      @spin = Spin { count }
    }
    :turn(angle) => {
      @start_chuck()
      if @find(:chuck) is some(at) {
        @wafers[at].disk = @wafers[at].disk.turned(F64(angle) / 1_000.0)
      }
    }
  }
}

fn Simulator.check_reach(self, station: Station, level: Level) {
  if @reach is not none { panic("the arm moved with the blade extended") }
  if station is :slot(slot) {
    if slot >= @layout.slot_count { panic("the arm hit the cassette's frame") }
    if @wafers.any(
      wafer => wafer.place is :across(lower) and lower <= slot <= lower + wafer.climb
    ) {
      panic("the arm entered a slanted slot")
    }

    @check_clearance(slot)
  }

  inside = @wafers.count(wafer => wafer.place == place_in(station))
  if inside > 1 { panic("the arm entered a doubled slot") }
  if inside > 0 and level is :over { panic("the arm placed into an occupied station") }
  if level is :under and @find(:blade) is not none { panic("the arm picked with a full blade") }
}

// The arm needs a slot's wafer on its seat, and its neighbors out of the way. A wafer that's out by
// less than the beam could measure is let off, since no driver could tell.
fn Simulator.check_clearance(self, slot: Int) {
  allowed = F64(@layout.seat_tolerance) + 1.0 + 6.0 * @beam_noise
  thickest_pair = F64(2 * (@layout.thickness + @layout.thickness_tolerance))
  is_hit = (@stack_in(slot) is some(own) and own.bottom.abs() > allowed)
    or (@stack_in(slot + 1) is some(above) and above.bottom < -allowed)
    or (@stack_in(slot - 1) is some(below) and below.top > thickest_pair + allowed)
  if is_hit { panic("the arm hit a wafer that's off its seat") }
}

// The heights that a stack of flat wafers takes up, or that break the beam.
data Extent { bottom: F64, top: F64 }

// Returns a slot's stack with one more wafer on top. The first lies its `rise` above the seat.
fn stacked(stack: Extent?, wafer: Wafer, seat: F64) -> Extent {
  below = stack else Extent { bottom: seat + wafer.rise, top: seat + wafer.rise }
  Extent { ..below, top: below.top + wafer.disk.thickness }
}

// The heights here are from the slot's seat.
fn Simulator.stack_in(self, slot: Int) -> Extent? {
  var stack: Extent? = none
  for wafer in @wafers {
    if wafer.place is :slot(at) and at == slot { stack = stacked(stack, wafer, 0.0) }
  }

  stack
}

fn Simulator.start_chuck(edit self) {
  if @reach?.station == :aligner { panic("the chuck turned with the blade under it") }
  @shake(:chuck)
}

// The holder is moving, so its wafer needs vacuum to stay on.
fn Simulator.shake(edit self, holder: Holder) {
  at = @find(place_on(holder)) else return
  match @vacuums[Int(holder)] {
    :off => panic("a wafer was moved without vacuum")
    :slipping => @wafers[at].place = :floor
    :sealed | :leaking => {}
  }
}

fn Simulator.hand_over(edit self, from: Place, to: Place, x: Int, y: Int) {
  edit wafer = @wafers[@find(from) else return]
  wafer.place = to
  wafer.disk.x += F64(x)
  wafer.disk.y += F64(y)
}

fn Simulator.find(self, place: Place) -> Int? { @wafers.find_where(wafer => wafer.place == place) }

fn place_on(holder: Holder) -> Place {
  match holder {
    :blade => :blade
    :chuck => :chuck
  }
}

fn place_in(station: Station) -> Place {
  match station {
    :slot(slot) => :slot(slot)
    :aligner => :chuck
  }
}

// Like a real sensor, this reads the end of its range if the edge is beyond it, or isn't there.
fn Simulator.sample(edit self, on_chuck: Disk?, k: Int) -> Sample {
  disk = on_chuck else return lowest_sample
  distance = disk.edge_distance(F64(k) * 360.0 / F64(@spin.count))
  reading = distance - @nominal_radius + @edge_noise * @rng.normal()
  Sample(reading.round().to_int_clamped(lowest_sample, highest_sample))
}

fn Simulator.latch(edit self, from: Height, to: Height) -> Sweep {
  heights = @with_beam_noise(edges_of(@shadows()))
  Sweep {
    starts_broken: heights.count(height => height < from) % 2 == 1,
    edges: heights.filter(height => from <= height <= to).map(height => Height(height)),
  }
}

// There's a shadow for each slanted wafer and for each slot's stack, in no order.
fn Simulator.shadows(self) -> List<Extent> {
  var slants = List<Extent>(), stacks = Map<Int, Extent>()
  for wafer in @wafers {
    match wafer.place {
      :slot(slot) => stacks[slot] = stacked(stacks.get(slot), wafer, F64(@layout.seat(slot)))
      :across(slot) => slants.push(@shadow_of_slant(wafer, slot))
      :blade | :chuck | :floor => {}
    }
  }

  stacks.values() + slants
}

// The beam crosses the middle of the wafer, and misses as much of its rise at each side.
fn Simulator.shadow_of_slant(self, wafer: Wafer, slot: Int) -> Extent {
  (lower, upper) = (F64(@layout.seat(slot)), F64(@layout.seat(slot + wafer.climb)))
  unseen = (upper - lower) * F64(100 - @layout.beam_span) / 200.0
  Extent { bottom: lower + unseen, top: upper - unseen + wafer.disk.thickness }
}

// Where the beam is broken and restored, from the bottom up. Shadows that touch are seen as one.
fn edges_of(shadows: [Extent]) -> List<F64> {
  var edges = List<F64>()
  for Extent { bottom, top } in shadows.sorted_by(shadow => shadow.bottom) {
    if edges.last() is some(last) and bottom <= last {
      edges[edges.size - 1] = max(last, top)
    } else {
      edges.extend([bottom, top])
    }
  }

  edges
}

// Noise can swap two edges that are close, but the counter only rises.
fn Simulator.with_beam_noise(edit self, edges: [F64]) -> List<Int> {
  var heights = List<Int>()
  for edge in edges {
    heights.push((edge + @beam_noise * @rng.normal()).round().to_int_clamped())
  }

  heights.sort()
  heights
}
