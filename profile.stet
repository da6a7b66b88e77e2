// Boils one turn of edge samples down to a few totals for each degree, as the samples arrive. Each
// sample is read once and never stored. The totals are exact, and are all that the fit needs.

pub module

// How far the wafer's edge is beyond its nominal radius, in micrometers from the chuck's axis.
pub type Sample = i16

// The samples in one turn, which the chuck's 32-bit encoder spaces evenly. With fewer than four in
// a degree, a standard notch could fall between two of them.
pub type SampleCount = Int where 1_440 <= it < 1 << 32

pub const sector_count = 360

// The totals of one degree's samples. `moment` weighs each sample by its position in the sector,
// from 0, which is what places the notch more finely than a degree.
pub data Sector {
  sum: Int = 0,
  moment: Int = 0,
  lowest: Sample = 32_767,
  highest: Sample = -32_768,
}

pub data TooManySamples {}

TooManySamples is Shown {
  fn text(self) -> Text { "there are more edge samples than fit in one turn" }
}

// Sample k is in the direction k / sample_count of a turn, counterclockwise from the x axis.
pub type Profile {
  pub readonly sample_count: SampleCount,
  pub readonly received: Size = 0,
  pub readonly sectors: [Sector; sector_count] = [Sector {}; sector_count],
} where received <= sample_count

pub fn Profile.new(sample_count: SampleCount) -> Profile { Profile { sample_count } }

pub fn Profile.is_complete(self) -> Bool { @received == @sample_count }

// The number of a sector's first sample.
pub fn Profile.start_of(self, sector: Int) -> Int {
  require 0 <= sector <= sector_count

  (sector * @sample_count + sector_count - 1) / sector_count
}

// Takes the next samples of the turn. How they're cut into chunks makes no difference.
pub simd fn Profile.add(edit self, samples: [Sample]) fails TooManySamples {
  claim fails == (old @received + samples.size > @sample_count)
  claim if succeeds { @received == old @received + samples.size } else { self == old self }
  claim @sample_count == old @sample_count
  claim never allocates

  if samples.size > @sample_count - @received { fail TooManySamples {} }

  first = @received
  end = first + samples.size
  for sector in first * sector_count / @sample_count..sector_count {
    start = @start_of(sector)
    if start >= end { break }
    stop = min(@start_of(sector + 1), end)
    for at in max(start, first)..stop by longest_run {
      run = samples[at - first..min(at + longest_run, stop) - first]
      @sectors[sector].add_run(run, at - start)
    }
  }

  @received = end
}

// A run this long can be added up in 32-bit lanes: 2^15 * (0 + 1 + … + 255) is under 2^30.
const longest_run = 256

inline fn Sector.add_run(edit self, run: [Sample], position: Int) {
  require run.size <= longest_run

  var sum: i32 = 0, moment: i32 = 0, lowest = @lowest, highest = @highest
  for i, sample in run {
    sum += i32(sample)
    moment += i32(sample) * i32(i)
    lowest = min(lowest, sample)
    highest = max(highest, sample)
  }

  self = Sector { sum: @sum + sum, moment: @moment + moment + position * sum, lowest, highest }
}
