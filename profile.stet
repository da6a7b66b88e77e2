// Boils one turn of edge samples down to a few totals for each degree, as the samples arrive. Each
// sample is read once and never stored. The totals are exact, and are all that the fit needs.

pub module

// How far the wafer's edge is beyond its nominal radius, in micrometers from the chuck's axis.
pub type Sample = i16

// The samples in one turn, which the chuck's 32-bit encoder spaces evenly. With fewer than four in
// a degree, a standard notch could fall between two of them.
pub type SampleCount = Int where 1_440 <= it < 1 << 32

pub const sector_count = 360

// The totals of one degree's samples. `moment` weighs each sample by its position in the sector,
// from 0, which is what places the notch more finely than a degree.
pub data Sector {
  sum: Int = 0,
  moment: Int = 0,
  lowest: Sample = 32_767,
  highest: Sample = -32_768,
}

pub data TooManySamples {}

TooManySamples is Shown {
  fn text(self) -> Text { "there are more edge samples than fit in one turn" }
}

// Sample k is in the direction k / sample_count of a turn, counterclockwise from the x axis.
pub type Profile {
  pub readonly sample_count: SampleCount,
  pub readonly received: Size = 0,
  pub readonly sectors: [Sector; sector_count] = [Sector {}; sector_count],
} where received <= sample_count

pub fn Profile.new(sample_count: SampleCount) -> Profile { Profile { sample_count } }

pub fn Profile.is_complete(self) -> Bool { @received == @sample_count }

// The number of a sector's first sample.
pub fn Profile.start_of(self, sector: Int) -> Int {
  require 0 <= sector <= sector_count

  claim every k: Int { (k >= result) == (k * 360 >= sector * @sample_count) }

  (sector * @sample_count + sector_count - 1) / sector_count
}

// Takes the next samples of the turn. How they're cut into chunks makes no difference.
pub simd fn Profile.add(edit self, samples: [Sample]) fails TooManySamples {
  claim fails == (old @received + samples.size > @sample_count)
  claim if succeeds { @received == old @received + samples.size } else { self == old self }
  claim @sample_count == old @sample_count
  claim never allocates

  // Each sample goes into the totals of the degree that it's in, and into no other's.
  claim if succeeds {
    every sector in 0..sector_count { has_its_share(old self, samples, sector, @sectors[sector]) }
  }

  if samples.size > @sample_count - @received { fail TooManySamples {} }

  first = @received
  end = first + samples.size
  for sector in first * sector_count / @sample_count..sector_count {
    invariant every done in 0..sector { has_its_share(old self, samples, done, @sectors[done]) }
    invariant every later in sector..sector_count { @sectors[later] == (old @sectors)[later] }

    start = @start_of(sector)
    if start >= end { break }
    stop = min(@start_of(sector + 1), end)
    spec before = @sectors
    spec from = max(start, first) - first
    spec var to = from
    for at in max(start, first)..stop by longest_run {
      invariant @sample_count == old @sample_count and to == at - first
      invariant every other in 0..sector_count {
        other == sector or @sectors[other] == before[other]
      }

      invariant has_added(before[sector], @sectors[sector], samples, from, to, start - first)

      run = samples[at - first..min(at + longest_run, stop) - first]
      proof runs_add_up(before[sector], @sectors[sector], samples, from, to, start - first)
      @sectors[sector].add_run(run, at - start)
      spec to += run.size
    }
  }

  @received = end
}

// A run this long can be added up in 32-bit lanes: 2^15 * (0 + 1 + … + 255) is under 2^30.
const longest_run = 256

inline fn Sector.add_run(edit self, run: [Sample], position: Int) {
  require run.size <= longest_run

  claim has_added(old self, self, run, 0, run.size, -position)

  var sum: i32 = 0, moment: i32 = 0, lowest = @lowest, highest = @highest
  for i, sample in run {
    sum += i32(sample)
    moment += i32(sample) * i32(i)
    lowest = min(lowest, sample)
    highest = max(highest, sample)
  }

  self = Sector { sum: @sum + sum, moment: @moment + moment + position * sum, lowest, highest }
}

// The totals have taken in just this sector's share of the samples, which follow those that the
// profile already had.
spec fn has_its_share(before: Profile, samples: [Sample], sector: Int, totals: Sector) -> Bool {
  opaque
  start = (sector * before.sample_count + 359) / 360 - before.received
  end = ((sector + 1) * before.sample_count + 359) / 360 - before.received
  (from, to) = (min(max(start, 0), samples.size), min(max(end, 0), samples.size))
  0 <= sector < 360 and has_added(before.sectors[sector], totals, samples, from, to, start)
}

// The totals have taken in `samples[from..to]`, of a sector whose first sample would be at `start`.
spec fn has_added(
  before: Sector,
  after: Sector,
  samples: [Sample],
  from: Int,
  to: Int,
  start: Int,
) -> Bool {
  opaque
  0 <= from <= to <= samples.size
    and after.sum == before.sum + samples[from..to].sum()
    and after.moment == before.moment + moment_of(samples, from, to, start)
    and after.lowest <= before.lowest
    and after.highest >= before.highest
    and (every i in from..to { after.lowest <= samples[i] <= after.highest })
    and (after.lowest == before.lowest or any i in from..to { samples[i] == after.lowest })
    and (after.highest == before.highest or any i in from..to { samples[i] == after.highest })
}

spec fn moment_of(samples: [Sample], from: Int, to: Int, start: Int) -> Int {
  decreases to - from

  if not 0 <= from < to <= samples.size { return 0 }
  moment_of(samples, from, to - 1, start) + (to - 1 - start) * samples[to - 1]
}

// Taking in one run and then the next is the same as taking in both at once.
proof fn runs_add_up(a: Sector, b: Sector, samples: [Sample], from: Int, middle: Int, start: Int) {
  require 0 <= middle <= samples.size and has_added(a, b, samples, from, middle, start)

  claim every to in middle..=samples.size {
    every c: Sector {
      if has_added(b, c, samples[middle..to], 0, to - middle, start - middle) {
        has_added(a, c, samples, from, to, start)
      }
    }
  }
}
