// Boils one turn of edge samples down to a few totals for each degree, as the samples arrive. Each
// sample is read once. The totals are exact, and are all that the fit needs.

pub module

// How far the wafer's edge is beyond its nominal radius, in micrometers from the chuck's axis.
pub type Sample = i16

// The samples in one turn, which the chuck's 32-bit encoder spaces evenly. With fewer than four in
// a degree, a standard notch could fall between two of them.
pub type SampleCount = Int where 1_440 <= it < 1 << 32

pub const sector_count = 360

// The totals of one degree's samples. `moment` weighs each sample by its position in the sector,
// from 0, which is what places the notch more finely than a degree.
pub data Sector {
  sum: Int = 0,
  moment: Int = 0,
  lowest: Sample = 32_767,
  highest: Sample = -32_768,
}

// A degree is too coarse to tell a chip from the notch beside it. So each sector is also cut into
// strips, and these are their lowest samples. The last strip may be short, and any after it empty.
pub type Lows = [Sample; strips_per_sector]

pub const strips_per_sector = 10

pub data TooManySamples {}

TooManySamples is Shown {
  fn text(self) -> Text { "there are more edge samples than fit in one turn" }
}

// Sample k is in the direction k / sample_count of a turn, counterclockwise from the x axis.
pub type Profile {
  pub readonly sample_count: SampleCount,
  pub readonly received: Size = 0,
  pub readonly sectors: [Sector; sector_count] = [Sector {}; sector_count],
  pub readonly lows: [Lows; sector_count] = [[32_767; strips_per_sector]; sector_count],
} where received <= sample_count

pub fn Profile.new(sample_count: SampleCount) -> Profile { Profile { sample_count } }

pub fn Profile.is_complete(self) -> Bool { @received == @sample_count }

// The number of a sector's first sample.
pub fn Profile.start_of(self, sector: Int) -> Int {
  require 0 <= sector <= sector_count

  claim every k: Int { (k >= result) == (k * 360 >= sector * @sample_count) }

  (sector * @sample_count + sector_count - 1) / sector_count
}

// A strip is at most a fifth of a degree, unless it's one sample. So half a degree of the edge
// always has a whole strip in it, even from an axis that's a fifth of the radius further away.
pub fn Profile.strip_size(self) -> Int {
  claim result == 1 or 1 < result <= @sample_count / (5 * 360)
  claim result * strips_per_sector * 360 >= @sample_count

  max(1, @sample_count / (5 * sector_count))
}

// Takes the next samples of the turn. How they're cut into chunks makes no difference.
pub simd fn Profile.add(edit self, samples: [Sample]) fails TooManySamples {
  claim fails == (old @received + samples.size > @sample_count)
  claim if succeeds { @received == old @received + samples.size } else { self == old self }
  claim @sample_count == old @sample_count
  claim never allocates

  // Each sample goes into the totals of the degree that it's in, and into no other's.
  claim if succeeds {
    every sector in 0..sector_count { has_its_share(old self, samples, sector, @sectors[sector]) }
  }

  // The same goes for the strips.
  claim if succeeds {
    every sector in 0..sector_count { has_its_lows(old self, samples, sector, @lows[sector]) }
  }

  if samples.size > @sample_count - @received { fail TooManySamples {} }

  first = @received
  end = first + samples.size
  strip_size = @strip_size()
  for sector in first * sector_count / @sample_count..sector_count {
    invariant every done in 0..sector { has_its_share(old self, samples, done, @sectors[done]) }
    invariant every done in 0..sector { has_its_lows(old self, samples, done, @lows[done]) }
    invariant every later in sector..sector_count { @sectors[later] == (old @sectors)[later] }
    invariant every later in sector..sector_count { @lows[later] == (old @lows)[later] }

    start = @start_of(sector)
    if start >= end { break }
    stop = min(@start_of(sector + 1), end)
    edit lows = @lows[sector]
    @sectors[sector].add_strips(edit lows, samples, start - first, stop - first, strip_size)
  }

  @received = end
}

// Takes in the samples before `stop` of a sector whose first would be at `start`. That's negative
// if an earlier chunk began the sector.
inline fn Sector.add_strips(
  edit self,
  edit lows: Lows,
  samples: [Sample],
  start: Int,
  stop: Int,
  strip_size: Int,
) {
  proved require max(start, 0) <= stop <= samples.size
    and stop - start <= strips_per_sector * strip_size

  claim has_added(old self, self, samples, max(start, 0), stop, start)
  claim has_lowered(old lows, lows, samples, start, stop, strip_size)

  var from = max(start, 0)
  for strip in 0..strips_per_sector {
    invariant from == min(max(start + strip * strip_size, 0), stop)
    invariant has_added(old self, self, samples, max(start, 0), from, start)
    invariant has_lowered(old lows, lows, samples, start, from, strip_size)

    if from == stop { break }
    to = min(max(start + (strip + 1) * strip_size, 0), stop)
    proof runs_add_up(old self, self, samples, max(start, 0), from, start)
    lows[strip] = min(lows[strip], @add_strip(samples[from..to], from - start))
    from = to
  }
}

// Returns the strip's lowest sample.
inline fn Sector.add_strip(edit self, strip: [Sample], position: Int) -> Sample {
  claim has_added(old self, self, strip, 0, strip.size, -position)
  claim is_lowest(32_767, result, strip, 0, strip.size)

  var lowest: Sample = 32_767
  spec var done = 0
  for at in 0..strip.size by longest_run {
    invariant done == at and has_added(old self, self, strip, 0, done, -position)
    invariant is_lowest(32_767, lowest, strip, 0, done)

    run = strip[at..min(at + longest_run, strip.size)]
    proof runs_add_up(old self, self, strip, 0, done, -position)
    lowest = min(lowest, @add_run(run, position + at))
    spec done += run.size
  }

  lowest
}

// A run this long can be added up in 32-bit lanes: 2^15 * (0 + 1 + … + 255) is under 2^30.
const longest_run = 256

// Returns the run's lowest sample.
inline fn Sector.add_run(edit self, run: [Sample], position: Int) -> Sample {
  require run.size <= longest_run

  claim has_added(old self, self, run, 0, run.size, -position)
  claim is_lowest(32_767, result, run, 0, run.size)

  var sum: i32 = 0, moment: i32 = 0, lowest: Sample = 32_767, highest = @highest
  for i, sample in run {
    sum += i32(sample)
    moment += i32(sample) * i32(i)
    lowest = min(lowest, sample)
    highest = max(highest, sample)
  }

  self = Sector {
    sum: @sum + sum,
    moment: @moment + moment + position * sum,
    lowest: min(@lowest, lowest),
    highest,
  }

  lowest
}

// The totals have taken in just this sector's share of the samples, which follow those that the
// profile already had.
spec fn has_its_share(before: Profile, samples: [Sample], sector: Int, totals: Sector) -> Bool {
  opaque
  start = (sector * before.sample_count + 359) / 360 - before.received
  end = ((sector + 1) * before.sample_count + 359) / 360 - before.received
  (from, to) = (min(max(start, 0), samples.size), min(max(end, 0), samples.size))
  0 <= sector < 360 and has_added(before.sectors[sector], totals, samples, from, to, start)
}

// Each strip of this sector has taken in just its own share of the samples.
spec fn has_its_lows(before: Profile, samples: [Sample], sector: Int, lows: Lows) -> Bool {
  opaque
  start = (sector * before.sample_count + 359) / 360 - before.received
  end = ((sector + 1) * before.sample_count + 359) / 360 - before.received
  0 <= sector < 360
    and has_lowered(
      before.lows[sector],
      lows,
      samples,
      start,
      min(end, samples.size),
      before.strip_size(),
    )
}

spec fn has_lowered(
  before: Lows,
  after: Lows,
  samples: [Sample],
  start: Int,
  stop: Int,
  size: Int,
) -> Bool {
  every strip in 0..strips_per_sector {
    is_lowest(
      before[strip],
      after[strip],
      samples,
      start + strip * size,
      min(start + (strip + 1) * size, stop),
    )
  }
}

// It's the least of `before` and whichever samples there are from `from` up to `to`.
spec fn is_lowest(before: Int, after: Int, samples: [Sample], from: Int, to: Int) -> Bool {
  opaque
  (first, end) = (max(from, 0), min(to, samples.size))
  after <= before
    and (every i in first..end { after <= samples[i] })
    and (after == before or any i in first..end { samples[i] == after })
}

// The totals have taken in `samples[from..to]`, of a sector whose first sample would be at `start`.
spec fn has_added(
  before: Sector,
  after: Sector,
  samples: [Sample],
  from: Int,
  to: Int,
  start: Int,
) -> Bool {
  opaque
  0 <= from <= to <= samples.size
    and after.sum == before.sum + samples[from..to].sum()
    and after.moment == before.moment + moment_of(samples, from, to, start)
    and after.lowest <= before.lowest
    and after.highest >= before.highest
    and (every i in from..to { after.lowest <= samples[i] <= after.highest })
    and (after.lowest == before.lowest or any i in from..to { samples[i] == after.lowest })
    and (after.highest == before.highest or any i in from..to { samples[i] == after.highest })
}

spec fn moment_of(samples: [Sample], from: Int, to: Int, start: Int) -> Int {
  decreases to - from

  if not 0 <= from < to <= samples.size { return 0 }
  moment_of(samples, from, to - 1, start) + (to - 1 - start) * samples[to - 1]
}

// Taking in one run and then the next is the same as taking in both at once.
proof fn runs_add_up(a: Sector, b: Sector, samples: [Sample], from: Int, middle: Int, start: Int) {
  require 0 <= middle <= samples.size and has_added(a, b, samples, from, middle, start)

  claim every to in middle..=samples.size {
    every c: Sector {
      if has_added(b, c, samples[middle..to], 0, to - middle, start - middle) {
        has_added(a, c, samples, from, to, start)
      }
    }
  }
}
