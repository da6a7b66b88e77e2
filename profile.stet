// Boils one turn of edge samples down to a few totals for each degree, as the samples arrive. Each
// sample is read once. The totals are exact, and are all that the fit needs.

pub module

// How far the wafer's edge is beyond its nominal radius, in micrometers from the chuck's axis.
pub type Sample = i16

// The ends of the sensor's range, which it also reads for an edge that's beyond them.
internal const lowest_sample: Sample = -32_768
internal const highest_sample: Sample = 32_767

// The samples in one turn, which the chuck's 32-bit encoder spaces evenly. With fewer than four in
// a degree, a standard notch could fall between two of them.
pub type SampleCount = Int where 1_440 <= it < 1 << 32

pub const sector_count = 360

// The totals of one degree's samples. `moment` weighs each sample by its position in the sector,
// from 0, which is what places the notch more finely than a degree.
pub data Sector {
  sum: Int = 0,
  moment: Int = 0,
  lowest: Sample = 32_767,
  highest: Sample = -32_768,
}

// A degree is too coarse to tell a chip from the notch beside it. So each sector is also cut evenly
// into strips, which are numbered on from one sector to the next. Some may have no sample.
pub data Strips { sample_count: SampleCount, per_sector: Int } where 1 <= per_sector <= most_strips

const most_strips = 10

// The number of a strip's first sample. Both numbers may run past either end of the turn.
pub fn Strips.start_of(self, strip: Int) -> Int {
  claim every k: Int {
    (k >= result) == (k * 360 * @per_sector >= strip * @sample_count)
  }

  (strip * @sample_count).ceil_div(sector_count * @per_sector)
}

// The lowest sample of each of a sector's strips.
pub type Lows = [Sample; most_strips]

pub data TooManySamples {}

TooManySamples is Shown {
  fn text(self) -> Text { "there are more edge samples than fit in one turn" }
}

// Sample k is in the direction k / sample_count of a turn, counterclockwise from the x axis.
pub type Profile {
  pub readonly sample_count: SampleCount,
  pub readonly received: Size = 0,
  pub readonly sectors: [Sector; sector_count] = [Sector {}; sector_count],
  pub readonly lows: [Lows; sector_count] = [[32_767; most_strips]; sector_count],
} where received <= sample_count

pub fn Profile.new(sample_count: SampleCount) -> Profile { Profile { sample_count } }

pub fn Profile.is_complete(self) -> Bool { @received == @sample_count }

// The number of a sector's first sample.
pub fn Profile.start_of(self, sector: Int) -> Int {
  require 0 <= sector <= sector_count

  claim every k: Int { (k >= result) == (k * 360 >= sector * @sample_count) }

  (sector * @sample_count + sector_count - 1) / sector_count
}

// A strip's samples take up at most a fifth of a degree, unless there's only one.
pub fn Profile.strips(self) -> Strips {
  spec largest = @sample_count.ceil_div(360 * result.per_sector)
  claim result.sample_count == @sample_count
  claim largest == 1 or largest * 5 * 360 <= @sample_count

  size = max(1, @sample_count / (5 * sector_count))
  Strips { sample_count: @sample_count, per_sector: @sample_count.ceil_div(sector_count * size) }
}

// Takes the next samples of the turn. How they're cut into chunks makes no difference.
pub simd fn Profile.add(edit self, samples: [Sample]) fails TooManySamples {
  claim fails == (old @received + samples.size > @sample_count)
  claim if succeeds { @received == old @received + samples.size } else { self == old self }
  claim @sample_count == old @sample_count
  claim never allocates

  // Each sample goes into the totals of the degree that it's in, and into no other's.
  claim if succeeds {
    every sector in 0..sector_count { has_its_share(old self, samples, sector, @sectors[sector]) }
  }

  // The same goes for the strips.
  claim if succeeds {
    every sector in 0..sector_count { has_its_lows(old self, samples, sector, @lows[sector]) }
  }

  if samples.size > @sample_count - @received { fail TooManySamples {} }

  first = @received
  end = first + samples.size
  strips = @strips()
  for sector in first * sector_count / @sample_count..sector_count {
    invariant every done in 0..sector { has_its_share(old self, samples, done, @sectors[done]) }
    invariant every done in 0..sector { has_its_lows(old self, samples, done, @lows[done]) }
    invariant every later in sector..sector_count { @sectors[later] == (old @sectors)[later] }
    invariant every later in sector..sector_count { @lows[later] == (old @lows)[later] }

    proof strips_fill_sectors(old self)
    if @start_of(sector) >= end { break }
    @sectors[sector].add_strips(edit @lows[sector], strips, sector, samples, first)
  }

  @received = end
}

// Takes in this sector's share of the samples, which begin with sample number `first`.
inline fn Sector.add_strips(
  edit self,
  edit lows: Lows,
  strips: Strips,
  sector: Int,
  samples: [Sample],
  first: Size,
) {
  proved require 0 <= sector < sector_count

  spec base = sector * strips.per_sector
  spec stop = min(max(strips.start_of(base + strips.per_sector) - first, 0), samples.size)
  spec origin = strips.start_of(base) - first
  claim has_added(old self, self, samples, min(max(origin, 0), samples.size), stop, origin)
  claim has_lowered(old lows, lows, strips, sector, samples, first, strips.per_sector)

  start = strips.start_of(sector * strips.per_sector) - first
  var from = start.clamp(0, samples.size)
  spec begun = from
  for strip in 0..strips.per_sector {
    invariant from == min(max(strips.start_of(base + strip) - first, 0), samples.size)
    invariant has_added(old self, self, samples, begun, from, start)
    invariant has_lowered(old lows, lows, strips, sector, samples, first, strip)

    to = (strips.start_of(sector * strips.per_sector + strip + 1) - first).clamp(0, samples.size)
    proof runs_add_up(old self, self, samples, begun, from, start)
    lows[strip] = min(lows[strip], @add_strip(samples[from..to], from - start))
    from = to
  }
}

// Returns the strip's lowest sample.
inline fn Sector.add_strip(edit self, strip: [Sample], position: Int) -> Sample {
  claim has_added(old self, self, strip, 0, strip.size, -position)
  claim is_lowest(32_767, result, strip, 0, strip.size)

  var lowest: Sample = 32_767
  spec var done = 0
  for at in 0..strip.size by longest_run {
    invariant done == at and has_added(old self, self, strip, 0, done, -position)

    run = strip[at..min(at + longest_run, strip.size)]
    proof runs_add_up(old self, self, strip, 0, done, -position)
    lowest = min(lowest, @add_run(run, position + at))
    spec done += run.size
  }

  lowest
}

// A run this long can be added up in 32-bit lanes: 2^15 * (0 + 1 + … + 255) is under 2^30.
const longest_run = 256

// Returns the run's lowest sample.
inline fn Sector.add_run(edit self, run: [Sample], position: Int) -> Sample {
  require run.size <= longest_run

  claim has_added(old self, self, run, 0, run.size, -position)
  claim is_lowest(32_767, result, run, 0, run.size)

  var sum: i32 = 0, moment: i32 = 0, lowest: Sample = 32_767, highest = @highest
  for i, sample in run {
    sum += i32(sample)
    moment += i32(sample) * i32(i)
    lowest = min(lowest, sample)
    highest = max(highest, sample)
  }

  self = Sector {
    sum: @sum + sum,
    moment: @moment + moment + position * sum,
    lowest: min(@lowest, lowest),
    highest,
  }

  lowest
}

// The totals have taken in just this sector's share of the samples, which follow those that the
// profile already had.
spec fn has_its_share(before: Profile, samples: [Sample], sector: Int, totals: Sector) -> Bool {
  opaque
  start = (sector * before.sample_count + 359) / 360 - before.received
  end = ((sector + 1) * before.sample_count + 359) / 360 - before.received
  (from, to) = (min(max(start, 0), samples.size), min(max(end, 0), samples.size))
  0 <= sector < 360 and has_added(before.sectors[sector], totals, samples, from, to, start)
}

// Each strip of this sector has taken in just its own share of the samples.
spec fn has_its_lows(before: Profile, samples: [Sample], sector: Int, lows: Lows) -> Bool {
  opaque
  strips = before.strips()
  0 <= sector < 360
    and has_lowered(
      before.lows[sector],
      lows,
      strips,
      sector,
      samples,
      before.received,
      strips.per_sector,
    )
}

// That's so of the sector's first `count` strips, and the rest are as they were.
spec fn has_lowered(
  before: Lows,
  after: Lows,
  strips: Strips,
  sector: Int,
  samples: [Sample],
  first: Int,
  count: Int,
) -> Bool {
  every i in 0..most_strips {
    strip = sector * strips.per_sector + i
    (from, to) = (strips.start_of(strip) - first, strips.start_of(strip + 1) - first)
    if i < count {
      is_lowest(before[i], after[i], samples, from, to)
    } else {
      after[i] == before[i]
    }
  }
}

// It's the least of `before` and whichever samples there are from `from` up to `to`.
spec fn is_lowest(before: Int, after: Int, samples: [Sample], from: Int, to: Int) -> Bool {
  opaque
  (first, end) = (max(from, 0), min(to, samples.size))
  after <= before
    and (every i in first..end { after <= samples[i] })
    and (after == before or any i in first..end { samples[i] == after })
}

// The totals have taken in `samples[from..to]`, of a sector whose first sample would be at `start`.
spec fn has_added(
  before: Sector,
  after: Sector,
  samples: [Sample],
  from: Int,
  to: Int,
  start: Int,
) -> Bool {
  opaque
  0 <= from <= to <= samples.size
    and after.sum == before.sum + samples[from..to].sum()
    and after.moment == before.moment + moment_of(samples, from, to, start)
    and after.lowest <= before.lowest
    and after.highest >= before.highest
    and (every i in from..to { after.lowest <= samples[i] <= after.highest })
    and (after.lowest == before.lowest or any i in from..to { samples[i] == after.lowest })
    and (after.highest == before.highest or any i in from..to { samples[i] == after.highest })
}

spec fn moment_of(samples: [Sample], from: Int, to: Int, start: Int) -> Int {
  decreases to - from

  if not 0 <= from < to <= samples.size { return 0 }
  moment_of(samples, from, to - 1, start) + (to - 1 - start) * samples[to - 1]
}

// A sector's strips start where it does, and no later sector's start before that.
proof fn strips_fill_sectors(profile: Profile) {
  spec strips = profile.strips()
  claim every sector in 0..=sector_count {
    strips.start_of(sector * strips.per_sector) == profile.start_of(sector)
  }

  claim every sector in 0..sector_count {
    every i in 0..=strips.per_sector {
      profile.start_of(sector)
        <= strips.start_of(sector * strips.per_sector + i)
        <= profile.start_of(sector + 1)
    }
  }
}

// Taking in one run and then the next is the same as taking in both at once.
proof fn runs_add_up(a: Sector, b: Sector, samples: [Sample], from: Int, middle: Int, start: Int) {
  require 0 <= middle <= samples.size and has_added(a, b, samples, from, middle, start)

  claim every to in middle..=samples.size {
    every c: Sector {
      if has_added(b, c, samples[middle..to], 0, to - middle, start - middle) {
        has_added(a, c, samples, from, to, start)
      }
    }
  }
}
