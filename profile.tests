import random

// The plain version, which puts each sample in the degree that its angle falls in.
fn plain_sectors(samples: [Sample]) -> List<Sector> {
  var groups = List.filled(360, List<Sample>())
  for k, sample in samples { groups[k * 360 / samples.size].push(sample) }
  groups.map(group => {
    var sector = Sector { lowest: group.min() else never, highest: group.max() else never }
    for position, sample in group {
      sector.sum += sample
      sector.moment += position * sample
    }

    sector
  })
}

// The same for the strips.
fn plain_lows(samples: [Sample]) -> List<Lows> {
  count = Profile.new(samples.size).strips().per_sector
  var lows = List<Lows>.filled(360, [32_767; 10])
  for k, sample in samples {
    strip = k * 360 * count / samples.size
    lows[strip / count][strip % count] = min(lows[strip / count][strip % count], sample)
  }

  lows
}

// A turn's samples, and the profile that took them in a chunk at a time.
data Turn { samples: List<Sample>, profile: Profile }

fn any_turn(edit rng: random.Rng, count: SampleCount, shortest: Int, longest: Int) -> Turn {
  samples = List.filled_by(count, _ => Sample.wrap(rng.next()))
  var profile = Profile.new(count)
  while not profile.is_complete() {
    size = min(rng.between(shortest, longest), count - profile.received)
    profile.add(samples[profile.received..profile.received + size])
  }

  Turn { samples, profile }
}

// The first comes in even chunks, and often has a count at which the strips change size. The second
// is short, and comes in uneven chunks, some of them empty.
fn any_turns(seed: u32, extra: u8) -> List<Turn> {
  var rng = random.new(seed)
  count = rng.choice([1_440, 3_599, 3_600, 5_399, 7_200, rng.between(1_440, 12_000)]) else never
  size = rng.between(1, 50)
  [any_turn(edit rng, count, size, size), any_turn(edit rng, 1_440 + Int(extra) * 3, 0, 39)]
}

test "the lows are the plain ones, however the turn is cut up" (seed: u32, extra: u8) {
  for Turn { samples, profile } in any_turns(seed, extra) {
    expect profile.lows[..] == plain_lows(samples)[..]
  }
}

test "the totals are the plain ones, however the turn is cut up" (seed: u32, extra: u8) {
  for Turn { samples, profile } in any_turns(seed, extra) {
    expect profile.sectors[..] == plain_sectors(samples)[..]
  }
}

test "strips longer than a run hold the largest samples exactly" {
  samples = List.filled(1_800 * 600 + 7, each<Sample>(-32_768, 32_767))
  var profile = Profile.new(samples.size)
  profile.add(samples[..1_001])
  profile.add(samples[1_001..])
  expect profile.lows[..] == plain_lows(samples)[..]
  expect profile.sectors[..] == plain_sectors(samples)[..]
}

test "samples beyond the turn are refused" {
  var profile = Profile.new(1_440)
  profile.add([Sample(1); 1_439])
  expect not profile.is_complete()
  expect profile.add([1, 1]) fails TooManySamples {}
  profile.add([1])
  profile.add([])
  expect profile.is_complete()
}
