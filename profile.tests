import random

// The plain version, which puts each sample in the degree that its angle falls in.
fn plain_sectors(samples: [Sample]) -> List<Sector> {
  var groups = List.filled(360, List<Sample>())
  for k, sample in samples { groups[k * 360 / samples.size].push(sample) }
  groups.map(group => {
    var sector = Sector { lowest: group.min() else never, highest: group.max() else never }
    for position, sample in group {
      sector.sum += sample
      sector.moment += position * sample
    }

    sector
  })
}

test "the totals are the plain ones, however the turn is cut up" (extra: u8, seed: u32) {
  var rng = random.new(seed)
  samples = List.filled_by(1_440 + Int(extra) * 3, _ => Sample.wrap(rng.next()))
  var profile = Profile.new(samples.size)
  while not profile.is_complete() {
    size = min(rng.below(40), samples.size - profile.received)
    profile.add(samples[profile.received..profile.received + size])
  }

  expect profile.sectors[..] == plain_sectors(samples)[..]
}

test "sectors longer than a run hold the largest samples exactly" {
  samples = List.filled(360 * 600 + 7, each<Sample>(-32_768, 32_767))
  var profile = Profile.new(samples.size)
  profile.add(samples[..1_001])
  profile.add(samples[1_001..])
  expect profile.sectors[..] == plain_sectors(samples)[..]
}

test "samples beyond the turn are refused" {
  var profile = Profile.new(1_440)
  profile.add([Sample(1); 1_439])
  expect not profile.is_complete()
  expect profile.add([1, 1]) fails TooManySamples {}
  profile.add([1])
  profile.add([])
  expect profile.is_complete()
}
