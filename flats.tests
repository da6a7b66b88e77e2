fn flats_of(primary: (u32, u32), secondary: (u32, u32)) -> Flats {
  Flats {
    primary: FlatLength { nominal: primary.0, tolerance: primary.1 },
    secondary: FlatLength { nominal: secondary.0, tolerance: secondary.1 },
  }
}

test "every secondary has to be shorter than every primary" {
  expect not flats_of((30_000, 5_000), (22_000, 3_000)).suit(50_000, 100)
  expect flats_of((30_000, 5_000), (22_000, 2_999)).suit(50_000, 100)
  expect not flats_of((18_000, 2_000), (32_500, 2_500)).suit(50_000, 100)
}

test "the longest primary may be as long as the radius" {
  expect not flats_of((49_000, each<u32>(1_001, 2_000)), (18_000, 2_000)).suit(50_000, 100)
  expect flats_of((49_000, 1_000), (18_000, 2_000)).suit(50_000, 100)
}

test "the shortest secondary has to be more than twice as deep as the roundness" {
  expect not flats_of((32_500, 2_500), (10_000, 2_000)).suit(50_000, 100)

  // A flat of 28 mm is exactly 2 mm deep.
  expect not flats_of((40_000, 0), (28_000, 0)).suit(50_000, 1_000)
  expect flats_of((40_000, 0), (28_001, 0)).suit(50_000, 1_000)

  // The tolerance is more than the length, or the roundness is nearly the radius.
  expect not flats_of((32_500, 2_500), (1_000, 20_000)).suit(50_000, 100)
  expect not flats_of((32_500, 2_500), (18_000, 2_000)).suit(50_000, 49_999)
}
