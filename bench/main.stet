// Times the work of one spin, from the first sample to the fit, and of mapping one cassette.
import extra/timing
import ../cassette { Height, Layout, Reading, Sweep }
import ../centering { Fit, Shape }
import ../disk { Disk, Flat }
import ../profile { Profile, Sample }

const notched = Disk { x: 1_200.0, y: -800.0, notch: 33.0 }

const with_flats = Disk {
  ..notched,
  notch_depth: 0.0,
  radius: 50_000.0,
  flats: [Flat { length: 32_500.0 }, Flat { from_notch: 90.0, length: 18_000.0 }],
}

fn spin(disk: Disk, count: Size) -> List<Sample> {
  List.filled_by(count, k => {
    beyond = disk.edge_distance(F64(k) * 360.0 / F64(count)) - disk.radius
    Sample(beyond.round().to_int() else panic("the edge is finite"))
  })
}

// The samples come in chunks, as they would from a sensor.
fn fit(samples: [Sample], shape: Shape) -> Fit {
  var profile = Profile.new(samples.size)
  for chunk in samples.chunks(1_024) { profile.add(chunk) }
  centering.fit(profile, shape)
}

fn map(layout: Layout, sweep: Sweep) -> List<Reading> {
  shadows = layout.shadows(sweep)
  List.filled_by(layout.slot_count, slot => layout.read_slot(shadows, slot))
}

fn main() {
  layout = Layout {}
  edges = List.filled_by(50, i => Height(layout.seat(i / 2) + i % 2 * layout.thickness))
  sweeps = timing.inputs([Sweep { edges }])
  spins =
    [1_440, 7_200, 36_000, 1_000_000].map(count => (count, timing.inputs([spin(notched, count)])))
  flat_spins = [7_200, 1_000_000].map(count => (count, timing.inputs([spin(with_flats, count)])))
  report = timing.run((edit bench) => {
    bench.time("map 25 slots", sweeps, sweep => map(layout, sweep))
    for (count, samples) in spins {
      bench.time("fit {count} samples", samples, one => fit(one, Shape {}))
    }

    for (count, samples) in flat_spins {
      bench.time("fit {count} with flats", samples, one => fit(one, Shape.with_flats_100mm()))
    }
  })

  Console.print(report.text())
}
