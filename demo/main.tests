import system { FakeLog, FakeStdout }

test "the demo centers the good wafers, and recovers the one that it loses" {
  var stdout = FakeStdout.new()
  code = with Console = edit stdout, Log = FakeLog.new() { main() }
  expect code == 0
  expect stdout.out.utf8_lossy().trim_end() == """
    slot 9  single   centered: it was off by (75, 3900) µm, with its notch at 201.25°
    slot 8  empty
    slot 7  single   left alone: it wouldn't seal
    slot 6  single   put back: the wafer has no notch
    slot 5  slanted
    slot 4  slanted
    slot 3  doubled
    slot 2  empty
    slot 1  single   centered: it was off by (-2450, 310) µm, with its notch at 359.90°
    slot 0  single   centered: it was off by (1200, -800) µm, with its notch at 33.00°

    Wafer 0 is really 0.6 µm off center, with its notch at 90.00°.

    Picking it again failed: vacuum was lost.
    The record says Wafer \{ location: arm, is_uncertain: true }.
    Someone put it in slot 2, and a sweep agreed: Wafer \{ location: slot(2), is_uncertain: false }.
    """
}
