import system { FakeLog, FakeStdout }

test "the parcel keeps its weight, and the mug and the spill are zeroed away" {
  var stdout = FakeStdout.new()
  code = with Console = edit stdout, Log = FakeLog.new() { main() }
  expect code == 0
  expect stdout.out.utf8_lossy().trim_end() == """
    0 s: scale 0 is zeroed at 8000 (first_reading)
    0 s: scale 1 is zeroed at 8750 (first_reading)
    0 s: scale 2 is zeroed at 7700 (first_reading)
    9 s: the scales read [0, 0, 0]
    34 s: scale 1 is zeroed at 8403 (wrong_side)
    60 s: scale 0 is active
    159 s: the scales read [500, 0, 0]
    200 s: scale 2 is active
    309 s: the scales read [500, 0, 80]
    330 s: scale 0 is resting
    459 s: the scales read [0, 0, 80]
    500 s: scale 2 is stuck
    505 s: scale 2 is resting
    505 s: scale 2 is zeroed at 7830 (stuck)
    609 s: the scales read [0, 0, 0]
    """
}
