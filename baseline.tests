test "each refusal says what was wrong" {
  expect NoSuchChannel { channel: 7 }.text() == "there's no channel 7"
  expect UnusableRatio { channel: 2 }.text()
    == "channel 2 has a drift ratio, so it needs a list of neighbors that leaves itself out"
  expect BadSample.wrong_size(3, 2).text() == "expected 3 readings, but got 2"
  expect BadSample.out_of_range(1).text()
    == "channel 1's reading is more than 4611686018427387903 from 0"
}
