test "every second of the performance can be heard, and none of it clips" {
  seconds = perform().chunks(sample_rate).map(second => second.map(sample => Int(sample).abs()))
  expect seconds.size == 16
  for second in seconds { expect second.max() is some(peak) and 4_000 < peak < 32_767 }
}

test "a WAV file has a header of 44 bytes, and then its samples" {
  file = wav_file([1, -2])
  expect file.le32(4) == 40 and file.le32(40) == 4
  expect file[44..] == [1, 0, 0xfe, 0xff]
}
