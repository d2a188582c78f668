// Writes the dumps that tests send, and the sheets that they expect back.

// Each pulse is a hub time and a reference time.
pub fn sync_lines(pulses: [(Int, Int)]) -> Text {
  pulses.map(((hub_time, reference_time)) => "sync,{hub_time},{reference_time}\n").join("")
}

// Each reading is a hub time and a value.
pub fn reading_lines(readings: [(Int, Int)], sensor: Str = "a") -> Text {
  readings.map(((time, value)) => "reading,{time},{sensor},{value}\n").join("")
}

// A dump with a perfect clock, and these readings of the sensor "a".
pub fn dump_with(readings: [(Int, Int)]) -> Text {
  sync_lines([(0, 0), (10_000, 10_000)]) + reading_lines(readings)
}

// The same, with one value from `first` to `last`.
pub fn flat_dump(first: Int, last: Int, value: Int) -> Text {
  dump_with([(first, value), (last, value)])
}

// Each sample is a time and a value.
pub fn sheet_with(samples: [(Int, Int)]) -> Text {
  "time_us,value\r\n" + samples.map(((time, value)) => "{time},{value}\r\n").join("")
}

// Each run is a first time, a last time and the value at each multiple of 10 between them.
pub fn flat_sheet(runs: [(Int, Int, Int)]) -> Text {
  var samples = List<(Int, Int)>()
  for (first, last, value) in runs {
    for time in first.round_up(10)..=last by 10 { samples.push((time, value)) }
  }

  sheet_with(samples)
}
